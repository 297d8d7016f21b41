// The runs that one thread has cut since the last merge, sorted by bin.
import ./bin { scratch_factor }
import ./cutter { Cutter }
import ./dna { Length }
import ./minimizers { Key }
import ./owners { Variety }
import ./pages { Page, Pages, Spare, page_runs }
import ./places { has_whole_key, key_at, place_of }
import ./quality
import ./runs { Run }
import ./spans { Span }

// The threads take pages from this, a few at a time.
pub locked port SparePages = Spare { split_off }

const pages_at_once = 32

pub type Outbox { length: Length, span: Span, cutting: Box<Cutter>, sorter: Sorter }

// Each bin has a page that's being filled, and those that are full.
type Sorter { open: List<Page>, full: List<Pages>, spare: Spare, usual_size: Size, cost: Int = 0 }

// Once a bin has had `usual_size` runs from this outbox, any more also cost their scratch space.
pub fn Outbox.new(length: Length, span: Span, bin_count: Size, usual_size: Size) -> Outbox {
  require bin_count > 0

  var spare = SparePages.split_off(bin_count)
  open = List.filled_by(bin_count, _ => spare.take_page())
  sorter = Sorter { open, full: List.filled(bin_count, Pages.new()), spare, usual_size }
  Outbox { length, span, cutting: Box.of(Cutter.new(length)), sorter }
}

// Adds each window that lies wholly inside `letters`, if it's in the span. Returns how much memory
// that cost, in runs.
pub fn Outbox.add(edit self, letters: [u8], variety: Variety) -> Int {
  // The marks hide each window that has a poorly read letter. But even such a window rules out
  // another variety's marker, so all the windows are added again, with a count of zero.
  cost = @add_windows(letters, variety, true)
  if not quality.has_marks(letters) { return cost }
  cost + @add_windows(quality.unmarked(letters), variety, false)
}

simd fn Outbox.add_windows(edit self, letters: [u8], variety: Variety, is_counted: Bool) -> Int {
  (length, span) = (@length, @span)
  are_keys_whole = places.has_only_whole_keys(span)
  var added = 0
  edit sorter = @sorter
  _ = @cutting.cut(letters, variety, key_at(span.first), key_at(span.last), (sighting, key) => {
    run = if is_counted { sighting } else { sighting.uncounted() }
    if are_keys_whole or has_whole_key(span, key) {
      sorter.put(run, key)
      added += 1
    } else {
      sorter.put_apart(run, key, length, span)
    }
  })

  added + replace(edit sorter.cost, 0)
}

// Removes and returns one bin's pages.
pub fn Outbox.take_pages(edit self, bin: Int) -> Pages {
  var all = @sorter.full[bin].take()
  all.add_page(@sorter.open[bin].take())
  all
}

inline fn Sorter.put(edit self, run: Run, key: Key) {
  bin = bin_of(key, @open.size)
  edit page = @open[bin]
  page.push(run)
  page.prefetch(page.size + 3)
  if page.size == page_runs { @turn_page(bin) }
}

fn Sorter.turn_page(edit self, bin: Int) {
  if @spare.is_empty() { @spare = SparePages.split_off(pages_at_once) }
  @full[bin].add_page(replace(edit @open[bin], @spare.take_page()))
  @open[bin].prefetch(0)
  if @full[bin].size > @usual_size { @cost += scratch_factor * page_runs }
}

// When a key's words are too many for one pass, each window is a run of its own. They can then
// be spread over all the bins.
fn Sorter.put_apart(edit self, run: Run, key: Key, length: Length, span: Span) {
  for word in run.windows(length)[..Int(run.size())] {
    place = place_of(key, word)
    if not span.has(place) { continue }
    single = Run.of_word(word, length, Variety(run.owner()))
    @put(if run.count() > 0 { single } else { single.uncounted() }, Key.wrap(place))
    @cost += 1
  }
}

// It mixes the key again, because the keys of one pass have their top bits in common.
inline fn bin_of(key: Key, bin_count: Size) -> Int {
  Int((u64(key) *% 0x9e37_79b9_7f4a_7c15).mul_high(u64(bin_count)))
}
