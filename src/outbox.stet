// The runs that one thread has cut since the last merge, sorted by bin.
import hint
import ./cutter { Cutter }
import ./dna { Length }
import ./minimizers { Key }
import ./owners { Variety }
import ./pages { Page, Pages, new_page, page_runs }
import ./places { has_whole_key, key_at, place_of }
import ./runs { Run }
import ./spans { Span }

// Each bin has a page that's being filled, and those that are full.
pub type Outbox {
  length: Length,
  span: Span,
  cutting: Box<Cutter>,
  open: List<Page>,
  full: List<Pages>,
}

pub fn Outbox.new(length: Length, span: Span, bin_count: Size) -> Outbox {
  require bin_count > 0

  Outbox {
    length,
    span,
    cutting: Box.of(Cutter.new(length)),
    open: List.filled_by(bin_count, _ => new_page()),
    full: List.filled(bin_count, Pages.new()),
  }
}

// Adds each window that lies wholly inside `letters`, if it's in the span. Returns how many runs
// that took.
pub simd fn Outbox.add(edit self, letters: [u8], variety: Variety) -> Int {
  (length, span) = (@length, @span)
  edit open = @open[..]
  edit full = @full[..]
  var added = 0
  @cutting.cut(letters, variety, key_at(span.first), key_at(span.last), (run, key) => {
    if has_whole_key(span, key) {
      put(run, key, edit open, edit full)
      added += 1
    } else {
      added += put_apart(run, key, length, span, edit open, edit full)
    }
  })

  added
}

// Removes and returns one bin's pages.
pub fn Outbox.take_pages(edit self, bin: Int) -> Pages {
  var all = @full[bin].take()
  all.add_page(@open[bin].take())
  all
}

inline fn put(run: Run, key: Key, edit open: [Page], edit full: [Pages]) {
  bin = bin_of(key, open.size)
  edit page = open[bin]
  page.push(run)
  page.prefetch(page.size + 3)
  if page.size == page_runs {
    hint.cold_path()
    full[bin].add_page(replace(edit page, new_page()))
  }
}

// When a key's words are too many for one pass, each window is a run of its own. Returns how many
// were in the span.
fn put_apart(
  run: Run,
  key: Key,
  length: Length,
  span: Span,
  edit open: [Page],
  edit full: [Pages],
) -> Int {
  hint.no_inline()

  var added = 0
  for word in run.windows(length)[..Int(run.size())] {
    if not span.has(place_of(key, word)) { continue }
    put(Run.of_word(word, length, Variety(run.owner())), key, edit open, edit full)
    added += 1
  }

  added
}

// It mixes the key again, because the keys of one pass have their top bits in common.
inline fn bin_of(key: Key, bin_count: Size) -> Int {
  Int((u64(key) *% 0x9e37_79b9_7f4a_7c15).mul_high(u64(bin_count)))
}
