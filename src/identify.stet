// Looks for a list's markers in each tuber, in as many passes as the markers take.
import ./catalog { Catalog }
import ./cutter { Cutter }
import ./dna { Length }
import ./hashing { Hash, hash }
import ./lookup { Capacity, Index, Position, Repeated, Selection }
import ./messages
import ./numbers { Positive }
import ./reader { Reader, useful_threads, usual_batch_size }
import ./roster { Roster }
import ./shares { Evidence }
import ./source { Source }
import ./spans

// The threads stop to have their hits counted once they have this many between them.
const hits_per_round = 1 << 20

// Returns the list's headings, and what each tuber has, in the order of their numbers.
pub fn search_tubers(
  list: Source,
  tubers: Roster,
  min_count: Positive,
  max_bytes: Size,
) -> (Catalog, List<Evidence>) {
  // If any reading fails, or a marker comes twice, so does the search.
  claim if succeeds { Reader.read never failed and catalog.read never failed }
  claim if succeeds { Index.new never failed }

  // It only succeeds once the list and each file have passed a last check, after which nothing is
  // read.
  claim if succeeds { Source.check_unchanged.calls.size == 1 + tubers.samples.size }
  claim before Source.check_unchanged(source) {
    if Source.check_unchanged.calls.size == 0 {
      source == list
    } else {
      source == tubers.samples[Source.check_unchanged.calls.size - 1].source
    }
  }

  claim before Reader.read(_, _, _, _) { Source.check_unchanged never called }
  claim before catalog.read(_, _) { Source.check_unchanged never called }
  claim if succeeds { Source.check_unchanged never failed }

  contents = catalog.read(list, _ => {})
  marker_count = contents.headings.sum(heading => heading.marker_count)
  capacity = lookup.capacity_of(max_bytes)
  if marker_count > capacity { messages.log_passes(marker_count.ceil_div(capacity)) }

  files = tubers.grouped_sources()
  var evidence = List.filled(files.size, Evidence()), span = spans.whole
  loop {
    index = read_index(list, Selection.new(span, capacity, marker_count))
    for tuber, sources in files {
      counts = count_markers(index, sources, contents.length)
      add_evidence(edit evidence[tuber], index, counts, min_count)
    }

    span = index.span.following(index.entries.size, capacity) else break
  }

  // A file that was still being written may have grown since it was read to its end.
  list.check_unchanged()
  for sample in tubers.samples { sample.source.check_unchanged() }
  (contents, evidence)
}

fn read_index(list: Source, take selection: Selection) -> Index {
  _ = catalog.read(list, marker => selection.add(marker.word, u64(marker.variety)))
  Index.new(selection) catch Repeated(repeated) {
    fail list.unusable(describe_repeat(list, repeated.hash))
  }
}

// An index has no room for line numbers, so this reads the list again.
fn describe_repeat(list: Source, repeated: Hash) -> Text {
  var lines = List<Int>()
  _ = catalog.read(list, marker => {
    if hash(marker.word) == repeated and lines.size < 2 { lines.push(marker.line) }
  })

  [first, second] = lines[..] else return "it changed while it was being read"
  "line {second}: this marker is on line {first} too, on one strand or the other"
}

// Returns how many times one tuber's files have each of the index's markers.
fn count_markers(index: Index, sources: [Source], length: Length) -> List<Int> {
  var reader = Reader.new(sources, length, usual_batch_size, useful_threads(sources))
  var counts = List.filled(index.entries.size, 0)
  while not reader.is_finished() {
    workers = reader.read(
      hits_per_round,
      () => Worker { cutting: Box.of(Cutter.new(length)) },
      (edit worker, _, letters) => worker.add(index, letters),
    )

    for worker in workers {
      for hit in worker.hits { counts[Int(hit)] += 1 }
    }
  }

  counts
}

// A thread keeps a list of hits, since a count for every marker would multiply their memory.
type Worker { cutting: Box<Cutter>, hits: List<Position> = [] }

// Returns how many more hits it has.
fn Worker.add(edit self, index: Index, letters: [u8]) -> Int {
  earlier = @hits.size
  index.find_all(letters, edit @cutting, edit @hits)
  @hits.size - earlier
}

fn add_evidence(edit evidence: Evidence, index: Index, counts: [Int], min_count: Positive) {
  require counts.size == index.entries.size

  // A variety gains one for each of its markers that was seen often enough, and nothing else.
  claim every variety: Int {
    (evidence.get(variety) else 0) == min(
      ((old evidence).get(variety) else 0) + range_list(0, counts.size)
        .count(at => counts[at] >= min_count and index.entries[at].variety == variety),
      Int.max_value(),
    )
  }

  for at, count in counts {
    if count >= min_count { evidence.increment(Int(index.entries[at].variety)) }
  }
}
