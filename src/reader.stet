// Reads all the sources, side by side, on several threads.
//
// A file has to be decoded in order, so a thread borrows its stream for one batch. It gives the
// stream back before it works on that batch, so that even one file keeps several threads busy.
import cores
import io
import tasks
import ./dna { Length }
import ./mixed { MixedCount }
import ./quality { Score }
import ./source { Source, Unusable }
import ./stream { Buffers, Stream }

pub const usual_batch_size = 1 << 18

const windows_per_gzipped_byte = 5

// Lookalikes that are read side by side soon show which of their strings are shared.
const min_streams = 8

const changed = tasks.Notify.new()

// A source's position in the list, and its stream if it has been begun.
data Loan { number: Int, stream: Stream? }

type Turn = work(Loan) | stop

// Why a source failed, which is kept until the other threads have stopped.
type Trouble = unreadable(io.Error) | unusable(Unusable)

// Lends out the streams, in turn.
type Lender {
  source_count: Size,
  max_streams: Size,
  begun: Size = 0,
  waiting: Deque<Loan> = Deque(),
  lent: Int = 0,
  bytes_read: Int = 0,
  mixed_counts: List<Int> = [],  // for each source that has been begun
  quota: Int = 0,
  trouble: (Int, Trouble)? = none,
}

locked port Streams = Lender { borrow, give_back, give_up, spend, hand_over }

// For gzipped files this is a guess, and a wrong one only costs time.
pub fn most_windows(sources: [Source]) -> Int {
  sources.sum(
    source => source.stat.size * if source.is_gzipped { windows_per_gzipped_byte } else { 1 }
  )
}

// Returns how many threads the sources can keep busy, which is at most one for each batch.
pub fn useful_threads(sources: [Source]) -> Int {
  min(cores.count(), most_windows(sources) / usual_batch_size + 1)
}

// One reading of all the sources.
pub type Reader {
  sources: [Source],
  length: Length,
  min_quality: Score,
  batch_size: Size where it > 0,
  thread_count: Size where it > 0,
  lending: Lender,
}

pub fn Reader.new(
  sources: [Source],
  length: Length,
  batch_size: Size,
  thread_count: Size,
  min_quality: Score = 0,
) -> Reader {
  require batch_size > 0, thread_count > 0

  lending = Lender { source_count: sources.size, max_streams: max(min_streams, thread_count) }
  Reader { sources, length, min_quality, batch_size, thread_count, lending }
}

pub fn Reader.is_finished(self) -> Bool { @lending.is_finished() }

// Returns how much has been read, from 0 to 1. It's only 1 at the end.
pub fn Reader.progress(self) -> F64 {
  if @is_finished() { return 1.0 }
  F64(@lending.bytes_read) / F64(@sources.sum(source => source.stat.size) + 1)
}

// Returns how many mixed letters each source has, in their order.
pub fn Reader.mixed_counts(self) -> List<MixedCount> {
  require @is_finished()

  List.filled_by(@sources.size, number => {
    MixedCount { file: @sources[number].name, count: @lending.mixed_counts[number] }
  })
}

// Reads batches of letters, and visits each with the position of its source. Each thread has a
// state of its own, which `start` makes, and these are returned. `visit` returns how much of the
// quota the batch used, and the call ends once that's been spent, or every source has been read.
pub fn Reader.read<S: Copy + Owned>(
  edit self,
  quota: Int,
  start: concurrent fn() -> S,
  visit: concurrent fn(edit S, Int, [u8]) -> Int,
) -> List<S> {
  @lending.quota = quota
  (sources, length, min_quality, batch_size) = (@sources, @length, @min_quality, @batch_size)
  with Streams = @lending.hand_over() {
    states = cores.map(List.filled(@thread_count, 0), _ => {
      var state = start(), buffers = Buffers.new(batch_size)
      while changed.wait_for_item(() => Streams.borrow()) is :ok(:work(loan)) {
        number = loan.number
        if not read_batch(loan, sources[number], length, min_quality, edit buffers) { break }
        Streams.spend(visit(edit state, number, buffers.batch))
      }

      state
    })

    @lending = Streams.hand_over()
    match @lending.trouble {
      none => states
      some((_, :unreadable(error))) => fail error
      some((_, :unusable(unusable))) => fail unusable
    }
  }
}

// Reads a batch and gives the stream back. Returns false if the source has failed.
fn read_batch(
  take loan: Loan,
  source: Source,
  length: Length,
  min_quality: Score,
  edit buffers: Buffers,
) -> Bool {
  Loan { number, stream: begun } = take loan
  var stream = begun else Stream.new(source, length, min_quality)
  start = stream.at
  stream.read_batch(source, edit buffers) catch e {
    Streams.give_up(number, match e {
      io.Error(error) => :unreadable(error)
      Unusable(unusable) => :unusable(unusable)
    })

    return false
  }

  Streams.give_back(number, stream.at - start, stream)
  true
}

fn Lender.is_finished(self) -> Bool {
  @begun == @source_count and @lent == 0 and @waiting.is_empty()
}

// Returns none if the caller has to wait for a stream to be given back.
fn Lender.borrow(edit self) -> Turn? {
  if @quota <= 0 or @trouble is not none or @is_finished() { return :stop }

  if @begun < @source_count and @lent + @waiting.size < @max_streams {
    @waiting.push_front(Loan { number: @begun, stream: none })
    @mixed_counts.push(0)
    @begun += 1
  }

  loan = try @waiting.pop_front()
  @lent += 1
  :work(loan)
}

fn Lender.give_back(edit self, number: Int, bytes_read: Int, take stream: Stream) {
  @bytes_read += bytes_read
  @mixed_counts[number] = stream.mixed_count
  @lent -= 1
  if not stream.is_finished() { @waiting.push_back(Loan { number, stream }) }
  changed.wake_all()
}

// If several sources fail at once, the first in the list is the one that's reported.
fn Lender.give_up(edit self, number: Int, take trouble: Trouble) {
  if @trouble is some((first, _)) and first < number { return }
  @trouble = (number, trouble)
  changed.wake_all()
}

fn Lender.spend(edit self, used: Int) { @quota -= used }

fn Lender.hand_over(edit self) -> Lender {
  replace(edit self, Lender { source_count: 0, max_streams: 0 })
}
