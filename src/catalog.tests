import io
import system { FakeDisk }
import ./packing { gzipped }
import ./source { Unusable }

with Fs, Disk, FileInfo, FileControl = FakeDisk.new()

fn list_of(contents: [u8]) -> Source {
  io.save("list.txt", contents)
  Source.new("list.txt", "list.txt")
}

// Returns each marker's word with its variety and its line.
fn markers_in(contents: [u8]) -> List<(Text, Int, Int)> {
  var markers = List<Listed>()
  length = read(list_of(contents), marker => markers.push(marker)).length
  markers.map(marker => (dna.spell(marker.word, length), marker.variety, marker.line))
}

fn refusal(contents: [u8]) -> Text {
  _ = markers_in(contents) catch Unusable(unusable) { return unusable.reason }
  "none"
}

const yana = "# yana: 2 markers\nyana\tCTGTA\t3\nyana\tTGTAA\t3\n"

test "a list gives its headings, and its markers on the strand that's first in the alphabet" {
  lines = [
    "# wira: no markers (it has no string of its own)",
    "# plot 2: ñawi: 2 markers",
    "plot 2: ñawi\tTTAGA\t7",
    "",
    "plot 2: ñawi\tATTAG\t99999999999999999999",
    "# muru: no markers (it has 1,204 strings of its own, seen fewer than 1000 times)",
    "# puka: no markers (it has 1 string of its own, seen fewer than 3 times)",
    "# yana: 1 marker",
    "yana\tCTGTA\t0",
  ]
  ending = each("\n", "\r\n")
  text = each("", "\u{feff}") + lines.join(ending) + each("", ending, ending + ending)
  expect markers_in(text) == [("TCTAA", 1, 3), ("ATTAG", 1, 5), ("CTGTA", 4, 9)]
  expect read(list_of(text), _ => {}).headings.map(heading => (heading.name, heading.marker_count))
    == [("wira", 0), ("plot 2: ñawi", 2), ("muru", 0), ("puka", 0), ("yana", 1)]
}

test "a heading's number has its commas" {
  expect total_in("1,204 markers") == 1204
  expect total_in("1204 markers") is none and total_in("12,04 markers") is none
}

test "a line that the report wouldn't have is refused" {
  line = each(
    " ",
    "#",
    "# a note",
    "#puka: 1 marker",
    "# puka: 1 markers",
    "# puka: 2 marker",
    "# puka: 0 markers",
    "# puka: 01 marker",
    "# puka: 1 marker ",
    "# puka: 99,999,999,999,999,999,999 markers",
    "# puka: no markers",
    "# puka: no markers (it has some strings of its own, seen fewer than 3 times)",
    "# puka: no markers (it has 2 strings of its own, seen fewer than three times)",
    "# puka: no markers (it has 2 strings of its own)",
    "# : 1 marker",
    "# #2: 1 marker",
    "# pu\u{1b}ka: 1 marker",
    "# t1: matches yana",
    "yana ATTAC 1",
    "yana\tATTAC",
    "yana\tATTAC\t",
    "yana\tATTAC\t-1",
    "yana\tATTAC\t1,000",
    "yana\tATTAC\t1\t",
    "yana\tATTAC\t1\ryana\tACAGG\t1",
    "yana\tattac\t1",
    "yana\tATNAC\t1",
    "yana\t\t1",
    "yana\tAAAAAAAAAAAAAAAAAAAAAAAAAAAAAAAAA\t1",
  )
  expect refusal("{yana}{line}\n")
    == "line 4: this is neither a heading nor a marker's line of a report"
}

test "a list has to be plain text" {
  expect refusal(each(gzipped(yana), concat(["# ", [0xff], ": 1 marker\n"])))
    == "line 1: this is neither a heading nor a marker's line of a report"
}

test "a list of only the best markers is refused" {
  expect refusal(yana + "# puka: 1,204 markers, best 1 listed\npuka\tATTAG\t1\n")
    == "line 4: only the best markers of puka are listed; make the list with --all"
}

test "a heading has to have as many markers under it as it gives" {
  wira = "# wira: no markers (it has no string of its own)\n"
  after = each("", wira.text())
  expect refusal(yana + "yana\tATTAC\t1\n" + after)
    == "line 1: the heading gives 2 markers, but it has 3 under it"
  expect refusal(yana + "# puka: 2 markers\npuka\tATTAG\t1\n" + after)
    == "line 4: the heading gives 2 markers, but it has 1 under it"
  expect refusal(wira + "wira\tATTAC\t1\n" + yana)
    == "line 1: the heading gives 0 markers, but it has 1 under it"
}

test "a marker has to be under its own variety's one heading" {
  expect refusal("yana\tATTAC\t1\n" + yana)
    == "line 1: this marker isn't under its own variety's heading"
  expect refusal(yana + "# puka: 1 marker\nyana\tATTAC\t1\n")
    == "line 5: this marker isn't under its own variety's heading"
  expect refusal(yana + "# puka: 1 marker\npuka\tATTAG\t1\n# yana: 1 marker\nyana\tATTAC\t1\n")
    == "line 6: yana has a heading already"
}

test "a list has markers, which all have one length" {
  expect refusal(each("", "\n", "# wira: no markers (it has no string of its own)\n"))
    == "it has no markers"
  expect refusal(yana + "# puka: 1 marker\npuka\tATTA\t1\n")
    == "line 5: this marker has 4 letters, and those before it have 5"
}

test "a list that changes is refused" {
  list = list_of(yana)
  expect read(list, _ => {}) succeeds
  io.save("list.txt", yana + "\n")
  expect read(list, _ => {}) fails io.Error { reason: :changed, .. }
}

test "if the disk fails, that's reported, and no variety is quietly left out" {
  list = list_of(yana + "\n".repeat(70_000) + "# puka: 1 marker\npuka\tATTAG\t1\n")
  simulate(only: [:error], () => {
    contents = read(list, _ => {}) catch io.Error(_) { return }
    expect contents.headings.size == 2
  })
}
