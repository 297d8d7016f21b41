# Notes

## Open questions about the spec
None.

## Rules that must always hold
1. A marker that I'm given is in my variety, and in no other sample, on either strand. One sighting
   in another sample is enough to rule it out, however poorly it was read.
2. No marker or count comes from a window with an unknown letter, or from one that runs from one
   record or file into the next.
3. I get the same report however little memory I allow, and however many passes that takes.
4. A marker's count is exactly the number of its variety's windows that spell it, on either strand,
   and have no poorly read letter. It's at least the support that I asked for.
5. Every variety is in the report, and it's said to have no markers only if it has none.
6. If a file can't be read, is malformed or changes during the run, I get an error, and no markers
   or answer. That goes for a saved list too. The exceptions are the cuts, the rewrite and the lost
   scores that README.md says can't be noticed.
7. If I get a report or an answer, every sequence file that I gave had at least one window of known
   letters.
8. Whether a file or a list is refused never depends on the memory that I allow.
9. A tuber is given a variety's name exactly when that variety matches, and no other does.
10. A tuber's answer depends only on its own files and the list, for given options: never on other
    tubers, or on `--memory`.
11. If I identify a variety's own files against the list that they helped make, with the same
    `--min-count`, all of its markers are found, and no other variety's.
12. With `--min-quality 0`, I get the same report as without the option.
13. With a report, I'm warned once of each file that has mixed letters, with their exact number, and
    of no other, whatever `--memory` is.
14. A tuber's name carries the caution exactly when that variety has fewer than 1,000 markers.
15. If I get a report, no file stood for two varieties.

## Other rules
- "Well-supported" means seen at least three times in the variety, unless `--min-count` says
  otherwise.
- A sample is all of a variety's files. Their counts are added up, and a marker needn't be in each.
- An `N` in another sample rules nothing out, though the letter that wasn't read might have matched.
- The table may count a part of the strings at a time. Every sighting of a string meets in one slot,
  unless it's already known to be shared.
- A, C, G and T count in either case, and U is read as T. Every other letter is unknown.
- R, Y, S, W, K, M, B, D, H and V, in either case, are also *mixed*. Those in a file's sequences are
  counted whatever their scores, and even in a record that's too short for a window.
- The warnings of mixed letters come just before the report, so a run that's refused has none. They
  follow the order in which the files were given, with those of `--sample` last.
- Spaces and tabs in a sequence are ignored. Anything else that isn't a letter is refused, such as
  an alignment's `-`, since skipping it could hide a string that the sample has.
- Lines may end in LF, CR LF or CR. An error's line number counts the LFs before it, or the CRs if
  there are none.
- If a file has any LF, a header that ends in CR alone is refused, since what follows may be more of
  the header.
- FASTQ's quality scores have to match the read's length. They go with its letters in order, unknown
  ones included, however the lines are wrapped.
- If a read's letters are on one line, its scores have to be too. A line that's empty, or has only
  spaces and tabs, doesn't count. The error names the line that the scores would go on to.
- A letter is poorly read if its score is below `--min-quality`. No letter of FASTA is.
- A string that a variety only has in poorly read windows isn't among its "strings of its own".
- A file's format is told from its contents.
- One window is enough for a file, even if it's shared, poorly read or seen too seldom. Each file
  that `--sample` pools needs its own. A malformed file is refused as malformed, whether or not it
  has one.
- Only regular files are read, and not pipes, since each pass reads them again. A file that isn't
  the size that the system gives for it is refused, since a change to it couldn't be noticed.
- If several files are bad, the error names one of them, and which can differ between runs.
- A change to a file is noticed by its size, its modification time or its being replaced. Every
  file is checked for the last time just before the report. A rewrite that keeps a file's size and
  time needn't be noticed.
- If a FASTA file's first gzip part is a bgzip block, its last 28 bytes have to be bgzip's final
  block. So it's also refused if ordinary gzip or a padding of zeros follows that. A cut inside a
  block is reported as truncated gzip data.
- A variety is named after its file, without the folder, a final `.gz` and one extension. Two such
  files with the same name are refused, and so is one file that's given twice for a variety.
- Two names are one file if they have the same device and inode, so a link is and a copy isn't. If
  several files each stand for two varieties, the error names one of them.
- A name can't be blank, start with `#` or have a control character.
- Varieties are reported in the order given, with those that only `--sample` names last. There can
  be 65,535 of them, as an owner has 16 bits.
- A count is the number of windows, on both strands together. A window that's its own opposite
  strand counts once. Markers with the same count are in alphabetical order.
- `--memory` is in powers of 1,024, and is at least 64 bytes. If one pass isn't enough, a line on
  standard error estimates how many it will take. The estimate can differ between runs.
- A pass never divides one string's sightings. So with the least `--memory`, a string that's seen
  over 127 times can take 80 bytes.

With `--identify`:
- The rules above for a variety's name and files hold for a tuber's, and the messages are the same.
  But two tubers may share a file, and a tuber may have the name of a variety in the list.
- A second `--identify` is refused, even for the same list. Of any other option that's repeated,
  except `--sample`, the last is used.
- `--min-quality` can't be given, even as 0, so a tuber's scores are unused.
- The caution goes by the variety's markers in the list, and not by those that were found. A
  mixture's heading never has it.
- A list has to be spelled as the report spells it. So a heading's number has its commas and the
  right plural, a marker's letters are the capitals A, C, G and T, and a name is one that a variety
  could have. A marker's count is unused, so any digits will do.
- A list's lines end in LF or CR LF, and the last needs neither. A line of spaces isn't empty. A
  byte-order mark at the start is ignored, as in a sequence file. A gzipped list is refused.
- A list can have any number of varieties.
- If a heading's number is wrong, the error names the heading's line. If a marker comes twice, it
  names the second line and the first. If a list has several faults, it names one of them.
- A heading's number of matching varieties has commas, as the report's headings do.
- A stored marker takes 32 bytes of `--memory`, with its count. Each pass reads the list and every
  tuber again, and a marker that comes twice may only be noticed in a later pass.
