# Notes

## Open questions about the spec
None.

## Rules that must always hold
1. A marker that I'm given is in my variety, and in no other sample, on either strand. One sighting
   in another sample is enough to rule it out, however poorly it was read.
2. A marker's count is exactly the number of its variety's windows that spell it, on either strand,
   and have no poorly read letter. It's at least the support that I asked for.
3. No marker or count comes from a window with an unknown letter, or from one that runs from one
   record or file into the next.
4. Every variety is in the report, and it's said to have no markers only if it has none.
5. However little memory I allow, and however many passes that takes, I get the same report, the
   same answer and the same warnings of mixed letters, and the same files and lists are refused.
6. If a file can't be read, is malformed, changes during the run or is a sequence file with no
   window of known letters, I get an error, and no markers or answer. That goes for a saved list
   too. The exceptions are the cuts, the rewrite and the lost scores that README.md says can't be
   noticed.
7. If I get a report, no file stood for two varieties.
8. With a report, I'm warned once of each file that has mixed letters, with their exact number, and
   of no other.
9. A tuber is given a variety's name exactly when that variety matches, and no other does. The name
   carries the caution exactly when the list has fewer than 1,000 markers of that variety.
10. A tuber's answer depends only on its own files, the list and the options, and never on other
    tubers.
11. If I identify a variety's own files against the list that they helped make, with the same
    `--min-count`, all of its markers are found, and no other variety's.

## Other rules

### The command line
- If an option other than `--sample` or `--identify` is repeated, the last is used.
- `--memory` is in powers of 1,024, and is at least 64 bytes. A pass never divides one string's
  sightings, so with the least `--memory`, a string that's seen over 127 times can take 80 bytes.
- A variety is named after its file, without the folder, a final `.gz` and one extension. Two such
  files with the same name are refused, and so is one file that's given twice for a variety.
- A name can't be blank, start with `#` or have a control character.
- There can be 65,535 varieties, as an owner has 16 bits.
- The counts of a variety's pooled files are added up, and a marker needn't be in each.

### Sequence files
- Only regular files are read, and not pipes, since each pass reads them again. A file that isn't
  the size that the system gives for it is refused, since a change to it couldn't be noticed.
- A change to a file is noticed by its size, its modification time or its being replaced. Every
  file is checked for the last time just before the report.
- A file's format is told from its contents. A byte-order mark at its start is ignored.
- A, C, G and T count in either case, and U is read as T. Every other letter is unknown, so an `N`
  in another sample rules nothing out, though the letter that wasn't read might have matched.
- Spaces and tabs in a sequence are ignored. Anything else that isn't a letter is refused, such as
  an alignment's `-`, since skipping it could hide a string that the sample has.
- Lines may end in LF, CR LF or CR. But if a file has any LF, a header that ends in CR alone is
  refused, since what follows may be more of the header.
- FASTQ's quality scores have to match the read's length. They go with its letters in order, unknown
  ones included, however the lines are wrapped. A line of only spaces and tabs counts as empty.
- One window is enough for a file, even if it's shared, poorly read or seen too seldom. Each file
  that `--sample` pools needs its own. A malformed file is refused as malformed, whether or not it
  has one.
- FASTA that begins with a bgzip block is also refused if ordinary gzip or a padding of zeros
  follows its final block. A cut inside a block is reported as truncated gzip data.

### The report
- Varieties are reported in the order given, with those that only `--sample` names last. Markers
  with the same count are in alphabetical order.
- A window that's its own opposite strand counts once.
- A file's mixed letters are counted whatever their scores, and even in a record that's too short
  for a window.

### Naming a tuber
- A tuber may have the name of a variety in the list. Its scores are unused.
- A list has to be spelled as the report spells it. So a heading's number has its commas and the
  right plural, a marker's letters are the capitals A, C, G and T, and a name is one that a variety
  could have. Any digits will do for a marker's count.
- A list's lines end in LF or CR LF, and the last needs neither. A line of spaces isn't empty. A
  byte-order mark at the start is ignored. A gzipped list is refused.
- A list can have any number of varieties.
- A mixture's heading gives its number of varieties with commas, and never has the caution.

### Messages
- If one pass isn't enough, a line on standard error estimates how many it will take. The estimate
  can differ between runs.
- The warnings of mixed letters come just before the report, so a run that's refused has none. They
  follow the order in which the files were given, with those of `--sample` last.
- If several files are bad, several stand for two varieties, or a list has several faults, the error
  names one of them. Which bad file it names can differ between runs.
- A sequence file's line number counts the LFs before it, or the CRs if there are none. If a read's
  letters are on one line and its scores aren't, the error names the line that they would go on to.
- If a heading's number is wrong, the error names the heading's line. If a marker comes twice, it
  names the second line and the first, and that may only be noticed in a later pass.
