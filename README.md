# potato-markers

Many native potatoes look alike. This command tells their varieties apart by their DNA, and it does
two jobs:

1. **It finds markers.** You give it the sequence files of your varieties. A *marker* is a short
   string of DNA letters that's seen often enough in one variety, and never in any of the others.
2. **It names a tuber.** You give it a saved list of markers and the sequence file of an unknown
   tuber, and it says which variety's markers the tuber has.

It reads FASTA and FASTQ files, plain or gzipped. DNA has two strands, and a string counts as the
same whichever of them was read.

Build it with `stet build -o potato-markers`, and then try the examples below in the same folder.

## Finding markers

Give it one file for each variety, and it names the variety after the file. These files are tiny,
so the example asks for markers of 5 letters that are seen at least twice:

    $ printf '>1\nGATTACAG\n>2\nTTACAGNN\n' > yana.fa
    $ printf '>1\nCTCTAATC\n' > puka.fa
    $ printf '>1\nGATTAC\n' > wira.fa
    $ ./potato-markers --length 5 --min-count 2 yana.fa puka.fa wira.fa
    # yana: 2 markers
    yana	CTGTA	2
    yana	TGTAA	2
    # puka: no markers (it has 3 strings of its own, seen fewer than 2 times)
    # wira: no markers (it has no string of its own)

Each variety gets a heading that begins with `#`. Each line under it has the variety, a marker and
the number of times that it was seen, with tabs between. Here yana has two markers. Puka's own
strings were seen too seldom, and wira has nothing that yana lacks.

With real reads you can leave both options out. A marker then has 31 letters, and has to be seen
three times. **For assembled genomes, use `--min-count 1`,** since they have most strings only once.

**A marker is only as good as the samples.** If another variety was read thinly, it may have the
string in a part that wasn't read.

## Naming a tuber

First save every marker of your collection, with `--all`. Then give that list to `--identify`, with
a file for each tuber. The collection isn't read again.

    $ printf '>1\nGATTACAGGC\n' > yana.fa
    $ printf '>1\nCTCTAATC\n' > puka.fa
    $ printf '>1\nGATTA\n' > wira.fa
    $ ./potato-markers --length 5 --min-count 1 --all yana.fa puka.fa wira.fa > list.txt
    $ printf '>1\nCCTGTAAT\n' > t1.fa
    $ printf '>1\nGATTACAG\n>2\nCTCTAA\n' > t2.fa
    $ printf '>1\nCTCTAATC\n>2\nGATTACAGGC\n' > sack.fa
    $ ./potato-markers --identify list.txt t1.fa t2.fa sack.fa
    # wira: can't be recognized (it has no markers)
    # t1: matches yana (which has only 5 markers, so a stranger may match too)
    t1	yana	4	5	80.0
    t1	puka	0	3	0.0
    # t2: no match
    t2	puka	2	3	66.6
    t2	yana	3	5	60.0
    # sack: matches 2 varieties, so it may be a mixture
    sack	yana	5	5	100.0
    sack	puka	3	3	100.0

Each line under a tuber's heading has the tuber, a variety, how many of that variety's markers were
found, how many it has, and that *share* in percent. A variety matches if its share is at least 80
percent. Here t1 matches yana, t2 matches nothing, and the sack matches both yana and puka.

**A match isn't certain.** A close relative or a plant that isn't in the list can match, and a
thinly read tuber may match nothing. So look at the shares as well as the heading.

## What's proved, and what's only tested

Stet's compiler can prove that a piece of code keeps a rule for every input, while a test only tries
some inputs. **No proof here goes all the way from your files to what's printed.** Single steps are
proved, each on the condition that the steps before it gave it the right input. These are the main
things that are proved:
- Two strings are counted as one exactly when they're equal, or are each other's opposite strand.
- The step that counts strings credits one to a variety exactly when, among the strings that it was
  handed, that variety has it and no other does.
- The report has as many headings as there are varieties. A heading says "no markers" exactly when
  none were counted, and each listed marker's count reaches `--min-count`.
- Once a tuber's markers have been counted, it's given a variety's name exactly when that variety
  matches and no other does.
- There's no report or answer once the search has been told that a file is bad or has changed.
- The search for markers never begins with one file standing for two varieties.
- The program can only read the files on its command line.

Reading the files, noticing that one is bad, handing each step's results to the next, and printing
them are only tested. So the promises that matter most are only tested as a whole, mostly by
comparing the output with that of a slow and simple version of the program:
- A marker is in its variety and in no other sample, and its count is exact.
- With `--min-quality`, only well-read strings are counted, and the others still rule markers out.
  `--min-quality 0` changes nothing.
- `--memory` never changes the report or the answer.
- With a report, each file that has mixed letters, such as R for "A or G", gets one warning with
  their exact number.
- A tuber's answer doesn't depend on other tubers.
- A variety's own files have all of its markers, and no other variety's.

The rest of this page has the detail. Read its warnings before you rely on a result. The
[last part](#the-proofs-and-tests-in-detail) is for programmers.

## More about finding markers

The program looks at every *window* of a sequence, which is `--length` letters in a row. It skips a
window that has an unknown letter, such as N. The markers that were seen most often come first, and
each is spelled as whichever of its two strands is first in the alphabet.

| Option | Default | Meaning |
|-|-|-|
| `-k`, `--length N` | 31 | Letters in a marker, from 1 to 32 |
| `-c`, `--min-count N` | 3 | Times that a marker must be seen. **Use 1 for assembled genomes** |
| `--min-quality N` | 0 | The lowest FASTQ score, from 0 to 93, that a counted window may have |
| `-n`, `--top N` | 10 | Markers to list for each variety. `--all` lists every one |
| `-s`, `--sample NAME FILE` | | One file of the variety NAME. Repeat it with that name to pool files, such as paired reads |
| `-m`, `--memory SIZE` | 2G | The most that the stored strings may take. With less, the files are read in more passes |

It exits with 1 if a file can't be used, with 2 for a wrong command line, and with 101 if the report
couldn't be written, or 141 if that's because a pipe was closed.

### Giving each variety its files

**Each `--sample` takes just one file.** So write `-s yana y1.fa -s yana y2.fa`, since in
`-s yana y1.fa y2.fa`, y2 is another variety, and rules out yana's markers. One file that's given
for two varieties, by any spelling or link, is refused as a wrong command line. That happens if
`*.fa` takes in a pooled file too. A copy is another file, and isn't noticed.

**The same reads, pooled twice as a file and its copy, double their support.** A string that was
read once then counts as seen twice, and a reading mistake can pass for a marker. The same goes for
a gzipped copy.

**Names are compared by their bytes, so two spellings of piña are two varieties.** The ñ can be one
character, or an n followed by a combining tilde. The two look the same, but each gets a heading,
and they rule out each other's markers.

### Mixed letters

**Use reads, or a sequence for each separate copy of the genome, in place of a consensus.** A
consensus has R where a plant has both A and G, and so on. These *mixed letters* are R, Y, S, W, K,
M, B, D, H and V, in either case. They're unknown letters, so the strings that they stand for rule
nothing out. With a report, each file that has any gets a line on standard error:

    potato-markers: puka.fa: it has 1,204 mixed letters, such as R or Y, so other varieties may get markers that it has

### Files that are empty, cut short or changed

A file that has no window of known letters, such as an empty one, is refused, since it could rule
nothing out.

A file that was cut short is refused if the cut is inside a FASTQ read or inside one part of gzip
data. So is FASTA that begins with a bgzip block, and doesn't end with bgzip's final, empty one.
**These cuts can't be noticed,** so check a download against its checksum:
- Plain FASTA that's cut anywhere, or plain FASTQ that's cut between two reads. The same goes for
  a file that was cut before it was packed.
- A cut between two gzip parts, if the first part is ordinary gzip, or the file is FASTQ. In FASTQ
  it has to fall between two reads as well.
- Joined bgzip files that are cut just where one of them ends, or of which one was cut between two
  blocks before a whole one was added.

If a FASTQ read's letters are on one line, its scores have to be on one line too, not counting empty
lines. If its letters are wrapped, its scores are only counted. So **a wrapped read that has lost
scores can swallow the next read,** if the lines that follow have just as many characters as it
lacks. That can't be noticed, and the swallowed read then rules nothing out.

A file that changes during the run is refused too. But **a rewrite in place that keeps its size and
its modification time isn't noticed,** and the report can then mix both versions.

### Leaving out poorly read letters

A reading mistake can pass for a marker, but FASTQ says which letters are doubtful. A letter's *score*
is the ASCII code of its quality character, less 33, so `!` is 0, `5` is 20 and `~` is 93. With
`--min-quality N`, a letter is *poorly read* if its score is below N, and a window that has one isn't
counted. The read's other windows count as usual.

    $ printf '@1\nGATTACAC\n+\nIIIIIII#\n' > yana.fq
    $ printf '@1\nGATTA\n+\nII#II\n' > puka.fq
    $ ./potato-markers --length 5 --min-count 1 --min-quality 20 yana.fq puka.fq
    # yana: 2 markers
    yana	ATTAC	1
    yana	TGTAA	1
    # puka: no markers (it has no string of its own)

**A poorly read window still rules a marker out for other varieties,** as puka's GATTA does here,
since it may have been read correctly. So the option never adds a marker. A string whose count is
zero isn't among a heading's "strings of its own", and no file is refused for its low scores. FASTA
has no scores, so all of its windows count, even if it's pooled with FASTQ.

**Old files whose scores start at 64 aren't told apart.** Their scores are taken as 31 higher than
they are, so convert such a file first.

## More about naming a tuber

A share is rounded down when it's shown. The highest exact share comes first, and ties keep the
list's order. The program exits with 0 whatever the headings say.

Tubers are named, pooled with `--sample`, read and refused as varieties are, but two of them may
share a file. The length is that of the list's markers, so `--length` can't be given. Nor can
`--min-quality`. `--identify` can be given only once, and a second one is refused with exit code 2.

| Option | Default | Meaning |
|-|-|-|
| `-c`, `--min-count N` | 1 | Times that a tuber must have a marker for it to be found |
| `--min-share N` | 80 | The share at which a variety matches, from 1 to 100 |
| `-n`, `--top N` | 10 | Lines for each tuber. `--all` gives every one. Neither changes a heading |
| `-m`, `--memory SIZE` | 2G | The most that the stored markers may take. With less, there are more passes |

### How far to trust a name

No share settles every tuber. On made-up reads at a depth of 15, the right variety got 87 to 90
percent, and a seedling got 78 for its parent. At a depth of 5, the right one got 56. So **a close
relative can match**, and **a thinly read tuber may match nothing**. Look at the shares too.

If the variety that's named has fewer than 1,000 markers in the list, the heading says so, since a
stranger may easily have so few. Two lookalikes that differ in one letter get just 31 each. But no
number settles this: **a plant that isn't in the list can match even a variety with many markers.**
Against a list made with `--min-quality 20`, a variety's seedling got 84, and so matched its parent.

### The saved list

The list is plain text in a regular file, which mustn't change during the run. Its markers may come
in any order under their heading, on either strand, and their counts are unused. It's refused, with
exit code 1, if:
- A heading says "best N listed". Make the list with `--all`.
- A line that isn't empty is neither a heading nor a marker's line, as the report writes them.
- A heading's number isn't that of the markers under it, a marker is under another variety's
  heading, or a variety has two headings.
- Markers differ in length, one comes twice on either strand, or there are none at all.

**A list that's cut between two varieties isn't noticed.** The later ones are then just missing, so
a tuber of one of them may get no match, and a mixture may get one name.

## Speed and memory

If the strings don't fit in `--memory`, some are left for another *pass* over the files. That takes
longer, and gives the same result.

These times are for made-up data, on four cores with AVX-512. `bench/time.sh` measures the first five.

| Input | Options | Time | Memory |
|-|-|-|-|
| Reads of eight varieties, 3 billion letters, gzipped | | 2.6 s | 1.1 GB |
| The same, which takes three passes | `--memory 256M` | 4.9 s | 0.33 GB |
| The same, with one letter in 36 poorly read | `--min-quality 20` | 3.1 s | 1.3 GB |
| The same, not gzipped | `--memory 16G` | 2.0 s | 1.1 GB |
| Four genomes of 200 million letters | `--min-count 1` | 1.0 s | 0.88 GB |
| Four files that each cover a potato's 840 million letters | `--min-count 1 --all` | 6.2 s | 2.4 GB |

**Reads with many adapters are slower than these times.** With adapters in half of the reads, 3.6
billion letters took 25 s, against 9 s with none. With `--memory 128M`, it estimated 7 passes, but
read the files about 20 times. Short markers are slower too. With `--min-quality 20`, 600 million
letters took 1.5 s at the default length, 3.5 s at 16 and 7.4 s at 12.

Buffers and each thread's working space come on top of `--memory`. So do the markers to be listed,
so `--all` takes up to about 50 bytes more for each, if one variety has most of them. With
`--min-quality`, so does the longest read of each file that's being read, since its letters have to
wait for their scores.

`--identify` stores each marker in 32 bytes, and looks up each of a tuber's windows. If the markers
don't fit in `--memory`, each pass takes some of them, and reads the list and the tubers again.
Buffers, the varieties' names and each tuber's totals come on top.

| Tuber | Markers | Options | Time | Memory |
|-|-|-|-|-|
| Reads of 375 million letters, gzipped | A million | | 1.5 s | 45 MB |
| The same, which takes about eight passes | A million | `--memory 4M` | 5.5 s | 21 MB |
| 300 million letters, in which every window is a marker | A million | | 6 s | 53 MB |
| A genome of 200 million letters | 206 million | | 60 s | 1.8 GB |

## The proofs and tests in detail

The claims are beside the code, and most of their lemmas are in src/proofs/. They use these words
for how the program works:
- A file's letters are read a piece at a time, and each piece is a *batch*.
- Each string has a *key*, which is a number that's worked out from its letters. Neighboring windows
  often have the same key.
- A batch is cut into *runs*. A run holds about ten neighboring windows with one key, in 16 bytes.
- A run waits in the *bin* that its key picks. There equal runs are merged, and one that's already
  known to be shared by two varieties is dropped.
- Each pass takes one *range* of the strings, and narrows it if its runs don't fit in `--memory`.
- At the end of a pass, the windows are counted in a hash table, a small part at a time, so that it
  stays in the processor's cache. Each of the table's *slots* has a packed string, a count, and
  either the variety that owns it or a mark that says it's shared.

### Proved for finding markers

- **One variety for a file.** The search never begins with one file for two varieties, going by the
  device and inode that the system gave. That check refuses nothing else.
- **Mixed letters.** Each batch adds just its new mixed letters to its file's count, in either case
  and whatever their scores.
- **Strands.** Two windows count as one string exactly when they're equal or on opposite strands. A
  string always has the same key, on either strand and wherever it's read.
- **Poorly read letters.** Given letters and their scores, just the windows that have too low a
  score are hidden. No letter is lost by that.
- **Cutting.** Each of a batch's windows whose key is asked for goes into the runs once, unless it
  has an unknown letter. Nothing else does.
- **Merging.** It never changes which of a bin's strings are one variety's alone, and keeps the
  counts of their runs exact. For a count above 127, that's only proved of a single merge that
  starts with the count intact.
- **Counting.** A string gets a variety's slot exactly when that variety has it in the bin, and no
  other does, even with a count of zero. That one slot has its whole count in the merged bin, however
  often the table fills up.
- **Totals.** A variety's numbers of markers and of rarer strings are exactly those of its slots,
  leaving out counts of zero. Each marker that it can list is one of those slots, with that count.
- **The report.** It has as many headings as there are varieties. One says "no markers" exactly when
  its total is zero. Under it are as many lines as that total, up to `--top`, or with no limit for
  `--all`. Each line's count reaches `--min-count`, and the markers that are picked are in order.
- **Passes.** The next range begins just after the one before, and there's a next one until the last
  string has been reached. Narrowing a range keeps its start, and a bin keeps just the runs that
  it's asked to.

### Proved for naming a tuber

`--identify` uses the same code for strands, for cutting and for finding the next range.

- **Markers.** A marker in the list stands for the same string as its letters do in a sequence. Of
  the markers that a pass is offered, it holds exactly those in its range, and never more than its
  limit. It doesn't go ahead if one of those comes twice.
- **Looking up.** A string that's looked up gives one hit if it's one of the pass's markers, and
  otherwise none. Given the hits, a marker is found exactly when they reach `--min-count`.
- **The verdict.** Given how many markers were found, a tuber is given a variety's name exactly when
  that variety matches and no other does. There's no match exactly when none does, and a mixture's
  number is exact. `--top` has no part in that. A name stands alone in its heading exactly when that
  variety has at least 1,000 markers. The caution's wording is only tested.
- **Shares.** A tuber gets as many lines as there are varieties with markers, up to `--top`, and each
  has one variety's own numbers. The shares that are picked are the highest, in order, with ties in
  the list's order. A percentage is rounded down.

### Proved for both

- **Failures.** Nothing is reported or answered once the reading has told the search of a failure,
  or a file has failed the last check for changes. That check is made of every file, and of the
  list, after all the reading.
- **Whole files.** A sequence file only counts as finished once a read has found its end, and it has
  had a window of known letters.
- **Access.** The program can only read the files on its command line.

### Where the proofs stop

These are only tested:
- **Reading.** That every file is read to its finish, with its records kept apart and each letter
  paired with its score, and that the list is parsed correctly.
- **Refusing.** Noticing that a file or a list is bad or has changed, and passing that on from the
  thread that noticed. Also that good ones are accepted.
- **Options.** That the values on the command line, or their defaults, are the ones that the stages
  are given. Only `--all` for a report is proved that far.
- **Handing each stage's results to the next.** That includes giving a batch its file's variety,
  adding poorly read windows with a count of zero, sending all of a string's sightings to one bin,
  counting every bin and slot, adding up the threads' hits, and taking each file's count of mixed
  letters to its warning.
- **A whole pass.** That it counts everything in its range and nothing else, keeps counts above 127
  exact, and keeps its runs within `--memory`. That a stored marker takes 32 bytes was only measured.
- **Printing.** That the listed markers are the best ones, that the markers and shares that were
  picked are each printed once and in order, under the right name, and the wording.
- **Ending.** That the program ends, and doesn't crash. An index or a sum that the compiler can't
  prove safe is checked as it runs, and a failed check stops the program. So are the size of each
  run that the table counts, and the order of a pass's markers.

### The tests

`stet test --scripts` runs them all. A module's own tests are beside it. Those of the whole command
are in src/scenes/, with a file for each subject, and the scripts in test/ run the built program on
real threads. src/model.tests and src/plain.tests are the slow and simple versions that the program
is compared with. They're kept apart from the code that they check, so that one slip can't change
both.

For finding markers:
- The whole report equals that of a plain model, which searches the letters on both strands, for
  generated lookalikes with unknown letters, with tiny amounts of memory and large ones, and with
  any `--min-quality`.
- On real threads, it equals a plain count for deep reads with errors and repeats, for reads that
  all have the same middle (with the least memory allowed), for counts past 16 bits, for 300 and for
  65,535 varieties, for more than a million markers with `--all`, and for short and very long reads
  with poorly read letters.
- Planted differences in a genome of 12 million letters, and nothing else, come back as markers,
  on real threads and with four amounts of memory.
- The warnings of mixed letters equal the model's, with any `--min-quality` and amount of memory,
  and a plain count's on real threads.
- Generated command lines, with copies and both kinds of link, are refused just if one file stands
  for two varieties. None passes over a damaged file or list.
- There's a report just if every file has a window, with the least memory and with plenty.
- The vector code for parsing and for cutting runs gives what plain code does.
- Packing, parsing, exact counts, ranking, and refusing files that are malformed, unreadable or
  changed, or that end in the middle of a FASTQ read or of gzip data.
- A read's scores may be wrapped just if its letters are, and one on a single line can't make up for
  lost scores with the lines after it.
- FASTA in bgzip's format, cut at every byte, is only read if it ends where a whole file does.

For naming a tuber:
- The whole answer equals that of a plain model, for generated lists and tubers, with tiny amounts
  of memory and large ones.
- Generated varieties' own files, against the list that they made, with `--min-quality` or without.
- On real threads, a tuber of 300 million letters against a million markers, pooled counts with
  three amounts of memory, and a list of 70,000 varieties.
- Each reason to refuse a list, and a list or a tuber that grows at any point in a run.
