# potato-markers

Finds short DNA strings that tell potato varieties apart. A *marker* is a string that's seen often
enough in one variety, and never in any other that you supply, on either strand. A saved list of
markers can then name an unknown tuber.

## Running it

Build it with `stet build -o potato-markers`. Then give it a FASTA or FASTQ file, plain or gzipped,
for each variety:

    $ printf '>1\nGATTACAG\n>2\nTTACAGNN\n' > yana.fa
    $ printf '>1\nCTCTAATC\n' > puka.fa
    $ printf '>1\nGATTAC\n' > wira.fa
    $ ./potato-markers --length 5 --min-count 2 yana.fa puka.fa wira.fa
    # yana: 2 markers
    yana	CTGTA	2
    yana	TGTAA	2
    # puka: no markers (it has 3 strings of its own, seen fewer than 2 times)
    # wira: no markers (it has no string of its own)

A marker's line has its variety, its letters and its count, with tabs between. The most often seen
come first. Each is spelled as whichever of its two strands is first in the alphabet.

| Option | Default | Meaning |
|-|-|-|
| `-k`, `--length N` | 31 | Letters in a marker, from 1 to 32 |
| `-c`, `--min-count N` | 3 | Times that a marker must be seen. **Use 1 for assembled genomes** |
| `--min-quality N` | 0 | The lowest FASTQ score, from 0 to 93, that a counted window may have |
| `-n`, `--top N` | 10 | Markers to list for each variety. `--all` lists every one |
| `-s`, `--sample NAME FILE` | | A file of the variety NAME. Repeat a name to pool files, such as paired reads |
| `-m`, `--memory SIZE` | 2G | The most that the stored strings may take. With less, the files are read in more passes |

It exits with 1 if a file can't be used, with 2 for a wrong command line, and with 101 if the report
couldn't be written, or 141 if that's because a pipe was closed.

A marker is only as good as the samples: if another variety was read thinly, it may have the string
in a part that wasn't read. A file that hasn't one window of `--length` known letters, such as an
empty one, is refused, since it could rule nothing out.

A file that was cut short is refused if the cut is inside a FASTQ read or inside one part of gzip
data. So is FASTA that begins with a bgzip block, and doesn't end with bgzip's final, empty one.
These cuts can't be noticed, so check a download against its checksum:
- Plain FASTA that's cut anywhere, or plain FASTQ that's cut between two reads. The same goes for
  a file that was cut before it was packed.
- A cut between two gzip parts, if the first part is ordinary gzip, or the file is FASTQ. In FASTQ
  it has to fall between two reads as well.
- Joined bgzip files that are cut just where one of them ends, or of which one was cut between two
  blocks before a whole one was added.

A file that changes during the run is refused too. But a rewrite in place that keeps its size and
its modification time isn't noticed, and the report can then mix both versions.

## Leaving out poorly read letters

A reading mistake can pass for a marker, but FASTQ says which letters are doubtful. A letter's *score*
is the ASCII code of its quality character, less 33, so `!` is 0, `5` is 20 and `~` is 93. With
`--min-quality N`, a letter is *poorly read* if its score is below N, and a window that has one isn't
counted. The read's other windows count as usual.

    $ printf '@1\nGATTACAC\n+\nIIIIIII#\n' > yana.fq
    $ printf '@1\nGATTA\n+\nII#II\n' > puka.fq
    $ ./potato-markers --length 5 --min-count 1 --min-quality 20 yana.fq puka.fq
    # yana: 2 markers
    yana	ATTAC	1
    yana	TGTAA	1
    # puka: no markers (it has no string of its own)

**A poorly read window still rules a marker out for other varieties,** as puka's GATTA does here,
since it may have been read correctly. So the option never adds a marker. A string whose count is
zero isn't among a heading's "strings of its own", and no file is refused for its low scores. FASTA
has no scores, so all of its windows count, even if it's pooled with FASTQ.

**Old files whose scores start at 64 aren't told apart.** Their scores are taken as 31 higher than
they are, so convert such a file first.

## Naming a tuber

First save every marker of your collection, with `--all`. Then give that list to `--identify`, with
a file for each tuber. The collection isn't read again.

    $ printf '>1\nGATTACAGGC\n' > yana.fa
    $ printf '>1\nCTCTAATC\n' > puka.fa
    $ printf '>1\nGATTA\n' > wira.fa
    $ ./potato-markers --length 5 --min-count 1 --all yana.fa puka.fa wira.fa > list.txt
    $ printf '>1\nCCTGTAAT\n' > t1.fa
    $ printf '>1\nGATTACAG\n>2\nCTCTAA\n' > t2.fa
    $ printf '>1\nCTCTAATC\n>2\nGATTACAGGC\n' > sack.fa
    $ ./potato-markers --identify list.txt t1.fa t2.fa sack.fa
    # wira: can't be recognized (it has no markers)
    # t1: matches yana
    t1	yana	4	5	80.0
    t1	puka	0	3	0.0
    # t2: no match
    t2	puka	2	3	66.6
    t2	yana	3	5	60.0
    # sack: matches 2 varieties, so it may be a mixture
    sack	yana	5	5	100.0
    sack	puka	3	3	100.0

Under a tuber's heading, each line has the tuber, a variety, how many of that variety's markers were
found, how many it has, and that *share* in percent, rounded down. The highest exact share comes
first, and ties keep the list's order. It exits with 0 whatever the headings say.

Tubers are named, pooled with `--sample`, read and refused as varieties are. The length is that of
the list's markers, so `--length` can't be given. Nor can `--min-quality`.

| Option | Default | Meaning |
|-|-|-|
| `-c`, `--min-count N` | 1 | Times that a tuber must have a marker for it to be found |
| `--min-share N` | 80 | The share at which a variety matches, from 1 to 100 |
| `-n`, `--top N` | 10 | Lines for each tuber. `--all` gives every one. Neither changes a heading |
| `-m`, `--memory SIZE` | 2G | The most that the stored markers may take. With less, there are more passes |

No share settles every tuber. On made-up reads at a depth of 15, the right variety got 87 to 90
percent, and a seedling got 78 for its parent. At a depth of 5, the right one got 56. So **a close
relative can match**, and **a thinly read tuber may match nothing**. Look at the shares too.

The list is plain text in a regular file, which mustn't change during the run. Its markers may come
in any order under their heading, on either strand, and their counts are unused. It's refused, with
exit code 1, if:
- A heading says "best N listed". Make the list with `--all`.
- A line that isn't empty is neither a heading nor a marker's line, as the report writes them.
- A heading's number isn't that of the markers under it, a marker is under another variety's
  heading, or a variety has two headings.
- Markers differ in length, one comes twice on either strand, or there are none at all.

**A list that's cut between two varieties isn't noticed.** The later ones are then just missing, so
a tuber of one of them may get no match, and a mixture may get one name.

## Speed and memory

Neighboring windows are kept together in *runs* of about ten, which take 16 bytes. Equal runs are
merged, and one that's already known to be shared is dropped. If the runs don't fit in `--memory`,
some are left for another pass over the files. At the end of a pass the windows are counted in a hash
table, a small part at a time, so that it stays in the processor's cache. Each slot has a packed
string, a count, and an owner or a shared mark.

These times are for made-up data, on four cores with AVX-512. `bench/time.sh` measures the first five.

| Input | Options | Time | Memory |
|-|-|-|-|
| Reads of eight varieties, 3 billion letters, gzipped | | 2.6 s | 1.1 GB |
| The same, which takes three passes | `--memory 256M` | 4.9 s | 0.33 GB |
| The same, with one letter in 36 poorly read | `--min-quality 20` | 3.1 s | 1.3 GB |
| The same, not gzipped | `--memory 16G` | 2.0 s | 1.1 GB |
| Four genomes of 200 million letters | `--min-count 1` | 1.0 s | 0.88 GB |
| Four files that each cover a potato's 840 million letters | `--min-count 1 --all` | 6.2 s | 2.4 GB |

Buffers and each thread's working space come on top of `--memory`. So do the markers to be listed,
so `--all` takes up to about 50 bytes more for each, if one variety has most of them. With
`--min-quality`, so does the longest read of each file that's being read, since its letters have to
wait for their scores.

`--identify` stores each marker in 32 bytes, and looks up each of a tuber's windows. If the markers
don't fit in `--memory`, each pass takes some of them, and reads the list and the tubers again.
Buffers, the varieties' names and each tuber's totals come on top.

| Tuber | Markers | Options | Time | Memory |
|-|-|-|-|-|
| Reads of 375 million letters, gzipped | A million | | 1.5 s | 45 MB |
| The same, which takes about eight passes | A million | `--memory 4M` | 5.5 s | 21 MB |
| 300 million letters, in which every window is a marker | A million | | 6 s | 53 MB |
| A genome of 200 million letters | 206 million | | 60 s | 1.8 GB |

## What's proved, and what's tested

Letters are cut into runs, each run waits in the *bin* of its *key*, and each bin is counted into
slots. These stages are proved one by one. No proof goes all the way from the files to the report.
What's proved of a bin holds for runs like those that cutting is proved to make. The claims are
beside the code, and most of their lemmas are in src/proofs/.

Proved:
- **Strands.** Two windows count as one string exactly when they're equal or on opposite strands. A
  string has the same key on either strand, wherever it's read, and when it's worked out again from
  a stored run.
- **Poorly read letters.** Given letters and their scores, marking them hides just the windows that
  have a score below `--min-quality`, and taking the marks off gives every letter back.
- **Cutting.** Of a batch's windows that have the keys asked for, the runs have each one once, apart
  from those with an unknown letter, and have nothing else. A run's letters, size, count and owner
  don't spill into each other.
- **Merging.** A run is only dropped if a shared run has all of its strings. Merging a bin's runs
  never changes which strings are one variety's alone, and keeps their runs' counts exact. For a
  count past seven bits, that's proved for one merge, given that the excess could be found before it.
- **Counting.** A bin gives a string a variety's slot exactly when that variety's runs have it, and
  no other run in the bin does, even one whose count is zero. That one slot has the string's whole
  count in the bin's merged runs, however often the table fills up. No two strings have the same
  hash, so a full table can always be divided.
- **Totals.** Each variety's totals are exactly those of its own slots whose counts aren't zero,
  and each marker that it can list is one of those slots, with the same count.
- **The report.** It has as many entries as there are varieties. Each listed marker has the support
  that was asked for, and an entry lists as many as its total, up to `--top`, or without limit for
  `--all`. It says "no markers" exactly when that total is zero. The markers that are picked for an
  entry are in order.
- **Passes.** The range of strings for the next pass begins just after the range that it follows, and
  there's no next range only when the last has been reached. Narrowing a range keeps its start. A bin
  keeps just the runs that it's asked to, and the test for that says exactly whether a run's first
  string is past the range's end.
- **Failures.** The report isn't begun if a round of reading has failed, or the last check for
  changed files has. That check is made of each file, after all the reading. Reading a file only
  finishes once a read has found its end, and one of its batches has had a window of known letters.

Where the proofs stop, so that this is only tested:
- Getting each file's letters into batches, with records kept apart, and noticing that a file is bad
  or has changed.
- Pairing each letter with its score, and cutting a batch that has marks a second time without them,
  into runs whose count is zero. So it's only tested that the report counts just the well-read
  windows, that the others still rule markers out, and that `--min-quality 0` changes nothing.
- Handing each stage's results to the next. That includes giving a batch its file's variety, sending
  every sighting of a string to the same bin, counting every bin, passing on every slot that was
  counted, and giving each entry its name.
- That a count past seven bits stays exact through a whole pass.
- That a pass counts everything in its range, and nothing else, even where that ends inside a key.
- That the listed markers are the best ones, without repeats, and the report's wording.
- That the program ends. Most claims are about calls that return.

Tested:
- The whole report equals that of a plain model, which searches the letters on both strands, for
  generated lookalikes with unknown letters, with tiny amounts of memory and large ones, and with
  any `--min-quality`.
- On real threads, it equals a plain count for deep reads with errors and repeats, for reads that
  share a core with the least memory allowed, for counts past 16 bits, for 300 and for 65,535
  varieties, for more than a million markers with `--all`, and for short and very long reads with
  poorly read letters.
- Planted differences in a genome of 12 million letters, and nothing else, come back as markers,
  on real threads and with four amounts of memory.
- There's a report just if every file has a window, with the least memory and with plenty.
- The vector code for parsing and for cutting runs gives what plain code does.
- Packing, parsing, exact counts, ranking, and refusing files that are malformed, unreadable or
  changed, or that end in the middle of a FASTQ read or of gzip data.
- FASTA in bgzip's format, cut at every byte, is only read if it ends where a whole file does.

For `--identify`, the stages are proved one by one too. Strands, cutting, the ranges of passes and
reading a file to its end use the code above. Also proved:
- **The verdict.** Given how many of each variety's markers were found, a tuber is given a variety's
  name exactly when that variety matches and no other does. There's no match exactly when none does,
  and a mixture's number is exact. `--top` has no part in that.
- **Shares.** A tuber gets a line for each variety that has markers, up to `--top`, with that
  variety's numbers. The shares that are picked are the highest, in order, with ties in the list's
  order. A percentage is rounded down.
- **Markers.** A marker in the list is read as the string that the same letters are counted as in a
  sequence. Of the markers that a pass is offered, it holds exactly those in its range, and never
  more than its limit. It doesn't go ahead if one of those comes twice.
- **Looking up.** Each string that's looked up gives one hit for the pass's marker that it is, if
  any, and none for another. A variety's total grows by just its markers whose counts are enough.
- **Failures.** The answer isn't begun if reading the list or a tuber has failed, or the last check
  for changed files has. That check is made of the list and of each file, after all the reading.

That a tuber's answer doesn't depend on other tubers or on `--memory`, and that a variety's own
files have all of its markers and no other's, are only tested. So are parsing the list, handing each
stage's results to the next, adding up the threads' hits, and the answer's wording. That a marker
takes 32 bytes was only measured. Tested:
- The whole answer equals that of a plain model, for generated lists and tubers, with tiny amounts
  of memory and large ones.
- Generated varieties' own files, against the list that they made, with `--min-quality` or without.
- On real threads, a tuber of 300 million letters against a million markers, pooled counts with
  three amounts of memory, and a list of 70,000 varieties.
- Each reason to refuse a list, and a list or a tuber that grows at any point in a run.

Checked at run time: that a pass's markers have been put in order, that each run the table counts
has a possible size, and any index or arithmetic that the compiler can't prove safe.
Looking up shared runs is proved never to fail such a check, however many there are. The program can
only read the files on its command line.
