# potato-markers

Finds short DNA strings that tell potato varieties apart. A *marker* is a string that's seen often
enough in one variety, and never in any other that you supply, on either strand.

## Running it

Build it with `stet build -o potato-markers`. Then give it a FASTA or FASTQ file, plain or gzipped,
for each variety:

    $ printf '>1\nGATTACAG\n>2\nTTACAGNN\n' > yana.fa
    $ printf '>1\nCTCTAATC\n' > puka.fa
    $ printf '>1\nGATTAC\n' > wira.fa
    $ ./potato-markers --length 5 --min-count 2 yana.fa puka.fa wira.fa
    # yana: 2 markers
    yana	CTGTA	2
    yana	TGTAA	2
    # puka: no markers (it has 3 strings of its own, seen fewer than 2 times)
    # wira: no markers (it has no string of its own)

A marker's line has its variety, its letters and its count, with tabs between. The most often seen
come first. Each is spelled as whichever of its two strands is first in the alphabet.

| Option | Default | Meaning |
|-|-|-|
| `-k`, `--length N` | 31 | Letters in a marker, from 1 to 32 |
| `-c`, `--min-count N` | 3 | Times that a marker must be seen. **Use 1 for assembled genomes** |
| `-n`, `--top N` | 10 | Markers to list for each variety. `--all` lists every one |
| `-s`, `--sample NAME FILE` | | A file of the variety NAME. Repeat a name to pool files, such as paired reads |
| `-m`, `--memory SIZE` | 2G | The most that the stored strings may take. With less, the files are read in more passes |

It exits with 1 if a file can't be used, with 2 for a wrong command line, and with 101 if the report
couldn't be written.

A marker is only as good as the samples: if another variety was read thinly, it may have the string
in a part that wasn't read.

## Speed and memory

Neighboring windows are kept together in *runs* of about ten, which take 16 bytes. Equal runs are
merged, and one that's already known to be shared is dropped. If the runs don't fit in `--memory`,
some are left for another pass over the files. At the end of a pass the windows are counted in a hash
table, a small part at a time, so that it stays in the processor's cache. Each slot has a packed
string, a count, and an owner or a shared mark.

These times are for made-up data, on four cores with AVX-512. `bench/time.sh` measures the first four.

| Input | Options | Time | Memory |
|-|-|-|-|
| Reads of eight varieties, 3 billion letters, gzipped | | 2.6 s | 1.1 GB |
| The same, which takes three passes | `--memory 256M` | 4.9 s | 0.33 GB |
| The same, not gzipped | `--memory 16G` | 2.0 s | 1.1 GB |
| Four genomes of 200 million letters | `--min-count 1` | 1.0 s | 0.88 GB |
| Four files that each cover a potato's 840 million letters | `--min-count 1 --all` | 6.2 s | 2.4 GB |

Buffers and each thread's working space come on top of `--memory`. So do the markers to be listed,
so `--all` takes about 30 bytes more for each.

## What's proved, and what's tested

Proved:
- The rule for merging owners leaves a variety as the owner exactly when it owned everything that was
  merged. That it's applied to the right runs and slots, and that only runs which are already shared
  are dropped, is only tested.
- The range of strings for the next pass begins just after the range that it follows, and there's no
  next range only when the last has been reached. Narrowing a range keeps its start. That a pass
  counts everything in its range is only tested.
- The report isn't begun unless the search returned without failing. That a bad file makes it fail
  is only tested.

Tested:
- The whole report equals that of a plain model, which searches the letters on both strands, for
  generated lookalikes with unknown letters, with tiny amounts of memory and large ones.
- It equals a plain count for deep reads with errors and repeats, on real threads.
- Planted differences in a genome of 12 million letters, and nothing else, come back as markers,
  on real threads and with four amounts of memory.
- The vector code for parsing and for cutting runs gives what plain code does.
- Packing, parsing, exact counts, ranking, and refusing files that are malformed, cut short,
  unreadable or changed.

Indexes and arithmetic that the compiler can't prove safe are checked at run time. The program can
only read the files on its command line.
