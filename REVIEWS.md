# Reviews

## 2027-01-09, of 1557ff4

**No bug found.**

### What I tried
- About 7,800 generated collections against a separate plain model, with `--identify` on those
  that gave a whole list. They had every length, repeats and hairpins, wrapped reads, all three line
  ends, gzip in parts, pooled files, five values of `--min-quality`, and `--memory` from 64 bytes
  to 2G. All agreed.
- About 480 larger collections, on threads, each with four amounts of memory. No report differed.
- Files of 300 million letters of ordinary reads, long noisy reads, poly-G, telomere and satellite
  repeats. Also a count of 5 billion, one read of 300 million letters, 3,000 varieties, and 1,000
  tubers against 35 million markers.
- Files that grew, shrank, vanished, or were replaced or relinked during a run, and a list that was
  replaced. Bytes after gzip data, SAM, tar, gzip inside gzip, FASTA joined to FASTQ, and the program
  piped into itself. All were refused. Odd names and option values did as documented.

### Gaps for the owner to decide
The notes allow each of these, but each can mislead, with exit code 0 and no warning. Unless it says
otherwise, the options are `-k 5 -c 1`, and yana.fa has `GATTACAG`.

1. **A bgzip FASTQ that's cut between two reads is accepted,** though its final block is missing,
   for which FASTA is refused. Put the read `CTCTAATC` in one block of puka.fq.gz and `GATTACAG` in
   the next. Whole, yana has no markers. Cut after the first block, yana gets three that puka has.
   Should it be refused too?
2. **A list that's cut between two varieties names a mixture as one variety.** A sack with both yana
   and puka "may be a mixture" with the whole list, but "matches yana" once puka's part is cut off.
   Should a list end with a line that shows it's whole?
3. **Other cuts give false markers too:** I tried plain FASTA, and a cut bgzip file with a whole one
   joined on. README.md's checksum is the only guard.
4. **The same reads, pooled twice, double their support.** `-c 2 -s yana a.fq -s yana a.fq.gz`, where
   one is a packed copy of the other, makes four markers of strings that were read once. Only the very
   same file is refused. Should README.md warn of it?
5. **A letter that stands for two rules nothing out.** If puka has `GATTRCAG` (R is A or G) and a
   record `CCCCC`, all four of yana's strings are markers. SPEC.md skips such windows, but a consensus
   sequence uses R for a plant that has both letters. Should README.md warn of it?
6. **Old scores that start at 64 turn `--min-quality` off.** A read scored `BBBBBBBB`, the old mark
   for "don't use", counts in full at `--min-quality 20`. The ticket accepts this.
7. **A read with no scores can swallow the next read,** if that one's four lines have just as many
   characters as it has letters. They're then taken for wrapped scores. With
   `@1\nCTCTAATCCCCCCCCCCCC\n+\n\n@2\nGATTACAG\n+\nIIIIIIII\n` as puka, yana gets three markers that
   are in read 2. It takes a damaged file and a coincidence, and README.md doesn't mention it.
8. **A rewrite that keeps a file's size and time mixes both versions.** Either version of my file had
   4,970 windows, and a run of several passes reported 4,894 markers.

NOTES.md's open question still stands: one read of `GATTACAG` with every score 0, in another sample,
leaves yana no markers at `--min-quality 20`.

Short lengths are slower than README.md's times. With `--min-quality 20`, 600 million letters of
reads took 1.5 s at the default length, 3.5 s at 16 and 7.4 s at 12. The worst was 5 billion Gs at
`-k 1`, which took three minutes. I don't count that as input that a user would have.

## 2027-01-09, a second review, of d836a27

**No bug found.** I looked where the first review didn't, and its gaps are still open.

### What I tried
- 96 collections, of up to 100 million letters and 40 varieties, against a separate model. They had
  adapters, amplicons and repeats, and ran as if on 1 to 256 cores. For 28 of them the program was
  built without AVX-512. All agreed.
- About 77,000 small FASTA and FASTQ files, most of them damaged, against a separate parser, with
  `--min-quality` and without. In half, the first 128 KB ended inside the text. All agreed.
- 2,500 gzip files with every kind of block and header, empty parts, padding, flipped bits and cuts,
  against `gzip -t`. Only cuts that README.md says can't be noticed gave a wrong report. One good
  file was refused, with a byte-order mark divided between two parts, which a user wouldn't have.
- About 2,600 lists, whole or damaged, with awkward names. None panicked or gave a wrong share. Also
  four genomes against their own 54 million markers, in one pass and in nine.
- Signals, a pause of two minutes, a slow reader, a full disk, closed streams, few file handles,
  names that aren't UTF-8, and paths through links. No report was wrong, or short with exit code 0.

### Gaps for the owner to decide
Each can mislead, with exit code 0. Unless it says otherwise, the options are `-k 5 -c 1`.

1. **A variety with few markers matches strangers, at 100 percent.** I made a list, at length 31,
   from yana, with 100,000 random letters, and a sport of it that differs in one letter. Each got 31
   markers, all across that letter. Of 100 tubers that each differ from yana in 1,000 letters, 63
   were said to match yana. That follows the rule, but README.md only warns of close relatives, and
   lookalikes are what the program is for. Should a match on so few markers carry a warning?
2. **A slip with `--sample` makes a variety its own rival.** Let y1.fa and y2.fa both have `GATTACAG`,
   and puka.fa `CTCTAATC`. Pooled properly, yana has three markers. With `-s yana y1.fa y2.fa puka.fa`,
   y2 is another variety, and yana "has no string of its own". So it is with
   `y1.fa puka.fa -s yana y1.fa`, as when `*.fa` takes in a pooled file. Only the extra heading shows
   it. Should one file be refused for two varieties, as it is when it's given twice for one?
3. **A second `--identify` silently replaces the first.** With `--identify a.txt --identify b.txt`, a
   tuber that matches in a.txt got "no match", since only b.txt was used. Should that be refused?
4. **Two names that look the same can be two varieties.** Files named piña.fa, with ñ as one character
   and as n with a combining tilde, gave two headings for piña, and ruled out each other's markers.

Reads with adapters are slower than README.md's times. With adapters in half of them, 3.6 billion
letters took 25 s, and 9 s with none. With `--memory 128M` it estimated 7 passes, and read the files
about 20 times. The report was the same.
