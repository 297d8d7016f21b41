#!/usr/bin/env python3
"""Compares the whole report and its warnings with a plain count, on real threads."""
import gzip
import random
import sys
from collections import Counter

from common import opposite, run

MIXED = "RYSWKMBDHVryswkmbdhv"
MIXED_AS_UNKNOWN = str.maketrans(MIXED, "N" * len(MIXED))
rng = random.Random(1)


def any_letters(size):
    return "".join(rng.choices("ACGT", k=size))


def mutated(letters, spacing, choices):
    return "".join(rng.choice(choices) if rng.randrange(spacing) == 0 else c for c in letters)


def reads_of(genome):
    for _ in range(3000):
        at = rng.randrange(len(genome) - 150)
        read = mutated(genome[at : at + rng.choice([150, 150, 90])], 200, "ACGTN")
        yield read if rng.randrange(2) else opposite(read)


def count_windows(reads, length):
    reads = (read.translate(MIXED_AS_UNKNOWN) for read in reads)
    windows = (read[at : at + length] for read in reads for at in range(len(read) - length + 1))
    return Counter(min(window, opposite(window)) for window in windows if "N" not in window)


def plain_report(samples, length, min_count, top, counted=None):
    """If `counted` is given, the counts come from it, but any window of `samples` rules one out."""
    counts = [count_windows(reads, length) for reads in samples]
    owners = Counter(window for own in counts for window in own)
    if counted:
        counts = [count_windows(reads, length) for reads in counted]
    lines = []
    for number, own in enumerate(counts):
        markers = sorted((-n, w) for w, n in own.items() if n >= min_count and owners[w] == 1)
        listed = markers[:top]
        note = f", best {top} listed" if listed != markers else ""
        lines.append(f"# v{number}: {len(markers):,} markers{note}\n")
        lines += [f"v{number}\t{window}\t{-n}\n" for n, window in listed]
    return "".join(lines)


def plain_warnings(files, samples):
    counts = [sum(map("".join(reads).count, MIXED)) for reads in samples]
    return [
        f"potato-markers: {file}: it has {count:,} mixed letter{'s' * (count > 1)}, such as R or Y,"
        " so other varieties may get markers that it has"
        for file, count in zip(files, counts)
        if count
    ]


def write_files(samples, scores=None):
    """Writes a file for each variety, of which every second is gzipped, and returns their names."""
    files = []
    for number, reads in enumerate(samples):
        files.append(f"v{number}" + [".fq", ".fq.gz"][number % 2])
        lines = scores[number] if scores else ["F" * len(read) for read in reads]
        with [open, gzip.open][number % 2](files[-1], "wt") as file:
            file.writelines(f"@read\n{read}\n+\n{line}\n" for read, line in zip(reads, lines))
    return files


def well_read(read, scores, min_quality):
    return "".join(c if ord(score) - 33 >= min_quality else "N" for c, score in zip(read, scores))


def compare(samples, length, min_count, memory_sizes, top=None, min_quality=None):
    scores = counted = None
    if min_quality:
        scores = [[mutated("F" * len(read), 30, "!45~") for read in reads] for reads in samples]
        counted = [
            [well_read(read, line, min_quality) for read, line in zip(reads, lines)]
            for reads, lines in zip(samples, scores)
        ]
    files = write_files(samples, scores)
    expected = plain_report(samples, length, min_count, top, counted)
    for size in memory_sizes:
        options = f"-k {length} -c {min_count} -m {size} " + (f"-n {top}" if top else "--all")
        options += f" --min-quality {min_quality}" if min_quality else ""
        result = run(" ".join([options, *files]))
        if result.stdout != expected:
            sys.exit(f"with {options} and {len(files)} varieties, the report isn't the plain one")
        warnings = [line for line in result.stderr.splitlines() if "this takes about" not in line]
        if warnings != plain_warnings(files, samples):
            sys.exit(f"with {options} and {len(files)} varieties, the warnings are {warnings[:9]}")


def try_deep_reads():
    """The reads have errors, unknown letters, a satellite and long stretches of one letter, so that
    runs are dropped as shared, counts overflow and one key fills a small memory."""
    satellite = any_letters(20)
    ancestor = any_letters(15_000) + "".join(satellite + any_letters(4) for _ in range(300))
    samples = [
        list(reads_of(mutated(ancestor, 100, "ACGT") + repeat * 300))
        for repeat in ["A", "C", "AT", "AAG"]
    ]
    for length in [11, 31, 32]:
        compare(samples, length, 3, ["2G", "300K", "16K"])


def try_common_core():
    """Many strings have one key, so passes end in the middle of it, and then narrow again."""
    for size in range(14, 29, 2):
        core = any_letters(size)
        flanks = [any_letters(rng.randrange(13)) for _ in range(600)]
        reads = [left + core + right for left, right in zip(flanks[:300], flanks[300:])]
        compare([reads], 16, 1, ["64"])


def try_large_numbers():
    """More than 65,535 strings have one key, and one string is seen more often than that."""
    core = any_letters(22)
    reads = [any_letters(10) + core + any_letters(10) for _ in range(40_000)]
    compare([reads[100:] + ["A" * 70_000], reads[:200]], 32, 1, ["2G", "1M"])


def try_many_varieties():
    """Owners need more than a byte, and some differ only in their high byte."""
    samples = [[any_letters(5000)] for _ in range(300)]
    for reads, later_reads in zip(samples, samples[256:]):
        later_reads.append(opposite(reads[0][:500]))
    compare(samples, 31, 1, ["2G", "1M"], top=3)


def try_most_varieties():
    """Each of the 65,535 has one read of its own, and one that it may share with any other."""
    common = [any_letters(32) for _ in range(60_000)]
    samples = [[any_letters(33), rng.choice(common)] for _ in range(65_535)]
    compare(samples, 31, 1, ["2G"])


def try_many_markers():
    """--all lists every marker, even of a variety that has more than a million."""
    genome = any_letters(1_200_000)
    with open("v0.fa", "w") as file:
        file.write(f">1\n{genome}\n")
    report = run("-c 1 --all v0.fa").stdout
    if report.count("\n") != 1 + 1_199_970 or report != plain_report([[genome]], 31, 1, None):
        sys.exit("--all didn't list the 1,199,970 markers of one long record")


def try_poor_letters():
    """Deep reads have low scores here and there, and so do reads that are longer than a batch."""
    ancestor = any_letters(15_000)
    samples = [list(reads_of(mutated(ancestor, 100, "ACGT") + repeat * 300)) for repeat in "ACA"]
    for length in [11, 32]:
        compare(samples, length, 2, ["2G", "16K"], min_quality=20)

    ancestor = any_letters(600_000)
    samples = [[mutated(ancestor, 100, "ACGTN")] for _ in range(2)]
    compare(samples, 31, 1, ["2G", "1M"], min_quality=20)


def try_mixed_letters():
    """They're in records that are longer than a batch, and in reads whose passes begin again."""
    ancestor = any_letters(300_000)
    samples = [[mutated(ancestor, 100, choices)] for choices in [MIXED, "ACGTN", "ACGT" + MIXED]]
    compare(samples, 31, 1, ["2G", "1M"], min_quality=20)

    core = any_letters(20)
    reads = [any_letters(8) + core + any_letters(8) + rng.choice(MIXED) for _ in range(300)]
    compare([reads], 16, 1, ["64"])


try_deep_reads()
try_common_core()
try_large_numbers()
try_many_varieties()
try_most_varieties()
try_many_markers()
try_poor_letters()
try_mixed_letters()
