#!/usr/bin/env python3
"""Compares the whole report with a plain count, for deep reads of lookalike varieties.

This runs on real threads. The reads have errors, unknown letters, a satellite and long stretches of
one letter, so that runs are dropped as shared, counts overflow and one key fills a small memory.
"""
import gzip
import os
import random
import subprocess
import sys
from collections import Counter

PAIRS = str.maketrans("ACGT", "TGCA")
NAMES = ["yana", "puka", "wira", "muru"]
MIN_COUNT = 3
rng = random.Random(1)


def opposite(letters):
    return letters.translate(PAIRS)[::-1]


def any_letters(size):
    return "".join(rng.choices("ACGT", k=size))


def mutated(letters, spacing, choices):
    return "".join(rng.choice(choices) if rng.randrange(spacing) == 0 else c for c in letters)


def reads_of(genome):
    for _ in range(3000):
        at = rng.randrange(len(genome) - 150)
        read = mutated(genome[at : at + rng.choice([150, 150, 90])], 200, "ACGTN")
        yield read if rng.randrange(2) else opposite(read)


def count_windows(reads, length):
    windows = (read[at : at + length] for read in reads for at in range(len(read) - length + 1))
    return Counter(min(window, opposite(window)) for window in windows if "N" not in window)


def plain_report(samples, length):
    counts = [count_windows(reads, length) for reads in samples]
    owners = Counter(window for own in counts for window in own)
    lines = []
    for name, own in zip(NAMES, counts):
        markers = sorted((-n, w) for w, n in own.items() if n >= MIN_COUNT and owners[w] == 1)
        lines.append(f"# {name}: {len(markers):,} markers\n")
        lines += [f"{name}\t{window}\t{-n}\n" for n, window in markers]
    return "".join(lines)


satellite = any_letters(20)
ancestor = any_letters(15_000) + "".join(satellite + any_letters(4) for _ in range(300))
samples, files = [], []
for number, name in enumerate(NAMES):
    genome = mutated(ancestor, 100, "ACGT") + ["A", "C", "AT", "AAG"][number] * 300
    samples.append(list(reads_of(genome)))
    files.append(name + [".fq", ".fq.gz"][number % 2])
    with [open, gzip.open][number % 2](files[-1], "wt") as file:
        file.writelines(f"@read\n{read}\n+\n{'F' * len(read)}\n" for read in samples[-1])

for length in [11, 31, 32]:
    expected = plain_report(samples, length)
    for size in ["2G", "300K", "16K"]:
        command = [os.environ["PROGRAM"], "--all", "-k", str(length), "--memory", size, *files]
        report = subprocess.run(command, check=True, capture_output=True, text=True).stdout
        if report != expected:
            sys.exit(f"with -k {length} and --memory {size}, the report isn't the plain one")
