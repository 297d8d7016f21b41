#!/usr/bin/env python3
"""Plants known differences in copies of one large genome, and expects just those as markers.

This runs on real threads, with many batches and bins, which the simulated tests don't.
To try another size, give the genome's length, and the values of --memory to compare.
"""
import gzip
import random
import sys

from common import PAIRS, opposite, run

LENGTH = 31
GENOME_SIZE = int(sys.argv[1]) if len(sys.argv) > 1 else 12_000_000
MEMORY_SIZES = sys.argv[2:] or ["2G", "64M", "12M", "2M"]


def random_genome():
    rng = random.Random(1)
    million = (rng.randbytes(1_000_000) for _ in range(0, GENOME_SIZE, 1_000_000))
    return b"".join(million).translate(b"ACGT" * 64)[:GENOME_SIZE]


def plant(ancestor, offset):
    """Returns a genome with one letter changed in every 10,000, and the windows that show it."""
    genome = bytearray(ancestor)
    markers = []
    for at in range(offset, len(genome) - LENGTH, 10_000):
        genome[at] = PAIRS[genome[at]]
        for start in range(at - LENGTH + 1, at + 1):
            window = bytes(genome[start : start + LENGTH])
            markers.append(min(window, opposite(window)).decode())
    return bytes(genome), sorted(markers)


def write_fasta(file, genome, width):
    with file:
        file.write(b">chromosome\n")
        file.writelines(genome[at : at + width] + b"\n" for at in range(0, len(genome), width))


def write_reads(file, genome):
    """Writes reads that overlap so that each window is in just one of them."""
    with file:
        for at in range(0, len(genome), 150 - LENGTH + 1):
            read = genome[at : at + 150]
            file.write(b"@read\n%b\n+\n%b\n" % (read, b"G" * len(read)))


def listing(name, markers, count):
    lines = [f"{name}\t{marker}\t{count}\n" for marker in markers]
    return f"# {name}: {len(markers):,} markers\n" + "".join(lines)


ancestor = random_genome()
write_fasta(open("wira.fa", "wb"), ancestor, GENOME_SIZE)
expected = "# wira: no markers (it has no string of its own)\n"

genome, markers = plant(ancestor, 1000)
write_fasta(gzip.open("yana.fa.gz", "wb", compresslevel=1), opposite(genome).lower(), 60)
expected += listing("yana", markers, 1)

genome, markers = plant(ancestor, 2000)
write_reads(open("forward.fq", "wb"), genome)
write_fasta(open("backward.fa", "wb"), opposite(genome), 80)
expected += listing("puka", markers, 2)

files = "wira.fa yana.fa.gz -s puka forward.fq -s puka backward.fa"
for size in MEMORY_SIZES:
    if run(f"--all --min-count 1 --memory {size} {files}").stdout != expected:
        sys.exit(f"with --memory {size}, the markers aren't the ones that were planted")
