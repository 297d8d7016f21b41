#!/usr/bin/env python3
"""Names large tubers on real threads, and compares each answer with one that's known beforehand."""
import gzip
import random
import sys

from common import opposite, run

LENGTH = 31
rng = random.Random(1)


def any_letters(size):
    return rng.randbytes(size).translate(b"ACGT" * 64)


def write_fasta(name, records):
    file = gzip.open(name, "wb", compresslevel=1) if name.endswith(".gz") else open(name, "wb")
    with file:
        file.writelines(b">record\n%b\n" % record for record in records)


def expect(arguments, lines):
    answer = run(f"--identify list.txt {arguments}").stdout
    if answer != "".join(f"{line}\n" for line in lines):
        sys.exit(f"with {arguments}, the answer began:\n{answer[:1000]}")


def first_windows(genome, count):
    return genome[: count + LENGTH - 1]


yana, puka = any_letters(600_000 + LENGTH - 1), any_letters(400_000 + LENGTH - 1)


def save_list():
    """It has a million markers, since the varieties have nothing in common."""
    write_fasta("yana.fa", [yana])
    write_fasta("puka.fa", [puka])
    with open("list.txt", "w") as file:
        file.write(run("-c 1 --all yana.fa puka.fa").stdout)


def try_large_tuber():
    """It has 300 million letters, and just enough of yana's markers."""
    write_fasta("large.fa", (
        opposite(first_windows(yana, 480_000)) + b"N" + first_windows(puka, 1) if number == 150
        else any_letters(1_000_000)
        for number in range(301)
    ))
    expect("large.fa", [
        "# large: matches yana",
        "large\tyana\t480000\t600000\t80.0",
        "large\tpuka\t1\t400000\t0.0",
    ])


def try_pooled_counts():
    """Millions of hits take several rounds, and one that's lost or repeated changes the answer."""
    write_fasta("1.fa", [yana, puka, yana, puka, first_windows(yana, 479_999)])
    write_fasta("2.fa.gz", [opposite(yana), puka, first_windows(puka, 399_999)])
    for size in ["2G", "10M", "1M"]:
        expect(f"-c 4 -m {size} -s bag 1.fa yana.fa -s bag 2.fa.gz", [
            "# yana: no match",
            "yana\tyana\t0\t600000\t0.0",
            "yana\tpuka\t0\t400000\t0.0",
            "# bag: matches puka",
            "bag\tpuka\t399999\t400000\t99.9",
            "bag\tyana\t479999\t600000\t79.9",
        ])


def try_large_numbers():
    """The list has more varieties than one report can, and a marker is seen past 16 bits."""
    with open("list.txt", "w") as file:
        for number in range(70_000):
            marker = b"T" * LENGTH if number == 69_999 else any_letters(LENGTH)
            file.write(f"# v{number}: 1 marker\nv{number}\t{marker.decode()}\t1\n")
    write_fasta("t.fa", [b"A" * (70_000 + LENGTH - 1)])
    expect("-c 70000 -n 1 t.fa", [
        "# t: matches v69999 (which has only 1 marker, so a stranger may match too)",
        "t\tv69999\t1\t1\t100.0",
    ])
    expect("-c 70001 -n 1 t.fa", ["# t: no match", "t\tv0\t0\t1\t0.0"])


save_list()
try_large_tuber()
try_pooled_counts()
try_large_numbers()
