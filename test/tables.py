#!/usr/bin/env python3
"""Checks the tables of the built program, $PROGRAM, at their real size."""
import math
import os
import random
import signal
import subprocess

from measure import PROGRAM

SECONDS = 30  # for what takes a moment on an idle machine


def printed(*arguments):
    return subprocess.run([PROGRAM, *arguments], capture_output=True, text=True, check=True).stdout


def quotients(limit):
    divisor, found = limit, []
    while divisor > 0:
        found.append(limit // divisor)
        divisor = limit // (found[-1] + 1)
    return found


def single_answers(quotient, options):
    return [line.split()[-1] for line in printed(str(quotient), *options).splitlines()]


def matches_single_requests(limit, options):
    """Returns how many lines there are."""
    with open("table.txt", "w") as output:
        subprocess.run([PROGRAM, str(limit), "--quotients", *options], stdout=output, check=True)

    expected, root = quotients(limit), math.isqrt(limit)
    last = len(expected) - 1
    tried = {0, 1, *range(root - 2, root + 2), *range(last - 5, last + 1)}
    tried |= set(random.Random(limit).sample(range(last), 30))
    tried |= {last - int(1.7**step) for step in range(20)}
    with open("table.txt") as table:
        for index, (quotient, line) in enumerate(zip(expected, table, strict=True)):
            assert line.startswith(f"{quotient} "), (limit, options, quotient, line)
            if index in tried:
                assert line == " ".join([str(quotient), *single_answers(quotient, options)]) + "\n"
    os.remove("table.txt")
    return len(expected)


def semiprimes(limit):
    """README.md's worked use."""
    lines = printed(str(limit), "--quotients").splitlines()
    count = dict(map(int, line.split()) for line in lines)
    primes = [p for p in range(2, math.isqrt(limit) + 1) if count[p] > count[p - 1]]
    return sum(count[limit // p] - count[p - 1] for p in primes)


# It has nothing to sieve, and two billion lines.
LONG_TABLE = [PROGRAM, "1e18", "--quotients", "-m", "4", "-r", "2"]


def a_table_ends_once_its_reader_has_gone():
    process = subprocess.Popen(LONG_TABLE, stdout=subprocess.PIPE, stderr=subprocess.PIPE)
    try:
        assert process.stdout.readline() == b"1 0\n"
        process.stdout.close()
        assert process.wait(SECONDS) == -signal.SIGPIPE
        assert process.stderr.read() == b""
    finally:
        process.kill()


def a_table_ends_once_a_write_fails():
    wide = [PROGRAM, "1e8", "--quotients", "-m", "1000"]
    for command in [LONG_TABLE, wide, [PROGRAM, "10", "--quotients"]]:
        with open(os.devnull) as read_only:
            ran = subprocess.run(command, stdout=read_only, stderr=subprocess.PIPE, timeout=SECONDS)
        assert ran.returncode == 101, ran
        assert ran.stderr == b"The program couldn't write its standard output.\n", ran


assert matches_single_requests(10**12, ["-p", "1"]) == 1_999_999
matches_single_requests(10**11 + 3, ["-p", "2", "-m", "10"])
matches_single_requests(30_000_000_000, ["-p", "16", "-m", "7", "-r", "2"])
matches_single_requests(200_000_000, ["-m", "997", "-r", "1"])
matches_single_requests(50_000_000, ["-p", "1", "-m", "210"])
assert semiprimes(10**11) == 13_959_990_342  # OEIS A066265
a_table_ends_once_its_reader_has_gone()
a_table_ends_once_a_write_fails()
