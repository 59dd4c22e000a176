#!/usr/bin/env python3
"""Checks the ranges of the built program, $PROGRAM, at their real size: their totals and memory."""
import math
import subprocess

from measure import PROGRAM, advised_mib, early_peak_mib, needed_mib, peak_mib

OVERHEAD_MIB = 16

REQUESTS = [
    "1e16 --from 8e15 -p 1 -m 1",  # Four sweeps in a row.
    "1e13 --from 9e12 -r 1 -m 1000003",
    "1e13 --from 7e12 -m 263",
    "1e14 --from 9e13 -p 16",
    "1e16 --from 3",
]

# These are advised. The second's lower end has no sweep of its own, and the third's gets none.
ADVISED = ["1e12 --from 9e11 -m 2310", "1e12 --from 3e8 -m 1009", "1e12 --from 1e6 -m 1009"]

# These go back and forth between their ends, and can take more than the upper one needs.
LONG_LISTS = [
    "13173102476218 --from 4315168302382 -m 20011",
    "3691619866788 --from 1052511638355 -p 3 -m 1000003",
    "39629731902532 --from 11896263999605 -p 2 -m 999999999989",  # Not all of A's tables count.
]


def totals(first, last, options):
    command = [PROGRAM, str(last), "--from", str(first), *options.split()]
    ran = subprocess.run(command, capture_output=True, text=True, check=True)
    assert ran.stderr == "", ran
    return [int(line.split()[-1]) for line in ran.stdout.splitlines()]


def primes_between(first, last):
    """Crosses out multiples in just that range, whose first number is above the last's root."""
    is_prime = bytearray([1]) * (last - first + 1)
    for factor in range(2, math.isqrt(last) + 1):
        for index in range(-first % factor, len(is_prime), factor):
            is_prime[index] = 0
    return [first + index for index, flag in enumerate(is_prime) if flag]


def a_narrow_range_has_just_its_primes():
    primes = primes_between(10**12 - 5000, 10**12 + 5000)
    for first, last in [(primes[0], primes[-1]), (primes[0] + 1, primes[-1] - 1)]:
        inside = [prime for prime in primes if first <= prime <= last]
        for power, modulus in [(0, 1), (16, 10), (1, 210)]:
            classes = [sum(p**power for p in inside if p % modulus == r) for r in range(modulus)]
            assert totals(first, last, f"-p {power} -m {modulus}") == [*classes, sum(classes)]
        for end in [primes[0], primes[-1]]:
            alone = totals(first, last, f"-p 2 -r {end % 1000003} -m 1000003")
            assert alone == [end**2 if end in inside else 0]


def ranges_that_meet_add_up():
    first, middle, last = 300_000_007, 99_999_999_977, 999_999_999_989  # All three are prime.
    for options in ["-p 1", "-p 3 -r 977 -m 1000", "-m 211"]:
        below, above = totals(first, middle, options), totals(middle + 1, last, options)
        assert [a + b for a, b in zip(below, above)] == totals(first, last, options), options


def expect_within(request, allowed, peak):
    print(f"{request}: was allowed {allowed} MiB, and took {peak:.1f}")
    assert peak <= allowed, "it took more than it was allowed"


def a_range_keeps_within_its_allowance():
    for request in REQUESTS:
        needed = needed_mib(request.split())
        peak = peak_mib([*request.split(), "--memory", f"{needed}M"])
        expect_within(request, needed, peak)
        assert needed <= 2 * 1.2 * peak + OVERHEAD_MIB, "it asked for much more than two ends take"

    for request in ADVISED:
        advised = advised_mib(request.split())
        expect_within(request, advised, peak_mib([*request.split(), "--memory", f"{advised}M"]))

    for request in LONG_LISTS:
        needed = needed_mib(request.split())
        peak = early_peak_mib([*request.split(), "--memory", f"{needed}M"], seconds=4)
        expect_within(request, needed, peak)


a_narrow_range_has_just_its_primes()
ranges_that_meet_add_up()
a_range_keeps_within_its_allowance()
