#!/usr/bin/env python3
"""Checks that the built program, $PROGRAM, keeps within the allowance at which a method starts."""
from measure import advised_mib, early_peak_mib, needed_mib, peak_mib

OVERHEAD_MIB = 16

REQUESTS = [
    "1e13",
    "1e14",
    "1e13 -p 1",
    "1e12 -p 3",
    "1e11 -p 16",
    "1e13 -p 2 -r 1 -m 30030",
    "1e13 -p 2 -r 2 -m 1000003",
    "1e13 -r 1 -m 1e18",
    "1e13 -p 1 -m 6",
    "1e12 -p 3 -m 5",
    "1e16",
    "1e15 -p 2 -r 7 -m 10",
    "1e14 -p 3 -r 1 -m 127",
    "1e14 -p 16",
    "1e13 -m 101",
    "1e13 -m 263",
    "1e11 -m 101",
    "1e16 -p 1 -m 1",  # Two sweeps in a row, of which the second can't reuse all the first's memory.
    "1e13 --quotients -p 1",
    "1e12 --quotients -p 1 -m 10",
    "1e10 --quotients -p 16",
    "1e9 --quotients -r 1 -m 997",
    "1e6 --quotients -p 16 -m 997",  # The longest lines.
    "1e13 --quotients -r 2 -m 4",  # No tables, and far more output than memory.
]

# These are admitted on the sieve's need, and switch to a sweep at this many MiB, as they're advised.
# src/memory.tests checks that a mebibyte less wouldn't.
SWITCHES = [
    ("1e12 -m 1009", 207),
    ("1e12 -p 1 -m 2310", 57),
    ("1e12 -m 2310", 76),
]

# These go a class at a time, and later classes take more than the first, since the allocator keeps
# some of the freed tables. A search found none with much less to spare.
LONG_LISTS = ["3441012729371 -m 3e9", "474359956056 -p 3 -m 1000003"]

for request in REQUESTS:
    needed = needed_mib(request.split())
    peak = peak_mib([*request.split(), "--memory", f"{needed}M"])
    print(f"{request}: asked for {needed} MiB, and took {peak:.1f}")
    assert peak <= needed, "it took more than it was allowed"
    # Pages of zeros that are never written are allocated, but the system does not count them.
    assert needed <= 1.2 * peak + OVERHEAD_MIB, "it asked for much more than it took"

for request, allowed in SWITCHES:
    needed = needed_mib(request.split())
    peak = peak_mib([*request.split(), "--memory", f"{allowed}M"])
    print(f"{request}: asked for {needed} MiB, was allowed {allowed}, and took {peak:.1f}")
    assert advised_mib(request.split()) == allowed, "the advice names another allowance"
    assert needed < allowed, "it's admitted on the sweep's need, so it doesn't switch"
    assert peak <= allowed, "it took more than it was allowed"

for request in LONG_LISTS:
    needed = needed_mib(request.split())
    peak = early_peak_mib([*request.split(), "--memory", f"{needed}M"], seconds=4)
    print(f"{request}: asked for {needed} MiB, and took {peak:.1f} in its first classes")
    assert peak <= needed, "it took more than it was allowed"
