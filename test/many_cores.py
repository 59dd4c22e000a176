#!/usr/bin/env python3
"""Checks that the built program, $PROGRAM, keeps within its allowance on a machine with 256 cores.

strace changes the answer when the program asks which cores it has. The threads that it then starts
are real, though they take turns on this machine's cores.
"""
import os
import subprocess
import sys

from measure import PROGRAM, needed_mib, peak_mib

CORES = 256
TRACE = "trace.txt"
LAUNCHER = [
    *("strace", "-f", "--seccomp-bpf", "-o", TRACE, "-E", f"STET_CORES={CORES}"),
    *("-e", "trace=sched_getaffinity,clone,clone3"),
    *("-e", "inject=sched_getaffinity:poke_exit=@arg3=" + "ff" * (CORES // 8)),
]

# Each request, with how many MiB more than its need it's allowed.
REQUESTS = [
    ("1e10 -r 1 -m 20011", 0),  # the sieve
    ("1e11 -p 2 -r 1 -m 30030", 0),
    ("1e11 -r 1 -m 131", 2),
    ("7e16 -p 1 -m 1", 30),  # Two sweeps in a row, which leave the least to spare.
    ("1e10 --quotients -p 1", 0),  # tables, checked by a sweep and by the sieve
    ("1e10 --quotients -m 10", 20),
    ("1e9 --quotients -r 1 -m 131", 20),
    ("1e12 --from 1000 -r 1 -m 20011", 2),  # ranges, whose ends have room for different numbers
    ("1e12 --from 9e11 -r 1 -m 20011", 20),
    ("1e13 --from 1e9 -m 101", 20),
]


def threads_started():
    with open(TRACE) as trace:
        return 1 + sum(" clone(" in line or " clone3(" in line for line in trace)


def can_pretend():
    try:
        ran = subprocess.run([*LAUNCHER, PROGRAM, "1e10", "-r", "1", "-m", "20011"])
    except FileNotFoundError:
        return False
    return ran.returncode == 0 and threads_started() == CORES


if not can_pretend():
    with open(os.environ["SKIP_FILE"], "w") as reason:
        reason.write(f"strace can't make the program start {CORES} threads here")
    sys.exit(0)

overruns = []
for request, spare in REQUESTS:
    allowed = needed_mib(request.split()) + spare
    peak = peak_mib([*request.split(), "--memory", f"{allowed}M"], LAUNCHER)
    print(f"{request}: was allowed {allowed} MiB, and took {peak:.1f} on {threads_started()} cores")
    if peak > allowed:
        overruns.append(request)

assert not overruns, f"it took more than it was allowed: {overruns}"
