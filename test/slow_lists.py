#!/usr/bin/env python3
"""Checks that the built program, $PROGRAM, hands a list's lines to files and pipes as it goes."""
import os
import signal
import subprocess
import time

from measure import PROGRAM

# It goes a class at a time at any allowance, and would take minutes to fill a buffer.
SLOW_LIST = [PROGRAM, "1e13", "-m", "10007"]

# The first line is known at once, and each later one takes a class's time, which a busy machine
# stretches.
FIRST_LINE_SECONDS = 2
FEW_CLASSES_SECONDS = 30


def wait_for_lines(path, count, seconds):
    deadline = time.monotonic() + seconds
    while time.monotonic() < deadline:
        with open(path) as written:
            if written.read().count("\n") >= count:
                return
        time.sleep(0.02)
    raise AssertionError(f"{path} didn't have {count} lines after {seconds} s")


def a_stopped_list_leaves_its_lines(command):
    with open("list.txt", "w") as output:
        process = subprocess.Popen(command, stdout=output)
    try:
        wait_for_lines("list.txt", 1, FIRST_LINE_SECONDS)
        wait_for_lines("list.txt", 3, FEW_CLASSES_SECONDS)
    finally:
        process.kill()
    assert process.wait() == -signal.SIGKILL

    with open("list.txt") as written:
        lines = written.readlines()
    for remainder, line in enumerate(lines):
        assert line.startswith(f"{remainder} ") and line.endswith("\n"), line


def a_list_ends_once_its_reader_has_gone():
    process = subprocess.Popen(SLOW_LIST, stdout=subprocess.PIPE, stderr=subprocess.PIPE)
    try:
        assert process.stdout.readline() == b"0 1\n"
        process.stdout.close()
        assert process.wait(FEW_CLASSES_SECONDS) == -signal.SIGPIPE
        assert process.stderr.read() == b""
    finally:
        process.kill()


def a_list_ends_once_a_write_fails():
    for command in [SLOW_LIST, [PROGRAM, "1", "-m", "1e18"], [PROGRAM, "1e12", "-m", "101"]]:
        with open(os.devnull) as read_only:
            ran = subprocess.run(
                command, stdout=read_only, stderr=subprocess.PIPE, timeout=FEW_CLASSES_SECONDS
            )
        assert ran.returncode == 101, ran
        assert ran.stderr == b"The program couldn't write its standard output.\n", ran


a_stopped_list_leaves_its_lines(SLOW_LIST)
a_stopped_list_leaves_its_lines([*SLOW_LIST, "--from", "9e12"])
a_list_ends_once_its_reader_has_gone()
a_list_ends_once_a_write_fails()
