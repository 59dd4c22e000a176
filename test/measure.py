"""What the built program, $PROGRAM, asks for and what it takes, for the scripts about memory."""
import os
import re
import signal
import subprocess
import sys
import time

PROGRAM = os.environ["PROGRAM"]


def refusal(arguments):
    refused = subprocess.run([PROGRAM, *arguments, "--memory", "0"], capture_output=True, text=True)
    assert refused.returncode == 1 and refused.stdout == "", refused
    return refused.stderr


def needed_mib(arguments):
    return int(re.search(r"add --memory (\d+)M", refusal(arguments)).group(1))


def advised_mib(arguments):
    return int(re.search(r"use --memory (\d+)M", refusal(arguments)).group(1))


def peak_mib(arguments, launcher=()):
    process = subprocess.Popen([*launcher, PROGRAM, *arguments], stdout=subprocess.DEVNULL)
    return peak_at_end(process, 0)


def early_peak_mib(arguments, seconds):
    """For a list that's too long to finish."""
    process = subprocess.Popen([PROGRAM, *arguments], stdout=subprocess.DEVNULL)
    time.sleep(seconds)
    os.kill(process.pid, signal.SIGKILL)
    return peak_at_end(process, signal.SIGKILL)


def peak_at_end(process, expected_status):
    _, status, usage = os.wait4(process.pid, 0)
    assert status == expected_status, (process.args, status)
    return usage.ru_maxrss / (1 << 20 if sys.platform == "darwin" else 1 << 10)
