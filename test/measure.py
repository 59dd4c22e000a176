"""What the built program, $PROGRAM, asks for and what it takes, for the scripts about memory."""
import os
import re
import subprocess
import sys

PROGRAM = os.environ["PROGRAM"]


def needed_mib(arguments):
    refused = subprocess.run([PROGRAM, *arguments, "--memory", "0"], capture_output=True, text=True)
    assert refused.returncode == 1 and refused.stdout == "", refused
    return int(re.search(r"--memory (\d+)M", refused.stderr).group(1))


def peak_mib(arguments, launcher=()):
    process = subprocess.Popen([*launcher, PROGRAM, *arguments], stdout=subprocess.DEVNULL)
    _, status, usage = os.wait4(process.pid, 0)
    assert status == 0, (arguments, status)
    return usage.ru_maxrss / (1 << 20 if sys.platform == "darwin" else 1 << 10)
