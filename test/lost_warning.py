#!/usr/bin/env python3
"""Runs the built program with a standard error that can't take its look-alike warnings."""
import os
import subprocess
from subprocess import DEVNULL, PIPE

COMMAND = [os.environ["PROGRAM"], "--month", "2026-12"]
HEADER = "region,branch,product,date,invoice,quantity,amount\n"
PLAIN = HEADER + "North,L,B,2026-12-01,I1,1,1.00\n"
ALIKE = PLAIN + "north,L,B,2026-12-01,I2,1,2.00\n"


def run(text, options, stderr):
    ran = subprocess.run(COMMAND + options, input=text.encode(), stdout=PIPE, stderr=stderr)
    return ran.returncode, ran.stdout


full_disk = os.open("/dev/full", os.O_WRONLY)
unread, closed_pipe = os.pipe()
os.close(unread)

for options in (["--region", "North"], ["--summary"], []):
    for text, exit_code in ((ALIKE, 3), (PLAIN, 0)):
        usual_code, output = run(text, options, PIPE)
        assert usual_code == 0 and output
        for broken in (full_disk, closed_pipe):
            assert run(text, options, broken) == (exit_code, output), (text, options)

# A run that prints nothing has no warning to give, though it may name a look-alike.
assert run(ALIKE, ["--region", "NORTH"], full_disk) == (1, b"")

# This warning is longer than a pipe holds, and its reader leaves partway through it.
with subprocess.Popen(COMMAND, stdin=PIPE, stdout=DEVNULL, stderr=PIPE) as running:
    running.stdin.write(ALIKE.replace("orth", "o" * 1_000_000).encode())
    running.stdin.close()
    assert b"regions look alike" in running.stderr.read(1000)
    running.stderr.close()
    assert running.wait() == 3
