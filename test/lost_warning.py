#!/usr/bin/env python3
"""Runs the built program with a standard error that can't take its look-alike warnings."""
import os
import subprocess
from subprocess import DEVNULL, PIPE

from program import COMMAND, csv_file, run


def sales_in(*regions):
    return [[region, "L", "B", "2026-12-01", "A", 1, "1.00"] for region in regions]


PLAIN = sales_in("North")
ALIKE = sales_in("North", "north")

full_disk = os.open("/dev/full", os.O_WRONLY)
unread, closed_pipe = os.pipe()
os.close(unread)

for options in (["--region", "North"], ["--summary"], []):
    for rows, exit_code in ((ALIKE, 3), (PLAIN, 0)):
        usual_output, _ = run(rows, *options)
        assert usual_output
        for broken in (full_disk, closed_pipe):
            output, _ = run(rows, *options, exit_code=exit_code, stderr=broken)
            assert output == usual_output, (rows, options)

# A run that prints nothing has no warning to give, though it may name a look-alike.
output, _ = run(ALIKE, "--region", "NORTH", exit_code=1, stderr=full_disk)
assert output == ""

# This warning is longer than a pipe holds, and its reader leaves partway through it.
with subprocess.Popen(COMMAND, stdin=PIPE, stdout=DEVNULL, stderr=PIPE) as running:
    running.stdin.write(csv_file(sales_in("N" + "o" * 1_000_000, "n" + "o" * 1_000_000)))
    running.stdin.close()
    assert b"regions look alike" in running.stderr.read(1000)
    running.stderr.close()
    assert running.wait() == 3
