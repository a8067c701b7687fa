"""What the scripts share: how to write the built program's input, and how to run it."""
import csv
import io
import os
import subprocess

MONTH = "2026-12"
COLUMNS = ["region", "branch", "product", "date", "invoice", "quantity", "amount"]
COMMAND = [os.environ["PROGRAM"], "--month", MONTH]


def csv_file(rows):
    """Each row is a list of cells, and an empty one is a blank line. The first row is line 2."""
    text = io.StringIO()
    csv.writer(text).writerows([COLUMNS, *rows])
    return text.getvalue().encode()


def run(rows, *options, exit_code=0, stderr=subprocess.PIPE):
    """Checks the exit code, and returns the output and any messages that were captured."""
    ran = subprocess.run(
        [*COMMAND, *map(str, options)], input=csv_file(rows), stdout=subprocess.PIPE, stderr=stderr
    )
    assert ran.returncode == exit_code, (options, ran.returncode, ran.stderr)
    return ran.stdout.decode(), (ran.stderr or b"").decode()
