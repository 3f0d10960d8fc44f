#!/usr/bin/env python3
"""Checks that no call runs more machine instructions than its work units allow.

The claims only see the steps that they name. This sees any work at all, and unlike a time, its
count is the same on every run.
"""
import os
import re
import shutil
import subprocess
import sys
import tempfile

# README.md gives these. On x86-64 with AVX2, calls take up to about 330 over their 12 a unit.
PER_CALL = 400
PER_UNIT = 12


def counted_calls(folder):
    """Returns the instructions, the units and the list's name for each call of bench/calls.stet."""
    program, counts = f"{folder}/calls", f"{folder}/counts"
    subprocess.run(["stet", "build", "bench/calls.stet", "-o", program], check=True)

    # The function has a symbol for each instruction set, and --dump-after takes no wildcards.
    symbols = subprocess.check_output(["nm", program], text=True)
    dumps = [f"--dump-after={name}" for name in re.findall(r"\S*counted_call\S*", symbols)]
    output = subprocess.check_output(
        ["valgrind", "-q", "--tool=callgrind", "--toggle-collect=*counted_call*", *dumps]
        + ["--combine-dumps=yes", f"--callgrind-out-file={counts}", program],
        text=True,
    )

    calls = [line.split(" ", 1) for line in output.splitlines()]
    with open(counts) as file:
        totals = [int(total) for total in re.findall(r"^totals: (\d+)", file.read(), re.M)]

    # The last total is written as the program ends.
    if not calls or len(totals) != len(calls) + 1 or 0 in totals[:-1]:
        sys.exit(f"callgrind's {len(totals)} totals don't match the {len(calls)} calls")
    return [(total, int(spent), name) for total, (spent, name) in zip(totals, calls)]


def main():
    if not shutil.which("valgrind"):
        with open(os.environ["SKIP_FILE"], "w") as file:
            file.write("valgrind isn't installed")
        return

    with tempfile.TemporaryDirectory() as folder:
        calls = counted_calls(folder)

    instructions, spent, name = max(calls, key=lambda call: call[0] - PER_UNIT * call[1])
    worst = f"{instructions} instructions for {spent} units ({name})"
    if instructions > PER_CALL + PER_UNIT * spent:
        sys.exit(f"a call ran {worst}")
    print(f"Of {len(calls)} calls, the closest to its limit ran {worst}.")


main()
