#!/usr/bin/env python3
"""Checks that no list in bench/lists.stet takes more instructions than bench/lists.txt records.

It counts them in a separate program that adds the package. Such a program's build doesn't use the
package's claims, so it can keep guards that a program in this project drops.

With --record, it rewrites bench/lists.txt. Do that for a new list or a new compiler, and use the
package as it was before your change.
"""
import os
import re
import shutil
import subprocess
import sys
import tempfile

RECORD = "bench/lists.txt"
TOLERANCE = 1.005


def output_of(*command, cwd=None):
    result = subprocess.run(command, cwd=cwd, capture_output=True, text=True)
    if result.returncode != 0:
        sys.exit(f"{' '.join(command)} failed:\n{result.stdout}{result.stderr}")
    return result.stdout


def copy_file(path, to, before, after):
    os.makedirs(os.path.dirname(to), exist_ok=True)
    with open(path) as source, open(to, "w") as file:
        file.write(source.read().replace(before, after))


def build_server(folder):
    package, server, program = f"{folder}/package", f"{folder}/server", f"{folder}/lists"
    shutil.copytree("src", f"{package}/src")
    shutil.copy("package.stet", package)

    # With this line, `stet add` spends two minutes on proofs, and the machine code is the same.
    copy_file("pausedraw.stet", f"{package}/pausedraw.stet", "\nmust not panic\n", "\n")

    output_of("stet", "new", server, "tool", "empty")
    output_of("stet", "add", package, "gfx/pausedraw", cwd=server)
    for path, to in [
        ("bench/lists.stet", "src/main.stet"),
        ("bench/hostile.stet", "src/hostile.stet"),
        ("tests/shorthand.stet", "tests/shorthand.stet"),
    ]:
        copy_file(path, f"{server}/{to}", "import pausedraw", "import gfx/pausedraw")
    output_of("stet", "build", "src/main.stet", "-o", program, cwd=server)
    return program


def totals_without_padding(program, dumps):
    """Yields each dump's instructions, apart from the nops that the compiler puts before jumps.

    Those depend on where the code lands, so any edit can add one to a loop or take one out.
    """
    listing = output_of("objdump", "-d", "--no-show-raw-insn", program)
    nops = re.findall(r"^ *(\w+):\t.*(?:\bnop|xchg +%ax,%ax)", listing, re.M)
    padding = {f"0x{address}" for address in nops}

    total, is_in_program = 0, False
    for line in dumps:
        if line.startswith("ob="):
            is_in_program = line.strip().endswith(program)
        elif line.startswith("0x") and is_in_program and line.split()[0] in padding:
            total -= int(line.split()[1])
        elif line.startswith("totals:"):
            yield total + int(line.split()[1])
            total = 0


def count_lists(program):
    """Returns the instructions for each list's name, without whole rows and with them."""
    symbols = re.findall(r"\S*counted_list\S*", output_of("nm", program))
    names = output_of(
        *["valgrind", "-q", "--tool=callgrind", "--toggle-collect=*counted_list*"],
        *[f"--dump-after={symbol}" for symbol in symbols],
        *["--dump-instr=yes", "--dump-line=no", "--compress-pos=no", "--compress-strings=no"],
        *["--combine-dumps=yes", f"--callgrind-out-file={program}.counts", program],
    ).splitlines()
    with open(f"{program}.counts") as dumps:
        # The last total is written as the program ends.
        totals = list(totals_without_padding(program, dumps))[:-1]
    if not names or len(totals) != len(names) or 0 in totals:
        sys.exit(f"callgrind's {len(totals)} totals don't match the {len(names)} lists")

    counts = {}
    for name, total in zip(names, totals):
        counts.setdefault(name, []).append(total)
    return counts


def compare(counts):
    with open(RECORD) as file:
        rows = re.findall(r"^ *(\d+) +(\d+)  (.*)", file.read(), re.M)
    recorded = {name: (int(plain), int(whole)) for plain, whole, name in rows}
    if recorded.keys() != counts.keys():
        sys.exit(f"{RECORD} doesn't have the same lists as bench/lists.stet")

    problems = [
        f"{name}{mode}: {now} instructions, {now / before - 1:.1%} more than {before}"
        for name in counts
        for mode, now, before in zip(["", ", with whole rows"], counts[name], recorded[name])
        if now > before * TOLERANCE
    ]
    if problems:
        sys.exit("\n".join(problems))
    print(f"None of the {len(counts)} lists takes more instructions than it should.")


def record(counts):
    with open(RECORD, "w") as file:
        file.write("Instructions without whole rows and with them, by test/speed.py --record\n")
        file.writelines(f"{a:10} {b:10}  {name}\n" for name, (a, b) in counts.items())


def has_avx2():
    if not os.path.exists("/proc/cpuinfo"):
        return False
    with open("/proc/cpuinfo") as file:
        return "avx2" in file.read().split()


def main():
    if not shutil.which("valgrind") or not has_avx2():
        with open(os.environ["SKIP_FILE"], "w") as file:
            file.write("it needs valgrind, and an x86-64 processor with AVX2")
        return

    with tempfile.TemporaryDirectory() as folder:
        counts = count_lists(build_server(os.path.realpath(folder)))
    if sys.argv[1:] == ["--record"]:
        record(counts)
    else:
        compare(counts)


main()
