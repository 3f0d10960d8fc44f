#!/usr/bin/env python3
"""Checks that each `proved require` and each type's claim calls only spec functions, at any depth.

A program that adds the package doesn't know that an ordinary function returns, so it won't rest a
guard on a condition that calls one, and can't be released with `must not panic`. That's why some
functions have a twin whose name begins with spec_. Only slow/strict_server.py really tries such a
release. This reads the formatted source and goes by names, so it counts a call as a call of every
function with that name.
"""
import glob
import re
import sys

# The rest of a line, and the lines after it that are indented further or close a bracket.
REST = r".*(?:\n(?:{0} |{0}[)}}]|$).*)*"
FUNCTION = re.compile(r"^((?:\w+ )*)fn (?:\w+\.)?(\w+)(" + REST.format("") + ")", re.M)
TYPE = re.compile(r"^(?:\w+ )*(?:type|data) " + REST.format(""), re.M)
PRECONDITION = re.compile(r"^  proved require " + REST.format("  "), re.M)
CLAIM = re.compile(r"^  claim " + REST.format("  "), re.M)

# A name after a colon is a variant's case.
CALL = re.compile(r"(?<![:\w])(\w+)\(")


def read_sources():
    for path in ["pausedraw.stet", *sorted(glob.glob("src/**/*.stet", recursive=True))]:
        with open(path) as file:
            yield path, re.sub(r" *//.*", "", file.read())


def ordinary_calls(text, functions, seen):
    """Yields each chain of calls that leads from the text to an ordinary function."""
    for name in sorted(set(CALL.findall(text)) - seen):
        seen.add(name)
        for is_spec, body in functions.get(name, []):
            if is_spec:
                yield from ([name, *chain] for chain in ordinary_calls(body, functions, seen))
            else:
                yield [name]


def main():
    functions, conditions = {}, []
    for path, source in read_sources():
        for prefixes, name, body in FUNCTION.findall(source):
            functions.setdefault(name, []).append(("spec" in prefixes.split(), body))
        claims = [claim for text in TYPE.findall(source) for claim in CLAIM.findall(text)]
        conditions += [(path, text.strip()) for text in PRECONDITION.findall(source) + claims]

    kinds = {text.split()[0] for _, text in conditions}
    if kinds != {"proved", "claim"} or "fits" not in functions:
        sys.exit("This script can no longer read the package's source.")

    problems = [
        f"{path}: `{text}` reaches an ordinary function, by {' -> '.join(chain)}"
        for path, text in conditions
        for chain in ordinary_calls(text, functions, set())
    ]
    if problems:
        sys.exit("\n".join(problems))
    print(f"All {len(conditions)} conditions call only spec functions.")


main()
