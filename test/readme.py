#!/usr/bin/env python3
"""Runs each example in README.md, and compares its output with any that's shown below it."""
import os
import re
import subprocess
import sys
import tempfile


def run(folder, example):
    # A program inside this project imports the package without a scope.
    with open(f"{folder}/main.stet", "w") as file:
        file.write(example.replace("gfx/pausedraw", "pausedraw"))
    return subprocess.run(["stet", "run", file.name], capture_output=True, text=True)


def main():
    with open("README.md") as file:
        examples = re.findall(r"```stet\n(.*?)```\n(?:```text\n(.*?)```)?", file.read(), re.S)
    if not examples:
        sys.exit("README.md has no examples")

    os.makedirs("tmp", exist_ok=True)
    with tempfile.TemporaryDirectory(dir="tmp") as folder:
        for example, shown in examples:
            result = run(folder, example)
            if result.returncode != 0 or (shown and result.stdout != shown):
                sys.exit(f"{example}\nprinted\n{result.stdout}{result.stderr}")


main()
