#!/usr/bin/env python3
"""Releases a separate program that adds the package, under each of the strictest lines.

A program inside this project can't show that, since it gets the package's proofs as its own.
`stet add` proves much of the package again, which can take two minutes. Run this from the
project's top after changing a loop, a `proved require` or a type's claim. In the gate,
test/loops.sh and test/preconditions.py look for the two known ways to break it.
"""
import os
import subprocess
import sys
import tempfile

# It calls each of the package's functions, since a `must` line covers just what's reached.
SERVER = """
import gfx/pausedraw { Color, Job, Rect, Window, allowance_for_whole_rows }

fn main() {
  area = Rect { x: 0, y: 0, width: 4, height: 4 }
  var job = Job.new(Window.new(4, 4, area)), pixels = List.filled(16, Color(0))
  report = job.run([:fill(area, 1)], edit pixels, 500)
  Console.print("{report.status} for {report.spent}")
  if report.status is :refused(problem) { Console.print("{problem}") }

  narrower = Window.new(4, 4, Rect { ..area, width: 2 })
  move = job.move_to(narrower, edit pixels, allowance_for_whole_rows(job.window))
  Console.print("moved: {move.has_moved}")
}
"""
OUTPUT = "finished for 144\nmoved: true\n"


def run(*command):
    result = subprocess.run(command, stdout=subprocess.PIPE, stderr=subprocess.STDOUT, text=True)
    return result.returncode == 0, result.stdout


def problems_with(package):
    run("stet", "new", ".", "tool", "empty")
    is_added, said = run("stet", "add", package, "gfx/pausedraw")
    if not is_added or "may not terminate" in said:
        yield f"Adding the package:\n{said}"

    for line in ["must terminate", "must not panic"]:
        with open("src/main.stet", "w") as file:
            file.write(f"{line}\n{SERVER}")
        is_released, said = run("stet", "release")
        if not is_released:
            yield f"Releasing with `{line}`:\n{said}"
        elif (ran := run("out/main")) != (True, OUTPUT):
            yield f"Running with `{line}`:\n{ran[1]}"


def main():
    package = os.getcwd()
    with tempfile.TemporaryDirectory() as folder:
        os.chdir(folder)
        problems = list(problems_with(package))
    if problems:
        sys.exit("\n".join(problems))


main()
