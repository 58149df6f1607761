#!/usr/bin/env python3
"""Runs each command that README.md shows after a `$`, and expects just the output that's below it."""
import os
import re
import shlex
import subprocess

TOP = os.path.dirname(os.path.dirname(os.path.abspath(__file__)))
PROGRAM = shlex.quote(os.path.abspath(os.environ["PROGRAM"]))

with open(f"{TOP}/README.md", encoding="utf-8") as page:
    examples = re.findall(r"^\$ (.*)\n((?:(?!\$ |```).*\n)*)", page.read(), re.MULTILINE)

assert examples
for command, shown in examples:
    ran = subprocess.run(
        command.replace("out/shipcheck", PROGRAM), shell=True, cwd=TOP, capture_output=True, text=True)
    assert (ran.stdout.expandtabs(), ran.stderr) == (shown, ""), f"{command}\n{ran.stdout}{ran.stderr}"
