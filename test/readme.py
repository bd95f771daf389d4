#!/usr/bin/env python3
"""Runs each example in README.md, and checks that it prints what the page shows."""
import os
import pathlib
import re
import shutil
import subprocess
import textwrap

project = pathlib.Path(__file__).resolve().parent.parent
shutil.copytree(project / "demo", "demo")
os.makedirs("tmp", exist_ok=True)

readme = (project / "README.md").read_text(encoding="utf-8")
examples = re.findall(r"^    \$ (.*)\n((?:\n|    [^$].*\n)*)", readme, re.MULTILINE)
assert len(examples) == readme.count("    $ ") > 0
for command, shown in examples:
    line = command.replace("tmp/main", '"$PROGRAM"')
    printed = subprocess.run(line, shell=True, check=True, stdout=subprocess.PIPE, text=True).stdout
    assert printed.strip() == textwrap.dedent(shown).strip(), f"{command} printed:\n{printed}"
