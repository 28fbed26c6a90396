#!/usr/bin/env python3
"""Runs each example of README.md that starts with a prompt, in order. It has to print what's shown."""
import os
import re
import subprocess
from pathlib import Path
from textwrap import dedent

readme = (Path(__file__).resolve().parent.parent / "README.md").read_text(encoding="utf-8")
examples = re.findall(r"^    \$ (.*\n(?:    > .*\n)*)((?:\n*    .*\n)+)", readme, re.M)
assert 0 < len(examples) == readme.count("\n    $ ")

os.mkdir("tmp")
os.symlink(os.environ["PROGRAM"], "tmp/penny")
for command, shown in examples:
    printed = subprocess.run(command.replace("\n    > ", "\n"), shell=True, check=True, encoding="utf-8",
                             stdin=subprocess.DEVNULL, stdout=subprocess.PIPE).stdout
    assert printed == dedent(shown), f"{command}printed:\n{printed}"
print(f"all {len(examples)} examples ran as shown")
