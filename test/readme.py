#!/usr/bin/env python3
"""Runs README.md's commands in order, and checks the files and the report that it shows."""
import re
import subprocess
import textwrap
from pathlib import Path

from support import PROGRAM, listed

project = Path(__file__).resolve().parent.parent
readme = (project / "README.md").read_text("utf-8").replace("\\\n", "")
shown = [line[4:] for line in readme.splitlines() if line.startswith("    ")]

Path("sample").symlink_to(project / "sample")
Path("tmp").mkdir()
Path("tmp/zupu").symlink_to(PROGRAM)
runs = [
    subprocess.run(line, shell=True, capture_output=True, encoding="utf-8")
    for line in shown if line.startswith(("tmp/zupu ", "sed "))
]
assert [run.returncode for run in runs] == [1, 0, 0, 0, 1, 0], runs
assert runs[0].stderr.splitlines() == [line for line in shown if line.startswith("zupu: ")]
assert runs[-1].stdout == Path("tmp/out.txt").read_text("utf-8")

rows = [re.split(" +", line) for line in shown if line.startswith("U+")]
assert listed("tmp/same.tsv") + listed("tmp/new.tsv") == listed("tmp/draw.tsv") == rows

for name in ["sample/book.txt", "sample/components.txt", "tmp/out.txt"]:
    text = Path(name).read_text("utf-8")
    text = re.sub("[\U000F0000-\U000FFFFD]", lambda code: f"⟨{ord(code[0]):X}⟩", text)
    assert f"\n\n{textwrap.indent(text, '    ')}\n" in readme, name
