#!/usr/bin/env python3
# Runs the fetch that README.md shows, and checks that it prints and writes what that page says.
import json
import os
import pathlib
import subprocess
import sys
import textwrap

project = pathlib.Path(__file__).resolve().parent.parent
section = (project / "README.md").read_text().split("## Try it\n")[1].split("\n## ")[0]
commands, printed, rows, shown = [
    textwrap.dedent(block) + "\n" for block in section.split("\n\n") if block.startswith("    ")]

names = {"python3": sys.executable, "out/quakepatch": os.environ["PROGRAM"]}
words = [
    str(project / word) if word.startswith("examples/") else names.get(word, word)
    for word in commands.splitlines()[1].split()]
run = subprocess.run(words, capture_output=True, text=True, timeout=60)
assert (run.returncode, run.stdout, run.stderr) == (1, printed, ""), run

folder = pathlib.Path("out/recordings/tohoku")
assert (folder / "IU.ANMO.00.BH.1.csv").read_text().startswith(rows)
manifest = json.loads((folder / "IU.ANMO.00.BH.json").read_text())
del manifest["sets"][0]["columns"][1:]
assert manifest == json.loads(shown), manifest
