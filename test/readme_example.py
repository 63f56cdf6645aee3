#!/usr/bin/env python3
"""Runs each block of commands in README.md, which has to print the block of text that follows it."""
import os
import re
import shutil
import subprocess
import sys
from pathlib import Path

if not shutil.which("cc"):
    Path(os.environ["SKIP_FILE"]).write_text("there's no C preprocessor")
    sys.exit()

project = Path(__file__).resolve().parent.parent
shutil.copytree(project / "example", "example")
os.mkdir("out")
os.symlink(os.environ["PROGRAM"], "out/abicheck")

readme = (project / "README.md").read_text()
exit_codes = []
for commands, shown in re.findall(r"```sh\n(.*?)```\n(?:\n```text\n(.*?)```)?", readme, re.DOTALL):
    run = subprocess.run(["sh", "-ec", commands], capture_output=True, text=True, timeout=60)
    assert (run.stdout, run.stderr) == (shown, ""), f"{commands}printed:\n{run.stdout}{run.stderr}"
    exit_codes.append(run.returncode)

# Only the two comparisons before `accept` find breaks.
assert exit_codes == [0, 1, 0, 1, 0, 0], exit_codes
