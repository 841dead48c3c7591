#!/usr/bin/env python3
# Runs README.md's example as it's written, with $PROGRAM as its build, and compares the log.
import os
import pathlib
import re
import subprocess
import textwrap

project = pathlib.Path(__file__).resolve().parent.parent
section = (project / "README.md").read_text().split("## Try it\n")[1].split("\n## ")[0]
commands, shown = map(textwrap.dedent, re.findall(r"(?:^    .*\n)+", section, re.MULTILINE))

os.mkdir("tmp")
os.symlink(os.path.abspath(os.environ["PROGRAM"]), "tmp/main")
os.symlink(project / "example", "example")
assert commands.startswith("stet build\n")
log = subprocess.check_output(["sh", "-ec", commands.removeprefix("stet build\n")], text=True)


def without_times(text):
    return re.sub(r"started at \S+", "started", text)


assert without_times(log) == without_times(shown), log
