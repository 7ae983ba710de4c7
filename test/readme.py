#!/usr/bin/env python3
# Runs the commands that README.md shows with the built program, $PROGRAM, and checks that they
# print just what it says. It runs in an empty folder.
import re
import subprocess
from pathlib import Path

project = Path(__file__).resolve().parent.parent
readme = (project / "README.md").read_text()
examples = re.findall(r"^```console\n\$ (.*)\n((?:.*\n)*?)```$", readme, re.MULTILINE)
assert examples and len(examples) == readme.count("```console"), "an example wasn't understood"

subprocess.run([project / "example/make.sh"], check=True)
for command, expected in examples:
    script = 'waves() { "$PROGRAM" "$@"; }; ' + command
    printed = subprocess.run(script, shell=True, stdout=subprocess.PIPE, text=True).stdout
    assert printed == expected, f"`{command}` printed:\n{printed}"
