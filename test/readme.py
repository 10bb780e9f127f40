#!/usr/bin/env python3
# Runs the commands of README.md's first run, and expects the lines that it shows.
import os
import pathlib
import re
import signal
import subprocess

readme = (pathlib.Path(__file__).resolve().parent.parent / "README.md").read_text()
commands = "".join(re.findall(r"```sh\n(.*?)```", readme, re.DOTALL))
[expected] = re.findall(r"```text\n(.*?)```", readme, re.DOTALL)

# The program is built already, and port 8000 may be taken.
commands = commands.replace("stet build", 'mkdir tmp && ln -s "$PROGRAM" tmp/main')
commands = commands.replace("8000", os.environ["PORT"])

shell = subprocess.Popen(["sh", "-ec", commands], stdout=subprocess.PIPE, text=True, start_new_session=True)
try:
    output, _ = shell.communicate(timeout=120)
finally:
    # A run that stops early leaves its stand-in court behind.
    if shell.returncode != 0:
        os.killpg(shell.pid, signal.SIGKILL)

assert shell.returncode == 0 and output == expected, output
