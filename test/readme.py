#!/usr/bin/env python3
"""README.md's first test runs as it's shown, on this server's port."""
import pathlib
import re
import subprocess
import sys

from wire import PORT, run

README = (pathlib.Path(__file__).parent.parent / "README.md").read_text()
EXAMPLE, OUTPUT = re.search(r"```python\n(.*?)```.*?```\n(.*?)```", README, re.DOTALL).groups()


def output_of(example):
    command = [sys.executable, "-c", example.replace("9000", str(PORT))]
    return subprocess.check_output(command, text=True, timeout=60)


def prints_what_is_shown():
    assert output_of(EXAMPLE) == OUTPUT


def passes_once_corrected():
    assert '"passed":true' in output_of(EXAMPLE.replace("fog", "fig"))


run([prints_what_is_shown, passes_once_corrected])
