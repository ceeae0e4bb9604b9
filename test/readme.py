#!/usr/bin/env python3
"""Runs the example in README.md as it's written there, and expects the reports that it shows."""

import re
import subprocess
from pathlib import Path

readme = (Path(__file__).resolve().parent.parent / "README.md").read_text()
blocks = re.findall(r"^```(sh|text)\n(.*?)^```$", readme, flags=re.M | re.S)
assert [kind for kind, _ in blocks] == ["sh", "text", "sh", "text", "sh"]
first_walks, first_report, check, later_rows, other_commands = [body for _, body in blocks]


def run(commands):
    script = f'woodlot() {{ "$PROGRAM" "$@"; }}\n{commands}'
    return subprocess.run(["sh", "-ec", script], check=True, stdout=subprocess.PIPE, text=True).stdout


assert run(first_walks) == first_report
assert run(check) == first_report[: first_report.index("Row 2")] + later_rows
run(other_commands)
