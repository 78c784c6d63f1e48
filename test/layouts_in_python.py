#!/usr/bin/env python3
"""Lays a project out in several ways, and names its files in several more. Wherever Python can run
it, the command must give the same one report.
"""
import os
import subprocess
import sys
from itertools import product
from pathlib import Path

from harness import reports_in, run_command

DEPOTS = """\
import copy
STOCK = {"north": {"water": 900}}
def attempt():
  trial = STOCK.copy()
  trial["north"]["water"] -= 200
  print(trial["north"]["water"])
def preview(): copy.deepcopy(STOCK)["north"].clear()
"""

# Each gives `depots` or `app.depots`.
IMPORTS = [
    "import depots", "import app.depots as depots", "from app import depots",
    "import app.depots; depots = app.depots", "from . import depots",
]

tried = 0
for number, (line, script, is_package) in enumerate(
        product(IMPORTS, ["src/app/main.py", "src/main.py", "scripts/main.py"], [True, False])):
    # Neither the project's own name nor its copy.py hides a module.
    top = Path(f"{number}/depots").resolve()
    files = {"src/app/depots.py": DEPOTS, "tools/copy.py": "",
             script: f"{line}\ndepots.preview()\ndepots.attempt()\ndepots.attempt()\n"}
    if is_package:
        files["src/app/__init__.py"] = ""
    for name, source in files.items():
        (top / name).parent.mkdir(parents=True, exist_ok=True)
        (top / name).write_text(source)

    ways = [[script], ["-m", "app.main"]]
    if not any(subprocess.run([sys.executable, "-B", *way], cwd=top, capture_output=True,
                              env={"PYTHONPATH": "src"}).stdout == b"700\n500\n" for way in ways):
        continue

    inside = top / "src/app"
    for folder, paths in [
        (top, ["."]), (top, list(files)), (top.parent, ["depots"]), (top, [".", str(top)]),
        (inside, [".", os.path.relpath(top / script, inside)]),
        (inside, [os.path.relpath(top / name, inside) for name in files]),
    ]:
        start = os.getcwd()
        os.chdir(folder)
        reported = [report.callee for report in reports_in(run_command(*paths))]
        os.chdir(start)
        tried += 1
        assert reported == ["attempt"], (line, script, is_package, paths, reported)

print(f"{tried} runs gave the report")
assert tried > 100
