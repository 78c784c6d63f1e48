#!/usr/bin/env python3
"""Puts each kind of link in a project. The command must name just those that hide a folder which it
doesn't search, and its closing line and exit code must say how much it looked at.
"""
import os
from itertools import product
from pathlib import Path

from harness import run_unchecked

ALL_CLEAR = "No altered input is used again"
GAP = f"def f(): pass\ndef build(): return [{'[f], ' * 400}]\ncompare(build())"
DRAIN = "def f(x): x.pop()\nx = [1]\nf(x)\nprint(x)"

FOLDERS = ["app/sub", "app/.cache/old", "app/site-packages/lib", "app-data", "other/deep"]
LINKS = ["app/link", "app/sub/link", "app/link.py", "app/.venv", "app/.cache/link"]
TARGETS = FOLDERS + [".", "app", "other", "hop", "app-data/rows.csv", "missing", "loop"]


def own_folders(paths):
    """Yields each of the user's folders that Python finds, with the links that are in it."""
    for path in paths:
        for folder, names, _ in os.walk(path):
            names[:] = [name for name in names if name[0] != "." and name != "site-packages"]
            yield folder, [f"{folder}/{name}" for name in names if os.path.islink(f"{folder}/{name}")]


def check(paths, source="", is_broken=False):
    Path("app/plan.py").write_text(source)
    Path("app/sub/more.py").write_text("def" if is_broken else "")
    searched = {os.path.realpath(folder) for folder, _ in own_folders(paths)}
    hidden = {link for _, links in own_folders(paths) for link in links
              if os.path.realpath(link) not in searched}

    run = run_unchecked(*paths, timeout=60)
    said = [line.split(": ")[1] for line in run.stderr.splitlines()]
    assert sorted(said) == sorted([*hidden] + ["app/sub/more.py:1"] * is_broken), (paths, run.stderr)

    if source == DRAIN:
        code, closing = 1, "Inputs that are used again: 1 altered, 0 possibly altered."
    elif source == GAP and not is_broken:
        code, closing = 3, f"{ALL_CLEAR} in the code that was followed."
    else:
        code, closing = 0, ALL_CLEAR + " in the files that were read" * bool(hidden or is_broken) + "."
    assert (run.returncode, run.stdout.splitlines()[-1]) == (2 if is_broken else code, closing)


for folder in FOLDERS:
    os.makedirs(folder)
    Path(folder, "empty.py").touch()
Path("app-data/rows.csv").touch()
os.symlink("other", "hop")
os.symlink("loop", "loop")

for link, target, is_relative in product(LINKS, TARGETS, [True, False]):
    if link.endswith(".py") and not os.path.isdir(target):
        continue  # That's a file which can't be read.
    start = os.path.dirname(link)
    os.symlink(os.path.relpath(target, start) if is_relative else os.path.abspath(target), link)
    for paths in [["app"], ["app", "app"], ["app", "other"], ["hop", "app"], ["app/plan.py"]]:
        check(paths)
    os.remove(link)

os.symlink("../other", "app/link")
for paths, source, is_broken in product([["app"], ["app", "app/link"]], ["", GAP, DRAIN], [0, 1]):
    check(paths, source, is_broken)

# Though it looks at where a link leads, it reads no file by one that leads out of the folder.
Path("app/sub/more.py").write_text("")
Path("other/private.py").write_text("def private(key): pass")
os.symlink("../other/private.py", "app/private.py")
run = run_unchecked("app", timeout=60)
assert run.returncode == 2 and "private" not in run.stdout
