#!/usr/bin/env python3
"""Checks that a package whose functions and objects all lead to each other gets a prompt answer,
which owns up to where it stopped, and still has every report that mustn't be given up.
"""
import os
import re

from harness import reports_in, run_command

COMMANDS, WIDGETS, SCENARIOS = 500, 60, 1500

COMMAND = """\
S{n} = {{"north": {{"water": 900}}}}
def draw{n}():
  trial = S{n}.copy()
  trial["north"]["water"] -= 200
def command{n}(name):
  draw{n}()
  TABLE[name](name)
TABLE["command{n}"] = command{n}
"""

WIDGET = """\
widget{n} = Widget()
for other in ALL: other.peer{n} = widget{n}; widget{n}.peer{n} = other
widget{n}.action = lambda: widget{n}.peer{n}.action()
ALL.append(widget{n})
"""

SCENARIO = """\
def listed{n}(): trial = dict(STOCK); trial["north"]["water"] -= {n}
def tabled{n}(): trial = dict(STOCK); trial["north"]["fuel"] -= {n}
LIST.append(listed{n})
TABLE["road{n}"] = tabled{n}
"""

RUNNERS = """\
def compare(scenarios): return [run() for run in scenarios]
def run_list(): compare(LIST)
def run_one(name): TABLE[name]()
pool.map(run_one, names)
def direct(stock): stock.clear()
def bound(share, stock): stock.clear()
def main(stock, other):
  direct(stock)
  print(stock)
  minimize(bound, args=(other,))
"""


def write(name, start, each, count, end=""):
    with open(f"plans/{name}", "w") as file:
        file.write(start + "".join(each.format(n=n) for n in range(count)) + end)


os.mkdir("plans")
write("commands.py", "TABLE = {}\n", COMMAND, COMMANDS)
write("screen.py", "class Widget: pass\nALL = []\n", WIDGET, WIDGETS)
write("trials.py", "STOCK, LIST, TABLE = {'north': {}}, [], {}\n", SCENARIO, SCENARIOS, RUNNERS)

output = run_command("plans", timeout=90)
reported = {report.callee for report in reports_in(output)}
plain = {f"{kind}{n}" for kind in ["listed", "tabled"] for n in range(SCENARIOS)}
assert reported >= plain | {"direct", "bound"}

*_, gap, closing = output.split("\n\n")
assert closing.startswith("Inputs that are used again: ")
assert re.search(r"^  stopped at plans/commands.py:\d+: TABLE\[name\]\(name\)$", gap, re.M), gap
