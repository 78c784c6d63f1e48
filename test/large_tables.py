#!/usr/bin/env python3
"""Checks a package of 10,000 lines, in which no scenario is called by name, within a time limit."""
import os

from harness import reports_in, run_command

FILES, EACH = 20, 28

SCENARIO = """\
def draw{n}():
  trial = STOCK.copy()
  trial["depot{n}"]["water"] -= 200
def listed{n}():
  trial = dict(STOCK)
  trial["depot{n}"]["fuel"] -= 200
  return compare([listed{next}])
def tabled{n}(): draw{n}()
def safe{n}():
  trial = copy.deepcopy(STOCK)
  trial["depot{n}"]["water"] -= 200
class Road{n}:
  def run(self): behind{n}()
def behind{n}():
  trial = STOCK["depot{n}"]
  trial["food"] -= 200
SCENARIOS["road{n}"] = tabled{n}
SCENARIOS["air{n}"] = safe{n}
"""

COMMON = """\
STOCK, SCENARIOS = {}, {}
def compare(scenarios): return [run() for run in scenarios]
"""

RUNNERS = """\
def run_table():
  for name in SCENARIOS: SCENARIOS[name]()
def run_roads(roads): return [each.run() for each in roads]
"""

os.mkdir("plans")
with open("plans/common.py", "w") as file:
    file.write(COMMON)
for number in range(FILES):
    first = number * EACH
    with open(f"plans/part{number}.py", "w") as file:
        file.write("import copy\nfrom common import *\n")
        following = (number + 1) % FILES
        file.write(f"from part{following} import listed{following * EACH}\n")
        for n in range(first, first + EACH):
            file.write(SCENARIO.format(n=n, next=(n + 1) % (FILES * EACH)))
        file.write(RUNNERS)

reported = sorted(report.callee for report in reports_in(run_command("plans", timeout=60)))
assert reported == sorted(
    f"{kind}{n}" for kind in ["draw", "listed", "behind"] for n in range(FILES * EACH))
