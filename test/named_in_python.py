#!/usr/bin/env python3
"""Finds scenarios by getattr in Python, and checks that there's a report on the right function just
when one drains the stock for the next.
"""
import sys
import types
from itertools import product

from harness import conclude, reports_in, run_command, write_files
from scenes import printed_by

METHODS = """\
class Base:
  DECORATOR
  def NAME(FIRST):
    trial = DATA
    trial["north"]["water"] -= 200
class Plans(Base):
  def by_air(self): print(STOCK["north"]["water"])
  def run(self, name): getattr(self, name)()
def make(): return Plans()
"""
FUNCTIONS = """\
def NAME():
  trial = DATA
  trial["north"]["water"] -= 200
def by_air(): print(STOCK["north"]["water"])
"""
KINDS = [("", "self"), ("@classmethod", "cls"), ("@staticmethod", "")]

# A name that begins with two underscores is never run here, and mustn't be blamed.
NAMES = ["by_road", "_by_road", "__by_road__"]
DATA = ["STOCK.copy()", "copy.deepcopy(STOCK)"]
SCENES = [
    "plans = OWNER\nfor name in NAMES: getattr(plans, name)()",
    "for name in NAMES: getattr(OWNER, f'{name}')()",
    "plans = OWNER\ndef main():\n  for name in NAMES: getattr(plans, name)()\nmain()",
    "for name in NAMES:\n  run = getattr(OWNER, name, None)\n  if run: run()",
    "def compare(runs):\n  for run in runs: run()\n"
    "compare([getattr(OWNER, name) for name in NAMES])",
    "def run(plans, name): getattr(plans, name)()\ndef relay(plans, name): run(plans, name)\n"
    "for name in NAMES: relay(OWNER, name)",
    "def label(plans, name): return getattr(plans, name) is None\n"
    "for name in NAMES: label(OWNER, name)\nprint(STOCK)",
]
ON_OBJECTS = ["for name in NAMES: OWNER.run(name)"]


def programs():
    for name, data in product(NAMES, DATA):
        names = repr([each for each in (name, "by_air") if not each.startswith("__")])
        owners = [(FUNCTIONS, "scenarios", SCENES)]
        for (decorator, first), owner in product(KINDS, ["scenarios.Plans()", "scenarios.make()"]):
            owners.append((METHODS.replace("DECORATOR", decorator).replace("FIRST", first), owner,
                           SCENES + ON_OBJECTS))
        for code, owner, scenes in owners:
            module = ('import copy\nSTOCK = {"north": {"water": 900}}\n'
                      + code.replace("NAME", name).replace("DATA", data))
            for scene in scenes:
                yield name, module, ("import scenarios\nfrom scenarios import STOCK\n"
                                     + scene.replace("OWNER", owner).replace("NAMES", names))


def mistake(name, module, scene):
    write_files({"scenarios.py": module, "plan.py": scene})
    printed = []
    scenarios = sys.modules["scenarios"] = types.ModuleType("scenarios")
    scenarios.print = printed.append
    exec(module, vars(scenarios))
    is_drained = "700" in repr(printed_by(scene) + printed)
    blamed = [each for each in reports_in(run_command("scenarios.py", "plan.py"))
              if each.input == "STOCK"]
    if is_drained != bool(blamed):
        return "Missed" if is_drained else "False alarm"
    is_right = all("if it's called" in each.text and f"{name} may alter" in each.text
                   for each in blamed if "relay" not in scene)
    return None if is_right else "Misreported"


cases = list(programs())
conclude([module + scene for _, module, scene in cases], [mistake(*case) for case in cases])
