#!/usr/bin/env python3
"""Marks a call as meant. Its report must stay just when it really changes what a copy shares."""
from itertools import product
from textwrap import indent

from harness import conclude, reports_in
from scenes import IMPORTS, outputs_for, printed_by

# The analysis sees these in different ways: as open data, as two objects, and as many.
DEPOTS = [
    """json.loads('[{"water": 900}, {"water": 400}]')""",
    '[{"water": 900}, {"water": 400}]',
    '[{"water": litres} for litres in (900, 400)]',
]

# Each makes a trial from `depots`. Running it shows whether it's deep enough.
COPIES = [
    "list(depots)", "depots[:]", "depots.copy()", "copy.copy(depots)", "[*depots]", "depots + []",
    "tuple(depots)", "[each for each in depots]", "[depots[0], depots[1]]", "appended(depots)",
    "{i: each for i, each in enumerate(depots)}", "dict(enumerate(depots))", "extended(depots)",
    "Plan(depots).copy().depots", "[dict(each) for each in depots]", "copy.deepcopy(depots)",
    "list(copy.deepcopy(depots))", "[{**each} for each in list(depots)]",
]

# These share the depots, and are no copies.
VIEWS = [
    "depots", "sorted(depots, key=len)", "[each for each in depots if each]",
    "list(filter(None, depots))", "sorted(depots, key=len)[:1]", "stocked(depots)",
]

# In each, the call that's marked by CALL or by DEF is on the line that has CALL.
SCENES = [
    "trial = COPY\ndrain(trial)  CALL\nprint(trial)",
    "trial = COPY\ndrain(depots)  CALL\nprint(depots)",
    "def make(depots): return COPY\ntrial = make(depots)\ndrain(trial)  CALL\nprint(trial)",
    "def run(depots):  DEF\n  trial = COPY\n  drain(trial)\n  drain(depots)\nrun(depots)  CALL\n"
    "print(depots)",
    "def run(trial):\n  drain(trial)  CALL\n  print(trial)\nrun(COPY)",
    "trial = COPY\ndef run():\n  drain(trial)  CALL\n  print(trial)\nrun()",
    "for _ in range(2):\n  trial = COPY\n  drain(trial)  CALL\n  print(trial)",
    "trials = [COPY for _ in range(2)]\ndrain(trials[0])  CALL\nprint(trials)",
    "trial = COPY\ndepot = trial[0]\ntrial = None\ntake(depot)  CALL\nprint(depot)",
]

HELPERS = """\
def take(depot):  DEF
  depot["water"] = 0
def drain(depots):  DEF
  depots[0]["water"] = 0
def appended(depots):
  trial = []
  for each in depots: trial.append(each)
  return trial
def extended(depots):
  trial = []
  trial.extend(depots)
  return trial
def stocked(depots): return [each for each in depots if each["water"]]
class Plan:
  def __init__(self, depots): self.depots = depots
  def copy(self): return Plan(self.depots[:])
"""

MARK = "# who-changed: meant depot, depots, trial, trials"


def is_shallow(depots, making):
    source = f"{HELPERS}depots = {depots}\nprint(({making})[0] is depots[0])"
    return printed_by(IMPORTS + source.replace("DEF", "")) == ["(True,)"]


sources, lines, are_leaks, errors = [], [], [], []
for depots, making, scene, (is_nested, place) in product(
        DEPOTS, COPIES + VIEWS, SCENES, [(False, "CALL"), (True, "DEF")]):
    body = f"depots = {depots}\n{scene.replace('COPY', making)}"
    if is_nested:
        body = f"def main():\n{indent(body, '  ')}\nmain()"

    source = IMPORTS + HELPERS + body
    lines.append(source[:source.index("CALL")].count("\n") + 1)
    sources.append(source.replace(place, MARK).replace("CALL", "").replace("DEF", ""))
    are_leaks.append(making in COPIES and is_shallow(depots, making))
    idle = f"who-changed: plan{len(errors)}.py:{lines[-1]}: this mark accepts no report\n"
    errors.append(idle if are_leaks[-1] and place == "CALL" else "")

mistakes = []
for output, line, is_leak in zip(outputs_for(sources, errors), lines, are_leaks):
    is_kept = any(report.site.endswith(f":{line}") for report in reports_in(output))
    mistakes.append(None if is_kept == is_leak else "Hidden" if is_leak else "Not accepted")
conclude(sources, mistakes)
