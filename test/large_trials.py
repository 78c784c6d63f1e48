#!/usr/bin/env python3
"""Checks long tables of trials and of makers, each within a time limit."""
import time

from harness import reports_in, run_command

START = """\
import copy, functools
def drain(trial): trial["north"]["water"] -= 200
def run_all(trials):
  for trial in trials.values(): drain(trial)
def compare(make):
  for _ in "ab": drain(make())
def logged(function):
  def wrapper(): return function()
  return wrapper
stock = {"north": {"water": 900}}
"""


def lines(count, line):
    return "".join(line.replace("N", str(n)).replace("M", str(n + 1)) + "\n" for n in range(count))


def reported(body):
    with open("plan.py", "w") as file:
        file.write(START + body)
    start = time.monotonic()
    found = [report.callee for report in reports_in(run_command("plan.py", timeout=60))]
    print(f"{time.monotonic() - start:.1f} s: {body.splitlines()[-1]}")
    return found


own = "trials = {}\n" + lines(3000, "trials['tN'] = copy.deepcopy(stock)")
assert reported(own + "run_all(trials)") == []
assert reported(own + "trials['last'] = trials['t0']\nrun_all(trials)") == ["run_all"]

shallow = "trials = {\n" + lines(3000, "'tN': stock.copy(),") + "}\n"
assert reported(shallow + "run_all(copy.deepcopy(trials))") == ["run_all"]

deep = "makers = {\n" + lines(1000, "'tN': lambda: copy.deepcopy(stock),")
run = "}\ndef main(name): compare(makers[name])"
assert reported(deep + run) == []
assert reported(deep + "'last': stock.copy" + run) == ["drain"]
assert reported("makers = {\n" + lines(1000, "'tN': lambda: stock.copy(),") + run) == ["drain"]

assert reported(lines(300, "@logged\ndef makeN(): return stock.copy()\ncompare(makeN)")) == ["drain"]
assert reported(lines(15, "def relayM(make): relayN(make)")
                + "def relay0(make): compare(make)\nrelay15(stock.copy)") == ["drain"]
