#!/usr/bin/env python3
"""Checks that a family of classes whose methods all call each other gets a prompt answer."""
import time

from harness import reports_in, run_command

START = """\
class Rule:
  def apply(self, stock): raise NotImplementedError
class Ration(Rule):
  def apply(self, stock): stock["north"]["water"] -= 200
def main(rule: Rule, stock):
  rule.apply(stock)
  print(stock)
"""

# Each kind of rule holds others, and applies them.
KIND = """\
class Rule{n}(Rule):
  left: Rule
  right: Rule
  rest: list[Rule]
  def apply(self, stock): return {result}
"""
RESULTS = [
    "combine(self.left.apply(stock), self.right.apply(stock))",
    "[each.apply(stock) for each in self.rest]",
    "self.left.apply(stock), self.right.apply(stock)",
    "self.left.apply(stock) or self.value",
]

# Some kinds have a method of their own, and the rest only inherit one.
for own, inheriting in [(4, 60), (8, 0)]:
    with open("rules.py", "w") as file:
        file.write(START)
        file.writelines(KIND.format(n=n, result=RESULTS[n % len(RESULTS)]) for n in range(own))
        file.writelines(f"class Variant{n}(Rule{n % own}): pass\n" for n in range(inheriting))

    start = time.monotonic()
    reports = reports_in(run_command("rules.py", timeout=60))
    print(f"{own + inheriting} kinds: {time.monotonic() - start:.1f} s")
    assert any(each.site == "rules.py:6" and "rules.py:4" in each.causes for each in reports)
