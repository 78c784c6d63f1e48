#!/usr/bin/env python3
"""Puts a call that drains the stock in each place where Python's syntax has an expression."""
from scenes import check_summaries

# CALL gives 1.
STATEMENTS = [
    "@decorator(CALL)\ndef g(): pass", "@decorator(CALL)\nclass C: pass",
    "@decorator([CALL for _ in 'a'])\ndef g(): pass", "@[decorator(0)][CALL - 1]\ndef g(): pass",
    "@functools.lru_cache(maxsize=CALL)\ndef g(): pass", "class C(base(CALL)): pass",
    "class C(Base, days=CALL): pass", "class C: days = CALL", "def g(days=CALL): pass",
    "def g(*, days=CALL): pass", "lambda days=CALL: 0", "assert CALL", "x = {1: 1}; del x[CALL]",
    "x = {}; x[CALL] = 0", "x = [1]; x[:CALL] = []", "x = 0; x += CALL", "x: int = CALL",
    "while not CALL: pass", "for _ in range(CALL): pass", "with decorator(CALL)(Base()): pass",
    "try: raise KeyError(CALL)\nexcept [KeyError][0]: pass",
    "try: raise KeyError\nexcept [KeyError][CALL - 1]: pass",
    "try: raise KeyError from (CALL and None)\nexcept KeyError: pass",
    "f'{0:{CALL}}'", "0 < 1 <= CALL", "-CALL", "1 // CALL", "{CALL}", "{CALL: 0}", "[0][::CALL]",
    "[0 for _ in 'a' if CALL]", "(x := CALL)", "for _ in iter(lambda: CALL, 1): pass",
    "match CALL:\n  case _: pass", "match 1:\n  case 1 if CALL: pass",
    "held, stock = stock, None\nmatch 1:\n  case 1 if not (stock := held): pass\n  case _: CALL",
    "match 1:\n  case [stock] if True: pass\n  case _: CALL",
]

START = """\
def drain(stock):
  DEED
  return 1
def decorator(_): return lambda decorated: decorated
def base(_): return object
class Base:
  def __init_subclass__(cls, days): pass
  def __enter__(self): pass
  def __exit__(self, *_): pass
def f(stock):
  """

check_summaries([
    START.replace("DEED", deed) + statement.replace("CALL", "drain(stock)").replace("\n", "\n  ")
    for statement in STATEMENTS for deed in ['stock["north"]["water"] -= 200', "len(stock)"]])
