#!/usr/bin/env python3
"""Pastes each suggestion into its call, and checks in real Python that the call is then mended.

A report has to get a suggestion just when wrapping its input would do that. On random programs too,
the option may only add those lines.
"""
import itertools
import re

from harness import conclude, reports_in, run_command, write_numbered
from random_code import CLOSING_PRELUDE, PRELUDE, Generator
from scenes import IMPORTS

# Each has an input and a change to it, at one depth.
LEVELS = [
    ("stock['north']", "x['water']"), ("stock", "x['north']['water']"),
    ("dict(stock)", "x['north']['water']"), ("Holder(stock)", "x.held['north']['water']"),
    ("stock or {}", "x['north']['water']"), ("(0, stock)", "x[1]['north']['water']"),
]
DEFINITIONS = """\
def take(x): print(WATER); WATER -= 200
def take_all(xs):
  for x in xs: take(x)
def take_each(*xs): take_all(xs)
def take_held(holder): take(holder.held)
def compare(trial, x): take(trial); print(WATER)
def compare_pair(pair): compare(pair[0], pair[1])
def once(x): yield x
class Holder:
  def __init__(self, held): self.held = held
  def run(self): take(self.held)
@dataclass
class Plan:
  held: object
  def __post_init__(self): take(self.held)
"""
CALLS = [
    "take(X)", "take(x=X)", "take(given)", "take_all([X])", "take_each(X)", "Holder(X).run()",
    "Holder.run(Holder(X))", "Plan(X)", "compare(given, X)", "outside(X)",
    "take_all(list({0: X}.values()))", "take(*[X])", "take(**{'x': X})", "list(map(take, [X]))",
    "take_all({0: X}.values())", "take_all((x for x in [X]))", "take_all(once(X))",
    "take_all([given] * 2)", "take_all([given for _ in range(2)])",
    "take_all([given, given])", "take_all(itertools.repeat(given, 2))",
    "compare_pair([given, given])", "take_held(Shelf)", "take_held(Shelf())",
    "job = functools.partial(take, given); job(); job()",
]


def suggestions_for(sources):
    """Returns each report with its suggestion or None, once it's checked that nothing else differs."""
    paths = write_numbered(sources)
    found = []
    plain, suggested = run_command(*paths), run_command("--suggest", *paths)
    for before, after in zip(plain.split("\n\n"), suggested.split("\n\n"), strict=True):
        reports = reports_in(before)
        assert reports or after == before, after
        for report in reports:
            copy = f"copy.{'copy' if max(report.depths) == 1 else 'deepcopy'}({report.input})"
            assert after in (before, f"{before}\n  use {copy} in this call"), after
            found.append((report, None if after == before else copy))
    return found


def program(given, water, call):
    return (f"{IMPORTS}{DEFINITIONS.replace('WATER', water)}stock = {{'north': {{'water': 900}}}}\n"
            f"given = {given}\nclass Shelf: held = given\n{call.replace('X', given)}  # call\n"
            "print(stock['north']['water'])\n")


def is_mended(source, spelled, copy):
    """Whether every trial, and then the caller, sees the full stock once the copy is pasted."""
    pasted = re.sub(r".*# call", lambda line: line[0].replace(spelled, copy, 1), source)
    seen = []
    scope = {"print": seen.append, "outside": lambda x: scope["take"](x), "__name__": "__main__"}
    try:
        exec(pasted, scope)
    except TypeError as error:
        assert "cannot pickle" in str(error), pasted
        return False
    return set(seen) == {900}


def mistake(source, found):
    if not found:
        return "Missed"
    for report, copy in found:
        if report.callee == "functools.partial":
            continue  # That's about the caller's later use. The runs have a report of their own.
        if copy and not is_mended(source, report.input, copy):
            return "Not mended"
        if not copy and is_mended(source, report.input, f"copy.deepcopy({report.input})"):
            return "Not offered"
    return None


def random_program(seed):
    generator = Generator(seed, has_closures=True)
    source = PRELUDE + CLOSING_PRELUDE + "".join(generator.function() for _ in range(4))
    return source + "".join(generator.caller(name, levels) for name, levels, _ in generator.functions)


offered = [copy for seed in range(20) for _, copy in suggestions_for([random_program(seed)]) if copy]
print(f"Random programs got {len(offered)} suggestions")
assert len(offered) > 20

sources = [program(*level, call) for level, call in itertools.product(LEVELS, CALLS)]
line = sources[0].partition("# call")[0].count("\n") + 1
reports = suggestions_for(sources)
conclude(sources, [
    mistake(source, [each for each in reports if each[0].site == f"{number}.py:{line}"])
    for number, source in enumerate(sources)])
