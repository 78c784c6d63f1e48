// Trials that share their stock, or are the very same object.
import server/scenarios { CommandResult, run_command }
import ../analysis
import ../helpers { program_of }
import ../main { expect_report, expect_suggestions, with_files }
import ./scenes { findings_in, reported_in_body, with_holders }

test "scenarios that share their stock are reported" {
  scenarios = each("[dict(a), dict(a), dict(b)]", "[dict(a) for _ in b]")
  expect reported_in_body("for x in {scenarios}: drain(x)") == "drain:x 1>1"
  expect reported_in_body("def run(all):\n  for x in all: drain(x)\nrun({scenarios})")
    == "f.run:{scenarios} 3>shared"
  expect reported_in_body("def run(x, y): drain(x); drain(y)\nrun(dict(a), dict(a))")
    == "f.run:dict(a) 2>shared"
  expect reported_in_body("def run(x, y): drain(x); drain(y)\nrun(a, b)") == ""
}

test "trials that are made ahead share their depots, however each was copied" {
  trial = each("list(a)", "a[:]", "[d for d in a if d is not closed]")
  expect reported_in_body("trials = [{trial} for closed in a]\nfor x in trials: drain(x[0])")
    == "drain:x[0] 2>2"
}

test "a product gives the same depot to several rounds" {
  expect reported_in_body("import itertools\nfor x, _ in itertools.product(a, b): drain(x)")
    == "drain:x 2>2"
  expect reported_in_body("import itertools\nfor n, _ in itertools.product(a, b): drain(a[n])")
    == "drain:a[n] 2>2"
}

test "a callee may alter one input, and then read it by way of another" {
  callee = "def compare(trial, base):\n  trial['water'].pop()\n  show(base)"
  expect reported_in_body("{callee}\ncompare(dict(a), a)") == "f.compare:dict(a) 4>3"
  expect reported_in_body("{callee}\ncompare(copy.deepcopy(a), a)") == ""
  expect reported_in_body("{callee}\ncompare(a[b], a[b + 1])") == ""
  written = "x = [dict(water=[1]), dict(water=[2])]"
  expect reported_in_body("{callee}\n{written}\ncompare(x[b], x[b + 1])") == ""
}

test "two deep copies in one list are no routes to the same data" {
  helpers = """
    def compare(trial, base): trial['water'].pop(); show(base)
    def both(trials): compare(trials[0], trials[1])
    """
  scene = helpers + "\nboth([COPY for _ in b])"
  expect reported_in_body(scene.replace("COPY", "copy.deepcopy(a)")) == ""
  expect reported_in_body(scene.replace("COPY", "dict(a)")) == "f.both:[dict(a) for _ in b] 3>1"
}

test "sharing may be set up in a class, a cache or data from a file that wasn't given" {
  (setup, trial, baseline) = each(
    ("class K:\n  T = dict(S)", "K.T", "S"),
    ("T = dict(load())", "T", "load()"),
    ("T = dict(SHARED)", "T", "SHARED"),
    ("T = None\ndef fill():\n  global T\n  T = dict(S)\nfill()", "T", "S"),
    ("T = dict(trial=dict(S), base=S)", "T['trial']", "T['base']"),
  )
  line = setup.lines().size + 1
  expect with_holders("{setup}\ndef main(): drain({trial}['north']); show({baseline})")
    == "drain:{trial}['north'] {line}>{line}"
}

test "a function that gives the global a copy of its own shares nothing" {
  body = "global T; T = copy.deepcopy(S); drain(T['north']); show(S)"
  expect with_holders("T = dict(S)\ndef main(): {body}") == ""
}

test "one file may fill another's list, whatever order they're given in" {
  files = [
    ("depots.py", "import plan\nS = \{}\nTRIALS = []"),
    ("load.py", "import depots\ndepots.S['north'] = [1]"),
    ("trials.py", "from depots import *\nfor _ in 'ab': TRIALS.append(dict(S))"),
    (
      "plan.py",
      "import depots\ndef f(s): s['north'].pop()\ndef main(): [f(s) for s in depots.TRIALS]",
    ),
  ]
  loaded = program_of(if each(true, false) { files.reversed() } else { copy files[..] })
  expect analysis.analyze(loaded).findings.map(finding => finding.input.callee) == ["f"]
}

test "a helper may loop over shared trials by their keys, or over one stock many times" {
  (rounds, trials) = each(
    ("for x in all.values(): drain(x)", "\{n: dict(a) for n in b}"),
    ("for n in range(3): drain(all[n])", "[dict(a) for _ in b]"),
    ("for x in all: drain(x)", "[a] * 3"),
  )
  expect reported_in_body("def run_all(all):\n  {rounds}\nrun_all({trials})")
    == "f.run_all:{trials} 3>shared"
}

test "a helper may loop over more tables than a summary has room for" {
  loops = List.filled_by(40, n => "  for k in b: drain(a{".x".repeat(n % 5)}.t{n}[k])\n")
  expect findings_in("def g(a, b):\n{loops.join("")}def f(a, b): g(a, b); show(a)")
    .any(each => each.input.callee == "g")
}

test "a wrapper's callee may drain the trial and then read the baseline" with scenarios {
  source = """
    def compare(trial, base):
        trial["north"]["water"] -= 200
        return base["north"]["water"]
    def show(trial, base):
        print(compare(trial, base))
    stock = \{"north": \{"water": 900}}
    trial = stock.copy()
    show(trial, stock)
    """
  expected = """
    plan.py:1: def compare
      trial: changed; needs a copy of depth 2
        changes the entry trial["north"]["water"] at plan.py:2: trial["north"]["water"] -= 200
      base: not changed
    plan.py:4: def show
      trial: changed; needs a copy of depth 2
        changes the entry trial["north"]["water"] at plan.py:2: trial["north"]["water"] -= 200
      base: not changed

    plan.py:8: show alters trial, which is used again
      changes the entry trial["north"]["water"] at plan.py:2: trial["north"]["water"] -= 200
      used again at plan.py:3: return base["north"]["water"]
      the shallow copy at plan.py:7 protects only the outer container
      needs a copy of depth 2

    Inputs that are used again: 1 altered, 0 possibly altered.

    """
  expect_report(source, 1, expected)
}

test "trials that the top level made to share their stock do so in a function" with scenarios {
  source = """
    STOCK = \{"north": \{"water": 900}}
    TRIALS = [\{"stock": STOCK, "trucks": n} for n in (2, 3)]
    def try_convoy(trial):
        trial["stock"]["north"]["water"] -= 200
    def main():
        for trial in TRIALS:
            try_convoy(trial)
    main()
    """
  expected = """
    plan.py:3: def try_convoy
      trial: changed; needs a copy of depth 3
        changes the entry trial["stock"]["north"]["water"] at plan.py:4: trial["stock"]["north"]["water"] -= 200

    plan.py:7: try_convoy alters trial, which is used again
      changes the entry trial["stock"]["north"]["water"] at plan.py:4: trial["stock"]["north"]["water"] -= 200
      used again at plan.py:7: try_convoy(trial)
      needs a copy of depth 3

    Inputs that are used again: 1 altered, 0 possibly altered.

    """
  expect_report(source, 1, expected)
}

test "and in a file that imports them" with scenarios {
  depots = """
    STOCK = \{"north": \{"water": 900}}
    TRIAL = \{"stock": STOCK, "trucks": 2}
    """
  source = """
    from depots import STOCK, TRIAL
    def try_convoy(trial):
        trial["stock"]["north"]["water"] -= 200
    try_convoy(TRIAL)
    print(STOCK["north"]["water"])
    """
  expected = """
    plan.py:2: def try_convoy
      trial: changed; needs a copy of depth 3
        changes the entry trial["stock"]["north"]["water"] at plan.py:3: trial["stock"]["north"]["water"] -= 200

    plan.py:4: try_convoy alters TRIAL, which is used again
      changes the entry TRIAL["stock"]["north"]["water"] at plan.py:3: trial["stock"]["north"]["water"] -= 200
      used again at plan.py:5: print(STOCK["north"]["water"])
      needs a copy of depth 3

    Inputs that are used again: 1 altered, 0 possibly altered.

    """
  with_files([("depots.py", depots), ("plan.py", source)], () => {
    expect run_command("depots.py plan.py") == CommandResult { exit_code: 1, stdout: expected }
  })
}

test "deep copies that share nothing aren't reported, wherever they're made" with scenarios {
  source = """
    import copy
    from multiprocessing.pool import ThreadPool
    STOCK = \{"north": \{"water": 900}}
    TRIALS = [copy.deepcopy(STOCK) for _ in range(3)]
    def try_convoy(stock, prices):
        stock["north"]["water"] -= 200
        return prices["fuel"]
    def note(log, stock):
        log.append(stock)
    def main():
        prices = \{"fuel": 2}
        for trial in TRIALS:
            try_convoy(trial, prices)
        jobs = [(copy.deepcopy(STOCK), prices) for _ in range(3)]
        print(ThreadPool(1).starmap(try_convoy, jobs))
    note([], STOCK)
    main()
    """
  expected = """
    plan.py:5: def try_convoy
      stock: changed; needs a copy of depth 2
        changes the entry stock["north"]["water"] at plan.py:6: stock["north"]["water"] -= 200
      prices: not changed
    plan.py:8: def note
      log: changed; needs a shallow copy (depth 1)
        changes log at plan.py:9: log.append(stock)
      stock: not changed

    No altered input is used again.

    """
  expect_report(source, 0, expected)
}

test "trials that are the very same stock are used again within the call" with scenarios {
  source = """
    def drain(stock):
        stock["north"]["water"] -= 100
        return stock["north"]["water"]

    def compare(trials):
        for name, trial in trials.items():
            print(name, drain(trial))

    stock = \{"north": \{"water": 500}, "south": \{"water": 300}}
    compare(\{"road": stock, "air": stock})
    """
  expected = """
    plan.py:1: def drain
      stock: changed; needs a copy of depth 2
        changes the entry stock["north"]["water"] at plan.py:2: stock["north"]["water"] -= 100
    plan.py:5: def compare
      trials: changed; needs a copy of depth 3
        changes the entry trials[*]["north"]["water"] at plan.py:2: stock["north"]["water"] -= 100

    plan.py:10: compare alters \{'road': stock, 'air': stock}, which is used again
      changes the entry \{'road': stock, 'air': stock}[*]["north"]["water"] at plan.py:2: stock["north"]["water"] -= 100
      used again within the call, since several items or arguments share it
      needs a copy of depth 3

    Inputs that are used again: 1 altered, 0 possibly altered.

    """
  expect_report(source, 1, expected)
}

test "one deep copy of all the trials keeps them shared" with scenarios {
  source = """
    import copy

    def drain(stock):
        stock["north"]["water"] -= 100
        return stock["north"]["water"]

    def run_all(trials):
        for trial in trials:
            print(drain(trial))

    stock = \{"north": \{"water": 500}, "south": \{"water": 300}}
    trials = [dict(stock) for _ in range(3)]
    run_all(copy.deepcopy(trials))
    print(stock)
    """
  expected = """
    plan.py:3: def drain
      stock: changed; needs a copy of depth 2
        changes the entry stock["north"]["water"] at plan.py:4: stock["north"]["water"] -= 100
    plan.py:7: def run_all
      trials: changed; needs a copy of depth 3
        changes the entry trials[*]["north"]["water"] at plan.py:4: stock["north"]["water"] -= 100

    plan.py:13: run_all alters copy.deepcopy(trials), which is used again
      changes the entry copy.deepcopy(trials)[*]["north"]["water"] at plan.py:4: stock["north"]["water"] -= 100
      used again within the call, since several items or arguments share it
      needs a copy of depth 3

    Inputs that are used again: 1 altered, 0 possibly altered.

    """
  expect_suggestions("--suggest plan.py", source, 1, expected)
}

test "a product gives a depot to several rounds, and a zip to one" with scenarios {
  source = """
    import itertools

    def take(depot):
        depot["water"] -= 100
        print(depot["water"])

    def by_pairs(depots):
        for depot, convoy in itertools.product(depots, ["road", "air"]):
            take(depot)

    def in_turn(depots):
        for depot, convoy in zip(depots, ["road", "air"]):
            take(depot)
    """
  expected = """
    plan.py:3: def take
      depot: changed; needs a shallow copy (depth 1)
        changes the entry depot["water"] at plan.py:4: depot["water"] -= 100
    plan.py:7: def by_pairs
      depots: changed; needs a copy of depth 2
        changes the entry depots[*]["water"] at plan.py:4: depot["water"] -= 100
    plan.py:11: def in_turn
      depots: changed; needs a copy of depth 2
        changes the entry depots[*]["water"] at plan.py:4: depot["water"] -= 100

    plan.py:9: take alters depot, which is used again
      changes the entry depot["water"] at plan.py:4: depot["water"] -= 100
      used again at plan.py:9: take(depot)
      needs a shallow copy (depth 1)

    Inputs that are used again: 1 altered, 0 possibly altered.

    """
  expect_report(source, 1, expected)
}
