// Trials that share their stock, or are the very same object.
import ../analysis
import ../helpers { program_of }
import ./scenes { findings_in, reported_in_body, with_holders }

test "scenarios that share their stock are reported" {
  scenarios = each("[dict(a), dict(a), dict(b)]", "[dict(a) for _ in b]")
  expect reported_in_body("for x in {scenarios}: drain(x)") == "drain:x 1>1"
  expect reported_in_body("def run(all):\n  for x in all: drain(x)\nrun({scenarios})")
    == "f.run:{scenarios} 3>shared"
  expect reported_in_body("def run(x, y): drain(x); drain(y)\nrun(dict(a), dict(a))")
    == "f.run:dict(a) 2>shared"
  expect reported_in_body("def run(x, y): drain(x); drain(y)\nrun(a, b)") == ""
}

test "trials that are made ahead share their depots, however each was copied" {
  trial = each("list(a)", "a[:]", "[d for d in a if d is not closed]")
  expect reported_in_body("trials = [{trial} for closed in a]\nfor x in trials: drain(x[0])")
    == "drain:x[0] 2>2"
}

test "a product gives the same depot to several rounds" {
  expect reported_in_body("import itertools\nfor x, _ in itertools.product(a, b): drain(x)")
    == "drain:x 2>2"
  expect reported_in_body("import itertools\nfor n, _ in itertools.product(a, b): drain(a[n])")
    == "drain:a[n] 2>2"
}

test "a callee may alter one input, and then read it by way of another" {
  callee = "def compare(trial, base):\n  trial['water'].pop()\n  show(base)"
  expect reported_in_body("{callee}\ncompare(dict(a), a)") == "f.compare:dict(a) 4>3"
  expect reported_in_body("{callee}\ncompare(copy.deepcopy(a), a)") == ""
  expect reported_in_body("{callee}\ncompare(a[b], a[b + 1])") == ""
  written = "x = [dict(water=[1]), dict(water=[2])]"
  expect reported_in_body("{callee}\n{written}\ncompare(x[b], x[b + 1])") == ""
}

test "two deep copies in one list are no routes to the same data" {
  helpers = """
    def compare(trial, base): trial['water'].pop(); show(base)
    def both(trials): compare(trials[0], trials[1])
    """
  scene = helpers + "\nboth([COPY for _ in b])"
  expect reported_in_body(scene.replace("COPY", "copy.deepcopy(a)")) == ""
  expect reported_in_body(scene.replace("COPY", "dict(a)")) == "f.both:[dict(a) for _ in b] 3>1"
}

test "sharing may be set up in a class, a cache or data from a file that wasn't given" {
  (setup, trial, baseline) = each(
    ("class K:\n  T = dict(S)", "K.T", "S"),
    ("T = dict(load())", "T", "load()"),
    ("T = dict(SHARED)", "T", "SHARED"),
    ("T = None\ndef fill():\n  global T\n  T = dict(S)\nfill()", "T", "S"),
    ("T = dict(trial=dict(S), base=S)", "T['trial']", "T['base']"),
  )
  line = setup.lines().size + 1
  expect with_holders("{setup}\ndef main(): drain({trial}['north']); show({baseline})")
    == "drain:{trial}['north'] {line}>{line}"
}

test "a function that gives the global a copy of its own shares nothing" {
  body = "global T; T = copy.deepcopy(S); drain(T['north']); show(S)"
  expect with_holders("T = dict(S)\ndef main(): {body}") == ""
}

test "one file may fill another's list, whatever order they're given in" {
  files = [
    ("depots.py", "import plan\nS = \{}\nTRIALS = []"),
    ("load.py", "import depots\ndepots.S['north'] = [1]"),
    ("trials.py", "from depots import *\nfor _ in 'ab': TRIALS.append(dict(S))"),
    (
      "plan.py",
      "import depots\ndef f(s): s['north'].pop()\ndef main(): [f(s) for s in depots.TRIALS]",
    ),
  ]
  loaded = program_of(if each(true, false) { files.reversed() } else { copy files[..] })
  expect analysis.analyze(loaded).findings.map(finding => finding.input.callee) == ["f"]
}

test "a helper may loop over shared trials by their keys, or over one stock many times" {
  (rounds, trials) = each(
    ("for x in all.values(): drain(x)", "\{n: dict(a) for n in b}"),
    ("for n in range(3): drain(all[n])", "[dict(a) for _ in b]"),
    ("for x in all: drain(x)", "[a] * 3"),
  )
  expect reported_in_body("def run_all(all):\n  {rounds}\nrun_all({trials})")
    == "f.run_all:{trials} 3>shared"
}

test "a helper may loop over more tables than a summary has room for" {
  loops = List.filled_by(40, n => "  for k in b: drain(a{".x".repeat(n % 5)}.t{n}[k])\n")
  expect findings_in("def g(a, b):\n{loops.join("")}def f(a, b): g(a, b); show(a)")
    .any(each => each.input.callee == "g")
}
