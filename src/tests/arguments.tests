// Arguments that a call alters, and what counts as using them again.
import server/scenarios { CommandResult, run_command }
import ../changes { needed_depth }
import ../main { with_files }
import ./scenes { findings_in, reported_in_body }

test "an altered input is reported when it's used again" {
  later = each(
    "show(a)",
    "return a",
    "x = a['water'][0]",
    "if a['water']: pass",
    "drain(a)",
    "print([a])",
    "for x in a['water']: pass",
    `f'{a}'`,
  )
  expect reported_in_body("drain(a)\n{later}") == "drain:a 1>2"
}

test "it isn't reported if the altered part is never seen" {
  later = each("pass", "show(b)", "show(a['fuel'])", "len(a)", "a = []; show(a)", "b.append(a)")
  expect reported_in_body("show(a)\ndrain(a)\n{later}") == ""
  expect reported_in_body("reset(a)\nshow(a['fuel'])") == ""
  expect reported_in_body("if b: drain(a)\nelse: show(a)") == ""
}

test "a use through an alias counts" {
  expect reported_in_body("x = a['water']\ndrain(a)\nshow(x)") == "drain:a 2>3"
  expect reported_in_body("x = dict(water=b)\ndrain(x)\nshow(b)") == "drain:x 2>3"
  expect reported_in_body("try: drain(a)\nexcept E: show(a)") == "drain:a 1>2"
}

test "only a deep enough copy protects the original" {
  expect reported_in_body("reset(dict(a))\nshow(a)") == ""
  expect reported_in_body("drain(dict(a))\nshow(a)") == "drain:dict(a) 1>2"
  expect reported_in_body("x = drain(\{k: list(v) for k, v in a.items()})\nshow([a, x])") == ""
  expect reported_in_body("x = drain(copy.deepcopy(a))\nshow([a, x])") == ""
}

test "a loop's next round uses what the last one altered" {
  expect reported_in_body("for _ in b:\n  drain(a)") == "drain:a 2>2"
  expect reported_in_body("x = copy.deepcopy(a)\nfor _ in b: drain(x)") == "drain:x 2>2"
  expect reported_in_body("for _ in b:\n  x = copy.deepcopy(a)\n  drain(x)") == ""
  expect reported_in_body("min(b, key=lambda route: reset(a))") == "reset:a 1>1"
}

test "unknown code may have altered it" {
  expect reported_in_body("mystery(a)\nshow(a)") == "mystery:a? 1>2"
  expect reported_in_body("mystery(copy.deepcopy(a))\nshow(a)") == ""
}

test "a global is used again by the next call" {
  source = "STOCK = dict(water=[1])\ndef attempt(): drain(STOCK)\nattempt()\n"
  expect findings_in(source).is_empty()
  expect findings_in(source + "attempt()") is [finding] and finding.input.call.line == 2
}

test "the caller's data settles how deep an operator goes" {
  (water, levels) = each(("9", 1), ("set()", 2))
  [finding] = findings_in("def f(n):\n  s = dict(water={water})\n  spend(s, n)\n  show(s)")
    else panic("one call is reported")
  expect needed_depth(finding.input.changes.keys()) == :levels(levels)
}

test "building an object isn't altering it" {
  source = "class D:\n  def __init__(s): s.fill(); print(s)\n  def fill(s): s.x = []\nprint(D())"
  expect findings_in(source).is_empty()
}

test "a loop's other items aren't uses of the one that was altered" {
  start = each("pass", "a = [dict(water=[1]), dict(water=[2])]", "a = [dict(water=[n]) for n in b]")
  (draining, input) = each(
    ("for x in a: drain(x)", "x"),
    ("for n, x in enumerate(a): drain(dict(x))", "dict(x)"),
    ("for n in range(len(a)): drain(a[n])", "a[n]"),
    ("while a: drain(a.pop())", "a.pop()"),
    ("map(drain, a)", "each item"),
  )
  expect reported_in_body("{start}\n{draining}") == ""
  expect reported_in_body("{start}\n{draining}\nshow(a)") == "drain:{input} 2>3"
}

test "but the whole list, a fixed item and a second pass are" {
  expect reported_in_body("for x in a:\n  show(a)\n  drain(x)") == "drain:x 3>2"
  expect reported_in_body("for x in a: drain(a[0])") == "drain:a[0] 1>1"
  expect reported_in_body("for _ in b:\n  for x in a: drain(x)") == "drain:x 2>2"
}

test "of the arguments that a function collects, only the altered one is named" {
  found = findings_in("def g(**all): all['x'].pop()\ndef f(a, b): g(x=a, y=b); show(a)")
  expect found is [finding] and finding.input.argument == "a"
}

test "to unpack an altered list, or to return a closure that holds it, is to use it" {
  later = each("first, second = a['water']", "b[:] = a['water']", "return lambda: show(a)")
  expect reported_in_body("drain(a)\n{later}") == "drain:a 1>2"
}

test "a scenario that drains the next one's stock is reported" with scenarios {
  source = """
    def attempt(stock):
        stock["water"].pop()

    stock = dict(water=[200, 200])
    for route in ["north", "south"]:
        trial = stock.copy()
        attempt(trial)
    """
  expected = """
    plan.py:1: def attempt
      stock: changed; needs a copy of depth 2
        changes stock["water"] at plan.py:2: stock["water"].pop()

    plan.py:7: attempt alters trial, which is used again
      changes trial["water"] at plan.py:2: stock["water"].pop()
      used again at plan.py:6: trial = stock.copy()
      the shallow copy at plan.py:6 protects only the outer container
      needs a copy of depth 2

    Inputs that are used again: 1 altered, 0 possibly altered.

    """
  with_files([("plan.py", source)], () => {
    expect run_command("plan.py") == CommandResult { exit_code: 1, stdout: expected }
  })
}
