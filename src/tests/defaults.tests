// Defaults, which are inputs of the calls that use them.
import server/scenarios
import ../main { expect_report }
import ./scenes { findings_in, reported_in_body }

test "a default of None, a number or a string is never reported" {
  default = each(
    "None",
    "-1",
    "2.5",
    "'x'",
    "24 * 60 * 60",
    "2 * math.pi",
    "float('inf')",
    "N",
    "M",
    "(N, 1)",
  )
  calls = each("g(); g()", "def f(): g(); g()", "def f(): g()\nf(); f()")
  constants = "import math\nN = 2.5 * 2\nM: int = mystery()"
  expect findings_in("{constants}\ndef g(n={default}): mystery(n)\n{calls}").is_empty()
}

test "nor is a default that's a function or a class" {
  default = each("show", "list", "sys.intern", "lambda: 0")
  expect findings_in("import sys\ndef g(x={default}): x()\ndef f(): g(); g()").is_empty()
}

test "a default that goes to unknown code may be altered" {
  expect reported_in_body("def g(x=[]): mystery(x)\ng()\ng()") == "f.g:x? 2>3"
  expect reported_in_body("def g(x=[]): mystery(x)\ng()\ng(b)") == ""
}

test "a default is told apart from the options that may replace it" {
  source = "S = dict(water=[1])\ndef g(stock=S): drain(stock)\ndef f(options): g(**options); "
  expect findings_in(source + "show(S)") is [first] and first.input.is_default
  expect findings_in(source + "show(options)") is [second] and second.input.argument == "options[*]"
}

test "a default's code isn't run again by a call" {
  source = "S = dict(water=[1])\ndef g(x=copy.deepcopy(S), y=[drain(dict(water=[1]))]): pass\n"
  expect findings_in(source + "def f(): drain(S); g()\nf()").is_empty()
  expect findings_in("def g(x=h()): x.pop()\ndef h(y=g()): return y\ndef f(): h()").is_empty()
}

test "a record's default field shares what it was given" {
  record = "import typing\nS = dict(water=[1])\nclass P(typing.NamedTuple):\n  stock: dict = S\n"
  expect findings_in(record + "def f(): drain(P().stock); show(S)") is [_]
}

test "a default may even be written in a loop's target" {
  expect reported_in_body("for a[(lambda x=[]: x.pop())()] in b: pass") == ""
}

test "a default is an input of the call that uses it" with scenarios {
  source = """
    STOCK = \{"north": \{"water": 900}}

    def try_convoy(litres: int, stock=STOCK):
        stock["north"]["water"] -= litres

    try_convoy(200)
    print(STOCK)
    """
  expected = """
    plan.py:3: def try_convoy
      litres: not changed
      stock: changed; needs a copy of depth 2
        changes the entry stock["north"]["water"] at plan.py:4: stock["north"]["water"] -= litres

    plan.py:6: try_convoy alters its default stock, which is used again
      changes the entry stock["north"]["water"] at plan.py:4: stock["north"]["water"] -= litres
      used again at plan.py:7: print(STOCK)
      needs a copy of depth 2

    Inputs that are used again: 1 altered, 0 possibly altered.

    """
  expect_report(source, 1, expected)
}

test "a later call uses the same default again" with scenarios {
  source = """
    def add_stop(stop: str, route=[]):
        route.append(stop)
        return route

    north = add_stop("north")
    south = add_stop("south")
    """
  expected = """
    plan.py:1: def add_stop
      stop: not changed
      route: changed; needs a shallow copy (depth 1)
        changes route at plan.py:2: route.append(stop)

    plan.py:5: add_stop alters its default route, which is used again
      changes route at plan.py:2: route.append(stop)
      used again at plan.py:6: south = add_stop("south")
      needs a shallow copy (depth 1)

    Inputs that are used again: 1 altered, 0 possibly altered.

    """
  expect_report(source, 1, expected)
}
