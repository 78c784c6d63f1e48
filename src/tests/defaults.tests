// Defaults, which are inputs of the calls that use them.
import ./scenes { findings_in, reported_in_body }

test "a default of None, a number or a string is never reported" {
  default = each(
    "None",
    "-1",
    "2.5",
    "'x'",
    "24 * 60 * 60",
    "2 * math.pi",
    "float('inf')",
    "N",
    "M",
    "(N, 1)",
  )
  calls = each("g(); g()", "def f(): g(); g()", "def f(): g()\nf(); f()")
  constants = "import math\nN = 2.5 * 2\nM: int = mystery()"
  expect findings_in("{constants}\ndef g(n={default}): mystery(n)\n{calls}").is_empty()
}

test "nor is a default that's a function or a class" {
  default = each("show", "list", "sys.intern", "lambda: 0")
  expect findings_in("import sys\ndef g(x={default}): x()\ndef f(): g(); g()").is_empty()
}

test "a default that goes to unknown code may be altered" {
  expect reported_in_body("def g(x=[]): mystery(x)\ng()\ng()") == "f.g:x? 2>3"
  expect reported_in_body("def g(x=[]): mystery(x)\ng()\ng(b)") == ""
}

test "a default is told apart from the options that may replace it" {
  source = "S = dict(water=[1])\ndef g(stock=S): drain(stock)\ndef f(options): g(**options); "
  expect findings_in(source + "show(S)") is [first] and first.input.is_default
  expect findings_in(source + "show(options)") is [second] and second.input.argument == "options[*]"
}

test "a default's code isn't run again by a call" {
  source = "S = dict(water=[1])\ndef g(x=copy.deepcopy(S), y=[drain(dict(water=[1]))]): pass\n"
  expect findings_in(source + "def f(): drain(S); g()\nf()").is_empty()
  expect findings_in("def g(x=h()): x.pop()\ndef h(y=g()): return y\ndef f(): h()").is_empty()
}

test "a record's default field shares what it was given" {
  record = "import typing\nS = dict(water=[1])\nclass P(typing.NamedTuple):\n  stock: dict = S\n"
  expect findings_in(record + "def f(): drain(P().stock); show(S)") is [_]
}

test "a default may even be written in a loop's target" {
  expect reported_in_body("for a[(lambda x=[]: x.pop())()] in b: pass") == ""
}
