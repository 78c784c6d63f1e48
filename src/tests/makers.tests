// Makers of trials that aren't called by name, and decorators.
import ./scenes { with_runners }

test "a maker may be a class, and only the one that's called counts" {
  trial = "class T:\n  def __init__(s): s.stock = S.copy()\n"
  run = "def f(make):\n  for _ in S: drain(make().stock['north'])\n"
  expect with_runners("{trial}{run}f(T)") == "drain:make().stock['north'] 4>4"

  named = "def f(makers):\n  for _ in S: drain(makers['a']()['north'])\n"
  deep = "lambda: copy.deepcopy(S)"
  expect with_runners("{named}f(dict(a={deep}, b=lambda: dict(S)))") == ""
  expect with_runners("{named}f(dict(b={deep}, a=lambda: dict(S)))") != ""
}

test "a function may be wrapped again and again, or mapped with its wrapper" {
  logged = "def logged(f):\n  def w(x): x.clear(); return f(x)\n  return w\n"
  looped = "m = lambda _: S.copy()\nfor _ in S: m = logged(m)\nfor _ in S: drain(m([])['north'])"
  expect with_runners(logged + looped).contains("drain:m([])['north'] 6>6")
  expect with_runners(logged + "@logged\ndef g(x): return x\nlist(map(g, [[1], [2]]))") == ""
}
