// The results of cached functions and properties.
import server/scenarios
import ../main { expect_report }
import ./scenes { findings_in }

test "a cache that's written by hand, or a cached class, keeps what was altered" {
  loader = each(
    "S = None\ndef load():\n  global S\n  if not S: S = dict(water=[1])\n  return S",
    "S = dict()\ndef load():\n  if not S: S[0] = dict(water=[1])\n  return S[0]",
    "@functools.cache\nclass D:\n  def __init__(s): s.x = dict(water=[1])\ndef load(): return D().x",
  )
  source = "import functools\n{loader}\ndef g(): drain(load())\ndef attempt(): g()\nattempt()\n"
  expect findings_in(source).is_empty()
  expect findings_in(source + "attempt()") is [finding] and finding.input.callee == "drain"
}

test "a cached list is one object, while a loop goes over its items" {
  start = each("a = load()", "a = nested()[0]", "a = P().all")
  cached = """
    import functools
    @functools.cache
    def load(): return [dict(water=[1]), dict(water=[2])]
    @functools.cache
    def nested(): return [[dict(water=[1]), dict(water=[2])]]
    class P:
      @functools.cached_property
      def all(s): return [dict(water=[1]), dict(water=[2])]
    def f():
      {start}
      for x in a:
        drain(x)
    """
  expect findings_in(cached).is_empty()
  expect findings_in(cached + "\n    show(a)") is [_]
}

test "a cached number can't be altered" {
  result = each("1", "n / 2", "1, 'north'")
  loader = "import functools\n@functools.cache\ndef cost(n): return {result}"
  expect findings_in("{loader}\ndef f(): mystery(cost(1)); show(cost(1))").is_empty()
}

test "a cached property is a part of its own object" {
  source = """
    import copy, functools
    class P:
      @functools.cached_property
      def stock(s): return dict(water=[1])
    def attempt(untyped): drain(untyped.stock)
    p = P()

    """
  expect findings_in(source + "for n in range(3): attempt(p)") is [_]
  expect findings_in(source + "attempt(p); show(p.stock)") is [_]
  expect findings_in(source + "drain(p.stock); show(p)") is [_]
  expect findings_in(source + "for n in range(3): attempt(P()); attempt(copy.deepcopy(p))")
    .is_empty()
}

test "every round drains a cached loader's stock" with scenarios {
  source = """
    import copy, functools, json

    @functools.lru_cache
    def load_stock():
        return json.load(open("stock.json"))

    def try_convoy(stock):
        stock["north"]["water"] -= 200

    for n in range(3):
        try_convoy(load_stock())
    """
  expected = """
    plan.py:7: def try_convoy
      stock: changed; needs a copy of depth 2
        changes the entry stock["north"]["water"] at plan.py:8: stock["north"]["water"] -= 200

    plan.py:11: try_convoy alters load_stock(), which is used again
      changes the entry load_stock()["north"]["water"] at plan.py:8: stock["north"]["water"] -= 200
      used again at plan.py:11: try_convoy(load_stock())
      needs a copy of depth 2

    Inputs that are used again: 1 altered, 0 possibly altered.

    """
  expect_report(source, 1, expected)
}

test "a shallow copy doesn't protect a cached result" with scenarios {
  source = """
    import copy, functools, json

    @functools.cache
    def load_stock():
        return json.load(open("stock.json"))

    def try_convoy(stock):
        stock["north"]["water"] -= 200

    try_convoy(dict(load_stock()))
    print(load_stock())
    """
  expected = """
    plan.py:7: def try_convoy
      stock: changed; needs a copy of depth 2
        changes the entry stock["north"]["water"] at plan.py:8: stock["north"]["water"] -= 200

    plan.py:10: try_convoy alters dict(load_stock()), which is used again
      changes the entry dict(load_stock())["north"]["water"] at plan.py:8: stock["north"]["water"] -= 200
      used again at plan.py:11: print(load_stock())
      the shallow copy at plan.py:10 protects only the outer container
      needs a copy of depth 2

    Inputs that are used again: 1 altered, 0 possibly altered.

    """
  expect_report(source, 1, expected)
}

test "a deep copy protects a cached result" with scenarios {
  source = """
    import copy, functools, json

    @functools.lru_cache(maxsize=None)
    def load_stock():
        return json.load(open("stock.json"))

    def try_convoy(stock):
        stock["north"]["water"] -= 200

    for n in range(3):
        try_convoy(copy.deepcopy(load_stock()))
    print(load_stock())
    """
  expected = """
    plan.py:7: def try_convoy
      stock: changed; needs a copy of depth 2
        changes the entry stock["north"]["water"] at plan.py:8: stock["north"]["water"] -= 200

    No altered input is used again.

    """
  expect_report(source, 0, expected)
}
