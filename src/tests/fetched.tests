// Data that a function fetches from a global, a cache or an enclosing function.
import server/scenarios
import ../main { expect_report }
import ./scenes { called_twice, with_holders }

test "a change to fetched data is reported however it's written" {
  change = each("x.clear()", "del x[n]", "x |= dict(a=1)", "random.shuffle(x)", "x[n][0] = 1")
  (fetch, name) = each(("S['north']", "S"), ("load()", "load()"))
  expect called_twice("x = {fetch}; {change}") == "f:{name} 3>3"
  expect called_twice("load()['north'] = 0; print(load())") == "f:load() 3>3"
  expect called_twice("for x in S.values(): x.clear()") == "f:S 3>3"
  expect called_twice("random.choice(list(S.values()))['water'].pop()") == "f:S 3>3"
  expect called_twice("x = SHARED.copy(); x['north']['water'] -= 1") == "f:SHARED 3>3"
  expect called_twice("for x in (S, load()): x.clear()") == "f:S 3>3 f:load() 3>3"
}

test "but not if it starts from the holder's own name" {
  change = each(
    "S['north']['water'].pop()",
    "S.get('north').clear()",
    "S.setdefault(n, []).append(1)",
    "heapq.heappush(S['north']['water'], 1)",
    "global S; S |= dict(a=1)",
    "global S; S = load(); S.clear()",
    "S['all'] = load(); S[n].clear()",
    "SHARED['north'] = 0; print(SHARED)",
    "import plan; plan.S.clear()",
  )
  expect called_twice(change) == ""
  expect with_holders("class K:\n  all = []\n  def add(): K.all.append(1)\nK.add(); K.add()") == ""
}

test "nor if the data is the function's own" {
  expect with_holders("x = S.copy(); x['north'].clear(); load().clear(); print(S, load())") == ""
  expect called_twice("x = []; S[n] = x; x.append(1)") == ""
  expect called_twice("@functools.cache\ndef g(): return [1]\ng().pop()") == ""
  expect called_twice("class K: all = []\nx = K.all; x.append(1)") == ""
}

test "nor for a number, or for a direct call of an outside object's method" {
  expect with_holders("N = 2.5\ndef f(n): x = N; x += n\ndef g(n): f(n); f(n)") == ""
  expect with_holders("L = Ledger()\ndef f(): x = L; x.take(1); send(x)\nf(); f()") == ""
}

test "a closure's stock outlasts the function that made it" {
  maker = "def make():\n  s = [1]\n  def g(): x = s; x.pop()\n  return g\n"
  expect with_holders(maker + "g = make(); g(); g()") == "make.g:s 5>5"
  expect with_holders(maker + "def f(): make()()\nf(); f()") == ""
}

test "what a call alters by way of an argument isn't reported twice" {
  expect with_holders("def f(x): (x or S).clear()\nf(S); print(S)") == "f:S 2>2"
  expect with_holders(
    "class K:\n  all = []\n  def add(s): x = s.all; x.pop()\nk = K(); k.add(); k.add()"
  ) == "K.add:k 4>4"
  expect called_twice("x = load(); drain(x['north'])") == "drain:x['north'] 2>3"
}

test "a global that's set on the way to the call is still watched" {
  source = "T = None\ndef f(): x = T; x.pop()\ndef g():\n  global T\n  T = [1]; f()\ng(); print(T)"
  expect with_holders(source) == "f:T 5>6"
}

test "so is a cache that's too large to follow" {
  rows = "[[0]], ".repeat(200)
  (loader, expected) = each(
    ("@functools.cache\ndef big(): return [{rows}]", "f:big()"),
    ("T = dict()\ndef big():\n  if not T: T[0] = [{rows}]\n  return T[0]", "f:T"),
    ("T = None\ndef big():\n  global T\n  if not T: T = [{rows}]\n  return T", "f:T"),
  )
  later = each("f()", "print(big())")
  line = loader.lines().size + 2
  expect with_holders("{loader}\ndef f(): big()[0][0]{each(".pop()", "[0] = 1")}\nf(); {later}")
    == "{expected} {line}>{line}"
  expect with_holders("{loader}\ndef f(): print(big()[0].copy())\nf(); {later}") == ""
}

test "a later call counts only if it uses the part that was altered" {
  (fetch, name) = each(("S", "S"), ("load()", "load()"))
  start = "def f(): x = {fetch}; x['north']['water'].pop()\ndef g(): x = {fetch}; "
  use = each("print(x['PART'])", "len(x['PART']['water'])", "x['PART']['water'][0] = 0")
  expect with_holders(start + "{use.replace("PART", "north")}\nf(); g()").starts_with("f:{name}")
  expect with_holders(start + "{use.replace("PART", "south")}\nf(); g()") == ""
  expect with_holders(start + "return x\nf(); print(g())") == "f:{name} 3>3"
  expect with_holders(start + "return x\nf(); print(g()['south'])") == ""
}

test "a call in a loop over fetched data isn't taken to alter a new item each time" {
  fetch = each("S", "load()")
  drains = "def f():\n  for x in {fetch}.values(): x['water'].pop()\n"
  expect with_holders(drains + "for x in {fetch}.values(): f()") == "f:{fetch} 3>3"
  expect with_holders("def f(): x = T; x['water'].pop()\nfor T in {fetch}.values(): f()") == ""
}

test "a use is seen through a recursion" {
  start = "def f(): x = S; x['north']['water'].pop()\n"
  ring = "def g(): h(); print(S['north'])\ndef h(): k()\ndef k(): print(S['south']); g()\n"
  expect with_holders(start + ring + "f(); {each("g", "h", "k")}()") == "f:S 5>5"
  expect with_holders(start + "def g(n): n and g(n)\ndef h(): g(S['south'])\nf(); h()") == ""
}

test "a method that Python calls by itself makes its change for the function that fetched" {
  start = """
    class K:
      def __init__(s): s.rows = [1]
      def __isub__(s, n): s.rows.pop(); return s
      def __enter__(s): s.rows.pop()
      def __exit__(s, *error): pass
      @property
      def next(s): return s.rows.pop()
    k = K()
    def f():
      global k
    """
  change = each("X -= 1", "X.next", "with X: pass")
  end = "\nf(); print(k.rows)"
  expect with_holders("{start}\n  x = k\n  {change.replace("X", "x")}{end}") == "f:k 13>13"
  expect with_holders("{start}\n  {change.replace("X", "k")}{end}") == ""
}

test "but building a cached object isn't altering it" {
  class = "@functools.cache\nclass K:\n  def __init__(s): s.rows = []\n"
  expect with_holders(class + "def f(): print(K())\nf(); f()") == ""
}

test "an in-place operator may alter a fetched object of an outside class" {
  start = "L = Ledger()\n@functools.cache\ndef read(): return Ledger()\n"
  (fetch, name) = each(("L", "L"), ("read()", "read()"), ("L.copy()", "L"))
  expect with_holders(start + "def f(): x = {fetch}; x -= 200\nf(); print(L, read())")
    == "f:{name}? 5>5"
  expect with_holders(start + "def f():\n  global L\n  L -= 200\nf(); f()") == ""
}

test "so may a fetched list's method that's called by another name" {
  expect with_holders("R = []\ndef f(): x = R; add = x.append; add(1)\nf(); print(R)") == "f:R? 3>3"
  expect with_holders("R = dict(a=show)\ndef f(n): run = R[n]; run()\nf(1); print(R)") == ""
}

test "a method may alter what it fetches, though its object's class isn't known" {
  (fetch, name) = each(("S", "S"), ("load()", "load()"))
  class = "class K:\n  def go(s): x = {fetch}; x['north'].clear()"
  (scene, lines) = each(
    ("def g(all):\n  for k in all: k.go()", "4>4"),
    ("def g(k): k.go()\ng(K()); g(K())", "3>4"),
    ("def g(k): k.go()\ng(K()); print({fetch})", "3>4"),
  )
  expect with_holders("{class}\n{scene}") == "K.go:{name}? {lines}"
}

test "a scenario that fetches a cached loader's stock alters it" with scenarios {
  source = """
    from functools import cache

    @cache
    def load_stock():
        return \{"north": \{"water": 900}}

    def try_convoy(litres: int):
        stock = load_stock()
        stock["north"]["water"] -= litres
        return stock["north"]["water"]

    for litres in (200, 300):
        print(try_convoy(litres))
    """
  expected = """
    plan.py:7: def try_convoy
      litres: not changed

    plan.py:13: try_convoy alters load_stock(), which is used again
      changes the entry load_stock()["north"]["water"] at plan.py:9: stock["north"]["water"] -= litres
      used again at plan.py:13: print(try_convoy(litres))
      needs a copy of depth 2

    Inputs that are used again: 1 altered, 0 possibly altered.

    """
  expect_report(source, 1, expected)
}

test "a shallow copy of a global doesn't protect it" with scenarios {
  source = """
    STOCK = \{"north": \{"water": 900}}

    def try_convoy(litres: int):
        trial = STOCK.copy()
        trial["north"]["water"] -= litres
        return trial["north"]["water"]

    print(try_convoy(200))
    print(try_convoy(300))
    """
  expected = """
    plan.py:3: def try_convoy
      litres: not changed

    plan.py:8: try_convoy alters STOCK, which is used again
      changes the entry STOCK["north"]["water"] at plan.py:5: trial["north"]["water"] -= litres
      used again at plan.py:9: print(try_convoy(300))
      needs a copy of depth 2

    Inputs that are used again: 1 altered, 0 possibly altered.

    """
  expect_report(source, 1, expected)
}

test "fetched data is reported at the call that changes it, and not at those that lead there"
    with scenarios {
  source = """
    ROUTE = ["north", "south"]

    def usual_route():
        return ROUTE

    def try_detour(stop: str):
        route = usual_route()
        route.append(stop)

    def compare():
        try_detour("east")

    compare()
    print(ROUTE)
    """
  expected = """
    plan.py:6: def try_detour
      stop: not changed

    plan.py:11: try_detour alters ROUTE, which is used again
      changes ROUTE at plan.py:8: route.append(stop)
      used again at plan.py:14: print(ROUTE)
      needs a shallow copy (depth 1)

    Inputs that are used again: 1 altered, 0 possibly altered.

    """
  expect_report(source, 1, expected)
}

test "an enclosing function's stock is an input too" with scenarios {
  source = """
    def compare(stock):
        def attempt(litres: int):
            trial = dict(stock)
            trial["north"]["water"] -= litres
            return trial["north"]["water"]
        first = attempt(200)
        second = attempt(300)
        return first, second

    print(compare(\{"north": \{"water": 900}}))
    """
  expected = """
    plan.py:1: def compare
      stock: changed; needs a copy of depth 2
        changes the entry stock["north"]["water"] at plan.py:4: trial["north"]["water"] -= litres
    plan.py:2: def compare.attempt
      litres: not changed

    plan.py:6: compare.attempt alters stock, which is used again
      changes the entry stock["north"]["water"] at plan.py:4: trial["north"]["water"] -= litres
      used again at plan.py:7: second = attempt(300)
      needs a copy of depth 2

    Inputs that are used again: 1 altered, 0 possibly altered.

    """
  expect_report(source, 1, expected)
}

test "a deep enough copy protects fetched data" with scenarios {
  source = """
    import copy

    STOCK = \{"north": \{"water": 900}, "south": \{"water": 400}}

    def try_convoy(litres: int):
        trial = copy.deepcopy(STOCK)
        trial["north"]["water"] -= litres

    def try_closing(depot: str):
        trial = dict(STOCK)
        del trial[depot]

    for n in range(2):
        try_convoy(200)
        try_closing("south")
    print(STOCK)
    """
  expected = """
    plan.py:5: def try_convoy
      litres: not changed
    plan.py:9: def try_closing
      depot: not changed

    No altered input is used again.

    """
  expect_report(source, 0, expected)
}

test "a change that's written from the shared variable's own name isn't reported" with scenarios {
  source = """
    LOG = []
    DISTANCES = \{}

    def distance(depot: str):
        LOG.append(depot)
        if depot not in DISTANCES:
            DISTANCES[depot] = len(depot)
        return DISTANCES[depot]

    print(distance("north"))
    print(distance("north"))
    print(LOG)
    """
  expected = """
    plan.py:4: def distance
      depot: not changed

    No altered input is used again.

    """
  expect_report(source, 0, expected)
}

test "reading another part of fetched data isn't a use" with scenarios {
  source = """
    STOCK = \{"north": \{"water": 900}, "south": \{"water": 400}}

    def try_convoy(litres: int):
        trial = STOCK.copy()
        trial["north"]["water"] -= litres
        return trial["north"]["water"]

    print(try_convoy(200))
    print(STOCK["south"])
    """
  expected = """
    plan.py:3: def try_convoy
      litres: not changed

    No altered input is used again.

    """
  expect_report(source, 0, expected)
}

test "what's reported at an inner call isn't repeated" with scenarios {
  source = """
    STOCK = \{"north": \{"water": 900}}

    def take(stock):
        stock["north"]["water"] -= 200

    def try_convoy():
        take(STOCK)

    try_convoy()
    print(STOCK)
    """
  expected = """
    plan.py:3: def take
      stock: changed; needs a copy of depth 2
        changes the entry stock["north"]["water"] at plan.py:4: stock["north"]["water"] -= 200

    plan.py:7: take alters STOCK, which is used again
      changes the entry STOCK["north"]["water"] at plan.py:4: stock["north"]["water"] -= 200
      used again at plan.py:10: print(STOCK)
      needs a copy of depth 2

    Inputs that are used again: 1 altered, 0 possibly altered.

    """
  expect_report(source, 1, expected)
}
