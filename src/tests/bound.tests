// Data that outside code passes on: by `partial`, `args=`, `kwargs=` or a pool's maps.
import server/scenarios
import ../main { expect_report }
import ./scenes { findings_in, holders, with_runners }

// Gives the names of the inputs that are reported as bound, for a function f that has these
// parameters and empties s.
fn bound_in(parameters: Str, scene: Str) -> Text {
  findings_in(
    "from functools import partial\ndef f({parameters}): s.clear()\nA = []; B = []\n{scene}"
  )
    .filter(finding => finding.input.is_bound)
    .map(finding => finding.input.argument)
    .sorted()
    .join(" ")
}

test "the items of args may be in any placing that leaves no required parameter after them" {
  (parameters, names) = each(
    ("a, s", "B"),
    ("s, b", "A"),
    ("s, a, b", ""),
    ("x, s, b", "A"),
    ("x, s, b=0", "A B"),
    ("x, a, s=0, t=0", "A B"),
    ("x, a, b, c=0, s=0", "B"),
    ("s", ""),
    ("s, *rest", "A"),
    ("a, b, *, s", ""),
    ("s, b, *, k", "A"),
  )
  expect bound_in(parameters, "mystery(f, args=(A, B))") == names
}

test "an item of args may be anywhere in *rest, and is reported once" {
  scene = "def g(*rest): rest[3].clear(); rest[4].clear()\nmystery(g, args=(A,))"
  expect bound_in("s", scene) == "A"
}

test "items whose number isn't known may go to any parameter" {
  expect bound_in("x, s, n", "e = [A]; e.append(1); mystery(f, args=e)") == "e[*]"
  expect bound_in("x, s, n", "def g(*e): mystery(f, args=e)") == "e[*]"
  expect bound_in("x, s, n", "def g(e): mystery(f, args=(A, *e))") == "A e[*]"
  expect bound_in("s, a", "e = [A]; mystery(f, args=e)") == ""
}

test "args goes to every function that unknown code is given along with it" {
  scene = each(
    "mystery(show, jac=f, args=(A,))",
    "mystery([show, f], args=(A,))",
    "partial(mystery, f, args=(A,))",
    "class T(Thread): pass\nT(target=f, args=(A,))",
    "class T(Thread):\n  def __init__(t): super().__init__(target=f, args=(A,))",
  )
  expect bound_in("s", scene) == "A"
}

test "the values of kwargs are bound by keyword" {
  (scene, names) = each(
    ("mystery(f, kwargs=dict(s=A, n=B))", "A"),
    ("mystery(f, kwargs=\{'n': A, 's': B}, args=(A,))", "B"),
    ("D = dict(s=A)\nmystery(f, kwargs=\{**D, 'n': B})", "\{**D, 'n': B}[\"s\"]"),
    ("mystery(f, kwargs=\{key: A})", "\{key: A}[*]"),
    ("def g(options): mystery(f, kwargs=options)", "options[*]"),
    ("D = dict(n=B, s=A)\ndef g(): mystery(f, kwargs=D)", "D[*]"),
    ("def g(options): mystery(f, args=(A,), kwargs=options)", "A options[*]"),
    ("import threading\nclass T(threading.Thread): pass\nT(target=f, kwargs=dict(s=A))", "A"),
  )
  expect bound_in("x, s, n", scene) == names
}

test "an args that's a dict or an object of my own class is the one item" {
  (scene, names) = each(
    ("mystery(f, args=dict(s=A))", "dict(s=A)"),
    ("D = dict(s=A)\ndef g(): mystery(f, args=(D))", "D"),
    ("class K(dict): pass\nk = K()\nmystery(f, args=(k))", "k"),
    ("class K:\n  def clear(k): k.n = 0\nk = K()\nmystery(f, args=(k))", "k"),
    ("import typing\nclass K(typing.NamedTuple): s: list\nmystery(f, args=K(A))", "K(A)[*]"),
  )
  expect bound_in("x, s", scene) == names
}

test "other ways of passing data bind nothing" {
  scene = each(
    "mystery(f, A)",
    "mystery(f, kwargs=dict(t=A))",
    "mystery(f, options=dict(s=A))",
    "mystery(f, [], (A,))",
    "pool.submit(f, A)",
    "mystery(args=(f, A))",
    "def g(run, args): pass\ng(f, args=(A,))",
    "partial(f, args=(A,))",
  )
  expect bound_in("s=0, args=0", scene) == ""
}

test "data may be bound to a method, a class, a callable object or a lambda" {
  class = """
    class K:
      def __init__(k, s=0): k.other = f; s.clear()
      def __call__(k, s): s.clear()
      def go(k, s): s.clear()
      def look(k, s): print(s)
      @classmethod
      def make(c, s): s.clear()
      @staticmethod
      def plain(s): s.clear()
    k = K()
    """
  function = each("k.go", "k", "K", "K.make", "k.make", "K.plain", "k.plain", "lambda s: s.clear()")
  scene = each("partial({function}, A)", "mystery({function}, args=(A,))")
  expect bound_in("s", "{class}\n{scene}").words().has("A")
  expect bound_in("s", "{class}\npartial(K.go, B, A)") == "A"
  expect bound_in("s", "{class}\npartial(k.look, A)") == ""
  expect bound_in("s", "{class}\ndef g(road): partial(road.go, A)") == "A"
}

test "a helper's pool may map over items that its caller knows to be shared" {
  start = """
    def f(s): s['north'].clear()
    def g(trials): pool.map(f, trials)
    def h(trials): g(trials)

    """
  helper = each("g", "h")
  expect with_runners(start + "{helper}([dict(S), dict(S)])")
    == "{helper}:[dict(S), dict(S)]? 4>shared"
  expect with_runners(start + "{helper}([copy.deepcopy(S), copy.deepcopy(S)])") == ""
}

test "a partial passes on the items of a pool's map, after what it has bound" {
  start = "from functools import partial\ndef f(a, s, n=0): s['north'].clear()\n"
  copies = "[dict(S), dict(S)]"
  expect with_runners(start + "pool.map(partial(f, 1, n=2), {copies})") == "f:each item? 3>3"
  expect with_runners(start + "pool.map(partial(f, s=None), {copies})") == ""
  expect with_runners(start + "pool.map(partial(f, 1, dict()), {copies})") == ""
}

test "a helper binds data only to the functions that it's given for that" {
  helper = "def g(run, other): other(); partial(run, A)\n"
  expect bound_in("s", helper + "g(f, show)") == "A"
  expect bound_in("s", helper + "g(show, f)") == ""
  expect bound_in("s", helper + "T = [f]\ndef h(): g(T[0], show)") == "A"
  expect bound_in("s", "def g(run): partial(run, A); g(run.next)\ng(f)") == "A"
}

test "a partial may be bound again in a loop" {
  expect bound_in("a, b, s", "g = f\nwhile B: g = partial(g, A)") == "A"
}

test "an object that's being built may be bound for later runs" {
  expect bound_in("s", "class K:\n  def __init__(k): k.run = partial(f, k)") == "k"
}

test "bound data that goes to unknown code is never harmless" {
  expect bound_in("s", "partial(lambda s: mystery(s), A)") == "A"
}

test "a run that also gets to its data by a global is told that no copy protects that" {
  scene =
    each("functools.partial(f, S)", "mystery(f, args=(S,))", "pool.map(f, [dict(S), dict(S)])")
  scenario = "def f(s): s['north'].clear(); S['south'].clear()"
  found = findings_in("{holders}\n{scenario}\n{scene}").filter(each => each.input.callee == "f")
  expect found is [finding] and finding.input.uncopied.keys() == ["S"]
}

test "a report on bound data stands beside the others about the same data" {
  expect with_runners("import functools\nfunctools.partial(drain, S['north'])\nlook()")
    == "functools.partial:S['north']? 2>3 drain:S['north']? 2>2"
}

test "stock that partial binds is used again by the next run" with scenarios {
  source = """
    from functools import partial
    def try_convoy(stock, trucks):
        stock["north"]["water"] -= 200
        return stock["north"]["water"] / trucks
    stock = \{"north": \{"water": 900}}
    run = partial(try_convoy, stock)
    for trucks in (2, 3):
        print(run(trucks))
    """
  expected = """
    plan.py:2: def try_convoy
      stock: changed; needs a copy of depth 2
        changes the entry stock["north"]["water"] at plan.py:3: stock["north"]["water"] -= 200
      trucks: not changed

    plan.py:6: try_convoy may alter stock, which is used again
      changes the entry stock["north"]["water"], if it's called, at plan.py:3: stock["north"]["water"] -= 200
      used again at plan.py:6: run = partial(try_convoy, stock)
      every run gets the same data, so the copy must be made inside try_convoy
      needs a copy of depth 2

    Inputs that are used again: 0 altered, 1 possibly altered.

    """
  expect_report(source, 1, expected)
}

test "a copy that's bound by keyword is shared by all the runs" with scenarios {
  source = """
    import copy
    import functools
    def try_convoy(trucks, stock):
        stock["north"]["water"] -= 200
        return stock["north"]["water"] / trucks
    stock = \{"north": \{"water": 900}}
    trial = copy.deepcopy(stock)
    print(max([2, 3], key=functools.partial(try_convoy, stock=trial)))
    print(stock)
    """
  expected = """
    plan.py:3: def try_convoy
      trucks: not changed
      stock: changed; needs a copy of depth 2
        changes the entry stock["north"]["water"] at plan.py:4: stock["north"]["water"] -= 200

    plan.py:8: try_convoy may alter trial, which is used again
      changes the entry trial["north"]["water"], if it's called, at plan.py:4: stock["north"]["water"] -= 200
      used again at plan.py:8: print(max([2, 3], key=functools.partial(try_convoy, stock=trial)))
      every run gets the same data, so the copy must be made inside try_convoy
      needs a copy of depth 2

    Inputs that are used again: 0 altered, 1 possibly altered.

    """
  expect_report(source, 1, expected)
}

test "stock that's given to an optimizer as args is used again by the next run" with scenarios {
  source = """
    from scipy.optimize import minimize_scalar
    def shortfall(share, stock):
        trial = stock.copy()
        trial["north"]["water"] -= 200
        return abs(trial["north"]["water"] - share * 900)
    stock = \{"north": \{"water": 900}}
    print(minimize_scalar(shortfall, args=(stock,)))
    """
  expected = """
    plan.py:2: def shortfall
      share: not changed
      stock: changed; needs a copy of depth 2
        changes the entry stock["north"]["water"] at plan.py:4: trial["north"]["water"] -= 200

    plan.py:7: shortfall may alter stock, which is used again
      changes the entry stock["north"]["water"], if it's called, at plan.py:4: trial["north"]["water"] -= 200
      used again at plan.py:7: print(minimize_scalar(shortfall, args=(stock,)))
      every run gets the same data, so the copy must be made inside shortfall
      needs a copy of depth 2

    Inputs that are used again: 0 altered, 1 possibly altered.

    """
  expect_report(source, 1, expected)
}

test "the items of args fill the parameters in order" with scenarios {
  source = """
    from scipy.optimize import minimize_scalar
    def draw(stock):
        stock["north"]["water"] -= 200
    def shortfall(share, prices, stock, trucks=2):
        draw(stock)
        return share * prices["fuel"] * trucks
    prices = \{"fuel": 2}
    stock = \{"north": \{"water": 900}}
    print(minimize_scalar(shortfall, args=(prices, stock, 3)))
    """
  expected = """
    plan.py:2: def draw
      stock: changed; needs a copy of depth 2
        changes the entry stock["north"]["water"] at plan.py:3: stock["north"]["water"] -= 200
    plan.py:4: def shortfall
      share: not changed
      prices: not changed
      stock: changed; needs a copy of depth 2
        changes the entry stock["north"]["water"] at plan.py:3: stock["north"]["water"] -= 200
      trucks: not changed

    plan.py:9: shortfall may alter stock, which is used again
      changes the entry stock["north"]["water"], if it's called, at plan.py:3: stock["north"]["water"] -= 200
      used again at plan.py:9: print(minimize_scalar(shortfall, args=(prices, stock, 3)))
      every run gets the same data, so the copy must be made inside shortfall
      needs a copy of depth 2

    Inputs that are used again: 0 altered, 1 possibly altered.

    """
  expect_report(source, 1, expected)
}

test "a pool's map passes the items as the builtin does" with scenarios {
  source = """
    from concurrent.futures import ThreadPoolExecutor
    def try_convoy(stock):
        stock["north"]["water"] -= 200
        return stock["north"]["water"]
    stock = \{"north": \{"water": 900}}
    trials = [stock.copy() for _ in range(3)]
    pool = ThreadPoolExecutor(1)
    print(list(pool.map(try_convoy, trials)))
    """
  expected = """
    plan.py:2: def try_convoy
      stock: changed; needs a copy of depth 2
        changes the entry stock["north"]["water"] at plan.py:3: stock["north"]["water"] -= 200

    plan.py:8: try_convoy may alter each item, which is used again
      changes the entry each item["north"]["water"], if it's called, at plan.py:3: stock["north"]["water"] -= 200
      used again at plan.py:8: print(list(pool.map(try_convoy, trials)))
      the shallow copy at plan.py:6 protects only the outer container
      needs a copy of depth 2

    Inputs that are used again: 0 altered, 1 possibly altered.

    """
  expect_report(source, 1, expected)
}

test "a deep copy in each run is safe, and other parameters aren't put down to bound data"
    with scenarios {
  source = """
    import copy
    from concurrent.futures import ThreadPoolExecutor
    from functools import partial
    from scipy.optimize import minimize
    def shortfall(shares, stock):
        shares.sort()
        trial = copy.deepcopy(stock)
        trial["north"]["water"] -= 200
        return abs(trial["north"]["water"] - shares[0] * 900)
    def extend(prices, route):
        route.append("north")
        return prices["fuel"]
    def try_convoy(stock):
        stock["north"]["water"] -= 200
        return stock["north"]["water"]
    stock = \{"north": \{"water": 900}}
    trials = [copy.deepcopy(stock) for _ in range(3)]
    pool = ThreadPoolExecutor(1)
    print(list(pool.map(try_convoy, trials)))
    print(list(map(partial(extend, \{"fuel": 2}), [[], []])))
    print(minimize(shortfall, [0.5], args=(stock,)))
    """
  expected = """
    plan.py:5: def shortfall
      shares: changed; needs a shallow copy (depth 1)
        changes shares at plan.py:6: shares.sort()
      stock: not changed
    plan.py:10: def extend
      prices: not changed
      route: changed; needs a shallow copy (depth 1)
        changes route at plan.py:11: route.append("north")
    plan.py:13: def try_convoy
      stock: changed; needs a copy of depth 2
        changes the entry stock["north"]["water"] at plan.py:14: stock["north"]["water"] -= 200

    No altered input is used again.

    """
  expect_report(source, 0, expected)
}

test "a pool's starmap spreads each item over my function's parameters" with scenarios {
  source = """
    from multiprocessing.pool import ThreadPool
    def try_convoy(stock, trucks):
        stock["north"]["water"] -= 200
        return trucks
    stock = \{"north": \{"water": 900}}
    jobs = [(stock, trucks) for trucks in (2, 3)]
    pool = ThreadPool(1)
    print(pool.starmap(try_convoy, jobs))
    """
  expected = """
    plan.py:2: def try_convoy
      stock: changed; needs a copy of depth 2
        changes the entry stock["north"]["water"] at plan.py:3: stock["north"]["water"] -= 200
      trucks: not changed

    plan.py:8: try_convoy may alter each item, which is used again
      changes the entry each item[0]["north"]["water"], if it's called, at plan.py:3: stock["north"]["water"] -= 200
      used again at plan.py:8: print(pool.starmap(try_convoy, jobs))
      needs a copy of depth 3

    Inputs that are used again: 0 altered, 1 possibly altered.

    """
  expect_report(source, 1, expected)
}

test "stock is bound by kwargs=, and by an args= that lacks its comma" with scenarios {
  source = """
    from scipy.optimize import least_squares, minimize
    def shortfall(shares, stock):
        stock["north"]["water"] -= 200
        return stock["north"]["water"] - shares[0]
    wet = \{"north": \{"water": 900}}
    dry = \{"north": \{"water": 300}}
    print(least_squares(shortfall, [0.5], kwargs=\{"stock": wet}))
    print(minimize(shortfall, [0.5], args=(dry)))
    """
  expected = """
    plan.py:2: def shortfall
      shares: not changed
      stock: changed; needs a copy of depth 2
        changes the entry stock["north"]["water"] at plan.py:3: stock["north"]["water"] -= 200

    plan.py:7: shortfall may alter wet, which is used again
      changes the entry wet["north"]["water"], if it's called, at plan.py:3: stock["north"]["water"] -= 200
      used again at plan.py:7: print(least_squares(shortfall, [0.5], kwargs=\{"stock": wet}))
      every run gets the same data, so the copy must be made inside shortfall
      needs a copy of depth 2

    plan.py:8: shortfall may alter dry, which is used again
      changes the entry dry["north"]["water"], if it's called, at plan.py:3: stock["north"]["water"] -= 200
      used again at plan.py:8: print(minimize(shortfall, [0.5], args=(dry)))
      every run gets the same data, so the copy must be made inside shortfall
      needs a copy of depth 2

    Inputs that are used again: 0 altered, 2 possibly altered.

    """
  expect_report(source, 1, expected)
}
