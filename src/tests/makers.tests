// Makers of trials that aren't called by name, and decorators.
import server/scenarios { run_command }
import ../main { expect_report, with_files }
import ./scenes { with_runners }

test "a maker may be a class, and only the one that's called counts" {
  trial = "class T:\n  def __init__(s): s.stock = S.copy()\n"
  run = "def f(make):\n  for _ in S: drain(make().stock['north'])\n"
  expect with_runners("{trial}{run}f(T)") == "drain:make().stock['north'] 4>4"

  named = "def f(makers):\n  for _ in S: drain(makers['a']()['north'])\n"
  deep = "lambda: copy.deepcopy(S)"
  expect with_runners("{named}f(dict(a={deep}, b=lambda: dict(S)))") == ""
  expect with_runners("{named}f(dict(b={deep}, a=lambda: dict(S)))") != ""
}

test "a function may be wrapped again and again, or mapped with its wrapper" {
  logged = "def logged(f):\n  def w(x): x.clear(); return f(x)\n  return w\n"
  looped = "m = lambda _: S.copy()\nfor _ in S: m = logged(m)\nfor _ in S: drain(m([])['north'])"
  expect with_runners(logged + looped).contains("drain:m([])['north'] 6>6")
  expect with_runners(logged + "@logged\ndef g(x): return x\nlist(map(g, [[1], [2]]))") == ""
}

test "trials that come from a maker are reported as if it were called by name" with scenarios {
  source = """
    def drain(stock):
        stock["north"]["water"] -= 100
        return stock["north"]["water"]

    def compare(make):
        for convoy in ("road", "air"):
            trial = make()
            print(drain(trial))

    def make_trial():
        return stock.copy()

    stock = \{"north": \{"water": 500}, "south": \{"water": 300}}
    compare(make_trial)
    """
  expected = """
    plan.py:1: def drain
      stock: changed; needs a copy of depth 2
        changes the entry stock["north"]["water"] at plan.py:2: stock["north"]["water"] -= 100
    plan.py:5: def compare
      make: may be changed; needs a deep copy
        passes make to unknown code at plan.py:7: trial = make()

    plan.py:8: drain alters trial, which is used again
      changes the entry trial["north"]["water"] at plan.py:2: stock["north"]["water"] -= 100
      used again at plan.py:7: trial = make()
      the shallow copy at plan.py:11 protects only the outer container
      needs a copy of depth 2

    Inputs that are used again: 1 altered, 0 possibly altered.

    """
  expect_report(source, 1, expected)
}

test "the stock that a decorator of the user's keeps is the same each time" with scenarios {
  source = """
    def drain(stock):
        stock["north"]["water"] -= 100
        return stock["north"]["water"]

    def memoize(function):
        cache = \{}
        def wrapper(*args):
            if args not in cache:
                cache[args] = function(*args)
            return cache[args]
        return wrapper

    @memoize
    def load():
        return \{"north": \{"water": 500}}

    for convoy in ("road", "air"):
        trial = load().copy()
        print(drain(trial))
    """
  expected = """
    plan.py:1: def drain
      stock: changed; needs a copy of depth 2
        changes the entry stock["north"]["water"] at plan.py:2: stock["north"]["water"] -= 100
    plan.py:5: def memoize
      function: not changed
    plan.py:7: def memoize.wrapper
      args[*]: may be changed; needs a deep copy
        passes args[*] to unknown code at plan.py:9: cache[args] = function(*args)

    plan.py:19: drain alters trial, which is used again
      changes the entry trial["north"]["water"] at plan.py:2: stock["north"]["water"] -= 100
      used again at plan.py:18: trial = load().copy()
      the shallow copy at plan.py:18 protects only the outer container
      needs a copy of depth 2

    Inputs that are used again: 1 altered, 0 possibly altered.

    """
  expect_report(source, 1, expected)
}

test "a standard cache is seen without its @" with scenarios {
  source = """
    import functools

    def drain(stock):
        stock["north"]["water"] -= 100
        return stock["north"]["water"]

    def read_stock():
        return \{"north": \{"water": 500}}

    load = functools.cache(read_stock)
    for convoy in ("road", "air"):
        trial = load().copy()
        print(drain(trial))
    """
  expected = """
    plan.py:3: def drain
      stock: changed; needs a copy of depth 2
        changes the entry stock["north"]["water"] at plan.py:4: stock["north"]["water"] -= 100

    plan.py:13: drain alters trial, which is used again
      changes the entry trial["north"]["water"] at plan.py:4: stock["north"]["water"] -= 100
      used again at plan.py:12: trial = load().copy()
      the shallow copy at plan.py:12 protects only the outer container
      needs a copy of depth 2

    Inputs that are used again: 1 altered, 0 possibly altered.

    """
  expect_report(source, 1, expected)
}

test "trials that each have their own deep copy aren't reported, however they're made"
    with scenarios {
  source = """
    import copy

    def drain(stock):
        stock["north"]["water"] -= 100
        return stock["north"]["water"]

    def run_all(trials):
        for trial in trials:
            print(drain(trial))

    def compare(make):
        for convoy in ("road", "air"):
            trial = make()
            print(drain(trial))

    def memoize(function):
        cache = \{}
        def wrapper(*args):
            if args not in cache:
                cache[args] = function(*args)
            return cache[args]
        return wrapper

    @memoize
    def load():
        return \{"north": \{"water": 500}}

    class Config:
        STOCK = \{"north": \{"water": 500}}

    def try_convoy(config):
        return drain(copy.deepcopy(config.STOCK))

    stock = \{"north": \{"water": 500}, "south": \{"water": 300}}
    run_all([copy.deepcopy(stock), copy.deepcopy(stock)])
    trials = [copy.deepcopy(stock) for _ in range(2)]
    run_all(copy.deepcopy(trials))
    compare(lambda: copy.deepcopy(stock))
    config = Config()
    for convoy in ("road", "air"):
        print(try_convoy(config), drain(copy.deepcopy(load())))
    print(stock, trials)
    """
  expected = """
    plan.py:3: def drain
      stock: changed; needs a copy of depth 2
        changes the entry stock["north"]["water"] at plan.py:4: stock["north"]["water"] -= 100
    plan.py:7: def run_all
      trials: changed; needs a copy of depth 3
        changes the entry trials[*]["north"]["water"] at plan.py:4: stock["north"]["water"] -= 100
    plan.py:11: def compare
      make: may be changed; needs a deep copy
        passes make to unknown code at plan.py:13: trial = make()
    plan.py:16: def memoize
      function: not changed
    plan.py:18: def memoize.wrapper
      args[*]: may be changed; needs a deep copy
        passes args[*] to unknown code at plan.py:20: cache[args] = function(*args)
    plan.py:31: def try_convoy
      config: not changed

    No altered input is used again.

    """
  expect_report(source, 0, expected)
}

test "a maker is followed from a file that has no functions" with scenarios {
  files = [
    ("p/depots.py", "stock = dict(north=[1])\nmake = stock.copy"),
    ("p/plan.py", "from depots import make\ndef f(x): x['north'].pop()\nf(make()); f(make())"),
  ]
  with_files(files, () => {
    expect run_command("p").stdout.contains("p/plan.py:3: f alters make(), which is used again")
  })
}

test "a container's copy method is a maker, in a global table too" with scenarios {
  source = """
    stock = \{"north": \{"water": 500}}

    def drain(trial):
        trial["north"]["water"] -= 100
        print(trial["north"]["water"])

    MAKERS = \{"quick": stock.copy}

    def main():
        for convoy in ("road", "air"):
            drain(MAKERS["quick"]())

    main()
    """
  expected = """
    plan.py:3: def drain
      trial: changed; needs a copy of depth 2
        changes the entry trial["north"]["water"] at plan.py:4: trial["north"]["water"] -= 100

    plan.py:11: drain alters MAKERS['quick'](), which is used again
      changes the entry MAKERS['quick']()["north"]["water"] at plan.py:4: trial["north"]["water"] -= 100
      used again at plan.py:11: drain(MAKERS["quick"]())
      the shallow copy at plan.py:11 protects only the outer container
      needs a copy of depth 2

    Inputs that are used again: 1 altered, 0 possibly altered.

    """
  expect_report(source, 1, expected)
}
