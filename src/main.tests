import file_details
import server/scenarios { CommandResult, main_host, run_command }

fn with_files(files: [(Str, Str)], scene: fn()) {
  scenarios.run(main, autostart: false, files: files.map(x => (x.0, x.1.bytes)), scene)
}

fn expect_report(source: Str, exit_code: u8, stdout: Str, stderr: Str = "") {
  with_files([("plan.py", source)], () => {
    expect run_command("plan.py") == CommandResult { exit_code, stdout, stderr }
  })
}

test "each argument is summarized" with scenarios {
  source = """
    def dispatch(stock, convoy, days, *routes, **options):
        days = days + 1
        options.pop("dry_run")
        stock["water"] -= convoy.load
        for route in routes:
            route.stops.pop()
        radio(convoy.crew)
    """
  expected = """
    plan.py:1: def dispatch
      stock: changed; needs a shallow copy (depth 1), or a copy of depth 2, depending on the types
        changes the entry stock["water"] at plan.py:4: stock["water"] -= convoy.load
        changes stock["water"], if that's a list, set or dict, at plan.py:4: stock["water"] -= convoy.load
      convoy: may be changed; needs a deep copy
        passes convoy.crew to unknown code at plan.py:7: radio(convoy.crew)
      days: not changed
      routes[*]: changed; needs a copy of depth 2
        changes routes[*].stops at plan.py:6: route.stops.pop()
      options[*]: not changed

    No altered input is used again.

    """
  with_files([("plan.py", source)], () => {
    expect run_command("plan.py") == CommandResult { stdout: expected }
  })
}

test "a folder's files are read together, and each only once" with scenarios {
  files = [
    ("p/plan.py", "import depots.stock as s\ndef run(x): s.drain(x)"),
    ("p/depots/stock.py", "def drain(y): y.pop()"),
    ("p/.venv/other.py", "not Python!"),
  ]
  with_files(files, () => {
    result = run_command("p p/plan.py")
    expect result.exit_code == 0 and result.stdout.count("def run") == 1
    expect result.stdout.contains("changes x at p/depots/stock.py:1: def drain(y): y.pop()")
  })
}

test "a file that can't be read is reported, and counts as unknown code" with scenarios {
  with_files(
    [
      ("a.py", "from b import g\ndef f(x): g(x)"),
      ("b.py", "\ndef g(x) pass"),
      ("empty/notes.txt", ""),
    ],
    () => {
      result = run_command("a.py b.py")
      expect result.exit_code == 2 and result.stderr == "who-changed: b.py:2: expected ':'\n"
      expect result.stdout.contains("passes x to unknown code")
      expect run_command("c.py")
        == CommandResult { exit_code: 2, stderr: "who-changed: c.py: no such file or folder\n" }
      expect run_command("empty")
        == CommandResult { exit_code: 2, stderr: "who-changed: empty: no Python files\n" }
      expect run_command("").exit_code == 2
    },
  )
}

test "the exit code and the closing line follow the findings and the unread files" with scenarios {
  (paths, is_all_read) =
    each(("a.py a.py", true), ("a.py broken.py", false), ("missing.py a.py", false), (".", false))
  extent = if is_all_read { "" } else { " in the files that were read" }
  (calls, code, closing) = each(
    ("", u8(0), "No altered input is used again{extent}."),
    ("f(x)", 1, "Inputs that are used again: 1 altered, 0 possibly altered."),
    ("f(x); g(x); g(x)", 1, "Inputs that are used again: 1 altered, 2 possibly altered."),
  )
  source = "def f(x): x.pop()\nx = [1]\n{calls}\nprint(x)"
  with_files([("a.py", source), ("broken.py", "def")], () => {
    result = run_command(paths)
    expect result.exit_code == if is_all_read { code } else { 2 }
    expect result.stdout.ends_with("\n\n{closing}\n")
    expect result.stderr.is_empty() == is_all_read
  })
}

test "a scenario that drains the next one's stock is reported" with scenarios {
  source = """
    def attempt(stock):
        stock["water"].pop()

    stock = dict(water=[200, 200])
    for route in ["north", "south"]:
        trial = stock.copy()
        attempt(trial)
    """
  expected = """
    plan.py:1: def attempt
      stock: changed; needs a copy of depth 2
        changes stock["water"] at plan.py:2: stock["water"].pop()

    plan.py:7: attempt alters trial, which is used again
      changes trial["water"] at plan.py:2: stock["water"].pop()
      used again at plan.py:6: trial = stock.copy()
      the shallow copy at plan.py:6 protects only the outer container
      needs a copy of depth 2

    Inputs that are used again: 1 altered, 0 possibly altered.

    """
  with_files([("plan.py", source)], () => {
    expect run_command("plan.py") == CommandResult { exit_code: 1, stdout: expected }
  })
}

test "every round drains a cached loader's stock" with scenarios {
  source = """
    import copy, functools, json

    @functools.lru_cache
    def load_stock():
        return json.load(open("stock.json"))

    def try_convoy(stock):
        stock["north"]["water"] -= 200

    for n in range(3):
        try_convoy(load_stock())
    """
  expected = """
    plan.py:7: def try_convoy
      stock: changed; needs a copy of depth 2
        changes the entry stock["north"]["water"] at plan.py:8: stock["north"]["water"] -= 200

    plan.py:11: try_convoy alters load_stock(), which is used again
      changes the entry load_stock()["north"]["water"] at plan.py:8: stock["north"]["water"] -= 200
      used again at plan.py:11: try_convoy(load_stock())
      needs a copy of depth 2

    Inputs that are used again: 1 altered, 0 possibly altered.

    """
  expect_report(source, 1, expected)
}

test "a shallow copy doesn't protect a cached result" with scenarios {
  source = """
    import copy, functools, json

    @functools.cache
    def load_stock():
        return json.load(open("stock.json"))

    def try_convoy(stock):
        stock["north"]["water"] -= 200

    try_convoy(dict(load_stock()))
    print(load_stock())
    """
  expected = """
    plan.py:7: def try_convoy
      stock: changed; needs a copy of depth 2
        changes the entry stock["north"]["water"] at plan.py:8: stock["north"]["water"] -= 200

    plan.py:10: try_convoy alters dict(load_stock()), which is used again
      changes the entry dict(load_stock())["north"]["water"] at plan.py:8: stock["north"]["water"] -= 200
      used again at plan.py:11: print(load_stock())
      the shallow copy at plan.py:10 protects only the outer container
      needs a copy of depth 2

    Inputs that are used again: 1 altered, 0 possibly altered.

    """
  expect_report(source, 1, expected)
}

test "a deep copy protects a cached result" with scenarios {
  source = """
    import copy, functools, json

    @functools.lru_cache(maxsize=None)
    def load_stock():
        return json.load(open("stock.json"))

    def try_convoy(stock):
        stock["north"]["water"] -= 200

    for n in range(3):
        try_convoy(copy.deepcopy(load_stock()))
    print(load_stock())
    """
  expected = """
    plan.py:7: def try_convoy
      stock: changed; needs a copy of depth 2
        changes the entry stock["north"]["water"] at plan.py:8: stock["north"]["water"] -= 200

    No altered input is used again.

    """
  expect_report(source, 0, expected)
}

test "a default is an input of the call that uses it" with scenarios {
  source = """
    STOCK = \{"north": \{"water": 900}}

    def try_convoy(litres: int, stock=STOCK):
        stock["north"]["water"] -= litres

    try_convoy(200)
    print(STOCK)
    """
  expected = """
    plan.py:3: def try_convoy
      litres: not changed
      stock: changed; needs a copy of depth 2
        changes the entry stock["north"]["water"] at plan.py:4: stock["north"]["water"] -= litres

    plan.py:6: try_convoy alters its default stock, which is used again
      changes the entry stock["north"]["water"] at plan.py:4: stock["north"]["water"] -= litres
      used again at plan.py:7: print(STOCK)
      needs a copy of depth 2

    Inputs that are used again: 1 altered, 0 possibly altered.

    """
  expect_report(source, 1, expected)
}

test "a later call uses the same default again" with scenarios {
  source = """
    def add_stop(stop: str, route=[]):
        route.append(stop)
        return route

    north = add_stop("north")
    south = add_stop("south")
    """
  expected = """
    plan.py:1: def add_stop
      stop: not changed
      route: changed; needs a shallow copy (depth 1)
        changes route at plan.py:2: route.append(stop)

    plan.py:5: add_stop alters its default route, which is used again
      changes route at plan.py:2: route.append(stop)
      used again at plan.py:6: south = add_stop("south")
      needs a shallow copy (depth 1)

    Inputs that are used again: 1 altered, 0 possibly altered.

    """
  expect_report(source, 1, expected)
}

test "an annotation with an outside class doesn't hide a call" with scenarios {
  source = """
    from depots import Ledger

    def ration(stock: Ledger):
        stock.take(200)

    def trial(stock: Ledger):
        ration(stock)
        print(stock)
    """
  expected = """
    plan.py:3: def ration
      stock: may be changed; needs a deep copy
        passes stock to unknown code at plan.py:4: stock.take(200)
    plan.py:6: def trial
      stock: may be changed; needs a deep copy
        passes stock to unknown code at plan.py:4: stock.take(200)

    plan.py:7: ration may alter stock, which is used again
      passes stock to unknown code at plan.py:4: stock.take(200)
      used again at plan.py:8: print(stock)
      needs a deep copy

    Inputs that are used again: 0 altered, 1 possibly altered.

    """
  expect_report(source, 1, expected)
}

test "an in-place operator passes an outside object to unknown code" with scenarios {
  source = """
    from depots import Ledger

    def ration(stock: Ledger):
        stock -= 200

    def preview(stock: Ledger):
        stock = stock - 200
        return stock
    """
  expected = """
    plan.py:3: def ration
      stock: may be changed; needs a deep copy
        passes stock to unknown code at plan.py:4: stock -= 200
    plan.py:6: def preview
      stock: not changed

    No altered input is used again.

    """
  expect_report(source, 0, expected)
}

test "an in-place operator can't change a date or a path" with scenarios {
  source = """
    from datetime import date, timedelta
    from pathlib import Path

    def postpone(day: date, folder: Path, stops=None):
        day += timedelta(days=1)
        folder /= "late"
        if stops is None:
            stops = []
        stops.append("north")

    postpone(date(2027, 1, 8), Path("plans"))
    postpone(date(2027, 1, 9), Path("plans"))
    """
  expected = """
    plan.py:4: def postpone
      day: not changed
      folder: not changed
      stops: changed; needs a shallow copy (depth 1)
        changes stops at plan.py:9: stops.append("north")

    No altered input is used again.

    """
  expect_report(source, 0, expected)
}

test "a scenario that fetches a cached loader's stock alters it" with scenarios {
  source = """
    from functools import cache

    @cache
    def load_stock():
        return \{"north": \{"water": 900}}

    def try_convoy(litres: int):
        stock = load_stock()
        stock["north"]["water"] -= litres
        return stock["north"]["water"]

    for litres in (200, 300):
        print(try_convoy(litres))
    """
  expected = """
    plan.py:7: def try_convoy
      litres: not changed

    plan.py:13: try_convoy alters load_stock(), which is used again
      changes the entry load_stock()["north"]["water"] at plan.py:9: stock["north"]["water"] -= litres
      used again at plan.py:13: print(try_convoy(litres))
      needs a copy of depth 2

    Inputs that are used again: 1 altered, 0 possibly altered.

    """
  expect_report(source, 1, expected)
}

test "a shallow copy of a global doesn't protect it" with scenarios {
  source = """
    STOCK = \{"north": \{"water": 900}}

    def try_convoy(litres: int):
        trial = STOCK.copy()
        trial["north"]["water"] -= litres
        return trial["north"]["water"]

    print(try_convoy(200))
    print(try_convoy(300))
    """
  expected = """
    plan.py:3: def try_convoy
      litres: not changed

    plan.py:8: try_convoy alters STOCK, which is used again
      changes the entry STOCK["north"]["water"] at plan.py:5: trial["north"]["water"] -= litres
      used again at plan.py:9: print(try_convoy(300))
      needs a copy of depth 2

    Inputs that are used again: 1 altered, 0 possibly altered.

    """
  expect_report(source, 1, expected)
}

test "fetched data is reported at the call that changes it, and not at those that lead there"
    with scenarios {
  source = """
    ROUTE = ["north", "south"]

    def usual_route():
        return ROUTE

    def try_detour(stop: str):
        route = usual_route()
        route.append(stop)

    def compare():
        try_detour("east")

    compare()
    print(ROUTE)
    """
  expected = """
    plan.py:6: def try_detour
      stop: not changed

    plan.py:11: try_detour alters ROUTE, which is used again
      changes ROUTE at plan.py:8: route.append(stop)
      used again at plan.py:14: print(ROUTE)
      needs a shallow copy (depth 1)

    Inputs that are used again: 1 altered, 0 possibly altered.

    """
  expect_report(source, 1, expected)
}

test "an enclosing function's stock is an input too" with scenarios {
  source = """
    def compare(stock):
        def attempt(litres: int):
            trial = dict(stock)
            trial["north"]["water"] -= litres
            return trial["north"]["water"]
        first = attempt(200)
        second = attempt(300)
        return first, second

    print(compare(\{"north": \{"water": 900}}))
    """
  expected = """
    plan.py:1: def compare
      stock: changed; needs a copy of depth 2
        changes the entry stock["north"]["water"] at plan.py:4: trial["north"]["water"] -= litres
    plan.py:2: def compare.attempt
      litres: not changed

    plan.py:6: compare.attempt alters stock, which is used again
      changes the entry stock["north"]["water"] at plan.py:4: trial["north"]["water"] -= litres
      used again at plan.py:7: second = attempt(300)
      needs a copy of depth 2

    Inputs that are used again: 1 altered, 0 possibly altered.

    """
  expect_report(source, 1, expected)
}

test "a deep enough copy protects fetched data" with scenarios {
  source = """
    import copy

    STOCK = \{"north": \{"water": 900}, "south": \{"water": 400}}

    def try_convoy(litres: int):
        trial = copy.deepcopy(STOCK)
        trial["north"]["water"] -= litres

    def try_closing(depot: str):
        trial = dict(STOCK)
        del trial[depot]

    for n in range(2):
        try_convoy(200)
        try_closing("south")
    print(STOCK)
    """
  expected = """
    plan.py:5: def try_convoy
      litres: not changed
    plan.py:9: def try_closing
      depot: not changed

    No altered input is used again.

    """
  expect_report(source, 0, expected)
}

test "a change that's written from the shared variable's own name isn't reported" with scenarios {
  source = """
    LOG = []
    DISTANCES = \{}

    def distance(depot: str):
        LOG.append(depot)
        if depot not in DISTANCES:
            DISTANCES[depot] = len(depot)
        return DISTANCES[depot]

    print(distance("north"))
    print(distance("north"))
    print(LOG)
    """
  expected = """
    plan.py:4: def distance
      depot: not changed

    No altered input is used again.

    """
  expect_report(source, 0, expected)
}

test "reading another part of fetched data isn't a use" with scenarios {
  source = """
    STOCK = \{"north": \{"water": 900}, "south": \{"water": 400}}

    def try_convoy(litres: int):
        trial = STOCK.copy()
        trial["north"]["water"] -= litres
        return trial["north"]["water"]

    print(try_convoy(200))
    print(STOCK["south"])
    """
  expected = """
    plan.py:3: def try_convoy
      litres: not changed

    No altered input is used again.

    """
  expect_report(source, 0, expected)
}

test "what's reported at an inner call isn't repeated" with scenarios {
  source = """
    STOCK = \{"north": \{"water": 900}}

    def take(stock):
        stock["north"]["water"] -= 200

    def try_convoy():
        take(STOCK)

    try_convoy()
    print(STOCK)
    """
  expected = """
    plan.py:3: def take
      stock: changed; needs a copy of depth 2
        changes the entry stock["north"]["water"] at plan.py:4: stock["north"]["water"] -= 200

    plan.py:7: take alters STOCK, which is used again
      changes the entry STOCK["north"]["water"] at plan.py:4: stock["north"]["water"] -= 200
      used again at plan.py:10: print(STOCK)
      needs a copy of depth 2

    Inputs that are used again: 1 altered, 0 possibly altered.

    """
  expect_report(source, 1, expected)
}

test "no copy of a plan protects the stock that its function has captured" with scenarios {
  source = """
    import copy

    def run(plan):
        plan["step"]()

    def compare(stock):
        plan = \{"step": lambda: stock.pop()}
        run(copy.deepcopy(plan))
        print(stock)
    """
  expected = """
    plan.py:3: def run
      plan: may be changed; needs a deep copy
        passes plan["step"] to unknown code at plan.py:4: plan["step"]()
    plan.py:6: def compare
      stock: may be changed; needs a deep copy
        passes stock to unknown code at plan.py:4: plan["step"]()

    plan.py:8: run may alter copy.deepcopy(plan), which is used again
      passes copy.deepcopy(plan)["step"] to unknown code at plan.py:4: plan["step"]()
      used again at plan.py:9: print(stock)
      copying the input doesn't protect stock, which needs a deep copy of its own
      needs a deep copy

    Inputs that are used again: 0 altered, 1 possibly altered.

    """
  expect_report(source, 1, expected)
}

test "the all-clear says so if a file wasn't read" with scenarios {
  files = [
    ("plan.py", "def total(stock):\n    return sum(stock.values())\n"),
    ("broken.py", "def drain(stock:\n"),
  ]
  expected = """
    plan.py:1: def total
      stock: not changed

    No altered input is used again in the files that were read.

    """
  with_files(files, () => {
    result = run_command("plan.py broken.py")
    expect result.exit_code == 2 and result.stdout == expected
    expect result.stderr.contains("broken.py")
  })
}

test "a scenario that's run from a list may alter the stock" with scenarios {
  source = """
    import copy
    STOCK = \{"north": \{"water": 900}}
    def by_road():
        trial = STOCK.copy()
        trial["north"]["water"] -= 200
        return trial["north"]["water"]
    def by_air():
        trial = copy.deepcopy(STOCK)
        trial["north"]["water"] -= 50
        return trial["north"]["water"]
    def compare(scenarios):
        return [run() for run in scenarios]
    print(compare([by_road, by_air]))
    """
  expected = """
    plan.py:11: def compare
      scenarios: may be changed; needs a deep copy
        passes scenarios[*] to unknown code at plan.py:12: return [run() for run in scenarios]

    plan.py:13: by_road may alter STOCK, which is used again
      changes the entry STOCK["north"]["water"], if it's called, at plan.py:5: trial["north"]["water"] -= 200
      used again at plan.py:13: print(compare([by_road, by_air]))
      needs a copy of depth 2

    Inputs that are used again: 0 altered, 1 possibly altered.

    """
  expect_report(source, 1, expected)
}

test "so may one that's handed to a pool" with scenarios {
  source = """
    from concurrent.futures import ThreadPoolExecutor
    from functools import cache
    @cache
    def load_stock():
        return \{"north": \{"water": 900}}
    def try_convoy(trucks):
        stock = load_stock()
        stock["north"]["water"] -= 200
        return stock["north"]["water"] / trucks
    pool = ThreadPoolExecutor(1)
    print(list(pool.map(try_convoy, (2, 3))))
    """
  expected = """
    plan.py:6: def try_convoy
      trucks: not changed

    plan.py:11: try_convoy may alter load_stock(), which is used again
      changes the entry load_stock()["north"]["water"], if it's called, at plan.py:8: stock["north"]["water"] -= 200
      used again at plan.py:11: print(list(pool.map(try_convoy, (2, 3))))
      needs a copy of depth 2

    Inputs that are used again: 0 altered, 1 possibly altered.

    """
  expect_report(source, 1, expected)
}

test "a handed function's helper is reported at its own call" with scenarios {
  source = """
    from scipy.optimize import minimize_scalar
    STOCK = \{"north": \{"water": 900}}
    def draw(litres):
        trial = dict(STOCK)
        trial["north"]["water"] -= 200
        return abs(trial["north"]["water"] - litres)
    def shortfall(share):
        return draw(share * 900)
    minimize_scalar(shortfall)
    """
  expected = """
    plan.py:3: def draw
      litres: not changed
    plan.py:7: def shortfall
      share: not changed

    plan.py:8: draw may alter STOCK, which is used again
      changes the entry STOCK["north"]["water"], if it's called, at plan.py:5: trial["north"]["water"] -= 200
      used again at plan.py:9: minimize_scalar(shortfall)
      needs a copy of depth 2

    Inputs that are used again: 0 altered, 1 possibly altered.

    """
  expect_report(source, 1, expected)
}

test "a function that's only counted, or makes a deep enough copy, isn't reported" with scenarios {
  source = """
    STOCK = \{"north": \{"water": 900}}
    LOG = []
    def by_road():
        trial = \{name: dict(each) for name, each in STOCK.items()}
        trial["north"]["water"] -= 200
        LOG.append("road")
        return trial["north"]["water"]
    def by_air():
        trial = STOCK.copy()
        trial["north"]["water"] -= 50
        return trial["north"]["water"]
    def compare(scenarios):
        return [run() for run in scenarios]
    def count(scenarios):
        return len(scenarios)
    print(compare([by_road]), count([by_road, by_air]))
    print(STOCK, LOG)
    """
  expected = """
    plan.py:12: def compare
      scenarios: may be changed; needs a deep copy
        passes scenarios[*] to unknown code at plan.py:13: return [run() for run in scenarios]
    plan.py:14: def count
      scenarios: not changed

    No altered input is used again.

    """
  expect_report(source, 0, expected)
}

test "a helper behind a method of an unknown class is reported at its own call" with scenarios {
  source = """
    STOCK = \{"north": \{"water": 900}}
    def draw():
        trial = STOCK.copy()
        trial["north"]["water"] -= 200
        return trial["north"]["water"]
    class Scenario:
        def run(self):
            return draw()
    def compare(scenarios):
        return [each.run() for each in scenarios]
    print(compare([Scenario(), Scenario()]))
    """
  expected = """
    plan.py:7: def Scenario.run
      self: not changed
    plan.py:9: def compare
      scenarios: may be changed; needs a deep copy
        passes scenarios[*] to unknown code at plan.py:10: return [each.run() for each in scenarios]

    plan.py:8: draw may alter STOCK, which is used again
      changes the entry STOCK["north"]["water"], if this class's method is the one called, at plan.py:4: trial["north"]["water"] -= 200
      used again at plan.py:10: return [each.run() for each in scenarios]
      needs no copy, or a copy of depth 2, depending on the types

    Inputs that are used again: 0 altered, 1 possibly altered.

    """
  expect_report(source, 1, expected)
}

test "a scenario that's taken from a global table is reported where it's called" with scenarios {
  source = """
    STOCK = \{"north": \{"water": 900}}
    def by_road():
        trial = STOCK.copy()
        trial["north"]["water"] -= 200
        return trial["north"]["water"]
    def by_air():
        return STOCK["north"]["water"] - 50
    SCENARIOS = \{"road": by_road, "air": by_air}
    def main():
        for name, run in SCENARIOS.items():
            print(name, run())
    main()
    """
  expected = """
    plan.py:11: by_road may alter STOCK, which is used again
      changes the entry STOCK["north"]["water"], if it's called, at plan.py:4: trial["north"]["water"] -= 200
      used again at plan.py:11: print(name, run())
      needs a copy of depth 2

    Inputs that are used again: 0 altered, 1 possibly altered.

    """
  expect_report(source, 1, expected)
}

test "stock that partial binds is used again by the next run" with scenarios {
  source = """
    from functools import partial
    def try_convoy(stock, trucks):
        stock["north"]["water"] -= 200
        return stock["north"]["water"] / trucks
    stock = \{"north": \{"water": 900}}
    run = partial(try_convoy, stock)
    for trucks in (2, 3):
        print(run(trucks))
    """
  expected = """
    plan.py:2: def try_convoy
      stock: changed; needs a copy of depth 2
        changes the entry stock["north"]["water"] at plan.py:3: stock["north"]["water"] -= 200
      trucks: not changed

    plan.py:6: try_convoy may alter stock, which is used again
      changes the entry stock["north"]["water"], if it's called, at plan.py:3: stock["north"]["water"] -= 200
      used again at plan.py:6: run = partial(try_convoy, stock)
      every run gets the same data, so the copy must be made inside try_convoy
      needs a copy of depth 2

    Inputs that are used again: 0 altered, 1 possibly altered.

    """
  expect_report(source, 1, expected)
}

test "a copy that's bound by keyword is shared by all the runs" with scenarios {
  source = """
    import copy
    import functools
    def try_convoy(trucks, stock):
        stock["north"]["water"] -= 200
        return stock["north"]["water"] / trucks
    stock = \{"north": \{"water": 900}}
    trial = copy.deepcopy(stock)
    print(max([2, 3], key=functools.partial(try_convoy, stock=trial)))
    print(stock)
    """
  expected = """
    plan.py:3: def try_convoy
      trucks: not changed
      stock: changed; needs a copy of depth 2
        changes the entry stock["north"]["water"] at plan.py:4: stock["north"]["water"] -= 200

    plan.py:8: try_convoy may alter trial, which is used again
      changes the entry trial["north"]["water"], if it's called, at plan.py:4: stock["north"]["water"] -= 200
      used again at plan.py:8: print(max([2, 3], key=functools.partial(try_convoy, stock=trial)))
      every run gets the same data, so the copy must be made inside try_convoy
      needs a copy of depth 2

    Inputs that are used again: 0 altered, 1 possibly altered.

    """
  expect_report(source, 1, expected)
}

test "stock that's given to an optimizer as args is used again by the next run" with scenarios {
  source = """
    from scipy.optimize import minimize_scalar
    def shortfall(share, stock):
        trial = stock.copy()
        trial["north"]["water"] -= 200
        return abs(trial["north"]["water"] - share * 900)
    stock = \{"north": \{"water": 900}}
    print(minimize_scalar(shortfall, args=(stock,)))
    """
  expected = """
    plan.py:2: def shortfall
      share: not changed
      stock: changed; needs a copy of depth 2
        changes the entry stock["north"]["water"] at plan.py:4: trial["north"]["water"] -= 200

    plan.py:7: shortfall may alter stock, which is used again
      changes the entry stock["north"]["water"], if it's called, at plan.py:4: trial["north"]["water"] -= 200
      used again at plan.py:7: print(minimize_scalar(shortfall, args=(stock,)))
      every run gets the same data, so the copy must be made inside shortfall
      needs a copy of depth 2

    Inputs that are used again: 0 altered, 1 possibly altered.

    """
  expect_report(source, 1, expected)
}

test "the items of args fill the parameters in order" with scenarios {
  source = """
    from scipy.optimize import minimize_scalar
    def draw(stock):
        stock["north"]["water"] -= 200
    def shortfall(share, prices, stock, trucks=2):
        draw(stock)
        return share * prices["fuel"] * trucks
    prices = \{"fuel": 2}
    stock = \{"north": \{"water": 900}}
    print(minimize_scalar(shortfall, args=(prices, stock, 3)))
    """
  expected = """
    plan.py:2: def draw
      stock: changed; needs a copy of depth 2
        changes the entry stock["north"]["water"] at plan.py:3: stock["north"]["water"] -= 200
    plan.py:4: def shortfall
      share: not changed
      prices: not changed
      stock: changed; needs a copy of depth 2
        changes the entry stock["north"]["water"] at plan.py:3: stock["north"]["water"] -= 200
      trucks: not changed

    plan.py:9: shortfall may alter stock, which is used again
      changes the entry stock["north"]["water"], if it's called, at plan.py:3: stock["north"]["water"] -= 200
      used again at plan.py:9: print(minimize_scalar(shortfall, args=(prices, stock, 3)))
      every run gets the same data, so the copy must be made inside shortfall
      needs a copy of depth 2

    Inputs that are used again: 0 altered, 1 possibly altered.

    """
  expect_report(source, 1, expected)
}

test "a pool's map passes the items as the builtin does" with scenarios {
  source = """
    from concurrent.futures import ThreadPoolExecutor
    def try_convoy(stock):
        stock["north"]["water"] -= 200
        return stock["north"]["water"]
    stock = \{"north": \{"water": 900}}
    trials = [stock.copy() for _ in range(3)]
    pool = ThreadPoolExecutor(1)
    print(list(pool.map(try_convoy, trials)))
    """
  expected = """
    plan.py:2: def try_convoy
      stock: changed; needs a copy of depth 2
        changes the entry stock["north"]["water"] at plan.py:3: stock["north"]["water"] -= 200

    plan.py:8: try_convoy may alter each item, which is used again
      changes the entry each item["north"]["water"], if it's called, at plan.py:3: stock["north"]["water"] -= 200
      used again at plan.py:8: print(list(pool.map(try_convoy, trials)))
      the shallow copy at plan.py:6 protects only the outer container
      needs a copy of depth 2

    Inputs that are used again: 0 altered, 1 possibly altered.

    """
  expect_report(source, 1, expected)
}

test "a deep copy in each run is safe, and other parameters aren't put down to bound data"
    with scenarios {
  source = """
    import copy
    from concurrent.futures import ThreadPoolExecutor
    from functools import partial
    from scipy.optimize import minimize
    def shortfall(shares, stock):
        shares.sort()
        trial = copy.deepcopy(stock)
        trial["north"]["water"] -= 200
        return abs(trial["north"]["water"] - shares[0] * 900)
    def extend(prices, route):
        route.append("north")
        return prices["fuel"]
    def try_convoy(stock):
        stock["north"]["water"] -= 200
        return stock["north"]["water"]
    stock = \{"north": \{"water": 900}}
    trials = [copy.deepcopy(stock) for _ in range(3)]
    pool = ThreadPoolExecutor(1)
    print(list(pool.map(try_convoy, trials)))
    print(list(map(partial(extend, \{"fuel": 2}), [[], []])))
    print(minimize(shortfall, [0.5], args=(stock,)))
    """
  expected = """
    plan.py:5: def shortfall
      shares: changed; needs a shallow copy (depth 1)
        changes shares at plan.py:6: shares.sort()
      stock: not changed
    plan.py:10: def extend
      prices: not changed
      route: changed; needs a shallow copy (depth 1)
        changes route at plan.py:11: route.append("north")
    plan.py:13: def try_convoy
      stock: changed; needs a copy of depth 2
        changes the entry stock["north"]["water"] at plan.py:14: stock["north"]["water"] -= 200

    No altered input is used again.

    """
  expect_report(source, 0, expected)
}

test "a run that stops early says so, and gives no plain all-clear" with scenarios {
  names = List.filled(400, "[by_road]").join(", ")
  source = "def by_road(): pass\ndef build(): return [{names}]\n" + "compare(build())\n".repeat(7)
  expected = """
    Some handed or looked-up functions are too tangled to follow, so reports may be missing.
      stopped at plan.py:3: compare(build())
      stopped at plan.py:4: compare(build())
      stopped at plan.py:5: compare(build())
      stopped at plan.py:6: compare(build())
      stopped at plan.py:7: compare(build())
      and on 2 more lines

    No altered input is used again in the code that was followed.

    """
  expect_report(source, 3, expected)
}

test "findings and unread files come before an early stop" with scenarios {
  names = List.filled(400, "[by_road]").join(", ")
  gap = "def by_road(): pass\ndef build(): return [{names}]\ncompare(build())"
  (paths, code, closing) = each(
    ("gap.py drains.py", u8(1), "Inputs that are used again: 1 altered, 0 possibly altered."),
    ("gap.py broken.py", 2, "No altered input is used again in the files that were read."),
  )
  drains = "def f(x): x.pop()\nx = [1]\nf(x)\nprint(x)"
  with_files([("gap.py", gap), ("drains.py", drains), ("broken.py", "def")], () => {
    result = run_command(paths)
    expect result.exit_code == code and result.stdout.contains("stopped at gap.py:3")
    expect result.stdout.ends_with("\n\n{closing}\n")
  })
}

test "a script may import the file beside it, even in a package" with scenarios {
  files = [
    ("app/__init__.py", ""),
    ("app/depots.py", "STOCK = [[1]]\ndef attempt(): list(STOCK)[0].pop()"),
    ("app/main.py", "from depots import attempt\nattempt()\nattempt()"),
  ]
  with_files(files, () => {
    expect run_command("app").stdout.starts_with("app/main.py:2: attempt alters STOCK")
  })
}

test "a linked folder that's passed over is named" with scenarios {
  with_files([("app/plan.py", ""), ("depots/stock.py", "")], () => {
    main_host().edit_disk(disk => {
      with Fs, Disk, FileInfo, FileControl = edit disk {
        file_details.make_symlink("../depots", "app/depots") catch _ { panic("the name is free") }
      }
    })

    expect run_command("app") == CommandResult {
      stdout: "No altered input is used again in the files that were read.\n",
      stderr: "who-changed: app/depots: linked folder, not searched\n",
    }

    expect run_command("app depots")
      == CommandResult { stdout: "No altered input is used again.\n" }
  })
}

test "a wrapper's callee may drain the trial and then read the baseline" with scenarios {
  source = """
    def compare(trial, base):
        trial["north"]["water"] -= 200
        return base["north"]["water"]
    def show(trial, base):
        print(compare(trial, base))
    stock = \{"north": \{"water": 900}}
    trial = stock.copy()
    show(trial, stock)
    """
  expected = """
    plan.py:1: def compare
      trial: changed; needs a copy of depth 2
        changes the entry trial["north"]["water"] at plan.py:2: trial["north"]["water"] -= 200
      base: not changed
    plan.py:4: def show
      trial: changed; needs a copy of depth 2
        changes the entry trial["north"]["water"] at plan.py:2: trial["north"]["water"] -= 200
      base: not changed

    plan.py:8: show alters trial, which is used again
      changes the entry trial["north"]["water"] at plan.py:2: trial["north"]["water"] -= 200
      used again at plan.py:3: return base["north"]["water"]
      the shallow copy at plan.py:7 protects only the outer container
      needs a copy of depth 2

    Inputs that are used again: 1 altered, 0 possibly altered.

    """
  expect_report(source, 1, expected)
}

test "trials that the top level made to share their stock do so in a function" with scenarios {
  source = """
    STOCK = \{"north": \{"water": 900}}
    TRIALS = [\{"stock": STOCK, "trucks": n} for n in (2, 3)]
    def try_convoy(trial):
        trial["stock"]["north"]["water"] -= 200
    def main():
        for trial in TRIALS:
            try_convoy(trial)
    main()
    """
  expected = """
    plan.py:3: def try_convoy
      trial: changed; needs a copy of depth 3
        changes the entry trial["stock"]["north"]["water"] at plan.py:4: trial["stock"]["north"]["water"] -= 200

    plan.py:7: try_convoy alters trial, which is used again
      changes the entry trial["stock"]["north"]["water"] at plan.py:4: trial["stock"]["north"]["water"] -= 200
      used again at plan.py:7: try_convoy(trial)
      needs a copy of depth 3

    Inputs that are used again: 1 altered, 0 possibly altered.

    """
  expect_report(source, 1, expected)
}

test "and in a file that imports them" with scenarios {
  depots = """
    STOCK = \{"north": \{"water": 900}}
    TRIAL = \{"stock": STOCK, "trucks": 2}
    """
  source = """
    from depots import STOCK, TRIAL
    def try_convoy(trial):
        trial["stock"]["north"]["water"] -= 200
    try_convoy(TRIAL)
    print(STOCK["north"]["water"])
    """
  expected = """
    plan.py:2: def try_convoy
      trial: changed; needs a copy of depth 3
        changes the entry trial["stock"]["north"]["water"] at plan.py:3: trial["stock"]["north"]["water"] -= 200

    plan.py:4: try_convoy alters TRIAL, which is used again
      changes the entry TRIAL["stock"]["north"]["water"] at plan.py:3: trial["stock"]["north"]["water"] -= 200
      used again at plan.py:5: print(STOCK["north"]["water"])
      needs a copy of depth 3

    Inputs that are used again: 1 altered, 0 possibly altered.

    """
  with_files([("depots.py", depots), ("plan.py", source)], () => {
    expect run_command("depots.py plan.py") == CommandResult { exit_code: 1, stdout: expected }
  })
}

test "deep copies that share nothing aren't reported, wherever they're made" with scenarios {
  source = """
    import copy
    from multiprocessing.pool import ThreadPool
    STOCK = \{"north": \{"water": 900}}
    TRIALS = [copy.deepcopy(STOCK) for _ in range(3)]
    def try_convoy(stock, prices):
        stock["north"]["water"] -= 200
        return prices["fuel"]
    def note(log, stock):
        log.append(stock)
    def main():
        prices = \{"fuel": 2}
        for trial in TRIALS:
            try_convoy(trial, prices)
        jobs = [(copy.deepcopy(STOCK), prices) for _ in range(3)]
        print(ThreadPool(1).starmap(try_convoy, jobs))
    note([], STOCK)
    main()
    """
  expected = """
    plan.py:5: def try_convoy
      stock: changed; needs a copy of depth 2
        changes the entry stock["north"]["water"] at plan.py:6: stock["north"]["water"] -= 200
      prices: not changed
    plan.py:8: def note
      log: changed; needs a shallow copy (depth 1)
        changes log at plan.py:9: log.append(stock)
      stock: not changed

    No altered input is used again.

    """
  expect_report(source, 0, expected)
}

test "stock that a helper adds to an outside object goes to unknown code" with scenarios {
  source = """
    import ledger
    def save(db, stock):
        db.add(stock)
    stock = \{"north": \{"water": 900}}
    save(ledger.connect(), stock)
    print(stock)
    """
  expected = """
    plan.py:2: def save
      db: changed; needs a shallow copy (depth 1)
        changes db at plan.py:3: db.add(stock)
      stock: not changed

    plan.py:5: save may alter stock, which is used again
      passes stock to unknown code at plan.py:3: db.add(stock)
      used again at plan.py:6: print(stock)
      needs a deep copy

    Inputs that are used again: 0 altered, 1 possibly altered.

    """
  expect_report(source, 1, expected)
}

test "a pool's starmap spreads each item over my function's parameters" with scenarios {
  source = """
    from multiprocessing.pool import ThreadPool
    def try_convoy(stock, trucks):
        stock["north"]["water"] -= 200
        return trucks
    stock = \{"north": \{"water": 900}}
    jobs = [(stock, trucks) for trucks in (2, 3)]
    pool = ThreadPool(1)
    print(pool.starmap(try_convoy, jobs))
    """
  expected = """
    plan.py:2: def try_convoy
      stock: changed; needs a copy of depth 2
        changes the entry stock["north"]["water"] at plan.py:3: stock["north"]["water"] -= 200
      trucks: not changed

    plan.py:8: try_convoy may alter each item, which is used again
      changes the entry each item[0]["north"]["water"], if it's called, at plan.py:3: stock["north"]["water"] -= 200
      used again at plan.py:8: print(pool.starmap(try_convoy, jobs))
      needs a copy of depth 3

    Inputs that are used again: 0 altered, 1 possibly altered.

    """
  expect_report(source, 1, expected)
}

test "stock is bound by kwargs=, and by an args= that lacks its comma" with scenarios {
  source = """
    from scipy.optimize import least_squares, minimize
    def shortfall(shares, stock):
        stock["north"]["water"] -= 200
        return stock["north"]["water"] - shares[0]
    wet = \{"north": \{"water": 900}}
    dry = \{"north": \{"water": 300}}
    print(least_squares(shortfall, [0.5], kwargs=\{"stock": wet}))
    print(minimize(shortfall, [0.5], args=(dry)))
    """
  expected = """
    plan.py:2: def shortfall
      shares: not changed
      stock: changed; needs a copy of depth 2
        changes the entry stock["north"]["water"] at plan.py:3: stock["north"]["water"] -= 200

    plan.py:7: shortfall may alter wet, which is used again
      changes the entry wet["north"]["water"], if it's called, at plan.py:3: stock["north"]["water"] -= 200
      used again at plan.py:7: print(least_squares(shortfall, [0.5], kwargs=\{"stock": wet}))
      every run gets the same data, so the copy must be made inside shortfall
      needs a copy of depth 2

    plan.py:8: shortfall may alter dry, which is used again
      changes the entry dry["north"]["water"], if it's called, at plan.py:3: stock["north"]["water"] -= 200
      used again at plan.py:8: print(minimize(shortfall, [0.5], args=(dry)))
      every run gets the same data, so the copy must be made inside shortfall
      needs a copy of depth 2

    Inputs that are used again: 0 altered, 2 possibly altered.

    """
  expect_report(source, 1, expected)
}

test "a scenario that's found by getattr may be any of the object's methods" with scenarios {
  source = """
    STOCK = \{"north": \{"water": 900}}
    class Plans:
        def by_road(self):
            trial = STOCK.copy()
            trial["north"]["water"] -= 200
        def by_air(self):
            return STOCK["north"]["water"]
    plans = Plans()
    for mode in ("road", "air"):
        getattr(plans, "by_" + mode)()
    """
  expected = """
    plan.py:3: def Plans.by_road
      self: not changed
    plan.py:6: def Plans.by_air
      self: not changed

    plan.py:10: Plans.by_road may alter STOCK, which is used again
      changes the entry STOCK["north"]["water"], if it's called, at plan.py:5: trial["north"]["water"] -= 200
      used again at plan.py:10: getattr(plans, "by_" + mode)()
      needs a copy of depth 2

    Inputs that are used again: 0 altered, 1 possibly altered.

    """
  expect_report(source, 1, expected)
}

test "an ill-formed mark is named, and a string is no mark" with scenarios {
  source = """
    def restock(stock, note: str):
        stock["water"] = 900

    stock = \{"water": 0}
    restock(stock, "# who-changed: meant stock")
    print(stock)
    restock(stock, "again")  # who-changed: ment stock
    print(stock)
    """
  expected = """
    plan.py:1: def restock
      stock: changed; needs a shallow copy (depth 1)
        changes the entry stock["water"] at plan.py:2: stock["water"] = 900
      note: not changed

    plan.py:5: restock alters stock, which is used again
      changes the entry stock["water"] at plan.py:2: stock["water"] = 900
      used again at plan.py:6: print(stock)
      needs a shallow copy (depth 1)

    plan.py:7: restock alters stock, which is used again
      changes the entry stock["water"] at plan.py:2: stock["water"] = 900
      used again at plan.py:8: print(stock)
      needs a shallow copy (depth 1)

    Inputs that are used again: 2 altered, 0 possibly altered.

    """
  expect_report(source, 1, expected, "who-changed: plan.py:7: not a well-formed mark\n")
}

test "with --no-marks, an ill-formed mark isn't named" with scenarios {
  with_files([("plan.py", "pass  # who-changed: ment")], () => {
    expect run_command("--no-marks plan.py")
      == CommandResult { stdout: "No altered input is used again.\n" }
  })
}

test "accepted reports are counted above the closing line, and not in the exit code"
    with scenarios {
  (paths, last, code, closing) = each(
    ("a.py", "", u8(0), "No other altered input is used again."),
    ("a.py", "f(y); f(y)", 1, "Inputs that are used again: 1 altered, 0 possibly altered."),
    ("a.py missing.py", "", 2, "No other altered input is used again in the files that were read."),
  )
  source =
    "def f(x): x.pop()\nx = [1]; y = [2]\nf(x); g(x)  # who-changed: shared x\nprint(x)\n{last}"
  with_files([("a.py", source)], () => {
    result = run_command(paths)
    expect result.exit_code == code and not result.stdout.contains("a.py:3")
    expect result.stdout.ends_with("\n\nReports accepted by marks: 2.\n{closing}\n")
  })
}

test "a mark that accepts nothing is named, and changes nothing else" with scenarios {
  source = """
    def f(x): x.pop()  # who-changed: shared x
    x = [1]  # who-changed: harmless
    f(x)  # who-changed: shared y
    print(x)  # who-changed: meant x
    """
  with_files([("a.py", source)], () => {
    stderr =
      [1, 3, 4].map(line => "who-changed: a.py:{line}: this mark accepts no report\n").join("")
    expect run_command("a.py") == CommandResult { ..run_command("--no-marks a.py"), stderr }
  })
}

test "an accepted report doesn't stand in for the one on fetched data" with scenarios {
  source = """
    from functools import cache

    @cache
    def load_stock():
        return \{"water": 900}

    def take(stock):
        stock["water"] = stock["water"] - 200

    def by_road():
        stock = load_stock()
        take(stock)  # who-changed: meant stock
        return stock["water"]

    for day in range(3):
        print(by_road())
    """
  expected = """
    plan.py:7: def take
      stock: changed; needs a shallow copy (depth 1)
        changes the entry stock["water"] at plan.py:8: stock["water"] = stock["water"] - 200

    plan.py:16: by_road alters load_stock(), which is used again
      changes the entry load_stock()["water"] at plan.py:8: stock["water"] = stock["water"] - 200
      used again at plan.py:16: print(by_road())
      needs a shallow copy (depth 1)

    Reports accepted by marks: 1.
    Inputs that are used again: 1 altered, 0 possibly altered.

    """
  expect_report(source, 1, expected)
}

test "a harmless line's doubts are left out, and the rest of each report stays" with scenarios {
  source = """
    import sheets
    from tabulate import tabulate

    def take(stock, name, item, litres):
        stock[name][item] -= litres  # who-changed: harmless

    def publish(camps):
        print(tabulate(camps))  # who-changed: harmless
        sheets.upload(camps)

    def plan(stock, camps):
        take(stock, "north", "water", 200)
        publish(camps)
        print(stock, camps)
    """
  expected = """
    plan.py:4: def take
      stock: changed; needs a copy of depth 2, or a copy of depth 3, depending on the types
        changes stock[*] at plan.py:5: stock[name][item] -= litres  # who-changed: harmless
        changes stock[*][*], if that's a list, set or dict, at plan.py:5: stock[name][item] -= litres  # who-changed: harmless
      name: not changed
      item: not changed
      litres: not changed
    plan.py:7: def publish
      camps: may be changed; needs a deep copy
        passes camps to unknown code at plan.py:8: print(tabulate(camps))  # who-changed: harmless
    plan.py:11: def plan
      stock: changed; needs a copy of depth 2, or a copy of depth 3, depending on the types
        changes stock[*] at plan.py:5: stock[name][item] -= litres  # who-changed: harmless
        changes stock[*][*], if that's a list, set or dict, at plan.py:5: stock[name][item] -= litres  # who-changed: harmless
      camps: may be changed; needs a deep copy
        passes camps to unknown code at plan.py:8: print(tabulate(camps))  # who-changed: harmless

    plan.py:12: take alters stock, which is used again
      changes stock[*] at plan.py:5: stock[name][item] -= litres  # who-changed: harmless
      used again at plan.py:14: print(stock, camps)
      needs a copy of depth 2

    plan.py:13: publish may alter camps, which is used again
      passes camps to unknown code at plan.py:9: sheets.upload(camps)
      used again at plan.py:14: print(stock, camps)
      needs a deep copy

    Reports accepted by marks: 1.
    Inputs that are used again: 1 altered, 1 possibly altered.

    """
  expect_report(source, 1, expected)
}

test "a meant mark accepts its line's reports on the inputs that it names" with scenarios {
  source = """
    def load(stock, route):
        stock["water"] = stock["water"] - 200
        route.append("north")

    stock = \{"north": \{"water": 900}}
    route = []
    load(stock["north"], route)  # the first convoy  # who-changed: meant stock
    print(stock, route)  # who-changed: meant route
    """
  expected = """
    plan.py:1: def load
      stock: changed; needs a shallow copy (depth 1)
        changes the entry stock["water"] at plan.py:2: stock["water"] = stock["water"] - 200
      route: changed; needs a shallow copy (depth 1)
        changes route at plan.py:3: route.append("north")

    plan.py:7: load alters route, which is used again
      changes route at plan.py:3: route.append("north")
      used again at plan.py:8: print(stock, route)  # who-changed: meant route
      needs a shallow copy (depth 1)

    Reports accepted by marks: 1.
    Inputs that are used again: 1 altered, 0 possibly altered.

    """
  expect_report(source, 1, expected, "who-changed: plan.py:8: this mark accepts no report\n")
}

test "marks give exit 0, and --no-marks ignores them" with scenarios {
  source = """
    import copy
    from tabulate import tabulate

    def simulate(stock):
        stock["north"]["water"] = 0

    def show(rows):
        print(tabulate(rows))  # who-changed: harmless

    stock = \{"north": \{"water": 900}}
    for day in range(3):
        show(stock)
        trial = copy.deepcopy(stock)
        simulate(trial)  # who-changed: meant trial
        print(trial)
    """
  expected = """
    plan.py:4: def simulate
      stock: changed; needs a copy of depth 2
        changes the entry stock["north"]["water"] at plan.py:5: stock["north"]["water"] = 0
    plan.py:7: def show
      rows: may be changed; needs a deep copy
        passes rows to unknown code at plan.py:8: print(tabulate(rows))  # who-changed: harmless

    Reports accepted by marks: 2.
    No other altered input is used again.

    """
  expect_report(source, 0, expected)
  unmarked = """
    plan.py:4: def simulate
      stock: changed; needs a copy of depth 2
        changes the entry stock["north"]["water"] at plan.py:5: stock["north"]["water"] = 0
    plan.py:7: def show
      rows: may be changed; needs a deep copy
        passes rows to unknown code at plan.py:8: print(tabulate(rows))  # who-changed: harmless

    plan.py:12: show may alter stock, which is used again
      passes stock to unknown code at plan.py:8: print(tabulate(rows))  # who-changed: harmless
      used again at plan.py:13: trial = copy.deepcopy(stock)
      needs a deep copy

    plan.py:14: simulate alters trial, which is used again
      changes the entry trial["north"]["water"] at plan.py:5: stock["north"]["water"] = 0
      used again at plan.py:15: print(trial)
      needs a copy of depth 2

    Inputs that are used again: 1 altered, 1 possibly altered.

    """
  with_files([("plan.py", source)], () => {
    expect run_command("--no-marks plan.py") == CommandResult { exit_code: 1, stdout: unmarked }
  })
}

test "a mark on a def accepts what's passed at direct calls, but no default or outer call"
    with scenarios {
  source = """
    def take(depot, log=[]):  # who-changed: meant depot, log
        depot["water"] = depot["water"] - 200
        log.append(len(log))

    def load(stock):
        for name in sorted(stock):
            take(stock[name], [])
        print(stock)

    stock = \{"north": \{"water": 900}}
    load(stock)
    take(depot=stock["north"])
    take(stock["north"])
    """
  expected = """
    plan.py:1: def take
      depot: changed; needs a shallow copy (depth 1)
        changes the entry depot["water"] at plan.py:2: depot["water"] = depot["water"] - 200
      log: changed; needs a shallow copy (depth 1)
        changes log at plan.py:3: log.append(len(log))
    plan.py:5: def load
      stock: changed; needs a copy of depth 2
        changes the entry stock[*]["water"] at plan.py:2: depot["water"] = depot["water"] - 200

    plan.py:11: load alters stock, which is used again
      changes the entry stock[*]["water"] at plan.py:2: depot["water"] = depot["water"] - 200
      used again at plan.py:12: take(depot=stock["north"])
      needs a copy of depth 2

    plan.py:12: take alters its default log, which is used again
      changes log at plan.py:3: log.append(len(log))
      used again at plan.py:13: take(stock["north"])
      needs a shallow copy (depth 1)

    Reports accepted by marks: 2.
    Inputs that are used again: 2 altered, 0 possibly altered.

    """
  expect_report(source, 1, expected)
}

test "no meant mark hides a change that gets through a shallow copy" with scenarios {
  source = """
    def clone(stock):
        return \{name: depot for name, depot in stock.items()}

    def drain(stock):  # who-changed: meant stock
        stock["north"]["water"] = 0

    def by_road():
        stock = \{"north": \{"water": 900}}
        trial = clone(stock)
        drain(trial)
        print(stock)

    def by_air():
        stock = \{"north": \{"water": 900}}
        before = stock.copy()
        drain(stock)
        print(before)

    def by_sea():
        stock = \{"north": \{"water": 900}}
        drain(dict(stock))  # who-changed: shared stock
        print(stock)
    """
  expected = """
    plan.py:1: def clone
      stock: not changed
    plan.py:4: def drain
      stock: changed; needs a copy of depth 2
        changes the entry stock["north"]["water"] at plan.py:5: stock["north"]["water"] = 0

    plan.py:10: drain alters trial, which is used again
      changes the entry trial["north"]["water"] at plan.py:5: stock["north"]["water"] = 0
      used again at plan.py:11: print(stock)
      needs a copy of depth 2

    plan.py:16: drain alters stock, which is used again
      changes the entry stock["north"]["water"] at plan.py:5: stock["north"]["water"] = 0
      used again at plan.py:17: print(before)
      needs a copy of depth 2

    Reports accepted by marks: 1.
    Inputs that are used again: 2 altered, 0 possibly altered.

    """
  expect_report(source, 1, expected)
}

test "a mark on a def counts in other files, and isn't named if it accepts nothing" with scenarios {
  depots = """
    def restock(stock, log): stock.clear()  # who-changed: meant stock, log
    def idle(): pass  # who-changed: meant stock
    key = lambda stock: stock  # who-changed: meant stock
    """
  plan = "from depots import restock\nx = [1]\nrestock(x, [])\nprint(x)"
  with_files([("depots.py", depots), ("plan.py", plan)], () => {
    result = run_command(".")
    expect result.exit_code == 0 and result.stdout.contains("Reports accepted by marks: 1.")
    expect result.stderr == "who-changed: depots.py:3: this mark accepts no report\n"
  })
}

test "a run that stops early still exits with 3 once its reports are accepted" with scenarios {
  names = List.filled(400, "[by_road]").join(", ")
  source = """
    def by_road(): pass
    def build(): return [{names}]
    compare(build())
    x = [1]
    publish(x); print(x)  # who-changed: harmless
    """
  expected = """
    Some handed or looked-up functions are too tangled to follow, so reports may be missing.
      stopped at plan.py:3: compare(build())

    Reports accepted by marks: 1.
    No other altered input is used again in the code that was followed.

    """
  expect_report(source, 3, expected)
}

// Without the option, the output has to be the same but for the suggestions.
fn expect_suggestions(command: Str, source: Str, exit_code: u8, stdout: Str, stderr: Str = "") {
  plain = stdout.split('\n').filter(line => not line.starts_with("  use copy.")).join("\n")
  with_files([("plan.py", source)], () => {
    expect run_command(command) == CommandResult { exit_code, stdout, stderr }
    expect run_command(command.replace("--suggest", "").trim())
      == CommandResult { exit_code, stdout: plain, stderr }
  })
}

test "--suggest spells out a deep copy under the advice" with scenarios {
  source = """
    def load_trucks(stock):
        stock["north"]["water"] -= 200

    stock = \{"north": \{"water": 900}}
    for day in range(3):
        trial = stock.copy()
        load_trucks(trial)
    """
  expected = """
    plan.py:1: def load_trucks
      stock: changed; needs a copy of depth 2
        changes the entry stock["north"]["water"] at plan.py:2: stock["north"]["water"] -= 200

    plan.py:7: load_trucks alters trial, which is used again
      changes the entry trial["north"]["water"] at plan.py:2: stock["north"]["water"] -= 200
      used again at plan.py:6: trial = stock.copy()
      the shallow copy at plan.py:6 protects only the outer container
      needs a copy of depth 2
      use copy.deepcopy(trial) in this call

    Inputs that are used again: 1 altered, 0 possibly altered.

    """
  expect_suggestions("--suggest plan.py", source, 1, expected)
}

test "a shallow copy is suggested where it will do" with scenarios {
  source = """
    def simulate(camps, stock):
        camps.sort()
        stock["north"]["water"] = 0

    camps = ["Kora", "Abu"]
    stock = \{"north": \{"water": 900}}
    simulate(camps, stock=stock)
    print(camps, stock)
    """
  expected = """
    plan.py:1: def simulate
      camps: changed; needs a shallow copy (depth 1)
        changes camps at plan.py:2: camps.sort()
      stock: changed; needs a copy of depth 2
        changes the entry stock["north"]["water"] at plan.py:3: stock["north"]["water"] = 0

    plan.py:7: simulate alters camps, which is used again
      changes camps at plan.py:2: camps.sort()
      used again at plan.py:8: print(camps, stock)
      needs a shallow copy (depth 1)
      use copy.copy(camps) in this call

    plan.py:7: simulate alters stock, which is used again
      changes the entry stock["north"]["water"] at plan.py:3: stock["north"]["water"] = 0
      used again at plan.py:8: print(camps, stock)
      needs a copy of depth 2
      use copy.deepcopy(stock) in this call

    Inputs that are used again: 2 altered, 0 possibly altered.

    """
  expect_suggestions("plan.py --suggest", source, 1, expected)
}

test "a suggestion wraps the input as the report spells it, even a copy" with scenarios {
  source = """
    import routing

    def drain(stock):
        stock["north"]["water"] = 0

    def close(depot):
        depot["open"] = False

    def compare(stock, roads):
        for day in range(3):
            drain(stock.copy())

    def shut(stock):
        close(stock["south"])
        return stock

    def survey(roads):
        routing.shortest(roads)
        return roads
    """
  expected = """
    plan.py:3: def drain
      stock: changed; needs a copy of depth 2
        changes the entry stock["north"]["water"] at plan.py:4: stock["north"]["water"] = 0
    plan.py:6: def close
      depot: changed; needs a shallow copy (depth 1)
        changes the entry depot["open"] at plan.py:7: depot["open"] = False
    plan.py:9: def compare
      stock: changed; needs a copy of depth 2
        changes the entry stock["north"]["water"] at plan.py:4: stock["north"]["water"] = 0
      roads: not changed
    plan.py:13: def shut
      stock: changed; needs a copy of depth 2
        changes the entry stock["south"]["open"] at plan.py:7: depot["open"] = False
    plan.py:17: def survey
      roads: may be changed; needs a deep copy
        passes roads to unknown code at plan.py:18: routing.shortest(roads)

    plan.py:11: drain alters stock.copy(), which is used again
      changes the entry stock.copy()["north"]["water"] at plan.py:4: stock["north"]["water"] = 0
      used again at plan.py:11: drain(stock.copy())
      the shallow copy at plan.py:11 protects only the outer container
      needs a copy of depth 2
      use copy.deepcopy(stock.copy()) in this call

    plan.py:14: close alters stock['south'], which is used again
      changes the entry stock['south']["open"] at plan.py:7: depot["open"] = False
      used again at plan.py:15: return stock
      needs a shallow copy (depth 1)
      use copy.copy(stock['south']) in this call

    plan.py:18: routing.shortest may alter roads, which is used again
      passes roads to unknown code at plan.py:18: routing.shortest(roads)
      used again at plan.py:19: return roads
      needs a deep copy
      use copy.deepcopy(roads) in this call

    Inputs that are used again: 2 altered, 1 possibly altered.

    """
  expect_suggestions("--suggest plan.py", source, 1, expected)
}

test "nothing is suggested for a default or for fetched data" with scenarios {
  source = """
    STOCK = \{"north": \{"water": 900}}

    def add_stop(name, route=[]):
        route.append(name)
        return len(route)

    def by_road():
        trial = STOCK.copy()
        trial["north"]["water"] = 0

    add_stop("Kora")
    add_stop("Abu")
    by_road()
    print(STOCK)
    """
  expected = """
    plan.py:3: def add_stop
      name: not changed
      route: changed; needs a shallow copy (depth 1)
        changes route at plan.py:4: route.append(name)

    plan.py:11: add_stop alters its default route, which is used again
      changes route at plan.py:4: route.append(name)
      used again at plan.py:12: add_stop("Abu")
      needs a shallow copy (depth 1)

    plan.py:13: by_road alters STOCK, which is used again
      changes the entry STOCK["north"]["water"] at plan.py:9: trial["north"]["water"] = 0
      used again at plan.py:14: print(STOCK)
      needs a copy of depth 2

    Inputs that are used again: 2 altered, 0 possibly altered.

    """
  expect_suggestions("--suggest plan.py", source, 1, expected)
}

test "a method's object is wrapped like any argument" with scenarios {
  source = """
    class Convoy:
        def __init__(self):
            self.stops = []

        def visit(self, camp):
            self.stops.append(camp)

    convoy = Convoy()
    convoy.visit("Kora")
    print(convoy.stops)
    """
  expected = """
    plan.py:2: def Convoy.__init__
      self: changed; needs a shallow copy (depth 1)
        changes the field self.stops at plan.py:3: self.stops = []
    plan.py:5: def Convoy.visit
      self: changed; needs a copy of depth 2
        changes self.stops at plan.py:6: self.stops.append(camp)
      camp: not changed

    plan.py:9: Convoy.visit alters convoy, which is used again
      changes convoy.stops at plan.py:6: self.stops.append(camp)
      used again at plan.py:10: print(convoy.stops)
      needs a copy of depth 2
      use copy.deepcopy(convoy) in this call

    Inputs that are used again: 1 altered, 0 possibly altered.

    """
  expect_suggestions("--suggest plan.py", source, 1, expected)
}

test "a suggestion goes by the advice that marks leave" with scenarios {
  source = """
    import report

    def restock(stock):
        stock["north"]["water"] = 900

    def rank(camps):
        report.show(camps)  # who-changed: harmless
        camps.sort()

    stock = \{"north": \{"water": 0}}
    camps = ["Kora", "Abu"]
    restock(stock)  # who-changed: meant stock
    rank(camps)
    print(stock, camps)
    """
  expected = """
    plan.py:3: def restock
      stock: changed; needs a copy of depth 2
        changes the entry stock["north"]["water"] at plan.py:4: stock["north"]["water"] = 900
    plan.py:6: def rank
      camps: changed; needs a deep copy
        passes camps to unknown code at plan.py:7: report.show(camps)  # who-changed: harmless
        changes camps at plan.py:8: camps.sort()

    plan.py:13: rank alters camps, which is used again
      changes camps at plan.py:8: camps.sort()
      used again at plan.py:14: print(stock, camps)
      needs a shallow copy (depth 1)
      use copy.copy(camps) in this call

    Reports accepted by marks: 2.
    Inputs that are used again: 1 altered, 0 possibly altered.

    """
  expect_suggestions("--suggest plan.py", source, 1, expected)
}

test "--suggest and --no-marks go together in either order" with scenarios {
  source = """
    import report

    def restock(stock):
        stock["north"]["water"] = 900

    def rank(camps):
        report.show(camps)  # who-changed: harmless
        camps.sort()

    stock = \{"north": \{"water": 0}}
    camps = ["Kora", "Abu"]
    restock(stock)  # who-changed: meant stock
    rank(camps)
    print(stock, camps)
    """
  expected = """
    plan.py:3: def restock
      stock: changed; needs a copy of depth 2
        changes the entry stock["north"]["water"] at plan.py:4: stock["north"]["water"] = 900
    plan.py:6: def rank
      camps: changed; needs a deep copy
        passes camps to unknown code at plan.py:7: report.show(camps)  # who-changed: harmless
        changes camps at plan.py:8: camps.sort()

    plan.py:7: report.show may alter camps, which is used again
      passes camps to unknown code at plan.py:7: report.show(camps)  # who-changed: harmless
      used again at plan.py:8: camps.sort()
      needs a deep copy
      use copy.deepcopy(camps) in this call

    plan.py:12: restock alters stock, which is used again
      changes the entry stock["north"]["water"] at plan.py:4: stock["north"]["water"] = 900
      used again at plan.py:14: print(stock, camps)
      needs a copy of depth 2
      use copy.deepcopy(stock) in this call

    plan.py:13: rank alters camps, which is used again
      passes camps to unknown code at plan.py:7: report.show(camps)  # who-changed: harmless
      changes camps at plan.py:8: camps.sort()
      used again at plan.py:14: print(stock, camps)
      needs a deep copy
      use copy.deepcopy(camps) in this call

    Inputs that are used again: 2 altered, 1 possibly altered.

    """
  command = each("--no-marks --suggest plan.py", "--suggest --no-marks plan.py")
  expect_suggestions(command, source, 1, expected)
}

test "a pasted suggestion gives the all-clear" with scenarios {
  source = """
    import copy

    def load_trucks(stock):
        stock["north"]["water"] -= 200

    stock = \{"north": \{"water": 900}}
    for day in range(3):
        trial = stock.copy()
        load_trucks(copy.deepcopy(trial))
    """
  expected = """
    plan.py:3: def load_trucks
      stock: changed; needs a copy of depth 2
        changes the entry stock["north"]["water"] at plan.py:4: stock["north"]["water"] -= 200

    No altered input is used again.

    """
  expect_suggestions("--suggest plan.py", source, 0, expected)
}

test "trials that are the very same stock are used again within the call" with scenarios {
  source = """
    def drain(stock):
        stock["north"]["water"] -= 100
        return stock["north"]["water"]

    def compare(trials):
        for name, trial in trials.items():
            print(name, drain(trial))

    stock = \{"north": \{"water": 500}, "south": \{"water": 300}}
    compare(\{"road": stock, "air": stock})
    """
  expected = """
    plan.py:1: def drain
      stock: changed; needs a copy of depth 2
        changes the entry stock["north"]["water"] at plan.py:2: stock["north"]["water"] -= 100
    plan.py:5: def compare
      trials: changed; needs a copy of depth 3
        changes the entry trials[*]["north"]["water"] at plan.py:2: stock["north"]["water"] -= 100

    plan.py:10: compare alters \{'road': stock, 'air': stock}, which is used again
      changes the entry \{'road': stock, 'air': stock}[*]["north"]["water"] at plan.py:2: stock["north"]["water"] -= 100
      used again within the call, since several items or arguments share it
      needs a copy of depth 3

    Inputs that are used again: 1 altered, 0 possibly altered.

    """
  expect_report(source, 1, expected)
}

test "the very same stock gets no suggestion, and meant doesn't accept it" with scenarios {
  source = """
    def drain(stock):
        stock["north"]["water"] -= 100
        return stock["north"]["water"]

    def run_all(trials):
        for trial in trials:
            print(drain(trial))

    stock = \{"north": \{"water": 500}, "south": \{"water": 300}}
    run_all([stock, stock])  # who-changed: meant stock
    print(stock)
    """
  expected = """
    plan.py:1: def drain
      stock: changed; needs a copy of depth 2
        changes the entry stock["north"]["water"] at plan.py:2: stock["north"]["water"] -= 100
    plan.py:5: def run_all
      trials: changed; needs a copy of depth 3
        changes the entry trials[*]["north"]["water"] at plan.py:2: stock["north"]["water"] -= 100

    plan.py:10: run_all alters [stock, stock], which is used again
      changes the entry [stock, stock][*]["north"]["water"] at plan.py:2: stock["north"]["water"] -= 100
      used again within the call, since several items or arguments share it
      needs a copy of depth 3

    Inputs that are used again: 1 altered, 0 possibly altered.

    """
  expect_suggestions(
    "--suggest plan.py",
    source,
    1,
    expected,
    "who-changed: plan.py:10: this mark accepts no report\n",
  )
}

test "one deep copy of all the trials keeps them shared" with scenarios {
  source = """
    import copy

    def drain(stock):
        stock["north"]["water"] -= 100
        return stock["north"]["water"]

    def run_all(trials):
        for trial in trials:
            print(drain(trial))

    stock = \{"north": \{"water": 500}, "south": \{"water": 300}}
    trials = [dict(stock) for _ in range(3)]
    run_all(copy.deepcopy(trials))
    print(stock)
    """
  expected = """
    plan.py:3: def drain
      stock: changed; needs a copy of depth 2
        changes the entry stock["north"]["water"] at plan.py:4: stock["north"]["water"] -= 100
    plan.py:7: def run_all
      trials: changed; needs a copy of depth 3
        changes the entry trials[*]["north"]["water"] at plan.py:4: stock["north"]["water"] -= 100

    plan.py:13: run_all alters copy.deepcopy(trials), which is used again
      changes the entry copy.deepcopy(trials)[*]["north"]["water"] at plan.py:4: stock["north"]["water"] -= 100
      used again within the call, since several items or arguments share it
      needs a copy of depth 3

    Inputs that are used again: 1 altered, 0 possibly altered.

    """
  expect_suggestions("--suggest plan.py", source, 1, expected)
}

test "a class's variable is watched through a parameter with no annotation" with scenarios {
  source = """
    def drain(stock):
        stock["north"]["water"] -= 100
        return stock["north"]["water"]

    class Config:
        STOCK = \{"north": \{"water": 500}}

    def try_convoy(config):
        trial = config.STOCK.copy()
        return drain(trial)

    config = Config()
    for convoy in ("road", "air"):
        print(try_convoy(config))
    """
  expected = """
    plan.py:1: def drain
      stock: changed; needs a copy of depth 2
        changes the entry stock["north"]["water"] at plan.py:2: stock["north"]["water"] -= 100
    plan.py:8: def try_convoy
      config: changed; needs a copy of depth 3
        changes the entry config.STOCK["north"]["water"] at plan.py:2: stock["north"]["water"] -= 100

    plan.py:14: try_convoy alters config, which is used again
      changes the entry config.STOCK["north"]["water"] at plan.py:2: stock["north"]["water"] -= 100
      used again at plan.py:14: print(try_convoy(config))
      copying the input doesn't protect Config.STOCK, which needs a deep copy of its own
      needs a copy of depth 3

    Inputs that are used again: 1 altered, 0 possibly altered.

    """
  expect_report(source, 1, expected)
}

test "trials that come from a maker are reported as if it were called by name" with scenarios {
  source = """
    def drain(stock):
        stock["north"]["water"] -= 100
        return stock["north"]["water"]

    def compare(make):
        for convoy in ("road", "air"):
            trial = make()
            print(drain(trial))

    def make_trial():
        return stock.copy()

    stock = \{"north": \{"water": 500}, "south": \{"water": 300}}
    compare(make_trial)
    """
  expected = """
    plan.py:1: def drain
      stock: changed; needs a copy of depth 2
        changes the entry stock["north"]["water"] at plan.py:2: stock["north"]["water"] -= 100
    plan.py:5: def compare
      make: may be changed; needs a deep copy
        passes make to unknown code at plan.py:7: trial = make()

    plan.py:8: drain alters trial, which is used again
      changes the entry trial["north"]["water"] at plan.py:2: stock["north"]["water"] -= 100
      used again at plan.py:7: trial = make()
      the shallow copy at plan.py:11 protects only the outer container
      needs a copy of depth 2

    Inputs that are used again: 1 altered, 0 possibly altered.

    """
  expect_report(source, 1, expected)
}

test "the stock that a decorator of the user's keeps is the same each time" with scenarios {
  source = """
    def drain(stock):
        stock["north"]["water"] -= 100
        return stock["north"]["water"]

    def memoize(function):
        cache = \{}
        def wrapper(*args):
            if args not in cache:
                cache[args] = function(*args)
            return cache[args]
        return wrapper

    @memoize
    def load():
        return \{"north": \{"water": 500}}

    for convoy in ("road", "air"):
        trial = load().copy()
        print(drain(trial))
    """
  expected = """
    plan.py:1: def drain
      stock: changed; needs a copy of depth 2
        changes the entry stock["north"]["water"] at plan.py:2: stock["north"]["water"] -= 100
    plan.py:5: def memoize
      function: not changed
    plan.py:7: def memoize.wrapper
      args[*]: may be changed; needs a deep copy
        passes args[*] to unknown code at plan.py:9: cache[args] = function(*args)

    plan.py:19: drain alters trial, which is used again
      changes the entry trial["north"]["water"] at plan.py:2: stock["north"]["water"] -= 100
      used again at plan.py:18: trial = load().copy()
      the shallow copy at plan.py:18 protects only the outer container
      needs a copy of depth 2

    Inputs that are used again: 1 altered, 0 possibly altered.

    """
  expect_report(source, 1, expected)
}

test "a standard cache is seen without its @" with scenarios {
  source = """
    import functools

    def drain(stock):
        stock["north"]["water"] -= 100
        return stock["north"]["water"]

    def read_stock():
        return \{"north": \{"water": 500}}

    load = functools.cache(read_stock)
    for convoy in ("road", "air"):
        trial = load().copy()
        print(drain(trial))
    """
  expected = """
    plan.py:3: def drain
      stock: changed; needs a copy of depth 2
        changes the entry stock["north"]["water"] at plan.py:4: stock["north"]["water"] -= 100

    plan.py:13: drain alters trial, which is used again
      changes the entry trial["north"]["water"] at plan.py:4: stock["north"]["water"] -= 100
      used again at plan.py:12: trial = load().copy()
      the shallow copy at plan.py:12 protects only the outer container
      needs a copy of depth 2

    Inputs that are used again: 1 altered, 0 possibly altered.

    """
  expect_report(source, 1, expected)
}

test "trials that each have their own deep copy aren't reported, however they're made"
    with scenarios {
  source = """
    import copy

    def drain(stock):
        stock["north"]["water"] -= 100
        return stock["north"]["water"]

    def run_all(trials):
        for trial in trials:
            print(drain(trial))

    def compare(make):
        for convoy in ("road", "air"):
            trial = make()
            print(drain(trial))

    def memoize(function):
        cache = \{}
        def wrapper(*args):
            if args not in cache:
                cache[args] = function(*args)
            return cache[args]
        return wrapper

    @memoize
    def load():
        return \{"north": \{"water": 500}}

    class Config:
        STOCK = \{"north": \{"water": 500}}

    def try_convoy(config):
        return drain(copy.deepcopy(config.STOCK))

    stock = \{"north": \{"water": 500}, "south": \{"water": 300}}
    run_all([copy.deepcopy(stock), copy.deepcopy(stock)])
    trials = [copy.deepcopy(stock) for _ in range(2)]
    run_all(copy.deepcopy(trials))
    compare(lambda: copy.deepcopy(stock))
    config = Config()
    for convoy in ("road", "air"):
        print(try_convoy(config), drain(copy.deepcopy(load())))
    print(stock, trials)
    """
  expected = """
    plan.py:3: def drain
      stock: changed; needs a copy of depth 2
        changes the entry stock["north"]["water"] at plan.py:4: stock["north"]["water"] -= 100
    plan.py:7: def run_all
      trials: changed; needs a copy of depth 3
        changes the entry trials[*]["north"]["water"] at plan.py:4: stock["north"]["water"] -= 100
    plan.py:11: def compare
      make: may be changed; needs a deep copy
        passes make to unknown code at plan.py:13: trial = make()
    plan.py:16: def memoize
      function: not changed
    plan.py:18: def memoize.wrapper
      args[*]: may be changed; needs a deep copy
        passes args[*] to unknown code at plan.py:20: cache[args] = function(*args)
    plan.py:31: def try_convoy
      config: not changed

    No altered input is used again.

    """
  expect_report(source, 0, expected)
}

test "a maker is followed from a file that has no functions" with scenarios {
  files = [
    ("p/depots.py", "stock = dict(north=[1])\nmake = stock.copy"),
    ("p/plan.py", "from depots import make\ndef f(x): x['north'].pop()\nf(make()); f(make())"),
  ]
  with_files(files, () => {
    expect run_command("p").stdout.contains("p/plan.py:3: f alters make(), which is used again")
  })
}

test "a folder's hidden folders and other files are passed over, and its globals are shared"
    with scenarios {
  depots = """
    STOCK = \{"north": \{"water": 500}}

    def drain(stock):
        stock["north"]["water"] -= 100
    """
  plan = """
    from depots import STOCK, drain

    drain(STOCK.copy())
    print(STOCK)
    """
  expected = """
    relief/depots.py:3: def drain
      stock: changed; needs a copy of depth 2
        changes the entry stock["north"]["water"] at relief/depots.py:4: stock["north"]["water"] -= 100

    relief/plan.py:3: drain alters STOCK.copy(), which is used again
      changes the entry STOCK.copy()["north"]["water"] at relief/depots.py:4: stock["north"]["water"] -= 100
      used again at relief/plan.py:4: print(STOCK)
      the shallow copy at relief/plan.py:3 protects only the outer container
      needs a copy of depth 2

    Inputs that are used again: 1 altered, 0 possibly altered.

    """
  files = [
    ("relief/depots.py", depots[..]),
    ("relief/plan.py", plan[..]),
    ("relief/.old/plan.py", "def broken(:\n"),
    ("relief/notes.txt", "Not Python.\n"),
  ]
  with_files(files, () => {
    expect run_command("relief") == CommandResult { exit_code: 1, stdout: expected }
  })
}

test "a folder with no Python files is refused" with scenarios {
  with_files([("relief/notes.txt", "Not Python.\n")], () => {
    expect run_command("relief")
      == CommandResult { exit_code: 2, stderr: "who-changed: relief: no Python files\n" }
  })
}

test "a dataclass's replace is a shallow copy, and the suggestion wraps it" with scenarios {
  source = """
    from dataclasses import dataclass, replace

    @dataclass
    class Plan:
        convoy: str
        stock: dict

    def rename(plan):
        plan.convoy = "spare"

    def load(plan):
        plan.stock["water"] -= 100

    base = Plan("none", \{"water": 500})
    rename(replace(base, convoy="road"))
    load(replace(base, convoy="air"))
    print(base)
    """
  expected = """
    plan.py:8: def rename
      plan: changed; needs a shallow copy (depth 1)
        changes the field plan.convoy at plan.py:9: plan.convoy = "spare"
    plan.py:11: def load
      plan: changed; needs a copy of depth 2
        changes the entry plan.stock["water"] at plan.py:12: plan.stock["water"] -= 100

    plan.py:16: load alters replace(base, convoy='air'), which is used again
      changes the entry replace(base, convoy='air').stock["water"] at plan.py:12: plan.stock["water"] -= 100
      used again at plan.py:17: print(base)
      the shallow copy at plan.py:16 protects only the outer container
      needs a copy of depth 2
      use copy.deepcopy(replace(base, convoy='air')) in this call

    Inputs that are used again: 1 altered, 0 possibly altered.

    """
  expect_suggestions("--suggest plan.py", source, 1, expected)
}

test "a rebound name, a handler and collected arguments are each summarized" with scenarios {
  source = """
    def reset(stock):
        stock = \{}
        stock["water"] = 0

    def refill(stock, spare):
        try:
            depot = stock["north"]
        except KeyError:
            depot = spare
        depot["water"] = 500

    def empty(*depots, **routes):
        for depot in depots:
            depot["water"] = 0
        routes["road"] = []
    """
  expected = """
    plan.py:1: def reset
      stock: not changed
    plan.py:5: def refill
      stock: changed; needs a copy of depth 2
        changes the entry stock["north"]["water"] at plan.py:10: depot["water"] = 500
      spare: changed; needs a shallow copy (depth 1)
        changes the entry spare["water"] at plan.py:10: depot["water"] = 500
    plan.py:12: def empty
      depots[*]: changed; needs a shallow copy (depth 1)
        changes the entry depots[*]["water"] at plan.py:14: depot["water"] = 0
      routes[*]: not changed

    No altered input is used again.

    """
  expect_report(source, 0, expected)
}

test "a property leads to the stock that an object was built with" with scenarios {
  source = """
    class Depot:
        def __init__(self, stock):
            self.held = [stock]

        @property
        def stock(self):
            return self.held[0]

    def drain(depot):
        depot.stock["water"] -= 100

    stock = \{"water": 500}
    drain(Depot(stock))
    print(stock)
    """
  expected = """
    plan.py:2: def Depot.__init__
      self: changed; needs a shallow copy (depth 1)
        changes the field self.held at plan.py:3: self.held = [stock]
      stock: not changed
    plan.py:6: def Depot.stock
      self: not changed
    plan.py:9: def drain
      depot: changed; needs a copy of depth 2
        changes the entry depot.stock["water"] at plan.py:10: depot.stock["water"] -= 100

    plan.py:13: drain alters Depot(stock), which is used again
      changes anything in Depot(stock), the entry Depot(stock).stock["water"] at plan.py:10: depot.stock["water"] -= 100
      used again at plan.py:14: print(stock)
      needs a deep copy

    Inputs that are used again: 1 altered, 0 possibly altered.

    """
  expect_report(source, 1, expected)
}

test "a product gives a depot to several rounds, and a zip to one" with scenarios {
  source = """
    import itertools

    def take(depot):
        depot["water"] -= 100
        print(depot["water"])

    def by_pairs(depots):
        for depot, convoy in itertools.product(depots, ["road", "air"]):
            take(depot)

    def in_turn(depots):
        for depot, convoy in zip(depots, ["road", "air"]):
            take(depot)
    """
  expected = """
    plan.py:3: def take
      depot: changed; needs a shallow copy (depth 1)
        changes the entry depot["water"] at plan.py:4: depot["water"] -= 100
    plan.py:7: def by_pairs
      depots: changed; needs a copy of depth 2
        changes the entry depots[*]["water"] at plan.py:4: depot["water"] -= 100
    plan.py:11: def in_turn
      depots: changed; needs a copy of depth 2
        changes the entry depots[*]["water"] at plan.py:4: depot["water"] -= 100

    plan.py:9: take alters depot, which is used again
      changes the entry depot["water"] at plan.py:4: depot["water"] -= 100
      used again at plan.py:9: take(depot)
      needs a shallow copy (depth 1)

    Inputs that are used again: 1 altered, 0 possibly altered.

    """
  expect_report(source, 1, expected)
}

test "a container's copy method is a maker, in a global table too" with scenarios {
  source = """
    stock = \{"north": \{"water": 500}}

    def drain(trial):
        trial["north"]["water"] -= 100
        print(trial["north"]["water"])

    MAKERS = \{"quick": stock.copy}

    def main():
        for convoy in ("road", "air"):
            drain(MAKERS["quick"]())

    main()
    """
  expected = """
    plan.py:3: def drain
      trial: changed; needs a copy of depth 2
        changes the entry trial["north"]["water"] at plan.py:4: trial["north"]["water"] -= 100

    plan.py:11: drain alters MAKERS['quick'](), which is used again
      changes the entry MAKERS['quick']()["north"]["water"] at plan.py:4: trial["north"]["water"] -= 100
      used again at plan.py:11: drain(MAKERS["quick"]())
      the shallow copy at plan.py:11 protects only the outer container
      needs a copy of depth 2

    Inputs that are used again: 1 altered, 0 possibly altered.

    """
  expect_report(source, 1, expected)
}

test "a returned table that's too large is named where it's handed over" with scenarios {
  source = "def idle(): pass\ndef build(): return [{"[idle], ".repeat(400)}]\ncompare(build())\n"
  expected = """
    Some handed or looked-up functions are too tangled to follow, so reports may be missing.
      stopped at plan.py:3: compare(build())

    No altered input is used again in the code that was followed.

    """
  expect_report(source, 3, expected)
}
