// What marks do to the output. marks.tests has how they're read, and what each accepts.
import server/scenarios { CommandResult, run_command }
import ../main { expect_report, with_files }

test "an ill-formed mark is named, and a string is no mark" with scenarios {
  source = """
    def restock(stock, note: str):
        stock["water"] = 900

    stock = \{"water": 0}
    restock(stock, "# who-changed: meant stock")
    print(stock)
    restock(stock, "again")  # who-changed: ment stock
    print(stock)
    """
  expected = """
    plan.py:1: def restock
      stock: changed; needs a shallow copy (depth 1)
        changes the entry stock["water"] at plan.py:2: stock["water"] = 900
      note: not changed

    plan.py:5: restock alters stock, which is used again
      changes the entry stock["water"] at plan.py:2: stock["water"] = 900
      used again at plan.py:6: print(stock)
      needs a shallow copy (depth 1)

    plan.py:7: restock alters stock, which is used again
      changes the entry stock["water"] at plan.py:2: stock["water"] = 900
      used again at plan.py:8: print(stock)
      needs a shallow copy (depth 1)

    Inputs that are used again: 2 altered, 0 possibly altered.

    """
  expect_report(source, 1, expected, "who-changed: plan.py:7: not a well-formed mark\n")
}

test "with --no-marks, an ill-formed mark isn't named" with scenarios {
  with_files([("plan.py", "pass  # who-changed: ment")], () => {
    expect run_command("--no-marks plan.py")
      == CommandResult { stdout: "No altered input is used again.\n" }
  })
}

test "accepted reports are counted above the closing line, and not in the exit code"
    with scenarios {
  (paths, last, code, closing) = each(
    ("a.py", "", u8(0), "No other altered input is used again."),
    ("a.py", "f(y); f(y)", 1, "Inputs that are used again: 1 altered, 0 possibly altered."),
    ("a.py missing.py", "", 2, "No other altered input is used again in the files that were read."),
  )
  source =
    "def f(x): x.pop()\nx = [1]; y = [2]\nf(x); g(x)  # who-changed: shared x\nprint(x)\n{last}"
  with_files([("a.py", source)], () => {
    result = run_command(paths)
    expect result.exit_code == code and not result.stdout.contains("a.py:3")
    expect result.stdout.ends_with("\n\nReports accepted by marks: 2.\n{closing}\n")
  })
}

test "a mark that accepts nothing is named, and changes nothing else" with scenarios {
  source = """
    def f(x): x.pop()  # who-changed: shared x
    x = [1]  # who-changed: harmless
    f(x)  # who-changed: shared y
    print(x)  # who-changed: meant x
    """
  with_files([("a.py", source)], () => {
    stderr =
      [1, 3, 4].map(line => "who-changed: a.py:{line}: this mark accepts no report\n").join("")
    expect run_command("a.py") == CommandResult { ..run_command("--no-marks a.py"), stderr }
  })
}

test "an accepted report doesn't stand in for the one on fetched data" with scenarios {
  source = """
    from functools import cache

    @cache
    def load_stock():
        return \{"water": 900}

    def take(stock):
        stock["water"] = stock["water"] - 200

    def by_road():
        stock = load_stock()
        take(stock)  # who-changed: meant stock
        return stock["water"]

    for day in range(3):
        print(by_road())
    """
  expected = """
    plan.py:7: def take
      stock: changed; needs a shallow copy (depth 1)
        changes the entry stock["water"] at plan.py:8: stock["water"] = stock["water"] - 200

    plan.py:16: by_road alters load_stock(), which is used again
      changes the entry load_stock()["water"] at plan.py:8: stock["water"] = stock["water"] - 200
      used again at plan.py:16: print(by_road())
      needs a shallow copy (depth 1)

    Reports accepted by marks: 1.
    Inputs that are used again: 1 altered, 0 possibly altered.

    """
  expect_report(source, 1, expected)
}

test "a harmless line's doubts are left out, and the rest of each report stays" with scenarios {
  source = """
    import sheets
    from tabulate import tabulate

    def take(stock, name, item, litres):
        stock[name][item] -= litres  # who-changed: harmless

    def publish(camps):
        print(tabulate(camps))  # who-changed: harmless
        sheets.upload(camps)

    def plan(stock, camps):
        take(stock, "north", "water", 200)
        publish(camps)
        print(stock, camps)
    """
  expected = """
    plan.py:4: def take
      stock: changed; needs a copy of depth 2, or a copy of depth 3, depending on the types
        changes stock[*] at plan.py:5: stock[name][item] -= litres  # who-changed: harmless
        changes stock[*][*], if that's a list, set or dict, at plan.py:5: stock[name][item] -= litres  # who-changed: harmless
      name: not changed
      item: not changed
      litres: not changed
    plan.py:7: def publish
      camps: may be changed; needs a deep copy
        passes camps to unknown code at plan.py:8: print(tabulate(camps))  # who-changed: harmless
    plan.py:11: def plan
      stock: changed; needs a copy of depth 2, or a copy of depth 3, depending on the types
        changes stock[*] at plan.py:5: stock[name][item] -= litres  # who-changed: harmless
        changes stock[*][*], if that's a list, set or dict, at plan.py:5: stock[name][item] -= litres  # who-changed: harmless
      camps: may be changed; needs a deep copy
        passes camps to unknown code at plan.py:8: print(tabulate(camps))  # who-changed: harmless

    plan.py:12: take alters stock, which is used again
      changes stock[*] at plan.py:5: stock[name][item] -= litres  # who-changed: harmless
      used again at plan.py:14: print(stock, camps)
      needs a copy of depth 2

    plan.py:13: publish may alter camps, which is used again
      passes camps to unknown code at plan.py:9: sheets.upload(camps)
      used again at plan.py:14: print(stock, camps)
      needs a deep copy

    Reports accepted by marks: 1.
    Inputs that are used again: 1 altered, 1 possibly altered.

    """
  expect_report(source, 1, expected)
}

test "a meant mark accepts its line's reports on the inputs that it names" with scenarios {
  source = """
    def load(stock, route):
        stock["water"] = stock["water"] - 200
        route.append("north")

    stock = \{"north": \{"water": 900}}
    route = []
    load(stock["north"], route)  # the first convoy  # who-changed: meant stock
    print(stock, route)  # who-changed: meant route
    """
  expected = """
    plan.py:1: def load
      stock: changed; needs a shallow copy (depth 1)
        changes the entry stock["water"] at plan.py:2: stock["water"] = stock["water"] - 200
      route: changed; needs a shallow copy (depth 1)
        changes route at plan.py:3: route.append("north")

    plan.py:7: load alters route, which is used again
      changes route at plan.py:3: route.append("north")
      used again at plan.py:8: print(stock, route)  # who-changed: meant route
      needs a shallow copy (depth 1)

    Reports accepted by marks: 1.
    Inputs that are used again: 1 altered, 0 possibly altered.

    """
  expect_report(source, 1, expected, "who-changed: plan.py:8: this mark accepts no report\n")
}

test "marks give exit 0, and --no-marks ignores them" with scenarios {
  source = """
    import copy
    from tabulate import tabulate

    def simulate(stock):
        stock["north"]["water"] = 0

    def show(rows):
        print(tabulate(rows))  # who-changed: harmless

    stock = \{"north": \{"water": 900}}
    for day in range(3):
        show(stock)
        trial = copy.deepcopy(stock)
        simulate(trial)  # who-changed: meant trial
        print(trial)
    """
  expected = """
    plan.py:4: def simulate
      stock: changed; needs a copy of depth 2
        changes the entry stock["north"]["water"] at plan.py:5: stock["north"]["water"] = 0
    plan.py:7: def show
      rows: may be changed; needs a deep copy
        passes rows to unknown code at plan.py:8: print(tabulate(rows))  # who-changed: harmless

    Reports accepted by marks: 2.
    No other altered input is used again.

    """
  expect_report(source, 0, expected)
  unmarked = """
    plan.py:4: def simulate
      stock: changed; needs a copy of depth 2
        changes the entry stock["north"]["water"] at plan.py:5: stock["north"]["water"] = 0
    plan.py:7: def show
      rows: may be changed; needs a deep copy
        passes rows to unknown code at plan.py:8: print(tabulate(rows))  # who-changed: harmless

    plan.py:12: show may alter stock, which is used again
      passes stock to unknown code at plan.py:8: print(tabulate(rows))  # who-changed: harmless
      used again at plan.py:13: trial = copy.deepcopy(stock)
      needs a deep copy

    plan.py:14: simulate alters trial, which is used again
      changes the entry trial["north"]["water"] at plan.py:5: stock["north"]["water"] = 0
      used again at plan.py:15: print(trial)
      needs a copy of depth 2

    Inputs that are used again: 1 altered, 1 possibly altered.

    """
  with_files([("plan.py", source)], () => {
    expect run_command("--no-marks plan.py") == CommandResult { exit_code: 1, stdout: unmarked }
  })
}

test "a mark on a def accepts what's passed at direct calls, but no default or outer call"
    with scenarios {
  source = """
    def take(depot, log=[]):  # who-changed: meant depot, log
        depot["water"] = depot["water"] - 200
        log.append(len(log))

    def load(stock):
        for name in sorted(stock):
            take(stock[name], [])
        print(stock)

    stock = \{"north": \{"water": 900}}
    load(stock)
    take(depot=stock["north"])
    take(stock["north"])
    """
  expected = """
    plan.py:1: def take
      depot: changed; needs a shallow copy (depth 1)
        changes the entry depot["water"] at plan.py:2: depot["water"] = depot["water"] - 200
      log: changed; needs a shallow copy (depth 1)
        changes log at plan.py:3: log.append(len(log))
    plan.py:5: def load
      stock: changed; needs a copy of depth 2
        changes the entry stock[*]["water"] at plan.py:2: depot["water"] = depot["water"] - 200

    plan.py:11: load alters stock, which is used again
      changes the entry stock[*]["water"] at plan.py:2: depot["water"] = depot["water"] - 200
      used again at plan.py:12: take(depot=stock["north"])
      needs a copy of depth 2

    plan.py:12: take alters its default log, which is used again
      changes log at plan.py:3: log.append(len(log))
      used again at plan.py:13: take(stock["north"])
      needs a shallow copy (depth 1)

    Reports accepted by marks: 2.
    Inputs that are used again: 2 altered, 0 possibly altered.

    """
  expect_report(source, 1, expected)
}

test "no meant mark hides a change that gets through a shallow copy" with scenarios {
  source = """
    def clone(stock):
        return \{name: depot for name, depot in stock.items()}

    def drain(stock):  # who-changed: meant stock
        stock["north"]["water"] = 0

    def by_road():
        stock = \{"north": \{"water": 900}}
        trial = clone(stock)
        drain(trial)
        print(stock)

    def by_air():
        stock = \{"north": \{"water": 900}}
        before = stock.copy()
        drain(stock)
        print(before)

    def by_sea():
        stock = \{"north": \{"water": 900}}
        drain(dict(stock))  # who-changed: shared stock
        print(stock)
    """
  expected = """
    plan.py:1: def clone
      stock: not changed
    plan.py:4: def drain
      stock: changed; needs a copy of depth 2
        changes the entry stock["north"]["water"] at plan.py:5: stock["north"]["water"] = 0

    plan.py:10: drain alters trial, which is used again
      changes the entry trial["north"]["water"] at plan.py:5: stock["north"]["water"] = 0
      used again at plan.py:11: print(stock)
      needs a copy of depth 2

    plan.py:16: drain alters stock, which is used again
      changes the entry stock["north"]["water"] at plan.py:5: stock["north"]["water"] = 0
      used again at plan.py:17: print(before)
      needs a copy of depth 2

    Reports accepted by marks: 1.
    Inputs that are used again: 2 altered, 0 possibly altered.

    """
  expect_report(source, 1, expected)
}

test "a mark on a def counts in other files, and isn't named if it accepts nothing" with scenarios {
  depots = """
    def restock(stock, log): stock.clear()  # who-changed: meant stock, log
    def idle(): pass  # who-changed: meant stock
    key = lambda stock: stock  # who-changed: meant stock
    """
  plan = "from depots import restock\nx = [1]\nrestock(x, [])\nprint(x)"
  with_files([("depots.py", depots), ("plan.py", plan)], () => {
    result = run_command(".")
    expect result.exit_code == 0 and result.stdout.contains("Reports accepted by marks: 1.")
    expect result.stderr == "who-changed: depots.py:3: this mark accepts no report\n"
  })
}

test "a run that stops early still exits with 3 once its reports are accepted" with scenarios {
  names = List.filled(400, "[by_road]").join(", ")
  source = """
    def by_road(): pass
    def build(): return [{names}]
    compare(build())
    x = [1]
    publish(x); print(x)  # who-changed: harmless
    """
  expected = """
    Some handed or looked-up functions are too tangled to follow, so reports may be missing.
      stopped at plan.py:3: compare(build())

    Reports accepted by marks: 1.
    No other altered input is used again in the code that was followed.

    """
  expect_report(source, 3, expected)
}
