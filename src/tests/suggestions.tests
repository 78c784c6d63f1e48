// What --suggest adds to the output. report.tests has which inputs get a suggestion.
import server/scenarios { CommandResult, run_command }
import ../main { expect_suggestions, with_files }

test "--suggest spells out a deep copy under the advice" with scenarios {
  source = """
    def load_trucks(stock):
        stock["north"]["water"] -= 200

    stock = \{"north": \{"water": 900}}
    for day in range(3):
        trial = stock.copy()
        load_trucks(trial)
    """
  expected = """
    plan.py:1: def load_trucks
      stock: changed; needs a copy of depth 2
        changes the entry stock["north"]["water"] at plan.py:2: stock["north"]["water"] -= 200

    plan.py:7: load_trucks alters trial, which is used again
      changes the entry trial["north"]["water"] at plan.py:2: stock["north"]["water"] -= 200
      used again at plan.py:6: trial = stock.copy()
      the shallow copy at plan.py:6 protects only the outer container
      needs a copy of depth 2
      use copy.deepcopy(trial) in this call

    Inputs that are used again: 1 altered, 0 possibly altered.

    """
  expect_suggestions("--suggest plan.py", source, 1, expected)
}

test "a shallow copy is suggested where it will do" with scenarios {
  source = """
    def simulate(camps, stock):
        camps.sort()
        stock["north"]["water"] = 0

    camps = ["Kora", "Abu"]
    stock = \{"north": \{"water": 900}}
    simulate(camps, stock=stock)
    print(camps, stock)
    """
  expected = """
    plan.py:1: def simulate
      camps: changed; needs a shallow copy (depth 1)
        changes camps at plan.py:2: camps.sort()
      stock: changed; needs a copy of depth 2
        changes the entry stock["north"]["water"] at plan.py:3: stock["north"]["water"] = 0

    plan.py:7: simulate alters camps, which is used again
      changes camps at plan.py:2: camps.sort()
      used again at plan.py:8: print(camps, stock)
      needs a shallow copy (depth 1)
      use copy.copy(camps) in this call

    plan.py:7: simulate alters stock, which is used again
      changes the entry stock["north"]["water"] at plan.py:3: stock["north"]["water"] = 0
      used again at plan.py:8: print(camps, stock)
      needs a copy of depth 2
      use copy.deepcopy(stock) in this call

    Inputs that are used again: 2 altered, 0 possibly altered.

    """
  expect_suggestions("plan.py --suggest", source, 1, expected)
}

test "a suggestion wraps the input as the report spells it, even a copy" with scenarios {
  source = """
    import routing

    def drain(stock):
        stock["north"]["water"] = 0

    def close(depot):
        depot["open"] = False

    def compare(stock, roads):
        for day in range(3):
            drain(stock.copy())

    def shut(stock):
        close(stock["south"])
        return stock

    def survey(roads):
        routing.shortest(roads)
        return roads
    """
  expected = """
    plan.py:3: def drain
      stock: changed; needs a copy of depth 2
        changes the entry stock["north"]["water"] at plan.py:4: stock["north"]["water"] = 0
    plan.py:6: def close
      depot: changed; needs a shallow copy (depth 1)
        changes the entry depot["open"] at plan.py:7: depot["open"] = False
    plan.py:9: def compare
      stock: changed; needs a copy of depth 2
        changes the entry stock["north"]["water"] at plan.py:4: stock["north"]["water"] = 0
      roads: not changed
    plan.py:13: def shut
      stock: changed; needs a copy of depth 2
        changes the entry stock["south"]["open"] at plan.py:7: depot["open"] = False
    plan.py:17: def survey
      roads: may be changed; needs a deep copy
        passes roads to unknown code at plan.py:18: routing.shortest(roads)

    plan.py:11: drain alters stock.copy(), which is used again
      changes the entry stock.copy()["north"]["water"] at plan.py:4: stock["north"]["water"] = 0
      used again at plan.py:11: drain(stock.copy())
      the shallow copy at plan.py:11 protects only the outer container
      needs a copy of depth 2
      use copy.deepcopy(stock.copy()) in this call

    plan.py:14: close alters stock['south'], which is used again
      changes the entry stock['south']["open"] at plan.py:7: depot["open"] = False
      used again at plan.py:15: return stock
      needs a shallow copy (depth 1)
      use copy.copy(stock['south']) in this call

    plan.py:18: routing.shortest may alter roads, which is used again
      passes roads to unknown code at plan.py:18: routing.shortest(roads)
      used again at plan.py:19: return roads
      needs a deep copy
      use copy.deepcopy(roads) in this call

    Inputs that are used again: 2 altered, 1 possibly altered.

    """
  expect_suggestions("--suggest plan.py", source, 1, expected)
}

test "nothing is suggested for a default or for fetched data" with scenarios {
  source = """
    STOCK = \{"north": \{"water": 900}}

    def add_stop(name, route=[]):
        route.append(name)
        return len(route)

    def by_road():
        trial = STOCK.copy()
        trial["north"]["water"] = 0

    add_stop("Kora")
    add_stop("Abu")
    by_road()
    print(STOCK)
    """
  expected = """
    plan.py:3: def add_stop
      name: not changed
      route: changed; needs a shallow copy (depth 1)
        changes route at plan.py:4: route.append(name)

    plan.py:11: add_stop alters its default route, which is used again
      changes route at plan.py:4: route.append(name)
      used again at plan.py:12: add_stop("Abu")
      needs a shallow copy (depth 1)

    plan.py:13: by_road alters STOCK, which is used again
      changes the entry STOCK["north"]["water"] at plan.py:9: trial["north"]["water"] = 0
      used again at plan.py:14: print(STOCK)
      needs a copy of depth 2

    Inputs that are used again: 2 altered, 0 possibly altered.

    """
  expect_suggestions("--suggest plan.py", source, 1, expected)
}

test "a method's object is wrapped like any argument" with scenarios {
  source = """
    class Convoy:
        def __init__(self):
            self.stops = []

        def visit(self, camp):
            self.stops.append(camp)

    convoy = Convoy()
    convoy.visit("Kora")
    print(convoy.stops)
    """
  expected = """
    plan.py:2: def Convoy.__init__
      self: changed; needs a shallow copy (depth 1)
        changes the field self.stops at plan.py:3: self.stops = []
    plan.py:5: def Convoy.visit
      self: changed; needs a copy of depth 2
        changes self.stops at plan.py:6: self.stops.append(camp)
      camp: not changed

    plan.py:9: Convoy.visit alters convoy, which is used again
      changes convoy.stops at plan.py:6: self.stops.append(camp)
      used again at plan.py:10: print(convoy.stops)
      needs a copy of depth 2
      use copy.deepcopy(convoy) in this call

    Inputs that are used again: 1 altered, 0 possibly altered.

    """
  expect_suggestions("--suggest plan.py", source, 1, expected)
}

test "a suggestion goes by the advice that marks leave" with scenarios {
  source = """
    import report

    def restock(stock):
        stock["north"]["water"] = 900

    def rank(camps):
        report.show(camps)  # who-changed: harmless
        camps.sort()

    stock = \{"north": \{"water": 0}}
    camps = ["Kora", "Abu"]
    restock(stock)  # who-changed: meant stock
    rank(camps)
    print(stock, camps)
    """
  expected = """
    plan.py:3: def restock
      stock: changed; needs a copy of depth 2
        changes the entry stock["north"]["water"] at plan.py:4: stock["north"]["water"] = 900
    plan.py:6: def rank
      camps: changed; needs a deep copy
        passes camps to unknown code at plan.py:7: report.show(camps)  # who-changed: harmless
        changes camps at plan.py:8: camps.sort()

    plan.py:13: rank alters camps, which is used again
      changes camps at plan.py:8: camps.sort()
      used again at plan.py:14: print(stock, camps)
      needs a shallow copy (depth 1)
      use copy.copy(camps) in this call

    Reports accepted by marks: 2.
    Inputs that are used again: 1 altered, 0 possibly altered.

    """
  expect_suggestions("--suggest plan.py", source, 1, expected)
}

test "--suggest and --no-marks go together in either order" with scenarios {
  source = """
    import report

    def restock(stock):
        stock["north"]["water"] = 900

    def rank(camps):
        report.show(camps)  # who-changed: harmless
        camps.sort()

    stock = \{"north": \{"water": 0}}
    camps = ["Kora", "Abu"]
    restock(stock)  # who-changed: meant stock
    rank(camps)
    print(stock, camps)
    """
  expected = """
    plan.py:3: def restock
      stock: changed; needs a copy of depth 2
        changes the entry stock["north"]["water"] at plan.py:4: stock["north"]["water"] = 900
    plan.py:6: def rank
      camps: changed; needs a deep copy
        passes camps to unknown code at plan.py:7: report.show(camps)  # who-changed: harmless
        changes camps at plan.py:8: camps.sort()

    plan.py:7: report.show may alter camps, which is used again
      passes camps to unknown code at plan.py:7: report.show(camps)  # who-changed: harmless
      used again at plan.py:8: camps.sort()
      needs a deep copy
      use copy.deepcopy(camps) in this call

    plan.py:12: restock alters stock, which is used again
      changes the entry stock["north"]["water"] at plan.py:4: stock["north"]["water"] = 900
      used again at plan.py:14: print(stock, camps)
      needs a copy of depth 2
      use copy.deepcopy(stock) in this call

    plan.py:13: rank alters camps, which is used again
      passes camps to unknown code at plan.py:7: report.show(camps)  # who-changed: harmless
      changes camps at plan.py:8: camps.sort()
      used again at plan.py:14: print(stock, camps)
      needs a deep copy
      use copy.deepcopy(camps) in this call

    Inputs that are used again: 2 altered, 1 possibly altered.

    """
  command = each("--no-marks --suggest plan.py", "--suggest --no-marks plan.py")
  expect_suggestions(command, source, 1, expected)
}

test "a pasted suggestion gives the all-clear" with scenarios {
  source = """
    import copy

    def load_trucks(stock):
        stock["north"]["water"] -= 200

    stock = \{"north": \{"water": 900}}
    for day in range(3):
        trial = stock.copy()
        load_trucks(copy.deepcopy(trial))
    """
  expected = """
    plan.py:3: def load_trucks
      stock: changed; needs a copy of depth 2
        changes the entry stock["north"]["water"] at plan.py:4: stock["north"]["water"] -= 200

    No altered input is used again.

    """
  expect_suggestions("--suggest plan.py", source, 0, expected)
}

test "the very same stock gets no suggestion, and meant doesn't accept it" with scenarios {
  source = """
    def drain(stock):
        stock["north"]["water"] -= 100
        return stock["north"]["water"]

    def run_all(trials):
        for trial in trials:
            print(drain(trial))

    stock = \{"north": \{"water": 500}, "south": \{"water": 300}}
    run_all([stock, stock])  # who-changed: meant stock
    print(stock)
    """
  expected = """
    plan.py:1: def drain
      stock: changed; needs a copy of depth 2
        changes the entry stock["north"]["water"] at plan.py:2: stock["north"]["water"] -= 100
    plan.py:5: def run_all
      trials: changed; needs a copy of depth 3
        changes the entry trials[*]["north"]["water"] at plan.py:2: stock["north"]["water"] -= 100

    plan.py:10: run_all alters [stock, stock], which is used again
      changes the entry [stock, stock][*]["north"]["water"] at plan.py:2: stock["north"]["water"] -= 100
      used again within the call, since several items or arguments share it
      needs a copy of depth 3

    Inputs that are used again: 1 altered, 0 possibly altered.

    """
  expect_suggestions(
    "--suggest plan.py",
    source,
    1,
    expected,
    "who-changed: plan.py:10: this mark accepts no report\n",
  )
}

test "a dataclass's replace is a shallow copy, and the suggestion wraps it" with scenarios {
  source = """
    from dataclasses import dataclass, replace

    @dataclass
    class Plan:
        convoy: str
        stock: dict

    def rename(plan):
        plan.convoy = "spare"

    def load(plan):
        plan.stock["water"] -= 100

    base = Plan("none", \{"water": 500})
    rename(replace(base, convoy="road"))
    load(replace(base, convoy="air"))
    print(base)
    """
  expected = """
    plan.py:8: def rename
      plan: changed; needs a shallow copy (depth 1)
        changes the field plan.convoy at plan.py:9: plan.convoy = "spare"
    plan.py:11: def load
      plan: changed; needs a copy of depth 2
        changes the entry plan.stock["water"] at plan.py:12: plan.stock["water"] -= 100

    plan.py:16: load alters replace(base, convoy='air'), which is used again
      changes the entry replace(base, convoy='air').stock["water"] at plan.py:12: plan.stock["water"] -= 100
      used again at plan.py:17: print(base)
      the shallow copy at plan.py:16 protects only the outer container
      needs a copy of depth 2
      use copy.deepcopy(replace(base, convoy='air')) in this call

    Inputs that are used again: 1 altered, 0 possibly altered.

    """
  expect_suggestions("--suggest plan.py", source, 1, expected)
}
