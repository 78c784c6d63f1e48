// Objects whose classes are outside the given files.
import server/scenarios
import ../main { expect_report }
import ./scenes { findings_in, reported_in_body }

test "an outside object that goes straight to outside code isn't reported" {
  call = each("x.take(200)", "x.get('north')", "mystery(x)", "connect().merge(x)")
  expect reported_in_body("x = read_csv()\n{call}\nshow(x)") == ""
}

test "nor is a date or a path, which can't change" {
  source = """
    from datetime import date
    from pathlib import Path
    START = date.today()
    def label(x, start=START): mystery(x, start)
    def f(day: date):
      folder = Path('plans')
      for n in range(3): label(day); label(folder); label(START)
    """
  expect findings_in(source).is_empty()
}

test "stock that's imported from a file that wasn't given is watched too" {
  start = "from depots import STOCK, send\n"
  expect findings_in(start + "drain(STOCK); show(STOCK)") is [_]
  expect findings_in(start + "def f(): drain(STOCK)\nf(); f()") is [_]
  expect findings_in(start + "def f(x=STOCK): x.take(1)\nf(); f()") is [_]
  expect findings_in(start + "drain(copy.deepcopy(STOCK)); STOCK.take(1); send(STOCK); show(STOCK)")
    .is_empty()
}

test "an annotation with an outside class doesn't hide a call" with scenarios {
  source = """
    from depots import Ledger

    def ration(stock: Ledger):
        stock.take(200)

    def trial(stock: Ledger):
        ration(stock)
        print(stock)
    """
  expected = """
    plan.py:3: def ration
      stock: may be changed; needs a deep copy
        passes stock to unknown code at plan.py:4: stock.take(200)
    plan.py:6: def trial
      stock: may be changed; needs a deep copy
        passes stock to unknown code at plan.py:4: stock.take(200)

    plan.py:7: ration may alter stock, which is used again
      passes stock to unknown code at plan.py:4: stock.take(200)
      used again at plan.py:8: print(stock)
      needs a deep copy

    Inputs that are used again: 0 altered, 1 possibly altered.

    """
  expect_report(source, 1, expected)
}

test "an in-place operator passes an outside object to unknown code" with scenarios {
  source = """
    from depots import Ledger

    def ration(stock: Ledger):
        stock -= 200

    def preview(stock: Ledger):
        stock = stock - 200
        return stock
    """
  expected = """
    plan.py:3: def ration
      stock: may be changed; needs a deep copy
        passes stock to unknown code at plan.py:4: stock -= 200
    plan.py:6: def preview
      stock: not changed

    No altered input is used again.

    """
  expect_report(source, 0, expected)
}

test "an in-place operator can't change a date or a path" with scenarios {
  source = """
    from datetime import date, timedelta
    from pathlib import Path

    def postpone(day: date, folder: Path, stops=None):
        day += timedelta(days=1)
        folder /= "late"
        if stops is None:
            stops = []
        stops.append("north")

    postpone(date(2027, 1, 8), Path("plans"))
    postpone(date(2027, 1, 9), Path("plans"))
    """
  expected = """
    plan.py:4: def postpone
      day: not changed
      folder: not changed
      stops: changed; needs a shallow copy (depth 1)
        changes stops at plan.py:9: stops.append("north")

    No altered input is used again.

    """
  expect_report(source, 0, expected)
}

test "stock that a helper adds to an outside object goes to unknown code" with scenarios {
  source = """
    import ledger
    def save(db, stock):
        db.add(stock)
    stock = \{"north": \{"water": 900}}
    save(ledger.connect(), stock)
    print(stock)
    """
  expected = """
    plan.py:2: def save
      db: changed; needs a shallow copy (depth 1)
        changes db at plan.py:3: db.add(stock)
      stock: not changed

    plan.py:5: save may alter stock, which is used again
      passes stock to unknown code at plan.py:3: db.add(stock)
      used again at plan.py:6: print(stock)
      needs a deep copy

    Inputs that are used again: 0 altered, 1 possibly altered.

    """
  expect_report(source, 1, expected)
}
