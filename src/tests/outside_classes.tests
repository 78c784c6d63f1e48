// Objects whose classes are outside the given files.
import ./scenes { findings_in, reported_in_body }

test "an outside object that goes straight to outside code isn't reported" {
  call = each("x.take(200)", "x.get('north')", "mystery(x)", "connect().merge(x)")
  expect reported_in_body("x = read_csv()\n{call}\nshow(x)") == ""
}

test "nor is a date or a path, which can't change" {
  source = """
    from datetime import date
    from pathlib import Path
    START = date.today()
    def label(x, start=START): mystery(x, start)
    def f(day: date):
      folder = Path('plans')
      for n in range(3): label(day); label(folder); label(START)
    """
  expect findings_in(source).is_empty()
}

test "stock that's imported from a file that wasn't given is watched too" {
  start = "from depots import STOCK, send\n"
  expect findings_in(start + "drain(STOCK); show(STOCK)") is [_]
  expect findings_in(start + "def f(): drain(STOCK)\nf(); f()") is [_]
  expect findings_in(start + "def f(x=STOCK): x.take(1)\nf(); f()") is [_]
  expect findings_in(start + "drain(copy.deepcopy(STOCK)); STOCK.take(1); send(STOCK); show(STOCK)")
    .is_empty()
}
