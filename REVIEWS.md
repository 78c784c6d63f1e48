# Reviews

## 2027-01-09, at 4a46e50
I ran about 290 small programs both in Python and through the command. They covered aliases, copies,
loops, exceptions, classes, kinds of later use, marks and `--suggest`. I also tried odd encodings
and line endings, a pipe, a file named twice, a project inside its own copy, and tables of up to
5,000 depots, which took under a second. I didn't try the tangled packages or linked folders.

The inputs below follow these lines. "All-clear" is "No altered input is used again." and exit 0.

    def drain(stock):
        stock["north"]["water"] -= 100
        return stock["north"]["water"]
    stock = {"north": {"water": 500}, "south": {"water": 300}}

### Bugs, worst first
**1. Trials that are the very same stock get the all-clear, if a helper loops over them.**

    def compare(trials):
        for name, trial in trials.items():
            print(name, drain(trial))
    compare({"road": stock, "air": stock})

Python prints `road 400` and `air 300`. The call should be reported as using its data again within
the call (NOTES.md, rule 11), as it is with `stock.copy()` for each trial. It gets the all-clear. So
do looping helpers that are given `[stock, stock]`, `(stock, stock)`, a list with two `append`s of
it, or the stock twice by `*trials` or `**trials`, though `[stock] * 2` is reported.

Add `print(stock)` at the end, and there's a report, but two more things go wrong:
- `--suggest` offers `copy.deepcopy({'road': stock, 'air': stock})`. README.md says there's no line
  where the items share what's altered, unless that isn't seen. Pasted in, it gets the all-clear,
  and Python still prints `air 300`.
- `# who-changed: meant stock` on the call accepts it, with exit 0. README.md says that `meant`
  doesn't accept data that's used again within the call.

**2. Trials that are run in a dataclass's `__post_init__` get the all-clear.**

    from dataclasses import dataclass
    @dataclass
    class Comparison:
        stock: dict
        def __post_init__(self):
            for convoy in ("road", "air"):
                trial = self.stock.copy()
                print(convoy, drain(trial))
    Comparison(stock)

Python prints `road 400` and `air 300`. It should say that `drain` alters `trial`, and needs a copy
of depth 2 (rules 6 and 11), as it does for the same loop in an `__init__`. It gets the all-clear,
also when the field comes from a `default_factory`.

**3. Sharing and changes by way of `__dict__` get the all-clear.**

    from dataclasses import dataclass
    @dataclass
    class Plan:
        convoy: str
        stock: dict
    base = Plan("none", stock)
    for convoy in ("road", "air"):
        trial = Plan(**{**base.__dict__, "convoy": convoy})
        print(convoy, drain(trial.stock))
    print(base.stock)

Python prints `road 400`, `air 300` and the drained base. `drain` should be reported (rules 6 and
11), as it is with `Plan(**vars(base))`. It gets the all-clear, as does `Plan(**base.__dict__)`.
So does this, though the summary says that `put` changes "anything in depot":

    class Depot:
        def __init__(self): self.water = 500
    def put(depot, name, value): depot.__dict__[name] = value
    depot = Depot()
    put(depot, "water", 0)
    print(depot.water)

**4. The advised and suggested copy doesn't protect an object of an outside class.**

    import configparser
    def empty(depots): depots["north"] = {"water": "0"}
    depots = configparser.ConfigParser()
    depots["north"] = {"water": "500"}
    empty(depots)
    print(depots["north"]["water"])

It says "needs a shallow copy (depth 1)" and "use copy.copy(depots) in this call". With that pasted
in, Python still prints 0, and the command gives the all-clear. The advised copy has to protect the
data (rule 5), and the code shows the outside class. `copy.deepcopy` does protect it.

**5. An altered item that an inner loop reads in the next round gets the all-clear.**

    def take(depot): depot["water"] -= 100
    for depot in stock.values():
        print(sum(other["water"] for other in stock.values()))
        take(depot)

Python prints 800 and 700. `take` should be reported, since the depot that it altered is read in the
next round (rule 6), and it is with `print(stock)` in place of the sum. It gets the all-clear. So
does a loop that reads the last round's depot as `previous` or as `depots[i - 1]`.

**6. A valid file is refused, if a string in an f-string's braces has a no-break space.**

    print(f"{format(1000, ',').replace(',', '_')} L")

Put the character U+00A0 itself in place of the `_`, as for French numbers. Python 3.11 runs that,
so it should be read. The command says "Unable to avoid backslash in f-string expression part", of
line 1 wherever it is, and exits with 2. None of that file is analyzed.

### Gaps for the owner to decide
Each of these gets the all-clear, though Python shows the changed data. README.md or NOTES.md names
them, or assumes them away:
- `for name, litres in orders: take(stock[name], litres)`, where two orders name one depot.
- `for run in (depot.by_road, depot.by_air): run()`, where each does `self.water -= 100`, and
  `depot.water` is printed after each. A direct `depot.by_road()` is reported.
- `run_all(copy.deepcopy([stock] * 2))`, whose trials still drain each other.
- `for trial in itertools.repeat(stock, 2): drain(trial)`.
- `compare_pair([given, given])` after `given = stock or {}`.
- One file calls `drain(stock)` at top level, and another imports `stock` and prints it.
- A generator or `values()` view that's made before the call, and read after it.
- A function that looks up a missing key of a `defaultdict`, which adds it. It's "not changed".
- A callback that's stored over a method, as in `self.step = step`, and drains the stock.

Neither names this one: `total(rows)` uses up a `csv.DictReader` or a generator, so the next
scenario gets no rows. `rows` is "not changed", and it gets the all-clear.
