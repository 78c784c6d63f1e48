# Reviews

## 2027-01-09, at 4a46e50
I ran about 290 small programs both in Python and through the command. They covered aliases, copies,
loops, exceptions, classes, kinds of later use, marks and `--suggest`. I also tried odd encodings
and line endings, a pipe, a file named twice, a project inside its own copy, and tables of up to
5,000 depots, which took under a second. I didn't try the tangled packages or linked folders.

The inputs below follow these lines. "All-clear" is "No altered input is used again." and exit 0.

    def drain(stock):
        stock["north"]["water"] -= 100
        return stock["north"]["water"]
    stock = {"north": {"water": 500}, "south": {"water": 300}}

### Bugs, worst first
**1. Trials that are the very same stock get the all-clear, if a helper loops over them.**

    def compare(trials):
        for name, trial in trials.items():
            print(name, drain(trial))
    compare({"road": stock, "air": stock})

Python prints `road 400` and `air 300`. The call should be reported as using its data again within
the call (NOTES.md, rule 11), as it is with `stock.copy()` for each trial. It gets the all-clear. So
do looping helpers that are given `[stock, stock]`, `(stock, stock)`, a list with two `append`s of
it, or the stock twice by `*trials` or `**trials`, though `[stock] * 2` is reported.

Add `print(stock)` at the end, and there's a report, but two more things go wrong:
- `--suggest` offers `copy.deepcopy({'road': stock, 'air': stock})`. README.md says there's no line
  where the items share what's altered, unless that isn't seen. Pasted in, it gets the all-clear,
  and Python still prints `air 300`.
- `# who-changed: meant stock` on the call accepts it, with exit 0. README.md says that `meant`
  doesn't accept data that's used again within the call.

**2. Trials that are run in a dataclass's `__post_init__` get the all-clear.**

    from dataclasses import dataclass
    @dataclass
    class Comparison:
        stock: dict
        def __post_init__(self):
            for convoy in ("road", "air"):
                trial = self.stock.copy()
                print(convoy, drain(trial))
    Comparison(stock)

Python prints `road 400` and `air 300`. It should say that `drain` alters `trial`, and needs a copy
of depth 2 (rules 6 and 11), as it does for the same loop in an `__init__`. It gets the all-clear,
also when the field comes from a `default_factory`.

**3. Sharing and changes by way of `__dict__` get the all-clear.**

    from dataclasses import dataclass
    @dataclass
    class Plan:
        convoy: str
        stock: dict
    base = Plan("none", stock)
    for convoy in ("road", "air"):
        trial = Plan(**{**base.__dict__, "convoy": convoy})
        print(convoy, drain(trial.stock))
    print(base.stock)

Python prints `road 400`, `air 300` and the drained base. `drain` should be reported (rules 6 and
11), as it is with `Plan(**vars(base))`. It gets the all-clear, as does `Plan(**base.__dict__)`.
So does this, though the summary says that `put` changes "anything in depot":

    class Depot:
        def __init__(self): self.water = 500
    def put(depot, name, value): depot.__dict__[name] = value
    depot = Depot()
    put(depot, "water", 0)
    print(depot.water)

**4. The advised and suggested copy doesn't protect an object of an outside class.**

    import configparser
    def empty(depots): depots["north"] = {"water": "0"}
    depots = configparser.ConfigParser()
    depots["north"] = {"water": "500"}
    empty(depots)
    print(depots["north"]["water"])

It says "needs a shallow copy (depth 1)" and "use copy.copy(depots) in this call". With that pasted
in, Python still prints 0, and the command gives the all-clear. The advised copy has to protect the
data (rule 5), and the code shows the outside class. `copy.deepcopy` does protect it.

**5. An altered item that an inner loop reads in the next round gets the all-clear.**

    def take(depot): depot["water"] -= 100
    for depot in stock.values():
        print(sum(other["water"] for other in stock.values()))
        take(depot)

Python prints 800 and 700. `take` should be reported, since the depot that it altered is read in the
next round (rule 6), and it is with `print(stock)` in place of the sum. It gets the all-clear. So
does a loop that reads the last round's depot as `previous` or as `depots[i - 1]`.

**6. A valid file is refused, if a string in an f-string's braces has a no-break space.**

    print(f"{format(1000, ',').replace(',', '_')} L")

Put the character U+00A0 itself in place of the `_`, as for French numbers. Python 3.11 runs that,
so it should be read. The command says "Unable to avoid backslash in f-string expression part", of
line 1 wherever it is, and exits with 2. None of that file is analyzed.

### Gaps for the owner to decide
Each of these gets the all-clear, though Python shows the changed data. README.md or NOTES.md names
them, or assumes them away:
- `for name, litres in orders: take(stock[name], litres)`, where two orders name one depot.
- `for run in (depot.by_road, depot.by_air): run()`, where each does `self.water -= 100`, and
  `depot.water` is printed after each. A direct `depot.by_road()` is reported.
- `run_all(copy.deepcopy([stock] * 2))`, whose trials still drain each other.
- `for trial in itertools.repeat(stock, 2): drain(trial)`.
- `compare_pair([given, given])` after `given = stock or {}`.
- One file calls `drain(stock)` at top level, and another imports `stock` and prints it.
- A generator or `values()` view that's made before the call, and read after it.
- A function that looks up a missing key of a `defaultdict`, which adds it. It's "not changed".
- A callback that's stored over a method, as in `self.step = step`, and drains the stock.

Neither names this one: `total(rows)` uses up a `csv.DictReader` or a generator, so the next
scenario gets no rows. `rows` is "not changed", and it gets the all-clear.

## 2027-01-09, second review, at d2f950e
The code hasn't changed, so the bugs above still stand. I ran about 340 other small programs both in
Python and through the command: class scopes, inheritance, decorators, factories, the standard
library's helpers, imports and marks. I also tried about 35 ways to link and name files, long tables
and depots that all lead to each other. Python's own library, most of its tests and the packages
inside pip, 685 runs in all, gave no panic, and the slowest took 17 seconds.

The inputs follow the same `drain` and `stock` as above. Unless it says otherwise, Python prints 400
and then 300, and the command gives the all-clear.

### Bugs, worst first
**7. A long list or table of trials gets the all-clear, if a function returns it.**

    def make_trials():
        return {
            "convoy0": stock.copy(),
            "convoy1": stock.copy(),  # and so on, for 151 entries
        }
    for trial in make_trials().values():
        print(drain(trial))

`drain` should be reported, as it is with 150 entries. NOTES.md's rule 10 says that a direct call's
report is never given up, nor one for a long table, and that it says so where it gives up. There's
no such notice and no exit 3. A list of `{"convoy": …, "stock": base.copy()}` records is reported
at 100, and gets the all-clear at 101. README.md's only limit on such a table is 300 entries.

**8. A class's variable loses its data if it has the same name as the global that it's set from.**

    class Road:
        stock = stock.copy()
    class Air:
        stock = stock.copy()
    print(drain(Road.stock))
    print(drain(Air.stock))

The first `drain` should be reported (rules 6 and 11), as it is if the class's variable is named
`held`. `stock = stock` is missed too. So is `def __init__(self, s=stock)`, in a class that has a
property named `stock` further down.

**9. A class's or a module's variable is missed if it's reached by an unannotated parameter.**

    class Config:
        STOCK = {"north": {"water": 500}}
    def try_convoy(config):
        return drain(config.STOCK.copy())
    config = Config()
    print(try_convoy(config), try_convoy(config))

The same object is passed twice, and the first call drains it, so that should be reported (rules 6
and 11). It is with `config: Config`, or if `__init__` sets `STOCK`. It's missed too if the class
itself is passed, or an imported module that has a `STOCK`.

**10. A class's variable is missed if it's reached by `self.__class__` or `type(self)`.**

    class Planner:
        STOCK = {"north": {"water": 500}}
        def run(self):
            trial = self.__class__.STOCK.copy()
            return drain(trial)
    for convoy in ("road", "air"):
        print(Planner().run())

`drain` should be reported (rules 6 and 11), as it is with `self.STOCK` or `Planner.STOCK`.

**11. The stock that one of my own decorators caches or passes in is missed.**

    def memoize(function):
        cache = {}
        def wrapper(*args):
            if args not in cache: cache[args] = function(*args)
            return cache[args]
        return wrapper
    @memoize
    def load(): return {"north": {"water": 500}}
    for convoy in ("road", "air"):
        print(drain(load().copy()))

`drain` should be reported, since rule 6 covers caches, and this is no other library's. It is with
`load = memoize(_load)` in place of the `@`. The same goes for an `@with_trial` whose wrapper calls
`function(stock.copy())`: `road = with_trial(road)` is reported, and the `@` isn't.

**12. `meant` hides a shallow copy that's made by `**` or `*` in a call.**

    def variant(**depots): return depots
    for convoy in ("road", "air"):
        trial = variant(**stock)
        print(drain(trial))  # who-changed: meant trial

The report should stay (rule 13), as it does for `dict(**stock)`, and this isn't among the copies
that README.md says it can miss. It's accepted, with exit 0. So it is for `variant(*depots)`, and,
with the mark on the `def`, for `SimpleNamespace(**stock)` and a dataclass's `Trial(**stock)`.

**13. An import by way of a linked folder isn't followed, and nothing says so.**

The folder plans has a link `current -> v2`. plans/v2/data.py has `stock`, and
`def fresh(): return stock.copy()`. plans/main.py has `drain`, and this:

    from current.data import fresh
    for convoy in ("road", "air"):
        print(drain(fresh()))

`tmp/main plans` should report `drain` (rule 11), as it does with `from v2.data`. Every file was
read, no link is named, and it's the plain all-clear. A link inside a package, such as
`relief/common -> ../../common`, is named as passed over. But adding it to the command line, as
README.md says to, then gives the plain all-clear too. A real folder in its place is reported.

**14. The wrong inherited method is followed, for `super(Other, self)` and in some diamonds.**

    class Convoy:
        def load(self, stock): drain(stock)
    class DryRun(Convoy):
        def load(self, stock): pass
    class Real(DryRun):
        def load(self, stock): super(DryRun, self).load(stock)
    Real().load(stock)
    print(stock)

Python prints 400 for the north, so the call should be reported (rules 1 and 6). It's also missed
for `Both().load(stock)`, with `Both(Road, Air)`, `Road(Loads, Logged)` and `Air(Loads)`, where
`Loads.load` drains the stock and `Logged.load` does nothing. Python runs `Loads.load`.

**15. A change to objects that were counted by `Counter` is missed.**

    from collections import Counter
    class Truck:
        def __init__(self): self.fuel = 5
    def burn(trips: list):
        for truck, count in Counter(trips).items(): truck.fuel -= count
    truck = Truck()
    burn([truck, truck])
    print(truck.fuel)

Python prints 3, so the call should be reported (rules 1 and 6). With `list[Truck]` it's missed too.

**16. A folder that's named both by a link and by its own name is read twice.** After `ln -s p q`,
`tmp/main p q` prints each report twice, and doubles the count. NOTES.md says that a file that's
named twice is read once.

### Gaps for the owner to decide
README.md names these, or assumes them away, but planners could well write them. Each gets the
all-clear, though Python shows the changed data:
- `with trial() as t: drain(t)`, where `trial` is a `@contextmanager` that yields `stock.copy()`.
  A class whose `__enter__` returns that is reported.
- Trials that come from a factory, as in `compare(lambda: stock.copy())`, `compare(make_trial)`,
  `fresh = stock.copy`, `partial(dict, stock)` or an object's `__call__`.
- `load = functools.cache(_load)`, though `@functools.cache` is reported.
- A `unittest` class whose `setUp` makes a shallow copy, which each test drains.
- `dict(pairs)` in a helper, where the caller passes a list of pairs and drains the result.
- Drained stock that's read only by a `__str__` that fetches it, by `atexit`, or by `locals()`.

The docs don't name this one: where a dict's keys are my own objects, the suggested
`draw(copy.deepcopy(litres), north)` copies the keys too, so it fails with a `KeyError`.
