# Notes

## Rules that must always hold
README.md gives the limits, which say where the program falls short of these.

1. If a function can change what I pass it, I'm told, even if it does so through an alias, a nested
   item or another function.
2. Assigning a new value to a parameter's name never counts as changing my data.
3. A shallow copy protects only the outer container.
4. A function that passes my input to unknown code is never declared harmless, and a true annotation
   never hides a call to my own function that really alters it.
5. A copy that's made as the report says protects my data, and where the data is bound to a
   function, it protects each run from the others. Where no copy of the input would, the call's
   report names the variable that needs one.
6. If a call alters my data and that data is used again, the call is reported, with the line that
   made the change. Only a mark of mine takes such a report away. That holds:
   - whether the data came by an argument, a default or a cache, was bound to the function, or was
     fetched by it;
   - whether my function was called by name, handed over or looked up;
   - whether the data is used by my later code, by the function's next run or by another trial that
     shares it, in a loop at top level, in a function or in another file;
   - for trials that are the very same object, come from a maker or were deep-copied all together.
     Trials that each have their own deep copy get no report.
7. My code is only read. It's never run or changed.
8. The plain all-clear is printed only if every file was read, no linked folder was passed over, no
   report was accepted and the run didn't stop early. Where it gives up for the sake of speed, it
   says so, and doesn't exit with 0. It never gives up a direct call's report, nor one because a
   plain list or table of scenarios is long.
9. A mark hides only what it names, and no `meant` mark hides a change that gets through a copy
   that's too shallow. Marks never change a summary, and with `--no-marks` they change nothing.
10. `--suggest` only adds a last line to some reports. That wraps an input that's written in the
    call, in a copy that's at least as deep as the printed advice. There's none where it wouldn't
    mend the call.
11. For my own decorators and the standard caches, stock that's reported with the `@` is reported
    without it, and the other way round.

## Other rules
### Summaries and advice
- `*args` and `**kwargs` are summarized by what happens to each argument in them.
- Functions with no parameters, and lambdas that change nothing, are left out of the summary.
- A part that's changed on several lines is shown with the first that was found.
- Data eight or more levels down is said to need a deep copy. So is data that's too tangled to
  follow in good time, and the report says so.
- `total += extra` is a change for a list, a set or a dict, and not for a number or a string. Where
  the code doesn't show which it is, the report gives both answers.
- A direct change, such as `stops.append(x)`, is in the summary but isn't reported as a call.
- A function that gives its own argument to `itertools.repeat` is summarized as passing it to
  unknown code.

### What counts as used again
- "Used again" means that the altered part is read, returned, or passed on, whole or inside
  something else, later or in a loop's next round. Reading only another key or field doesn't count.
- To read a named copy after the call is a use. A copy that's made in the call's own arguments isn't
  my data.
- Data is used again within a call if several items or arguments share it, or if the callee changes
  it by way of one input and then reads it by way of another. One run's effect on the next, in a
  handed or bound function, isn't that, so `meant` on the reported line accepts it.
- If a function changes one input and then reads another, as `compare(stock.copy(), stock)` may, the
  report is at the call that's given the shared data.
- Where a caller is seen to share two inputs, or two items of one, a change to one is a change to
  both, and what a function stores by way of one is found in the other.
- Where the items of an argument share what's altered, it's reported even if nothing else holds it.

### Trials
- A loop's items are taken to be different objects, so altering each in turn isn't reported. The
  items of `[stock] * 3`, `dict.fromkeys` or `itertools.repeat` aren't, nor is one that's put in
  twice, and that holds in any slice or copy of the container. The tuples of `product`,
  `combinations`, `permutations` and `pairwise` share theirs.
- Two values that may each be any of several objects are one item if they're spelled alike, as in
  `[given, given]`, or have just one object in common. An item that's taken out and put back isn't
  there twice.
- Trials that are the very same object, as in `compare({"road": stock, "air": stock})`, are used
  again within the call that goes through them.
- Sharing that any file's top level sets up, as in `TRIALS = [STOCK.copy() for _ in range(3)]`,
  counts in every function and in the files that import the data. What a function sets up counts in
  those inside it.
- A function may begin with a global as any top level leaves it, or as it is at any top-level call
  that reads it. So sharing that's undone in between, or that another script sets up, still counts.
- A function that loops over fetched trials, and changes what they share, is reported at its call.
- A deep copy's parts share among themselves what the copying code sees the original's share, by
  itself or in the globals that are set up. What's given to a method of a deep copy's part goes to
  unknown code. Where the copy's parts share something, a method that's given nothing is followed.

### Caches, defaults and fetched data
- The result of a `@cache`, `@lru_cache` or `@cached_property` is the same data each time. If it was
  altered as an argument or a default, each call uses it again. After `load = cache(read_stock)`
  it's named `load()`. A `@cached_property` has one for each object.
- A default that's used is an input of that call, and a later call that uses the same default uses
  it again. It's reported as "its default stock", with the parts spelled from the parameter's name.
  A call with `*items` or `**options` may use any default that it doesn't otherwise pass.
- A default that the code shows to be `None`, a number, a string, a date or a path is never
  reported.
- A fetched input is named as `load_stock()`, whatever the arguments, or by the variable that holds
  it. Its parts and its depth are counted from there.
- A class's variable counts as a global, named as `Depot.stock`. A cached method's result is named
  as `Planner.stock()`, and a default that a loader returns by its parameter. Where a cache holds a
  part of a global, the cache is named.
- A fetched input is reported at the call of the function that changed it, and not at the calls that
  lead there, nor if the same change is reported for an argument, there or at an inner call. An
  accepted report doesn't count for any of that.
- A later call uses the parts of a fetched input that it reads or sets. Only fetching or returning
  it isn't a use. Copying it, comparing it (even with `None`), or taking it as an argument or a
  default uses all of it, and so does a recursive function that reads any of it.
- A change starts from the variable's own name in `STOCK.get(depot).clear()`, `stock.STOCK[x] = 1`
  and `heapq.heappush(QUEUE, x)` too, but not in `load_stock()[x] = 1` or `dict(STOCK)[x].clear()`.
- If a function fetches data into a variable, and its nested function changes it by that name, it's
  the outer function's change. So is what a property, an operator or a `with` does to fetched data.

### My own classes
- A method's `self` is an input like any other, except while `__init__` is building it.
- What `__post_init__` alters in a field is reported for the argument that the field was given.
- Properties, attribute hooks such as `__getattr__`, indexing, iteration, `with`, `+ - * |` and the
  in-place operators run my own methods, where the object's class is known.
- `__getattr__` and `__setattr__` aren't run for a name that begins with an underscore. A descriptor
  that isn't written with a decorator is unknown code, and so is a `super()` with no method call. So
  is putting data in a function's attribute, or in one that a class doesn't declare.
- Where a property or a special method goes below its object's own fields, and the callee doesn't
  know the class, the call is said to change "anything in" that object, which needs a deep copy.
- A method of an object whose class isn't known may be any class's method of that name, whether it's
  called or handed over. What a callback returns counts as such an object.
- A report names the class's or the module's variable that needs a copy where the call is seen to
  pass an object of the class, the class itself or a module that was given.
- A call uses all of a class's or a module's variable if its function reads that as an attribute of
  an argument. To pass the object, the class or the module is no use of it otherwise.

### Outside objects
- Where the code shows that a value is of an outside class, every in-place operator passes it to
  unknown code, along with a right-hand side that can change. An annotation, a base class or a call
  of an outside name shows that. The standard numbers, strings, dates, times, durations and paths
  are never changed by one.
- To pass an object of an outside class straight to outside code isn't reported. Passing it to one
  of my functions is, or to code that may be mine, such as a callback. An object that unknown code
  returned, or that's imported by name from a file that wasn't given, counts as one of these.
- An outside object's `get`, `values`, `items` and `copy` share what it holds, as a dict's do.
- Where a call shows that a helper's receiver is such an object, what the helper gives to its `add`,
  `append`, `extend`, `update` or `setdefault` goes to unknown code, and that call is reported. So
  it does if the object's class inherits the method from an outside one. That covers the data that
  the helper is given or shares, but not what it makes for itself, and isn't in its summary. A
  receiver that may be any of more than four objects shows nothing.

### Functions that are handed over or looked up
- A function that's handed to unknown code, or to one of mine that calls it, is taken to run there
  any number of times, as in `pool.map(by_road, plans)` or `compare([by_road, by_air])`. One that's
  taken from a global's or an enclosing function's container, as in `SCENARIOS[name]()`, is taken to
  run at that call. That goes for lambdas and bound methods too. One that's only counted or stored
  isn't run.
- Such a report says "may alter" and "if it's called". Where a helper makes the change, it's at the
  helper's call. A change that's in doubt for another reason, such as unknown code, keeps its own
  words in place of "if it's called". A direct call's report gains a line for a sure change that
  only a handed or looked-up function uses.
- A handed function's defaults are all taken to be used, and what it reads is a use of what earlier
  calls, or the call that it's handed to, have altered. Its runs never change a summary.
- `getattr` with a computed name may find any method of the object's class, where that's known, or
  any top-level function of a given module, apart from names that begin with two underscores. That
  includes inherited methods, and functions that a module has imported from a given file. It doesn't
  go by how the name begins, as in `"by_" + mode`. Where only a helper's caller shows the class, the
  methods count as handed to the helper at that call.
- An object with `__call__` is run like a function, and a class runs its `__init__`. An object that
  goes to unknown code hands over the functions that it holds, but not its other methods.
- A bound method that changes something inside one of its object's fields is reported as altering
  `self`, unless that call is reported for an argument, and that isn't accepted. Setting one of
  those fields isn't.
- For the limit of 15 pieces of shared data, a method counts one for each shared variable that it
  reads, one more if it uses a part of that, and one for each change to shared data that a call
  inside it leaves behind. Makers and wrappers count as handed functions in all four limits.

### Bound and mapped data
- Bound data is what `partial` is given, by position or by keyword, and what unknown code gets as
  `args=` or `kwargs=` along with my function. If a run alters it, the call that binds it is
  reported.
- The values of `kwargs=` go by keyword. The items of `args=` fill the parameters in order, in any
  placing that leaves no required positional parameter after them. An `args=` that's seen to be a
  dict or an object of my own class is the one item, as in `args=(stock)` without its comma.
- Each bound item has its own report, whichever parameters it may fill. That's beside any report
  that the same data went to unknown code. Even a copy that's made in the call itself is reported.
- An item of `args=extra` is named `extra[0]`. Where the code doesn't show how many items there are,
  as for a parameter, a global list or a list that was changed, it's `extra[*]`, and may fill any
  positional parameter.
- A value of `kwargs=` is named as it's spelled in a dict that's written out there, or else as
  `options["stock"]`. Where the code doesn't show all the keys, as for a parameter or a global, it's
  `options[*]`, and may fill any parameter. A named tuple in `args=` is a tuple, and not one item.
- `args=` or `kwargs=` goes to every function of mine among that call's other arguments, or in a
  container that's one of them. Those, and the function that `partial` or `map` is given, may be a
  partial, or a parameter of my own helper. The report is then at the helper's line that binds the
  data.
- An outside object's `map`, `imap`, `imap_unordered` or `map_async` passes my function the items as
  the builtin `map` does. Its `starmap` and `starmap_async` spread each item over the parameters, as
  `itertools.starmap` does, and the parts and the depth are counted from the item.
- Where my helper gives an outside `map` the items of its argument, and they share what's altered,
  the helper's call is reported. It needs a deep copy, as the helper's summary says.

### Makers and decorators
- A maker may be a function, a lambda, a bound method, a container's `copy`, a `partial`, an object
  with `__call__`, or a class whose `__init__` copies fetched data. It's followed where the code
  shows which one a call is of, as in `compare(make_trial)`, `fresh = stock.copy` or
  `MAKERS[name]()`.
- A call of a maker counts as unknown code, for its arguments and in a summary. Its result is what a
  direct call's would be, so the report says "alters". Each call of a helper goes by the makers that
  it's handed there, and a call of a table by all that it may find.
- What a maker holds is named as it's spelled where it's bound, or as `self` for an object.
- An unfamiliar decorator, such as `@scheduler.job`, doesn't count as running its function. What one
  of my own decorators puts in a table is followed. A call of its function is taken to run both the
  function and the wrapper, and may return the result of either.

### Marks
- A mark has its own `#`, and may follow other comment text. Its names are plain identifiers, with
  commas between them. If a comment has `who-changed:` twice, the last may be a mark, and the line
  is named as ill-formed too.
- A mark names each input that has one of its names as a whole word, as `stock[name]` has `stock`.
- A mark on a `def` counts in any file. It doesn't accept a default, a cache's data, a handed or
  bound run, or a call further out. Those caches include cached properties and handwritten ones. It
  goes by what the calling function can see of where the data came from.
- A lambda that's in the summary counts as a `def`. A run by a builtin such as `map` is no direct
  call, and what `__post_init__` does to a field isn't done to a parameter.
- `meant` doesn't accept a change that may reach a part which a shallow copy still shares, whether
  the copy or the original is passed, and whether it was made there, in a callee, in a caller or in
  another file. A parameter is taken to be shared with no copy unless a call shows one.
- For that, a copy is any container that's given another's parts by a builtin, a slice, an operator
  or a loop, or that has a part in the slot that it was read from, as in `Plan(old.stock)`. So
  `hubs + camps`, `list(stock.values())`, a filtered dict and an index by name are copies. A sorted
  or filtered list is none, but a loop filters a list only by a lone `if`, or by an `if` that just
  says `continue`.
- A copy counts while the code can get at it, and once a part has been taken from it, as in
  `for depot in list(depots)`. Where its contents aren't shown, `stock["water"] -= litres` may reach
  a shared part, until `litres: int` or `harmless` says that it's a number.
- The functions that a `harmless` line hands over are still followed, and its `+=` is still reported
  where a caller shows that it's a list's.
- An accepted report doesn't count in the exit code. It's counted above the closing line, as in
  `Reports accepted by marks: 2.`, and an all-clear then begins "No other altered input". Where one
  call has several reports on the same data, each is counted as accepted by itself.
- Once a report is accepted, its change to fetched data counts as the calling function's own, so
  that function's call is reported in its place, and so on outward. That's so even if the call
  starts from the variable's name, as `DEPOT.take(200)` does, but not for a default that shares
  nothing.
- Standard error names each ill-formed mark, and each `meant` or `shared` that accepts nothing,
  apart from a `meant` on a `def`.

### Suggestions
- A suggestion goes by the printed advice, and by the deeper one if that depends on the types. The
  input is spelled as in the report's first line, even if it's a copy already, and a method's object
  is wrapped like an argument.
- There's none where the call has no one expression to wrap: for a default, fetched data, "each
  item" of a `map` or a `key=`, what's passed as `*items` or `**options`, or several arguments that
  are reported as "a or b". Nor is there for the `self` of `super().visit()` or of a handed or
  looked-up method, or for a dataclass's field that isn't given by an argument of its own.
- There's none where a copy in the call wouldn't mend it: for bound data, a report that says
  "copying the input doesn't protect", or an input whose own items share what's altered and meet it
  again within the call, as in `run_all([stock, stock])`. Two arguments that share data do get
  theirs.
- There's none for a generator, a dict's `keys()`, `values()` or `items()`, or a module, which
  `copy` refuses. A generator or a view gets one once it's in `list(…)`. Nor is there for a class, a
  function or a container's own method such as `route.append`, which `copy` gives back.
- Each report's suggestion goes by that report alone. So where bound or mapped data also went to
  unknown code, that report has one, and the report on the runs has none.

### Files
- A folder is searched for `.py` files, except in hidden folders and `site-packages`. A link with
  such a name, like `.venv`, isn't named as passed over, and nor is one that can't be followed. A
  link to a file, whose name ends in `.py` and that leads out of the folder, can't be read.
- A file that's named twice is read once. An import is looked for in the folders around the file,
  then in any other if just one has it, and then beside the file in its package. Only the first of
  those can hide a standard module.
