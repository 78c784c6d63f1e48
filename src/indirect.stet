// Finds the code that a value may run, where that isn't called by name. The second stage asks three
// things of such code, and each needs to know something else about it:
//
//  - What may a run alter in shared data? That takes a `Supposed` call, which has no arguments but
//    a method's object, as the rest have gone to unknown code. handed.stet makes those calls.
//  - Which parameter gets the data that outside code passes on? That takes a `Runnable`, which says
//    which ones are filled already. bound.stet gives it the data.
//  - What does the result share? That takes a `Maker`, which holds the very data that's bound, and
//    may be a builtin, a container's `copy` or a cache too. makers.stet runs it.
//
// So one value may be all three. Each starts from what `callable` finds in the value's objects.
part of walk

// A call that may be made. Its arguments have gone to unknown code already, so here they only tell
// which defaults are used.
data Supposed {
  function: ScopeId,
  doubt: Doubt,
  owners: List<Place> = [],  // the objects that a method may be bound to, where that matters
  passings: List<Passing> = [],
  // One of the program's decorators put it around the function that's called.
  is_wrapper: Bool = false,
}

// Which of those three things is asked.
type Purpose = changes | binding | result

// The callbacks, partials and makers that a call of one object may run.
data Callable {
  own: Value = Value(),
  in_tables: Set<Object> = Set(),  // what any code has put at its place in a shared variable
}

// Only a caller knows what an argument runs, so the summary asks it. For the changes, it's enough
// that the argument is seen to go to unknown code.
fn Walk.callable(edit self, object: Object, purpose: Purpose) -> Callable {
  :stored(place) = object else return Callable { own: @callbacks(object) }
  match purpose {
    :binding if place.root is :parameter(_) => {
      @summary.runs.add(object)
      Callable { in_tables: @look_up(in_table(@function, place)) }
    }
    :result if @is_passed_in(place) => {
      @summary.called.add(object)
      Callable { own: @call_methods(place) }
    }
    else => Callable { own: @callbacks(object), in_tables: @look_up(place) }
  }
}

// The functions that a call of the object itself runs. For an argument, that's left to the caller.
fn Walk.callbacks(self, object: Object) -> Value {
  match object {
    :callback(_, _) | :partial(_) | :maker(_) => Value.of(object)
    :definition(class) if @program.is_class(class) => union_of(
      ["__init__", "__post_init__"].filter_map(name => @classes.member(class, name)),
      member => @methods_in(member),
    )
    :definition(id) => Value.of(:callback(id, :uncalled))
    :stored(place) if place.root is not :parameter(_) => @call_methods(place.top())
    else => Value()
  }
}

fn Walk.call_methods(self, place: Place) -> Value {
  union_of(@having_member(Value.at(place), "__call__"), ((_, _, member)) => @methods_in(member))
}

// The tables stay the same throughout a walk.
fn Walk.look_up(edit self, place: Place) -> Set<Object> {
  if place.root is not :outer(_) { return Set() }
  if @notes.looked_up.get(place) is some(known) { return known }
  found = @tables.look_up(place, edit @depends_on.tables)
  @notes.looked_up[place] = found
  found
}

// Whether it's in an argument of this function, or of one that this is defined in.
fn Walk.is_passed_in(self, place: Place) -> Bool {
  :outer(variable) = place.root else return place.root is :parameter(_)
  @program.scopes[variable.scope].parameters.any(each => each.name == variable.name)
}

// The program's functions that any of these objects may be, and their wrappers.
fn Walk.functions_among(edit self, objects: Set<Object>) -> List<Supposed> {
  calls = @plain_functions_among(objects)
  calls + @wrappers_among(calls.filter(call => call.doubt == :uncalled).map(call => call.function))
}

fn Walk.plain_functions_among(edit self, objects: Set<Object>) -> List<Supposed> {
  var owners = Map<Object, List<Place>>(), instances = List<Place>()
  for object in objects {
    found = @callable(object, :changes)
    for callback in found.own.objects { _ = owners.get_or_insert(callback, []) }
    :stored(place) = object else continue
    if @kinds(place.top()).any(kind => kind is :instance(_)) { instances.push(place.top()) }
    for callback in found.in_tables { owners.get_or_insert(callback, []).push(place) }
  }

  var calls = List<Supposed>()
  for callback, in_tables in owners {
    // A partial's function was run where it was bound.
    :callback(function, doubt) = callback else continue
    bound = if @changes_held_data(function) {
      in_tables + instances.filter(place => @has_method(place, function))
    } else {
      []
    }

    calls.push(Supposed { function, doubt, owners: bound })
  }

  calls
}

// The program's functions that an argument may be.
fn Walk.runnables(edit self, argument: Passed) -> Set<Runnable> {
  // A method's value has all that its object holds, and the functions among that aren't meant.
  var value = copy argument.value
  if argument.attribute is some((owner, name))
      and @having_member(owner, name).any(((_, _, member)) => not @methods_in(member).is_empty()) {
    value = @bound_methods(owner, name)
  }

  var runs = Set<Runnable>()
  for object in value.objects {
    // A method that's taken from its class has no object yet.
    is_unbound =
      object is :definition(id) and not @program.is_class(id) and @program.role(id) != :class_method
    found = @callable(object, :binding)
    for each in found.own.objects.union(found.in_tables) {
      if each is :partial(run) { runs.add(run) }
      :callback(function, doubt) = each else continue
      positions = if @takes_object(function) and not is_unbound { 1 } else { 0 }
      runs.add(Runnable { function, doubt, positions })
    }
  }

  runs
}

// The makers that a value may be.
fn Walk.makers_in(edit self, value: Value, at: Expr) -> List<Maker> {
  var makers = Set<Maker>()
  for object in value.objects {
    // A class is a maker by itself, and not by way of its `__init__`.
    :stored(place) = object else {
      makers.extend(@as_makers(object, value, at))
      continue
    }

    if place.is_deep { continue }
    if @is_passed_in(place) {
      makers.extend(@making.known.filter_map(((at_place, maker)) => {
        if at_place.overlaps(place) { maker } else { none }
      }))
    }

    // A bound method's value has its object too, which isn't what's called.
    is_owner = value.objects.any(each => each is :callback(id, _) and @has_method(place, id))
    var found = @callable(object, :result)
    if is_owner { found.own = Value() }
    for each in found.own.objects.union(found.in_tables) {
      makers.extend(@as_makers(each, Value.at(place), at, is_owner: true))
    }
  }

  // A wrapper's function has been run already, by the call that names it.
  makers.keys().filter(maker => not (maker.code is :definition(id) and @making.wrapped.has(id)))
}

// A method's object is among the `owners`.
fn Walk.as_makers(
  edit self,
  object: Object,
  owners: Value,
  at: Expr,
  is_owner: Bool = false,
) -> List<Maker> {
  match object {
    :maker(maker) => [maker.value]
    :definition(id) => [Maker { code: :definition(id) }]
    :callback(id, :uncalled) if @is_builder(id) and @program.class_of(id) is some(class) => [
      Maker { code: :definition(class) },
    ]
    :callback(id, :uncalled) if @takes_object(id) and @returns_shared(id, is_bound: true) => {
      places = owners.places().filter(place => is_owner or @has_method(place.top(), id))
      owner = @hold(union_of(places, place => Value.at(place.top())), "self", at, id)
      [Maker { code: :definition(id), bound: [(:positional, owner)] }]
    }
    :callback(id, :uncalled) => [Maker { code: :definition(id) }]
    else => []
  }
}

// What a call of `partial` returns is both a Runnable and a Maker, since neither covers the other.
// Each of the function's `runs` may be given more data later, whatever it returns. A Maker has to
// hold its data, which is costly, so there's one only where the result may share that.
fn Walk.partial(
  edit self,
  function: Passed,
  runs: Set<Runnable>,
  given: [Passed],
  at: Expr,
) -> Value {
  union_of(runs.keys(), run => @partial_runnable(run, given))
    .union(@partial_makers(function, given, at))
}

// A loop may bind again and again, so this counts no more than there are parameters.
fn Walk.partial_runnable(self, run: Runnable, bound: [Passed]) -> Value {
  passings = run.passings() + bound.map(each => each.passing)
  if passings.has(:star) { return Value() }
  names = @program.scopes[run.function].parameters.map(each => each.name)
  Value.of(:partial(Runnable {
    ..run,
    positions: min(passings.count(each => each == :positional), names.size),
    keywords: names.filter(name => passings.has(:keyword(name))),
  }))
}

fn Walk.partial_makers(edit self, function: Passed, given: [Passed], at: Expr) -> Value {
  var makers = @makers_in(function.value, at)
  if at.form is :call(call) and call.arguments.first() is some(first) {
    makers.extend(@program.meaning(@scope, first.value).objects.filter_map(object => {
      :external(name) = object else return none
      if library.function(name) is none { none } else { Maker { code: :external(name) } }
    }))
  }

  makers.retain(
    maker => not (maker.code is :definition(id)
      and maker.known.is_empty()
      and not @returns_shared(id, is_bound: true))
  )
  if makers.is_empty() { return Value() }
  bound = List.filled_by(
    given.size,
    index => (given[index].passing, @hold(given[index].value, given[index].source, at, index)),
  )

  // A loop may bind again and again.
  here = @location(at)
  as_value(makers
    .filter(maker => not maker.bound_at.has(here))
    .map(maker => Maker { ..maker, bound: maker.bound + bound, bound_at: maker.bound_at + [here] }))
}
