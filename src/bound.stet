// Follows the data that outside code is asked to pass to one of the program's functions.
part of walk

// Reports what the functions that a call of unknown code is given do to the data that it binds.
// Returns the partials that it makes of them.
fn Walk.suppose_binding(edit self, arguments: [Passed], at: Expr) -> Value {
  if @is_call_of(at, "functools", "partial")
      and arguments is [function, ..]
      and function.passing == :positional {
    runs = @runnables(function)
    for run in runs { @run_bound(run, [], arguments[1..], at) }
    if runs.is_empty() { @suppose_args(arguments, at) }
    return @partial(function, runs, arguments[1..], at)
  }

  @suppose_args(arguments, at)
  Value()
}

// The items of `args=` and the values of `kwargs=` may go to any function that's given along with
// them, alone or in a container.
fn Walk.suppose_args(edit self, arguments: [Passed], at: Expr) {
  named = if keyword(arguments, "kwargs") is some(mapping) { @values_of(mapping) } else { [] }
  readings = if keyword(arguments, "args") is some(extra) { @readings_of(extra) } else { [[]] }
  if (readings.flatten() + named).all(item => item.value.is_empty()) { return }

  var runs = Set<Runnable>()
  for argument in arguments {
    if argument.passing is :keyword("args") | :keyword("kwargs") { continue }
    runs.add_all(@runnables(argument))
    runs.add_all(@runnables(Passed { value: @state.heap.load(argument.value, :any_item) }))
  }

  for run in runs {
    parameters = @program.scopes[run.function].parameters
    keywords = named.map(each => each.passing)
    earlier = run.passings() + keywords
    for items in readings {
      passings = items.map(item => item.passing)
      for leading in matching.placings(parameters, earlier, passings) {
        @run_bound(run, leading, copy items + blanks_for(keywords), at)
      }

      @run_bound(run, [], blanks_for(passings) + copy named, at)
    }
  }
}

// An `args=` that's a dict or an object of the program's is the one item, as in `args=(stock)`.
fn Walk.readings_of(self, extra: Passed) -> List<List<Passed>> {
  lone = extra.value.places().filter(
    place => @seen_kinds(place)
      .any(kind => kind is :dict | :instance(_) and not @may_be_sequence(kind))
  )

  var readings: List<List<Passed>> = [@items_of(extra)]
  if not lone.is_empty() {
    readings.push([Passed { value: union_of(lone, Value.at), source: extra.source }])
  }

  readings
}

fn Walk.may_be_sequence(self, kind: Kind) -> Bool {
  kind is :tuple | :list | :unknown or (kind is :instance(class) and @classes.is_named_tuple(class))
}

// Where the keys aren't all known, the values are passed as `**options` would be.
fn Walk.values_of(self, mapping: Passed) -> List<Passed> {
  contents = @state.heap.contents(mapping.value)
  if not contents.copy_of.is_empty() or contents.slots.has(:any_item) {
    return [Passed { value: mapping.value, source: mapping.source, passing: :double_star }]
  }

  Set.of(contents.slots.keys()).union(contents.replaced).filter_map(step => {
    :key(name) = step else return none
    Passed {
      value: @state.heap.load(mapping.value, step),
      source: keyword(mapping.items, name)?.source else mapping.source + step.spelling(),
      passing: :keyword(name),
    }
  })
}

// Says how the code spells the values of a dict that's written out, by their keys.
fn written_values(argument: Argument) -> List<Passed> {
  var values = List<Passed>()
  match argument.value.form {
    :dict(entries) => for index, entry in entries {
      some(:text(key)) = entry.key?.form else continue
      values.push(Passed {
        value: Value(),
        source: argument.item_sources[index],
        passing: :keyword(key),
      })
    }
    :call(call) if call.source == "dict" => for each in call.arguments {
      values.push(Passed { value: Value(), source: each.source, passing: each.passing })
    }
    else => {}
  }

  values
}

// Evaluates a tuple or a list, and gives its items as the arguments that they will be.
fn Walk.display_arguments(
  edit self,
  items: [Expr],
  sources: [Text],
  at: Expr,
) -> (Value, List<Passed>) {
  (made, values) = @display(items, at)
  arguments = List.filled_by(items.size, index => if items[index].form is :starred(_) {
    value = @make_list(items[index], values[index])
    Passed { value, source: sources[index].trim_prefix("*"), passing: :star }
  } else {
    Passed { value: values[index], source: sources[index] }
  })

  (made, arguments)
}

// Where the number of items isn't known, they're passed as `*items` would be.
fn Walk.items_of(self, sequence: Passed) -> List<Passed> {
  if not sequence.items.is_empty() { return sequence.items }
  places =
    sequence.value.places().filter(place => @seen_kinds(place).any(kind => @may_be_sequence(kind)))
  value = union_of(places, Value.at)
  [some(size)] = Set.of(places.map(place => @size_of(place))).keys()
    else return [Passed { value, source: sequence.source, passing: :star }]

  List.filled_by(size, index => Passed {
    value: @state.heap.load(value, :position(index)),
    source: "{sequence.source}[{index}]",
  })
}

// Another scope's list may have grown since it was written out, but not its tuple.
fn Walk.size_of(self, place: Place) -> Size? {
  if place.is_deep or not place.path.is_empty() { return none }
  match place.root {
    :made(made) => try @notes.sizes.get(made)
    :outer(variable)
      if @program.namespaces[variable.scope].bindings.get(variable.name)
        is some([:assigned(_, Expr { form: :tuple(items), .. })]) => written_size(items)
    else => none
  }
}

fn written_size(items: [Expr]) -> Size? {
  if items.any(item => item.form is :starred(_)) { none } else { items.size }
}

// After `from module import *`, only the function's own name is known.
fn Walk.is_call_of(self, at: Expr, module: Str, function: Str) -> Bool {
  at.form is :call(call)
    and @program.meaning(@scope, call.callee).objects.any(
      object => object is :external(name) and (name == function or name == "{module}.{function}")
    )
}

// A helper may bind data to a function that it's given. So each of its parameters has a table, as a
// global does, of the functions that its callers pass.
fn in_table(function: ScopeId, place: Place) -> Place {
  :parameter(index) = place.root else return place
  Place { ..place, root: :outer(Variable { scope: function, name: names.parameter_table(index) }) }
}

// Fills those tables at a call of the helper.
fn Walk.note_runs(edit self, edit translation: Translation, callee: ScopeId, runs: Value) {
  for place in runs.places() {
    given = @translate(edit translation, place)
    for each in given.places() {
      if each.root is :parameter(_) { @summary.runs.add(:stored(each)) }
    }

    for object in given.objects {
      held = if object is :stored(each) { Object.stored(in_table(@function, each)) } else { object }
      @note_held(in_table(callee, place), Set.of([held]))
    }
  }
}

// Every run gets the same items, so whatever one run alters in them is used again.
// `leading` is what the function is passed before them.
fn Walk.run_bound(edit self, run: Runnable, leading: [Passing], items: [Passed], at: Expr) {
  earlier = List.filled(run.positions, Passing.positional) + leading
  blanks = blanks_for(earlier + items.map(each => each.passing))
  for index, item in items {
    if item.value.is_empty() { continue }

    // Even a copy that's made in the call's own arguments is kept, as a variable's would be.
    var arguments = copy blanks
    arguments[earlier.size + index] = Passed { ..item, route: :bound, is_variable: true }

    rehearsal =
      @rehearse(run.doubt, aside => aside.run_function(run.function, arguments, :sole, at))
    input = Input { site: at.id, callee: run.function, index, route: :bound }
    for _, altered in rehearsal.findings.inputs { @note_passed_on(input, altered) }
    @take_objections(rehearsal, each => if rehearsal.findings.inputs.has(each) {
      copy input
    } else {
      each
    })

    for alteration, _ in rehearsal.altered {
      _ = @findings.reuses.get_or_insert(Alteration { ..alteration, input }, :later(@location(at)))
    }
  }
}

// How an outside call passes each item to its function, if it's a kind of `map`.
fn Walk.mapping(self, at: Expr) -> Passing? {
  :call(call) = at.form else return none
  if call.callee.form is :attribute(_, name) { return library.pool_map(name) }
  if @is_call_of(at, "itertools", "starmap") { :star } else { none }
}

// An outside object's `map` passes its function the items, as the builtin does.
fn Walk.suppose_map(edit self, arguments: [Passed], at: Expr) -> List<Rehearsal> {
  passing = @mapping(at) else return []
  listed =
    arguments.filter(each => each.passing is :positional | :keyword("func") | :keyword("iterable"))
  [function, first, ..] = listed else return []
  containers = (if passing == :star { [first] } else { listed[1..] }).map(each => each.value)
  items = containers.map(each => @members(each))
  if items.all(each => each.is_empty()) { return [] }

  all = union_of(containers, each => each)
  @runnables(function).map(run => {
    var targets = Targets {}
    targets.add(:function(run.function))
    rehearsal = @rehearse(run.doubt, aside => aside.call_on_each(items, all, at, (walk, each) => {
      passed = each.map(item => Passed { ..item, passing, route: :mapped })
      walk.run_targets(
        targets,
        "",
        blanks_for(List.filled(run.positions, Passing.positional)) + passed,
        at,
      )
    }))

    for input, altered in rehearsal.findings.inputs { @note_passed_on(input, altered) }
    @take_objections(rehearsal, input => input)
    for alteration, reuse in rehearsal.findings.reuses {
      _ = @findings.reuses.get_or_insert(alteration, reuse)
    }

    // Only a caller can tell whether the items of an argument share what's changed.
    @record_for_callers(rehearsal.altered)
    rehearsal
  })
}

// Puts in the summary what supposed runs do to this function's arguments.
fn Walk.record_for_callers(edit self, altered: Map<Alteration, Value>) {
  for each, objects in altered {
    for place in objects.places() {
      if place.root is :parameter(_) { @record(Change { ..each.change, place }, each.cause) }
    }
  }
}

// The results of a `map` are unknown code's, so to read them is to use whatever the runs returned.
fn Walk.watch_mapped(edit self, rehearsal: Rehearsal, results: Value) {
  returned = PlaceIndex.of(rehearsal.returned)
  for alteration, objects in rehearsal.altered {
    edit watched = @state.altered.get_or_insert(alteration, Value())
    watched.include(objects)
    if returned.overlaps_any(objects) {
      watched.include(results.map_places(place => place.child(:any_item).with_contents()))
    }
  }
}

fn Walk.note_passed_on(edit self, input: Input, altered: AlteredInput) {
  edit noted = @findings.inputs.get_or_insert(input, altered)
  noted.changes.add_all(altered.changes)
  noted.uncopied.add_all(altered.uncopied)
}
