// Supposes that a function is run where it's handed over or looked up, and not called by name.
part of walk

fn blanks_for(passings: [Passing]) -> List<Passed> {
  passings.map(passing => Passed { value: Value(), passing })
}

fn Walk.takes_object(self, function: ScopeId) -> Bool {
  @program.class_of(function) is not none and @program.role(function) != :static_method
}

fn Walk.arguments_of(self, call: Supposed) -> List<Passed> {
  blanks = blanks_for(call.passings)
  if not @takes_object(call.function) { return blanks }

  receiver = if not call.owners.is_empty()
      and @program.scopes[call.function].parameters.first() is some(first) {
    Passed { value: union_of(call.owners, Value.at), source: first.name, route: :method_object }
  } else {
    Passed { value: Value() }
  }

  [receiver] + blanks
}

// The functions that a call may run once, in place of unknown code.
fn Walk.supposed_targets(
  edit self,
  targets: Targets,
  arguments: [Passed],
  at: Expr,
) -> List<Supposed> {
  passings = arguments.map(each => each.passing)
  named = targets.receivers.filter_map((code, _) => if code is :function(id) | :constructor(id) {
    id
  } else {
    none
  })

  (@functions_among(targets.callees.objects) + @wrappers_among(named))
    .filter(each => @follows(each.function, at))
    .map(each => Supposed { ..each, passings })
}

// Runs the functions that a call has been handed, any number of times.
fn Walk.run_handed(edit self, at: Expr) {
  if @current.handed.is_empty() { return }

  // That unknown code may change the call's arguments is no reason to say that they're used again.
  exposed =
    @set_aside_if(each => each.input.site == at.id and each.change.certainty.is_out_of_sight())

  // And a callee that knew its makers has shown whether those run again.
  informed = copy @current.informed
  from_makers = @set_aside_if(each => if each.input.site == at.id {
    each.input.holder is not none and each.input.callee is some(id) and informed.has(id)
  } else {
    informed.any((_, summary) => summary.exit.altered.has(each))
  })

  before = copy @state
  var calls = List<Supposed>(), runs = List<Map<Alteration, Value>>(), next = 0
  while next < @current.handed.size {  // One may hand over another, as its default.
    call = copy @current.handed.key_at(next)
    next += 1
    if not @follows(call.function, at) { continue }
    runs.push(@suppose_run(call, at))
    calls.push(call)
  }

  @current.handed.clear()

  // One run may use what another has altered, and the last one leaves it altered.
  for altered in runs { @state.add_altered(altered) }
  @suppose_uses(calls, at)
  if @state.add_altered(from_makers) {
    @suppose_uses(calls.filter(call => not @is_known_maker(call)), at)
  }

  for altered in runs { @state.add_altered(altered) }
  @state.add_altered(exposed)

  // Whatever they stored has served to find that, and would only tangle the rest.
  @state = State { ..before, altered: @state.altered }
}

// Whether the limit lets the function be followed at this call. If not, the report will say so.
fn Walk.follows(edit self, function: ScopeId, at: Expr) -> Bool {
  summary = @summary_of(function)
  shared = summary.reads.size + summary.uses.by_holder.size + summary.exit.altered.size
  @limit.spend(1 + shared + summary.fetched.effects.size + summary.exit.heap.link_count())
  @limit.follows(Candidate {
    function,
    is_method: @program.is_in_class(function),
    shared,
    site: at.id,
    at: @location(at),
  })
}

// A call that isn't followed loses the functions that it hands out, and what those that it runs
// have altered. One whose summary is too large loses just the first.
fn Walk.note_lost(edit self, callee: Summary, is_affordable: Bool, at: Expr) {
  is_lost = if is_affordable {
    callee.is_too_large and callee.hands_out_functions
  } else {
    callee.hands_out_functions
      or callee.exit.altered.any((each, _) => each.change.certainty == :if_called)
  }

  if is_lost { @limit.give_up(@location(at)) }
}

// The functions that it leaves in other scopes' variables don't count, as the tables have them.
fn hands_out_functions(exit: State, function: ScopeId) -> Bool {
  var out = exit.variables.get(Variable { scope: function, name: names.returned }) else Value()
  for root, _ in exit.heap.trees {
    if root is :parameter(_) { out.add(:stored(Place { root })) }
  }

  exit.heap.reach(out).any(object => object is :definition(_) | :callback(_, _) | :partial(_))
}

// Notes the functions in a value, for `run_handed`.
fn Walk.hand_over(edit self, value: Value) {
  @current.handed.extend(@functions_among(@state.heap.reach(value)))
}

// Notes what a callee calls, or gives to unknown code, among the objects that it's passed.
fn Walk.note_handed(edit self, edit translation: Translation, callee: Summary) {
  var handed = Value()
  for root, changes in callee.changes.by_root {
    exposed = changes.keys().filter(change => change.certainty.is_out_of_sight())
    if root is :outer(variable) {
      // The callee looks these up for itself, but this function may yet give them new values.
      if variable.scope == @function and not exposed.is_empty() { @note_table(variable) }
      continue
    }

    for change in exposed {
      handed.include(@translate(edit translation, change.place.top()))
    }
  }

  @hand_over(handed)
}

// Whether it's a method that's seen to change something in one of its object's fields.
fn Walk.changes_held_data(edit self, function: ScopeId) -> Bool {
  @program.class_of(function) is not none
    and @program.role(function) == :method
    and not @is_builder(function)
    and @summary_of(function).changes.to_argument(0, :ordinary).keys().any(is_to_held_data)
}

fn is_to_held_data(change: Change) -> Bool {
  change.certainty == :known and (change.place.is_deep or not change.place.path.is_empty())
}

fn Walk.has_method(self, place: Place, method: ScopeId) -> Bool {
  @having_member(Value.at(place), @program.scopes[method].name)
    .any(((_, _, member)) => @program.class_of(method) == member.scope)
}

fn Walk.suppose_uses(edit self, calls: [Supposed], at: Expr) {
  var variables = Set<Variable>()
  for call in calls {
    variables.add_all(@summary_of(call.function).reads)
    @use_all(union_of(call.owners, Value.at), at)
    @use_fetched(call.function, is_followed: false, at)
    @use_defaults(call.function, @arguments_of(call), at)
  }

  @use_variables(variables, at)
}

// Returns what a direct call would alter, with each change in doubt.
fn Walk.suppose_run(edit self, call: Supposed, at: Expr) -> Map<Alteration, Value> {
  if call.owners.is_empty() and not @may_alter_shared_data(call.function) { return Map() }

  earlier = replace(edit @state.altered, Map())
  before = copy @state
  @run_in_doubt(
    call.doubt,
    walk => walk.run_function(call.function, walk.arguments_of(call), :supposed, at),
  )

  var altered = Map<Alteration, Value>()
  for alteration, objects in @state.altered {
    if alteration.input.route == :method_object and not is_to_held_data(alteration.change) {
      continue
    }

    altered.get_or_insert(alteration.in_doubt(call.doubt), Value()).include(objects)
  }

  // A harmless line leaves callers no other word of what a method does to its object.
  if @marks.has_harmless and call.owners.any(owner => @is_cleared(owner.root)) {
    @record_for_callers(altered.filter((each, _) => each.input.route == :method_object))
  }

  // What it stores is kept only if that may lead to a new object that it altered, as a cache does.
  roots = altered.values().flat_map(objects => objects.places()).map(place => place.root)
  if roots.all(root => root is not :made(_) or before.heap.trees.has(root)) { @state = before }
  @state.altered = earlier
  altered
}

fn Walk.may_alter_shared_data(edit self, function: ScopeId) -> Bool {
  summary = @summary_of(function)
  parameters = @program.scopes[function].parameters
  not summary.fetched.effects.is_empty()
    or not summary.exit.altered.is_empty()
    or summary.changes.by_root.any(
      (root, _) => root is :parameter(index) and parameters[index].fallback is not none
    )
}
