// Supposes that a function is run where it's handed to code that may call it.
part of walk

// Unknown code gets the value, or a callee calls it. So its functions may run any number of times.
fn Walk.hand_over(edit self, value: Value, at: Expr) {
  is_in_run = not @handed.is_empty()  // That of a handed function, whose default may be another.
  @handed.extend(@functions_among(@state.heap.reach(value)))
  if is_in_run or @handed.is_empty() { return }

  // That unknown code may change the call's arguments is no reason to say that they're used again.
  exposed = @state.altered.filter(
    (each, _) => each.input.site == at.id and each.change.certainty.is_out_of_sight()
  )
  @state.altered.retain((each, _) => not exposed.has(each))

  // One run may use what another has altered, and the last one leaves it altered.
  var done = 0
  while done < @handed.size {
    @suppose_run(copy @handed.key_at(done), :uncalled, [], at)
    done += 1
  }

  for function in @handed.keys() { @suppose_use(function, [], at) }
  for function in @handed.keys() { @suppose_run(function, :uncalled, [], at) }
  @handed.clear()
  @state.add_altered(exposed)
}

// What a callee calls, or gives to unknown code, among the objects that it's passed.
fn Walk.handed_on(edit self, edit translation: Translation, callee: Summary) -> Value {
  var handed = Value()
  if not @is_supposing { return handed }
  for root, changes in callee.changes.by_root {
    if root is not :parameter(_) { continue }
    for change, _ in changes {
      if change.certainty.is_out_of_sight() {
        handed.include(@translate(edit translation, change.place.top()))
      }
    }
  }

  handed
}

fn Walk.functions_among(self, objects: Set<Object>) -> List<ScopeId> {
  objects.filter_map(object => {
    :definition(id) = object else return none
    if @program.is_class(id) { none } else { id }
  })
}

fn Walk.suppose_use(edit self, function: ScopeId, arguments: [Passed], at: Expr) {
  @use_fetched(function, is_followed: false, at)
  @use_defaults(function, arguments, at)
  @use_variables(function, at)
}

// Alters what a direct call would, but leaves each change in doubt. The arguments have gone to
// unknown code already, so here they only tell which defaults are used.
fn Walk.suppose_run(edit self, function: ScopeId, doubt: Doubt, arguments: [Passed], at: Expr) {
  summary = @summary_of(function)
  if summary.fetched.effects.is_empty()
      and summary.exit.altered.is_empty()
      and @program.scopes[function].parameters.all(each => each.fallback is none) {
    return
  }

  earlier = replace(edit @state.altered, Map())
  logged = replace(edit @fetched, FetchLog())
  reuses = replace(edit @findings.reuses, Map())
  effort = @effort
  blanks = arguments.map(each => Passed { value: Value(), passing: each.passing })
  _ = @run_function(function, blanks, :possible, at)
  @effort = effort

  for alteration, reuse in replace(edit @findings.reuses, reuses) {
    _ = @findings.reuses.get_or_insert(alteration.in_doubt(doubt), reuse)
  }

  for fetched, effect in replace(edit @fetched, logged).effects {
    @fetched.add(FetchedChange { ..fetched, change: fetched.change.in_doubt(doubt) }, effect)
  }

  for alteration, objects in replace(edit @state.altered, earlier) {
    @state.altered.get_or_insert(alteration.in_doubt(doubt), Value()).include(objects)
  }
}
