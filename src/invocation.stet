// The steps by which a function's summary is applied at a call of it, in their order.
part of walk

// Whether a function is the only code that a call can run, one of several, or just a guess. One
// that's only supposed to run is followed for what it alters, and adds no change to a summary.
type Dispatch = sole | possible | guessed | supposed

// One call of one of the program's functions.
data Invocation {
  function: ScopeId,
  summary: read Summary,
  arguments: [Passed],
  dispatch: Dispatch,
  at: read Expr,
}

// A translation remembers its answers, and they have to be of the data that the callee was given.
// So what the callee stores takes effect last, apart from what it would itself find again.
fn Walk.run_function(
  edit self,
  function: ScopeId,
  arguments: [Passed],
  dispatch: Dispatch,
  at: Expr,
) -> Value {
  summary = @summary_of(function)
  call = Invocation { function, summary: summary.value, arguments, dispatch, at }
  outer = @take_reads(call.summary)
  is_affordable = @can_afford(call.summary, dispatch)
  if dispatch != :supposed {
    if @is_supposing { @note_lost(call.summary, is_affordable, at) }
    if not is_affordable { return @run_untraced(call, outer) }
  }

  var translation = @translation(function, arguments, at)
  if dispatch != :supposed { @store_ahead(translation, call.summary, at) }
  if @is_supposing { @note_given_code(edit translation, call) }

  // What goes to an outside object is reported along with the other changes to the same argument.
  deposited = if is_affordable { @take_deposits(edit translation, call.summary) } else { Map() }
  earlier_changes = @summary.revisits.changed.size
  replayed = if is_affordable {
    @replay_changes(edit translation, call, deposited)
  } else {
    @give_up_on_changes(translation, call)
    Replayed {}
  }

  // The callee may itself use what it has altered, so all of that has to be watched first.
  @watch_the_rest(edit translation, call, replayed)
  if not replayed.is_shared { @notice_revisits(edit translation, call.summary.revisits) }
  @pass_on_revisits(edit translation, call.summary.revisits, earlier_changes)
  @take_result(edit translation, call, replayed)
}

// What the callee reads counts as read here, even if the call isn't followed. Returns that data.
fn Walk.take_reads(edit self, callee: Summary) -> Value {
  outer = union_of(callee.reads.keys(), variable => @value_of(variable))
  if callee.has_made { @summary.has_made = true }

  // A closure that this function has had made gets new variables each time.
  @note_read_by_makers(
    callee.read_by_makers.filter(each => each.scope == @function or not @state.variables.has(each))
  )
  @note_setup(callee.reads)
  outer
}

// A call that's too costly to follow may change its arguments, and the `outer` data that it reads.
fn Walk.run_untraced(edit self, call: Invocation, outer: Value) -> Value {
  @note_only_fetched(call.function, call.dispatch, call.at)
  @give_up_on_copies(call.summary, call.at)
  @expose(outer, @location(call.at), :untraced)
  @run_unknown(call.arguments, call.at, :untraced)
}

// A supposed call has no such way out, so the report has to say that it stopped there.
fn Walk.give_up_on_changes(edit self, translation: Translation, call: Invocation) {
  for root, _ in call.summary.changes.by_root {
    if root is :parameter(index) and not translation.parameters[index].is_empty() {
      @limit.give_up(@location(call.at))
    }
  }
}

// Notes the functions among the arguments that the callee may run, or bind data to.
fn Walk.note_given_code(edit self, edit translation: Translation, call: Invocation) {
  @note_handed(edit translation, call.summary)
  @hand_over_by_name(edit translation, call.summary, call.at)
  @note_runs(edit translation, call.function, call.summary.runs)
}

// What came of a callee's changes, for the steps that mustn't report them again.
data Replayed {
  to_arguments: List<Impact> = [],  // if the callee alters fetched data too, which may be the same
  to_variables: Map<Variable, List<Impact>> = Map(),
  deposited: Map<Root, List<Impact>> = Map(),  // of the inputs that it doesn't otherwise change
  is_shared: Bool = false,                     // It's reported for changing the same data twice.
}

// Makes the callee's changes to this function's objects, and watches the arguments that they alter.
fn Walk.replay_changes(
  edit self,
  edit translation: Translation,
  call: Invocation,
  take deposited: Map<Root, List<Impact>>,
) -> Replayed {
  var replayed = Replayed { deposited }
  var changed_before = Set<Place>()  // through an earlier argument
  for root, changes in call.summary.changes.by_root {
    if call.dispatch == :supposed and root is :outer(_) { continue }
    var impacts = @impacts_of(edit translation, call, changes)
    if root is :outer(variable) { replayed.to_variables[variable] = impacts }
    :parameter(index) = root else continue
    @mark_shared(edit translation, call.summary, edit impacts, edit changed_before)
    if impacts.any(impact => impact.is_shared) { replayed.is_shared = true }
    impacts.append(replayed.deposited.swap_remove(root) else [])
    @note_argument(call.function, index, call.arguments, impacts, call.at)

    // An accepted report doesn't stand in for the one on fetched data.
    if not call.summary.fetched.effects.is_empty()
        and not inputs_for(call.at.id, call.function, index).any(input => @is_accepted(input)) {
      replayed.to_arguments.extend(impacts)
    }
  }

  replayed
}

// Replays the changes to one input, and any that a property or a special method hides behind them.
fn Walk.impacts_of(
  edit self,
  edit translation: Translation,
  call: Invocation,
  changes: Map<Change, Location>,
) -> List<Impact> {
  var impacts = List<Impact>()
  for made, cause in changes {
    change = if call.dispatch == :guessed { made.in_doubt(:guessed) } else { made }
    impacts.push(Impact { change, cause, landed: @replay(edit translation, change, cause) })
    hidden = @hidden_change(edit translation, call.function, change) else continue
    impacts.push(Impact { change: hidden, cause, landed: @replay(edit translation, hidden, cause) })
  }

  impacts
}

// Watches whatever else the call alters, once its changes to its arguments are known.
fn Walk.watch_the_rest(
  edit self,
  edit translation: Translation,
  call: Invocation,
  replayed: Replayed,
) {
  looped = @translate_all(edit translation, call.summary.looped)
  for item in looped.places() { @note_looped(item) }
  @note_deposited(call.function, replayed.deposited, call.arguments, call.at)

  // This adds a line to the reports on arguments, so it comes after all of them.
  @note_bypasses(call.function, translation, replayed.to_variables)
  @note_fetched(call.function, call.dispatch, replayed.to_arguments, call.at)

  // And this objects to the marks on any of the call's own inputs, fetched ones included.
  @trace_copies(edit translation, call.summary)
  @inherit_altered(edit translation, call.summary.exit, call.at)
}

// Goes on watching what the calls inside the callee have altered, and nothing there has used.
fn Walk.inherit_altered(edit self, edit translation: Translation, exit: State, at: Expr) {
  for alteration, objects in exit.altered {
    for place in @translate_all(edit translation, objects).places() {
      if @is_news(place) { @watch(alteration, place, at) }
    }

    for place in objects.places() {
      if place.root is :made(made) { @notes.loaded.add((at.id, made.origin)) }
    }
  }
}

// Lets the callee's stores take effect, and returns its result.
fn Walk.take_result(
  edit self,
  edit translation: Translation,
  call: Invocation,
  replayed: Replayed,
) -> Value {
  Invocation { function, summary, dispatch, at, .. } = call

  // A cached function's code doesn't run on every call.
  is_sure = dispatch == :sole and translation.lifetime == :ordinary
  handed_out = @translate_all(edit translation, summary.copies.handed_out)
  returned = @take_exit(edit translation, summary.exit, is_sure, at)
  if @marks.is_tracing { @note_lent(handed_out, summary, returned) }
  @fill_cache(function, returned)
  if summary.is_too_large {
    // One object now stands for those that the callee made, and only its holder leads to it.
    @note_fetched(function, dispatch, replayed.to_arguments, at)
  } else {
    @note_loaded(function, summary.exit, at)
  }

  returned
}
