// Branches, loops and exceptions.
part of walk

// The states in which the code has jumped, which wait here until the walk gets to their target.
type Jumps {
  returns: State = State.unreachable(),
  raises: State = State.unreachable(),
  breaks: State = State.unreachable(),
  continues: State = State.unreachable(),
}

fn Jumps.to(self, exit: Exit) -> edit State {
  match exit {
    :returns => @returns
    :raises => @raises
    :breaks => @breaks
    :continues => @continues
  }
}

fn Walk.take_state(edit self) -> State { replace(edit @state, State.unreachable()) }

fn Walk.take_jumps(edit self, exit: Exit) -> State {
  replace(edit @jumps.to(exit), State.unreachable())
}

fn Walk.jump(edit self, exit: Exit) {
  left = @take_state()
  @jumps.to(exit).join(left)
}

fn Walk.leave(edit self, exit: Exit, outcome: Expr) {
  value = if exit == :returns { @hand_back(outcome) } else { @consume(outcome) }
  @may_raise()
  if exit == :raises {
    @state.variables.get_or_insert(@own(names.raised), Value()).include(value)
  } else if exit == :returns {
    if @is_generator() { @yield_value(value) } else { @write(@own(names.returned), value) }
  }

  @jump(exit)
}

// Inside a `try`, a handler may start from any point.
fn Walk.may_raise(edit self) {
  if @is_in_attempt { @jumps.raises.join(@state) }
}

fn Walk.is_generator(self) -> Bool { @program.scopes[@function].kind == :generator }

// A generator is taken to run when it's called, and to return a list of what it yields.
fn Walk.yield_value(edit self, value: Value, name: Text? = none) {
  yields = copy @state.variables.get(@own(names.returned)) else return
  @note_added(yields, :any_item, value, name)
  @state.heap.insert(yields, :any_item, value)
  @note_filled(yields, 0)
}

fn Walk.branch(edit self, arms: [Arm]) {
  var ends = State.unreachable()
  was_selecting = @loops.last()?.is_selecting else false
  for arm in arms {
    var skipped = State.unreachable()
    if arm.condition is some(condition) {
      @check(condition)
      skipped = @state
    }

    @set_selecting(was_selecting or arms is [Arm { condition: some(_), .. }])
    @run_all(arm.body)
    ends.join(replace(edit @state, skipped))
  }

  @set_selecting(was_selecting or arms.any(arm => arm.body is [:leave(:continues, _)]))
  @state.join(ends)
}

// Runs the body until another round would add nothing to what's known.
fn Walk.repeat(edit self, repeated: Loop) {
  container = if repeated.header is :each_item(_, items) { @evaluate(items) } else { Value() }
  enclosing_breaks = @take_jumps(:breaks)
  enclosing_continues = @take_jumps(:continues)
  @begin_rounds(
    @members(container),
    container,
    if repeated.header is :each_item(target, _) { target } else { none },
  )
  is_selection = @is_selection(container)
  var start = copy @state, finished = State.unreachable()
  loop {
    @set_selecting(is_selection)
    match repeated.header {
      :each_item(target, items) => {
        item = @part(container, :member, items)
        finished = @state
        @assign(target, item)
      }
      :condition(condition) => {
        @check(condition)
        finished = @state
      }
      :endless => @jumps.raises.join(@state)
    }

    @run_all(repeated.body)
    @state.join(@take_jumps(:continues))
    has_set_aside = @end_round()
    if not start.join(@state) and not has_set_aside { break }
    @state = start
  }

  var broken = replace(edit @jumps.breaks, enclosing_breaks)
  set_aside = @finish_rounds()
  broken.add_altered(set_aside)
  finished.add_altered(set_aside)

  // The last round may have added an item again, and nothing else.
  broken.heap.join_repeats(start.heap)
  finished.heap.join_repeats(start.heap)
  for variable in @refilled_by(repeated) {
    finished.heap.forget_written_repeats(finished.variables.get(variable) else continue)
  }

  @jumps.continues = enclosing_continues
  @state = finished
  @run_all(repeated.otherwise)
  @state.join(broken)
}

fn Walk.attempt(edit self, attempt: Attempt) {
  enclosing = replace(edit @jumps, Jumps {})
  was_in_attempt = replace(edit @is_in_attempt, true)
  @may_raise()
  @run_all(attempt.body)

  raised = copy @jumps.raises
  @run_all(attempt.otherwise)
  var finished = @take_state()
  for handler in attempt.handlers {
    @state = raised
    @run_all(handler)
    finished.join(@state)
  }

  @is_in_attempt = was_in_attempt
  inner = replace(edit @jumps, enclosing)
  for exit in Exit.all {
    @state = inner.to(exit)
    @run_all(attempt.cleanup)
    @jump(exit)
  }

  @state = finished
  @run_all(attempt.cleanup)
}
