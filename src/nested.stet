// Some code is followed apart from the walk that comes to it, since it doesn't really run there, or
// only may. An *aside* is a second walk of the same function, which goes on from the first one's
// data with nothing altered. This is what becomes of each group of Walk's fields:
//
//                     state, given, in_use     effort is    limit, making   summary, findings
//  evaluate_aside     copied in; stores kept   the same     its own         dropped
//  suppose_aside      the same; `lent` too     supposed     lent            dropped
//  rehearse           copied in; all dropped   not counted  its own         returned, in doubt
//  summarize_knowing  its own                  not counted  lent            returned; taken in
//
// What the inner walk depends on always comes back, and no other group goes in or out. One that
// isn't lent the limit supposes nothing, so it has no use for `making`, and takes none of the
// steps. `run_in_doubt` starts no walk, so it keeps all but what it names.
part of walk

// A default is evaluated again where its definition isn't in view, to see what other data it
// shares, as `stock=STOCK` does. Its code doesn't really run again, so it changes and uses nothing.
fn Walk.evaluate_aside(edit self, default: Variable) -> Value {
  var aside = Walk(@program, @classes, @marks, @summaries, @tables, @set_up, @function)
  aside.scope = default.scope
  aside.effort = @effort
  value = @walk_aside(edit aside, walk => walk.evaluate(walk.program.default_expression(default)))
  @effort = aside.effort
  value
}

// Runs a maker or a decorator for what it makes and stores. What it alters is for handed.stet.
fn Walk.suppose_aside(edit self, work: fn(edit Walk) -> Value) -> Value {
  var aside = Walk(@program, @classes, @marks, @summaries, @tables, @set_up, @function)
  aside.scope = @scope
  aside.effort = @supposed_effort
  @lend_to(edit aside, copy @making.known)
  value = @walk_aside(edit aside, work)
  @take_back(edit aside)
  @supposed_effort = aside.effort
  @in_use.lent = aside.in_use.lent  // The result may have those parts.
  value
}

// What some calls may do to the inputs that outside code passes on, and all that their results
// hold.
data Rehearsal {
  findings: Findings,
  altered: Map<Alteration, Value>,
  returned: Set<Object>,
  copies: CopyLog,
}

// Makes the calls as if they were direct, but on a copy of the state, and puts each change in
// doubt.
fn Walk.rehearse(edit self, doubt: Doubt, calls: fn(edit Walk) -> Value) -> Rehearsal {
  var aside = Walk(@program, @classes, @marks, @summaries, @tables, @set_up, @function)
  aside.scope = @scope
  before = copy @state
  var altered = Map<Alteration, Value>()
  returned = @walk_aside(edit aside, walk => {
    result = calls(edit walk)
    for each, objects in walk.state.altered {
      if each.input.is_passed_on() {
        altered.get_or_insert(each.in_doubt(doubt), Value()).include(objects)
      }
    }

    result
  })

  after = replace(edit @state, before)
  Rehearsal {
    findings: aside.findings.passed_on(doubt),
    altered,
    returned: after.heap.reach(returned),
    copies: aside.summary.copies,
  }
}

// Walks a callee afresh, knowing which makers one call has handed it.
fn Walk.summarize_knowing(edit self, callee: ScopeId, known: [(Place, Maker)]) -> Frozen<Summary> {
  var inner = Walk(@program, @classes, @marks, @summaries, @tables, @set_up, callee)
  @lend_to(edit inner, copy known)
  inner.run_body()
  exit = inner.finish()
  @take_back(edit inner)
  outcome = inner.outcome(exit)
  @findings.include(outcome.findings)
  @depends_on.add_all(outcome.depends_on)

  // What it does to its arguments is as the printed summary says.
  var summary = Summary {}
  _ = summary.join(outcome.summary, @program.location(callee, @program.scopes[callee].line))
  summary.changes = @summaries[callee].changes
  summary.revisits = @summaries[callee].revisits
  Frozen.of(summary)
}

// Makes a call that's only supposed, in this walk. The uses that it finds, and its changes to
// fetched data, are kept apart until they've been put in doubt. The state is left to the caller.
fn Walk.run_in_doubt(edit self, doubt: Doubt, call: fn(edit Walk) -> Value) {
  logged = replace(edit @summary.fetched, FetchLog())
  reuses = replace(edit @findings.reuses, Map())
  swap(edit @effort, edit @supposed_effort)
  _ = call(edit self)
  swap(edit @effort, edit @supposed_effort)

  for alteration, reuse in replace(edit @findings.reuses, reuses) {
    _ = @findings.reuses.get_or_insert(alteration.in_doubt(doubt), reuse)
  }

  for fetched, effect in replace(edit @summary.fetched, logged).effects {
    doubted = FetchedChange { ..fetched, change: fetched.change.in_doubt(doubt) }
    @summary.fetched.add(doubted, effect)
  }
}

// Has a new walk do the work from this one's data, and takes back what it made and stored.
fn Walk.walk_aside(edit self, edit aside: Walk, work: fn(edit Walk) -> Value) -> Value {
  altered = replace(edit @state.altered, Map())
  aside.is_aside = true
  aside.state = @take_state()
  aside.given = @given
  aside.in_use = @in_use
  value = work(edit aside)
  @state = State { ..aside.take_state(), altered }
  @depends_on.add_all(aside.depends_on)
  value
}

// Lets a new walk follow makers, on this one's steps, until `take_back`.
fn Walk.lend_to(edit self, edit inner: Walk, take known: List<(Place, Maker)>) {
  inner.is_supposing = true
  swap(edit inner.limit, edit @limit)
  inner.making = Making {
    known,
    wrapped: @making.wrapped,
    nesting: @making.nesting + 1,
    informed: replace(edit @making.informed, Map()),
  }
}

fn Walk.take_back(edit self, edit inner: Walk) {
  swap(edit inner.limit, edit @limit)
  swap(edit inner.making.informed, edit @making.informed)
}
