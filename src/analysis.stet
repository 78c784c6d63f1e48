// Summarizes every function, callees first, until no summary grows.
//
// That's done in two stages. The first follows the calls whose code is in plain view, and gives the
// summaries that are printed. The second also supposes that a function which is handed over or
// looked up is run. It can only add findings, so a guess never blurs what the first is sure of, and
// only the second gives way to limit.stet.
import ./classes { Classes }
import ./findings { Finding, Findings, Input, Objection, Told }
import ./limit { Limit, Pass }
import ./marks { Marks }
import ./places { Variable }
import ./program { Program }
import ./state { State }
import ./summary { CopyLog, Summary }
import ./syntax { Location, ScopeId }
import ./tables { Tables }
import ./walk { SetUp, Start }

// There's a summary for each scope. A class's is empty, as its body runs in the scope around it.
pub data Analysis {
  summaries: List<Frozen<Summary>>,
  findings: List<Finding>,
  gaps: List<Location>,  // the calls at which the second stage gave up
  objections: Set<(Input, Objection)> = Set(),
  accepted: Size = 0,  // the reports that there would be without marks, and aren't
  idle_marks: List<Location> = [],
}

// Each list has an item for each scope, though `found` gets more at the end.
type Solver {
  program: read Program,
  classes: read Classes,
  marks: read Marks,
  summaries: List<Frozen<Summary>>,
  found: List<Findings>,
  callers: List<Set<ScopeId>>,
  callees: List<Set<ScopeId>>,
  efforts: List<Int>,        // spent on the function before the first stage's last pass
  passes: List<Pass>,        // the latest
  is_tangled: Bool = false,  // The first stage met objects that all point at each other.
  setups: List<State>,
  set_up: SetUp = SetUp {},      // all of those together, once the first stage is over
  has_new_setups: Bool = false,  // The second stage has added to them.
  tables: Tables = Tables(),
  limit: Limit = Limit.lenient(),
  searchers: Map<Variable, Set<ScopeId>> = Map(),  // the functions that look in each table
}

// `steps` is for following everything that's handed over or looked up.
pub fn analyze(
  program: Program,
  steps: Int = limit.steps_for_all,
  marks: Marks = Marks {},
) -> Analysis {
  plain = solve(program, steps, Marks {})
  if marks.by_line.is_empty() { return plain }

  judged = Marks { ..marks, approved: approved_by(marks, program, steps), is_tracing: false }
  marked = solve(program, steps, judged)
  idle_marks = judged.idle(marked.findings, def_lines(program, plain.summaries))
  Analysis { ..without_accepted(plain, marked, judged), idle_marks }
}

// Puts together the analyses without the marks and with them. Marks change what a function passes
// on to its callers, but not the summary that's printed.
fn without_accepted(plain: Analysis, marked: Analysis, marks: Marks) -> Analysis {
  claim identical(result.summaries, plain.summaries)

  // A finding that no mark names is kept whole, and no early stop is forgotten.
  claim every finding in marked.findings {
    marks.names(finding.key, finding.input)
      or any kept in result.findings { identical(kept, finding) }
  }

  claim every finding in result.findings { not marks.accepts(finding.key, finding.input) }
  claim result.gaps.is_empty() == (plain.gaps.is_empty() and marked.gaps.is_empty())

  // No report goes without a word.
  claim (result.accepted == 0) == every finding in plain.findings {
    any kept in result.findings { kept.key == finding.key }
  }

  left = marked.findings.filter(each => not marks.accepts(each.key, each.input))
  printed = Set.of(left.map(each => each.key))
  Analysis {
    summaries: plain.summaries,
    findings: left,
    gaps: Set.of(plain.gaps + marked.gaps).keys().sorted_by(at => (at.file, at.line)),
    accepted: plain.findings.count(each => not printed.has(each.key)),
  }
}

// A lambda counts as a `def` if it changes an argument, as it does in the summary.
fn def_lines(program: Program, summaries: [Frozen<Summary>]) -> Set<Location> {
  var lines = Set<Location>()
  for id, scope in program.scopes {
    if scope.kind is :function | :generator
        and (scope.name != "<lambda>" or summaries[id].value.changes_argument()) {
      lines.add(program.location(id, scope.line))
    }
  }

  lines
}

// The inputs for which a `meant` mark holds. Tracing copies takes steps, which in a tangle would
// cost other reports, so that's all that this analysis is used for.
fn approved_by(marks: Marks, program: Program, steps: Int) -> Set<Input> {
  claim every input in result {
    any solve(_, _, _) returned traced { not traced.objections.has((input, :shared)) }
  }

  if not marks.by_line.any((_, mark) => mark is :meant(_)) { return Set() }
  traced = solve(program, steps, Marks { ..marks, is_tracing: true })
  Set.of(
    traced.findings
      .filter(each => marks.approves(each.key, each.input, traced.objections))
      .map(each => each.key)
  )
}

// The findings include those that the marks accept.
pub fn solve(program: Program, steps: Int, marks: Marks) -> Analysis {
  hierarchy = Classes(program)
  count = program.scopes.size
  var solver = Solver {
    program,
    classes: hierarchy,
    marks,
    summaries: List.filled(count, Frozen.of(Summary {})),
    found: List.filled(count, Findings {}),
    callers: List.filled(count, Set<ScopeId>()),
    callees: List.filled(count, Set<ScopeId>()),
    efforts: List.filled(count, 0),
    passes: List.filled(count, Pass {}),
    setups: List.filled(count, State.unreachable()),
  }

  solver.follow_calls()
  solver.link()
  var all = copy solver.found, second = Solver { ..solver, limit: Limit.lenient(steps) }

  // A tangle is gone over several times, so it's no use trying where once was this costly.
  is_hopeless = solver.is_tangled and 3 * solver.passes.map(pass => pass.steps).sum() > steps
  if not is_hopeless { second.suppose_calls(edit all) }

  // What was learned of a tangle would slow down all the rest, so this starts again without that.
  if is_hopeless or second.limit.is_spent() {
    second = Solver { ..solver, limit: Limit.strict(min(steps, limit.steps_for_tangles)) }
    second.suppose_calls(edit all)
  }

  solver.begin_with_set_up(is_supposing: false)
  all.append(Told.of(all).additions(solver.found, marks.accepted_in(all), are_direct: true))
  if marks.is_tracing { all.push(solver.objections_in(second)) }
  Analysis {
    summaries: solver.summaries,
    findings: findings.gather(all),
    objections: findings.objections_in(all),
    gaps: second.limit.gaps.keys().sorted_by(at => (at.file, at.line)),
  }
}

fn Solver.link(edit self) {
  @set_up = walk.link(@program, @classes, @summaries, @tables, @setups)
}

// The objections that come of copies among shared variables. `later` has been through both stages.
fn Solver.objections_in(self, later: Solver) -> Findings {
  var uncalled = CopyLog {}
  for function, summary in later.summaries {
    if @callers[function].is_empty() or summary.is_recursive { uncalled.join(summary.copies) }
  }

  if uncalled.meant.is_empty() { return Findings {} }
  set_up = walk.link(@program, @classes, @summaries, @tables, later.setups, is_for_copies: true)
  walk.objections_in_set_up(@program, @classes, @marks, set_up, uncalled.meant)
}

// A file's top level counts as one.
fn Solver.functions(self) -> List<ScopeId> {
  List.filled_by(@program.scopes.size, id => ScopeId(id)).filter(id => not @program.is_class(id))
}

fn Solver.follow_calls(edit self) {
  count = @program.scopes.size
  var spent = List.filled(count, 0), started = Set<ScopeId>()
  var awaited = List.filled(count, Set<ScopeId>())  // the unfinished functions that each one calls
  for first in @functions() {
    if started.has(first) { continue }

    var waiting: List<ScopeId> = [first], stale = Set.of(waiting)

    // A recursion's functions take turns, since to settle a few before the rest have had theirs
    // takes far more passes.
    var again = Deque<ScopeId>()
    while (again.pop_front() else waiting.pop()) is some(function) {
      if not stale.has(function) { continue }
      started.add(function)
      @efforts[function] = spent[function]
      var outcome = @summarize(function, is_supposing: false)
      spent[function] = outcome.effort
      if outcome.effort > walk.max_effort / 10 { @is_tangled = true }
      @setups[function] = replace(edit outcome.setup, State.unreachable())

      // What was learned without a callee's summary would only blur this one, so it's dropped.
      missing = outcome.depends_on.summaries.difference(started).keys()
      if not missing.is_empty() {
        waiting.push(function)
        waiting.extend(missing)
        stale.extend(missing)
        continue
      }

      var called = copy outcome.depends_on.summaries
      for callee in outcome.depends_on.summaries { called.add_all(awaited[callee]) }
      awaited[function] = called.intersection(stale)
      outcome.summary.is_recursive = not awaited[function].is_empty()

      stale.swap_remove(function)
      if @take_in(function, outcome) {
        for caller in @callers[function] {
          if stale.add(caller) { again.push_back(caller) }
        }
      }
    }
  }
}

// Adds this stage's findings to the earlier ones.
fn Solver.suppose_calls(edit self, edit all: List<Findings>) {
  for edit pass in @passes { pass = Pass {} }
  var stale = Set.of(@functions())
  while not stale.is_empty() {
    // What's been told already needn't be watched any more.
    told = Told.of(all)
    for edit summary in @summaries {
      summary.edit_value(each => each.exit.altered.retain((it, _) => not told.has(it)))
    }

    @sweep(edit stale, told)
    if @limit.is_spent() { return }
    @add_supposed(told, edit all)
  }

  if @has_new_setups { @link() }
  @begin_with_set_up(is_supposing: true)
  if not @limit.is_spent() { @add_supposed(Told.of(all), edit all) }
}

fn Solver.add_supposed(edit self, told: Told, edit all: List<Findings>) {
  for call in told.untraced(@found) { @limit.give_up(call) }
  all.append(told.additions(@found, @marks.accepted_in(all)))
}

// Adds what's found in each function when it begins with the data that's been set up for it.
fn Solver.begin_with_set_up(edit self, is_supposing: Bool) {
  for function in @functions() {
    if not @limit.repeats(@passes[function]) { continue }
    outcome = @summarize(function, is_supposing, :set_up)
    @found.push(outcome.findings)
  }
}

// Callbacks join much of a program into one recursion, so this summarizes each function just once.
fn Solver.sweep(edit self, edit stale: Set<ScopeId>, told: Told) {
  var started = Set<ScopeId>(), swept = Set<ScopeId>(), waiting = @functions().reversed()
  while waiting.pop() is some(function) {
    if started.add(function) {
      waiting.push(function)
      waiting.extend(@callees[function].difference(started).keys())
      continue
    }

    if not swept.add(function) or not stale.has(function) { continue }
    if not @limit.repeats(@passes[function]) {
      stale.swap_remove(function)
      continue
    }

    var outcome = @summarize(function, is_supposing: true)
    if @limit.is_spent() { return }
    missing = outcome.depends_on.summaries.difference(started).keys()
    if not missing.is_empty() {
      @passes[function] = Pass {}
      swept.swap_remove(function)
      waiting.push(function)
      waiting.extend(missing)
      continue
    }

    stale.swap_remove(function)
    if @setups[function].join(outcome.setup) { @has_new_setups = true }
    for variable in outcome.depends_on.tables {
      @searchers.get_or_insert(variable, Set()).add(function)
    }

    for variable in @tables.join(outcome.surveyed) {
      if @searchers.get(variable) is some(others) { stale.add_all(others) }
    }

    outcome.summary.changes = outcome.summary.changes.only_if_called()
    outcome.summary.exit.altered.retain((each, _) => not told.has(each))
    if @take_in(function, outcome) { stale.add_all(@callers[function]) }
  }
}

fn Solver.summarize(
  edit self,
  function: ScopeId,
  is_supposing: Bool,
  start: Start = :afresh,
) -> walk.Outcome {
  earlier = copy @limit.so_far
  outcome = walk.summarize(
    @program,
    @classes,
    @marks,
    @summaries,
    @tables,
    @set_up,
    edit @limit,
    is_supposing,
    function,
    @efforts[function],
    start,
  )

  @passes[function] = @limit.since(earlier)
  outcome
}

// Returns whether the function's summary grew.
fn Solver.take_in(edit self, function: ScopeId, take outcome: walk.Outcome) -> Bool {
  @callees[function].add_all(outcome.depends_on.summaries)
  @found[function].renew(outcome.findings)
  for callee in outcome.depends_on.summaries { @callers[callee].add(function) }
  defined_at = @program.location(function, @program.scopes[function].line)
  @summaries[function].edit_value(summary => summary.join(outcome.summary, defined_at))
}
