// Summarizes every function, callees first, until no summary grows.
//
// That's done in two stages. The first follows the calls whose code is in plain view, and gives the
// summaries that are printed. The second also supposes that a function which is handed over is run.
// It can only add findings, so a guess never blurs what the first stage is sure of.
import ./classes { Classes }
import ./findings { Finding, Findings }
import ./program { Program }
import ./summary { ChangeLog, Summary }
import ./syntax { ScopeId }
import ./walk

// There's a summary for each scope. A class's is empty, as its body runs in the scope around it.
pub data Analysis { summaries: List<Frozen<Summary>>, findings: List<Finding> }

// Each list has an item for each scope.
type Solver {
  summaries: List<Frozen<Summary>>,
  found: List<Findings>,
  efforts: List<Int>,       // spent in all the first stage's passes over the function
  last_efforts: List<Int>,  // spent before the last of those
  is_supposing: Bool = false,
}

pub fn analyze(program: Program) -> Analysis {
  hierarchy = Classes(program)
  count = program.scopes.size
  var solver = Solver {
    summaries: List.filled(count, Frozen.of(Summary {})),
    found: List.filled(count, Findings {}),
    efforts: List.filled(count, 0),
    last_efforts: List.filled(count, 0),
  }

  callees_first = solver.solve(program, hierarchy, List.filled_by(count, id => ScopeId(id)))
  summaries = copy solver.summaries
  direct = copy solver.found

  solver.is_supposing = true
  _ = solver.solve(program, hierarchy, callees_first)
  Analysis {
    summaries,
    findings: findings.gather(direct + findings.additions(direct, solver.found)),
  }
}

// Returns the functions in the order in which they were first summarized.
fn Solver.solve(
  edit self,
  program: Program,
  hierarchy: Classes,
  order: [ScopeId],
) -> List<ScopeId> {
  count = program.scopes.size
  var callers = List.filled(count, Set<ScopeId>())
  var started = Set<ScopeId>(), finished = Set<ScopeId>()
  var awaited = List.filled(count, Set<ScopeId>())  // the unfinished functions that each one calls
  for first in order {
    if program.is_class(first) or started.has(first) { continue }

    var waiting: List<ScopeId> = [first], stale = Set.of(waiting)
    while waiting.pop() is some(function) {
      if not stale.has(function) { continue }
      started.add(function)
      var outcome = @summarize(program, hierarchy, function)

      // What was learned without a callee's summary would only blur this one, so it's dropped.
      missing = outcome.consulted.difference(started).keys()
      if not missing.is_empty() {
        waiting.push(function)
        waiting.extend(missing)
        stale.extend(missing)
        continue
      }

      if not @is_supposing {
        var called = copy outcome.consulted
        for callee in outcome.consulted { called.add_all(awaited[callee]) }
        awaited[function] = called.intersection(stale)
        outcome.summary.is_recursive = not awaited[function].is_empty()
      }

      stale.swap_remove(function)
      finished.add(function)
      @found[function].renew(outcome.findings)
      for callee in outcome.consulted { callers[callee].add(function) }
      defined_at = program.location(function, program.scopes[function].line)
      if @summaries[function].edit_value(summary => summary.join(outcome.summary, defined_at)) {
        for caller in callers[function] {
          if stale.add(caller) { waiting.push(caller) }
        }
      }
    }
  }

  finished.into_list()
}

// A pass of the second stage repeats the first stage's last one, apart from what it supposes.
fn Solver.summarize(
  edit self,
  program: Program,
  hierarchy: Classes,
  function: ScopeId,
) -> walk.Outcome {
  if not @is_supposing { @last_efforts[function] = @efforts[function] }
  var outcome =
    walk.summarize(program, hierarchy, @summaries, @is_supposing, function, @last_efforts[function])
  if @is_supposing {
    outcome.summary.changes = ChangeLog()
  } else {
    @efforts[function] = outcome.effort
  }

  outcome
}
