// Summarizes every function, callees first, until no summary grows.
import ./classes { Classes }
import ./findings { Finding, Findings }
import ./program { Program }
import ./summary { Summary }
import ./syntax { ScopeId }
import ./walk

// There's a summary for each scope. A class's is empty, as its body runs in the scope around it.
pub data Analysis { summaries: List<Frozen<Summary>>, findings: List<Finding> }

pub fn analyze(program: Program) -> Analysis {
  hierarchy = Classes(program)
  count = program.scopes.size
  var summaries = List.filled(count, Frozen.of(Summary {}))
  var found = List.filled(count, Findings {}), efforts = List.filled(count, 0)
  var callers = List.filled(count, Set<ScopeId>()), started = Set<ScopeId>()
  var awaited = List.filled(count, Set<ScopeId>())  // the unfinished functions that each one calls
  for first, scope in program.scopes {
    if scope.kind == :class_body or started.has(first) { continue }

    var waiting: List<ScopeId> = [first], stale = Set.of(waiting)
    while waiting.pop() is some(function) {
      if not stale.has(function) { continue }
      started.add(function)
      var outcome = walk.summarize(program, hierarchy, summaries, function, efforts[function])
      efforts[function] = outcome.effort

      // What was learned without a callee's summary would only blur this one, so it's dropped.
      missing = outcome.consulted.difference(started).keys()
      if not missing.is_empty() {
        waiting.push(function)
        waiting.extend(missing)
        stale.extend(missing)
        continue
      }

      var called = copy outcome.consulted
      for callee in outcome.consulted { called.add_all(awaited[callee]) }
      awaited[function] = called.intersection(stale)
      outcome.summary.is_recursive = not awaited[function].is_empty()

      stale.swap_remove(function)
      found[function].renew(outcome.findings)
      for callee in outcome.consulted { callers[callee].add(function) }
      defined_at = program.location(function, program.scopes[function].line)
      if summaries[function].edit_value(summary => summary.join(outcome.summary, defined_at)) {
        for caller in callers[function] {
          if stale.add(caller) { waiting.push(caller) }
        }
      }
    }
  }

  Analysis { summaries, findings: findings.gather(found) }
}
