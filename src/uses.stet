// Which parts of fetched data a function uses, so that a call of it counts as using only those.
part of walk

fn Walk.is_logging_uses(self) -> Bool {
  not @program.is_top_level(@function) and not @summaries[@function].is_recursive
}

fn Walk.log_uses(edit self, used: Set<Object>, step: Step?) {
  for object in used {
    if object is :stored(place) { @log_use(place, step) }
  }
}

// Logs that one part of the object is used, or with no step any part, if it's fetched data.
fn Walk.log_use(edit self, place: Place, step: Step?) {
  if not @is_logging_uses() { return }
  holder = @holder_of(place) else return
  part = Place { ..place, root: :outer(holder) }.child(step else :any_item)
  @summary.uses.add(holder, Frozen.of(Value.at(part)))
}

// Uses the parts of shared data that a call of the function does. Unless the call is followed,
// there's no seeing what becomes of its result, so that's used too.
fn Walk.use_fetched(edit self, function: ScopeId, is_followed: Bool, at: Expr) {
  watched = @fetched_roots()
  if watched.is_empty() and not @is_logging_uses() { return }

  summary = @summary_here(function)  // Running the call will note that it's consulted.
  var uses = copy summary.uses
  if not is_followed
      and summary.exit.variables.get(Variable { scope: function, name: names.returned })
        is some(returned) {
    for root in summary.exit.heap.roots_in(returned) {
      if root is :outer(holder) { uses.add_whole(holder) }
    }
  }

  for holder, parts in uses.by_holder {
    root = Root.outer(holder)
    if watched.has(root) or @state.variables.has(holder) or @state.heap.trees.has(root) {
      @use_held(holder, parts.value, at)
    } else if @is_logging_uses() and @is_holder(holder) {
      // This function hasn't touched the holder, so its places mean the same here.
      @summary.uses.add(holder, parts)
    }
  }
}

// The roots of the fetched data that has been altered, and not used since.
fn Walk.fetched_roots(self) -> Set<Root> {
  var roots = Set<Root>()
  add_fetched_roots(@state.altered, edit roots)
  for rounds in @loops { add_fetched_roots(rounds.set_aside, edit roots) }
  roots
}

fn add_fetched_roots(altered: Map<Alteration, Value>, edit roots: Set<Root>) {
  for alteration, objects in altered {
    if Watched.fetched.covers(alteration.input) {
      roots.extend(objects.places().map(place => place.root))
    }
  }
}

fn Walk.use_held(edit self, holder: Variable, parts: Value, at: Expr) {
  // Only looking doesn't make this function read it all.
  reads = replace(edit @summary.reads, Set())
  whole = @value_of(holder)
  var translation = Translation { site: at.id, lifetime: :ordinary, parameters: [] }
  for part in parts.places() {
    if part.parent() is some(parent) {
      owners = @translate(edit translation, parent).objects
      @notice(whole, owners, part.path.last(), :fetched, at)
      @log_uses(owners, part.path.last())
    }

    if part.is_deep {
      inside = @translate(edit translation, part).objects
      @notice(whole, inside, none, :fetched, at)
      @log_uses(inside, none)
    }
  }

  @summary.reads = reads
}
