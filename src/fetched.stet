// What a function fetches from a global, a cache or an enclosing function is an input of its call.
// The variable that has the data is its *holder*.
part of walk

// Logs the changes that the code at `at` makes to one target, if that's fetched data.
fn Walk.log_fetched(edit self, changes: [Change], cause: Location, at: Expr) {
  if @program.scopes[@function].kind == :top_level { return }
  for fetched, objects in @by_holder(changes) {
    if not @is_written_from(fetched.holder, at) { @fetched.add(fetched, Effect { cause, objects }) }
  }
}

// Restates the changes to one target from their holders, each with the objects that it stands for.
fn Walk.by_holder(self, changes: [Change]) -> Map<FetchedChange, Value> {
  var found = Map<FetchedChange, Value>()
  for change in changes {
    fetched = @as_fetched(change) else continue
    there = @found_at(fetched)
    edit objects = found.get_or_insert(fetched, Value())
    for each in changes {
      if each == change or (each.place.root is not :parameter(_) and there.overlaps(each.place)) {
        objects.add(:stored(each.place))
      }
    }
  }

  // One object has two holders where a cache holds a part of a global, and is still one input.
  for fetched in found.keys() {
    others = found.filter_map((other, objects) => {
      is_better = objects.objects.has_all(found[fetched].objects)
        or (@is_second_choice(fetched.holder) and not @is_second_choice(other.holder))
      if is_better and other.holder != fetched.holder { other } else { none }
    })

    if not others.is_empty() and found.swap_remove(fetched) is some(objects) {
      for other in others { found[other].include(objects) }
    }
  }

  for fetched, edit objects in found { objects.add(:stored(fetched.change.place)) }
  found
}

fn Walk.as_fetched(self, change: Change) -> FetchedChange? {
  holder = try @holder_of(change.place)
  FetchedChange {
    holder,
    change: Change { ..change, place: Place { ..change.place, root: :outer(holder) } },
  }
}

// A cached result's parts have places in the cache too, so only the result itself is looked for.
fn Walk.holder_of(self, place: Place) -> Variable? {
  holder = match place.root {
    :outer(variable) => copy variable
    :made(Creation { lifetime: :cached(function), .. }) if place.path.is_empty() => {
      cache = try @program.cache_of(function)
      if not (try @state.variables.get(cache)).objects.has(:stored(place.top())) { return none }
      cache
    }
    :made(_) | :parameter(_) => return none
  }

  if @is_holder(holder) { holder } else { none }
}

// Whether the variable keeps data from one call of this function to the next.
fn Walk.is_holder(self, variable: Variable) -> Bool {
  owner = @program.owner(variable.scope)
  @program.scopes[owner].kind == :top_level
    or @program.is_inside(@function, owner)
    or @program.is_imported_by_name(variable)
}

// A default, a class's field and a cached property often double as another variable's data, which
// then gives the input its name.
fn Walk.is_second_choice(self, holder: Variable) -> Bool {
  if @program.cached_in(holder) is some(function) { return @program.is_cached_property(function) }
  syntax.is_kept(holder.name) or @program.is_class(holder.scope)
}

// Returns all that this function can get by following the change's path from its holder.
fn Walk.found_at(self, fetched: FetchedChange) -> PlaceIndex {
  place = fetched.change.place
  var value = Value.at(Place { root: place.root })
  if @state.variables.get(fetched.holder) is some(assigned) { value.include(assigned) }
  for step in place.path { value = @state.heap.load(value, step) }
  PlaceIndex.of(
    value.map_places(each => Place { ..each, is_deep: each.is_deep or place.is_deep }).objects
  )
}

// Whether the code that makes a change starts from the variable's name, as `LOG.append(x)` does.
fn Walk.is_written_from(self, holder: Variable, at: Expr) -> Bool {
  // A standard function such as `heapq.heappush(QUEUE, x)` changes its first argument.
  if at.form is :call(call)
      and @program.meaning(@scope, call.callee).objects.keys() is [:external(name)]
      and library.function(name) is not none
      and call.arguments.first() is some(first) {
    return @starts_from(holder, first.value)
  }

  @starts_from(holder, at)
}

fn Walk.starts_from(self, holder: Variable, at: Expr) -> Bool {
  if @program.meaning(@scope, at).objects.has(:stored(Place { root: :outer(holder) })) {
    return true
  }

  match at.form {
    :variable(name) => @program.variable(@scope, name) == holder
    :attribute(owner, name) =>
      (@program.is_class(holder.scope) and name == holder.name) or @starts_from(holder, owner)
    :subscript(owner, _) | :slice(owner, _) => @starts_from(holder, owner)
    :call(call) => @starts_from(holder, call.callee)
    else => false
  }
}

// Watches what a call of the function alters in the data that it fetches, apart from what it's
// already known to alter by way of an argument.
fn Walk.note_fetched(
  edit self,
  function: ScopeId,
  dispatch: Dispatch,
  to_arguments: [Impact],
  at: Expr,
) {
  summary = @summary_of(function)
  var translation = Translation {
    site: at.id,
    lifetime: @lifetime_of_result(function),
    parameters: [],
  }

  for fetched, Effect { cause, objects } in summary.fetched.effects {
    change = if dispatch == :guessed { as_guess(fetched.change) } else { fetched.change }
    var (landed, _) = @land(change, @translate_all(edit translation, objects))
    landed.retain(
      each => @is_lasting(each)
        and not to_arguments.any(
          impact => impact.cause == cause and impact.landed.any(other => other.place == each.place)
        )
    )

    holder = fetched.holder
    given = Passed {
      value: if syntax.is_kept(holder.name) { Value() } else { @value_of(holder) },
      source: @program.spelling(holder),
      is_variable: true,
    }

    input = Input { site: at.id, callee: function, holder }
    @note_altered(input, [given], [Impact { change, cause, landed }], at)
  }
}

// It isn't for a constant, nor for the place of a closure's variable, which its maker sets anew.
fn Walk.is_lasting(self, change: Change) -> Bool {
  :outer(variable) = change.place.root else return true
  @is_holder(variable)
    and (change.certainty == :known or not @classes.is_constant(@program, variable))
}

fn Walk.is_logging_uses(self) -> Bool {
  @program.scopes[@function].kind != :top_level and not @summaries[@function].is_recursive
}

fn Walk.log_uses(edit self, used: Set<Object>, step: Step?) {
  for object in used {
    if object is :stored(place) { @log_use(place, step) }
  }
}

// Logs that one part of the object is used, or with no step any part, if it's fetched data.
fn Walk.log_use(edit self, place: Place, step: Step?) {
  if not @is_logging_uses() { return }
  holder = @holder_of(place) else return
  part = Place { ..place, root: :outer(holder) }.child(step else :any_item)
  @uses.get_or_insert(holder, Value()).add(:stored(part))
}

// Uses the parts of shared data that a call of the function does. Unless the call is followed,
// there's no seeing what becomes of its result, so that's used too.
fn Walk.use_fetched(edit self, function: ScopeId, is_followed: Bool, at: Expr) {
  is_watching = @is_watching(:fetched)
  if not (is_watching or @is_logging_uses()) { return }

  summary = @summaries[function]  // Running the call will note that it's consulted.
  var uses = copy summary.uses
  if not is_followed
      and summary.exit.variables.get(Variable { scope: function, name: returned_name })
        is some(returned) {
    for root in summary.exit.heap.roots_in(returned) {
      if root is :outer(holder) { uses[holder] = Value.at(Place { root }.whole()) }
    }
  }

  for holder, parts in uses {
    if is_watching or @state.variables.has(holder) or @state.heap.trees.has(:outer(holder)) {
      @use_held(holder, parts, at)
    } else if @is_holder(holder) {
      // This function hasn't touched the holder, so its places mean the same here.
      @uses.get_or_insert(holder, Value()).include(parts)
    }
  }
}

fn Walk.use_held(edit self, holder: Variable, parts: Value, at: Expr) {
  reads = replace(edit @reads, Set())  // Only looking doesn't make this function read it all.
  whole = @value_of(holder)
  var translation = Translation { site: at.id, lifetime: :ordinary, parameters: [] }
  for part in parts.places() {
    if part.parent() is some(parent) {
      owners = @translate(edit translation, parent).objects
      @notice(whole, owners, part.path.last(), :fetched, at)
      @log_uses(owners, part.path.last())
    }

    if part.is_deep {
      inside = @translate(edit translation, part).objects
      @notice(whole, inside, none, :fetched, at)
      @log_uses(inside, none)
    }
  }

  @reads = reads
}
