// What a function fetches from a global, a cache or an enclosing function is an input of its call.
// The variable that has the data is its *holder*.
part of walk

// Logs the changes that the code at `at` makes to one target, if that's fetched data.
fn Walk.log_fetched(edit self, changes: [Change], cause: Location, at: Expr) {
  for fetched, objects in @by_holder(changes) {
    @log_effect(
      FetchedChange { ..fetched, is_plain: @is_written_from(fetched.holder, at) },
      Effect { cause, objects },
    )
  }
}

// A plain change matters only to the function that owns the variable, and may have fetched its
// data.
fn Walk.log_effect(edit self, fetched: FetchedChange, effect: Effect) {
  owner = fetched.holder.scope
  is_captured =
    @program.scopes[owner].kind is :function | :generator and @program.is_inside(@function, owner)
  if is_captured or not fetched.is_plain { @summary.fetched.add(fetched, effect) }
}

// Logs that unknown code is run on the value, in a way that isn't reported as a call.
fn Walk.log_exposed(edit self, value: Value, at: Expr) {
  if @marks.clears(:unknown_code, @location(at)) { return }
  places = Value.of_all(@state.heap.reach(value)).places()
  @log_fetched(places.map(place => Change { place, certainty: :unknown_code }), @location(at), at)
}

// Restates the changes to one target from their holders, each with the objects that it stands for.
fn Walk.by_holder(self, changes: [Change]) -> Map<FetchedChange, Value> {
  var found = Map<FetchedChange, Value>(), places = Map<FetchedChange, Place>()
  if @program.is_top_level(@function) { return found }
  for change in changes {
    holder = @holder_of(change.place) else continue
    place = Place { ..copy change.place, root: :outer(holder) }
    fetched = FetchedChange { holder, change: Change { ..change, place } }
    found[fetched] = @found_at(holder, place)
    places[fetched] = change.place
  }

  // One object has two holders where a cache holds a part of a global, and is still one input.
  for fetched, place in places {
    object = Object.stored(copy place)
    is_second = @is_second_choice(fetched.holder)
    var better = found.filter_map((other, objects) => {
      if other.holder == fetched.holder { return none }
      if objects.objects.has(object) or (is_second and not @is_second_choice(other.holder)) {
        other
      } else {
        none
      }
    })

    // Nor need a part be listed beside the whole.
    var whole = copy fetched
    whole.change.place = fetched.change.place.whole()
    if whole != fetched and found.has(whole) { better.push(whole) }

    if not better.is_empty() and found.swap_remove(fetched) is some(objects) {
      for other in better { found[other].include(objects) }
    }
  }

  found
}

// A cached result's parts have places in the cache too, so only the result itself is looked for.
fn Walk.holder_of(self, place: Place) -> Variable? {
  holder = match place.root {
    :outer(variable) => copy variable
    :made(Creation { lifetime: :cached(function), .. }) if place.path.is_empty() => {
      cache = try @program.cache_of(function)
      if not (try @state.variables.get(cache)).objects.has(:stored(place.top())) { return none }
      cache
    }
    :made(_) | :parameter(_) => return none
  }

  if @is_holder(holder) { holder } else { none }
}

// Whether the value is fetched data, and not an argument that's merely linked to some.
fn Walk.is_fetched(self, value: Value) -> Bool {
  places = value.places()
  places.any(place => @holder_of(place) is not none)
    and not places.any(place => place.root is :parameter(_))
}

// Whether the variable keeps data from one call of this function to the next.
fn Walk.is_holder(self, variable: Variable) -> Bool {
  owner = @program.owner(variable.scope)
  @program.is_top_level(owner)
    or @program.is_inside(@function, owner)
    or @program.is_imported_by_name(variable)
    or @summary.read_by_makers.has(variable)
}

// A default, a class's field and a cached property often double as another variable's data, which
// then gives the input its name.
fn Walk.is_second_choice(self, holder: Variable) -> Bool {
  if @program.cached_in(holder) is some(function) { return @program.is_cached_property(function) }
  names.kind(holder.name) == :default_or_cache or @program.is_class(holder.scope)
}

// Returns a place in the holder, and whatever else this function can get there, but for arguments.
fn Walk.found_at(self, holder: Variable, place: Place) -> Value {
  var value = @state.variables.get(holder) else Value()
  value.add(:stored(Place { root: place.root }))
  for step in place.path { value = @state.heap.load(value, step) }
  var found = Value.at(place)
  for each in value.places() {
    if each.root is :parameter(_) { continue }
    found.add(:stored(if place.is_deep { each.with_contents() } else { each }))
  }

  found
}

// Whether the code that makes a change starts from the variable's name, as `LOG.append(x)` does.
fn Walk.is_written_from(self, holder: Variable, at: Expr) -> Bool {
  // A standard function such as `heapq.heappush(QUEUE, x)` changes its first argument.
  if at.form is :call(call)
      and @program.meaning(@scope, call.callee).objects.keys() is [:external(name)]
      and library.function(name) is not none
      and call.arguments.first() is some(first) {
    return @starts_from(holder, first.value)
  }

  @starts_from(holder, at)
}

fn Walk.starts_from(self, holder: Variable, at: Expr) -> Bool {
  if @program.meaning(@scope, at).objects.has(:stored(Place { root: :outer(holder) })) {
    return true
  }

  match at.form {
    // A `with` keeps its object in a hidden variable.
    :variable(name)
      if names.kind(name) != :written
        and @program.namespaces[@scope].bindings.get(name) is some([:assigned(_, written)]) =>
          @starts_from(holder, written)
    :variable(name) => @program.variable(@scope, name) == holder
    :attribute(owner, name) =>
      (@program.is_class(holder.scope) and name == holder.name) or @starts_from(holder, owner)
    :subscript(owner, _) | :slice(owner, _) => @starts_from(holder, owner)
    :call(call) => @starts_from(holder, call.callee)
    else => false
  }
}

// Watches what a call of the function alters in the data that it fetches, apart from what it's
// already known to alter by way of an argument.
fn Walk.note_fetched(
  edit self,
  function: ScopeId,
  dispatch: Dispatch,
  to_arguments: [Impact],
  at: Expr,
) {
  summary = @summary_of(function)
  if summary.fetched.effects.is_empty() { return }
  var translation = @shared_translation(function, at)
  var effects = summary.fetched.effects.map((fetched, effect) => (fetched, effect))
  for fetched, effect in summary.fetched.effects {
    hidden = @hidden_change(edit translation, function, fetched.change) else continue
    objects = Value.at(hidden.place)
    effects.push((FetchedChange { ..fetched, change: hidden }, Effect { ..effect, objects }))
  }

  for (fetched, Effect { cause, objects }) in effects {
    change = if dispatch == :guessed { fetched.change.in_doubt(:guessed) } else { fetched.change }
    var (landed, exposed) = @land(change, @translate_all(edit translation, objects))
    if not change.is_cleared {
      landed.append(exposed.places().map(place => Change { place, certainty: :unknown_code }))
    }

    if fetched.is_plain {
      for again, there in @by_holder(landed) {
        @log_effect(
          FetchedChange { ..again, is_plain: again.holder == fetched.holder },
          Effect { cause, objects: there },
        )
      }

      continue
    }

    landed.retain(
      each => not to_arguments.any(
        impact => impact.cause == cause and impact.landed.any(other => other.place == each.place)
      )
    )

    var impact = Impact { change, cause, landed }
    if change.certainty == :known {
      impact.is_shared = @is_shared_by_items(edit translation, summary.value, impact)
    }

    @note_holder(function, fetched.holder, impact, at)
  }
}

// Watches what a call of the function alters in one holder's data.
fn Walk.note_holder(edit self, function: ScopeId, holder: Variable, take impact: Impact, at: Expr) {
  impact.landed.retain(each => @is_lasting(each) and not each.is_cleared)
  given = Passed {
    value: if names.kind(holder.name) == :default_or_cache { Value() } else { @value_of(holder) },
    source: @program.spelling(holder),
    is_variable: true,
  }

  @note_altered(Input { site: at.id, callee: function, holder }, [given], [impact], at)
}

// Does what `note_fetched` does, for a call whose other effects aren't followed.
fn Walk.note_only_fetched(edit self, function: ScopeId, dispatch: Dispatch, at: Expr) {
  summary = @summary_of(function)
  if summary.fetched.effects.is_empty() { return }

  reads = replace(edit @summary.reads, Set())  // More reads would add reports about arguments.
  @note_fetched(function, dispatch, [], at)

  // It may have filled a cache, which is where later calls will look for what it altered.
  var filled = copy summary.exit
  filled.variables.retain(
    (variable, _) => summary.fetched.effects.any((each, _) => each.holder == variable)
  )
  filled.heap.keep_only(filled.heap.reach(union_of(filled.variables.values(), value => value)))
  var translation = @shared_translation(function, at)
  _ = @take_exit(edit translation, filled, false, at)
  @summary.reads = reads
}

// Translates the places of shared data, and leaves out the arguments.
fn Walk.shared_translation(self, function: ScopeId, at: Expr) -> Translation {
  Translation {
    site: at.id,
    lifetime: @lifetime_of_result(function),
    parameters: List.filled(@program.scopes[function].parameters.size, Value()),
  }
}

// Whether a change can outlast the call. A constant can't change, and a closure's maker sets its
// variables anew each time.
fn Walk.is_lasting(self, change: Change) -> Bool {
  :outer(variable) = change.place.root else return true
  @is_holder(variable) and (change.certainty == :known or not @classes.is_constant(variable))
}
