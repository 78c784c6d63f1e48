// Restates what a callee's summary says in its caller's terms, for the steps in invocation.stet.
part of walk

// Restates a callee's places as the caller's, as they are just before the call.
type Translation {
  site: Size,
  lifetime: Lifetime,  // of the objects that the callee makes
  parameters: List<Value>,
  repeated: Value = Value(),  // what the call passes more than once
  known: Map<Place, Frozen<Value>> = Map(),
  classes: Map<Place, List<ScopeId>> = Map(),
  cleared: Set<Object> = Set(),  // what the callee's harmless lines may give to outside objects
}

fn Translation.made(self, creation: Creation) -> Root {
  :made(match (creation.lifetime, @lifetime) {
    (:cached(_), _) | (:recomputed, :set_up) => creation
    (_, :cached(_) | :set_up) => Creation { ..creation, lifetime: @lifetime }
    (lifetime, :ordinary) | (_, lifetime) => Creation {
      ..creation,
      site: @site,
      is_earlier: false,
      lifetime,
    }
  })
}

fn Walk.summary_of(edit self, function: ScopeId) -> Frozen<Summary> {
  @depends_on.summaries.add(function)
  @summary_here(function)
}

fn Walk.summary_here(self, function: ScopeId) -> Frozen<Summary> {
  @current.informed.get(function) else @summaries[function]
}

// This is about a second's work. Data that's shaped like a tree costs none of it, at any size.
pub const max_effort = 1_000_000

// Where objects all point at each other, calls get so slow that at some point they aren't followed.
fn Walk.can_afford(edit self, callee: Summary, dispatch: Dispatch) -> Bool {
  if @effort > max_effort { return false }
  size =
    callee.changes.by_root.map((_, changes) => changes.size).sum() + callee.exit.heap.link_count()
  if size > 0 {
    // The functions in a long list mustn't count against each other.
    links = if dispatch == :supposed {
      @state.heap.nested_link_count()
    } else {
      @state.heap.link_count()
    }

    @effort += size * max(links - 4 * @state.heap.trees.size, 0)
  }

  true
}

fn Walk.note_argument(
  edit self,
  function: ScopeId,
  index: Size,
  arguments: [Passed],
  take impacts: List<Impact>,
  at: Expr,
) {
  parameters = @program.scopes[function].parameters
  if parameters[index].kind.collects() {
    impacts = impacts.filter_map(each => Impact { ..each, change: try each.change.to_item() })
  }

  sources = matching.sources(parameters, index, arguments.map(each => each.passing))
  var given = sources.map(source => arguments[source.argument])
  if given.size > 1 {
    given.retain(each => not @hits(@received(each), impacts).is_empty())
  }

  route = given.first_where(each => each.route != :direct)?.route else :direct
  input = Input { site: at.id, callee: function, index, route }
  if @default_input(function, index, arguments) is some(default) {
    // With `*items` or `**options`, it may get either.
    to_default = if given.is_empty() { copy impacts } else { @hits(default.value, impacts) }
    @note_altered(Input { ..input, is_default: true }, [default], to_default, at)
    impacts = @hits(union_of(given, each => @received(each)), impacts)
  }

  // An item that's spread over the parameters is one input, and its parts are counted from itself.
  if route == :mapped and sources is [Source { taken_from: some(step), .. }] and given is [item] {
    in_item = impacts.map(each => Impact { ..each, change: each.change.within(step) })
    whole = Passed { ..item, passing: :positional }
    return @note_altered(Input { ..input, index: 0 }, [whole], in_item, at)
  }

  @note_altered(input, given, impacts, at)

  // Where Python calls the method by itself, there's no call to report but that of this function.
  if given.all(each => each.source == "") and not given.is_empty() and not @is_builder(function) {
    is_fetched = given.all(each => @is_fetched(each.value))
    for impact in impacts {
      if is_fetched or not impact.change.certainty.is_out_of_sight() {
        @log_fetched(impact.landed, impact.cause, at)
      }
    }
  }
}

// Takes in what the callee made and stored, and returns its result.
fn Walk.take_exit(
  edit self,
  edit translation: Translation,
  exit: State,
  is_sole: Bool,
  at: Expr,
) -> Value {
  // All that the callee stored is translated before any of it takes effect.
  stored = exit.heap.trees.map(
    (root, tree) => (root, tree.shape, @translate_nodes(edit translation, tree.value))
  )
  assigned =
    exit.variables.map((variable, value) => (variable, @translate_all(edit translation, value)))
  for (root, shape, nodes) in stored {
    :made(made) = root else continue
    pairs = nodes.filter_map(((target, node)) => (try target.only_place(), node))
    @state.heap.adopt(translation.made(made), Tree { shape, nodes: Map.of_pairs(pairs) })
  }

  // Two targets may be one object here, so every slot is emptied before any is filled.
  to_inputs = stored.flat_map(((root, _, nodes)) => if root is :made(_) { [] } else { nodes })
  if is_sole {
    for (target, node) in to_inputs {
      for step in node.replaced { @state.heap.assign(target, step, Value()) }
    }
  }

  for (target, node) in to_inputs {
    // In a tangle, the target may be all sorts of objects, and shows nothing of what it holds.
    if target.objects.size <= few_receivers {
      if node.is_reordered { @take_out(target, :any_item) }
      for step, value in node.slots {
        if is_sole { @note_added(target, step, value) }
      }
    }

    @replay_stores(target, node, translation.cleared, at)
  }

  var returned = Value()
  for (variable, value) in assigned {
    if variable.name == names.returned {
      returned = value
    } else {
      target = if variable.name == names.raised { @own(variable.name) } else { variable }
      @state.variables.get_or_insert(target, Value()).include(value)
    }
  }

  @held_anew(returned, assigned, at)
}

// Where a call counts as unknown code anyway, a guess at its method only makes the report clearer.
// But the method's defaults and what it fetches aren't passed to that code, so they're watched
// here.
fn Walk.name_likely_changes(edit self, method: ScopeId, arguments: [Passed], at: Expr) {
  summary = @summary_of(method)
  var translation = @translation(method, arguments, at)
  for root, changes in summary.changes.by_root {
    :parameter(index) = root else continue
    default = @default_input(method, index, arguments)
    var impacts = List<Impact>()
    for made, cause in changes {
      if made.certainty != :known and default is none { continue }
      change = made.in_doubt(:guessed)
      impacts.push(Impact { change, cause, landed: @replay(edit translation, change, cause) })
    }

    if default is some(used) {
      input = Input { site: at.id, callee: method, index, is_default: true }
      @note_altered(input, [used], @hits(used.value, impacts), at)
    }
  }

  @note_only_fetched(method, :guessed, at)
  reads = replace(edit @summary.reads, Set())  // Only looking doesn't make this function read them.
  @trace_copies(edit translation, summary.value)
  @summary.reads = reads
}

fn Walk.translation(edit self, function: ScopeId, arguments: [Passed], at: Expr) -> Translation {
  callee = @program.scopes[function]
  enclosing = callee.parent else panic("a function is inside a module")
  Translation {
    site: at.id,
    lifetime: @lifetime_of_result(function),
    parameters: @bind(callee.parameters, enclosing, arguments, at),
    repeated: @repeated_arguments(arguments),
  }
}

// Returns the caller's objects that the change reaches.
fn Walk.replay(
  edit self,
  edit translation: Translation,
  change: Change,
  cause: Location,
) -> List<Change> {
  if change.certainty.is_out_of_sight() {
    return @expose(@translate(edit translation, change.place.top()), cause, change.certainty)
  }

  var (replayed, exposed) = @land(change, @translate(edit translation, change.place))
  for each in replayed { @record(each, cause) }
  replayed.retain(each => not each.is_cleared)
  if not exposed.is_empty() { replayed.append(@expose(exposed, cause)) }
  replayed
}

// Returns what a callee's change does to these objects, and those that it gives to unknown code.
fn Walk.land(self, change: Change, target: Value) -> (List<Change>, Value) {
  var landed = List<Change>(), exposed = Value()
  for place in target.places() {
    kinds = @kinds(place)
    if kinds.all(kind => kind.is_immutable()) { continue }
    if change.certainty == :if_container and @is_of_outside_class(place) {
      exposed.add(:stored(place))
      continue
    }

    is_container = kinds.all(kind => kind.is_container())
    if is_container and change.slot is some(:field(_)) { continue }
    certainty = if is_container and change.certainty == :if_container {
      Certainty.known
    } else {
      change.certainty
    }

    // Where the caller shows that it's a list, there's no doubt left to clear.
    is_cleared = change.is_cleared and certainty != :known
    landed.push(Change { place, slot: change.slot, certainty, is_cleared })
  }

  (landed, exposed)
}

// Putting each of many objects in each of many others would swamp the heap.
const many = 24

fn Walk.replay_stores(edit self, target: Value, node: Node, cleared: Set<Object>, at: Expr) {
  held = node.held()
  if @is_foreign(target) { @expose(held_in_doubt(node, cleared), @location(at)) }
  if target.objects.size > many and held.objects.size > many {
    @expose(held, @location(at), :untraced)
    return @state.heap.scramble(target, Value.unseen())
  }

  fillings = node.slots.map((step, value) => @filling_by(target, step, value))
  @state.heap.merge(target, node)
  for filling in fillings + [node.filling] { @note_filling(target, filling) }
}

fn Walk.translate(edit self, edit translation: Translation, place: Place) -> Frozen<Value> {
  if translation.known.get(place) is some(known) { return known }
  value = match place.root {
    :made(made) => return Frozen.of(Value.at(Place { ..place, root: translation.made(made) }))
    _ if place.is_deep => {
      top = @translate(edit translation, place.top())
      Value.of_all(@state.heap.reach(top))
    }
    _ if place.parent() is some(parent) and place.path.last() is some(step) => {
      @load(@translate(edit translation, parent), step)
    }
    :parameter(index) => translation.parameters[index]
    :outer(variable) => @value_of(variable)
  }

  @limit.spend(1 + value.objects.size)
  shared = Frozen.of(value)
  translation.known[place] = shared
  shared
}

fn Walk.translate_all(edit self, edit translation: Translation, value: Value) -> Value {
  var translated = Value()
  for object in value.objects {
    if object is :stored(place) {
      translated.include(@translate(edit translation, place))
    } else {
      translated.add(object)
    }
  }

  translated
}

fn Walk.translate_nodes(
  edit self,
  edit translation: Translation,
  tree: Tree,
) -> List<(Value, Node)> {
  tree.nodes.map((place, node) => {
    var translated = @state.heap.contents(@translate_all(edit translation, node.copy_of))
    if place.root is not :made(_) { translated.replaced.clear() }
    translated.filling = node.filling
    translated.repeated.include(@translate_repeats(edit translation, node))
    translated.is_reordered = translated.is_reordered or node.is_reordered
    for step in node.replaced {
      if translated.stays_put(step) { translated.slots.swap_remove(step) }
    }

    translated.replaced.add_all(node.replaced)
    for step, held in node.slots {
      translated.slots.get_or_insert(step, Value()).include(@translate_all(edit translation, held))
    }

    (@translate(edit translation, place), translated)
  })
}

// Returns the value of each parameter. Their defaults are variables of `scope`.
fn Walk.bind(
  edit self,
  parameters: [Parameter],
  scope: ScopeId,
  arguments: [Passed],
  at: Expr,
) -> List<Value> {
  passings = arguments.map(each => each.passing)
  var values = List<Value>()
  for index, parameter in parameters {
    var value = match parameter.kind {
      :star => @make(at, :tuple, star_piece)
      :double_star => @make(at, :dict, double_star_piece)
      else => Value()
    }

    sources = matching.sources(parameters, index, passings)
    for source in sources {
      whole = arguments[source.argument].value
      given = match source.taken_from {
        none => whole
        some(:position(position)) => @unpack(whole, position)
        some(step) => @state.heap.load(whole, step)
      }

      if source.put_in is some(step) {
        @state.heap.insert(value, step, given)
        if source.taken_from is not none { @pass_on_repeats(value, whole) }
      } else {
        value.include(given)
      }
    }

    if parameter.kind.collects() {
      collected = sources.map(source => arguments[source.argument])
      @state.heap.note_repeated(value, @repeated_arguments(collected))
    }

    if parameter.fallback is some(name) and matching.may_default(sources) {
      value.include(@default_value(Variable { scope, name }))
    }

    values.push(value)
  }

  values
}

// The variables of enclosing functions that a function, or a class's methods, use.
fn Walk.captured_by(edit self, function: ScopeId) -> List<Variable> {
  if not @program.is_nested(function) { return [] }
  if @program.is_class(function) {
    return @program.definitions_in(function).flat_map(method => @captured_by(method))
  }

  var used = @summary_of(function).reads.keys()
  if @program.scopes[function].parent is some(scope) {
    used.extend(@program.scopes[function].parameters.filter_map(each => Variable {
      scope,
      name: try each.fallback,
    }))
  }

  used.filter(variable => @program.scopes[variable.scope].kind is :function | :generator)
}

// Keeps only what a caller can still get at when the function ends in this state.
fn Walk.outliving(edit self, take end: State) -> State {
  var kept = end.variables.filter(
    (variable, _) => variable.scope != @function
      or variable.name == names.returned
      or variable.name == names.raised
  )
  var roots = union_of(kept.values(), value => value)
  for root, _ in end.heap.trees {
    if root is not :made(_) { roots.add(:stored(Place { root })) }
  }

  loop {
    size = kept.size
    reached = end.heap.reach(roots)
    for object in reached {
      captured = match object {
        :definition(closure) => @captured_by(closure)
        :maker(maker) => maker.value.variables()
        else => continue
      }

      for variable in captured {
        value = end.variables.get(variable) else continue
        kept[variable] = value
        roots.include(value)
      }
    }

    if kept.size == size {
      end.heap.keep_only(reached)
      end.keep_outer_alterations(@notes.loaded)
      return State { ..end, variables: kept, placed: Map(), taken_out: Value() }
    }
  }
}
