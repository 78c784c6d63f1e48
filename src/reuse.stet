// Remembers what each call has altered, and notices when it's used again.
part of walk

// A change that a call makes, and the caller's objects that it lands on.
data Impact {
  change: Change,
  cause: Location,
  landed: List<Change>,
  is_shared: Bool = false,
  is_shared_inside: Bool = false,  // by the argument's own items, as it would be in a deep copy
}

fn Walk.note_altered(edit self, input: Input, given: [Passed], impacts: [Impact], at: Expr) {
  if given.all(each => each.source == "") { return }

  is_named = given.all(each => each.is_variable)
  may_be_new = not is_named
    and impacts.any(impact => impact.landed.any(landed => landed.place.root is :made(_)))
  held = if may_be_new { some(@held_roots().union(@met_again(given))) } else { none }
  is_own_code = input.callee is not none or given.any(each => each.may_reach_own_code)
  for impact in impacts {
    for landed in impact.landed {
      // An object that's being built is no input yet, unless it's bound for later runs.
      is_being_built = landed.place.root == :parameter(0) and @is_builder(@function)
      if is_being_built and input.route != :bound { continue }
      if not @is_worth_watching(landed, is_own_code) { continue }
      change = Change { ..impact.change, certainty: landed.certainty, is_cleared: false }
      if not @findings.inputs.has(input) { @findings.inputs[input] = @describe(input, given, at) }
      @findings.inputs[input].changes.add(change)

      if not @is_news(landed.place) { continue }

      // An object that was made just to be passed, such as a copy, isn't the caller's data. But
      // the call itself may meet it again.
      if landed.place.root is :made(_)
          and not impact.is_shared
          and held is some(roots)
          and not roots.has(landed.place.root) {
        continue
      }

      alteration = Alteration { input, change, cause: impact.cause }
      if impact.is_shared { @findings.reuses[alteration] = :shared }
      @watch(alteration, landed.place, at)
    }

    if @findings.inputs.has(input) {
      names = @uncopied(union_of(given, each => @received(each)), impact)
      @findings.inputs[input].uncopied.extend(names)
      if impact.is_shared_inside { @findings.inputs[input].is_replaceable = false }
    }
  }

  if @is_marked(input) { @note_objections(input, given, impacts) }
  if @is_accepted(input) { @log_accepted(input, impacts, is_own_code) }
}

// What several of the items that a builtin or a `map` passes have in common.
fn Walk.met_again(self, given: [Passed]) -> Set<Root> {
  if not given.any(each => each.is_item) { return Set() }
  rounds = @loops.last() else panic("each item is passed in a round")
  @state.heap.roots_in(@held_by(rounds.items, rounds.repeated).1)
}

fn Walk.is_accepted(self, input: Input) -> Bool {
  not @marks.by_line.is_empty()
    and @findings.inputs.get(input) is some(altered)
    and @marks.accepts(input, altered)
}

// An accepted report stands in for nothing, so its changes to fetched data are this function's own.
// None is plain to see, since the callee makes it.
fn Walk.log_accepted(edit self, input: Input, impacts: [Impact], is_own_code: Bool) {
  for impact in impacts {
    changes = impact.landed.filter(each => {
      is_the_default =
        input.is_default and each.place.root is :outer(variable) and @is_default(variable)
      not is_the_default and @is_worth_watching(each, is_own_code)
    })

    for fetched, objects in @by_holder(changes) {
      @log_effect(fetched, Effect { cause: impact.cause, objects })
    }
  }
}

fn Walk.watch(edit self, alteration: Alteration, place: Place, at: Expr) {
  @state.altered.get_or_insert(alteration, Value()).add(:stored(place))
  if place.root is :outer(variable) { _ = @summary.drained.get_or_insert(variable, @location(at)) }
}

// Stops watching some alterations, and returns them.
fn Walk.set_aside_if(edit self, is_wanted: fn(Alteration) -> Bool) -> Map<Alteration, Value> {
  found = @state.altered.filter((each, _) => is_wanted(each))
  @state.altered.retain((each, _) => not found.has(each))
  found
}

// Keeps just what lands inside the input, or in the variables that it leads to.
fn Walk.hits(edit self, input: Value, impacts: [Impact]) -> List<Impact> {
  inside = PlaceIndex.of(@state.heap.reach(input))
  impacts.filter_map(impact => {
    shared = union_of(@shared_by_copies(input, impact.change), variable => @value_of(variable))
    beyond = PlaceIndex.of(@state.heap.reach(shared))
    landed =
      impact.landed.filter(each => inside.overlaps(each.place) or beyond.overlaps(each.place))
    if landed.is_empty() { none } else { Impact { ..impact, landed } }
  })
}

// What outside code does to its own kind of object is like a direct change, and isn't watched.
fn Walk.is_worth_watching(self, change: Change, is_own_code: Bool) -> Bool {
  is_direct = not is_own_code and change.certainty != :untraced
  change.certainty == :known
    or not @kinds(change.place)
      .all(kind => kind.is_immutable() or kind == :file or (kind == :foreign and is_direct))
}

fn Walk.is_builder(self, function: ScopeId) -> Bool {
  @program.scopes[function].name is "__init__" | "__post_init__"
}

// The objects that the code has a name for, and those inside them.
fn Walk.held_roots(self) -> Set<Root> { @state.heap.roots_in(@named_objects()) }

fn Walk.named_objects(self) -> Value {
  var named = copy @notes.made_from
  for variable, value in @state.variables {
    if names.kind(variable.name) is :written | :default_or_cache { named.include(value) }
  }

  for root, _ in @state.heap.trees {
    if root is not :made(_) { named.add(:stored(Place { root })) }
  }

  named
}

fn Walk.describe(self, input: Input, given: [Passed], at: Expr) -> AlteredInput {
  callee = match (input.callee, at.form) {
    (some(function), _) => @program.full_name(function)
    (none, :call(call)) => call.source
    (none, _) => panic("only a call passes arguments that the code spells")
  }

  places = given.flat_map(each => each.value.places())
  AlteredInput {
    call: @location(at),
    callee,
    is_default: input.is_default,
    is_bound: input.route == :bound,
    is_replaceable: given is [only] and only.is_written and @can_copy(only),
    argument: given
      .map(each => if each.passing is :star | :double_star {
        "{each.source}[*]"
      } else {
        each.source
      })
      .join(" or "),
    copied_at: places
      .filter_map(place => @state.heap.trees.get(place.root)?.shape.copied_at)
      .first(),
  }
}

// Python's `copy` refuses a module, a generator or a dict's view. It gives back a class, a function
// or a container's own method as it is.
fn Walk.can_copy(self, input: Passed) -> Bool {
  is_builtin_method = input.attribute is some((owner, name))
    and library.is_container_method(name)
    and @kinds_of(owner).any(kind => kind.is_container())
  is_lazy = input.value.places().any(
    place => place.root is :made(made) and made.piece == 0 and @program.lazy_sites.has(made.origin)
  )
  not is_builtin_method and not is_lazy and not is_code(input.value)
}

fn is_code(value: Value) -> Bool { value.objects.all(object => object is not :stored(_)) }

// All of the value is read, however deep.
fn Walk.use_all(edit self, value: Value, at: Expr) {
  @notice_all(value, :any, at)
  if @is_logging_uses() and not @summary.reads.is_empty() {
    @log_uses(@state.heap.reach(value), none)
  }
}

// One part of the value is read, or with no step, its outer container.
fn Walk.use_part(edit self, value: Value, step: Step?, at: Expr) {
  if not value.is_empty() and @is_watching(:any) { @notice(value, value.objects, step, :any, at) }
  @log_uses(value.objects, step)
  if not @summary.revisits.changed.is_empty() {
    @summary.revisits.note_use(value.objects, step, @location(at))
  }
}

// The kind of altered input that a use is checked against. A call is taken to use all of each
// variable that it reads, where that was altered as an argument or a default.
type Watched = any | passed | fetched

fn Watched.covers(self, input: Input) -> Bool {
  self == :any or (self == :fetched) == (input.holder is not none)
}

fn Walk.notice_all(edit self, value: Value, watched: Watched, at: Expr) {
  if not value.is_empty() and @is_watching(watched) {
    @notice(value, @state.heap.reach(value), none, watched, at)
  }

  if not @summary.revisits.changed.is_empty() {
    @summary.revisits.note_use(@state.heap.reach(value), none, @location(at))
  }
}

fn Walk.is_watching(self, watched: Watched) -> Bool {
  @state.altered.any((each, _) => watched.covers(each.input))
    or @loops.any(rounds => rounds.set_aside.any((each, _) => watched.covers(each.input)))
}

fn Walk.notice(
  edit self,
  value: Value,
  used: Set<Object>,
  step: Step?,
  watched: Watched,
  at: Expr,
) {
  var seen = seen_alterations(@state.altered, used, step)
  for rounds in @loops {
    if @is_fixed(value, rounds) { seen.append(seen_alterations(rounds.set_aside, used, step)) }
  }

  for alteration in seen {
    if not watched.covers(alteration.input) { continue }
    @state.altered.swap_remove(alteration)
    _ = @findings.reuses.get_or_insert(alteration, :later(@location(at)))
  }
}

fn seen_alterations(
  altered: Map<Alteration, Value>,
  used: Set<Object>,
  step: Step?,
) -> List<Alteration> {
  index = PlaceIndex.of(used)
  altered.filter_map((alteration, objects) => {
    is_other_slot = alteration.change.slot is some(slot)
      and step is some(wanted)
      and wanted.is_exact()
      and not slot.overlaps(wanted)
    if not is_other_slot and index.overlaps_any(objects) { alteration } else { none }
  })
}
