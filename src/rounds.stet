// `for depot in depots: drain(depot)` passes the same *place* in each round, but a new object. So
// what's altered in a loop's item is set aside while the loop goes on to the other items.
part of walk

type Rounds {
  before: Heap,                // as it was when the loop began
  items: Value,                // the objects of which each round takes its own
  repeated: Value,             // those that several rounds may take
  variables: List<Text> = [],  // the loop's own, by which `stock[name]` is such an item too
  set_aside: Map<Alteration, Value> = Map(),
  changed: Set<Place> = Set(),  // in the function's inputs
  is_selecting: Bool = false,   // Only some of the items get to the code that's being walked.
}

// Whether the object is new in one of the rounds.
fn Rounds.has_made(self, place: Place) -> Bool {
  not is_input(place) and not @before.trees.has(place.root)
}

fn Walk.begin_rounds(edit self, items: Value, containers: Value, target: read Expr?) {
  is_each_new = not items.places().any(is_combination)
  variables = if is_each_new and target is some(names) { variables_in(names) } else { [] }
  repeated = @state.heap.repeated(containers)
  @loops.push(Rounds { before: @state.heap, items, repeated, variables })
}

// Whether it's one of the tuples of `product` or the like, which have items in common.
fn is_combination(place: Place) -> Bool {
  place.root is :made(made) and made.piece == combination_piece
}

// Notes that items are added to a container. If it's the same one in each round of some loops, it
// gets all of theirs.
fn Walk.note_filled(edit self, container: Value, sweeps: Size) {
  loops = if container.only_place() is some(place) and @state.heap.is_single(place) {
    @loops.count(rounds => rounds.before.trees.has(place.root))
  } else {
    0
  }

  @state.heap.note_sweeps(container, min(loops + sweeps, places.max_steps))
}

fn variables_in(target: Expr) -> List<Text> {
  match target.form {
    :variable(name) => [name]
    :tuple(items) | :list(items) => items.flat_map(variables_in)
    else => []
  }
}

fn Walk.innermost_loop(self) -> edit Rounds { @loops[@loops.size - 1] }

// Notes that the value is one of a loop's items, if the index is that loop's variable.
fn Walk.note_indexed(edit self, index: Expr, value: Value, container: Value) {
  :variable(name) = index.form else return
  depth = @loops.find_last_where(rounds => rounds.variables.has(name)) else return
  @note_items(depth, value, container)
}

fn Walk.note_items(edit self, depth: Size, items: Value, container: Value) {
  @loops[depth].items.include(items)
  @loops[depth].repeated.include(@state.heap.repeated(container))
}

// Returns whether more was set aside, which the next round might yet use.
fn Walk.end_round(edit self) -> Bool {
  @state.end_round(@loops[@loops.size - 1].before)
  if @state.altered.is_empty() { return false }

  holdings = @holdings(@innermost_loop().items, @innermost_loop().repeated)
  var has_grown = false
  for (alteration, objects) in replace(edit @state.altered, Map()).into_list() {
    for place in objects.places() {
      if not holdings.held.overlaps(place) or holdings.shared.overlaps(place) {
        @state.altered.get_or_insert(alteration, Value()).add(:stored(place))
      } else if @innermost_loop().set_aside.get_or_insert(alteration, Value()).add(:stored(place)) {
        has_grown = true
      }
    }
  }

  has_grown
}

// Returns what was set aside, for the code after the loop.
fn Walk.finish_rounds(edit self) -> Map<Alteration, Value> {
  rounds = @loops.pop() else panic("begin_rounds comes first")
  for item in @without_rows(rounds.items).places() {
    if rounds.changed.any(place => item.may_hold(place)) { @note_looped(item) }
  }

  rounds.set_aside
}

// Notes that each of an input's entries is changed in turn. Its place doesn't show that, as a
// list's `member` does, since `trials[name]` may be just one.
fn Walk.note_looped(edit self, item: Place) {
  if item.root is not :made(_) and not item.is_deep and item.path.last() == :any_item {
    @summary.looped.add(:stored(item))
  }
}

// Whether the value is the same object in every round, such as the whole list or its first item.
fn Walk.is_fixed(self, value: Value, rounds: Rounds) -> Bool {
  @one_object(value) is some(place) and not rounds.has_made(place)
}

// Returns the place, if the value is sure to be that one object.
fn Walk.one_object(self, value: Value) -> Place? {
  place = try without_doubles(without_unseen(value)).only_place()
  if @state.heap.is_single(place) { place } else { none }
}

// Unknown code may have put something in place of an object that's known, but may well not have.
fn without_unseen(value: Value) -> Value {
  if value.places().is_empty() { return value }
  Value.of_all(value.objects.difference(Value.unseen().objects))
}

// What's inside any of some items, and what's known to be inside more than one.
data Holdings { held: PlaceIndex, shared: PlaceIndex }

// Those that are `repeated` may be there many times.
fn Walk.holdings(self, items: Value, repeated: Value = Value()) -> Holdings {
  (held, shared) = @held_by(items, repeated)
  Holdings { held: PlaceIndex.of(held), shared: PlaceIndex.of(@state.heap.reach(shared)) }
}

// The same, without what's further inside the shared objects.
fn Walk.held_by(self, items: Value, repeated: Value = Value()) -> (Set<Object>, Value) {
  var held = Set<Object>(), shared = @without_rows(repeated)
  for item in @without_rows(items).places() {
    is_many = is_combination(item) or not @state.heap.is_single(item)
    swept = PlaceIndex.of(@state.heap.reach(@swept_by(item)))
    for object in @state.heap.reach(Value.at(item)) {
      :stored(place) = object else continue
      is_repeated = not held.add(object) or is_many

      // Items that each hold some `stock[*]` needn't share one, unless they hold all of those.
      if is_repeated
          and (@state.heap.is_single(place.top()) or swept.has(place) or @is_memoized(place)) {
        shared.add(object)
      }
    }
  }

  (held, shared)
}

// The places that stand for several objects, all of which the item holds.
fn Walk.swept_by(self, item: Place) -> Value {
  var found = Value(), met = Set.of([(item, 0)]), next = 0
  while next < met.size {
    (place, sweeps) = copy met.key_at(next)
    next += 1
    if sweeps > 0 and @is_covered(place, sweeps) { found.add(:stored(place)) }
    if @state.heap.is_open(place) { continue }

    contents = @state.heap.contents(Value.at(place))
    further = min(sweeps + @state.heap.sweeps(Value.at(place)), places.max_steps)
    for slot, held in contents.slots {
      by_slot = if is_combination(place) { 1 } else if slot.is_exact() { sweeps } else { further }
      met.extend(held.places().map(each => (each, by_slot)))
    }

    for source in contents.copy_of.places() {
      met.extend([Step.any_item, Step.any_field].map(step => (source.child(step), further)))
    }
  }

  found
}

// Whether that many levels of `[*]` take in all the objects that a place stands for.
fn Walk.is_covered(self, place: Place, sweeps: Int) -> Bool {
  if @state.heap.is_single(Place { root: place.root }) {
    return 0 < place.path.count(step => not step.is_exact()) <= sweeps
  }

  // These may have been made for each item, unless one other container has them all.
  object = Object.stored(place)
  @state.heap.trees.any(
    (_, tree) => not tree.shape.is_many
      and tree.shape.sweeps <= sweeps
      and tree.nodes.any((_, node) => node.slots.any((_, held) => held.objects.has(object)))
  )
}

// Replaces the tuples that `zip`, `enumerate` and `items` make with what they hold.
fn Walk.without_rows(self, items: Value) -> Value {
  union_of(items.places(), place => if is_row(place) {
    @members(Value.at(place))
  } else {
    Value.at(place)
  })
}

fn is_row(place: Place) -> Bool { place.root is :made(made) and made.piece == tuple_piece }

// Whether the callee loops over items of its argument, and several of them hold this object.
fn Walk.is_shared_by_items(
  edit self,
  edit translation: Translation,
  callee: Summary,
  impact: Impact,
) -> Bool {
  changed = impact.change.place
  var is_outermost = true
  for at in looped_steps(callee, changed) {
    var place = Place { root: changed.root, path: copy changed.path[..at] }
    owner = @translate(edit translation, place)
    place.path.push(changed.path[at])

    // An inner loop's items are those of all its runs, so they show no more than a repeat.
    items = if is_outermost { @translate(edit translation, place).value } else { Value() }
    is_outermost = false

    // A callee's loop over `trials.values()` is a loop over this function's own input.
    if @state.heap.sweeps(owner) > 0 {
      for item in @without_rows(items).places() { @note_looped(item) }
    }

    // With its own __iter__, those are all of the object's parts, and any of them may have the
    // items.
    groups: List<(Value, Value)> = if @having_member(owner, "__iter__").is_empty() {
      [(owner.value, items)]
    } else {
      items.places()
        .filter(each => not each.is_deep)
        .map(each => (Value.at(each), @state.heap.load(Value.at(each), :any_item)))
    }

    for (container, group) in groups {
      shared = @holdings(group, @state.heap.repeated(container)).shared
      if impact.landed.any(landed => shared.overlaps(landed.place)) { return true }
      if @share_variable(container, changed.path[at + 1..]) { return true }
    }
  }

  false
}

// The positions in a path at which a callee takes each item in turn.
fn looped_steps(callee: Summary, changed: Place) -> List<Size> {
  entries = callee.looped.places()
    .filter(item => item.may_hold(changed) and 0 < item.path.size <= changed.path.size)
    .map(item => item.path.size - 1)
  members = List.filled_by(changed.path.size, at => at).filter(at => changed.path[at] == :member)
  Set.of(members + entries).map(at => Size(at))
}

// Marks the changes to one argument that the call also makes by another route.
fn Walk.mark_shared(
  edit self,
  edit translation: Translation,
  callee: Summary,
  edit impacts: [Impact],
  edit changed_before: Set<Place>,
) {
  var changed = List<Place>()
  for edit impact in impacts {
    if impact.change.certainty is not (:known | :if_called) { continue }
    impact.is_shared_inside = @is_shared_by_items(edit translation, callee, impact)
    impact.is_shared = impact.is_shared_inside
    place = @sure_place(impact.landed) else @place_in_class(edit translation, impact)
    if place is some(only) and @state.heap.is_single(only) {
      if changed_before.has(only) { impact.is_shared = true }
      changed.push(only)
    }
  }

  changed_before.extend(changed)
}
