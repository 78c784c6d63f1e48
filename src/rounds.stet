// `for depot in depots: drain(depot)` passes the same *place* in each round, but a new object. So
// what's altered in a loop's item is set aside while the loop goes on to the other items.
part of walk

type Rounds {
  before: Heap,                // as it was when the loop began
  items: Value,                // the objects of which each round takes its own
  variables: List<Text> = [],  // the loop's own, by which `stock[name]` is such an item too
  set_aside: Map<Alteration, Value> = Map(),
}

fn Walk.begin_rounds(edit self, items: Value, target: read Expr?) {
  variables = if target is some(names) { variables_in(names) } else { [] }
  @loops.push(Rounds { before: @state.heap, items, variables })
}

fn variables_in(target: Expr) -> List<Text> {
  match target.form {
    :variable(name) => [name]
    :tuple(items) | :list(items) => items.flat_map(variables_in)
    else => []
  }
}

fn Walk.innermost_loop(self) -> edit Rounds { @loops[@loops.size - 1] }

// Notes that the value is one of a loop's items, if the index is that loop's variable.
fn Walk.note_indexed(edit self, index: Expr, value: Value) {
  :variable(name) = index.form else return
  if edit @loops.last_where(rounds => rounds.variables.has(name)) is some(rounds) {
    rounds.items.include(value)
  }
}

// Returns whether more was set aside, which the next round might yet use.
fn Walk.end_round(edit self) -> Bool {
  @state.end_round(@loops[@loops.size - 1].before)
  if @state.altered.is_empty() { return false }

  holdings = @holdings(@innermost_loop().items)
  var has_grown = false
  for (alteration, objects) in replace(edit @state.altered, Map()).into_list() {
    for place in objects.places() {
      if not holdings.held.overlaps(place) or holdings.shared.overlaps(place) {
        @state.altered.get_or_insert(alteration, Value()).add(:stored(place))
      } else if @innermost_loop().set_aside.get_or_insert(alteration, Value()).add(:stored(place)) {
        has_grown = true
      }
    }
  }

  has_grown
}

// Returns what was set aside, for the code after the loop.
fn Walk.finish_rounds(edit self) -> Map<Alteration, Value> {
  (@loops.pop() else panic("begin_rounds comes first")).set_aside
}

// Whether the value is the same object in every round, such as the whole list or its first item.
fn Walk.is_fixed(self, value: Value, rounds: Rounds) -> Bool {
  without_doubles(value).only_place() is some(place)
    and @state.heap.is_single(place)
    and (place.root is not :made(_)
      or place.root.is_cached()
      or rounds.before.trees.has(place.root))
}

// What's inside any of some items, and what's known to be inside more than one.
data Holdings { held: PlaceIndex, shared: PlaceIndex }

fn Walk.holdings(self, items: Value) -> Holdings {
  var held = Set<Object>(), shared = Set<Object>()
  for item in @without_rows(items).places() {
    reached = @state.heap.reach(Value.at(item))
    copied = @state.heap.copied_by(reached)
    for object in reached {
      :stored(place) = object else continue
      is_repeated = not held.add(object) or not @state.heap.is_single(item)

      // Items that each hold some `stock[*]` needn't share one, unless they're copies of all of
      // stock.
      is_copied = place.parent() is some(parent)
        and copied.objects.has(:stored(parent))
        and @state.heap.is_single(parent)
      if is_repeated and (is_copied or @state.heap.is_single(place.top())) { shared.add(object) }
    }
  }

  Holdings { held: PlaceIndex.of(held), shared: PlaceIndex.of(shared) }
}

// Replaces the tuples that `zip`, `enumerate` and `items` make with what they hold.
fn Walk.without_rows(self, items: Value) -> Value {
  union_of(items.places(), place => {
    is_row = place.root is :made(made) and made.piece == tuple_piece
    if is_row { @members(Value.at(place)) } else { Value.at(place) }
  })
}

// Whether the callee loops over items of its argument, and several of them hold this object.
fn Walk.is_shared_by_items(edit self, edit translation: Translation, impact: Impact) -> Bool {
  changed = impact.change.place
  at = changed.path.find(:member) else return false
  items =
    @translate(edit translation, Place { root: changed.root, path: copy changed.path[..at + 1] })
  owner = @translate(edit translation, Place { root: changed.root, path: copy changed.path[..at] })

  // With its own __iter__, those are all of the object's parts, and any of them may have the items.
  groups: List<Value> = if @having_member(owner, "__iter__").is_empty() {
    [items]
  } else {
    items.places()
      .filter(place => not place.is_deep)
      .map(place => @state.heap.load(Value.at(place), :any_item))
  }

  groups.any(group => {
    shared = @holdings(group).shared
    impact.landed.any(landed => shared.overlaps(landed.place))
  })
}

// Marks the changes to one argument that the call also makes by another route.
fn Walk.mark_shared(
  edit self,
  edit translation: Translation,
  edit impacts: [Impact],
  edit changed_before: Set<Place>,
) {
  var changed = List<Place>()
  for edit impact in impacts {
    if impact.change.certainty is not (:known | :if_called) { continue }
    impact.is_shared = @is_shared_by_items(edit translation, impact)
    if @sure_place(impact.landed) is some(only) and @state.heap.is_single(only) {
      if changed_before.has(only) { impact.is_shared = true }
      changed.push(only)
    }
  }

  changed_before.extend(changed)
}
