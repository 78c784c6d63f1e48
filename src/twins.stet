// A deep copy shares nothing with its source, but its parts share among themselves what the
// source's did. Where there's any such sharing, each of the source's objects gets a *twin*.
part of walk

// Returns none if the source's parts aren't seen to share anything.
fn Walk.copy_with_sharing(edit self, source: Value, at: Expr) -> Value? {
  (top, original) = @with_set_up(source)
  if not original.has_sharing() or original.is_tangled() { return none }

  // A loop may copy its own copies for ever, so those from its earlier rounds have one twin.
  var twins = Map<Root, Root>(), count: u32 = 0
  for root in Set.of(top.places().map(place => place.root) + original.trees.keys()) {
    is_old = root is :made(made) and made.twin > 0 and made.is_earlier
    if not is_old { count += 1 }
    piece = if root is :made(made) { made.piece } else { 0 }
    twin = if is_old { u32.max_value() } else { count }
    twins[root] = :made(Creation { ..creation(at, piece), twin })
  }

  for root, twin in twins {
    var tree = original.trees[root].value.renamed(each => twins.get(each) else each)
    if root is not :made(_) { tree.shape.kinds = @kinds(Place { root }) }
    if not is_copied_part(Place { root: twin }) { tree.shape.copied_at = none }
    @state.heap.adopt(twin, tree)
  }

  // It may take the twin of another container to show what's shared, and no caller gets that.
  duplicate = top.renamed(root => twins[root])
  @state.heap.note_repeated(duplicate, @held_by(@state.heap.load(duplicate, :any_item)).1)
  duplicate
}

// Returns the value and a heap of what it leads to, with what's been set up in its variables.
fn Walk.with_set_up(edit self, value: Value) -> (Value, Heap) {
  part = @state.heap.inside_of(value)
  holders = Set.of(part.trees.filter_map((root, _) => {
    if root is :outer(variable) and @set_up.state.variables.has(variable) { variable } else { none }
  }))

  if holders.is_empty() { return (value, part) }

  state = replace(edit @state, @set_up.state.part_for(holders))
  given = replace(edit @given.variables, holders)
  variables = Map.of_pairs([(@own(names.returned), value)])
  found = @take_setup(@function, State { variables, heap: part })
  inside = @state.heap.inside_of(found)
  @state = state
  @given.variables = given
  (found, inside)
}

// Whether it's inside such a copy.
fn is_copied_part(place: Place) -> Bool { place.root is :made(made) and made.twin > 1 }
