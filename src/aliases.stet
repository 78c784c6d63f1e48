// A summary takes a function's inputs, and their parts, to be different objects. Where a caller has
// made two of them one, what's stored by way of the first can be found by way of the second.
part of walk

// Makes those of a callee's stores that it may find again by another route, before the rest of its
// summary is applied. One such store can lead to the next.
fn Walk.store_ahead(edit self, translation: Translation, callee: Summary, at: Expr) {
  // To follow these around a recursion took a fifth more time on the standard library.
  if callee.is_recursive { return }

  // In a tangle, anything could be anything else, and to act on that would only tangle it further.
  stores = callee.exit.heap.stores_in_inputs().filter((place, _) => not place.is_deep)
  if stores.is_empty() { return }

  // A step matters only if one of the stores can alter where it leads.
  routes = with_parents(callee.visited_places()).filter(
    place => place.is_deep
      or (place.path.last() is some(step) and stores.any((_, node) => node.affects(step)))
  )
  loop {
    var ahead = copy translation
    sources = routes.map(place => (place, @translate(edit ahead, source_of(place))))
    found = stores.filter(
      (place, node) => is_found_elsewhere(sources, place, @translate(edit ahead, place), node)
    )
    if found.is_empty() { return }

    links = @state.heap.link_count()
    _ = @take_exit(edit ahead, State { heap: callee.exit.heap.with_only(found) }, false, at)
    if @state.heap.link_count() <= links { return }
  }
}

fn with_parents(take places: Set<Place>) -> Set<Place> {
  var next = 0
  while next < places.size {
    place = copy places.key_at(next)
    next += 1
    places.put(if place.is_deep { place.top() } else { source_of(place) })
  }

  places
}

// Where the callee gets a place's objects from, which for a deep one is anywhere inside it.
fn source_of(place: Place) -> Place {
  if place.is_deep { place } else { place.parent() else place }
}

// `sources` has each place that the callee goes to, with the caller's objects at its source.
fn is_found_elsewhere(
  sources: [(Place, Frozen<Value>)],
  stored_in: Place,
  objects_there: Value,
  node: Node,
) -> Bool {
  targets = PlaceIndex.of(
    objects_there.objects.filter(each => each is :stored(place) and not place.is_deep)
  )
  sources.any(((place, objects)) => {
    is_affected = place.is_deep or (place.path.last() is some(step) and node.affects(step))
    is_affected and not source_of(place).overlaps(stored_in) and targets.overlaps_any(objects)
  })
}

// Notices where a callee reads, by way of one input, what it has changed by way of another.
fn Walk.notice_revisits(edit self, edit translation: Translation, callee: Revisits) {
  if @state.altered.is_empty() or callee.visits.is_empty() { return }
  changed = callee.changed.map(place => (place, PlaceIndex.of(@surely_at(edit translation, place))))
  for visit, timing in callee.visits {
    var used = Set<Object>(), is_one_input = false
    for object in @surely_at(edit translation, visit.place) {
      :stored(place) = object else continue

      // What's on the way to a change is no other route to it.
      for (route, objects) in changed[..timing.changes] {
        if objects.overlaps(place)
            and not visit.place.may_hold(route)
            and not @is_in_each_item(edit translation, place, route, visit.place) {
          used.add(object)
          if route.root == visit.place.root { is_one_input = true }
        }
      }
    }

    if used.is_empty() { continue }
    for alteration in seen_alterations(@state.altered, used, visit.step) {
      _ = @findings.reuses.get_or_insert(alteration, :later(timing.at))
      input = alteration.input
      if input.site != translation.site { continue }
      @object_to(input)

      // If both routes are in one argument, they'd meet in its deep copy too. A loop's items
      // don't show that, as an object's own __iter__ is taken to give any part of it.
      if is_one_input
          and visit.place.path.all(step => step.is_exact())
          and visit.place.root == :parameter(input.index)
          and edit @findings.inputs.get(input) is some(altered) {
        altered.is_replaceable = false
      }
    }
  }
}

// Whether two of a callee's places are in different items of a container, as in `trials[0]` and
// `trials[1]`, and each item has its own of the objects that `found` stands for.
fn Walk.is_in_each_item(
  edit self,
  edit translation: Translation,
  found: Place,
  first: Place,
  second: Place,
) -> Bool {
  if first.root != second.root or @state.heap.is_single(found.top()) { return false }
  for size in 0..min(first.path.size, second.path.size) {
    if first.path[size].overlaps(second.path[size]) { continue }
    container = @translate(edit translation, Place { root: first.root, path: first.path[..size] })
    items = @state.heap.load(container, first.path[size])
    return items == @state.heap.load(container, second.path[size])
      and not @holdings(items, @state.heap.repeated(container)).shared.overlaps(found)
  }

  false
}

// Only a caller further out may know that the inputs share data. So what the callee reads after its
// changes is noted as this function's own. Those are the changes after the first `earlier`.
fn Walk.pass_on_revisits(
  edit self,
  edit translation: Translation,
  callee: Revisits,
  earlier: Size,
) {
  if callee.visits.is_empty() or @summary.revisits.changed.size == earlier { return }

  // They were replayed one input at a time, so they're put back in the order of the callee's code.
  replayed = @summary.revisits.take_changes_after(earlier)
  var counts: List<Size> = [earlier]
  for place in callee.changed {
    for each in @translate(edit translation, place).places() {
      if replayed.has(each) { @summary.revisits.note_change(each) }
    }

    counts.push(@summary.revisits.changed.size)
  }

  for each in replayed { @summary.revisits.note_change(each) }
  for visit, timing in callee.visits {
    changes = counts[timing.changes]
    if changes == earlier { continue }
    for place in @translate(edit translation, visit.place).places() {
      @summary.revisits.note_visit(Visit { ..visit, place }, Timing { ..timing, changes })
    }
  }
}

// The objects at a callee's place. There are none if it starts from just some item, as in
// `compare(depots[i], depots[j])`, since two items are taken to be different.
fn Walk.surely_at(edit self, edit translation: Translation, place: Place) -> Set<Object> {
  var prefix = Place { root: place.root }, steps = place.path.reversed()
  var repeated = copy translation.repeated
  loop {
    start = without_doubles(@translate(edit translation, prefix))
    if not (start.only_place() is some(only) and @state.heap.is_single(only)) {
      // Whichever object it is, it's the same one each time, as in `[given, given]`.
      if repeated.objects.has_any(start.objects) { break }
      return Set()
    }

    // A container that has all of another's items has whichever of them is meant.
    if @state.heap.sweeps(start) > 0 { break }
    repeated = @state.heap.repeated(start)
    step = steps.pop() else break
    if not step.is_exact() { break }
    prefix.path.push(step)
  }

  @translate(edit translation, place).objects
}
