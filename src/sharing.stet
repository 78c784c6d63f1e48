// Which parts a copy still shares with its original, or with another copy.
part of walk

// What still counts as shared, though no variable may lead to it.
data InUse {
  opened: Set<Creation> = Set(),  // the copies that parts have been taken from
  lent: Value = Value(),          // the shared parts that callees have handed out
  passed: Value = Value(),        // the arguments of the calls that are being made
}

// All that's inside some shared parts, apart from the slots that their copy has replaced.
data SharedParts { inside: PlaceIndex, replaced: List<Place> = [] }

type Sharing { groups: List<SharedParts> = [] }

fn Sharing.overlaps(self, place: Place) -> Bool {
  @groups.any(
    group => group.inside.overlaps(place)
      and not group.replaced.any(
        slot => slot.root == place.root and place.path.starts_with(slot.path)
      )
  )
}

fn Walk.sharing(self) -> Sharing {
  var sharing = Sharing {}, parts = copy @in_use.lent
  for link in @shared_links() {
    if link.replaced.is_empty() {
      parts.add(:stored(link.part))
    } else {
      sharing.groups.push(SharedParts {
        inside: @index_inside(Value.at(link.part)),
        replaced: link.replaced,
      })
    }
  }

  if not parts.is_empty() {
    sharing.groups.push(SharedParts { inside: @index_inside(parts) })
  }

  sharing
}

fn Walk.index_inside(self, value: Value) -> PlaceIndex { PlaceIndex.of(@state.heap.reach(value)) }

// The links from copies to the parts that they share.
fn Walk.shared_links(self) -> List<Link> {
  if not @state.heap.has_copies() { return [] }

  // A copy of `stock.items()` shares what's in its rows.
  links = @state.heap.links().flat_map(link => if is_row(link.holder) {
    []
  } else if is_row(link.part) {
    @members(Value.at(link.part)).places().map(part => Link { ..link, part })
  } else {
    [link]
  })

  by_part = links.group_by(link => link.part.root)
  passed = @index_inside(@in_use.passed)
  live = @index_inside(@named_objects().union(@in_use.passed))
  links.filter(
    link => link.filling == :copied
      and not @is_cache_double(link)
      and not @is_key(link.part)
      and @still_counts(link.holder, live)
      and @is_held_elsewhere(link, by_part[link.part.root], live, passed)
  )
}

// A cached result goes by its cache's place too, which doesn't make it two objects.
fn Walk.is_cache_double(self, link: Link) -> Bool {
  link.holder.root.lifetime() is :cached(function)
    and link.part.root is :outer(variable)
    and @program.cache_of(function) == variable
}

// A container counts for as long as the code can get at it. So does a copy that a part was taken
// from, since a change to that part has got through it.
fn Walk.still_counts(self, container: Place, live: PlaceIndex) -> Bool {
  :made(made) = container.root else return true
  live.has(container) or @in_use.opened.has(Creation { ..made, is_earlier: false })
}

// `others` has all the links that may lead to the same part.
fn Walk.is_held_elsewhere(
  self,
  link: Link,
  others: [Link],
  live: PlaceIndex,
  passed: PlaceIndex,
) -> Bool {
  if link.part.is_deep { return true }

  // The copies that were made of one object share its parts, even once it's gone.
  is_many = not @state.heap.is_single(Place { root: link.holder.root })
  if is_many and @state.heap.is_single(link.part) { return true }

  var originals =
    others.filter_map(other => if may_be_original(other, link) { other.holder } else { none })
  if link.part.parent() is some(parent) { originals.push(parent) }
  originals.retain(each => each != link.holder)

  // Nothing gets through a copy that's gone, if a call is given the original in place of the part.
  is_gone = not is_input(link.holder) and not live.has(link.holder)
  if is_gone and originals.any(each => passed.has(each)) {
    inside = @index_inside(Value.at(link.part))
    if not @in_use.passed.places().any(each => inside.has(each)) { return false }
  }

  originals.any(each => @still_counts(each, live) or (is_many and @state.heap.is_single(each)))
}

// Whether a container has a copy's part in the same slot. A list that's sorted from a copy is no
// original of it.
fn may_be_original(other: Link, of_copy: Link) -> Bool {
  is_later = other.holder.root is :made(made)
    and of_copy.holder.root is :made(copied)
    and (made.site, made.origin) > (copied.site, copied.origin)
  other.step.overlaps(of_copy.step)
    and other.part.overlaps(of_copy.part)
    and not (other.filling == :selected and is_later)
}

// Notes the copies among some containers, if a value that came from them has any of their parts.
fn Walk.note_opened(edit self, containers: Value, found: Value) {
  if not @marks.is_tracing { return }
  for place in containers.places() {
    :made(made) = place.root else continue
    if @state.heap.filling(place) != :copied { continue }
    held = @index_inside(
      union_of([Step.any_item, Step.any_field], step => @state.heap.load(Value.at(place), step))
    )
    taken = found.places()
      .filter(each => each.root != place.root and @state.heap.filling(each) != :selected)
    if @state.heap.reach(union_of(taken, Value.at))
        .any(each => each is :stored(part) and held.has(part)) {
      @in_use.opened.add(Creation { ..made, is_earlier: false })
    }
  }
}

// Logs the shared parts that outlive the function, where their copy or their original doesn't.
fn Walk.log_handed_out(edit self) {
  var out = copy @state.variables.get(@own(names.returned)) else Value()
  for _, node in @state.heap.stores_in_inputs() { out.include(node.held()) }
  kept = @state.heap.roots_in(out)

  var parts = copy @in_use.lent
  earlier = replace(edit @in_use.passed, copy out)
  for link in @shared_links() {
    if link.holder.root is not :made(_) { continue }
    is_unseen = if kept.has(link.holder.root) {
      not @state.heap.is_single(link.holder) and link.part.root is :made(_)
    } else {
      is_input(link.part)
    }

    if is_unseen { parts.add(:stored(link.part)) }
  }

  @in_use.passed = earlier
  inside = @index_inside(parts)
  @summary.copies.handed_out = Value.of_all(
    @state.heap.reach(out).filter(each => each is :stored(place) and inside.has(place))
  )
}

// Takes those to be shared from now on. A summary that's too large can't show which parts are.
fn Walk.note_lent(edit self, handed_out: Value, callee: Summary, returned: Value) {
  var parts = copy handed_out
  if callee.is_too_large { parts.include(returned) }
  for place in parts.places() {
    @in_use.lent.add(:stored(place))
    @in_use.lent.add(:stored(place.aged(Set.of([place.root]))))
  }
}

// Whether it's data that the function's callers may have too.
fn is_input(place: Place) -> Bool { place.root is not :made(_) or place.root.is_cached() }
