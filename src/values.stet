// What a Python expression may refer to.
import ./changes { Doubt }
import ./places { Place, Root, Variable }
import ./syntax { Location, Passing, ScopeId }

// One of the program's functions, with the parameters that its object or a partial has filled.
// indirect.stet says how this differs from a Maker.
pub data Runnable { function: ScopeId, doubt: Doubt, positions: Size, keywords: List<Text> = [] }

pub fn Runnable.passings(self) -> List<Passing> {
  List.filled(@positions, Passing.positional) + @keywords.map(name => Passing.keyword(name))
}

// Code that's called for its result, with the places of the data that it's passed first.
pub data Maker {
  code: MakerCode,
  bound: List<(Passing, Place?)> = [],
  bound_at: List<Location> = [],     // the calls of `partial` that gave it those
  known: List<(Place, Maker)> = [],  // the makers that it has captured
}

pub type MakerCode = definition(ScopeId) | external(Text) | copy_method | cache

// Counts the closures in it that have captured makers, as wrappers do.
pub fn Maker.wrapper_count(self) -> Int {
  if @known.is_empty() { 0 } else { 1 + @known.map(((_, maker)) => maker.wrapper_count()).sum() }
}

pub fn Maker.variables(self) -> List<Variable> {
  @bound.filter_map(((_, place)) => if (try place).root is :outer(variable) {
    variable
  } else {
    none
  }) + @known.flat_map(((_, maker)) => maker.variables())
}

pub type Object =
  | stored(Place)
  | definition(ScopeId)  // one of the program's functions or classes
  | callback(ScopeId, Doubt)  // a function that a call of the value is supposed to run
  | partial(Runnable)  // what the result of `partial` passes any further arguments to
  | maker(Frozen<Maker>)  // what a call of the value runs for its result
  | module(Text)  // one of its files or folders, by its path without ".py"
  | external(Text)  // something from outside the program, by a name such as "copy.deepcopy"

// Numbers, strings and None can't be changed, so they're left out, and such a value is empty.
pub type Value { pub readonly objects: Set<Object> = Set() }

const room_for_places = 16

pub fn Value.new() -> Value { Value {} }

pub fn Value.of(object: Object) -> Value { Value { objects: Set.of([object]) } }

pub fn Value.of_all(take objects: Set<Object>) -> Value {
  // Only the places below a root are ever merged.
  if not objects.any(each => each is :stored(place) and not place.path.is_empty()) {
    return Value { objects }
  }

  var value = Value()
  for object in objects { value.add(object) }
  value
}

// Something that unknown code owns.
pub fn Value.unseen() -> Value { Value.of(:external("?")) }

pub fn Value.at(place: Place) -> Value { Value.of(:stored(place)) }

pub fn Value.is_empty(self) -> Bool { @objects.is_empty() }

// Returns whether the value grew.
pub fn Value.add(edit self, object: Object) -> ignorable Bool {
  :stored(place) = object else return @objects.add(object)
  if place.path.is_empty() {
    if place.is_deep and not @objects.has(object) {
      @objects.retain(each => not (each is :stored(other) and other.is_below(place.root)))
    }

    return @objects.add(object)
  }

  // To look through a few places is quicker than to hash one.
  if @objects.size < room_for_places {
    has_whole = @objects.any(
      each => each is :stored(other)
        and other.is_deep
        and other.path.is_empty()
        and other.root == place.root
    )
    return not has_whole and @objects.add(object)
  }

  if @objects.has(object) or @objects.has(:stored(place.whole())) { return false }
  if @objects.has(:stored(place.blurred())) { return false }

  crowd = @objects.count(each => each is :stored(other) and other.root == place.root)
  kept = place.coarsened(crowd, room_for_places)
  if kept.path.is_empty() { @add(:stored(kept)) } else { @objects.put(:stored(kept)) }
}

// Returns whether the value grew.
pub fn Value.include(edit self, other: Value) -> ignorable Bool {
  if @is_empty() {
    self = other
    return not @is_empty()
  }

  var has_grown = false
  for object in other.objects {
    if @add(object) { has_grown = true }
  }

  has_grown
}

pub fn Value.union(take self, other: Value) -> Value {
  @include(other)
  self
}

pub fn union_of<T>(items: [T], value_of: fn(T) -> Value) -> Value {
  var all = Value()
  for item in items { all.include(value_of(item)) }
  all
}

pub fn Value.places(self) -> List<Place> {
  @objects.filter_map(object => if object is :stored(place) { place } else { none })
}

// Returns the place, if the value can be nothing else.
pub fn Value.only_place(self) -> Place? {
  if @objects.size == 1 and @objects.key_at(0) is :stored(place) { place } else { none }
}

pub fn Value.map_places(self, change: fn(Place) -> Place) -> Value {
  var mapped = Value()
  for object in @objects {
    mapped.add(if object is :stored(place) { :stored(change(place)) } else { object })
  }

  mapped
}

pub fn Value.mentions(self, roots: Set<Root>) -> Bool {
  @objects.any(object => object is :stored(place) and roots.has(place.root))
}

pub fn Value.renamed(self, rename: fn(Root) -> Root) -> Value {
  @map_places(place => Place { ..place, root: rename(place.root) })
}

pub fn Value.aged(self, young: Set<Root>) -> Value { @renamed(root => root.aged(young)) }

// Many places, arranged so that it's quick to ask whether another could be one of them.
pub type PlaceIndex { by_root: Map<Root, List<Place>> = Map() }

pub fn PlaceIndex.of(objects: Set<Object>) -> PlaceIndex {
  var index = PlaceIndex {}
  for object in objects {
    if object is :stored(place) { index.by_root.get_or_insert(place.root, []).push(place) }
  }

  index
}

pub fn PlaceIndex.overlaps(self, place: Place) -> Bool {
  @by_root.get(place.root) is some(others) and others.any(other => other.overlaps(place))
}

// Whether it's one of them, or is inside a deep one.
pub fn PlaceIndex.has(self, place: Place) -> Bool {
  @by_root.get(place.root) is some(others)
    and others.any(other => other.path.size <= place.path.size and other.overlaps(place))
}

pub fn PlaceIndex.overlaps_any(self, value: Value) -> Bool {
  value.objects.any(object => object is :stored(place) and @overlaps(place))
}
