// What a Python expression may refer to.
import ./places { Place, Root }
import ./syntax { ScopeId }

pub type Object =
  | stored(Place)
  | definition(ScopeId)  // one of the program's functions or classes
  | module(Text)         // one of its files or folders, by its path without ".py"
  | external(Text)       // something from outside the program, by a name such as "copy.deepcopy"

// Numbers, strings and None can't be changed, so they're left out, and such a value is empty.
pub type Value { pub readonly objects: Set<Object> = Set() }

const room_for_places = 16

pub fn Value.new() -> Value { Value {} }

pub fn Value.of(object: Object) -> Value { Value { objects: Set.of([object]) } }

pub fn Value.of_all(objects: Set<Object>) -> Value {
  var value = Value()
  for object in objects { value.add(object) }
  value
}

pub fn Value.at(place: Place) -> Value { Value.of(:stored(place)) }

pub fn Value.is_empty(self) -> Bool { @objects.is_empty() }

// Returns whether the value grew.
pub fn Value.add(edit self, object: Object) -> ignorable Bool {
  if @objects.size < room_for_places or @objects.has(object) { return @objects.add(object) }
  :stored(place) = object else return @objects.add(object)
  if place.path.is_empty() { return @objects.add(object) }
  if @objects.has(:stored(place.blurred())) { return false }

  crowd = @objects.count(each => each is :stored(other) and other.root == place.root)
  @objects.put(:stored(place.coarsened(crowd, room_for_places)))
}

// Returns whether the value grew.
pub fn Value.include(edit self, other: Value) -> ignorable Bool {
  size = @objects.size
  for object in other.objects { @add(object) }
  @objects.size > size
}

pub fn Value.union(take self, other: Value) -> Value {
  @include(other)
  self
}

pub fn union_of<T>(items: [T], value_of: fn(T) -> Value) -> Value {
  var all = Value()
  for item in items { all.include(value_of(item)) }
  all
}

pub fn Value.places(self) -> List<Place> {
  @objects.filter_map(object => if object is :stored(place) { place } else { none })
}

// Returns the place, if the value can be nothing else.
pub fn Value.only_place(self) -> Place? {
  if @objects.size == 1 and @objects.key_at(0) is :stored(place) { place } else { none }
}

pub fn Value.map_places(self, change: fn(Place) -> Place) -> Value {
  var mapped = Value()
  for object in @objects {
    mapped.add(if object is :stored(place) { :stored(change(place)) } else { object })
  }

  mapped
}

pub fn Value.mentions(self, roots: Set<Root>) -> Bool {
  @objects.any(object => object is :stored(place) and roots.has(place.root))
}

pub fn Value.aged(self, young: Set<Root>) -> Value { @map_places(place => place.aged(young)) }
