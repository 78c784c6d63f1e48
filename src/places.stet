// Names for the lists and records that a function can reach, such as `stock["water"][*]`.
import json
import ./syntax { ScopeId }

pub data Variable { scope: ScopeId, name: Text }

pub type Lifetime =
  | ordinary         // Each run of the code makes a new object.
  | cached(ScopeId)  // It's made once, for all the calls of this cached function.
  | recomputed       // A cached property's code made it, as a double of what the object holds.
  | set_up           // It was made before the function began.

// Identifies an object by the code that made it.
pub data Creation {
  site: Size,                // the expression in this function, which may be a call
  origin: Size,              // the expression that really made it, which may be in a callee
  piece: Size = 0,           // tells apart the objects that one expression makes
  is_earlier: Bool = false,  // stands for all those from a loop's finished rounds
  twin: u32 = 0,             // tells apart the objects that one deep copy makes, counting from 1
  lifetime: Lifetime = :ordinary,
}

pub type Root =
  | parameter(Size)
  | outer(Variable)  // what a variable of another scope held when the function was called
  | made(Creation)

pub fn Root.lifetime(self) -> Lifetime {
  if self is :made(creation) { creation.lifetime } else { :ordinary }
}

pub fn Root.is_cached(self) -> Bool { @lifetime() is :cached(_) }

pub fn Root.aged(self, young: Set<Root>) -> Root {
  if self is :made(creation) and young.has(self) {
    :made(Creation { ..creation, is_earlier: true })
  } else {
    self
  }
}

// One step from a container to something that it holds.
pub type Step =
  | field(Text)
  | any_field
  | key(Text)
  | position(Size)
  | any_item
  | any_key  // a dict's keys themselves
  | member   // what a `for` gives: a list's items, or a dict's keys

// Whether the two steps could lead to the same thing.
pub fn Step.overlaps(self, other: Step) -> Bool {
  self == other or meets(self, other) or meets(other, self)
}

table meets(wide: Step, narrow: Step) -> Bool {
  :any_field | :field(_)                             => true
  :any_item  | :key(_) or :position(_)               => true
  :member    | :position(_) or :any_item or :any_key => true
  _          | _                                     => false
}

pub fn Step.is_exact(self) -> Bool { self is :field(_) | :key(_) | :position(_) }

pub fn Step.is_item(self) -> Bool { self is :key(_) | :position(_) | :any_item }

// Forgets which field or item it was.
pub fn Step.blurred(self) -> Step {
  claim every other: Step {
    if @overlaps(other) { result.overlaps(other) }
  }

  match self {
    :field(_) => :any_field
    :key(_) | :position(_) => :any_item
    else => self
  }
}

pub fn Step.spelling(self) -> Text {
  match self {
    :field(name) => ".{name}"
    :any_field => ".*"
    :key(text) => "[{json.quote(text)}]"
    :position(index) => "[{index}]"
    :any_item | :member => "[*]"
    :any_key => ".keys()[*]"
  }
}

// A deep place also stands for everything inside it, however far down.
pub data Place { root: Root, path: List<Step> = [], is_deep: Bool = false }

// A loop or a recursion can go down forever, so a place that's this far down is made deep.
pub const max_steps = 8

pub fn Place.child(self, step: Step) -> Place {
  // Going down never loses a level.
  claim result.root == @root
  claim result.is_deep or (not @is_deep and result.path == @path + [step])

  if @is_deep { return self }
  Place { root: @root, path: @path + [step], is_deep: @path.size + 1 >= max_steps }
}

pub fn Place.aged(self, young: Set<Root>) -> Place { Place { ..self, root: @root.aged(young) } }

pub fn Place.parent(self) -> Place? {
  if @path.is_empty() { none } else { Place { root: @root, path: @path[..@path.size - 1] } }
}

pub fn Place.top(self) -> Place { Place { ..self, is_deep: false } }

pub fn Place.with_contents(self) -> Place { Place { ..self, is_deep: true } }

pub fn Place.is_exact(self) -> Bool { not @is_deep and @path.all(step => step.is_exact()) }

// Whether the two could be the same object.
pub fn Place.overlaps(self, other: Place) -> Bool {
  (@path.size == other.path.size
      or if @path.size < other.path.size { @is_deep } else { other.is_deep })
    and @shares_route(other)
}

// Whether `other` could be this object, or one inside it.
pub fn Place.may_hold(self, other: Place) -> Bool {
  (@path.size <= other.path.size or other.is_deep) and @shares_route(other)
}

fn Place.shares_route(self, other: Place) -> Bool {
  for at in 0..min(@path.size, other.path.size) {
    if not @path[at].overlaps(other.path[at]) { return false }
  }

  // Most callers know that the roots are alike, so that's compared last.
  @root == other.root
}

// Code that walks a tree reaches a number of places that's exponential in their depth. So once a
// collection has `room` places below one root, it takes more only with their keys blurred, and at
// twice that, only the whole root. `crowd` is the number that it has.
pub fn Place.coarsened(self, crowd: Size, room: Size) -> Place {
  claim result.root == @root
  claim result.is_deep or (not @is_deep and result.path.size == @path.size)
  claim if crowd < room { result == self }

  if crowd < room { return self }
  if crowd < 2 * room { return @blurred() }
  @whole()
}

pub fn Place.whole(self) -> Place { Place { root: @root, is_deep: true } }

pub fn Place.is_below(self, root: Root) -> Bool { not @path.is_empty() and @root == root }

pub fn Place.blurred(self) -> Place { Place { ..self, path: @path.map(step => step.blurred()) } }

pub fn Place.spelling(self, root_name: Str) -> Text {
  root_name + @path.map(step => step.spelling()).join("")
}
