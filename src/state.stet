// What's known at one point in a function, over all the paths that lead there.
import ./findings { Alteration }
import ./heap { Heap, Shape }
import ./places { Creation, Place, Root, Step, Variable }
import ./syntax { ScopeId }
import ./values { Value }

pub data State {
  is_reachable: Bool = true,
  variables: Map<Variable, Value> = Map(),
  heap: Heap = Heap(),
  altered: Map<Alteration, Value> = Map(),  // what calls have changed, and nothing has used since
  // the containers that have been given a variable's present value
  placed: Map<Text, Value> = Map(),
  // the items that may have left their container, and not been put back
  taken_out: Value = Value(),
}

pub fn State.unreachable() -> State { State { is_reachable: false } }

// Makes this state allow whatever the other does. Returns whether it changed.
pub fn State.join(edit self, other: State) -> ignorable Bool {
  if not other.is_reachable { return false }
  if not @is_reachable {
    self = other
    return true
  }

  var has_grown = @heap.join(other.heap)
  for variable, value in other.variables {
    if @variables.get_or_insert(variable, Value()).include(value) { has_grown = true }
  }

  // These matter only along with a store, so they're no growth by themselves.
  for name, containers in other.placed { @placed.get_or_insert(name, Value()).include(containers) }
  @taken_out.include(other.taken_out)
  @add_altered(other.altered) or has_grown
}

pub fn State.put_back(edit self, items: Value) {
  if @taken_out.objects.has_any(items.objects) {
    @taken_out = Value.of_all(@taken_out.objects.difference(items.objects))
  }
}

// Returns whether any of them is new.
pub fn State.add_altered(edit self, more: Map<Alteration, Value>) -> ignorable Bool {
  var has_grown = false
  for alteration, objects in more {
    if @altered.get_or_insert(alteration, Value()).include(objects) { has_grown = true }
  }

  has_grown
}

// Sets apart the objects that were made since a loop began, so that each one that the next round
// makes is known to be new.
pub fn State.end_round(edit self, before_loop: Heap) {
  var young = Set<Root>()
  for root, _ in @heap.trees {
    if root.is_cached() { continue }
    if root is :made(creation) and not creation.is_earlier and not before_loop.trees.has(root) {
      young.add(root)
    }
  }

  if young.is_empty() { return }
  @heap.age(young)
  for _, edit objects in @altered { objects = objects.aged(young) }
  for _, edit containers in @placed { containers = containers.aged(young) }
  @taken_out = @taken_out.aged(young)
  for _, edit value in @variables {
    if value.mentions(young) { value = value.aged(young) }
  }
}

// Puts one new object in place of all that's been stored or assigned. Returns the inputs that were
// among that, since there's no telling any more what happens to them.
pub fn State.forget_links(edit self) -> Set<Root> {
  var lost = @heap.all_held()
  for _, value in @variables { lost.include(value) }
  inputs = Set.of(lost.places().map(place => place.root)).filter(root => root is not :made(_))

  var small = Heap()
  shape = Shape {
    kinds: if inputs.is_empty() { [:unknown] } else { [:foreign] },
    is_open: true,
    is_many: true,
  }

  stand_in = small.create(Creation { site: 0, origin: 0 }, shape)
  for root, tree in @heap.trees {
    if root is :made(_) { continue }
    for place, _ in tree.nodes { small.scramble(Value.at(place), stand_in) }
  }

  // A loader may be large with no argument mixed in. Its result keeps its place in shared data.
  is_loader = inputs.all(root => root is :outer(_))
  @heap = small
  for _, edit value in @variables {
    if value.is_empty() { continue }
    held =
      value.objects.filter(each => is_loader and each is :stored(place) and place.root is :outer(_))
    value = stand_in.union(Value.of_all(held))
  }

  inputs
}

// Keeps just these variables, and what they lead to.
pub fn State.part_for(self, wanted: Set<Variable>) -> State {
  var part = State {}, kept = Value()
  for variable in wanted {
    kept.add(:stored(Place { root: :outer(variable) }))
    value = @variables.get(variable) else continue
    part.variables[variable] = value
    kept.include(value)
  }

  State { ..part, heap: @heap.part_for(kept) }
}

// The objects that a function, which ends in this state, has left in the variables of other scopes.
pub fn State.left_outside(self, function: ScopeId) -> Set<Root> {
  var outer = Value()
  for variable, value in @variables {
    if variable.scope != function { outer.include(value) }
  }

  for root, _ in @heap.trees {
    if root is :outer(_) { outer.add(:stored(Place { root })) }
  }

  @heap.roots_in(outer)
}

// A caller sees for itself that it's altered an argument, but has to be told about other variables,
// and about the objects in caches. `loaded` has the site and the origin of those in handwritten
// ones. What a callee fetched is kept for as long as it exists.
pub fn State.keep_outer_alterations(edit self, loaded: Set<(Size, Size)>) {
  for alteration, edit objects in @altered {
    objects = Value.of_all(
      objects.objects.filter(
        object => object is :stored(place) and match place.root {
          :outer(_) => true
          :made(made) => place.root.is_cached()
            or loaded.has((made.site, made.origin))
            or (alteration.input.holder is not none and @heap.trees.has(place.root))
          :parameter(_) => false
        }
      )
    )
  }

  @altered.retain((_, objects) => not objects.is_empty())
}
