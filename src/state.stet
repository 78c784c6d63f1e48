// What's known at one point in a function, over all the paths that lead there.
import ./heap { Heap }
import ./places { Root, Variable }
import ./values { Value }

pub data State {
  is_reachable: Bool = true,
  variables: Map<Variable, Value> = Map(),
  heap: Heap = Heap(),
}

pub fn State.unreachable() -> State { State { is_reachable: false } }

// Makes this state allow whatever the other does. Returns whether it changed.
pub fn State.join(edit self, other: State) -> ignorable Bool {
  if not other.is_reachable { return false }
  if not @is_reachable {
    self = other
    return true
  }

  var has_grown = @heap.join(other.heap)
  for variable, value in other.variables {
    if @variables.get_or_insert(variable, Value()).include(value) { has_grown = true }
  }

  has_grown
}

// Sets apart the objects that were made since a loop began, so that each one that the next round
// makes is known to be new.
pub fn State.end_round(edit self, before_loop: Heap) {
  var young = Set<Root>()
  for root, _ in @heap.trees {
    if root is :made(creation) and not creation.is_earlier and not before_loop.trees.has(root) {
      young.add(root)
    }
  }

  if young.is_empty() { return }
  @heap.age(young)
  for _, edit value in @variables {
    if value.mentions(young) { value = value.aged(young) }
  }
}
