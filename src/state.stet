// What's known at one point in a function, over all the paths that lead there.
import ./heap { Heap }
import ./places { Variable }
import ./values { Value }

pub data State {
  is_reachable: Bool = true,
  variables: Map<Variable, Value> = Map(),
  heap: Heap = Heap(),
}

pub fn State.unreachable() -> State { State { is_reachable: false } }

// Makes this state allow whatever the other does. Returns whether it changed.
pub fn State.join(edit self, other: State) -> ignorable Bool {
  if not other.is_reachable { return false }
  if not @is_reachable {
    self = other
    return true
  }

  var has_grown = @heap.join(other.heap)
  for variable, value in other.variables {
    if @variables.get_or_insert(variable, Value()).include(value) { has_grown = true }
  }

  has_grown
}
