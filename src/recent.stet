// In a tangle, most links lead to an object that's just been met. This spots those far more quickly
// than a Set, at the price of forgetting some.
import ./values { Object }

const room = 256

// To clear the slots costs more than it saves in a small search.
const met_before_use = 8

pub type Recent { count: Int = 0, slots: List<read Object?> = [] }

pub fn Recent.new() -> Recent { Recent {} }

// It's true only for an object that it's been asked about before.
pub fn Recent.has_met(edit self, object: read Object) -> Bool {
  from object

  @count += 1
  if @count < met_before_use { return false }
  if @slots.is_empty() { @slots.grow_to(room, none) }

  slot = rough_hash(object).floor_mod(room)
  if @slots[slot] is some(met) and met == object { return true }
  @slots[slot] = object
  false
}

fn rough_hash(object: Object) -> Int {
  if object is :definition(id) | :callback(id, _) { return id }
  :stored(place) = object else return 0
  var sum: Int = match place.root {
    :parameter(index) => index
    :outer(variable) => variable.scope * 7 + variable.name.size
    :made(made) => made.site * 5 + made.origin * 3 + made.piece
  }

  for step in place.path {
    name = if step is :field(text) | :key(text) { text[..] } else { "" }
    sum = sum *% 31 +% (name.size * 8 + Int(name.bytes.last() else 0) + 1)
  }

  sum
}
