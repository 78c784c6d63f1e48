// Which objects may hold which, at one point in a function.
//
// An argument is *open*: we don't know what it holds, so its contents are named by their paths as
// they're asked for. A list that the function builds is closed, and holds only what was put in it.
import ./places { Creation, Place, Root, Step }
import ./recent { Recent }
import ./syntax { Location, ScopeId }
import ./values { Object, Value }

// A set counts as a list. A foreign object comes from code that we can't see. So does a constant,
// such as a date or a path, but it can't change.
pub type Kind =
  | list
  | tuple
  | dict
  | instance(ScopeId)
  | scalar
  | constant
  | file
  | foreign
  | unknown

pub fn Kind.is_container(self) -> Bool { self is :list | :dict }
pub fn Kind.is_immutable(self) -> Bool { self is :tuple | :scalar | :constant }

pub data Shape {
  kinds: List<Kind> = [:unknown],
  is_open: Bool = false,
  is_many: Bool = false,  // It stands for several objects, so a store can't replace what it holds.
  copied_at: Location? = none,  // It's a shallow copy.
  // How many levels of `[*]` it has all of: 1 for `list(depots)`, and 0 for a loop's `[depot]`.
  sweeps: Size = 0,
}

// How a container came by its parts. A sorted or filtered list has `selected` them.
pub type Filling = plain | selected | copied

// What has been put in one object.
pub data Node {
  slots: Map<Step, Value> = Map(),
  is_reordered: Bool = false,  // Any item may now be at any position.
  copy_of: Value = Value(),    // open places, whose original contents it shares
  // slots that are sure to have lost their original or shared contents
  replaced: Set<Step> = Set(),
  filling: Filling = :plain,
  repeated: Value = Value(),  // what several of its items may be, as in `[stock] * 3`
}

// A root, and the places below it that have had something put in them.
pub data Tree { shape: Shape = Shape { is_open: true }, nodes: Map<Place, Node> = Map() }

pub type Heap { pub readonly trees: Map<Root, Frozen<Tree>> = Map() }

pub fn Heap.new() -> Heap { Heap {} }

pub fn Heap.create(edit self, creation: Creation, shape: Shape) -> Value {
  @adopt(:made(creation), Tree { shape })
  Value.at(Place { root: :made(creation) })
}

// Adds a new object. If its root is taken, that now stands for both, unless it's the same cached
// or set-up one.
pub fn Heap.adopt(edit self, root: Root, take tree: Tree) {
  if @trees.has(root) and root.lifetime() is :ordinary | :recomputed { tree.shape.is_many = true }
  @absorb(root, Frozen.of(tree))
}

pub fn Heap.keep_only(edit self, objects: Set<Object>) {
  roots =
    Set.of(objects.filter_map(object => if object is :stored(place) { place.root } else { none }))
  @trees.retain((root, _) => roots.has(root))
}

// Returns a heap with just these objects and what they lead to.
pub fn Heap.part_for(self, from: Value) -> Heap {
  var part = Heap()
  for root in @roots_in(from) {
    if @trees.get(root) is some(tree) { part.trees[root] = tree }
  }

  // Containers that each have all of some objects share those only if another has them all too.
  if part.trees.any((_, tree) => tree.shape.is_many and tree.shape.sweeps > 0) {
    many =
      Set.of(part.trees.filter_map((root, tree) => if tree.shape.is_many { root } else { none }))
    for root, tree in @trees {
      if not tree.shape.is_many and tree.value.mentions(many) { part.trees[root] = tree }
    }
  }

  part
}

// The same, with a tree for each input too, which has just the nodes that are inside the value.
pub fn Heap.inside_of(self, value: Value) -> Heap {
  var part = @part_for(value)
  reached = values.PlaceIndex.of(@reach(value))
  for root in @roots_in(value) {
    part.trees
      .get_or_insert_by(root, () => Frozen.of(Tree {}))
      .edit_value(tree => { tree.nodes.retain((place, _) => reached.overlaps(place)) })
  }

  part
}

// Whether there may be two routes to one object.
pub fn Heap.has_sharing(self) -> Bool {
  var linked = Set<Root>()
  for _, tree in @trees {
    for _, node in tree.nodes {
      if not node.repeated.is_empty() { return true }
      for place in node.slots.values().flat_map(held => held.places()) + node.copy_of.places() {
        is_held_by_many = tree.shape.is_many and @is_single(Place { root: place.root })
        if not linked.add(place.root) or is_held_by_many { return true }
      }
    }
  }

  false
}

pub fn Heap.kinds(self, place: Place) -> List<Kind> {
  tree = @trees.get(place.root) else return [:unknown]
  is_root = place.path.is_empty() and not place.is_deep
  if is_root or tree.shape.kinds == [:foreign] { return tree.shape.kinds }
  if tree.shape.kinds.has(:foreign) { [:foreign, :unknown] } else { [:unknown] }
}

pub fn Heap.is_open(self, place: Place) -> Bool { @trees.get(place.root)?.shape.is_open else true }

// Whether the place stands for exactly one object.
pub fn Heap.is_single(self, place: Place) -> Bool {
  place.is_exact() and not (@trees.get(place.root)?.shape.is_many else false)
}

// What a container that has all these containers' items would have as its `sweeps`.
pub fn Heap.sweeps(self, source: Value) -> Size {
  source.places()
      .map(place => if @is_open(place) { 1 } else { @trees[place.root].shape.sweeps })
      .max()
    else 0
}

pub fn Heap.note_sweeps(edit self, into: Value, sweeps: Size) {
  for place in into.places() {
    if not @is_open(place) and @trees[place.root].shape.sweeps < sweeps {
      @trees[place.root].edit_value(tree => { tree.shape.sweeps = sweeps })
    }
  }
}

// The objects that the containers may have more than once.
pub fn Heap.repeated(self, containers: Value) -> Value {
  var repeated = Value()
  for place in containers.places() {
    tree = @trees.get(place.root) else continue
    for at, node in tree.nodes {
      if node.repeated.is_empty() or not at.overlaps(place) { continue }
      for object in node.repeated.objects {
        if tree.shape.is_open or not node.has_just_once(object) { repeated.add(object) }
      }
    }
  }

  repeated
}

// That's so once the other slots that had it have been given something else.
fn Node.has_just_once(self, object: Object) -> Bool {
  @slots.filter_map((slot, held) => if held.objects.has(object) { slot } else { none }) is [only]
    and only.is_exact()
}

pub fn Heap.note_repeated(edit self, containers: Value, objects: Value) {
  repeated = values.union_of(objects.places(), Value.at)
  if repeated.is_empty() { return }
  for place in containers.places() {
    @edit_node(place, node => { node.repeated.include(repeated) })
  }
}

// Says that of all that's in it now. A `[None] * 3` may yet be given three different objects.
pub fn Heap.repeat_items(edit self, container: Value) {
  @note_repeated(container, @load(container, :any_item))
}

// Says that the items which were put in by their keys or positions have all been replaced.
pub fn Heap.forget_written_repeats(edit self, container: Value) {
  place = container.only_place() else return
  if @repeated(container).is_empty() { return }
  @edit_node(place, node => {
    others = node.slots.get(:any_item) else Value()
    node.repeated = Value.of_all(node.repeated.objects.intersection(others.objects))
  })
}

// Takes in the repeats of a heap that has no more in its containers than this one.
pub fn Heap.join_repeats(edit self, other: Heap) {
  for root, tree in other.trees {
    for place, node in tree.nodes {
      if node.repeated.is_empty() or not @trees.has(root) { continue }
      @note_repeated(Value.at(place), node.repeated)
    }
  }
}

// Those of the value's objects that have been put among the containers' items, at some other step.
pub fn Heap.held_beside(self, containers: Value, step: Step, value: Value) -> Set<Object> {
  var found = Set<Object>()
  for place in containers.places() {
    node = (@trees.get(place.root) else continue).nodes.get(place) else continue
    for slot, held in node.slots {
      if not slot.is_item() or (slot == step and step.is_exact()) { continue }
      for object in value.objects {
        if held.objects.has(object) { found.add(object) }
      }
    }
  }

  found
}

pub fn Heap.filling(self, place: Place) -> Filling {
  tree = @trees.get(place.root) else return :plain
  tree.nodes.get(place)?.filling else :plain
}

// A container that nothing has been put in is left as it is.
pub fn Heap.note_filling(edit self, container: Value, filling: Filling) {
  for place in container.places() {
    if @trees.get(place.root) is some(tree) and tree.nodes.has(tree.value.admitted(place)) {
      @edit_node(place, node => { node.join_filling(filling) })
    }
  }
}

// Returns what the step means for this kind of container, or none if it has no such part.
fn Heap.fit(self, place: Place, step: Step) -> Step? {
  match (@kinds(place), step) {
    ([:list | :tuple], :member) => :any_item
    ([:list | :tuple], :key(_) | :any_key) => none
    ([:dict], :member) => :any_key
    ([:list | :tuple | :dict], :field(_) | :any_field) => none
    else => step
  }
}

pub fn Heap.load(self, from: Value, step: Step) -> Value {
  var found = Value()
  for object in from.objects {
    if object is :stored(place) and @fit(place, step) is some(fitted) {
      @collect(place, fitted, edit found)
    }
  }

  found
}

fn Heap.collect(self, place: Place, step: Step, edit found: Value) {
  var has_original = @is_open(place)
  if @trees.get(place.root) is some(tree) {
    for at, node in tree.nodes {
      if not at.overlaps(place) { continue }
      if node.is_reordered and step is :position(_) {
        return @collect(place, :any_item, edit found)
      }

      for slot, held in node.slots {
        if slot.overlaps(step) { found.include(held) }
      }

      if not node.replaced.has(step) {
        found.include(node.copy_of.map_places(source => source.child(step)))
      } else if at == place {
        has_original = false
      }
    }
  }

  if has_original { found.add(:stored(place.child(step))) }
}

fn Heap.edit_node(edit self, place: Place, change: fn(edit Node)) {
  @trees
    .get_or_insert_by(place.root, () => Frozen.of(Tree {}))
    .edit_value(tree => change(edit tree.nodes.get_or_insert(tree.admitted(place), Node {})))
}

const room_for_nodes = 16

// Returns the place under which this one's node is kept.
fn Tree.admitted(self, place: Place) -> Place {
  if @nodes.size < room_for_nodes or place.path.is_empty() or @nodes.has(place) { return place }
  if @nodes.has(place.blurred()) {
    place.blurred()
  } else {
    place.coarsened(@nodes.size, room_for_nodes)
  }
}

// Adds to what a slot may hold.
pub fn Heap.insert(edit self, into: Value, step: Step, value: Value) {
  if value.is_empty() { return }
  for place in into.places() {
    slot = @fit(place, step) else continue
    @edit_node(place, node => { node.slots.get_or_insert(slot, Value()).include(value) })
  }
}

pub fn Heap.reorder(edit self, list: Value) {
  for place in list.places() {
    @edit_node(place, node => { node.is_reordered = true })
  }
}

// After this, any part of the target may have moved, or been replaced with the value.
pub fn Heap.scramble(edit self, target: Value, value: Value) {
  @reorder(target)
  for step in [Step.any_field, Step.any_item] { @insert(target, step, value) }
}

// Like `insert`, but what the slot held is gone, if it's certain which slot that is.
pub fn Heap.assign(edit self, into: Value, step: Step, value: Value) {
  // A cache may really hold several results, and the others would still have the old value.
  if step.is_exact()
      and into.only_place() is some(place)
      and @is_single(place)
      and not place.root.is_cached() {
    // A caller may see any value that an argument held for a while, so those are all kept.
    is_open = @is_open(place)
    has_own_node =
      (@trees.get(place.root).map(tree => tree.value.admitted(place)) else place) == place
    @edit_node(place, node => {
      if has_own_node { node.replaced.add(step) }
      if not is_open and node.stays_put(step) { node.slots.swap_remove(step) }
    })
  }

  @insert(into, step, value)
}

// Returns what a shallow copy of the source would hold.
pub fn Heap.contents(self, source: Value) -> Node {
  var contents = Node {}
  for place in source.places() {
    if @is_open(place) { contents.copy_of.add(:stored(place)) }
    tree = @trees.get(place.root) else continue
    for at, node in tree.nodes {
      if at.overlaps(place) { contents.join(node) }
    }

    if source.objects.size == 1 and tree.nodes.get(place) is some(node) {
      contents.replaced = node.replaced
    }
  }

  contents
}

// Returns what has been put in the objects, and their original parts that have had something put in
// them, however far down.
pub fn Heap.filled_parts(self, source: Value) -> Map<Step, Value> {
  var parts = @contents(source).slots
  for place in source.places() {
    tree = @trees.get(place.root) else continue
    for at, _ in tree.nodes {
      if place.may_hold(at) and at.path.get(place.path.size) is some(step) {
        parts.get_or_insert(step, Value()).add(:stored(place.child(step)))
      }
    }
  }

  parts
}

// Adds what the source holds, slot by slot, as a dict's `update` does.
pub fn Heap.merge(edit self, into: Value, contents: Node) {
  for slot, held in contents.slots { @insert(into, slot, held) }
  if contents.is_reordered { @reorder(into) }
  @note_repeated(into, contents.repeated)
  if contents.copy_of.is_empty() { return }
  for place in into.places() {
    @edit_node(place, node => {
      node.copy_of.include(contents.copy_of)
      node.replaced.clear()
    })
  }
}

// Makes a new outer container, which holds the very same items.
pub fn Heap.shallow_copy(edit self, source: Value, creation: Creation, shape: Shape) -> Value {
  contents = @contents(source)
  duplicate = @create(creation, Shape { ..shape, sweeps: @sweeps(source) })
  @merge(duplicate, contents)
  for step in contents.replaced {
    @assign(duplicate, step, contents.slots.get(step) else Value())
  }

  duplicate
}

// Returns the objects, and all that's inside them.
pub fn Heap.reach(self, from: Value) -> Set<Object> {
  var reached = Set<Object>(), opened = Set<(Size, Size)>(), next = 0, recent = Recent()
  for object in from.objects { @add_whole(object, edit reached) }
  while next < reached.size {
    next += 1
    :stored(place) = reached.key_at(next - 1) else continue
    index = @trees.position(place.root) else continue
    nodes = @trees.value_at(index).nodes
    var inside = List<Size>()
    for position in 0..nodes.size {
      if place.may_hold(nodes.key_at(position)) and opened.add((index, position)) {
        inside.push(position)
      }
    }

    for position in inside {
      node = nodes.value_at(position)
      for _, held in node.slots {
        for object in held.objects {
          if not recent.has_met(object) { @add_whole(object, edit reached) }
        }
      }

      if node.copy_of.is_empty() { continue }
      for step in [Step.any_item, Step.any_field, Step.any_key] {
        if @fit(nodes.key_at(position), step) is none { continue }
        for object in node.copy_of.map_places(source => source.child(step)).objects {
          @add_whole(object, edit reached)
        }
      }
    }
  }

  reached
}

pub fn Heap.roots_in(self, value: Value) -> Set<Root> {
  Set.of(@reach(value)
    .keys()
    .filter_map(object => if object is :stored(place) { place.root } else { none }))
}

fn Heap.add_whole(self, object: Object, edit reached: Set<Object>) {
  if object is :stored(place) and not place.is_deep and @is_open(place) {
    reached.put(:stored(place.with_contents()))
  } else {
    reached.add(object)
  }
}

// Makes this heap allow whatever the other does. Returns whether it changed.
pub fn Heap.join(edit self, other: Heap) -> ignorable Bool {
  var has_grown = false
  for root, edit tree in @trees {
    if root is :made(_) or other.trees.has(root) { continue }

    // On the other path, this input still has its original contents.
    tree.edit_value(inner => {
      if inner.join(Tree {}) { has_grown = true }
    })
  }

  for root, tree in other.trees {
    if root is not :made(_) and not @trees.has(root) { @trees[root] = Frozen.of(Tree {}) }
    if @absorb(root, tree) { has_grown = true }
  }

  has_grown
}

fn Heap.absorb(edit self, root: Root, other: Frozen<Tree>) -> ignorable Bool {
  edit tree = @trees.get(root) else {
    @trees[root] = other
    return true
  }

  tree != other and tree.edit_value(inner => inner.join(other.value))
}

fn Tree.join(edit self, other: Tree) -> Bool {
  var has_grown = @shape.join(other.shape)
  for place, edit node in @nodes {
    if node.join(other.nodes.get(place) else Node {}) { has_grown = true }
  }

  for place, node in other.nodes {
    if @nodes.has(place) { continue }
    if @nodes.get_or_insert(@admitted(place), Node {}).join(node) { has_grown = true }
  }

  has_grown
}

fn Shape.join(edit self, other: Shape) -> Bool {
  before = copy self
  for kind in other.kinds { @kinds.push_unique(kind) }
  @is_open = @is_open or other.is_open
  @is_many = @is_many or other.is_many
  @sweeps = max(@sweeps, other.sweeps)
  self != before
}

fn Node.join(edit self, other: Node) -> ignorable Bool {
  var has_grown = @copy_of.include(other.copy_of) or not other.replaced.has_all(@replaced)
  @replaced.retain_all(other.replaced)
  if @join_filling(other.filling) { has_grown = true }
  @repeated.include(other.repeated)  // It leads to no new object, so it's no growth by itself.
  if other.is_reordered and not replace(edit @is_reordered, true) { has_grown = true }
  for slot, held in other.slots {
    if @slots.get_or_insert(slot, Value()).include(held) { has_grown = true }
  }

  has_grown
}

// What may be a copy is taken for one. Returns whether that's a change.
fn Node.join_filling(edit self, filling: Filling) -> ignorable Bool {
  if Int(filling) <= Int(@filling) { return false }
  @filling = filling
  true
}

// Folds each of these objects into the one that stands for its like from earlier rounds of a loop.
pub fn Heap.age(edit self, young: Set<Root>) {
  for _, edit tree in @trees {
    if tree.value.mentions(young) {
      tree = Frozen.of(tree.value.renamed(root => root.aged(young)))
    }
  }

  for root in young {
    var tree = (@trees.swap_remove(root) else continue).into_owned()
    tree.shape.is_many = true
    @absorb(root.aged(young), Frozen.of(tree))
  }
}

fn Tree.mentions(self, roots: Set<Root>) -> Bool {
  @nodes.any(
    (place, node) => roots.has(place.root)
      or node.copy_of.mentions(roots)
      or node.slots.any((_, held) => held.mentions(roots))
  )
}

pub fn Tree.renamed(self, rename: fn(Root) -> Root) -> Tree {
  nodes = @nodes.map((place, node) => {
    slots = Map.of_pairs(node.slots.map((slot, held) => (slot, held.renamed(rename))))
    (copy_of, repeated) = (node.copy_of.renamed(rename), node.repeated.renamed(rename))
    (Place { ..place, root: rename(place.root) }, Node { ..node, slots, copy_of, repeated })
  })

  Tree { shape: copy @shape, nodes: Map.of_pairs(nodes) }
}

// The open places of which any of these objects is a shallow copy.
pub fn Heap.copied_by(self, objects: Set<Object>) -> Value {
  var copied = Value()
  for object in objects {
    :stored(place) = object else continue
    tree = @trees.get(place.root) else continue
    if tree.nodes.get(place) is some(node) { copied.include(node.copy_of) }
  }

  copied
}

pub fn Heap.has_copies(self) -> Bool {
  @trees.any((_, tree) => tree.nodes.any((_, node) => node.filling == :copied))
}

// A container may have a part in a slot. Where that's any part of an open place, `replaced` has the
// ones that it's sure to have lost.
pub data Link {
  holder: Place,
  filling: Filling,
  step: Step,
  part: Place,
  replaced: List<Place> = [],
}

pub fn Heap.links(self) -> List<Link> {
  var links = List<Link>()
  for _, tree in @trees {
    for holder, node in tree.nodes {
      filling = node.filling
      for step, held in node.slots {
        links.extend(held.places().map(part => Link { holder, filling, step, part }))
      }

      for source in node.copy_of.places() {
        replaced = if source.is_deep { [] } else { node.replaced.map(step => source.child(step)) }
        for step in [Step.any_item, Step.any_field] {
          if @fit(holder, step) is none { continue }
          links.push(Link { holder, filling, step, part: source.child(step), replaced })
        }
      }
    }
  }

  links
}

// Counts the links between objects.
pub fn Heap.link_count(self) -> Int {
  var count = 0
  for _, tree in @trees {
    for _, node in tree.nodes {
      count += node.copy_of.objects.size
      for _, held in node.slots { count += held.objects.size }
    }
  }

  count
}

// The same, without the links to functions and to other code.
pub fn Heap.nested_link_count(self) -> Int {
  var count = 0
  for _, tree in @trees {
    for _, node in tree.nodes {
      count += node.copy_of.objects.size
      for _, held in node.slots { count += held.objects.count(each => each is :stored(_)) }
    }
  }

  count
}

const links_in_tangle = 100

// Whether many of its objects lead to each other. Trials that share their depots don't, however
// many links that takes.
pub fn Heap.is_tangled(self) -> Bool {
  if @nested_link_count() <= links_in_tangle { return false }
  var circling = Set.of(@trees.keys())
  loop {
    holding =
      circling.filter(root => @trees[root].nodes.any((_, node) => node.held().mentions(circling)))
    if holding.size == circling.size { return not circling.is_empty() }
    circling = holding
  }
}

// All that has been put in any object.
pub fn Heap.all_held(self) -> Value {
  var all = Value()
  for _, tree in @trees {
    for _, node in tree.nodes { all.include(node.held()) }
  }

  all
}

// What a function has put in, or moved around in, the objects that it didn't make.
pub fn Heap.stores_in_inputs(self) -> Map<Place, Node> {
  var stores = Map<Place, Node>()
  for root, tree in @trees {
    if root is :made(_) { continue }
    for place, node in tree.nodes {
      if node.is_reordered or not node.held().is_empty() { stores[place] = node }
    }
  }

  stores
}

// Returns a heap with just these stores, and the new objects that they lead to.
pub fn Heap.with_only(self, stores: Map<Place, Node>) -> Heap {
  var part = copy self
  part.keep_only(@reach(values.union_of(stores.values(), node => node.held())))
  part.trees.retain((root, _) => root is :made(_))
  for place, node in stores {
    part.edit_node(place, kept => { kept.join(node) })
  }

  part
}

// Whether the step may now lead to something that it didn't.
pub fn Node.affects(self, step: Step) -> Bool {
  not @stays_put(step) or not @copy_of.is_empty() or @slots.any((slot, _) => slot.overlaps(step))
}

pub fn Node.held(self) -> Value {
  var all = copy @copy_of
  for _, value in @slots { all.include(value) }
  all
}

// Whether the slot still holds only what was put there, and none of that is anywhere else.
pub fn Node.stays_put(self, step: Step) -> Bool { not (@is_reordered and step is :position(_)) }
