fn stock(path: [Step] = []) -> Value { Value.at(Place { root: :parameter(0), path }) }

fn Heap.new_list(edit self, site: Size) -> Value {
  @create(Creation { site, origin: site }, Shape { kinds: [:list] })
}

fn Heap.copy_of_stock(edit self) -> Value {
  @shallow_copy(stock(), Creation { site: 0, origin: 0 }, Shape {})
}

test "a shallow copy is a new object with the same contents" (step: Step) {
  var heap = Heap()
  duplicate = heap.copy_of_stock()
  expect duplicate != stock()
  expect heap.load(duplicate, step) == heap.load(stock(), step)
}

test "assigning a key of a copy detaches that key alone" {
  var heap = Heap()
  duplicate = heap.copy_of_stock()
  water = heap.new_list(1)
  heap.assign(duplicate, :key("water"), water)
  expect heap.load(duplicate, :key("water")) == water
  expect heap.load(duplicate, :key("fuel")) == stock([:key("fuel")])
}

test "assigning an unknown key detaches nothing" {
  var heap = Heap()
  fresh = heap.new_list(1)
  heap.assign(stock(), :any_item, fresh)
  expect heap.load(stock(), :key("water")) == fresh.union(stock([:key("water")]))
}

test "what's replaced on only one path may still be there" {
  var replaced = Heap()
  fresh = replaced.new_list(1)
  replaced.assign(stock(), :key("water"), fresh)
  (first, second) = each((replaced, Heap()), (Heap(), replaced))
  var joined = copy first
  joined.join(second)
  expect joined.load(stock(), :key("water")) == fresh.union(stock([:key("water")]))
  expect not joined.join(second)
}

test "a list that holds itself is reached once" {
  var heap = Heap()
  cycle = heap.new_list(1)
  heap.insert(cycle, :any_item, cycle.union(stock()))
  expect heap.reach(cycle).size == 2
}

test "a crowded value blurs its keys, and keeps their depth" {
  var value = Value()
  for number in 0..1000 { value.include(stock([:key("{number}")])) }
  expect value.objects.size < 100 and value.objects.has_all(stock([:any_item]).objects)
  expect value.places().all(place => not place.is_deep)
}
