fn stock(path: [Step]) -> Place { Place { root: :parameter(0), path } }

expect stock([:key("water"), :member, :field("litres")]).spelling("stock")
  == `stock["water"][*].litres`

test "different keys are different objects, but an unknown key could be either" {
  expect not stock([:key("water")]).overlaps(stock([:key("fuel")]))
  expect stock([:key("water")]).overlaps(stock([:any_item]))
  expect not stock([:field("water")]).overlaps(stock([:any_item]))
}

test "a container isn't its item, but holds it" {
  item = stock([:position(0)])
  expect not stock([]).overlaps(item) and stock([]).with_contents().overlaps(item)
  expect stock([]).may_hold(item) and not item.may_hold(stock([]))
}

test "going down forever ends in a deep place" {
  var place = stock([])
  for _ in 0..100 { place = place.child(:field("next")) }
  expect place.is_deep and place.child(:member) == place
}

test "a coarser place still stands for the original" (place: Place, crowd: u8, room: u8) {
  expect place.coarsened(crowd, room).overlaps(place)
  expect place.overlaps(place.coarsened(crowd, room))
}
