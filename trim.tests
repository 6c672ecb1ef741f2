// The call as a whole. Each other subject has a file in tests/.

import ./tests/examples { items_from, kept, omitted }

test "a list that fits comes back whole" {
  expect trim(items_from(".R."), 30, _ => 99) == [kept(0, 3)]
  expect trim([], 0, _ => 99) == []
}

test "a marker's size is asked for at most once for each count, and never for an empty gap" {
  var asked = List<Int>()
  _ = trim(items_from("R..9...."), 40, count => {
    asked.push(count)
    3
  })

  expect asked.all(count => 1 <= count <= 8) and Set.of(asked).size == asked.size
}

test "the largest budget is met exactly by the largest sizes" {
  items = List.filled(256, Item { size: 1 << 56, priority: 1 })
  expect trim(items, Int.max_value(), _ => (1 << 56) - 1) == [kept(0, 127), omitted(127, 256)]
}
