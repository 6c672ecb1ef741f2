// The call as a whole. Each other subject has a file in tests/.

import ./tests/helpers/examples { items_from, items_sized, kept, omitted }

test "a list that fits comes back whole" {
  expect trim(items_from(".R."), 30, _ => 99) == [kept(0, 3)]
  expect trim([], 0, _ => 99) == []
}

test "a marker's size is asked for at most once for each count, and never for an empty gap" {
  var asked = List<Int>()
  _ = trim(items_from("R..9...."), 40, count => {
    asked.push(count)
    3
  })

  expect asked.all(count => 1 <= count <= 8) and Set.of(asked).size == asked.size
}

test "a budget of 0 can succeed" {
  var items = items_sized([0, 5, 0, 0, 5])
  expect trim(items, 0, _ => 0) == [kept(0, 1), omitted(1, 5)]

  items[2].priority = 1
  expect trim(items, 0, _ => 0) == [omitted(0, 2), kept(2, 4), omitted(4, 5)]
}

test "the largest budget is met exactly by the largest sizes" {
  items = List.filled(256, Item { size: 1 << 56, priority: 1 })
  expect trim(items, Int.max_value(), _ => (1 << 56) - 1) == [kept(0, 127), omitted(127, 256)]
}
