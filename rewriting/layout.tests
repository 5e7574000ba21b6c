fn tenant(start: u32, end: u32, words: u32) -> Tenant { Tenant { start, end, words } }

test "objects take turns in the slot that's free soonest" {
  layout = lay_out([tenant(0, 9, 2), tenant(1, 3, 2), tenant(3, 5, 2), tenant(4, 6, 2)])
  expect layout == Layout { offsets: [0, 2, 2, 4], words: 6 }
}

test "objects of different sizes have their own slots" {
  expect lay_out([tenant(0, 1, 1), tenant(1, 2, 3), tenant(2, 3, 1)]).offsets == [0, 1, 0]
}

test "objects that start together, or are out of order, are still kept apart" {
  expect lay_out([tenant(4, 5, 1), tenant(4, 5, 1), tenant(0, 9, 1)]).offsets == [0, 1, 2]
}

test "an object takes no longer to lay out for being large" {
  large = List.filled_by(1000, turn => tenant(u32(turn), u32(turn + 2), 2_000_000_000))
  expect lay_out(large).words == 4_000_000_000
}

expect lay_out([]).words == 0
