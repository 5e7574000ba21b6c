fn tenant(start: u32, end: u32, words: Size) -> Tenant { Tenant { finding: 0, start, end, words } }
fn lay_out_all(tenants: [Tenant]) -> Layout { lay_out(tenants, u32.max_value()) }

test "objects take turns in the slot that's free soonest" {
  layout = lay_out_all([tenant(0, 9, 2), tenant(1, 3, 2), tenant(3, 5, 2), tenant(4, 6, 2)])
  expect layout == Layout { offsets: [0, 2, 2, 4], words: 6 }
}

test "objects of different sizes have their own slots" {
  expect lay_out_all([tenant(0, 1, 1), tenant(1, 2, 3), tenant(2, 3, 1)]).offsets == [0, 1, 0]
}

test "objects that start together, or are out of order, are still kept apart" {
  expect lay_out_all([tenant(4, 5, 1), tenant(4, 5, 1), tenant(0, 9, 1)]).offsets == [0, 1, 2]
}

test "an object takes no longer to lay out for being large" {
  large = List.filled_by(1000, turn => tenant(u32(turn), u32(turn + 2), 2_000_000_000))
  expect lay_out_all(large).words == 4_000_000_000
}

expect lay_out_all([]).words == 0

fn left_out_of(tenants: [Tenant], max_words: u32) -> List<Tenant> {
  _ = lay_out(tenants, max_words) catch crowded { return crowded.left_out }
  []
}

test "an object that doesn't fit is refused, and later ones still get the words that they can" {
  tenants = [tenant(0, 2, 3), tenant(1, 9, 3), tenant(2, 9, 3), tenant(3, 9, 2), tenant(4, 9, 1)]
  expect lay_out(tenants, 9).words == 9
  expect left_out_of(tenants, 8) == [tenants[4]]
  expect left_out_of(tenants, 5) == [tenants[1], tenants[4]]
}
