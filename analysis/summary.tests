const origin = Field { class: 1, index: 0 }
const size = Field { class: 1, index: 1 }

// For a function that loads two fields of its one parameter, in that order, and then does the rest.
fn loading(first: Field, second: Field, rest: [Effect]) -> Summary {
  loads: List<Effect> = [:reaches(1, first, 2), :reaches(1, second, 3)]
  Summary(loads + rest, parameter_count: 1, role_count: 4)
}

test "routes are matched by what they let out, whatever its number" {
  earlier = loading(origin, size, [:leaks(2, 10), :leaks(3, 11), :returns(2)])
  later = loading(size, origin, [:returns(3), :leaks(2, 20), :leaks(3, 21)])
  expect earlier.match_routes(later) == [(10, 21), (11, 20)]
}

test "the same numbers don't match if they stand for other objects" {
  effect = each(Effect.returns(2), :stores(1, size, 2), :leaks(2, 10))
  both: List<Effect> = [:stores(1, origin, 2), :stores(1, origin, 3), effect]
  expect loading(origin, size, both).match_routes(loading(size, origin, both)) is none
}
