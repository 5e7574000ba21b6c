// Optimizes modules that are built to be costly, with the default limits.

import ../assembly
import ../bench/shapes { Shape }
import ./bounds

fn check_shape(shape: Shape, count: Size, copy_limit: u32 = 100) {
  bounds.check("{shape.name} {count}", assembly.parse(shape.source(count)), copy_limit)
}

// A count that gives the shape from 1 to 2 MB of text, which any cost that's quadratic shows up in.
fn count_for_a_megabyte(shape: Shape) -> Size {
  var count: Size = 1
  while shape.source(count).size < 1_000_000 { count *= 2 }
  count
}

fn main() {
  for shape in Shape.all { check_shape(shape, count_for_a_megabyte(shape)) }
  check_shape(:tree_rewrite, 100)
  check_shape(:many_rewrites, 100)
  check_shape(:tangled_calls, 10_000)
  check_shape(:crowded_field, 10_000)
  check_shape(:linked_chain, 100_000)
  check_shape(:helper_calls, 10_000)
  check_shape(:filled_objects, 100_000)
  check_shape(:unfilled_objects, 100_000)
  check_shape(:doubling_helpers, 1000)
  check_shape(:doubling_helpers, 1000, copy_limit: u32.max_value())
}
