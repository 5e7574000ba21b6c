// Optimizes modules that are built to be costly, with the default limits.

import tasks
import ../assembly
import ../bench/shapes { Shape }
import ../escape
import ../verifier

// Panics unless the shape is optimized within 5 s and 500 MB, to a module that verifies. A script
// is a development build, which takes three times as long as a release.
fn check(shape: Shape, count: Size, copy_limit: u32 = 100) {
  module = assembly.parse(shape.source(count))
  limits = tasks.Limits { cpu: :total(5s * 3), memory: 500_000_000 }
  optimized = tasks.isolated(
    limits,
    () => escape.optimize(module, copy_limit: copy_limit).module,
  ) catch tasks.StopReport(e) {
    panic("{shape.name} {count}: {e}")
  }

  verifier.verify(optimized)
}

// A count that gives the shape from 1 to 2 MB of text, which any cost that's quadratic shows up in.
fn count_for_a_megabyte(shape: Shape) -> Size {
  var count: Size = 1
  while shape.source(count).size < 1_000_000 { count *= 2 }
  count
}

fn main() {
  for shape in Shape.all { check(shape, count_for_a_megabyte(shape)) }
  check(:tree_rewrite, 100)
  check(:many_rewrites, 100)
  check(:tangled_calls, 10_000)
  check(:crowded_field, 10_000)
  check(:linked_chain, 100_000)
  check(:helper_calls, 10_000)
  check(:filled_objects, 100_000)
  check(:unfilled_objects, 100_000)
  check(:doubling_helpers, 1000)
  check(:doubling_helpers, 1000, copy_limit: u32.max_value())
}
