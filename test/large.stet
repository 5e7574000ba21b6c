// Optimizes large modules of several shapes, and checks how many objects are left on the heap. A
// stage that recursed on a long chain would run out of stack here.

import ../assembly
import ../bench/shapes { Shape }
import ../bytecode { Module }
import ../escape
import ../verifier

fn optimize_without_limits(module: Module) -> escape.Optimized {
  escape.optimize(module, work_limit: none, frame_limit: u32.max_value())
}

fn check(shape: Shape, count: Size, on_heap: Int, first_route: Int) {
  optimized = optimize_without_limits(assembly.parse(shape.source(count)))
  verifier.verify(optimized.module)
  kept = optimized.allocations.filter(allocation => allocation.storage == :heap)
  if kept.size != on_heap { panic("{shape.name} left {kept.size} objects on the heap") }

  steps = if kept.first() is some(first) { optimized.route(first).size } else { 0 }
  if steps != first_route { panic("{shape.name} has a first route of {steps} steps") }
}

fn check_all_copied(shape: Shape, count: Size, copies: Int) {
  optimized = escape.optimize(assembly.parse(shape.source(count)))
  saved = optimized.allocations.count(allocation => allocation.storage != :heap)
  if saved != copies { panic("{shape.name} has {saved} objects off the heap") }
}

// `marked` is how many of the shape's objects are uncleared. They all have to be at word 0.
fn check_marks(shape: Shape, count: Size, marked: Int, frame_limit: u32 = 1024) {
  optimized = escape.optimize(assembly.parse(shape.source(count)), frame_limit: frame_limit)
  if optimized.allocations.any(allocation => allocation.storage != :frame(0)) {
    panic("{shape.name} has an object that isn't at word 0")
  }

  found = optimized.allocations.count(allocation => allocation.is_uncleared)
  if found != marked { panic("{shape.name} has {found} objects marked") }
}

fn check_within_limits(shape: Shape, count: Size) {
  module = assembly.parse(shape.source(count))
  optimized = escape.optimize(module)
  if optimized != optimize_without_limits(module) {
    panic("the default limits change the answer for {shape.name}")
  }

  if optimized != escape.optimize(module, copy_limit: 0) {
    panic("copying changes the answer for {shape.name}")
  }
}

fn main() {
  check(:drawing, 40_000, on_heap: 80_000, first_route: 2)
  check(:one_function, 40_000, on_heap: 80_000, first_route: 2)
  check(:call_chain, 200_000, on_heap: 199_999, first_route: 200_001)
  check(:call_ring, 200_000, on_heap: 200_000, first_route: 200_001)
  check(:tangled_calls, 300, on_heap: 0, first_route: 0)
  check(:tree_rewrite, 30, on_heap: 0, first_route: 0)
  check(:linked_chain, 3000, on_heap: 0, first_route: 0)
  check(:crowded_field, 500, on_heap: 0, first_route: 0)
  check(:crowded_escape, 200_000, on_heap: 200_000, first_route: 4)
  check(:wide_class, 60_000, on_heap: 0, first_route: 0)

  check_all_copied(:helper_calls, 10_000, copies: 50_000)
  check_all_copied(:one_caller, 10_000, copies: 50_000)

  check_marks(:filled_objects, 100_000, marked: 100_000)
  check_marks(:unfilled_objects, 100_000, marked: 0)
  check_marks(:shared_objects, 60_000, marked: 1, frame_limit: 60_000)

  check_within_limits(:drawing, 40_000)
  check_within_limits(:one_function, 40_000)
  check_within_limits(:call_chain, 200_000)
  check_within_limits(:call_ring, 200_000)
  check_within_limits(:tangled_calls, 100)
  check_within_limits(:tree_rewrite, 10)
  check_within_limits(:linked_chain, 500)
  check_within_limits(:crowded_field, 100)
  check_within_limits(:crowded_escape, 200_000)
}
