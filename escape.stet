// Finds the objects that are confined to one call, and moves them off the heap.

pub module

import ./analysis/routes { Routes }
import ./analysis/work
import ./assembly
import ./bytecode { Module, Place }
import ./optimizer
import ./report { Plans }
import ./rewriting/marking
import ./rewriting/rewrite { SplitLimits }
import ./verifier
import ./well_formed

pub type Allocation = report.Allocation
pub type Event = routes.Event
pub type Step = routes.Step
pub type Storage = rewrite.Storage

pub type Optimized {
  pub readonly original: Module,
  pub module: Module,
  pub readonly allocations: List<Allocation>,  // in the original code's order, a copy's at its call
  routes: Routes,
  plans: Plans,
}

// `split_depth` is how many levels of nested objects may be broken into registers, and deeper ones
// go in the frame. Each level takes a pass over the function. With 0, only frames are used.
// An object with more than `split_width` fields goes in the frame too, since splitting takes a
// register for each field, whether it's used or not.
//
// `work_limit` is how many steps a function may take for each of its first 1,000 instructions,
// registers and call arguments, and for every 20 after those. A function that needs more is given
// up, and treated as unknown code. So is one that needs more than 330 bytes of memory for each byte
// of its shortest text. A limit over the default of 2,000 raises that too, and with none, neither
// is limited.
//
// `frame_limit` is the most words that a frame may have. Objects that don't fit stay on the heap.
//
// `copy_limit` is the largest size of a helper that may be copied into its callers: its
// instructions, registers and call arguments, and those of the helpers that it calls. With 0, none
// is.
pub fn optimize(
  take module: Module,
  split_depth: Size = 8,
  split_width: Size = 64,
  work_limit: u32? = work.default_limit,
  frame_limit: u32 = 1024,
  copy_limit: u32 = 100,
) -> Optimized fails verifier.Invalid {
  claim succeeds == well_formed.module(old module)
  claim if succeeds {
    every function in result.module.functions { function.frame_words <= frame_limit }
  }

  claim if succeeds {
    every function in result.module.functions {
      marking.marks_only_filled(result.module.classes, function)
    }
  }

  verifier.verify(module)
  split = SplitLimits { depth: split_depth, width: split_width }
  limits = optimizer.Limits { split, work: work_limit, frame: frame_limit, helper_size: copy_limit }
  (rewritten, allocations, found_routes, plans) = optimizer.run(module, limits)
  Optimized { original: module, module: rewritten, allocations, routes: found_routes, plans }
}

// How one of these allocations escapes, from its `new` on. It's empty if the object left the heap.
pub fn Optimized.route(self, allocation: Allocation) -> List<Step> {
  claim result.is_empty() == (allocation.storage is not :heap)
  claim if result.first() is some(first) { first == Step { place: allocation.place, event: :made } }

  route = allocation.route else return []
  [Step { place: allocation.place, event: :made }] + @routes.steps(route)
}

// The calls that one of these allocations was copied through, outermost first. It's empty for a
// `new` in its own function.
pub fn Optimized.copied_at(self, allocation: Allocation) -> List<Place> {
  innermost = allocation.innermost_copy else return []
  innermost.calls(@plans)
}

// What became of one of these allocations, in words, with a line for each step of its route.
pub fn Optimized.explain(self, allocation: Allocation) -> Text {
  calls = @copied_at(allocation).map(call => @name_of(call))
  copied = if calls.is_empty() { "" } else { ", copied at {calls.join(", ")}" }
  var text = "{@quote(allocation.place)}{copied}: " + match allocation.storage {
    :registers(_) => "in registers"
    :frame(offset) if allocation.is_uncleared => "in the frame, at word {offset}, uncleared"
    :frame(offset) => "in the frame, at word {offset}"
    :heap => "stays on the heap"
  }

  route = allocation.route else return text
  for step in @routes.steps(route) { text.add("\n    {@quote(step.place)}: {step.event.message}") }
  text
}

fn Optimized.quote(self, place: Place) -> Text {
  function = @original.functions[place.function]
  instruction = assembly.instruction_text(@original, function, function.code[place.position])
  "{@name_of(place)} `{instruction}`"
}

fn Optimized.name_of(self, place: Place) -> Text {
  "{@original.functions[place.function].name}+{place.position}"
}
