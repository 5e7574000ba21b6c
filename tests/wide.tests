// The work on an object should depend on what the code does with it, and not on how many fields its
// class declares. Otherwise a small module can take memory for every field of every `new`.

import tasks
import ../assembly
import ../bytecode { Module, Type, Variable }
import ../escape { Optimized, Step }
import ../helpers { module_of, wide_class }
import ./generator { Calls, crowded_module, random_module }

fn optimize_in_any_frame(module: Module) -> Optimized {
  escape.optimize(module, frame_limit: u32.max_value())
}

fn optimize_in_16_mb(module: Module) -> Optimized {
  tasks.isolated(limits: tasks.Limits { memory: 16 << 20 }, () => optimize_in_any_frame(module))
}

// How many objects are left on the heap, if a function has the lines 3,000 times.
fn left_of_3000(lines: Str) -> Int {
  wide = wide_class("Wide", 3000, "next#: Wide")
  declarations = "{wide}; global last: Wide; fn lend(a: Wide) \{; return; }"
  text = "{declarations}; fn main() \{; var a: Wide, b: Wide; {"{lines};".repeat(3000)} return; }"
  optimized = optimize_in_16_mb(module_of(text))
  optimized.allocations.count(allocation => allocation.storage == :heap)
}

test left_of_3000 {
  "a = new Wide; b = a.next7"                             => 0
  "a = new Wide; lend(a)"                                 => 0
  "a = new Wide; @last = a"                               => 3000
  "a = new Wide; b = new Wide; a.next2999 = b; @last = a" => 6000
}

// Gives each class 20,000 more fields, which no instruction uses.
fn widened(take module: Module, holds: Type) -> Module {
  for edit class in module.classes { class.fields.grow_by(20_000, Variable { name: "", holds }) }
  module
}

fn routes(optimized: Optimized) -> List<List<Step>> {
  optimized.allocations.map(allocation => optimized.route(allocation))
}

test "fields that aren't used cost nothing for each `new`, and change no route" (
  seed: u32,
  calls: Calls,
  holds_objects: Bool,
) {
  module = each(random_module(seed, calls), crowded_module(seed))
  wide = widened(module, if holds_objects { :object(0) } else { :int })
  expect routes(optimize_in_16_mb(wide)) == routes(optimize_in_any_frame(module))
}

// Its frame would need 4,095 * 2^20 words for what the holder holds, after those of the holder.
fn module_with_huge_frame(holder_fields: Size) -> Module {
  classes = "class Holder \{ held: Wide }; class Wide \{ }"
  body = "w = new Wide; h.held = w;".repeat(4095)
  text = "{classes}; fn main() \{; var h: Holder, w: Wide; h = new Holder; {body} return; }"
  var module = assembly.parse(text.replace(";", "\n"))
  module.classes[0].fields.grow_to(holder_fields, Variable { name: "", holds: :int })
  module.classes[1].fields.grow_to(1 << 20, Variable { name: "", holds: :int })
  module
}

test "a frame can have as many words as 32 bits can count" {
  optimized = optimize_in_any_frame(module_with_huge_frame((1 << 20) - 1))
  expect optimized.module.functions[0].frame_words == u32.max_value()
}

test "an object that would take it past that stays on the heap" {
  optimized = optimize_in_any_frame(module_with_huge_frame(1 << 20))
  kept = optimized.allocations.filter(allocation => allocation.storage == :heap)
  expect kept.map(allocation => Int(allocation.place.position)) == [8189]
  expect optimized.route(kept[0]).map(step => step.event) == [:made, :overflows_frame]
}
