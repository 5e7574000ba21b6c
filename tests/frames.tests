// What happens to objects that a frame has no room for.

import ../escape
import ../helpers { module_with }

// A class with that many ints, after any other fields.
fn class_of(name: Str, ints: Size, first_fields: [Text] = []) -> Text {
  fields = first_fields + List.filled_by(ints, index => "f{index}: int")
  "class {name} \{ {fields.join(", ")} }"
}

test "a recursion with a huge local object needs no stack for it" {
  dive = "fn dive(n: int) \{; var h: Huge; h = new Huge; h.f1 = n; dive(n); n = h.f1; return; }"
  optimized = escape.optimize(module_with("dive(n)", "{class_of("Huge", 10_000)}; {dive}"))
  expect optimized.module.functions[1].frame_words == 0
}
