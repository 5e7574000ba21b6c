// What happens to objects that a frame has no room for.

import ../escape
import ../helpers { module_with, outcomes }

// A class with that many ints, after any other fields.
fn class_of(name: Str, ints: Size, first_fields: [Text] = []) -> Text {
  fields = first_fields + List.filled_by(ints, index => "f{index}: int")
  "class {name} \{ {fields.join(", ")} }"
}

test "a recursion with a huge local object needs no stack for it" {
  dive = "fn dive(n: int) \{; var h: Huge; h = new Huge; h.f1 = n; dive(n); n = h.f1; return; }"
  optimized = escape.optimize(module_with("dive(n)", "{class_of("Huge", 10_000)}; {dive}"))
  expect optimized.module.functions[1].frame_words == 0
}

const reader = "fn read(p: Point) -> int \{; var x: int; x = p.x; return x; }"

fn optimize(body: Str, more: Str, frame_limit: u32 = 1024) -> escape.Optimized {
  escape.optimize(module_with(body, "{reader}; {more}"), frame_limit: frame_limit)
}

fn main_frame(optimized: escape.Optimized) -> Int { optimized.module.functions[0].frame_words }

test "an object that's too large by itself doesn't cost another its room" {
  body = "var t: Tile; t = new Tile; t.f0 = n; p = new Point; read(p); m = t.f0"
  tile = class_of("Tile", 2000)
  optimized = optimize(body, tile)
  expect outcomes(optimized) == ["overflows_frame main+0", "frame 0"] and main_frame(optimized) == 2
  expect outcomes(optimize(body, tile, 2002)) == ["frame 0", "frame 2000"]
  expect outcomes(optimize(body, tile, 2001)) == ["frame 0", "overflows_frame main+2"]
}

test "a caller's object stays on the heap with a holder that has no room" {
  wrap = `
    fn wrap(p: Point) -> int {
      var w: Wrapper, x: int
      w = new Wrapper
      w.p = p
      p = w.p
      x = p.x
      return x
    }
    `

  more = "{class_of("Wrapper", 1999, ["p: Point"])}; {wrap}"
  expect outcomes(optimize("p = new Point; wrap(p)", more)) == [
    "passed main+1, stored wrap+1, held wrap+0, overflows_frame wrap+0",
    "overflows_frame wrap+0",
  ]
  expect outcomes(optimize("p = new Point; wrap(p)", more, 2000)) == ["frame 0", "frame 0"]
}

test "shared words count once, and registers not at all" {
  limit = each(u32(1024), 2, 1, 0)
  body = "p = new Point; read(p);".repeat(600) + "p = new Point; p.x = n; m = p.x"
  optimized = optimize(body, "", limit)
  lent =
    List.filled_by(600, i => if limit >= 2 { "frame 0" } else { "overflows_frame main+{2 * i}" })
  expect outcomes(optimized) == lent + ["registers"]
  expect main_frame(optimized) == if limit >= 2 { 2 } else { 0 }
}
