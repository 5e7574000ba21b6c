// What happens to objects that a frame has no room for.

import ../bytecode { Variable }
import ../escape { Allocation }
import ../helpers { module_with, outcomes, reader, wide_class }
import ./generator { Calls, Classes, random_module }

test "a recursion with a huge local object needs no stack for it" {
  dive = "fn dive(n: int) \{; var h: Huge; h = new Huge; h.f1 = n; dive(n); n = h.f1; return; }"
  optimized = escape.optimize(module_with("dive(n)", "{wide_class("Huge", 10_000)}; {dive}"))
  expect optimized.module.functions[1].frame_words == 0
}

fn optimize(body: Str, more: Str = "", frame_limit: u32 = 1024) -> escape.Optimized {
  escape.optimize(module_with(body, "{reader}; {more}"), frame_limit: frame_limit)
}

fn main_frame(optimized: escape.Optimized) -> Int { optimized.module.functions[0].frame_words }

test "an object that's too large by itself doesn't cost another its room" {
  body = "var t: Tile; t = new Tile; t.f0 = n; p = new Point; read(p); m = t.f0"
  tile = wide_class("Tile", 2000)
  optimized = optimize(body, tile)
  expect outcomes(optimized) == ["overflows_frame main+0", "frame 0"] and main_frame(optimized) == 2
  expect outcomes(optimize(body, tile, frame_limit: 2002)) == ["frame 0", "frame 2000"]
  expect outcomes(optimize(body, tile, frame_limit: 2001)) == ["frame 0", "overflows_frame main+2"]
}

test "a caller's object stays on the heap with a holder that has no room" {
  wrap = `
    fn wrap(p: Point) -> int {
      var w: Wrapper, x: int
      w = new Wrapper
      w.p = p
      p = w.p
      x = p.x
      return x
    }
    `

  more = "{wide_class("Wrapper", 1999, first_fields: ["p: Point"])}; {wrap}"
  expect outcomes(optimize("p = new Point; wrap(p)", more)) == [
    "passed main+1, stored wrap+1, held wrap+0, overflows_frame wrap+0",
    "overflows_frame wrap+0",
  ]
  expect outcomes(optimize("p = new Point; wrap(p)", more, frame_limit: 2000))
    == ["frame 0", "frame 0"]
}

test "shared words count once, and registers not at all" {
  limit = each(u32(1024), 2, 1, 0)
  body = "p = new Point; read(p);".repeat(600) + "p = new Point; p.x = n; m = p.x"
  optimized = optimize(body, frame_limit: limit)
  lent =
    List.filled_by(600, i => if limit >= 2 { "frame 0" } else { "overflows_frame main+{2 * i}" })
  expect outcomes(optimized) == lent + ["registers"]
  expect main_frame(optimized) == if limit >= 2 { 2 } else { 0 }
}

fn storages(optimized: escape.Optimized) -> Text {
  optimized.allocations.map(allocation => allocation.storage.name).join(" ")
}

test "only the objects that find the frame full stay on the heap" {
  three = "var t: Point; p = new Point; q = new Point; t = new Point; read(p); read(q); read(t)"
  optimized = optimize("{three}; q = null; p = new Point; read(p)", frame_limit: 5)
  expect storages(optimized) == "frame frame heap frame"
}

const look = "fn look(r: Rect) \{; return; }"

test "what a holder takes to the heap leaves room for other objects" {
  held = "p = new Point; q = new Point; var t: Point; t = new Point; r = new Rect; r.origin = p"
  uses = "r.size = q; look(r); read(t); q = null"
  expect storages(optimize("{held}; {uses}", look, frame_limit: 4)) == "heap heap frame heap"
}

const large_holder = wide_class("Tile", 70, first_fields: ["p: Point"])

test "what an object that's too large holds doesn't cost another holder its room" {
  held = "var t: Tile; p = new Point; a = new Node; a.next = a; t = new Tile; t.p = p; m = a.value"
  expect storages(optimize(held, large_holder, frame_limit: 3)) == "heap frame heap"
}

test "nor does it in another function of the same recursion" {
  ping = "fn ping() \{; var p: Point, a: Node; p = new Point; a = new Node; a.next = a; pong(p); return; }"
  pong = "fn pong(p: Point) \{; var t: Tile; t = new Tile; t.p = p; ping(); return; }"
  functions = each("{ping}; {pong}", "{pong}; {ping}")
  optimized = optimize("ping()", "{large_holder}; {functions}", frame_limit: 3)
  expect outcomes(optimized).sorted() == [
    "frame 0",
    "overflows_frame pong+0",
    "passed ping+3, stored pong+1, held pong+0, overflows_frame pong+0",
  ]
}

test "nor do objects that have more than 2^32 words together" {
  body = "var t: Tile; {"t = new Tile;".repeat(5000)} p = new Point; read(p); p = new Point"
  var module = module_with(body, "{reader}; class Tile \{ }")
  module.classes[3].fields.grow_to(1 << 20, Variable { name: "", holds: :int })
  expect outcomes(escape.optimize(module))[4999..]
    == ["overflows_frame main+4999", "frame 0", "registers"]
}

test "thousands of holders are turned away without using up the limit on work" {
  made = List.filled_by(3000, i => "var r{i}: Rect; p = new Point; r{i} = new Rect; r{i}.size = p")
  uses = List.filled_by(3000, i => "look(r{i})")
  optimized = optimize((made + uses).join("; "), look, frame_limit: 1026)
  expect main_frame(optimized) == 1024
}

test "a limit that every frame meets changes nothing" (seed: u32, calls: Calls, classes: Classes) {
  module = random_module(seed, calls, classes)
  unlimited = escape.optimize(module, frame_limit: u32.max_value(), copy_limit: 0)
  largest = unlimited.module.functions.map(function => function.frame_words).max() else 0
  expect escape.optimize(module, frame_limit: largest, copy_limit: 0) == unlimited
}

test "nor does it change which calls are copied" (seed: u32, calls: Calls, classes: Classes) {
  module = random_module(seed, calls, classes)
  unlimited = escape.optimize(module, frame_limit: u32.max_value())
  largest = unlimited.module.functions.map(function => function.frame_words).max() else 0
  limited = escape.optimize(module, frame_limit: largest)
  expect limited.module == unlimited.module and outcomes(limited) == outcomes(unlimited)
}

fn is_turned_away(optimized: escape.Optimized, allocation: Allocation) -> Bool {
  optimized.route(allocation).get(1)?.event == :overflows_frame
}

test "an object is only turned away from a frame that was too large" (seed: u32, calls: Calls) {
  module = random_module(seed, calls)
  unlimited = escape.optimize(module, frame_limit: u32.max_value(), copy_limit: 0)
  for frame_limit in generator.frame_limits {
    optimized = escape.optimize(module, frame_limit: frame_limit, copy_limit: 0)
    for index, allocation in optimized.allocations {
      if not is_turned_away(optimized, allocation) { continue }
      expect unlimited.allocations[index].storage is :frame(_)
      expect unlimited.module.functions[allocation.place.function].frame_words > frame_limit
    }
  }
}

// A Point holds nothing, so it's only turned away once every holder's fate is known.
test "a Point is only turned away from a frame that ends up too full for it" (
  seed: u32,
  calls: Calls,
) {
  for frame_limit in generator.frame_limits {
    optimized = escape.optimize(random_module(seed, calls), frame_limit: frame_limit)
    for allocation in optimized.allocations {
      if allocation.class != 0 or not is_turned_away(optimized, allocation) { continue }
      expect optimized.module.functions[allocation.place.function].frame_words + 2 > frame_limit
    }
  }
}

test "with no splitting and no copying, no function gets more registers" (seed: u32, calls: Calls) {
  module = random_module(seed, calls)
  optimized = escape.optimize(module, split_depth: 0, copy_limit: 0)
  for id, function in optimized.module.functions {
    expect function.registers == module.functions[id].registers
  }
}
