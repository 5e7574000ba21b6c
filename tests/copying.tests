// Which calls are replaced by copies of their helpers, and what becomes of the copies' objects.

import ../escape { Optimized }
import ../helpers { Run, drawing_with, on_axis, outcomes, run_main }

// The module's functions that one of them still calls.
pub fn calls_in(optimized: Optimized, name: Str = "main") -> Text {
  module = optimized.module
  caller = module.functions[module.find_function(name) else panic("there's no {name}")]
  names = caller.code.filter_map(instruction => {
    if instruction is :call(_, :function(id), _) { "{module.functions[id].name}" } else { none }
  })

  names.join(" ")
}

const staircase = `
  var at: Point, step: Point, c: Point, one: int
  one = 1; at = point(one, one); step = point(one, one)
  top:
  r = rect(at, step); c = corner(r); x = c.x; y = c.y; plot(x, y)
  at = add(at, step); n = n - one; if n goto top
  `

test "drawing code that gets its objects from helpers makes none on the heap" {
  optimized = escape.optimize(drawing_with(staircase))
  plotted = List.filled_by(1000, i => (i + 2, i + 2))
  expect run_main(optimized.original, 1000) == Run { value: 1001, plotted, heap_objects: 3002 }
  expect run_main(optimized.module, 1000) == Run { value: 1001, plotted }
  expect optimized.module.functions[..5] == optimized.original.functions[..5]
  expect optimized.allocations.map(allocation => optimized.explain(allocation)) == [
    "point+0 `p = new Point`: stays on the heap\n    point+3 `return p`: it's returned",
    "rect+0 `r = new Rect`: stays on the heap\n    rect+3 `return r`: it's returned",
    "point+0 `p = new Point`, copied at main+1: in the frame, at word 0, uncleared",
    "point+0 `p = new Point`, copied at main+2: in registers",
    "rect+0 `r = new Rect`, copied at main+3: in registers",
    "point+0 `p = new Point`, copied at main+4, corner+2, add+6: in registers",
    "point+0 `p = new Point`, copied at main+8, add+6: in the frame, at word 2, uncleared",
  ]
}

fn heap_objects_with(copy_limit: u32) -> Int {
  optimized = escape.optimize(drawing_with(staircase), copy_limit: copy_limit)
  run_main(optimized.module, 1000).heap_objects
}

test heap_objects_with {
  32 => 0
  31 => 1000
  23 => 1000
  22 => 2000
  7  => 2000
  6  => 3002
  0  => 3002
}

test "nothing is copied with a work limit of 0" {
  optimized = escape.optimize(drawing_with(staircase), work_limit: 0)
  expect optimized.module == optimized.original and optimized.allocations.size == 2
}

test "each call is judged separately" {
  optimized =
    escape.optimize(drawing_with("p = point(n, n); q = point(n, n); @kept = q; x = p == q"))
  expect run_main(optimized.module) == Run { value: 0, heap_objects: 1 }
  expect calls_in(optimized) == "point" and outcomes(optimized)[2..] == ["registers"]
  expect optimized.copied_at(optimized.allocations[2]).map(call => call.position) == [0]
}

pub const init = "fn init(r: Rect) \{; var p: Point; p = new Point; r.origin = p; p = new Point; r.size = p; return; }"

test "a copy's route goes on past its store into the caller's object" {
  optimized = escape.optimize(drawing_with("r = new Rect; init(r); p = r.size; @kept = p", init))
  expect outcomes(optimized)[4..]
    == ["registers", "registers", "stored init+3, loaded main+2, stored_in_global main+3"]
  expect optimized.explain(optimized.allocations[6])
    .starts_with("init+2 `p = new Point`, copied at main+1: stays on the heap\n")
}

test "a copy's registers start afresh each time, and aren't the caller's" {
  bump = "fn bump(n: int) -> Point \{; var k: int, p: Point; k = k + n; n = n + k; p = new Point; p.x = n; return p; }"
  body = "var one: int; one = 1; y = 2; n = 5; top:; p = bump(n); x = p.x; plot(x, n); y = y - one; if y goto top"
  expect run_main(escape.optimize(drawing_with(body, bump)).module)
    == Run { value: 10, plotted: [(10, 5), (10, 5)] }
}

test "a copy whose result is dropped still faults" {
  optimized = escape.optimize(drawing_with("add(p, q)"))
  expect calls_in(optimized) == ""
  expect run_main(optimized.module) fails :null_reference
}

pub const library = `
  fn width(o: Point, s: Point) -> int {; var r: Rect, x: int; r = rect(o, s); o = r.size; x = o.x; return x; }
  fn scratch(p: Point) -> Point {; var t: Point; t = new Point; read(t); p = @kept; return p; }
  fn shared(n: int) -> Point {; var p: Point; p = new Point; @kept = p; return p; }
  fn spiral(n: int) -> Point {; var p: Point; p = point(n, n); n = p.x; if n goto end; spiral(n); end:; p = new Point; return p; }
  fn square(n: int) -> Rect {; var p: Point, r: Rect; p = point(n, n); r = rect(p, p); return r; }
  fn marked(n: int) -> Point {; var p: Point; p = point(n, n); @kept = p; n = width(p, p); p = point(n, n); return p; }
  `

fn calls_left(body: Str) -> Text {
  calls_in(escape.optimize(drawing_with(body, "{library}; {init}")))
}

test calls_left {
  // These hand over nothing that could leave the heap.
  "x = width(p, q)"                                      => "width"
  "p = scratch(p)"                                       => "scratch"
  "p = shared(n)"                                        => "shared"
  "goto end; p = point(n, n); end:"                      => "point"
  "top:; q = p; p = point(n, n); x = q.x; if n goto top" => "point"

  // A function in a recursion isn't a helper.
  "p = spiral(n)"                                        => "spiral"

  // The helpers that a helper calls are only copied as needed.
  "r = square(n)"                                        => ""
  "r = square(n); p = r.size; @kept = p"                 => "point"
  "p = marked(n)"                                        => "point width"
  "r = square(n); init(r)"                               => ""
}

test "a recursive function gets copies too" {
  expect calls_in(escape.optimize(drawing_with("", library)), "spiral") == "spiral"
}

test "what a helper keeps off the heap stays off it in a copy" {
  measured =
    "fn measured() -> Point \{; var p: Point; p = new Point; read(p); p = new Point; return p; }"
  optimized = escape.optimize(drawing_with("top:; p = measured(); if x goto top", measured))
  expect outcomes(optimized)[2..] == ["frame 0", "returned measured+3", "frame 0", "registers"]
}

test "objects that only a copy's object held leave the heap in the caller's callers" {
  through = each("width", "relay")
  relay = "fn relay(o: Point, s: Point) -> int \{; var x: int; x = width(o, s); return x; }"
  body = "p = new Point; q = new Point; x = {through}(p, q)"
  optimized = escape.optimize(drawing_with(body, "{library}; {relay}"))
  expect calls_in(optimized) == through
    and outcomes(optimized).last_items(2) == ["frame 0", "frame 2"]
  expect optimized.module.functions.last()?.frame_words == 4
  expect optimized.explain(optimized.allocations[2])
    == "rect+0 `r = new Rect`, copied at width+0: in registers"
}

test "a caller's route goes on past a copy in the function that it calls" {
  keep = "fn keep(p: Point) \{; var r: Rect; r = rect(p, p); p = r.size; @kept = p; return; }"
  expect outcomes(escape.optimize(drawing_with("p = new Point; keep(p)", keep)))[2..]
    == ["registers", "passed main+1, stored rect+2, loaded keep+1, stored_in_global keep+2"]
}

test "an explanation keeps the calls that an object was copied through apart from its route" {
  made = "fn made() -> Rect \{; var r: Rect; r = new Rect; init(r); return r; }"
  same = "fn same(p: Point) -> Point \{; return p; }"
  body = "r = made(); p = r.size; p = same(p); @kept = p"
  optimized = escape.optimize(drawing_with(body, "{init}; {made}; {same}"))
  explained = optimized.allocations.last_items(3).map(allocation => optimized.explain(allocation))
  expect explained.join("\n") == """
    made+0 `r = new Rect`, copied at main+0: in registers
    init+0 `p = new Point`, copied at main+0, made+1: in registers
    init+2 `p = new Point`, copied at main+0, made+1: stays on the heap
        init+3 `r.size = p`: it's stored in a field
        main+1 `p = r.size`: it's loaded from a field
        main+2 `p = same(p)`: the call hands it back
        main+3 `@kept = p`: it's stored in a global
    """
}

test "a route through a function with a copy names that function's original instructions" {
  keep = "fn keep(q: Point, n: int) \{; var p: Point; p = on_axis(n); n = p.x; @kept = q; return; }"
  optimized = escape.optimize(drawing_with("q = new Point; keep(q, n)", "{on_axis}; {keep}"))
  explained = optimized.allocations.last_items(2).map(allocation => optimized.explain(allocation))
  expect explained.join("\n") == """
    on_axis+0 `p = new Point`, copied at keep+0: in registers
    main+0 `q = new Point`: stays on the heap
        main+1 `keep(q, n)`: it reaches the function that's called, where the route goes on
        keep+2 `@kept = q`: it's stored in a global
    """
}
