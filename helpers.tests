// The module that most tests start from, and ways to read what became of it. In all of the code
// here, and in the code that's passed in, a semicolon stands for a new line.

import ./assembly
import ./bytecode { Extern, Module }
import ./escape { Optimized }
import ./machine { Machine }

const declarations = `
  class Point { x: int, y: int }
  class Rect { origin: Point, size: Point }
  class Node { value: int, next: Node }
  global kept: Point
  global selection: Rect
  extern show(Point)
  extern draw(Rect)
  extern fetch() -> Rect
  extern plot(int, int)
  `

// A module with those declarations, and then these.
pub fn module_of(more: Str) -> Module {
  assembly.parse("{declarations}; {more}".replace(";", "\n")) catch e { panic("{e}") }
}

// For tests of how objects escape. Main comes first, is lent a Rect, and returns `q`.
pub fn module_with(body: Str, more: Str = "") -> Module {
  locals = "var p: Point, q: Point, r: Rect, s: Rect, a: Node, b: Node, m: int"
  module_of("fn main(n: int, given: Rect) -> Point \{; {locals}; {body}; return q; }; {more}")
}

// A constructor that leaves a field unwritten.
pub const on_axis =
  "fn on_axis(n: int) -> Point \{; var p: Point; p = new Point; p.x = n; return p; }"

pub const reader = "fn read(p: Point) -> int \{; var x: int; x = p.x; return x; }"

const drawing_helpers = `
  fn point(x: int, y: int) -> Point {; var p: Point; p = new Point; p.x = x; p.y = y; return p; }
  fn add(a: Point, b: Point) -> Point {; var x: int, y: int, t: int, p: Point
    x = a.x; t = b.x; x = x + t; y = a.y; t = b.y; y = y + t; p = point(x, y); return p; }
  fn rect(o: Point, s: Point) -> Rect {; var r: Rect; r = new Rect; r.origin = o; r.size = s; return r; }
  fn corner(r: Rect) -> Point {; var o: Point, s: Point; o = r.origin; s = r.size; o = add(o, s); return o; }
  `

// For tests that copy helpers or run the code. It has `read`, those four helpers, the others, and
// last a main that returns `x`. So its first two allocations are the `new`s of `point` and `rect`.
pub fn drawing_with(body: Str, others: Str = "") -> Module {
  locals = "var p: Point, q: Point, r: Rect, x: int, y: int"
  main = "fn main(n: int) -> int \{; {locals}; {body}; return x; }"
  module_of("{reader}; {drawing_helpers}; {others}; {main}")
}

// A class with the field that many times, with a number for its #, after any other fields.
pub fn wide_class(
  name: Str,
  count: Size,
  field: Str = "f#: int",
  first_fields: [Text] = [],
) -> Text {
  fields = first_fields + List.filled_by(count, index => field.replace("#", "{index}"))
  "class {name} \{ {fields.join(", ")} }"
}

pub data Run { value: Int = 0, plotted: List<(Int, Int)> = [], heap_objects: Int = 0 }

// Runs a drawing, whose only unknown code is `plot`.
pub fn run_main(module: Module, n: Int = 1) -> Run {
  var running = Machine(module), plotted = List<(Int, Int)>()
  main = module.find_function("main") else panic("each drawing has a main")
  value = running.call(main, [n], 100_000, (_, arguments, _) => {
    plotted.push((arguments[0], arguments[1]))
    0
  })

  Run { value, plotted, heap_objects: running.heap_allocations }
}

// For each `new` of a copy, its outermost call and its storage.
pub fn copies(optimized: Optimized) -> List<Text> {
  optimized.allocations.filter_map(allocation => {
    call = try optimized.copied_at(allocation).first()
    "{optimized.original.functions[call.function].name}+{call.position} {allocation.storage.name}"
  })
}

// For each `new`, its storage, or else the events on its route and their places.
pub fn outcomes(optimized: Optimized) -> List<Text> {
  optimized.allocations.map(allocation => {
    steps = optimized.route(allocation).map(step => {
      "{step.event.name} {optimized.original.functions[step.place.function].name}+{step.place.position}"
    })

    match allocation.storage {
      :registers(_) => "registers"
      :frame(offset) => "frame {offset}"
      :heap => steps[1..].join(", ")
    }
  })
}

// It can't tell for a function with no `new`, and says yes.
pub fn is_given_up(optimized: Optimized, id: Int) -> Bool {
  optimized.allocations.all(allocation => {
    ending = escape.Step { place: allocation.place, event: :too_complex }
    allocation.place.function != id or optimized.route(allocation).get(1) == ending
  })
}

// Has every call of these functions go to unknown code instead.
pub fn with_externs_for(take module: Module, ids: [Int]) -> Module {
  for id in ids {
    extern = u32(module.externs.size)
    module.externs.push(Extern { name: "e{id}", signature: module.functions[id].signature })
    for edit function in module.functions {
      for edit instruction in function.code {
        if instruction is :call(target, :function(callee), first) and callee == id {
          instruction = :call(target, :extern(extern), first)
        }
      }
    }
  }

  module
}

pub fn given_up(optimized: Optimized) -> List<Int> {
  ids = List.filled_by(optimized.module.functions.size, id => id)
  ids.filter(id => is_given_up(optimized, id))
}
