import ./assembly
import ./bytecode { Extern, Module }
import ./escape { Optimized }
import ./machine { Machine }

const declarations = `
  class Point { x: int, y: int }
  class Rect { origin: Point, size: Point }
  class Node { value: int, next: Node }
  global cursor: Point
  global selection: Rect
  extern plot(Point)
  extern draw(Rect)
  extern fetch() -> Rect

  `

// A module whose first function has the given body. Semicolons separate lines, there and in the
// functions that follow it.
pub fn module_with(body: Str, more: Str = "") -> Module {
  locals = "var p: Point, q: Point, r: Rect, s: Rect, a: Node, b: Node, m: int"
  text = "fn main(n: int, given: Rect) -> Point \{; {locals}; {body}; return q; }; {more}"
  assembly.parse(declarations + text.replace(";", "\n")) catch e { panic("{e}") }
}

const drawing_helpers = `
  class Point { x: int, y: int }
  class Rect { origin: Point, size: Point }
  global kept: Point
  extern plot(int, int)
  fn read(p: Point) -> int {; var x: int; x = p.x; return x; }
  fn point(x: int, y: int) -> Point {; var p: Point; p = new Point; p.x = x; p.y = y; return p; }
  fn add(a: Point, b: Point) -> Point {; var x: int, y: int, t: int, p: Point
    x = a.x; t = b.x; x = x + t; y = a.y; t = b.y; y = y + t; p = point(x, y); return p; }
  fn rect(o: Point, s: Point) -> Rect {; var r: Rect; r = new Rect; r.origin = o; r.size = s; return r; }
  fn corner(r: Rect) -> Point {; var o: Point, s: Point; o = r.origin; s = r.size; o = add(o, s); return o; }

  `

// A module with those five functions, and then these. Semicolons separate lines.
pub fn drawing_with(more: Str) -> Module {
  assembly.parse((drawing_helpers + more).replace(";", "\n")) catch e { panic("{e}") }
}

const small_helpers = `
  class Point { x: int, y: int }
  class Rect { origin: Point, size: Point }
  class Node { next: Node, p: Point }
  class Box { node: Node }
  global kept: Point
  extern plot(int)
  fn point(n: int) -> Point {; var p: Point; p = new Point; p.x = n; return p; }
  fn boxed(a: Node) -> Box {; var b: Box; b = new Box; b.node = a; return b; }
  fn read(p: Point) -> int {; var x: int; x = p.x; return x; }
  fn width(r: Rect) -> int {; var p: Point, x: int; p = r.origin; x = p.x; return x; }

  `

// A module with those four functions, then the others, and then a main with the given body.
pub fn small_module(body: Str, others: Str = "") -> Module {
  locals = "var p: Point, q: Point, t: Point, r: Rect, s: Rect, a: Node, x: int, one: int"
  text = "{small_helpers}{others}; fn main(n: int) \{; {locals}; {body}; return; }"
  assembly.parse(text.replace(";", "\n")) catch e { panic("{e}") }
}

// What a run of such a module plots, and how many objects it makes on the heap.
pub fn plots_and_heap_objects(module: Module, n: Int) -> (List<Int>, Int) {
  var running = Machine(module), plotted = List<Int>()
  _ = running.call(u32(module.functions.size - 1), [n], 100_000, (_, arguments, _) => {
    plotted.extend(arguments)
    0
  })

  (plotted, running.heap_allocations)
}

// For each `new` of a copy, its outermost call and its storage.
pub fn copies(optimized: Optimized) -> List<Text> {
  optimized.allocations.filter_map(allocation => {
    call = try optimized.copied_at(allocation).first()
    "{optimized.original.functions[call.function].name}+{call.position} {allocation.storage.name}"
  })
}

// For each `new`, its storage, or else the events on its route and their places.
pub fn outcomes(optimized: Optimized) -> List<Text> {
  optimized.allocations.map(allocation => {
    steps = optimized.route(allocation).map(step => {
      "{step.event.name} {optimized.original.functions[step.place.function].name}+{step.place.position}"
    })

    match allocation.storage {
      :registers(_) => "registers"
      :frame(offset) => "frame {offset}"
      :heap => steps[1..].join(", ")
    }
  })
}

// It can't tell for a function with no `new`, and says yes.
pub fn is_given_up(optimized: Optimized, id: Int) -> Bool {
  optimized.allocations.all(allocation => {
    ending = escape.Step { place: allocation.place, event: :too_complex }
    allocation.place.function != id or optimized.route(allocation).get(1) == ending
  })
}

// Has every call of these functions go to unknown code instead.
pub fn with_externs_for(take module: Module, ids: [Int]) -> Module {
  for id in ids {
    extern = u32(module.externs.size)
    module.externs.push(Extern { name: "e{id}", signature: module.functions[id].signature })
    for edit function in module.functions {
      for edit instruction in function.code {
        if instruction is :call(target, :function(callee), first) and callee == id {
          instruction = :call(target, :extern(extern), first)
        }
      }
    }
  }

  module
}

pub fn given_up(optimized: Optimized) -> List<Int> {
  ids = List.filled_by(optimized.module.functions.size, id => id)
  ids.filter(id => is_given_up(optimized, id))
}
