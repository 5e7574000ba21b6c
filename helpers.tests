import ./assembly
import ./bytecode { Module }

const declarations = `
  class Point { x: int, y: int }
  class Rect { origin: Point, size: Point }
  class Node { value: int, next: Node }
  global cursor: Point
  global selection: Rect
  extern plot(Point)
  extern draw(Rect)
  extern fetch() -> Rect

  `

// A module whose first function has the given body. Semicolons separate lines, there and in the
// functions that follow it.
pub fn module_with(body: Str, more: Str = "") -> Module {
  locals = "var p: Point, q: Point, r: Rect, s: Rect, a: Node, b: Node, m: int"
  text = "fn main(n: int, given: Rect) -> Point \{; {locals}; {body}; return q; }; {more}"
  assembly.parse(declarations + text.replace(";", "\n")) catch e { panic("{e}") }
}
