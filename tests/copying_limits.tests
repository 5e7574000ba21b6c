// What happens to copies that don't fit in the frame or in the work.

import ../escape
import ./copying { calls_in, fates, init, library, main_with }

test "a function's own objects get their room before its copies' do" {
  module = main_with("p = point(n, n); q = new Point; x = read(q); x = read(p)")
  expect fates(escape.optimize(module, frame_limit: 4)) == "frame 0 | frame 2"
  optimized = escape.optimize(module, frame_limit: 2)
  expect fates(optimized) == "frame 0" and calls_in(optimized) == "point read read"
}

fn copied_calls(optimized: escape.Optimized) -> List<u32> {
  optimized.allocations.filter_map(each => optimized.copied_at(each).first()?.position)
}

// The positions of the calls that are copied, with room for two Points.
fn copied_in_4_words(body: Str) -> List<u32> {
  copied_calls(escape.optimize(main_with("var t: Point; {body}"), frame_limit: 4))
}

test copied_in_4_words {
  "p = point(n, n); q = point(n, n); t = add(p, q); read(p); read(q); read(t)"              => [0, 1]
  "p = point(n, n); q = point(n, n); t = new Point; read(p); read(q); read(t); point(n, n)" => [0, 6]
  "p = point(n, n); read(p); q = new Point; t = new Point; read(q); read(t)"                => [0]
}

test "a call stays a call if its helper's own frame objects would have no room" {
  measured =
    "fn measured() -> Point \{; var p: Point; p = new Point; read(p); p = new Point; return p; }"
  module = main_with("q = new Point; p = measured(); read(q); point(n, n)", measured)
  expect calls_in(escape.optimize(module, frame_limit: 2)) == "measured read"
}

test "a copy can save an object from needing room at all" {
  module = main_with("r = new Rect; init(r)", init)
  expect fates(escape.optimize(module, frame_limit: 0))
    .ends_with("registers | registers | registers")
}

// With boxed copied, the summary of peek can't tell a.p from a.next.p, which it lets out.
const blurred = `
  class Node { next: Node, p: Point }
  class Box { node: Node }
  fn boxed(a: Node) -> Box {; var b: Box; b = new Box; b.node = a; return b; }
  fn peek(a: Node) {; var b: Box, p: Point
    p = a.p; a = a.next; b = boxed(a); a = b.node; p = a.p; @kept = p; return; }
  `

const peeks = "var a: Node; a = new Node; p = new Point; a.p = p; peek(a)"

test "a copy isn't kept if it would put an object of the caller's caller on the heap" {
  optimized = escape.optimize(main_with("{peeks}; point(n, n)", "{library}; {blurred}"))
  expect fates(optimized).ends_with("frame 0 | frame 2 | registers")
  expect calls_in(optimized, "peek") == "boxed" and calls_in(optimized, "width") == ""
}

test "nor is one that's only made once that one has gone" {
  blurs = "p = c.p; c = c.next; b = boxed(c); c = b.node; p = c.p; @kept = p"
  middle = "fn middle(c: Node) \{; var b: Box, p: Point; {peeks}; {blurs}; return; }"
  body = "{peeks.replace("peek", "middle")}; point(n, n)"
  optimized = escape.optimize(main_with(body, "{blurred}; {middle}"))
  expect fates(optimized).ends_with("frame 0 | frame 2 | frame 0 | frame 2 | registers")
}

test "a copy doesn't get the caller's caller given up" {
  // Once these Points are confined, finding their lifetimes takes quadratic work.
  stores = "r = new Rect;" + "p = new Point; r.size = p;".repeat(2000)
  uses = List.filled_by(2000, i => "if n goto on{i}; q = r.origin; on{i}:").join("; ")
  body = "{stores} {uses}; p = r.size; width(p, p); p = new Point; point(n, n)"
  optimized = escape.optimize(main_with(body, library))
  expect fates(optimized).ends_with("returned rect+3 | registers | registers")
  expect calls_in(optimized, "width") == "rect"
}

test "the first calls that the work allows are copied" {
  // Main has size 59, and each call needs 7 * 12 steps set aside.
  module = main_with("p = point(n, n); x = p.x;".repeat(13))
  expect copied_calls(escape.optimize(module, work_limit: 7)) == [0, 2, 4, 6]
  expect copied_calls(escape.optimize(module, work_limit: 19)).size == 13
}

test "copies that run out of work leave the function as it was" {
  wide = "class Wide \{ {List.filled_by(64, i => "f{i}: int").join(", ")} }"
  many = "fn many() -> Wide \{; var w: Wide; {"w = new Wide;".repeat(20)} return w; }"
  module = main_with("p = new Point; {"many();".repeat(100)}", "{wide}; {many}")
  expect escape.optimize(module) == escape.optimize(module, copy_limit: 0)
  expect calls_in(escape.optimize(module, work_limit: 8000)) == ""
}
