import ../escape
import ../helpers { module_with }

const library = `
  fn width(r: Rect) -> int {; var p: Point, x: int; p = r.size; x = p.x; return x; }
  fn same(p: Point) -> Point {; return p; }
  fn size_of(r: Rect) -> Point {; var p: Point; p = r.size; return p; }
  fn resize(r: Rect, p: Point) {; r.size = p; return; }
  fn select(r: Rect) {; @selection = r; return; }
  fn show_size(r: Rect) {; var p: Point; p = size_of(r); show(p); return; }
  fn wrap(p: Point) -> Rect {; var r: Rect; r = new Rect; r.size = p; return r; }
  fn measure(p: Point) {; var r: Rect; r = new Rect; r.size = p; width(r); return; }
  fn reset(a: Node) {; var b: Node; b = new Node; a.next = b; return; }
  fn relay(to: Rect, other: Rect, p: Point) {; to.size = p; p = other.size; show(p); return; }
  fn keep_first(r: Rect, s: Rect) {; var p: Point, x: int; p = r.size; @kept = p; p = s.size; x = p.x; return; }
  fn keep_second(r: Rect, s: Rect) {; keep_first(s, r); return; }
  fn last(a: Node) -> Node {; var b: Node; b = a.next; if b goto on; return a; on:; b = last(b); return b; }
  fn ping(p: Point, q: Point, n: int) {; if n goto on; show(p); return; on:; pong(p, q, n); return; }
  fn pong(p: Point, q: Point, n: int) {; ping(q, p, n); return; }
  `

// For each `new` in main, its storage, or else the events on its route and their functions.
fn fates(body: Str, copy_limit: u32 = 100) -> Text {
  module = module_with(body, library)
  optimized = escape.optimize(module, copy_limit: copy_limit)
  own = optimized.allocations.filter(allocation => allocation.place.function == 0)
  own
    .map(allocation => {
      if allocation.storage != :heap { return allocation.storage.name }
      steps = optimized.route(allocation)[1..].map(step => {
        "{step.event.name} in {module.functions[step.place.function].name}"
      })

      steps.join(", ")
    })
    .join(" | ")
}

fn fates_of_rect(call: Str) -> Text {
  fates("r = new Rect; p = new Point; r.origin = p; p = new Point; r.size = p; {call}")
}

test "objects that a function only looks at go in the caller's frame" {
  expect fates_of_rect("n = width(r)") == "frame | frame | frame"
  expect fates("p = new Point; measure(p)") == "frame"
}

test "a function can let one field out without the others" {
  expect fates_of_rect("show_size(r)")
    == "frame | frame | stored in main, passed in main, handed_back in show_size, passed_to_unknown in show_size"
}

test "a function can let out a field of one argument without the same field of another" {
  start = "r = new Rect; p = new Point; r.size = p; s = new Rect; p = new Point; s.size = p"
  escapes = "loaded in keep_first, stored_in_global in keep_first"
  expect fates("{start}; keep_first(r, s)")
    == "frame | stored in main, passed in main, {escapes} | frame | frame"
  expect fates("{start}; keep_second(r, s)")
    == "frame | frame | frame | stored in main, passed in main, passed in keep_second, {escapes}"
}

test "an object that's handed back is followed, separately for each call" {
  expect fates("p = new Point; p = same(p); q = new Point; q = same(q)")
    == "frame | handed_back in main, returned in main"
  expect fates_of_rect("q = size_of(r)")
    == "frame | frame | stored in main, handed_back in main, returned in main"
}

test "so is one that a function stores" {
  body = "r = new Rect; p = new Point; resize(r, p)"
  expect fates(body) == "frame | frame"
  expect fates("{body}; select(r)")
    == "passed in main, stored_in_global in select | stored_by_call in main, held in main, passed in main, stored_in_global in select"
  expect fates("p = new Point; resize(given, p)") == "stored_in_callers_object in main"
}

test "what a function's own heap object holds stays on the heap" {
  expect fates("p = new Point; wrap(p)", copy_limit: 0)
    == "passed in main, stored in wrap, held in wrap, returned in wrap"
  expect fates("a = new Node; reset(a); a = a.next; b = new Node; a.next = b", copy_limit: 0)
    == "frame | stored_on_heap in main"
}

test "two parameters may be the same object" {
  start = "r = new Rect; s = new Rect; p = new Point"
  expect fates("{start}; relay(r, s, p)") == "frame | frame | frame"
  expect fates("{start}; relay(r, r, p)").ends_with("loaded in relay, passed_to_unknown in relay")
}

test "recursion is followed to its end" {
  expect fates("a = new Node; b = new Node; a.next = b; a = last(a)") == "frame | frame"
  expect not fates("p = new Point; q = new Point; ping(p, q, n); q = null").contains("frame")
}

test "an effect is found however many times a recursion has to go round" {
  // Each call moves the arguments along by one, and shows the first. The last one stays in place.
  rotate = `
    fn rotate(a: Point, b: Point, c: Point, d: Point, e: Point, f: Point) {
      show(a)
      rotate(b, c, d, e, a, f)
      return
    }
    `

  body = "var t: Point; p = new Point; t = new Point; rotate(q, q, q, q, p, t)"
  optimized = escape.optimize(module_with(body, rotate))
  expect optimized.allocations.map(allocation => allocation.storage) == [:heap, :frame(0)]
}

test "so is one that goes round several functions, whichever order they're declared in" {
  // Only `one` shows and moves the arguments along, so the ring is gone round once for each of
  // them.
  points = "(a: Point, b: Point, c: Point, d: Point, e: Point, f: Point)"
  one = "fn one{points} \{; show(a); two(b, c, d, e, a, f); return; }"
  two = "fn two{points} \{; three(a, b, c, d, e, f); return; }"
  three = "fn three{points} \{; one(a, b, c, d, e, f); return; }"
  for ring in [[one, two, three], [three, two, one], [two, one, three]] {
    for entry in ["one", "two", "three"] {
      body = "var t: Point; p = new Point; t = new Point; {entry}(q, q, q, q, p, t)"
      optimized = escape.optimize(module_with(body, ring.join("; ")))
      expect optimized.allocations.map(allocation => allocation.storage) == [:heap, :frame(0)]
    }
  }
}

test "a call can keep an object for a loop's next turn" {
  expect fates("r = new Rect; top:; p = new Point; width(r); resize(r, p); if n goto top")
    == "frame | outlives_turn in main"
}

test "a field of the fourth argument escapes without the same field of the third" {
  keep = `
    class Box { p: Point }
    fn keep(m: int, n: int, a: Box, b: Box) {
      var p: Point
      p = a.p
      m = p.x
      p = b.p
      @kept = p
      return
    }
    `

  boxes = "c = new Box; p = new Point; c.p = p; d = new Box; p = new Point; d.p = p"
  optimized = escape.optimize(module_with("var c: Box, d: Box; {boxes}; keep(m, n, c, d)", keep))
  expect optimized.allocations.map(made => made.storage.name) == ["frame", "frame", "frame", "heap"]
  steps = optimized.route(optimized.allocations[3])
  expect steps.map(step => "{step.event.name} {step.place.position}")
    == ["made 4", "stored 5", "passed 6", "loaded 2", "stored_in_global 3"]
}

test "whichever argument has its field let out, no other argument does" {
  count = 12
  chosen = each(0..count)
  names = List.filled_by(count, index => "r{index}")
  typed = names.map(name => "{name}: Rect").join(", ")
  reads = names.map(name => "p = {name}.size").join("; ")
  keep = "fn keep({typed}) \{; var p: Point; {reads}; p = r{chosen}.size; show(p); return; }"
  made = names.map(name => "{name} = new Rect; p = new Point; {name}.size = p").join("; ")
  optimized = escape.optimize(module_with("var {typed}; {made}; keep({names.join(", ")})", keep))
  kept = optimized.allocations.filter(allocation => allocation.storage == :heap)
  expect kept.map(allocation => Int(allocation.place.position)) == [3 * chosen + 1]
}
