import ../escape
import ../helpers { module_with, outcomes }

const library = `
  fn width(r: Rect) -> int {; var p: Point, x: int; p = r.size; x = p.x; return x; }
  fn same(p: Point) -> Point {; return p; }
  fn size_of(r: Rect) -> Point {; var p: Point; p = r.size; return p; }
  fn resize(r: Rect, p: Point) {; r.size = p; return; }
  fn select(r: Rect) {; @selection = r; return; }
  fn show_size(r: Rect) {; var p: Point; p = size_of(r); show(p); return; }
  fn wrap(p: Point) -> Rect {; var r: Rect; r = new Rect; r.size = p; return r; }
  fn measure(p: Point) {; var r: Rect; r = new Rect; r.size = p; width(r); return; }
  fn reset(a: Node) {; var b: Node; b = new Node; a.next = b; return; }
  fn relay(to: Rect, other: Rect, p: Point) {; to.size = p; p = other.size; show(p); return; }
  fn keep_first(r: Rect, s: Rect) {; var p: Point, x: int; p = r.size; @kept = p; p = s.size; x = p.x; return; }
  fn keep_second(r: Rect, s: Rect) {; keep_first(s, r); return; }
  fn last(a: Node) -> Node {; var b: Node; b = a.next; if b goto on; return a; on:; b = last(b); return b; }
  fn ping(p: Point, q: Point, n: int) {; if n goto on; show(p); return; on:; pong(p, q, n); return; }
  fn pong(p: Point, q: Point, n: int) {; ping(q, p, n); return; }
  `

// The outcomes of main's own `new`s, which come before the library's.
fn in_main(body: Str, copy_limit: u32 = 100) -> List<Text> {
  optimized = escape.optimize(module_with(body, library), copy_limit: copy_limit)
  outcomes(optimized)[..body.count("= new ")]
}

fn with_rect(call: Str) -> List<Text> {
  in_main("r = new Rect; p = new Point; r.origin = p; p = new Point; r.size = p; {call}")
}

test "objects that a function only looks at go in the caller's frame" {
  expect with_rect("n = width(r)") == ["frame 0", "frame 2", "frame 4"]
  expect in_main("p = new Point; measure(p)") == ["frame 0"]
}

test "a function can let one field out without the others" {
  route = "stored main+4, passed main+5, handed_back show_size+0, passed_to_unknown show_size+1"
  expect with_rect("show_size(r)") == ["frame 0", "frame 2", route]
}

test "a function can let out a field of one argument without the same field of another" {
  start = "r = new Rect; p = new Point; r.size = p; s = new Rect; p = new Point; s.size = p"
  escapes = "loaded keep_first+0, stored_in_global keep_first+1"
  expect in_main("{start}; keep_first(r, s)")
    == ["frame 0", "stored main+2, passed main+6, {escapes}", "frame 2", "frame 4"]
  expect in_main("{start}; keep_second(r, s)") == [
    "frame 0",
    "frame 2",
    "frame 4",
    "stored main+5, passed main+6, passed keep_second+0, {escapes}",
  ]
}

test "an object that's handed back is followed, separately for each call" {
  expect in_main("p = new Point; p = same(p); q = new Point; q = same(q)")
    == ["frame 0", "handed_back main+3, returned main+4"]
  expect with_rect("q = size_of(r)")
    == ["frame 0", "frame 2", "stored main+4, handed_back main+5, returned main+6"]
}

test "so is one that a function stores" {
  body = "r = new Rect; p = new Point; resize(r, p)"
  selected = "passed main+3, stored_in_global select+0"
  expect in_main(body) == ["frame 0", "frame 2"]
  expect in_main("{body}; select(r)")
    == [selected, "stored_by_call main+2, held main+0, {selected}"]
  expect in_main("p = new Point; resize(given, p)") == ["stored_in_callers_object main+1"]
}

test "what a function's own heap object holds stays on the heap" {
  expect in_main("p = new Point; wrap(p)", copy_limit: 0)
    == ["passed main+1, stored wrap+1, held wrap+0, returned wrap+2"]
  expect in_main("a = new Node; reset(a); a = a.next; b = new Node; a.next = b", copy_limit: 0)
    == ["frame 0", "stored_on_heap main+4"]
}

test "two parameters may be the same object" {
  start = "r = new Rect; s = new Rect; p = new Point"
  expect in_main("{start}; relay(r, s, p)") == ["frame 0", "frame 2", "frame 4"]
  expect in_main("{start}; relay(r, r, p)")[2]
    .ends_with("loaded relay+1, passed_to_unknown relay+2")
}

test "recursion is followed to its end" {
  expect in_main("a = new Node; b = new Node; a.next = b; a = last(a)") == ["frame 0", "frame 2"]
  swapped = in_main("p = new Point; q = new Point; ping(p, q, n); q = null")
  expect swapped.all(route => route.ends_with("passed_to_unknown ping+1"))
}

test "an effect is found however many times a recursion has to go round" {
  // Each call moves the arguments along by one, and shows the first. The last one stays in place.
  rotate = `
    fn rotate(a: Point, b: Point, c: Point, d: Point, e: Point, f: Point) {
      show(a)
      rotate(b, c, d, e, a, f)
      return
    }
    `

  body = "var t: Point; p = new Point; t = new Point; rotate(q, q, q, q, p, t)"
  optimized = escape.optimize(module_with(body, rotate))
  expect optimized.allocations.map(allocation => allocation.storage) == [:heap, :frame(0)]
}

test "so is one that goes round several functions, whichever order they're declared in" {
  // Only `one` shows and moves the arguments along, so the ring is gone round once for each of
  // them.
  points = "(a: Point, b: Point, c: Point, d: Point, e: Point, f: Point)"
  one = "fn one{points} \{; show(a); two(b, c, d, e, a, f); return; }"
  two = "fn two{points} \{; three(a, b, c, d, e, f); return; }"
  three = "fn three{points} \{; one(a, b, c, d, e, f); return; }"
  for ring in [[one, two, three], [three, two, one], [two, one, three]] {
    for entry in ["one", "two", "three"] {
      body = "var t: Point; p = new Point; t = new Point; {entry}(q, q, q, q, p, t)"
      optimized = escape.optimize(module_with(body, ring.join("; ")))
      expect optimized.allocations.map(allocation => allocation.storage) == [:heap, :frame(0)]
    }
  }
}

test "a call can keep an object for a loop's next turn" {
  expect in_main("r = new Rect; top:; p = new Point; width(r); resize(r, p); if n goto top")
    == ["frame 0", "outlives_turn main+1"]
}

test "a field of the fourth argument escapes without the same field of the third" {
  keep = `
    class Box { p: Point }
    fn keep(m: int, n: int, a: Box, b: Box) {
      var p: Point
      p = a.p
      m = p.x
      p = b.p
      @kept = p
      return
    }
    `

  boxes = "c = new Box; p = new Point; c.p = p; d = new Box; p = new Point; d.p = p"
  optimized = escape.optimize(module_with("var c: Box, d: Box; {boxes}; keep(m, n, c, d)", keep))
  expect optimized.allocations.map(made => made.storage.name) == ["frame", "frame", "frame", "heap"]
  steps = optimized.route(optimized.allocations[3])
  expect steps.map(step => "{step.event.name} {step.place.position}")
    == ["made 4", "stored 5", "passed 6", "loaded 2", "stored_in_global 3"]
}

test "whichever argument has its field let out, no other argument does" {
  count = 12
  chosen = each(0..count)
  names = List.filled_by(count, index => "r{index}")
  typed = names.map(name => "{name}: Rect").join(", ")
  reads = names.map(name => "p = {name}.size").join("; ")
  keep = "fn keep({typed}) \{; var p: Point; {reads}; p = r{chosen}.size; show(p); return; }"
  made = names.map(name => "{name} = new Rect; p = new Point; {name}.size = p").join("; ")
  optimized = escape.optimize(module_with("var {typed}; {made}; keep({names.join(", ")})", keep))
  kept = optimized.allocations.filter(allocation => allocation.storage == :heap)
  expect kept.map(allocation => Int(allocation.place.position)) == [3 * chosen + 1]
}
