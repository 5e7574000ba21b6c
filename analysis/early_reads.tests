import ../assembly
import ./confinement

const declarations = `
  class Point { x: int, y: int }
  class Rect { origin: Point, size: Point }
  class Box { rect: Rect }
  global kept: Point
  extern fetch() -> Point
  fn read(p: Point) -> int {; var x: int; x = p.x; return x; }
  fn relay(p: Point) {; read(p); return; }
  fn ping(p: Point, n: int) {; pong(p, n); return; }
  fn pong(p: Point, n: int) {; if n goto end; ping(p, n); n = p.y; end:; return; }
  fn width(r: Rect) -> int {; var p: Point, x: int; p = r.size; x = p.x; return x; }
  fn same(p: Point) -> Point {; return p; }
  fn put(r: Rect, p: Point) {; r.size = p; return; }
  fn main(n: int, old: Point, given: Rect) {; frame 9; var p: Point, q: Point, r: Rect, s: Rect, b: Box
  `

// Whether p is found, if this code comes between its `new` and the stores into its fields.
fn is_read(between: Str, before: Str = "") -> Bool {
  body = "{before}; p = new Point at 0; {between}; p.x = n; p.y = n; return; }"
  module = assembly.parse("{declarations}; {body}".replace(";", "\n"))
  main = module.functions[module.functions.size - 1]
  found = find(module, main, Survey(module, module.functions, confinement.start(module).1))
  found.any(position => main.code[position] is :new_in_frame(_, 0, _))
}

test is_read {
  "n = p.x"                                     => true
  "p.x = n; n = p.x"                            => false
  "p.x = n; n = p.y"                            => true
  "n = old.x; q = @kept; n = q.x; q = fetch(); n = q.x; n = p == q" => false

  // Through another register.
  "q = p; n = q.y"                              => true
  "q = p; q = old; n = q.y"                     => false
  "q = p; q.x = n; n = p.x"                     => false
  "q = p; here:; n = q.y"                       => true

  // Through a holder.
  "r = new Rect at 2; r.size = p; q = r.size; n = q.x" => true
  "r = new Rect at 2; r.size = p; q = r.size; q.x = n; n = q.x" => false
  "r = new Rect at 2; r.size = p; r.origin = old; q = r.origin; n = q.x" => false
  "r = new Rect at 2; r.size = p; r.size = old; q = r.size; n = q.x" => false
  "r = new Rect at 2; r.size = p; q = given.size; n = q.x" => false
  "r = new Rect at 2; b = new Box at 4; b.rect = r; r.size = p; s = b.rect; q = s.size; n = q.x" => true

  // In a call.
  "read(p)"                                     => true
  "relay(p)"                                    => true
  "ping(p, n)"                                  => true
  "p.x = n; relay(p)"                           => false
  "read(old); width(given)"                     => false
  "same(p); q = given.size; n = q.x"            => false
  "q = same(p); n = q.x"                        => true
  "q = same(p); read(q)"                        => true
  "q = same(p); read(old); n = old.x"           => false
  "q = same(p); p.x = n; n = q.x; read(q)"      => false
  "r = new Rect at 2; r.size = p; width(r)"     => true
  "r = new Rect at 2; r.size = p; p.x = n; width(r)" => false
  "r = new Rect at 2; r.size = p; width(given)" => false
  "r = new Rect at 2; put(r, p); q = r.size; n = q.y" => true
  "r = new Rect at 2; put(r, old); q = r.size; r.size = p; n = q.y" => false
  "r = new Rect at 2; b = new Box at 4; b.rect = r; put(r, p); s = b.rect; width(s)" => true
}

test "a holder from before a label may be in any register" {
  between = "r.size = p; q = s.size; n = q.x"
  expect not is_read(between, before: "r = new Rect at 2; s = given")
  expect is_read(between, before: "r = new Rect at 2; s = r; if n goto on; s = given; on:")
}

test "what a holder had before a label can still be read after it" {
  expect is_read("r.size = p; on:; q = r.size; n = q.x", before: "if n goto on; r = new Rect at 2")
}
