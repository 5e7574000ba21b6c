// What happens to copies that don't fit in the frame or in the work.

import ../bytecode { Place }
import ../escape
import ../helpers { copies, drawing_with, given_up, outcomes, run_main, wide_class }
import ./blurring { blurs, lending_to, link_function, links, middle, peek }
import ./copying { calls_in, init, library }
import ./generator { Calls, Classes, blurring_module, random_module }

test "a function's own objects get their room before its copies' do" {
  module = drawing_with("p = point(n, n); q = new Point; x = read(q); x = read(p)")
  expect outcomes(escape.optimize(module, frame_limit: 4))[2..] == ["frame 0", "frame 2"]
  optimized = escape.optimize(module, frame_limit: 2)
  expect outcomes(optimized)[2..] == ["frame 0"] and calls_in(optimized) == "point read read"
}

fn copied_calls(optimized: escape.Optimized) -> List<u32> {
  optimized.allocations.filter_map(each => optimized.copied_at(each).first()?.position)
}

// The positions of the calls that are copied, with room for two Points.
fn copied_in_4_words(body: Str) -> List<u32> {
  copied_calls(escape.optimize(drawing_with("var t: Point; {body}"), frame_limit: 4))
}

test copied_in_4_words {
  "p = point(n, n); q = point(n, n); t = add(p, q); read(p); read(q); read(t)"              => [0, 1]
  "p = point(n, n); q = point(n, n); t = new Point; read(p); read(q); read(t); point(n, n)" => [0, 6]
  "p = point(n, n); read(p); q = new Point; t = new Point; read(q); read(t)"                => [0]
}

test "a copy that doesn't fit leaves the earlier ones that do" {
  count = each(1, 1000)
  crowd = "var t: Point; p = point(n, n); q = new Point; t = new Point; read(p); read(q); read(t)"
  module = drawing_with("p = point(n, n); read(p);".repeat(count) + crowd)
  optimized = escape.optimize(module, frame_limit: 4)
  expect copies(optimized) == List.filled_by(count, i => "main+{2 * i} frame")
  expect outcomes(optimized).last_items(2) == ["frame 0", "frame 2"]
  expect optimized.module.functions.last()?.frame_words == 4
  expect run_main(optimized.module).heap_objects == 1
}

test "a call stays a call if its helper's own frame objects would have no room" {
  measured =
    "fn measured() -> Point \{; var p: Point; p = new Point; read(p); p = new Point; return p; }"
  module = drawing_with("q = new Point; p = measured(); read(q); point(n, n)", measured)
  expect calls_in(escape.optimize(module, frame_limit: 2)) == "measured read"
}

test "a copy can save an object from needing room at all" {
  module = drawing_with("r = new Rect; init(r)", init)
  expect outcomes(escape.optimize(module, frame_limit: 0)).last_items(3)
    == ["registers", "registers", "registers"]
}

test "a copy isn't kept if it would put an object of the caller's caller on the heap" {
  body = "{lending_to("peek")}; point(n, n)"
  optimized = escape.optimize(drawing_with(body, "{library}; {links}; {peek}"))
  expect outcomes(optimized).last_items(3) == ["frame 0", "frame 2", "registers"]
  expect calls_in(optimized, "peek") == "boxed" and calls_in(optimized, "width") == ""
}

test "nor is one that's only made once that one has gone" {
  body = "{lending_to("middle")}; point(n, n)"
  optimized = escape.optimize(drawing_with(body, "{links}; {peek}; {middle}"))
  expect outcomes(optimized).last_items(5)
    == ["frame 0", "frame 2", "frame 0", "frame 2", "registers"]
}

const harmless = "p = point(n, n); n = p.x"
const keep = "fn keep(q: Point, n: int) -> int \{; var p: Point; {harmless}; @kept = q; return n; }"

test "a copy that has to go doesn't take another callee's harmless one with it" {
  module = drawing_with("{lending_to("peek")}; n = keep(q, n)", "{links}; {peek}; {keep}")
  optimized = escape.optimize(module)
  expect copies(optimized) == ["keep+0 registers"]
  expect outcomes(optimized).last_items(2) == ["frame 0", "frame 2"]
}

fn copies_in_peek(body: Str) -> List<Text> {
  empty = "fn empty() -> Box \{; var b: Box; b = new Box; return b; }"
  others = "{links}; {empty}; {link_function("peek", body)}"
  optimized = escape.optimize(drawing_with(lending_to("peek"), others))
  expect outcomes(optimized).last_items(2) == ["frame 0", "frame 2"]
  copies(optimized)
}

test "nor those in its own function" {
  expect copies_in_peek("{harmless}; {blurs}") == ["peek+0 registers"]
  expect copies_in_peek("{harmless}; {blurs}; {harmless}")
    == ["peek+0 registers", "peek+8 registers"]
}

test "a call that's given no object is still tied by what's later stored in its result" {
  filled_later = blurs.replace("boxed(a)", "empty(); b.link = a")
  expect copies_in_peek("{harmless}; {filled_later}; b = empty()")
    == ["peek+0 registers", "peek+9 registers"]
}

test "a call that never returns counts as tied, since its copy cuts off the code after it" {
  relay = "fn relay() -> Point \{; var p: Point, r: Rect; r = new Rect; fill(r); p = new Point; return p; }"
  fill = "fn fill(r: Rect) \{; var p: Point; p = new Point; r.size = p; top:; goto top; }"
  call = each("var r: Rect; r = new Rect; fill(r)", "relay()")
  caller = link_function("peek", "{harmless}; var c: Link; c = a; {blurs}; {call}; c.p = p")
  module = drawing_with(lending_to("peek"), "{links}; {fill}; {relay}; {caller}")
  copied = copies(escape.optimize(module))
  expect copied.filter(each => each.starts_with("peek")) == ["peek+0 registers"]
}

test "a copy that only reads further into an argument changes nothing for the caller" {
  second =
    "fn second(a: Link) -> Point \{; var p: Point; a = a.next; p = a.p; p = new Point; return p; }"
  caller = link_function("peek", "{harmless}; second(a); p = a.p; @kept = p")
  body =
    "var a: Link, c: Link; a = new Link; c = new Link; p = new Point; a.next = c; c.p = p; peek(a)"
  optimized = escape.optimize(drawing_with(body, "{links}; {second}; {caller}"))
  expect copies(optimized) == ["peek+0 registers", "peek+2 registers"]
  expect outcomes(optimized).last() == "frame 4"
}

test "harmless copies stay in any function, even if the pass starts again twice" (
  seed: u32,
  calls: Calls,
  classes: Classes,
) {
  module = blurring_module(seed, calls, classes)
  copied = copies(escape.optimize(module, copy_limit: 300))
  expect not copied.any(each => each.starts_with("peek") or each.starts_with("middle"))
  for function in module.functions.filter(each => each.name.starts_with("f")) {
    expect copied.has("{function.name}+0 registers") and copied.has("{function.name}+1 registers")
  }
}

test "a copy doesn't get the caller's caller given up" {
  // Once these Points are confined, finding their lifetimes takes quadratic work.
  stores = "r = new Rect;" + "p = new Point; r.size = p;".repeat(2000)
  uses = List.filled_by(2000, i => "if n goto on{i}; q = r.origin; on{i}:").join("; ")
  body = "{stores} {uses}; p = r.size; width(p, p); p = new Point; point(n, n)"
  optimized = escape.optimize(drawing_with(body, library))
  last = outcomes(optimized).last_items(3)
  expect last[0].ends_with("returned rect+3") and last[1..] == ["registers", "registers"]
  expect calls_in(optimized, "width") == "rect"
}

test "the first calls that the work allows are copied" {
  // Main has size 59, and each call needs 7 * 12 steps set aside.
  module = drawing_with("p = point(n, n); x = p.x;".repeat(13))
  expect copied_calls(escape.optimize(module, work_limit: 7)) == [0, 2, 4, 6]
  expect copied_calls(escape.optimize(module, work_limit: 19)).size == 13
}

// How many calls are copied, in a function that has nothing but that many.
fn bare_calls_copied(count: Size) -> Int {
  made = `
    fn made() -> Rect {; var n: int, r: Rect, p: Point, q: Point
      p = point(n, n); q = point(n, n); r = rect(p, q); return r; }
    `

  module = drawing_with("", "{made}; fn f() \{; {"made();".repeat(count)} return; }")
  Set.of(copied_calls(escape.optimize(module))).size
}

// README.md gives these figures.
test bare_calls_copied {
  100  => 87
  4000 => 3306
}

test "copies that run out of work leave the function as it was" {
  many = "fn many() -> Wide \{; var w: Wide; {"w = new Wide;".repeat(20)} return w; }"
  module =
    drawing_with("p = new Point; {"many();".repeat(100)}", "{wide_class("Wide", 64)}; {many}")
  expect escape.optimize(module) == escape.optimize(module, copy_limit: 0)
  expect calls_in(escape.optimize(module, work_limit: 8000)) == ""
}

fn places_on_heap(optimized: escape.Optimized) -> Set<Place> {
  Set.of(optimized.allocations.filter(each => each.storage == :heap).map(each => each.place))
}

test "copying puts no object back on the heap, and gets no function given up" (
  seed: u32,
  calls: Calls,
  classes: Classes,
  is_split: Bool,
) {
  module = random_module(seed, calls, classes)
  split_depth: Size = if is_split { 8 } else { 0 }
  for work_limit in [u32(6), 11, 25, 2000] {
    for frame_limit in [u32(0), 3, 8, 1024] {
      off = escape.optimize(
        module,
        split_depth,
        work_limit: work_limit,
        frame_limit: frame_limit,
        copy_limit: 0,
      )
      on = escape.optimize(
        module,
        split_depth,
        work_limit: work_limit,
        frame_limit: frame_limit,
        copy_limit: 300,
      )
      expect places_on_heap(off).has_all(places_on_heap(on))
      expect given_up(on) == given_up(off)
    }
  }
}

test "nor does it if the pass starts again" (seed: u32, calls: Calls, classes: Classes) {
  module = blurring_module(seed, calls, classes)
  for frame_limit in [u32(4), 8] {
    off = escape.optimize(module, split_depth: 0, frame_limit: frame_limit, copy_limit: 0)
    on = escape.optimize(module, split_depth: 0, frame_limit: frame_limit, copy_limit: 300)
    expect places_on_heap(off).has_all(places_on_heap(on))
  }
}

test "the random modules often have copies, nested ones, and some with objects left on the heap" {
  calls = each(Calls.forward, :small_helpers)
  var copied = 0, nested = 0, kept = 0
  for seed in 0..100 {
    optimized = escape.optimize(random_module(seed, calls), copy_limit: 1000)
    copies = optimized.allocations.filter(each => not optimized.copied_at(each).is_empty())
    copied += Int(not copies.is_empty())
    nested += Int(copies.any(each => optimized.copied_at(each).size > 1))
    kept += Int(copies.any(each => each.storage == :heap))
  }

  expect copied > 50 and nested > 10 and kept > 10
}
