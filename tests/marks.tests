// Which frame `new`s are marked as uncleared.

import ../assembly
import ../escape { Optimized }
import ./copying { Run, main_with, run_main }

const others = `
  class Tag { }
  class Node { value: int, next: Node }
  fn width(r: Rect) -> int {; var p: Point, x: int; p = r.size; x = p.x; return x; }
  fn touch(t: Tag) {; return; }
  `

fn optimize(body: Str) -> Optimized { escape.optimize(main_with(body, others)) }

// The offsets of main's frame `new`s, each with a star if it's marked. The report has to agree.
fn marks_in(optimized: Optimized) -> Text {
  main = optimized.module.functions.last() else panic("main comes last")
  in_code = main.code.filter_map(instruction => {
    if instruction is :new_in_frame(_, offset, is_marked) { (offset, is_marked) } else { none }
  })

  expect in_code == optimized.allocations.filter_map(allocation => {
    if allocation.storage is :frame(offset) { (offset, allocation.is_uncleared) } else { none }
  })

  in_code.map(((offset, is_marked)) => "{offset}{if is_marked { "*" } else { "" }}").join(" ")
}

fn marks(body: Str) -> Text {
  optimized = optimize(body)
  (before, after) = (run_main(optimized.original, 7), run_main(optimized.module, 7))
  expect after.value == before.value and after.plotted == before.plotted
  marks_in(optimized)
}

test marks {
  "p = new Point; p.x = n; p.y = n; r = new Rect; r.origin = p; r.size = p; x = width(r)" => "0* 2*"
  "p = new Point; p.x = n; x = read(p); p = new Point; p.y = n; p.x = n; x = read(p)" => "0 0*"
  "p = new Point; p.x = n; p.x = n; p.y = n; p.y = n; x = read(p)"        => "0*"
  "p = new Point; p.x = n; p.x = n; x = read(p)"                          => "0"
  "var t: Tag; t = new Tag; touch(t)"                                     => "0"

  // The stores come before the next jump, branch or return. A label is none of those.
  "p = new Point; p.x = n; if n goto on; plot(n, n); on:; p.y = n; x = read(p)" => "0"
  "p = new Point; p.x = n; goto on; on:; p.y = n; x = read(p)"            => "0"
  "p = new Point; p.x = n; x = read(p); return x; p.y = n"                => "0"
  "p = new Point; p.x = n; top:; p.y = n; x = read(p); if y goto top"     => "0*"

  // They go through the `new`'s register, before it's written again.
  "p = new Point; q = p; p.x = n; q.y = n; x = read(p)"                   => "0"
  "p = new Point; q = p; p.x = n; p.y = n; x = read(q)"                   => "0*"
  "p = new Point; p.x = n; p = p; p.y = n; x = read(p)"                   => "0"
  "p = new Point; p.x = n; q = p; p = new Point; p.y = n; read(q); x = read(p)" => "0 2"

  // It's the optimized code that counts, where a split object has no `new` and a copy no call.
  "r = new Rect; p = point(n, n); r.origin = p; r.size = p; x = width(r)" => "0* 2*"
  "p = point(n, n); r = new Rect; r.origin = p; q = new Point; r.size = p; x = width(r)" => "0* 2*"
}

test "an object with a reference field is filled before a collector may run" {
  start = "p = new Point; p.x = n; p.y = n; r = new Rect; r.origin = p"
  pause = each("plot(n, n)", "x = read(p)", "q = new Point; @kept = q")
  expect marks("{start}; {pause}; r.size = p; x = width(r)") == "0* 2"
  expect marks("{start}; r.size = p; {pause}; x = width(r)") == "0* 2*"
}

test "so are its integer fields" {
  expect marks("var a: Node; a = new Node; a.next = a; plot(n, n); a.value = n") == "0"
  expect marks("var a: Node; a = new Node; a.next = a; a.value = n; plot(n, n)") == "0*"
}

test "an object with only integers may be filled across a call or a heap `new`" {
  pause = each("plot(n, n)", "x = read(p)", "q = new Point; @kept = q")
  expect marks("p = new Point; p.x = n; {pause}; p.y = n; x = read(p)") == "0*"
}

test "an object isn't marked if a field may be read before it's stored" {
  reading = each("x = p.x", "q = p; x = q.x", "x = read(p)", "r = rect(p, p); x = width(r)")
  optimized = optimize("p = new Point; {reading}; p.x = n; p.y = n; read(p)")
  expect marks_in(optimized).cut(' ').0 == "0"
  expect run_main(optimized.module, 7) == Run { value: 0 }
}

test "a constructor's copy is marked" {
  optimized =
    optimize("y = 1; top:; p = point(n, n); x = read(p); plot(x, x); n = n - y; if n goto top")
  plotted = List.filled_by(1000, i => (1000 - i, 1000 - i))
  expect run_main(optimized.module, 1000) == Run { value: 1, plotted }
  expect marks_in(optimized) == "0*"
  expect optimized.explain(optimized.allocations[2])
    == "point+0 `p = new Point`, copied at main+1: in the frame, at word 0, uncleared"
}

const interleaved = "q = new Point; q.y = n; q.x = n; x = read(q); p = new Point; x = q.y; p.y = x; plot(x, x); x = q.x; p.x = x; x = read(p)"

test "the stores may come in any order, with other instructions between them" {
  expect marks(interleaved) == "0* 2*"
  expect run_main(optimize(interleaved).module, 7) == Run { value: 7, plotted: [(7, 7)] }
}

test "marks are printed and read back, and are made again" {
  module = optimize(interleaved).module
  expect assembly.parse(assembly.print(module)) == module
  expect escape.optimize(assembly.parse(assembly.print(module))).module == module
}
