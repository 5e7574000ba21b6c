// Which frame `new`s are marked as uncleared.

import random
import ../assembly
import ../bytecode { Function, Module }
import ../escape { Optimized }
import ../helpers { Run, drawing_with, on_axis, run_main, wide_class }
import ../machine { Machine }
import ./generator { Calls, filling_module, random_module }

const others = `
  class Tag { }
  fn width(r: Rect) -> int {; var p: Point, x: int; p = r.size; x = p.x; return x; }
  fn touch(t: Tag) {; return; }
  `

fn optimize(body: Str) -> Optimized { escape.optimize(drawing_with(body, others)) }

// The offsets of the frame `new`s, each with a star if it's marked. The report has to agree.
fn marks_in(optimized: Optimized) -> Text {
  in_code = optimized.module.functions
    .flat_map(function => function.code)
    .filter_map(instruction => {
      if instruction is :new_in_frame(_, offset, is_marked) { (offset, is_marked) } else { none }
    })

  expect in_code == optimized.allocations.filter_map(allocation => {
    if allocation.storage is :frame(offset) { (offset, allocation.is_uncleared) } else { none }
  })

  in_code.map(((offset, is_marked)) => "{offset}{if is_marked { "*" } else { "" }}").join(" ")
}

fn marks(body: Str) -> Text {
  optimized = optimize(body)
  (before, after) = (run_main(optimized.original, 7), run_main(optimized.module, 7))
  expect after.value == before.value and after.plotted == before.plotted
  marks_in(optimized)
}

test marks {
  "p = new Point; p.x = n; p.y = n; r = new Rect; r.origin = p; r.size = p; x = width(r)" => "0* 2*"
  "p = new Point; p.x = n; x = read(p); p = new Point; p.y = n; p.x = n; x = read(p)" => "0 0*"
  "p = new Point; p.x = n; p.x = n; p.y = n; p.y = n; x = read(p)"        => "0*"
  "p = new Point; p.x = n; p.x = n; x = read(p)"                          => "0"
  "var t: Tag; t = new Tag; touch(t)"                                     => "0"

  // The stores come before the next jump, branch or return. A label is none of those.
  "p = new Point; p.x = n; if n goto on; plot(n, n); on:; p.y = n; x = read(p)" => "0"
  "p = new Point; p.x = n; goto on; on:; p.y = n; x = read(p)"            => "0"
  "p = new Point; p.x = n; x = read(p); return x; p.y = n"                => "0"
  "p = new Point; p.x = n; top:; p.y = n; x = read(p); if y goto top"     => "0*"

  // They go through the `new`'s register, before it's written again.
  "p = new Point; q = p; p.x = n; q.y = n; x = read(p)"                   => "0"
  "p = new Point; q = p; p.x = n; p.y = n; x = read(q)"                   => "0*"
  "p = new Point; p.x = n; p = p; p.y = n; x = read(p)"                   => "0"
  "p = new Point; p.x = n; q = p; p = new Point; p.y = n; read(q); x = read(p)" => "0 2"

  // It's the optimized code that counts, where a split object has no `new` and a copy no call.
  "r = new Rect; p = point(n, n); r.origin = p; r.size = p; x = width(r)" => "0* 2*"
  "p = point(n, n); r = new Rect; r.origin = p; q = new Point; r.size = p; x = width(r)" => "0* 2*"
}

test "an object with a reference field is filled before a collector may run" {
  start = "p = new Point; p.x = n; p.y = n; r = new Rect; r.origin = p"
  pause = each("plot(n, n)", "x = read(p)", "q = new Point; @kept = q")
  expect marks("{start}; {pause}; r.size = p; x = width(r)") == "0* 2"
  expect marks("{start}; r.size = p; {pause}; x = width(r)") == "0* 2*"
}

test "so are its integer fields" {
  expect marks("var a: Node; a = new Node; a.next = a; plot(n, n); a.value = n") == "0"
  expect marks("var a: Node; a = new Node; a.next = a; a.value = n; plot(n, n)") == "0*"
}

test "an object with only integers may be filled across a call or a heap `new`" {
  pause = each("plot(n, n)", "x = read(p)", "q = new Point; @kept = q")
  expect marks("p = new Point; p.x = n; {pause}; p.y = n; x = read(p)") == "0*"
}

test "an object isn't marked if a field may be read before it's stored" {
  reading = each("x = p.x", "q = p; x = q.x", "x = read(p)", "r = rect(p, p); x = width(r)")
  optimized = optimize("p = new Point; {reading}; p.x = n; p.y = n; read(p)")
  expect marks_in(optimized).cut(' ').0 == "0"
  expect run_main(optimized.module, 7) == Run { value: 0 }
}

test "a call's read is seen however many fields the class has" {
  field = each(0, 63, 64, 69)
  wide = wide_class("Wide", 70)
  peek = "fn peek(w: Wide) -> int \{; var x: int; x = w.f{field}; return x; }"
  stores = List.filled_by(70, i => "w.f{i} = n").join("; ")
  early = drawing_with("var w: Wide; w = new Wide; x = peek(w); {stores}", "{wide}; {peek}")
  late = drawing_with("var w: Wide; w = new Wide; {stores}; x = peek(w)", "{wide}; {peek}")
  expect marks_in(escape.optimize(early)) == "0" and marks_in(escape.optimize(late)) == "0*"
}

test "a constructor's copy is marked" {
  optimized =
    optimize("y = 1; top:; p = point(n, n); x = read(p); plot(x, x); n = n - y; if n goto top")
  plotted = List.filled_by(1000, i => (1000 - i, 1000 - i))
  expect run_main(optimized.module, 1000) == Run { value: 1, plotted }
  expect marks_in(optimized) == "0*"
  expect optimized.explain(optimized.allocations[2])
    == "point+0 `p = new Point`, copied at main+1: in the frame, at word 0, uncleared"
}

test "the report has each mark on the right entry, among copies and other storage" {
  body = `
    q = new Point; q.x = n; p = on_axis(n); read(p); r = new Rect
    p = new Point; p.x = n; p.y = n; read(p); p = new Point; @kept = p
    p = on_axis(n); p.y = n; x = read(p)
    `

  // The last Point's y is stored through another register than the one that its `new` wrote.
  optimized = escape.optimize(drawing_with(body, on_axis))
  expect optimized.allocations[3..].map(allocation => optimized.explain(allocation)) == [
    "main+0 `q = new Point`: in registers",
    "on_axis+0 `p = new Point`, copied at main+2: in the frame, at word 0",
    "main+4 `r = new Rect`: in registers",
    "main+5 `p = new Point`: in the frame, at word 0, uncleared",
    "main+9 `p = new Point`: stays on the heap\n    main+10 `@kept = p`: it's stored in a global",
    "on_axis+0 `p = new Point`, copied at main+11: in the frame, at word 0",
  ]
}

const interleaved = "q = new Point; q.y = n; q.x = n; x = read(q); p = new Point; x = q.y; p.y = x; plot(x, x); x = q.x; p.x = x; x = read(p)"

test "the stores may come in any order, with other instructions between them" {
  expect marks(interleaved) == "0* 2*"
  expect run_main(optimize(interleaved).module, 7) == Run { value: 7, plotted: [(7, 7)] }
}

test "marks are printed and read back, and are made again" {
  module = optimize(interleaved).module
  expect assembly.parse(assembly.print(module)) == module
  expect escape.optimize(assembly.parse(assembly.print(module))).module == module
}

// A slow model of README.md's rule for when the stores have to come, for the frame `new` at that
// position. It shares no code with the optimizer, or with its claims.
fn is_filled(module: Module, function: Function, position: Int) -> Bool {
  :new_in_frame(register, _, _) = function.code[position] else return false
  fields = module.classes[function.class_of(register)].fields
  has_reference = fields.any(field => field.holds != :int)
  var is_stored = List.filled(fields.size, false)
  for instruction in function.code[position + 1..] {
    if instruction is :jump(_) | :branch(_, _) | :leave(_) { break }
    if instruction.target() == register { break }
    if has_reference and instruction is :call(_, _, _) | :new(_) { break }
    if instruction is :store(base, field, _) and base == register { is_stored[field] = true }
  }

  not fields.is_empty() and not is_stored.has(false)
}

test "only objects that are filled are marked, whatever the settings" (
  seed: u32,
  calls: Calls,
  is_splitting: Bool,
  work_limit: u8?,
) {
  module = each(filling_module(seed, false), random_module(seed, calls, :trees))
  steps = work_limit.map(limit => u32(limit))
  for frame_limit in [u32(5), 1024] {
    optimized = escape.optimize(
      module,
      split_depth: if is_splitting { 8 } else { 0 },
      work_limit: steps,
      frame_limit: frame_limit,
      copy_limit: each(generator.copy_limits),
    )
    _ = marks_in(optimized)
    for function in optimized.module.functions {
      for position, instruction in function.code {
        if instruction is :new_in_frame(_, _, true) {
          expect is_filled(optimized.module, function, position)
        }
      }
    }
  }
}

fn fault_in(module: Module) -> machine.Fault? {
  var running = Machine(module), rng = random.new(1)
  _ = running.call(u32(module.functions.size - 1), [1], 100, (_, _, _) => rng.below(2)) catch e {
    return e
  }

  none
}

// What became of the objects that are filled. One needs its zeros if a run with it marked stops.
data Tally { marked: Int = 0, need_zeros: Int = 0, missed: Int = 0 }

fn Tally.add(edit self, module: Module) {
  if fault_in(module) is not none { return }
  id = module.functions.size - 1
  for position, instruction in module.functions[id].code {
    :new_in_frame(target, offset, is_marked) = instruction else continue
    if not is_filled(module, module.functions[id], position) { continue }
    var forced = copy module
    forced.functions[id].code[position] = :new_in_frame(target, offset, true)
    if is_marked {
      @marked += 1
    } else if fault_in(forced) == :uncleared_field {
      @need_zeros += 1
    } else {
      @missed += 1
    }
  }
}

test "in straight code, a filled object only goes unmarked if a run needs its zeros" (seed: u32) {
  var tally = Tally {}
  tally.add(escape.optimize(filling_module(seed, true), split_depth: each(0, 8)).module)
  expect tally.missed == 0
}

test "with calls and jumps, few others do" {
  var tally = Tally {}
  for seed in 0..2000 {
    tally.add(escape.optimize(filling_module(seed, false), split_depth: 0).module)
  }

  expect tally.need_zeros > 100 and tally.marked > 1000 and tally.missed < tally.marked / 100
}
