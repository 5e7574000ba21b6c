// Runs random modules before and after they're optimized. The machine stops at any use of storage
// that another object has taken, at any read of an uncleared field, and at any frame object that
// gets out, so those show up here too.

import random { Rng }
import ../assembly
import ../bytecode { Module }
import ../escape
import ../machine { Machine, Memory }
import ../verifier
import ./generator { Calls, Classes, damaged_module, filling_module, looping_module, random_module }

// The worst unknown code: it keeps every object that it can reach, looks at them all on each call,
// rewires them, and hands them back. It numbers objects as it finds them, so that runs compare.
type Snoop { rng: Rng = random.new(1), known: List<Int> = [], seen: List<Int> = [] }

fn Snoop.see(edit self, holds: bytecode.Type, value: Int) {
  if holds == :int or value == 0 {
    @seen.push(value)
    return
  }

  @known.push_unique(value)
  @seen.push(1 + (@known.find(value) else panic("it was just added")))
}

fn Snoop.look_around(edit self, module: Module, memory: Memory) {
  for index, global in module.globals { @see(global.holds, memory.globals[index]) }
  var next = 0
  while @known.get(next) is some(object) {
    for index, field in module.classes[memory.class_of(object)].fields {
      @see(field.holds, memory.get(object, u32(index)))
    }

    next += 1
  }
}

fn Snoop.invent(edit self, holds: bytecode.Type, edit memory: Memory) -> Int {
  :object(class) = holds else return @rng.below(2)
  kept = @rng.choice(@known.filter(object => memory.class_of(object) == class))
  if kept is some(object) and @rng.chance(0.7) { object } else { memory.allocate(class) }
}

fn Snoop.rewire(edit self, module: Module, object: Int, chance: F64, edit memory: Memory) {
  fields = module.classes[memory.class_of(object)].fields.map(field => field.holds)
  for index, holds in fields {
    if @rng.chance(chance) { memory.set(object, u32(index), @invent(holds, edit memory)) }
  }
}

fn Snoop.answer(edit self, module: Module, id: u32, arguments: [Int], edit memory: Memory) -> Int {
  signature = module.externs[id].signature
  @seen.push(id)
  for index, holds in signature.parameters { @see(holds, arguments[index]) }
  @look_around(module, memory)
  if @rng.choice(@known) is some(object) { @rewire(module, object, 0.3, edit memory) }
  @invent(signature.returns else panic("each has a result"), edit memory)
}

// It keeps what it passes, so two arguments may be the same object, or one may hold the other.
fn Snoop.invent_argument(
  edit self,
  module: Module,
  holds: bytecode.Type,
  edit memory: Memory,
) -> Int {
  value = if @rng.chance(0.1) { 0 } else { @invent(holds, edit memory) }
  @see(holds, value)
  if holds != :int and value != 0 { @rewire(module, value, 0.7, edit memory) }
  value
}

fn Snoop.enter(edit self, module: Module, id: u32, edit running: Machine) -> machine.Fault? {
  signature = module.functions[id].signature
  passed = signature.parameters.map(holds => @invent_argument(module, holds, edit running.memory))
  var fault: machine.Fault? = none
  _ = {
    value = running.call(id, passed, 40, (extern, arguments, edit memory) => {
      @answer(module, extern, arguments, edit memory)
    })

    @see(signature.returns else panic("each has a result"), value)
  } catch e {
    fault = e
  }

  @look_around(module, running.memory)
  fault
}

// `faults` has how each call from outside ended.
data Run { seen: List<Int>, faults: List<machine.Fault?>, heap_allocations: Int }

// Enters at every function in turn, twice over, with the heap as the earlier calls left it.
fn run(module: Module) -> Run {
  var running = Machine(module, :recursive_calls), snoop = Snoop {}
  count = module.functions.size
  faults = List.filled_by(2 * count, turn => snoop.enter(module, u32(turn % count), edit running))
  Run { seen: snoop.seen, faults, heap_allocations: running.heap_allocations }
}

// Returns the runs before and after.
fn compare(module: Module, split_depth: Size = 8, split_width: Size = 64) -> (Run, Run) {
  compare_runs(escape.optimize(module, split_depth, split_width))
}

fn compare_runs(optimized: escape.Optimized) -> (Run, Run) {
  (before, after) = (run(optimized.original), run(optimized.module))
  expect after.faults == before.faults
  expect after.seen == before.seen
  expect after.heap_allocations <= before.heap_allocations
  expect not after.faults.any(
    fault => fault is some(:stale_reference | :uncleared_field | :frame_object_escaped | :bad_value)
  )

  left = optimized.module.functions.sum(function => function.code.count(each => each is :new(_)))
  expect left == optimized.allocations.count(allocation => allocation.storage == :heap)
  (before, after)
}

test "an optimized module does what the original did" (seed: u32, calls: Calls) {
  set_time_limit(120s)
  for offset in 0..10 { _ = compare(random_module(Int(seed) * 10 + offset, calls)) }
}

test "so does one that only uses frames" (seed: u32, calls: Calls) {
  set_time_limit(120s)
  for offset in 0..10 {
    _ = compare(random_module(Int(seed) * 10 + offset, calls), split_depth: 0)
  }
}

test "so does one that only splits the narrower objects" (seed: u32, calls: Calls) {
  _ = compare(random_module(seed, calls), split_width: each(0, 2))
}

test "so does one whose functions pass trees of objects" (seed: u32, calls: Calls) {
  _ = compare(random_module(seed, calls, :trees), split_depth: each(0, 8))
}

test "so does one that's optimized twice" (seed: u32, calls: Calls) {
  _ = compare(escape.optimize(random_module(seed, calls)).module)
}

test "so does one that has functions given up" (seed: u32, calls: Calls, classes: Classes) {
  module = random_module(seed, calls, classes)
  for work_limit in generator.work_limits {
    _ = compare_runs(escape.optimize(module, work_limit: work_limit))
  }
}

test "so does one with small frames, whatever the limit on work" (
  seed: u32,
  calls: Calls,
  classes: Classes,
  work_limit: u8?,
) {
  module = random_module(seed, calls, classes)
  split_depth = each(0, 8)
  steps = work_limit.map(limit => u32(limit))
  for frame_limit in generator.frame_limits {
    optimized = escape.optimize(module, split_depth, work_limit: steps, frame_limit: frame_limit)
    expect optimized.module.functions.all(function => function.frame_words <= frame_limit)
    _ = compare_runs(optimized)
  }
}

test "so does one with any limit on copies, and no run has more heap objects for them" (
  seed: u32,
  calls: Calls,
  classes: Classes,
  work_limit: u8?,
) {
  module = random_module(seed, calls, classes)
  steps = work_limit.map(limit => u32(limit))
  for frame_limit in [u32(2), 1024] {
    uncopied = escape.optimize(module, work_limit: steps, frame_limit: frame_limit, copy_limit: 0)
    without = run(uncopied.module)
    for copy_limit in [u32(50), 1000] {
      optimized =
        escape.optimize(module, work_limit: steps, frame_limit: frame_limit, copy_limit: copy_limit)
      (_, after) = compare_runs(optimized)
      expect after.heap_allocations <= without.heap_allocations
    }
  }
}

test "so does one that has copies undone" (seed: u32, calls: Calls, classes: Classes) {
  _ = compare(generator.blurring_module(seed, calls, classes))
}

test "so does one that uses its objects while it fills them" (seed: u32, is_straight: Bool) {
  split_depth: Size = each(0, 8)
  for offset in 0..10 {
    _ = compare(filling_module(Int(seed) * 10 + offset, is_straight), split_depth)
  }
}

test "so does one that makes objects and their holders in short loops" (seed: u32) {
  split_depth: Size = each(0, 8)
  for offset in 0..10 {
    _ = compare(looping_module(Int(seed) * 10 + offset), split_depth)
  }
}

fn is_accepted(module: Module) -> Bool {
  verifier.verify(module) catch _ { return false }
  true
}

test "a damaged module is either refused, or optimized like any other" (seed: u32, calls: Calls) {
  module = damaged_module(seed, calls)
  if is_accepted(module) {
    _ = compare(module, split_depth: each(0, 1, 8))
  } else {
    expect escape.optimize(module) fails verifier.Invalid { .. }
    expect assembly.print(module) fails verifier.Invalid { .. }
  }
}

test "many damaged modules are accepted, and many aren't" {
  accepted = List.filled_by(300, seed => is_accepted(damaged_module(seed, :recursive)))
  expect 75 < accepted.count(it_is => it_is) < 225
}

test "an optimized module can be printed and read back" (seed: u32, calls: Calls) {
  module = escape.optimize(random_module(seed, calls)).module
  text = assembly.print(module)
  expect assembly.print(assembly.parse(text)) == text
  expect run(assembly.parse(text)) == run(module)
}

test "a field that one turn of a loop wrote is zero again in the next turn's object" {
  source = `
    class Point { x: int, y: int }
    fn main(turns: int) -> int {
      var p: Point, one: int, x: int, total: int
      one = 1
    top:
      p = new Point
      if one goto use
      return one
    use:
      x = p.x
      total = total + x
      p.x = turns
      turns = turns - one
      if turns goto top
      return total
    }
    `

  var running = Machine(escape.optimize(assembly.parse(source), split_depth: each(0, 1)).module)
  expect running.call(0, [3], 10, (_, _, _) => 0) == 0 and running.heap_allocations == 0
}

test "the random modules mostly run to their end, and much of what they allocate is saved" {
  runs = List.filled_by(500, seed => compare(random_module(seed, :forward)))
  expect runs.count(((before, _)) => before.faults[0] is none) > 250
  endings = runs.flat_map(((before, _)) => before.faults)
  expect endings.count(fault => fault is none) > endings.size / 2
  allocated = runs.sum(((before, _)) => before.heap_allocations)
  expect runs.sum(((_, after)) => after.heap_allocations) < allocated / 2
}
