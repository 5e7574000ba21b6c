// Compares the analysis with a slow, plain one that's written from the spec. That has a set of
// objects for every register at every instruction, and follows each call as if it were inlined, so
// it only follows recursion a few calls deep. It knows nothing about the turns of a loop.

import graph
import ../bytecode { Module, Place }
import ../escape
import ./generator { Calls, crowded_module, random_module }

// A random module only goes deeper by recursion.
const max_call_depth = 3

// `calls` has the positions of the calls that lead to a function.
pub type Object = unknown | made(calls: List<Int>, position: Int)

pub type Holder =
  | register(calls: List<Int>, position: Int, register: Int)  // before that instruction runs
  | result(calls: List<Int>)
  | field(Object, Int)

pub data Store { calls: List<Int>, position: Int, holder: Object, field: Int, held: Object }

// `on_heap` has the `new`s that are taken to be on the heap, whatever happens to their objects
// here.
pub type Plain {
  on_heap: Set<Place>,
  contents: Map<Holder, Set<Object>> = Map(),
  pub stores: Set<Store> = Set(),
  pub escaped: Set<Object> = Set.of([Object.unknown]),
  reached: Set<(List<Int>, Int)> = Set(),
}

fn Plain.size(self) -> Int {
  @contents.values().sum(objects => objects.size) + @escaped.size + @reached.size
}

pub fn Plain.get(self, holder: Holder) -> List<Object> { @contents.get(holder)?.keys() else [] }

// The objects, and all that they may hold, however indirectly.
pub fn Plain.reach(self, objects: [Object]) -> Set<Object> {
  graph.reachable(objects, holder => {
    if holder == :unknown { return [] }
    @stores.filter_map(store => if store.holder == holder { store.held } else { none })
  })
}

fn Plain.add(edit self, holder: Holder, objects: [Object]) {
  if not objects.is_empty() { @contents.get_or_insert(holder, Set()).extend(objects) }
}

fn Plain.walk(edit self, module: Module, id: Int, calls: List<Int>) {
  function = module.functions[id]
  @reached.add((calls, 0))
  for position, instruction in function.code {
    if not @reached.has((calls, position)) { continue }
    var registers =
      List.filled_by(function.registers.size, each => @get(:register(calls, position, each)))
    value = @evaluate(module, id, calls, position, registers)
    if instruction.target() is some(target) {
      registers[target] = if function.registers[target] == :int { [] } else { value }
    }

    var successors = List<Int>()
    if instruction.falls_through() { successors.push(position + 1) }
    if instruction.destination() is some(destination) { successors.push(destination) }
    for next in successors {
      @reached.add((calls, next))
      for register, objects in registers { @add(:register(calls, next, register), objects) }
    }
  }
}

fn Plain.evaluate(
  edit self,
  module: Module,
  id: Int,
  calls: List<Int>,
  position: Int,
  registers: [List<Object>],
) -> List<Object> {
  function = module.functions[id]
  match function.code[position] {
    :new(_) => {
      is_on_heap = @on_heap.has(Place { function: u32(id), position: u32(position) })
      if is_on_heap { @escaped.add(:made(calls, position)) }
      return [:made(calls, position)]
    }
    :move(_, source) => return registers[source]
    :load(_, base, field) => return registers[base].flat_map(holder => {
      @get(:field(holder, field)) + if @escaped.has(holder) { [Object.unknown] } else { [] }
    })
    :store(base, field, source) => for holder in registers[base] {
      for held in registers[source] { @stores.add(Store { calls, position, holder, field, held }) }
      if holder != :unknown { @add(:field(holder, field), registers[source]) }
      @escaped.extend(
        registers[source].filter(held => @escaped.has(holder) or outlives(holder, held))
      )
    }
    :load_global(_, _) => return [:unknown]
    :store_global(_, source) => @escaped.extend(registers[source])
    :call(_, :extern(callee), first) => {
      for argument in module.arguments_of(function, :extern(callee), first) {
        @escaped.extend(registers[argument])
      }

      return [:unknown]
    }
    :call(_, :function(callee), first) => {
      if calls.size == max_call_depth { return [] }
      inner = calls + [position]
      for index, argument in module.arguments_of(function, :function(callee), first) {
        @add(:register(inner, 0, index), registers[argument])
      }

      @walk(module, callee, inner)
      return @get(:result(inner))
    }
    :leave(some(source)) => {
      @add(:result(calls), registers[source])
      @escaped.extend(
        registers[source].filter(object => object is :made(maker, _) and maker == calls)
      )
    }
    else => {}
  }

  []
}

// Whether the holder was made by one of the calls that lead to the other's maker.
fn outlives(holder: Object, held: Object) -> Bool {
  holder is :made(outer, _) and held is :made(inner, _) and outer.size < inner.size
}

pub fn Plain.new(module: Module, id: Int, take on_heap: Set<Place>) -> Plain {
  var plain = Plain { on_heap }, size = 0
  for index, holds in module.functions[id].signature.parameters {
    if holds != :int { plain.add(:register([], 0, index), [:unknown]) }
  }

  while size < plain.size() {
    size = plain.size()
    plain.walk(module, id, [])
  }

  plain
}

// The positions of a function's `new`s whose objects might escape.
fn plain_escapes(module: Module, id: Int, take on_heap: Set<Place> = Set()) -> Set<Int> {
  Set.of(Plain(module, id, on_heap).escaped.keys().filter_map(object => {
    if object is :made(calls, position) and calls.is_empty() { position } else { none }
  }))
}

fn on_heap(optimized: escape.Optimized, id: Int) -> Set<Int> {
  kept = optimized.allocations.filter(each => each.place.function == id and each.storage == :heap)
  Set.of(kept.map(each => Int(each.place.position)))
}

fn keeps_any_for_a_loop(optimized: escape.Optimized) -> Bool {
  optimized.allocations.any(each => optimized.route(each).last()?.event == :outlives_turn)
}

// The `new`s that are kept for their own loops or for lack of room, and not for a holder's.
fn kept_by_choice(optimized: escape.Optimized) -> Set<Place> {
  Set.of(optimized.allocations.filter_map(each => {
    if optimized.route(each).get(1)?.event is some(:outlives_turn | :overflows_frame) {
      each.place
    } else {
      none
    }
  }))
}

fn has_loop(module: Module) -> Bool {
  module.functions.any(function => {
    for position, instruction in function.code {
      if instruction.destination() is some(destination) and destination <= position { return true }
    }

    false
  })
}

test "whatever might escape stays on the heap" (seed: u32, calls: Calls) {
  module = random_module(seed, calls)
  optimized = escape.optimize(module, copy_limit: 0)
  for id in 0..module.functions.size {
    expect on_heap(optimized, id).has_all(plain_escapes(module, id))
  }
}

test "without calls, nothing else does, unless it's for a loop" (seed: u32) {
  module = random_module(seed, :no_calls)
  optimized = escape.optimize(module, copy_limit: 0)
  if keeps_any_for_a_loop(optimized) {
    expect has_loop(module)
  } else {
    for id in 0..module.functions.size {
      expect on_heap(optimized, id) == plain_escapes(module, id)
    }
  }
}

// Only the choice of what's kept for a loop, or for lack of room, is taken from the optimizer.
fn expect_exact(module: Module, frame_limit: u32 = 1024) {
  optimized = escape.optimize(module, frame_limit: frame_limit, copy_limit: 0)
  var known = kept_by_choice(optimized)
  for id in reverse 0..module.functions.size {
    needed = plain_escapes(module, id, known)
    expect on_heap(optimized, id) == needed
    for position in needed {
      known.add(Place { function: u32(id), position: u32(position) })
    }
  }
}

// A summary only mixes up objects that are reached by the same last field, and trees have none.
test "with calls that pass trees, exactly what might escape stays on the heap" (seed: u32) {
  expect_exact(random_module(seed, :forward, :trees))
}

test "so it does when they have many parameters" (seed: u32) {
  expect_exact(random_module(seed, :forward, :trees, max_parameters: 8))
}

test "so it does when frames are short of room" (seed: u32) {
  expect_exact(random_module(seed, :forward, :trees), frame_limit: each(2, 8))
}

test "so it does in a function with hundreds of objects" (seed: u8) {
  expect_exact(crowded_module(seed))
}

test "with calls, the summaries lose little" {
  var needed = 0, kept = 0
  for seed in 0..60 {
    module = random_module(seed, :forward)
    optimized = escape.optimize(module, copy_limit: 0)
    if keeps_any_for_a_loop(optimized) { continue }
    needed += plain_escapes(module, 0).size
    kept += on_heap(optimized, 0).size
  }

  expect needed > 50 and kept <= needed + needed / 20
}
