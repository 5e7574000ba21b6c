// Compares the analysis with a slow, plain one that's written from the spec. That has a set of
// objects for every register at every instruction, and follows each call as if it were inlined, so
// it only follows recursion a few calls deep. It knows nothing about the turns of a loop.

import graph
import ../bytecode { Module, Place }
import ../escape
import ./generator { Calls, crowded_module, random_module }

// A random module only goes deeper by recursion.
const max_call_depth = 3

// `calls` has the positions of the calls that lead to a function.
pub type Object = unknown | made(calls: List<Int>, position: Int)

pub type Holder =
  | register(calls: List<Int>, position: Int, register: Int)  // before that instruction runs
  | written(calls: List<Int>, position: Int)                  // to that instruction's target
  | result(calls: List<Int>)
  | field(Object, Int)

pub data Store { calls: List<Int>, position: Int, holder: Object, field: Int, held: Object }

// An instruction of a function or of a copy in it. `path` has the positions of the calls that it
// was copied through, and then its own.
pub data Site { function: Int, path: List<Int> }

pub fn site_of(optimized: escape.Optimized, allocation: escape.Allocation) -> Site {
  places = optimized.copied_at(allocation) + [allocation.place]
  Site { function: places[0].function, path: places.map(place => Int(place.position)) }
}

pub fn copied_calls(optimized: escape.Optimized) -> Set<Site> {
  Set.of(optimized.allocations.flat_map(allocation => {
    site = site_of(optimized, allocation)
    List.filled_by(site.path.size - 1, index => Site { ..site, path: site.path[..index + 1] })
  }))
}

// `on_heap` has the `new`s that are taken to be on the heap, whatever happens to their objects
// here. `copied` has the calls whose objects count as the caller's.
pub type Plain {
  on_heap: Set<Site>,
  copied: Set<Site>,
  bodies: Map<List<Int>, Site> = Map(),  // by calls: the copy, or the function with an empty path
  contents: Map<Holder, Set<Object>> = Map(),
  pub stores: Set<Store> = Set(),
  pub escaped: Set<Object> = Set.of([Object.unknown]),
  reached: Set<(List<Int>, Int)> = Set(),
  finished: Set<List<Int>> = Set(),  // the calls that reach a `return`
}

fn Plain.size(self) -> Int {
  @contents.values().sum(objects => objects.size) + @escaped.size + @reached.size + @finished.size
}

pub fn Plain.get(self, holder: Holder) -> List<Object> { @contents.get(holder)?.keys() else [] }

// The objects, and all that they may hold, however indirectly.
pub fn Plain.reach(self, objects: [Object]) -> Set<Object> {
  graph.reachable(objects, holder => {
    if holder == :unknown { return [] }
    @stores.filter_map(store => if store.holder == holder { store.held } else { none })
  })
}

fn Plain.add(edit self, holder: Holder, objects: [Object]) {
  if not objects.is_empty() { @contents.get_or_insert(holder, Set()).extend(objects) }
}

fn Plain.walk(edit self, module: Module, id: Int, calls: List<Int>) {
  function = module.functions[id]
  @reached.add((calls, 0))
  for position, instruction in function.code {
    if not @reached.has((calls, position)) { continue }
    var registers =
      List.filled_by(function.registers.size, each => @get(:register(calls, position, each)))
    value = @evaluate(module, id, calls, position, registers)
    if instruction.target() is some(target) {
      registers[target] = if function.registers[target] == :int { [] } else { value }
      @add(:written(calls, position), registers[target])
    }

    // A call is taken to return, but a copy is part of the caller's code.
    inner = calls + [position]
    if @bodies.has(inner) and @owner(inner) != inner and not @finished.has(inner) { continue }

    var successors = List<Int>()
    if instruction.falls_through() { successors.push(position + 1) }
    if instruction.destination() is some(destination) { successors.push(destination) }
    for next in successors {
      @reached.add((calls, next))
      for register, objects in registers { @add(:register(calls, next, register), objects) }
    }
  }
}

fn Plain.evaluate(
  edit self,
  module: Module,
  id: Int,
  calls: List<Int>,
  position: Int,
  registers: [List<Object>],
) -> List<Object> {
  function = module.functions[id]
  body = @body(calls)
  site = Site { ..body, path: body.path + [position] }
  match function.code[position] {
    :new(_) | :new_in_frame(_, _, _) => {
      if @on_heap.has(site) { @escaped.add(:made(calls, position)) }
      return [:made(calls, position)]
    }
    :move(_, source) => return registers[source]
    :load(_, base, field) => return registers[base].flat_map(holder => {
      @get(:field(holder, field)) + if @escaped.has(holder) { [Object.unknown] } else { [] }
    })
    :store(base, field, source) => for holder in registers[base] {
      for held in registers[source] { @stores.add(Store { calls, position, holder, field, held }) }
      if holder != :unknown { @add(:field(holder, field), registers[source]) }
      @escaped.extend(
        registers[source].filter(held => @escaped.has(holder) or @outlives(holder, held))
      )
    }
    :load_global(_, _) => return [:unknown]
    :store_global(_, source) => @escaped.extend(registers[source])
    :call(_, :extern(callee), first) => {
      for argument in module.arguments_of(function, :extern(callee), first) {
        @escaped.extend(registers[argument])
      }

      return [:unknown]
    }
    :call(_, :function(callee), first) => {
      if calls.size == max_call_depth { return [] }
      inner = calls + [position]
      @bodies[inner] = if @copied.has(site) { site } else { Site { function: callee, path: [] } }
      for index, argument in module.arguments_of(function, :function(callee), first) {
        @add(:register(inner, 0, index), registers[argument])
      }

      @walk(module, callee, inner)
      return @get(:result(inner))
    }
    :leave(none) => _ = @finished.add(calls)
    :leave(some(source)) => {
      @finished.add(calls)
      @add(:result(calls), registers[source])
      @escaped.extend(
        registers[source].filter(object => object is :made(maker, _) and @owner(maker) == calls)
      )
    }
    else => {}
  }

  []
}

fn Plain.body(self, calls: [Int]) -> Site { @bodies.get(calls) else panic("it has been called") }

// The calls without the copied ones at their end.
fn Plain.owner(self, calls: [Int]) -> List<Int> {
  copy calls[..calls.size - @body(calls).path.size]
}

// Whether the holder was made by one of the calls that lead to the other's maker.
fn Plain.outlives(self, holder: Object, held: Object) -> Bool {
  holder is :made(outer, _) and held is :made(inner, _) and @owner(outer).size < @owner(inner).size
}

pub fn Plain.new(
  module: Module,
  id: Int,
  take on_heap: Set<Site>,
  take copied: Set<Site> = Set(),
) -> Plain {
  var plain = Plain { on_heap, copied }, size = 0
  plain.bodies[[]] = Site { function: id, path: [] }
  for index, holds in module.functions[id].signature.parameters {
    if holds != :int { plain.add(:register([], 0, index), [:unknown]) }
  }

  while size < plain.size() {
    size = plain.size()
    plain.walk(module, id, [])
  }

  plain
}

// The `new`s of a function and of its reported copies whose objects might escape.
fn plain_escapes(
  optimized: escape.Optimized,
  id: Int,
  take on_heap: Set<Site> = Set(),
) -> Set<Site> {
  plain = Plain(optimized.original, id, on_heap, copied_calls(optimized))
  Set.of(plain.escaped.keys().filter_map(object => {
    :made(calls, position) = object else return none
    if plain.owner(calls).is_empty() {
      Site { function: id, path: calls + [position] }
    } else {
      none
    }
  }))
}

fn on_heap(optimized: escape.Optimized, id: Int) -> Set<Site> {
  kept = optimized.allocations.filter(each => each.storage == :heap)
  Set.of(kept.map(each => site_of(optimized, each)).filter(site => site.function == id))
}

fn keeps_any_for_a_loop(optimized: escape.Optimized) -> Bool {
  optimized.allocations.any(each => optimized.route(each).last()?.event == :outlives_turn)
}

// The `new`s that are kept for their own loops or for lack of room, and not for a holder's.
fn kept_by_choice(optimized: escape.Optimized) -> Set<Site> {
  Set.of(optimized.allocations.filter_map(each => {
    if optimized.route(each).get(1)?.event is some(:outlives_turn | :overflows_frame) {
      site_of(optimized, each)
    } else {
      none
    }
  }))
}

fn has_loop(module: Module) -> Bool {
  module.functions.any(function => {
    for position, instruction in function.code {
      if instruction.destination() is some(destination) and destination <= position { return true }
    }

    false
  })
}

test "whatever might escape stays on the heap" (seed: u32, calls: Calls) {
  module = random_module(seed, calls)
  optimized = escape.optimize(module, copy_limit: each(generator.copy_limits))
  for id in 0..module.functions.size {
    expect on_heap(optimized, id).has_all(plain_escapes(optimized, id))
  }
}

test "without calls, nothing else does, unless it's for a loop" (seed: u32) {
  module = random_module(seed, :no_calls)
  optimized = escape.optimize(module)
  if keeps_any_for_a_loop(optimized) {
    expect has_loop(module)
  } else {
    for id in 0..module.functions.size {
      expect on_heap(optimized, id) == plain_escapes(optimized, id)
    }
  }
}

// Only the choice of what's kept for a loop, or for lack of room, is taken from the optimizer.
fn expect_exact(module: Module, frame_limit: u32 = 1024) {
  optimized =
    escape.optimize(module, frame_limit: frame_limit, copy_limit: each(generator.copy_limits))
  var known = kept_by_choice(optimized)
  for id in reverse 0..module.functions.size {
    needed = plain_escapes(optimized, id, known)
    expect on_heap(optimized, id) == needed
    known.add_all(needed)
  }
}

// A summary only mixes up objects that are reached by the same last field, and trees have none.
test "with calls that pass trees, exactly what might escape stays on the heap" (seed: u32) {
  expect_exact(random_module(seed, :forward, :trees))
}

test "so it does when they have many parameters" (seed: u32) {
  expect_exact(random_module(seed, :forward, :trees, max_parameters: 8))
}

test "so it does when frames are short of room" (seed: u32) {
  expect_exact(random_module(seed, :forward, :trees), frame_limit: each(2, 8))
}

test "so it does in a function with hundreds of objects" (seed: u8) {
  expect_exact(crowded_module(seed))
}

test "with calls, the summaries lose little" {
  copy_limit = each(generator.copy_limits)
  var needed = 0, kept = 0
  for seed in 0..60 {
    module = random_module(seed, :forward)
    optimized = escape.optimize(module, copy_limit: copy_limit)
    if keeps_any_for_a_loop(optimized) { continue }
    needed += plain_escapes(optimized, 0).size
    kept += on_heap(optimized, 0).size
  }

  expect needed > 50 and kept <= needed + needed / 20
}

// It's for a module with no recursion, and no function that's given up.
fn helper_size(module: Module, id: Int, copy_limit: Int) -> Int? {
  function = module.functions[id]
  called = function.code.filter_map(instruction => {
    :call(_, :function(callee), _) = instruction else return none
    helper_size(module, callee, copy_limit)
  })

  size = function.code.size + function.registers.size + function.arguments.size + called.sum()
  makes_objects = not called.is_empty() or function.code.any(each => each is :new(_))
  if makes_objects and size <= copy_limit { size } else { none }
}

// The calls of helpers in a function or a copy of it, and in those helpers in turn.
fn helper_calls(module: Module, id: Int, body: Site, copy_limit: Int) -> List<Site> {
  var found = List<Site>()
  for position, instruction in module.functions[id].code {
    :call(_, :function(callee), _) = instruction else continue
    if helper_size(module, callee, copy_limit) is none { continue }
    call = Site { ..body, path: body.path + [position] }
    found += [call] + helper_calls(module, callee, call, copy_limit)
  }

  found
}

fn is_made_by(object: Object, call: [Int]) -> Bool {
  object is :made(calls, _) and calls.first_items(call.size) == call
}

fn Plain.hands_over_local_object(self, call: List<Int>) -> Bool {
  stored =
    @stores.filter_map(store => if is_made_by(store.holder, call) { none } else { store.held })
  @reach(@get(:result(call)) + stored)
    .any(object => is_made_by(object, call) and not @escaped.has(object))
}

fn without_loops(take module: Module) -> Module {
  for edit function in module.functions {
    for position in 0..function.code.size {
      if function.code[position].destination() is some(destination) and destination <= position {
        function.code[position] = function.code[position].with_destination(u32(position + 1))
      }
    }
  }

  module
}

test "exactly the calls that hand over an object that can leave the heap are copied" (seed: u32) {
  module = without_loops(random_module(seed, :forward, :trees))
  copy_limit = each(u32(100), 1000)
  optimized = escape.optimize(module, frame_limit: u32.max_value(), copy_limit: copy_limit)
  var expected = Set<Site>()
  for id in reverse 0..module.functions.size {
    possible = helper_calls(module, id, Site { function: id, path: [] }, copy_limit)
    plain = Plain(module, id, Set(), expected.union(Set.of(possible)))
    for call in possible {
      outer = Site { ..call, path: call.path[..call.path.size - 1] }
      if (outer.path.is_empty() or expected.has(outer))
          and plain.hands_over_local_object(call.path) {
        expected.add(call)
      }
    }
  }

  expect copied_calls(optimized) == expected
}
