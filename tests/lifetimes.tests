// Checks the sharing of frames against a plain idea of when an object is in use: from its `new`,
// for as long as a register that may be read again can reach it. Unlike a run, this takes every
// path.

import graph
import ../bytecode { Function, Instruction, Module, Register }
import ../escape { Allocation, Optimized }
import ./generator { Calls, Classes, random_module }
import ./plain { Plain }

fn successors(function: Function, position: Int) -> List<Int> {
  var next = List<Int>()
  if function.code[position].falls_through() { next.push(position + 1) }
  if function.code[position].destination() is some(destination) { next.push(destination) }
  next
}

fn reads(module: Module, function: Function, instruction: Instruction) -> List<Register> {
  match instruction {
    :move(_, one) | :load(_, one, _) | :store_global(_, one) | :branch(one, _) => [one]
    :leave(some(one)) => [one]
    :binary(_, _, one, other) | :store(one, _, other) => [one, other]
    :call(_, callee, first) => copy module.arguments_of(function, callee, first)
    else => []
  }
}

// The registers that may be read, from each position on, before they're written.
fn live_registers(module: Module, function: Function) -> List<Set<Register>> {
  var live = function.code.map(instruction => Set.of(reads(module, function, instruction)))
  loop {
    size = live.sum(registers => registers.size)
    for position, instruction in reverse function.code {
      for next in successors(function, position) {
        live[position].extend(live[next].keys().filter(each => instruction.target() != each))
      }
    }

    if live.sum(registers => registers.size) == size { return live }
  }
}

// For each position, the `new`s whose objects the live registers may reach there.
fn reachable_sites(module: Module, id: Int) -> List<Set<Int>> {
  analysis = Plain(module, id, Set())
  live = live_registers(module, module.functions[id])
  List.filled_by(live.size, position => {
    roots = live[position].keys().flat_map(each => analysis.get(:register([], position, each)))
    Set.of(analysis.reach(roots).filter_map(object => {
      if object is :made(calls, site) and calls.is_empty() { site } else { none }
    }))
  })
}

// The positions at which an object that the site has made may still be needed.
fn in_use(function: Function, reachable: [Set<Int>], site: Int) -> Set<Int> {
  if not reachable[site + 1].has(site) { return Set() }
  graph.reachable([site + 1], position => {
    successors(function, position).filter(next => reachable[next].has(site))
  })
}

// The words of the frame that the optimized code gives an allocation. Nothing may have been split.
fn words_of(optimized: Optimized, allocation: Allocation) -> Set<Int> {
  instruction =
    optimized.module.functions[allocation.place.function].code[allocation.place.position]
  :new_in_frame(_, offset) = instruction else return Set()
  expect allocation.storage == :frame(offset)
  size = max(1, optimized.module.classes[allocation.class].fields.size)
  Set.of(List.filled_by(size, word => offset + word))
}

test "no `new` takes the words of an object that's in use" (
  seed: u32,
  calls: Calls,
  classes: Classes,
) {
  module = random_module(seed, calls, classes)
  optimized = escape.optimize(module, split_depth: 0, copy_limit: 0)
  for id, function in module.functions {
    reachable = reachable_sites(module, id)
    own = optimized.allocations.filter(allocation => allocation.place.function == id)
    for earlier in own {
      needed = in_use(function, reachable, earlier.place.position)
      for later in own.filter(allocation => needed.has(allocation.place.position)) {
        expect not words_of(optimized, earlier).has_any(words_of(optimized, later))
      }
    }
  }
}

test "an object is only kept for a loop if its own `new` may find it in use" (seed: u32) {
  module = each(random_module(seed, :no_calls), random_module(seed, :forward, :trees))
  optimized = escape.optimize(module, copy_limit: 0)
  for allocation in optimized.allocations {
    if optimized.route(allocation).get(1)?.event != :outlives_turn { continue }
    site = Int(allocation.place.position)
    function = module.functions[allocation.place.function]
    expect reachable_sites(module, allocation.place.function)[site].has(site)
    expect graph.reachable([site + 1], position => successors(function, position)).has(site)
  }
}

test "each object that's split is reported with registers of its own" (seed: u32, calls: Calls) {
  module = random_module(seed, calls)
  optimized = escape.optimize(module, copy_limit: 0)
  var taken = Set<(u32, Int)>()
  for allocation in optimized.allocations {
    :registers(first) = allocation.storage else continue
    id = allocation.place.function
    for index, field in module.classes[allocation.class].fields {
      register = first + index
      expect register >= module.functions[id].registers.size and not taken.has((id, register))
      expect optimized.module.functions[id].registers[register] == field.holds
      taken.add((id, register))
    }
  }
}
