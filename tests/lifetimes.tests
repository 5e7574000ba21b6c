// Checks the sharing of frames against a plain idea of when an object is in use: from its `new`,
// for as long as a register that may be read again can reach it. Unlike a run, this takes every
// path.

import graph
import ../bytecode { Function, Instruction, Module, Register }
import ../escape { Allocation, Optimized }
import ./generator { Calls, Classes, looping_module, random_module }
import ./plain { Plain, site_of }

fn successors(function: Function, position: Int) -> List<Int> {
  var next = List<Int>()
  if function.code[position].falls_through() { next.push(position + 1) }
  if function.code[position].destination() is some(destination) { next.push(destination) }
  next
}

fn reads(module: Module, function: Function, instruction: Instruction) -> List<Register> {
  match instruction {
    :move(_, one) | :load(_, one, _) | :store_global(_, one) | :branch(one, _) => [one]
    :leave(some(one)) => [one]
    :binary(_, _, one, other) | :store(one, _, other) => [one, other]
    :call(_, callee, first) => copy module.arguments_of(function, callee, first)
    else => []
  }
}

// The registers that may be read, from each position on, before they're written.
fn live_registers(module: Module, function: Function) -> List<Set<Register>> {
  var live = function.code.map(instruction => Set.of(reads(module, function, instruction)))
  loop {
    size = live.sum(registers => registers.size)
    for position, instruction in reverse function.code {
      for next in successors(function, position) {
        live[position].extend(live[next].keys().filter(each => instruction.target() != each))
      }
    }

    if live.sum(registers => registers.size) == size { return live }
  }
}

// For each step from a position to the next, the `new`s whose objects the live registers may reach.
fn reachable_sites(module: Module, id: Int) -> Map<(Int, Int), Set<Int>> {
  function = module.functions[id]
  analysis = Plain(module, id, Set())
  live = live_registers(module, function)
  var reachable = Map<(Int, Int), Set<Int>>()
  for position, instruction in function.code {
    for next in successors(function, position) {
      roots = live[next].keys().flat_map(register => {
        if instruction.target() == register { return analysis.get(:written([], position)) }
        analysis.get(:register([], position, register))
      })

      reachable[(position, next)] = Set.of(analysis.reach(roots).filter_map(object => {
        if object is :made(calls, site) and calls.is_empty() { site } else { none }
      }))
    }
  }

  reachable
}

// The positions at which an object that the site has made may still be needed.
fn in_use(function: Function, reachable: Map<(Int, Int), Set<Int>>, site: Int) -> Set<Int> {
  graph.reachable(carried_to(function, reachable, site, site), position => {
    carried_to(function, reachable, site, position)
  })
}

fn carried_to(
  function: Function,
  reachable: Map<(Int, Int), Set<Int>>,
  site: Int,
  position: Int,
) -> List<Int> {
  successors(function, position).filter(next => reachable[(position, next)].has(site))
}

// The words of the frame that an allocation's `new` has in the optimized code.
fn words_of(optimized: Optimized, allocation: Allocation, instruction: Instruction) -> Set<Int> {
  :new_in_frame(_, offset, _) = instruction else return Set()
  expect allocation.storage == :frame(offset)
  size = max(1, optimized.module.classes[allocation.class].fields.size)
  Set.of(List.filled_by(size, word => offset + word))
}

// A function's allocations and its copies', by position in the optimized code. Nothing may have
// been split, so that code only differs from the original in its copies and its `new`s' storage.
fn placed(optimized: Optimized, id: Int) -> Map<Int, Allocation> {
  own = optimized.allocations.filter(each => site_of(optimized, each).function == id)
  var found = Map<Int, Allocation>()
  for position, instruction in optimized.module.functions[id].code {
    if instruction is :new(_) | :new_in_frame(_, _, _) { found[position] = own[found.size] }
  }

  expect found.size == own.size
  found
}

fn expect_no_words_taken_in_use(module: Module) {
  optimized = escape.optimize(module, split_depth: 0, copy_limit: each(u32(0), 150))
  for id, function in optimized.module.functions {
    reachable = reachable_sites(optimized.module, id)
    own = placed(optimized, id)
      .map((at, each) => (at, words_of(optimized, each, function.code[at])))
    for (earlier, its_words) in own {
      needed = in_use(function, reachable, earlier)
      for (later, words) in own { expect not (needed.has(later) and its_words.has_any(words)) }
    }
  }
}

test "no `new` takes the words of an object that's in use" (
  seed: u32,
  calls: Calls,
  classes: Classes,
) {
  expect_no_words_taken_in_use(random_module(seed, calls, classes))
}

test "nor does one in short loops" (seed: u32) {
  expect_no_words_taken_in_use(looping_module(seed))
}

test "an object is only kept for a loop if its own `new` may find it in use" (seed: u32) {
  module = each(
    looping_module(seed),
    random_module(seed, :no_calls),
    random_module(seed, :forward, :trees),
  )
  optimized = escape.optimize(module, split_depth: 0, copy_limit: each(u32(0), 150))
  for id, function in optimized.module.functions {
    kept = placed(optimized, id).filter_map((site, allocation) => {
      if optimized.route(allocation).get(1)?.event == :outlives_turn { site } else { none }
    })

    if kept.is_empty() { continue }
    reachable = reachable_sites(optimized.module, id)
    for site in kept { expect in_use(function, reachable, site).has(site) }
  }
}

// Puts a jump to each instruction just before it. The other jumps go straight to the instruction.
fn with_needless_jumps(take module: Module) -> Module {
  for edit function in module.functions {
    var code = List<Instruction>()
    for instruction in function.code {
      code.push(:jump(u32(code.size + 1)))
      code.push(instruction.with_destination(2 * (instruction.destination() else 0) + 1))
    }

    function.code = code
  }

  module
}

// Copying is off, since the jumps add to a helper's size.
fn which_are_on_heap(module: Module) -> List<Bool> {
  escape.optimize(module, copy_limit: 0).allocations.map(allocation => allocation.storage == :heap)
}

test "a jump to the very next instruction doesn't decide what stays on the heap" (
  seed: u32,
  calls: Calls,
) {
  module = each(looping_module(seed), random_module(seed, calls))
  expect which_are_on_heap(with_needless_jumps(module)) == which_are_on_heap(module)
}

test "each object that's split is reported with registers of its own" (seed: u32, calls: Calls) {
  module = random_module(seed, calls)
  optimized = escape.optimize(module, copy_limit: each(generator.copy_limits))
  var taken = Set<(Int, Int)>()
  for allocation in optimized.allocations {
    :registers(first) = allocation.storage else continue
    id = site_of(optimized, allocation).function
    for index, field in module.classes[allocation.class].fields {
      register = first + index
      expect register >= module.functions[id].registers.size and not taken.has((id, register))
      expect optimized.module.functions[id].registers[register] == field.holds
      taken.add((id, register))
    }
  }
}
