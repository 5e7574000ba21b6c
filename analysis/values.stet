// Gives a number to each reference that a function computes, as static single assignment does.
//
// Bytecode reuses its registers, so an analysis of registers would mix up objects that only took
// turns in one. A move makes no new value, and where paths join with different values in a live
// register, those are merged into a new one.

import ../bytecode { Function, Instruction, Module, Position, Register }
import ../well_formed
import ./blocks { Blocks }
import ./chains { Chains }
import ./checks { number, too_large, unreached }
import ./work { Work }

pub type Value = u32

// It also stands for every integer, since neither refers to an object.
pub const null: Value = 0

pub fn parameter(index: Size) -> Value { number(index + 1) }

pub data Merge { source: Value, merged: Value }

// Where in a block a value is live: from its instruction or the block's start, up to its last use
// or the block's end.
pub data Span { value: Value, block: u32, start: Position, end: Position, exits: Exits = Exits {} }

// The ways out of a block on which something is live: to the block after it, and to any other.
pub data Exits { to_next: Bool = false, to_other: Bool = false }

pub fn Exits.has(self, block: Int, successor: u32) -> Bool {
  if Int(successor) - 1 == block { @to_next } else { @to_other }
}

pub type Values {
  pub readonly blocks: Blocks,
  pub readonly count: u32,
  pub readonly merges: List<Merge> = [],
  pub readonly spans: List<Span> = [],

  // By position. In code that can't run, every result and operand is null.
  pub readonly results: List<Value>,
  first_operand: List<u32>,
  operand_values: List<Value>,
}
  claim @count > 0 and @results.size == @blocks.block_at.size
  claim @first_operand.size == @results.size + 1
  claim every first in @first_operand { first <= @operand_values.size }
  claim every at in 0..@results.size { @first_operand[at] <= @first_operand[at + 1] }
  claim every value in @results { value < @count }
  claim every value in @operand_values { value < @count }
  claim every merge in @merges { merge.source < @count and merge.merged < @count }
  claim every span in @spans { span.value < @count and span.block < @blocks.count() }

// Whether these could be the function's values, going by how many there are of everything.
pub spec fn Values.fits(self, module: Module, function: Function) -> Bool {
  well_formed.is_in_range(module, function)
    and @results.size == function.code.size
    and @count > function.signature.parameters.size
    and every position, instruction in function.code {
      @operand_count(position) == operand_count(module, instruction)
    }
}

// The same as `operands`, for any position.
pub spec fn Values.operands_at(self, position: Int) -> [Value] {
  if not 0 <= position < @results.size { return [] }
  @operand_values[@first_operand[position]..@first_operand[position + 1]]
}

pub spec fn Values.operand_count(self, position: Int) -> Int {
  if 0 <= position < @results.size {
    @first_operand[position + 1] - @first_operand[position]
  } else {
    0
  }
}

pub spec fn operand_count(module: Module, instruction: Instruction) -> Int {
  match instruction {
    :move(_, _) | :load(_, _, _) | :store_global(_, _) | :branch(_, _) | :leave(some(_)) => 1
    :binary(_, _, _, _) | :store(_, _, _) => 2
    :call(_, callee, _) => well_formed.arity(module, callee) else 0
    else => 0
  }
}

// What an instruction reads, in the order of its registers or its call's arguments.
pub fn Values.operands(self, position: Int) -> [Value] {
  require 0 <= position < @results.size
  claim result.size == @operand_count(position)
  claim result == @operands_at(position) and every value in result { value < @count }

  @operand_values[@first_operand[position]..@first_operand[position + 1]]
}

pub fn Values.new(module: Module, function: Function, edit budget: Work) -> Values {
  proved require well_formed.is_in_range(module, function)
  claim if succeeds { result.fits(module, function) }

  budget.spend(function.registers.size)
  budget.use_scratch(work.size_of(function), :unit_of_code)
  Values.in_blocks(module, function, Blocks(function.code), edit budget)
}

fn Values.in_blocks(
  module: Module,
  function: Function,
  take blocks: Blocks,
  edit budget: Work,
) -> Values {
  proved require well_formed.is_in_range(module, function)
    and blocks.block_at.size == function.code.size
  claim never panics except [too_large, unreached]
  claim if succeeds { result.fits(module, function) }

  var registers = List<Register>(), first_operand = List<u32>()
  registers.reserve(2 * function.code.size)
  first_operand.reserve(function.code.size + 1)
  first_operand.push(0)
  for done, instruction in function.code {
    invariant first_operand.size == done + 1 and first_operand[done] == registers.size

    add_operands(edit registers, module, function, instruction)
    budget.spend(1 + registers.size - first_operand[done])
    first_operand.push(number(registers.size))
  }

  var values = Values {
    blocks,
    count: parameter(function.signature.parameters.size),
    results: List.filled(function.code.size, null),
    first_operand,
    operand_values: List.filled(registers.size, null),
  }

  values.number_all(function, registers, edit budget)
  values
}

fn add_operands(
  edit out: List<Register>,
  module: Module,
  function: Function,
  instruction: Instruction,
) {
  proved require well_formed.has_operands(module, function, instruction)
  proved require every register in out { register < function.registers.size }
  claim never panics
  claim out.size == old out.size + operand_count(module, instruction)
  claim every register in out { register < function.registers.size }

  match instruction {
    :move(_, only) | :load(_, only, _) | :store_global(_, only) => out.push(only)
    :branch(only, _) | :leave(some(only)) => out.push(only)
    :binary(_, _, first, second) | :store(first, _, second) => {
      out.push(first)
      out.push(second)
    }
    :call(_, callee, first) => out.extend(module.arguments_of(function, callee, first))
    :constant(_, _) | :new(_) | :new_in_frame(_, _, _) | :load_global(_, _) => {}
    :jump(_) | :leave(none) => {}
  }
}

// What has reached a register that's live where a block starts, so far.
type Arrival { value: Value? = none, is_merged: Bool = false }

// `registers` has the register of each operand.
spec fn Values.can_number(self, function: Function, registers: [Register]) -> Bool {
  @results.size == function.code.size
    and registers.size == @operand_values.size
    and (every register in registers { register < function.registers.size })
    and every instruction in function.code {
      names_registers_below(instruction, function.registers.size)
    }
}

spec fn names_registers_below(instruction: Instruction, count: Int) -> Bool {
  (if instruction.target() is some(target) { target < count } else { true })
    and if instruction is :move(_, source) { source < count } else { true }
}

// Finds the live reference registers at the start of each block, by walking back from each use. It
// takes time for the live ranges alone, and not for every register in every block.
fn Values.find_inherited(
  self,
  function: Function,
  registers: [Register],
  edit budget: Work,
) -> Chains<Register> {
  proved require @can_number(function, registers)
  claim never panics except [too_large]
  claim if succeeds { result.newest.size == @blocks.count() }
  claim if succeeds {
    every link in result.links { link.item < function.registers.size }
  }

  var inherited = Chains<Register>(@blocks.count())
  var reads = Chains<u32>(function.registers.size), writes = Chains<u32>(function.registers.size)
  var predecessors = Chains<u32>(@blocks.count())
  var written_in = List.filled(function.registers.size, -1)
  for block in @blocks.order {
    invariant @has_blocks(reads) and @has_blocks(writes) and @has_blocks(predecessors)

    for successor in @blocks.edges.successors(block) { predecessors.add(successor, block) }
    for position in @blocks.start(block)..@blocks.end(block) {
      for register in registers[@first_operand[position]..@first_operand[position + 1]] {
        if function.registers[register] != :int and written_in[register] != block {
          reads.add(register, block)
        }
      }

      target = function.code[position].target() else continue
      if function.registers[target] != :int and written_in[target] != block {
        written_in[target] = block
        writes.add(target, block)
      }
    }
  }

  // Each of these has the last register that it was true of, so they never need clearing.
  var written = List.filled(@blocks.count(), -1), live = List.filled(@blocks.count(), -1)
  var pending = List<u32>()
  for register in 0..function.registers.size {
    invariant every block in pending { block < @blocks.count() }

    writes.each(register, block => { written[block] = register })
    reads.append_to(edit pending, register)
    while pending.pop() is some(block) {
      invariant every block in pending { block < @blocks.count() }

      budget.spend(1)
      if live[block] == register { continue }
      live[block] = register
      budget.use_scratch(1, :live_register)
      inherited.add(block, number(register))
      predecessors.each(block, earlier => {
        if written[earlier] != register { pending.push(earlier) }
      })
    }
  }

  inherited
}

spec fn Values.has_blocks(self, lists: Chains<u32>) -> Bool {
  every link in lists.links { link.item < @blocks.count() }
}

// What `number_all` knows as it goes. `latest_span` has the position in `spans` of each value's
// latest.
type Progress { held: List<Value>, latest_span: List<u32> = [], arrivals: List<Arrival> }

// Every value in a register has a span.
spec fn Values.agrees_with(self, progress: Progress) -> Bool {
  (every value in progress.held {
    value < @count and (value == null or value < progress.latest_span.size)
  })
    and (every span in progress.latest_span { span < @spans.size })
    and every arrival in progress.arrivals { (arrival.value else null) < @count }
}

fn Values.number_all(edit self, function: Function, registers: [Register], edit budget: Work) {
  proved require @can_number(function, registers) and @count > function.signature.parameters.size
  claim never panics except [too_large, unreached]
  claim @count >= old @count and @first_operand == old @first_operand

  inherited = @find_inherited(function, registers, edit budget)
  var progress = Progress {
    held: List.filled(function.registers.size, null),
    arrivals: List.filled(inherited.links.size, Arrival {}),
  }

  inherited.each_numbered(0, (at, register) => {
    is_parameter = register < function.signature.parameters.size
    progress.arrivals[at].value = if is_parameter { parameter(register) } else { null }
  })

  is_loop_header = loop_headers(@blocks)
  for rank in 0..@blocks.order.size {
    block = @blocks.order[rank]
    @enter(edit progress, inherited, block, is_loop_header[block])
    for position in @blocks.start(block)..@blocks.end(block) {
      @number_instruction(function, registers, edit progress, position)
    }

    for edge in 0..@blocks.edges.successors(block).size {
      @pass_on(edit progress, inherited, block, @blocks.edges.successors(block)[edge])
    }
  }
}

spec fn Values.can_visit(self, progress: Progress, inherited: Chains<Register>) -> Bool {
  @agrees_with(progress)
    and inherited.newest.size == @blocks.count()
    and progress.arrivals.size == inherited.links.size
    and every link in inherited.links { link.item < progress.held.size }
}

// Puts the values that have reached a block in their registers.
fn Values.enter(
  edit self,
  edit progress: Progress,
  inherited: Chains<Register>,
  block: u32,
  is_loop_header: Bool,
) {
  proved require @can_visit(progress, inherited) and block < @blocks.count()
  claim never panics except [too_large, unreached]
  claim @can_visit(progress, inherited) and @count >= old @count

  inherited.each_numbered(block, (at, register) => {
    invariant @can_visit(progress, inherited) and @count >= old @count

    // What comes around the loop isn't known yet, so it's taken to be different.
    if is_loop_header { @start_merging(edit progress.arrivals[at]) }
    value = progress.arrivals[at].value else unreached()
    progress.held[register] = value
    @open_span(edit progress.latest_span, value, block, @blocks.start(block))
  })
}

// Gives a successor the values that are live at its start.
fn Values.pass_on(
  edit self,
  edit progress: Progress,
  inherited: Chains<Register>,
  block: u32,
  successor: u32,
) {
  proved require @can_visit(progress, inherited) and max(block, successor) < @blocks.count()
  claim never panics except [too_large, unreached]
  claim @can_visit(progress, inherited) and @count >= old @count

  inherited.each_numbered(successor, (at, register) => {
    invariant @can_visit(progress, inherited) and @count >= old @count

    value = progress.held[register]
    if value != null {
      edit span = @spans[progress.latest_span[value]]
      span.end = @blocks.end(block)
      if successor == Int(block) + 1 {
        span.exits.to_next = true
      } else {
        span.exits.to_other = true
      }
    }

    @arrive(edit progress.arrivals[at], value)
  })
}

inline fn Values.number_instruction(
  edit self,
  function: Function,
  registers: [Register],
  edit progress: Progress,
  position: Position,
) {
  proved require @can_number(function, registers) and @agrees_with(progress)
  proved require position < function.code.size and progress.held.size == function.registers.size
  claim never panics except [too_large]
  claim @can_number(function, registers) and @agrees_with(progress) and @count >= old @count

  for operand in @first_operand[position]..@first_operand[position + 1] {
    value = progress.held[registers[operand]]
    @operand_values[operand] = value
    if value != null { @spans[progress.latest_span[value]].end = position }
  }

  instruction = function.code[position]
  target = instruction.target() else return
  if function.registers[target] == :int { return }
  progress.held[target] = match instruction {
    :constant(_, _) => null
    :move(_, source) => progress.held[source]
    else => {
      value = @add_value()
      @open_span(edit progress.latest_span, value, @blocks.block_at[position], position)
      value
    }
  }

  @results[position] = progress.held[target]
}

fn loop_headers(blocks: Blocks) -> List<Bool> {
  claim never panics
  claim result.size == blocks.count()

  var is_passed = List.filled(blocks.count(), false), is_header = List.filled(blocks.count(), false)
  for block in blocks.order {
    is_passed[block] = true
    for successor in blocks.edges.successors(block) {
      if is_passed[successor] { is_header[successor] = true }
    }
  }

  is_header
}

fn Values.add_value(edit self) -> Value {
  @count = number(Int(@count) + 1)
  @count - 1
}

fn Values.open_span(
  edit self,
  edit latest_span: List<u32>,
  value: Value,
  block: u32,
  start: Position,
) {
  require value < @count and block < @blocks.count()

  if value == null { return }
  latest_span.grow_to(Int(value) + 1, 0)
  latest_span[value] = number(@spans.size)
  @spans.push(Span { value, block, start, end: start })
}

fn Values.arrive(edit self, edit entry: Arrival, value: Value) {
  require value < @count and (entry.value else null) < @count

  if entry.value is none { entry.value = value }
  if entry.value == value { return }
  merged = @start_merging(edit entry)
  @merges.push(Merge { source: value, merged })
}

// Gives the entry a value of its own, unless it has one, and returns that value.
fn Values.start_merging(edit self, edit entry: Arrival) -> ignorable Value {
  require (entry.value else null) < @count

  source = entry.value else unreached()
  if entry.is_merged { return source }
  merged = @add_value()
  @merges.push(Merge { source, merged })
  entry.value = merged
  entry.is_merged = true
  merged
}
