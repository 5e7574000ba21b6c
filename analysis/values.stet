// Gives a number to each reference that a function computes, as static single assignment does.
//
// Bytecode reuses its registers, so an analysis of registers would mix up objects that only took
// turns in one. A move makes no new value, and where paths join with different values in a live
// register, those are merged into a new one.

import ../bytecode { Function, Instruction, Module, Position, Register }
import ./blocks { Blocks }
import ./chains { Chains }

pub type Value = u32

// It also stands for every integer, since neither refers to an object.
pub const null: Value = 0

pub fn parameter(index: Int) -> Value { u32(index + 1) }

pub data Merge { source: Value, merged: Value }

// Where in a block a value is live: from its instruction or the block's start, up to its last use
// or the block's end.
pub data Span { value: Value, block: u32, start: Position, end: Position, is_inherited: Bool }

pub type Values {
  pub readonly blocks: Blocks,
  pub readonly count: u32,
  pub readonly merges: List<Merge> = [],
  pub readonly spans: List<Span> = [],

  // By position. In code that can't run, every result and operand is null.
  pub readonly results: List<Value>,
  first_operand: List<u32>,
  operand_values: List<Value>,
}

// What an instruction reads, in the order of its registers or its call's arguments.
pub fn Values.operands(self, position: Int) -> [Value] {
  @operand_values[@first_operand[position]..@first_operand[position + 1]]
}

pub fn Values.new(module: Module, function: Function) -> Values {
  var registers = List<Register>(), first_operand = List<u32>()
  registers.reserve(2 * function.code.size)
  first_operand.reserve(function.code.size + 1)
  for instruction in function.code {
    first_operand.push(u32(registers.size))
    add_operands(edit registers, module, function, instruction)
  }

  first_operand.push(u32(registers.size))
  var values = Values {
    blocks: Blocks(function.code),
    count: parameter(function.signature.parameters.size),
    results: List.filled(function.code.size, null),
    first_operand,
    operand_values: List.filled(registers.size, null),
  }

  values.number(function, registers)
  values
}

fn add_operands(
  edit out: List<Register>,
  module: Module,
  function: Function,
  instruction: Instruction,
) {
  match instruction {
    :move(_, only) | :load(_, only, _) | :store_global(_, only) => out.push(only)
    :branch(only, _) | :leave(some(only)) => out.push(only)
    :binary(_, _, first, second) | :store(first, _, second) => {
      out.push(first)
      out.push(second)
    }
    :call(_, callee, first) => out.extend(module.arguments_of(function, callee, first))
    :constant(_, _) | :new(_) | :new_in_frame(_, _) | :load_global(_, _) => {}
    :jump(_) | :leave(none) => {}
  }
}

// A register that's live where a block starts, and what has reached it so far.
type Inherited { register: Register, value: Value? = none, is_merged: Bool = false }

// Finds the live reference registers at the start of each block, by walking back from each use. It
// takes time for the live ranges alone, and not for every register in every block.
fn Values.find_inherited(self, function: Function, registers: [Register]) -> Chains<Inherited> {
  var inherited = Chains<Inherited>(@blocks.count())
  var reads = Chains<u32>(function.registers.size), writes = Chains<u32>(function.registers.size)
  var predecessors = Chains<u32>(@blocks.count())
  var written_in = List.filled(function.registers.size, -1)
  for block in @blocks.order {
    for successor in @blocks.edges.successors(block) { predecessors.add(successor, block) }
    for position in @blocks.start(block)..@blocks.end(block) {
      for register in registers[@first_operand[position]..@first_operand[position + 1]] {
        if function.registers[register] != :int and written_in[register] != block {
          reads.add(register, block)
        }
      }

      target = function.code[position].target() else continue
      if function.registers[target] != :int and written_in[target] != block {
        written_in[target] = block
        writes.add(target, block)
      }
    }
  }

  // Each of these has the last register that it was true of, so they never need clearing.
  var written = List.filled(@blocks.count(), -1), live = List.filled(@blocks.count(), -1)
  var pending = List<u32>()
  for register in 0..function.registers.size {
    writes.each(register, block => { written[block] = register })
    reads.each(register, block => pending.push(block))
    while pending.pop() is some(block) {
      if live[block] == register { continue }
      live[block] = register
      inherited.add(block, Inherited { register: u32(register) })
      predecessors.each(block, earlier => if written[earlier] != register { pending.push(earlier) })
    }
  }

  inherited
}

fn Values.number(edit self, function: Function, registers: [Register]) {
  var inherited = @find_inherited(function, registers)
  var held = List.filled(function.registers.size, null)
  for index, holds in function.signature.parameters {
    if holds != :int { held[index] = parameter(index) }
  }

  inherited.edit_each(0, (edit entry) => { entry.value = held[entry.register] })

  // The position in `spans` of each value's latest span.
  var latest_span = List.filled(@count, u32(0))
  is_loop_header = loop_headers(@blocks)
  for rank in 0..@blocks.order.size {
    block = @blocks.order[rank]
    inherited.edit_each(block, (edit entry) => {
      // What comes around the loop isn't known yet, so it's taken to be different.
      if is_loop_header[block] { @start_merging(edit entry) }
      held[entry.register] = entry.value else panic("an earlier block has reached this one")
      @open_span(edit latest_span, held[entry.register], block, @blocks.start(block), true)
    })

    for position in @blocks.start(block)..@blocks.end(block) {
      @number_instruction(function, registers, edit held, edit latest_span, position)
    }

    for edge in 0..@blocks.edges.successors(block).size {
      inherited.edit_each(@blocks.edges.successors(block)[edge], (edit entry) => {
        value = held[entry.register]
        if value != null { @spans[latest_span[value]].end = @blocks.end(block) }
        @arrive(edit entry, value)
      })
    }
  }
}

inline fn Values.number_instruction(
  edit self,
  function: Function,
  registers: [Register],
  edit held: [Value],
  edit latest_span: List<u32>,
  position: Position,
) {
  for operand in @first_operand[position]..@first_operand[position + 1] {
    value = held[registers[operand]]
    @operand_values[operand] = value
    if value != null { @spans[latest_span[value]].end = position }
  }

  instruction = function.code[position]
  target = instruction.target() else return
  if function.registers[target] == :int { return }
  held[target] = match instruction {
    :constant(_, _) => null
    :move(_, source) => held[source]
    else => {
      value = @add_value()
      @open_span(edit latest_span, value, @blocks.block_at[position], position, false)
      value
    }
  }

  @results[position] = held[target]
}

fn loop_headers(blocks: Blocks) -> List<Bool> {
  var is_passed = List.filled(blocks.count(), false), is_header = List.filled(blocks.count(), false)
  for block in blocks.order {
    is_passed[block] = true
    for successor in blocks.edges.successors(block) {
      if is_passed[successor] { is_header[successor] = true }
    }
  }

  is_header
}

fn Values.add_value(edit self) -> Value {
  @count += 1
  @count - 1
}

fn Values.open_span(
  edit self,
  edit latest_span: List<u32>,
  value: Value,
  block: u32,
  start: Position,
  is_inherited: Bool,
) {
  if value == null { return }
  latest_span.grow_to(Int(value) + 1, 0)
  latest_span[value] = u32(@spans.size)
  @spans.push(Span { value, block, start, end: start, is_inherited })
}

fn Values.arrive(edit self, edit entry: Inherited, value: Value) {
  if entry.value is none { entry.value = value }
  if entry.value == value { return }
  merged = @start_merging(edit entry)
  @merges.push(Merge { source: value, merged })
}

// Gives the entry a value of its own, unless it has one, and returns that value.
fn Values.start_merging(edit self, edit entry: Inherited) -> ignorable Value {
  source = entry.value else panic("an earlier block has reached this one")
  if entry.is_merged { return source }
  merged = @add_value()
  @merges.push(Merge { source, merged })
  entry.value = merged
  entry.is_merged = true
  merged
}
