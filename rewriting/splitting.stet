// Breaks objects into a register for each field, which is known as scalar replacement.
//
// An object can be split if every register that holds it can hold nothing else there, not even
// null, and it's never stored or passed on. Such a register always has the `new`'s latest object:
// one that carried an earlier object past the `new` would have had another value the first time.

import graph { UnionFind }
import ../analysis/checks { number, too_large, wrong_class }
import ../analysis/values { Value, Values }
import ../analysis/work { Work }
import ../bytecode { Function, Instruction, Module, Register }
import ../well_formed

// A `new_in_frame` that was removed, by its offset, and the register of its first field.
pub data Split { offset: u32, first: Register }

// Splits what it can of the objects in the function's frame. What they held is then in registers,
// so another call may be able to split that too.
pub fn split_objects(
  module: Module,
  edit function: Function,
  numbered: Values,
  max_fields: Size,
  edit budget: Work,
) -> List<Split> {
  proved require numbered.fits(module, function)
  claim never panics except [too_large, wrong_class]
  claim well_formed.is_in_range(module, function)
    and (old function.registers).is_prefix_of(function.registers)
  claim fails or every split in result {
    (old function.code).any(each => each is :new_in_frame(_, offset, _) and offset == split.offset)
  }

  claim keeps_news(old function.code, function.code)

  groups = group_values(proof_only(module), function, numbered)
  var splits = List<Split>(), first_of_group = List<Register?>.filled(numbered.count, none)
  for position in 0..function.code.size {
    :new_in_frame(target, offset, _) = function.code[position] else continue
    if field_count(module, function, target) > max_fields { continue }
    made = numbered.results[position]
    if made != values.null and not groups.is_simple[groups.of[made]] { continue }
    first = add_field_registers(module, edit function, target, edit budget)
    if made != values.null { first_of_group[groups.of[made]] = first }
    splits.push(Split { offset, first })
  }

  if splits.is_empty() { return splits }
  var writer = Writer {
    first_registers: groups.of.map(group => first_of_group[group]),
    groups: groups.of,
    max_fields,
    owes_zero: List.filled(function.registers.size, false),
  }

  writer.write_function(module, function, numbered)
  function.code = take writer.code
  splits
}

// Every `new` on the heap is still there, in order, and none in the frame is made up.
pub spec fn keeps_news(before: [Instruction], after: [Instruction]) -> Bool {
  heap_news(after) == heap_news(before) and every instruction in after {
    instruction is not :new_in_frame(_, _, _) or before.has(instruction)
  }
}

pub spec fn heap_news(code: [Instruction]) -> [Instruction] {
  code.filter(instruction => instruction is :new(_))
}

spec fn has_more_registers(before: Function, after: Function) -> Bool {
  before.registers.is_prefix_of(after.registers)
    and after.code == before.code
    and after.arguments == before.arguments
    and after.signature == before.signature
}

// Values that are merged belong to one group. It's simple if they all come from one instruction,
// and they're only used to reach fields, or are moved, compared or tested.
type Groups { of: List<Size>, is_simple: List<Bool> }

fn group_values(module: ProofOnly<Module>, function: Function, numbered: Values) -> Groups {
  proved require numbered.fits(module, function)
  claim never panics
  claim result.of.size == result.is_simple.size == numbered.count
  claim every group in result.of { group < numbered.count }

  var sets = UnionFind(), is_merged = List.filled(numbered.count, false)
  for merge in numbered.merges {
    _ = sets.union(merge.source, merge.merged)
    is_merged[merge.merged] = true
  }

  of = List.filled_by(numbered.count, value => sets.find(value))
  var origins = List.filled(numbered.count, 0)
  for value, group in of { origins[group] += Int(not is_merged[value]) }

  var is_simple = origins.map(count => count == 1)
  for position, instruction in function.code {
    match instruction {
      :store(_, _, _) => is_simple[of[numbered.operands(position)[1]]] = false
      :store_global(_, _) | :call(_, _, _) | :leave(_) => {
        for value in numbered.operands(position) { is_simple[of[value]] = false }
      }
      :load(_, _, _) | :move(_, _) | :binary(_, _, _, _) | :branch(_, _) => {}
      :constant(_, _) | :new(_) | :new_in_frame(_, _, _) | :load_global(_, _) | :jump(_) => {}
    }
  }

  Groups { of, is_simple }
}

fn field_count(module: Module, function: Function, object: Register) -> Size {
  proved require well_formed.holds_object(module, function, object)

  module.classes[function.class_of(object)].fields.size
}

// If the object's register has a name, such as p, a field's is like p_x%7.
fn add_field_registers(
  module: Module,
  edit function: Function,
  object: Register,
  edit budget: Work,
) -> Register {
  proved require well_formed.holds_object(module, function, object)
  claim never panics except [too_large]
  claim has_more_registers(old function, function)

  first = number(function.registers.size)
  for field in module.classes[function.class_of(object)].fields {
    budget.spend(1)
    budget.use_scratch(1, :field_register)
    register = number(function.registers.size)
    function.registers.push(field.holds)
    if function.register_names.get(object) is some(name) and not name.is_empty() {
      budget.spend(max(name.size + field.name.size - work.free_name_bytes, 0))
      field_name = "{name}_{field.name}%{register}"
      budget.keep(max(Int(register) + 1 - function.register_names.size, 0), :register_name)
      budget.keep(field_name.size.round_up(16), :byte)
      function.register_names.grow_to(Int(register) + 1, "")
      function.register_names[register] = field_name
    }
  }

  first
}

// A field is usually written straight after its `new`, so zeroing it is put off until it's read or
// the block ends, and is dropped if it's written first.
type Writer {
  first_registers: List<Register?>,  // by value, if its object is split
  groups: List<Size>,                // by value
  owes_zero: List<Bool>,             // by register
  max_fields: Size,
  made_in_block: List<Register> = [],
  code: List<Instruction> = [],
}
  claim @first_registers.size == @groups.size
  claim every register in @made_in_block { register < @owes_zero.size }

  // No zero that's owed is forgotten.
  claim every register, is_owed in @owes_zero {
    not is_owed or @made_in_block.any(each => each == register)
  }

spec fn Writer.owes_nothing(self) -> Bool {
  every is_owed in @owes_zero { not is_owed }
}

spec fn Writer.is_for(self, module: Module, function: Function, numbered: Values) -> Bool {
  numbered.fits(module, function)
    and @groups.size == numbered.count
    and @owes_zero.size == function.registers.size
}

// Whether the code stands for the function's up to `end`. Its jumps still go to the old positions.
spec fn is_written(module: Module, function: Function, code: [Instruction], end: Int) -> Bool {
  0 <= end <= function.code.size
    and heap_news(code) == heap_news(function.code[..end])
    and every instruction in code { can_stand_in(module, function, instruction) }
}

spec fn can_stand_in(module: Module, function: Function, instruction: Instruction) -> Bool {
  well_formed.has_operands(module, function, instruction)
    and well_formed.jumps_below(instruction, function.code.size)
    and (instruction is not :new_in_frame(_, _, _) or function.code.has(instruction))
}

spec fn ends_as(code: [Instruction], original: Instruction) -> Bool {
  original is not :jump(_) | :leave(_) or (code.size > 0 and code[code.size - 1] == original)
}

fn Writer.write_function(edit self, module: Module, function: Function, numbered: Values) {
  proved require @is_for(module, function, numbered)
    and @code.is_empty()
    and @made_in_block.is_empty()
  claim never panics except [too_large, wrong_class]
  claim keeps_news(function.code, @code) and well_formed.has_destinations(@code)
  claim every instruction in @code { well_formed.has_operands(module, function, instruction) }

  blocks = numbered.blocks
  @code.reserve(function.code.size)
  var starts = List<u32>()
  for block in 0..blocks.count() {
    invariant @is_for(module, function, numbered)
      and @made_in_block.is_empty()
      and starts.size == block
    invariant is_written(module, function, @code, blocks.start(block))
    invariant every start in starts { start <= @code.size }
    invariant block < blocks.count()
      or (@code.size > 0
        and @code[@code.size - 1] is :jump(_) | :leave(_)
        and every start in starts { start < @code.size })

    starts.push(number(@code.size))
    @write_block(module, function, numbered, block)
  }

  redirect_jumps(edit @code, blocks.block_at, starts)
}

fn redirect_jumps(edit code: [Instruction], block_at: [u32], starts: [u32]) {
  proved require every instruction in code { well_formed.jumps_below(instruction, block_at.size) }
  proved require every block in block_at { block < starts.size }
  proved require every start in starts { start < code.size }
  claim never panics
  claim heap_news(code) == heap_news(old code)
  claim every at, instruction in code { is_redirected((old code)[at], instruction, code.size) }

  for position in 0..code.size {
    if code[position].destination() is some(earlier) {
      code[position] = code[position].with_destination(starts[block_at[earlier]])
    }
  }
}

spec fn is_redirected(before: Instruction, after: Instruction, limit: Int) -> Bool {
  well_formed.jumps_below(after, limit)
    and after == before.with_destination(after.destination() else 0)
}

fn Writer.write_block(
  edit self,
  module: Module,
  function: Function,
  numbered: Values,
  block: Size,
) {
  spec last = function.code[numbered.blocks.end(block) - 1]

  proved require @is_for(module, function, numbered) and block < numbered.blocks.count()
  proved require is_written(module, function, @code, numbered.blocks.start(block))
  claim never panics except [too_large, wrong_class]
  claim @is_for(module, function, numbered) and @code.size >= old @code.size
  claim is_written(module, function, @code, numbered.blocks.end(block))
  claim ends_as(@code, last) and (last.falls_through() or @code.size > old @code.size)

  claim @owes_nothing() and @made_in_block.is_empty()

  // The block's code writes each field of each split object that it makes, unless it returns.
  claim every position in numbered.blocks.start(block)..numbered.blocks.end(block) {
    every register: Register {
      not is_field_made_at(module, function, numbered, @first_registers, position, register)
        or writes_or_returns(@code, old @code.size, register)
    }
  }

  start = numbered.blocks.start(block)
  for position in start..numbered.blocks.end(block) {
    // Each field that was made so far still owes its zero, or has been written.
    invariant every earlier in start..position {
      every register: Register {
        not is_field_made_at(module, function, numbered, @first_registers, earlier, register)
          or @owes_zero.get(register) == true
          or writes_or_returns(@code, old @code.size, register)
      }
    }

    // The new code stands for the old, up to this instruction.
    invariant is_written(module, function, @code, position)
    invariant position == start
      or function.code[position - 1].falls_through()
      or (ends_as(@code, function.code[position - 1])
        and @made_in_block.is_empty()
        and @code.size > old @code.size)

    instruction = function.code[position]
    if instruction.destination() is not none { @pay_zeros() }
    if @translate(
      module,
      function,
      instruction,
      numbered.operands(position),
      numbered.results[position],
    ) is some(written) {
      @code.push(written)
    }
  }

  @pay_zeros()
}

// Whether the register is a field of a split object whose `new` is at the position.
spec fn is_field_made_at(
  module: Module,
  function: Function,
  numbered: Values,
  first_registers: [Register?],
  position: Int,
  register: Register,
) -> Bool {
  function.code.get(position) is some(:new_in_frame(target, _, _))
    and function.registers.get(target) is some(:object(class))
    and numbered.results.get(position) is some(made)
    and made != values.null
    and first_registers.get(made) is some(some(first))
    and first <= register < first + (module.classes.get(class)?.fields.size else 0)
}

spec fn writes_or_returns(code: [Instruction], from: Size, register: Register) -> Bool {
  any at in from..code.size { code[at].target() == register or code[at] is :leave(_) }
}

fn Writer.pay_zeros(edit self) {
  claim never panics
  claim @owes_nothing() and @made_in_block.is_empty() and @owes_zero.size == old @owes_zero.size
  claim adds_zeros(old @code, @code, @owes_zero.size)
  claim if old @made_in_block.is_empty() { @code == old @code }
  claim every register, is_owed in old @owes_zero {
    not is_owed or any at in old @code.size..@code.size {
      @code[at] is :constant(zeroed, 0) and zeroed == register
    }
  }

  for register in @made_in_block {
    invariant every other, was_owed in old @owes_zero {
      not was_owed or @owes_zero[other] or any at in old @code.size..@code.size {
        @code[at] is :constant(zeroed, 0) and zeroed == other
      }
    }

    if replace(edit @owes_zero[register], false) { @code.push(:constant(register, 0)) }
  }

  @made_in_block.clear()
}

spec fn adds_zeros(before: [Instruction], after: [Instruction], register_count: Int) -> Bool {
  before.is_prefix_of(after)
    and heap_news(after) == heap_news(before)
    and every at in before.size..after.size {
      after[at] is :constant(register, 0) and register < register_count
    }
}

// What takes the instruction's place, if anything does.
fn Writer.translate(
  edit self,
  module: Module,
  function: Function,
  instruction: Instruction,
  operands: [Value],
  made: Value,
) -> Instruction? {
  proved require can_stand_in(module, function, instruction)
    and @owes_zero.size == function.registers.size
  proved require operands.size == values.operand_count(module, instruction)
  proved require made < @groups.size and every value in operands { value < @groups.size }

  // No jump is taken while a zero is owed.
  proved require instruction.destination() is none or @made_in_block.is_empty()

  claim never panics except [too_large, wrong_class]
  claim @owes_zero.size == old @owes_zero.size
  claim if result is some(written) { can_stand_in(module, function, written) }
  claim if instruction is :new(_) | :jump(_) | :leave(_) {
    result == instruction
  } else {
    result is not some(:new(_))
  }

  claim result is not some(:new_in_frame(_, _, _)) or result == instruction
  claim instruction.falls_through() or @made_in_block.is_empty()

  // A split object's fields all owe a zero from its `new` on.
  claim if instruction is :new_in_frame(target, _, _)
      and made != values.null
      and @first_registers[made] is some(first) {
    function.registers[target] is :object(class)
      and every field in 0..module.classes[class].fields.size {
        @owes_zero.get(first + field) == true
      }
  }

  // A field that owes one reads as zero, whatever an earlier object left in its register.
  claim if instruction is :load(target, _, field)
      and @first_registers[operands[0]] is some(first)
      and (old @owes_zero).get(Int(first) + field) == true {
    result == Instruction.constant(target, 0)
  }

  // The zero is only let off if the register is written, or the function returns.
  claim every register, was_owed in old @owes_zero {
    not was_owed
      or @owes_zero[register]
      or result is some(:leave(_))
      or (result is some(:move(target, _)) and target == register)
  }

  match instruction {
    :new_in_frame(target, _, _) if made == values.null => {
      // It can't run, so it's split unless it's too wide.
      if field_count(module, function, target) > @max_fields { instruction } else { none }
    }
    :new_in_frame(target, _, _) if @first_registers[made] is some(first) => {
      @owe_zeros(first, field_count(module, function, target))
      none
    }
    :move(_, _) if @first_registers[made] is not none => none
    :load(target, _, field) if @first_registers[operands[0]] is some(first) => {
      source = @field_register(first, field)
      if @owes_zero[source] {
        Instruction.constant(target, 0)
      } else {
        Instruction.move(target, source)
      }
    }
    :store(_, field, source) if @first_registers[operands[0]] is some(first) => {
      target = @field_register(first, field)
      @owes_zero[target] = false
      Instruction.move(target, source)
    }
    :binary(target, _, _, _) if operands.any(value => @first_registers[value] is not none) => {
      Instruction.constant(target, Int(@groups[operands[0]] == @groups[operands[1]]))
    }
    :branch(_, destination) if @first_registers[operands[0]] is not none =>
      Instruction.jump(destination)
    :leave(_) => {
      @forget_zeros()
      instruction
    }
    else => instruction
  }
}

fn Writer.owe_zeros(edit self, first: Register, count: Size) {
  claim never panics except [too_large, wrong_class]
  claim @owes_zero.size == old @owes_zero.size
  claim every field in 0..count { @owes_zero.get(first + field) == true }
  claim every register, was_owed in old @owes_zero { not was_owed or @owes_zero[register] }

  for field in 0..count {
    register = @field_register(first, field)
    @made_in_block.push(register)
    @owes_zero[register] = true
  }
}

fn Writer.forget_zeros(edit self) {
  claim never panics
  claim @owes_zero.size == old @owes_zero.size and @made_in_block.is_empty()

  for register in @made_in_block { @owes_zero[register] = false }
  @made_in_block.clear()
}

inline fn Writer.field_register(self, first: Register, field: Size) -> Register {
  if first + field >= @owes_zero.size { wrong_class() }
  number(first + field)
}
