// Breaks objects into a register for each field, which is known as scalar replacement.
//
// An object can be split if every register that holds it can hold nothing else there, not even
// null, and it's never stored or passed on. Such a register always has the `new`'s latest object:
// one that carried an earlier object past the `new` would have had another value the first time.

import graph { UnionFind }
import ../analysis/values { Value, Values }
import ../bytecode { Function, Instruction, Module, Register }

// A `new_in_frame` that was removed, by its offset, and the register of its first field.
pub data Split { offset: u32, first: Register }

// Splits what it can of the objects in the function's frame. What they held is then in registers,
// so another call may be able to split that too.
pub fn split_objects(module: Module, edit function: Function, numbered: Values) -> List<Split> {
  groups = group_values(function, numbered)
  var splits = List<Split>(), first_of_group = List<Register?>.filled(numbered.count, none)
  for position in 0..function.code.size {
    :new_in_frame(target, offset) = function.code[position] else continue
    made = numbered.results[position]
    if made != values.null and not groups.is_simple[groups.of[made]] { continue }
    first = add_field_registers(module, edit function, target)
    if made != values.null { first_of_group[groups.of[made]] = first }
    splits.push(Split { offset, first })
  }

  if splits.is_empty() { return splits }
  var writer = Writer {
    first_registers: groups.of.map(group => first_of_group[group]),
    groups: groups.of,
    owes_zero: List.filled(function.registers.size, false),
  }

  writer.write_function(module, function, numbered)
  function.code = take writer.code
  splits
}

// Values that are merged belong to one group. It's simple if they all come from one instruction,
// and they're only used to reach fields, or are moved, compared or tested.
type Groups { of: List<Size>, is_simple: List<Bool> }

fn group_values(function: Function, numbered: Values) -> Groups {
  var sets = UnionFind(), is_merged = List.filled(numbered.count, false)
  for merge in numbered.merges {
    _ = sets.union(merge.source, merge.merged)
    is_merged[merge.merged] = true
  }

  of = List.filled_by(numbered.count, value => sets.find(value))
  var origins = List.filled(numbered.count, 0)
  for value, group in of { origins[group] += Int(not is_merged[value]) }
  var is_simple = origins.map(count => count == 1)
  for position, instruction in function.code {
    match instruction {
      :store(_, _, _) => is_simple[of[numbered.operands(position)[1]]] = false
      :store_global(_, _) | :call(_, _, _) | :leave(_) => {
        for value in numbered.operands(position) { is_simple[of[value]] = false }
      }
      :load(_, _, _) | :move(_, _) | :binary(_, _, _, _) | :branch(_, _) => {}
      :constant(_, _) | :new(_) | :new_in_frame(_, _) | :load_global(_, _) | :jump(_) => {}
    }
  }

  Groups { of, is_simple }
}

// If the object's register has a name, such as p, a field's is like p_x%7.
fn add_field_registers(module: Module, edit function: Function, object: Register) -> Register {
  first = u32(function.registers.size)
  for field in module.classes[function.class_of(object)].fields {
    register = function.add_register(field.holds)
    if function.register_names.get(object) is some(name) and not name.is_empty() {
      field_name = "{name}_{field.name}%{register}"
      function.register_names.grow_to(Int(register) + 1, "")
      function.register_names[register] = field_name
    }
  }

  first
}

// A field is usually written straight after its `new`, so zeroing it is put off until it's read or
// the block ends, and is dropped if it's written first.
type Writer {
  first_registers: List<Register?>,  // by value, if its object is split
  groups: List<Size>,                // by value
  owes_zero: List<Bool>,             // by register
  made_in_block: List<Register> = [],
  code: List<Instruction> = [],
}

fn Writer.write_function(edit self, module: Module, function: Function, numbered: Values) {
  blocks = numbered.blocks
  @code.reserve(function.code.size)
  starts = List.filled_by(blocks.count(), block => {
    start = u32(@code.size)
    for position in blocks.start(block)..blocks.end(block) {
      instruction = function.code[position]
      if instruction.destination() is not none { @pay_zeros() }
      @write(module, function, instruction, numbered.operands(position), numbered.results[position])
    }

    @pay_zeros()
    start
  })

  for edit instruction in @code {
    if instruction.destination() is some(earlier) {
      instruction = instruction.with_destination(starts[blocks.block_at[earlier]])
    }
  }
}

fn Writer.pay_zeros(edit self) {
  for register in @made_in_block {
    if replace(edit @owes_zero[register], false) { @code.push(:constant(register, 0)) }
  }

  @made_in_block.clear()
}

fn Writer.write(
  edit self,
  module: Module,
  function: Function,
  instruction: Instruction,
  operands: [Value],
  made: Value,
) {
  match instruction {
    :new_in_frame(_, _) if made == values.null => {}  // It can't run.
    :new_in_frame(target, _) if @first_registers[made] is some(first) => {
      for field in 0..module.classes[function.class_of(target)].fields.size {
        @owes_zero[first + field] = true
        @made_in_block.push(u32(first + field))
      }
    }
    :move(_, _) if @first_registers[made] is not none => {}
    :load(target, _, field) if @first_registers[operands[0]] is some(first) => {
      source = first + field
      @code.push(if @owes_zero[source] { :constant(target, 0) } else { :move(target, source) })
    }
    :store(_, field, source) if @first_registers[operands[0]] is some(first) => {
      @owes_zero[first + field] = false
      @code.push(:move(first + field, source))
    }
    :binary(target, _, _, _) if operands.any(value => @first_registers[value] is not none) => {
      @code.push(:constant(target, Int(@groups[operands[0]] == @groups[operands[1]])))
    }
    :branch(_, destination) if @first_registers[operands[0]] is not none => {
      @code.push(:jump(destination))
    }
    :leave(_) => {
      @made_in_block.clear()
      @code.push(instruction)
    }
    else => @code.push(instruction)
  }
}
