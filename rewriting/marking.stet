// Marks the frame `new`s whose objects a runtime needn't clear.

must only panic explicitly

import graph { Components }
import ../analysis/checks { number, too_large, wrong_class }
import ../analysis/early_reads { Survey }
import ../bytecode { Class, FieldId, Function, Instruction, Module, Position, Register }
import ../report { Allocation }
import ../well_formed

// Whether a frame `new` is at `start`, and the code goes on to store into each of its fields in
// time.
pub spec fn is_filled(classes: [Class], function: Function, start: Int) -> Bool {
  function.code.get(start) is some(:new_in_frame(register, _, _))
    and function.registers.get(register) is some(:object(class))
    and classes.get(class) is some(declared)
    and declared.fields.size > 0
    and every field in 0..declared.fields.size {
      any at in start + 1..function.code.size {
        stores(function.code[at], register, field) and every between in start + 1..at {
          not interrupts(function.code[between], register, declared)
        }
      }
    }
}

spec fn stores(instruction: Instruction, register: Register, field: Int) -> Bool {
  instruction is :store(base, stored, _) and base == register and stored == field
}

spec fn interrupts(instruction: Instruction, register: Register, class: Class) -> Bool {
  instruction is :jump(_) | :branch(_, _) | :leave(_)
    or instruction.target() == register
    or (instruction is :call(_, _, _) | :new(_)
      and any field in class.fields { field.holds != :int })
}

pub spec fn marks_only_filled(classes: [Class], function: Function) -> Bool {
  every position, instruction in function.code {
    instruction is not :new_in_frame(_, _, true) or is_filled(classes, function, position)
  }
}

pub spec fn differs_only_in_marks(before: Function, after: Function) -> Bool {
  after == Function { ..before, code: after.code }
    and after.code.size == before.code.size
    and every at, instruction in after.code { unmarked(instruction) == unmarked(before.code[at]) }
}

spec fn unmarked(instruction: Instruction) -> Instruction {
  :new_in_frame(target, offset, _) = instruction else return instruction
  :new_in_frame(target, offset, false)
}

// This comes last, and uses none of the work that's allowed, so that it changes nothing else.
// A copy only calls what its helper did, so the original's groups still have callees first.
pub fn mark_uncleared(
  module: Module,
  edit functions: [Function],
  edit allocations: [List<Allocation>],
  groups: Components,
) {
  proved require well_formed.module(module)
  proved require groups.labels.size == functions.size == allocations.size == module.functions.size
  proved require every function in functions { well_formed.has_steps_in_range(module, function) }
  claim every id, function in functions {
    differs_only_in_marks((old functions)[id], function)
      and marks_only_filled(module.classes, function)
  }

  survey = Survey(module, functions, groups)
  for id in 0..functions.size {
    chosen = choose(module, functions[id], survey)
    mark(proof_only(module.classes), edit functions[id], chosen)
    report.note_marks(functions[id], edit allocations[id])
  }
}

// The positions of the `new`s to mark, in one of the module's functions once it's optimized.
fn choose(module: Module, function: Function, survey: Survey) -> Set<Position> {
  proved require well_formed.has_steps_in_range(module, function) and survey.is_for(module)
  claim never panics except [too_large, wrong_class]
  claim every start in result { is_filled(module.classes, function, start) }

  var chosen = find_filled(module, function, survey)
  if chosen.is_empty() { return chosen }

  // Even if every field is stored in time, one that's read first has to be zero.
  read_early = early_reads.find(module, function, survey)
  chosen.retain(position => not read_early.has(position))
  chosen
}

// A frame `new`, and the fields that have been stored through its register since.
type Filling { start: Position, stored: Set<FieldId> = Set() }

spec fn Filling.is_so_far(
  self,
  module: Module,
  function: Function,
  register: Register,
  end: Int,
) -> Bool {
  @start < end <= function.code.size
    and function.code[@start] is :new_in_frame(target, _, _)
    and target == register
    and function.registers.get(register) is some(:object(class))
    and class < module.classes.size
    and (every at in @start + 1..end { function.code[at].target() != register })
    and every field in @stored {
      field < module.classes[class].fields.size
        and any at in @start + 1..end { stores(function.code[at], register, field) }
    }
}

// The frame `new`s that have all of their fields stored in time.
fn find_filled(module: Module, function: Function, survey: Survey) -> Set<Position> {
  proved require well_formed.has_steps_in_range(module, function) and survey.is_for(module)
  claim never panics except [too_large, wrong_class]
  claim every start in result { is_filled(module.classes, function, start) }

  var filled = Set<Position>(), fillings = Map<Register, Filling>()
  var after_jump = 0, after_collector = 0
  for position, instruction in function.code {
    invariant every start in filled { is_filled(module.classes, function, start) }
    invariant every at in after_jump..position {
      function.code[at] is not :jump(_) | :branch(_, _) | :leave(_)
    }

    invariant every at in after_collector..position {
      function.code[at] is not :call(_, _, _) | :new(_)
    }

    invariant every register, filling in fillings {
      filling.is_so_far(module, function, register, position)
    }

    match instruction {
      :jump(_) | :branch(_, _) | :leave(_) => after_jump = position + 1
      :call(_, _, _) | :new(_) => after_collector = position + 1
      :store(base, field, _) => if edit fillings.get(base) is some(filling) {
        class = function.class_of(base)
        field_count = module.classes[class].fields.size
        if field >= field_count { wrong_class() }
        is_last = filling.stored.add(field) and filling.stored.size == field_count
        is_in_time = filling.start >= after_jump
          and (filling.start >= after_collector or not survey.is_holder[class])
        if is_last and is_in_time {
          proof pigeonhole_in_range(filling.stored.keys(), each => each, 0, field_count)
          filled.add(filling.start)
        }
      }
      else => {}
    }

    if instruction is :new_in_frame(target, _, _) {
      fillings[target] = Filling { start: number(position) }
    } else if instruction.target() is some(target) {
      _ = fillings.swap_remove(target)
    }
  }

  filled
}

fn mark(classes: ProofOnly<List<Class>>, edit function: Function, chosen: Set<Position>) {
  proved require every start in chosen { is_filled(classes, function, start) }
  claim never panics except [too_large]
  claim differs_only_in_marks(old function, function) and marks_only_filled(classes, function)

  for position in 0..number(function.code.size) {
    if function.code[position] is :new_in_frame(target, offset, _) {
      function.code[position] = :new_in_frame(target, offset, chosen.has(position))
    }
  }
}
