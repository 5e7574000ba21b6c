// Marks the frame `new`s whose objects a runtime needn't clear.

import ../analysis/early_reads { Survey }
import ../analysis/limits { number, wrong_class }
import ../bytecode { FieldId, Function, Module, Position, Register }

// The positions of the `new`s to mark, in a function of the optimized module.
pub fn choose(module: Module, function: Function, survey: Survey) -> List<Position> {
  var chosen = find_filled(module, function, survey.is_holder)
  if chosen.is_empty() { return chosen }

  // Even if every field is stored in time, one that's read first has to be zero.
  read_early = early_reads.find(module, function, survey)
  chosen.retain(position => not read_early.has(position))
  chosen
}

// A frame `new`, and the fields that have been stored through its register since.
type Filling { start: Position, stored: Set<FieldId> = Set() }

// The frame `new`s that have all of their fields stored in time.
fn find_filled(module: Module, function: Function, is_holder: [Bool]) -> List<Position> {
  var filled = List<Position>(), fillings = Map<Register, Filling>()
  var after_jump = 0, after_collector = 0
  for position, instruction in function.code {
    match instruction {
      :jump(_) | :branch(_, _) | :leave(_) => after_jump = position + 1
      :call(_, _, _) | :new(_) => after_collector = position + 1
      :store(base, field, _) => if edit fillings.get(base) is some(filling) {
        class = function.class_of(base)
        field_count = module.classes[class].fields.size
        if field >= field_count { wrong_class() }
        is_last = filling.stored.add(field) and filling.stored.size == field_count
        is_in_time =
          filling.start >= after_jump and (filling.start >= after_collector or not is_holder[class])
        if is_last and is_in_time { filled.push(filling.start) }
      }
      else => {}
    }

    if instruction is :new_in_frame(target, _, _) {
      fillings[target] = Filling { start: number(position) }
    } else if instruction.target() is some(target) {
      _ = fillings.swap_remove(target)
    }
  }

  filled
}

pub fn mark(edit function: Function, chosen: [Position]) {
  for position in chosen {
    if function.code[position] is :new_in_frame(target, offset, _) {
      function.code[position] = :new_in_frame(target, offset, true)
    }
  }
}
