// What it means for a module to be well formed. The verifier is proved to accept exactly these
// modules, and the rest of the package relies on nothing more.

import ./bytecode { Callee, FieldId, Function, Instruction, Module, Register, Signature, Type }

pub spec fn module(checked: Module) -> Bool {
  (every class in checked.classes {
    every field in class.fields { is_known(checked, field.holds) }
  })
    and (every global in checked.globals { is_known(checked, global.holds) })
    and (every extern in checked.externs { signature(checked, extern.signature) })
    and (every each_function in checked.functions { function(checked, each_function) })
}

pub spec fn is_known(within: Module, named: Type) -> Bool {
  if named is :object(class) { class < within.classes.size } else { true }
}

pub spec fn signature(within: Module, checked: Signature) -> Bool {
  (every parameter in checked.parameters { is_known(within, parameter) })
    and if checked.returns is some(returned) { is_known(within, returned) } else { true }
}

pub spec fn function(within: Module, checked: Function) -> Bool {
  signature(within, checked.signature)
    and (every register in checked.registers { is_known(within, register) })
    and checked.signature.parameters.is_prefix_of(checked.registers)
    and (every step in checked.code { instruction(within, checked, step) })
    and checked.code.last() is some(:jump(_) | :leave(_))
}

pub spec fn instruction(within: Module, owner: Function, checked: Instruction) -> Bool {
  types = owner.registers
  match checked {
    :constant(target, value) => target < types.size and (value == 0 or types[target] == :int)
    :move(target, source) => source < types.size and types.get(target) == types[source]
    :binary(target, operator, left, right) => types.get(target) == Type.int
      and left < types.size
      and types.get(right) == types[left]
      and (operator == :equal or types[left] == :int)
    :new(target) => types.get(target) is some(:object(class)) and class < within.classes.size
    :new_in_frame(target, offset, _) => types.get(target) is some(:object(class))
      and class < within.classes.size
      and offset + max(1, within.classes[class].fields.size) <= owner.frame_words
    :load(register, base, field) | :store(base, field, register) => {
      types.get(base) is some(:object(class))
        and class < within.classes.size
        and field < within.classes[class].fields.size
        and types.get(register) == within.classes[class].fields[field].holds
    }
    :load_global(register, global) | :store_global(global, register) => {
      global < within.globals.size and types.get(register) == within.globals[global].holds
    }
    :call(target, :function(id), first) => {
      id < within.functions.size and call(owner, target, within.functions[id].signature, first)
    }
    :call(target, :extern(id), first) => {
      id < within.externs.size and call(owner, target, within.externs[id].signature, first)
    }
    :jump(destination) => destination < owner.code.size
    :branch(condition, destination) => condition < types.size and destination < owner.code.size
    :leave(some(source)) => source < types.size and owner.signature.returns == types[source]
    :leave(none) => owner.signature.returns is none
  }
}

pub spec fn call(owner: Function, target: Register?, callee: Signature, first: Int) -> Bool {
  0 <= first
    and first + callee.parameters.size <= owner.arguments.size
    and (every index, parameter in callee.parameters {
      owner.registers.get(owner.arguments[first + index]) == parameter
    })
    and if target is some(register) {
      register < owner.registers.size and callee.returns == owner.registers[register]
    } else {
      true
    }
}

// The part of being well formed that the analysis needs: every number is in range, whatever the
// types are. It's also what's proved of a function between two rounds of splitting.
pub spec fn is_in_range(within: Module, checked: Function) -> Bool {
  checked.signature.parameters.size <= checked.registers.size
    and (every step in checked.code { has_operands(within, checked, step) })
    and has_destinations(checked.code)
}

// The part of that which is about each instruction by itself. It's what marking needs.
pub spec fn has_steps_in_range(within: Module, checked: Function) -> Bool {
  every step in checked.code {
    has_operands(within, checked, step) and jumps_below(step, checked.code.size)
  }
}

pub spec fn has_destinations(code: [Instruction]) -> Bool {
  code.size > 0
    and code[code.size - 1] is :jump(_) | :leave(_)
    and every step in code { jumps_below(step, code.size) }
}

pub spec fn jumps_below(checked: Instruction, limit: Int) -> Bool {
  if checked is :jump(destination) | :branch(_, destination) { destination < limit } else { true }
}

pub spec fn has_operands(within: Module, owner: Function, checked: Instruction) -> Bool {
  count = owner.registers.size
  match checked {
    :constant(only, _) | :load_global(only, _) | :store_global(_, only) => only < count
    :branch(only, _) | :leave(some(only)) => only < count
    :move(target, source) => target < count and source < count
    :binary(target, _, left, right) => target < count and left < count and right < count
    :new(target) | :new_in_frame(target, _, _) => holds_object(within, owner, target)
    :load(other, base, _) | :store(base, _, other) => {
      other < count and holds_object(within, owner, base)
    }
    :call(target, callee, first) => (if target is some(register) { register < count } else { true })
      and arity(within, callee) is some(passed)
      and first + passed <= owner.arguments.size
      and every at in first..first + passed { owner.arguments[at] < count }
    :jump(_) | :leave(none) => true
  }
}

pub spec fn holds_object(within: Module, owner: Function, register: Register) -> Bool {
  owner.registers.get(register) is some(:object(class)) and class < within.classes.size
}

// How many arguments the callee takes, if it exists.
pub spec fn arity(within: Module, callee: Callee) -> Int? {
  match callee {
    :function(id) => within.functions.get(id)?.signature.parameters.size
    :extern(id) => within.externs.get(id)?.signature.parameters.size
  }
}
