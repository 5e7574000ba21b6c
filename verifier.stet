// Checks that a module is well formed, so that the rest of the package can trust its numbers and
// its types.

pub module

import ./bytecode { Callee, FieldId, Function, Instruction, Module, Register, Signature, Type }
import ./well_formed

pub table Problem   | message: Str {
  unknown_class     | "a type names a class that doesn't exist"
  unknown_register  | "the register doesn't exist"
  unknown_field     | "the field doesn't exist"
  unknown_global    | "the global doesn't exist"
  unknown_callee    | "the function that's called doesn't exist"
  missing_arguments | "the call's arguments run past the end of the function's list"
  wrong_type        | "an operand has the wrong type"
  wrong_parameters  | "the first registers don't match the parameters"
  jump_outside      | "the jump leaves the function"
  outside_frame     | "the object doesn't fit in the frame"
  runs_off_end      | "the code doesn't end with a return or a jump"
}

// `name` is the declaration at fault, and `position` is its instruction, if one is to blame.
pub data Invalid { name: Text, position: Int? = none, problem: Problem }

Invalid is Shown {
  fn text(self) -> Text {
    if @position is some(position) { return "{@name}, instruction {position}: {@problem.message}" }
    "{@name}: {@problem.message}"
  }
}

// It doesn't check that objects in frames are used safely. The machine does, as it runs.
pub fn verify(module: Module) fails Invalid {
  claim never panics
  claim terminates
  claim succeeds == well_formed.module(module)
  claim if fails refusal { is_to_blame(module, refusal) }

  for class in module.classes {
    for field in class.fields { check_type(module, class.name, field.holds) }
  }

  for global in module.globals { check_type(module, global.name, global.holds) }
  for extern in module.externs { check_signature(module, extern.name, extern.signature) }
  for function in module.functions { check_function(module, function) }
}

// Whether the refusal names a declaration that really is malformed.
spec fn is_to_blame(module: Module, refusal: Invalid) -> Bool {
  module.functions.any(function => is_function_to_blame(module, function, refusal))
    or module.classes.any(class => {
      class.name == refusal.name
        and class.fields.any(field => not well_formed.is_known(module, field.holds))
    })
    or module.globals.any(global => {
      global.name == refusal.name and not well_formed.is_known(module, global.holds)
    })
    or module.externs.any(extern => {
      extern.name == refusal.name and not well_formed.signature(module, extern.signature)
    })
}

// Only a problem with the function as a whole may come without a position.
spec fn is_function_to_blame(module: Module, function: Function, refusal: Invalid) -> Bool {
  if function.name != refusal.name or well_formed.function(module, function) { return false }
  position = refusal.position
    else return refusal.problem is :unknown_class | :wrong_parameters | :runs_off_end

  function.code.get(position) is some(instruction)
    and not well_formed.instruction(module, function, instruction)
}

fn check_type(module: Module, name: Str, checked: Type) fails Invalid {
  if checked is :object(class) and class >= module.classes.size {
    fail Invalid { name, problem: :unknown_class }
  }
}

fn check_signature(module: Module, name: Str, signature: Signature) fails Invalid {
  for parameter in signature.parameters { check_type(module, name, parameter) }
  if signature.returns is some(returned) { check_type(module, name, returned) }
}

fn check_function(module: Module, function: Function) fails Invalid {
  claim succeeds == well_formed.function(module, function)
  claim if fails refusal { is_function_to_blame(module, function, refusal) }

  name = function.name
  check_signature(module, name, function.signature)
  for register in function.registers { check_type(module, name, register) }

  parameters = function.signature.parameters
  if function.registers.first_items(parameters.size) != parameters {
    fail Invalid { name, problem: :wrong_parameters }
  }

  for position, instruction in function.code {
    check_instruction(module, function, instruction) catch problem {
      fail Invalid { name, position, problem }
    }
  }

  last = function.code.last() else fail Invalid { name, problem: :runs_off_end }
  if last.falls_through() { fail Invalid { name, problem: :runs_off_end } }
}

fn check_instruction(module: Module, function: Function, instruction: Instruction) fails Problem {
  claim succeeds == well_formed.instruction(module, function, instruction)

  if instruction.destination() is some(destination) and destination >= function.code.size {
    fail :jump_outside
  }

  match instruction {
    :constant(target, value) => if type_of(function, target) != :int and value != 0 {
      fail :wrong_type
    }
    :move(target, source) => check_holds(function, target, type_of(function, source))
    :binary(target, operator, left, right) => {
      operand = if operator == :equal { type_of(function, left) } else { Type.int }
      check_holds(function, left, operand)
      check_holds(function, right, operand)
      check_holds(function, target, :int)
    }
    :new(target) => _ = class_in(module, function, target)
    :new_in_frame(target, offset, _) => {
      words = class_in(module, function, target).words()
      if words > Int(function.frame_words) - offset { fail :outside_frame }
    }
    :load(register, base, field) | :store(base, field, register) => {
      check_holds(function, register, field_type(module, function, base, field))
    }
    :load_global(register, id) | :store_global(id, register) => {
      global = module.globals.get(id) else fail :unknown_global
      check_holds(function, register, global.holds)
    }
    :call(target, callee, first) => check_call(module, function, target, callee, first)
    :jump(_) => {}
    :branch(condition, _) => _ = type_of(function, condition)
    :leave(some(source)) => if function.signature.returns != type_of(function, source) {
      fail :wrong_type
    }
    :leave(none) => if function.signature.returns is not none { fail :wrong_type }
  }
}

fn check_call(
  module: Module,
  function: Function,
  target: Register?,
  callee: Callee,
  first_argument: u32,
) fails Problem {
  signature = match callee {
    :function(id) => (module.functions.get(id) else fail :unknown_callee).signature
    :extern(id) => (module.externs.get(id) else fail :unknown_callee).signature
  }

  if Int(first_argument) + signature.parameters.size > function.arguments.size {
    fail :missing_arguments
  }

  for index, parameter in signature.parameters {
    check_holds(function, function.arguments[first_argument + index], parameter)
  }

  if target is some(register) and signature.returns != type_of(function, register) {
    fail :wrong_type
  }
}

fn type_of(function: Function, register: Register) -> Type fails Problem {
  function.registers.get(register) else fail :unknown_register
}

fn check_holds(function: Function, register: Register, wanted: Type) fails Problem {
  if type_of(function, register) != wanted { fail :wrong_type }
}

fn class_in(module: Module, function: Function, register: Register) -> read bytecode.Class {
  :object(class) = type_of(function, register) else fail Problem.wrong_type
  module.classes.get(class) else fail Problem.unknown_class
}

fn field_type(module: Module, function: Function, base: Register, field: FieldId) -> Type {
  (class_in(module, function, base).fields.get(field) else fail Problem.unknown_field).holds
}
