// Reads and prints modules as text, with one declaration or instruction on each line. README.md
// has the syntax.

pub module

part assembly_reading

import scan { Scanner }
import ./bytecode { Callee, Class, Extern, FieldId, Function, Instruction, Module, Operator }
import ./bytecode { Position, Register, Signature, Type, Variable }
import ./verifier

// Returns text that `parse` reads back as the same code, as long as the module's names are distinct
// words that it allows: it refuses a class called int, and a register called new or null, or with a
// % and another's number. A register that has no name is written by its number, as in %7.
pub fn print(module: Module) -> Text fails verifier.Invalid {
  verifier.verify(module)
  var out = ""
  for class in module.classes {
    fields = class.fields.map(field => " {field.name}: {type_name(module, field.holds)}")
    out.add("class {class.name} \{{fields.join(",")} }\n")
  }

  for global in module.globals {
    out.add("global {global.name}: {type_name(module, global.holds)}\n")
  }

  for extern in module.externs {
    parameters = extern.signature.parameters.map(holds => "{type_name(module, holds)}").join(", ")
    out.add("extern {extern.name}({parameters}){result_text(module, extern.signature)}\n")
  }

  for function in module.functions { print_function(edit out, module, function) }
  out
}

fn print_function(edit out: Text, module: Module, function: Function) {
  declared = List.filled_by(function.registers.size, register => {
    "{register_name(function, u32(register))}: {type_name(module, function.registers[register])}"
  })

  count = function.signature.parameters.size
  out.add("\nfn {function.name}({declared[..count].join(", ")})")
  out.add("{result_text(module, function.signature)} \{\n")
  if function.frame_words > 0 { out.add("  frame {function.frame_words}\n") }
  for some_locals in declared[count..].chunks(6) { out.add("  var {some_locals.join(", ")}\n") }

  var is_destination = List.filled(function.code.size, false)
  for instruction in function.code {
    if instruction.destination() is some(position) { is_destination[position] = true }
  }

  for position, instruction in function.code {
    if is_destination[position] { out.add("L{position}:\n") }
    out.add("  {instruction_text(module, function, instruction)}\n")
  }

  out.add("}\n")
}

// One instruction of a function, in a module that the verifier accepts.
pub fn instruction_text(module: Module, function: Function, instruction: Instruction) -> Text {
  action = action_text(module, function, instruction)
  target = instruction.target() else return action
  "{register_name(function, target)} = {action}"
}

fn action_text(module: Module, function: Function, instruction: Instruction) -> Text {
  match instruction {
    :constant(target, value) => if function.registers[target] == :int { "{value}" } else { "null" }
    :move(_, source) => register_name(function, source)
    :binary(_, operator, left, right) => {
      "{register_name(function, left)} {operator.symbol} {register_name(function, right)}"
    }
    :new(target) => "new {type_name(module, function.registers[target])}"
    :new_in_frame(target, at, is_uncleared) => {
      mark = if is_uncleared { " uncleared" } else { "" }
      "new {type_name(module, function.registers[target])} at {at}{mark}"
    }
    :load(_, base, field) => field_text(module, function, base, field)
    :store(base, field, source) => {
      "{field_text(module, function, base, field)} = {register_name(function, source)}"
    }
    :load_global(_, global) => "@{module.globals[global].name}"
    :store_global(global, source) => {
      "@{module.globals[global].name} = {register_name(function, source)}"
    }
    :call(_, callee, first) => {
      arguments = module.arguments_of(function, callee, first)
      "{module.name_of(callee)}({arguments.map(each => register_name(function, each)).join(", ")})"
    }
    :jump(position) => "goto L{position}"
    :branch(condition, position) => "if {register_name(function, condition)} goto L{position}"
    :leave(some(source)) => "return {register_name(function, source)}"
    :leave(none) => "return"
  }
}

fn field_text(module: Module, function: Function, base: Register, field: FieldId) -> Text {
  "{register_name(function, base)}.{module.classes[function.class_of(base)].fields[field].name}"
}

fn register_name(function: Function, register: Register) -> Text {
  if function.register_names.get(register) is some(name) and not name.is_empty() { return name }
  "%{register}"
}

fn result_text(module: Module, signature: Signature) -> Text {
  if signature.returns is some(returned) { " -> {type_name(module, returned)}" } else { "" }
}

fn type_name(module: Module, named: Type) -> Str {
  match named {
    :int => "int"
    :object(class) => module.classes[class].name
  }
}
