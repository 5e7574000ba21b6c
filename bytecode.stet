// The object bytecode: a typed register machine with classes, globals and calls.
//
// Every register, field and global holds one word, which is an integer or a reference to an object
// of one class. All of them start as zero, and a zero reference is null.

pub module

// Each of these is a position in a list of a Module, a Function or a Class.
pub type ClassId = u32
pub type FieldId = u32
pub type GlobalId = u32
pub type ExternId = u32
pub type FunctionId = u32
pub type Register = u32
pub type Position = u32  // in a function's code

pub type Type = int | object(ClassId)

// A field or a global.
pub data Variable { name: Text, holds: Type }
pub data Class { name: Text, fields: List<Variable> }
pub data Signature { parameters: List<Type> = [], returns: Type? = none }

// Unknown code, which may keep, change or hand back any object that it can reach.
pub data Extern { name: Text, signature: Signature }

// Arithmetic wraps, and a comparison gives 1 or 0. Only `equal` takes references.
pub table Operator | symbol: Str {
  add              | "+"
  subtract         | "-"
  multiply         | "*"
  divide           | "/"
  less             | "<"
  equal            | "=="
}

pub type Callee = function(FunctionId) | extern(ExternId)

// An instruction owns no memory, so a call's arguments are kept in its function's `arguments`.
pub type Instruction =
  | constant(target: Register, value: Int)  // For a reference, the value has to be 0.
  | move(target: Register, source: Register)
  | binary(target: Register, operator: Operator, left: Register, right: Register)
  | new(target: Register)  // The object has the target's class, and all its fields are zero.
  // The same, at that word of the call's frame. If it's uncleared, its fields may hold anything.
  | new_in_frame(target: Register, offset: u32, is_uncleared: Bool)
  | load(target: Register, base: Register, field: FieldId)
  | store(base: Register, field: FieldId, source: Register)
  | load_global(target: Register, global: GlobalId)
  | store_global(global: GlobalId, source: Register)
  | call(target: Register?, callee: Callee, first_argument: u32)
  | jump(destination: Position)
  | branch(condition: Register, destination: Position)  // It jumps unless the condition is zero.
  | leave(source: Register?)                            // It returns to the caller.

pub data Function {
  name: Text,
  signature: Signature = Signature {},
  registers: List<Type> = [],       // The parameters come first.
  register_names: List<Text> = [],  // Only for people, so it may be shorter than `registers`.
  frame_words: u32 = 0,
  code: List<Instruction> = [],
  arguments: List<Register> = [],
}

pub data Module {
  classes: List<Class> = [],
  globals: List<Variable> = [],
  externs: List<Extern> = [],
  functions: List<Function> = [],
}

// An instruction of a module.
pub data Place { function: FunctionId, position: Position }

// The storage that an object takes. One with no fields still needs an address of its own.
pub fn Class.words(self) -> Int {
  claim result >= 1 and result >= @fields.size

  max(@fields.size, 1)
}

pub fn Class.can_hold_objects(self) -> Bool { @fields.any(field => field.holds != :int) }

// The register that the instruction writes, after it has read its operands.
pub fn Instruction.target(self) -> Register? {
  match self {
    :constant(target, _) | :move(target, _) | :binary(target, _, _, _) => target
    :new(target) | :new_in_frame(target, _, _) | :load(target, _, _) => target
    :load_global(target, _) => target
    :call(target, _, _) => target
    :store(_, _, _) | :store_global(_, _) | :jump(_) | :branch(_, _) | :leave(_) => none
  }
}

pub fn Instruction.destination(self) -> Position? {
  if self is :jump(destination) | :branch(_, destination) { destination } else { none }
}

// A jump or a branch that goes somewhere else. Any other instruction is returned as it is.
pub fn Instruction.with_destination(self, destination: Position) -> Instruction {
  match self {
    :jump(_) => :jump(destination)
    :branch(condition, _) => :branch(condition, destination)
    else => self
  }
}

pub fn Instruction.falls_through(self) -> Bool { self is not :jump(_) | :leave(_) }

pub fn Function.add_register(edit self, holds: Type) -> Register {
  @registers.push(holds)
  u32(@registers.size - 1)
}

pub fn Function.add_call(edit self, target: Register?, callee: Callee, arguments: [Register]) {
  @code.push(:call(target, callee, u32(@arguments.size)))
  @arguments.extend(arguments)
}

// The functions from here on expect a module that the verifier accepts.

// The class of a register that holds references.
pub fn Function.class_of(self, register: Register) -> ClassId {
  :object(class) = @registers[register] else panic("the register holds an integer")
  class
}

pub inline fn Module.signature_of(self, callee: Callee) -> read Signature {
  match callee {
    :function(id) => @functions[id].signature
    :extern(id) => @externs[id].signature
  }
}

pub fn Module.name_of(self, callee: Callee) -> Str {
  match callee {
    :function(id) => @functions[id].name
    :extern(id) => @externs[id].name
  }
}

// The registers that one of the caller's calls passes.
pub inline fn Module.arguments_of(
  self,
  caller: Function,
  callee: Callee,
  first: u32,
) -> [Register] {
  caller.arguments[first..Int(first) + @signature_of(callee).parameters.size]
}

pub fn Module.find_function(self, name: Str) -> FunctionId? {
  u32(try @functions.find_where(function => function.name == name))
}
