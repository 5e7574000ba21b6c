// A reference interpreter. It defines what the bytecode means, counts allocations, and stops at any
// unsafe use of an object in a frame. It never frees memory, so it's for trying modules out.

pub module

import ./bytecode { Class, ClassId, ExternId, FieldId, Function, FunctionId, Instruction, Module }
import ./bytecode { Operator, Register, Type }
import ./verifier

pub table Fault        | message: Str {
  null_reference       | "a field of null was used"
  division_by_zero     | "a number was divided by zero"
  out_of_fuel          | "the call used up its fuel"
  stale_reference      | "an object was used after its storage was given to another"
  uncleared_field      | "a field of an uncleared object was read before it was written"
  frame_object_escaped | "an object in a frame was put where it could outlive the frame"
  bad_value            | "the host gave a value that doesn't fit the module's declarations"
}

Fault is Shown {
  fn text(self) -> Text { @message }
}

// `depth` is 0 on the heap, and otherwise the depth of the call whose frame has the object.
type Object { class: ClassId, first_word: Int, depth: Int, is_stale: Bool = false }

// The objects and the globals. A reference is 0 for null, and otherwise an object's serial number.
pub type Memory {
  classes: List<Class>,
  objects: List<Object> = [],
  words: List<Int> = [],
  is_uncleared: List<Bool> = [],  // by word, until it's written
  pub readonly globals: List<Int>,
}

// These four are for the host, which can only use objects on the heap.

pub fn Memory.allocate(edit self, class: ClassId) -> Int fails Fault {
  if class >= @classes.size { fail :bad_value }
  @add_object(class, 0)
}

pub fn Memory.class_of(self, reference: Int) -> ClassId fails Fault {
  if reference == 0 { fail :null_reference }
  if not 1 <= reference <= @objects.size or @depth_of(reference) != 0 { fail :bad_value }
  @objects[reference - 1].class
}

pub fn Memory.get(self, reference: Int, field: FieldId) -> Int fails Fault {
  _ = @field_type(reference, field)
  @words[@address(reference, field)]
}

pub fn Memory.set(edit self, reference: Int, field: FieldId, value: Int) fails Fault {
  @check_from_host(@field_type(reference, field), value)
  @words[@address(reference, field)] = value
}

fn Memory.field_type(self, reference: Int, field: FieldId) -> Type fails Fault {
  (@classes[@class_of(reference)].fields.get(field) else fail :bad_value).holds
}

fn Memory.check_from_host(self, wanted: Type, value: Int) fails Fault {
  if wanted is :object(class) and value != 0 and @class_of(value) != class { fail :bad_value }
}

fn Memory.add_object(edit self, class: ClassId, depth: Int, is_uncleared: Bool = false) -> Int {
  @objects.push(Object { class, first_word: @words.size, depth })
  @words.grow_by(@classes[class].fields.size, 0)
  @is_uncleared.grow_to(@words.size, is_uncleared)
  @objects.size
}

fn Memory.depth_of(self, reference: Int) -> Int { @objects[reference - 1].depth }

fn Memory.address(self, reference: Int, field: FieldId) -> Int fails Fault {
  if reference == 0 { fail :null_reference }
  @objects[reference - 1].first_word + field
}

// Which calls use fuel. A recursive one is of a function that's already running. Those are never
// replaced by copies, so if only they count, a module and its optimized version run out together.
pub type ChargedCalls = every_call | recursive_calls

// What one run has left. `running` is how many calls of each function are in progress, and it's
// none if every call is charged anyway.
type Fuel { left: Int, running: Map<FunctionId, Int>? }

// The call that starts the run is free.
fn Fuel.new(units: Int, charged_calls: ChargedCalls, entry: FunctionId) -> Fuel {
  match charged_calls {
    :every_call => Fuel { left: units, running: none }
    :recursive_calls => Fuel { left: units, running: Map.of_pairs([(entry, 1)]) }
  }
}

fn Fuel.burn(edit self) fails Fault {
  if @left <= 0 { fail :out_of_fuel }
  @left -= 1
}

fn Fuel.enter(edit self, callee: FunctionId) fails Fault {
  edit running = @running else return @burn()
  edit in_progress = running.get_or_insert(callee, 0)
  is_recursive = in_progress > 0
  in_progress += 1
  if is_recursive { @burn() }
}

fn Fuel.leave(edit self, function: FunctionId) {
  if edit @running is some(running) { running[function] -= 1 }
}

pub type Machine {
  module: Module,
  charged_calls: ChargedCalls,
  pub memory: Memory,
  pub readonly heap_allocations: Int = 0,
  pub readonly frame_allocations: Int = 0,
}

pub fn Machine.new(take module: Module, charged_calls: ChargedCalls = :every_call) -> Machine
    fails verifier.Invalid {
  verifier.verify(module)
  memory = Memory { classes: module.classes, globals: List.filled(module.globals.size, 0) }
  Machine { module, charged_calls, memory }
}

// A call in progress. `occupants` has the last object that was placed on each word of its frame.
type Activation {
  function: FunctionId,
  depth: Int,
  registers: List<Int>,
  occupants: Map<Int, Int> = Map(),
  position: Int = 0,
}

fn Activation.new(
  module: Module,
  function: FunctionId,
  depth: Int,
  take arguments: List<Int>,
) -> Activation {
  arguments.grow_to(module.functions[function].registers.size, 0)
  Activation { function, depth, registers: arguments }
}

// Runs a function, and returns its result, or 0 if it has none. `host` stands for the unknown code.
// Each backward jump uses one unit of fuel, and so does each call that the machine charges for.
pub fn Machine.call(
  edit self,
  function: FunctionId,
  arguments: [Int],
  fuel: Int,
  host: fn(ExternId, [Int], edit Memory) -> Int fails Fault,
) -> Int fails Fault {
  parameters = (@module.functions.get(function) else fail :bad_value).signature.parameters
  if arguments.size != parameters.size { fail :bad_value }
  for index, parameter in parameters { @memory.check_from_host(parameter, arguments[index]) }

  var callers = List<Activation>(), tank = Fuel(fuel, @charged_calls, function)
  var current = Activation(@module, function, 1, copy arguments)
  loop {
    position = current.position
    instruction = @module.functions[current.function].code[position]
    match instruction {
      :call(_, :function(callee), first) => {
        tank.enter(callee)
        passed = @read_arguments(current, :function(callee), first, current.depth)
        callers.push(replace(edit current, Activation(@module, callee, callers.size + 2, passed)))
      }
      :call(_, :extern(id), first) => {
        value = host(id, @read_arguments(current, :extern(id), first, 0), edit @memory)
        if @module.externs[id].signature.returns is some(returned) {
          @memory.check_from_host(returned, value)
        }

        current.finish(instruction, value)
      }
      :leave(source) => {
        value = if source is some(register) {
          @read(current, register, current.depth - 1)
        } else {
          0
        }

        tank.leave(current.function)
        current = callers.pop() else return value
        current.finish(@module.functions[current.function].code[current.position], value)
      }
      :branch(condition, _) if @read(current, condition, current.depth) == 0 =>
        current.position += 1
      :jump(destination) | :branch(_, destination) => {
        if destination <= position { tank.burn() }
        current.position = destination
      }
      else => {
        value = @execute(edit current, instruction)
        current.finish(instruction, value)
      }
    }
  }
}

fn Activation.finish(edit self, instruction: Instruction, value: Int) {
  if instruction.target() is some(target) { @registers[target] = value }
  @position += 1
}

// Runs an instruction that doesn't jump or call, and returns the value for its target.
fn Machine.execute(edit self, edit current: Activation, instruction: Instruction) -> Int
    fails Fault {
  depth = current.depth
  match instruction {
    :constant(_, value) => value
    :move(_, source) => @read(current, source, depth)
    :binary(_, operator, left, right) => {
      apply(operator, @read(current, left, depth), @read(current, right, depth))
    }
    :new(target) => {
      @heap_allocations += 1
      @memory.add_object(@module.functions[current.function].class_of(target), 0)
    }
    :new_in_frame(target, offset, is_uncleared) => {
      @place_in_frame(edit current, target, offset, is_uncleared)
    }
    :load(_, base, field) => {
      address = @memory.address(@read(current, base, depth), field)
      if @memory.is_uncleared[address] { fail :uncleared_field }
      @memory.words[address]
    }
    :store(base, field, source) => {
      holder = @read(current, base, depth)
      address = @memory.address(holder, field)
      @memory.words[address] = @read(current, source, @memory.depth_of(holder))
      @memory.is_uncleared[address] = false
      0
    }
    :load_global(_, global) => @memory.globals[global]
    :store_global(global, source) => {
      @memory.globals[global] = @read(current, source, 0)
      0
    }
    :call(_, _, _) | :jump(_) | :branch(_, _) | :leave(_) => panic("Machine.call runs these")
  }
}

fn Machine.place_in_frame(
  edit self,
  edit current: Activation,
  target: Register,
  offset: Int,
  is_uncleared: Bool,
) -> Int {
  @frame_allocations += 1
  class = @module.functions[current.function].class_of(target)
  reference = @memory.add_object(class, current.depth, is_uncleared)
  for word in offset..offset + @module.classes[class].words() {
    if current.occupants.get(word) is some(earlier) { @memory.objects[earlier - 1].is_stale = true }
    current.occupants[word] = reference
  }

  reference
}

// Reads a register whose value is going to a place that lasts as long as the call at `depth`.
fn Machine.read(self, current: Activation, register: Register, depth: Int) -> Int fails Fault {
  value = current.registers[register]
  if value != 0 and @module.functions[current.function].registers[register] != :int {
    if @memory.objects[value - 1].is_stale { fail :stale_reference }
    if @memory.depth_of(value) > depth { fail :frame_object_escaped }
  }

  value
}

fn Machine.read_arguments(
  self,
  current: Activation,
  callee: bytecode.Callee,
  first: u32,
  depth: Int,
) -> List<Int> fails Fault {
  registers = @module.arguments_of(@module.functions[current.function], callee, first)
  registers.map(register => @read(current, register, depth))
}

fn apply(operator: Operator, left: Int, right: Int) -> Int fails Fault {
  match operator {
    :add => left +% right
    :subtract => left -% right
    :multiply => left *% right
    :divide if right == 0 => fail :division_by_zero
    :divide => if right == -1 { 0 -% left } else { left / right }
    :less => Int(left < right)
    :equal => Int(left == right)
  }
}
