// Finds the frame objects that may have a field read before it's written, and so need their zeros.
//
// It goes once down a function's optimized code, and its answer for an object only holds as far as
// the next jump, branch or return. An object is followed exactly until it's shared, which means put
// where the scan can't see. From then on, any reference that comes from such a place may be to it.

must only panic explicitly

import graph { Components }
import ../bytecode { ClassId, FieldId, Function, Module, Position, Register }
import ../well_formed
import ./checks { number, too_large }

// A set of fields by their numbers, whatever their classes. It has one word, to keep the cost in
// step with the code, so fields that are 64 apart share a bit.
type FieldBits = u64

fn bit_of(field: FieldId) -> FieldBits { u64(1) << (field % 64) }

// What a scan needs to know of the rest of the module.
pub type Survey {
  pub readonly is_holder: List<Bool>,  // by class, whether it has a reference field
  takes_holder: List<Bool>,            // by function

  // By function, what it and its callees load from objects that aren't holders. A holder is never
  // left uncleared across a call.
  loads: List<FieldBits>,
}

pub spec fn Survey.is_for(self, module: Module) -> Bool {
  @is_holder.size == module.classes.size
    and @takes_holder.size == @loads.size == module.functions.size
    and every class, declared in module.classes {
      @is_holder[class] == any field in declared.fields { field.holds != :int }
    }
}

// `functions` are the module's, once they're optimized. `groups` are its recursions, callees first.
pub fn Survey.new(module: Module, functions: [Function], groups: Components) -> Survey {
  proved require well_formed.module(module)
  proved require groups.labels.size == functions.size == module.functions.size
  proved require every function in functions { well_formed.has_steps_in_range(module, function) }
  claim result.is_for(module)

  is_holder = module.classes.map(class => class.can_hold_objects())
  takes_holder = module.functions.map(function => {
    function.signature.parameters.any(holds => holds is :object(class) and is_holder[class])
  })

  var survey = Survey { is_holder, takes_holder, loads: List.filled(functions.size, 0) }
  for index in 0..groups.count {
    var loaded: FieldBits = 0
    for id in groups.members(index) { loaded |= survey.loads_of(proof_only(module), functions[id]) }
    for id in groups.members(index) { survey.loads[id] = loaded }
  }

  survey
}

fn Survey.loads_of(self, module: ProofOnly<Module>, function: Function) -> FieldBits {
  proved require well_formed.has_steps_in_range(module, function) and @is_for(module)
  claim never panics

  var loaded: FieldBits = 0
  for instruction in function.code {
    if instruction is :call(_, :function(callee), _) { loaded |= @loads[callee] }
    if instruction is :load(_, base, field) and not @is_holder[function.class_of(base)] {
      loaded |= bit_of(field)
    }
  }

  loaded
}

// A register or a field has either that very object, or one that the scan didn't see being made, or
// any of the first `count` that were shared.
type Referent = exactly(object: Size) | unsure(count: Size)

const unrelated: Referent = :unsure(0)

type Object {
  position: Position,
  written: Map<FieldId, Referent> = Map(),
  loaded_by_calls: FieldBits = 0,
  shared_after: Size? = none,  // how many others
}

// A read through an unsure reference is only noted, with its count. Each object looks for those as
// it first writes a field, so that no read has to visit every object that it may be of.
type Scan {
  registers: List<Referent>,
  objects: List<Object> = [],
  first_since_label: Size = 0,
  shared_count: Size = 0,
  unsure_loads: Map<(ClassId, FieldId), Size> = Map(),
  unsure_calls: [Size; 64] = [0; 64],  // by a field's bit
  found: Set<Position> = Set(),
}
  claim @first_since_label <= @objects.size
  claim every referent in @registers { is_among(referent, @objects.size) }
  claim every object in @objects {
    every _, held in object.written { is_among(held, @objects.size) }
  }

spec fn is_among(referent: Referent, objects: Int) -> Bool {
  if referent is :exactly(index) { index < objects } else { true }
}

// Returns the positions of their `new`s. It may miss a field that's never written.
pub fn find(module: Module, function: Function, survey: Survey) -> Set<Position> {
  proved require well_formed.has_steps_in_range(module, function) and survey.is_for(module)
  claim never panics except [too_large]

  var is_label = List.filled(function.code.size, false)
  for instruction in function.code {
    if instruction.destination() is some(destination) { is_label[destination] = true }
  }

  var scan = Scan { registers: List.filled(function.registers.size, unrelated) }
  for position, instruction in function.code {
    if is_label[position] { scan.pass_label() }
    var made = unrelated
    match instruction {
      :new_in_frame(_, _, _) => {
        made = :exactly(scan.objects.size)
        scan.objects.push(Object { position: number(position) })
      }
      :move(_, source) => made = scan.registers[source]
      :load(_, base, field) => made = scan.load(base, function.class_of(base), field)
      :store(base, field, source) => scan.store(base, function.class_of(base), field, source)
      :call(target, :function(callee), first) => {
        arguments = module.arguments_of(function, :function(callee), first)
        returns_object = target is some(register) and function.registers[register] != :int
        scan.call(arguments, survey.loads[callee], survey.takes_holder[callee], returns_object)
        made = :unsure(scan.shared_count)
      }

      // Unknown code, the globals and the heap never have an object that's in a frame.
      :call(_, :extern(_), _) | :load_global(_, _) | :store_global(_, _) | :new(_) => {}
      :constant(_, _) | :binary(_, _, _, _) | :jump(_) | :branch(_, _) | :leave(_) => {}
    }

    if instruction.target() is some(target) and function.registers[target] != :int {
      scan.registers[target] = made
    }
  }

  take scan.found
}

// Whether the scan has seen every store into the object.
fn Scan.knows_fields(self, object: Size) -> Bool {
  proved require object < @objects.size

  object >= @first_since_label and @objects[object].shared_after is none
}

// A run that jumps here may have the earlier objects in other registers, or others in their fields.
fn Scan.pass_label(edit self) {
  claim never panics except [too_large]
  claim @registers == old @registers

  var held = List<Referent>()
  for object in @objects[@first_since_label..] { held.append(object.written.values()) }
  @share(held)
  @first_since_label = @objects.size
}

// Shares these, and all that they hold.
fn Scan.share(edit self, take pending: List<Referent>) {
  proved require every referent in pending { is_among(referent, @objects.size) }
  claim never panics except [too_large]
  claim @registers == old @registers and @objects.size == old @objects.size

  while pending.pop() is some(next) {
    invariant every referent in pending { is_among(referent, @objects.size) }

    :exactly(index) = next else continue
    edit object = @objects[index]
    if object.shared_after is not none { continue }
    object.shared_after = @shared_count
    @shared_count = number(@shared_count + 1)
    pending.append(object.written.values())
  }
}

fn Scan.load(edit self, base: Register, class: ClassId, field: FieldId) -> Referent {
  proved require base < @registers.size
  claim never panics
  claim @registers == old @registers and is_among(result, @objects.size)

  match @registers[base] {
    :exactly(index) => {
      held = @objects[index].written.get(field)
      if held is none { @found.add(@objects[index].position) }
      if @knows_fields(index) { return held else unrelated }
    }
    :unsure(count) => {
      edit reach = @unsure_loads.get_or_insert((class, field), 0)
      reach = max(reach, count)
    }
  }

  :unsure(@shared_count)
}

fn Scan.store(edit self, base: Register, class: ClassId, field: FieldId, source: Register) {
  proved require base < @registers.size and source < @registers.size
  claim never panics except [too_large]
  claim @registers == old @registers

  stored = @registers[source]
  if @registers[base] is :exactly(index) {
    if not @objects[index].written.has(field) and @may_have_read(@objects[index], class, field) {
      @found.add(@objects[index].position)
    }

    @objects[index].written[field] = stored
    if @knows_fields(index) { return }
  }

  if stored is :exactly(_) { @share([stored]) }
}

// Whether a call, or a load through an unsure reference, may have read the field so far.
fn Scan.may_have_read(self, object: Object, class: ClassId, field: FieldId) -> Bool {
  if (object.loaded_by_calls & bit_of(field)) != 0 { return true }
  earlier = object.shared_after else return false
  earlier < max(@unsure_loads.get((class, field)) else 0, @unsure_calls[field % 64])
}

// A callee can only keep a frame's object by storing it in a holder, or by returning it.
fn Scan.call(
  edit self,
  arguments: [Register],
  loaded: FieldBits,
  passes_holder: Bool,
  returns_object: Bool,
) {
  proved require every argument in arguments { argument < @registers.size }
  claim never panics except [too_large]
  claim @registers == old @registers

  if passes_holder or returns_object { @share(arguments.map(argument => @registers[argument])) }
  var reach: Size = if passes_holder { @shared_count } else { 0 }
  for argument in arguments {
    match @registers[argument] {
      :exactly(index) => @objects[index].loaded_by_calls |= loaded
      :unsure(count) => reach = max(reach, count)
    }
  }

  if reach == 0 { return }
  for bit, edit earlier in @unsure_calls {
    if ((loaded >> bit) & 1) != 0 { earlier = max(earlier, reach) }
  }
}
