// Finds the frame objects that may have a field read before it's written, and so need their zeros.
//
// It goes once down a function's optimized code, and its answer for an object only holds as far as
// the next jump, branch or return. An object is followed exactly until it's shared, which means put
// where the scan can't see. From then on, any reference that comes from such a place may be to it.

import graph { Components }
import ../bytecode { ClassId, FieldId, Function, Module, Position, Register, Type }

// A set of fields by their numbers, whatever their classes. It has one word, to keep the cost in
// step with the code, so fields that are 64 apart share a bit.
type FieldBits = u64

fn bit_of(field: FieldId) -> FieldBits { u64(1) << (field % 64) }

// What a scan needs to know of the rest of the module.
pub type Survey {
  pub readonly is_holder: List<Bool>,  // by class, whether it has a reference field

  // By function, what it and its callees load from objects that aren't holders. A holder is never
  // left uncleared across a call.
  loads: List<FieldBits>,
}

// `groups` are the module's recursions, with callees first.
pub fn Survey.new(module: Module, groups: Components) -> Survey {
  is_holder = module.classes.map(class => class.can_hold_objects())
  var loads = List<FieldBits>.filled(module.functions.size, 0)
  for index in 0..groups.count {
    var loaded: FieldBits = 0
    for id in groups.members(index) {
      function = module.functions[id]
      for instruction in function.code {
        if instruction is :call(_, :function(callee), _) { loaded |= loads[callee] }
        if instruction is :load(_, base, field) and not is_holder[function.class_of(base)] {
          loaded |= bit_of(field)
        }
      }
    }

    for id in groups.members(index) { loads[id] = loaded }
  }

  Survey { is_holder, loads }
}

// A register or a field has either that very object, or one that the scan didn't see being made, or
// any of the first `count` that were shared.
type Referent = exactly(object: Size) | unsure(count: Size)

const unrelated: Referent = :unsure(0)

type Object {
  position: Position,
  written: Map<FieldId, Referent> = Map(),
  loaded_by_calls: FieldBits = 0,
  shared_after: Size? = none,  // how many others
}

// A read through an unsure reference is only noted, with its count. Each object looks for those as
// it first writes a field, so that no read has to visit every object that it may be of.
type Scan {
  registers: List<Referent>,
  objects: List<Object> = [],
  first_since_label: Size = 0,
  shared_count: Size = 0,
  unsure_loads: Map<(ClassId, FieldId), Size> = Map(),
  unsure_calls: [Size; 64] = [0; 64],  // by a field's bit
  found: Set<Position> = Set(),
}

// Returns the positions of their `new`s. It may miss a field that's never written.
pub fn find(module: Module, function: Function, survey: Survey) -> Set<Position> {
  var is_label = List.filled(function.code.size, false)
  for instruction in function.code {
    if instruction.destination() is some(destination) { is_label[destination] = true }
  }

  var scan = Scan { registers: List.filled(function.registers.size, unrelated) }
  for position, instruction in function.code {
    if is_label[position] { scan.pass_label() }
    var made = unrelated
    match instruction {
      :new_in_frame(_, _, _) => {
        made = :exactly(scan.objects.size)
        scan.objects.push(Object { position: u32(position) })
      }
      :move(_, source) => made = scan.registers[source]
      :load(_, base, field) => made = scan.load(base, function.class_of(base), field)
      :store(base, field, source) => scan.store(base, function.class_of(base), field, source)
      :call(target, :function(callee), first) => {
        arguments = module.arguments_of(function, :function(callee), first)
        passes_holder = arguments.any(argument => {
          function.registers[argument] is :object(class) and survey.is_holder[class]
        })

        returns_object = target is some(register) and function.registers[register] != :int
        scan.call(arguments, survey.loads[callee], passes_holder, returns_object)
        made = :unsure(scan.shared_count)
      }

      // Unknown code, the globals and the heap never have an object that's in a frame.
      :call(_, :extern(_), _) | :load_global(_, _) | :store_global(_, _) | :new(_) => {}
      :constant(_, _) | :binary(_, _, _, _) | :jump(_) | :branch(_, _) | :leave(_) => {}
    }

    if instruction.target() is some(target) and function.registers[target] != :int {
      scan.registers[target] = made
    }
  }

  take scan.found
}

// Whether the scan has seen every store into the object.
fn Scan.knows_fields(self, object: Size) -> Bool {
  object >= @first_since_label and @objects[object].shared_after is none
}

// A run that jumps here may have the earlier objects in other registers, or others in their fields.
fn Scan.pass_label(edit self) {
  var held = List<Referent>()
  for object in @objects[@first_since_label..] { held.append(object.written.values()) }
  @share(held)
  @first_since_label = @objects.size
}

// Shares these, and all that they hold.
fn Scan.share(edit self, take pending: List<Referent>) {
  while pending.pop() is some(next) {
    :exactly(index) = next else continue
    edit object = @objects[index]
    if object.shared_after is not none { continue }
    object.shared_after = @shared_count
    @shared_count += 1
    pending.append(object.written.values())
  }
}

fn Scan.load(edit self, base: Register, class: ClassId, field: FieldId) -> Referent {
  match @registers[base] {
    :exactly(index) => {
      held = @objects[index].written.get(field)
      if held is none { @found.add(@objects[index].position) }
      if @knows_fields(index) { return held else unrelated }
    }
    :unsure(count) => {
      edit reach = @unsure_loads.get_or_insert((class, field), 0)
      reach = max(reach, count)
    }
  }

  :unsure(@shared_count)
}

fn Scan.store(edit self, base: Register, class: ClassId, field: FieldId, source: Register) {
  stored = @registers[source]
  if @registers[base] is :exactly(index) {
    if not @objects[index].written.has(field) and @may_have_read(@objects[index], class, field) {
      @found.add(@objects[index].position)
    }

    @objects[index].written[field] = stored
    if @knows_fields(index) { return }
  }

  if stored is :exactly(_) { @share([stored]) }
}

// Whether a call, or a load through an unsure reference, may have read the field so far.
fn Scan.may_have_read(self, object: Object, class: ClassId, field: FieldId) -> Bool {
  if (object.loaded_by_calls & bit_of(field)) != 0 { return true }
  earlier = object.shared_after else return false
  earlier < max(@unsure_loads.get((class, field)) else 0, @unsure_calls[field % 64])
}

// A callee can only keep a frame's object by storing it in a holder, or by returning it.
fn Scan.call(
  edit self,
  arguments: [Register],
  loaded: FieldBits,
  passes_holder: Bool,
  returns_object: Bool,
) {
  if passes_holder or returns_object { @share(arguments.map(argument => @registers[argument])) }
  var reach: Size = if passes_holder { @shared_count } else { 0 }
  for argument in arguments {
    match @registers[argument] {
      :exactly(index) => @objects[index].loaded_by_calls |= loaded
      :unsure(count) => reach = max(reach, count)
    }
  }

  if reach == 0 { return }
  for bit, edit earlier in @unsure_calls {
    if ((loaded >> bit) & 1) != 0 { earlier = max(earlier, reach) }
  }
}
