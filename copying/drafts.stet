// Writes a function's code again, with copies of helpers in place of some of its calls.

import ../analysis/limits { number, too_large }
import ../analysis/work { Work }
import ../bytecode { Function, FunctionId, Instruction, Module, Place, Position, Register }
import ../well_formed

// A plan lists the calls to copy, in the order of the code, each before those in its helper.
// `outer` is the copy that the call is in, if it isn't one of the function's own.
pub data PlannedCall { place: Place, outer: CopyId? }

// A position in a plan.
pub type CopyId = u32

pub type Draft {
  pub readonly plan: List<PlannedCall>,
  pub readonly function: Function,

  // By position: the original instruction, and the innermost copy that it's in. Setting a copy's
  // registers counts as part of its call.
  pub readonly places: List<Place> = [],
  pub readonly copies: List<CopyId?> = [],
}

// The functions of a group that have copies. Each of the others is as it is in the module.
pub type Drafts { pub readonly by_function: Map<FunctionId, Draft> = Map() }

pub spec fn Drafts.are_for(self, module: Module) -> Bool {
  every id, draft in @by_function {
    id < module.functions.size
      and draft.function.signature == module.functions[id].signature
      and well_formed.is_in_range(module, draft.function)
  }
}

pub fn Drafts.new() -> Drafts { Drafts {} }

pub fn Drafts.set_plan(
  edit self,
  module: Module,
  id: FunctionId,
  take plan: List<PlannedCall>,
  edit budget: Work,
) {
  if plan.is_empty() {
    _ = @by_function.swap_remove(id)
  } else {
    @by_function[id] = Draft(module, id, plan, edit budget)
  }
}

pub fn Drafts.function(self, module: Module, id: FunctionId) -> read Function {
  if @by_function.get(id) is some(draft) { draft.function } else { module.functions[id] }
}

pub fn Drafts.has_copies(self) -> Bool { not @by_function.is_empty() }

pub fn Drafts.plan(self, id: FunctionId) -> [PlannedCall] {
  if @by_function.get(id) is some(draft) { draft.plan } else { [] }
}

pub fn Drafts.copy_at(self, id: FunctionId, position: Position) -> CopyId? {
  (try @by_function.get(id)).copies[position]
}

// It's empty if the function has no copies.
pub fn Drafts.places(self, id: FunctionId) -> [Place] {
  if @by_function.get(id) is some(draft) { draft.places } else { [] }
}

// Where a function's instruction is in the original module, given that function's `places`.
pub fn original_place(places: [Place], function: FunctionId, position: Position) -> Place {
  places.get(position) else Place { function, position }
}

// Code that's being written: the function's own, or one copy of a helper's. It has a label for each
// of its positions and one for its end. `target` is the register for a copy's result.
type Source {
  next: Place,
  copy_id: CopyId? = none,
  first_register: Register = 0,
  first_label: u32 = 0,
  target: Register? = none,
}

pub fn Draft.new(
  module: Module,
  id: FunctionId,
  take plan: List<PlannedCall>,
  edit budget: Work,
) -> Draft {
  original = module.functions[id]
  var draft = Draft { plan, function: Function { ..original, code: [], arguments: [] } }

  // Until all the code is written, a jump's destination is a label.
  var labels = List.filled(original.code.size + 1, u32(0))
  var source = Source { next: Place { function: id, position: 0 } }, callers = List<Source>()
  var copied: Size = 0
  loop {
    code = module.functions[source.next.function].code
    if source.next.position == code.size and callers.is_empty() { break }
    labels[Int(source.first_label) + source.next.position] = number(draft.function.code.size)
    if source.next.position == code.size {
      source = callers.remove(callers.size - 1)
    } else if code[source.next.position] is :call(target, :function(helper), first)
        and draft.plan.get(copied) == (PlannedCall { place: source.next, outer: source.copy_id }) {
      inner = Source {
        next: Place { function: helper, position: 0 },
        copy_id: number(copied),
        first_register: number(draft.function.registers.size),
        first_label: number(labels.size),
        target: target.map(register => source.register(register)),
      }

      draft.start_copy(module, source, helper, first, edit budget)
      labels.grow_by(module.functions[helper].code.size + 1, 0)
      callers.push(replace(edit source, inner))
      copied += 1
      continue
    } else {
      draft.write_next(module, source, edit budget)
    }

    source.next.position = number(Int(source.next.position) + 1)
  }

  for edit instruction in draft.function.code {
    if instruction.destination() is some(label) {
      instruction = instruction.with_destination(labels[label])
    }
  }

  draft
}

// Gives a copy its own registers. As in a call, they start with the arguments and then zeros.
fn Draft.start_copy(
  edit self,
  module: Module,
  caller: Source,
  helper: FunctionId,
  first_argument: u32,
  edit budget: Work,
) {
  arguments = caller.arguments(module, :function(helper), first_argument)
  budget.spend(module.functions[helper].registers.size)
  for index, holds in module.functions[helper].registers {
    register = number(@function.registers.size)
    @function.registers.push(holds)
    @add(
      caller,
      if arguments.get(index) is some(argument) {
        :move(register, argument)
      } else {
        :constant(register, 0)
      },
    )
  }
}

fn Draft.write_next(edit self, module: Module, source: Source, edit budget: Work) {
  budget.spend(1)
  code = module.functions[source.next.function].code
  match code[source.next.position] {
    :call(target, callee, first) => {
      arguments = source.arguments(module, callee, first)
      budget.spend(arguments.size)
      first_argument = number(@function.arguments.size)
      @function.arguments.extend(arguments)
      @add(source, :call(target.map(register => source.register(register)), callee, first_argument))
    }
    :leave(returned) if source.copy_id is not none => {
      // Even a result that's dropped is moved, so that the analysis shows what's handed over.
      if returned is some(register) {
        @add(source, :move(source.target else source.register(register), source.register(register)))
      }

      if source.next.position < code.size - 1 { @add(source, :jump(source.label(code.size))) }
    }
    other => @add(source, source.renumber(other))
  }
}

fn Draft.add(edit self, source: Source, instruction: Instruction) {
  @function.code.push(instruction)
  @places.push(source.next)
  @copies.push(source.copy_id)
}

fn Source.register(self, original: Register) -> Register { number(Int(@first_register) + original) }
fn Source.label(self, position: Size) -> u32 { number(@first_label + position) }

fn Source.arguments(self, module: Module, callee: bytecode.Callee, first: u32) -> List<Register> {
  module.arguments_of(module.functions[@next.function], callee, first).map(each => @register(each))
}

fn Source.renumber(self, instruction: Instruction) -> Instruction {
  proved require instruction is not :call(_, _, _)

  match instruction {
    :constant(target, value) => :constant(@register(target), value)
    :move(target, source) => :move(@register(target), @register(source))
    :binary(target, operator, left, right) =>
      :binary(@register(target), operator, @register(left), @register(right))
    :new(target) | :new_in_frame(target, _) => :new(@register(target))
    :load(target, base, field) => :load(@register(target), @register(base), field)
    :store(base, field, source) => :store(@register(base), field, @register(source))
    :load_global(target, global) => :load_global(@register(target), global)
    :store_global(global, source) => :store_global(global, @register(source))
    :jump(destination) => :jump(@label(destination))
    :branch(condition, destination) => :branch(@register(condition), @label(destination))
    :leave(source) => :leave(source.map(register => @register(register)))
    :call(_, _, _) => panic("a call also has arguments to renumber")
  }
}
