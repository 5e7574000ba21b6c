// Writes a function's code again, with copies of helpers in place of some of its calls.

import ../analysis/checks { number, too_large }
import ../analysis/work { Work }
import ../bytecode { Callee, Function, FunctionId, Instruction, Module, Place, Position, Register }
import ../well_formed

// A plan lists the calls to copy, in the order of the code, each before those in its helper.
// `outer` is the copy that the call is in, if it isn't one of the function's own.
pub data PlannedCall { place: Place, outer: CopyId? }

// A position in a plan.
pub type CopyId = u32

pub spec fn is_nested(plan: [PlannedCall]) -> Bool {
  every id, call in plan { is_below(call.outer, id) }
}

pub spec fn is_below(id: u32?, count: Int) -> Bool {
  if id is some(known) { known < count } else { true }
}

pub type Draft {
  pub readonly plan: List<PlannedCall>,
  pub readonly function: Function,

  // By position: the original instruction, and the innermost copy that it's in. Setting a copy's
  // registers counts as part of its call.
  pub readonly places: List<Place> = [],
  pub readonly copies: List<CopyId?> = [],
}
  claim is_nested(@plan) and @places.size == @copies.size == @function.code.size
  claim every copy_id in @copies { is_below(copy_id, @plan.size) }

// Whether every number in the code is in range, and every place is an instruction of the module.
pub spec fn Draft.is_for(self, module: Module, id: Int) -> Bool {
  module.functions.get(id)?.signature == @function.signature
    and well_formed.is_in_range(module, @function)
    and every place in @places { is_in(module, place) }
}

pub spec fn is_in(module: Module, place: Place) -> Bool {
  place.function < module.functions.size
    and place.position < module.functions[place.function].code.size
}

// The functions of a group that have copies. Each of the others is as it is in the module.
pub type Drafts { pub readonly by_function: Map<FunctionId, Draft> = Map() }

pub spec fn Drafts.are_for(self, module: Module) -> Bool {
  every id, draft in @by_function { draft.is_for(module, id) }
}

pub fn Drafts.new() -> Drafts { Drafts {} }

pub fn Drafts.set_plan(
  edit self,
  module: Module,
  id: FunctionId,
  take plan: List<PlannedCall>,
  edit budget: Work,
) {
  proved require well_formed.module(module) and @are_for(module)
  proved require id < module.functions.size and is_nested(plan)
  claim never panics except [too_large]
  claim @are_for(module)

  if plan.is_empty() {
    _ = @by_function.swap_remove(id)
  } else {
    @by_function[id] = Draft(module, id, plan, edit budget)
  }
}

pub fn Drafts.function(self, module: Module, id: FunctionId) -> read Function {
  proved require id < module.functions.size

  if @by_function.get(id) is some(draft) { draft.function } else { module.functions[id] }
}

pub fn Drafts.has_copies(self) -> Bool { not @by_function.is_empty() }

pub fn Drafts.plan(self, id: FunctionId) -> [PlannedCall] {
  claim is_nested(result)

  if @by_function.get(id) is some(draft) { draft.plan } else { [] }
}

pub fn Drafts.copy_at(self, id: FunctionId, position: Position) -> CopyId? {
  proved require if @by_function.get(id) is some(draft) { position < draft.function.code.size }
  claim never panics
  claim is_below(result, @plan(id).size)

  (try @by_function.get(id)).copies[position]
}

// It's empty if the function has no copies.
pub fn Drafts.places(self, id: FunctionId) -> [Place] {
  if @by_function.get(id) is some(draft) { draft.places } else { [] }
}

// Where a function's instruction is in the original module, given that function's `places`.
pub fn original_place(places: [Place], function: FunctionId, position: Position) -> Place {
  places.get(position) else Place { function, position }
}

// Code that's being written: the function's own, or one copy of a helper's. It has a label for each
// of its positions and one for its end. `target` is the register for a copy's result.
type Source {
  next: Place,
  copy_id: CopyId? = none,
  first_register: Register = 0,
  first_label: u32 = 0,
  target: Register? = none,
}

spec fn Source.fits(self, module: Module, draft: Draft, label_count: Int) -> Bool {
  module.functions.get(@next.function) is some(original)
    and @next.position <= original.code.size
    and @first_label + original.code.size < label_count
    and @has_registers(original, draft.function)
    and is_below(@copy_id, draft.plan.size)
    and is_below(@target, draft.function.registers.size)
}

spec fn Source.has_registers(self, original: Function, written: Function) -> Bool {
  @first_register + original.registers.size <= written.registers.size
    and every at, holds in original.registers { written.registers[@first_register + at] == holds }
}

spec fn Draft.is_sound_so_far(self, module: Module, label_count: Int) -> Bool {
  (every place in @places { is_in(module, place) }) and every instruction in @function.code {
    well_formed.has_operands(module, @function, instruction)
      and well_formed.jumps_below(instruction, label_count)
  }
}

spec fn Draft.extends(self, earlier: Draft) -> Bool {
  @plan == earlier.plan
    and @function.signature == earlier.function.signature
    and earlier.function.registers.is_prefix_of(@function.registers)
    and earlier.function.code.size <= @function.code.size
}

pub fn Draft.new(
  module: Module,
  id: FunctionId,
  take plan: List<PlannedCall>,
  edit budget: Work,
) -> Draft {
  proved require well_formed.module(module) and id < module.functions.size and is_nested(plan)
  claim never panics except [too_large]
  claim if succeeds { result.is_for(module, id) }
  claim if succeeds {
    module.functions[id].registers.is_prefix_of(result.function.registers)
  }

  original = module.functions[id]
  var draft = Draft { plan, function: Function { ..original, code: [], arguments: [] } }

  // Until all the code is written, a jump's destination is a label.
  var labels = List.filled(original.code.size + 1, u32(0))
  var source = Source { next: Place { function: id, position: 0 } }, callers = List<Source>()
  var copied: Size = 0
  spec empty = draft
  loop {
    invariant draft.extends(empty) and draft.is_sound_so_far(module, labels.size)
    invariant source.fits(module, draft, labels.size)
    invariant every caller in callers {
      caller.fits(module, draft, labels.size) and is_in(module, caller.next)
    }

    invariant every caller in callers {
      module.functions[caller.next.function].code[caller.next.position].falls_through()
    }

    invariant (if callers.is_empty() { source.copy_id } else { callers[0].copy_id }) is none
    invariant every label in labels { label <= draft.function.code.size }

    // The function's own last instruction comes after every label.
    invariant not callers.is_empty()
      or is_in(module, source.next)
      or (draft.function.code.last() is some(:jump(_) | :leave(_))
        and every label in labels { label < draft.function.code.size })

    code = module.functions[source.next.function].code
    if source.next.position == code.size and callers.is_empty() { break }
    labels[Int(source.first_label) + source.next.position] = number(draft.function.code.size)
    if source.next.position == code.size {
      source = callers.remove(callers.size - 1)
    } else if code[source.next.position] is :call(target, :function(helper), first)
        and draft.plan.get(copied) == (PlannedCall { place: source.next, outer: source.copy_id }) {
      inner = Source {
        next: Place { function: helper, position: 0 },
        copy_id: number(copied),
        first_register: number(draft.function.registers.size),
        first_label: number(labels.size),
        target: target.map(register => source.register(register)),
      }

      draft.start_copy(module, source, helper, first, proof_only(labels.size), edit budget)
      labels.grow_by(module.functions[helper].code.size + 1, 0)
      callers.push(replace(edit source, inner))
      copied += 1
      continue
    } else {
      draft.write_next(module, source, proof_only(labels.size), edit budget)
    }

    source.next.position = number(Int(source.next.position) + 1)
  }

  resolve_labels(edit draft.function.code, labels)
  draft
}

fn resolve_labels(edit code: [Instruction], labels: [Position]) {
  proved require every instruction in code { well_formed.jumps_below(instruction, labels.size) }
  proved require every position in labels { position < code.size }
  claim never panics
  claim every at, instruction in code {
    well_formed.jumps_below(instruction, code.size)
      and instruction == (old code)[at].with_destination(instruction.destination() else 0)
  }

  for position in 0..code.size {
    if code[position].destination() is some(label) {
      code[position] = code[position].with_destination(labels[label])
    }
  }
}

// Gives a copy its own registers. As in a call, they start with the arguments and then zeros.
fn Draft.start_copy(
  edit self,
  module: Module,
  caller: Source,
  helper: FunctionId,
  first_argument: u32,
  label_count: ProofOnly<Int>,
  edit budget: Work,
) {
  proved require well_formed.module(module) and is_in(module, caller.next)
  proved require @is_sound_so_far(module, label_count) and caller.fits(module, self, label_count)
  proved require module.functions[caller.next.function].code[caller.next.position]
      is :call(_, callee, first)
    and callee == :function(helper)
    and first == first_argument
  claim never panics except [too_large]
  claim @extends(old self) and @is_sound_so_far(module, label_count)
  claim if succeeds {
    @function.registers == old @function.registers + module.functions[helper].registers
  }

  arguments = caller.arguments(module, :function(helper), first_argument)
  budget.spend(module.functions[helper].registers.size)
  for index, holds in module.functions[helper].registers {
    register = number(@function.registers.size)
    @function.registers.push(holds)
    @add(
      caller,
      if arguments.get(index) is some(argument) {
        :move(register, argument)
      } else {
        :constant(register, 0)
      },
    )
  }
}

fn Draft.write_next(
  edit self,
  module: Module,
  source: Source,
  label_count: ProofOnly<Int>,
  edit budget: Work,
) {
  proved require well_formed.module(module) and is_in(module, source.next)
  proved require @is_sound_so_far(module, label_count) and source.fits(module, self, label_count)
  claim never panics except [too_large]
  claim @extends(old self) and @is_sound_so_far(module, label_count)
  claim if succeeds
      and source.copy_id is none
      and not module.functions[source.next.function].code[source.next.position].falls_through() {
    @function.code.size > old @function.code.size
      and @function.code.last() is some(:jump(_) | :leave(_))
  }

  budget.spend(1)
  code = module.functions[source.next.function].code
  match code[source.next.position] {
    :call(target, callee, first) => {
      arguments = source.arguments(module, callee, first)
      budget.spend(arguments.size)
      first_argument = number(@function.arguments.size)
      @function.arguments.extend(arguments)
      @add(source, :call(target.map(register => source.register(register)), callee, first_argument))
    }
    :leave(returned) if source.copy_id is not none => {
      // Even a result that's dropped is moved, so that the analysis shows what's handed over.
      if returned is some(register) {
        @add(source, :move(source.target else source.register(register), source.register(register)))
      }

      if source.next.position < code.size - 1 { @add(source, :jump(source.label(code.size))) }
    }
    other => @add(source, source.renumber(other))
  }
}

fn Draft.add(edit self, source: Source, instruction: Instruction) {
  proved require is_below(source.copy_id, @plan.size)

  @function.code.push(instruction)
  @places.push(source.next)
  @copies.push(source.copy_id)
}

fn Source.register(self, original: Register) -> Register { number(Int(@first_register) + original) }
fn Source.label(self, position: Size) -> u32 { number(@first_label + position) }

fn Source.arguments(self, module: Module, callee: Callee, first: u32) -> List<Register> {
  proved require @next.function < module.functions.size
  proved require well_formed.has_operands(
    module,
    module.functions[@next.function],
    :call(none, callee, first),
  )
  claim never panics except [too_large]
  claim well_formed.arity(module, callee) == result.size
  claim every register in result {
    register < @first_register + module.functions[@next.function].registers.size
  }

  passed = module.arguments_of(module.functions[@next.function], callee, first)
  passed.map(each => @register(each))
}

fn Source.renumber(self, instruction: Instruction) -> Instruction {
  proved require instruction is not :call(_, _, _)

  match instruction {
    :constant(target, value) => :constant(@register(target), value)
    :move(target, source) => :move(@register(target), @register(source))
    :binary(target, operator, left, right) =>
      :binary(@register(target), operator, @register(left), @register(right))
    :new(target) | :new_in_frame(target, _, _) => :new(@register(target))
    :load(target, base, field) => :load(@register(target), @register(base), field)
    :store(base, field, source) => :store(@register(base), field, @register(source))
    :load_global(target, global) => :load_global(@register(target), global)
    :store_global(global, source) => :store_global(global, @register(source))
    :jump(destination) => :jump(@label(destination))
    :branch(condition, destination) => :branch(@register(condition), @label(destination))
    :leave(source) => :leave(source.map(register => @register(register)))
    :call(_, _, _) => panic("a call also has arguments to renumber")
  }
}
