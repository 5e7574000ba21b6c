// Chooses the calls to copy. A plan starts with every call that might be worth it, since one copy
// may only pay off together with another. Those that turn out not to are then dropped.

import graph { UnionFind }
import ../analysis/checks { number, too_large }
import ../analysis/flows { Flows }
import ../analysis/summary { Summary }
import ../analysis/values { Value, Values }
import ../analysis/work { TooComplex, Work }
import ../bytecode { Function, FunctionId, Instruction, Module, Place, Position }
import ../well_formed
import ./drafts { CopyId, Draft, PlannedCall, is_below, is_nested }

type Helper {
  id: FunctionId,
  size: u32,
  objects: u32,  // its `new`s, and those of the helper at each of its calls
  may_hand_over: Bool,
  is_dead_end: Bool,  // whether it may be copied, and the code after the copy couldn't run
}

// Takes a copy's share of the allowance, if there's that much left.
fn Helper.set_aside(self, edit allowance: Work) fails TooComplex {
  var rest = copy allowance
  rest.spend(@size * work.steps_set_aside_for_copies)
  rest.use_scratch(@size * work.units_set_aside_for_copies, :unit_of_code)
  rest.keep(@size, :instruction)
  rest.keep(@size, :register)
  rest.keep(@objects, :allocation)
  rest.keep(@objects, :route_step)
  allowance = rest
}

pub type Helpers { copy_limit: u32, by_function: List<Helper?> }
  // No helper is larger than the limit, and with a limit of 0 there are none.
  claim every id, found in @by_function {
    if found is some(helper) {
      helper.id == id and 0 < helper.objects <= helper.size <= @copy_limit
    }
  }

pub spec fn Helpers.are_for(self, module: Module) -> Bool {
  well_formed.module(module) and @by_function.size == module.functions.size
}

pub fn Helpers.new(module: Module, copy_limit: u32) -> Helpers {
  Helpers { copy_limit, by_function: List.filled(module.functions.size, none) }
}

// Works out whether a function is a helper, once its callees have been considered. It mustn't be in
// a recursion, or have been given up.
pub fn Helpers.consider(edit self, module: Module, id: FunctionId, effects: Summary) {
  proved require @are_for(module) and id < module.functions.size
  claim never panics
  claim @are_for(module)

  function = module.functions[id]
  var size = work.size_of(function), objects = 0
  for done, instruction in function.code {
    invariant 0 <= objects <= size - (function.code.size - done)

    if size > @copy_limit { return }
    if instruction is :new(_) | :new_in_frame(_, _, _) { objects += 1 }
    if @called_by(instruction) is some(helper) {
      size += helper.size
      objects += helper.objects
    }
  }

  if objects > 0 and size <= @copy_limit {
    may_hand_over = effects.may_hand_over()
    @by_function[id] = Helper {
      id,
      size: u32(size),
      objects: u32(objects),
      may_hand_over,
      is_dead_end: may_hand_over and not @can_return(proof_only(module), function),
    }
  }
}

fn Helpers.can_return(self, module: ProofOnly<Module>, function: Function) -> Bool {
  proved require @are_for(module) and well_formed.is_in_range(module, function)
  claim never panics

  var is_reached = List.filled(function.code.size, false), pending: List<Size> = [0]
  while pending.pop() is some(position) {
    instruction = function.code[position]
    if instruction is :leave(_) { return true }
    if replace(edit is_reached[position], true) or @is_dead_end(instruction) { continue }
    if instruction.destination() is some(destination) { pending.push(destination) }
    if instruction.falls_through() { pending.push(position + 1) }
  }

  false
}

inline fn Helpers.is_dead_end(self, instruction: Instruction) -> Bool {
  @called_by(instruction) is some(helper) and helper.is_dead_end
}

inline fn Helpers.called_by(self, instruction: Instruction) -> Helper? {
  if instruction is :call(_, :function(callee), _) { @by_function[callee] } else { none }
}

inline fn Helpers.worth_trying(self, instruction: Instruction) -> Helper? {
  helper = try @called_by(instruction)
  if helper.may_hand_over { helper } else { none }
}

pub fn Helpers.are_worth_trying(self, module: Module) -> Bool {
  proved require @are_for(module)
  claim never panics

  module.functions.any(function => function.code.any(each => @worth_trying(each) is not none))
}

// A function's first plan. Each of its calls takes its helper's share of `allowance`, first come,
// first served, and stays a call if that much isn't left. So do those at the `skipped` positions.
pub fn Helpers.plan(
  self,
  module: Module,
  id: FunctionId,
  edit allowance: Work,
  skipped: Set<Position> = Set(),
) -> List<PlannedCall> {
  proved require @are_for(module) and id < module.functions.size
  claim never panics except [too_large]
  claim is_nested(result)

  var planned = List<PlannedCall>(), pending = List<(PlannedCall, Helper)>()
  @add_calls(edit pending, module, id, none)
  while pending.pop() is some((call, helper)) {
    if call.outer is none {
      if skipped.has(call.place.position) { continue }
      helper.set_aside(edit allowance) catch TooComplex(_) { continue }
    }

    @add_calls(edit pending, module, helper.id, number(planned.size))
    planned.push(call)
  }

  planned
}

fn Helpers.add_calls(
  self,
  edit pending: List<(PlannedCall, Helper)>,
  module: Module,
  function: FunctionId,
  outer: CopyId?,
) {
  proved require @are_for(module) and function < module.functions.size
  claim never panics except [too_large]
  claim (old pending).is_prefix_of(pending)
  claim every at in old pending.size..pending.size {
    pending[at].0.outer == outer and pending[at].1.id < @by_function.size
  }

  for position, instruction in reverse module.functions[function].code {
    helper = @worth_trying(instruction) else continue
    place = Place { function, position: number(position) }
    pending.push((PlannedCall { place, outer }, helper))
  }
}

// The calls whose copies might change what the function does with its arguments and results. Those
// are tied together, and so are the values that meet in a load, a store, a join or a call. A copy
// that never returns counts too, since it cuts off whatever the function would do next.
pub fn Helpers.tied_calls(
  self,
  module: ProofOnly<Module>,
  function: Function,
  numbered: Values,
  summaries: [Summary],
  edit budget: Work,
) -> Set<Position> {
  proved require @are_for(module) and summaries.size == module.functions.size
  proved require numbered.fits(module, function)
  claim never panics except [too_large]

  var sets = UnionFind(), calls = List<(Position, Value)>(), tied = Set<Position>()
  var own = List.filled_by(function.signature.parameters.size, index => values.parameter(index))
  for merge in numbered.merges { tie(edit sets, [merge.source, merge.merged]) }
  for position, instruction in function.code {
    if @is_dead_end(instruction) { tied.add(number(position)) }
    operands = numbered.operands(position)
    match instruction {
      :load(_, _, _) => tie(edit sets, [operands[0], numbered.results[position]])
      :store(_, _, _) => tie(edit sets, operands)
      :leave(_) => own.extend(operands)
      :call(_, :function(callee), _) => {
        // A summary leaves out the arguments that are only looked at.
        budget.spend(summaries[callee].effects.size)
        var met: List<Value> = [numbered.results[position]]
        for effect in summaries[callee].effects {
          met.extend(effect.roles().filter_map(role => operands.get(Int(role) - 1)))
        }

        if tie(edit sets, met) is some(value) { calls.push((number(position), value)) }
      }
      else => {}
    }
  }

  root = sets.find(tie(edit sets, own) else return tied)
  for (position, value) in calls {
    if sets.find(value) == root { tied.add(position) }
  }

  tied
}

// Puts those that aren't null in one set, and returns one of them.
fn tie(edit sets: UnionFind, met: [Value]) -> ignorable Value? {
  first: Value = try met.first_where(value => value != values.null)
  for value in met {
    if value != values.null { _ = sets.union(first, value) }
  }

  first
}

// The copies that hand over no confined object of their own. It's enough to look for one that's
// handed over directly, since all that holds a confined object is confined too.
pub fn needless_copies(
  module: Module,
  draft: Draft,
  numbered: Values,
  traced: Flows,
  edit budget: Work,
) -> List<CopyId> {
  proved require every place in draft.places { drafts.is_in(module, place) }
  proved require numbered.fits(module, draft.function) and traced.is_for(draft.function, numbered)
  claim never panics except [too_large]

  var returned = Set<(CopyId, Value)>()
  for position, place in draft.places {
    if draft.copies[position] is some(within)
        and module.functions[place.function].code[place.position] is :leave(_) {
      returned.add((within, numbered.results[position]))
    }
  }

  last = last_inner_copies(draft.plan)
  var is_needed = List.filled(draft.plan.size, false)
  for fact in traced.facts {
    if not traced.is_confined(fact.object) { continue }
    var maker = draft.copies[traced.sites[fact.object].position]
    while maker is some(id) {
      budget.spend(1)
      is_handed_over = if traced.owners[fact.node] is some(holder) {
        not (draft.copies[traced.sites[holder].position] is some(other) and id <= other <= last[id])
      } else {
        returned.has((id, fact.node))
      }

      if is_handed_over { is_needed[id] = true }
      maker = draft.plan[id].outer
    }
  }

  List.filled_by(draft.plan.size, id => number(id)).filter(id => not is_needed[id])
}

// For each copy, the last one that's inside it, or else itself.
fn last_inner_copies(plan: [PlannedCall]) -> List<Size> {
  proved require is_nested(plan)
  claim never panics
  claim result.size == plan.size

  var last = List<Size>.filled_by(plan.size, id => id)
  for id, call in reverse plan {
    if call.outer is some(outer) { last[outer] = max(last[outer], last[id]) }
  }

  last
}

// For each copy, the copy of one of the function's own calls that has it inside, or else itself.
pub fn outermost_copies(plan: [PlannedCall]) -> List<CopyId> {
  proved require is_nested(plan)
  claim never panics except [too_large]
  claim result.size == plan.size

  var found = List<CopyId>()
  for id, call in plan {
    found.push(if call.outer is some(outer) { found[outer] } else { number(id) })
  }

  found
}

// The plan without some copies, and those inside them.
pub fn without(plan: [PlannedCall], dropped: Set<CopyId>) -> List<PlannedCall> {
  proved require is_nested(plan)
  claim never panics except [too_large]
  claim is_nested(result)

  var kept = List<PlannedCall>(), new_ids = List<CopyId?>.filled(plan.size, none)
  for id, call in plan {
    invariant is_nested(kept) and every new_id in new_ids { is_below(new_id, kept.size) }

    if dropped.has(number(id)) { continue }
    var outer: CopyId? = none
    if call.outer is some(earlier) { outer = new_ids[earlier] else continue }
    new_ids[id] = number(kept.size)
    kept.push(PlannedCall { place: call.place, outer })
  }

  kept
}
