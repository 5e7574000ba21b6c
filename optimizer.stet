// Examines and rewrites each function of a module.
//
// The graph package doesn't claim that it never panics, so nothing that calls it can. The modules
// that do call it have the line below, and the stages that they call each have that claim.

must only panic explicitly

part optimizer_copying

import graph { Components }
import ./analysis/confinement { Examiner }
import ./analysis/fates { Finding }
import ./analysis/checks { number }
import ./analysis/routes { Routes }
import ./analysis/values { Values }
import ./analysis/work { TooComplex, Work }
import ./bytecode { Function, FunctionId, Module, Place, Position }
import ./copying/drafts { CopyId, Drafts, PlannedCall, original_place }
import ./copying/plans { Helpers }
import ./report { Allocation, Plans }
import ./rewriting/admission { Misfit }
import ./rewriting/layout { Crowded }
import ./rewriting/marking
import ./rewriting/rewrite { SplitLimits }
import ./well_formed

pub data Limits { split: SplitLimits, work: u32?, frame: u32, helper_size: u32 }

type Rewritten {
  id: FunctionId,
  function: Function,
  allocations: List<Allocation>,
  plan: List<PlannedCall>,
}

spec fn all_fit(rewritten: [Rewritten], module: Module, frame_limit: Int) -> Bool {
  every each in rewritten {
    each.id < module.functions.size
      and each.function.frame_words <= frame_limit
      and well_formed.has_steps_in_range(module, each.function)
  }
}

// One try at rewriting a group. It's only finished if there are no misfits and no copies to drop.
type Attempt {
  rewritten: List<Rewritten> = [],
  misfits: List<Misfit> = [],
  dropped: Map<FunctionId, Set<CopyId>> = Map(),
}

// The functions that have been rewritten so far, and what became of their `new`s.
type Optimizer {
  limits: Limits,
  examiner: Examiner,
  functions: List<Function>,
  allocations: List<List<Allocation>>,
  plans: Plans = Map(),
  kept_bytes: List<Size>,  // by function, for the results of its whole group
  helpers: Helpers,
  given_up: Set<FunctionId> = Set(),
  off_heap: Set<Place> = Set(),  // in their own functions, as far as the second pass has got
}

spec fn Optimizer.is_for(self, module: Module) -> Bool {
  @examiner.is_for(module)
    and @helpers.are_for(module)
    and @functions.size == @allocations.size == @kept_bytes.size == module.functions.size
    and every function in @functions {
      function.frame_words <= @limits.frame and well_formed.has_steps_in_range(module, function)
    }
}

// Returns the new module, its allocations in the order of the original code, and the routes and
// plans that those refer to.
pub fn run(module: Module, limits: Limits) -> (Module, List<Allocation>, Routes, Plans) {
  proved require well_formed.module(module)
  claim every function in result.0.functions { function.frame_words <= limits.frame }
  claim every function in result.0.functions {
    marking.marks_only_filled(result.0.classes, function)
  }

  (examiner, groups) = confinement.start(module)
  var optimizer = Optimizer {
    limits,
    examiner,
    functions: List.filled(module.functions.size, Function { name: "" }),
    allocations: List.filled(module.functions.size, List<Allocation>()),
    kept_bytes: List<Size>.filled(module.functions.size, 0),
    helpers: Helpers(module, limits.helper_size),
  }

  optimizer.optimize_without_copies(module, groups)
  optimizer.copy_helpers(module, groups)
  marking.mark_uncleared(module, edit optimizer.functions, edit optimizer.allocations, groups)

  rewritten = Module {
    classes: module.classes,
    globals: module.globals,
    externs: module.externs,
    functions: take optimizer.functions,
  }

  var allocations = List<Allocation>(), count = u32(0)
  for own in optimizer.allocations { count = number(count + own.size) }
  allocations.reserve_exact(count)
  for own in take optimizer.allocations { allocations.append(own) }
  (rewritten, allocations, take optimizer.examiner.routes, take optimizer.plans)
}

// The first pass. If it's run again, it drops whatever the second has done.
fn Optimizer.optimize_without_copies(edit self, module: Module, groups: Components) {
  proved require @is_for(module) and groups.labels.size == module.functions.size
  claim @is_for(module) and @limits == old @limits

  @examiner.routes = Routes()
  @plans.clear()
  @off_heap.clear()
  for id in 0..module.functions.size {
    @functions[id] = Function { name: "" }
    @allocations[id] = []
    @kept_bytes[id] = 0
  }

  for index in 0..groups.count { @optimize_group(module, groups.members(index)) }
}

fn Optimizer.optimize_group(edit self, module: Module, group: [FunctionId]) {
  proved require @is_for(module) and every id in group { id < module.functions.size }
  claim @is_for(module) and @limits == old @limits

  if group.any(id => @given_up.has(id)) { return @record(module, @give_up(module, group), 0) }
  var budget = Work(module, group, @limits.work), no_copies = Drafts()
  first_route = @examiner.routes.size()
  rewritten = @rewrite_group(module, group, edit no_copies, edit budget) catch TooComplex(_) {
    @examiner.routes.truncate(first_route)
    @give_up(module, group)
  }

  @record(module, rewritten, budget.kept_bytes)
}

fn Optimizer.give_up(edit self, module: Module, group: [FunctionId]) -> List<Rewritten> {
  proved require @is_for(module) and every id in group { id < module.functions.size }
  claim @is_for(module) and @limits == old @limits
  claim all_fit(result, module, @limits.frame)

  var rewritten = List<Rewritten>()
  for id in group {
    var function = module.functions[id]
    findings = @examiner.give_up(module, id)
    storage = rewrite.leave_on_heap(edit function, findings)
    allocations = report.allocations(proof_only(module), Drafts(), id, findings, storage)
    rewritten.push(Rewritten { id, function, allocations, plan: [] })
    @given_up.add(id)
  }

  rewritten
}

// Whether a frame fits is only known once its objects have been split. Those that are turned away
// then change what escapes, in the whole of a recursion, so the group is examined again. So it is
// when a copy is dropped.
fn Optimizer.rewrite_group(
  edit self,
  module: Module,
  group: [FunctionId],
  edit drafted: Drafts,
  edit budget: Work,
) -> List<Rewritten> {
  proved require @is_for(module) and every id in group { id < module.functions.size }
  proved require drafted.are_for(module)
  claim @is_for(module) and @limits == old @limits
  claim if succeeds { all_fit(result, module, @limits.frame) }

  var turned_away = Set<Place>()
  first_route = @examiner.routes.size()
  replaced = @kept_bytes[group.first() else return []]
  loop {
    @examiner.routes.truncate(first_route)
    budget.start_try(replaced)
    for _, draft in drafted.by_function {
      budget.use_scratch(work.size_of(draft.function), :unit_of_code)
    }

    var attempt = @try_group(module, group, drafted, turned_away, edit budget)
    if attempt.dropped.is_empty() {
      if attempt.misfits.is_empty() { return take attempt.rewritten }
      admission.make_room(attempt.misfits, edit turned_away, edit attempt.dropped)
    }

    for id in group {
      copies = attempt.dropped.get(id) else continue
      drafted.set_plan(module, id, plans.without(drafted.plan(id), copies), edit budget)
    }
  }
}

fn Optimizer.try_group(
  edit self,
  module: Module,
  group: [FunctionId],
  drafted: Drafts,
  turned_away: Set<Place>,
  edit budget: Work,
) -> Attempt {
  proved require @is_for(module) and every id in group { id < module.functions.size }
  proved require drafted.are_for(module)
  claim @is_for(module) and @limits == old @limits
  claim if succeeds { all_fit(result.rewritten, module, @limits.frame) }

  @examiner.settle(module, drafted, group, turned_away, edit budget)
  var attempt = Attempt {}
  attempt.rewritten.reserve(group.size)
  scratch_bytes = budget.scratch_bytes
  for id in group {
    invariant @is_for(module)

    budget.free_scratch_to(scratch_bytes)
    var function: Function = drafted.function(module, id)
    numbered = Values(module, function, edit budget)
    (findings, traced) = @examiner.examine(module, drafted, id, numbered, turned_away, edit budget)
    if drafted.by_function.get(id) is some(draft) {
      needless = plans.needless_copies(module, draft, numbered, traced, edit budget)
      if not needless.is_empty() { attempt.dropped[id] = Set.of(needless) }
    }

    if not attempt.dropped.is_empty() { continue }
    storage = rewrite.rewrite(
      module,
      edit function,
      numbered,
      findings,
      @limits.split,
      @limits.frame,
      edit budget,
    ) catch Crowded(crowded) {
      attempt.misfits.append(
        admission.misfits(
          proof_only(module),
          drafted,
          id,
          findings,
          crowded,
          @off_heap,
          @limits.frame,
        )
      )
      continue
    }

    keep_code(edit function, edit budget)
    budget.keep(findings.size, :allocation)
    budget.keep(drafted.plan(id).size, :copied_call)
    allocations = report.allocations(proof_only(module), drafted, id, findings, storage)
    attempt.rewritten.push(Rewritten { id, function, allocations, plan: drafted.plan(id) })
  }

  attempt
}

// Counts the function as kept, and frees its lists' spare room. Its names were counted when made.
fn keep_code(edit function: Function, edit budget: Work) {
  claim function == old function

  budget.keep(function.code.size, :instruction)
  budget.keep(function.registers.size + function.arguments.size, :register)
  function.code.shrink_to_fit()
  function.registers.shrink_to_fit()
  function.register_names.shrink_to_fit()
  function.arguments.shrink_to_fit()
}

fn Optimizer.record(edit self, module: Module, take rewritten: List<Rewritten>, kept_bytes: Size) {
  proved require @is_for(module) and all_fit(rewritten, module, @limits.frame)
  claim @is_for(module) and @limits == old @limits

  for each in take rewritten {
    Rewritten { id, function, allocations, plan } = take each
    @functions[id] = function
    @allocations[id] = allocations
    if plan.is_empty() { _ = @plans.swap_remove(id) } else { @plans[id] = plan }
    @kept_bytes[id] = kept_bytes
    if not @given_up.has(id) and not @examiner.is_recursive(id) {
      @helpers.consider(module, id, @examiner.summaries[id])
    }
  }
}
