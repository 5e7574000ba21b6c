// Optimizes a module, a group of functions at a time. The first pass is here, and makes no copies.
// The second is in optimizer_copying.stet, and both rewrite a group by optimizer_attempts.stet.
//
// The graph package doesn't claim that it never panics, so nothing that calls it can. The modules
// that do call it have the line below, and the stages that they call each have that claim.

must only panic explicitly

part optimizer_attempts, optimizer_copying

import graph { Components }
import ./analysis/checks { number }
import ./analysis/confinement { Checkpoint, Examiner }
import ./analysis/fates { Finding }
import ./analysis/routes { Routes }
import ./analysis/values { Values }
import ./analysis/work { TooComplex, Work }
import ./bytecode { Function, FunctionId, Module, Place, Position }
import ./copying/drafts { CopyId, Drafts, PlannedCall }
import ./copying/plans { Helpers }
import ./report { Allocation, Plans }
import ./rewriting/admission { Misfit }
import ./rewriting/layout { Crowded }
import ./rewriting/marking
import ./rewriting/rewrite { SplitLimits }
import ./well_formed

pub data Limits { split: SplitLimits, work: u32?, frame: u32, helper_size: u32 }

// The functions that have been rewritten so far, and what became of their `new`s.
type Optimizer {
  limits: Limits,
  examiner: Examiner,
  functions: List<Function>,
  allocations: List<List<Allocation>>,
  plans: Plans = Map(),
  kept_bytes: List<Size>,  // by function, for the results of its whole group
  helpers: Helpers,
  given_up: Set<FunctionId> = Set(),
  off_heap: Set<Place> = Set(),  // in their own functions, as far as the second pass has got
}

spec fn Optimizer.is_for(self, module: Module) -> Bool {
  @examiner.is_for(module)
    and @helpers.are_for(module)
    and @functions.size == @allocations.size == @kept_bytes.size == module.functions.size
    and every function in @functions {
      function.frame_words <= @limits.frame and well_formed.has_steps_in_range(module, function)
    }
}

// Returns the new module, its allocations in the order of the original code, and the routes and
// plans that those refer to.
pub fn run(module: Module, limits: Limits) -> (Module, List<Allocation>, Routes, Plans) {
  proved require well_formed.module(module)
  claim every function in result.0.functions { function.frame_words <= limits.frame }
  claim every function in result.0.functions {
    marking.marks_only_filled(result.0.classes, function)
  }

  (examiner, groups) = confinement.start(module)
  var optimizer = Optimizer {
    limits,
    examiner,
    functions: List.filled(module.functions.size, Function { name: "" }),
    allocations: List.filled(module.functions.size, List<Allocation>()),
    kept_bytes: List<Size>.filled(module.functions.size, 0),
    helpers: Helpers(module, limits.helper_size),
  }

  optimizer.optimize_without_copies(module, groups)
  optimizer.copy_helpers(module, groups)
  marking.mark_uncleared(module, edit optimizer.functions, edit optimizer.allocations, groups)

  rewritten = Module {
    classes: module.classes,
    globals: module.globals,
    externs: module.externs,
    functions: take optimizer.functions,
  }

  var allocations = List<Allocation>(), count = u32(0)
  for own in optimizer.allocations { count = number(count + own.size) }
  allocations.reserve_exact(count)
  for own in take optimizer.allocations { allocations.append(own) }
  (rewritten, allocations, take optimizer.examiner.routes, take optimizer.plans)
}

// The first pass. If it's run again, it drops whatever the second has done.
fn Optimizer.optimize_without_copies(edit self, module: Module, groups: Components) {
  proved require @is_for(module) and groups.labels.size == module.functions.size
  claim @is_for(module) and @limits == old @limits

  @examiner.routes = Routes()
  @plans.clear()
  @off_heap.clear()
  for id in 0..module.functions.size {
    @functions[id] = Function { name: "" }
    @allocations[id] = []
    @kept_bytes[id] = 0
  }

  for index in 0..groups.count { @optimize_group(module, groups.members(index)) }
}

fn Optimizer.optimize_group(edit self, module: Module, group: [FunctionId]) {
  proved require @is_for(module) and every id in group { id < module.functions.size }
  claim @is_for(module) and @limits == old @limits

  if group.any(id => @given_up.has(id)) { return @record(module, @give_up(module, group), 0) }
  var budget = Work(module, group, @limits.work), no_copies = Drafts()
  first_route = @examiner.routes.size()
  rewritten = @rewrite_group(module, group, edit no_copies, edit budget) catch TooComplex(_) {
    @examiner.routes.truncate(first_route)
    @give_up(module, group)
  }

  @record(module, rewritten, budget.kept_bytes)
}

fn Optimizer.give_up(edit self, module: Module, group: [FunctionId]) -> List<Rewritten> {
  proved require @is_for(module) and every id in group { id < module.functions.size }
  claim @is_for(module) and @limits == old @limits
  claim all_fit(result, module, @limits.frame)

  var rewritten = List<Rewritten>()
  for id in group {
    var function = module.functions[id]
    findings = @examiner.give_up(module, id)
    storage = rewrite.leave_on_heap(edit function, findings)
    allocations = report.allocations(proof_only(module), Drafts(), id, findings, storage)
    rewritten.push(Rewritten { id, function, allocations, plan: [] })
    @given_up.add(id)
  }

  rewritten
}

fn Optimizer.record(edit self, module: Module, take rewritten: List<Rewritten>, kept_bytes: Size) {
  proved require @is_for(module) and all_fit(rewritten, module, @limits.frame)
  claim @is_for(module) and @limits == old @limits

  for each in take rewritten {
    Rewritten { id, function, allocations, plan } = take each
    @functions[id] = function
    @allocations[id] = allocations
    if plan.is_empty() { _ = @plans.swap_remove(id) } else { @plans[id] = plan }
    @kept_bytes[id] = kept_bytes
    if not @given_up.has(id) and not @examiner.is_recursive(id) {
      @helpers.consider(module, id, @examiner.summaries[id])
    }
  }
}
