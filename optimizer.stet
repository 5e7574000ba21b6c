// Examines and rewrites each function of a module.
//
// The graph package doesn't claim that it never panics, so nothing that calls it can. The modules
// that do call it have the line below, and the stages that they call each have that claim.

must only panic explicitly

import ./analysis/confinement { Examiner, Finding }
import ./analysis/routes { Route, Routes }
import ./analysis/values { Values }
import ./analysis/work { TooComplex, Work }
import ./bytecode { ClassId, Function, FunctionId, Module, Place }
import ./rewriting/rewrite { SplitLimits, Storage }
import ./well_formed

// What became of one `new`. Its place is in the original module.
pub type Allocation {
  pub readonly place: Place,
  pub readonly class: ClassId,
  pub readonly storage: Storage,
  internal readonly route: Route?,
}
  claim (@storage is :heap) == (@route is not none)

pub data Limits { split: SplitLimits, work: u32? }

// The functions that have been rewritten so far, and what became of their `new`s.
type Optimizer { examiner: Examiner, functions: List<Function>, allocations: List<Allocation> = [] }

spec fn Optimizer.is_for(self, module: Module) -> Bool {
  @examiner.is_for(module) and @functions.size == module.functions.size
}

// Returns the new module, and its allocations in the order of the original code.
pub fn run(module: Module, limits: Limits) -> (Module, List<Allocation>, Routes) {
  proved require well_formed.module(module)

  (examiner, groups) = confinement.start(module)
  var optimizer = Optimizer {
    examiner,
    functions: List.filled(module.functions.size, Function { name: "" }),
  }

  for index in 0..groups.count {
    invariant optimizer.is_for(module)

    optimizer.optimize_group(module, groups.members(index), limits)
  }

  optimizer.allocations.sort_by_int(allocation => allocation.place.function)
  rewritten = Module {
    classes: module.classes,
    globals: module.globals,
    externs: module.externs,
    functions: take optimizer.functions,
  }

  (rewritten, take optimizer.allocations, take optimizer.examiner.routes)
}

fn Optimizer.optimize_group(edit self, module: Module, group: [FunctionId], limits: Limits) {
  proved require @is_for(module) and every id in group { id < module.functions.size }
  claim @is_for(module)

  var budget = Work(module, group, limits.work)
  first_allocation = @allocations.size
  @rewrite_group(module, group, limits, edit budget) catch TooComplex(_) {
    @allocations.truncate(first_allocation)
    for id in group {
      invariant @is_for(module)

      var function = module.functions[id]
      findings = @examiner.give_up(module, id)
      storage = rewrite.leave_on_heap(edit function, findings)
      @record(id, function, findings, storage)
    }
  }
}

fn Optimizer.rewrite_group(
  edit self,
  module: Module,
  group: [FunctionId],
  limits: Limits,
  edit budget: Work,
) {
  proved require @is_for(module) and every id in group { id < module.functions.size }
  claim @is_for(module)

  @examiner.settle(module, group, edit budget)
  for id in group {
    invariant @is_for(module)

    var function = module.functions[id]
    numbered = Values(module, function, edit budget)
    findings = @examiner.examine(module, id, numbered, edit budget)
    storage = rewrite.rewrite(module, edit function, numbered, findings, limits.split, edit budget)
    @record(id, function, findings, storage)
  }
}

fn Optimizer.record(
  edit self,
  id: FunctionId,
  take function: Function,
  findings: [Finding],
  storage: [Storage],
) {
  proved require id < @functions.size and rewrite.follows_fates(findings, storage)

  @functions[id] = function
  for index, finding in findings {
    @allocations.push(Allocation {
      place: Place { function: id, position: finding.position },
      class: finding.class,
      storage: storage[index],
      route: if finding.fate is :escapes(route) { route } else { none },
    })
  }
}
