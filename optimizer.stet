// Examines and rewrites each function of a module.
//
// The graph package doesn't claim that it never panics, so nothing that calls it can. The modules
// that do call it have the line below, and the stages that they call each have that claim.

must only panic explicitly

import ./analysis/confinement { Examiner, Finding }
import ./analysis/routes { Route, Routes }
import ./analysis/values { Values }
import ./analysis/work { TooComplex, Work }
import ./bytecode { ClassId, Function, FunctionId, Module, Place }
import ./rewriting/layout { NoRoom }
import ./rewriting/rewrite { SplitLimits, Storage }
import ./well_formed

// What became of one `new`. Its place is in the original module.
pub type Allocation {
  pub readonly place: Place,
  pub readonly class: ClassId,
  pub readonly storage: Storage,
  internal readonly route: Route?,
}
  claim (@storage is :heap) == (@route is not none)

pub data Limits { split: SplitLimits, work: u32?, frame: u32 }

// A `new` that its frame had no room for. Only the earliest kind is turned away on each try, since
// a holder takes what it holds with it, which may leave room for the later kinds.
type Misfit { place: Place, kind: MisfitKind }
type MisfitKind = too_large_alone | holder | other

fn Misfit.new(module: Module, id: FunctionId, finding: Finding, frame_limit: u32) -> Misfit {
  proved require finding.class < module.classes.size

  place = Place { function: id, position: finding.position }
  if module.classes[finding.class].words() > frame_limit {
    return Misfit { place, kind: :too_large_alone }
  }

  Misfit { place, kind: if finding.is_holder { :holder } else { :other } }
}

// The functions that have been rewritten so far, and what became of their `new`s.
type Optimizer {
  limits: Limits,
  examiner: Examiner,
  functions: List<Function>,
  allocations: List<Allocation> = [],
}

spec fn Optimizer.is_for(self, module: Module) -> Bool {
  @examiner.is_for(module)
    and @functions.size == module.functions.size
    and every function in @functions { function.frame_words <= @limits.frame }
}

// Returns the new module, and its allocations in the order of the original code.
pub fn run(module: Module, limits: Limits) -> (Module, List<Allocation>, Routes) {
  proved require well_formed.module(module)
  claim every function in result.0.functions { function.frame_words <= limits.frame }

  (examiner, groups) = confinement.start(module)
  var optimizer = Optimizer {
    limits,
    examiner,
    functions: List.filled(module.functions.size, Function { name: "" }),
  }

  for index in 0..groups.count { optimizer.optimize_group(module, groups.members(index)) }

  optimizer.allocations.sort_by_int(allocation => allocation.place.function)
  rewritten = Module {
    classes: module.classes,
    globals: module.globals,
    externs: module.externs,
    functions: take optimizer.functions,
  }

  (rewritten, take optimizer.allocations, take optimizer.examiner.routes)
}

fn Optimizer.optimize_group(edit self, module: Module, group: [FunctionId]) {
  proved require @is_for(module) and every id in group { id < module.functions.size }
  claim @is_for(module) and @limits == old @limits

  var budget = Work(module, group, @limits.work)
  first_allocation = @allocations.size
  first_route = @examiner.routes.size()
  @rewrite_group(module, group, edit budget) catch TooComplex(_) {
    @allocations.truncate(first_allocation)
    @examiner.routes.truncate(first_route)
    for id in group {
      invariant @is_for(module)

      var function = module.functions[id]
      findings = @examiner.give_up(module, id)
      storage = rewrite.leave_on_heap(edit function, findings)
      @record(id, function, findings, storage)
    }
  }
}

// Whether a frame fits is only known once its objects have been split. Those that are turned away
// then change what escapes, in the whole of a recursion, so the group is examined again.
fn Optimizer.rewrite_group(edit self, module: Module, group: [FunctionId], edit budget: Work) {
  proved require @is_for(module) and every id in group { id < module.functions.size }
  claim @is_for(module) and @limits == old @limits

  first_allocation = @allocations.size
  var turned_away = Set<Place>()
  loop {
    misfits = @try_group(module, group, turned_away, edit budget)
    first = misfits.min_by(misfit => Int(misfit.kind)) else return
    for misfit in misfits {
      if misfit.kind == first.kind { turned_away.add(misfit.place) }
    }

    @allocations.truncate(first_allocation)
  }
}

// The group is only finished if there are no misfits.
fn Optimizer.try_group(
  edit self,
  module: Module,
  group: [FunctionId],
  turned_away: Set<Place>,
  edit budget: Work,
) -> List<Misfit> {
  proved require @is_for(module) and every id in group { id < module.functions.size }
  claim @is_for(module) and @limits == old @limits

  @examiner.settle(module, group, turned_away, edit budget)
  var misfits = List<Misfit>()
  for id in group {
    invariant @is_for(module)

    var function = module.functions[id]
    numbered = Values(module, function, edit budget)
    findings = @examiner.examine(module, id, numbered, turned_away, edit budget)
    storage = rewrite.rewrite(
      module,
      edit function,
      numbered,
      findings,
      @limits.split,
      @limits.frame,
      edit budget,
    ) catch NoRoom(no_room) {
      for index in no_room.refused {
        misfits.push(Misfit(module, id, findings[index], @limits.frame))
      }

      continue
    }

    @record(id, function, findings, storage)
  }

  misfits
}

fn Optimizer.record(
  edit self,
  id: FunctionId,
  take function: Function,
  findings: [Finding],
  storage: [Storage],
) {
  proved require id < @functions.size and rewrite.follows_fates(findings, storage)

  @functions[id] = function
  for index, finding in findings {
    @allocations.push(Allocation {
      place: Place { function: id, position: finding.position },
      class: finding.class,
      storage: storage[index],
      route: if finding.fate is :escapes(route) { route } else { none },
    })
  }
}
