// Examines and rewrites each function of a module.
//
// The graph package doesn't claim that it never panics, so nothing that calls it can. The modules
// that do call it have the line below, and the stages that they call each have that claim.

must only panic explicitly

import ./analysis/confinement { Examiner, Finding }
import ./analysis/routes { Route, Routes }
import ./analysis/values { Values }
import ./analysis/work { TooComplex, Work }
import ./bytecode { ClassId, Function, FunctionId, Module, Place }
import ./copying/drafts { Drafts }
import ./rewriting/layout { NoRoom }
import ./rewriting/rewrite { SplitLimits, Storage }
import ./well_formed

// What became of one `new`. Its place is in the original module.
pub type Allocation {
  pub readonly place: Place,
  pub readonly class: ClassId,
  pub readonly storage: Storage,
  internal readonly route: Route?,
}
  claim (@storage is :heap) == (@route is not none)

pub data Limits { split: SplitLimits, work: u32?, frame: u32 }

// A `new` that its frame had no room for. Only the earliest kind is turned away on each try, since
// a holder takes what it holds with it, which may leave room for the later kinds.
type Misfit { place: Place, kind: MisfitKind }
type MisfitKind = too_large_alone | holder | other

fn Misfit.new(module: Module, id: FunctionId, finding: Finding, frame_limit: u32) -> Misfit {
  proved require finding.class < module.classes.size

  place = Place { function: id, position: finding.position }
  if module.classes[finding.class].words() > frame_limit {
    return Misfit { place, kind: :too_large_alone }
  }

  Misfit { place, kind: if finding.is_holder { :holder } else { :other } }
}

type Rewritten { id: FunctionId, function: Function, allocations: List<Allocation> }

fn Rewritten.new(
  id: FunctionId,
  take function: Function,
  findings: [Finding],
  storage: [Storage],
) -> Rewritten {
  proved require rewrite.follows_fates(findings, storage)

  allocations = List.filled_by(findings.size, index => {
    finding = findings[index]
    Allocation {
      place: Place { function: id, position: finding.position },
      class: finding.class,
      storage: storage[index],
      route: if finding.fate is :escapes(route) { route } else { none },
    }
  })

  Rewritten { id, function, allocations }
}

// One try at rewriting a group. It's only finished if there are no misfits.
type Attempt { rewritten: List<Rewritten> = [], misfits: List<Misfit> = [] }

// The functions that have been rewritten so far, and what became of their `new`s.
type Optimizer {
  limits: Limits,
  examiner: Examiner,
  functions: List<Function>,
  allocations: List<List<Allocation>>,
}

spec fn Optimizer.is_for(self, module: Module) -> Bool {
  @examiner.is_for(module)
    and @functions.size == @allocations.size == module.functions.size
    and every function in @functions { function.frame_words <= @limits.frame }
}

// Returns the new module, and its allocations in the order of the original code.
pub fn run(module: Module, limits: Limits) -> (Module, List<Allocation>, Routes) {
  proved require well_formed.module(module)
  claim every function in result.0.functions { function.frame_words <= limits.frame }

  (examiner, groups) = confinement.start(module)
  var optimizer = Optimizer {
    limits,
    examiner,
    functions: List.filled(module.functions.size, Function { name: "" }),
    allocations: List.filled(module.functions.size, List<Allocation>()),
  }

  for index in 0..groups.count { optimizer.optimize_group(module, groups.members(index)) }

  rewritten = Module {
    classes: module.classes,
    globals: module.globals,
    externs: module.externs,
    functions: take optimizer.functions,
  }

  (rewritten, optimizer.allocations.join([]), take optimizer.examiner.routes)
}

fn Optimizer.optimize_group(edit self, module: Module, group: [FunctionId]) {
  proved require @is_for(module) and every id in group { id < module.functions.size }
  claim @is_for(module) and @limits == old @limits

  var budget = Work(module, group, @limits.work)
  first_route = @examiner.routes.size()
  rewritten = @rewrite_group(module, group, edit budget) catch TooComplex(_) {
    @examiner.routes.truncate(first_route)
    @give_up(module, group)
  }

  @record(rewritten)
}

fn Optimizer.give_up(edit self, module: Module, group: [FunctionId]) -> List<Rewritten> {
  proved require @is_for(module) and every id in group { id < module.functions.size }
  claim @is_for(module) and @limits == old @limits

  var rewritten = List<Rewritten>()
  for id in group {
    invariant @is_for(module)

    var function = module.functions[id]
    findings = @examiner.give_up(module, id)
    storage = rewrite.leave_on_heap(edit function, findings)
    rewritten.push(Rewritten(id, function, findings, storage))
  }

  rewritten
}

// Whether a frame fits is only known once its objects have been split. Those that are turned away
// then change what escapes, in the whole of a recursion, so the group is examined again.
fn Optimizer.rewrite_group(
  edit self,
  module: Module,
  group: [FunctionId],
  edit budget: Work,
) -> List<Rewritten> {
  proved require @is_for(module) and every id in group { id < module.functions.size }
  claim @is_for(module) and @limits == old @limits

  var turned_away = Set<Place>()
  loop {
    attempt = @try_group(module, group, turned_away, edit budget)
    first = attempt.misfits.min_by(misfit => Int(misfit.kind)) else return take attempt.rewritten
    for misfit in attempt.misfits {
      if misfit.kind == first.kind { turned_away.add(misfit.place) }
    }
  }
}

fn Optimizer.try_group(
  edit self,
  module: Module,
  group: [FunctionId],
  turned_away: Set<Place>,
  edit budget: Work,
) -> Attempt {
  proved require @is_for(module) and every id in group { id < module.functions.size }
  claim @is_for(module) and @limits == old @limits

  @examiner.settle(module, Drafts(), group, turned_away, edit budget)
  var attempt = Attempt {}
  attempt.rewritten.reserve(group.size)
  for id in group {
    invariant @is_for(module)

    var function = module.functions[id]
    numbered = Values(module, function, edit budget)
    (findings, _) = @examiner.examine(module, Drafts(), id, numbered, turned_away, edit budget)
    storage = rewrite.rewrite(
      module,
      edit function,
      numbered,
      findings,
      @limits.split,
      @limits.frame,
      edit budget,
    ) catch NoRoom(no_room) {
      for index in no_room.refused {
        attempt.misfits.push(Misfit(module, id, findings[index], @limits.frame))
      }

      continue
    }

    attempt.rewritten.push(Rewritten(id, function, findings, storage))
  }

  attempt
}

fn Optimizer.record(edit self, take rewritten: List<Rewritten>) {
  for each in take rewritten {
    Rewritten { id, function, allocations } = take each
    @functions[id] = function
    @allocations[id] = allocations
  }
}
