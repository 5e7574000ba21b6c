// Decides which of a module's objects can leave the heap.

must only panic explicitly

import graph { Components, Graph }
import ../bytecode { FunctionId, Module, Place }
import ../copying/drafts { Drafts }
import ../rewriting/admission
import ../well_formed
import ./checks { number, too_large }
import ./fates { Fate, Finding, covers, fit_in_frame }
import ./flows { Flows }
import ./lifetimes { Lifetime, Lifetimes }
import ./routes { Routes, Step }
import ./summary { Summary }
import ./values { Values }
import ./work { Work }

// Examines a module's functions, a group at a time.
pub type Examiner {
  callers: Graph,  // only those in the same group
  pub readonly summaries: List<Summary>,
  pub routes: Routes,
}

pub spec fn Examiner.is_for(self, module: Module) -> Bool {
  well_formed.module(module)
    and flows.are_summaries_of(module, @summaries)
    and @callers.node_count == module.functions.size
}

// Also returns the groups, in the order that they have to be examined in, which is callees first.
// Functions that call each other are one group, and any other function is a group by itself.
pub fn start(module: Module) -> (Examiner, Components) {
  proved require well_formed.module(module)
  claim result.0.is_for(module) and result.1.labels.size == module.functions.size

  calls = Graph.of(module.functions, (edit graph_so_far, function) => {
    for instruction in function.code {
      if instruction is :call(_, :function(callee), _) { graph_so_far.add(callee) }
    }
  })

  groups = calls.strongly_connected_components()
  inner =
    calls.filter_edges((caller, call) => groups.labels.get(call.target) == groups.labels[caller])
  summaries = List.filled(module.functions.size, Summary.empty())
  (Examiner { callers: inner.reversed(), summaries, routes: Routes() }, groups)
}

pub fn Examiner.is_recursive(self, id: FunctionId) -> Bool {
  proved require id < @callers.node_count

  not @callers.successors(id).is_empty()
}

// All that examining a group can change.
pub type Checkpoint { summaries: List<(FunctionId, Summary)>, route_count: Size }

pub spec fn Checkpoint.is_for(self, module: Module) -> Bool {
  every (id, known) in @summaries {
    id < module.functions.size and known.fits(module.functions[id].signature.parameters.size)
  }
}

pub fn Examiner.checkpoint(self, module: ProofOnly<Module>, group: [FunctionId]) -> Checkpoint {
  proved require @is_for(module) and every id in group { id < module.functions.size }
  claim result.is_for(module)

  Checkpoint { summaries: group.map(id => (id, @summaries[id])), route_count: @routes.size() }
}

// The functions that now do something else with their arguments and results.
pub fn Examiner.changed_since(
  self,
  module: ProofOnly<Module>,
  earlier: Checkpoint,
) -> List<FunctionId> {
  proved require @is_for(module) and earlier.is_for(module)

  earlier.summaries.filter_map(((id, known)) => {
    if known.match_routes(@summaries[id]) is none { id } else { none }
  })
}

// The other functions get their summaries back, with their latest routes. So their callers' routes
// are true as they are, and those callers needn't be examined again.
pub fn Examiner.reroute_unchanged(edit self, module: ProofOnly<Module>, earlier: Checkpoint) {
  proved require @is_for(module) and earlier.is_for(module)
  claim @is_for(module)

  for (id, known) in earlier.summaries {
    pairs = known.match_routes(@summaries[id]) else continue
    for (route, latest) in pairs { @routes.redirect(route, latest) }
    @summaries[id] = known
  }
}

pub fn Examiner.go_back_to(edit self, module: ProofOnly<Module>, earlier: Checkpoint) {
  proved require @is_for(module) and earlier.is_for(module)
  claim @is_for(module)

  for (id, known) in earlier.summaries { @summaries[id] = known }
  @routes.truncate(earlier.route_count)
}

// Examines a recursive group until its summaries stop growing. Only then are its findings right.
// `turned_away` has the group's `new`s that their frames had no room for.
pub fn Examiner.settle(
  edit self,
  module: Module,
  drafted: Drafts,
  group: [FunctionId],
  turned_away: Set<Place>,
  edit budget: Work,
) {
  proved require @is_for(module) and drafted.are_for(module)
  proved require every id in group { id < module.functions.size }
  claim @is_for(module)

  // Summaries only grow while the same objects are turned away, so each try starts afresh.
  for id in group { @summaries[id] = Summary.empty() }

  if not group.any(id => @is_recursive(id)) { return }
  var is_due = Map<FunctionId, Bool>(), queue = Deque<FunctionId>()
  for id in group {
    is_due[id] = true
    queue.push_back(id)
  }

  while queue.pop_front() is some(id) {
    invariant @is_for(module) and are_below(is_due, queue, module.functions.size)

    is_due[id] = false
    (known, scratch_bytes) = (@summaries[id].effects.size, budget.scratch_bytes)
    numbered = Values(module, drafted.function(module, id), edit budget)
    _ = @examine(module, drafted, id, numbered, turned_away, edit budget)
    budget.free_scratch_to(scratch_bytes)
    if @summaries[id].effects.size == known { continue }
    budget.spend(@callers.successors(id).size)
    for caller in @callers.successors(id) {
      if is_due.get(caller) == false {
        is_due[caller] = true
        queue.push_back(caller)
      }
    }
  }
}

spec fn are_below(is_due: Map<FunctionId, Bool>, queue: Deque<FunctionId>, count: Int) -> Bool {
  (every id, _ in is_due { id < count }) and every id in queue { id < count }
}

pub fn Examiner.examine(
  edit self,
  module: Module,
  drafted: Drafts,
  id: FunctionId,
  numbered: Values,
  turned_away: Set<Place>,
  edit budget: Work,
) -> (List<Finding>, Flows) {
  spec function = drafted.function(module, id)

  proved require @is_for(module) and drafted.are_for(module)
  proved require id < module.functions.size and numbered.fits(module, function)
  claim never panics except [too_large]
  claim @is_for(module)
  claim if succeeds { covers(result.0, function) }
  claim if succeeds and turned_away.is_empty() { fit_in_frame(module, result.0) }

  // The findings come from flows that miss no escape, and from lifetimes that miss no use.
  claim if succeeds {
    result.1.is_for(function, numbered)
      and result.1.misses_no_escape(function, numbered, old @summaries)
      and follow_from(result.0, numbered, result.1)
  }

  first_route = @routes.size()
  var traced = Flows.trace(module, drafted, id, numbered, @summaries, edit @routes, edit budget)
  spec first = traced
  findings =
    judge_sites(module, drafted, id, numbered, turned_away, edit traced, edit @routes, edit budget)
  proof flows.rules_are_kept(first, traced, function, numbered, @summaries)
  proof flows.solving_misses_nothing(function, numbered, @summaries, traced)
  prove traced.is_for(function, numbered)
  budget.keep(@routes.count_since(first_route), :route_step)

  // More effects in a callee only ever add effects here, so a summary of the same size is the same.
  // The old one is kept, since its routes go round the recursion fewer times.
  latest = traced.summary(module.functions[id].signature.parameters.size)
  growth = latest.effects.size - @summaries[id].effects.size
  if growth > 0 {
    budget.spend(growth * work.steps_per_kept_effect)
    budget.keep(growth, :effect)
    @summaries[id] = latest
  }

  (findings, traced)
}

// Keeps all of the function's objects on the heap, and has its callers treat it as unknown code.
pub fn Examiner.give_up(edit self, module: Module, id: FunctionId) -> List<Finding> {
  proved require @is_for(module) and id < module.functions.size
  claim never panics except [too_large]
  claim @is_for(module) and covers(result, module.functions[id])
  claim every finding in result { finding.fate is :escapes(_) }
  claim @summaries[id].is_unknown(module.functions[id].signature.parameters.size)

  function = module.functions[id]
  @summaries[id] = Summary.unknown(function.signature.parameters.size)
  var findings = List<Finding>()
  for position in 0..number(function.code.size) {
    :new(target) | :new_in_frame(target, _, _) = function.code[position] else continue
    route =
      @routes.prepend(Step { place: Place { function: id, position }, event: :too_complex }, none)
    findings.push(Finding { position, class: function.class_of(target), fate: :escapes(route) })
  }

  findings
}

// Whether exactly the sites with a route escape, and each of the others has a long enough lifetime.
spec fn follow_from(findings: [Finding], numbered: Values, traced: Flows) -> Bool {
  findings.size == traced.sites.size and every index, site in traced.sites {
    finding = findings[index]
    finding.position == site.position and finding.class == site.class and match finding.fate {
      :escapes(route) => site.route == route
      :confined(lifetime) => site.route is none
        and lifetimes.is_long_enough(lifetime, numbered, traced, index, site.position)
    }
  }
}

fn judge_sites(
  module: Module,
  drafted: Drafts,
  id: FunctionId,
  numbered: Values,
  turned_away: Set<Place>,
  edit traced: Flows,
  edit routes: Routes,
  edit budget: Work,
) -> List<Finding> {
  proved require traced.is_solved()
  proved require every site in traced.sites {
    site.position < numbered.results.size and site.class < module.classes.size
  }

  claim never panics except [too_large]
  claim if succeeds {
    traced.extends(old traced) and traced.is_solved() and follow_from(result, numbered, traced)
  }

  claim if succeeds and turned_away.is_empty() { fit_in_frame(module, result) }

  if traced.sites.is_empty() { return [] }
  spec first = traced
  var finder = Lifetimes(numbered, traced), found = List<Lifetime?>()
  is_shut_out = admission.shut_out(module, drafted, id, traced.sites, turned_away)
  for site in 0..number(traced.sites.size) {
    invariant every index, lifetime in found { lifetime is none or not is_shut_out[index] }
    invariant every index, lifetime in found {
      if lifetime is some(known) {
        lifetimes.is_long_enough(known, numbered, first, index, first.sites[index].position)
      } else {
        traced.sites[index].route is not none
      }
    }

    if is_shut_out[site] and traced.is_confined(site) {
      traced.keep_on_heap(edit routes, edit budget, site, :overflows_frame)
    }

    var lifetime: Lifetime? = none
    if traced.is_confined(site) {
      lifetime =
        finder.find(numbered, proof_only(first), site, traced.sites[site].position, edit budget)
      if lifetime is none {
        traced.keep_on_heap(edit routes, edit budget, site, :outlives_turn)
      }
    }

    found.push(lifetime)
  }

  proof lifetimes.lifetimes_still_hold(numbered, first, traced)

  // A site with a lifetime may since have turned out to be held by one that's kept on the heap.
  List.filled_by(traced.sites.size, index => {
    site = traced.sites[index]
    fate = match site.route {
      some(route) => Fate.escapes(route)
      none => :confined(found[index] else panic("a site with no lifetime was given a route"))
    }

    Finding {
      position: site.position,
      class: site.class,
      fate,
      is_holder: traced.is_holder(number(index)),
    }
  })
}
