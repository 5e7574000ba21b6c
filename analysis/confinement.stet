// Decides which of a module's objects can leave the heap.

import graph { Graph }
import ../bytecode { ClassId, FunctionId, Function, Module, Position }
import ./flows { Flows }
import ./lifetimes { Lifetime, Lifetimes }
import ./routes { Route, Routes }
import ./summary { Summary }
import ./values { Values }

pub type Fate = confined(Lifetime) | escapes(Route)
pub data Finding { position: Position, class: ClassId, fate: Fate }

// Whether there's a finding for each `new` in the function, in order, and for nothing else.
pub spec fn covers(findings: [Finding], function: Function) -> Bool {
  (every finding in findings { flows.makes(function, finding.position, finding.class) })
    and (every j in 0..findings.size {
      every i in 0..j { findings[i].position < findings[j].position }
    })
    and every position, instruction in function.code {
      instruction is not :new(_) | :new_in_frame(_, _)
        or findings.any(finding => finding.position == position)
    }
}

// Calls `visit` once for each function, with a finding for each `new` in the order of its code.
pub fn examine_module(module: Module, visit: fn(FunctionId, Values, [Finding])) -> Routes {
  calls = Graph.of(module.functions, (edit graph_so_far, function) => {
    for instruction in function.code {
      if instruction is :call(_, :function(callee), _) { graph_so_far.add(callee) }
    }
  })

  callers = calls.reversed()
  components = calls.strongly_connected_components()
  var examiner = Examiner {
    summaries: List.filled(module.functions.size, Summary.empty()),
    routes: Routes(),
  }

  // Callees come before their callers, apart from recursion.
  for component in 0..components.count {
    members = components.members(component)
    if calls.is_on_cycle(components, members[0]) { examiner.settle(module, callers, members) }
    for id in members {
      numbered = Values(module, module.functions[id])
      visit(id, numbered, examiner.examine(module, id, numbered))
    }
  }

  examiner.routes
}

type Examiner { summaries: List<Summary>, routes: Routes }

// Examines functions that call each other until their summaries stop growing.
fn Examiner.settle(edit self, module: Module, callers: Graph, members: [FunctionId]) {
  var is_due = Map.of(members, id => (id, true)), queue = Deque<FunctionId>()
  for id in members { queue.push_back(id) }
  while queue.pop_front() is some(id) {
    is_due[id] = false
    known = @summaries[id].effects.size
    _ = @examine(module, id, Values(module, module.functions[id]))
    if @summaries[id].effects.size == known { continue }
    for caller in callers.successors(id) {
      if is_due.get(caller) == false {
        is_due[caller] = true
        queue.push_back(caller)
      }
    }
  }
}

fn Examiner.examine(edit self, module: Module, id: FunctionId, numbered: Values) -> List<Finding> {
  var traced = Flows.trace(module, id, numbered, @summaries, edit @routes)
  findings = judge_sites(module, numbered, edit traced, edit @routes)

  // More effects in a callee only ever add effects here, so a summary of the same size is the same.
  // The old one is kept, since its routes go round the recursion fewer times.
  latest = traced.summary(module.functions[id].signature.parameters.size)
  if latest.effects.size > @summaries[id].effects.size { @summaries[id] = latest }
  findings
}

fn judge_sites(
  module: Module,
  numbered: Values,
  edit traced: Flows,
  edit routes: Routes,
) -> List<Finding> {
  if traced.sites.is_empty() { return [] }
  var finder = Lifetimes(numbered, traced)
  found = List.filled_by(traced.sites.size, index => {
    site = u32(index)
    if not traced.is_confined(site) { return none }
    lifetime = finder.find(numbered, site, traced.sites[site].position)
    if lifetime is none { traced.keep_on_heap(module, edit routes, site) }
    lifetime
  })

  // A site with a lifetime may since have turned out to be held by one that's kept on the heap.
  List.filled_by(traced.sites.size, index => {
    site = traced.sites[index]
    fate = match site.route {
      some(route) => Fate.escapes(route)
      none => :confined(found[index] else panic("a site with no lifetime was given a route"))
    }

    Finding { position: site.position, class: site.class, fate }
  })
}
