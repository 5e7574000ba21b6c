// What it means for the flows to miss no escape, and why they don't once they're solved.

part of flows

// What the code asks of the facts. A null node asks nothing.
pub type Duty =
  | moves(from: Node, to: Node)
  | loads(base: Node, field: FieldId, to: Node)
  | stores(base: Node, field: FieldId, source: Node)
  | lets_out(Node)
  | has_foreign(Node)  // It may refer to an object that this function didn't make.

pub spec fn Flows.meets(self, duty: Duty) -> Bool {
  match duty {
    :moves(from, to) => @includes(from, to)
    :loads(base, field, to) => every fact in @facts {
      fact.node != base
        or if fact.object < @sites.size {
          @field_nodes.get((fact.object, field)) is some(node) and @includes(node, to)
        } else {
          @has_foreign(to)
        }
    }
    :stores(base, field, source) => every fact in @facts {
      fact.node != base
        or if fact.object < @sites.size {
          @field_nodes.get((fact.object, field)) is some(node) and @includes(source, node)
        } else {
          @has_none_confined(source)
        }
    }
    :lets_out(node) => @has_none_confined(node)
    :has_foreign(node) => @has_foreign(node)
  }
}

pub spec fn Flows.has_fact(self, node: Int, object: Int) -> Bool {
  @facts.any(fact => fact.node == node and fact.object == object)
}

// Whether the object is one of the function's own, with no route to the heap.
pub spec fn Flows.is_local(self, object: Int) -> Bool {
  @sites.get(object) is some(site) and site.route is none
}

spec fn Flows.has_foreign(self, node: Int) -> Bool {
  @facts.any(fact => fact.node == node and fact.object >= @sites.size)
}

spec fn Flows.includes(self, from: Int, to: Int) -> Bool {
  every fact in @facts { fact.node != from or @has_fact(to, fact.object) }
}

spec fn Flows.has_none_confined(self, node: Int) -> Bool {
  every fact in @facts { fact.node != node or not @is_local(fact.object) }
}

// Whether the instruction at a position asks that. `call_asks` has the module's own calls.
spec fn asks(function: Function, numbered: Values, position: Int, duty: Duty) -> Bool {
  instruction = function.code.get(position) else return false
  target = numbered.results.get(position) else return false
  operands = numbered.operands_at(position)
  first = operands.get(0) else values.null
  not has_null(duty) and match instruction {
    :load(_, _, field) => duty == Duty.loads(first, field, target)
    :store(_, field, _) => duty == Duty.stores(first, field, operands.get(1) else values.null)
    :load_global(_, _) => duty == Duty.has_foreign(target)
    :store_global(_, _) | :leave(some(_)) => duty == Duty.lets_out(first)
    :call(_, :extern(_), _) =>
      duty == Duty.has_foreign(target) or (duty is :lets_out(node) and operands.has(node))
    else => false
  }
}

// Whether the function's start, or a place where its paths join, asks that.
spec fn start_asks(function: Function, numbered: Values, duty: Duty) -> Bool {
  match duty {
    :has_foreign(node) => function.signature.parameters.get(Int(node) - 1) is some(:object(_))
    :moves(from, to) =>
      from != values.null and numbered.merges.has(values.Merge { source: from, merged: to })
    else => false
  }
}

// Whether a call of one of the module's functions asks that. Its own nodes start at `outside`.
spec fn call_asks(
  callee: Summary,
  arguments: [Value],
  outside: Node,
  target: Value,
  duty: Duty,
) -> Bool {
  duty == Duty.has_foreign(outside)
    or callee.effects.any(effect => effect_asks(effect, arguments, outside, target, duty))
}

// The summary of the function that's called at a position, if it does anything.
spec fn callee_at(function: Function, summaries: [Summary], position: Int) -> Summary? {
  :call(_, :function(id), _) = try function.code.get(position) else return none
  callee = try summaries.get(id)
  if callee.effects.is_empty() { none } else { callee }
}

spec fn effect_asks(
  effect: Effect,
  arguments: [Value],
  outside: Int,
  target: Value,
  duty: Duty,
) -> Bool {
  not has_null(duty) and match effect {
    :reaches(holder, field, held) => duty is :loads(base, index, to)
      and index == field.index
      and base == node_for(arguments, outside, holder)
      and to == node_for(arguments, outside, held)
    :stores(holder, field, held) => duty is :stores(base, index, source)
      and index == field.index
      and base == node_for(arguments, outside, holder)
      and source == node_for(arguments, outside, held)
    :returns(role) =>
      duty is :moves(from, to) and from == node_for(arguments, outside, role) and to == target
    :leaks(role, _) => duty is :lets_out(node) and node == node_for(arguments, outside, role)
  }
}

spec fn node_for(arguments: [Value], outside: Int, role: Role) -> Int {
  if role == summary.outside { return outside }
  if role <= arguments.size { arguments[role - 1] } else { outside + role - arguments.size }
}

spec fn has_null(duty: Duty) -> Bool {
  match duty {
    :moves(one, other) | :loads(one, _, other) | :stores(one, _, other) =>
      one == values.null or other == values.null
    :lets_out(node) | :has_foreign(node) => node == values.null
  }
}

// Rule 2, for one function. The facts have each object at its `new`, follow it through everything
// that the code does, and leave it confined only if nothing lets it out or holds it on the heap.
pub spec fn Flows.misses_no_escape(
  self,
  function: Function,
  numbered: Values,
  summaries: [Summary],
) -> Bool {
  @has_origins(numbered)
    and (every duty: Duty { not start_asks(function, numbered, duty) or @meets(duty) })
    and (every position in 0..function.code.size {
      @meets_all_at(function, numbered, summaries, position)
    })
    and every (site, _), node in @field_nodes {
      @is_local(site) or (@has_none_confined(node) and @has_foreign(node))
    }
}

spec fn Flows.meets_all_at(
  self,
  function: Function,
  numbered: Values,
  summaries: [Summary],
  position: Int,
) -> Bool {
  callee = callee_at(function, summaries, position)
    else return every duty: Duty { not asks(function, numbered, position, duty) or @meets(duty) }

  target = numbered.results.get(position) else values.null
  any outside: Node {
    outside >= numbered.count and every duty: Duty {
      not call_asks(callee, numbered.operands_at(position), outside, target, duty) or @meets(duty)
    }
  }
}

spec fn Flows.has_origins(self, numbered: Values) -> Bool {
  every object, site in @sites {
    made = numbered.results.get(site.position) else values.null
    made == values.null or @has_fact(made, object)
  }
}

// The rest is the proof. Each duty is set up as a rule, and solving puts every fact through the
// rules on its node.

spec fn Flows.has_rule_for(self, duty: Duty) -> Bool {
  match duty {
    :moves(from, to) => @has_flow(from, to)
    :loads(base, index, to) => any link in @rules.links {
      link.key == base
        and link.item is :load(field, node, _)
        and field.index == index
        and node == to
    }
    :stores(base, index, source) => any link in @rules.links {
      link.key == base
        and link.item is :store(field, node, _)
        and field.index == index
        and node == source
    }
    :lets_out(node) => @has_exit(node)
    :has_foreign(node) => @has_foreign(node)
  }
}

spec fn Flows.has_flow(self, from: Int, to: Int) -> Bool {
  any link in @rules.links {
    link.key == from and link.item is :flow(node, _) and node == to
  }
}

spec fn Flows.has_exit(self, node: Int) -> Bool {
  any link in @rules.links {
    link.key == node and link.item is :escape(_, _) | :store_in_borrowed(_, _, _) | :leave(_)
  }
}

spec fn Flows.has_rules_for_call(
  self,
  callee: Summary,
  arguments: [Value],
  outside: Node,
  target: Value,
) -> Bool {
  every duty: Duty {
    not call_asks(callee, arguments, outside, target, duty) or @has_rule_for(duty)
  }
}

spec fn Flows.has_rules_at(
  self,
  function: Function,
  numbered: Values,
  summaries: [Summary],
  position: Int,
) -> Bool {
  callee = callee_at(function, summaries, position) else return every duty: Duty {
    not asks(function, numbered, position, duty) or @has_rule_for(duty)
  }

  target = numbered.results.get(position) else values.null
  any outside: Node {
    outside >= numbered.count
      and @has_rules_for_call(callee, numbered.operands_at(position), outside, target)
  }
}

pub spec fn Flows.has_rules(
  self,
  function: Function,
  numbered: Values,
  summaries: [Summary],
) -> Bool {
  @has_origins(numbered)
    and (every duty: Duty {
      not start_asks(function, numbered, duty) or @has_rule_for(duty)
    })
    and every position in 0..function.code.size {
      @has_rules_at(function, numbered, summaries, position)
    }
}

// Whether the rule has had its effect for the object.
spec fn Flows.has_applied(self, rule: Rule, object: Object) -> Bool {
  match rule {
    :flow(to, _) => @has_fact(to, object)
    :load(field, to, _) => if object < @sites.size {
      @field_nodes.get((object, field.index)) is some(node) and @has_flow(node, to)
    } else {
      @has_foreign(to)
    }
    :store(field, source, _) => if object < @sites.size {
      @field_nodes.get((object, field.index)) is some(node) and @has_flow(source, node)
    } else {
      @has_exit(source)
    }
    :escape(_, _) | :store_in_borrowed(_, _, _) | :leave(_) => not @is_local(object)
  }
}

// Whether the first `count` facts have been through the rules from `first_rule` on.
spec fn Flows.has_handled(self, count: Int, first_rule: Int) -> Bool {
  every at, link in @rules.links {
    every index, fact in @facts {
      at < first_rule
        or index >= count
        or link.key != fact.node
        or @has_applied(link.item, fact.object)
    }
  }
}

spec fn Flows.has_released(self, node: Int) -> Bool { @has_exit(node) and @has_foreign(node) }

// Whether all that's left to do is in the queues.
spec fn Flows.is_consistent(self) -> Bool {
  @has_handled(@handled_facts, 0) and every node, owner in @owners {
    if owner is some(site) {
      @is_local(site) or @newly_escaped.any(each => each == site) or @has_released(node)
    } else {
      true
    }
  }
}

pub spec fn Flows.is_solved(self) -> Bool {
  @is_consistent() and @handled_facts == @facts.size and @newly_escaped.is_empty()
}

// Whether these flows are a later state of the solver, with any new work either done or queued.
spec fn Flows.follows(self, earlier: Flows) -> Bool {
  @extends(earlier)
    and @handled_facts == earlier.handled_facts
    and @has_handled(@handled_facts, earlier.rules.links.size)
    and @has_queued_since(earlier)
    and @has_released_since(earlier)
}

spec fn Flows.has_queued_since(self, earlier: Flows) -> Bool {
  earlier.newly_escaped.is_prefix_of(@newly_escaped) and every object, site in @sites {
    site.route is none
      or earlier.sites.get(object)?.route is not none
      or @newly_escaped.any(each => each == object)
  }
}

// Whether each new field of an object that had already escaped has been released.
spec fn Flows.has_released_since(self, earlier: Flows) -> Bool {
  every node, owner in @owners {
    node < earlier.owners.size
      or if owner is some(site) { earlier.is_local(site) or @has_released(node) } else { true }
  }
}

proof fn nothing_is_undone(earlier: Flows, later: Flows) {
  require later.extends(earlier)
  claim every node: Int, object: Int {
    not earlier.has_fact(node, object) or later.has_fact(node, object)
  }

  claim every node: Int { not earlier.has_foreign(node) or later.has_foreign(node) }
  claim every node: Int { not earlier.has_exit(node) or later.has_exit(node) }
  claim every duty: Duty { not earlier.has_rule_for(duty) or later.has_rule_for(duty) }
  claim every rule: Rule, object: Object {
    not earlier.has_applied(rule, object) or later.has_applied(rule, object)
  }
}

pub proof fn rules_are_kept(
  earlier: Flows,
  later: Flows,
  function: Function,
  numbered: Values,
  summaries: [Summary],
) {
  require later.extends(earlier) and earlier.has_rules(function, numbered, summaries)
  claim later.has_rules(function, numbered, summaries)

  nothing_is_undone(earlier, later)
}

proof fn follows_on(first: Flows, second: Flows, third: Flows) {
  require second.follows(first) and third.follows(second)
  claim third.follows(first)

  nothing_is_undone(second, third)
}

pub proof fn solving_misses_nothing(
  function: Function,
  numbered: Values,
  summaries: [Summary],
  solved: Flows,
) {
  require solved.is_solved() and solved.has_rules(function, numbered, summaries)
  claim solved.misses_no_escape(function, numbered, summaries)

  prove every duty: Duty {
    if solved.has_rule_for(duty) { solved.meets(duty) }
  }
}
