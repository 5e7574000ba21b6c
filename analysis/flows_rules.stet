// Turns a function's instructions into the first facts and rules.

part of flows

fn Flows.add_sites(edit self, module: ProofOnly<Module>, function: Function, numbered: Values) {
  proved require numbered.fits(module, function) and @node_count() == numbered.count
  proved require @sites.is_empty() and @loaded.is_empty()
  claim never panics except [too_large]
  claim @is_for(function, numbered) and @has_origins(numbered)
  claim every site in @sites { site.route is none }

  for position, instruction in function.code {
    // Each `new` so far has its site, and none has escaped yet.
    invariant @has_sites_up_to(function, position) and every site in @sites { site.route is none }

    :new(target) | :new_in_frame(target, _, _) = instruction else continue
    @sites.push(Site { position: number(position), class: function.class_of(target) })
    _ = @fields_of.add_keys(1)
  }

  for object, site in copy @sites {
    invariant every earlier in 0..object {
      made = numbered.results[@sites[earlier].position]
      made == values.null or @has_fact(made, earlier)
    }

    made = numbered.results[site.position]
    if made != values.null { @add_fact(made, number(object), none, none) }
  }
}

fn Flows.add_rules(
  edit self,
  module: ProofOnly<Module>,
  function: Function,
  numbered: Values,
  summaries: [Summary],
) {
  proved require numbered.fits(module, function) and numbered.count <= @node_count()
  proved require are_summaries_of(module, summaries)
  claim never panics except [too_large]
  claim @extends(old self)
  claim every duty: Duty {
    not start_asks(function, numbered, duty) or @has_rule_for(duty)
  }

  claim every position in 0..function.code.size {
    @has_rules_at(function, numbered, summaries, position)
  }

  for index, holds in function.signature.parameters {
    invariant every earlier in 0..index {
      function.signature.parameters[earlier] == :int or @has_foreign(earlier + 1)
    }

    object = @add_borrowed(number(index))
    if holds != :int { @add_fact(values.parameter(index), object, none, none) }
  }

  for done, merge in numbered.merges {
    invariant every earlier in numbered.merges[..done] {
      earlier.source == values.null or @has_flow(earlier.source, earlier.merged)
    }

    @add_rule(merge.source, :flow(merge.merged, none))
  }

  // The newest rule is tried first, and a route should name the first escape in the code.
  for position in reverse 0..number(function.code.size) {
    @add_instruction(module, function, numbered, summaries, position)
  }
}

fn Flows.add_instruction(
  edit self,
  module: ProofOnly<Module>,
  function: Function,
  numbered: Values,
  summaries: [Summary],
  position: Position,
) {
  proved require numbered.fits(module, function) and numbered.count <= @node_count()
  proved require are_summaries_of(module, summaries) and position < function.code.size
  claim never panics except [too_large]
  claim @extends(old self) and @has_rules_at(function, numbered, summaries, position)

  operands = numbered.operands(position)
  target = numbered.results[position]
  match function.code[position] {
    :load(_, base, index) => if target != values.null {
      field = Field { class: function.class_of(base), index }
      @add_rule(operands[0], :load(field, target, Action { position, event: :loaded }))
    }
    :store(base, index, _) => if operands[1] != values.null {
      field = Field { class: function.class_of(base), index }
      @add_rule(operands[0], :store(field, operands[1], Action { position, event: :stored }))
    }
    :load_global(_, _) => @add_outside(target)
    :store_global(_, _) => @add_ending(operands[0], position, :stored_in_global)
    :leave(some(_)) => @add_rule(operands[0], :leave(position))
    :call(_, :function(callee), _) => @add_call(summaries[callee], operands, target, position)
    :call(_, :extern(_), _) => {
      for done, argument in operands {
        invariant every earlier in 0..done {
          operands[earlier] == values.null or @has_exit(operands[earlier])
        }

        @add_ending(argument, position, :passed_to_unknown)
      }

      @add_outside(target)
    }
    :constant(_, _) | :move(_, _) | :binary(_, _, _, _) | :new(_) | :new_in_frame(_, _, _) => {}
    :jump(_) | :branch(_, _) | :leave(none) => {}
  }
}

fn Flows.add_call(
  edit self,
  callee: Summary,
  arguments: [Value],
  target: Value,
  position: Position,
) {
  proved require callee.fits(arguments.size) and target < @node_count()
  proved require every argument in arguments { argument < @node_count() }
  claim never panics except [too_large]
  claim @extends(old self)
  claim callee.effects.is_empty()
    or (Node.of(old @node_count()) is some(outside)
      and @has_rules_for_call(callee, arguments, outside, target))

  if callee.effects.is_empty() { return }
  call = Call { arguments, outside: @add_nodes(1 + Int(callee.loaded_roles)) }
  @add_outside(call.outside)
  for done, effect in callee.effects {
    invariant every earlier in callee.effects[..done] {
      every duty: Duty {
        not effect_asks(earlier, arguments, call.outside, target, duty) or @has_rule_for(duty)
      }
    }

    spec before = self
    match effect {
      :reaches(holder, field, held) => {
        @add_rule(call.node(holder), :load(field, call.node(held), none))
      }
      :stores(holder, field, source) => {
        action = Action { position, event: :stored_by_call }
        @add_rule(call.node(holder), :store(field, call.node(source), action))
      }
      :returns(role) => if target != values.null {
        @add_rule(call.node(role), :flow(target, Action { position, event: :handed_back }))
      }
      :leaks(role, route) => {
        event: Event = if route is none { :too_complex } else { :passed }
        @add_rule(call.node(role), :escape(Action { position, event }, route))
      }
    }

    proof nothing_is_undone(before, self)
  }
}

// The nodes that play a summary's roles in one call. Those for what it loads follow `outside`.
type Call { arguments: [Value], outside: Node }

fn Call.node(self, role: Role) -> Node {
  if role == summary.outside { return @outside }
  if role <= @arguments.size {
    @arguments[role - 1]
  } else {
    number(Int(@outside) + role - @arguments.size)
  }
}

fn Flows.add_rule(edit self, node: Node, rule: Rule) {
  proved require node < @node_count() and @can_follow(rule)
  claim never panics except [too_large]
  claim @extends(old self) and (node == values.null or @rules.has(node, rule))

  if node != values.null { @rules.add(node, rule) }
}

fn Flows.add_ending(edit self, node: Node, position: Position, event: Event) {
  proved require node < @node_count()
  claim never panics except [too_large]
  claim @extends(old self) and (node == values.null or @has_exit(node))

  @add_rule(node, :escape(Action { position, event }, none))
}

fn Flows.add_outside(edit self, node: Node) {
  proved require node < @node_count()
  claim never panics except [too_large]
  claim @extends(old self) and (node == values.null or @has_foreign(node))

  if node != values.null { @add_fact(node, @outside(), none, none) }
}
