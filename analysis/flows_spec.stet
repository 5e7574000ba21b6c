// The terms that the claims about flows are written in.

part of flows

// Whether the instruction at a position is a `new` of that class.
pub spec fn makes(function: Function, position: Int, class: ClassId) -> Bool {
  function.code.get(position) is some(:new(target) | :new_in_frame(target, _, _))
    and function.registers.get(target) == Type.object(class)
}

pub spec fn are_summaries_of(module: Module, summaries: [Summary]) -> Bool {
  summaries.size == module.functions.size and every id, callee in summaries {
    callee.fits(module.functions[id].signature.parameters.size)
  }
}

// Whether there's a site for each of the function's `new`s, in order, and a node for each value.
pub spec fn Flows.is_for(self, function: Function, numbered: Values) -> Bool {
  numbered.count <= @node_count() and @has_sites_up_to(function, function.code.size)
}

pub spec fn Flows.has_sites_up_to(self, function: Function, end: Int) -> Bool {
  (every site in @sites {
    site.position < end and makes(function, site.position, site.class)
  })
    and (every j in 0..@sites.size {
      every i in 0..j { @sites[i].position < @sites[j].position }
    })
    and every position, instruction in function.code {
      position >= end
        or instruction is not :new(_) | :new_in_frame(_, _, _)
        or @sites.any(site => site.position == position)
    }
}

spec fn is_listed(lists: Chains<Node>, key: Int, node: Int) -> Bool {
  any link in lists.links { link.key == key and link.item == node }
}

// Whether the facts from `first` on are all about the heap at large.
pub spec fn Flows.has_only_outside_from(self, first: Int) -> Bool {
  every at, fact in @facts { at < first or fact.object == @sites.size }
}

// Whether these flows have all that the earlier ones had. No escape is ever taken back.
pub spec fn Flows.extends(self, earlier: Flows) -> Bool {
  @sites.size == earlier.sites.size
    and (every object, site in earlier.sites {
      @sites[object] == Site { ..site, route: @sites[object].route }
        and (site.route is none or @sites[object].route is not none)
    })
    and earlier.owners.is_prefix_of(@owners)
    and (every key, node in earlier.field_nodes { @field_nodes.get(key) == node })
    and @borrowed.size >= earlier.borrowed.size
    and @trails.size >= earlier.trails.size
    and earlier.facts.is_prefix_of(@facts)
    and @rules.links.size >= earlier.rules.links.size
    and every at, link in earlier.rules.links { identical(@rules.links[at], link) }
}

pub spec fn Flows.node_count(self) -> Int { @rules.newest.size }
spec fn Flows.has_object(self, object: Int) -> Bool { object <= @sites.size + @borrowed.size }

spec fn Flows.accepts(self, fact: Fact) -> Bool {
  fact.is_below(@sites.size + @borrowed.size + 1, @trails.size)
}

spec fn Flows.can_follow(self, rule: Rule) -> Bool {
  rule.is_below(@node_count(), 1 + @borrowed.size)
}

spec fn Fact.is_below(self, objects: Int, trails: Int) -> Bool {
  @object < objects and is_below(@trail, trails)
}

spec fn Rule.is_direct(self) -> Bool { self is not :load(_, _, _) | :store(_, _, _) }

spec fn Rule.is_below(self, nodes: Int, roles: Int) -> Bool {
  match self {
    :flow(node, _) | :load(_, node, _) | :store(_, node, _) => node < nodes
    :store_in_borrowed(holder, _, _) => holder < roles
    :escape(_, _) | :leave(_) => true
  }
}

spec fn is_below(trail: Trail?, count: Int) -> Bool {
  if trail is some(link) { link < count } else { true }
}
