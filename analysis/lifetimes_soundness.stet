// What it means for a lifetime to be long enough, and why the one that's found is.

part of lifetimes

// Whether the lifetime has every position where a value that may reach the site's object is live,
// on any path from the `new`, and no such path finds that value live across the `new` again.
pub spec fn is_long_enough(
  lifetime: Lifetime,
  numbered: Values,
  traced: Flows,
  site: Int,
  made_at: Position,
) -> Bool {
  home = numbered.blocks.block_at.get(made_at) else return false
  lifetime.start <= made_at < lifetime.end
    and (every span in numbered.spans {
      not (span.block == home and may_reach(traced, span.value, site)) or span.end <= lifetime.end
    })
    and every span in numbered.spans {
      every steps: Size {
        not (may_reach(traced, span.value, site)
            and is_carried(numbered, traced, site, home, span.block, steps))
          or (lifetime.start <= numbered.blocks.start(span.block)
            and span.end <= lifetime.end
            and not (span.block == home and is_across(numbered, span, made_at)))
      }
    }
}

// Whether the value may refer to the site's object, or to one that holds it at any depth.
spec fn may_reach(traced: Flows, value: Value, site: Int) -> Bool {
  any holder: Object, depth: Size {
    traced.is_local(holder)
      and traced.has_fact(value, holder)
      and holds(traced, holder, site, depth)
  }
}

spec fn holds(traced: Flows, holder: Object, site: Int, depth: Int) -> Bool {
  decreases max(depth, 0)

  if depth <= 0 { return holder == site }
  any fact in traced.facts {
    is_field_of(traced.owners, fact.node, holder)
      and traced.is_local(fact.object)
      and holds(traced, fact.object, site, depth - 1)
  }
}

spec fn is_field_of(owners: [Object?], node: Node, holder: Object) -> Bool {
  node < owners.size and owners[node] == holder
}

// Whether a path of so many steps leads from `home` to the block, with the object in reach where
// each block on it is left and where the next starts.
spec fn is_carried(
  numbered: Values,
  traced: Flows,
  site: Int,
  home: Int,
  block: Int,
  steps: Int,
) -> Bool {
  decreases max(steps, 0)

  steps > 0
    and (any span in numbered.spans {
      span.block == block and span.is_inherited and may_reach(traced, span.value, site)
    })
    and any span in numbered.spans {
      leads_to(numbered.blocks.edges, span.block, block)
        and span.end >= numbered.blocks.end(span.block)
        and may_reach(traced, span.value, site)
        and (span.block == home or is_carried(numbered, traced, site, home, span.block, steps - 1))
    }
}

// The value that the `new` makes doesn't count, since it's always the latest object.
spec fn is_across(numbered: Values, span: Span, made_at: Position) -> Bool {
  numbered.results.get(made_at) != span.value and span.start <= made_at < span.end
}

// The rest is the proof. It starts with what the tables say.

pub spec fn Lifetimes.is_for(self, numbered: Values, traced: Flows) -> Bool {
  @fits(numbered)
    and @seen_holders.size == traced.sites.size
    and @owners == traced.owners
    and every fact in traced.facts {
      not traced.is_local(fact.object) or @nodes_with.has(fact.object, fact.node)
    }
}

spec fn Lifetimes.fits(self, numbered: Values) -> Bool {
  @nodes_with.newest.size == @seen_holders.size
    and @spans_of.newest.size == numbered.count
    and @seen_nodes.size == numbered.count
    and @reaches.size == numbered.blocks.count()
    and lists_spans(@spans_of, numbered.spans)
    and (every link in @nodes_with.links { link.item < @owners.size })
    and every owner in @owners {
      if owner is some(site) { site < @seen_holders.size } else { true }
    }
}

spec fn lists_spans(spans_of: Chains<u32>, spans: [Span]) -> Bool {
  spans_of.links.size == spans.size
    and every at, link in spans_of.links { link.item == at and link.key == spans[at].value }
}

// Whether nothing is marked yet for this site, or for any later one.
pub spec fn Lifetimes.is_ready_for(self, site: Int) -> Bool {
  @pending.is_empty()
    and @has_seen_only_below(site)
    and every reach in @reaches { reach.site < site }
}

spec fn Lifetimes.has_seen_only_below(self, site: Int) -> Bool {
  (every mark in @seen_nodes { mark < site }) and every mark in @seen_holders { mark < site }
}

spec fn Lifetimes.has_marked(self, numbered: Values, site: Int, node: Node) -> Bool {
  (node >= numbered.count or @seen_nodes.get(node) == site)
    and if @owners.get(node) is some(some(owner)) { @seen_holders.get(owner) == site } else { true }
}

// Whether each marked holder's nodes are marked too, unless it's pending or is `current`.
spec fn Lifetimes.has_marked_holders(self, numbered: Values, site: Int, current: Int) -> Bool {
  @seen_holders.get(site) == site and every link in @nodes_with.links {
    @seen_holders.get(link.key) != site
      or link.key == current
      or @pending.any(due => due == link.key)
      or @has_marked(numbered, site, link.item)
  }
}

spec fn Lifetimes.has_marked_spans(
  self,
  numbered: Values,
  site: Int,
  made_at: Position,
  is_reachable_at_new: Bool,
) -> Bool {
  every span in numbered.spans {
    @seen_nodes.get(span.value) != site
      or is_marked(@reaches, numbered, span, site, made_at, is_reachable_at_new)
  }
}

spec fn is_marked(
  reaches: [Reach],
  numbered: Values,
  span: Span,
  site: Int,
  made_at: Position,
  is_reachable_at_new: Bool,
) -> Bool {
  reaches.get(span.block) is some(reach)
    and reach.site == site
    and reach.end >= span.end
    and (reach.is_inherited or not span.is_inherited)
    and (is_reachable_at_new or not is_across(numbered, span, made_at))
}

spec fn are_widened(before: [Reach], after: [Reach], site: Int) -> Bool {
  after.size == before.size and every block, earlier in before {
    later = after[block]
    if earlier.site != site {
      later == earlier or (later.site == site and not later.is_entered)
    } else {
      later.site == site
        and later.end >= earlier.end
        and later.is_entered == earlier.is_entered
        and (later.is_inherited or not earlier.is_inherited)
    }
  }
}

spec fn has_same_reaches(before: [Reach], after: [Reach]) -> Bool {
  after.size == before.size and every block, reach in before {
    after[block] == Reach { ..reach, is_entered: after[block].is_entered }
  }
}

// Whether each block that the walk has got to is in the lifetime, and has been walked on from
// unless it's pending or is `current`.
spec fn Lifetimes.has_walked(
  self,
  lifetime: Lifetime,
  numbered: Values,
  site: Int,
  made_at: Position,
  is_reachable_at_new: Bool,
  current: Int,
) -> Bool {
  home = numbered.blocks.block_at.get(made_at) else return false
  @reaches.size == numbered.blocks.count()
    and lifetime.start <= made_at
    and every block, reach in @reaches {
      is_entered = reach.site == site and reach.is_entered
      (not is_entered
          or (lifetime.start <= numbered.blocks.start(block)
            and not (block == home and is_reachable_at_new)))
        and (not (is_entered or block == home)
          or block == current
          or @pending.any(due => due == block)
          or @has_left(lifetime, numbered, site, block))
    }
}

spec fn Lifetimes.has_left(
  self,
  lifetime: Lifetime,
  numbered: Values,
  site: Int,
  block: Int,
) -> Bool {
  if not 0 <= block < min(@reaches.size, numbered.blocks.count()) { return false }
  lifetime.end >= @reaches[block].end
    and (@reaches[block].end < numbered.blocks.end(block) or every next, reach in @reaches {
      not (leads_to(numbered.blocks.edges, block, next) and reach.is_waiting(site))
    })
}

proof fn holders_are_marked(
  marked: Lifetimes,
  numbered: Values,
  traced: Flows,
  site: Int,
  holder: Object,
  depth: Int,
) {
  require marked.is_for(numbered, traced) and marked.pending.is_empty()
  require marked.has_marked_holders(numbered, site, -1) and holds(traced, holder, site, depth)
  claim marked.seen_holders.get(holder) == site
  decreases max(depth, 0)

  if depth > 0 {
    prove every fact in traced.facts {
      if holds(traced, fact.object, site, depth - 1) {
        marked.seen_holders.get(fact.object) == site
      }
    } by {
      holders_are_marked(marked, numbered, traced, site, fact.object, depth - 1)
    }
  }
}

proof fn carried_blocks_are_entered(
  walked: Lifetimes,
  lifetime: Lifetime,
  numbered: Values,
  traced: Flows,
  site: Int,
  made_at: Position,
  is_reachable_at_new: Bool,
  block: Int,
  steps: Int,
) {
  require made_at < numbered.results.size and walked.pending.is_empty()
  require walked.has_walked(lifetime, numbered, site, made_at, is_reachable_at_new, -1)
  require every span in numbered.spans {
    not may_reach(traced, span.value, site)
      or is_marked(walked.reaches, numbered, span, site, made_at, is_reachable_at_new)
  }

  require is_carried(numbered, traced, site, numbered.blocks.block_at[made_at], block, steps)
  claim walked.reaches.get(block) is some(reach) and reach.site == site and reach.is_entered
  decreases max(steps, 0)

  prove every span in numbered.spans {
    if is_carried(
      numbered,
      traced,
      site,
      numbered.blocks.block_at[made_at],
      span.block,
      steps - 1,
    ) {
      walked.reaches.get(span.block) is some(reach) and reach.site == site and reach.is_entered
    }
  } by {
    carried_blocks_are_entered(
      walked,
      lifetime,
      numbered,
      traced,
      site,
      made_at,
      is_reachable_at_new,
      span.block,
      steps - 1,
    )
  }
}

proof fn marks_cover_every_use(
  marked: Lifetimes,
  walked: Lifetimes,
  lifetime: Lifetime,
  numbered: Values,
  traced: Flows,
  site: Int,
  made_at: Position,
  is_reachable_at_new: Bool,
) {
  require made_at < numbered.results.size and marked.is_for(numbered, traced)
  require marked.pending.is_empty() and marked.has_marked_holders(numbered, site, -1)
  require marked.has_marked_spans(numbered, site, made_at, is_reachable_at_new)
  require marked.reaches[numbered.blocks.block_at[made_at]].end > made_at
  require walked.pending.is_empty() and has_same_reaches(marked.reaches, walked.reaches)
  require walked.has_walked(lifetime, numbered, site, made_at, is_reachable_at_new, -1)
  claim is_long_enough(lifetime, numbered, traced, site, made_at)

  prove every holder: Object, depth: Size {
    if holds(traced, holder, site, depth) { marked.seen_holders.get(holder) == site }
  } by {
    holders_are_marked(marked, numbered, traced, site, holder, depth)
  }

  prove every span in numbered.spans {
    not may_reach(traced, span.value, site)
      or is_marked(walked.reaches, numbered, span, site, made_at, is_reachable_at_new)
  }

  prove every block: u32, steps: Size {
    if is_carried(numbered, traced, site, numbered.blocks.block_at[made_at], block, steps) {
      walked.reaches.get(block) is some(reach) and reach.site == site and reach.is_entered
    }
  } by {
    carried_blocks_are_entered(
      walked, lifetime, numbered, traced, site, made_at, is_reachable_at_new, block, steps,
    )
  }
}

// Keeping some objects on the heap only takes uses away from the others.
pub proof fn lifetimes_still_hold(numbered: Values, earlier: Flows, later: Flows) {
  require later.extends(earlier) and later.has_only_outside_from(earlier.facts.size)
  claim every lifetime: Lifetime, site: Int, made_at: Position {
    not is_long_enough(lifetime, numbered, earlier, site, made_at)
      or is_long_enough(lifetime, numbered, later, site, made_at)
  }

  prove every holder: Object, site: Int, depth: Size {
    if holds(later, holder, site, depth) { holds(earlier, holder, site, depth) }
  } by {
    held_earlier(earlier, later, holder, site, depth)
  }

  prove every value: Value, site: Int {
    not may_reach(later, value, site) or may_reach(earlier, value, site)
  }

  prove every site: Int, home: u32, block: u32, steps: Size {
    if is_carried(numbered, later, site, home, block, steps) {
      is_carried(numbered, earlier, site, home, block, steps)
    }
  } by {
    carried_earlier(numbered, earlier, later, site, home, block, steps)
  }
}

proof fn held_earlier(earlier: Flows, later: Flows, holder: Object, site: Int, depth: Int) {
  require later.extends(earlier) and later.has_only_outside_from(earlier.facts.size)
  require holds(later, holder, site, depth)
  claim holds(earlier, holder, site, depth)
  decreases max(depth, 0)

  if depth > 0 {
    prove every fact in later.facts {
      if holds(later, fact.object, site, depth - 1) { holds(earlier, fact.object, site, depth - 1) }
    } by {
      held_earlier(earlier, later, fact.object, site, depth - 1)
    }
  }
}

proof fn carried_earlier(
  numbered: Values,
  earlier: Flows,
  later: Flows,
  site: Int,
  home: Int,
  block: Int,
  steps: Int,
) {
  require every value: Value {
    not may_reach(later, value, site) or may_reach(earlier, value, site)
  }

  require is_carried(numbered, later, site, home, block, steps)
  claim is_carried(numbered, earlier, site, home, block, steps)
  decreases max(steps, 0)

  prove every span in numbered.spans {
    if is_carried(numbered, later, site, home, span.block, steps - 1) {
      is_carried(numbered, earlier, site, home, span.block, steps - 1)
    }
  } by {
    carried_earlier(numbered, earlier, later, site, home, span.block, steps - 1)
  }
}
