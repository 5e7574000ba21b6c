// What it means for a lifetime to be long enough, and why the one that's found is.

part of lifetimes

// Whether the lifetime has every position up to which the site's object stays in reach, on any path
// from the `new`, and no such path keeps it in reach until the `new` runs again.
pub spec fn is_long_enough(
  lifetime: Lifetime,
  numbered: Values,
  traced: Flows,
  site: Int,
  made_at: Position,
) -> Bool {
  home = numbered.blocks.block_at.get(made_at) else return false
  lifetime.start <= made_at < lifetime.end
    and not stays_in_reach(numbered, traced, site, home, made_at, lifetime.end + 1)
    and every block: u32, steps: Size {
      not (block < numbered.blocks.count()
          and is_carried(numbered, traced, site, made_at, block, steps))
        or (lifetime.start <= numbered.blocks.start(block)
          and not stays_in_reach(
            numbered,
            traced,
            site,
            block,
            numbered.blocks.start(block),
            if block == home { Int(made_at) } else { lifetime.end + 1 },
          ))
    }
}

// Whether each of a block's instructions, from `start` up to but not including `end`, leaves a live
// value that may reach the object.
spec fn stays_in_reach(
  numbered: Values,
  traced: Flows,
  site: Int,
  block: Int,
  start: Int,
  end: Int,
) -> Bool {
  every position in start..end { is_in_reach(numbered, traced, site, block, position) }
}

spec fn is_in_reach(numbered: Values, traced: Flows, site: Int, block: Int, position: Int) -> Bool {
  any span in numbered.spans {
    covers(span, block, position) and may_reach(traced, span.value, site)
  }
}

spec fn covers(span: Span, block: Int, position: Int) -> Bool {
  span.block == block and span.start <= position < span.end
}

// Whether the value may refer to the site's object, or to one that holds it at any depth.
spec fn may_reach(traced: Flows, value: Value, site: Int) -> Bool {
  any holder: Object, depth: Size {
    traced.is_local(holder)
      and traced.has_fact(value, holder)
      and holds(traced, holder, site, depth)
  }
}

spec fn holds(traced: Flows, holder: Object, site: Int, depth: Int) -> Bool {
  decreases max(depth, 0)

  if depth <= 0 { return holder == site }
  any fact in traced.facts {
    is_field_of(traced.owners, fact.node, holder)
      and traced.is_local(fact.object)
      and holds(traced, fact.object, site, depth - 1)
  }
}

spec fn is_field_of(owners: [Object?], node: Node, holder: Object) -> Bool {
  node < owners.size and owners[node] == holder
}

// Whether a path of so many steps leads from the `new` to the block, with the object in reach all
// the way.
spec fn is_carried(
  numbered: Values,
  traced: Flows,
  site: Int,
  made_at: Position,
  block: u32,
  steps: Int,
) -> Bool {
  decreases max(steps, 0)

  blocks = numbered.blocks
  steps > 0
    and (any span in numbered.spans { span.block == block and may_reach(traced, span.value, site) })
    and any span in numbered.spans {
      from = span.block
      leads_to(blocks.edges, from, block)
        and span.exits.has(from, block)
        and may_reach(traced, span.value, site)
        and stays_in_reach(
          numbered,
          traced,
          site,
          from,
          origin(numbered, made_at, from),
          blocks.end(from),
        )
        and (blocks.block_at.get(made_at) == from
          or is_carried(numbered, traced, site, made_at, from, steps - 1))
    }
}

// Where a path from the `new` starts on its way through a block.
spec fn origin(numbered: Values, made_at: Position, block: Int) -> Int {
  if numbered.blocks.block_at.get(made_at) is some(home) and home == block { return made_at }
  numbered.blocks.starts.get(block) else 0
}

// The rest is the proof. It starts with what the tables say.

pub spec fn Lifetimes.is_for(self, numbered: Values, traced: Flows) -> Bool {
  @fits(numbered)
    and @seen_holders.size == traced.sites.size
    and @owners == traced.owners
    and every fact in traced.facts {
      not traced.is_local(fact.object) or @nodes_with.has(fact.object, fact.node)
    }
}

spec fn Lifetimes.fits(self, numbered: Values) -> Bool {
  @nodes_with.newest.size == @seen_holders.size
    and @spans_of.newest.size == numbered.count
    and @seen_nodes.size == numbered.count
    and @reaches.size == numbered.blocks.count()
    and lists_spans(@spans_of, numbered.spans)
    and (every link in @nodes_with.links { link.item < @owners.size })
    and every owner in @owners {
      if owner is some(site) { site < @seen_holders.size } else { true }
    }
}

spec fn lists_spans(spans_of: Chains<u32>, spans: [Span]) -> Bool {
  spans_of.links.size == spans.size
    and every at, link in spans_of.links { link.item == at and link.key == spans[at].value }
}

// Whether no entry has been used yet for this site, or for any later one.
pub spec fn Lifetimes.is_ready_for(self, site: Int) -> Bool {
  @pending.is_empty()
    and @has_seen_only_below(site)
    and every reach in @reaches { reach.site < site }
}

spec fn Lifetimes.has_seen_only_below(self, site: Int) -> Bool {
  (every last in @seen_nodes { last < site }) and every last in @seen_holders { last < site }
}

spec fn Lifetimes.has_seen(self, numbered: Values, site: Int, node: Node) -> Bool {
  (node >= numbered.count or @seen_nodes.get(node) == site)
    and if @owners.get(node) is some(some(owner)) { @seen_holders.get(owner) == site } else { true }
}

// Whether each seen holder's nodes have been seen too, unless it's pending or is `current`.
spec fn Lifetimes.has_followed_holders(self, numbered: Values, site: Int, current: Int) -> Bool {
  @seen_holders.get(site) == site and every link in @nodes_with.links {
    @seen_holders.get(link.key) != site
      or link.key == current
      or @pending.any(due => due == link.key)
      or @has_seen(numbered, site, link.item)
  }
}

spec fn Lifetimes.has_gathered(self, numbered: Values, site: Int) -> Bool {
  are_in_blocks(@spans, numbered)
    and every span in numbered.spans { @seen_nodes.get(span.value) != site or @spans.has(span) }
}

spec fn are_in_blocks(spans: [Span], numbered: Values) -> Bool {
  every span in spans { span.block < numbered.blocks.count() }
}

// Whether each span's block has the span's exits, and a reach that ends at a gap.
spec fn are_joined(
  reaches: [Reach],
  spans: [Span],
  numbered: Values,
  site: Int,
  made_at: Position,
) -> Bool {
  numbered.blocks.block_at.get(made_at) is some(home)
    and reaches.get(home)?.site == site
    and (every block, reach in reaches {
      reach.site < site
        or (reach.site == site
          and not reach.is_entered
          and reach.end >= origin(numbered, made_at, block))
    })
    and every span in spans { is_joined(reaches, span, site) }
}

spec fn is_joined(reaches: [Reach], span: Span, site: Int) -> Bool {
  reaches.get(span.block) is some(reach)
    and reach.site == site
    and not covers(span, span.block, reach.end)
    and (reach.exits.to_next or not span.exits.to_next)
    and (reach.exits.to_other or not span.exits.to_other)
}

spec fn has_gap_before(spans: [Span], numbered: Values, made_at: Position) -> Bool {
  home = numbered.blocks.block_at.get(made_at) else return false
  any gap in numbered.blocks.start(home)..made_at {
    every span in spans { not covers(span, home, gap) }
  }
}

spec fn has_same_reaches(before: [Reach], after: [Reach]) -> Bool {
  after.size == before.size and every block, reach in before {
    after[block] == Reach { ..reach, is_entered: after[block].is_entered }
  }
}

// Whether each block that the walk has got to is in the lifetime, and has been walked on from
// unless it's pending or is `current`.
spec fn Lifetimes.has_walked(
  self,
  lifetime: Lifetime,
  numbered: Values,
  site: Int,
  made_at: Position,
  is_reachable_at_new: Bool,
  current: Int,
) -> Bool {
  home = numbered.blocks.block_at.get(made_at) else return false
  @reaches.size == numbered.blocks.count()
    and lifetime.start <= made_at < lifetime.end
    and every block, reach in @reaches {
      is_entered = reach.site == site and reach.is_entered
      (not is_entered
          or (lifetime.start <= numbered.blocks.start(block)
            and not (block == home and is_reachable_at_new)))
        and (not (is_entered or block == home)
          or block == current
          or @pending.any(due => due == block)
          or @has_left(lifetime, numbered, site, block))
    }
}

spec fn Lifetimes.has_left(
  self,
  lifetime: Lifetime,
  numbered: Values,
  site: Int,
  block: Int,
) -> Bool {
  if not 0 <= block < min(@reaches.size, numbered.blocks.count()) { return false }
  lifetime.end >= @reaches[block].end
    and (@reaches[block].end < numbered.blocks.end(block) or every next: u32 {
      not (leads_to(numbered.blocks.edges, block, next)
        and @reaches[block].exits.has(block, next)
        and @reaches.get(next) is some(reach)
        and reach.is_waiting(site))
    })
}

proof fn holders_are_seen(
  gathered: Lifetimes,
  numbered: Values,
  traced: Flows,
  site: Int,
  holder: Object,
  depth: Int,
) {
  require gathered.is_for(numbered, traced) and gathered.pending.is_empty()
  require gathered.has_followed_holders(numbered, site, -1) and holds(traced, holder, site, depth)
  claim gathered.seen_holders.get(holder) == site
  decreases max(depth, 0)

  if depth > 0 {
    prove every fact in traced.facts {
      if holds(traced, fact.object, site, depth - 1) {
        gathered.seen_holders.get(fact.object) == site
      }
    } by {
      holders_are_seen(gathered, numbered, traced, site, fact.object, depth - 1)
    }
  }
}

// Whether the object never stays in reach past the end that its block has been given.
spec fn Lifetimes.ends_at_gaps(
  self,
  numbered: Values,
  traced: Flows,
  site: Int,
  made_at: Position,
) -> Bool {
  every block, reach in @reaches {
    reach.site != site
      or (reach.end >= origin(numbered, made_at, block)
        and not is_in_reach(numbered, traced, site, block, reach.end))
  }
}

proof fn carried_blocks_are_entered(
  walked: Lifetimes,
  lifetime: Lifetime,
  numbered: Values,
  traced: Flows,
  site: Int,
  made_at: Position,
  is_reachable_at_new: Bool,
  block: u32,
  steps: Int,
) {
  require made_at < numbered.results.size and walked.pending.is_empty()
  require walked.has_walked(lifetime, numbered, site, made_at, is_reachable_at_new, -1)
  require every span in numbered.spans {
    not may_reach(traced, span.value, site) or is_joined(walked.reaches, span, site)
  }

  require walked.ends_at_gaps(numbered, traced, site, made_at)
  require is_carried(numbered, traced, site, made_at, block, steps)
  claim walked.reaches.get(block) is some(reach) and reach.site == site and reach.is_entered
  decreases max(steps, 0)

  prove every span in numbered.spans {
    if is_carried(numbered, traced, site, made_at, span.block, steps - 1) {
      walked.reaches.get(span.block) is some(reach) and reach.site == site and reach.is_entered
    }
  } by {
    carried_blocks_are_entered(
      walked,
      lifetime,
      numbered,
      traced,
      site,
      made_at,
      is_reachable_at_new,
      span.block,
      steps - 1,
    )
  }
}

proof fn walk_covers_every_use(
  gathered: Lifetimes,
  walked: Lifetimes,
  lifetime: Lifetime,
  numbered: Values,
  traced: Flows,
  site: Int,
  made_at: Position,
  is_reachable_at_new: Bool,
) {
  require made_at < numbered.results.size and gathered.is_for(numbered, traced)
  require gathered.pending.is_empty() and gathered.has_followed_holders(numbered, site, -1)
  require gathered.has_gathered(numbered, site)
  require are_joined(gathered.reaches, gathered.spans, numbered, site, made_at)
  require is_reachable_at_new or has_gap_before(gathered.spans, numbered, made_at)
  require walked.pending.is_empty() and has_same_reaches(gathered.reaches, walked.reaches)
  require walked.has_walked(lifetime, numbered, site, made_at, is_reachable_at_new, -1)
  claim is_long_enough(lifetime, numbered, traced, site, made_at)

  prove every holder: Object, depth: Size {
    if holds(traced, holder, site, depth) { gathered.seen_holders.get(holder) == site }
  } by {
    holders_are_seen(gathered, numbered, traced, site, holder, depth)
  }

  prove every span in numbered.spans {
    not may_reach(traced, span.value, site) or gathered.spans.has(span)
  }

  prove every span in numbered.spans {
    not may_reach(traced, span.value, site) or is_joined(walked.reaches, span, site)
  }

  prove walked.ends_at_gaps(numbered, traced, site, made_at)
  prove every block: u32, steps: Size {
    if is_carried(numbered, traced, site, made_at, block, steps) {
      walked.reaches.get(block) is some(reach) and reach.site == site and reach.is_entered
    }
  } by {
    carried_blocks_are_entered(
      walked, lifetime, numbered, traced, site, made_at, is_reachable_at_new, block, steps,
    )
  }
}

// Keeping some objects on the heap only takes uses away from the others.
pub proof fn lifetimes_still_hold(numbered: Values, earlier: Flows, later: Flows) {
  require later.extends(earlier) and later.has_only_outside_from(earlier.facts.size)
  claim every lifetime: Lifetime, site: Int, made_at: Position {
    not is_long_enough(lifetime, numbered, earlier, site, made_at)
      or is_long_enough(lifetime, numbered, later, site, made_at)
  }

  prove every holder: Object, site: Int, depth: Size {
    if holds(later, holder, site, depth) { holds(earlier, holder, site, depth) }
  } by {
    held_earlier(earlier, later, holder, site, depth)
  }

  prove every value: Value, site: Int {
    not may_reach(later, value, site) or may_reach(earlier, value, site)
  }

  prove every site: Int, made_at: Position, block: u32, steps: Size {
    if is_carried(numbered, later, site, made_at, block, steps) {
      is_carried(numbered, earlier, site, made_at, block, steps)
    }
  } by {
    carried_earlier(numbered, earlier, later, site, made_at, block, steps)
  }
}

proof fn held_earlier(earlier: Flows, later: Flows, holder: Object, site: Int, depth: Int) {
  require later.extends(earlier) and later.has_only_outside_from(earlier.facts.size)
  require holds(later, holder, site, depth)
  claim holds(earlier, holder, site, depth)
  decreases max(depth, 0)

  if depth > 0 {
    prove every fact in later.facts {
      if holds(later, fact.object, site, depth - 1) { holds(earlier, fact.object, site, depth - 1) }
    } by {
      held_earlier(earlier, later, fact.object, site, depth - 1)
    }
  }
}

proof fn carried_earlier(
  numbered: Values,
  earlier: Flows,
  later: Flows,
  site: Int,
  made_at: Position,
  block: u32,
  steps: Int,
) {
  require every value: Value {
    not may_reach(later, value, site) or may_reach(earlier, value, site)
  }

  require is_carried(numbered, later, site, made_at, block, steps)
  claim is_carried(numbered, earlier, site, made_at, block, steps)
  decreases max(steps, 0)

  prove every span in numbered.spans {
    if is_carried(numbered, later, site, made_at, span.block, steps - 1) {
      is_carried(numbered, earlier, site, made_at, span.block, steps - 1)
    }
  } by {
    carried_earlier(numbered, earlier, later, site, made_at, span.block, steps - 1)
  }
}
