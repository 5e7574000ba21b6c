// Works out when each object that doesn't escape can be in use.
//
// An object is in use from its `new` for as long as some live value may reach it, directly or
// through fields. Once no value can, none ever will, so its lifetime is found by walking forward
// from the `new`. If that walk comes around a loop to the same `new`, two of its objects exist
// together.

part lifetimes_soundness

import ../bytecode { Position }
import ./blocks { leads_to }
import ./chains { Chains }
import ./checks { number, too_large }
import ./flows { Flows, Node, Object }
import ./values { Exits, Span, Value, Values }
import ./work { Work }

// A range of positions that has all the code where the object is in use.
pub data Lifetime { start: Position, end: Position }

// How far into a block the object stays in reach, from the block's start or from its own `new`, and
// the ways out on which it may be reached. It's about whichever site is in `site`.
type Reach { site: Int = -1, end: Position = 0, exits: Exits = Exits {}, is_entered: Bool = false }

// The tables are made once for a function, and each entry says which site last used it.
pub type Lifetimes {
  nodes_with: Chains<Node>,  // by site
  spans_of: Chains<u32>,     // by value
  owners: List<Object?>,     // by node
  seen_nodes: List<Int>,
  seen_holders: List<Int>,
  reaches: List<Reach>,  // by block
  pending: List<u32> = [],
  spans: List<Span> = [],  // of the values that may reach the latest site's objects
}

pub fn Lifetimes.new(numbered: Values, traced: Flows) -> Lifetimes {
  claim never panics except [too_large]
  claim result.is_for(numbered, traced) and result.is_ready_for(0)

  var nodes_with = Chains<Node>(traced.sites.size), spans_of = Chains<u32>(numbered.count)
  for done, fact in traced.facts {
    invariant every link in nodes_with.links { link.item < traced.owners.size }
    invariant every earlier in traced.facts[..done] {
      not traced.is_confined(earlier.object) or nodes_with.has(earlier.object, earlier.node)
    }

    if traced.is_confined(fact.object) { nodes_with.add(fact.object, fact.node) }
  }

  for index, span in numbered.spans {
    invariant spans_of.newest.size == numbered.count
      and lists_spans(spans_of, numbered.spans[..index])

    spans_of.add(span.value, number(index))
  }

  Lifetimes {
    nodes_with,
    spans_of,
    seen_nodes: List.filled(numbered.count, -1),
    seen_holders: List.filled(traced.sites.size, -1),
    owners: traced.owners,
    reaches: List.filled(numbered.blocks.count(), Reach {}),
  }
}

// Returns none if the site's `new` may run while its previous object is still in use. The sites
// have to be asked about in order.
pub fn Lifetimes.find(
  edit self,
  numbered: Values,
  traced: ProofOnly<Flows>,
  site: Object,
  made_at: Position,
  edit budget: Work,
) -> Lifetime? {
  proved require @is_for(numbered, traced) and @is_ready_for(site)
  proved require site < traced.sites.size and made_at < numbered.results.size
  claim never panics except [too_large]
  claim if succeeds { @is_for(numbered, traced) and @is_ready_for(site + 1) }
  claim if succeeds and result is some(lifetime) {
    is_long_enough(lifetime, numbered, traced, site, made_at)
  }

  @gather_spans(numbered, site, edit budget)
  @spans.reverse()  // They come latest first, and the sort is quicker if most are in order.
  @spans.sort_by_int(span => span.start)
  is_reachable_at_new = join_spans(edit @reaches, @spans, numbered, site, made_at)
  spec gathered = self
  lifetime = try @walk(numbered, site, made_at, is_reachable_at_new)
  proof walk_covers_every_use(
    gathered, self, lifetime, numbered, traced, site, made_at, is_reachable_at_new,
  )
  lifetime
}

// Walks forward from the `new`, through the blocks where the object can be reached.
fn Lifetimes.walk(
  edit self,
  numbered: Values,
  site: Object,
  made_at: Position,
  is_reachable_at_new: Bool,
) -> Lifetime? {
  proved require @fits(numbered) and made_at < numbered.results.size and @pending.is_empty()
  proved require every reach in @reaches { reach.site != site or not reach.is_entered }
  claim never panics
  claim @pending.is_empty() and has_same_reaches(old @reaches, @reaches)
  claim if result is some(lifetime) {
    @has_walked(lifetime, numbered, site, made_at, is_reachable_at_new, -1)
  }

  blocks = numbered.blocks
  home = blocks.block_at[made_at]
  var lifetime = Lifetime { start: made_at, end: made_at + 1 }
  @pending.push(home)
  while @pending.pop() is some(block) {
    invariant @has_walked(lifetime, numbered, site, made_at, is_reachable_at_new, -1)

    lifetime.end = max(lifetime.end, @reaches[block].end)
    if @reaches[block].end < blocks.end(block) { continue }
    successors = blocks.edges.successors(block)
    for done, successor in successors {
      invariant has_same_reaches(old @reaches, @reaches)
        and every due in @pending { due < blocks.count() }
      invariant @has_walked(lifetime, numbered, site, made_at, is_reachable_at_new, block)
      invariant every earlier in successors[..done] {
        not (@reaches[block].exits.has(block, earlier) and @reaches[earlier].is_waiting(site))
      }

      if not @reaches[block].exits.has(block, successor) { continue }
      edit reach = @reaches[successor]
      if not reach.is_waiting(site) { continue }
      if successor == home and is_reachable_at_new {
        @pending.clear()
        return none
      }

      reach.is_entered = true
      lifetime.start = min(lifetime.start, blocks.start(successor))
      @pending.push(successor)
    }
  }

  lifetime
}

// Finds where the values that may reach the site's objects are live.
fn Lifetimes.gather_spans(edit self, numbered: Values, site: Object, edit budget: Work) {
  proved require @fits(numbered) and site < @seen_holders.size
  proved require @pending.is_empty() and @has_seen_only_below(site)
  claim never panics
  claim if succeeds {
    @fits(numbered) and @pending.is_empty() and @has_seen_only_below(site + 1)
  }

  claim if succeeds {
    @has_followed_holders(numbered, site, -1) and @has_gathered(numbered, site)
  }

  @spans.clear()
  @seen_holders[site] = site
  @pending.push(site)
  while @pending.pop() is some(holder) {
    invariant every due in @pending { due < @seen_holders.size }

    // Each holder that has been seen is either still pending, or has been followed in full.
    invariant @has_followed_holders(numbered, site, -1) and @has_gathered(numbered, site)

    var nodes = @nodes_with.cursor(holder)
    while @nodes_with.next(edit nodes) is some(node) {
      invariant @fits(numbered) and @has_seen_only_below(site + 1)
      invariant @has_followed_holders(numbered, site, holder) and @has_gathered(numbered, site)
      invariant chains.is_on(@nodes_with.links, nodes, holder)
      invariant every at, link in @nodes_with.links {
        at < nodes or link.key != holder or @has_seen(numbered, site, link.item)
      }

      budget.spend(1)

      // A node that's neither a field nor a value is inside a call, and ends with its arguments.
      if @owners[node] is some(owner) and replace(edit @seen_holders[owner], site) != site {
        @pending.push(owner)
      }

      if node < numbered.count and replace(edit @seen_nodes[node], site) != site {
        add_spans(edit @spans, @spans_of, numbered, node, edit budget)
      }
    }
  }
}

inline fn add_spans(
  edit out: List<Span>,
  spans_of: Chains<u32>,
  numbered: Values,
  value: Value,
  edit budget: Work,
) {
  proved require value < spans_of.newest.size and lists_spans(spans_of, numbered.spans)
  proved require are_in_blocks(out, numbered)
  claim never panics
  claim (old out).is_prefix_of(out) and are_in_blocks(out, numbered)
  claim if succeeds {
    every span in numbered.spans { span.value != value or out.has(span) }
  }

  var spans = spans_of.cursor(value)
  while spans_of.next(edit spans) is some(index) {
    invariant chains.is_on(spans_of.links, spans, value)
    invariant every at, span in numbered.spans {
      at < spans or span.value != value or out.has(span)
    }

    budget.spend(1)
    out.push(numbered.spans[index])
  }
}

// Joins the spans of each block, up to the first gap between them. A value that starts after a gap,
// such as a new holder, can only reach a later object. Returns whether there's no gap between the
// start of the `new`'s block and the `new`.
fn join_spans(
  edit reaches: [Reach],
  spans: [Span],
  numbered: Values,
  site: Object,
  made_at: Position,
) -> Bool {
  proved require reaches.size == numbered.blocks.count() and made_at < numbered.results.size
  proved require are_in_blocks(spans, numbered) and every reach in reaches { reach.site < site }
  proved require every j in 0..spans.size {
    every i in 0..j { spans[i].start <= spans[j].start }
  }

  claim never panics
  claim are_joined(reaches, spans, numbered, site, made_at)
  claim result or has_gap_before(spans, numbered, made_at)

  blocks = numbered.blocks
  home = blocks.block_at[made_at]
  reaches[home] = Reach { site, end: made_at }
  var first_gap = blocks.start(home)
  for done, span in spans {
    invariant are_joined(reaches, spans[..done], numbered, site, made_at)
    invariant first_gap >= blocks.start(home)
      and every earlier in spans[..done] { not covers(earlier, home, first_gap) }

    edit reach = reaches[span.block]
    if reach.site != site { reach = Reach { site, end: blocks.start(span.block) } }
    reach.end = extended(reach.end, span)
    if span.exits.to_next { reach.exits.to_next = true }
    if span.exits.to_other { reach.exits.to_other = true }
    if span.block == home { first_gap = extended(first_gap, span) }
  }

  first_gap >= made_at
}

fn extended(end: Position, span: Span) -> Position {
  if span.start <= end { max(end, span.end) } else { end }
}

// Whether the object can be reached in the block, and the walk hasn't got there yet.
fn Reach.is_waiting(self, site: Int) -> Bool { @site == site and not @is_entered }
