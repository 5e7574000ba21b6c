// Works out when each object that doesn't escape can be in use.
//
// An object is in use from its `new` for as long as some live value may reach it, directly or
// through fields. Once no value can, none ever will, so its lifetime is found by walking forward
// from the `new`. If that walk comes around a loop to the same `new`, two of its objects exist
// together.

part lifetimes_soundness

import ../bytecode { Position }
import ./blocks { leads_to }
import ./chains { Chains }
import ./flows { Flows, Node, Object }
import ./limits { number, too_large }
import ./values { Span, Value, Values }
import ./work { Work }

// A range of positions that has all the code where the object is in use.
pub data Lifetime { start: Position, end: Position }

// How far into a block the object can be reached. It's about whichever site is in `site`.
type Reach {
  site: Int = -1,
  end: Position = 0,
  is_inherited: Bool = false,
  is_entered: Bool = false,
}

// The tables are made once for a function, and marked with the site that last used each entry.
pub type Lifetimes {
  nodes_with: Chains<Node>,  // by site
  spans_of: Chains<u32>,     // by value
  owners: List<Object?>,     // by node
  seen_nodes: List<Int>,
  seen_holders: List<Int>,
  reaches: List<Reach>,  // by block
  pending: List<u32> = [],
}

pub fn Lifetimes.new(numbered: Values, traced: Flows) -> Lifetimes {
  claim never panics except [too_large]
  claim result.is_for(numbered, traced) and result.is_ready_for(0)

  var nodes_with = Chains<Node>(traced.sites.size), spans_of = Chains<u32>(numbered.count)
  for done, fact in traced.facts {
    invariant every link in nodes_with.links { link.item < traced.owners.size }
    invariant every earlier in traced.facts[..done] {
      not traced.is_confined(earlier.object) or nodes_with.has(earlier.object, earlier.node)
    }

    if traced.is_confined(fact.object) { nodes_with.add(fact.object, fact.node) }
  }

  for index, span in numbered.spans {
    invariant spans_of.newest.size == numbered.count
      and lists_spans(spans_of, numbered.spans[..index])

    spans_of.add(span.value, number(index))
  }

  Lifetimes {
    nodes_with,
    spans_of,
    seen_nodes: List.filled(numbered.count, -1),
    seen_holders: List.filled(traced.sites.size, -1),
    owners: traced.owners,
    reaches: List.filled(numbered.blocks.count(), Reach {}),
  }
}

// Returns none if the site's `new` may run while its previous object is still in use. The sites
// have to be asked about in order.
pub fn Lifetimes.find(
  edit self,
  numbered: Values,
  traced: ProofOnly<Flows>,
  site: Object,
  made_at: Position,
  edit budget: Work,
) -> Lifetime? {
  proved require @is_for(numbered, traced) and @is_ready_for(site)
  proved require site < traced.sites.size and made_at < numbered.results.size
  claim never panics except [too_large]
  claim if succeeds { @is_for(numbered, traced) and @is_ready_for(site + 1) }
  claim if succeeds and result is some(lifetime) {
    is_long_enough(lifetime, numbered, traced, site, made_at)
  }

  blocks = numbered.blocks
  home = blocks.block_at[made_at]
  @reaches[home] = Reach { site, end: number(Int(made_at) + 1) }
  is_reachable_at_new = @mark_reaches(numbered, site, made_at, edit budget)
  spec marked = self
  lifetime = try @walk(numbered, site, made_at, is_reachable_at_new)
  proof marks_cover_every_use(
    marked, self, lifetime, numbered, traced, site, made_at, is_reachable_at_new,
  )
  lifetime
}

// Walks forward from the `new`, through the blocks where the object can be reached.
fn Lifetimes.walk(
  edit self,
  numbered: Values,
  site: Object,
  made_at: Position,
  is_reachable_at_new: Bool,
) -> Lifetime? {
  proved require @fits(numbered) and made_at < numbered.results.size and @pending.is_empty()
  proved require every reach in @reaches { reach.site != site or not reach.is_entered }
  claim never panics
  claim @pending.is_empty() and has_same_reaches(old @reaches, @reaches)
  claim if result is some(lifetime) {
    @has_walked(lifetime, numbered, site, made_at, is_reachable_at_new, -1)
  }

  blocks = numbered.blocks
  home = blocks.block_at[made_at]
  var lifetime = Lifetime { start: made_at, end: made_at }
  @pending.push(home)
  while @pending.pop() is some(block) {
    invariant has_same_reaches(old @reaches, @reaches)
      and every due in @pending { due < blocks.count() }
    invariant @has_walked(lifetime, numbered, site, made_at, is_reachable_at_new, -1)

    lifetime.end = max(lifetime.end, @reaches[block].end)
    if @reaches[block].end < blocks.end(block) { continue }
    successors = blocks.edges.successors(block)
    for done, successor in successors {
      invariant has_same_reaches(old @reaches, @reaches)
        and every due in @pending { due < blocks.count() }
      invariant @has_walked(lifetime, numbered, site, made_at, is_reachable_at_new, block)
      invariant lifetime.end >= @reaches[block].end
      invariant every earlier in successors[..done] { not @reaches[earlier].is_waiting(site) }

      edit reach = @reaches[successor]
      if not reach.is_waiting(site) { continue }
      if successor == home and is_reachable_at_new {
        @pending.clear()
        return none
      }

      reach.is_entered = true
      lifetime.start = min(lifetime.start, blocks.start(successor))
      @pending.push(successor)
    }
  }

  lifetime
}

// Marks where the values that may reach the site's objects are live. Returns whether one of them is
// live across the `new` itself.
fn Lifetimes.mark_reaches(
  edit self,
  numbered: Values,
  site: Object,
  made_at: Position,
  edit budget: Work,
) -> Bool {
  proved require @fits(numbered) and site < @seen_holders.size and made_at < numbered.results.size
  proved require @pending.is_empty() and @has_seen_only_below(site)
  claim never panics
  claim if succeeds {
    @fits(numbered) and @pending.is_empty() and @has_seen_only_below(site + 1)
  }

  claim are_widened(old @reaches, @reaches, site)
  claim if succeeds {
    @has_marked_holders(numbered, site, -1) and @has_marked_spans(numbered, site, made_at, result)
  }

  var is_reachable_at_new = false
  @seen_holders[site] = site
  @pending.push(site)
  while @pending.pop() is some(holder) {
    invariant @fits(numbered)
      and @has_seen_only_below(site + 1)
      and are_widened(old @reaches, @reaches, site)
    invariant every due in @pending { due < @seen_holders.size }

    // Each holder that has been seen is either still pending, or has been followed in full.
    invariant @has_marked_holders(numbered, site, -1)
      and @has_marked_spans(numbered, site, made_at, is_reachable_at_new)

    var nodes = @nodes_with.cursor(holder)
    while @nodes_with.next(edit nodes) is some(node) {
      invariant @fits(numbered)
        and @has_seen_only_below(site + 1)
        and are_widened(old @reaches, @reaches, site)
      invariant @has_marked_holders(numbered, site, holder)
        and @has_marked_spans(numbered, site, made_at, is_reachable_at_new)
      invariant chains.is_on(@nodes_with.links, nodes, holder)
      invariant every at, link in @nodes_with.links {
        at < nodes or link.key != holder or @has_marked(numbered, site, link.item)
      }

      budget.spend(1)

      // A node that's neither a field nor a value is inside a call, and ends with its arguments.
      if @owners[node] is some(owner) and replace(edit @seen_holders[owner], site) != site {
        @pending.push(owner)
      }

      if node < numbered.count and replace(edit @seen_nodes[node], site) != site {
        if mark_spans(edit @reaches, @spans_of, numbered, node, site, made_at, edit budget) {
          is_reachable_at_new = true
        }
      }
    }
  }

  is_reachable_at_new
}

// Marks where one value is live, and returns whether that's across the `new`.
inline fn mark_spans(
  edit reaches: [Reach],
  spans_of: Chains<u32>,
  numbered: Values,
  value: Value,
  site: Object,
  made_at: Position,
  edit budget: Work,
) -> Bool {
  proved require reaches.size == numbered.blocks.count() and made_at < numbered.results.size
  proved require value < spans_of.newest.size and lists_spans(spans_of, numbered.spans)
  claim never panics
  claim are_widened(old reaches, reaches, site)
  claim if succeeds {
    every span in numbered.spans {
      span.value != value or is_marked(reaches, numbered, span, site, made_at, result)
    }
  }

  var is_live_across = false, spans = spans_of.cursor(value)
  while spans_of.next(edit spans) is some(index) {
    invariant are_widened(old reaches, reaches, site) and chains.is_on(spans_of.links, spans, value)
    invariant every at, span in numbered.spans {
      at < spans
        or span.value != value
        or is_marked(reaches, numbered, span, site, made_at, is_live_across)
    }

    budget.spend(1)
    span = numbered.spans[index]
    reaches[span.block].widen(site, span)
    if value != numbered.results[made_at] and span.start <= made_at < span.end {
      is_live_across = true
    }
  }

  is_live_across
}

// Whether the object can be reached at the start of the block, and the walk hasn't got there yet.
fn Reach.is_waiting(self, site: Int) -> Bool { @site == site and @is_inherited and not @is_entered }

fn Reach.widen(edit self, site: Object, span: Span) {
  if @site != site { self = Reach { site } }
  @end = max(@end, span.end)
  if span.is_inherited { @is_inherited = true }
}
