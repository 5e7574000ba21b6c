// Works out when each object that doesn't escape can be in use.
//
// An object is in use from its `new` for as long as some live value may reach it, directly or
// through fields. Once no value can, none ever will, so its lifetime is found by walking forward
// from the `new`. If that walk comes around a loop to the same `new`, two of its objects exist
// together.

import ../bytecode { Position }
import ./chains { Chains }
import ./flows { Flows, Node, Object }
import ./values { Span, Values }

// A range of positions that has all the code where the object is in use.
pub data Lifetime { start: Position, end: Position }

// How far into a block the object can be reached. It's about whichever site is in `site`.
type Reach {
  site: Int = -1,
  end: Position = 0,
  is_inherited: Bool = false,
  is_entered: Bool = false,
}

// The tables are made once for a function, and marked with the site that last used each entry.
pub type Lifetimes {
  nodes_with: Chains<Node>,  // by site
  spans_of: Chains<u32>,     // by value
  owners: List<Object>,      // by field node
  seen_nodes: List<Int>,
  seen_holders: List<Int>,
  reaches: List<Reach>,  // by block
  pending: List<u32> = [],
}

pub fn Lifetimes.new(numbered: Values, traced: Flows) -> Lifetimes {
  var nodes_with = Chains<Node>(traced.sites.size), spans_of = Chains<u32>(numbered.count)
  for fact in traced.facts {
    if traced.is_confined(fact.object) { nodes_with.add(fact.object, fact.node) }
  }

  for index, span in numbered.spans { spans_of.add(span.value, u32(index)) }
  var owners = List<Object>()
  for object, site in traced.sites { owners.grow_by(site.field_count, u32(object)) }
  Lifetimes {
    nodes_with,
    spans_of,
    seen_nodes: List.filled(numbered.count, -1),
    seen_holders: List.filled(traced.sites.size, -1),
    owners,
    reaches: List.filled(numbered.blocks.count(), Reach {}),
  }
}

// Returns none if the site's `new` may run while its previous object is still in use.
pub fn Lifetimes.find(edit self, numbered: Values, site: Object, made_at: Position) -> Lifetime? {
  blocks = numbered.blocks
  home = blocks.block_at[made_at]
  @reaches[home] = Reach { site, end: made_at + 1 }
  is_reachable_at_new = @mark_reaches(numbered, site, made_at)

  var lifetime = Lifetime { start: made_at, end: made_at }
  @pending.push(home)
  while @pending.pop() is some(block) {
    lifetime.end = max(lifetime.end, @reaches[block].end)
    if @reaches[block].end < blocks.end(block) { continue }
    for successor in blocks.edges.successors(block) {
      edit reach = @reaches[successor]
      if reach.site != site or not reach.is_inherited or reach.is_entered { continue }
      if successor == home and is_reachable_at_new {
        @pending.clear()
        return none
      }

      reach.is_entered = true
      lifetime.start = min(lifetime.start, blocks.start(successor))
      @pending.push(successor)
    }
  }

  lifetime
}

// Marks where the values that may reach the site's objects are live. Returns whether one of them is
// live across the `new` itself.
fn Lifetimes.mark_reaches(edit self, numbered: Values, site: Object, made_at: Position) -> Bool {
  var is_reachable_at_new = false
  @seen_holders[site] = site
  @pending.push(site)
  while @pending.pop() is some(holder) {
    var nodes = @nodes_with.cursor(holder)
    while @nodes_with.next(edit nodes) is some(node) {
      if node >= numbered.count {
        // The nodes after the fields are inside calls, and last no longer than the arguments.
        owner = @owners.get(node - numbered.count) else continue
        if replace(edit @seen_holders[owner], site) != site { @pending.push(owner) }
      } else if replace(edit @seen_nodes[node], site) != site {
        var spans = @spans_of.cursor(node)
        while @spans_of.next(edit spans) is some(index) {
          span = numbered.spans[index]
          @reaches[span.block].widen(site, span)
          if node != numbered.results[made_at] and span.start <= made_at < span.end {
            is_reachable_at_new = true
          }
        }
      }
    }
  }

  is_reachable_at_new
}

fn Reach.widen(edit self, site: Object, span: Span) {
  if @site != site { self = Reach { site } }
  @end = max(@end, span.end)
  if span.is_inherited { @is_inherited = true }
}
