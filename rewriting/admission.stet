// Decides who gets the room in a frame. Each try at a group of functions goes through these steps:
//
// 1. `shut_out` says which objects have to stay on the heap from the start.
// 2. The others are examined and split, and those that still need the frame are its tenants. If
//    they can all be laid out, that's the end.
// 3. Otherwise the frame is `Crowded`, and `misfits` has its tenants queue for the room by `Rank`.
// 4. `make_room` removes one kind of misfit from the whole group, which is then tried again.

must only panic explicitly

import ../analysis/checks { too_large }
import ../analysis/fates { Finding, words_of }
import ../analysis/flows { Site }
import ../bytecode { FunctionId, Module, Place }
import ../copying/drafts { CopyId, Drafts, original_place }
import ../copying/plans
import ./layout { Crowded, Tenant, are_among }

// Whether each of a function's sites is already known to have no room.
//
// Until one has been turned away, that's a rough count, which only keeps the frame within 32 bits.
// Every site uses up words in it, whatever its fate. Otherwise one object's escape could let
// another off the heap, and a recursion's summaries might not only grow. The count is then dropped,
// since objects that are turned away mustn't use up the room of others.
pub fn shut_out(
  module: Module,
  drafted: Drafts,
  id: FunctionId,
  sites: [Site],
  turned_away: Set<Place>,
) -> List<Bool> {
  proved require every site in sites { site.class < module.classes.size }
  claim never panics
  claim result.size == sites.size
  claim not turned_away.is_empty() or every index, is_shut_out in result {
    is_shut_out or sites[..index + 1].sum(each => words_of(module, each.class)) <= u32.max_value()
  }

  if not turned_away.is_empty() {
    places = drafted.places(id)
    return sites.map(site => turned_away.has(original_place(places, id, site.position)))
  }

  var room = Int(u32.max_value()), is_past_end = List.filled(sites.size, true)
  for done, site in sites {
    invariant room == u32.max_value() - sites[..done].sum(each => words_of(module, each.class))

    room -= module.classes[site.class].words()
    if room < 0 { break }
    is_past_end[done] = false
  }

  is_past_end
}

// Who gets room first: objects that are off the heap already, then the function's others, and then
// those of its copies. `call` is the outermost copy, whose objects get their room together. In the
// first pass, every object is a newcomer.
type Rank = established | newcomer | copied(call: CopyId)

// A tenant that there's no room for.
pub type Misfit { kind: MisfitKind, remedy: Remedy }
type MisfitKind = too_large_alone | holder | other

// An object of the function's own stays on the heap. For a copy's, the call stays a call.
type Remedy = turn_away(Place) | drop_copy(function: FunctionId, call: CopyId)

// `off_heap` has the `new`s whose objects are established.
pub fn misfits(
  module: ProofOnly<Module>,
  drafted: Drafts,
  id: FunctionId,
  findings: [Finding],
  crowded: Crowded,
  off_heap: Set<Place>,
  max_words: u32,
) -> List<Misfit> {
  proved require id < module.functions.size and fates.covers(findings, drafted.function(module, id))
  proved require crowded.is_among(findings.size)
  claim never panics except [too_large]

  outermost = plans.outermost_copies(drafted.plan(id))
  places = findings.map(finding => original_place(drafted.places(id), id, finding.position))
  ranks = List<Rank>.filled_by(findings.size, index => {
    if drafted.copy_at(id, findings[index].position) is some(inner) {
      return :copied(outermost[inner])
    }

    if off_heap.has(places[index]) { :established } else { :newcomer }
  })

  // With only newcomers, the queue is in the order of the starts, which the layout has just gone
  // through. Queuing them again would give the same answer, and take up to a third longer in all.
  left_out = if ranks.all(rank => rank == :newcomer) {
    crowded.left_out
  } else {
    left_out_by_rank(crowded.tenants, ranks, max_words)
  }

  left_out.map(tenant => {
    index = tenant.finding
    Misfit {
      kind: misfit_kind(tenant, findings[index], max_words),
      remedy: if ranks[index] is :copied(call) {
        :drop_copy(id, call)
      } else {
        :turn_away(places[index])
      },
    }
  })
}

// The tenants that find the frame full, if they queue by rank and then by start.
fn left_out_by_rank(tenants: [Tenant], ranks: [Rank], max_words: u32) -> List<Tenant> {
  proved require are_among(tenants, ranks.size)
  claim never panics except [too_large]
  claim are_among(result, ranks.size)

  var demand = Demand(tenants), left_out = List<Tenant>()
  for rank in [Rank.established, :newcomer] {
    for tenant in tenants {
      if ranks[tenant.finding] == rank and not demand.admit([tenant], max_words) {
        left_out.push(tenant)
      }
    }
  }

  var by_call = Map<CopyId, List<Tenant>>()
  for tenant in tenants {
    if ranks[tenant.finding] is :copied(call) { by_call.get_or_insert(call, []).push(tenant) }
  }

  for _, party in by_call {
    if not demand.admit(party, max_words) { left_out.extend(party) }
  }

  left_out
}

fn misfit_kind(tenant: Tenant, finding: Finding, max_words: u32) -> MisfitKind {
  if tenant.words > max_words { return :too_large_alone }
  if finding.is_holder { :holder } else { :other }
}

// Only the earliest kind goes on each try, since a holder takes what it holds with it, which may
// leave room for the later kinds.
pub fn make_room(
  found: [Misfit],
  edit turned_away: Set<Place>,
  edit dropped_copies: Map<FunctionId, Set<CopyId>>,
) {
  first = found.min_by(misfit => Int(misfit.kind)) else return
  for misfit in found {
    if misfit.kind != first.kind { continue }
    match misfit.remedy {
      :turn_away(place) => turned_away.add(place)
      :drop_copy(function, call) => dropped_copies.get_or_insert(function, Set()).add(call)
    }
  }
}

// The rest is how the words are counted.

// The words that some of the tenants would be laid out in. Each size needs enough for the most of
// its objects that are in use together.
type Demand { by_size: Map<Size, Timeline>, words: Int = 0 }

type Change = Int where -1 <= it <= 1

// It starts with none of them.
fn Demand.new(tenants: [Tenant]) -> Demand {
  var by_size = Map<Size, Timeline>()
  for tenant in tenants {
    by_size.get_or_insert(tenant.words, Timeline {}).add_start(tenant.start)
  }

  Demand { by_size }
}

// Adds all of the party if there's room for them, and otherwise none.
fn Demand.admit(edit self, party: [Tenant], max_words: u32) -> Bool {
  claim never panics except [too_large]

  for tenant in party { @change(tenant, 1) }
  if @words <= max_words { return true }
  for tenant in party { @change(tenant, -1) }
  false
}

// Adds one of the tenants, or takes it away.
fn Demand.change(edit self, tenant: Tenant, change: Change) {
  claim never panics except [too_large]

  edit timeline = @by_size.get_or_insert(tenant.words, Timeline {})
  before = timeline.peak()
  timeline.change_from(tenant.start, change)
  timeline.change_from(tenant.end, -change)
  @words = Int.of(@words + (i128(timeline.peak()) - before) * tenant.words) else too_large()
}

// How many objects are in use, at each position where one may start. Its stretches are a binary
// tree, with the root at 1, and the second half are the leaves, one for each start.
type Timeline { starts: List<u32> = [], stretches: List<Stretch> = List.filled(2, Stretch {}) }
  claim @stretches.size >= 2 and @stretches.size % 2 == 0

// What a stretch of the code adds to the count in all, and the most that it adds on the way.
data Stretch { net: i32 = 0, peak: i32 = 0 }

// The starts are added in order, before any change.
fn Timeline.add_start(edit self, start: u32) {
  if @starts.last() != start { @starts.push(start) }
  if @stretches.size < 2 * @starts.size { @stretches.grow_by(@stretches.size, Stretch {}) }
}

fn Timeline.peak(self) -> i32 { @stretches[1].peak }

fn Timeline.change_from(edit self, position: u32, change: Change) {
  claim never panics except [too_large]

  var node = @stretches.size / 2 + @starts.partition_point(start => start < position)
  net = count((@stretches.get(node) else return).net + change)
  @stretches[node] = Stretch { net, peak: max(net, 0) }
  while node > 1 {
    node /= 2
    (first, second) = (@stretches[2 * node], @stretches[2 * node + 1])
    @stretches[node] = Stretch {
      net: count(Int(first.net) + second.net),
      peak: max(first.peak, count(Int(first.net) + second.peak)),
    }
  }
}

fn count(objects: Int) -> i32 { i32.of(objects) else too_large() }
