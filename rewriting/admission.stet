// Decides which objects get the room in a frame that's too small for them all.

import ../analysis/checks { too_large }
import ../copying/drafts { CopyId }
import ./layout { Tenant }

// Who gets room first: objects that are off the heap already, then the function's others, and then
// those of its copies. `call` is the outermost copy, whose objects get their room together.
pub type Rank = established | newcomer | copied(call: CopyId)

// Each tenant comes with the index of its finding, and they're in the order of their starts. `late`
// has the findings that there's no room for in that order.
pub data Crowded { tenants: List<(Size, Tenant)>, late: List<Size> }

pub spec fn Crowded.is_among(self, findings: Int) -> Bool {
  are_among(@tenants, findings) and every index in @late { index < findings }
}

spec fn are_among(tenants: [(Size, Tenant)], findings: Int) -> Bool {
  every (index, _) in tenants { index < findings }
}

// The findings that there's no room for, if they queue by rank.
pub fn Crowded.refused(self, ranks: [Rank], max_words: u32) -> List<Size> {
  proved require @is_among(ranks.size)
  claim never panics except [too_large]
  claim every index in result { index < ranks.size }

  if ranks.all(rank => rank == :newcomer) { return @late }
  var demand = Demand(@tenants), refused = List<Size>()
  for party in queue(@tenants, ranks) {
    for (_, tenant) in party { demand.change(tenant, 1) }
    if demand.words <= max_words { continue }
    for (index, tenant) in party {
      demand.change(tenant, -1)
      refused.push(index)
    }
  }

  refused
}

// A party is one of the function's own objects, or all of those that one call's copy has.
fn queue(tenants: [(Size, Tenant)], ranks: [Rank]) -> List<List<(Size, Tenant)>> {
  proved require are_among(tenants, ranks.size)
  claim never panics
  claim every party in result { are_among(party, ranks.size) }

  var established = List<List<(Size, Tenant)>>(), newcomers = List<List<(Size, Tenant)>>()
  var by_call = Map<CopyId, List<(Size, Tenant)>>()
  for each in tenants {
    match ranks[each.0] {
      :established => established.push([each])
      :newcomer => newcomers.push([each])
      :copied(call) => by_call.get_or_insert(call, []).push(each)
    }
  }

  established + newcomers + by_call.values()
}

// The words that some of the tenants would be laid out in. Each size needs enough for the most of
// its objects that are in use together.
type Demand { by_size: Map<Size, Timeline>, words: Int = 0 }

type Change = Int where -1 <= it <= 1

// It starts with none of them.
fn Demand.new(tenants: [(Size, Tenant)]) -> Demand {
  var by_size = Map<Size, Timeline>()
  for (_, tenant) in tenants {
    by_size.get_or_insert(tenant.words, Timeline {}).add_start(tenant.start)
  }

  Demand { by_size }
}

// Adds one of the tenants, or takes it away.
fn Demand.change(edit self, tenant: Tenant, change: Change) {
  claim never panics except [too_large]

  edit timeline = @by_size.get_or_insert(tenant.words, Timeline {})
  before = timeline.peak()
  timeline.change_from(tenant.start, change)
  timeline.change_from(tenant.end, -change)
  @words = Int.of(@words + (i128(timeline.peak()) - before) * tenant.words) else too_large()
}

// How many objects are in use, at each position where one may start. Its stretches are a binary
// tree, with the root at 1, and the second half are the leaves, one for each start.
type Timeline { starts: List<u32> = [], stretches: List<Stretch> = List.filled(2, Stretch {}) }
  claim @stretches.size >= 2 and @stretches.size % 2 == 0

// What a stretch of the code adds to the count in all, and the most that it adds on the way.
data Stretch { net: i32 = 0, peak: i32 = 0 }

// The starts are added in order, before any change.
fn Timeline.add_start(edit self, start: u32) {
  if @starts.last() != start { @starts.push(start) }
  if @stretches.size < 2 * @starts.size { @stretches.grow_by(@stretches.size, Stretch {}) }
}

fn Timeline.peak(self) -> i32 { @stretches[1].peak }

fn Timeline.change_from(edit self, position: u32, change: Change) {
  claim never panics except [too_large]

  var node = @stretches.size / 2 + @starts.partition_point(start => start < position)
  net = count((@stretches.get(node) else return).net + change)
  @stretches[node] = Stretch { net, peak: max(net, 0) }
  while node > 1 {
    node /= 2
    (first, second) = (@stretches[2 * node], @stretches[2 * node + 1])
    @stretches[node] = Stretch {
      net: count(Int(first.net) + second.net),
      peak: max(first.peak, count(Int(first.net) + second.peak)),
    }
  }
}

fn count(objects: Int) -> i32 { i32.of(objects) else too_large() }
