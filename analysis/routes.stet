// The routes by which objects escape. Routes share their endings, so that a long chain of holders
// or of calls takes no more room than its code.

import ../bytecode { Place }
import ./checks { lost_route, number }

// What an instruction does with the object that's being followed. After `held`, the route follows
// the holder instead.
pub table Event            | is_ending: Bool | message: Str {
  made                     | false           | "it's made"
  stored                   | false           | "it's stored in a field"
  loaded                   | false           | "it's loaded from a field"
  passed                   | false           | "it reaches the function that's called, where the route goes on"
  stored_by_call           | false           | "the call stores it in a field"
  handed_back              | false           | "the call hands it back"
  held                     | false           | "its holder, which the route now follows, is made"
  returned                 | true            | "it's returned"
  stored_in_global         | true            | "it's stored in a global"
  passed_to_unknown        | true            | "it's passed to unknown code"
  stored_on_heap           | true            | "it's stored in an object that may be on the heap"
  stored_in_callers_object | true            | "it's stored in an object that the caller has"
  outlives_turn            | true            | "it may still be in use when a loop makes the next one"
  overflows_frame          | true            | "the frame may have no room left for it"
  too_complex              | true            | "the function that has it was too complex to analyze"
}

pub data Step { place: Place, event: Event }

// The rest of a route, from some step on.
pub type Route = u32

type Hop { step: Step, rest: Route? }

pub type Routes { hops: List<Hop> = [] }

pub fn Routes.new() -> Routes { Routes {} }

pub fn Routes.prepend(edit self, step: Step, rest: Route?) -> Route {
  @hops.push(Hop { step, rest })
  number(@hops.size - 1)
}

pub fn Routes.size(self) -> Size { @hops.size }

// How many steps it has beyond that size.
pub fn Routes.count_since(self, size: Size) -> Size { max(@hops.size - size, 0) }

// Drops the routes that were made since it had that size.
pub fn Routes.truncate(edit self, size: Size) { @hops.truncate(size) }

// Has every route that ends with the first of these end with the second instead.
pub fn Routes.redirect(edit self, earlier: Route, later: Route) {
  if max(earlier, later) >= @hops.size { lost_route() }
  @hops[earlier] = @hops[later]
}

pub fn Routes.steps(self, route: Route) -> List<Step> {
  var steps = List<Step>(), rest: Route? = route
  while rest is some(hop) {
    steps.push(@hops[hop].step)
    rest = @hops[hop].rest
  }

  steps
}
