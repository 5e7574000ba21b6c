// Decides which of a function's objects can leave the heap.

import ../bytecode { ClassId, FunctionId, Module, Position }
import ./flows { Flows }
import ./lifetimes { Lifetime, Lifetimes }
import ./routes { Route, Routes }
import ./values { Values }

pub type Fate = confined(Lifetime) | escapes(Route)
pub data Finding { position: Position, class: ClassId, fate: Fate }

// Returns a finding for each `new`, in the order of the code.
pub fn examine(module: Module, id: FunctionId, edit routes: Routes) -> List<Finding> {
  numbered = Values(module, module.functions[id])
  var traced = Flows.trace(module, id, numbered, edit routes)
  var finder = Lifetimes(numbered, traced)
  found = List.filled_by(traced.sites.size, index => {
    site = u32(index)
    if not traced.is_confined(site) { return none }
    lifetime = finder.find(numbered, site, traced.sites[site].position)
    if lifetime is none { traced.keep_on_heap(module, edit routes, site) }
    lifetime
  })

  // A site with a lifetime may since have turned out to be held by one that's kept on the heap.
  List.filled_by(traced.sites.size, index => {
    site = traced.sites[index]
    fate = match site.route {
      some(route) => Fate.escapes(route)
      none => :confined(found[index] else panic("a site with no lifetime was given a route"))
    }

    Finding { position: site.position, class: site.class, fate }
  })
}
