// Finds the objects that are confined to one call, and moves them off the heap.

pub module

import ./analysis/confinement
import ./analysis/routes { Route, Routes }
import ./assembly
import ./bytecode { ClassId, Module, Place }
import ./rewriting/rewrite
import ./verifier

pub type Event = routes.Event
pub type Step = routes.Step
pub type Storage = rewrite.Storage

// What became of one `new`. Its place is in the original module.
pub type Allocation {
  pub readonly place: Place,
  pub readonly class: ClassId,
  pub readonly storage: Storage,
  route: Route?,
}

pub type Optimized {
  pub readonly original: Module,
  pub module: Module,
  pub readonly allocations: List<Allocation>,  // in the order of the original code
  routes: Routes,
}

// `split_depth` is how many levels of nested objects may be broken into registers, and deeper ones
// go in the frame. Each level takes a pass over the function. With 0, only frames are used.
pub fn optimize(take module: Module, split_depth: Size = 8) -> Optimized fails verifier.Invalid {
  verifier.verify(module)
  var rewritten = module, allocations = List<Allocation>()
  found_routes = confinement.examine_module(module, (id, numbered, findings) => {
    storage = rewrite.rewrite(module, edit rewritten.functions[id], numbered, findings, split_depth)
    for index, finding in findings {
      allocations.push(Allocation {
        place: Place { function: id, position: finding.position },
        class: finding.class,
        storage: storage[index],
        route: if finding.fate is :escapes(route) { route } else { none },
      })
    }
  })

  allocations.sort_by_int(allocation => allocation.place.function)
  Optimized { original: module, module: rewritten, allocations, routes: found_routes }
}

// How one of these allocations escapes, from its `new` on. It's empty if the object left the heap.
pub fn Optimized.route(self, allocation: Allocation) -> List<Step> {
  route = allocation.route else return []
  [Step { place: allocation.place, event: :made }] + @routes.steps(route)
}

// What became of one of these allocations, in words, with a line for each step of its route.
pub fn Optimized.explain(self, allocation: Allocation) -> Text {
  var text = "{@quote(allocation.place)}: " + match allocation.storage {
    :registers(_) => "in registers"
    :frame(offset) => "in the frame, at word {offset}"
    :heap => "stays on the heap"
  }

  route = allocation.route else return text
  for step in @routes.steps(route) { text.add("\n    {@quote(step.place)}: {step.event.message}") }
  text
}

fn Optimized.quote(self, place: Place) -> Text {
  function = @original.functions[place.function]
  instruction = assembly.instruction_text(@original, function, function.code[place.position])
  "{function.name}+{place.position} `{instruction}`"
}
