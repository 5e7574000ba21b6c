// Examines and rewrites each function of a module.
//
// The graph package doesn't claim that it never panics, so nothing that calls it can. The modules
// that do call it have the line below, and the stages that they call each have that claim.

must only panic explicitly

import ./analysis/confinement { Examined, Examiner }
import ./analysis/routes { Route, Routes }
import ./bytecode { ClassId, Function, Module, Place }
import ./rewriting/rewrite { SplitLimits, Storage }
import ./well_formed

// What became of one `new`. Its place is in the original module.
pub type Allocation {
  pub readonly place: Place,
  pub readonly class: ClassId,
  pub readonly storage: Storage,
  internal readonly route: Route?,
}
  claim (@storage is :heap) == (@route is not none)

// Returns the new module, and its allocations in the order of the original code.
pub fn run(module: Module, split_limits: SplitLimits) -> (Module, List<Allocation>, Routes) {
  proved require well_formed.module(module)

  var examiner = Examiner(module), allocations = List<Allocation>()
  var functions = List.filled(module.functions.size, Function { name: "" })
  while examiner.next(module) is some(Examined { id, numbered, findings }) {
    functions[id] = module.functions[id]
    storage = rewrite.rewrite(module, edit functions[id], numbered, findings, split_limits)
    for index, finding in findings {
      allocations.push(Allocation {
        place: Place { function: id, position: finding.position },
        class: finding.class,
        storage: storage[index],
        route: if finding.fate is :escapes(route) { route } else { none },
      })
    }
  }

  allocations.sort_by_int(allocation => allocation.place.function)
  rewritten = Module {
    classes: module.classes,
    globals: module.globals,
    externs: module.externs,
    functions,
  }

  (rewritten, allocations, take examiner.routes)
}
