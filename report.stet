// The entries that `optimize` returns with the new code.

must only panic explicitly

import ./analysis/checks { missing_frame_new }
import ./analysis/fates { Finding }
import ./analysis/routes { Route }
import ./bytecode { ClassId, Function, FunctionId, Module, Place }
import ./copying/drafts { CopyId, Drafts, PlannedCall, original_place }
import ./rewriting/rewrite { Storage }

// What became of one `new`, or of one copy of it. Its place is in the original module.
pub type Allocation {
  pub readonly place: Place,
  pub readonly class: ClassId,
  pub readonly storage: Storage,
  pub readonly is_uncleared: Bool = false,  // whether its `new` has that mark
  internal readonly route: Route?,
  internal readonly innermost_copy: CopyInFunction?,
}
  claim (@storage is :heap) == (@route is not none)
  claim not @is_uncleared or @storage is :frame(_)

// One of the copies in a function's plan.
internal data CopyInFunction { function: FunctionId, id: CopyId }

// The plan that was carried out, for each function that has copies.
internal type Plans = Map<FunctionId, List<PlannedCall>>

// The calls that lead to the copy, outermost first.
internal fn CopyInFunction.calls(self, plans: Plans) -> List<Place> {
  var calls = List<Place>(), next: CopyId? = @id
  while next is some(id) {
    call = plans.get(@function)?.get(id) else panic("the allocation came with these plans")
    calls.push(call.place)
    next = call.outer
  }

  calls.reverse()
  calls
}

// A function's allocations, in the order of its code. None is marked yet.
internal fn allocations(
  module: ProofOnly<Module>,
  drafted: Drafts,
  id: FunctionId,
  findings: [Finding],
  storage: [Storage],
) -> List<Allocation> {
  proved require id < module.functions.size and fates.covers(findings, drafted.function(module, id))
  proved require rewrite.follows_fates(findings, storage)

  List.filled_by(findings.size, index => {
    finding = findings[index]
    copy_id = drafted.copy_at(id, finding.position)
    Allocation {
      place: original_place(drafted.places(id), id, finding.position),
      class: finding.class,
      storage: storage[index],
      route: if finding.fate is :escapes(route) { route } else { none },
      innermost_copy: copy_id.map(inner => CopyInFunction { function: id, id: inner }),
    }
  })
}

// The function's frame `new`s are in the same order as its allocations that are in the frame.
internal fn note_marks(function: Function, edit allocations: [Allocation]) {
  marks = function.code.filter_map(instruction => {
    if instruction is :new_in_frame(_, _, is_uncleared) { is_uncleared } else { none }
  })

  var next = 0
  for edit allocation in allocations {
    if allocation.storage is not :frame(_) { continue }
    allocation.is_uncleared = marks.get(next) else missing_frame_new()
    next += 1
  }
}
