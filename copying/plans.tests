import ../analysis/confinement { Examiner }
import ../helpers { drawing_with }
import ./drafts { Drafts }

// Examines the functions in order, so each has to come after those that it calls.
fn examined(module: Module, copy_limit: u32) -> (Helpers, Examiner) {
  var found = Helpers(module, copy_limit), examiner = confinement.start(module).0
  var budget = Work.unlimited()
  for id, function in module.functions {
    numbered = Values(module, function, edit budget)
    _ = examiner.examine(module, Drafts(), u32(id), numbered, Set(), edit budget)
    found.consider(module, u32(id), examiner.summaries[id])
  }

  (found, examiner)
}

// Those of read, point, add, rect and corner.
fn sizes(copy_limit: u32) -> List<u32?> {
  examined(drawing_with(""), copy_limit).0.by_function[..5].map(helper => helper?.size)
}

test sizes {
  32 => [none, 7, 23, 7, 32]
  31 => [none, 7, 23, 7, none]
  22 => [none, 7, none, 7, none]
  6  => [none, none, none, none, none]
}

fn describe(module: Module, plan: [PlannedCall]) -> Text {
  plan
    .map(call => {
      place = "{module.functions[call.place.function].name}+{call.place.position}"
      if call.outer is some(outer) { "{place} in {outer}" } else { place }
    })
    .join(", ")
}

const caller = "fn caller(r: Rect, n: int) \{; var p: Point; p = corner(r); @kept = p; corner(r); point(n, n); return; }"

test "a call that the allowance has no room for leaves it to later ones" {
  module = drawing_with("", caller)
  var allowance = Work(module, [5], u32(4 * work.steps_set_aside_for_copies))
  expect work.size_of(module.functions[5]) == 12
  expect describe(module, examined(module, 100).0.plan(module, 5, edit allowance))
    == "caller+0, corner+2 in 0, add+6 in 1, caller+3"
}

test "the copies whose objects escape anyway are dropped" {
  module = drawing_with("", caller)
  (found, earlier) = examined(module, 100)
  var examiner = earlier, drafted = Drafts(), budget = Work.unlimited()
  plan = found.plan(module, 5, edit budget)
  drafted.set_plan(module, 5, plan, edit budget)
  draft = drafted.by_function[5]
  numbered = Values(module, draft.function, edit budget)
  (_, traced) = examiner.examine(module, drafted, 5, numbered, Set(), edit budget)
  needless = needless_copies(module, draft, numbered, traced, edit budget)
  expect describe(module, without(plan, Set.of(needless)))
    == "caller+2, corner+2 in 0, add+6 in 1, caller+3"
}
