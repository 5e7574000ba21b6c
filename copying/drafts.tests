import ../analysis/confinement
import ../analysis/values { Values }
import ../assembly
import ../helpers { module_with }
import ../verifier

const library = `
  fn pick(n: int) -> Point {; var p: Point; top:; if n goto made; return p; made:; p = new Point; if n goto top; return p; }
  fn framed() -> Point {; frame 2; var p: Point; p = new Point at 0; show(p); return p; }
  fn twice() {; framed(); framed(); return; }
  `

fn call(function: FunctionId, position: Position, outer: CopyId? = none) -> PlannedCall {
  PlannedCall { place: Place { function, position }, outer }
}

fn draft_of(module: Module, plan: List<PlannedCall>) -> Draft {
  var budget = Work.unlimited()
  Draft(module, 0, plan, edit budget)
}

// Main's new code, without the final return. The first register that's added is %9.
fn written(body: Str, plan: List<PlannedCall>) -> Text {
  var module = module_with(body, library)
  function = draft_of(module, plan).function
  module.functions[0] = function
  verifier.verify(module)
  lines = function.code.map(each => assembly.instruction_text(module, function, each))
  lines[..lines.size - 1].join("; ")
}

test "a jump to a call sets the copy's registers again, and a jump to the helper's start doesn't" {
  start = "%9 = n; %10 = null; if %9 goto L5; p = %10; goto L8"
  expect written("top:; p = pick(n); if m goto top", [call(0, 0)])
    == "{start}; %10 = new Point; if %9 goto L2; p = %10; if m goto L0"
}

test "only the planned calls are copied" {
  expect written("twice(); twice()", [call(0, 1), call(3, 1, 0)])
    == "twice(); framed(); %9 = null; %9 = new Point; show(%9); %9 = %9"
}

test "each instruction has its original place and its copy" {
  draft = draft_of(module_with("twice()", library), [call(0, 0), call(3, 0, 0)])
  expect draft.places.map(place => "{place.function}+{place.position}").join(" ")
    == "3+0 2+0 2+1 2+2 3+1 0+1"
  expect draft.copies == [0, 1, 1, 1, 0, none]
}

test "arguments that no call uses may be anything" {
  var module = module_with("framed()", library)
  module.functions[2].arguments.push(u32.max_value())
  expect draft_of(module, [call(0, 0)]).function.arguments == [9]
}

test "a route through a draft names the original instructions" {
  module = module_with("p = pick(n); show(p)", library)
  var budget = Work.unlimited(), drafted = Drafts(), examiner = confinement.start(module).0
  drafted.set_plan(module, 0, [call(0, 0)], edit budget)
  numbered = Values(module, drafted.function(module, 0), edit budget)
  (findings, _) = examiner.examine(module, drafted, 0, numbered, Set(), edit budget)
  expect findings[0].fate is :escapes(route)
    and examiner.routes.steps(route).map(step => step.place) == [Place { function: 0, position: 1 }]
}
