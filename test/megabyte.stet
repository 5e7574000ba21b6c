// Optimizes megabytes of text that are built to take the most memory, with the default limits.

import tasks
import ../assembly
import ../escape
import ../verifier

// Panics unless the text is optimized within 5 s and 500 MB, to a module that verifies. A script is
// a development build, which takes three times as long as a release. Returns how many of the first
// function's own objects are in registers.
fn check(name: Str, text: Str, copy_limit: u32 = 100) -> ignorable Int {
  module = assembly.parse(text.replace(";", "\n"))
  tasks.isolated(tasks.Limits { cpu: :total(5s * 3), memory: 500_000_000 }, () => {
    optimized = escape.optimize(module, copy_limit: copy_limit)
    verifier.verify(optimized.module)
    optimized.allocations.count(each => {
      each.place.function == 0
        and each.storage is :registers(_)
        and optimized.copied_at(each).is_empty()
    })
  }) catch tasks.StopReport(e) {
    panic("{name}: {e}")
  }
}

// The text that many times, with a number for each #.
fn numbered(count: Size, text: Str, between: Str = "") -> Text {
  List.filled_by(count, i => text.replace("#", "{i}")).join(between)
}

const point = "class Point \{ x: int, y: int };"
const takes_ints = "extern e({numbered(100, "int", ",")});"
const passes_ints = "e({numbered(100, "n", ",")});"

fn check_many_copies(functions: Size, calls: Size) {
  helper = "fn h() -> Point \{;var p: Point;{"p = new Point;".repeat(97)}return p;};"
  callers = numbered(functions, "fn f#() \{;{"h();".repeat(calls)}return;};")
  split = check("{functions} callers", point + helper + callers)
  if split != 96 { panic("h has {split} objects in registers") }
}

fn check_many_fields(count: Size, padding: Size) {
  classes = "class W \{ {numbered(count, "f#: Point", ", ")} };class H \{ w: W };"
  made = "h = new H;{"w = new W;h.w = w;".repeat(count)}w = h.w;"
  body = made + numbered(count, "p = w.f#;") + passes_ints.repeat(padding)
  text = "{point}{classes}{takes_ints}fn f(n: int) \{;var h: H, w: W, p: Point;{body}return;}"
  for copy_limit in [u32(0), 100] { check("{count} fields", text, copy_limit) }
}

fn main() {
  check_many_copies(functions: 250, calls: 990)
  check_many_copies(functions: 15_000, calls: 10)
  check_many_fields(5000, padding: 3700)
  check_many_fields(20_000, padding: 0)
}
