// What happens to a function that passes the limit on work, and to its callers.

import tasks
import ../assembly
import ../bench/shapes { Shape }
import ../bytecode { Function, Signature, Type }
import ../escape { Optimized }
import ../helpers {
  copies, given_up, is_given_up, module_of, module_with, outcomes, wide_class, with_externs_for,
}
import ./generator { Calls, Classes, random_module }

test "a caller only keeps what it passes to a function that's given up" {
  caller = `
    fn caller(n: int) {
      var t: Tree, u: Tree, p: Point
      t = new Tree
      u = new Tree
      t.c7 = u
      rewrite(t, n)
      p = new Point
      n = p.x
      return
    }
    `

  optimized = escape.optimize(assembly.parse(Shape.tree_rewrite.source(100) + caller))
  expect outcomes(optimized)[1..]
    == ["too_complex caller+3", "stored caller+2, held caller+0, too_complex caller+3", "registers"]
}

test "a limit of 0 leaves every object on the heap" {
  body = "p = new Point; p.x = n; n = p.y; p = new Point; r = new Rect; r.size = p; @selection = r"
  expect outcomes(escape.optimize(module_with(body), work_limit: 0))
    == ["too_complex main+0", "too_complex main+3", "too_complex main+4"]
}

test "a function that's given up loses the frame that it came with" {
  optimized = escape.optimize(module_with("frame 2; p = new Point at 0"), work_limit: 0)
  expect optimized.module == module_with("p = new Point")
  expect outcomes(optimized) == ["too_complex main+0"]
}

test "a limit of 0 changes no other code" (seed: u32, calls: Calls) {
  module = random_module(seed, calls)
  optimized = escape.optimize(module, work_limit: 0)
  expect optimized.module == module
  for id in 0..module.functions.size { expect is_given_up(optimized, id) }
}

test "the default limit gives up no random function, and nor does the highest" (
  seed: u32,
  calls: Calls,
) {
  module = random_module(seed, calls)
  unlimited = escape.optimize(module, work_limit: none)
  expect escape.optimize(module) == unlimited
  expect escape.optimize(module, work_limit: u32.max_value()) == unlimited
}

fn storage_in(optimized: Optimized, id: Int) -> List<escape.Storage> {
  optimized.allocations.filter(each => each.place.function == id).map(each => each.storage)
}

test "other functions are optimized as if those that were given up were unknown code" (
  seed: u32,
  calls: Calls,
  classes: Classes,
) {
  module = random_module(seed, calls, classes)
  for work_limit in generator.work_limits {
    optimized = escape.optimize(module, work_limit: work_limit, copy_limit: 0)
    lost = given_up(optimized)
    if lost.any(id => storage_in(optimized, id).is_empty()) { continue }
    expected = escape.optimize(with_externs_for(module, lost), work_limit: none, copy_limit: 0)
    for id in 0..module.functions.size {
      if not lost.has(id) { expect storage_in(optimized, id) == storage_in(expected, id) }
    }
  }
}

test "those limits often give up some of a random module's functions, but not all" {
  mixed = List.filled_by(100, seed => {
    optimized = escape.optimize(random_module(seed, :forward), work_limit: 8)
    0 < given_up(optimized).size < optimized.module.functions.size
  })

  expect mixed.count(it_is => it_is) > 25
}

test "a small recursion isn't given up for having many callers" {
  spin = "fn spin(p: Point) \{; spin(p); show(p); return; }"
  optimized = escape.optimize(module_with("p = new Point; {"spin(p);".repeat(20_000)}", spin))
  expect outcomes(optimized) == ["passed main+1, passed_to_unknown spin+1"]
}

test "calls that share one long list of arguments don't take memory for each" {
  types = List<Type>.filled(3000, :object(0))
  callee = Function {
    name: "callee",
    signature: Signature { parameters: types },
    registers: types,
    code: [:leave(none)],
  }

  var module = module_with("p = new Point")
  module.functions.push(callee)
  edit main = module.functions[0]
  main.arguments = List.filled(3000, u32(2))
  for _ in 0..3000 { main.code.insert(1, :call(none, :function(1), 0)) }
  limits = tasks.Limits { memory: 32 << 20 }
  expect tasks.isolated(limits, () => outcomes(escape.optimize(module))) == ["too_complex main+0"]
}

// How many of 500 small functions are given up, if each has that body. It may take 6 MB.
fn given_up_of_500(declarations: Str, body: Str) -> Int {
  functions = List.filled_by(500, i => "fn f{i}(w: Wide) \{; {body}; return; }").join("; ")
  module = module_with("", "{declarations}; {functions}")
  tasks.isolated(limits: tasks.Limits { memory: 6 << 20 }, () => {
    outcomes(escape.optimize(module)).count(outcome => outcome.starts_with("too_complex"))
  })
}

test "small functions don't each keep a copy of a long name" {
  expect given_up_of_500("class Wide \{ {"x".repeat(60_000)}: int }", "w = new Wide") == 500
}

test "nor do they keep the routes that they found before they were given up" {
  wide = wide_class("Wide", 1500, "p#: Point")
  shows = List.filled_by(1500, i => "p = w.p{i}; show(p)").join("; ")
  leak = "{wide}; fn leak(w: Wide) \{; var p: Point; {shows}; return; }"
  expect given_up_of_500(leak, "leak(w); w = new Wide") == 500
}

const many_points = "fn many() -> Point \{; var p: Point; {"p = new Point;".repeat(97)} return p; }"

// How many of main's 100 calls of that are copied. Other functions may make such calls too.
fn copies_of_many(work_limit: u32?, other_callers: Size) -> Int {
  calls = "many();".repeat(100)
  others = List.filled_by(other_callers, i => "fn f{i}() \{; {calls} return; }").join("; ")
  optimized = escape.optimize(module_with(calls, "{many_points}; {others}"), work_limit: work_limit)
  left = optimized.module.functions.map(each => each.code.count(line => line is :call(_, _, _)))
  expect left[2..].all(count => count == left[2])
  100 - left[0]
}

// Memory limits a function's copies, whatever the others use, until the limit on work is lifted.
test copies_of_many {
  2000, 0  => 6
  2000, 20 => 6
  8000, 0  => 100
  none, 0  => 100
}

test "the first calls that the memory allows are copied, and a lower limit on work leaves it as it is" {
  (work_limit, calls) = each((u32(1000), 5), (2000, 5), (2330, 11))
  module = module_of("{many_points}; fn f() \{; {"many();".repeat(100)} return; }")
  expect copies(escape.optimize(module, work_limit: work_limit))
    == List.filled_by(97 * calls, index => "f+{index / 97} registers")
}

test "a function whose result would take too much memory is given up, until the limit is lifted" {
  wide = wide_class("Wide", 64, "{"f".repeat(40)}#: int")
  module = module_with("var w: Wide; {"w = new Wide;".repeat(100)}", wide)
  expect is_given_up(escape.optimize(module), 0)
  expect not is_given_up(escape.optimize(module, work_limit: each(some(u32(4000)), none)), 0)
}

test "the default has room to split wide objects that are each used once" {
  wide = wide_class("Wide", 64)
  body = "var w: Wide; top:; {"w = new Wide; w.f0 = n;".repeat(1000)} if n goto top"
  expect outcomes(escape.optimize(module_with(body, wide))).all(each => each == "registers")
}
