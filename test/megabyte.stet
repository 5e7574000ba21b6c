// Optimizes megabytes of text that are built to take the most memory, with the default limits.

import ../assembly
import ../bytecode { Module }
import ./bounds

fn parse(text: Str) -> Module { assembly.parse(text.replace(";", "\n")) }

// The text that many times, with a number for each #.
fn numbered(count: Size, text: Str, between: Str = "") -> Text {
  List.filled_by(count, i => text.replace("#", "{i}")).join(between)
}

const point = "class Point \{ x: int, y: int };"
const takes_ints = "extern e({numbered(100, "int", ",")});"
const passes_ints = "e({numbered(100, "n", ",")});"

fn check_many_copies(functions: Size, calls: Size) {
  helper = "fn h() -> Point \{;var p: Point;{"p = new Point;".repeat(97)}return p;};"
  callers = numbered(functions, "fn f#() \{;{"h();".repeat(calls)}return;};")
  optimized = bounds.check("{functions} callers", parse(point + helper + callers))
  split = optimized.allocations.count(each => {
    each.place.function == 0
      and each.storage is :registers(_)
      and optimized.copied_at(each).is_empty()
  })

  if split != 96 { panic("h has {split} objects in registers") }
}

fn check_many_fields(count: Size, padding: Size) {
  classes = "class W \{ {numbered(count, "f#: Point", ", ")} };class H \{ w: W };"
  made = "h = new H;{"w = new W;h.w = w;".repeat(count)}w = h.w;"
  body = made + numbered(count, "p = w.f#;") + passes_ints.repeat(padding)
  text = "{point}{classes}{takes_ints}fn f(n: int) \{;var h: H, w: W, p: Point;{body}return;}"
  for copy_limit in [u32(0), 100] { bounds.check("{count} fields", parse(text), copy_limit) }
}

// The ways in which the memory for a function can outgrow its code.
type Strain =
  | copied_objects
  | copied_code
  | copied_fields
  | split_fields
  | long_names
  | summaries
  | routes
  | rules
  | facts
  | live_registers

// A function has the start, the piece any number of times, and the end.
data Recipe { declarations: Text = "", start: Text = "", piece: Text, end: Text = "goto end;end:;" }

fn wide(fields: Size, name: Str = "f") -> Text {
  "class W\{{numbered(fields, "{name}#:Point", ",")}};"
}

// `h` has that code, and returns `w`.
fn calling_helper(fields: Size, body: Str) -> Recipe {
  helper = "fn h()->W\{;var w:W,n:int;{body}return w;};"
  Recipe { declarations: wide(fields) + helper, piece: "h();" }
}

// `g` has that code for each field of `w`.
fn calling_for_fields(fields: Size, each_field: Str) -> Recipe {
  callee = "fn g(w:W,p:Point)\{;{numbered(fields, each_field)}return;};"
  Recipe { declarations: wide(fields) + callee, piece: "g(w,p);" }
}

fn Strain.recipe(self) -> Recipe {
  match self {
    :copied_objects => calling_helper(2, "w=new W;".repeat(90))
    :copied_code => calling_helper(2, "n=n;".repeat(55) + "w=new W;")
    :copied_fields => calling_helper(64, "w=new W;")
    :split_fields => Recipe { declarations: wide(64), piece: "w=new W;" }
    :long_names => Recipe { declarations: wide(64, "f".repeat(60)), piece: "w=new W;" }
    :summaries => calling_for_fields(400, "w.f#=p;")
    :routes => calling_for_fields(350, "p=w.f#;@kept=p;")
    :rules => calling_for_fields(3000, "p=w.f#;@kept=p;")
    :facts => Recipe {
      declarations: wide(1),
      start: "w=new W;",
      piece: "p=new Point;w.f0=p;p=w.f0;",
    }
    :live_registers => Recipe {
      declarations: wide(1),
      start: numbered(1500, "var p#:Point;p#=@kept;"),
      piece: "a#:;if n goto a#;",
      end: numbered(1500, "@kept=p#;"),
    }
  }
}

// A megabyte of functions, each with the piece that many times, or as many as there's room for.
// The padding follows each piece, and raises what the function is allowed.
fn Recipe.megabyte(self, pieces: Size, padding: Str) -> Text {
  declarations = "{point}global kept:Point;{takes_ints}{@declarations}"
  room = 1_000_000 - declarations.size
  var body = "{@start}"
  for index in 0..pieces {
    if body.size + @end.size > room - 1000 { break }
    body.add(@piece.replace("#", "{index}") + padding)
  }

  function = "fn f#(w:W,p:Point,n:int)\{;{body}{@end}return;};"
  declarations + numbered(room / (function.size + 4), function)
}

fn check_strain(strain: Strain, pieces: Size, padding: Str = "") {
  bounds.check("{strain.name} in {pieces} pieces", parse(strain.recipe().megabyte(pieces, padding)))
}

fn main() {
  for strain in Strain.all {
    check_strain(strain, 1000)
    check_strain(strain, 1_000_000, passes_ints)
  }

  // These are about the most that's let through.
  check_strain(:summaries, 1)
  check_strain(:routes, 1, passes_ints)
  check_strain(:copied_objects, 1_000_000)
  check_strain(:long_names, 200, "n=n;".repeat(5))
  check_strain(:long_names, 1_000_000, "n=n;".repeat(7))

  check_many_copies(functions: 250, calls: 990)
  check_many_copies(functions: 15_000, calls: 10)
  check_many_fields(5000, padding: 3700)
  check_many_fields(20_000, padding: 0)
}
