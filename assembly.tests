const sample = `
  class Rect { origin: Point, next: Rect }
  class Point { x: int, y: int }
  class Token { }
  global selection: Rect
  extern draw(Rect, int) -> int

  fn first(rect: Rect) -> Point {
    frame 2
    var point: Point, n: int, %3: int
    n = -9223372036854775808
    point = null
    point = new Point
    point = new Point at 0
    point = new Point at 0 uncleared
  L5:
    point.y = n
    n = point.x
    %3 = n - n
    %3 = point == point
    n = %3
    @selection = rect
    rect = @selection
    n = draw(rect, n)
    second()
    if n goto L5
    goto L16
  L16:
    return point
  }

  fn second() {
    return
  }

  `

test "every kind of line is printed as it was read" { expect print(parse(sample)) == sample }

test "comments and blank lines are skipped, and labels have any name" {
  module = parse("// a loop\nfn f() \{ // no registers\n\n  again:\n  goto again // forever\n}")
  expect module.functions[0].code == [:jump(0)]
}

fn complaint(text: Str) -> Text {
  _ = parse(text) catch e { return "{e}" }
  "accepted"
}

fn complaint_in_body(line: Str) -> Text {
  complaint("class P \{ x: int }\nfn f(p: P, n: int) \{\n{line}\n}")
}

test complaint {
  ""                            => "accepted"
  "class int \{}"               => "line 1: a class can't be called int"
  "class A \{}\nclass A \{}"    => "line 2: A is declared twice"
  "class A \{ x: int, x: int }" => "line 1: x is declared twice"
  "global g: B"                 => "line 1: there's no class called B"
  "extern f()\nfn f() \{\n}"    => "line 2: f is declared twice"
  "fn f(a: int, a: int) \{\n}"  => "line 1: a is declared twice"
  "fn f() \{\nreturn"           => "line 1: this function has no closing brace"
  "return"                      => "line 1: expected class, global, extern or fn"
}

test complaint_in_body {
  "n = 9223372036854775808" => "line 3: expected a 64-bit integer"
  "frame 4294967296"        => "line 3: expected a number of words that fits in 32 bits"
  "q = p"                   => "line 3: there's no register called q"
  "n = p.y"                 => "line 3: there's no field called y"
  "n = n.x"                 => "line 3: an integer has no fields"
  "n = new P"               => "line 3: the register doesn't hold that class"
  "p = new P uncleared"     => "line 3: expected the end of the line"
  "n = @g"                  => "line 3: there's no global called g"
  "f(p)"                    => "line 3: f takes 2 arguments"
  "goto out"                => "line 3: there's no label called out"
  "if n out"                => "line 3: expected goto"
  "n = n n"                 => "line 3: expected the end of the line"
  "var null: P"             => "line 3: a register can't be called null"
  "var %7: P"               => "line 3: %7 is declared as register 2"
  "throw p"                 => "line 3: expected an instruction"
}

test "a line inside a function never declares a class" {
  expect complaint("fn t(a: Node) \{\na.n\nclass Node\n}") == "line 1: there's no class called Node"
  expect complaint("fn t(class: int) \{\nclass = 1\n}") == "accepted"
}

test "a malformed module isn't printed" {
  expect print(parse("fn f() \{\n}")) fails verifier.Invalid { problem: :runs_off_end, .. }
}
