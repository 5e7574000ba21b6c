// Large modules, as text. The first is like real code, and each of the others strains one part.

import random

pub type Shape =
  | drawing
  | one_function
  | call_chain
  | call_ring
  | tangled_calls
  | linked_chain
  | crowded_field
  | crowded_escape
  | wide_class
  | tree_rewrite
  | many_rewrites
  | long_summary
  | live_registers
  | live_objects
  | live_fields
  | long_names
  | helper_calls
  | one_caller
  | doubling_helpers
  | largest_helper
  | filled_objects
  | unfilled_objects
  | shared_objects

const declarations = `
  class Point { x: int, y: int }
  class Rect { origin: Point, size: Point }
  class Node { next: Node }
  global selection: Rect
  global cursor: Point
  extern plot(int, int)

  fn area(r: Rect) -> int {
    var p: Point, w: int, h: int
    p = r.size
    w = p.x
    h = p.y
    w = w * h
    return w
  }

  fn size_of(r: Rect) -> Point {
    var p: Point
    p = r.size
    return p
  }

  `

const locals = "var p: Point, q: Point, r: Rect, s: Rect, a: Node, b: Node, m: int\n"

// A loop with two objects for registers and three for the frame, and then two that escape.
const drawing_loop = `
  top#:
  p = new Point
  p.x = n
  s = new Rect
  s.origin = p
  p = s.origin
  m = p.x
  plot(m, n)
  r = new Rect
  p = new Point
  p.x = n
  q = new Point
  q.y = m
  r.origin = p
  r.size = q
  m = area(r)
  q = size_of(r)
  m = q.x
  if m goto top#
  r = new Rect
  p = new Point
  r.size = p
  @selection = r

  `

const helpers = `
  fn point(x: int, y: int) -> Point {; var p: Point; p = new Point; p.x = x; p.y = y; return p; }
  fn add(a: Point, b: Point) -> Point {; var x: int, y: int, t: int, p: Point
    x = a.x; t = b.x; x = x + t; y = a.y; t = b.y; y = y + t; p = point(x, y); return p; }
  fn rect(o: Point, s: Point) -> Rect {; var r: Rect
    r = new Rect; r.origin = o; r.size = s; return r; }
  fn corner(r: Rect) -> Point {; var o: Point, s: Point
    o = r.origin; s = r.size; o = add(o, s); return o; }

  `

// A loop that gets all of its objects from those.
const helper_loop = `
  m = 1
  p = point(m, m)
  q = point(m, m)
  top#:
  r = rect(p, q)
  c = corner(r)
  x = c.x
  y = c.y
  plot(x, y)
  p = add(p, q)
  n = n - m
  if n goto top#

  `

const helper_locals = "var c: Point, x: int, y: int\n"

// `count` is how many times the shape's part is repeated.
pub fn Shape.source(self, count: Size) -> Text {
  var out = "{declarations}"
  match self {
    :drawing => for i in 0..count {
      call = if i > 0 { "f{i / 2}(n)\n" } else { "" }
      out.add("fn f{i}(n: int) \{\n{locals}{drawing_loop.replace("#", "")}{call}return\n}\n")
    }
    :one_function => add_main(edit out, count, "", i => drawing_loop.replace("#", "{i}"))
    :call_chain | :call_ring => {
      for i in 0..count {
        out.add("fn f{i}(q: Point) \{\nvar p: Point\np = new Point\n")
        if i == count - 1 { out.add("@cursor = q\n") }
        if i < count - 1 or self == :call_ring {
          out.add("f{(i + 1) % count}(p)\nf{(i + 1) % count}(q)\n")
        }

        out.add("return\n}\n")
      }
    }
    :helper_calls => {
      out.add(helpers.replace(";", "\n"))
      for i in 0..count {
        out.add(
          "fn f{i}(n: int) \{\n{locals}{helper_locals}{helper_loop.replace("#", "")}return\n}\n"
        )
      }
    }
    :one_caller => {
      out.add(helpers.replace(";", "\n"))
      add_main(edit out, count, helper_locals, i => helper_loop.replace("#", "{i}"))
    }
    :doubling_helpers => for i in 0..=count {
      body = if i == 0 { "p = new Point\n" } else { "p = h{i - 1}()\n".repeat(2) }
      out.add("fn h{i}() -> Point \{\nvar p: Point\n{body}return p\n}\n")
    }
    :largest_helper => {
      sums = "n = n + n\n".repeat(95)
      out.add("fn h(n: int) -> Point \{\nvar p: Point\n{sums}p = new Point\np.x = n\nreturn p\n}\n")
      for i in 0..count {
        out.add("fn f{i}(n: int) \{\nvar p: Point\n{"p = h(n)\nn = p.x\n".repeat(100)}return\n}\n")
      }
    }
    :filled_objects | :unfilled_objects => {
      out.add("fn read(p: Point) -> int \{\nvar x: int\nx = p.x\nreturn x\n}\n")
      add_main(edit out, count, "", i => {
        last_store = if self == :filled_objects { "p{i}.y = n\n" } else { "" }
        "var p{i}: Point\np{i} = new Point\np{i}.x = n\n{last_store}m = read(p{i})\n"
      })
    }
    :shared_objects => add_shared_objects(edit out, count)
    :tangled_calls => add_tangle(edit out, count)
    :tree_rewrite => add_tree_rewrites(edit out, fields: count, copies: 1)
    :many_rewrites => add_tree_rewrites(edit out, fields: 100, copies: count)
    :linked_chain => add_main(edit out, count, "", _ => "b = new Node\nb.next = a\na = b\n")
    :crowded_field => {
      add_main(
        edit out,
        count,
        "r = new Rect\n",
        _ => "p = new Point\nr.size = p\nq = r.size\nm = q.x\n",
      )
    }
    :crowded_escape => {
      start = "r = new Rect\nq = r.size\n@cursor = q\n"
      add_main(edit out, count, start, _ => "p = new Point\nr.origin = p\nr.size = p\n")
    }
    :long_summary => {
      out.add("class Wide \{ {List.filled_by(count, i => "p{i}: Point").join(", ")} }\n")
      out.add("fn clear(w: Wide, p: Point) \{\n")
      for i in 0..count { out.add("w.p{i} = p\n") }
      out.add("return\n}\n")
      for i in 0..count {
        out.add("fn f{i}(w: Wide, p: Point) \{\nclear(w, p)\nreturn\n}\n")
      }
    }
    :live_registers => {
      loads = List.filled_by(count, i => "var p{i}: Point\np{i} = @cursor\n").join("")
      add_main(edit out, count, loads, i => "if n goto on{i}\nm = p{i}.x\non{i}:\n")
    }
    :live_objects => {
      stores = "r = new Rect\n" + "p = new Point\nr.size = p\n".repeat(count)
      add_main(edit out, count, stores, i => "if n goto on{i}\nm = area(r)\non{i}:\n")
    }
    :live_fields => add_live_fields(edit out, count)
    :long_names => {
      out.add("class Named \{ {"x".repeat(10 * count)}: int }\n")
      add_main(edit out, count, "var w: Named\n", _ => "w = new Named\n")
    }
    :wide_class => {
      out.add("class Wide \{ {List.filled_by(count, i => "p{i}: Point").join(", ")} }\n")
      add_main(edit out, count, "var w: Wide\n", i => "w = new Wide\np = new Point\nw.p{i} = p\n")
    }
  }

  out
}

// Functions that all call each other, and move objects about in a context that they share.
fn add_tangle(edit out: Text, count: Size) {
  var rng = random.new(1)
  out.add("class Context \{ {List.filled_by(100, i => "r{i}: Rect").join(", ")} }\n")
  for i in 0..count {
    out.add("fn f{i}(c: Context) \{\n{locals}r = c.r{rng.below(100)}\np = r.size\n")
    out.add("s = new Rect\ns.size = p\narea(s)\nr.origin = p\nc.r{rng.below(100)} = r\n")
    for _ in 0..3 { out.add("f{rng.below(count)}(c)\n") }
    out.add("return\n}\n")
  }
}

// Copies of a function that replaces each child of a tree with what it makes of that child.
fn add_tree_rewrites(edit out: Text, fields: Size, copies: Size) {
  out.add("class Tree \{ {List.filled_by(fields, i => "c{i}: Tree").join(", ")} }\n")
  names = List.filled_by(copies, i => if i == 0 { "rewrite" } else { "rewrite{i}" })
  for name in names {
    out.add("fn {name}(t: Tree, n: int) -> Tree \{\nvar c: Tree\n")
    for i in 0..fields {
      out.add("c = t.c{i}\nc = {name}(c, n)\nt.c{i} = c\nif n goto on{i}\nreturn c\non{i}:\n")
    }

    out.add("return t\n}\n")
  }

  add_main(edit out, copies, "var t: Tree\n", i => "t = new Tree\n{names[i]}(t, n)\n")
}

// A few objects are live across many branches. Once they're split, so is each of their fields.
fn add_live_fields(edit out: Text, count: Size) {
  out.add("class Wide \{ {List.filled_by(64, i => "p{i}: Point").join(", ")} }\n")
  out.add("fn main(n: int) \{\nvar p: Point, m: int\n")
  for i in 0..20 { out.add("var w{i}: Wide\nw{i} = new Wide\n") }
  for i in 0..count { out.add("if n goto on{i}\non{i}:\n") }
  for i in 0..20 {
    for field in 0..64 { out.add("p = w{i}.p{field}\nm = p.x\n") }
  }

  out.add("var r: Rect\nr = new Rect\narea(r)\nreturn\n}\n")
}

// Objects that are each handed back by a call, and then many reads that may be of any of them.
fn add_shared_objects(edit out: Text, count: Size) {
  out.add("class Wide \{ {List.filled_by(count, i => "n{i}: int").join(", ")} }\n")
  out.add("fn same(w: Wide) -> Wide \{\nreturn w\n}\n")
  start = "var w: Wide\n" + "w = new Wide\nw = same(w)\n".repeat(count) + "w = new Wide\n"
  add_main(edit out, count, "var v: Wide\n{start}v = same(w)\n", i => "w.n{i} = n\nm = v.n{i}\n")
}

fn add_main(edit out: Text, count: Size, start: Str, piece: fn(Int) -> Text) {
  out.add("fn main(n: int) \{\n{locals}{start}")
  for i in 0..count { out.add(piece(i)) }
  out.add("return\n}\n")
}
