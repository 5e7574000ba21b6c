// Code in which a copy would cost a caller one of its objects, so that the copy has to be undone.
// It needs a Point, and the global `kept`.

pub const links = `
  class Link { next: Link, p: Point }
  class Box { link: Link }
  fn boxed(a: Link) -> Box {; var b: Box; b = new Box; b.link = a; return b; }
  `

// It reads a.p, and lets out a.next.p. With `boxed` copied, a summary can't tell the two apart.
pub const blurs = "p = a.p; a = a.next; b = boxed(a); a = b.link; p = a.p; @kept = p"

// A function with the registers for that code.
pub fn link_function(name: Str, body: Str) -> Text {
  "fn {name}(a: Link) -> int \{; var b: Box, p: Point, n: int; {body}; return n; }"
}

// It lends a Link that holds a Point. If the callee's summary blurs, the Point goes on the heap.
pub fn lending_to(callee: Str) -> Text {
  "var lent: Link; lent = new Link; p = new Point; lent.p = p; {callee}(lent)"
}

// The copying pass starts again once for code that lends to `peek`, and twice for `middle`.
pub const peek = link_function("peek", blurs)
pub const middle = link_function("middle", "{lending_to("peek")}; {blurs}")
