import ../assembly
import ../escape
import ../helpers { module_with, wide_class }

// The optimized body, without the final return. The first register that's added is %9.
fn rewritten(body: Str) -> Text {
  module = escape.optimize(module_with(body)).module
  function = module.functions[0]
  lines = function.code.map(each => assembly.instruction_text(module, function, each))
  lines[..lines.size - 1].join("; ")
}

test rewritten {
  "p = new Point; p.x = n; m = p.x"                              => "p_x%9 = n; m = p_x%9"
  "r = new Rect; s = r; s.size = q; q = r.size"                  => "r_size%10 = q; q = r_size%10"

  // Fields that weren't written read as zero, on each turn of a loop.
  "p = new Point; m = p.y; r = new Rect; q = r.size"             => "m = 0; q = null"
  "top:; p = new Point; if n goto skip; p.x = n; skip:; m = p.x; if m goto top" => "p_x%9 = 0; p_y%10 = 0; if n goto L4; p_x%9 = n; m = p_x%9; if m goto L0"

  // An object that's split isn't null, and is only equal to itself.
  "r = new Rect; s = r; m = r == s; m = r == given; s = new Rect; m = s == r" => "m = 1; m = 0; m = 0"
  "p = new Point; if p goto end; m = 1; end:"                    => "p_x%9 = 0; p_y%10 = 0; goto L4; m = 1"

  // What it held is split next.
  "r = new Rect; p = new Point; r.size = p; p = r.size; p.y = n" => "p_y%12 = n"
  "r = new Rect; q = new Point; r.size = q"                      => "q = new Point; r_size%10 = q"

  // One object can reach a place by several paths.
  "p = new Point; top:; p.x = n; if n goto top; m = p.x"         => "p_x%9 = 0; p_y%10 = 0; p_x%9 = n; if n goto L2; m = p_x%9"
  "r = new Rect; s = r; if n goto end; s = r; end:; q = s.size"  => "r_origin%9 = null; r_size%10 = null; if n goto L3; q = r_size%10"

  // These need an address, since it isn't known which object a register has, if any.
  "if n goto end; p = new Point; end:; m = p.x"                  => "if n goto L2; p = new Point at 0; m = p.x"
  "a = new Node; a.next = a"                                     => "a = new Node at 0; a.next = a"
}

test "the registers that are reported are the ones that the code uses" {
  optimized = escape.optimize(module_with("p = new Point; p.y = n; p = new Point; p.x = m"))
  expect optimized.allocations.map(made => made.storage) == [:registers(9), :registers(11)]
  expect optimized.module.functions[0].code[..2] == [:move(10, 0), :move(11, 8)]
}

test "objects with no fields are still told apart" {
  more = "class Token \{}; fn f() -> int \{; var t: Token, u: Token, n: int"
  body = "t = new Token; u = new Token; n = t == u; return n; }"
  module = escape.optimize(module_with("", "{more}; {body}")).module
  expect module.functions[1].code == [:constant(2, 0), :leave(2)]
}

test "objects that are nested too deeply to split go in the frame" {
  optimized = escape.optimize(module_with("b = new Node; b.next = a; a = b;".repeat(10)))
  expect optimized.allocations.count(each => each.storage is :registers(_)) == 8
  expect optimized.allocations.count(each => each.storage is :frame(_)) == 2
}

test "so do objects with too many fields, even where they're never made" {
  width = each(64, 65)
  body = "var w: Wide; p = new Point; w = new Wide; m = w.f1; goto end; w = new Wide; end:"
  module = module_with(body, wide_class("Wide", width))
  optimized = escape.optimize(module)
  expect optimized.allocations.map(made => made.storage is :frame(_))
    == [false, width > 64, width > 64]
  in_frame = optimized.module.functions[0].code.count(made => made is :new_in_frame(_, _, _))
  expect in_frame == if width > 64 { 2 } else { 0 }

  expect escape.optimize(module, split_width: width).module.functions[0].frame_words == 0
}
