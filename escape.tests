import ./helpers { module_with, outcomes }

fn outcomes_of(body: Str) -> List<Text> { outcomes(optimize(module_with(body))) }

test outcomes_of {
  "p = new Point; p.x = n; n = p.y"                       => ["registers"]
  "q = new Point"                                         => ["returned main+1"]
  "p = new Point; @kept = p; show(p)"                     => ["stored_in_global main+1"]
  "p = new Point; show(p)"                                => ["passed_to_unknown main+1"]

  // A register that's reused doesn't mix its objects up, and code that can't run does nothing.
  "p = new Point; p.x = n; p = new Point; show(p)"        => ["registers", "passed_to_unknown main+3"]
  "p = new Point; if n goto end; p = new Point; show(p); end:; n = p.x" => ["frame 0", "passed_to_unknown main+3"]
  "p = new Point; goto end; show(p); end:"                => ["registers"]

  // Through fields.
  "r = new Rect; p = new Point; r.origin = p; q = r.origin" => ["registers", "stored main+2, loaded main+3, returned main+4"]
  "r = new Rect; p = new Point; r.origin = p; q = r.size" => ["registers", "registers"]
  "r = new Rect; p = new Point; draw(r); r.size = p"      => ["passed_to_unknown main+2", "stored main+3, held main+0, passed_to_unknown main+2"]
  "r = @selection; p = new Point; r.size = p"             => ["stored_on_heap main+2"]
  "r = fetch(); p = new Point; r.size = p"                => ["stored_on_heap main+2"]
  "p = new Point; given.size = p"                         => ["stored_in_callers_object main+1"]
  "r = new Rect; p = @kept; r.size = p"                   => ["registers"]
  "a = new Node; b = new Node; a.next = b; b.next = a"    => ["frame 0", "frame 2"]
}

fn outcomes_in_loop(body: Str) -> List<Text> { outcomes_of("top:; {body}; if n goto top") }

test outcomes_in_loop {
  "p = new Point; p.x = n"                                     => ["registers"]
  "if n goto skip; p = new Point; skip:; m = p.x"              => ["frame 0"]
  "m = p.x; p = new Point; p.x = m"                            => ["frame 0"]
  "q = p; p = new Point; m = q.x; q = null"                    => ["outlives_turn main+1"]

  // This turn's holder can't have the last turn's object, whichever is made first.
  "r = new Rect; p = new Point; r.size = p; p = r.size"        => ["registers", "registers"]
  "p = new Point; r = new Rect; r.size = p; p = r.size"        => ["registers", "registers"]

  // A list that grows, and what the last turn's holder has.
  "b = new Node; b.next = a; a = b"                            => ["outlives_turn main+0"]
  "s = r; r = new Rect; p = new Point; r.size = p; p = s.size" => ["outlives_turn main+1", "stored main+3, held main+1, outlives_turn main+1"]
}

test "a holder from before the loop keeps an object for the next turn" {
  body = "r = new Rect; top:; p = new Point; q = r.size; m = p == q; r.size = p; if n goto top"
  expect outcomes_of(body + "; q = null") == ["registers", "outlives_turn main+1"]
}

fn frame_offsets(body: Str) -> List<u32> {
  optimize(module_with(body), split_depth: 0).allocations.filter_map(allocation => {
    if allocation.storage is :frame(offset) { offset } else { none }
  })
}

test frame_offsets {
  "p = new Point; m = p.x; p = new Point; m = p.x"                                 => [0, 0]
  "p = new Point; q = new Point; m = p == q; q = null"                             => [0, 2]
  "if n goto other; p = new Point; goto end; other:; p = new Point; end:; m = p.x" => [0, 2]

  // The first object is still needed when the loop comes round, though no later line uses it.
  "r = new Rect; top:; p = r.size; s = new Rect; s.size = p; if n goto top"        => [0, 2]
}

test "a holder keeps its object in use, but only while it's in use itself" {
  held = "r = new Rect; p = new Point; r.size = p; p = new Point; p = r.size"
  expect frame_offsets(held) == [0, 2, 4]
  expect optimize(
    module_with("{held}; p = new Point"),
    split_depth: 0,
  ).module.functions[0].frame_words == 6
}

test "objects with no fields have addresses of their own" {
  more = "class Token \{}; fn f() -> int \{; var t: Token, u: Token, n: int"
  body = "t = new Token; u = new Token; n = t == u; return n; }"
  expect optimize(module_with("", "{more}; {body}"), split_depth: 0).module.functions[1].frame_words
    == 2
}

test "an object that the input has in a frame is judged like any other" {
  optimized = optimize(module_with("frame 9; q = new Point at 7"))
  expect optimized.module == module_with("q = new Point")
}

test "a mark in the input goes with the old frame" {
  marked = module_with("frame 2; p = new Point at 0 uncleared; p.x = n; p.y = n; @kept = p")
  expect optimize(marked, work_limit: each(u32(0), 2000)).module
    == module_with("p = new Point; p.x = n; p.y = n; @kept = p")

  unfilled = module_with("frame 9; a = new Node at 7 uncleared; a.next = a")
  expect optimize(unfilled).module == module_with("frame 2; a = new Node at 0; a.next = a")
}

test "unknown code may have put its own object in a field" {
  more = "extern grow(Node)"
  body = "a = new Node; grow(a); a = a.next; b = new Node; a.next = b"
  optimized = optimize(module_with(body, more))
  expect optimized.route(optimized.allocations[1]).last()?.event == :stored_on_heap
}

test "a field can hold more objects than are searched in place" {
  body = "r = new Rect;" + "p = new Point; r.size = p; r.size = p;".repeat(40) + "q = r.size"
  expect optimize(module_with(body)).allocations.count(each => each.storage == :heap) == 40
}

test "many objects in two fields all escape through either" {
  count = each(9, 200, 5000)
  stores = "p = new Point; r.origin = p; r.size = p;".repeat(count)
  body = "r = new Rect; {stores} p = r.{each("origin", "size")}; @kept = p"
  expect optimize(module_with(body)).allocations.count(made => made.storage == :heap) == count
}

test "an explanation quotes the original code" {
  optimized =
    optimize(module_with("r = new Rect; q = new Point; r.size = q; a = new Node; a.next = a"))
  expect optimized.allocations.map(allocation => optimized.explain(allocation)) == [
    "main+0 `r = new Rect`: in registers",
    "main+1 `q = new Point`: stays on the heap\n    main+5 `return q`: it's returned",
    "main+3 `a = new Node`: in the frame, at word 0",
  ]
}

test "an explanation says where in the frame an object is" {
  optimized = optimize(module_with("r = new Rect; p = new Point; r.size = p"), split_depth: 0)
  expect optimized.explain(optimized.allocations[1]).ends_with("in the frame, at word 2")
}

test "a malformed module is refused" {
  expect optimize(module_with("p = r")) fails verifier.Invalid { problem: :wrong_type, .. }
}
