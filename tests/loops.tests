// When a loop's object is still in use as the next one is made.

import ../escape
import ../helpers { Run, copies, drawing_with, outcomes, run_main }

const width =
  "fn width(r: Rect) -> int \{; var p: Point, x: int; p = r.origin; x = p.x; return x; }"

// Each turn plots its number and the width of the last turn's Rect, and then makes the next.
fn measuring_loop(making: Str) -> escape.Optimized {
  start = "r = new Rect; p = new Point; r.origin = p; y = 1; top:; x = width(r); plot(n, x)"
  escape.optimize(drawing_with("{start}; {making}; r.origin = p; n = n - y; if n goto top", width))
}

test "a new holder doesn't keep the last turn's object in use" {
  optimized = measuring_loop("r = new Rect; p = new Point; p.x = n")
  expect run_main(optimized.module, 3) == Run { value: 2, plotted: [(3, 0), (2, 3), (1, 2)] }
}

test "nor does it if the object comes from a helper" {
  optimized = measuring_loop("r = new Rect; p = point(n, n)")
  expect run_main(optimized.module, 3) == Run { value: 2, plotted: [(3, 0), (2, 3), (1, 2)] }
  expect copies(optimized) == ["main+7 frame"]
}

test "an object that's loaded from the old holder is still in use" {
  optimized =
    measuring_loop("q = r.origin; r = new Rect; p = new Point; p.x = n; x = q.x; plot(n, x)")
  expect run_main(optimized.module, 3)
    == Run { value: 2, plotted: [(3, 0), (3, 0), (2, 3), (2, 3), (1, 2), (1, 2)], heap_objects: 3 }
  expect outcomes(optimized).last() == "outlives_turn main+8"
}

// What becomes of the one Point in a main with that body.
fn fate_of_point(body: Str) -> Text {
  module = drawing_with("var s: Rect; r = new Rect; top:; p = new Point; {body}", width)
  optimized = escape.optimize(module, split_depth: 0)
  point = optimized.allocations.last_where(each => each.class == 0) else panic("main has one")
  "{point.storage.name}"
}

test fate_of_point {
  "r.origin = p; if n goto top"                                         => "heap"
  "r.origin = p; r = new Rect; if n goto top"                           => "frame"
  "r.origin = p; if n goto on; on:; width(r); r = new Rect; if n goto top" => "frame"

  // Only the way out of the loop still has the Rect.
  "r.origin = p; s = r; r = null; if n goto top; width(s)"              => "frame"

  // The load ends the old Rect's use, but hands the Point on.
  "r.origin = p; q = r.origin; r = new Rect; r.size = q; if n goto top" => "heap"
}
