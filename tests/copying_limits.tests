// What happens to copies that don't fit in the frame or in the work.

import ../escape
import ./copying { calls_in, fates, init, main_with }

test "a function's own objects get their room before its copies' do" {
  module = main_with("p = point(n, n); q = new Point; x = read(q); x = read(p)")
  expect fates(escape.optimize(module, frame_limit: 4)) == "frame 0 | frame 2"
  optimized = escape.optimize(module, frame_limit: 2)
  expect fates(optimized) == "frame 0" and calls_in(optimized) == "point read read"
}

fn copied_calls(optimized: escape.Optimized) -> List<u32> {
  optimized.allocations.filter_map(each => optimized.copied_at(each).first()?.position)
}

// The positions of the calls that are copied, with room for two Points.
fn copied_in_4_words(body: Str) -> List<u32> {
  copied_calls(escape.optimize(main_with("var t: Point; {body}"), frame_limit: 4))
}

test copied_in_4_words {
  "p = point(n, n); q = point(n, n); t = add(p, q); read(p); read(q); read(t)"              => [0, 1]
  "p = point(n, n); q = point(n, n); t = new Point; read(p); read(q); read(t); point(n, n)" => [0, 6]
  "p = point(n, n); read(p); q = new Point; t = new Point; read(q); read(t)"                => [0]
}

test "a call stays a call if its helper's own frame objects would have no room" {
  measured =
    "fn measured() -> Point \{; var p: Point; p = new Point; read(p); p = new Point; return p; }"
  module = main_with("q = new Point; p = measured(); read(q); point(n, n)", measured)
  expect calls_in(escape.optimize(module, frame_limit: 2)) == "measured read"
}

test "a copy can save an object from needing room at all" {
  module = main_with("r = new Rect; init(r)", init)
  expect fates(escape.optimize(module, frame_limit: 0))
    .ends_with("registers | registers | registers")
}
