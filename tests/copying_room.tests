// Checks who gets room in a crowded frame against a plain count of the words that are needed.

import random
import ../escape
import ../helpers { drawing_with }
import ./plain { site_of }

const makers = `
  class Token { }
  fn touch(k: Token) {; return; }
  fn token() -> Token {; var k: Token; k = new Token; return k; }
  fn stamped() -> Point {; var k: Token, p: Point; k = new Token; touch(k); p = new Point; return p; }
  `

table Making | code: Str     | words: Int | is_call: Bool {
  own_point  | "new Point"   | 2          | false
  own_token  | "new Token"   | 1          | false
  point      | "point(n, n)" | 2          | true
  token      | "token()"     | 1          | true
  stamped    | "stamped()"   | 2          | true
}

// An object that main makes at one position, and lends to a function at another.
data Use { making: Making, start: Int, end: Int }

// Together they take the positions from 0 up, and they're in the order of their starts.
fn random_uses(seed: Int) -> List<Use> {
  var rng = random.new(seed)
  var positions = List.filled_by(2 * (1 + rng.below(12)), position => position)
  for _ in 0..rng.below(20) {
    at = rng.below(positions.size)
    positions.swap(at, min(at + rng.below(5), positions.size - 1))
  }

  drawn = List.filled_by(positions.size / 2, i => {
    (one, other) = (positions[2 * i], positions[2 * i + 1])
    making = Making.all[rng.below(Making.all.size)]
    Use { making, start: min(one, other), end: max(one, other) }
  })

  drawn.sorted_by(each => each.start)
}

fn body_of(objects: [Use]) -> Text {
  var lines = List<Text>.filled(2 * objects.size, "")
  for index, each in objects {
    (class, reader) = if each.making.words == 2 { ("Point", "read") } else { ("Token", "touch") }
    lines[each.start] = "var o{index}: {class}; o{index} = {each.making.code}"
    lines[each.end] = "{reader}(o{index})"
  }

  lines.join("; ")
}

// Each size needs words for the most of its objects that are ever in use together.
fn words_needed(objects: [Use]) -> Int {
  [1, 2].sum(words => {
    together = objects.map(latest => {
      objects.count(each => each.making.words == words and each.start <= latest.start < each.end)
        + Int(words == 1 and latest.making == :stamped)
    })

    words * (together.max() else 0)
  })
}

test "the function's objects and then its calls each get room if there's any left" (seed: u32) {
  objects = random_uses(seed)
  module = drawing_with(body_of(objects), makers)
  for frame_limit in u32(0)..10 {
    var expected = List<Use>()
    for each in objects.sorted_by(each => each.making.is_call) {
      if words_needed(expected + [each]) <= frame_limit { expected.push(each) }
    }

    optimized = escape.optimize(module, frame_limit: frame_limit)
    in_frame = optimized.allocations
      .filter(each => each.storage is :frame(_))
      .map(each => site_of(optimized, each))
      .filter(site => site.function == module.functions.size - 1)
    expect Set.of(in_frame.map(site => site.path[0])) == Set.of(expected.map(each => each.start))
  }
}
