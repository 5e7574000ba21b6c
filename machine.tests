import tasks
import ./assembly
import ./escape
import ./helpers { drawing_with, on_axis }

const declarations = `
  class Node { value: int, next: Node }
  global kept: Node
  extern unknown(Node) -> Node

  fn link(holder: Node, held: Node) -> Node {
    holder.next = held
    return held
  }

  `

// Runs a function whose lines are separated by semicolons. The unknown code adds 1 to the value.
fn outcome(body: Str) -> Text {
  header = "fn main() -> int \{\nframe 4\nvar a: Node, b: Node, n: int, m: int\n"
  var machine = Machine(assembly.parse("{declarations}{header}{body.replace(";", "\n")}\n}"))
  value = machine.call(1, [], 10, (_, arguments, edit memory) => {
    memory.set(arguments[0], 0, memory.get(arguments[0], 0) + 1)
    arguments[0]
  }) catch fault {
    return fault.name
  }

  "{value}"
}

test outcome {
  "n = 7; m = -2; n = n / m; return n"                          => "-3"
  "n = -9223372036854775808; m = -1; n = n / m; n = n + m; return n" => "9223372036854775807"
  "n = n / m; return n"                                         => "division_by_zero"
  "n = 3; m = 4; m = n * m; n = n < m; m = m - n; return m"     => "11"
  "a = new Node; n = a.value; return n"                         => "0"
  "a = new Node; b = new Node; n = a == b; return n"            => "0"
  "a = new Node; a = a.next; n = a.value; return n"             => "null_reference"
  "a = new Node; @kept = a; a = unknown(a); b = @kept; n = b.value; return n" => "1"
  "a = new Node; b = link(a, a); a = a.next; n = a == b; return n" => "1"
  "m = 1; n = 11; top:; n = n - m; if n goto top; return n"     => "0"
  "m = 1; n = 12; top:; n = n - m; if n goto top; return n"     => "out_of_fuel"
  "n = main(); return n"                                        => "out_of_fuel"

  // Objects in the frame.
  "n = 5; a = new Node at 0; a.value = n; a = new Node at 0; n = a.value; return n" => "0"
  "a = new Node at 0; b = new Node at 2; b = link(a, b); n = a == b; return n" => "0"
  "a = new Node at 0; b = new Node at 1; n = a.value; return n" => "stale_reference"
  "a = new Node at 0; @kept = a; return n"                      => "frame_object_escaped"
  "a = new Node at 0; unknown(a); return n"                     => "frame_object_escaped"
  "a = new Node at 0; b = new Node; link(b, a); return n"       => "frame_object_escaped"

  // An uncleared object's fields can only be read once they're written.
  "m = 5; a = new Node at 0 uncleared; a.value = m; n = a.value; return n" => "5"
  "a = new Node at 0 uncleared; link(a, a); b = a.next; n = a == b; return n" => "1"
  "a = new Node at 0 uncleared; a.next = a; n = a.value; return n" => "uncleared_field"
  "a = new Node at 0; a.next = a; a = new Node at 0 uncleared; b = a.next; return n" => "uncleared_field"
  "a = new Node at 0 uncleared; a = new Node at 0; n = a.value; return n" => "0"
}

test "an object can't leave the frame that it's in" {
  var machine = Machine(
    assembly.parse(
      declarations + `
        fn returns() -> Node {
          frame 2
          var a: Node
          a = new Node at 0
          return a
        }
        fn stores(holder: Node) {
          frame 2
          var a: Node
          a = new Node at 0
          holder.next = a
          return
        }
        fn lends() {
          frame 2
          var a: Node
          a = new Node at 0
          stores(a)
          return
        }
        `
    )
  )

  expect machine.call(each(1, 3), [], 10, (_, _, _) => 0) fails :frame_object_escaped
}

test "the host's values are checked" {
  var machine = Machine(assembly.parse(declarations))
  node = machine.memory.allocate(0)
  expect machine.call(0, [node, node], 0, (_, _, _) => 0) == node
  expect machine.call(0, [node], 0, (_, _, _) => 0) fails :bad_value
  expect machine.call(0, [node, each(-1, node + 1)], 0, (_, _, _) => 0) fails :bad_value
  expect machine.call(1, [], 0, (_, _, _) => 0) fails :bad_value
  expect machine.memory.set(node, 1, 99) fails :bad_value
  expect machine.memory.get(node, 2) fails :bad_value
  expect machine.memory.allocate(1) fails :bad_value
}

test "a machine can charge for recursive calls alone" {
  once = "fn once(a: Node) \{; link(a, a); link(a, a); return; }"
  ring = "fn ping() \{; pong(); return; }; fn pong() \{; ping(); return; }"
  module = assembly.parse(declarations + "{once}; {ring}".replace(";", "\n"))
  var usual = Machine(module), lenient = Machine(module, :recursive_calls)
  expect usual.call(1, [usual.memory.allocate(0)], 1, (_, _, _) => 0) fails :out_of_fuel
  expect lenient.call(1, [lenient.memory.allocate(0)], 0, (_, _, _) => 0) == 0
  expect lenient.call(2, [], 10, (_, _, _) => 0) fails :out_of_fuel
}

// Runs the module's first function, and gives it a second.
fn ending_of(source: Str, charged_calls: ChargedCalls, n: Int, fuel: Int) -> Fault? {
  module = assembly.parse(source.replace(";", "\n"))
  tasks.isolated(limits: tasks.Limits { cpu: :total(1s) }, () => {
    var machine = Machine(module, charged_calls)
    _ = machine.call(0, [n], fuel, (_, _, _) => 0) catch fault { return fault }
    none
  })
}

test "a deep recursion is quick when only recursive calls use fuel" {
  source = `
    fn f(n: int) {; var o: int; o = 1; g(); n = n - o; if n goto on; return; on:; f(n); return; }
    fn g() {; return; }
    `

  expect ending_of(source, :recursive_calls, 200_000, fuel: 199_999) is none
  expect ending_of(source, :recursive_calls, 200_000, fuel: 199_998) == :out_of_fuel
}

// A ring of functions that goes n calls deep. Each calls a chain of others, before and after.
fn ring_with_chain(ring: Size, chain: Size) -> Text {
  members = List.filled_by(ring, i => {
    onward = "n = n - o; if n goto on; goto end; on:; f{(i + 1) % ring}(n); end:"
    "fn f{i}(n: int) \{; var o: int; o = 1; g0(); {onward}; g0(); return; }"
  })

  links = List.filled_by(chain, i => {
    "fn g{i}() \{; {if i + 1 < chain { "g{i + 1}()" } else { "" }}; return; }"
  })

  (members + links).join("; ")
}

test "calls use just the fuel that's due, and take no longer for being deep" {
  charged_calls = each(ChargedCalls.all)
  (ring, chain, depth) = (each(1, 3, 2000), each(1, 2), each(2, 100_000))
  due = match charged_calls {
    :every_call => depth - 1 + 2 * chain * depth
    :recursive_calls => max(depth - ring, 0)
  }

  source = ring_with_chain(ring, chain)
  expect ending_of(source, charged_calls, depth, due) is none
  if due > 0 {
    expect ending_of(source, charged_calls, depth, due - 1) == :out_of_fuel
  }
}

// Runs main with 3. Any unknown code hands back `answer`.
fn Machine.run(edit self, fuel: Int, answer: Int = 0) -> Int {
  @call(@module.find_function("main") else panic("it has a main"), [3], fuel, (_, _, _) => answer)
}

fn countdown() -> escape.Optimized {
  body = "y = 1; top:; p = on_axis(n); x = read(p); q = new Point; n = n - y; if n goto top"
  escape.optimize(drawing_with(body, on_axis))
}

test "a machine counts the objects of all of its runs" {
  var before = Machine(countdown().original), after = Machine(countdown().module)
  for runs in 1..=2 {
    expect before.run(fuel: 100) == 1 and after.run(fuel: 100) == 1
    expect before.heap_allocations == 6 * runs and before.frame_allocations == 0
    expect after.heap_allocations == 0 and after.frame_allocations == 3 * runs
  }
}

test "a copy uses no fuel" {
  var before = Machine(countdown().original), after = Machine(countdown().module)
  expect before.run(fuel: 8) == 1
  expect before.run(fuel: 7) fails :out_of_fuel
  expect after.run(fuel: 5) == 1
  expect after.run(fuel: 4) fails :out_of_fuel
}

test "a run that's out of fuel leaves no calls in progress for the next" {
  module = drawing_with("y = 1; n = n - y; if n goto on; return x; on:; main(n)")
  var machine = Machine(module, :recursive_calls)
  expect machine.run(fuel: 1) fails :out_of_fuel
  expect machine.run(fuel: 2) == 0
}

test "what unknown code hands back has to be null, or an object of the right class" {
  var machine = Machine(drawing_with("r = fetch()"))
  point = machine.memory.allocate(0)
  rect = machine.memory.allocate(1)
  expect machine.run(fuel: 0, answer: each(point, rect + 1, -1)) fails :bad_value
  expect machine.run(fuel: 0, answer: each(rect, 0)) == 0
}
