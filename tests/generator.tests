// Makes random modules that verify. They have few registers, so that objects often meet, and any
// jumps at all, so that loops can have several entrances.

import random { Rng }
import ../assembly
import ../bytecode { Callee, Function, Instruction, Module, Operator, Register, Signature, Type }
import ./blurring { lending_to, links, middle, peek }

const declarations = `
  class Point { x: int, y: int }
  class Rect { origin: Point, size: Point }
  class Node { value: int, next: Node, bounds: Rect }
  class Token { }
  global kept: Point
  global head: Node
  extern log(int) -> int
  extern draw(Rect) -> Point
  extern swap(Node) -> Node
  `

const types: List<Type> = [:int, :object(0), :object(1), :object(2), :object(3)]

// These run out at every stage of a random module's functions.
pub const work_limits: List<u32> = [0, 3, 4, 6, 8, 11, 15, 25]

// A random module's objects have from 1 to 3 words, and its frames about 20.
pub const frame_limits: List<u32> = [0, 1, 2, 3, 5, 8, 13]

// With the higher one, most random functions are helpers, even those that call others.
pub const copy_limits: List<u32> = [0, 1000]

// A function only calls later ones under `forward`. So it does under `small_helpers`, where there
// are more functions, which are shorter and make fewer objects.
pub type Calls = no_calls | forward | recursive | small_helpers

// Under `trees`, a Node holds a Token in place of the next Node, so no two paths from an object end
// with the same field. Each function then starts by loading what its parameters hold, and by giving
// most of its own objects others to hold.
pub type Classes = lists | trees

pub fn random_module(
  seed: Int,
  calls: Calls,
  classes: Classes = :lists,
  max_parameters: Size = 3,
) -> Module {
  var rng = random.new(seed)
  var module = assembly.parse(declarations) catch e { panic("{e}") }
  if classes == :trees { module.classes[2].fields[1].holds = :object(3) }
  is_small = calls == :small_helpers
  for id in 0..(if is_small { 4 } else { 1 }) + rng.below(4) {
    count = if id == 0 { 0 } else { 1 + rng.below(max_parameters) }
    parameters = List.filled_by(count, _ => any_type(edit rng))
    signature = Signature { parameters, returns: any_type(edit rng) }
    module.functions.push(Function { name: "f{id}", signature, registers: parameters })
  }

  for id in 0..module.functions.size {
    first_callee = match calls {
      :no_calls => module.functions.size
      :forward | :small_helpers => id + 1
      :recursive => 0
    }

    var writer = Writer { rng, function: module.functions[id], first_callee, is_small }
    writer.write_body(module, classes)
    rng = writer.rng
    module.functions[id] = writer.function
  }

  module
}

// A random module with a few instructions overwritten, so it may not verify. If it does, it may
// have what the others never do, such as an early return, a jump to its start or a field of a sure
// null.
pub fn damaged_module(seed: Int, calls: Calls) -> Module {
  var rng = random.new(seed), module = random_module(seed, calls)
  for _ in 0..1 + rng.below(6) {
    edit function = module.functions[rng.below(module.functions.size)]
    size = function.code.size
    register = u32(rng.below(function.registers.size + 1))
    replacement: Instruction = match rng.below(12) {
      0 => :move(register, u32(rng.below(function.registers.size)))
      1 => :new(register)
      2 | 3 => :branch(register, u32(rng.below(size + 1)))
      4 => :branch(register, 0)
      5 => :jump(u32(rng.below(size + 1)))
      6 | 7 => function.code[size - 1]
      else => function.code[rng.below(size)]
    }

    function.code[rng.below(size)] = replacement
  }

  module
}

const harmless_helpers = `
  fn twin(q: Point) -> Point {; var p: Point, x: int
    if q goto read; goto make; read:; x = q.x; make:; p = new Point; p.x = x; return p; }
  fn square(p: Point) -> Rect {; var r: Rect; r = new Rect; r.size = p; return r; }
  `

// A random module with more functions, which make the copying pass start again twice. Each random
// function starts by calling those two helpers. That can't change what it does with its arguments
// and results, though the first call may read one.
pub fn blurring_module(seed: Int, calls: Calls, classes: Classes) -> Module {
  drawn = random_module(seed, calls, classes)
  top = "fn top() -> int \{; var p: Point, n: int; {lending_to("middle")}; return n; }"
  more = "{links}; {peek}; {middle}; {top}; {harmless_helpers}"
  var module = assembly.parse(assembly.print(drawn) + more.replace(";", "\n"))
  twin = u32(module.functions.size - 2)
  for edit function in module.functions[..drawn.functions.size] {
    body = replace(edit function.code, [])
    first_point = function.registers.find(:object(0)) else panic("each has a Point")
    made = function.add_register(:object(0))
    function.add_call(made, :function(twin), [u32(first_point)])
    function.add_call(none, :function(twin + 1), [made])
    function.code += body.map(each => each.with_destination((each.destination() else 0) + 2))
  }

  module
}

// One function that puts hundreds of Points in the fields of a few Rects, moves some from field to
// field, and lets one field out. So each field has far more objects than a small module gives it.
pub fn crowded_module(seed: Int) -> Module {
  var rng = random.new(seed)
  fields = ["a.origin", "a.size", "b.origin", "b.size", "c.origin", "c.size"]
  var lines: List<Text> = ["a = new Rect", "b = new Rect", "c = new Rect"]
  for _ in 0..100 + rng.below(200) {
    lines.push("p = new Point")
    for field in fields {
      if rng.chance(0.4) { lines.push("{field} = p") }
    }
  }

  for _ in 0..rng.below(3) {
    lines.push("p = {fields[rng.below(6)]}\n{fields[rng.below(6)]} = p")
  }

  lines.push("p = {fields[rng.below(6)]}\n@kept = p\nreturn n\n}")
  header = "fn main(n: int) -> int \{\nvar a: Rect, b: Rect, c: Rect, p: Point"
  assembly.parse("{declarations}\n{header}\n{lines.join("\n")}") catch e { panic("{e}") }
}

// Nodes and Rects come up the most, since they can hold other objects.
fn any_type(edit rng: Rng) -> Type { types[[0, 1, 1, 2, 2, 2, 3, 3, 3, 3, 4][rng.below(11)]] }

type Writer { rng: Rng, function: Function, first_callee: Int, is_small: Bool }

fn Writer.write_body(edit self, module: Module, classes: Classes) {
  if classes == :trees { @load_fields(module) }
  for holds in types {
    for _ in 0..(if @is_small { 1 } else { 2 }) {
      register = @function.add_register(holds)
      if holds == :int {
        @function.code.push(:constant(register, 1 + @rng.below(9)))
      } else if @rng.chance(0.8) {
        @function.code.push(:new(register))
        if classes == :trees { @fill_fields(module, register) }
      }
    }
  }

  body_start = @function.code.size
  leak_chance = [0.0, 0.03, 0.1][@rng.below(3)]
  jump_chance = [0.0, 0.05, 0.15][@rng.below(3)]
  var jumps = List<Int>()
  for _ in 0..2 + @rng.below(if @is_small { 8 } else { 30 }) {
    if @rng.chance(leak_chance) {
      @write_leak(module)
    } else if @rng.chance(jump_chance) {
      jumps.push(@write_jump())
    } else if @is_small and @first_callee < module.functions.size and @rng.chance(0.2) {
      @write_call(module, :function(u32(@first_callee)))
    } else {
      @write_statement(module)
    }
  }

  @function.code.push(:leave(@pick(@function.signature.returns else panic("each has a result"))))
  for jump in jumps {
    destination = u32(body_start + @rng.below(@function.code.size - body_start))
    @function.code[jump] = @function.code[jump].with_destination(destination)
  }
}

// Each register that's added has its own fields loaded in turn.
fn Writer.load_fields(edit self, module: Module) {
  var holder = u32(0)
  while @function.registers.get(holder) is some(holds) {
    if holds is :object(class) {
      for index, field in module.classes[class].fields {
        if field.holds == :int { continue }
        held = @function.add_register(field.holds)
        @function.code.push(:load(held, holder, u32(index)))
      }
    }

    holder += 1
  }
}

fn Writer.fill_fields(edit self, module: Module, holder: Register) {
  for index, field in module.classes[@function.class_of(holder)].fields {
    if field.holds == :int or @rng.chance(0.3) { continue }
    held = @function.add_register(field.holds)
    @function.code.extend([:new(held), :store(holder, u32(index), held)])
  }
}

fn Writer.pick(edit self, holds: Type) -> Register {
  loop {
    register = @rng.below(@function.registers.size)
    if @function.registers[register] == holds { return u32(register) }
  }
}

fn Writer.pick_any(edit self) -> Register { @pick(any_type(edit @rng)) }
fn Writer.pick_like(edit self, other: Register) -> Register { @pick(@function.registers[other]) }

fn Writer.write_call(edit self, module: Module, callee: Callee) {
  signature = module.signature_of(callee)
  arguments = signature.parameters.map(holds => @pick(holds))
  target = if signature.returns is some(holds) and @rng.chance(0.8) { @pick(holds) } else { none }
  @function.add_call(target, callee, arguments)
}

fn Writer.write_leak(edit self, module: Module) {
  global = u32(@rng.below(module.globals.size))
  register = @pick(module.globals[global].holds)
  match @rng.below(3) {
    0 => @function.code.push(:store_global(global, register))
    1 => @function.code.push(:load_global(register, global))
    else => @write_call(module, :extern(u32(1 + @rng.below(2))))
  }
}

// Returns the position of the jump, whose destination is still to be chosen.
fn Writer.write_jump(edit self) -> Int {
  match @rng.below(6) {
    0 => @function.code.push(:jump(0))
    1 => @function.code.push(:branch(@pick_any(), 0))
    else => {
      coin = @pick(:int)
      @function.add_call(coin, :extern(0), [@pick(:int)])
      @function.code.push(:branch(coin, 0))
    }
  }

  @function.code.size - 1
}

fn Writer.write_statement(edit self, module: Module) {
  register = @pick_any()
  match @rng.below(16) {
    0 | 1 | 2 if @function.registers[register] != :int => @function.code.push(:new(register))
    3 => @function.code.push(:move(register, @pick_like(register)))
    4 => @function.code.push(:binary(@pick(:int), :equal, register, @pick_like(register)))
    5 => {
      operator = @rng.choice(Operator.all) else panic("there are operators")
      @function.code.push(:binary(@pick(:int), operator, @pick(:int), @pick(:int)))
    }
    6 if @rng.chance(0.2) => @function.code.push(:constant(register, 0))
    7 | 8 | 9 if @first_callee < module.functions.size => {
      callee = @first_callee + @rng.below(module.functions.size - @first_callee)
      @write_call(module, :function(u32(callee)))
    }
    else => @write_field_access(module)
  }
}

fn Writer.write_field_access(edit self, module: Module) {
  class = u32([0, 1, 1, 2, 2, 2][@rng.below(6)])
  base = @pick(:object(class))
  field = u32(@rng.below(module.classes[class].fields.size))
  holds = module.classes[class].fields[field].holds
  other = @pick(holds)

  // Most accesses skip a null base, or few runs would get far.
  skip = @function.code.size + 1
  is_guarded = @rng.chance(0.95)
  if is_guarded {
    @function.code.extend([:branch(base, u32(skip + 1)), :jump(0)])
  }

  if @rng.chance(0.5) {
    @function.code.push(:store(base, field, other))
  } else {
    @function.code.push(:load(other, base, field))
    if holds == :int { @function.add_call(none, :extern(0), [other]) }
  }

  if is_guarded { @function.code[skip] = :jump(u32(@function.code.size)) }
}

const filling_helpers = `
  class Point { x: int, y: int }
  class Rect { origin: Point, size: Point }
  class Box { id: int, rect: Rect }
  global kept: Point
  extern log(int) -> int
  fn read(p: Point) -> int {; var x: int; x = p.x; return x; }
  fn height(r: Rect) -> int {; var p: Point, y: int; p = r.size; y = p.y; return y; }
  fn width(b: Box) -> int {; var r: Rect, p: Point, x: int
    r = b.rect; p = r.origin; x = read(p); return x; }
  fn same(p: Point) -> Point {; return p; }
  fn put(r: Rect, p: Point) -> Point {; var q: Point; q = r.origin; r.size = p; return q; }
  fn point(x: int) -> Point {; var p: Point; p = new Point; p.x = x; p.y = x; return p; }
  fn main(n: int) -> int {; var p: Point, q: Point, t: Point, r: Rect, s: Rect, b: Box
    p = new Point; q = new Point; t = new Point; r = new Rect; r.origin = p; r.size = q
    s = new Rect; s.origin = q; s.size = t; b = new Box; b.rect = s
  `

// P stands for any register that holds a Point, R for a Rect, and # for the object being made.
const makings: List<Text> = [
  "P; # = new Point; #.x = n; #.y = n",
  "P; # = new Point; #.y = n; #.x = n",
  "R; # = new Rect; #.size = P; #.origin = P",
  "b; # = new Box; #.rect = R; #.id = n",
]

const plain_lines: List<Text> = [
  "n = P.x", "n = P.y", "P.x = n", "P = P", "R = R", "P = R.size", "P = R.origin", "R.size = P",
  "R.origin = P", "R = b.rect", "b.rect = R", "n = b.id", "n = log(n)",
]

const calling_lines: List<Text> = [
  "n = read(P)", "n = height(R)", "n = width(b)", "P = same(P)", "P = put(R, P)", "P = point(n)",
]

// The others guard most stores with a branch. This one's last function fills its objects, and may
// read them or pass them about meanwhile. If it's straight, it has no jumps, and only calls `log`.
pub fn filling_module(seed: Int, is_straight: Bool) -> Module {
  var rng = random.new(seed), lines = List<Text>()
  for _ in 0..2 + rng.below(5) {
    parts = makings[rng.below(makings.size)].split(';').list()
    made = with_registers(parts[0], edit rng)
    start = rng.below(lines.size + 1)
    for index, part in parts[1..] { lines.insert(start + index, part.replace("#", made)) }
  }

  others = if is_straight { plain_lines } else { plain_lines + calling_lines + ["@kept = t"] }
  for _ in 0..rng.below(25) {
    lines.insert(rng.below(lines.size + 1), others[rng.below(others.size)])
  }

  for label in 0..if is_straight { 0 } else { rng.below(3) } {
    lines.insert(rng.below(lines.size + 1), "L{label}:")
    lines.insert(rng.below(lines.size + 1), "n = log(n); if n goto L{label}")
  }

  with_main(lines, edit rng)
}

const looping_lines: List<Text> = [
  "P = new Point",
  "R = new Rect",
  "R = new Rect",
  "b = new Box",
  "R = null",
  "p = new Point; R.origin = p",
  "r = new Rect; p = new Point; r.size = p",
]

// Its last function makes objects and their holders in short loops, and often drops them.
pub fn looping_module(seed: Int) -> Module {
  var rng = random.new(seed)
  var lines = List<Text>.filled_by(3 + rng.below(12), _ => {
    choices = if rng.chance(0.5) { looping_lines } else { plain_lines + calling_lines }
    choices[rng.below(choices.size)]
  })

  for label in 0..1 + rng.below(4) {
    lines.insert(rng.below(lines.size + 1), "L{label}:")
    lines.insert(rng.below(lines.size + 1), "n = log(n); if n goto L{label}")
  }

  with_main(["top:"] + lines + ["n = log(n); if n goto top; n = height(R)"], edit rng)
}

fn with_main(lines: [Text], edit rng: Rng) -> Module {
  body = with_registers(lines.join("; "), edit rng)
  assembly.parse("{filling_helpers}; {body}; return n; }".replace(";", "\n")) catch e {
    panic("{e}")
  }
}

fn with_registers(code: Str, edit rng: Rng) -> Text {
  words = code.split(' ').map(word => {
    if word is "Point;" | "Rect;" { return "{word}" }
    word.replace("P", ["p", "q", "t"][rng.below(3)]).replace("R", ["r", "s"][rng.below(2)])
  })

  words.join(" ")
}
