part of assembly

pub data SyntaxError { line: Int, message: Text }

SyntaxError is Shown {
  fn text(self) -> Text { "line {@line}: {@message}" }
}

const word_bytes = ascii_set_where(c => c is 'a'..='z' | 'A'..='Z' | '0'..='9' | '_' | '%')

// Classes, functions and labels may be used above their declarations. Types are left for the
// verifier to check.
pub fn parse(text: Str) -> Module fails SyntaxError {
  claim never panics
  claim terminates

  lines = text.lines()
  var reader = Reader {}, declarations = List<Extent>(), index = 0
  while index < lines.size {
    invariant every extent in declarations {
      extent.first < lines.size and extent.last < lines.size
    }

    decreases lines.size - index

    var line = Line(lines, index), last = index
    if line.eat_keyword("class") {
      name = line.name()
      if name == "int" { fail line.error("a class can't be called int") }
      reader.declare_class(line, name)
    } else if line.eat_keyword("fn") {
      last = end_of_function(lines, index)
    }

    declarations.push(Extent { first: index, last })
    index = last + 1
  }

  var bodies = List<Extent>()
  for declaration in declarations {
    invariant every body in bodies { body.first < lines.size and body.last < lines.size }
    invariant every function in reader.module.functions { reader.can_read(function) }

    var line = Line(lines, declaration.first)
    reader.read_declaration(edit line)
    line.expect_end()
    if reader.module.functions.size > bodies.size { bodies.push(declaration) }
  }

  var functions = reader.module.functions.take()
  for id, body in bodies { reader.read_body(edit functions[id], lines, body) }

  Module { ..take reader.module, functions }
}

// The lines of one declaration. Only a function has more than one.
type Extent { first: Size, last: Size }

type Line { index: Size, scanner: Scanner }

fn Line.new(lines: [Str], index: Size) -> Line {
  require index < lines.size

  Line { index, scanner: scan.new(lines[index], scan.Comments { line: "//" }) }
}

fn Line.error(self, message: Str) -> SyntaxError { SyntaxError { line: @index + 1, message } }
fn Line.eat(edit self, token: Str) -> Bool { @scanner.eat_token(token) }
fn Line.eat_keyword(edit self, word: Str) -> Bool { @scanner.eat_keyword(word, word_bytes) }
fn Line.is_done(edit self) -> Bool { @scanner.skip_to_token() is none }

fn Line.expect_token(edit self, token: Str) {
  if not @eat(token) { fail @error("expected {token}") }
}

fn Line.expect_end(edit self) {
  if not @is_done() { fail @error("expected the end of the line") }
}

fn Line.name(edit self) -> Text {
  word = @scanner.eat_word(word_bytes)
  if word.is_empty() or word[0].is_digit() { fail @error("expected a name") }
  word
}

fn Line.integer(edit self) -> Int {
  sign = if @eat("-") { "-" } else { "" }
  digits = @scanner.eat_word(word_bytes)
  (sign + digits).to_int() else fail @error("expected a 64-bit integer")
}

fn Line.word_count(edit self) -> u32 {
  u32.of(@integer()) else fail @error("expected a number of words that fits in 32 bits")
}

// Reads items with commas between them, up to and including `closer`.
fn Line.items(edit self, closer: Str, read_item: fn(edit Line) fails SyntaxError) {
  if @eat(closer) { return }
  read_item(edit self)
  while @eat(",") {
    decreases @scanner.remaining()

    read_item(edit self)
  }

  @expect_token(closer)
}

// The number for the next item of a list that has `count` so far. The bytecode's have 32 bits.
fn Line.next_number(self, count: Size) -> u32 {
  u32.of(count) else fail @error("there are too many of these to number in 32 bits")
}

// Gives a name the next number.
fn Line.declare(self, edit names: Map<Text, u32>, name: Str) {
  if names.has(name) { fail @error("{name} is declared twice") }
  names[name] = @next_number(names.size)
}

fn Line.look_up<T: Plain>(self, names: Map<Text, T>, kind: Str, name: Str) -> T {
  names.get(name) else fail @error("there's no {kind} called {name}")
}

type Reader {
  module: Module = Module {},
  classes: Map<Text, u32> = Map(),
  fields: List<Map<Text, u32>> = [],
  globals: Map<Text, u32> = Map(),
  callees: Map<Text, Declared> = Map(),
}
  claim every _, class in @classes { class < @fields.size }
  claim @fields.size == @classes.size

type Declared { callee: Callee, parameter_count: Size }

spec fn Reader.knows(self, holds: Type) -> Bool {
  if holds is :object(class) { class < @fields.size } else { true }
}

// What reading a function's body relies on.
spec fn Reader.can_read(self, function: Function) -> Bool {
  function.register_names.size == function.registers.size
    and every holds in function.registers { @knows(holds) }
}

fn Reader.declare_class(edit self, line: Line, name: Str) {
  line.declare(edit @classes, name)
  @fields.push(Map())
}

fn Reader.read_declaration(edit self, edit line: Line) {
  claim @fields.size == old @fields.size
  claim @module.functions == old @module.functions
    or (@module.functions.last() is some(added)
      and @module.functions == old @module.functions + [added]
      and @can_read(added))

  if line.eat_keyword("class") {
    var class = Class { name: line.name(), fields: [] }, names = Map<Text, u32>()
    line.expect_token("\{")
    line.items("}", (edit rest) => {
      field = @read_variable(edit rest)
      rest.declare(edit names, field.name)
      class.fields.push(field)
    })

    @fields[line.look_up(@classes, "class", class.name)] = names
    @module.classes.push(class)
  } else if line.eat_keyword("global") {
    global = @read_variable(edit line)
    line.declare(edit @globals, global.name)
    @module.globals.push(global)
  } else if line.eat_keyword("extern") {
    var extern = Extern { name: line.name(), signature: Signature {} }
    line.expect_token("(")
    line.items(")", (edit rest) => extern.signature.parameters.push(@read_type(edit rest)))
    if line.eat("->") { extern.signature.returns = @read_type(edit line) }
    @declare_callee(
      line,
      extern.name,
      :extern(line.next_number(@module.externs.size)),
      extern.signature,
    )
    @module.externs.push(extern)
  } else if line.eat_keyword("fn") {
    @read_header(edit line)
  } else if not line.is_done() {
    fail line.error("expected class, global, extern or fn")
  }
}

fn Reader.read_header(edit self, edit line: Line) {
  var function = Function { name: line.name() }
  line.expect_token("(")
  line.items(")", (edit rest) => {
    invariant @can_read(function)

    @read_register(edit rest, edit function)
  })

  function.signature.parameters = function.registers
  if line.eat("->") { function.signature.returns = @read_type(edit line) }
  line.expect_token("\{")
  @declare_callee(
    line,
    function.name,
    :function(line.next_number(@module.functions.size)),
    function.signature,
  )
  @module.functions.push(function)
}

fn Reader.declare_callee(edit self, line: Line, name: Str, callee: Callee, signature: Signature) {
  if @callees.has(name) { fail line.error("{name} is declared twice") }
  @callees[name] = Declared { callee, parameter_count: signature.parameters.size }
}

// The index of the line with the closing brace.
fn end_of_function(lines: [Str], header: Size) -> Size {
  require header < lines.size
  claim if succeeds { header < result < lines.size }

  for index in header + 1..lines.size {
    var line = Line(lines, index)
    if line.eat("}") {
      line.expect_end()
      return index
    }
  }

  fail Line(lines, header).error("this function has no closing brace")
}

fn Reader.read_type(self, edit line: Line) -> Type {
  name = line.name()
  if name == "int" { :int } else { :object(line.look_up(@classes, "class", name)) }
}

fn Reader.read_variable(self, edit line: Line) -> Variable {
  name = line.name()
  line.expect_token(":")
  Variable { name, holds: @read_type(edit line) }
}

fn Reader.read_register(self, edit line: Line, edit function: Function) {
  claim if succeeds and @can_read(old function) {
    @can_read(function) and function.registers.size > 0
  }

  claim function.code == old function.code
  claim line.index == old line.index and line.scanner.remaining() <= (old line).scanner.remaining()

  Variable { name, holds } = @read_variable(edit line)
  register = line.next_number(function.registers.size)
  function.registers.push(holds)
  if name is "new" | "null" { fail line.error("a register can't be called {name}") }

  // The name of a register that's added later ends with its number, so that mustn't be taken.
  if name.has('%') and not name.ends_with("%{register}") {
    fail line.error("{name} is declared as register {register}")
  }

  function.register_names.push(name)
}

// The names inside one function. Each jump is filled in once all the labels are known.
type Scope {
  registers: Map<Text, u32> = Map(),
  labels: Map<Text, Position> = Map(),
  jumps: List<Jump> = [],
}

type Jump { line_index: Size, position: Size, label: Text }

spec fn Scope.fits(self, function: Function) -> Bool {
  @registers.size == function.registers.size
    and (every _, register in @registers { register < function.registers.size })
    and every jump in @jumps { jump.position < function.code.size }
}

fn Scope.register(self, edit line: Line) -> Register {
  name = line.name()
  line.look_up(@registers, "register", name)
}

fn Reader.read_body(self, edit function: Function, lines: [Str], body: Extent) {
  proved require body.first < lines.size and body.last < lines.size and @can_read(function)
  claim never panics
  claim if succeeds { @can_read(function) }

  var scope = Scope {}
  for name in function.register_names {
    Line(lines, body.first).declare(edit scope.registers, name)
  }

  for index in body.first + 1..body.last {
    invariant @can_read(function) and scope.fits(function)
    invariant every jump in scope.jumps { jump.line_index < lines.size }

    var line = Line(lines, index)
    if not line.is_done() { @read_statement(edit line, edit function, edit scope) }
    line.expect_end()
  }

  for jump in scope.jumps {
    found = Line(lines, jump.line_index).look_up(scope.labels, "label", jump.label)
    function.code[jump.position] = function.code[jump.position].with_destination(found)
  }
}

fn Reader.read_statement(self, edit line: Line, edit function: Function, edit scope: Scope) {
  proved require @can_read(function) and scope.fits(function)
  claim never panics
  claim if succeeds { @can_read(function) and scope.fits(function) }
  claim every jump in scope.jumps {
    jump.line_index == old line.index or (old scope.jumps).has(jump)
  }

  if line.eat("@") {
    global = @read_global(edit line)
    line.expect_token("=")
    function.code.push(:store_global(global, scope.register(edit line)))
    return
  }

  word = line.name()
  if line.eat("=") {
    @read_assignment(
      edit line,
      edit function,
      scope,
      line.look_up(scope.registers, "register", word),
    )
  } else if line.eat(".") {
    base = line.look_up(scope.registers, "register", word)
    field = @read_field(edit line, function, base)
    line.expect_token("=")
    function.code.push(:store(base, field, scope.register(edit line)))
  } else if line.eat("(") {
    @read_call(edit line, edit function, scope, none, word)
  } else if line.eat(":") {
    if scope.labels.has(word) { fail line.error("{word} is declared twice") }
    scope.labels[word] = line.next_number(function.code.size)
  } else {
    @read_keyword_statement(edit line, edit function, edit scope, word)
  }
}

fn Reader.read_keyword_statement(
  self,
  edit line: Line,
  edit function: Function,
  edit scope: Scope,
  keyword: Str,
) {
  proved require @can_read(function) and scope.fits(function)

  match keyword {
    "frame" => function.frame_words = line.word_count()
    "var" => loop {
      invariant @can_read(function) and scope.fits(function)
      decreases line.scanner.remaining()

      @read_register(edit line, edit function)
      line.declare(edit scope.registers, function.register_names[function.registers.size - 1])
      if not line.eat(",") { break }
    }
    "return" => {
      function.code.push(:leave(if line.is_done() { none } else { scope.register(edit line) }))
    }
    "goto" | "if" => {
      jump: Instruction = if keyword == "if" {
        :branch(scope.register(edit line), 0)
      } else {
        :jump(0)
      }

      if keyword == "if" and not line.eat_keyword("goto") { fail line.error("expected goto") }
      scope.jumps.push(Jump {
        line_index: line.index,
        position: function.code.size,
        label: line.name(),
      })

      function.code.push(jump)
    }
    else => fail line.error("expected an instruction")
  }
}

fn Reader.read_assignment(
  self,
  edit line: Line,
  edit function: Function,
  scope: Scope,
  target: Register,
) {
  if line.scanner.skip_to_token() is some('-' | '0'..='9') {
    function.code.push(:constant(target, line.integer()))
  } else if line.eat("@") {
    function.code.push(:load_global(target, @read_global(edit line)))
  } else {
    word = line.name()
    if line.eat("(") {
      @read_call(edit line, edit function, scope, target, word)
    } else {
      function.code.push(@read_expression(edit line, function, scope, target, word))
    }
  }
}

// Reads the rest of `target = word …`.
fn Reader.read_expression(
  self,
  edit line: Line,
  function: Function,
  scope: Scope,
  target: Register,
  word: Str,
) -> Instruction {
  if word == "null" { return :constant(target, 0) }
  if word == "new" {
    if @read_type(edit line) != function.registers[target] {
      fail line.error("the register doesn't hold that class")
    }

    return if line.eat_keyword("at") {
      :new_in_frame(target, line.word_count(), line.eat_keyword("uncleared"))
    } else {
      :new(target)
    }
  }

  first = line.look_up(scope.registers, "register", word)
  if line.eat(".") {
    return :load(target, first, @read_field(edit line, function, first))
  }

  for operator in Operator.all {
    if line.eat(operator.symbol) {
      return :binary(target, operator, first, scope.register(edit line))
    }
  }

  :move(target, first)
}

fn Reader.read_call(
  self,
  edit line: Line,
  edit function: Function,
  scope: Scope,
  target: Register?,
  name: Str,
) {
  Declared { callee, parameter_count: wanted } = line.look_up(@callees, "function", name)
  var arguments = List<Register>()
  line.items(")", (edit rest) => arguments.push(scope.register(edit rest)))
  if arguments.size != wanted {
    fail line.error("{name} takes {wanted.with_noun("argument", "arguments")}")
  }

  function.code.push(:call(target, callee, line.next_number(function.arguments.size)))
  function.arguments.extend(arguments)
}

fn Reader.read_global(self, edit line: Line) -> u32 {
  name = line.name()
  line.look_up(@globals, "global", name)
}

fn Reader.read_field(self, edit line: Line, function: Function, base: Register) -> FieldId {
  :object(class) = function.registers[base] else fail line.error("an integer has no fields")
  name = line.name()
  line.look_up(@fields[class], "field", name)
}
