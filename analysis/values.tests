import ../assembly
import ../verifier

// Value 1 is the parameter p. Lines are separated by semicolons.
fn values_of(body: Str) -> Values {
  header = "class P \{ }\nextern use(P)\nfn f(p: P, n: int) \{\nvar q: P\n"
  module = assembly.parse("{header}{body.replace(";", "\n")}\n}")
  verifier.verify(module)
  var budget = Work.unlimited()
  Values(module, module.functions[0], edit budget)
}

fn Values.sources(self, value: Value) -> List<Value> {
  @merges.filter(merge => merge.merged == value).map(merge => merge.source).sorted()
}

test "a register that's reused has a value for each use, and a move makes none" {
  values = values_of("use(q); q = p; use(q); q = new P; use(q); return")
  expect values.operands(0) == [null] and values.operands(2) == [parameter(0)]
  expect values.operands(4) == [values.results[3]] and values.results[3] != parameter(0)
}

test "values are merged only where they differ and are still needed" {
  differ = values_of("if n goto end; p = new P; end:; use(p); return")
  expect differ.sources(differ.operands(2)[0]) == [parameter(0), differ.results[1]]
  expect values_of("if n goto end; p = new P; end:; return").merges.is_empty()
  expect values_of("if n goto end; q = new P; end:; use(p); return").merges.is_empty()
}

test "a loop at the very start merges what it carries with the initial null" {
  values = values_of("top:; use(q); q = new P; goto top")
  expect values.sources(values.operands(0)[0]) == [null, values.results[1]]
}

test "code that can't run has no values" {
  values = values_of("goto end; p = new P; use(p); end:; use(p); return")
  expect values.results[1] == null and values.operands(2) == [null]
  expect values.operands(3) == [parameter(0)]
}

test "a value is live up to its last use on each path" {
  values = values_of("q = new P; if n goto end; use(q); n = 1; end:; return")
  expect values.spans.map(span => (span.start, span.end, span.exits))
    == [(0, 2, Exits { to_next: true }), (2, 2, Exits {})]
}
