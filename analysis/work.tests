import ../assembly

test "no function is counted as longer than its text" {
  line = each(
    "a=1",
    "a=a",
    "a=a+a",
    "p=new P",
    "a=p.x",
    "p.x=a",
    "a=@g",
    "@g=a",
    "u()",
    "a=u()",
    "e(a)",
    "a=e(a)",
    "goto l",
    "if a goto l",
    "var q:P,r:P",
  )

  body = if line.starts_with("var") { "{line}\n" } else { "{line}\n".repeat(100) }
  text = "fn f(a:int,p:P)\{\nl:\n{body}return\n}"
  others = "class P\{x:int}\nglobal g:int\nextern u()->int\nextern e(int)->int\n"
  expect text.size / 2 < shortest_text(assembly.parse(others + text).functions[0]) <= text.size
}
