import system { FakeLog, FakeStdout }

test "the same picture is drawn, and only the three objects that escape are allocated" {
  var stdout = FakeStdout.new()
  code = with Console = edit stdout, Log = FakeLog.new() { main() }
  expect code == 0
  printed = stdout.out.utf8_lossy()
  (_, some(runs)) = printed.cut_text("Before: 57 heap allocations\n") else panic("{printed}")
  (before, after) = runs.cut_text("\nAfter: 3 heap allocations\n")
  expect before.starts_with("###.....") and after == before
}

test "the Points and the Rect in main's loop are uncleared" {
  optimized = escape.optimize(assembly.parse(source.utf8_lossy()))
  marked = optimized.allocations.filter(allocation => allocation.is_uncleared)
  expect marked.map(allocation => optimized.explain(allocation)) == [
    "main+1 `origin = new Point`: in the frame, at word 0, uncleared",
    "main+6 `size = new Point`: in the frame, at word 2, uncleared",
    "main+11 `box = new Rect`: in the frame, at word 4, uncleared",
  ]
}
