import system { FakeLog, FakeStdout }

test "the same picture is drawn, and only the three objects that escape are allocated" {
  var stdout = FakeStdout.new()
  code = with Console = edit stdout, Log = FakeLog.new() { main() }
  expect code == 0
  printed = stdout.out.utf8_lossy()
  (_, some(runs)) = printed.cut_text("Before: 57 heap allocations\n") else panic("{printed}")
  (before, after) = runs.cut_text("\nAfter: 3 heap allocations\n")
  expect before.starts_with("###.....") and after == before
}
