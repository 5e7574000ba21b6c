// The time and memory that the scripts allow for a megabyte of text.

import tasks
import ../bytecode { Module }
import ../escape { Optimized }
import ../verifier

// Panics unless the module is optimized within 5 s and 500 MB, to one that verifies. A script is a
// development build, which takes three times as long as a release.
pub fn check(name: Str, module: Module, copy_limit: u32 = 100) -> ignorable Optimized {
  tasks.isolated(tasks.Limits { cpu: :total(5s * 3), memory: 500_000_000 }, () => {
    optimized = escape.optimize(module, copy_limit: copy_limit)
    verifier.verify(optimized.module)
    optimized
  }) catch tasks.StopReport(e) {
    panic("{name}: {e}")
  }
}
