// Rewrites a function so that its confined objects don't use the heap.

import ../analysis/confinement { Finding }
import ../bytecode { Function, Instruction, Module }
import ./layout { Tenant }

pub type Storage = frame(offset: u32) | heap

// Returns the storage for each finding. Any frame that the function already had is replaced.
pub fn rewrite(module: Module, edit function: Function, findings: [Finding]) -> List<Storage> {
  var storage = List.filled(findings.size, Storage.heap)
  var tenants = List<(Int, Tenant)>()
  for index, finding in findings {
    :confined(lifetime) = finding.fate else continue
    words = u32(module.classes[finding.class].words())
    tenants.push((index, Tenant { start: lifetime.start, end: lifetime.end, words }))
  }

  tenants.sort_by_int(((_, tenant)) => tenant.start)
  frame = layout.lay_out(tenants.map(((_, tenant)) => tenant))
  function.frame_words = u32(frame.words)
  for at, (index, _) in tenants { storage[index] = :frame(u32(frame.offsets[at])) }
  for index, finding in findings {
    edit instruction = function.code[finding.position]
    target = instruction.target() else panic("a finding is for a new")
    instruction = if storage[index] is :frame(offset) {
      :new_in_frame(target, offset)
    } else {
      :new(target)
    }
  }

  storage
}
