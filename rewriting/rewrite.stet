// Rewrites a function so that its confined objects don't use the heap.

import ../analysis/confinement { Finding }
import ../analysis/values { Values }
import ../bytecode { Function, Module, Register }
import ./layout { Tenant }
import ./splitting

// `first` is the register of the object's first field, and the others follow it.
pub type Storage = registers(first: Register) | frame(offset: u32) | heap

// Returns the storage for each finding. Any frame that the function already had is replaced.
pub fn rewrite(
  module: Module,
  edit function: Function,
  numbered: Values,
  findings: [Finding],
  split_depth: Size,
) -> List<Storage> {
  // Splitting moves instructions, so until the frame is laid out, an offset is a finding's index.
  var storage = List<Storage>()
  for index, finding in findings {
    edit instruction = function.code[finding.position]
    target = instruction.target() else panic("a finding is for a new")
    is_confined = finding.fate is :confined(_)
    instruction = if is_confined { :new_in_frame(target, u32(index)) } else { :new(target) }
    storage.push(if is_confined { :frame(0) } else { :heap })
  }

  for round in 0..split_depth {
    if not storage.any(each => each is :frame(_)) { break }
    splits = if round == 0 {
      splitting.split_objects(module, edit function, numbered)
    } else {
      splitting.split_objects(module, edit function, Values(module, function))
    }

    for split in splits { storage[split.offset] = :registers(split.first) }
    if not splits.any(split => module.classes[findings[split.offset].class].can_hold_objects()) {
      break
    }
  }

  place_in_frame(module, edit function, findings, edit storage)
  storage
}

// The lifetimes are from before the splitting, which uses no object for any longer.
fn place_in_frame(
  module: Module,
  edit function: Function,
  findings: [Finding],
  edit storage: [Storage],
) {
  var tenants = List<(Int, Tenant)>()
  for index, finding in findings {
    if storage[index] is :frame(_) and finding.fate is :confined(lifetime) {
      words = u32(module.classes[finding.class].words())
      tenants.push((index, Tenant { start: lifetime.start, end: lifetime.end, words }))
    }
  }

  tenants.sort_by_int(((_, tenant)) => tenant.start)
  frame = layout.lay_out(tenants.map(((_, tenant)) => tenant))
  function.frame_words = u32(frame.words)
  for at, (index, _) in tenants { storage[index] = :frame(u32(frame.offsets[at])) }
  for edit instruction in function.code {
    :new_in_frame(target, index) = instruction else continue
    :frame(offset) = storage[index] else panic("an object that wasn't split is in the frame")
    instruction = :new_in_frame(target, offset)
  }
}
