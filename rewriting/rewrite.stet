// Rewrites a function so that its confined objects don't use the heap.

must only panic explicitly

import ../analysis/checks { number, too_large, split_object_in_frame }
import ../analysis/fates { Finding, words_of }
import ../analysis/values { Values }
import ../analysis/work { Work }
import ../bytecode { Function, Instruction, Module, Register, Type }
import ../well_formed
import ./layout { Crowded, Tenant }
import ./splitting { heap_news }

// `first` is the register of the object's first field, and the others follow it.
pub type Storage = registers(first: Register) | frame(offset: u32) | heap

// How many levels of nested objects may be split, and how many fields each may have.
pub data SplitLimits { depth: Size, width: Size }

// Returns the storage for each finding. Any frame that the function already had is replaced. If
// the new one would have more than `max_words`, it fails with the objects that wanted room.
pub fn rewrite(
  module: Module,
  edit function: Function,
  numbered: Values,
  findings: [Finding],
  split_limits: SplitLimits,
  max_words: u32,
  edit budget: Work,
) -> List<Storage> {
  proved require numbered.fits(module, function) and fates.covers(findings, function)
  claim if succeeds { function.frame_words <= max_words }
  claim if succeeds { well_formed.has_steps_in_range(module, function) }
  claim if fails Crowded(crowded) { is_short_of_room(module, findings, max_words, crowded) }

  // Exactly the objects that escape are left on the heap, in the report and in the code.
  claim if succeeds { follows_fates(findings, result) }
  claim if succeeds {
    heap_news(function.code).size == findings.count(finding => finding.fate is :escapes(_))
  }

  // Each `new` in the frame has the words that are reported, which nothing else has meanwhile.
  claim if succeeds {
    are_kept_apart(module, findings, result, function.frame_words)
  }

  claim if succeeds {
    every instruction in function.code { is_placed(function, findings, result, instruction) }
  }

  var storage = place_with_stand_ins(edit function, findings)
  scratch_bytes = budget.scratch_bytes
  for round in 0..split_limits.depth {
    invariant well_formed.is_in_range(module, function)
      and (round > 0 or numbered.fits(module, function))
    invariant follows_fates(findings, storage) and has_stand_ins(function, findings)
    invariant heap_news(function.code).size
      == findings.count(finding => finding.fate is :escapes(_))

    if not storage.any(each => each is :frame(_)) { break }
    splits = if round == 0 {
      splitting.split_objects(module, edit function, numbered, split_limits.width, edit budget)
    } else {
      budget.free_scratch_to(scratch_bytes)
      renumbered = Values(module, function, edit budget)
      splitting.split_objects(module, edit function, renumbered, split_limits.width, edit budget)
    }

    for split in splits { storage[split.offset] = :registers(split.first) }
    if not can_hold_objects(module, findings, splits) { break }
  }

  function.frame_words = lay_out_frame(module, findings, max_words, edit storage)
  fill_in_offsets(edit function.code, storage)
  storage
}

// For a function whose objects all escape. Any frame that it had is dropped.
pub fn leave_on_heap(edit function: Function, findings: [Finding]) -> List<Storage> {
  proved require fates.covers(findings, function)
  proved require every finding in findings { finding.fate is :escapes(_) }
  claim never panics except [too_large]
  claim follows_fates(findings, result) and heap_news(function.code).size == findings.size
  claim every at, instruction in function.code { is_moved((old function.code)[at], instruction) }
  claim function.frame_words == 0
    and every instruction in function.code { instruction is not :new_in_frame(_, _, _) }

  function.frame_words = 0
  place_with_stand_ins(edit function, findings)
}

// Whether any of the objects that were split may have held another.
fn can_hold_objects(module: Module, findings: [Finding], splits: [splitting.Split]) -> Bool {
  proved require every split in splits { split.offset < findings.size }
  proved require every finding in findings { finding.class < module.classes.size }
  claim never panics

  for split in splits {
    if module.classes[findings[split.offset].class].can_hold_objects() { return true }
  }

  false
}

pub spec fn follows_fates(findings: [Finding], storage: [Storage]) -> Bool {
  storage.size == findings.size and every index, finding in findings {
    (storage[index] is :heap) == (finding.fate is :escapes(_))
  }
}

// Findings that fit in 32 bits are only ever refused for a lower limit.
spec fn is_short_of_room(
  module: Module,
  findings: [Finding],
  max_words: Int,
  crowded: Crowded,
) -> Bool {
  (max_words < u32.max_value() or not fates.fit_in_frame(module, findings))
    and crowded.is_among(findings.size)
}

// Whether every object in the frame fits there, and shares no word with one that's in use with it.
pub spec fn are_kept_apart(
  module: Module,
  findings: [Finding],
  storage: [Storage],
  frame_words: Int,
) -> Bool {
  storage.size == findings.size
    and (every i, finding in findings {
      if storage[i] is :frame(offset) {
        offset + words_of(module, finding.class) <= frame_words
      } else {
        true
      }
    })
    and every i, one in findings {
      every j, other in findings {
        i == j or not clash(module, one, storage[i], other, storage[j])
      }
    }
}

spec fn clash(
  module: Module,
  one: Finding,
  place: Storage,
  other: Finding,
  other_place: Storage,
) -> Bool {
  place is :frame(offset)
    and other_place is :frame(other_offset)
    and one.fate is :confined(lifetime)
    and other.fate is :confined(other_lifetime)
    and max(lifetime.start, other_lifetime.start) < min(lifetime.end, other_lifetime.end)
    and offset < other_offset + words_of(module, other.class)
    and other_offset < offset + words_of(module, one.class)
}

spec fn is_placed(
  function: Function,
  findings: [Finding],
  storage: [Storage],
  instruction: Instruction,
) -> Bool {
  :new_in_frame(target, offset, _) = instruction else return true
  any index, finding in findings {
    storage.get(index) == Storage.frame(offset)
      and function.registers.get(target) == Type.object(finding.class)
  }
}

// Whether each offset in the code is the index of a confined finding, of the right class.
spec fn has_stand_ins(function: Function, findings: [Finding]) -> Bool {
  every instruction in function.code { has_stand_in(function.registers, findings, instruction) }
}

spec fn has_stand_in(registers: [Type], findings: [Finding], instruction: Instruction) -> Bool {
  :new_in_frame(target, index, _) = instruction else return true
  findings.get(index) is some(finding)
    and finding.fate is :confined(_)
    and registers.get(target) == Type.object(finding.class)
}

spec fn has_own_stand_in(instruction: Instruction, index: Int, finding: Finding) -> Bool {
  if finding.fate is :escapes(_) { return instruction is :new(_) }
  instruction is :new_in_frame(_, stand_in, _) and stand_in == index
}

// Puts each confined object in the frame and every other on the heap, and returns that storage.
// Splitting moves instructions, so until the frame is laid out, the index of an object's finding
// stands in for its offset.
fn place_with_stand_ins(edit function: Function, findings: [Finding]) -> List<Storage> {
  proved require fates.covers(findings, function)
  claim never panics except [too_large]
  claim follows_fates(findings, result) and has_stand_ins(function, findings)
  claim heap_news(function.code).size == findings.count(finding => finding.fate is :escapes(_))
  claim function.code.size == old function.code.size
  claim every index, finding in findings {
    has_own_stand_in(function.code[finding.position], index, finding)
  }

  claim every at, instruction in function.code { is_moved((old function.code)[at], instruction) }

  var storage = List<Storage>()
  for position in 0..function.code.size {
    invariant every index, finding in findings {
      (index < storage.size) == (finding.position < position)
    }

    invariant every index, place in storage {
      (place is :heap) == (findings[index].fate is :escapes(_))
    }

    invariant every index, finding in findings[..storage.size] {
      has_own_stand_in(function.code[finding.position], index, finding)
    }

    invariant every at in 0..position {
      is_moved((old function.code)[at], function.code[at])
        and has_stand_in(function.registers, findings, function.code[at])
    }

    invariant heap_news(function.code[..position]).size
      == findings[..storage.size].count(finding => finding.fate is :escapes(_))

    if function.code[position] is :new(target) | :new_in_frame(target, _, _) {
      index = number(storage.size)
      is_confined = findings[index].fate is :confined(_)
      function.code[position] = if is_confined {
        :new_in_frame(target, index, false)
      } else {
        :new(target)
      }

      storage.push(if is_confined { :frame(0) } else { :heap })
    }
  }

  storage
}

// Whether only a `new`'s storage has changed.
spec fn is_moved(before: Instruction, after: Instruction) -> Bool {
  :new(target) | :new_in_frame(target, _, _) = before else return after == before
  after is :new(same) | :new_in_frame(same, _, _) and same == target
}

// Gives an offset to each object that's in the frame, and returns the frame's size. The lifetimes
// are from before the splitting, which uses no object for any longer.
fn lay_out_frame(
  module: Module,
  findings: [Finding],
  max_words: u32,
  edit storage: [Storage],
) -> u32 fails Crowded {
  proved require follows_fates(findings, storage)
  proved require every finding in findings { finding.class < module.classes.size }
  claim never panics
  claim follows_fates(findings, storage)
  claim if succeeds {
    result <= max_words and are_kept_apart(module, findings, storage, result)
  }

  claim if fails crowded { is_short_of_room(module, findings, max_words, crowded) }

  var tenants = List<Tenant>()
  for index, finding in findings {
    invariant not fates.fit_in_frame(module, findings)
      or tenants.sum(tenant => tenant.words)
        <= min(findings[..index].sum(each => words_of(module, each.class)), u32.max_value())

    if storage[index] is :frame(_) and finding.fate is :confined(lifetime) {
      words = module.classes[finding.class].words()
      tenants.push(Tenant { finding: index, start: lifetime.start, end: lifetime.end, words })
    }
  }

  tenants.sort_by_int(tenant => tenant.start)
  prove every tenant in tenants { is_tenant(module, findings, tenant) }
  prove every index, place in storage {
    place is not :frame(_) or tenants.any(tenant => tenant.finding == index)
  }

  frame = layout.lay_out(tenants, max_words)
  for at, tenant in tenants {
    invariant every owner, place in storage {
      place is not :frame(_) or any k in 0..tenants.size {
        tenants[k].finding == owner
          and (k >= at or place is :frame(offset) and offset == frame.offsets[k])
      }
    }

    storage[tenant.finding] = :frame(frame.offsets[at])
  }

  prove every i in 0..tenants.size {
    every j in 0..tenants.size {
      i == j or not layout.overlap(tenants[i], frame.offsets[i], tenants[j], frame.offsets[j])
    }
  }

  frame.words
}

spec fn is_tenant(module: Module, findings: [Finding], tenant: Tenant) -> Bool {
  findings.get(tenant.finding) is some(finding)
    and finding.fate is :confined(lifetime)
    and tenant.start == lifetime.start
    and tenant.end == lifetime.end
    and tenant.words == words_of(module, finding.class)
}

fn fill_in_offsets(edit code: [Instruction], storage: [Storage]) {
  proved require every instruction in code {
    if instruction is :new_in_frame(_, index, _) { index < storage.size } else { true }
  }

  claim never panics except [split_object_in_frame]
  claim heap_news(code) == heap_news(old code)
  claim every at, instruction in code { is_filled_in((old code)[at], instruction, storage) }

  for position in 0..code.size {
    :new_in_frame(target, index, _) = code[position] else continue
    :frame(offset) = storage[index] else split_object_in_frame()
    code[position] = :new_in_frame(target, offset, false)
  }
}

spec fn is_filled_in(before: Instruction, after: Instruction, storage: [Storage]) -> Bool {
  :new_in_frame(target, index, _) = before else return after == before
  storage.get(index) is some(:frame(offset))
    and after == Instruction.new_in_frame(target, offset, false)
}
