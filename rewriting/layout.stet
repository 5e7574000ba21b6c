// Lays objects out in a frame. Those of one size take turns in the same words where they can.

must only panic explicitly

// An object that's in use from `start` up to, but not including, `end`.
pub data Tenant { start: u32, end: u32, words: u32 }
pub data Layout { offsets: List<u32>, words: u32 }

// Some words of the frame, which objects of that size take turns in.
type Slot { offset: u32, words: u32, free_from: u32 = 0 }

// When a slot is next free. It only suggests the slot, which is checked before it's taken.
type Vacancy { slot: Size, from: u32 }

// It's right for tenants in any order, but it shares the most if they're sorted by their starts.
pub fn lay_out(tenants: [Tenant]) -> Layout {
  proved require tenants.sum(tenant => Int(tenant.words)) <= u32.max_value()
  claim never panics
  claim result.offsets.size == tenants.size
  claim every i, tenant in tenants { result.offsets[i] + tenant.words <= result.words }
  claim result.words <= tenants.sum(tenant => Int(tenant.words))

  // No word belongs to two objects at any moment.
  claim every i in 0..tenants.size {
    every j in 0..i {
      every moment: Int, word: Int {
        not (occupies(tenants[i], result.offsets[i], moment, word)
          and occupies(tenants[j], result.offsets[j], moment, word))
      }
    }
  }

  var offsets = List<u32>(), words = u32(0)
  var slots = List<Slot>(), vacancies_by_size = Map<u32, Heap<Vacancy>>()
  spec var slot_of = List<Size>()
  for done, tenant in tenants {
    invariant offsets.size == done and slot_of.size == done
    invariant every j, slot in slots {
      slot.offset + slot.words <= words
        and every i in 0..j { slots[i].offset + slots[i].words <= slot.offset }
    }

    // This is why reuse is safe: no slot counts as free before its earlier tenants have ended.
    invariant every i in 0..done {
      slots.get(slot_of[i]) is some(slot)
        and slot.offset == offsets[i]
        and slot.words == tenants[i].words
        and tenants[i].end <= slot.free_from
    }

    edit vacancies = vacancies_by_size.get_or_insert(tenant.words, Heap())
    var chosen = slots.size
    if vacancies.peek() is some(vacancy) and can_take(tenant, slots.get(vacancy.slot)) {
      chosen = vacancy.slot
      vacancies.pop(is_sooner)
    } else {
      slots.push(Slot { offset: words, words: tenant.words })
      words += tenant.words
    }

    slots[chosen].free_from = max(slots[chosen].free_from, tenant.end)
    vacancies.push(Vacancy { slot: chosen, from: tenant.end }, is_sooner)
    offsets.push(slots[chosen].offset)
    spec slot_of += [chosen]
  }

  Layout { offsets, words }
}

// Whether two objects have a word in common at some moment.
pub spec fn overlap(one: Tenant, offset: Int, other: Tenant, other_offset: Int) -> Bool {
  moment = max(one.start, other.start)
  word = max(offset, other_offset)
  occupies(one, offset, moment, word) and occupies(other, other_offset, moment, word)
}

spec fn occupies(tenant: Tenant, offset: Int, moment: Int, word: Int) -> Bool {
  tenant.start <= moment < tenant.end and offset <= word < offset + tenant.words
}

fn is_sooner(a: Vacancy, b: Vacancy) -> Bool { a.from < b.from }

fn can_take(tenant: Tenant, wanted: Slot?) -> Bool {
  wanted is some(slot) and slot.words == tenant.words and slot.free_from <= tenant.start
}
