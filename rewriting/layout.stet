// Lays objects out in a frame. Those of one size take turns in the same words where they can.

must only panic explicitly

// An object that's in use from `start` up to, but not including, `end`. `finding` is its position
// in its function's findings.
pub data Tenant { finding: Size, start: u32, end: u32, words: Size }
pub data Layout { offsets: List<u32>, words: u32 }

// The tenants of a frame that's too small for them all, and those that found it full in that order.
// admission.stet decides which of them have to go.
pub data Crowded { tenants: List<Tenant>, left_out: List<Tenant> }

pub spec fn Crowded.is_among(self, findings: Int) -> Bool {
  are_among(@tenants, findings) and are_among(@left_out, findings)
}

pub spec fn are_among(tenants: [Tenant], findings: Int) -> Bool {
  every tenant in tenants { tenant.finding < findings }
}

// Some words of the frame, which objects of that size take turns in.
type Slot { offset: u32, words: Size, free_from: u32 = 0 }

// When a slot is next free. It only suggests the slot, which is checked before it's taken.
type Vacancy { slot: Size, from: u32 }

// It's right for tenants in any order, but it shares the most if they're sorted by their starts.
// A tenant that would take the frame past `max_words` is left out, and later ones may still fit.
pub fn lay_out(tenants: [Tenant], max_words: u32) -> Layout fails Crowded {
  claim never panics
  claim succeeds or tenants.sum(tenant => tenant.words) > max_words
  claim if fails crowded {
    crowded.tenants == tenants and every tenant in crowded.left_out { tenants.has(tenant) }
  }

  claim if succeeds { result.offsets.size == tenants.size }
  claim fails or every i, tenant in tenants { result.offsets[i] + tenant.words <= result.words }
  claim if succeeds {
    result.words <= min(max_words, tenants.sum(tenant => tenant.words))
  }

  // No word belongs to two objects at any moment.
  claim fails or every i in 0..tenants.size {
    every j in 0..i {
      every moment: Int, word: Int {
        not (occupies(tenants[i], result.offsets[i], moment, word)
          and occupies(tenants[j], result.offsets[j], moment, word))
      }
    }
  }

  var offsets = List<u32>(), words = u32(0), left_out = List<Tenant>()
  var slots = List<Slot>(), vacancies_by_size = Map<Size, Heap<Vacancy>>()
  spec var slot_of = List<Size>()
  for done, tenant in tenants {
    invariant offsets.size + left_out.size == done and slot_of.size == offsets.size
    invariant every j, slot in slots {
      slot.offset + slot.words <= words
        and every i in 0..j { slots[i].offset + slots[i].words <= slot.offset }
    }

    // This is why reuse is safe: no slot counts as free before its earlier tenants have ended.
    invariant not left_out.is_empty() or every i in 0..done {
      slots.get(slot_of[i]) is some(slot)
        and slot.offset == offsets[i]
        and slot.words == tenants[i].words
        and tenants[i].end <= slot.free_from
    }

    edit vacancies = vacancies_by_size.get_or_insert(tenant.words, Heap())
    var chosen = slots.size
    if vacancies.peek() is some(vacancy) and can_take(tenant, slots.get(vacancy.slot)) {
      chosen = vacancy.slot
      vacancies.pop(is_sooner)
    } else if words + tenant.words <= max_words {
      slots.push(Slot { offset: words, words: tenant.words })
      words += u32(tenant.words)
    } else {
      left_out.push(tenant)
      continue
    }

    slots[chosen].free_from = max(slots[chosen].free_from, tenant.end)
    vacancies.push(Vacancy { slot: chosen, from: tenant.end }, is_sooner)
    offsets.push(slots[chosen].offset)
    spec slot_of += [chosen]
  }

  if not left_out.is_empty() { fail Crowded { tenants, left_out } }
  Layout { offsets, words }
}

// Whether two objects have a word in common at some moment.
pub spec fn overlap(one: Tenant, offset: Int, other: Tenant, other_offset: Int) -> Bool {
  moment = max(one.start, other.start)
  word = max(offset, other_offset)
  occupies(one, offset, moment, word) and occupies(other, other_offset, moment, word)
}

spec fn occupies(tenant: Tenant, offset: Int, moment: Int, word: Int) -> Bool {
  tenant.start <= moment < tenant.end and offset <= word < offset + tenant.words
}

fn is_sooner(a: Vacancy, b: Vacancy) -> Bool { a.from < b.from }

fn can_take(tenant: Tenant, wanted: Slot?) -> Bool {
  wanted is some(slot) and slot.words == tenant.words and slot.free_from <= tenant.start
}
