// Lays objects out in a frame. Those of one size take turns in the same words where they can.

must only panic explicitly

// An object that's in use from `start` up to, but not including, `end`.
pub data Tenant { start: u32, end: u32, words: u32 }
pub data Layout { offsets: List<Size>, words: Size }

type Slot { offset: Size, free_from: u32 }

// It's right for tenants in any order, but it shares the most if they're sorted by their starts.
pub fn lay_out(tenants: [Tenant]) -> Layout {
  claim never panics
  claim result.offsets.size == tenants.size
  claim every i, tenant in tenants { result.offsets[i] + tenant.words <= result.words }
  claim result.words <= tenants.sum(tenant => Int(tenant.words))

  // No word belongs to two objects at any moment.
  claim every i in 0..tenants.size {
    every j in 0..i {
      every moment: Int, word: Int {
        not (occupies(tenants[i], result.offsets[i], moment, word)
          and occupies(tenants[j], result.offsets[j], moment, word))
      }
    }
  }

  var offsets = List<Size>(), free_from = List<u32>(), slots_by_size = Map<u32, Heap<Slot>>()
  for done, tenant in tenants {
    invariant offsets.size == done

    // This is why reuse is safe: no word counts as free before its earlier tenants have ended.
    invariant every i in 0..done {
      every word in offsets[i]..offsets[i] + tenants[i].words {
        word < free_from.size and tenants[i].end <= free_from[word]
      }
    }

    edit slots = slots_by_size.get_or_insert(tenant.words, Heap())
    var offset = free_from.size
    if slots.peek() is some(slot) and is_free(free_from, slot.offset, tenant) {
      offset = slot.offset
      slots.pop(is_free_sooner)
    }

    reserve(edit free_from, offset, tenant)
    slots.push(Slot { offset, free_from: tenant.end }, is_free_sooner)
    offsets.push(offset)
  }

  Layout { offsets, words: free_from.size }
}

// Whether two objects have a word in common at some moment.
pub spec fn overlap(one: Tenant, offset: Int, other: Tenant, other_offset: Int) -> Bool {
  moment = max(one.start, other.start)
  word = max(offset, other_offset)
  occupies(one, offset, moment, word) and occupies(other, other_offset, moment, word)
}

spec fn occupies(tenant: Tenant, offset: Int, moment: Int, word: Int) -> Bool {
  tenant.start <= moment < tenant.end and offset <= word < offset + tenant.words
}

fn is_free_sooner(a: Slot, b: Slot) -> Bool { a.free_from < b.free_from }

// `free_from` has the time from which each word of the frame is free.
fn is_free(free_from: [u32], offset: Size, tenant: Tenant) -> Bool {
  claim if result {
    offset + tenant.words <= free_from.size
      and every word in offset..offset + tenant.words { free_from[word] <= tenant.start }
  }

  end = offset + tenant.words
  end <= free_from.size and free_from[offset..end].all(time => time <= tenant.start)
}

fn reserve(edit free_from: List<u32>, offset: Size, tenant: Tenant) {
  claim free_from.size == max(old free_from.size, offset + tenant.words)
  claim every word in 0..old free_from.size { free_from[word] >= (old free_from)[word] }
  claim every word in offset..offset + tenant.words { free_from[word] >= tenant.end }

  free_from.grow_to(offset + tenant.words, 0)
  for word in offset..offset + tenant.words { free_from[word] = max(free_from[word], tenant.end) }
}
