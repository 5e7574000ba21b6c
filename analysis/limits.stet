// The analysis numbers its values, facts and routes in 32 bits, to save memory.

// The number for the next item of a list that has `count` so far.
pub inline fn number(count: Int) -> u32 {
  claim result == count

  u32.of(count) else too_large()
}

// A list that's this long already takes 16 GB or more.
pub fn too_large() -> never { panic("the module needs more numbers than fit in 32 bits") }
