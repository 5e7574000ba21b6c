// What `optimize` checks as it runs, since its proofs don't cover it. Each function that panics is
// named for what has gone wrong, and its message says what should have held.

// The number for the next item of a list that has `count` so far. It has 32 bits, to save memory.
pub inline fn number(count: Int) -> u32 {
  claim result == count

  u32.of(count) else too_large()
}

// A list that's this long already takes 16 GB or more.
pub fn too_large() -> never { panic("the module needs more numbers than fit in 32 bits") }

// The proofs don't follow an object's class through values, so a field's number is checked in use.
pub fn wrong_class() -> never { panic("an object only reaches registers of its own class") }

// The graph package doesn't claim this of a reverse postorder.
pub fn unreached() -> never { panic("a block comes after one that leads to it") }

// The proofs don't show that splitting removes every `new` that it says it has split.
pub fn split_object_in_frame() -> never {
  panic("an object that's still in the frame wasn't split")
}

// Nor do they show that it removes no others.
pub fn missing_frame_new() -> never { panic("an object that wasn't split is still in the frame") }

// The proofs don't follow a route from where it's made into a summary.
pub fn lost_route() -> never { panic("a summary's routes haven't been dropped") }
