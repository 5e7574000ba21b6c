// Counts the steps and the memory that a group of functions takes, so that it can be given up.
//
// A step takes a short, fixed time. A loop that can run more often than the code is long has to
// spend some, unless it only goes once over what earlier steps have made. A list that can grow
// longer than the code counts as scratch memory, or as kept if it outlasts its function's turn.

import ../bytecode { Function, FunctionId, Instruction, Module }
import ./checks { number, too_large }

// What takes more than one step. A summary's effects are kept until the whole module is done.
pub const steps_per_fact = 4
pub const steps_per_kept_effect = 20

// For each unit of size that copies add to the result, once their objects are split.
pub const steps_per_kept_copy = 3

// For each unit of a helper's size. It's enough to write and examine ordinary code a few times.
pub const steps_set_aside_for_copies = 12
pub const units_set_aside_for_copies = 6  // The same in memory, as so many `unit_of_code`.

// A register's name is part of the result, so each byte after these takes a step.
pub const free_name_bytes = 64

// About how many bytes each thing takes, with what the later stages make for it.
pub table Item   | bytes: Int {
  unit_of_code   | 40  // of a function's size, each time that it's drafted or numbered
  live_register  | 96  // in one block
  flow           | 80  // a node, a rule, a fact or an effect
  field_register | 64

  // These are kept until the whole module is done.
  instruction    | 16
  register       | 4  // or a call's argument
  register_name  | 24
  byte           | 1
  allocation     | 96
  copied_call    | 64
  effect         | 24
  route_step     | 64  // A function's routes are made up to three times, and they're never freed.
}

// The default for `optimize`'s `work_limit`.
pub const default_limit: u32 = 2000

// What a group may keep, for each byte of its shortest text, with the default limit or a lower one.
// Each step that a limit has over the default adds a byte.
const room_per_byte = 330

// It may use this much more as scratch. That's freed before the next group, so each can have all of
// it.
const spare_bytes = 48_000_000

pub data TooComplex {}

pub type Work {
  left: Int?,  // in steps, or none if there's no limit on those or on memory
  room: Size = 0,
  pub readonly kept_bytes: Size = 0,
  pub readonly scratch_bytes: Size = 0,
}

// A small recursion can take far more steps for its size than a large one could be allowed, so only
// the first part of a group's size counts in full. A fixed extra amount for each group wouldn't do,
// since a module of tiny functions would get it many times over.
const first_part = 1000
const rest_divisor = 20

pub fn size_of(function: Function) -> Size {
  function.code.size + function.registers.size + function.arguments.size
}

// With names of one letter and no needless spaces, as in `p=new P`, and its line's end.
table fewest_bytes(instruction: Instruction) -> u8 {
  :call(none, _, _)                 => 3  // without its arguments
  :constant(_, _) or :move(_, _)    => 4
  :call(_, _, _) or :load_global(_, _) or :store_global(_, _) => 5
  :binary(_, _, _, _) or :load(_, _, _) or :store(_, _, _) => 6
  :jump(_) or :leave(_)             => 7
  :new(_) or :new_in_frame(_, _, _) => 8
  :branch(_, _)                     => 12
}

// No text for the function is shorter than this many bytes.
pub fn shortest_text(function: Function) -> Int {
  claim 0 <= result < 1 << 58

  code = function.code.sum(instruction => Int(fewest_bytes(instruction)))
  9 + code + 4 * function.registers.size + 2 * function.arguments.size
}

// `limit` is the steps for each instruction, register and call argument that the group has.
pub fn Work.new(module: Module, group: [FunctionId], limit: u32?) -> Work {
  proved require every id in group { id < module.functions.size }
  claim never panics except [too_large]

  steps_each = limit else return Work.unlimited()
  var size = u32(0), text = i128(0)
  for id in group {
    size = number(size + size_of(module.functions[id]))
    text += shortest_text(module.functions[id])
  }

  first = min(Int(size), first_part)
  room = min(text, Size.largest()) * (room_per_byte + max(Int(steps_each) - default_limit, 0))
  Work {
    left: (first + (size - first) / rest_divisor) * steps_each,
    room: Size.of(room) else Size.largest(),  // No machine has more.
  }
}

pub fn Work.unlimited() -> Work { Work { left: none } }

pub inline fn Work.spend(edit self, steps: Int) fails TooComplex {
  proved require steps >= 0

  left = @left else return
  if steps > left { fail TooComplex {} }
  @left = left - steps
}

// Fails unless its scratch memory has room for that many more.
pub inline fn Work.check_room(self, count: Size, item: Item) fails TooComplex {
  if @left is none { return }
  if count * item.bytes > @room + spare_bytes - @kept_bytes - @scratch_bytes { fail TooComplex {} }
}

pub inline fn Work.use_scratch(edit self, count: Size, item: Item) fails TooComplex {
  if @left is none { return }
  @check_room(count, item)
  @scratch_bytes = Size.of(@scratch_bytes + count * item.bytes) else fail TooComplex {}
}

pub fn Work.keep(edit self, count: Size, item: Item) fails TooComplex {
  if @left is none { return }
  @check_room(count, item)
  if count * item.bytes > @room - @kept_bytes { fail TooComplex {} }
  @kept_bytes += count * item.bytes
}

// Frees the scratch memory that it has used since it had that much.
pub fn Work.free_scratch_to(edit self, bytes: Size) { @scratch_bytes = bytes }

// For a new try at the group, once the last try's results have been dropped. The results that it
// would replace are still there, and take so many bytes.
pub fn Work.start_try(edit self, replaced: Size) {
  @kept_bytes = 0
  @scratch_bytes = replaced
}
