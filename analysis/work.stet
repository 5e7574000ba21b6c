// Counts the steps that are spent on a group of functions, so that it can be given up.
//
// A step takes a short, fixed time and a few words of memory. A loop that can run more often than
// the code is long has to spend some, unless it only goes once over what earlier steps have made.

import ../bytecode { Function, FunctionId, Module }
import ./limits { number, too_large }

// What takes more than one step. A summary's effects are kept until the whole module is done.
pub const steps_per_fact = 4
pub const steps_per_kept_effect = 20

// For each unit of size that copies add to the result, once their objects are split.
pub const steps_per_kept_copy = 3

// For each unit of a helper's size. It's enough to write and examine ordinary code a few times.
pub const steps_set_aside_for_copies = 12

// A register's name is part of the result, so each byte after these takes a step.
pub const free_name_bytes = 64

pub data TooComplex {}

pub type Work { left: Int? }  // It's none if there's no limit.

// A small recursion can take far more steps for its size than a large one could be allowed, so only
// the first part of a group's size counts in full. A fixed extra amount for each group wouldn't do,
// since a module of tiny functions would get it many times over.
const first_part = 1000
const rest_divisor = 20

pub fn size_of(function: Function) -> Int {
  function.code.size + function.registers.size + function.arguments.size
}

// `limit` is the steps for each instruction, register and call argument that the group has.
pub fn Work.new(module: Module, group: [FunctionId], limit: u32?) -> Work {
  proved require every id in group { id < module.functions.size }
  claim never panics except [too_large]

  steps_each = limit else return Work.unlimited()
  var size = u32(0)
  for id in group { size = number(size + size_of(module.functions[id])) }

  first = min(Int(size), first_part)
  Work { left: (first + (size - first) / rest_divisor) * steps_each }
}

pub fn Work.unlimited() -> Work { Work { left: none } }

pub inline fn Work.spend(edit self, steps: Int) fails TooComplex {
  proved require steps >= 0

  left = @left else return
  if steps > left { fail TooComplex {} }
  @left = left - steps
}
