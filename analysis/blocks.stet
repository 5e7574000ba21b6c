// Splits a function's code into basic blocks.

import graph { Graph }
import ../bytecode { Instruction, Position }

pub type Blocks {
  starts: List<Position>,  // It ends with the size of the code.
  pub readonly block_at: List<u32>,
  pub readonly edges: Graph,

  // The blocks that can run, in reverse postorder: only a loop's edges lead backward in it.
  pub readonly order: List<u32>,
}

pub fn Blocks.new(code: [Instruction]) -> Blocks {
  var is_start = List.filled(code.size + 1, false)
  is_start[0] = true
  for position, instruction in code {
    if instruction.destination() is some(destination) { is_start[destination] = true }
    if instruction is :jump(_) | :branch(_, _) | :leave(_) { is_start[position + 1] = true }
  }

  var starts = List<Position>()
  block_at = List.filled_by(code.size, position => {
    if is_start[position] { starts.push(u32(position)) }
    u32(starts.size - 1)
  })

  starts.push(u32(code.size))
  edges = Graph.filled_by(starts.size - 1, (edit edges_so_far, block) => {
    last = code[starts[block + 1] - 1]
    if last.destination() is some(destination) { edges_so_far.add(block_at[destination]) }
    if last.falls_through() { edges_so_far.add(block + 1) }
  })

  // allow(slow-guard): the list has one item.
  var order = edges.postorder([0])
  order.reverse()
  Blocks { starts, block_at, edges, order }
}

pub fn Blocks.count(self) -> Size { @edges.node_count }
pub fn Blocks.start(self, block: Int) -> Position { @starts[block] }
pub fn Blocks.end(self, block: Int) -> Position { @starts[block + 1] }
