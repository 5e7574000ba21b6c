// Splits a function's code into basic blocks.

must only panic explicitly

import graph { Graph }
import ../bytecode { Instruction, Position }
import ../well_formed
import ./checks { number }

pub type Blocks {
  pub readonly starts: List<Position>,  // It ends with the size of the code.
  pub readonly block_at: List<u32>,
  pub readonly edges: Graph,

  // The blocks that can run, in reverse postorder: only a loop's edges lead backward in it.
  pub readonly order: List<u32>,
}
  claim @starts.size == @edges.node_count + 1 and @edges.node_count > 0
  claim every start in @starts { start <= @block_at.size }
  claim every block in @block_at { block < @edges.node_count }
  claim every block in @order { block < @edges.node_count }
  claim every block in @edges.targets { block < @edges.node_count }
  claim every block in 0..@edges.node_count { @starts[block] < @starts[block + 1] }
  claim has_edges_in_range(@edges)
  claim @starts[0] == 0 and @starts[@edges.node_count] == @block_at.size
  claim every position, block in @block_at { @starts[block] <= position < @starts[block + 1] }

spec fn has_edges_in_range(edges: Graph) -> Bool {
  every node in 0..edges.node_count {
    edges.first_edge(node) <= edges.first_edge(node + 1) <= edges.targets.size
  }
}

pub spec fn leads_to(edges: Graph, from: Int, to: Int) -> Bool {
  0 <= from < edges.node_count and any edge in edges.first_edge(from)..edges.first_edge(from + 1) {
    edges.targets.get(edge) is some(target) and target == to
  }
}

// Whether a block that ends with this instruction leads to wherever that can go next.
spec fn has_exits(edges: Graph, block_at: [u32], block: Int, last: Instruction) -> Bool {
  (not last.falls_through() or leads_to(edges, block, block + 1))
    and if last.destination() is some(destination) {
      block_at.get(destination) is some(next) and leads_to(edges, block, next)
    } else {
      true
    }
}

pub fn Blocks.new(code: [Instruction]) -> Blocks {
  proved require well_formed.has_destinations(code)
  claim result.block_at.size == code.size
  claim every block in 0..result.count() {
    has_exits(result.edges, result.block_at, block, code[result.end(block) - 1])
  }

  var is_start = List.filled(code.size + 1, false)
  is_start[0] = true
  for position, instruction in code {
    if instruction.destination() is some(destination) { is_start[destination] = true }
    if instruction is :jump(_) | :branch(_, _) | :leave(_) { is_start[position + 1] = true }
  }

  var starts = List<Position>(), block_at = List<u32>()
  block_at.reserve(code.size)
  for position in 0..code.size {
    invariant block_at.size == position and (position == 0) == starts.is_empty()
    invariant every start in starts { start < position }
    invariant every at in 1..starts.size { starts[at - 1] < starts[at] }
    invariant starts.size <= position and (position == 0 or starts[0] == 0)
    invariant every at, block in block_at {
      block < starts.size
        and starts[block] <= at
        and (block + 1 == starts.size or at < starts[block + 1])
    }

    if is_start[position] { starts.push(number(position)) }
    block_at.push(number(starts.size - 1))
  }

  starts.push(number(code.size))
  var edges = Graph()
  for block in 0..starts.size - 1 {
    invariant edges.node_count == block and has_edges_in_range(edges)

    invariant every target in edges.targets { target < starts.size - 1 }

    last = code[starts[block + 1] - 1]
    if last.destination() is some(destination) { edges.add(block_at[destination]) }
    if last.falls_through() { edges.add(block + 1) }
    edges.end_node()
  }

  // allow(slow-guard): the list has one item.
  var order = edges.postorder([0])
  order.reverse()
  Blocks { starts, block_at, edges, order }
}

pub fn Blocks.count(self) -> Size { @edges.node_count }

pub fn Blocks.start(self, block: Int) -> Position {
  require 0 <= block < @starts.size

  @starts[block]
}

pub fn Blocks.end(self, block: Int) -> Position {
  require 0 <= block < @starts.size - 1

  @starts[block + 1]
}
