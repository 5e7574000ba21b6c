// Optimizes some drawing code, says what became of each object, and runs it before and after.

import ../assembly
import ../bytecode { Module }
import ../escape
import ../machine { Machine }

const source: [u8] = embed "drawing.txt"
const boxes = 6

fn draw(title: Str, module: Module) {
  var canvas = List.filled(boxes + 1, List.filled(4 * boxes, u8('.')))
  var running = Machine(module)
  entry = module.find_function("main") else panic("the drawing has a main")
  _ = running.call(entry, [boxes], fuel: 1000, (extern, arguments, _) => {
    if module.externs[extern].name == "plot" { canvas[arguments[1]][arguments[0]] = '#' }
    0
  })

  Console.print("\n{title}: {running.heap_allocations} heap allocations")
  for row in canvas { Console.print(row.utf8_lossy()) }
}

fn main() {
  optimized = escape.optimize(assembly.parse(source.utf8_lossy()))
  Console.print(assembly.print(optimized.module))
  for allocation in optimized.allocations { Console.print(optimized.explain(allocation)) }
  draw("Before", optimized.original)
  draw("After", optimized.module)
}
