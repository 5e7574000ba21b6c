// Times the package on a large module. It takes the name of a shape and a count.

import ../assembly
import ../escape
import ./shapes { Shape }

fn main() -> u8 {
  [name, number] = Env.args() else return usage()
  shape = Shape.from_name(name) else return usage()
  count = Size.of(number.to_int() else return usage()) else return usage()
  source = shape.source(count)

  started = Clock.monotonic()
  module = assembly.parse(source)
  parsed = Clock.monotonic()
  instructions = module.functions.sum(function => function.code.size)
  allocations = escape.optimize(module).allocations
  optimized = Clock.monotonic()

  left = allocations.count(allocation => allocation.storage == :heap)
  Console.print(
    "{shape.name}: {instructions} instructions, {left} of {allocations.size} objects left on the heap"
  )
  Console.print(
    "  parsed in {(parsed - started).ms()} ms, optimized in {(optimized - parsed).ms()} ms"
  )
  0
}

fn usage() -> u8 {
  Console.print(
    "usage: bench SHAPE COUNT, where SHAPE is one of {Shape.all.map(shape => shape.name).join(" ")}"
  )
  2
}
