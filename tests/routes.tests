import ../bytecode { Instruction, Module }
import ../escape { Event, Optimized, Step }
import ./generator { Calls, random_module }

fn can_do(instruction: Instruction, event: Event) -> Bool {
  is_call = instruction is :call(_, :function(_), _)
  match event {
    :made | :held | :outlives_turn => instruction is :new(_)
    :stored => instruction is :store(_, _, _)
    :loaded => instruction is :load(_, _, _)
    :passed | :stored_by_call | :handed_back => is_call
    :returned => instruction is :leave(some(_))
    :stored_in_global => instruction is :store_global(_, _)
    :passed_to_unknown => instruction is :call(_, :extern(_), _)
    :stored_on_heap | :stored_in_callers_object => is_call or instruction is :store(_, _, _)
  }
}

// The type of the object that a step is about, where its instruction says.
fn type_at(module: Module, step: Step) -> bytecode.Type? {
  function = module.functions[step.place.function]
  match function.code[step.place.position] {
    :new(register) | :store(_, _, register) | :load(register, _, _) => function.registers[register]
    :store_global(_, register) | :leave(some(register)) => function.registers[register]
    else => none
  }
}

fn check_route(module: Module, optimized: Optimized, steps: [Step]) {
  var function = steps[0].place.function, followed = type_at(module, steps[0])
  for index, step in steps {
    instruction = module.functions[function].code[step.place.position]
    expect step.place.function == function and can_do(instruction, step.event)
    expect step.event.is_ending == (index == steps.size - 1)
    if step.event == :held {
      expect steps[index - 1].event is :stored | :stored_by_call
      expect optimized.allocations.any(each => each.place == step.place and each.storage == :heap)
      followed = type_at(module, step)
    }

    if type_at(module, step) is some(holds) { expect holds == followed }
    if step.event == :passed and instruction is :call(_, :function(callee), _) { function = callee }
  }
}

test "each object on the heap has a route that matches the code" (seed: u32, calls: Calls) {
  module = random_module(seed, calls)
  optimized = escape.optimize(module)
  made = module.functions.sum(function => function.code.count(each => each is :new(_)))
  expect optimized.allocations.size == made
  for allocation in optimized.allocations {
    steps = optimized.route(allocation)
    expect steps.is_empty() == (allocation.storage != :heap)
    if steps.is_empty() { continue }
    expect steps[0] == Step { place: allocation.place, event: :made }
    check_route(module, optimized, steps)
  }
}
