import graph
import ../bytecode { Function, Instruction, Module, Register }
import ../escape { Event, Optimized, Step }
import ../helpers { given_up, is_given_up, with_externs_for }
import ./generator { Calls, Classes, random_module }
import ./plain { Object, Plain, Store, site_of }

fn can_do(instruction: Instruction, event: Event) -> Bool {
  is_call = instruction is :call(_, :function(_), _)
  match event {
    :made | :held | :outlives_turn | :overflows_frame => instruction is :new(_)
    :too_complex => is_call or instruction is :new(_)
    :stored => instruction is :store(_, _, _)
    :loaded => instruction is :load(_, _, _)
    :passed | :stored_by_call | :handed_back => is_call
    :returned => instruction is :leave(some(_))
    :stored_in_global => instruction is :store_global(_, _)
    :passed_to_unknown => instruction is :call(_, :extern(_), _)
    :stored_on_heap | :stored_in_callers_object => is_call or instruction is :store(_, _, _)
  }
}

// The type of the object that a step is about, where its instruction says.
fn type_at(module: Module, step: Step) -> bytecode.Type? {
  function = module.functions[step.place.function]
  match function.code[step.place.position] {
    :new(register) | :store(_, _, register) | :load(register, _, _) => function.registers[register]
    :store_global(_, register) | :leave(some(register)) => function.registers[register]
    else => none
  }
}

// A register, just before the instruction at a position.
type Spot = (Int, Register)

// Where a register's value can get to by moves alone.
fn spread(function: Function, starts: [Spot]) -> Set<Spot> {
  graph.reachable(starts, ((position, register)) => {
    instruction = function.code[position]
    var registers = List<Register>(), next = List<Spot>()
    if instruction.target() != register { registers.push(register) }
    if instruction is :move(target, source) and source == register { registers.push(target) }
    for kept in registers {
      if instruction.falls_through() { next.push((position + 1, kept)) }
      if instruction.destination() is some(destination) { next.push((destination, kept)) }
    }

    next
  })
}

// The registers whose objects the instruction stores, passes or returns.
fn handled(module: Module, step: Step) -> List<Register> {
  function = module.functions[step.place.function]
  match function.code[step.place.position] {
    :store(_, _, source) | :store_global(_, source) | :leave(some(source)) => [source]
    :call(_, callee, first) => copy module.arguments_of(function, callee, first)
    else => []
  }
}

fn instruction_at(module: Module, step: Step) -> Instruction {
  module.functions[step.place.function].code[step.place.position]
}

// Whether a step can take the object from where the step before left it, going by the code alone.
fn follows(module: Module, before: Step, step: Step) -> Bool {
  function = module.functions[step.place.function]
  instruction = instruction_at(module, step)

  // A call can find the object in a field of one of its arguments.
  is_call = instruction is :call(_, :function(_), _)
  var starts = List<Spot>()
  match before.event {
    :made | :held if step.event.is_ending and instruction is :new(_) =>
      return step.place == before.place
    :made | :held | :loaded | :handed_back => {
      target = instruction_at(module, before).target() else return false
      starts.push((before.place.position + 1, target))
    }
    :passed if is_call or step.event == :loaded => return true
    :passed => starts = List.filled_by(function.signature.parameters.size, each => (0, u32(each)))
    :stored_by_call => return is_call or step.event is :loaded | :held
    :stored => {
      :store(base, field, _) = instruction_at(module, before) else return false
      holder = function.registers[base]
      return match instruction {
        :load(_, other, read_field) => function.registers[other] == holder and read_field == field
        :new(target) => step.event == :held and function.registers[target] == holder
        else => is_call
      }
    }
    else => return false
  }

  spots = spread(function, starts)
  handled(module, step).any(register => spots.has((step.place.position, register)))
}

fn check_route(module: Module, optimized: Optimized, steps: [Step]) {
  var function = steps[0].place.function, followed = type_at(module, steps[0])
  for index, step in steps {
    instruction = module.functions[function].code[step.place.position]
    expect step.place.function == function and can_do(instruction, step.event)
    expect step.event.is_ending == (index == steps.size - 1)
    if index > 0 { expect follows(module, steps[index - 1], step) }
    if step.event == :held {
      expect steps[index - 1].event is :stored | :stored_by_call
      expect optimized.allocations.any(each => each.place == step.place and each.storage == :heap)
      followed = type_at(module, step)
    }

    if step.event == :too_complex {
      blamed = if instruction is :call(_, :function(callee), _) { callee } else { function }
      expect is_given_up(optimized, blamed)
    }

    if type_at(module, step) is some(holds) { expect holds == followed }
    if step.event == :passed and instruction is :call(_, :function(callee), _) { function = callee }
  }
}

test "there's an allocation for each new, in the order of the code" (seed: u32, calls: Calls) {
  module = random_module(seed, calls)
  var made = List<(Int, Int, bytecode.Type)>()
  for id, function in module.functions {
    for position, instruction in function.code {
      if instruction is :new(target) { made.push((id, position, function.registers[target])) }
    }
  }

  expect made == escape.optimize(module, copy_limit: 0).allocations.map(each => {
    (Int(each.place.function), Int(each.place.position), bytecode.Type.object(each.class))
  })
}

test "each object on the heap has a route that matches the code" (
  seed: u32,
  calls: Calls,
  classes: Classes,
) {
  check_routes(escape.optimize(random_module(seed, calls, classes), copy_limit: 0))
}

test "so does each that a limit on work leaves there" (seed: u32, calls: Calls, classes: Classes) {
  module = random_module(seed, calls, classes)
  for work_limit in generator.work_limits {
    check_routes(escape.optimize(module, work_limit: work_limit, copy_limit: 0))
  }
}

test "so does each that a limit on frames leaves there" (
  seed: u32,
  calls: Calls,
  classes: Classes,
) {
  module = random_module(seed, calls, classes)
  for frame_limit in generator.frame_limits {
    check_routes(escape.optimize(module, frame_limit: frame_limit, copy_limit: 0))
  }
}

fn check_routes(optimized: Optimized) {
  module = optimized.original
  made = module.functions.sum(function => function.code.count(each => each is :new(_)))
  expect optimized.allocations.size == made
  for allocation in optimized.allocations {
    steps = optimized.route(allocation)
    expect steps.is_empty() == (allocation.storage != :heap)
    if steps.is_empty() { continue }
    expect steps[0] == Step { place: allocation.place, event: :made }
    check_route(module, optimized, steps)
  }
}

// Follows one object along a route, with the plain analysis of the function that made it. `spots`
// and `fields` are where the last step may have left it.
type Follower {
  plain: read Plain,
  object: Object,
  calls: List<Int> = [],
  spots: Set<Spot>,
  fields: Set<(Object, Int)> = Set(),
}

// It starts at a `new`.
fn Follower.new(module: Module, plains: [Plain], step: Step) -> Follower {
  Follower {
    plain: plains[step.place.function],
    object: :made([], step.place.position),
    spots: spots_after(module, step),
  }
}

fn spots_after(module: Module, step: Step) -> Set<Spot> {
  target = instruction_at(module, step).target() else panic("the step has a result")
  spread(module.functions[step.place.function], [(step.place.position + 1, target)])
}

fn Follower.objects(self, step: Step, register: Register) -> List<Object> {
  @plain.get(:register(@calls, step.place.position, register))
}

// Whether the instruction is given the object, or is a call that can reach a field that has it.
fn Follower.is_given(self, module: Module, step: Step) -> Bool {
  registers = handled(module, step)
  if registers.any(register => @spots.has((step.place.position, register))) { return true }
  reached = @plain.reach(registers.flat_map(register => @objects(step, register)))
  instruction_at(module, step) is :call(_, :function(_), _)
    and @fields.any(((holder, _)) => reached.has(holder))
}

// The times that the instruction, or a function that it calls, may store the object.
fn Follower.stores(self, step: Step) -> Set<Store> {
  here = @calls + [Int(step.place.position)]
  @plain.stores.filter(store => {
    store.held == @object and (store.calls + [store.position]).first_items(here.size) == here
  })
}

fn Follower.advance(edit self, module: Module, step: Step) {
  position = Int(step.place.position)
  if step.event != :loaded and instruction_at(module, step) is not :new(_) {
    expect @is_given(module, step)
  }

  match step.event {
    :stored | :stored_by_call => {
      @fields = Set.of(@stores(step).map(store => (store.holder, store.field)))
      @spots = Set()
    }
    :loaded | :handed_back => {
      if instruction_at(module, step) is :load(_, base, field) {
        expect @objects(step, base).any(holder => @fields.has((holder, field)))
      } else {
        expect @plain.get(:result(@calls + [position])).has(@object)
      }

      @fields = Set()
      @spots = spots_after(module, step)
    }
    :passed => {
      :call(_, :function(callee), _) = instruction_at(module, step) else panic("it's a call")
      var starts = List<Spot>()
      for index, argument in handled(module, step) {
        if @spots.has((position, argument)) { starts.push((0, u32(index))) }
      }

      @spots = spread(module.functions[callee], starts)
      @calls.push(position)
    }
    :held => expect @fields.any(((holder, _)) => holder == :made(@calls, position))
    :stored_on_heap => expect @stores(step).any(store => @plain.escaped.has(store.holder))
    :stored_in_callers_object => {
      expect @calls.is_empty() and @stores(step).any(store => store.holder == :unknown)
    }

    // Only the function that made an object lets it out by returning it.
    :returned | :outlives_turn | :overflows_frame => expect @calls.is_empty()
    :stored_in_global | :passed_to_unknown | :too_complex => {}
    :made => panic("only the first step makes the object")
  }
}

// The module can't have recursion, or calls that pass lists, since a summary blurs those.
fn follow_routes(original: Module, work_limit: u32? = none, frame_limit: u32 = 1024) {
  optimized = escape.optimize(original, 8, 64, work_limit, frame_limit, copy_limit: 0)
  module = if work_limit is none {
    original
  } else {
    with_externs_for(original, given_up(optimized))
  }

  kept = optimized.allocations.filter(allocation => allocation.storage == :heap)
  on_heap = Set.of(kept.map(allocation => site_of(optimized, allocation)))
  plains = List.filled_by(module.functions.size, id => Plain(module, id, on_heap))
  for allocation in kept {
    steps = optimized.route(allocation)
    var follower = Follower(module, plains, steps[0])
    for step in steps[1..] {
      follower.advance(module, step)
      if step.event == :held { follower = Follower(module, plains, step) }
    }
  }
}

test "each step handles the very object that the step before it did" (seed: u32) {
  follow_routes(random_module(seed, :no_calls))
  follow_routes(random_module(seed, :forward, :trees))
}

test "so it does through functions with many parameters" (seed: u32) {
  follow_routes(random_module(seed, :forward, :trees, max_parameters: 8))
}

test "so it does under the limits" (seed: u32) {
  follow_routes(
    random_module(seed, :forward, :trees),
    each(none, some(u32(12))),
    frame_limit: each(2, 1024),
  )
}
