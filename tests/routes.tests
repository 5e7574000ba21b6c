import graph
import ../bytecode { Instruction, Module, Place, Register }
import ../escape { Event, Optimized, Step }
import ../helpers { given_up, is_given_up, with_externs_for }
import ./generator { Calls, Classes, random_module }
import ./plain { Object, Plain, Site, Store, copied_calls, site_of }

fn can_do(instruction: Instruction, event: Event) -> Bool {
  is_call = instruction is :call(_, :function(_), _)
  match event {
    :made | :held | :outlives_turn | :overflows_frame => instruction is :new(_)
    :too_complex => is_call or instruction is :new(_)
    :stored => instruction is :store(_, _, _)
    :loaded => instruction is :load(_, _, _)
    :passed | :stored_by_call | :handed_back => is_call
    :returned => instruction is :leave(some(_))
    :stored_in_global => instruction is :store_global(_, _)
    :passed_to_unknown => instruction is :call(_, :extern(_), _)
    :stored_on_heap | :stored_in_callers_object => is_call or instruction is :store(_, _, _)
  }
}

// The type of the object that a step is about, where its instruction says.
fn type_at(module: Module, step: Step) -> bytecode.Type? {
  function = module.functions[step.place.function]
  match function.code[step.place.position] {
    :new(register) | :store(_, _, register) | :load(register, _, _) => function.registers[register]
    :store_global(_, register) | :leave(some(register)) => function.registers[register]
    else => none
  }
}

// The original code, and which of its calls were copied.
type Code { module: Module, copied: Set<Site> }

fn Code.place(self, site: Site) -> Place {
  var place = Place { function: u32(site.function), position: u32(site.path[0]) }
  for position in site.path[1..] {
    :call(_, :function(helper), _) = instruction_at(@module, place) else panic("it's a call")
    place = Place { function: helper, position: u32(position) }
  }

  place
}

// Wherever a function has the instruction. A step doesn't say which copy it's in.
fn Code.sites(self, function: Int, place: Place) -> List<Site> {
  bodies = [Site { function, path: [] }] + @copied.keys().filter(call => call.function == function)
  bodies.map(body => inside(body, place.position)).filter(site => @place(site) == place)
}

fn inside(call: Site, position: Int) -> Site { Site { ..call, path: call.path + [position] } }
fn around(site: Site) -> Site { Site { ..site, path: site.path[..site.path.size - 1] } }
fn after(site: Site) -> Site { inside(around(site), site.path[site.path.size - 1] + 1) }

// A register, just before an instruction.
type Spot = (Site, Register)

// Where a register's value can get to by moves alone, or by going in and out of copies.
fn Code.spread(self, starts: [Spot]) -> Set<Spot> {
  graph.reachable(starts, ((site, register)) => {
    instruction = instruction_at(@module, @place(site))
    var registers = List<Register>(), next = List<Spot>()
    if instruction.target() != register { registers.push(register) }
    if instruction is :move(target, source) and source == register { registers.push(target) }
    for kept in registers {
      if instruction.falls_through() { next.push((after(site), kept)) }
      if instruction.destination() is some(to) { next.push((inside(around(site), to), kept)) }
    }

    for index, operand in handled(@module, @place(site)) {
      if operand != register { continue }
      if @copied.has(site) { next.push((inside(site, 0), u32(index))) }
      if instruction is :leave(_) and site.path.size > 1 { next += @result_of(around(site)) }
    }

    next
  })
}

fn Code.result_of(self, site: Site) -> List<Spot> {
  target = instruction_at(@module, @place(site)).target() else return []
  [(after(site), target)]
}

// The registers whose objects the instruction stores, passes or returns.
fn handled(module: Module, place: Place) -> List<Register> {
  function = module.functions[place.function]
  match function.code[place.position] {
    :store(_, _, source) | :store_global(_, source) | :leave(some(source)) => [source]
    :call(_, callee, first) => copy module.arguments_of(function, callee, first)
    else => []
  }
}

fn instruction_at(module: Module, place: Place) -> Instruction {
  module.functions[place.function].code[place.position]
}

// Whether a step can take the object from where the step before left it, going by the code alone.
fn Code.follows(self, before: Step, earlier: Site, step: Step, site: Site) -> Bool {
  module = @module
  function = module.functions[step.place.function]
  instruction = instruction_at(module, step.place)

  // A call can find the object in a field of one of its arguments.
  is_call = instruction is :call(_, :function(_), _)
  var starts = List<Spot>()
  match before.event {
    :made | :held if step.event.is_ending and instruction is :new(_) => return site == earlier
    :made | :held | :loaded | :handed_back => starts = @result_of(earlier)
    :passed if is_call or step.event == :loaded => return true
    :passed => {
      count = module.functions[site.function].signature.parameters.size
      starts = List.filled_by(count, each => (Site { ..site, path: [0] }, u32(each)))
    }
    :stored_by_call => return is_call or step.event is :loaded | :held
    :stored => {
      :store(base, field, _) = instruction_at(module, before.place) else return false
      holder = module.functions[before.place.function].registers[base]
      return match instruction {
        :load(_, other, read_field) => function.registers[other] == holder and read_field == field
        :new(target) => step.event == :held and function.registers[target] == holder
        else => is_call
      }
    }
    else => return false
  }

  spots = @spread(starts)
  handled(module, step.place).any(register => spots.has((site, register)))
}

fn heap_sites(optimized: Optimized) -> Set<Site> {
  kept = optimized.allocations.filter(allocation => allocation.storage == :heap)
  Set.of(kept.map(allocation => site_of(optimized, allocation)))
}

fn check_route(code: Code, optimized: Optimized, on_heap: Set<Site>, start: Site, steps: [Step]) {
  module = code.module
  var function = start.function, sites: List<Site> = [start], followed = type_at(module, steps[0])
  for index, step in steps {
    instruction = instruction_at(module, step.place)
    expect can_do(instruction, step.event)
    expect step.event.is_ending == (index == steps.size - 1)
    if index > 0 {
      sites = code.sites(function, step.place).filter(site => {
        not code.copied.has(site)
          and (step.event != :returned or site.path.size == 1)
          and (step.event != :held or on_heap.has(site))
          and sites.any(earlier => code.follows(steps[index - 1], earlier, step, site))
      })
    }

    expect not sites.is_empty()
    if step.event == :held {
      expect steps[index - 1].event is :stored | :stored_by_call
      followed = type_at(module, step)
    }

    if step.event == :too_complex {
      blamed = if instruction is :call(_, :function(callee), _) { Int(callee) } else { function }
      expect is_given_up(optimized, blamed)
    }

    if type_at(module, step) is some(holds) { expect holds == followed }
    if step.event == :passed and instruction is :call(_, :function(callee), _) { function = callee }
  }
}

// The `new`s of a function, or of a copy of it, with each copy's in place of its call.
fn Code.news(self, id: Int, body: Site) -> List<(Site, Place, bytecode.Type)> {
  var made = List<(Site, Place, bytecode.Type)>()
  for position, instruction in @module.functions[id].code {
    site = inside(body, position)
    match instruction {
      :new(target) => made.push((site, @place(site), @module.functions[id].registers[target]))
      :call(_, :function(helper), _) if @copied.has(site) => made += @news(helper, site)
      else => {}
    }
  }

  made
}

test "there's an allocation for each new, in the order of the code" (seed: u32, calls: Calls) {
  module = random_module(seed, calls)
  optimized = escape.optimize(module, copy_limit: each(generator.copy_limits))
  code = Code { module, copied: copied_calls(optimized) }
  made = List.filled_by(module.functions.size, id => code.news(id, Site { function: id, path: [] }))
  expect made.join([]) == optimized.allocations.map(each => {
    (site_of(optimized, each), each.place, bytecode.Type.object(each.class))
  })
}

test "each object on the heap has a route that matches the code" (
  seed: u32,
  calls: Calls,
  classes: Classes,
) {
  check_routes(
    escape.optimize(random_module(seed, calls, classes), copy_limit: each(generator.copy_limits))
  )
}

test "so does each once copies have been undone" (seed: u32, calls: Calls, classes: Classes) {
  check_routes(escape.optimize(generator.blurring_module(seed, calls, classes), copy_limit: 150))
}

test "so does each that a limit on work leaves there" (seed: u32, calls: Calls, classes: Classes) {
  module = random_module(seed, calls, classes)
  copy_limit = each(u32(0), 150)
  for work_limit in generator.work_limits {
    check_routes(escape.optimize(module, work_limit: work_limit, copy_limit: copy_limit))
  }
}

test "so does each that a limit on frames leaves there" (
  seed: u32,
  calls: Calls,
  classes: Classes,
) {
  module = random_module(seed, calls, classes)
  copy_limit = each(u32(0), 150)
  for frame_limit in generator.frame_limits {
    check_routes(escape.optimize(module, frame_limit: frame_limit, copy_limit: copy_limit))
  }
}

fn check_routes(optimized: Optimized) {
  module = optimized.original
  made = module.functions.sum(function => function.code.count(each => each is :new(_)))
  expect optimized.allocations.count(each => optimized.copied_at(each).is_empty()) == made
  code = Code { module, copied: copied_calls(optimized) }
  on_heap = heap_sites(optimized)
  for allocation in optimized.allocations {
    steps = optimized.route(allocation)
    expect steps.is_empty() == (allocation.storage != :heap)
    if steps.is_empty() { continue }
    expect steps[0] == Step { place: allocation.place, event: :made }
    check_route(code, optimized, on_heap, site_of(optimized, allocation), steps)
  }
}

// Follows one object along a route, with the plain analysis of the function that made it. `spots`
// and `fields` are where the last step may have left it.
type Follower {
  plain: read Plain,
  object: Object,
  calls: List<Int> = [],
  spots: Set<Spot>,
  fields: Set<(Object, Int)> = Set(),
}

// It starts at a `new`.
fn Follower.new(code: Code, plains: [Plain], site: Site) -> Follower {
  from plains

  Follower {
    plain: plains[site.function],
    object: :made(around(site).path, code.place(site).position),
    spots: code.spread(code.result_of(site)),
  }
}

fn Follower.objects(self, code: Code, site: Site, register: Register) -> List<Object> {
  @plain.get(:register(@calls + around(site).path, code.place(site).position, register))
}

// Whether the instruction is given the object, or is a call that can reach a field that has it.
fn Follower.is_given(self, code: Code, site: Site) -> Bool {
  registers = handled(code.module, code.place(site))
  if registers.any(register => @spots.has((site, register))) { return true }
  reached = @plain.reach(registers.flat_map(register => @objects(code, site, register)))
  instruction_at(code.module, code.place(site)) is :call(_, :function(_), _)
    and @fields.any(((holder, _)) => reached.has(holder))
}

// The times that the instruction, or a function that it calls, may store the object.
fn Follower.stores(self, site: Site) -> Set<Store> {
  here = @calls + site.path
  @plain.stores.filter(store => {
    store.held == @object and (store.calls + [store.position]).first_items(here.size) == here
  })
}

// Returns false if the event can't happen to the object at that site.
fn Follower.advance(edit self, code: Code, event: Event, site: Site) -> Bool {
  place = code.place(site)
  instruction = instruction_at(code.module, place)
  if event != :loaded and instruction is not :new(_) and not @is_given(code, site) { return false }
  match event {
    :stored | :stored_by_call => {
      @fields = Set.of(@stores(site).map(store => (store.holder, store.field)))
      @spots = Set()
      true
    }
    :loaded | :handed_back => {
      is_possible = if instruction is :load(_, base, field) {
        @objects(code, site, base).any(holder => @fields.has((holder, field)))
      } else {
        @plain.get(:result(@calls + site.path)).has(@object)
      }

      @fields = Set()
      @spots = code.spread(code.result_of(site))
      is_possible
    }
    :passed => {
      :call(_, :function(callee), _) = instruction else panic("it's a call")
      var starts = List<Spot>()
      for index, argument in handled(code.module, place) {
        if @spots.has((site, argument)) {
          starts.push((Site { function: callee, path: [0] }, u32(index)))
        }
      }

      @spots = code.spread(starts)
      @calls += site.path
      true
    }
    :held =>
      @fields.any(((holder, _)) => holder == :made(@calls + around(site).path, place.position))
    :stored_on_heap => @stores(site).any(store => @plain.escaped.has(store.holder))
    :stored_in_callers_object =>
      @calls.is_empty() and @stores(site).any(store => store.holder == :unknown)

    // Only the function that made an object lets it out by returning it.
    :returned => @calls.is_empty() and site.path.size == 1
    :outlives_turn | :overflows_frame => @calls.is_empty()
    :stored_in_global | :passed_to_unknown | :too_complex => true
    :made => panic("only the first step makes the object")
  }
}

fn Follower.can_follow(self, code: Code, plains: [Plain], function: Int, steps: [Step]) -> Bool {
  step = steps.first() else return true
  code.sites(function, step.place).any(site => {
    var next = copy self, within = function
    if not next.advance(code, step.event, site) { return false }
    if step.event == :held { next = Follower(code, plains, site) }
    if step.event == :passed
        and instruction_at(code.module, step.place) is :call(_, :function(callee), _) {
      within = callee
    }

    next.can_follow(code, plains, within, steps[1..])
  })
}

// The module can't have recursion, or calls that pass lists, since a summary blurs those.
fn follow_routes(original: Module, work_limit: u32? = none, frame_limit: u32 = 1024) {
  optimized = escape.optimize(
    original,
    work_limit: work_limit,
    frame_limit: frame_limit,
    copy_limit: each(generator.copy_limits),
  )
  module = if work_limit is none {
    original
  } else {
    with_externs_for(original, given_up(optimized))
  }

  code = Code { module, copied: copied_calls(optimized) }
  on_heap = heap_sites(optimized)
  plains = List.filled_by(module.functions.size, id => Plain(module, id, on_heap, code.copied))
  for allocation in optimized.allocations.filter(each => each.storage == :heap) {
    site = site_of(optimized, allocation)
    steps = optimized.route(allocation)
    expect Follower(code, plains, site).can_follow(code, plains, site.function, steps[1..])
  }
}

test "each step handles the very object that the step before it did" (seed: u32) {
  follow_routes(random_module(seed, :no_calls))
  follow_routes(random_module(seed, :forward, :trees))
}

test "so it does through functions with many parameters" (seed: u32) {
  follow_routes(random_module(seed, :forward, :trees, max_parameters: 8))
}

test "so it does under the limits" (seed: u32) {
  follow_routes(
    random_module(seed, :forward, :trees),
    each(none, some(u32(12))),
    frame_limit: each(2, 1024),
  )
}
