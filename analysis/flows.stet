// Traces where the objects of one function can flow, and which of them escape.
//
// It's an inclusion-based points-to analysis. A node is a value, or a field of an object that the
// function makes. A fact says that a node may refer to an object, and each new fact is put through
// the rules on its node. Facts are handled oldest first, which keeps routes short.

part flows_rules

import ../bytecode { ClassId, Function, FunctionId, Module, Place, Position, Type }
import ./chains { Chains }
import ./routes { Event, Route, Routes, Step }
import ./summary { Effect, Field, Role, Summary }
import ./values { Value, Values }

// The values come first, so a Value is also a Node.
pub type Node = u32

// The sites come first, so a site's number is also an Object. The roles of the summary follow.
pub type Object = u32

// One `new`, which stands for every object that it makes. `route` starts after the `new`.
pub data Site {
  position: Position,
  class: ClassId,
  first_field: Node,
  field_count: u32,
  route: Route? = none,
}

// Whether the instruction at a position is a `new` of that class.
pub spec fn makes(function: Function, position: Int, class: ClassId) -> Bool {
  function.code.get(position) is some(:new(target) | :new_in_frame(target, _))
    and function.registers.get(target) == Type.object(class)
}

// The objects that callers lend: a parameter, or all that's reached from one with the same last
// field. Going by the last field keeps a walk along a list finite.
type Borrowed { parameter: u32, has_leaked: Bool = false }

// Something that happens to an object, at an instruction of this function.
type Action { position: Position, event: Event }

// How an object got to a node, as a position in `trails`. Each has its last action and those
// before.
type Trail = u32
type TrailLink { action: Action, earlier: Trail? }

pub data Fact { node: Node, object: Object, trail: Trail? }

// What's done with each object that reaches a node.
type Rule =
  | flow(to: Node, action: Action?)
  | load(field: Field, to: Node, action: Action?)
  | store(field: Field, source: Node, action: Action)
  | escape(action: Action, rest: Route?)
  | store_in_borrowed(holder: Role, field: Field, position: Position)
  | leave(position: Position)

pub type Flows {
  function: FunctionId,
  pub readonly sites: List<Site> = [],
  pub readonly facts: List<Fact> = [],
  borrowed: List<Borrowed> = [],
  loaded: Map<(u32, Field), Object> = Map(),  // by parameter and last field
  effects: Set<Effect> = Set(),
  trails: List<TrailLink> = [],
  rules: Chains<Rule>,
  facts_at: Chains<u32>,
  crowded_facts: Set<u64> = Set(),  // the facts that are too far down their node's list to search
  handled_facts: Int = 0,
  newly_escaped: List<Object> = [],
}

// A node's newest facts are searched in its list, which is quicker than hashing for most nodes.
const searched_facts = 8

pub fn Flows.trace(
  module: Module,
  id: FunctionId,
  values: Values,
  summaries: [Summary],
  edit routes: Routes,
) -> Flows {
  function = module.functions[id]
  var flows = Flows { function: id, rules: Chains(values.count), facts_at: Chains(values.count) }
  flows.add_sites(module, function, values)
  flows.add_rules(function, values, summaries)
  flows.solve(module, edit routes)
  flows
}

pub fn Flows.is_confined(self, object: Object) -> Bool {
  object < @sites.size and @sites[object].route is none
}

// For a site whose objects can't all have the same storage. What they hold has to stay with them.
pub fn Flows.keep_on_heap(edit self, module: Module, edit routes: Routes, site: Object) {
  again = Action { position: @sites[site].position, event: :outlives_turn }
  @sites[site].route = @route_along(edit routes, none, again, none)
  @newly_escaped.push(site)
  @solve(module, edit routes)
}

pub fn Flows.summary(self, parameter_count: Size) -> Summary {
  Summary(@effects.keys(), parameter_count, 1 + @borrowed.size)
}

// Any object that's already on the heap, and that code elsewhere may reach.
fn Flows.outside(self) -> Object { u32(@sites.size) }

// A site's objects only reach a caller once they've escaped to the heap.
fn Flows.role(self, object: Object) -> Role {
  if object < @sites.size { summary.outside } else { object - @outside() }
}

fn Flows.add_borrowed(edit self, parameter: u32) -> Object {
  @borrowed.push(Borrowed { parameter })
  u32(@outside() + @borrowed.size)
}

fn Flows.add_nodes(edit self, count: Size) -> Node {
  _ = @rules.add_keys(count)
  @facts_at.add_keys(count)
}

fn Flows.add_fact(edit self, node: Node, object: Object, trail: Trail?, action: Action?) {
  if not @note_if_new(node, object) { return }
  var longer = trail
  if action is some(last) and object != @outside() {
    longer = u32(@trails.size)
    @trails.push(TrailLink { action: last, earlier: trail })
  }

  @facts_at.add(node, u32(@facts.size))
  @facts.push(Fact { node, object, trail: longer })
}

// If the fact is new, the caller has to add it, since this makes room for it among the newest.
fn Flows.note_if_new(edit self, node: Node, object: Object) -> Bool {
  var cursor = @facts_at.cursor(node), oldest_searched = object
  for _ in 0..searched_facts {
    oldest_searched = @facts[@facts_at.next(edit cursor) else return true].object
    if oldest_searched == object { return false }
  }

  if @crowded_facts.has(fact_key(node, object)) { return false }
  @crowded_facts.add(fact_key(node, oldest_searched))
  true
}

fn fact_key(node: Node, object: Object) -> u64 { (u64(node) << 32) | u64(object) }

fn Flows.solve(edit self, module: Module, edit routes: Routes) {
  loop {
    if @newly_escaped.pop() is some(object) {
      @release_fields(module, edit routes, object)
      continue
    }

    fact = @facts.get(@handled_facts) else return
    @handled_facts += 1
    var cursor = @rules.cursor(fact.node)
    while @rules.next(edit cursor) is some(rule) { @apply(edit routes, rule, fact) }
  }
}

// Adds a rule while solving, so it also has to catch up with the facts that were already handled.
// allow(may-not-terminate): only loads and stores add rules, and a late rule is neither.
fn Flows.add_late_rule(edit self, edit routes: Routes, node: Node, rule: Rule) {
  @rules.add(node, rule)
  var cursor = @facts_at.cursor(node)
  while @facts_at.next(edit cursor) is some(index) {
    if index < @handled_facts { @apply(edit routes, rule, @facts[index]) }
  }
}

fn Flows.apply(edit self, edit routes: Routes, rule: Rule, fact: Fact) {
  match rule {
    :flow(to, action) => @add_fact(to, fact.object, fact.trail, action)
    :load(field, to, action) => if fact.object < @sites.size {
      @add_late_rule(edit routes, @field_node(fact.object, field), :flow(to, action))
    } else {
      @add_fact(to, @load_from_elsewhere(fact.object, field), none, action)
    }
    :store(field, source, action) => {
      @add_late_rule(edit routes, source, @rule_for_store(fact.object, field, action))
    }
    :escape(action, rest) => @escape(edit routes, fact, action, rest)
    :store_in_borrowed(holder, field, position) => {
      @effects.add(:stores(holder, field, @role(fact.object)))
      @give_to_caller(edit routes, fact, Action { position, event: :stored_in_callers_object })
    }
    :leave(position) => {
      @effects.add(:returns(@role(fact.object)))
      @give_to_caller(edit routes, fact, Action { position, event: :returned })
    }
  }
}

fn Flows.field_node(self, site: Object, field: Field) -> Node {
  @sites[site].first_field + field.index
}

// What's stored in a borrowed object isn't tracked here. Each caller works that out for itself.
fn Flows.load_from_elsewhere(edit self, holder: Object, field: Field) -> Object {
  if holder == @outside() { return holder }
  parameter = @borrowed[@role(holder) - 1].parameter
  held = @loaded.get((parameter, field)) else @add_borrowed(parameter)
  @loaded[(parameter, field)] = held
  @effects.add(:reaches(@role(holder), field, @role(held)))
  held
}

// What happens to each object that's stored in the holder's field.
fn Flows.rule_for_store(self, holder: Object, field: Field, action: Action) -> Rule {
  if holder < @sites.size { return :flow(@field_node(holder, field), action) }
  if holder == @outside() {
    return :escape(Action { ..action, event: :stored_on_heap }, none)
  }

  :store_in_borrowed(@role(holder), field, action.position)
}

// The function's own objects escape this way, but one that it borrowed only goes back to its owner.
fn Flows.give_to_caller(edit self, edit routes: Routes, fact: Fact, action: Action) {
  if fact.object < @sites.size { @escape(edit routes, fact, action, none) }
}

fn Flows.escape(edit self, edit routes: Routes, fact: Fact, action: Action, rest: Route?) {
  role = @role(fact.object)
  if @is_confined(fact.object) {
    @sites[fact.object].route = @route_along(edit routes, fact.trail, action, rest)
    @newly_escaped.push(fact.object)
  } else if role != summary.outside and not replace(edit @borrowed[role - 1].has_leaked, true) {
    @effects.add(:leaks(role, @route_along(edit routes, fact.trail, action, rest)))
  }
}

// Whatever an escaped object holds escapes too, and other code may put its own objects there.
fn Flows.release_fields(edit self, module: Module, edit routes: Routes, holder: Object) {
  site = @sites[holder]
  held = Rule.escape(Action { position: site.position, event: :held }, site.route)
  for index, field in module.classes[site.class].fields {
    if field.holds == :int { continue }
    node = u32(site.first_field + index)
    @add_late_rule(edit routes, node, held)
    @add_fact(node, @outside(), none, none)
  }
}

// The route that follows a trail, then takes the last action, and then goes on with the rest.
fn Flows.route_along(
  self,
  edit routes: Routes,
  trail: Trail?,
  last: Action,
  rest: Route?,
) -> Route {
  var route = routes.prepend(@step(last), rest), earlier = trail
  while earlier is some(link) {
    route = routes.prepend(@step(@trails[link].action), route)
    earlier = @trails[link].earlier
  }

  route
}

fn Flows.step(self, action: Action) -> Step {
  Step { place: Place { function: @function, position: action.position }, event: action.event }
}
