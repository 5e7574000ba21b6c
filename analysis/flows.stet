// Traces where the objects of one function can flow, and which of them escape.
//
// It's an inclusion-based points-to analysis. A node is a value, or a field of an object that the
// function makes. A field only gets its node when it's first used, since a class may have
// thousands. A fact says that a node may refer to an object, and each new fact is put through the
// rules on its node. Facts are handled oldest first, which keeps routes short.

part flows_rules, flows_soundness, flows_spec

import ../bytecode { ClassId, FieldId, Function, FunctionId, Module, Place, Position, Type }
import ../copying/drafts { Drafts, original_place }
import ./chains { Chains }
import ./checks { number, too_large }
import ./routes { Event, Route, Routes, Step }
import ./summary { Effect, Field, Role, Summary }
import ./values { Value, Values }
import ./work { Work }

// The values come first, so a Value is also a Node.
pub type Node = u32

// The sites come first, so a site's number is also an Object. The roles of the summary follow.
pub type Object = u32

// One `new`, which stands for every object that it makes. `route` starts after the `new`.
pub data Site { position: Position, class: ClassId, route: Route? = none }

// The objects that callers lend: a parameter, or all that's reached from one with the same last
// field. Going by the last field keeps a walk along a list finite.
type Borrowed { parameter: u32, has_leaked: Bool = false }

// Something that happens to an object, at an instruction of this function.
type Action { position: Position, event: Event }

// How an object got to a node, as a position in `trails`. Each has its last action and those
// before.
type Trail = u32
type TrailLink { action: Action, earlier: Trail? }

pub data Fact { node: Node, object: Object, trail: Trail? }

// What's done with each object that reaches a node.
type Rule =
  | flow(to: Node, action: Action?)
  | load(field: Field, to: Node, action: Action?)
  | store(field: Field, source: Node, action: Action)
  | escape(action: Action, rest: Route?)
  | store_in_borrowed(holder: Role, field: Field, position: Position)
  | leave(position: Position)

pub type Flows {
  function: FunctionId,
  places: List<Place>,
  pub readonly sites: List<Site> = [],
  pub readonly facts: List<Fact> = [],
  pub readonly owners: List<Object?>,  // by node: the site that it's a field of
  field_nodes: Map<(Object, FieldId), Node> = Map(),
  fields_of: Chains<Node> = Chains(0),  // by site
  borrowed: List<Borrowed> = [],
  loaded: Map<(u32, Field), Object> = Map(),  // by parameter and last field
  effects: Set<Effect> = Set(),
  trails: List<TrailLink> = [],
  rules: Chains<Rule>,
  facts_at: Chains<u32>,
  crowded_facts: Set<u64> = Set(),  // the facts that are too far down their node's list to search
  handled_facts: Size = 0,
  newly_escaped: List<Object> = [],
}
  // Every number is in range.
  claim @rules.newest.size == @facts_at.newest.size and @handled_facts <= @facts.size
  claim @owners.size == @rules.newest.size and @fields_of.newest.size == @sites.size
  claim every link in @fields_of.links { link.item < @owners.size }
  claim every fact in @facts {
    fact.is_below(@sites.size + @borrowed.size + 1, @trails.size)
  }
  claim every _, object in @loaded { @sites.size < object <= @sites.size + @borrowed.size }
  claim every effect in @effects { effect.has_roles_below(1 + @borrowed.size) }
  claim every at, link in @trails { is_below(link.earlier, at) }
  claim every link in @rules.links { link.item.is_below(@rules.newest.size, 1 + @borrowed.size) }
  claim every object in @newly_escaped { object < @sites.size }

  // A field's node belongs to its site, and is on that site's list.
  claim every (site, _), node in @field_nodes { node < @owners.size and @owners[node] == site }
  claim every node, owner in @owners {
    if owner is some(site) {
      site < @sites.size and is_listed(@fields_of, site, node)
    } else {
      true
    }
  }

  // Each fact is on its node's list.
  claim @facts_at.links.size == @facts.size
  claim every at, link in @facts_at.links { link.item == at and link.key == @facts[at].node }

  // No fact is ever taken for one that's known already.
  claim every key in @crowded_facts { @facts.any(fact => fact_key(fact.node, fact.object) == key) }

// A node's newest facts are searched in its list, which is quicker than hashing for most nodes.
const searched_facts = 8

pub fn Flows.trace(
  module: Module,
  drafted: Drafts,
  id: FunctionId,
  values: Values,
  summaries: [Summary],
  edit routes: Routes,
  edit budget: Work,
) -> Flows {
  proved require id < module.functions.size and values.fits(module, drafted.function(module, id))
  proved require are_summaries_of(module, summaries)
  claim never panics except [too_large]
  claim if succeeds { result.is_for(drafted.function(module, id), values) }
  claim if succeeds {
    result.is_solved() and result.has_rules(drafted.function(module, id), values, summaries)
  }

  function = drafted.function(module, id)

  // Each call gets a rule for each effect of its callee, and may get a node.
  scratch_bytes = budget.scratch_bytes
  budget.use_scratch(values.count + values.merges.size, :flow)
  for instruction in function.code {
    if instruction is :call(_, :function(callee), _) {
      budget.spend(summaries[callee].effects.size)
      budget.use_scratch(summaries[callee].effects.size, :flow)
    }
  }

  // From here on, the flows check their own size as they grow.
  budget.free_scratch_to(scratch_bytes)
  var flows = Flows {
    function: id,
    places: drafted.places(id),
    owners: List.filled(values.count, none),
    rules: Chains(values.count),
    facts_at: Chains(values.count),
  }

  flows.add_sites(proof_only(module), function, values)
  flows.add_rules(proof_only(module), function, values, summaries)
  flows.solve(edit routes, edit budget)
  flows
}

pub fn Flows.is_confined(self, object: Object) -> Bool {
  object < @sites.size and @sites[object].route is none
}

// Whether the code uses any of the site's fields for objects.
pub fn Flows.is_holder(self, site: Object) -> Bool {
  proved require site < @sites.size

  @fields_of.cursor(site) != 0
}

// For a site that the frame can't take, though it doesn't escape. What it holds has to stay with
// it.
pub fn Flows.keep_on_heap(
  edit self,
  edit routes: Routes,
  edit budget: Work,
  site: Object,
  reason: Event,
) {
  proved require site < @sites.size and @is_solved()
  claim never panics except [too_large]
  claim if succeeds {
    @extends(old self) and not @is_confined(site) and @is_solved()
  }

  // No object gets anywhere new, so the lifetimes that were found before still hold.
  claim if succeeds { @has_only_outside_from(old @facts.size) }

  ending = Action { position: @sites[site].position, event: reason }
  @sites[site].route = @route_along(edit routes, none, ending, none)
  @newly_escaped.push(site)
  @solve(edit routes, edit budget)
}

pub fn Flows.summary(self, parameter_count: Size) -> Summary {
  claim never panics except [too_large]
  claim result.fits(parameter_count)
  claim summary.count_changes(result.effects) == summary.count_changes(@effects.keys())

  Summary(@effects.keys(), parameter_count, 1 + @borrowed.size)
}

fn Flows.size(self) -> Size {
  @owners.size + @rules.links.size + @facts.size + @effects.size
}

// Any object that's already on the heap, and that code elsewhere may reach.
fn Flows.outside(self) -> Object { number(@sites.size) }

// A site's objects only reach a caller once they've escaped to the heap.
fn Flows.role(self, object: Object) -> Role {
  if object < @sites.size { summary.outside } else { object - @outside() }
}

fn Flows.add_borrowed(edit self, parameter: u32) -> Object {
  @borrowed.push(Borrowed { parameter })
  number(@outside() + @borrowed.size)
}

fn Flows.add_nodes(edit self, count: Size) -> Node {
  @owners.grow_by(count, none)
  _ = @rules.add_keys(count)
  @facts_at.add_keys(count)
}

fn Flows.add_fact(edit self, node: Node, object: Object, trail: Trail?, action: Action?) {
  proved require node < @node_count() and @has_object(object) and is_below(trail, @trails.size)
  claim never panics except [too_large]
  claim @follows(old self) and @has_fact(node, object)
  claim identical(@rules, old @rules) and @sites == old @sites
  claim object != @sites.size or @has_only_outside_from(old @facts.size)

  if not @note_if_new(node, object) { return }
  var longer = trail
  if action is some(last) and object != @outside() {
    longer = number(@trails.size)
    @trails.push(TrailLink { action: last, earlier: trail })
  }

  @facts_at.add(node, number(@facts.size))
  @facts.push(Fact { node, object, trail: longer })
}

// If the fact is new, the caller has to add it, since this makes room for it among the newest.
fn Flows.note_if_new(edit self, node: Node, object: Object) -> Bool {
  proved require node < @node_count()
  claim never panics
  claim result or @has_fact(node, object)

  var cursor = @facts_at.cursor(node), oldest_searched = object
  for searched in 0..searched_facts {
    invariant chains.is_on(@facts_at.links, cursor, node)
    invariant searched == 0 or @has_fact(node, oldest_searched)

    oldest_searched = @facts[@facts_at.next(edit cursor) else return true].object
    if oldest_searched == object { return false }
  }

  if @crowded_facts.has(fact_key(node, object)) { return false }
  @crowded_facts.add(fact_key(node, oldest_searched))
  true
}

fn fact_key(node: Node, object: Object) -> u64 {
  claim (result >> 32) == node and u32.wrap(result) == object

  (u64(node) << 32) | u64(object)
}

fn Flows.solve(edit self, edit routes: Routes, edit budget: Work) {
  proved require @is_consistent()
  claim never panics except [too_large]
  claim if succeeds { @extends(old self) and @is_solved() }
  claim if succeeds and (old self).has_only_outside_from(old @handled_facts) {
    @has_only_outside_from(old @facts.size)
  }

  loop {
    invariant @extends(old self) and @is_consistent() and @handled_facts >= old @handled_facts

    spec before = self
    if @newly_escaped.pop() is some(object) {
      @release_fields(edit routes, edit budget, object)
    } else if @handled_facts < @facts.size {
      @handle_next_fact(edit routes, edit budget)
    } else {
      return
    }

    proof nothing_is_undone(before, self)
  }
}

fn Flows.handle_next_fact(edit self, edit routes: Routes, edit budget: Work) {
  proved require @handled_facts < @facts.size and @has_handled(@handled_facts, 0)
  claim never panics except [too_large]
  claim if succeeds {
    @extends(old self) and @has_handled(@handled_facts, 0) and @has_queued_since(old self)
  }

  claim if succeeds { @has_released_since(old self) }
  claim @handled_facts > old @handled_facts
  claim if succeeds {
    @facts[old @handled_facts].object != @sites.size or @has_only_outside_from(old @facts.size)
  }

  fact = @facts[@handled_facts]
  @handled_facts += 1
  spec start = self
  var cursor = @rules.cursor(fact.node)
  while @rules.next(edit cursor) is some(rule) {
    invariant @follows(start) and chains.is_on(start.rules.links, cursor, fact.node)
    invariant every at, link in start.rules.links {
      at < cursor or link.key != fact.node or @has_applied(link.item, fact.object)
    }

    budget.spend(1)
    budget.check_room(@size(), :flow)
    spec before = self
    @apply(edit routes, edit budget, rule, fact)
    proof follows_on(start, before, self)
  }

  proof nothing_is_undone(old self, self)
}

// Adds a rule while solving, so it also has to catch up with the facts that were already handled.
fn Flows.add_late_rule(edit self, edit routes: Routes, edit budget: Work, node: Node, rule: Rule) {
  proved require rule.is_direct()
  proved require node < @node_count() and @can_follow(rule)
  claim never panics except [too_large]
  claim if succeeds { @follows(old self) and @rules.has(node, rule) }
  claim if succeeds { rule is :flow(_, _) or @facts == old @facts }

  budget.check_room(@size(), :flow)
  @rules.add(node, rule)
  spec start = self
  var cursor = @facts_at.cursor(node)
  while @facts_at.next(edit cursor) is some(index) {
    invariant @follows(start) and chains.is_on(start.facts_at.links, cursor, node)
    invariant every at in cursor..@handled_facts {
      start.facts[at].node != node or @has_applied(rule, start.facts[at].object)
    }

    budget.spend(1)
    spec before = self
    if index < @handled_facts {
      @apply_directly(edit routes, edit budget, rule, @facts[index])
      proof follows_on(start, before, self)
      proof nothing_is_undone(before, self)
    }
  }
}

fn Flows.apply(edit self, edit routes: Routes, edit budget: Work, rule: Rule, fact: Fact) {
  proved require @can_follow(rule) and @accepts(fact)
  claim never panics except [too_large]
  claim if succeeds { @follows(old self) and @has_applied(rule, fact.object) }
  claim if succeeds {
    fact.object != @sites.size or @has_only_outside_from(old @facts.size)
  }

  match rule {
    :load(field, to, action) => if fact.object < @sites.size {
      node = @field_node(edit routes, edit budget, fact.object, field.index)
      @add_late_rule(edit routes, edit budget, node, :flow(to, action))
    } else {
      @add_fact(to, @load_from_elsewhere(fact.object, field), none, action)
    }
    :store(field, source, action) => if fact.object < @sites.size {
      node = @field_node(edit routes, edit budget, fact.object, field.index)
      @add_late_rule(edit routes, edit budget, source, :flow(node, action))
    } else {
      @add_late_rule(edit routes, edit budget, source, @store_elsewhere(fact.object, field, action))
    }
    else => @apply_directly(edit routes, edit budget, rule, fact)
  }
}

// For the rules that add no others.
fn Flows.apply_directly(edit self, edit routes: Routes, edit budget: Work, rule: Rule, fact: Fact) {
  proved require rule.is_direct() and @can_follow(rule) and @accepts(fact)
  claim never panics except [too_large]
  claim @follows(old self) and @has_applied(rule, fact.object)
  claim if rule is :flow(_, _) {
    fact.object != @sites.size or @has_only_outside_from(old @facts.size)
  } else {
    @facts == old @facts
  }

  match rule {
    :load(_, _, _) | :store(_, _, _) => panic("apply handles these")
    :flow(to, action) => {
      known = @facts.size
      @add_fact(to, fact.object, fact.trail, action)
      if @facts.size > known { budget.spend(work.steps_per_fact) }
    }
    :escape(action, rest) => @escape(edit routes, fact, action, rest)
    :store_in_borrowed(holder, field, position) => {
      @effects.add(:stores(holder, field, @role(fact.object)))
      @give_to_caller(edit routes, fact, Action { position, event: :stored_in_callers_object })
    }
    :leave(position) => {
      @effects.add(:returns(@role(fact.object)))
      @give_to_caller(edit routes, fact, Action { position, event: :returned })
    }
  }
}

fn Flows.field_node(
  edit self,
  edit routes: Routes,
  edit budget: Work,
  site: Object,
  field: FieldId,
) -> Node {
  proved require site < @sites.size
  claim never panics except [too_large]
  claim if succeeds {
    @follows(old self) and @field_nodes.get((site, field)) == result
  }

  if @field_nodes.get((site, field)) is some(known) { return known }
  node = @add_field_node(site, field)
  if not @is_confined(site) { @release_field(edit routes, edit budget, site, node) }
  node
}

fn Flows.add_field_node(edit self, site: Object, field: FieldId) -> Node {
  proved require site < @sites.size and not @field_nodes.has((site, field))
  claim never panics except [too_large]
  claim @extends(old self) and @field_nodes.get((site, field)) == result
  claim result == old @node_count() and @node_count() == result + 1
  claim identical(@rules.links, old @rules.links)

  node = @add_nodes(1)
  @owners[node] = site
  @fields_of.add(site, node)
  @field_nodes[(site, field)] = node
  node
}

// What's stored in a borrowed object isn't tracked here. Each caller works that out for itself.
fn Flows.load_from_elsewhere(edit self, holder: Object, field: Field) -> Object {
  proved require @sites.size <= holder and @has_object(holder)
  claim never panics except [too_large]
  claim @follows(old self) and @sites.size <= result and @has_object(result)
  claim holder != @sites.size or result == holder

  if holder == @outside() { return holder }
  parameter = @borrowed[@role(holder) - 1].parameter
  held = @loaded.get((parameter, field)) else @add_borrowed(parameter)
  @loaded[(parameter, field)] = held
  @effects.add(:reaches(@role(holder), field, @role(held)))
  held
}

// What happens to each object that's stored in a holder that the function didn't make.
fn Flows.store_elsewhere(self, holder: Object, field: Field, action: Action) -> Rule {
  if holder == @outside() {
    return :escape(Action { ..action, event: :stored_on_heap }, none)
  }

  :store_in_borrowed(@role(holder), field, action.position)
}

// The function's own objects escape this way, but one that it borrowed only goes back to its owner.
fn Flows.give_to_caller(edit self, edit routes: Routes, fact: Fact, action: Action) {
  proved require @accepts(fact)
  claim never panics except [too_large]
  claim @follows(old self) and not @is_confined(fact.object)

  if fact.object < @sites.size { @escape(edit routes, fact, action, none) }
}

fn Flows.escape(edit self, edit routes: Routes, fact: Fact, action: Action, rest: Route?) {
  proved require @accepts(fact)
  claim never panics except [too_large]
  claim @follows(old self) and not @is_confined(fact.object)

  role = @role(fact.object)
  if @is_confined(fact.object) {
    @sites[fact.object].route = @route_along(edit routes, fact.trail, action, rest)
    @newly_escaped.push(fact.object)
  } else if role != summary.outside and not replace(edit @borrowed[role - 1].has_leaked, true) {
    @effects.add(:leaks(role, @route_along(edit routes, fact.trail, action, rest)))
  }
}

fn Flows.release_fields(edit self, edit routes: Routes, edit budget: Work, holder: Object) {
  proved require holder < @sites.size
  claim never panics except [too_large]
  claim if succeeds {
    @follows(old self) and @has_only_outside_from(old @facts.size)
  }

  claim if succeeds {
    every node, owner in @owners { owner != holder or @has_released(node) }
  }

  var nodes = List<Node>()
  @fields_of.append_to(edit nodes, holder)
  for done, node in nodes {
    invariant every earlier in nodes[..done] { @has_released(earlier) }

    @release_field(edit routes, edit budget, holder, node)
  }
}

// Whatever an escaped object holds escapes too, and other code may put its own objects there.
fn Flows.release_field(
  edit self,
  edit routes: Routes,
  edit budget: Work,
  holder: Object,
  node: Node,
) {
  proved require holder < @sites.size and node < @node_count()
  claim never panics except [too_large]
  claim if succeeds {
    @follows(old self) and @has_released(node) and @has_only_outside_from(old @facts.size)
  }

  site = @sites[holder]
  @add_late_rule(
    edit routes,
    edit budget,
    node,
    :escape(Action { position: site.position, event: :held }, site.route),
  )
  @add_fact(node, @outside(), none, none)
}

// The route that follows a trail, then takes the last action, and then goes on with the rest.
fn Flows.route_along(
  self,
  edit routes: Routes,
  trail: Trail?,
  last: Action,
  rest: Route?,
) -> Route {
  proved require is_below(trail, @trails.size)
  claim never panics except [too_large]

  var route = routes.prepend(@step(last), rest), earlier = trail
  while earlier is some(link) {
    route = routes.prepend(@step(@trails[link].action), route)
    earlier = @trails[link].earlier
  }

  route
}

fn Flows.step(self, action: Action) -> Step {
  Step { place: original_place(@places, @function, action.position), event: action.event }
}
