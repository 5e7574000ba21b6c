// What a function may do with the objects that it's given. Each call applies this to its own
// arguments, so one caller's objects are never mixed up with another's.

import ../bytecode { ClassId, FieldId }
import ./chains { Chains }
import ./checks { number, too_large }
import ./routes { Route }

pub data Field { class: ClassId, index: FieldId }

// The part that some objects play in a call: first the heap at large, then each parameter, and then
// whatever the function loads from them.
pub type Role = u32

pub const outside: Role = 0

pub type Effect =
  | reaches(holder: Role, field: Field, held: Role)
  | stores(holder: Role, field: Field, source: Role)
  | returns(Role)
  | leaks(Role, route: Route?)  // There's no route if the function was given up.

pub spec fn Effect.has_roles_below(self, count: Int) -> Bool {
  match self {
    :reaches(one, _, other) | :stores(one, _, other) => one < count and other < count
    :returns(role) | :leaks(role, _) => role < count
  }
}

// It's the same role twice if there's only one.
pub fn Effect.roles(self) -> [Role; 2] {
  match self {
    :reaches(one, _, other) | :stores(one, _, other) => [one, other]
    :returns(role) | :leaks(role, _) => [role, role]
  }
}

// The default does nothing, which is where a recursive function starts from.
pub type Summary { pub readonly effects: List<Effect> = [], pub readonly loaded_roles: u32 = 0 }

pub spec fn Summary.fits(self, parameter_count: Int) -> Bool {
  every effect in @effects { effect.has_roles_below(1 + parameter_count + @loaded_roles) }
}

// How many of the effects store, return or leak something.
pub spec fn count_changes(effects: [Effect]) -> Int {
  effects.count(effect => effect is not :reaches(_, _, _))
}

pub fn Summary.empty() -> Summary { Summary {} }

// Whether the function may return an object that it wasn't given, or store one in what it was.
pub fn Summary.may_hand_over(self) -> Bool {
  @effects.any(effect => effect is :returns(role) | :stores(_, _, role) and role == outside)
}

// If a later summary of the function has the same effects, returns each route with the one that it
// has there. It may have more loads, since a copy shows those that its helper's summary left out.
pub fn Summary.match_routes(self, later: Summary) -> List<(Route, Route)>? {
  claim never panics

  if later.effects == @effects { return [] }
  (known, latest) = (@by_name(), later.by_name())
  if latest.any((effect, _) => effect is not :reaches(_, _) and not known.has(effect)) {
    return none
  }

  var pairs = List<(Route, Route)>()
  for effect, route in known {
    later_route = try latest.get(effect)
    if route is some(earlier) { pairs.push((earlier, try later_route)) }
  }

  pairs
}

// A loaded role's number depends on the order of the effects, but its parameter and last field
// don't.
data RoleName { start: Role, last: Field? = none }

type NamedEffect =
  | reaches(holder: RoleName, field: Field)
  | stores(holder: RoleName, field: Field, source: RoleName)
  | returns(RoleName)
  | leaks(RoleName)

// Each effect, and its route if it has one.
fn Summary.by_name(self) -> Map<NamedEffect, Route?> {
  // A role is reached before anything else happens to it.
  var names = Map<Role, RoleName>(), named = Map<NamedEffect, Route?>()
  for effect in @effects {
    [one, other] = effect.roles()
    first = names.get(one) else RoleName { start: one }
    match effect {
      :reaches(_, field, held) => {
        named[:reaches(first, field)] = none
        names[held] = RoleName { start: first.start, last: field }
      }
      :stores(_, field, _) => {
        named[:stores(first, field, names.get(other) else RoleName { start: other })] = none
      }
      :returns(_) => named[:returns(first)] = none
      :leaks(_, route) => named[:leaks(first)] = route
    }
  }

  named
}

// Whether the function may keep whatever it's given, and may return anything on the heap.
pub spec fn Summary.is_unknown(self, parameter_count: Int) -> Bool {
  @effects.has(:returns(outside)) and every role in 1..=parameter_count {
    @effects.any(effect => effect is :leaks(leaked, _) and leaked == role)
  }
}

// For a function that was given up.
pub fn Summary.unknown(parameter_count: Size) -> Summary {
  claim never panics except [too_large]
  claim result.fits(parameter_count) and result.is_unknown(parameter_count)

  var effects = List.filled_by(parameter_count, index => Effect.leaks(number(index + 1), none))
  effects.push(:returns(outside))
  Summary { effects }
}

// Leaves out the objects that are only looked at. Without that, a function near the top of a
// program would have every load that's made below it.
pub fn Summary.new(effects: [Effect], parameter_count: Size, role_count: Size) -> Summary {
  proved require every effect in effects { effect.has_roles_below(role_count) }
  claim never panics except [too_large]
  claim result.fits(parameter_count)

  // Only loads are left out.
  claim count_changes(result.effects) == count_changes(effects)

  if effects.all(effect => effect is :reaches(_, _, _)) { return Summary {} }
  matters = roles_that_matter(effects, role_count)
  var numbers = List<Role>(), loaded_roles: Size = 0
  for role in 0..role_count {
    invariant numbers.size == role and loaded_roles <= role
    invariant every earlier, given in numbers {
      not matters[earlier] or given <= parameter_count + loaded_roles
    }

    is_renumbered = role > parameter_count and matters[role]
    if is_renumbered { loaded_roles += 1 }
    numbers.push(number(if is_renumbered { parameter_count + loaded_roles } else { role }))
  }

  var kept = List<Effect>()
  for done, effect in effects {
    // Every effect so far that isn't a load has been kept.
    invariant count_changes(kept) == count_changes(effects[..done])

    if effect is :reaches(_, _, held) and not matters[held] { continue }
    kept.push(match effect {
      :reaches(holder, field, held) => :reaches(numbers[holder], field, numbers[held])
      :stores(holder, field, source) => :stores(numbers[holder], field, numbers[source])
      :returns(role) => :returns(numbers[role])
      :leaks(role, route) => :leaks(numbers[role], route)
    })
  }

  kept.shrink_to_fit()
  Summary { effects: kept, loaded_roles: number(loaded_roles) }
}

// Whether the effect's roles are known to matter, or are in `pending`. A load only counts if what
// it reaches is known to matter.
spec fn is_noted(effect: Effect, matters: [Bool], pending: [Role]) -> Bool {
  match effect {
    :reaches(holder, _, held) => matters.get(held) != true or is_due(holder, matters, pending)
    :stores(holder, _, source) =>
      is_due(holder, matters, pending) and is_due(source, matters, pending)
    :returns(role) | :leaks(role, _) => is_due(role, matters, pending)
  }
}

spec fn is_due(role: Role, matters: [Bool], pending: [Role]) -> Bool {
  matters.get(role) == true or pending.has(role)
}

fn roles_that_matter(effects: [Effect], role_count: Size) -> List<Bool> {
  proved require every effect in effects { effect.has_roles_below(role_count) }
  claim never panics except [too_large]
  claim result.size == role_count and every effect in effects { is_noted(effect, result, []) }

  var holders = Chains<Role>(role_count), pending = List<Role>()
  var matters = List.filled(role_count, false)
  for done, effect in effects {
    invariant holders.newest.size == role_count
      and every link in holders.links { link.item < role_count }
    invariant every role in pending { role < role_count }
    invariant every earlier in effects[..done] { is_noted(earlier, matters, pending) }
    invariant every earlier in effects[..done] {
      if earlier is :reaches(holder, _, held) { holders.has(held, holder) } else { true }
    }

    match effect {
      :reaches(holder, _, held) => holders.add(held, holder)
      :stores(holder, _, source) => pending.extend([holder, source])
      :returns(role) | :leaks(role, _) => pending.push(role)
    }
  }

  while pending.pop() is some(role) {
    invariant matters.size == role_count and every due in pending { due < role_count }
    invariant every effect in effects { is_noted(effect, matters, pending) }

    if not replace(edit matters[role], true) { holders.append_to(edit pending, role) }
  }

  matters
}
