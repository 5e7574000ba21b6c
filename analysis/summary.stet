// What a function may do with the objects that it's given. Each call applies this to its own
// arguments, so one caller's objects are never mixed up with another's.

import ../bytecode { ClassId, FieldId }
import ./chains { Chains }
import ./routes { Route }

pub data Field { class: ClassId, index: FieldId }

// The part that some objects play in a call: first the heap at large, then each parameter, and then
// whatever the function loads from them.
pub type Role = u32

pub const outside: Role = 0

pub type Effect =
  | reaches(holder: Role, field: Field, held: Role)
  | stores(holder: Role, field: Field, source: Role)
  | returns(Role)
  | leaks(Role, route: Route)

// The default does nothing, which is where a recursive function starts from.
pub type Summary { pub readonly effects: List<Effect> = [], pub readonly loaded_roles: Size = 0 }

pub fn Summary.empty() -> Summary { Summary {} }

// Leaves out the objects that are only looked at. Without that, a function near the top of a
// program would have every load that's made below it.
pub fn Summary.new(effects: [Effect], parameter_count: Size, role_count: Size) -> Summary {
  if effects.all(effect => effect is :reaches(_, _, _)) { return Summary {} }
  matters = roles_that_matter(effects, role_count)
  var next = 1 + parameter_count
  numbers = List.filled_by(role_count, role => {
    if role <= parameter_count or not matters[role] { return u32(role) }
    next += 1
    u32(next - 1)
  })

  kept = effects.filter_map(effect => match effect {
    :reaches(_, _, held) if not matters[held] => none
    :reaches(holder, field, held) => Effect.reaches(numbers[holder], field, numbers[held])
    :stores(holder, field, source) => :stores(numbers[holder], field, numbers[source])
    :returns(role) => :returns(numbers[role])
    :leaks(role, route) => :leaks(numbers[role], route)
  })

  Summary { effects: kept, loaded_roles: next - 1 - parameter_count }
}

fn roles_that_matter(effects: [Effect], role_count: Size) -> List<Bool> {
  var holders = Chains<Role>(role_count), pending = List<Role>()
  for effect in effects {
    match effect {
      :reaches(holder, _, held) => holders.add(held, holder)
      :stores(holder, _, source) => pending.extend([holder, source])
      :returns(role) | :leaks(role, _) => pending.push(role)
    }
  }

  var matters = List.filled(role_count, false)
  while pending.pop() is some(role) {
    if not replace(edit matters[role], true) { holders.each(role, holder => pending.push(holder)) }
  }

  matters
}
