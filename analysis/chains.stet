// Many short lists in two allocations, one list for each key from 0 up. Each is read newest first.

// A position in `links` plus one, so that 0 ends a list.
pub type Cursor = u32

type Link<T: Plain> { item: T, older: Cursor }

pub type Chains<T: Plain> { newest: List<Cursor>, links: List<Link<T>> }

pub fn Chains.new(key_count: Size) -> Chains<T> {
  Chains { newest: List.filled(key_count, u32(0)), links: [] }
}

// Adds empty lists, and returns the key of the first.
pub fn Chains.add_keys(edit self, count: Size) -> u32 {
  first = u32(@newest.size)
  @newest.grow_by(count, 0)
  first
}

pub fn Chains.add(edit self, key: Int, item: T) {
  @links.push(Link { item, older: @newest[key] })
  @newest[key] = u32(@links.size)
}

// A cursor borrows nothing, so items can be added while it's in use. It doesn't visit those.
pub fn Chains.cursor(self, key: Int) -> Cursor { @newest[key] }

pub inline fn Chains.next(self, edit cursor: Cursor) -> T? {
  if cursor == 0 { return none }
  link = @links[cursor - 1]
  cursor = link.older
  link.item
}

pub inline fn Chains.each(self, key: Int, visit: fn(T)) {
  var cursor = @cursor(key)
  while @next(edit cursor) is some(item) { visit(item) }
}

pub inline fn Chains.edit_each(edit self, key: Int, change: fn(edit T)) {
  var cursor = @cursor(key)
  while cursor != 0 {
    edit link = @links[cursor - 1]
    change(edit link.item)
    cursor = link.older
  }
}
