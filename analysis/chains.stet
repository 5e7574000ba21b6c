// Many short lists in two allocations, one list for each key from 0 up. Each is read newest first.

import ./checks { number, too_large }

// A position in `links` plus one, so that 0 ends a list.
pub type Cursor = u32

pub data Link<T: Plain> { item: T, older: Cursor, key: ProofOnly<Int> }

pub type Chains<T: Plain> { pub readonly newest: List<Cursor>, pub readonly links: List<Link<T>> }
  // A list starts at its key's newest link, and each link leads to the one before it with that key.
  claim every key, cursor in @newest { cursor <= @links.size and is_on(@links, cursor, key) }
  claim every at, link in @links { 0 <= link.key < @newest.size and at < @newest[link.key] }
  claim every at, link in @links { link.older <= at and is_on(@links, link.older, link.key) }
  claim every at, link in @links {
    every between in link.older..at { @links[between].key != link.key }
  }

// Whether a cursor is somewhere on the key's list, or at its end.
pub spec fn is_on<T: Plain>(links: [Link<T>], cursor: Int, key: Int) -> Bool {
  cursor == 0 or (0 < cursor <= links.size and links[cursor - 1].key == key)
}

pub spec fn Chains.has(self, key: Int, item: T) -> Bool {
  any link in @links { link.key == key and identical(link.item, item) }
}

pub fn Chains.new(key_count: Size) -> Chains<T> {
  claim result.newest.size == key_count and result.links.is_empty()

  Chains { newest: List.filled(key_count, u32(0)), links: [] }
}

// Adds empty lists, and returns the key of the first.
pub fn Chains.add_keys(edit self, count: Size) -> u32 {
  claim result == old @newest.size and @newest.size == result + count
  claim identical(@links, old @links)

  first = number(@newest.size)
  @newest.grow_by(count, 0)
  first
}

pub fn Chains.add(edit self, key: Int, item: T) {
  require 0 <= key < @newest.size
  claim @newest.size == old @newest.size and @links.size == old @links.size + 1
  claim every at, link in old @links { identical(@links[at], link) }
  claim identical(@links[old @links.size].item, item) and @links[old @links.size].key == key

  @links.push(Link { item, older: @newest[key], key: proof_only(key) })
  @newest[key] = number(@links.size)
}

// A cursor borrows nothing, so items can be added while it's in use. It doesn't visit those.
pub fn Chains.cursor(self, key: Int) -> Cursor {
  require 0 <= key < @newest.size

  @newest[key]
}

pub inline fn Chains.next(self, edit cursor: Cursor) -> T? {
  if cursor == 0 { return none }
  link = @links[cursor - 1]
  cursor = link.older
  link.item
}

pub inline fn Chains.each(self, key: Int, visit: fn(T)) {
  @each_numbered(key, (_, item) => visit(item))
}

// Each item comes with its position in `links`, which can index a list that's kept beside them.
pub inline fn Chains.each_numbered(self, key: Int, visit: fn(Size, T)) {
  var cursor = @cursor(key)
  while cursor != 0 {
    link = @links[cursor - 1]
    visit(cursor - 1, link.item)
    cursor = link.older
  }
}

pub fn Chains.append_to(self, edit out: List<T>, key: Int) {
  require 0 <= key < @newest.size
  claim never panics
  claim out.size >= old out.size and every at, item in old out { identical(out[at], item) }
  claim every at in old out.size..out.size { @has(key, out[at]) }
  claim every link in @links {
    link.key != key or any item in out { identical(item, link.item) }
  }

  var cursor = @cursor(key)
  while cursor != 0 {
    invariant is_on(@links, cursor, key)
    invariant every at in cursor..@links.size {
      @links[at].key != key or any item in out { identical(item, @links[at].item) }
    }

    link = @links[cursor - 1]
    out.push(link.item)
    cursor = link.older
  }
}
