# Notes

## Open questions about the spec
None.

## What must always hold, whatever the settings
1. The optimized module does what the original did: the same results, the same calls to unknown
   code, the same globals and the same faults, apart from running out of fuel.
2. An object that might be returned, stored globally or passed to unknown code stays on the heap,
   and so does everything it holds. Nothing on the heap refers to a frame.
3. Two objects that can exist together never share storage.
4. Nothing sees what was left in storage that's used again, even if the runtime leaves the words of
   each object that's marked `uncleared`. A field that hasn't been written reads as zero, and a
   collector that runs at calls and heap `new`s never meets an uncleared reference.
5. Objects that stay local really do leave the heap, unless their function, or one that they're
   passed to, is too complex, or they or their holder have no room in a frame, or may still be in
   use when a loop makes the next one.
6. Every object that's left on the heap, copied or not, has a route, from its `new` to where it
   escapes, and each step names an instruction of the original module that does what the step says.
7. A malformed module is refused with the place and the reason. It never crashes the caller.
8. No frame is larger than the limit.
9. An object that leaves the heap with copying off also leaves it with copying on, in a copy too. No
   function is given up that wouldn't be with copying off.

## Other rules

### Escapes and routes
- "Returned" means by the function that has the `new` in the optimized module. An object that's lent
  to another function, which hands it back, can still leave the heap.
- Unknown code may call any of the module's functions, with objects from the heap.
- Every branch is taken to go both ways, and a field may hold anything that's ever stored in it. So
  a route says how an object might escape, and no run need take it. Only one route is given.
- An object is in use from its `new`, along each path, until the first point where no register that
  may be read again can reach it. A holder that's made after that point doesn't bring it back.
- A `new` that can never run is removed, and reported as in registers. If it's too wide for that, or
  `split_depth` is 0, it's given a place in the frame, if there's room. In a function that's given
  up, it stays on the heap.

### Copies
- A result that the caller drops is still handed over. A call that can never run hands nothing over,
  and nor does a store into an argument that's sure to be null.
- What a function "does with its arguments and results" is what it stores, returns and lets out. A
  copy that only reads more of them, or changes the route by which one gets out, changes nothing.
- A copy is no call. It uses no fuel, so an optimized module may get further on the same fuel.
  Passing an object to it, or returning one from it, is a move, which has no step in a route.

### Frames and marks
- A frame's size is in the function's `frame_words`, which has 32 bits. Once a function's `new`s add
  up to more words than that, in the order of the code and wherever each one goes, the rest stay on
  the heap for lack of room. If its frame, or another in its recursion, is still over the limit,
  that rough count is dropped, and only the rule in README.md applies.
- An object that's turned away from a frame isn't let back in, even if others later leave it room.
  But it's judged afresh if copies change its function, or what that function's callees do.
- Each time that a frame is laid out again, its function's work is done and counted again. The
  memory of the earlier tries isn't.
- An object that the input already has in a frame is judged like any other `new`, and the old frame
  is dropped with its marks, so the output can be optimized again.
- A label between a `new` and its stores doesn't cost it its mark.
- A field "might be read" before it's stored if it's loaded through a reference that may be to the
  object, or if a call can reach the object. Where that's unsure, the object isn't marked:
  - A call reads the fields that its function or their callees load from any class with only
    integers. Those are told apart by their position in the class, modulo 64. Its stores don't
    count.
  - An object is followed exactly through moves, and through the frame objects made since the last
    label. That stops once it or its holder is stored in any other object, or is passed to a call
    that takes a holder or returns an object. It may then be whatever is loaded from another object
    or returned by one of the module's functions, and any call that takes a holder can reach it.

### Numbers
- Functions, classes, globals, externs and the original registers keep their numbers. A copy's
  registers come after the caller's own, and have no names.
- The bytecode's numbers have 32 bits, so `parse` refuses text that needs larger ones.
