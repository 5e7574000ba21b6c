# Notes

## Open questions about the spec
- **Returned by whom?** "An object that might be returned" is read as returned by the function that
  made it. One that's lent to a helper, which hands it back, is still confined to the call that made
  it, and can leave the heap.
- **An object that outlives its turn of a loop** is confined to one call, but the same `new` may run
  again while it's in use, and a frame has a fixed size. The two can't share storage, so it stays on
  the heap, with a route that says so.

## What must always hold
1. The optimized module does what the original did: the same results, the same calls to unknown
   code, the same globals and the same faults.
2. An object that might be returned, stored globally or passed to unknown code stays on the heap,
   and so does everything it holds.
3. Two objects that can exist together never share storage.
4. A field that hasn't been written reads as zero, even in storage that was used before.
5. Objects that stay local really do leave the heap.
6. Every object that's left on the heap has a route, from its `new` to where it escapes, and each
   step names an instruction that does what the step says.
7. A malformed module is refused with the place and the reason. It never crashes the caller.
