# Reviews

## 2027-01-08, at 291c396

No wrong code, unsafe mark or panic was found. There are two bugs: a lost copy, and a slow setting
of the interpreter. Below, a semicolon stands for a new line, and the settings are the defaults.

### What was tried
All of it was done from a separate project that imports the package.
- 90,000 modules from a new generator, with constructors, early returns, loops and recursion, under
  mixed limits, with copying on and off. Each ran before and after on a separate runtime that has
  real frame words, leaves junk in marked objects, and scans as a collector would at each call and
  heap `new`. Outputs, globals and null faults agreed, and it met no junk or stale reference. Rule 9
  held, the report had as many marks as the code, and each result printed and parsed back.
- 13 large shapes, each at two sizes up to 3 MB: wide classes, many labels, many parameters, rings
  and chains with copies, and full frames. Time grew in step, and none took over 2 s or 340 MB.
- The demo, small changes to loops and to copied calls, and the costs that README.md names.

### Bugs

**1. A harmless copy is lost when some other copy is undone.**
```text
class Point { x: int, y: int }; class Node { next: Node, p: Point }; class Box { node: Node }
global kept: Point
fn point(n: int) -> Point {; var p: Point; p = new Point; p.x = n; return p; }
fn boxed(a: Node) -> Box {; var b: Box; b = new Box; b.node = a; return b; }
fn peek(a: Node) {; var b: Box, p: Point
  p = a.p; a = a.next; b = boxed(a); a = b.node; p = a.p; @kept = p; return; }
fn keep(q: Point, n: int) -> int {; var p: Point; p = point(n); n = p.x; @kept = q; return n; }
fn main(n: int) {; var a: Node, p: Point, q: Point
  a = new Node; p = new Point; a.p = p; peek(a); n = keep(q, n); return; }
```
- Right answer: `point` is copied at keep+0, and its Point is in registers. The copy of `boxed` in
  `peek` has to go, as it would cost `main` an object. But README.md says that the pass starts again
  only without the copies "that change what their functions do with their arguments and results".
  With or without its copy, `keep` stores `q` in a global and returns an int.
- What it did: no call is copied, so each run of `keep` makes a heap object, and the report gives no
  reason. The copy is made if `peek(a)` is taken out of `main`, or `@kept = q` out of `keep`.

**2. With `:recursive_calls`, the interpreter takes quadratic time on a deep recursion.**
```text
fn f(n: int) {; var o: int; o = 1; g(); n = n - o; if n goto on; return; on:; f(n); return; }
fn g() {; return; }
```
- Input: `Machine(module, :recursive_calls)`, calling `f(200000)` with 10,000,000 units of fuel.
- Right answer: it returns in well under a second. It runs a million or so instructions, and takes
  35 ms with the default, `:every_call`.
- What it did: it took 56 s. With 50,000 it took 3 s, and with 100,000, 14 s. `optimize` isn't
  affected.

### For the owner to decide
README.md or NOTES.md allows each of these. The first three matter to a runtime that optimizes
modules it doesn't trust, as README.md says it can.
1. **A megabyte of text can take 2 GB.** `h()` has 97 `p = new Point`s and returns the last, and 250
   functions each call it 990 times. That's 996 KB, and took 5 s and 2.07 GB. It's README.md's worst
   case at ten times the size, and four times the 500 MB that the benchmark's shapes are held to.
   Should the default limits bound memory more tightly?
2. **Registers get round the frame limit.** A recursive function has two registers, and 1,000 times
   `w = new Wide; w.f0 = n; n = w.f0`, where Wide has 64 ints. It comes back with 64,002 registers,
   even with a frame limit of 0. A runtime that keeps registers on its stack needs 500 KB for each
   call, where it needed 16 bytes. Should added registers be limited, or shared?
3. **Shared arguments get round the work limit.** A module that's built directly has 100,000 calls
   that share one list of 100,000 arguments. It's a few megabytes, and `optimize` took 12 s. With
   50,000 of each it took 3 s. Should such a module be refused?
4. **A loop can keep an object on the heap that's never in use when the next is made.** `width(r)`
   returns `r.origin.x`. After making a first Rect and Point, `main` runs
   `top:; x = width(r); r = new Rect; p = new Point; r.origin = p; if n goto top`. The Point stays on
   the heap, as "may still be in use when a loop makes the next one". It goes in the frame if the two
   `new`s are swapped, or if `goto on; on:` follows the call. NOTES.md's "a field may hold anything
   that's ever stored in it" allows that, but rule 5 names no exception for loops. Is this good enough?

## 2027-01-08, at 188868a

No wrong code, unsafe mark or panic was found. There are two more ways to lose a copy, which cost
allocations but leave the code right. The code hasn't changed since the review above, so its two
bugs are still open. The notation is the same.

### What was tried
All of it was done from a separate project that imports the package.
- 8,000 modules with loops, lists and early returns, with the work and frame limits lifted. Each of
  the 13,516 helper calls that stayed a call was copied by hand, to see if that took an object off
  the heap. It did for 28, and 14 of the modules were cut down. Each came to a sure null or dead
  code, which NOTES.md allows, or to question 4 above, which can also cost a copy in a loop.
- 20,000 modules, half of them allowed to recurse, each optimized three times in a row under mixed
  settings. After each time, a separate interpreter gave the original's outputs, globals and faults,
  with no more heap objects. Reversing the order of the functions changed no object's storage, and
  each copy had an object off the heap.
- Odd text (keywords as names, the ends of the integers, `%` names, CR LF, a byte order mark, no
  text), bad values from the interpreter's host, unsafe frames, and the largest settings.
- Up to 30,000 repeats of a helper call in one function, nearly full frames, and the gaps that
  README.md and NOTES.md name for summaries, restarts and work.

### Bugs
Both use these, with `global kept: Point`.
```text
class Point { x: int, y: int }
fn point(n: int) -> Point {; var p: Point; p = new Point; p.x = n; return p; }
fn read(p: Point) -> int {; var x: int; x = p.x; return x; }
```

**1. One copy that doesn't fit in the frame takes away earlier copies that do.**
```text
fn main(n: int) {; var p: Point, q: Point, t: Point
  p = point(n); read(p)
  p = point(n); q = new Point; t = new Point; read(p); read(q); read(t); return; }
```
- Input: `frame_limit: 4`.
- Right answer: the call at main+0 is copied. Its Point is dead before `q` is made, so they can take
  turns at word 0. README.md says that objects of one size share words when their stretches don't
  overlap, and that a call stays a call if an object of its copy doesn't fit. Only the second
  call's doesn't fit.
- What it did: neither call is copied. The first is, at word 0, if the second is moved after
  `t = new Point`. With the first line 1,000 times, all 1,000 copies are lost. The same happens with
  the default limits if `main` first makes an object of 1,020 fields and lends it to a function.

**2. When a copy is undone for a caller's sake, its function's harmless copies go too.**
```text
class Node { next: Node, p: Point }; class Box { node: Node }
fn boxed(a: Node) -> Box {; var b: Box; b = new Box; b.node = a; return b; }
fn peek(a: Node) {; var b: Box, p: Point, n: int
  p = point(n); n = p.x
  p = a.p; a = a.next; b = boxed(a); a = b.node; p = a.p; @kept = p; return; }
fn main() {; var a: Node, p: Point; a = new Node; p = new Point; a.p = p; peek(a); return; }
```
- Right answer: `point` is copied at peek+0, and its Point is in registers. README.md says that the
  pass starts again only without the copies that change what their functions do with their
  arguments and results. That's true of `boxed`, but `point` never touches `a`.
- What it did: no call is copied. Both are if `peek(a)` is taken out of `main`. This is close to
  bug 1 above, but here the function also has a copy that really must go, so check both when fixing.

### For the owner to decide
README.md or NOTES.md allows each of these.
1. **A megabyte can take 2 GB with copying off too.** `W` has 5,000 Point fields. One function has
   `w = new W; h.w = w` 5,000 times, then `w = h.w` and a load of each field. It's padded with 3,700
   calls of unknown code, each with 100 int arguments, which raise its allowance. That's 956 KB, and
   took 6 s and 2.1 GB to be given up, with `copy_limit: 0` as well. With 20,000 in place of 5,000
   and no padding, 818 KB took 600 MB. With `work_limit: 200`, the first took 310 MB. So a lower
   copy limit doesn't settle question 1 above. Should one function's memory have a bound of its own?
2. **A route can name a load that never sees the object.** A Window has the Rects `frame` and
   `content`. `f(w)` reads `w.frame.origin.x`, and stores `w.content.origin` in a global. `main`
   passes a Window with only a `frame`, whose origin then stays on the heap. Its route goes through
   the load from `content`, which is null. Without the read of `x`, it's in the frame. That's
   NOTES.md's "same last field", but it needs no list, and the route misleads. Is this good enough?
3. **Three functions can cost the rest of the module its copies.** Take the module of the test "nor
   is one that's only made once that one has gone", which makes the pass start again twice. Add
   `other(q)`, which does `r = rect(q, q); n = width(r)`, and a caller that passes it a new Point.
   Neither has anything to do with the three, but the Rect and the Point now stay on the heap, and
   the report doesn't say why. Should the last resort reach only the functions that are to blame?
