// Draws a staircase of boxes, remembers the last one, and puts a label on it.

class Point { x: int, y: int }
class Rect { origin: Point, size: Point }
global selection: Rect
extern plot(int, int)
extern show_label(Point)

fn main(count: int) {
  var box: Rect, origin: Point, size: Point, i: int, one: int, n: int
  one = 1
next_box:
  origin = new Point
  n = 4
  n = i * n
  origin.x = n
  origin.y = i
  size = new Point
  n = 3
  size.x = n
  n = 2
  size.y = n
  box = new Rect
  box.origin = origin
  box.size = size
  fill(box)
  i = i + one
  n = i < count
  if n goto next_box

  origin = new Point
  origin.y = i
  box = new Rect
  box.origin = origin
  select(box)

  origin = new Point
  show_label(origin)
  return
}

fn select(box: Rect) {
  @selection = box
  return
}

fn fill(box: Rect) {
  var origin: Point, size: Point, pixel: Point, column: int, row: int, one: int, a: int, b: int
  one = 1
  origin = box.origin
  size = box.size
next_pixel:
  pixel = new Point
  a = origin.x
  a = a + column
  pixel.x = a
  a = origin.y
  a = a + row
  pixel.y = a
  a = pixel.x
  b = pixel.y
  plot(a, b)
  column = column + one
  a = size.x
  a = column < a
  if a goto next_pixel
  column = 0
  row = row + one
  a = size.y
  a = row < a
  if a goto next_pixel
  return
}
