// Points and rectangles, in pixels. x runs to the right, and y runs down.

pub data Point { x: Int, y: Int }

pub fn Point.negated(self) -> Point { Point { x: -@x, y: -@y } }

// Includes `left` and `top`, but not `right` or `bottom`.
pub data Rect { left: Int, top: Int, right: Int, bottom: Int }

pub const nowhere = Rect { left: 0, top: 0, right: 0, bottom: 0 }

pub fn Rect.at(x: Int, y: Int, width: Int, height: Int) -> Rect {
  Rect { left: x, top: y, right: x + width, bottom: y + height }
}

pub fn Rect.corner(self) -> Point { Point { x: @left, y: @top } }

pub fn Rect.width(self) -> Int { @right - @left }

pub fn Rect.height(self) -> Int { @bottom - @top }

pub fn Rect.is_empty(self) -> Bool { @right <= @left or @bottom <= @top }

pub fn Rect.pixel_count(self) -> Int {
  if @is_empty() { 0 } else { @width() * @height() }
}

pub fn Rect.has(self, x: Int, y: Int) -> Bool { @left <= x < @right and @top <= y < @bottom }

// The same, for claims, whose numbers have no limit.
pub spec fn Rect.covers(self, x: Int, y: Int) -> Bool {
  @left <= x < @right and @top <= y < @bottom
}

// Whether all of this rectangle's pixels are in the other.
pub fn Rect.is_inside(self, other: Rect) -> Bool {
  @is_empty()
    or (other.left <= @left
      and @right <= other.right
      and other.top <= @top
      and @bottom <= other.bottom)
}

pub fn Rect.row(self, y: Int) -> Rect { Rect { ..self, top: y, bottom: y + 1 } }

pub fn Rect.moved(self, offset: Point) -> Rect {
  Rect.at(@left + offset.x, @top + offset.y, @width(), @height())
}

// An empty result is always `nowhere`, so that its edges are safe to use as indexes.
pub fn Rect.intersection(self, other: Rect) -> Rect {
  claim every x: Int, y: Int { result.has(x, y) == (@has(x, y) and other.has(x, y)) }
  claim result == nowhere or not result.is_empty()

  overlap = Rect {
    left: max(@left, other.left),
    top: max(@top, other.top),
    right: min(@right, other.right),
    bottom: min(@bottom, other.bottom),
  }

  if overlap.is_empty() { nowhere } else { overlap }
}

// Returns the smallest rectangle that holds the pixels of both.
pub fn Rect.enclosing(self, other: Rect) -> Rect {
  claim every x: Int, y: Int {
    if @has(x, y) or other.has(x, y) { result.has(x, y) }
  }

  if @is_empty() { return other }
  if other.is_empty() { return self }
  Rect {
    left: min(@left, other.left),
    top: min(@top, other.top),
    right: max(@right, other.right),
    bottom: max(@bottom, other.bottom),
  }
}

// Returns the parts above, to each side of and below a hole in this rectangle. Some may be empty.
pub fn Rect.without(self, hole: Rect) -> [Rect; 4] {
  require @left <= hole.left <= hole.right <= @right, @top <= hole.top <= hole.bottom <= @bottom

  // Each pixel outside the hole is in exactly one part, and no other pixel is in any.
  claim every x: Int, y: Int {
    Int(result[0].has(x, y))
        + Int(result[1].has(x, y))
        + Int(result[2].has(x, y))
        + Int(result[3].has(x, y))
      == Int(@has(x, y) and not hole.has(x, y))
  }

  [
    Rect { ..self, bottom: hole.top },
    Rect { ..hole, left: @left, right: hole.left },
    Rect { ..hole, left: hole.right, right: @right },
    Rect { ..self, top: hole.bottom },
  ]
}

test "rectangles that only touch share no pixels" {
  square = Rect.at(0, 0, 4, 4)
  expect square.intersection(Rect.at(4, 0, 4, 4)) == nowhere
  expect square.intersection(Rect.at(3, -2, 4, 4)) == Rect.at(3, 0, 1, 2)
  expect square.intersection(Rect.at(1, 1, 2, 3)).pixel_count() == 6
}
