// Finds the pixels of a polygon, by the even-odd rule. A pixel belongs to it if its center does,
// and a center that's exactly on an edge counts as lying to the right of that edge.
//
// The arithmetic is exact, so a clip never changes which of the remaining pixels are painted.
// Trimming depends on that, and `spans` claims it.
import ./geometry { Point, Rect }

pub type Corners = List<Point> where it.size >= 3

// This takes no area, so a clip can't change it.
pub spec fn contains(corners: [Point], x: Int, y: Int) -> Bool {
  opaque
  sides_passed(corners, corners.size, x, y) % 2 == 1
}

// Counts the first `count` sides that cross a pixel's row at its center, or to the left of that.
spec fn sides_passed(corners: [Point], count: Int, x: Int, y: Int) -> Int {
  claim result >= 0

  if count <= 0 or count > corners.size { return 0 }
  (from, to) = (corners[if count == 1 { corners.size - 1 } else { count - 2 }], corners[count - 1])
  sides_passed(corners, count - 1, x, y)
    + Int(is_passed(from, to, x, y) or is_passed(to, from, x, y))
}

spec fn is_passed(upper: Point, lower: Point, x: Int, y: Int) -> Bool {
  upper.y <= y < lower.y and is_on_or_right_of(upper, lower, x, y)
}

spec fn is_on_or_right_of(upper: Point, lower: Point, x: Int, y: Int) -> Bool {
  opaque
  (2 * (x - upper.x) + 1) * (lower.y - upper.y) >= (2 * (y - upper.y) + 1) * (lower.x - upper.x)
}

pub fn bounds(corners: Corners) -> Rect {
  var box = Rect.at(corners[0].x, corners[0].y, 0, 0)
  for corner in corners {
    box = Rect {
      left: min(box.left, corner.x),
      top: min(box.top, corner.y),
      right: max(box.right, corner.x),
      bottom: max(box.bottom, corner.y),
    }
  }

  box
}

// Gives the polygon's pixels in an area, as spans that are one row high and don't overlap.
pub fn spans(corners: Corners, area: Rect) -> Spans {
  claim every x: Int, y: Int {
    result.will_give(x, y) == (area.covers(x, y) and contains(corners, x, y))
  }

  var waiting = edges_in(corners, area)
  waiting.sort_by(edge => -edge.top)
  Spans { area, sweep: Sweep { row: area.top, waiting } }
}

pub type Spans {
  area: Rect,
  sweep: Sweep,
  crossings: List<Int> = [],  // those of the row above the sweep's
  used: Size = 0,             // how many of them have been made into spans
}
  claim is_ascending(@crossings) and @used % 2 == 0
  claim @area.top <= @sweep.row
  claim @crossings.is_empty() or @area.top < @sweep.row <= @area.bottom

// Whether a pixel is in one of the spans that are still to come.
pub spec fn Spans.will_give(self, x: Int, y: Int) -> Bool {
  opaque
  passed = @crossings.count(crossing => crossing <= x)
  @area.covers(x, y)
    and if y >= @sweep.row {
      @sweep.edges_passed(x, y) % 2 == 1
    } else {
      y == @sweep.row - 1 and passed % 2 == 1 and passed > @used
    }
}

pub Spans is Iterator {
  inline fn next(edit self) -> Rect? {
    claim every x: Int, y: Int {
      Int((old self).will_give(x, y))
        == Int(@will_give(x, y)) + Int(result is some(span) and span.covers(x, y))
    }

    claim if result is some(span) {
      span.left < span.right and span.bottom == span.top + 1
    } else {
      every x: Int, y: Int { not @will_give(x, y) }
    }

    loop {
      invariant every x: Int, y: Int { @will_give(x, y) == (old self).will_give(x, y) }

      if @used < @crossings.size {
        span = @take_pair()
        if not span.is_empty() { return span }
      } else if @sweep.row < @area.bottom {
        @start_row()
      } else {
        return none
      }
    }
  }
}

inline fn Spans.take_pair(edit self) -> Rect {
  claim every x: Int, y: Int {
    Int((old self).will_give(x, y)) == Int(@will_give(x, y)) + Int(result.covers(x, y))
  }

  claim result.bottom == result.top + 1

  // Sides to the right of the area aren't followed, so the last span may have no end.
  (left, right) = (@crossings[@used], @crossings.get(@used + 1) else @area.right)
  prove every x: Int {
    if x < @area.right {
      (left <= x < right) == (@crossings.count(crossing => crossing <= x) == @used + 1)
    }
  }

  @used += 2
  Rect {
    left: max(left, @area.left),
    top: @sweep.row - 1,
    right: min(right, @area.right),
    bottom: @sweep.row,
  }
}

inline fn Spans.start_row(edit self) {
  proved require @used >= @crossings.size, @sweep.row < @area.bottom
  claim every x: Int, y: Int { @will_give(x, y) == (old self).will_give(x, y) }

  @sweep.cross_row(edit @crossings)
  @used = 0
}

spec fn is_ascending(numbers: [Int]) -> Bool {
  every j in 0..numbers.size, i in 0..j { numbers[i] <= numbers[j] }
}

// Moves down a polygon a row at a time, with the edges that cross that row.
type Sweep { row: Int, waiting: List<Edge>, active: List<Edge> = [] }
  claim every edge in @active { edge.top == @row }
  claim every edge in @waiting { edge.top >= @row }
  claim every j in 0..@waiting.size, i in 0..j { @waiting[i].top >= @waiting[j].top }

spec fn Sweep.edges_passed(self, x: Int, y: Int) -> Int {
  passed_among(@waiting, x, y) + passed_among(@active, x, y)
}

spec fn passed_among(edges: [Edge], x: Int, y: Int) -> Int {
  edges.count(edge => edge.is_passed(x, y))
}

// Lists where the edges cross the current row, and moves to the next.
inline fn Sweep.cross_row(edit self, edit crossings: List<Int>) {
  claim @row == old @row + 1 and is_ascending(crossings)
  claim every x: Int {
    crossings.count(crossing => crossing <= x) == (old self).edges_passed(x, old @row)
  }

  claim every x: Int, y: Int {
    if y >= @row { @edges_passed(x, y) == (old self).edges_passed(x, y) }
  }

  activate(edit @waiting, edit @active, @row)
  drop_finished(edit @active, @row)
  step_all(edit @active, @row, edit crossings)
  crossings.sort()
  @row += 1
}

inline fn activate(edit waiting: List<Edge>, edit active: List<Edge>, row: Int) {
  proved require every edge in active { edge.top == row }
  proved require every edge in waiting { edge.top >= row }
  proved require every j in 0..waiting.size, i in 0..j { waiting[i].top >= waiting[j].top }
  claim every edge in active { edge.top == row }
  claim every edge in waiting { edge.top > row }
  claim waiting.is_prefix_of(old waiting)
  claim every x: Int, y: Int {
    passed_among(waiting, x, y) + passed_among(active, x, y)
      == passed_among(old waiting, x, y) + passed_among(old active, x, y)
  }

  while waiting.last() is some(edge) and edge.top == row {
    active.push(edge)
    _ = waiting.pop()
  }
}

inline fn drop_finished(edit active: List<Edge>, row: Int) {
  proved require every edge in active { edge.top == row }
  claim every edge in active { edge.top == row < edge.bottom }
  claim every x: Int, y: Int {
    if y >= row { passed_among(active, x, y) == passed_among(old active, x, y) }
  }

  active.retain(edge => edge.bottom > row)
}

inline fn step_all(edit active: List<Edge>, row: Int, edit crossings: List<Int>) {
  proved require every edge in active { edge.top == row < edge.bottom }
  claim every edge in active { edge.top == row + 1 }
  claim every x: Int {
    crossings.count(crossing => crossing <= x) == passed_among(old active, x, row)
  }

  claim every x: Int, y: Int {
    if y > row { passed_among(active, x, y) == passed_among(old active, x, y) }
  }

  crossings.clear()
  for edit edge in active {
    crossings.push(edge.x)
    edge.step_down()
  }
}

// An edge that has yet to cross the rows from `top` up to `bottom`. In the first of them, `x` is
// the first pixel to its right. `remainder` is the part that was rounded off, out of `denominator`.
type Edge {
  top: Int,
  bottom: Int,
  x: Int,
  remainder: Int,
  x_step: Int,
  remainder_step: Int,
  denominator: Int,
}
  claim 0 <= @remainder < @denominator and 0 <= @remainder_step < @denominator

spec fn Edge.is_passed(self, x: Int, y: Int) -> Bool {
  @top <= y < @bottom and @is_at_or_left_of(x, y - @top)
}

spec fn Edge.is_at_or_left_of(self, x: Int, rows_down: Int) -> Bool {
  opaque
  @remainder + rows_down * (@x_step * @denominator + @remainder_step) < (x - @x + 1) * @denominator
}

// A side is only followed through the rows in which it crosses the area. To the right of that it
// affects no pixel, and to the left all that matters is whether a row has an odd number of sides.
fn edges_in(corners: Corners, area: Rect) -> List<Edge> {
  claim every edge in result { edge.top >= area.top }
  claim every x: Int, y: Int {
    if area.covers(x, y) {
      passed_among(result, x, y) % 2 == sides_passed(corners, corners.size, x, y) % 2
    }
  }

  if area.is_empty() { return [] }

  // How the number of sides to the left of the area changes at each of its rows.
  var changes = List.filled(area.height() + 1, 0)
  var edges = List<Edge>(), previous = corners[corners.size - 1]
  for at, corner in corners {
    invariant previous == corners[if at == 0 { corners.size - 1 } else { at - 1 }]
    invariant every x: Int, y: Int {
      if area.covers(x, y) {
        passed_among(edges, x, y) + changes[..y - area.top + 1].sum()
          == sides_passed(corners, at, x, y)
      }
    }

    (upper, lower) = if corner.y < previous.y { (corner, previous) } else { (previous, corner) }
    add_side(upper, lower, area, edit edges, edit changes)
    previous = corner
  }

  add_left_edges(changes, area, edit edges)
  edges
}

inline fn add_side(
  upper: Point,
  lower: Point,
  area: Rect,
  edit edges: List<Edge>,
  edit changes: [Int],
) {
  proved require changes.size == area.bottom - area.top + 1, area.left < area.right
  proved require every edge in edges { edge.top >= area.top }
  claim every edge in edges { edge.top >= area.top }
  claim every x: Int, y: Int {
    if area.covers(x, y) {
      passed_among(edges, x, y) + changes[..y - area.top + 1].sum()
        == passed_among(old edges, x, y)
          + (old changes)[..y - area.top + 1].sum()
          + Int(is_passed(upper, lower, x, y))
    }
  }

  (top, bottom) = (max(upper.y, area.top), min(lower.y, area.bottom))
  if top >= bottom { return }

  at_left = turning_row(upper, lower, area.left).clamp(top, bottom)
  at_right = turning_row(upper, lower, area.right - 1).clamp(top, bottom)
  (left_top, left_bottom) = if upper.x <= lower.x { (top, at_left) } else { (at_left, bottom) }
  changes[left_top - area.top] += 1
  changes[left_bottom - area.top] -= 1
  if at_left != at_right {
    edges.push(Edge.new(upper, lower, min(at_left, at_right), max(at_left, at_right)))
  }
}

// Returns the row in which a side gets past a column's center. Until then, that center is on or to
// the right of a side that leans right or is upright, and to the left of one that leans left.
inline fn turning_row(upper: Point, lower: Point, x: Int) -> Int {
  require upper.y < lower.y
  claim every y in upper.y..lower.y {
    is_on_or_right_of(upper, lower, x, y) == ((y < result) == (upper.x <= lower.x))
  }

  (dx, dy) = (lower.x - upper.x, lower.y - upper.y)
  if x < min(upper.x, lower.x) {
    return if dx >= 0 { upper.y } else { lower.y }
  }

  if x >= max(upper.x, lower.x) {
    return if dx >= 0 { lower.y } else { upper.y }
  }

  across = i128(2 * (x - upper.x) + 1) * dy
  rows = if dx > 0 {
    (across + dx).floor_div(2 * dx)
  } else {
    (-across - dx - 1).floor_div(-2 * dx)
  }

  upper.y + Int(rows)
}

// Adds an edge down the area's left for each run of rows that have an odd number of sides there.
fn add_left_edges(changes: [Int], area: Rect, edit edges: List<Edge>) {
  proved require changes.size == area.bottom - area.top + 1, area.top < area.bottom
  proved require every edge in edges { edge.top >= area.top }
  claim every edge in edges { edge.top >= area.top }
  claim every x: Int, y: Int {
    if area.covers(x, y) {
      passed_among(edges, x, y) % 2
        == (passed_among(old edges, x, y) + changes[..y - area.top + 1].sum()).floor_mod(2)
    }
  }

  var start: Int? = none
  for row in area.top..area.bottom {
    invariant (start is not none) == (changes[..row - area.top].sum().floor_mod(2) == 1)
    invariant if start is some(top) { area.top <= top < row }
    invariant every x: Int, y: Int {
      if area.covers(x, y) {
        passed_among(edges, x, y) + Int(start is some(top) and top <= y < row)
          == passed_among(old edges, x, y)
            + if y < row { changes[..y - area.top + 1].sum().floor_mod(2) } else { 0 }
      }
    }

    if changes[row - area.top] % 2 == 0 { continue }
    if start.take() is some(top) {
      edges.push(Edge.upright(area.left, top, row))
    } else {
      start = row
    }
  }

  if start is some(top) { edges.push(Edge.upright(area.left, top, area.bottom)) }
}

fn Edge.upright(left: Int, top: Int, bottom: Int) -> Edge {
  claim result.top == top
  claim every x: Int, y: Int { result.is_passed(x, y) == (top <= y < bottom and left <= x) }

  Edge { top, bottom, x: left, remainder: 0, x_step: 0, remainder_step: 0, denominator: 1 }
}

fn Edge.new(upper: Point, lower: Point, top: Int, bottom: Int) -> Edge {
  require upper.y <= top < bottom <= lower.y
  claim result.top == top
  claim every x: Int, y: Int {
    result.is_passed(x, y) == (top <= y < bottom and is_passed(upper, lower, x, y))
  }

  // Lengths are doubled, so that the centers of pixels are whole numbers.
  (dx, dy) = (lower.x - upper.x, lower.y - upper.y)
  denominator = 2 * dy
  numerator = i128(dx) * (2 * (top - upper.y) + 1) + dy - 1
  edge = Edge {
    top,
    bottom,
    x: upper.x + Int(numerator.floor_div(denominator)),
    remainder: Int(numerator.floor_mod(denominator)),
    x_step: (2 * dx).floor_div(denominator),
    remainder_step: (2 * dx).floor_mod(denominator),
    denominator,
  }

  prove edge.x_step * denominator + edge.remainder_step == 2 * dx

  edge
}

fn Edge.step_down(edit self) {
  claim @top == old @top + 1
  claim every x: Int {
    (old self).is_passed(x, old @top) == (old @top < @bottom and old @x <= x)
  }

  claim every x: Int, y: Int {
    if y >= @top { @is_passed(x, y) == (old self).is_passed(x, y) }
  }

  @top += 1
  @x += @x_step
  @remainder += @remainder_step
  if @remainder >= @denominator {
    @x += 1
    @remainder -= @denominator
  }
}
