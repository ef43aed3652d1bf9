// Finds the pixels of a polygon, by the even-odd rule. A pixel belongs to it if its center does,
// and a center that's exactly on an edge counts as lying to the right of that edge.
//
// The arithmetic is exact, so a clip never changes which of the remaining pixels are painted.
// Trimming depends on that.
import ./geometry { Point, Rect }

pub type Corners = List<Point> where it.size >= 3

pub fn bounds(corners: Corners) -> Rect {
  var box = Rect.at(corners[0].x, corners[0].y, 0, 0)
  for corner in corners {
    box = Rect {
      left: min(box.left, corner.x),
      top: min(box.top, corner.y),
      right: max(box.right, corner.x),
      bottom: max(box.bottom, corner.y),
    }
  }

  box
}

// Visits the polygon's pixels in an area, as spans that are one row high and don't overlap.
pub fn each_span(corners: Corners, area: Rect, visit: fn(Rect)) {
  var waiting = edges_in(corners, area), active = List<Edge>(), crossings = List<Int>()
  waiting.sort_by(edge => -edge.top)
  for y in area.top..area.bottom {
    while waiting.last() is some(edge) and edge.top == y {
      active.push(edge)
      _ = waiting.pop()
    }

    active.retain(edge => edge.bottom > y)
    crossings.clear()
    for edit edge in active {
      crossings.push(edge.x)
      edge.step_down()
    }

    crossings.sort()
    for i in 0..crossings.size by 2 {
      (left, right) = (max(crossings[i], area.left), min(crossings[i + 1], area.right))
      if left < right { visit(Rect { left, top: y, right, bottom: y + 1 }) }
    }
  }
}

// An edge that crosses the rows from `top` up to `bottom`. In the current row, `x` is the first
// pixel to its right. `remainder` is the part that was rounded off, out of `denominator`.
type Edge {
  top: Int,
  bottom: Int,
  x: Int,
  remainder: Int,
  x_step: Int,
  remainder_step: Int,
  denominator: Int,
}

fn edges_in(corners: Corners, area: Rect) -> List<Edge> {
  var edges = List<Edge>(), previous = corners[corners.size - 1]
  for corner in corners {
    (upper, lower) = if corner.y < previous.y { (corner, previous) } else { (previous, corner) }
    (top, bottom) = (max(upper.y, area.top), min(lower.y, area.bottom))
    if top < bottom { edges.push(Edge.new(upper, lower, top, bottom)) }
    previous = corner
  }

  edges
}

fn Edge.new(upper: Point, lower: Point, top: Int, bottom: Int) -> Edge {
  require upper.y < lower.y

  // Lengths are doubled, so that the centers of pixels are whole numbers.
  (dx, dy) = (lower.x - upper.x, lower.y - upper.y)
  denominator = 2 * dy
  numerator = i128(dx) * (2 * (top - upper.y) + 1) + dy - 1
  Edge {
    top,
    bottom,
    x: upper.x + Int(numerator.floor_div(denominator)),
    remainder: Int(numerator.floor_mod(denominator)),
    x_step: (2 * dx).floor_div(denominator),
    remainder_step: (2 * dx).floor_mod(denominator),
    denominator,
  }
}

fn Edge.step_down(edit self) {
  @x += @x_step
  @remainder += @remainder_step
  if @remainder >= @denominator {
    @x += 1
    @remainder -= @denominator
  }
}
