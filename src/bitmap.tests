import random

// Rows of three words, the last of which is only partly used.
const whole = Rect.at(0, 0, 150, 4)

// Favors the columns on each side of a word's edge.
fn any_column(edit rng: random.Rng) -> Int {
  edges = [0, 1, 63, 64, 65, 127, 128, 129, 150]
  if rng.chance(0.5) { edges[rng.below(edges.size)] } else { rng.between(0, whole.right) }
}

fn any_area(edit rng: random.Rng) -> Rect {
  (x1, x2) = (any_column(edit rng), any_column(edit rng))
  (y1, y2) = (rng.between(0, whole.bottom), rng.between(0, whole.bottom))
  Rect { left: min(x1, x2), top: min(y1, y2), right: max(x1, x2), bottom: max(y1, y2) }
}

fn points_in(area: Rect) -> List<Point> {
  var points = List<Point>()
  for y in area.top..area.bottom {
    for x in area.left..area.right { points.push(Point { x, y }) }
  }

  points
}

fn bounds_of(points: [Point]) -> Rect {
  if points.is_empty() { return nowhere }
  (xs, ys) = (points.map(point => point.x).sorted(), points.map(point => point.y).sorted())
  Rect { left: xs[0], top: ys[0], right: xs[xs.size - 1] + 1, bottom: ys[ys.size - 1] + 1 }
}

// Returns a bitmap and a plain set, after the same areas were set and cleared in both.
fn any_bitmap(edit rng: random.Rng) -> (Bitmap, Set<Point>) {
  var bitmap = Bitmap.new(whole.right, whole.bottom), plain = Set<Point>()
  for _ in 0..rng.below(12) {
    area = any_area(edit rng)
    if rng.chance(0.7) {
      bitmap.set(area)
      plain.extend(points_in(area))
    } else {
      bitmap.clear(area)
      plain.retain(point => not area.has(point.x, point.y))
    }
  }

  (bitmap, plain)
}

test "a bitmap agrees with a plain set of points" (seed: u64) {
  var rng = random.new(seed)
  (bitmap, plain) = any_bitmap(edit rng)
  expect points_in(whole).all(point => bitmap.has(point.x, point.y) == plain.has(point))
  for _ in 0..8 {
    area = any_area(edit rng)
    expect bitmap.count(area) == points_in(area).count(point => plain.has(point))
    expect bitmap.unset_bounds(area)
      == bounds_of(points_in(area).filter(point => not plain.has(point)))
  }
}

test "bits are taken from another bitmap, at any offset" (seed: u64) {
  var rng = random.new(seed)
  (start, before) = any_bitmap(edit rng)
  noise = rng.bytes(whole.pixel_count())
  source = Bitmap.of(whole.right, whole.bottom, (x, y) => noise[y * whole.right + x] < 128)
  area = any_area(edit rng)
  offset = Point {
    x: rng.between(-area.left, whole.right - area.right),
    y: rng.between(-area.top, whole.bottom - area.bottom),
  }

  var added = copy start, kept = copy start, copied = copy start
  added.add_from(source, area, offset)
  kept.keep_from(source, area, offset)
  copied.copy_from(source, area)
  for point in points_in(whole) {
    (x, y, was_set) = (point.x, point.y, before.has(point))
    is_added = area.has(x, y) and source.has(x + offset.x, y + offset.y)
    expect added.has(x, y) == (was_set or is_added)
    expect kept.has(x, y) == (was_set and (is_added or not area.has(x, y)))
    expect copied.has(x, y)
      == if area.has(x, y) { noise[y * whole.right + x] < 128 } else { was_set }
  }
}

test "a part has just an area's pixels" (seed: u64) {
  var rng = random.new(seed)
  (bitmap, plain) = any_bitmap(edit rng)
  area = any_area(edit rng)
  part = bitmap.part(area)
  expect part.bounds.moved(area.corner()) == area
  for point in points_in(area) {
    expect part.has(point.x - area.left, point.y - area.top) == plain.has(point)
  }
}
