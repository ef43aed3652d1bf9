import random

const square = Rect.at(0, 0, 10, 10)

test "a hole is cut out only if it pays for the extra pieces" {
  hole = Bitmap.of(10, 10, (x, y) => Rect.at(2, 3, 6, 4).has(x, y))
  frame = [Rect.at(0, 0, 10, 3), Rect.at(0, 3, 2, 4), Rect.at(8, 3, 2, 4), Rect.at(0, 7, 10, 3)]
  expect around_holes(square, hole, hole, 7) == frame
  expect around_holes(square, hole, hole, 8) == [square]
}

test "if pieces cost nothing, they hold just the needed pixels" (seed: u64, density: u8) {
  var rng = random.new(seed)
  noise = rng.bytes(100)
  holes = Bitmap.of(10, 10, (x, y) => noise[10 * y + x] < density)
  pieces = around_holes(square, holes, holes, 0)
  expect pieces.sum(piece => piece.pixel_count()) == 100 - holes.count(square)
}
