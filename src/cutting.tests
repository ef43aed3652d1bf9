import random

const square = Rect.at(0, 0, 10, 10)

fn cut_in_full(area: Rect, holes: Bitmap, piece_cost: Int) -> List<Rect> {
  var allowance = Allowance.new()
  around_holes(area, holes, holes, piece_cost, :unlimited, edit allowance)
}

test "a hole is cut out only if it pays for the extra pieces" {
  hole = Bitmap.of(10, 10, (x, y) => Rect.at(2, 3, 6, 4).has(x, y))
  frame = [Rect.at(0, 0, 10, 3), Rect.at(0, 3, 2, 4), Rect.at(8, 3, 2, 4), Rect.at(0, 7, 10, 3)]
  expect cut_in_full(square, hole, 7) == frame
  expect cut_in_full(square, hole, 8) == [square]
}

test "if pieces cost nothing, they hold just the needed pixels" (seed: u64, density: u8) {
  var rng = random.new(seed)
  noise = rng.bytes(100)
  holes = Bitmap.of(10, 10, (x, y) => noise[10 * y + x] < density)
  pieces = cut_in_full(square, holes, 0)
  expect pieces.sum(piece => piece.pixel_count()) == 100 - holes.count(square)
}

test "once the allowance is spent, limited paint is only cut around large holes" {
  (area, large, small) =
    (Rect.at(0, 0, 300, 300), Rect.at(9, 9, 130, 140), Rect.at(200, 200, 50, 50))
  holes = Bitmap.of(300, 300, (x, y) => large.has(x, y) or small.has(x, y))
  var allowance = Allowance.new(steps: 1)
  for effort in [Effort.unlimited, :limited, :limited, :unlimited] {
    pieces = around_holes(area, holes, holes, 256, effort, edit allowance)
    saved = if effort is :limited { 18_200 } else { 20_700 }
    expect pieces.sum(piece => piece.pixel_count()) == area.pixel_count() - saved
  }
}
