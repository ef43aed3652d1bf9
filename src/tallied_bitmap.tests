import random

test "it counts as the bitmap does, between any changes" (seed: u64) {
  var rng = random.new(seed)
  (width, height) = (rng.between(130, 400), rng.between(130, 400))
  var bitmap = TalliedBitmap.new(width, height)
  stripes = Bitmap.of(width, height, (x, y) => (x + y) % 7 < 3)
  for _ in 0..100 {
    is_change = rng.chance(0.3)
    (x, y, side) =
      (rng.between(-100, width), rng.between(-100, height), if is_change { 150 } else { 500 })
    area = Rect.at(x, y, rng.below(side), rng.below(side)).intersection(stripes.bounds)
    if not is_change {
      expect bitmap.count(area) == bitmap.pixels.count(area)
      continue
    }

    origin = Point { x: 0, y: 0 }
    match rng.below(7) {
      0..=2 => bitmap.set(area)
      3 => bitmap.clear(area)
      4 => bitmap.add_from(stripes, area, origin)
      5 => bitmap.keep_from(stripes, area, origin)
      else =>
        bitmap.set_polygon([origin, Point { x: width, y: 0 }, Point { x: 0, y: height }], area)
    }
  }
}
