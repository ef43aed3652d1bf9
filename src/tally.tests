import random

test "it counts as the bitmap does, between any changes" (seed: u64) {
  var rng = random.new(seed)
  (width, height) = (rng.between(130, 400), rng.between(130, 400))
  var bitmap = Bitmap.new(width, height), tally = Tally.new(width, height)
  for _ in 0..100 {
    is_change = rng.chance(0.3)
    (x, y, side) =
      (rng.between(-100, width), rng.between(-100, height), if is_change { 150 } else { 500 })
    area = Rect.at(x, y, rng.below(side), rng.below(side)).intersection(bitmap.bounds)
    if is_change {
      if rng.chance(0.6) { bitmap.set(area) } else { bitmap.clear(area) }
      tally.forget(area)
    } else {
      expect tally.count(bitmap, area) == bitmap.count(area)
    }
  }
}
