import random

// Tries every top and bottom, and finds the widest run of columns that are set between them.
fn plain_largest_size(bitmap: Bitmap, area: Rect) -> Int {
  var largest = 0
  for top in area.top..area.bottom {
    for bottom in top + 1..=area.bottom {
      var width = 0
      for x in area.left..area.right {
        width += 1
        for y in top..bottom {
          if not bitmap.has(x, y) { width = 0 }
        }

        largest = max(largest, width * (bottom - top))
      }
    }
  }

  largest
}

test "it finds a rectangle that can't grow, and is nearly the largest" (seed: u64) {
  var rng = random.new(seed), bitmap = Bitmap.new(140, 8)
  for _ in 0..rng.below(30) {
    patch = Rect.at(rng.below(140), rng.below(8), rng.between(1, 100), rng.between(1, 8))
    if rng.chance(0.6) {
      bitmap.set(patch.intersection(Rect.at(0, 0, 140, 8)))
    } else {
      bitmap.clear(Rect.at(patch.left, patch.top, 1, 1))
    }
  }

  area = Rect {
    left: rng.below(70),
    top: rng.below(3),
    right: rng.between(70, 140),
    bottom: rng.between(5, 8),
  }

  found = find(bitmap, area).rect
  expect found.intersection(area) == found
  expect bitmap.count(found) == found.pixel_count()
  expect 5 * found.pixel_count() >= 4 * plain_largest_size(bitmap, area)
  if not found.is_empty() { expect not can_grow(found, bitmap, area) }
}

fn can_grow(rect: Rect, bitmap: Bitmap, area: Rect) -> Bool {
  grown = [
    Rect { ..rect, left: rect.left - 1 },
    Rect { ..rect, top: rect.top - 1 },
    Rect { ..rect, right: rect.right + 1 },
    Rect { ..rect, bottom: rect.bottom + 1 },
  ]
  grown.any(larger => larger.intersection(area) == larger and bitmap.is_full(larger))
}

test "a coarse search finds a rectangle that can't grow, if there's a large square" (seed: u64) {
  var rng = random.new(seed), bitmap = Bitmap.new(500, 400)
  area = Rect.at(rng.below(100), rng.below(100), rng.between(300, 400), 300)
  bitmap.set(Rect.at(area.left + rng.below(173), area.top + rng.below(173), 128, 128))
  for _ in 0..rng.below(30) {
    patch = Rect.at(rng.below(500), rng.below(400), rng.between(1, 150), rng.between(1, 150))
    bitmap.set(patch.intersection(bitmap.bounds))
  }

  found = try find_coarsely(bitmap, area)
  expect not found.is_empty() and found.is_inside(area) and bitmap.is_full(found)
  expect not can_grow(found, bitmap, area)
}

test "a tie goes to the middle" {
  stripes = Bitmap.of(9, 2, (x, _) => x % 2 == 0)
  expect find(stripes, Rect.at(0, 0, 9, 2)).rect == Rect.at(4, 0, 1, 2)
}

test "so does a near tie, at its full height" {
  stairs = Bitmap.of(9, 80, (x, y) => x % 2 == 0 and y < 66 + x)
  expect find(stairs, Rect.at(0, 0, 9, 80)).rect == Rect.at(4, 0, 1, 70)
}
