// Counts a bitmap's set pixels in large areas, by remembering the count of each tile.
import ./bitmap { Bitmap }
import ./geometry { Rect }

// A tile is one word wide.
const tile_side = 64

// Counting tiles takes about this many times as long as counting the same pixels in rows.
const recount_cost = 4

pub type Tally {
  tiles_per_row: Size,
  counts: List<Int?>,

  // How many pixels to count in rows before tiles are used again, since they may keep changing.
  delay: Int = 0,
}

pub fn Tally.new(width: Size, height: Size) -> Tally {
  tiles_per_row = width.ceil_div(tile_side)
  Tally { tiles_per_row, counts: List.filled(tiles_per_row * height.ceil_div(tile_side), none) }
}

// This has to be called for each area of the bitmap that changes.
pub fn Tally.forget(edit self, area: Rect) {
  @delay += recount_cost * area.pixel_count()
  tiles = tiles_under(area)
  for row in tiles.top..tiles.bottom {
    @counts.chunk(row, @tiles_per_row)[tiles.left..tiles.right].fill(none)
  }
}

pub fn Tally.count(edit self, bitmap: Bitmap, area: Rect) -> Int {
  @delay = max(@delay - area.pixel_count(), 0)
  if @delay > 0 or min(area.width(), area.height()) < 2 * tile_side { return bitmap.count(area) }

  tiles = tiles_under(area)
  var total = 0
  for row in tiles.top..tiles.bottom {
    for column in tiles.left..tiles.right {
      tile = Rect.at(column * tile_side, row * tile_side, tile_side, tile_side)
      edit known = @counts[row * @tiles_per_row + column]
      in_tile = known else bitmap.count(tile.intersection(bitmap.bounds))
      known = in_tile
      if in_tile == 0 { continue }

      total += if tile.is_inside(area) { in_tile } else { bitmap.count(tile.intersection(area)) }
    }
  }

  total
}

fn tiles_under(area: Rect) -> Rect {
  Rect {
    left: area.left / tile_side,
    top: area.top / tile_side,
    right: area.right.ceil_div(tile_side),
    bottom: area.bottom.ceil_div(tile_side),
  }
}
