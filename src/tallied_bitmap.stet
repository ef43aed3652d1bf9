// A bitmap that's quick to count in large areas, since it remembers the count of each tile.
import ./bitmap { Bitmap }
import ./geometry { Point, Rect }
import ./polygon { Corners }

// A tile is one word wide.
const tile_side = 64

// Counting tiles takes about this many times as long as counting the same pixels in rows.
const recount_cost = 4

// Only the methods below can change `pixels`, and each forgets the tiles that it touches.
pub type TalliedBitmap {
  pub readonly pixels: Bitmap,
  tiles_per_row: Size,
  counts: List<Int?>,

  // How many pixels to count in rows before tiles are used again, since they may keep changing.
  delay: Int = 0,
}

pub fn TalliedBitmap.new(width: Size, height: Size) -> TalliedBitmap {
  tiles_per_row = width.ceil_div(tile_side)
  counts: List<Int?> = List.filled(tiles_per_row * height.ceil_div(tile_side), none)
  TalliedBitmap { pixels: Bitmap.new(width, height), tiles_per_row, counts }
}

pub fn TalliedBitmap.set(edit self, area: Rect) {
  @pixels.set(area)
  @forget(area)
}

pub fn TalliedBitmap.clear(edit self, area: Rect) {
  @pixels.clear(area)
  @forget(area)
}

pub fn TalliedBitmap.add_from(edit self, source: Bitmap, area: Rect, offset: Point) {
  @pixels.add_from(source, area, offset)
  @forget(area)
}

pub fn TalliedBitmap.keep_from(edit self, source: Bitmap, area: Rect, offset: Point) {
  @pixels.keep_from(source, area, offset)
  @forget(area)
}

// Sets the pixels of a polygon that are in an area.
pub fn TalliedBitmap.set_polygon(edit self, corners: Corners, area: Rect) {
  set_spans(edit @pixels, corners, area)
  @forget(area)
}

fn set_spans(edit bitmap: Bitmap, corners: Corners, area: Rect) {
  claim every x: Int, y: Int {
    bitmap.is_set(x, y)
      == ((old bitmap).is_set(x, y) or (area.covers(x, y) and polygon.contains(corners, x, y)))
  }

  for span in polygon.spans(corners, area) {
    invariant every x: Int, y: Int {
      is_inside = area.covers(x, y) and polygon.contains(corners, x, y)
      (is_inside or not _rest.will_give(x, y))
        and bitmap.is_set(x, y)
          == ((old bitmap).is_set(x, y) or (is_inside and not _rest.will_give(x, y)))
    }

    bitmap.set(span)
  }
}

fn TalliedBitmap.forget(edit self, area: Rect) {
  @delay += recount_cost * area.pixel_count()
  tiles = tiles_under(area)
  for row in tiles.top..tiles.bottom {
    @counts.chunk(row, @tiles_per_row)[tiles.left..tiles.right].fill(none)
  }
}

// Gives what `pixels.count` does.
pub fn TalliedBitmap.count(edit self, area: Rect) -> Int {
  @delay = max(@delay - area.pixel_count(), 0)
  if @delay > 0 or min(area.width(), area.height()) < 2 * tile_side { return @pixels.count(area) }

  tiles = tiles_under(area)
  var total = 0
  for row in tiles.top..tiles.bottom {
    for column in tiles.left..tiles.right {
      tile = Rect.at(column * tile_side, row * tile_side, tile_side, tile_side)
      edit known = @counts[row * @tiles_per_row + column]
      in_tile = known else @pixels.count(tile.intersection(@pixels.bounds))
      known = in_tile
      if in_tile == 0 { continue }

      total += if tile.is_inside(area) { in_tile } else { @pixels.count(tile.intersection(area)) }
    }
  }

  total
}

fn tiles_under(area: Rect) -> Rect {
  Rect {
    left: area.left / tile_side,
    top: area.top / tile_side,
    right: area.right.ceil_div(tile_side),
    bottom: area.bottom.ceil_div(tile_side),
  }
}
