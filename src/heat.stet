// Counts how many times a list paints each pixel, and colors the counts for a heat map.
import ./color { Color, Pixel }
import ./display_list { DisplayList }
import ./geometry { Rect }

// Returns the counts row by row. An operation costs the same however many pixels it has: only the
// corners of its rectangles are marked, and running sums fill them in at the end.
pub fn counts(list: DisplayList) -> List<i32> {
  var cells = List.filled(list.width * list.height, i32(0))
  for op in list.ops {
    op.each_rect(rect => mark_corners(edit cells, list.bounds(), rect))
  }

  var column_sums = List.filled(list.width, i32(0))
  for y in 0..list.height {
    var row_sum: i32 = 0
    for x, edit cell in cells.chunk(y, list.width) {
      row_sum += cell
      column_sums[x] += row_sum
      cell = column_sums[x]
    }
  }

  cells
}

// A mark affects the pixels below it and to its right, so one that's off the screen affects none.
fn mark_corners(edit cells: [i32], screen: Rect, rect: Rect) {
  marks = [
    (rect.left, rect.top, i32(1)),
    (rect.right, rect.top, i32(-1)),
    (rect.left, rect.bottom, i32(-1)),
    (rect.right, rect.bottom, i32(1)),
  ]

  for (x, y, change) in marks {
    if screen.has(x, y) { cells[y * screen.width() + x] += change }
  }
}

// A level has its own color at its lowest count, and shades toward the next level's above that. The
// scale is fixed so that two maps can be compared, and it gets brighter as it gets hotter so that a
// map can be read without telling hues apart.
pub table Level | lowest: Int | pixel: Pixel {
  black         | 0           | 0x000000
  navy          | 1           | 0x141c58
  purple        | 3           | 0x7b2382
  red           | 6           | 0xd0384e
  orange        | 9           | 0xf6821f
  yellow        | 12          | 0xfad93b
  white         | 24          | 0xffffff
}

pub fn Level.of(count: Int) -> Level {
  Level.all.last_where(level => level.lowest <= count) else panic("a count isn't negative")
}

fn Level.next(self) -> Level? { Level.all.get(Int(self) + 1) }

// Describes the counts that a level stands for.
pub fn Level.times(self) -> Text {
  next = @next() else return "{@lowest} or more"
  if next.lowest == @lowest + 1 { "{@lowest}" } else { "{@lowest} to {next.lowest - 1}" }
}

fn shade(count: Int) -> Pixel {
  level = Level.of(count)
  next = level.next() else return level.pixel
  alpha = 255 * (count - level.lowest) / (next.lowest - level.lowest)
  Color { rgba: (next.pixel << 8) | u32(alpha) }.blend_over(level.pixel)
}

// Higher counts look the same as this one.
const hottest = Level.white.lowest

pub fn picture(counts: [i32]) -> List<Pixel> {
  shades = List.filled_by(hottest + 1, shade)
  counts.map(count => shades[min(Int(count), hottest)])
}

// Returns how many pixels are at each level.
pub fn pixels_by_level(counts: [i32]) -> List<Int> {
  var by_count = List.filled(hottest + 1, 0), by_level = List.filled(Level.all.size, 0)
  for count in counts { by_count[min(Int(count), hottest)] += 1 }
  for count, pixels in by_count { by_level[Int(Level.of(count))] += pixels }
  by_level
}
