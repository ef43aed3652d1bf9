// Counts how many times a list paints each pixel, and colors the counts for a heat map.
import ./color { Pixel }
import ./display_list { DisplayList }
import ./geometry { Rect }

// Returns the counts row by row. An operation costs the same however many pixels it has: only the
// corners of its rectangles are marked, and running sums fill them in at the end.
pub fn counts(list: DisplayList) -> List<i32> {
  var cells = List.filled(list.width * list.height, i32(0))
  for op in list.ops {
    op.each_rect(rect => mark_corners(edit cells, list.bounds(), rect))
  }

  var column_sums = List.filled(list.width, i32(0))
  for y in 0..list.height {
    var row_sum: i32 = 0
    for x, edit cell in cells.chunk(y, list.width) {
      row_sum += cell
      column_sums[x] += row_sum
      cell = column_sums[x]
    }
  }

  cells
}

// A mark affects the pixels below it and to its right, so one that's off the screen affects none.
fn mark_corners(edit cells: [i32], screen: Rect, rect: Rect) {
  marks = [
    (rect.left, rect.top, i32(1)),
    (rect.right, rect.top, i32(-1)),
    (rect.left, rect.bottom, i32(-1)),
    (rect.right, rect.bottom, i32(1)),
  ]

  for (x, y, change) in marks {
    if screen.has(x, y) { cells[y * screen.width() + x] += change }
  }
}

// The colors get brighter as they get hotter, so the map can be read without telling hues apart.
pub table Level | times: Str  | pixel: Pixel {
  black         | "0"         | 0x000000
  navy          | "1"         | 0x1c2461
  purple        | "2"         | 0x7b2382
  red           | "3"         | 0xd0384e
  orange        | "4"         | 0xf6821f
  yellow        | "5 to 7"    | 0xfad93b
  white         | "8 or more" | 0xffffff
}

pub table level(count: i32) -> Level {
  0     => :black
  1     => :navy
  2     => :purple
  3     => :red
  4     => :orange
  5..=7 => :yellow
  else  => :white
}

pub fn picture(counts: [i32]) -> List<Pixel> { counts.map(count => level(count).pixel) }
