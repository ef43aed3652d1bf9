// Draws a display list.
import ./color { Color, Pixel }
import ./display_list { DisplayList, Mode }
import ./geometry { Point, Rect }
import ./polygon

// Returns the screen's pixels, row by row, after the list is drawn on a black one.
pub fn render(list: DisplayList) -> List<Pixel> {
  var screen = List.filled(list.width * list.height, Pixel(0))
  draw(list, edit screen)
  screen
}

pub fn draw(list: DisplayList, edit screen: [Pixel]) {
  require screen.size == list.width * list.height

  for op in list.ops {
    area = op.area
    match op.paint {
      :fill(color) => for y in area.top..area.bottom {
        paint_run(edit screen.chunk(y, list.width)[area.left..area.right], color, op.mode)
      }
      :polygon(color, corners) => for span in polygon.spans(corners, area) {
        paint_run(edit screen.chunk(span.top, list.width)[span.left..span.right], color, op.mode)
      }
      :image(texture, offset) => for y in area.top..area.bottom {
        colors = texture.row(y + offset.y)[area.left + offset.x..area.right + offset.x]
        paint_colors(edit screen.chunk(y, list.width)[area.left..area.right], colors, op.mode)
      }
      :screen_copy(offset) => copy_area(edit screen, list.width, area, offset)
    }
  }
}

// The source may overlap the area, so the rows go in an order that reads each before writing it.
fn copy_area(edit screen: [Pixel], width: Int, area: Rect, offset: Point) {
  for i in 0..area.height() {
    y = if offset.y >= 0 { area.top + i } else { area.bottom - 1 - i }
    to = y * width + area.left
    screen.copy_items(to + offset.y * width + offset.x, to, area.width())
  }
}

simd fn paint_run(edit run: [Pixel], color: Color, mode: Mode) {
  match mode {
    :copied => run.fill(color.rgb())
    :blended => for edit pixel in run { pixel = color.blend_over(pixel) }
  }
}

simd fn paint_colors(edit run: [Pixel], colors: [Color], mode: Mode) {
  require colors.size == run.size

  match mode {
    :copied => for x in 0..run.size { run[x] = colors[x].rgb() }
    :blended => for x in 0..run.size { run[x] = colors[x].blend_over(run[x]) }
  }
}
