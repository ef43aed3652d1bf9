// Draws a display list.
import ./color { Color, Pixel, fade }
import ./display_list { DisplayList, Mode, Op }
import ./geometry { Point, Rect }
import ./polygon { Corners }
import ./texture { Texture }
import ./spec/meaning { Screen, faded, opacity_of, open_layer, painted, pixel_after, pixel_at }

// Returns the screen's pixels, row by row, after the list is drawn on a black one.
pub fn render(list: DisplayList) -> List<Pixel> {
  claim result.size == list.width * list.height
  claim every y in 0..list.height, x in 0..list.width {
    black = Screen { width: list.width, pixels: range_list(0, result.size).map(_ => Pixel(0)) }
    pixel_at(result, list.width, x, y) == pixel_after(list.ops, black, x, y)
  }

  var screen = List.filled(list.width * list.height, Pixel(0))
  draw(list, edit screen)
  screen
}

pub fn draw(list: DisplayList, edit screen: [Pixel]) {
  require screen.size == list.width * list.height
  proved require every pixel in screen { pixel <= 0xff_ffff }
  claim shows(screen, list.bounds(), list.ops, Screen { width: list.width, pixels: old screen })

  spec start = Screen { width: list.width, pixels: old screen }
  var layers = List<OpenLayer>()
  for index, op in list.ops {
    invariant shows(screen, list.bounds(), list.ops[..index], start)
    invariant are_open(layers, list.ops[..index], list.bounds(), start)

    match op.paint {
      :fill(color) => fill_area(edit screen, list.width, op.area, color, op.mode)
      :polygon(color, corners) =>
        fill_polygon(edit screen, list.width, op.area, corners, color, op.mode)
      :image(texture, offset) =>
        draw_image(edit screen, list.width, op.area, texture, offset, op.mode)
      :screen_copy(offset) => copy_area(edit screen, list.bounds(), op.area, offset)
      :layer(opacity) => {
        beneath = pixels_in(screen, list.width, op.area)
        layers.push(OpenLayer { area: op.area, opacity, beneath })
      }
      :unlayer => {
        layer = layers.pop() else panic("a layer is open")
        fade_area(edit screen, list.width, layer.area, layer.beneath, layer.opacity)
      }
    }
  }
}

// These are the layers that are open after some operations, from the outermost in.
spec fn are_open(layers: [OpenLayer], ops: [Op], bounds: Rect, start: Screen) -> Bool {
  first = open_layer(ops)
  layer = layers.last() else return first < 0
  first >= 0
    and layer.area == ops[first].area
    and layer.opacity == opacity_of(ops[first])
    and remembers(layer, ops[..first], bounds, start)
    and are_open(layers[..layers.size - 1], ops[..first], bounds, start)
}

spec fn remembers(layer: OpenLayer, ops: [Op], bounds: Rect, start: Screen) -> Bool {
  every x: Int, y: Int {
    if layer.area.covers(x, y) and bounds.covers(x, y) {
      pixel_in(layer.beneath, layer.area, x, y) == pixel_after(ops, start, x, y)
    }
  }
}

spec fn pixel_in(pixels: [Pixel], area: Rect, x: Int, y: Int) -> Pixel {
  pixel_at(pixels, area.right - area.left, x - area.left, y - area.top)
}

// `beneath` has the pixels that were in the area when the layer was opened, row by row.
type OpenLayer { area: Rect, opacity: u8, beneath: List<Pixel> }

spec fn shows(screen: [Pixel], bounds: Rect, ops: [Op], start: Screen) -> Bool {
  every x: Int, y: Int {
    if bounds.covers(x, y) {
      pixel_at(screen, bounds.right, x, y) == pixel_after(ops, start, x, y)
    }
  }
}

inline fn fill_area(edit screen: [Pixel], width: Size, area: Rect, color: Color, mode: Mode) {
  claim every x: Int, y: Int {
    below = pixel_at(old screen, width, x, y)
    pixel_at(screen, width, x, y)
      == if area.covers(x, y) { painted(color, mode, below) } else { below }
  }

  for row in area.top..area.bottom {
    invariant every x: Int, y: Int {
      below = pixel_at(old screen, width, x, y)
      pixel_at(screen, width, x, y)
        == if area.covers(x, y) and y < row { painted(color, mode, below) } else { below }
    }

    paint_run(edit screen.chunk(row, width)[area.left..area.right], color, mode)
  }
}

fn fill_polygon(
  edit screen: [Pixel],
  width: Size,
  area: Rect,
  corners: Corners,
  color: Color,
  mode: Mode,
) {
  claim every x: Int, y: Int {
    below = pixel_at(old screen, width, x, y)
    pixel_at(screen, width, x, y)
      == if area.covers(x, y) and polygon.contains(corners, x, y) {
        painted(color, mode, below)
      } else {
        below
      }
  }

  for span in polygon.spans(corners, area) {
    invariant every x: Int, y: Int {
      below = pixel_at(old screen, width, x, y)
      is_inside = area.covers(x, y) and polygon.contains(corners, x, y)
      (is_inside or not _rest.will_give(x, y))
        and pixel_at(screen, width, x, y)
          == if is_inside and not _rest.will_give(x, y) {
            painted(color, mode, below)
          } else {
            below
          }
    }

    fill_area(edit screen, width, span, color, mode)
  }
}

fn draw_image(
  edit screen: [Pixel],
  width: Size,
  area: Rect,
  texture: Texture,
  offset: Point,
  mode: Mode,
) {
  claim every x: Int, y: Int {
    below = pixel_at(old screen, width, x, y)
    color = texture.color_at(x + offset.x, y + offset.y)
    pixel_at(screen, width, x, y)
      == if area.covers(x, y) { painted(color, mode, below) } else { below }
  }

  for row in area.top..area.bottom {
    invariant every x: Int, y: Int {
      below = pixel_at(old screen, width, x, y)
      color = texture.color_at(x + offset.x, y + offset.y)
      pixel_at(screen, width, x, y)
        == if area.covers(x, y) and y < row { painted(color, mode, below) } else { below }
    }

    colors = texture.row(row + offset.y)[area.left + offset.x..area.right + offset.x]
    paint_colors(edit screen.chunk(row, width)[area.left..area.right], colors, mode)
  }
}

// The source may overlap the area, so the rows go in an order that reads each before writing it.
fn copy_area(edit screen: [Pixel], bounds: Rect, area: Rect, offset: Point) {
  require bounds.left == 0, area.is_inside(bounds), area.moved(offset).is_inside(bounds)
  spec width = bounds.right
  claim every x: Int, y: Int {
    pixel_at(screen, width, x, y)
      == if area.covers(x, y) {
        pixel_at(old screen, width, x + offset.x, y + offset.y)
      } else {
        pixel_at(old screen, width, x, y)
      }
  }

  if area.is_empty() { return }
  for i in 0..area.height() {
    invariant every x: Int, y: Int {
      is_done = area.covers(x, y)
        and if offset.y >= 0 { y < area.top + i } else { y >= area.bottom - i }
      pixel_at(screen, width, x, y)
        == if is_done {
          pixel_at(old screen, width, x + offset.x, y + offset.y)
        } else {
          pixel_at(old screen, width, x, y)
        }
    }

    row = if offset.y >= 0 { area.top + i } else { area.bottom - 1 - i }
    to = row * bounds.right + area.left
    spec before = screen
    screen.copy_items(to + offset.y * bounds.right + offset.x, to, area.width())
    prove every x in area.left..area.right {
      pixel_at(screen, width, x, row) == pixel_at(before, width, x + offset.x, row + offset.y)
    }
  }
}

fn pixels_in(screen: [Pixel], width: Size, area: Rect) -> List<Pixel> {
  claim every x: Int, y: Int {
    if area.covers(x, y) {
      pixel_in(result, area, x, y) == pixel_at(screen, width, x, y)
    }
  }

  var pixels = List<Pixel>()
  pixels.reserve(area.pixel_count())
  for row in area.top..area.bottom {
    invariant pixels.size == (row - area.top) * (area.right - area.left)
    invariant every x: Int, y: Int {
      if area.covers(x, y) and y < row {
        pixel_in(pixels, area, x, y) == pixel_at(screen, width, x, y)
      }
    }

    pixels.extend(screen.chunk(row, width)[area.left..area.right])
  }

  pixels
}

fn fade_area(edit screen: [Pixel], width: Size, area: Rect, beneath: [Pixel], opacity: u8) {
  claim every x: Int, y: Int {
    drawn = pixel_at(old screen, width, x, y)
    pixel_at(screen, width, x, y)
      == if area.covers(x, y) {
        faded(drawn, pixel_in(beneath, area, x, y), opacity)
      } else {
        drawn
      }
  }

  for row in area.top..area.bottom {
    invariant every x: Int, y: Int {
      drawn = pixel_at(old screen, width, x, y)
      pixel_at(screen, width, x, y)
        == if area.covers(x, y) and y < row {
          faded(drawn, pixel_in(beneath, area, x, y), opacity)
        } else {
          drawn
        }
    }

    below = beneath.chunk(row - area.top, area.width())
    fade_run(edit screen.chunk(row, width)[area.left..area.right], below, opacity)
  }
}

simd fn fade_run(edit run: [Pixel], beneath: [Pixel], opacity: u8) {
  require beneath.size == run.size
  claim every x in 0..run.size { run[x] == faded((old run)[x], beneath[x], opacity) }

  for x in 0..run.size { run[x] = fade(run[x], beneath[x], opacity) }
}

simd fn paint_run(edit run: [Pixel], color: Color, mode: Mode) {
  claim every x in 0..run.size { run[x] == painted(color, mode, (old run)[x]) }

  match mode {
    :copied => run.fill(color.rgb())
    :blended => for edit pixel in run { pixel = color.blend_over(pixel) }
  }
}

simd fn paint_colors(edit run: [Pixel], colors: [Color], mode: Mode) {
  require colors.size == run.size
  claim every x in 0..run.size { run[x] == painted(colors[x], mode, (old run)[x]) }

  match mode {
    :copied => for x in 0..run.size { run[x] = colors[x].rgb() }
    :blended => for x in 0..run.size { run[x] = colors[x].blend_over(run[x]) }
  }
}
