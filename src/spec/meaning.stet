// What a list draws, one pixel at a time, as README.md describes it. The claims about trimming and
// rendering are written in these terms. None of this is built into the program.
import ../color { Color, Pixel, fade }
import ../display_list { Mode, Op, Paint }
import ../polygon

// Whatever is on the screen before a list is drawn, row by row.
pub spec data Screen { width: Int, pixels: [Pixel] }

pub spec fn pixel_at(pixels: [Pixel], width: Int, x: Int, y: Int) -> Pixel {
  opaque
  if 0 <= x < width { pixels.get(y * width + x) else 0 } else { 0 }
}

// Returns a pixel's color after some operations are drawn on a screen.
pub spec fn pixel_after(ops: [Op], start: Screen, x: Int, y: Int) -> Pixel {
  claim result <= 0xff_ffff

  op = ops.last() else return pixel_at(start.pixels, start.width, x, y) % 0x100_0000
  earlier = ops[..ops.size - 1]
  if op.paint is :unlayer {
    first = open_layer(earlier)
    if first >= 0 and earlier[first].area.covers(x, y) {
      beneath = pixel_after(earlier[..first], start, x, y)
      return faded(pixel_after(earlier, start, x, y), beneath, opacity_of(earlier[first]))
    }
  }

  if not is_paint(op) or not writes(op, x, y) { return pixel_after(earlier, start, x, y) }
  if op.paint is :screen_copy(offset) {
    return pixel_after(earlier, start, x + offset.x, y + offset.y)
  }

  painted(color_of(op.paint, x, y), op.mode, pixel_after(earlier, start, x, y))
}

pub spec fn painted(color: Color, mode: Mode, below: Pixel) -> Pixel {
  opaque

  claim result <= 0xff_ffff
  claim if color.is_opaque() { result == color.rgb() }
  claim if mode is :blended and color.alpha() == 0 and below <= 0xff_ffff { result == below }

  match mode {
    :copied => color.rgb()
    :blended => color.blend_over(below)
  }
}

pub spec fn faded(drawn: Pixel, beneath: Pixel, opacity: u8) -> Pixel {
  opaque

  claim result <= 0xff_ffff
  claim if opacity == 255 and drawn <= 0xff_ffff { result == drawn }
  claim if (opacity == 0 or drawn == beneath) and beneath <= 0xff_ffff { result == beneath }

  fade(drawn, beneath, opacity)
}

// Returns the position of the innermost layer that's still open after some operations, or else -1.
pub spec fn open_layer(ops: [Op]) -> Int {
  decreases ops.size
  claim -1 <= result < ops.size
  claim if result >= 0 { ops[result].paint is :layer(_) }

  op = ops.last() else return -1
  earlier = ops[..ops.size - 1]
  match op.paint {
    :layer(_) => earlier.size
    :unlayer => open_layer(earlier[..max(open_layer(earlier), 0)])
    else => open_layer(earlier)
  }
}

// The same, of the layers whose opacity is below 255.
pub spec fn fading_layer(ops: [Op]) -> Int {
  decreases ops.size
  claim -1 <= result < ops.size

  first = open_layer(ops)
  if first >= 0 and opacity_of(ops[first]) == 255 { fading_layer(ops[..first]) } else { first }
}

// Whether a layer of opacity 0 is still open after some operations.
pub spec fn is_erasing(ops: [Op]) -> Bool {
  decreases ops.size

  first = open_layer(ops)
  first >= 0 and (opacity_of(ops[first]) == 0 or is_erasing(ops[..first]))
}

// Returns what follows the end of the layer that some operations begin inside.
pub spec fn after_layer(ops: [Op]) -> [Op] {
  decreases ops.size
  claim result.size <= ops.size

  op = ops.first() else return ops
  match op.paint {
    :layer(_) => after_layer(after_layer(ops[1..]))
    :unlayer => ops[1..]
    else => after_layer(ops[1..])
  }
}

pub spec fn is_paint(op: Op) -> Bool { op.paint is not :layer(_) | :unlayer }

pub spec fn opacity_of(layer: Op) -> u8 {
  if layer.paint is :layer(opacity) { opacity } else { 255 }
}

// A layer counts as writing each pixel of its area once, and its `unlayer` as writing none.
pub spec fn writes(op: Op, x: Int, y: Int) -> Bool {
  op.area.covers(x, y) and is_in_shape(op.paint, x, y)
}

pub spec fn is_in_shape(paint: Paint, x: Int, y: Int) -> Bool {
  if paint is :polygon(_, corners) {
    polygon.contains(corners, x, y)
  } else {
    paint is not :unlayer
  }
}

pub spec fn times_written(ops: [Op], x: Int, y: Int) -> Int { ops.count(op => writes(op, x, y)) }

// What a screen copy paints is opaque, and its color is left to `pixel_after`. A layer has no paint
// of its own.
pub spec fn color_of(paint: Paint, x: Int, y: Int) -> Color {
  match paint {
    :fill(color) | :polygon(color, _) => color
    :image(texture, offset) => texture.color_at(x + offset.x, y + offset.y)
    :screen_copy(_) => Color { rgba: 0xff }
    :layer(_) | :unlayer => Color { rgba: 0 }
  }
}

// Whether an operation paints a pixel, other than by blending clear paint or copying it onto
// itself.
pub spec fn affects(op: Op, x: Int, y: Int) -> Bool {
  is_idle = match op.paint {
    :screen_copy(offset) => offset.x == 0 and offset.y == 0
    :layer(_) | :unlayer => true
    else => op.mode is :blended and color_of(op.paint, x, y).alpha() == 0
  }

  writes(op, x, y) and not is_idle
}

pub spec fn writes_opaquely(op: Op, x: Int, y: Int) -> Bool {
  writes(op, x, y) and color_of(op.paint, x, y).is_opaque()
}

pub spec fn reads(op: Op, x: Int, y: Int) -> Bool {
  op.paint is :screen_copy(offset) and op.area.covers(x - offset.x, y - offset.y)
}

// Whether some operations cover a pixel with opaque paint before any of them reads it. A layer
// lets a pixel show through its contents, so that has to be covered after the layer too.
pub spec fn hides(ops: [Op], x: Int, y: Int) -> Bool {
  decreases ops.size

  op = ops.first() else return false
  if op.paint is :layer(_) and writes(op, x, y) and not hides(after_layer(ops[1..]), x, y) {
    return false
  }

  not reads(op, x, y) and (writes_opaquely(op, x, y) or hides(ops[1..], x, y))
}
