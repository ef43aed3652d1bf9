// Writes a display list in the format that the parser reads.
import ./display_list { DisplayList, Op }
import ./geometry { Point, Rect }
import ./polygon
import ./texture { Texture }

// Passes the text to `add` a piece at a time. Paint with no area is left out.
pub fn write<E>(list: DisplayList, add: fn([u8]) fails E) {
  add("screen {list.width} {list.height}\n")
  var written_textures = Set<Text>()
  for op in list.ops {
    if op.area.is_empty() and op.paint is not :layer(_) | :unlayer { continue }
    if op.paint is :image(texture, _) and not written_textures.has(texture.name) {
      written_textures.add(texture.name)
      write_texture(texture, add)
    }

    add(op_text(list, op))
  }
}

pub fn text(list: DisplayList) -> Text {
  var bytes = List<u8>()
  write(list, piece => bytes.extend(piece))
  bytes.into_text() else panic("a list is written as UTF-8")
}

fn write_texture<E>(texture: Texture, add: fn([u8]) fails E) {
  add("texture {texture.name} {texture.width} {texture.height}\n")
  for y in 0..texture.height {
    add(texture.row(y).map(color => color.text()).join(" ") + "\n")
  }
}

fn op_text(list: DisplayList, op: Op) -> Text {
  ending = if op.label.is_empty() { "\n" } else { "  # {op.label}\n" }
  match op.paint {
    :fill(color) => "fill {op.mode.word} {color} {rect_text(op.area)}{ending}"
    :polygon(color, corners) => {
      numbers = corners.map(corner => "{corner.x} {corner.y}").join(" ")
      line = "polygon {op.mode.word} {color} {numbers}{ending}"
      is_whole = op.area == polygon.bounds(corners).intersection(list.bounds())
      if is_whole { line } else { "clip {rect_text(op.area)}\n{line}unclip\n" }
    }
    :image(texture, offset) => {
      is_whole = op.area.moved(offset) == texture.bounds()
      place = if is_whole { "{op.area.left} {op.area.top}" } else { part_text(op.area, offset) }
      "image {op.mode.word} {texture.name} {place}{ending}"
    }
    :screen_copy(offset) => "screen-copy {part_text(op.area, offset)}{ending}"
    :layer(opacity) => "layer {opacity} {rect_text(op.area)}{ending}"
    :unlayer => "unlayer\n"
  }
}

fn rect_text(rect: Rect) -> Text { "{rect.left} {rect.top} {rect.width()} {rect.height()}" }

fn part_text(area: Rect, offset: Point) -> Text {
  "{rect_text(area)} {area.left + offset.x} {area.top + offset.y}"
}
