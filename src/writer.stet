// Writes a display list in the format that the parser reads.
import ./display_list { DisplayList, Op }
import ./geometry { Rect }
import ./polygon

// Passes the text to `add` a piece at a time. An operation with no area is left out.
pub fn write<E>(list: DisplayList, add: fn([u8]) fails E) {
  add("screen {list.width} {list.height}\n")
  for op in list.ops {
    if not op.area.is_empty() { add(op_text(list, op)) }
  }
}

pub fn text(list: DisplayList) -> Text {
  var bytes = List<u8>()
  write(list, piece => bytes.extend(piece))
  bytes.into_text() else panic("a list is written as UTF-8")
}

fn op_text(list: DisplayList, op: Op) -> Text {
  ending = if op.label.is_empty() { "\n" } else { "  # {op.label}\n" }
  match op.paint {
    :fill(color) => "fill {op.mode.word} {color} {rect_text(op.area)}{ending}"
    :polygon(color, corners) => {
      numbers = corners.map(corner => "{corner.x} {corner.y}").join(" ")
      line = "polygon {op.mode.word} {color} {numbers}{ending}"
      is_whole = op.area == polygon.bounds(corners).intersection(list.bounds())
      if is_whole { line } else { "clip {rect_text(op.area)}\n{line}unclip\n" }
    }
  }
}

fn rect_text(rect: Rect) -> Text { "{rect.left} {rect.top} {rect.width()} {rect.height()}" }
