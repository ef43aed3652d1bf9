// Does without a translucent layer that holds just one fill or polygon, by moving the layer's
// opacity into that paint.
import ./color { Color }
import ./display_list { Op }

// Returns the color to blend in a layer's place, if all that remains in it is pieces of one fill or
// polygon, and folding them would change no pixel.
pub fn color_for(contents: [Op], opacity: u8) -> Color? {
  piece = try contents.first()
  (:fill(color) | :polygon(color, _)) = piece.paint else return none
  if contents.any(other => other.line != piece.line) { return none }

  drawn = if piece.mode is :copied { color.with_alpha(255) } else { color }
  if drawn.folds_exactly(opacity) { drawn.folded(opacity) } else { none }
}

// Makes a piece of a layer's paint stand for the layer too.
pub fn apply(edit piece: Op, folded: Color, layer_label: Str) {
  match edit piece.paint {
    :fill(color) | :polygon(color, _) => color = folded
    else => panic("only a fill or a polygon is folded")
  }

  piece.mode = :blended
  if piece.label.is_empty() { piece.label = layer_label }
}
