// Does without a translucent layer that holds just one fill or polygon, by moving the layer's
// opacity into that paint.
import ./color { Color, Pixel }
import ./display_list { Op }
import ./spec/meaning { faded, painted }
import ./spec/terms { can_fold, folded_color, has_same_shape, is_exact, plain_color }

// Whether `folded` is the color that a layer's contents fold to, or none if they can't be folded.
pub spec fn is_color_for(folded: Color?, contents: [Op], opacity: u8) -> Bool {
  color = folded else return not can_fold(contents, opacity)
  contents.last() is some(model)
    and (every piece in contents { piece.line == model.line })
    and is_exact(model, opacity)
    and color == folded_color(model, opacity)
}

// Returns the color to blend in a layer's place, if all that remains in it is pieces of one fill or
// polygon, and folding them would change no pixel. The pieces come from the last backward.
pub fn color_for(contents: [Op], opacity: u8) -> Color? {
  claim is_color_for(result, contents.reversed(), opacity)

  piece = try contents.first()
  (:fill(color) | :polygon(color, _)) = piece.paint else return none
  if contents.any(other => other.line != piece.line) { return none }

  drawn = if piece.mode is :copied { color.with_alpha(255) } else { color }
  prove every below: Pixel {
    if below <= 0xff_ffff {
      drawn.folds_over(below, opacity)
        == (painted(folded_color(piece, opacity), :blended, below)
          == faded(painted(plain_color(piece), piece.mode, below), below, opacity))
    }
  }

  if drawn.folds_exactly(opacity) { drawn.folded(opacity) } else { none }
}

pub spec fn is_recolored(piece: Op, original: Op, color: Color) -> Bool {
  piece.line == original.line
    and piece.area == original.area
    and has_same_shape(piece.paint, original.paint)
    and piece.mode is :blended
    and plain_color(piece) == color
}

// Makes the pieces of a layer's paint stand for the layer too.
pub fn apply(edit pieces: [Op], folded: Color, layer_label: Str) {
  claim every i, piece in pieces { is_recolored(piece, (old pieces)[i], folded) }

  for edit piece in pieces {
    match edit piece.paint {
      :fill(color) | :polygon(color, _) => color = folded
      else => panic("only a fill or a polygon is folded")
    }

    piece.mode = :blended
    if piece.label.is_empty() { piece.label = layer_label }
  }
}
