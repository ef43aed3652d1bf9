// The words that the claims on `trim` use, besides those of meaning.stet. Each recorded operation
// leaves a group of pieces, and `later` is always the part of the trimmed list that follows them.
import ../color { Color, Pixel }
import ../display_list { Op, Paint }
import ./meaning {
  affects, after_layer, color_of, faded, fading_layer, hides, is_erasing, opacity_of, open_layer,
  painted, times_written, writes, writes_opaquely,
}

pub spec fn joined(groups: [List<Op>]) -> [Op] { groups.flat_map(pieces => pieces) }

// The pieces are the operation with smaller areas that don't overlap. One changes its mode only if
// it's opaque, and a screen copy isn't split.
pub spec fn are_pieces_of(pieces: [Op], op: Op) -> Bool {
  (every piece in pieces { is_piece_of(piece, op) })
    and (op.paint is not :screen_copy(_) or pieces.size <= 1)
    and every x: Int, y: Int { times_written(pieces, x, y) <= Int(writes(op, x, y)) }
}

pub spec fn is_piece_of(piece: Op, op: Op) -> Bool {
  piece.paint == op.paint
    and piece.line == op.line
    and (piece.mode == op.mode or is_wholly_opaque(piece))
}

pub spec fn is_wholly_opaque(op: Op) -> Bool {
  every x: Int, y: Int {
    if writes(op, x, y) { writes_opaquely(op, x, y) }
  }
}

// Each piece affects a pixel that isn't hidden, and is blended only if it isn't wholly opaque.
pub spec fn are_lean(pieces: [Op], later: [Op]) -> Bool {
  opaque
  every piece in pieces {
    (any x: Int, y: Int { affects(piece, x, y) and not hides(later, x, y) })
      and not blends_needlessly(piece)
  }
}

pub spec fn blends_needlessly(op: Op) -> Bool {
  op.mode is :blended and op.paint is not :screen_copy(_) and is_wholly_opaque(op)
}

// Whether opaque paint covers a pixel after operation `i` and before `end`, and isn't in a later
// layer that fades it.
pub spec fn is_covered(ops: [Op], i: Int, end: Int, x: Int, y: Int) -> Bool {
  require -1 <= i, end <= ops.size

  any j in i + 1..end {
    writes_opaquely(ops[j], x, y) and fading_layer(ops[..j]) <= i
  }
}

// Whether there's a layer at `first`, whose `unlayer` is at `last`.
pub spec fn is_layer(ops: [Op], first: Int, last: Int) -> Bool {
  0 <= first < last < ops.size and ops[last].paint is :unlayer and open_layer(ops[..last]) == first
}

// What becomes of the layer from `first` to `last`. If it goes, so do its contents, unless its
// opacity is 255. If it stays, it holds all that they write, and some of that is seen after it.
pub spec fn is_gone_or_needed(groups: [List<Op>], ops: [Op], first: Int, last: Int) -> Bool {
  if not 0 <= first < last < ops.size or groups.size != ops.size { return false }
  contents = joined(groups[first + 1..last])
  later = joined(groups[last + 1..])
  if groups[first].is_empty() {
    return groups[last].is_empty() and (opacity_of(ops[first]) == 255 or contents.is_empty())
  }

  groups[last] == [ops[last]]
    and after_layer(joined(groups[first + 1..])) == later
    and is_seen(contents, later)
    and every x: Int, y: Int {
      if times_written(contents, x, y) > 0 { writes(groups[first][0], x, y) }
    }
}

pub spec fn is_seen(ops: [Op], later: [Op]) -> Bool {
  any x: Int, y: Int { times_written(ops, x, y) > 0 and not hides(later, x, y) }
}

pub spec fn is_plain(paint: Paint) -> Bool { paint is :fill(_) | :polygon(_, _) }

// A fill or a polygon has the same color everywhere.
pub spec fn plain_color(piece: Op) -> Color { color_of(piece.paint, 0, 0) }

pub spec fn has_same_shape(paint: Paint, other: Paint) -> Bool {
  match paint {
    :fill(_) => other is :fill(_)
    :polygon(_, corners) => other is :polygon(_, other_corners) and corners == other_corners
    else => false
  }
}

// Paint in `copy` mode counts as having alpha 255.
pub spec fn blended_color(piece: Op) -> Color {
  if piece.mode is :copied { plain_color(piece).with_alpha(255) } else { plain_color(piece) }
}

pub spec fn folded_color(piece: Op, opacity: u8) -> Color { blended_color(piece).folded(opacity) }

// Whether the folded color draws what the color does inside a layer, whatever is below.
pub spec fn is_exact_for(color: Color, opacity: u8) -> Bool {
  opaque
  every below: Pixel {
    if below <= 0xff_ffff {
      painted(color.folded(opacity), :blended, below)
        == faded(painted(color, :blended, below), below, opacity)
    }
  }
}

// The same, of a piece as it's drawn.
pub spec fn is_exact(piece: Op, opacity: u8) -> Bool {
  opaque
  is_plain(piece.paint) and every below: Pixel {
    if below <= 0xff_ffff {
      painted(folded_color(piece, opacity), :blended, below)
        == faded(painted(plain_color(piece), piece.mode, below), below, opacity)
    }
  }
}

// Whether a layer's contents are pieces of one fill or polygon, and folding changes no pixel.
pub spec fn can_fold(contents: [Op], opacity: u8) -> Bool {
  not contents.is_empty()
    and every piece in contents { piece.line == contents[0].line and is_exact(piece, opacity) }
}

// Whether operation `i` is inside a folded layer, or is its `unlayer`.
pub spec fn is_in_fold(ops: [Op], is_folded: [Bool], i: Int) -> Bool {
  opaque
  any first in 0..min(i, is_folded.size), last in i..ops.size {
    is_folded[first] and is_layer(ops, first, last)
  }
}

// The pieces are a fill or a polygon with smaller areas that don't overlap, blended with a lower
// alpha than 255. Each affects a pixel that isn't hidden.
pub spec fn are_folded_from(pieces: [Op], op: Op, later: [Op]) -> Bool {
  opaque
  (every piece in pieces {
    piece.line == op.line
      and has_same_shape(piece.paint, op.paint)
      and piece.mode is :blended
      and plain_color(piece) == plain_color(pieces[0])
      and plain_color(piece).rgb() == plain_color(op).rgb()
      and not plain_color(piece).is_opaque()
      and any x: Int, y: Int { affects(piece, x, y) and not hides(later, x, y) }
  }) and every x: Int, y: Int { times_written(pieces, x, y) <= Int(writes(op, x, y)) }
}

// Whether just one operation has any pieces in a range.
pub spec fn has_one_left(groups: [List<Op>], start: Int, end: Int) -> Bool {
  require 0 <= start, end <= groups.size

  any only in start..end {
    not groups[only].is_empty() and every i in start..end { i == only or groups[i].is_empty() }
  }
}

// Whether operation `i` is inside a layer that has gone whole, since its paint folds to alpha 0.
pub spec fn is_in_vanished_layer(ops: [Op], groups: [List<Op>], i: Int) -> Bool {
  opaque

  require 0 <= i < ops.size, groups.size == ops.size

  any first in 0..i, last in i..ops.size {
    folds_to_nothing(ops, first, last) and every j in first..last + 1 { groups[j].is_empty() }
  }
}

// Whether all that a layer holds is waste, apart from one fill or polygon whose alpha it folds
// to 0. So it's false of a layer with two faint fills, even if they change no pixel.
pub spec fn folds_to_nothing(ops: [Op], first: Int, last: Int) -> Bool {
  opaque

  decreases last - first

  is_layer(ops, first, last) and any only in first + 1..last {
    is_cleared_by(ops, only, first) and every other in first + 1..last {
      other == only
        or is_waste(ops, other)
        or any inner in first + 1..other, end in other..last { folds_to_nothing(ops, inner, end) }
    }
  }
}

// Whether operation `i` is in a layer at 0, or opaque paint later covers all that it affects.
pub spec fn is_waste(ops: [Op], i: Int) -> Bool {
  opaque

  require 0 <= i < ops.size

  is_erasing(ops[..i]) or every x: Int, y: Int {
    if affects(ops[i], x, y) { is_covered(ops, i, ops.size, x, y) }
  }
}

// Whether a layer is the one that folds the alpha of operation `i` to 0, and does so exactly.
pub spec fn is_cleared_by(ops: [Op], i: Int, layer: Int) -> Bool {
  require 0 <= layer < i < ops.size

  color = color_in_layer(ops, i, layer) else return false
  opacity = opacity_of(ops[layer])
  color.alpha() > 0 and is_exact_for(color, opacity) and color.folded(opacity).alpha() == 0
}

// Returns the color that a fill or a polygon has in a translucent layer around it, once those that
// are between them have been folded. It's none if any of those can't be folded exactly.
pub spec fn color_in_layer(ops: [Op], i: Int, layer: Int) -> Color? {
  require 0 <= i < ops.size

  if is_plain(ops[i].paint) { fold_outward(ops, i, blended_color(ops[i]), layer) } else { none }
}

pub spec fn fold_outward(ops: [Op], from: Int, color: Color, layer: Int) -> Color? {
  require 0 <= from <= ops.size
  decreases from

  around = fading_layer(ops[..from])
  if around == layer { return color }
  if around < 0 or around < layer or not is_exact_for(color, opacity_of(ops[around])) {
    return none
  }

  fold_outward(ops, around, color.folded(opacity_of(ops[around])), layer)
}
