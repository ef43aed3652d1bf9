// The words that the claims on `trim` use, besides those of meaning.stet. Each recorded operation
// leaves a group of pieces, and `later` is always the part of the trimmed list that follows them.
import ../color { Color, Pixel }
import ../display_list { Op, Paint }
import ./meaning {
  Screen, affects, after_layer, color_of, faded, fading_layer, hides, opacity_of, open_layer,
  painted, pixel_after, times_written, writes, writes_opaquely,
}

pub spec fn joined(groups: [List<Op>]) -> [Op] { groups.flat_map(pieces => pieces) }

// The pieces are the operation with smaller areas that don't overlap. One changes its mode only if
// it's opaque, and a screen copy isn't split.
pub spec fn are_pieces_of(pieces: [Op], op: Op) -> Bool {
  (every piece in pieces { is_piece_of(piece, op) })
    and (op.paint is not :screen_copy(_) or pieces.size <= 1)
    and every x: Int, y: Int { times_written(pieces, x, y) <= Int(writes(op, x, y)) }
}

pub spec fn is_piece_of(piece: Op, op: Op) -> Bool {
  piece.paint == op.paint
    and piece.line == op.line
    and (piece.mode == op.mode or is_wholly_opaque(piece))
}

pub spec fn is_wholly_opaque(op: Op) -> Bool {
  every x: Int, y: Int {
    if writes(op, x, y) { writes_opaquely(op, x, y) }
  }
}

// Each piece affects a pixel that isn't hidden, and is blended only if it isn't wholly opaque.
pub spec fn are_lean(pieces: [Op], later: [Op]) -> Bool {
  opaque
  every piece in pieces {
    (any x: Int, y: Int { affects(piece, x, y) and not hides(later, x, y) })
      and not blends_needlessly(piece)
  }
}

pub spec fn blends_needlessly(op: Op) -> Bool {
  op.mode is :blended and op.paint is not :screen_copy(_) and is_wholly_opaque(op)
}

// Whether opaque paint covers a pixel after operation `i` and before `end`, and isn't in a later
// layer that fades it.
pub spec fn is_covered(ops: [Op], i: Int, end: Int, x: Int, y: Int) -> Bool {
  require -1 <= i, end <= ops.size

  any j in i + 1..end {
    writes_opaquely(ops[j], x, y) and fading_layer(ops[..j]) <= i
  }
}

// Whether there's a layer at `first`, whose `unlayer` is at `last`.
pub spec fn is_layer(ops: [Op], first: Int, last: Int) -> Bool {
  0 <= first < last < ops.size and ops[last].paint is :unlayer and open_layer(ops[..last]) == first
}

// What becomes of the layer from `first` to `last`. If it goes, so do its contents, unless its
// opacity is 255. If it stays, it holds all that they write, and some of that is seen after it.
pub spec fn is_gone_or_needed(groups: [List<Op>], ops: [Op], first: Int, last: Int) -> Bool {
  if not 0 <= first < last < ops.size or groups.size != ops.size { return false }
  contents = joined(groups[first + 1..last])
  later = joined(groups[last + 1..])
  if groups[first].is_empty() {
    return groups[last].is_empty() and (opacity_of(ops[first]) == 255 or contents.is_empty())
  }

  groups[last] == [ops[last]]
    and after_layer(joined(groups[first + 1..])) == later
    and is_seen(contents, later)
    and every x: Int, y: Int {
      if times_written(contents, x, y) > 0 { writes(groups[first][0], x, y) }
    }
}

pub spec fn is_seen(ops: [Op], later: [Op]) -> Bool {
  any x: Int, y: Int { times_written(ops, x, y) > 0 and not hides(later, x, y) }
}

pub spec fn is_plain(paint: Paint) -> Bool { paint is :fill(_) | :polygon(_, _) }

// A fill or a polygon has the same color everywhere.
pub spec fn plain_color(piece: Op) -> Color { color_of(piece.paint, 0, 0) }

pub spec fn has_same_shape(paint: Paint, other: Paint) -> Bool {
  match paint {
    :fill(_) => other is :fill(_)
    :polygon(_, corners) => other is :polygon(_, other_corners) and corners == other_corners
    else => false
  }
}

pub spec fn folded_color(piece: Op, opacity: u8) -> Color {
  color = plain_color(piece)
  (if piece.mode is :copied { color.with_alpha(255) } else { color }).folded(opacity)
}

// Whether the folded color draws what a piece does inside a layer, whatever is below.
pub spec fn is_exact(piece: Op, opacity: u8) -> Bool {
  opaque
  is_plain(piece.paint) and every below: Pixel {
    if below <= 0xff_ffff {
      painted(folded_color(piece, opacity), :blended, below)
        == faded(painted(plain_color(piece), piece.mode, below), below, opacity)
    }
  }
}

// Whether a layer's contents are pieces of one fill or polygon, and folding changes no pixel.
pub spec fn can_fold(contents: [Op], opacity: u8) -> Bool {
  not contents.is_empty()
    and every piece in contents { piece.line == contents[0].line and is_exact(piece, opacity) }
}

// Whether operation `i` is inside a folded layer, or is its `unlayer`.
pub spec fn is_in_fold(ops: [Op], is_folded: [Bool], i: Int) -> Bool {
  opaque
  any first in 0..min(i, is_folded.size), last in i..ops.size {
    is_folded[first] and is_layer(ops, first, last)
  }
}

// The pieces are a fill or a polygon with smaller areas that don't overlap, blended with a lower
// alpha than 255. Each affects a pixel that isn't hidden.
pub spec fn are_folded_from(pieces: [Op], op: Op, later: [Op]) -> Bool {
  opaque
  (every piece in pieces {
    piece.line == op.line
      and has_same_shape(piece.paint, op.paint)
      and piece.mode is :blended
      and plain_color(piece) == plain_color(pieces[0])
      and plain_color(piece).rgb() == plain_color(op).rgb()
      and not plain_color(piece).is_opaque()
      and any x: Int, y: Int { affects(piece, x, y) and not hides(later, x, y) }
  }) and every x: Int, y: Int { times_written(pieces, x, y) <= Int(writes(op, x, y)) }
}

// Whether just one operation has any pieces in a range.
pub spec fn has_one_left(groups: [List<Op>], start: Int, end: Int) -> Bool {
  require 0 <= start, end <= groups.size

  any only in start..end {
    not groups[only].is_empty() and every i in start..end { i == only or groups[i].is_empty() }
  }
}

// Whether operation `i` is inside a layer that changes no pixel, whatever was on the screen, apart
// from those that opaque paint covers later. So it is with paint whose folded alpha is 0.
pub spec fn is_in_idle_layer(ops: [Op], i: Int) -> Bool {
  opaque

  require 0 <= i

  any last in i..ops.size {
    first = open_layer(ops[..last])
    ops[last].paint is :unlayer
      and 0 <= first < i
      and opacity_of(ops[first]) < 255
      and is_idle(ops, first, last)
  }
}

pub spec fn is_idle(ops: [Op], first: Int, last: Int) -> Bool {
  opaque

  require 0 <= first < last < ops.size

  every start: Screen, x: Int, y: Int {
    is_covered(ops, last, ops.size, x, y)
      or pixel_after(ops[..last + 1], start, x, y) == pixel_after(ops[..first], start, x, y)
  }
}
