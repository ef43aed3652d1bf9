// When some pieces may stand for one fill, polygon, image or screen copy, and why the picture is
// then the same.
import ../color { Color }
import ../display_list { Mode, Op }
import ../spec/meaning {
  Screen, affects, after_layer, color_of, hides, is_paint, open_layer, painted, pixel_after, reads,
  times_written, writes,
}
import ../spec/terms { are_pieces_of }

// `later` is the part of the trimmed list that follows the pieces.
pub spec fn stand_for(pieces: [Op], op: Op, later: [Op]) -> Bool {
  opaque
  are_pieces_of(pieces, op) and every x: Int, y: Int {
    if affects(op, x, y) and not hides(later, x, y) { times_written(pieces, x, y) == 1 }
  }
}

// Pieces hide what they paint opaquely, and uncover what they read.
pub proof fn pieces_hide(pieces: [Op], op: Op, later: [Op], x: Int, y: Int) {
  require every piece in pieces { piece.paint == op.paint }
  require is_paint(op), op.paint is not :screen_copy(_) or pieces.size <= 1
  decreases pieces.size
  claim hides(pieces + later, x, y)
    == (not (pieces.size == 1 and reads(pieces[0], x, y))
      and (hides(later, x, y)
        or (times_written(pieces, x, y) > 0 and color_of(op.paint, x, y).is_opaque())))

  if pieces.size > 0 { pieces_hide(pieces[1..], op, later, x, y) }
}

// Pieces that don't overlap, and all paint a pixel in one way, paint it once or leave it alone.
pub proof fn pieces_paint(
  earlier: [Op],
  pieces: [Op],
  color: Color,
  mode: Mode,
  start: Screen,
  x: Int,
  y: Int,
) {
  require times_written(pieces, x, y) <= 1
  require every piece in pieces {
    is_paint(piece)
      and piece.paint is not :screen_copy(_)
      and color_of(piece.paint, x, y) == color
      and (piece.mode == mode or color.is_opaque() or not writes(piece, x, y))
  }

  decreases pieces.size

  spec below = pixel_after(earlier, start, x, y)
  claim pixel_after(earlier + pieces, start, x, y)
    == if times_written(pieces, x, y) == 0 { below } else { painted(color, mode, below) }

  if pieces.size > 0 {
    spec others = pieces[..pieces.size - 1]
    pieces_paint(earlier, others, color, mode, start, x, y)
  }
}

pub spec fn agree(mine: [Op], trimmed: [Op], later: [Op], start: Screen, x: Int, y: Int) -> Bool {
  hides(later, x, y) or pixel_after(trimmed, start, x, y) == pixel_after(mine, start, x, y)
}

pub proof fn paint_step(
  mine: [Op],
  op: Op,
  trimmed: [Op],
  pieces: [Op],
  later: [Op],
  start: Screen,
  x: Int,
  y: Int,
) {
  require stand_for(pieces, op, later), is_paint(op)
  require agree(mine, trimmed, pieces + later, start, x, y)
  require if op.paint is :screen_copy(offset) {
    agree(mine, trimmed, pieces + later, start, x + offset.x, y + offset.y)
  }

  claim agree(mine + [op], trimmed + pieces, later, start, x, y)

  prove times_written(pieces, x, y) <= Int(writes(op, x, y))

  pieces_hide(pieces, op, later, x, y)
  if op.paint is not :screen_copy(_) {
    pieces_paint(trimmed, pieces, color_of(op.paint, x, y), op.mode, start, x, y)
  }
}

// Paint opens and closes no layer.
pub proof fn paint_keeps_nesting(earlier: [Op], pieces: [Op], later: [Op]) {
  require every piece in pieces { is_paint(piece) }
  decreases pieces.size
  claim open_layer(earlier + pieces) == open_layer(earlier)
  claim after_layer(pieces + later) == after_layer(later)

  if pieces.size > 0 {
    paint_keeps_nesting(earlier, pieces[1..], later)
    paint_keeps_nesting(earlier, pieces[..pieces.size - 1], later)
  }
}

pub proof fn unpainted_is_unchanged(earlier: [Op], pieces: [Op], start: Screen, x: Int, y: Int) {
  require (every piece in pieces { is_paint(piece) }), times_written(pieces, x, y) == 0
  decreases pieces.size
  claim pixel_after(earlier + pieces, start, x, y) == pixel_after(earlier, start, x, y)

  if pieces.size > 0 {
    unpainted_is_unchanged(earlier, pieces[..pieces.size - 1], start, x, y)
  }
}

pub proof fn unwritten_is_not_hidden(ops: [Op], later: [Op], x: Int, y: Int) {
  require times_written(ops, x, y) == 0, hides(ops + later, x, y)
  decreases ops.size
  claim hides(later, x, y)

  if ops.size > 0 { unwritten_is_not_hidden(ops[1..], later, x, y) }
}
