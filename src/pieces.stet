// When some pieces may stand for an operation, and why the picture is then the same. None of this
// is built into the program.
import ./display_list { Op }
import ./meaning {
  Screen, affects, color_of, hides, painted, pixel_after, reads, times_written, writes,
  writes_opaquely,
}

// The pieces are the operation with smaller areas that don't overlap. One changes its mode only if
// it's opaque, and a screen copy isn't split.
pub spec fn are_pieces_of(pieces: [Op], op: Op) -> Bool {
  (every piece in pieces { is_piece_of(piece, op) })
    and (op.paint is not :screen_copy(_) or pieces.size <= 1)
    and every x: Int, y: Int { times_written(pieces, x, y) <= Int(writes(op, x, y)) }
}

pub spec fn is_piece_of(piece: Op, op: Op) -> Bool {
  piece.paint == op.paint
    and piece.line == op.line
    and (piece.mode == op.mode or is_wholly_opaque(piece))
}

pub spec fn is_wholly_opaque(op: Op) -> Bool {
  every x: Int, y: Int {
    if writes(op, x, y) { writes_opaquely(op, x, y) }
  }
}

// `later` is the part of the trimmed list that follows the pieces.
pub spec fn stand_for(pieces: [Op], op: Op, later: [Op]) -> Bool {
  opaque
  are_pieces_of(pieces, op) and every x: Int, y: Int {
    if affects(op, x, y) and not hides(later, x, y) { times_written(pieces, x, y) == 1 }
  }
}

pub spec fn joined(groups: [List<Op>]) -> [Op] { groups.flat_map(pieces => pieces) }

// Each piece affects a pixel that isn't hidden, and is blended only if it isn't wholly opaque.
pub spec fn are_lean(pieces: [Op], later: [Op]) -> Bool {
  opaque
  every piece in pieces {
    (any x: Int, y: Int { affects(piece, x, y) and not hides(later, x, y) })
      and not blends_needlessly(piece)
  }
}

pub spec fn blends_needlessly(op: Op) -> Bool {
  op.mode is :blended and op.paint is not :screen_copy(_) and is_wholly_opaque(op)
}

// Each operation has a group of pieces that stand for it.
pub spec fn is_trimming(groups: [List<Op>], ops: [Op]) -> Bool {
  groups.size == ops.size and every i in 0..ops.size {
    stand_for(groups[i], ops[i], joined(groups[i + 1..]))
      and are_lean(groups[i], joined(groups[i + 1..]))
  }
}

pub proof fn add_group(groups: [List<Op>], ops: [Op], pieces: [Op], op: Op) {
  require is_trimming(groups, ops),
    stand_for(pieces, op, joined(groups)),
    are_lean(pieces, joined(groups))
  claim is_trimming([pieces] + groups, [op] + ops)
  claim joined([pieces] + groups) == pieces + joined(groups)
}

proof fn split_at(groups: [List<Op>], i: Int) {
  require 0 <= i < groups.size
  claim joined(groups[i..]) == groups[i] + joined(groups[i + 1..])
  claim joined(groups[..i + 1]) == joined(groups[..i]) + groups[i]
}

// Pieces hide what they paint opaquely, and uncover what they read.
pub proof fn pieces_hide(pieces: [Op], op: Op, later: [Op], x: Int, y: Int) {
  require every piece in pieces { piece.paint == op.paint }
  require op.paint is not :screen_copy(_) or pieces.size <= 1
  decreases pieces.size
  claim hides(pieces + later, x, y)
    == (not (pieces.size == 1 and reads(pieces[0], x, y))
      and (hides(later, x, y)
        or (times_written(pieces, x, y) > 0 and color_of(op.paint, x, y).is_opaque())))

  if pieces.size > 0 { pieces_hide(pieces[1..], op, later, x, y) }
}

// Pieces that don't overlap paint a pixel as their operation does, or else leave it alone.
proof fn pieces_paint(earlier: [Op], pieces: [Op], op: Op, start: Screen, x: Int, y: Int) {
  require every piece in pieces { is_piece_of(piece, op) }
  require op.paint is not :screen_copy(_), times_written(pieces, x, y) <= 1
  decreases pieces.size

  spec below = pixel_after(earlier, start, x, y)
  claim pixel_after(earlier + pieces, start, x, y)
    == if times_written(pieces, x, y) == 0 {
      below
    } else {
      painted(color_of(op.paint, x, y), op.mode, below)
    }

  if pieces.size > 0 {
    spec others = pieces[..pieces.size - 1]
    pieces_paint(earlier, others, op, start, x, y)
    prove (earlier + pieces)[..earlier.size + pieces.size - 1] == earlier + others
  }
}

// After any number of operations and their pieces, the two screens differ only where the rest of
// the trimmed list hides them.
pub proof fn same_unless_hidden(
  groups: [List<Op>],
  ops: [Op],
  count: Int,
  start: Screen,
  x: Int,
  y: Int,
) {
  require is_trimming(groups, ops), 0 <= count <= ops.size
  decreases count
  claim hides(joined(groups[count..]), x, y)
    or pixel_after(joined(groups[..count]), start, x, y) == pixel_after(ops[..count], start, x, y)

  if count > 0 {
    spec i = count - 1
    same_unless_hidden(groups, ops, i, start, x, y)
    if ops[i].paint is :screen_copy(offset) {
      same_unless_hidden(groups, ops, i, start, x + offset.x, y + offset.y)
    } else {
      paint_step(
        ops[..i],
        ops[i],
        joined(groups[..i]),
        groups[i],
        joined(groups[count..]),
        start,
        x,
        y,
      )
    }
  }
}

spec fn agree(mine: [Op], trimmed: [Op], later: [Op], start: Screen, x: Int, y: Int) -> Bool {
  hides(later, x, y) or pixel_after(trimmed, start, x, y) == pixel_after(mine, start, x, y)
}

proof fn paint_step(
  mine: [Op],
  op: Op,
  trimmed: [Op],
  pieces: [Op],
  later: [Op],
  start: Screen,
  x: Int,
  y: Int,
) {
  require stand_for(pieces, op, later), op.paint is not :screen_copy(_)
  require agree(mine, trimmed, pieces + later, start, x, y)
  claim agree(mine + [op], trimmed + pieces, later, start, x, y)

  prove times_written(pieces, x, y) <= Int(writes(op, x, y))

  pieces_hide(pieces, op, later, x, y)
  pieces_paint(trimmed, pieces, op, start, x, y)
}

pub proof fn same_picture(groups: [List<Op>], ops: [Op]) {
  require is_trimming(groups, ops)
  claim every start: Screen, x: Int, y: Int {
    pixel_after(joined(groups), start, x, y) == pixel_after(ops, start, x, y)
  } by {
    same_unless_hidden(groups, ops, ops.size, start, x, y)
  }
}

pub proof fn no_more_writes(groups: [List<Op>], ops: [Op], count: Int) {
  require is_trimming(groups, ops), 0 <= count <= ops.size
  decreases count
  claim every x: Int, y: Int {
    times_written(joined(groups[..count]), x, y) <= times_written(ops[..count], x, y)
  }

  if count > 0 { no_more_writes(groups, ops, count - 1) }
}

// Whatever the trimmed list hides, my list covers with opaque paint.
proof fn only_opaque_hides(groups: [List<Op>], ops: [Op], from: Int, x: Int, y: Int) {
  require is_trimming(groups, ops), 0 <= from <= ops.size
  decreases ops.size - from
  claim if hides(joined(groups[from..]), x, y) {
    any i in from..ops.size { writes_opaquely(ops[i], x, y) }
  }

  if from < ops.size {
    split_at(groups, from)
    only_opaque_hides(groups, ops, from + 1, x, y)
    prove are_pieces_of(groups[from], ops[from])
    pieces_hide(groups[from], ops[from], joined(groups[from + 1..]), x, y)
  }
}

pub proof fn uncovered_paint_is_kept(groups: [List<Op>], ops: [Op], i: Int) {
  require is_trimming(groups, ops), 0 <= i < ops.size
  claim every x: Int, y: Int {
    is_covered = any j in i + 1..ops.size { writes_opaquely(ops[j], x, y) }
    if affects(ops[i], x, y) and not is_covered { times_written(groups[i], x, y) == 1 }
  } by {
    only_opaque_hides(groups, ops, i + 1, x, y)
  }
}

pub proof fn copy_reads_the_same(groups: [List<Op>], ops: [Op], i: Int) {
  require is_trimming(groups, ops), 0 <= i < ops.size
  claim every start: Screen, x: Int, y: Int {
    if groups[i].any(piece => reads(piece, x, y)) {
      pixel_after(joined(groups[..i]), start, x, y) == pixel_after(ops[..i], start, x, y)
    }
  } by {
    same_unless_hidden(groups, ops, i, start, x, y)
    pieces_hide(groups[i], ops[i], joined(groups[i + 1..]), x, y)
  }

  split_at(groups, i)
}
