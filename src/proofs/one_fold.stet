// When one run of operations can take another's place, and why folded paint can take its layer's.
import ../color { Color }
import ../display_list { Op }
import ../fold { is_recolored }
import ../spec/meaning {
  Screen, faded, hides, opacity_of, open_layer, painted, pixel_after, times_written,
}
import ../spec/terms { folded_color, is_exact, is_plain, plain_color }
import ./one_paint { paint_keeps_nesting, pieces_paint }

// Whatever is drawn before a run of operations.
pub spec data Earlier { ops: [Op] }

pub spec fn draw_alike(ops: [Op], others: [Op]) -> Bool {
  opaque
  every earlier: Earlier, start: Screen, x: Int, y: Int {
    pixel_after(earlier.ops + ops, start, x, y) == pixel_after(earlier.ops + others, start, x, y)
  }
}

pub spec fn hide_alike(ops: [Op], others: [Op]) -> Bool {
  every x: Int, y: Int { hides(ops, x, y) == hides(others, x, y) }
}

pub proof fn draw_alike_after(earlier: Earlier, ops: [Op], others: [Op]) {
  require draw_alike(ops, others)
  claim every start: Screen, x: Int, y: Int {
    pixel_after(earlier.ops + ops, start, x, y) == pixel_after(earlier.ops + others, start, x, y)
  }
}

pub proof fn prepend(head: [Op], ops: [Op], others: [Op]) {
  require draw_alike(ops, others)
  claim draw_alike(head + ops, head + others)

  prove every earlier: Earlier, start: Screen, x: Int, y: Int {
    pixel_after(earlier.ops + (head + ops), start, x, y)
      == pixel_after(earlier.ops + (head + others), start, x, y)
  } by {
    draw_alike_after(Earlier { ops: earlier.ops + head }, ops, others)
    prove earlier.ops + (head + ops) == earlier.ops + head + ops
    prove earlier.ops + (head + others) == earlier.ops + head + others
  }
}

pub proof fn chain(ops: [Op], middle: [Op], others: [Op]) {
  require draw_alike(ops, middle), draw_alike(middle, others)
  claim draw_alike(ops, others)
}

// Two lists that begin with the same `shared` operations, and have no other layer open.
spec fn end_alike(ops: [Op], others: [Op], shared: Int) -> Bool {
  0 <= shared <= min(ops.size, others.size)
    and ops[..shared] == others[..shared]
    and open_layer(ops) == open_layer(others)
    and open_layer(ops) < shared
}

proof fn open_alike(ops: [Op], others: [Op], shared: Int, later: [Op]) {
  require end_alike(ops, others, shared)
  decreases later.size

  spec (open, other_open) = (open_layer(ops + later), open_layer(others + later))
  claim (open < shared and open == other_open)
    or (open >= ops.size and open - ops.size == other_open - others.size)

  if later.size > 0 {
    spec rest = later[..later.size - 1]
    open_alike(ops, others, shared, rest)
    spec first = open_layer(ops + rest)
    if first >= ops.size {
      spec beneath = rest[..first - ops.size]
      open_alike(ops, others, shared, beneath)
    }
  }
}

// If they draw the same picture, they still do after any more operations.
proof fn stay_alike(
  ops: [Op],
  others: [Op],
  shared: Int,
  later: [Op],
  start: Screen,
  x: Int,
  y: Int,
) {
  require end_alike(ops, others, shared)
  require every at_x: Int, at_y: Int {
    pixel_after(ops, start, at_x, at_y) == pixel_after(others, start, at_x, at_y)
  }

  decreases later.size
  claim pixel_after(ops + later, start, x, y) == pixel_after(others + later, start, x, y)

  if later.last() is some(op) {
    spec rest = later[..later.size - 1]
    stay_alike(ops, others, shared, rest, start, x, y)
    if op.paint is :screen_copy(offset) {
      stay_alike(ops, others, shared, rest, start, x + offset.x, y + offset.y)
    }

    if op.paint is :unlayer {
      open_alike(ops, others, shared, rest)
      spec first = open_layer(ops + rest)
      if first >= ops.size {
        spec beneath = rest[..first - ops.size]
        stay_alike(ops, others, shared, beneath, start, x, y)
      } else if first >= 0 {
        // The layer was opened in the shared part, so both lists have the same beneath it.
        prove (ops + rest)[..first] == (others + rest)[..first]
      }
    }
  }
}

// The pieces are of a fill or a polygon, don't overlap, and paint as `model` does.
pub spec fn are_one_paint(pieces: [Op], model: Op) -> Bool {
  (every piece in pieces {
    is_plain(piece.paint)
      and plain_color(piece) == plain_color(model)
      and (piece.mode == model.mode or plain_color(model).is_opaque())
  }) and every x: Int, y: Int { times_written(pieces, x, y) <= 1 }
}

pub spec fn are_recolored(pieces: [Op], originals: [Op], color: Color) -> Bool {
  pieces.size == originals.size
    and every i in 0..pieces.size { is_recolored(pieces[i], originals[i], color) }
}

pub proof fn recolored_write_alike(pieces: [Op], originals: [Op], color: Color, x: Int, y: Int) {
  require are_recolored(pieces, originals, color)
  decreases pieces.size
  claim times_written(pieces, x, y) == times_written(originals, x, y)

  if pieces.size > 0 {
    recolored_write_alike(pieces[1..], originals[1..], color, x, y)
  }
}

// `folded` is what becomes of a layer's `contents`, which are one paint that folds exactly.
pub spec fn is_fold(layer: Op, contents: [Op], unlayer: Op, folded: [Op]) -> Bool {
  model = contents.last() else return false
  layer.paint is :layer(opacity)
    and opacity < 255
    and unlayer.paint is :unlayer
    and are_one_paint(contents, model)
    and is_exact(model, opacity)
    and are_recolored(folded, contents, folded_color(model, opacity))
    and every x: Int, y: Int {
      if times_written(contents, x, y) > 0 { layer.area.covers(x, y) }
    }
}

proof fn fold_draws(
  earlier: [Op],
  layer: Op,
  contents: [Op],
  unlayer: Op,
  folded: [Op],
  start: Screen,
  x: Int,
  y: Int,
) {
  require is_fold(layer, contents, unlayer, folded)

  spec whole = earlier + [layer] + contents + [unlayer]
  claim pixel_after(earlier + folded, start, x, y) == pixel_after(whole, start, x, y)

  spec model = contents[contents.size - 1]
  spec (below, inside) = (pixel_after(earlier, start, x, y), earlier + [layer] + contents)
  recolored_write_alike(folded, contents, folded_color(model, opacity_of(layer)), x, y)
  pieces_paint(earlier + [layer], contents, plain_color(model), model.mode, start, x, y)
  pieces_paint(earlier, folded, plain_color(folded[0]), :blended, start, x, y)
  paint_keeps_nesting(earlier + [layer], contents, [])
  prove pixel_after(earlier + [layer], start, x, y) == below
  prove open_layer(inside) == earlier.size
  prove pixel_after(whole, start, x, y)
    == if layer.area.covers(x, y) {
      faded(pixel_after(inside, start, x, y), below, opacity_of(layer))
    } else {
      pixel_after(inside, start, x, y)
    }

  prove painted(folded_color(model, opacity_of(layer)), :blended, below)
    == faded(painted(plain_color(model), model.mode, below), below, opacity_of(layer))
}

proof fn fold_ends_alike(earlier: [Op], layer: Op, contents: [Op], unlayer: Op, folded: [Op]) {
  require is_fold(layer, contents, unlayer, folded)

  spec whole = earlier + [layer] + contents + [unlayer]
  claim end_alike(earlier + folded, whole, earlier.size)

  paint_keeps_nesting(earlier + [layer], contents, [])
  paint_keeps_nesting(earlier, folded, [])
}

pub proof fn fold_draws_alike(layer: Op, contents: [Op], unlayer: Op, folded: [Op], later: [Op]) {
  require is_fold(layer, contents, unlayer, folded)
  claim draw_alike(folded + later, [layer] + contents + [unlayer] + later)

  prove every earlier: Earlier, start: Screen, x: Int, y: Int {
    pixel_after(earlier.ops + (folded + later), start, x, y)
      == pixel_after(earlier.ops + ([layer] + contents + [unlayer] + later), start, x, y)
  } by {
    spec whole = earlier.ops + [layer] + contents + [unlayer]
    prove every at_x: Int, at_y: Int {
      pixel_after(earlier.ops + folded, start, at_x, at_y) == pixel_after(whole, start, at_x, at_y)
    } by {
      fold_draws(earlier.ops, layer, contents, unlayer, folded, start, at_x, at_y)
    }

    fold_ends_alike(earlier.ops, layer, contents, unlayer, folded)
    stay_alike(earlier.ops + folded, whole, earlier.ops.size, later, start, x, y)
  }
}

proof fn plain_paint_hides(pieces: [Op], color: Color, later: [Op], x: Int, y: Int) {
  require every piece in pieces { is_plain(piece.paint) and plain_color(piece) == color }
  decreases pieces.size
  claim hides(pieces + later, x, y)
    == (hides(later, x, y) or (color.is_opaque() and times_written(pieces, x, y) > 0))

  if pieces.size > 0 { plain_paint_hides(pieces[1..], color, later, x, y) }
}

// Neither the layer nor its folded paint hides anything.
pub proof fn fold_hides_nothing(layer: Op, contents: [Op], unlayer: Op, folded: [Op], later: [Op]) {
  require is_fold(layer, contents, unlayer, folded)
  claim not plain_color(folded[0]).is_opaque()
  claim hide_alike(folded + later, later)
  claim hide_alike([layer] + contents + [unlayer] + later, later)

  spec model = contents[contents.size - 1]
  spec color = folded_color(model, opacity_of(layer))
  prove every x: Int, y: Int { hides(folded + later, x, y) == hides(later, x, y) } by {
    plain_paint_hides(folded, color, later, x, y)
  }

  spec whole = [layer] + contents + [unlayer] + later
  paint_keeps_nesting([], contents, [unlayer] + later)
  prove every x: Int, y: Int { hides(whole, x, y) == hides(later, x, y) } by {
    plain_paint_hides(contents, plain_color(model), [unlayer] + later, x, y)
  }
}

// Whether a layer holds one paint, which folds exactly to an alpha of 0.
pub spec fn folds_to_clear(contents: [Op], opacity: u8) -> Bool {
  model = contents.last() else return false
  are_one_paint(contents, model)
    and is_exact(model, opacity)
    and folded_color(model, opacity).alpha() == 0
}

pub proof fn clear_fold_draws_nothing(
  earlier: [Op],
  contents: [Op],
  opacity: u8,
  start: Screen,
  x: Int,
  y: Int,
) {
  require folds_to_clear(contents, opacity)

  spec below = pixel_after(earlier, start, x, y)
  claim faded(pixel_after(earlier + contents, start, x, y), below, opacity) == below

  if contents.last() is some(model) {
    pieces_paint(earlier, contents, plain_color(model), model.mode, start, x, y)
    prove painted(folded_color(model, opacity), :blended, below)
      == faded(painted(plain_color(model), model.mode, below), below, opacity)
  }
}

pub proof fn clear_fold_hides_nothing(contents: [Op], opacity: u8, later: [Op]) {
  require folds_to_clear(contents, opacity), opacity > 0
  claim hide_alike(contents + later, later)

  if contents.last() is some(model) {
    prove every x: Int, y: Int { hides(contents + later, x, y) == hides(later, x, y) } by {
      plain_paint_hides(contents, plain_color(model), later, x, y)
    }
  }
}
