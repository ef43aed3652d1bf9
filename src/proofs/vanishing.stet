// Why a layer that's dropped with some paint still in it `folds_to_nothing`: that paint has the
// color that its folds give it, and all the rest of the layer is waste.
import ../color { Color }
import ../display_list { Op }
import ../fold { is_color_for }
import ../nesting { are_lines_rising, is_nested }
import ../spec/meaning { fading_layer, hides, is_paint, opacity_of, open_layer }
import ../spec/terms {
  are_lean, are_pieces_of, blended_color, color_in_layer, fold_outward, folded_color,
  folds_to_nothing, is_covered, is_exact_for, is_layer, is_plain, is_waste, joined,
}
import ./after_folds { Progress, first_left }
import ./before_folds { can_replace_range, hides_only_covered }
import ./one_fold { are_recolored }

// If some pieces begin with a fill or a polygon, it's been folded out of each layer inside `layer`.
pub spec fn is_folded_up_to(pieces: [Op], ops: [Op], layer: Int) -> Bool {
  opaque

  piece = pieces.first() else return true
  not is_plain(piece.paint) or any i in 0..ops.size {
    ops[i].line == piece.line and color_in_layer(ops, i, layer) == blended_color(piece)
  }
}

pub proof fn paint_has_its_own_color(pieces: [Op], ops: [Op], i: Int, later: [Op]) {
  require 0 <= i < ops.size, are_pieces_of(pieces, ops[i]), are_lean(pieces, later)
  claim is_folded_up_to(pieces, ops, fading_layer(ops[..i]))
}

proof fn fold_once_more(ops: [Op], from: Int, color: Color, layer: Int, inside: Color) {
  require 0 <= from <= ops.size, 0 <= layer < ops.size
  require fold_outward(ops, from, color, layer) == inside,
    is_exact_for(inside, opacity_of(ops[layer]))
  decreases from
  claim fold_outward(ops, from, color, fading_layer(ops[..layer]))
    == inside.folded(opacity_of(ops[layer]))

  spec around = fading_layer(ops[..from])
  if around > layer {
    fold_once_more(ops, around, color.folded(opacity_of(ops[around])), layer, inside)
  }
}

proof fn lone_paint_color(now: Progress, first: Int, last: Int, folded: Color) {
  require now.is_at_layer(first, last), are_lines_rising(now.ops)

  spec (contents, opacity) = (joined(now.groups[first + 1..last]), opacity_of(now.ops[first]))

  require is_color_for(folded, contents, opacity), is_folded_up_to(contents, now.ops, first)

  spec only = first_left(now.groups)
  claim first < only < last, not contents.is_empty(), contents[0].line == now.ops[only].line
  claim color_in_layer(now.ops, only, first) == blended_color(contents[0])
  claim is_exact_for(blended_color(contents[0]), opacity),
    folded == folded_color(contents[0], opacity)

  now.lone_paint(first, last, folded)
}

pub proof fn fold_gives_its_color(
  now: Progress,
  first: Int,
  last: Int,
  pieces: [Op],
  folded: Color,
) {
  require now.is_at_layer(first, last), are_lines_rising(now.ops)

  spec (contents, opacity) = (joined(now.groups[first + 1..last]), opacity_of(now.ops[first]))

  require is_color_for(folded, contents, opacity), is_folded_up_to(contents, now.ops, first)
  require are_recolored(pieces, contents, folded)

  claim is_folded_up_to(pieces, now.ops, fading_layer(now.ops[..first]))

  spec only = first_left(now.groups)
  lone_paint_color(now, first, last, folded)
  fold_once_more(now.ops, only, blended_color(now.ops[only]), first, blended_color(contents[0]))
}

// What's covered after a layer is covered for the paint inside it too.
proof fn covers_contents(ops: [Op], i: Int, last: Int, x: Int, y: Int) {
  require 0 <= i < last < ops.size, ops[last].paint is :unlayer, open_layer(ops[..last]) < i
  require is_covered(ops, last, ops.size, x, y)
  claim is_covered(ops, i, ops.size, x, y)

  // Once the layer is closed, neither it nor a layer inside it fades any later paint.
  prove every j in last + 1..ops.size {
    if fading_layer(ops[..j]) <= last { fading_layer(ops[..j]) <= i }
  }
}

proof fn contents_hide_only_covered(groups: [List<Op>], ops: [Op], first: Int, last: Int, i: Int) {
  require is_nested(ops), is_layer(ops, first, last), first < i < last
  require can_replace_range(groups, ops, first + 1, last), groups[last] == [ops[last]]
  require hides_only_covered(joined(groups[last + 1..]), ops, last)
  claim hides_only_covered(joined(groups[i + 1..]), ops, i)

  prove every x: Int, y: Int {
    if hides(joined(groups[i + 1..]), x, y) { is_covered(ops, i, ops.size, x, y) }
  } by {
    before_folds.only_opaque_hides(groups, ops, first + 1, last, i, last, x, y)
    if hides(joined(groups[last..]), x, y) { covers_contents(ops, i, last, x, y) }
  }
}

// Paint with no pieces is waste, unless it has gone with an inner layer.
proof fn is_waste_or_vanished(groups: [List<Op>], ops: [Op], first: Int, last: Int, i: Int) {
  require is_layer(ops, first, last),
    first < i < last,
    can_replace_range(groups, ops, first + 1, last)
  require every j in first + 1..last { hides_only_covered(joined(groups[j + 1..]), ops, j) }
  require not is_paint(ops[i]) or groups[i].is_empty()
  claim is_waste(ops, i)
    or any inner in first + 1..i, end in i..last { folds_to_nothing(ops, inner, end) }
}

pub proof fn layer_folds_to_nothing(now: Progress, first: Int, last: Int, folded: Color) {
  require now.is_at_layer(first, last), is_nested(now.ops), are_lines_rising(now.ops)

  spec (ops, contents) = (now.ops, joined(now.groups[first + 1..last]))

  require is_color_for(folded, contents, opacity_of(ops[first])), folded.alpha() == 0
  require is_folded_up_to(contents, ops, first)
  require hides_only_covered(joined(now.unfolded[last + 1..]), ops, last)

  claim folds_to_nothing(ops, first, last)

  spec only = first_left(now.groups)
  now.lone_paint(first, last, folded)
  prove every i in first + 1..last {
    hides_only_covered(joined(now.unfolded[i + 1..]), ops, i)
  } by {
    contents_hide_only_covered(now.unfolded, ops, first, last, i)
  }

  prove every other in first + 1..last {
    other == only
      or is_waste(ops, other)
      or any inner in first + 1..other, end in other..last { folds_to_nothing(ops, inner, end) }
  } by {
    is_waste_or_vanished(now.unfolded, ops, first, last, other)
  }
}
