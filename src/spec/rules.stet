// The rules that `trim` claims. `ops` is my list, `groups` has the pieces that are left of each of
// its operations, and `is_folded` says which of them are layers that were folded.
import ../display_list { Op }
import ./meaning {
  Screen, affects, hides, is_erasing, is_paint, opacity_of, pixel_after, reads, times_written,
}
import ./terms {
  are_folded_from, are_lean, are_pieces_of, can_fold, has_one_left, is_covered, is_gone_or_needed,
  is_in_fold, is_in_vanished_layer, is_layer, joined,
}

pub spec fn draws_the_same_pixels(ops: [Op], trimmed: [Op]) -> Bool {
  every start: Screen, x: Int, y: Int {
    pixel_after(trimmed, start, x, y) == pixel_after(ops, start, x, y)
  }
}

pub spec fn writes_no_pixel_more(ops: [Op], trimmed: [Op]) -> Bool {
  every x: Int, y: Int { times_written(trimmed, x, y) <= times_written(ops, x, y) }
}

// Pieces in a folded layer are of a fill or a polygon, and keep all but their alpha and their mode.
pub spec fn is_made_of_pieces(ops: [Op], groups: [List<Op>], is_folded: [Bool]) -> Bool {
  groups.size == ops.size and is_folded.size == ops.size and every i, op in ops {
    if is_in_fold(ops, is_folded, i) {
      are_folded_from(groups[i], op, joined(groups[i + 1..]))
    } else {
      are_pieces_of(groups[i], op)
    }
  }
}

// Paint is kept unless it's in a layer at 0, its folded alpha is 0, or something opaque covers it
// later. So translucent paint hides nothing, and nor does any paint in a later layer that fades it.
pub spec fn keeps_uncovered_paint(ops: [Op], groups: [List<Op>]) -> Bool {
  groups.size == ops.size and every i in 0..ops.size { is_kept_unless_covered(ops, groups, i) }
}

pub spec fn is_kept_unless_covered(ops: [Op], groups: [List<Op>], i: Int) -> Bool {
  require 0 <= i < ops.size, groups.size == ops.size

  is_erasing(ops[..i]) or is_in_vanished_layer(ops, groups, i) or every x: Int, y: Int {
    if affects(ops[i], x, y) and not is_covered(ops, i, ops.size, x, y) {
      times_written(groups[i], x, y) == 1
    }
  }
}

// Each pixel that a screen copy reads has the color that it had at that point in my list.
pub spec fn keeps_what_copies_read(ops: [Op], groups: [List<Op>]) -> Bool {
  groups.size == ops.size and every i in 0..ops.size { reads_the_same(ops, groups, i) }
}

pub spec fn reads_the_same(ops: [Op], groups: [List<Op>], i: Int) -> Bool {
  require 0 <= i < ops.size, groups.size == ops.size

  every start: Screen, x: Int, y: Int {
    if groups[i].any(piece => reads(piece, x, y)) {
      pixel_after(joined(groups[..i]), start, x, y) == pixel_after(ops[..i], start, x, y)
    }
  }
}

// Wherever a translucent layer is seen, what's beneath it has the color that it had in my list.
pub spec fn keeps_what_layers_show(ops: [Op], groups: [List<Op>], is_folded: [Bool]) -> Bool {
  groups.size == ops.size and every first in 0..ops.size, last in 0..ops.size {
    if is_shown_layer(ops, groups, is_folded, first, last) {
      is_same_beneath(ops, groups, first, last)
    }
  }
}

pub spec fn is_same_beneath(ops: [Op], groups: [List<Op>], first: Int, last: Int) -> Bool {
  require 0 <= first < last < ops.size, groups.size == ops.size

  every start: Screen, x: Int, y: Int {
    if not hides(joined(groups[last + 1..]), x, y) {
      pixel_after(joined(groups[..first]), start, x, y) == pixel_after(ops[..first], start, x, y)
    }
  }
}

// A layer that's folded, even to alpha 0, stands for all the layers inside it.
pub spec fn is_shown_layer(
  ops: [Op],
  groups: [List<Op>],
  is_folded: [Bool],
  first: Int,
  last: Int,
) -> Bool {
  require groups.size == ops.size

  is_layer(ops, first, last)
    and opacity_of(ops[first]) < 255
    and not is_erasing(ops[..first])
    and not is_in_vanished_layer(ops, groups, first)
    and not is_in_fold(ops, is_folded, first)
}

// No invisible paint is left, folded or not, and nothing wholly opaque is still blended.
pub spec fn leaves_only_lean_paint(ops: [Op], groups: [List<Op>]) -> Bool {
  groups.size == ops.size and every i, op in ops {
    if is_paint(op) { are_lean(groups[i], joined(groups[i + 1..])) }
  }
}

// Only translucent layers are left. Each is in one piece, which holds its contents and is seen.
pub spec fn leaves_only_needed_layers(ops: [Op], groups: [List<Op>], is_folded: [Bool]) -> Bool {
  groups.size == ops.size
    and is_folded.size == ops.size
    and every first in 0..ops.size, last in 0..ops.size {
      if is_layer(ops, first, last) and not is_folded[first] {
        groups[first].size <= Int(0 < opacity_of(ops[first]) < 255)
          and is_gone_or_needed(groups, ops, first, last)
      }
    }
}

// A folded layer is translucent, and leaves nothing but the pieces of one operation inside it.
pub spec fn folds_leave_one_paint(ops: [Op], groups: [List<Op>], is_folded: [Bool]) -> Bool {
  groups.size == ops.size
    and is_folded.size == ops.size
    and (every i, op in ops {
      if is_folded[i] { 0 < opacity_of(op) < 255 }
    })
    and every first in 0..ops.size, last in 0..ops.size {
      if is_layer(ops, first, last) and is_folded[first] {
        groups[first].is_empty()
          and groups[last].is_empty()
          and has_one_left(groups, first + 1, last)
      }
    }
}

// No layer is left that could be folded without changing a pixel.
pub spec fn leaves_nothing_to_fold(ops: [Op], groups: [List<Op>]) -> Bool {
  groups.size == ops.size and every first in 0..ops.size, last in 0..ops.size {
    if is_layer(ops, first, last) and not groups[first].is_empty() {
      not can_fold(joined(groups[first + 1..last]), opacity_of(ops[first]))
    }
  }
}
