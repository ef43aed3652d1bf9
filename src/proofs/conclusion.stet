// Why a list that's been trimmed from end to end keeps each of the rules in ../spec/rules.stet.
import ../display_list { Op }
import ../spec/meaning { affects, is_erasing, times_written, writes_opaquely }
import ../spec/rules {
  draws_the_same_pixels, folds_leave_one_paint, is_kept_unless_covered, is_made_of_pieces,
  is_same_beneath, is_shown_layer, keeps_uncovered_paint, keeps_what_copies_read,
  keeps_what_layers_show, leaves_nothing_to_fold, leaves_only_lean_paint, leaves_only_needed_layers,
  reads_the_same, writes_no_pixel_more,
}
import ../spec/terms { folds_to_nothing, is_covered, is_layer, is_waste, joined }
import ./after_folds { Progress }
import ./before_folds { can_replace_list }

pub proof fn keeps_the_rules(done: Progress) {
  spec (ops, groups, is_folded) = (done.ops, done.groups, done.is_folded)

  require done.is_right(), done.is_sized(), can_replace_list(done.unfolded, ops)

  claim draws_the_same_pixels(ops, joined(groups)), writes_no_pixel_more(ops, joined(groups))
  claim is_made_of_pieces(ops, groups, is_folded), leaves_only_lean_paint(ops, groups)
  claim keeps_uncovered_paint(ops, groups), keeps_what_copies_read(ops, groups)
  claim keeps_what_layers_show(ops, groups, is_folded)
  claim leaves_only_needed_layers(ops, groups, is_folded)
  claim folds_leave_one_paint(ops, groups, is_folded), leaves_nothing_to_fold(ops, groups)

  before_folds.same_picture(done.unfolded, ops)
  done.is_alike_at(ops.size)
  prove every i in 0..ops.size { done.keeps_piece_rules(i) } by { done.pieces_keep_rules(i) }
  before_folds.no_more_writes(groups, ops, ops.size)
  prove every i in 0..ops.size { is_kept_unless_covered(ops, groups, i) } by {
    before_folds.uncovered_paint_is_kept(done.unfolded, ops, i)
    done.vanishes_alike(i)
  }

  prove every i in 0..ops.size { reads_the_same(ops, groups, i) } by { done.copy_reads_the_same(i) }

  prove every first in 0..ops.size, last in 0..ops.size {
    if is_shown_layer(ops, groups, is_folded, first, last) {
      is_same_beneath(ops, groups, first, last)
    }
  } by {
    done.beneath_is_the_same(first, last)
  }

  prove every first in 0..ops.size, last in 0..ops.size {
    if is_layer(ops, first, last) { done.keeps_layer_rules(first, last) }
  } by {
    done.layer_keeps_rules(first, last)
  }
}

// The rule that paint is kept lets off no more than it should. Two fills in one layer have to stay,
// even if they're so faint that the layer changes no pixel.
pub proof fn two_faint_fills_stay(ops: [Op], groups: [List<Op>], x: Int, y: Int) {
  require ops.size == 4, ops[0].paint is :layer(1..=254), ops[3].paint is :unlayer
  require every i in 1..3 { affects(ops[i], x, y) and not writes_opaquely(ops[i], x, y) }
  require keeps_uncovered_paint(ops, groups)
  claim times_written(groups[1], x, y) == 1, times_written(groups[2], x, y) == 1

  prove every i in 1..3 { not is_erasing(ops[..i]) and not is_covered(ops, i, 4, x, y) }

  prove not is_waste(ops, 1) and not is_waste(ops, 2)
  prove not folds_to_nothing(ops, 0, 3)
}
