// One lemma for each step that ../trim.stet takes, which says where that leaves the proof.
import ../color { Color }
import ../display_list { Op }
import ../fold { is_color_for }
import ../geometry { Rect }
import ../nesting { are_lines_rising, is_nested }
import ../spec/meaning { fading_layer, hides, is_erasing, is_paint, opacity_of, times_written }
import ../spec/terms { are_lean, can_fold, folded_color, is_layer, joined }
import ./after_folds { Progress, first_left }
import ./before_folds { hides_only_covered, nesting_step, no_pieces, split_at, split_between }
import ./one_fold { are_recolored, hide_alike }
import ./one_paint { stand_for }
import ./ranges { is_finished_range, split_layer }
import ./vanishing { is_folded_up_to }

pub spec fn untrimmed(ops: [Op]) -> Progress {
  no_pieces = ops.map(_ => List<Op>())
  Progress { ops, unfolded: no_pieces, groups: no_pieces, is_folded: ops.map(_ => false) }
}

// Whether the operations from `start` up to `end` have been trimmed since `earlier`.
pub spec fn has_trimmed(now: Progress, earlier: Progress, start: Int, end: Int) -> Bool {
  now.is_at(start)
    and start <= end
    and now.ends_like(earlier, end)
    and is_finished_range(now.unfolded, now.ops, start, end)
    and fading_layer(now.ops[..start]) == fading_layer(now.ops[..end])
    and is_folded_up_to(joined(now.groups[start..end]), now.ops, fading_layer(now.ops[..end]))
}

pub proof fn join(
  now: Progress,
  between: Progress,
  earlier: Progress,
  start: Int,
  middle: Int,
  end: Int,
) {
  require has_trimmed(now, between, start, middle), has_trimmed(between, earlier, middle, end)
  claim has_trimmed(now, earlier, start, end)
  claim joined(now.unfolded[start..end])
    == joined(now.unfolded[start..middle]) + joined(between.unfolded[middle..end])

  ranges.earlier_groups_are_free(between.unfolded, now.unfolded, now.ops, middle, end)
  ranges.join(now.unfolded, now.ops, start, middle, end)
  prove now.groups[middle..end] == between.groups[middle..end]
  prove joined(now.groups[start..end])
    == joined(now.groups[start..middle]) + joined(between.groups[middle..end])
}

pub proof fn add_paint(now: Progress, index: Int, pieces: [Op]) {
  require now.is_at(index + 1), 0 <= index

  spec (op, later) = (now.ops[index], joined(now.unfolded[index + 1..]))

  require is_paint(op), not is_erasing(now.ops[..index])
  require stand_for(pieces, op, later), are_lean(pieces, later)

  spec next = now.with_pieces(index, pieces)
  claim has_trimmed(next, now, index, index + 1)
  claim joined(next.groups) == pieces + joined(now.groups)
  claim joined(next.unfolded[index..]) == pieces + later
  claim joined(next.unfolded[index..index + 1]) == pieces

  ranges.add_paint(next.unfolded, now.ops, index)
  split_at(next.unfolded, index)
  now.add(next, index)
  vanishing.paint_has_its_own_color(pieces, now.ops, index, later)
}

pub proof fn erase_layer(now: Progress, first: Int, last: Int) {
  require now.is_at(last + 1), is_layer(now.ops, first, last), opacity_of(now.ops[first]) == 0
  claim has_trimmed(now, now, first, last + 1), joined(now.unfolded[first..last + 1]).is_empty()
  claim joined(now.unfolded[first..]) == joined(now.unfolded[last + 1..])

  ranges.erase_layer(now.unfolded, now.ops, first, last)
}

pub proof fn unwrap_layer(now: Progress, after: Progress, first: Int, last: Int) {
  require after.is_at(last + 1), has_trimmed(now, after, first + 1, last)
  require is_layer(now.ops, first, last), opacity_of(now.ops[first]) == 255
  claim has_trimmed(now, after, first, last + 1)
  claim joined(now.unfolded[first..last + 1]) == joined(now.unfolded[first + 1..last])
  claim joined(now.unfolded[first..]) == joined(now.unfolded[first + 1..])

  ranges.unwrap_layer(now.unfolded, now.ops, first, last)
}

pub proof fn add_unlayer(now: Progress, last: Int) {
  require now.is_at(last + 1), 0 <= last, now.ops[last].paint is :unlayer

  spec next = now.with_pieces(last, [now.ops[last]])
  claim next.is_at(last), next.ends_like(now, last + 1)
  claim joined(next.groups) == [now.ops[last]] + joined(now.groups)
  claim hide_alike(joined(next.unfolded[last..]), joined(now.unfolded[last + 1..]))

  now.add(next, last)
}

// Whether a translucent layer's `unlayer` has been added since `after`, and its contents trimmed.
pub spec fn is_in_layer(now: Progress, after: Progress, first: Int, last: Int) -> Bool {
  now.is_at_layer(first, last)
    and after.is_at(last + 1)
    and now.ends_like(after, last + 1)
    and is_folded_up_to(joined(now.groups[first + 1..last]), now.ops, first)
    and 0 < opacity_of(now.ops[first]) < 255
    and not is_erasing(now.ops[..first])
    and is_nested(now.ops)
    and are_lines_rising(now.ops)
}

pub proof fn add_contents(now: Progress, after: Progress, first: Int, last: Int) {
  require after.is_at(last + 1), is_layer(after.ops, first, last)
  require has_trimmed(now, after.with_pieces(last, [after.ops[last]]), first + 1, last)
  claim now.is_at_layer(first, last), now.ends_like(after, last + 1)
  claim joined(now.groups)
    == joined(now.groups[first + 1..last]) + [now.ops[last]] + joined(after.groups)

  now.contents(first, last)
  after.hides_alike(last + 1)
}

// Whether nothing remains in a layer, or only paint that folds to an alpha of 0.
pub spec fn leaves_nothing(contents: [Op], opacity: u8) -> Bool {
  model = contents.last() else return true
  is_color_for(folded_color(model, opacity), contents, opacity)
    and folded_color(model, opacity).alpha() == 0
}

// Dropping a layer goes back to `after`.
pub proof fn drop_layer(now: Progress, after: Progress, first: Int, last: Int) {
  require is_in_layer(now, after, first, last)

  spec (contents, opacity) = (joined(now.groups[first + 1..last]), opacity_of(now.ops[first]))

  require leaves_nothing(contents, opacity)

  claim has_trimmed(after, after, first, last + 1), not now.is_folded[last]
  claim joined(after.unfolded[first..last + 1]).is_empty()
  claim hide_alike(joined(after.unfolded[first..]), joined(now.unfolded[first + 1..]))

  nesting_step(now.ops, last)
  no_pieces(after.groups, first, last + 1)
  if contents.last() is some(model) {
    now.clear_fold_changes_nothing(first, last, folded_color(model, opacity))
    if hides_only_covered(joined(now.unfolded[last + 1..]), now.ops, last) {
      vanishing.layer_folds_to_nothing(now, first, last, folded_color(model, opacity))
    }

    ranges.drop_vanished_layer(after.unfolded, now.ops, first, last)
  } else {
    now.contents(first, last)
    ranges.drop_empty_layer(now.unfolded, after.unfolded, now.ops, first, last)
  }
}

pub spec fn with_layer(now: Progress, first: Int, area: Rect) -> Progress {
  require now.is_sized(), 0 <= first < now.ops.size

  now.with_pieces(first, [Op { ..now.ops[first], area }])
}

// Whether an area holds all that a layer's contents write, and is inside the layer.
pub spec fn can_shrink_to(now: Progress, first: Int, last: Int, area: Rect) -> Bool {
  require now.is_sized(), 0 <= first < last < now.ops.size

  area.is_inside(now.ops[first].area) and every x: Int, y: Int {
    if times_written(joined(now.unfolded[first + 1..last]), x, y) > 0 { area.covers(x, y) }
  }
}

// What a layer that's been shrunk to an area writes and hides, whether it's kept or folded.
pub spec fn shows_through(
  next: Progress,
  now: Progress,
  first: Int,
  last: Int,
  area: Rect,
) -> Bool {
  require now.is_sized(), next.is_sized(), next.ops == now.ops, 0 <= first < last < now.ops.size

  every x: Int, y: Int {
    is_seen = area.covers(x, y) and not hides(joined(now.unfolded[last + 1..]), x, y)
    (times_written(joined(next.unfolded[first..last + 1]), x, y) > 0) == area.covers(x, y)
      and hides(joined(next.unfolded[first..]), x, y)
        == (hides(joined(now.unfolded[first + 1..]), x, y) and not is_seen)
  }
}

proof fn shrink_layer(now: Progress, after: Progress, first: Int, last: Int, area: Rect) {
  require is_in_layer(now, after, first, last), can_shrink_to(now, first, last, area)
  require not joined(now.groups[first + 1..last]).is_empty()

  spec next = with_layer(now, first, area)
  claim now.shrinks(next, first, last), shows_through(next, now, first, last, area)

  now.contents(first, last)
  ranges.earlier_groups_are_free(now.unfolded, next.unfolded, now.ops, first + 1, last)
  ranges.keep_layer(next.unfolded, now.ops, first, last, Op { ..now.ops[first], area })
}

pub proof fn keep_layer(now: Progress, after: Progress, first: Int, last: Int, area: Rect) {
  require is_in_layer(now, after, first, last), can_shrink_to(now, first, last, area)

  spec contents = joined(now.groups[first + 1..last])

  require not contents.is_empty(), not can_fold(contents, opacity_of(now.ops[first]))

  spec next = with_layer(now, first, area)
  claim has_trimmed(next, after, first, last + 1), shows_through(next, now, first, last, area)
  claim joined(next.groups) == [Op { ..now.ops[first], area }] + joined(now.groups)

  shrink_layer(now, after, first, last, area)
  now.keep(next, first, last)
  nesting_step(now.ops, last)
  split_layer(next.groups, first, last)
}

// `pieces` take the place of all that's left of the layer.
pub spec fn with_fold(now: Progress, first: Int, last: Int, area: Rect, pieces: [Op]) -> Progress {
  require now.is_sized(), 0 <= first < last < now.ops.size

  Progress {
    ..with_layer(now, first, area),
    groups: now.groups.with_item_at(last, []).with_item_at(first_left(now.groups), pieces),
    is_folded: now.is_folded.with_item_at(first, true),
  }
}

pub proof fn fold_layer(
  now: Progress,
  after: Progress,
  first: Int,
  last: Int,
  area: Rect,
  pieces: [Op],
  color: Color,
) {
  require is_in_layer(now, after, first, last), can_shrink_to(now, first, last, area)

  spec contents = joined(now.groups[first + 1..last])

  require is_color_for(color, contents, opacity_of(now.ops[first])), color.alpha() > 0
  require are_recolored(pieces, contents, color)

  spec next = with_fold(now, first, last, area, pieces)
  claim has_trimmed(next, after, first, last + 1), shows_through(next, now, first, last, area)
  claim joined(next.groups) == pieces + joined(after.groups)

  shrink_layer(now, after, first, last, area)
  now.has_one_paint(first, last)
  now.fold(with_layer(now, first, area), next, first, first_left(now.groups), last)
  after.hides_alike(last + 1)
  nesting_step(now.ops, last)
  next.hides_alike(first)
  split_between(next.groups, first, last + 1)
  prove joined(next.groups[first..last + 1]) == pieces
  vanishing.fold_gives_its_color(now, first, last, pieces, color)
}
