// When a group of pieces for each operation may replace a whole list, and why it then keeps the
// rules. This is about the groups as they'd be if no layer were folded.
import ../display_list { Op }
import ../nesting { is_nested }
import ../spec/meaning {
  Screen, faded, fading_layer, hides, is_erasing, is_paint, opacity_of, open_layer, pixel_after,
  reads, times_written, writes,
}
import ../spec/rules { is_kept_unless_covered }
import ../spec/terms {
  are_lean, are_pieces_of, folds_to_nothing, is_covered, is_gone_or_needed, is_in_vanished_layer,
  joined,
}
import ./one_paint {
  agree, paint_keeps_nesting, paint_step, pieces_hide, stand_for, unpainted_is_unchanged,
  unwritten_is_not_hidden,
}

pub spec fn can_replace_list(groups: [List<Op>], ops: [Op]) -> Bool {
  is_nested(ops) and can_replace_range(groups, ops, 0, ops.size)
}

// Each group in a range is valid, and keeps what shows of its operation.
pub spec fn can_replace_range(groups: [List<Op>], ops: [Op], start: Int, end: Int) -> Bool {
  groups.size == ops.size and 0 <= start <= end <= ops.size and every i in start..end {
    is_valid_group(groups, ops, i)
      and is_paired_from(ops, start, i)
      and keeps_paint(groups, ops, i, end)
  }
}

spec fn are_valid_groups(groups: [List<Op>], ops: [Op], start: Int, end: Int) -> Bool {
  groups.size == ops.size
    and is_nested(ops)
    and 0 <= start <= end <= ops.size
    and every i in start..end { is_valid_group(groups, ops, i) }
}

// If operation `i` is an `unlayer`, its layer is at `start` or later.
pub spec fn is_paired_from(ops: [Op], start: Int, i: Int) -> Bool {
  require 0 <= i < ops.size

  ops[i].paint is not :unlayer or open_layer(ops[..i]) >= start
}

// The group of operation `i` is made of its pieces, and has none that isn't needed.
pub spec fn is_valid_group(groups: [List<Op>], ops: [Op], i: Int) -> Bool {
  opaque

  require 0 <= i < ops.size, groups.size == ops.size

  later = joined(groups[i + 1..])
  are_pieces_of(groups[i], ops[i]) and match ops[i].paint {
    :layer(opacity) => groups[i].size <= Int(0 < opacity < 255)
    :unlayer => is_gone_or_needed(groups, ops, open_layer(ops[..i]), i)
    _ if is_erasing(ops[..i]) => groups[i].is_empty()
    else => are_lean(groups[i], later)
  }
}

// What shows of some paint is kept, unless it goes with a layer that ends before `end`.
pub spec fn keeps_paint(groups: [List<Op>], ops: [Op], i: Int, end: Int) -> Bool {
  opaque

  require 0 <= i < end <= ops.size, groups.size == ops.size

  not is_paint(ops[i])
    or is_erasing(ops[..i])
    or goes_with_its_layer(groups, ops, i, end)
    or stand_for(groups[i], ops[i], joined(groups[i + 1..]))
}

pub spec fn goes_with_its_layer(groups: [List<Op>], ops: [Op], i: Int, end: Int) -> Bool {
  require 0 <= i, end <= ops.size, groups.size == ops.size

  any last in i..end {
    ends_vanished_layer(groups, ops, last) and open_layer(ops[..last]) < i
  }
}

// Whether a layer ends at `last` that's dropped since its paint folds to alpha 0. That the later
// groups hide only what's covered is true of any whole list, but isn't known until the list is
// done.
pub spec fn ends_vanished_layer(groups: [List<Op>], ops: [Op], last: Int) -> Bool {
  require 0 <= last < ops.size, groups.size == ops.size

  (first, later) = (open_layer(ops[..last]), joined(groups[last + 1..]))
  ops[last].paint is :unlayer
    and first >= 0
    and opacity_of(ops[first]) < 255
    and groups[last].is_empty()
    and changes_no_pixel(ops, first, last, later)
    and (not hides_only_covered(later, ops, last) or folds_to_nothing(ops, first, last))
}

// Whether my list covers each pixel that `later` hides, after operation `i`.
pub spec fn hides_only_covered(later: [Op], ops: [Op], i: Int) -> Bool {
  opaque

  require 0 <= i

  every x: Int, y: Int {
    if hides(later, x, y) { is_covered(ops, i, ops.size, x, y) }
  }
}

// Whether a layer leaves each pixel as it was, apart from those that `later` hides.
pub spec fn changes_no_pixel(ops: [Op], first: Int, last: Int, later: [Op]) -> Bool {
  opaque

  require 0 <= first < last < ops.size

  every start: Screen, x: Int, y: Int {
    hides(later, x, y)
      or pixel_after(ops[..last + 1], start, x, y) == pixel_after(ops[..first], start, x, y)
  }
}

pub proof fn split_at(groups: [List<Op>], i: Int) {
  require 0 <= i < groups.size
  claim joined(groups[i..]) == groups[i] + joined(groups[i + 1..])
  claim joined(groups[..i + 1]) == joined(groups[..i]) + groups[i]
}

pub proof fn split_between(groups: [List<Op>], from: Int, to: Int) {
  require 0 <= from <= to <= groups.size
  claim joined(groups[from..]) == joined(groups[from..to]) + joined(groups[to..])
  claim joined(groups[..to]) == joined(groups[..from]) + joined(groups[from..to])
}

pub proof fn no_pieces(groups: [List<Op>], start: Int, end: Int) {
  require 0 <= start <= end <= groups.size
  decreases end - start
  claim joined(groups[start..end]).is_empty() == every i in start..end { groups[i].is_empty() }

  if start < end { no_pieces(groups, start + 1, end) }
}

// What one more operation does to the layers that are open.
pub proof fn nesting_step(ops: [Op], i: Int) {
  require 0 <= i < ops.size

  spec (before, after) = (ops[..i], ops[..i + 1])
  spec outside = if ops[i].paint is :unlayer { ops[..max(open_layer(before), 0)] } else { before }
  claim if ops[i].paint is :layer(opacity) {
    open_layer(after) == i
      and is_erasing(after) == (opacity == 0 or is_erasing(before))
      and fading_layer(after) == if opacity == 255 { fading_layer(before) } else { i }
  } else {
    open_layer(after) == open_layer(outside)
      and is_erasing(after) == is_erasing(outside)
      and fading_layer(after) == fading_layer(outside)
  }
}

// A layer stays open up to its `unlayer`.
pub proof fn stays_open(ops: [Op], end: Int) {
  require 0 <= end <= ops.size
  decreases end

  spec first = open_layer(ops[..end])
  claim every i in first + 1..=end { open_layer(ops[..i]) >= first }

  if first >= 0 and first + 1 < end {
    spec last = end - 1
    stays_open(ops, last)
    if ops[last].paint is :unlayer and open_layer(ops[..last]) >= 0 {
      stays_open(ops, open_layer(ops[..last]))
    }
  }
}

// A layer's contents change nothing outside its area.
proof fn layer_clips(ops: [Op], count: Int, start: Screen, x: Int, y: Int) {
  require is_nested(ops), 0 <= count <= ops.size

  spec first = open_layer(ops[..count])

  require first >= 0, not ops[first].area.covers(x, y)
  decreases count

  claim pixel_after(ops[..count], start, x, y) == pixel_after(ops[..first], start, x, y)

  spec i = count - 1
  if is_paint(ops[i]) { layer_clips(ops, i, start, x, y) }
  if ops[i].paint is :unlayer {
    spec inner = open_layer(ops[..i])
    layer_clips(ops, i, start, x, y)
    layer_clips(ops, inner, start, x, y)
  }
}

// The pieces of a layer's contents leave no layer half done.
proof fn nests_alike(groups: [List<Op>], ops: [Op], count: Int) {
  require 0 <= count <= ops.size, are_valid_groups(groups, ops, open_layer(ops[..count]) + 1, count)
  decreases count
  claim open_layer(joined(groups[..count]))
    == open_layer(joined(groups[..open_layer(ops[..count]) + 1]))

  if count > open_layer(ops[..count]) + 1 {
    spec i = count - 1
    split_at(groups, i)
    prove is_valid_group(groups, ops, i)
    nests_alike(groups, ops, i)
    if is_paint(ops[i]) { paint_keeps_nesting(joined(groups[..i]), groups[i], []) }
    if ops[i].paint is :unlayer {
      spec first = open_layer(ops[..i])
      prove is_valid_group(groups, ops, first)
      nests_alike(groups, ops, first)
      split_at(groups, first)
      split_between(groups, first + 1, i)
      prove joined(groups[..i])[..joined(groups[..first]).size] == joined(groups[..first])
      prove open_layer(joined(groups[..count])) == open_layer(joined(groups[..first]))
    }
  }
}

// What an `unlayer` draws in the trimmed list.
proof fn trimmed_layer_draws(
  groups: [List<Op>],
  ops: [Op],
  last: Int,
  start: Screen,
  x: Int,
  y: Int,
) {
  require 0 <= last < ops.size, ops[last].paint is :unlayer
  require are_valid_groups(groups, ops, open_layer(ops[..last]), last + 1)

  spec first = open_layer(ops[..last])
  spec drawn = pixel_after(joined(groups[..last]), start, x, y)
  claim first >= 0
  claim pixel_after(joined(groups[..last + 1]), start, x, y)
    == if times_written(groups[first], x, y) > 0 {
      faded(drawn, pixel_after(joined(groups[..first]), start, x, y), opacity_of(ops[first]))
    } else {
      drawn
    }

  prove is_valid_group(groups, ops, last)
  prove is_valid_group(groups, ops, first)
  nests_alike(groups, ops, last)
  split_at(groups, first)
  split_at(groups, last)
  split_between(groups, first + 1, last)
  if not groups[first].is_empty() {
    spec (beneath, inside) = (joined(groups[..first]), joined(groups[..last]))
    prove open_layer(inside) == beneath.size
    prove inside[..beneath.size] == beneath and inside[beneath.size] == groups[first][0]
    prove joined(groups[..last + 1])[..inside.size] == inside
  }
}

proof fn writes_add_up(groups: [List<Op>], from: Int, to: Int, x: Int, y: Int) {
  require 0 <= from <= to <= groups.size
  claim times_written(joined(groups[..to]), x, y)
    == times_written(joined(groups[..from]), x, y) + times_written(joined(groups[from..to]), x, y)
}

// A pixel that none of the pieces in a layer has written so far is as it was beneath the layer.
proof fn unwritten_is_unchanged(
  groups: [List<Op>],
  ops: [Op],
  count: Int,
  start: Screen,
  x: Int,
  y: Int,
) {
  require 0 <= count <= ops.size

  spec first = open_layer(ops[..count])

  require are_valid_groups(groups, ops, first, count)
  require times_written(joined(groups[..count]), x, y)
    == times_written(joined(groups[..first + 1]), x, y)
  decreases count

  claim pixel_after(joined(groups[..count]), start, x, y)
    == pixel_after(joined(groups[..first]), start, x, y)

  spec i = count - 1
  nesting_step(ops, i)
  split_at(groups, i)
  prove is_valid_group(groups, ops, i)
  if is_paint(ops[i]) {
    writes_add_up(groups, first + 1, i, x, y)
    unwritten_is_unchanged(groups, ops, i, start, x, y)
    unpainted_is_unchanged(joined(groups[..i]), groups[i], start, x, y)
  }

  if ops[i].paint is :unlayer {
    spec inner = open_layer(ops[..i])
    split_at(groups, inner)
    writes_add_up(groups, first + 1, inner, x, y)
    writes_add_up(groups, inner + 1, i, x, y)
    unwritten_is_unchanged(groups, ops, i, start, x, y)
    unwritten_is_unchanged(groups, ops, inner, start, x, y)
    trimmed_layer_draws(groups, ops, i, start, x, y)
  }
}

// A layer whose opacity is below 255 hides nothing.
proof fn layer_hides_nothing(groups: [List<Op>], ops: [Op], last: Int, x: Int, y: Int) {
  require 0 <= last < ops.size, ops[last].paint is :unlayer
  require are_valid_groups(groups, ops, open_layer(ops[..last]), last + 1)

  spec first = open_layer(ops[..last])
  claim first >= 0
  claim hides(joined(groups[last..]), x, y) == hides(joined(groups[last + 1..]), x, y)
  claim if opacity_of(ops[first]) < 255 and hides(joined(groups[first..]), x, y) {
    hides(joined(groups[last + 1..]), x, y)
  }

  prove is_valid_group(groups, ops, last)
  prove is_valid_group(groups, ops, first)
  split_at(groups, first)
  split_at(groups, last)
  split_between(groups, first + 1, last)
  spec contents = joined(groups[first + 1..last])
  if times_written(contents, x, y) == 0 and hides(joined(groups[first + 1..]), x, y) {
    unwritten_is_not_hidden(contents, joined(groups[last..]), x, y)
  }
}

spec fn agree_at(groups: [List<Op>], ops: [Op], count: Int, start: Screen, x: Int, y: Int) -> Bool {
  require 0 <= count <= ops.size, groups.size == ops.size

  agree(ops[..count], joined(groups[..count]), joined(groups[count..]), start, x, y)
}

// If the two screens are the same before a range, then after any number of its operations and their
// pieces, they differ only where the rest of the trimmed list hides them, or inside a layer that
// has gone with its contents.
pub proof fn same_unless_hidden(
  groups: [List<Op>],
  ops: [Op],
  from: Int,
  end: Int,
  count: Int,
  start: Screen,
  x: Int,
  y: Int,
) {
  require is_nested(ops), can_replace_range(groups, ops, from, end), from <= count <= end
  require joined(groups[..from]) == ops[..from]
  require not is_erasing(ops[..count]), not goes_with_its_layer(groups, ops, count, end)
  decreases count
  claim agree_at(groups, ops, count, start, x, y)

  if count > from {
    spec i = count - 1
    split_at(groups, i)
    if not is_erasing(ops[..i]) and not ends_vanished_layer(groups, ops, i) {
      same_unless_hidden(groups, ops, from, end, i, start, x, y)
    }

    if ops[i].paint is :screen_copy(offset) {
      same_unless_hidden(groups, ops, from, end, i, start, x + offset.x, y + offset.y)
    }

    match ops[i].paint {
      :layer(_) => layer_step(groups, ops, i, start, x, y)
      :unlayer => {
        stays_open(ops, i)
        same_unless_hidden(groups, ops, from, end, open_layer(ops[..i]), start, x, y)
        if ends_vanished_layer(groups, ops, i) {
          vanished_layer_step(groups, ops, i, start, x, y)
        } else {
          unlayer_step(groups, ops, i, start, x, y)
        }
      }
      else => {
        paint_step(
          ops[..i],
          ops[i],
          joined(groups[..i]),
          groups[i],
          joined(groups[count..]),
          start,
          x,
          y,
        )
      }
    }
  }
}

proof fn layer_step(groups: [List<Op>], ops: [Op], first: Int, start: Screen, x: Int, y: Int) {
  require are_valid_groups(groups, ops, first, first + 1), ops[first].paint is :layer(_)
  require agree_at(groups, ops, first, start, x, y)
  claim agree_at(groups, ops, first + 1, start, x, y)

  prove is_valid_group(groups, ops, first)
}

proof fn unlayer_step(groups: [List<Op>], ops: [Op], last: Int, start: Screen, x: Int, y: Int) {
  require 0 <= last < ops.size, ops[last].paint is :unlayer
  require are_valid_groups(groups, ops, open_layer(ops[..last]), last + 1)

  spec first = open_layer(ops[..last])

  require first >= 0, agree_at(groups, ops, first, start, x, y)
  require opacity_of(ops[first]) == 0 or agree_at(groups, ops, last, start, x, y)

  claim agree_at(groups, ops, last + 1, start, x, y)

  prove is_valid_group(groups, ops, last)
  prove is_valid_group(groups, ops, first)
  trimmed_layer_draws(groups, ops, last, start, x, y)
  layer_hides_nothing(groups, ops, last, x, y)

  if not ops[first].area.covers(x, y) { layer_clips(ops, last, start, x, y) }

  // Where a layer no longer writes, it had only blended a pixel with itself.
  if opacity_of(ops[first]) < 255 and times_written(groups[first], x, y) == 0 {
    writes_add_up(groups, first + 1, last, x, y)
    unwritten_is_unchanged(groups, ops, last, start, x, y)
  }
}

proof fn vanished_layer_step(
  groups: [List<Op>],
  ops: [Op],
  last: Int,
  start: Screen,
  x: Int,
  y: Int,
) {
  require 0 <= last < ops.size

  spec first = open_layer(ops[..last])

  require are_valid_groups(groups, ops, first, last + 1), ends_vanished_layer(groups, ops, last)
  require agree_at(groups, ops, first, start, x, y)

  claim agree_at(groups, ops, last + 1, start, x, y)

  prove is_valid_group(groups, ops, last)
  split_at(groups, last)
  split_between(groups, first + 1, last)
  if not ops[first].area.covers(x, y) { layer_clips(ops, last, start, x, y) }
}

pub proof fn same_picture(groups: [List<Op>], ops: [Op]) {
  require can_replace_list(groups, ops)
  claim every start: Screen, x: Int, y: Int {
    pixel_after(joined(groups), start, x, y) == pixel_after(ops, start, x, y)
  } by {
    same_unless_hidden(groups, ops, 0, ops.size, ops.size, start, x, y)
  }
}

pub proof fn no_more_writes(groups: [List<Op>], ops: [Op], count: Int) {
  require groups.size == ops.size, 0 <= count <= ops.size
  require every i, op in ops {
    every x: Int, y: Int { times_written(groups[i], x, y) <= Int(writes(op, x, y)) }
  }

  decreases count
  claim every x: Int, y: Int {
    times_written(joined(groups[..count]), x, y) <= times_written(ops[..count], x, y)
  }

  if count > 0 { no_more_writes(groups, ops, count - 1) }
}

// Whatever the trimmed list hides, my list covers with opaque paint.
pub proof fn only_opaque_hides(
  groups: [List<Op>],
  ops: [Op],
  from: Int,
  to: Int,
  i: Int,
  end: Int,
  x: Int,
  y: Int,
) {
  require is_nested(ops), can_replace_range(groups, ops, from, to)
  require from <= i < end <= to, fading_layer(ops[..end]) <= i
  require hides(joined(groups[i + 1..]), x, y)
  decreases end
  claim is_covered(ops, i, end, x, y) or hides(joined(groups[end..]), x, y)

  if end > i + 1 {
    spec last = end - 1
    nesting_step(ops, last)
    split_at(groups, last)
    prove is_valid_group(groups, ops, last)
    if is_paint(ops[last]) {
      pieces_hide(groups[last], ops[last], joined(groups[end..]), x, y)
    }

    if ops[last].paint is :unlayer { layer_hides_nothing(groups, ops, last, x, y) }
    only_opaque_hides(
      groups,
      ops,
      from,
      to,
      i,
      if fading_layer(ops[..last]) <= i { last } else { open_layer(ops[..last]) },
      x,
      y,
    )
  }
}

proof fn list_hides_only_covered(groups: [List<Op>], ops: [Op], i: Int) {
  require can_replace_list(groups, ops), 0 <= i < ops.size
  claim hides_only_covered(joined(groups[i + 1..]), ops, i)

  prove every x: Int, y: Int {
    if hides(joined(groups[i + 1..]), x, y) { is_covered(ops, i, ops.size, x, y) }
  } by {
    only_opaque_hides(groups, ops, 0, ops.size, i, ops.size, x, y)
  }
}

proof fn goes_only_with_vanished_layer(groups: [List<Op>], ops: [Op], i: Int) {
  require can_replace_list(groups, ops), 0 <= i < ops.size
  claim if goes_with_its_layer(groups, ops, i, ops.size) {
    is_in_vanished_layer(ops, groups, i) and groups[i].is_empty()
  }

  prove every last in i..ops.size {
    if ends_vanished_layer(groups, ops, last) and open_layer(ops[..last]) < i {
      is_in_vanished_layer(ops, groups, i) and groups[i].is_empty()
    }
  } by {
    vanished_layer_is_gone(groups, ops, last)
  }
}

proof fn vanished_layer_is_gone(groups: [List<Op>], ops: [Op], last: Int) {
  require can_replace_list(groups, ops),
    0 <= last < ops.size,
    ends_vanished_layer(groups, ops, last)

  spec first = open_layer(ops[..last])
  claim folds_to_nothing(ops, first, last), every j in first..last + 1 { groups[j].is_empty() }

  prove is_valid_group(groups, ops, last)
  no_pieces(groups, first + 1, last)
  list_hides_only_covered(groups, ops, last)
}

pub proof fn uncovered_paint_is_kept(groups: [List<Op>], ops: [Op], i: Int) {
  require can_replace_list(groups, ops), 0 <= i < ops.size
  claim is_kept_unless_covered(ops, groups, i)

  goes_only_with_vanished_layer(groups, ops, i)
  list_hides_only_covered(groups, ops, i)
}

pub proof fn copy_reads_the_same(groups: [List<Op>], ops: [Op], i: Int) {
  require can_replace_list(groups, ops), 0 <= i < ops.size
  claim every start: Screen, x: Int, y: Int {
    if groups[i].any(piece => reads(piece, x, y)) {
      pixel_after(joined(groups[..i]), start, x, y) == pixel_after(ops[..i], start, x, y)
    }
  } by {
    same_unless_hidden(groups, ops, 0, ops.size, i, start, x, y)
  }

  prove is_valid_group(groups, ops, i)

  goes_only_with_vanished_layer(groups, ops, i)

  split_at(groups, i)
}

pub proof fn beneath_is_the_same(groups: [List<Op>], ops: [Op], last: Int) {
  require can_replace_list(groups, ops), 0 <= last < ops.size, ops[last].paint is :unlayer

  spec first = open_layer(ops[..last])

  require first >= 0, opacity_of(ops[first]) < 255, not is_erasing(ops[..first])
  require not is_in_vanished_layer(ops, groups, first)

  claim every start: Screen, x: Int, y: Int {
    if not hides(joined(groups[last + 1..]), x, y) {
      pixel_after(joined(groups[..first]), start, x, y) == pixel_after(ops[..first], start, x, y)
    }
  } by {
    goes_only_with_vanished_layer(groups, ops, first)
    same_unless_hidden(groups, ops, 0, ops.size, first, start, x, y)
    layer_hides_nothing(groups, ops, last, x, y)
  }
}
