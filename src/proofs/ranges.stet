// How the groups of before_folds.stet are put together from the end of a list, out of ranges that
// leave no layer half done.
import ../display_list { Op }
import ../nesting { is_nested }
import ../spec/meaning {
  Screen, after_layer, hides, is_erasing, is_paint, opacity_of, open_layer, pixel_after,
  times_written,
}
import ../spec/terms { are_lean, is_layer, is_seen, joined }
import ./before_folds {
  can_replace_range, ends_vanished_layer, is_paired_from, is_valid_group, keeps_paint, no_pieces,
  split_at, split_between, stays_open,
}
import ./one_fold { hide_alike }
import ./one_paint { paint_keeps_nesting, stand_for }

// The groups can replace a range, leave no layer half done, and are seen unless they're empty.
pub spec fn is_finished_range(groups: [List<Op>], ops: [Op], start: Int, end: Int) -> Bool {
  opaque

  if not 0 <= start <= end <= ops.size or groups.size != ops.size { return false }
  (pieces, later) = (joined(groups[start..end]), joined(groups[end..]))
  can_replace_range(groups, ops, start, end)
    and after_layer(joined(groups[start..])) == after_layer(later)
    and (pieces.is_empty() or is_seen(pieces, later))
}

pub proof fn earlier_groups_are_free(
  groups: [List<Op>],
  next: [List<Op>],
  ops: [Op],
  start: Int,
  end: Int,
) {
  require is_finished_range(groups, ops, start, end), 0 <= start <= end <= ops.size
  require groups.size == ops.size, next.size == ops.size, next[start..] == groups[start..]
  claim is_finished_range(next, ops, start, end)
  claim joined(next[start..end]) == joined(groups[start..end])
}

pub proof fn join(groups: [List<Op>], ops: [Op], start: Int, middle: Int, end: Int) {
  require is_finished_range(groups, ops, start, middle), is_finished_range(groups, ops, middle, end)
  require 0 <= start <= middle <= end <= groups.size
  claim is_finished_range(groups, ops, start, end)
  claim joined(groups[start..end]) == joined(groups[start..middle]) + joined(groups[middle..end])

  split_between(groups, middle, end)
  prove joined(groups[start..end]) == joined(groups[start..middle]) + joined(groups[middle..end])
}

pub proof fn add_paint(groups: [List<Op>], ops: [Op], i: Int) {
  require groups.size == ops.size, 0 <= i < ops.size, is_paint(ops[i]), not is_erasing(ops[..i])

  spec later = joined(groups[i + 1..])

  require stand_for(groups[i], ops[i], later), are_lean(groups[i], later)

  claim is_finished_range(groups, ops, i, i + 1)

  split_at(groups, i)
  paint_keeps_nesting([], groups[i], later)
}

// A range that's inside a layer of opacity 0 has no pieces.
proof fn is_all_erased(ops: [Op], start: Int, end: Int) {
  require 0 < start <= end <= ops.size, open_layer(ops[..end]) == start - 1, is_erasing(ops[..end])
  decreases end - start
  claim every i in start..end { is_erasing(ops[..i]) and is_paired_from(ops, start, i) }

  if start < end {
    spec last = end - 1
    if ops[last].paint is :unlayer {
      spec first = open_layer(ops[..last])
      is_all_erased(ops, start, first)
      is_all_erased(ops, first + 1, last)
    } else {
      is_all_erased(ops, start, last)
    }
  }
}

// A range may be left with no pieces if none of its paint needs any.
proof fn drop_all(groups: [List<Op>], ops: [Op], start: Int, end: Int) {
  require groups.size == ops.size, 0 <= start <= end <= ops.size
  require every i in start..end {
    groups[i].is_empty() and is_paired_from(ops, start, i) and keeps_paint(groups, ops, i, end)
  }

  claim is_finished_range(groups, ops, start, end), joined(groups[start..end]).is_empty()
  claim joined(groups[start..]) == joined(groups[end..])

  prove every i in start..end { is_valid_group(groups, ops, i) }
}

pub proof fn erase_layer(groups: [List<Op>], ops: [Op], first: Int, last: Int) {
  require groups.size == ops.size, is_layer(ops, first, last), opacity_of(ops[first]) == 0
  require every i in first..last + 1 { groups[i].is_empty() }
  claim is_finished_range(groups, ops, first, last + 1), joined(groups[first..last + 1]).is_empty()
  claim joined(groups[first..]) == joined(groups[last + 1..])

  is_all_erased(ops, first + 1, last)
  drop_all(groups, ops, first, last + 1)
}

// `groups` still has the `unlayer` of a layer in which nothing remains, and `next` doesn't.
pub proof fn drop_empty_layer(
  groups: [List<Op>],
  next: [List<Op>],
  ops: [Op],
  first: Int,
  last: Int,
) {
  require groups.size == ops.size, next.size == ops.size, is_layer(ops, first, last)
  require is_finished_range(groups, ops, first + 1, last),
    joined(groups[first + 1..last]).is_empty()
  require groups[last] == [ops[last]], next[last + 1..] == groups[last + 1..]
  require every i in first..last + 1 { next[i].is_empty() }
  claim is_finished_range(next, ops, first, last + 1), joined(next[first..last + 1]).is_empty()
  claim hide_alike(joined(next[first..]), joined(groups[first + 1..]))

  no_pieces(groups, first + 1, last)
  split_at(groups, last)
  prove every i in first..last { hide_alike(joined(next[i + 1..]), joined(groups[i + 1..])) } by {
    no_pieces(groups, i + 1, last)
    no_pieces(next, i + 1, last + 1)
    split_between(next, i + 1, last + 1)
  }

  prove every i in first + 1..last {
    if ends_vanished_layer(groups, ops, i) { ends_vanished_layer(next, ops, i) }
  }

  prove every i in first + 1..last { keeps_paint(next, ops, i, last + 1) } by {
    prove keeps_paint(groups, ops, i, last)
  }

  drop_all(next, ops, first, last + 1)
}

pub proof fn drop_vanished_layer(groups: [List<Op>], ops: [Op], first: Int, last: Int) {
  require groups.size == ops.size,
    is_layer(ops, first, last),
    ends_vanished_layer(groups, ops, last)
  require every i in first..last + 1 { groups[i].is_empty() }
  claim is_finished_range(groups, ops, first, last + 1), joined(groups[first..last + 1]).is_empty()
  claim joined(groups[first..]) == joined(groups[last + 1..])

  stays_open(ops, last)
  drop_all(groups, ops, first, last + 1)
}

// After what my list draws before a range, its pieces draw the same, wherever that isn't hidden.
pub proof fn draws_the_same(groups: [List<Op>], ops: [Op], from: Int, end: Int) {
  require is_finished_range(groups, ops, from, end), 0 < from <= end <= ops.size
  require groups.size == ops.size, is_nested(ops), not is_erasing(ops[..end])
  require every i in 0..from { groups[i].is_empty() }
  claim every start: Screen, x: Int, y: Int {
    hides(joined(groups[end..]), x, y)
      or pixel_after(ops[..from] + joined(groups[from..end]), start, x, y)
        == pixel_after(ops[..end], start, x, y)
  }

  spec whole = groups.with_item_at(from - 1, ops[..from])
  earlier_groups_are_free(groups, whole, ops, from, end)
  no_pieces(whole, 0, from - 1)
  prove every start: Screen, x: Int, y: Int {
    hides(joined(whole[end..]), x, y)
      or pixel_after(joined(whole[..end]), start, x, y) == pixel_after(ops[..end], start, x, y)
  } by {
    before_folds.same_unless_hidden(whole, ops, from, end, end, start, x, y)
  }
}

pub proof fn split_layer(groups: [List<Op>], first: Int, last: Int) {
  require 0 <= first < last < groups.size

  spec contents = joined(groups[first + 1..last])
  claim joined(groups[first..last + 1]) == groups[first] + contents + groups[last]
  claim joined(groups[first..]) == groups[first] + joined(groups[first + 1..])
  claim joined(groups[first + 1..]) == contents + joined(groups[last..])
  claim joined(groups[last..]) == groups[last] + joined(groups[last + 1..])
}

pub proof fn unwrap_layer(groups: [List<Op>], ops: [Op], first: Int, last: Int) {
  require groups.size == ops.size, is_layer(ops, first, last), opacity_of(ops[first]) == 255
  require is_finished_range(groups, ops, first + 1, last),
    groups[first].is_empty(),
    groups[last].is_empty()
  claim is_finished_range(groups, ops, first, last + 1)
  claim joined(groups[first..last + 1]) == joined(groups[first + 1..last])
  claim joined(groups[first..]) == joined(groups[first + 1..])

  split_layer(groups, first, last)
}

// `piece` is the layer, shrunk around its contents.
pub proof fn keep_layer(groups: [List<Op>], ops: [Op], first: Int, last: Int, piece: Op) {
  require groups.size == ops.size, is_layer(ops, first, last), 0 < opacity_of(ops[first]) < 255
  require is_finished_range(groups, ops, first + 1, last),
    groups[first] == [piece],
    groups[last] == [ops[last]]
  require piece == Op { ..ops[first], area: piece.area }

  spec (contents, later) = (joined(groups[first + 1..last]), joined(groups[last + 1..]))

  require not contents.is_empty(),
    every x: Int, y: Int {
      Int(times_written(contents, x, y) > 0)
        <= Int(piece.area.covers(x, y))
        <= Int(ops[first].area.covers(x, y))
    }

  claim is_finished_range(groups, ops, first, last + 1)
  claim every x: Int, y: Int {
    (times_written(joined(groups[first..last + 1]), x, y) > 0) == piece.area.covers(x, y)
  }

  claim every x: Int, y: Int {
    hides(joined(groups[first..]), x, y)
      == (hides(joined(groups[first + 1..]), x, y)
        and (hides(later, x, y) or not piece.area.covers(x, y)))
  }

  split_layer(groups, first, last)
  prove after_layer(joined(groups[first + 1..])) == later
  prove every x: Int, y: Int { hides(joined(groups[last..]), x, y) == hides(later, x, y) }
  prove is_seen(contents, later)
  prove is_valid_group(groups, ops, first) and is_valid_group(groups, ops, last)
}
