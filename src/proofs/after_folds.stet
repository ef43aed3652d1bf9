// How the groups of before_folds.stet change when layers are folded, and why they still keep the
// rules.
import ../color { Color }
import ../display_list { Op }
import ../fold { is_color_for }
import ../nesting { are_lines_rising, is_nested }
import ../spec/meaning {
  Screen, affects, after_layer, hides, is_erasing, is_paint, opacity_of, open_layer, pixel_after,
  times_written, writes,
}
import ../spec/rules { is_same_beneath, is_shown_layer, reads_the_same }
import ../spec/terms {
  are_folded_from, are_lean, are_pieces_of, blended_color, can_fold, folded_color, has_one_left,
  has_same_shape, is_exact, is_gone_or_needed, is_in_fold, is_in_vanished_layer, is_layer, is_plain,
  is_seen, joined, plain_color,
}
import ./before_folds {
  can_replace_list, changes_no_pixel, is_valid_group, nesting_step, no_pieces, split_at,
  split_between, stays_open,
}
import ./one_fold { Earlier, are_one_paint, are_recolored, draw_alike, hide_alike, is_fold }
import ./one_paint { paint_keeps_nesting, pieces_hide }
import ./ranges { is_finished_range, split_layer }

// What has become of each operation. `unfolded` has the pieces that it would have if no layer were
// folded, and `groups` those that it really has.
pub spec data Progress { ops: [Op], unfolded: [List<Op>], groups: [List<Op>], is_folded: [Bool] }

pub spec fn Progress.is_sized(self) -> Bool {
  @unfolded.size == @ops.size and @groups.size == @ops.size and @is_folded.size == @ops.size
}

pub spec fn Progress.is_right(self) -> Bool {
  opaque
  @is_sized() and @are_cuts_alike() and every i in 0..@ops.size { @is_right_at(i) }
}

// Wherever the list is cut outside a folded layer, folding has changed neither what the first part
// draws, nor what the rest hides.
spec fn Progress.are_cuts_alike(self) -> Bool {
  opaque
  @is_sized() and every i in 0..=@ops.size {
    is_in_fold(@ops, @is_folded, i) or are_alike_at(@groups, @unfolded, i)
  }
}

spec fn are_alike_at(groups: [List<Op>], unfolded: [List<Op>], i: Int) -> Bool {
  opaque
  0 <= i <= groups.size
    and groups.size == unfolded.size
    and draw_alike(joined(groups[..i]), joined(unfolded[..i]))
    and hide_alike(joined(groups[i..]), joined(unfolded[i..]))
}

spec fn Progress.is_right_at(self, i: Int) -> Bool {
  opaque

  if not @is_sized() or not 0 <= i < @ops.size { return false }
  (op, pieces, later) = (@ops[i], @groups[i], joined(@groups[i + 1..]))
  is_inside = is_in_fold(@ops, @is_folded, i)
  (not is_inside or are_folded_from(pieces, op, later)) and match op.paint {
    :layer(_) if @is_folded[i] => pieces.is_empty() and not @unfolded[i].is_empty()
    :layer(_) => pieces == @unfolded[i]
    :unlayer => not @is_folded[i] and @is_layer_right(open_layer(@ops[..i]), i)
    else => not @is_folded[i]
      and write_alike(pieces, @unfolded[i])
      and (is_inside or (pieces == @unfolded[i] and are_lean(pieces, later)))
  }
}

spec fn write_alike(pieces: [Op], others: [Op]) -> Bool {
  pieces.size == others.size
    and every x: Int, y: Int { times_written(pieces, x, y) == times_written(others, x, y) }
}

spec fn Progress.is_layer_right(self, first: Int, last: Int) -> Bool {
  opaque

  if not @is_sized() or not first < last < @ops.size or last < 0 { return false }
  if first >= 0 and @is_folded[first] {
    return @groups[last].is_empty() and has_one_left(@groups, first + 1, last)
  }

  @groups[last] == @unfolded[last]
    and (first < 0 or @groups[first].is_empty() or is_layer_kept(@groups, @ops, first, last))
}

// A layer is only kept if it can't be folded.
pub spec fn is_layer_kept(groups: [List<Op>], ops: [Op], first: Int, last: Int) -> Bool {
  opaque
  is_gone_or_needed(groups, ops, first, last)
    and not can_fold(joined(groups[first + 1..last]), opacity_of(ops[first]))
}

// Whether nothing has been done to the operations before `index`.
pub spec fn Progress.begins_at(self, index: Int) -> Bool {
  @is_sized() and 0 <= index <= @ops.size and every i in 0..index {
    @unfolded[i].is_empty() and @groups[i].is_empty() and not @is_folded[i]
  }
}

// Whether the operations from `index` on are the ones that have been trimmed.
pub spec fn Progress.is_at(self, index: Int) -> Bool { @begins_at(index) and @is_right() }

// Whether nothing has changed from `index` on.
pub spec fn Progress.ends_like(self, earlier: Progress, index: Int) -> Bool {
  @is_sized()
    and earlier.is_sized()
    and @ops == earlier.ops
    and 0 <= index <= @ops.size
    and @unfolded[index..] == earlier.unfolded[index..]
    and @groups[index..] == earlier.groups[index..]
    and @is_folded[index..] == earlier.is_folded[index..]
}

pub spec fn Progress.with_pieces(self, index: Int, pieces: [Op]) -> Progress {
  require @is_sized(), 0 <= index < @ops.size

  Progress {
    ..self,
    unfolded: @unfolded.with_item_at(index, pieces),
    groups: @groups.with_item_at(index, pieces),
  }
}

pub proof fn Progress.begin(self) {
  require @begins_at(@ops.size)
  claim @is_right(), joined(@groups).is_empty()
}

proof fn has_one_end(ops: [Op], first: Int, last: Int) {
  require is_layer(ops, first, last)
  claim every other in 0..ops.size { other == last or not is_layer(ops, first, other) }

  stays_open(ops, last)
  nesting_step(ops, last)
  prove every other in 0..ops.size { other == last or not is_layer(ops, first, other) } by {
    stays_open(ops, other)
  }
}

proof fn skip_empty(groups: [List<Op>], index: Int) {
  require 0 <= index <= groups.size, every i in 0..index { groups[i].is_empty() }
  claim every i in 0..=index {
    joined(groups[..i]).is_empty() and joined(groups[i..]) == joined(groups)
  }
}

// What's kept so far hides what it would have with nothing folded.
pub proof fn Progress.hides_alike(self, index: Int) {
  require @is_right(), @begins_at(index)
  claim joined(@groups[index..]) == joined(@groups), joined(@unfolded[index..]) == joined(@unfolded)
  claim hide_alike(joined(@groups), joined(@unfolded))

  prove not is_in_fold(@ops, @is_folded, index)
}

// Whether `next` differs only in having some pieces for operation `index`, with none before.
spec fn adds(groups: [List<Op>], next: [List<Op>], index: Int) -> Bool {
  0 <= index < groups.size
    and next == groups.with_item_at(index, next.get(index) else [])
    and every i in 0..=index { groups[i].is_empty() }
}

proof fn add_to_front(groups: [List<Op>], next: [List<Op>], index: Int, i: Int) {
  require adds(groups, next, index), 0 <= i <= groups.size
  claim joined(next[..i]) == if i <= index { [] } else { next[index] + joined(groups[..i]) }
  claim joined(next[i..])
    == if i <= index { next[index] + joined(groups) } else { joined(groups[i..]) }

  skip_empty(groups, index + 1)
  skip_empty(next, index)
  split_at(next, index)
  prove next[index + 1..] == groups[index + 1..]
  if i > index { split_between(groups, index + 1, i) }
}

// Whether `next` has the same pieces for operation `index` with and without folding.
pub spec fn Progress.adds(self, next: Progress, index: Int) -> Bool {
  0 <= index
    and @begins_at(index + 1)
    and next.is_sized()
    and next.ops == @ops
    and next.is_folded == @is_folded
    and next.unfolded == @unfolded.with_item_at(index, next.unfolded[index])
    and next.groups == @groups.with_item_at(index, next.unfolded[index])
}

proof fn Progress.add_keeps_cuts(self, next: Progress, index: Int) {
  require @are_cuts_alike(), @adds(next, index)
  require hide_alike(
    next.unfolded[index] + joined(@groups),
    next.unfolded[index] + joined(@unfolded),
  )
  claim next.are_cuts_alike(), joined(next.groups) == next.unfolded[index] + joined(@groups)

  add_to_front(@groups, next.groups, index, 0)
  prove every i in 0..=@ops.size {
    if not is_in_fold(@ops, @is_folded, i) { are_alike_at(next.groups, next.unfolded, i) }
  } by {
    add_to_front(@groups, next.groups, index, i)
    add_to_front(@unfolded, next.unfolded, index, i)
    one_fold.prepend(next.unfolded[index], joined(@groups[..i]), joined(@unfolded[..i]))
  }
}

// What's right of an operation depends only on those from it, or from its layer, on.
proof fn Progress.stays_right_at(self, next: Progress, changed: Int, i: Int) {
  require @is_sized(), next.is_sized(), next.ops == @ops, 0 <= changed <= i < @ops.size
  require @is_right_at(i)
  require next.groups[changed..] == @groups[changed..],
    next.unfolded[changed..] == @unfolded[changed..]
  require next.is_folded[changed..] == @is_folded[changed..]
  require is_in_fold(@ops, next.is_folded, i) == is_in_fold(@ops, @is_folded, i)

  spec first = open_layer(@ops[..i])

  require if @ops[i].paint is :unlayer and 0 <= first < changed {
    next.groups[first].is_empty() and not next.is_folded[first] and not @is_folded[first]
  }

  claim next.is_right_at(i)

  if @ops[i].paint is :unlayer {
    if first >= changed {
      prove has_one_left(next.groups, first + 1, i) == has_one_left(@groups, first + 1, i)
    }
  }
}

// Adds the pieces of some paint, or an `unlayer`.
pub proof fn Progress.add(self, next: Progress, index: Int) {
  require @is_right(), @adds(next, index)

  spec (op, pieces) = (@ops[index], next.unfolded[index])

  require if is_paint(op) {
    are_pieces_of(pieces, op) and are_lean(pieces, joined(@unfolded[index + 1..]))
  } else {
    op.paint is :unlayer and pieces == [op]
  }

  claim next.is_right(), joined(next.groups) == pieces + joined(@groups)

  @hides_alike(index + 1)
  prove every x: Int, y: Int {
    hides(pieces + joined(@groups), x, y) == hides(pieces + joined(@unfolded), x, y)
  } by {
    if is_paint(op) {
      pieces_hide(pieces, op, joined(@groups), x, y)
      pieces_hide(pieces, op, joined(@unfolded), x, y)
    }
  }

  @add_keeps_cuts(next, index)

  prove every i in index + 1..@ops.size { next.is_right_at(i) } by {
    @stays_right_at(next, index + 1, i)
  }
}

// What `is_finished_range` says of a range as a whole, and how it compares with nothing folded.
spec fn Progress.is_whole(self, start: Int, end: Int) -> Bool {
  opaque

  if not @is_sized() or not 0 <= start <= end <= @ops.size { return false }
  (pieces, later) = (joined(@groups[start..end]), joined(@groups[end..]))
  after_layer(joined(@groups[start..])) == after_layer(later)
    and (pieces.is_empty() or is_seen(pieces, later))
    and pieces.is_empty() == joined(@unfolded[start..end]).is_empty()
    and every x: Int, y: Int {
      times_written(pieces, x, y) <= times_written(joined(@unfolded[start..end]), x, y)
    }
}

proof fn Progress.join(self, start: Int, middle: Int, end: Int) {
  require @is_sized(), 0 <= start <= middle <= end <= @ops.size
  require @is_whole(start, middle), @is_whole(middle, end)
  claim @is_whole(start, end)

  split_between(@groups, middle, end)
  prove joined(@groups[start..end]) == joined(@groups[start..middle]) + joined(@groups[middle..end])
  prove joined(@unfolded[start..end])
    == joined(@unfolded[start..middle]) + joined(@unfolded[middle..end])
}

proof fn Progress.paint_is_whole(self, i: Int) {
  require @is_sized(), 0 <= i < @ops.size, is_paint(@ops[i]), @is_right_at(i)
  require is_valid_group(@unfolded, @ops, i)
  claim @is_whole(i, i + 1)

  spec later = joined(@groups[i + 1..])
  prove joined(@groups[i..i + 1]) == @groups[i] and joined(@unfolded[i..i + 1]) == @unfolded[i]
  paint_keeps_nesting([], @groups[i], later)
  if @groups[i].size > 0 { prove is_seen([@groups[i][0]], later) }
}

proof fn Progress.layer_is_whole(self, first: Int, last: Int) {
  require @is_sized(), is_layer(@ops, first, last), @is_whole(first + 1, last)
  require @is_right_at(first), @is_right_at(last)
  require is_valid_group(@unfolded, @ops, first), is_valid_group(@unfolded, @ops, last)
  claim @is_whole(first, last + 1)

  split_layer(@groups, first, last)
  split_layer(@unfolded, first, last)
  prove @is_layer_right(first, last)
  if @is_folded[first] { no_pieces(@groups, first + 1, last) }
  if @groups[first].is_empty() {
    prove @groups[last].is_empty()
    prove joined(@groups[first..last + 1]) == joined(@groups[first + 1..last])
    prove joined(@groups[last..]) == joined(@groups[last + 1..])
    prove joined(@groups[first..]) == joined(@groups[first + 1..])
  } else {
    prove is_gone_or_needed(@groups, @ops, first, last)
    prove @groups[first] == [@groups[first][0]] and @groups[first][0].paint is :layer(_)
    prove after_layer(joined(@groups[first..])) == after_layer(joined(@groups[last + 1..]))
    prove is_seen(joined(@groups[first..last + 1]), joined(@groups[last + 1..]))
  }
}

proof fn Progress.range_is_whole(self, start: Int, end: Int) {
  require @is_sized(), 0 <= start <= end <= @ops.size, open_layer(@ops[..end]) == start - 1
  require every i in start..end { @is_right_at(i) and is_valid_group(@unfolded, @ops, i) }
  decreases end - start
  claim @is_whole(start, end)

  if start < end {
    spec last = end - 1
    if @ops[last].paint is :unlayer {
      spec first = open_layer(@ops[..last])
      @range_is_whole(start, first)
      @range_is_whole(first + 1, last)
      @layer_is_whole(first, last)
      @join(start, first, end)
    } else {
      @range_is_whole(start, last)
      @paint_is_whole(last)
    }
  }
}

// The contents of the layer from `first` to `last` have been trimmed, and its `unlayer` is kept.
pub spec fn Progress.is_at_layer(self, first: Int, last: Int) -> Bool {
  @is_right()
    and is_layer(@ops, first, last)
    and @begins_at(first + 1)
    and is_finished_range(@unfolded, @ops, first + 1, last)
    and @groups[last] == [@ops[last]]
    and @unfolded[last] == [@ops[last]]
}

pub proof fn Progress.contents(self, first: Int, last: Int) {
  require @is_at_layer(first, last)

  spec contents = joined(@groups[first + 1..last])
  claim joined(@groups) == contents + [@ops[last]] + joined(@groups[last + 1..])
  claim contents.is_empty() == joined(@unfolded[first + 1..last]).is_empty()
  claim every x: Int, y: Int {
    times_written(contents, x, y) <= times_written(joined(@unfolded[first + 1..last]), x, y)
  }

  @range_is_whole(first + 1, last)
}

// `next` has the layer, shrunk around its contents.
pub spec fn Progress.shrinks(self, next: Progress, first: Int, last: Int) -> Bool {
  @is_at_layer(first, last)
    and @adds(next, first)
    and is_finished_range(next.unfolded, @ops, first, last + 1)
    and not next.unfolded[first].is_empty()
}

proof fn Progress.shrink_keeps_cuts(self, next: Progress, first: Int, last: Int) {
  require @shrinks(next, first, last)

  spec layer = next.unfolded[first][0]
  claim next.are_cuts_alike(), joined(next.groups) == [layer] + joined(@groups)
  claim next.unfolded[first] == [layer], layer.paint == @ops[first].paint, opacity_of(layer) < 255
  claim is_gone_or_needed(next.groups, @ops, first, last)

  @hides_alike(first + 1)
  @contents(first, last)
  @range_is_whole(first + 1, last)
  split_layer(@groups, first, last)
  prove is_valid_group(next.unfolded, @ops, first) and is_valid_group(next.unfolded, @ops, last)
  prove next.unfolded[first] == [layer] and layer.paint == @ops[first].paint
  prove next.unfolded[first + 1..] == @unfolded[first + 1..]
    and next.groups[first + 1..] == @groups[first + 1..]
  prove next.unfolded[first + 1..last] == @unfolded[first + 1..last]
    and next.groups[first + 1..last] == @groups[first + 1..last]
  spec later = joined(@groups[last + 1..])
  prove after_layer(joined(@groups)) == later
  fold_ends_outside(@ops, @is_folded, first, last)
  prove are_alike_at(@groups, @unfolded, last + 1)
  @add_keeps_cuts(next, first)
  prove every x: Int, y: Int { hides(joined(@groups[last..]), x, y) == hides(later, x, y) }
}

// If a layer isn't in a folded one, nor is what comes next after it.
proof fn fold_ends_outside(ops: [Op], is_folded: [Bool], first: Int, last: Int) {
  require is_layer(ops, first, last), not is_in_fold(ops, is_folded, first)
  claim not is_in_fold(ops, is_folded, last + 1)

  prove every end in last + 1..ops.size {
    open_layer(ops[..end]) < first or open_layer(ops[..end]) > last
  }
}

pub proof fn Progress.keep(self, next: Progress, first: Int, last: Int) {
  require @shrinks(next, first, last)
  require not can_fold(joined(@groups[first + 1..last]), opacity_of(@ops[first]))
  claim next.is_right(), joined(next.groups) == next.unfolded[first] + joined(@groups)

  @shrink_keeps_cuts(next, first, last)
  has_one_end(@ops, first, last)
  prove @is_right_at(last) and next.groups[last + 1..] == @groups[last + 1..]
  prove every i in first + 1..@ops.size {
    if i != last { next.is_right_at(i) }
  } by {
    @stays_right_at(next, first + 1, i)
  }
}

// The first operation that has any pieces.
pub spec fn first_left(groups: [List<Op>]) -> Int {
  groups.find_where(pieces => not pieces.is_empty()) else 0
}

proof fn is_in_joined(groups: [List<Op>], start: Int, end: Int, i: Int) {
  require 0 <= start <= i < end <= groups.size, not groups[i].is_empty()
  claim joined(groups[start..end]).has(groups[i][0])
  claim joined(groups[start..end])
    == joined(groups[start..i]) + groups[i] + joined(groups[i + 1..end])
}

proof fn Progress.keeps_lines(self, i: Int) {
  require @is_sized(), 0 <= i < @ops.size, @is_right_at(i), is_valid_group(@unfolded, @ops, i)
  claim every piece in @groups[i] { piece.line == @ops[i].line }
  claim every x: Int, y: Int {
    times_written(@groups[i], x, y) <= Int(writes(@ops[i], x, y))
  }

  claim is_in_fold(@ops, @is_folded, i) or @groups[i].is_empty() or @groups[i] == @unfolded[i]
}

// Contents whose pieces all have one line are what's left of one operation.
pub proof fn Progress.has_one_paint(self, first: Int, last: Int) {
  require @is_at_layer(first, last), are_lines_rising(@ops)

  spec (contents, only) = (joined(@groups[first + 1..last]), first_left(@groups))

  require not contents.is_empty()
  require every piece in contents { piece.line == contents[contents.size - 1].line }

  claim first < only < last, contents == @groups[only]
  claim every i in 0..last { i == only or @groups[i].is_empty() }

  prove every i in first + 1..last {
    if not @groups[i].is_empty() { @ops[i].line == contents[contents.size - 1].line }
  } by {
    is_in_joined(@groups, first + 1, last, i)
    @keeps_lines(i)
  }

  prove every i in 0..last { i == only or @groups[i].is_empty() }
  is_in_joined(@groups, first + 1, last, only)
}

proof fn Progress.is_one_paint(self, i: Int) {
  require @is_sized(), 0 <= i < @ops.size, @is_right_at(i), is_valid_group(@unfolded, @ops, i)
  require not @groups[i].is_empty()

  spec (pieces, later) = (@groups[i], joined(@groups[i + 1..]))
  spec model = pieces[pieces.size - 1]

  require is_plain(model.paint)

  claim is_paint(@ops[i]), are_one_paint(pieces, model)
  claim plain_color(model).rgb() == plain_color(@ops[i]).rgb()
  claim every piece in pieces { has_same_shape(piece.paint, @ops[i].paint) }
  claim every piece in pieces {
    any x: Int, y: Int { writes(piece, x, y) and not hides(later, x, y) }
  }

  prove every piece in pieces {
    piece.mode == @ops[i].mode or piece.mode is :blended or plain_color(model).is_opaque()
  }
}

// What the one paint in a layer was without folding, and how it's blended now.
pub proof fn Progress.lone_paint(self, first: Int, last: Int, color: Color) {
  require @is_at_layer(first, last), are_lines_rising(@ops)

  spec (contents, only) = (joined(@groups[first + 1..last]), first_left(@groups))

  require is_color_for(color, contents, opacity_of(@ops[first]))

  claim first < only < last, not contents.is_empty(), contents[0].line == @ops[only].line
  claim is_plain(contents[0].paint), blended_color(contents[0]).alpha() > 0
  claim blended_color(contents[0]) == blended_color(contents[contents.size - 1])
  claim every i in first + 1..last {
    i == only or not is_paint(@ops[i]) or @unfolded[i].is_empty()
  }

  @has_one_paint(first, last)
  @is_one_paint(only)
  @keeps_lines(only)
  prove any x: Int, y: Int { affects(contents[0], x, y) }
  prove every i in first + 1..last {
    i == only or not is_paint(@ops[i]) or @unfolded[i].is_empty()
  } by {
    prove @is_right_at(i)
  }
}

proof fn Progress.folds_one_paint(self, i: Int, folded: [Op], opacity: u8) {
  require @is_sized(), 0 <= i < @ops.size, @is_right_at(i), is_valid_group(@unfolded, @ops, i)
  require not @groups[i].is_empty()

  spec (pieces, later) = (@groups[i], joined(@groups[i + 1..]))
  spec model = pieces[pieces.size - 1]
  spec color = folded_color(model, opacity)

  require is_plain(model.paint), are_recolored(folded, pieces, color), opacity < 255
  require color.alpha() > 0

  claim is_paint(@ops[i]), are_one_paint(pieces, model), write_alike(folded, pieces)
  claim are_folded_from(folded, @ops[i], later)

  @keeps_lines(i)
  @is_one_paint(i)
  prove every x: Int, y: Int { times_written(folded, x, y) == times_written(pieces, x, y) } by {
    one_fold.recolored_write_alike(folded, pieces, color, x, y)
  }

  prove color.rgb() == plain_color(@ops[i]).rgb() and not color.is_opaque()
}

pub proof fn Progress.clear_fold_changes_nothing(self, first: Int, last: Int, color: Color) {
  require @is_at_layer(first, last), is_nested(@ops), are_lines_rising(@ops)
  require not is_erasing(@ops[..last])

  spec (contents, opacity) = (joined(@groups[first + 1..last]), opacity_of(@ops[first]))

  require opacity > 0, is_color_for(color, contents, opacity), color.alpha() == 0

  spec later = joined(@unfolded[last + 1..])
  claim changes_no_pixel(@ops, first, last, later)
  claim hide_alike(joined(@unfolded[first + 1..]), later)

  @has_one_paint(first, last)
  @is_one_paint(first_left(@groups))
  @hides_alike(first + 1)
  stays_open(@ops, last)
  prove not is_in_fold(@ops, @is_folded, last)
  prove are_alike_at(@groups, @unfolded, last)
  split_between(@groups, first + 1, last)
  split_at(@unfolded, last)
  one_fold.clear_fold_hides_nothing(contents, opacity, joined(@groups[last..]))
  prove hide_alike(joined(@unfolded[last..]), later)

  spec drawn = joined(@unfolded[first + 1..last])
  one_fold.draw_alike_after(Earlier { ops: @ops[..first + 1] }, contents, drawn)
  ranges.draws_the_same(@unfolded, @ops, first + 1, last)
  prove every start: Screen, x: Int, y: Int {
    hides(later, x, y)
      or pixel_after(@ops[..last + 1], start, x, y) == pixel_after(@ops[..first], start, x, y)
  } by {
    one_fold.clear_fold_draws_nothing(@ops[..first + 1], contents, opacity, start, x, y)
  }
}

// `shrunk` has the layer, which `next` has folded into the pieces of operation `only`.
pub spec fn Progress.folds(
  self,
  shrunk: Progress,
  next: Progress,
  first: Int,
  only: Int,
  last: Int,
) -> Bool {
  @shrinks(shrunk, first, last)
    and first < only < last
    and joined(@groups[first + 1..last]) == @groups[only]
    and (every i in 0..last { i == only or @groups[i].is_empty() })
    and next.is_sized()
    and next.ops == @ops
    and next.unfolded == shrunk.unfolded
    and next.is_folded == @is_folded.with_item_at(first, true)
    and next.groups == @groups.with_item_at(last, []).with_item_at(only, next.groups[only])
    and @groups[only].last() is some(model)
    and is_exact(model, opacity_of(@ops[first]))
    and folded_color(model, opacity_of(@ops[first])).alpha() > 0
    and are_recolored(
      next.groups[only],
      @groups[only],
      folded_color(model, opacity_of(@ops[first])),
    )
}

proof fn fold_reaches(ops: [Op], is_folded: [Bool], first: Int, last: Int, i: Int) {
  require is_layer(ops, first, last), is_folded.size == ops.size
  claim is_in_fold(ops, is_folded.with_item_at(first, true), i)
    == (first < i <= last or is_in_fold(ops, is_folded, i))

  has_one_end(ops, first, last)
}

proof fn replace_front(groups: [List<Op>], next: [List<Op>], end: Int, i: Int) {
  require 0 <= end <= i <= groups.size, next.size == groups.size, next[end..] == groups[end..]
  claim joined(groups[..i]) == joined(groups[..end]) + joined(groups[end..i])
  claim joined(next[..i]) == joined(next[..end]) + joined(groups[end..i])
  claim joined(next[i..]) == joined(groups[i..])
}

proof fn Progress.fold_is_exact(
  self,
  shrunk: Progress,
  next: Progress,
  first: Int,
  only: Int,
  last: Int,
) {
  require @folds(shrunk, next, first, only, last)

  spec (layer, pieces) = (shrunk.unfolded[first][0], next.groups[only])
  claim is_fold(layer, @groups[only], @ops[last], pieces)
  claim joined(shrunk.groups[..last + 1]) == [layer] + @groups[only] + [@ops[last]]
  claim joined(next.groups[..last + 1]) == pieces

  @shrink_keeps_cuts(shrunk, first, last)
  @folds_one_paint(only, pieces, opacity_of(@ops[first]))
  no_pieces(shrunk.groups, 0, first)
  is_in_joined(next.groups, 0, last + 1, only)
  no_pieces(next.groups, 0, only)
  no_pieces(next.groups, only + 1, last + 1)
}

proof fn Progress.fold_keeps_cuts(
  self,
  shrunk: Progress,
  next: Progress,
  first: Int,
  only: Int,
  last: Int,
) {
  require @folds(shrunk, next, first, only, last)
  claim next.are_cuts_alike(),
    joined(next.groups) == next.groups[only] + joined(@groups[last + 1..])

  spec (layer, pieces, later) =
    (shrunk.unfolded[first][0], next.groups[only], joined(@groups[last + 1..]))
  @shrink_keeps_cuts(shrunk, first, last)
  @fold_is_exact(shrunk, next, first, only, last)
  prove next.groups[last + 1..] == @groups[last + 1..]
    and shrunk.groups[last + 1..] == @groups[last + 1..]
  split_between(next.groups, 0, last + 1)
  split_between(shrunk.groups, 0, last + 1)
  one_fold.fold_hides_nothing(layer, @groups[only], @ops[last], pieces, later)
  skip_empty(next.groups, first)
  skip_empty(shrunk.groups, first)
  prove every i in 0..=@ops.size {
    if not is_in_fold(@ops, next.is_folded, i) { are_alike_at(next.groups, next.unfolded, i) }
  } by {
    fold_reaches(@ops, @is_folded, first, last, i)
    prove are_alike_at(shrunk.groups, shrunk.unfolded, i)
    if i > last {
      replace_front(shrunk.groups, next.groups, last + 1, i)
      one_fold.fold_draws_alike(
        layer,
        @groups[only],
        @ops[last],
        pieces,
        joined(shrunk.groups[last + 1..i]),
      )
      one_fold.chain(
        joined(next.groups[..i]),
        joined(shrunk.groups[..i]),
        joined(next.unfolded[..i]),
      )
    }
  }
}

// Apart from its paint, what was in a folded layer had no pieces left already.
proof fn Progress.fold_is_right_inside(
  self,
  shrunk: Progress,
  next: Progress,
  first: Int,
  only: Int,
  last: Int,
  i: Int,
) {
  require @folds(shrunk, next, first, only, last), first < i < last
  claim next.is_right_at(i)

  fold_reaches(@ops, @is_folded, first, last, i)
  prove @is_right_at(i) and is_valid_group(@unfolded, @ops, i)
  if i == only {
    @folds_one_paint(only, next.groups[only], opacity_of(@ops[first]))
    no_pieces(@groups, only + 1, last)
    no_pieces(next.groups, only + 1, last + 1)
    split_between(@groups, only + 1, last)
    split_between(next.groups, only + 1, last + 1)
    split_at(@groups, last)
    prove joined(@groups[i + 1..]) == [@ops[last]] + joined(next.groups[i + 1..])
    prove hide_alike(joined(@groups[i + 1..]), joined(next.groups[i + 1..]))
    prove are_folded_from(next.groups[i], @ops[i], joined(next.groups[i + 1..]))
  }
}

pub proof fn Progress.fold(
  self,
  shrunk: Progress,
  next: Progress,
  first: Int,
  only: Int,
  last: Int,
) {
  require @folds(shrunk, next, first, only, last)
  claim next.is_right(), joined(next.groups) == next.groups[only] + joined(@groups[last + 1..])

  @fold_keeps_cuts(shrunk, next, first, only, last)
  has_one_end(@ops, first, last)
  prove every i in first + 1..last { next.is_right_at(i) } by {
    @fold_is_right_inside(shrunk, next, first, only, last, i)
  }

  prove not next.groups[only].is_empty() and has_one_left(next.groups, first + 1, last)
  prove @is_right_at(last)
  prove every i in last + 1..@ops.size { next.is_right_at(i) } by {
    stays_open(@ops, i)
    @stays_right_at(next, last + 1, i)
  }
}

// Outside a folded layer, what comes before an operation draws as it would with nothing folded.
pub proof fn Progress.is_alike_at(self, i: Int) {
  require @is_right(), @is_sized(), 0 <= i <= @ops.size
  require i == @ops.size or not is_in_fold(@ops, @is_folded, i)
  claim hide_alike(joined(@groups[i..]), joined(@unfolded[i..]))
  claim every start: Screen, x: Int, y: Int {
    pixel_after(joined(@groups[..i]), start, x, y)
      == pixel_after(joined(@unfolded[..i]), start, x, y)
  }

  prove not is_in_fold(@ops, @is_folded, i)

  one_fold.draw_alike_after(Earlier { ops: [] }, joined(@groups[..i]), joined(@unfolded[..i]))
}

// What the rules say of one operation's pieces, and how they compare with nothing folded.
pub spec fn Progress.keeps_piece_rules(self, i: Int) -> Bool {
  require @is_sized(), 0 <= i < @ops.size

  (op, pieces, later) = (@ops[i], @groups[i], joined(@groups[i + 1..]))
  are_right = if is_in_fold(@ops, @is_folded, i) {
    are_folded_from(pieces, op, later) and every piece in pieces { is_plain(piece.paint) }
  } else {
    are_pieces_of(pieces, op) and (pieces.is_empty() or pieces == @unfolded[i])
  }

  are_right
    and (not is_paint(op) or (are_lean(pieces, later) and write_alike(pieces, @unfolded[i])))
    and (not @is_folded[i] or 0 < opacity_of(op) < 255)
    and every x: Int, y: Int { times_written(pieces, x, y) <= Int(writes(op, x, y)) }
}

pub proof fn Progress.pieces_keep_rules(self, i: Int) {
  require @is_right(), @is_sized(), can_replace_list(@unfolded, @ops), 0 <= i < @ops.size
  claim @keeps_piece_rules(i)

  prove @is_right_at(i) and is_valid_group(@unfolded, @ops, i)
}

// What the rules say of one layer.
pub spec fn Progress.keeps_layer_rules(self, first: Int, last: Int) -> Bool {
  require @is_sized(), 0 <= first < last < @ops.size

  @groups[first].size <= Int(0 < opacity_of(@ops[first]) < 255)
    and if @is_folded[first] {
      @groups[first].is_empty()
        and @groups[last].is_empty()
        and has_one_left(@groups, first + 1, last)
    } else {
      is_gone_or_needed(@groups, @ops, first, last)
        and (@groups[first].is_empty()
          or not can_fold(joined(@groups[first + 1..last]), opacity_of(@ops[first])))
    }
}

pub proof fn Progress.layer_keeps_rules(self, first: Int, last: Int) {
  require @is_right(), @is_sized(), can_replace_list(@unfolded, @ops), is_layer(@ops, first, last)
  claim @keeps_layer_rules(first, last)

  @range_is_whole(first + 1, last)
}

// A layer that's gone with nothing folded is gone in the real groups too.
pub proof fn Progress.vanishes_alike(self, i: Int) {
  require @is_right(), @is_sized(), can_replace_list(@unfolded, @ops), 0 <= i < @ops.size
  claim if is_in_vanished_layer(@ops, @unfolded, i) { is_in_vanished_layer(@ops, @groups, i) }

  prove every j in 0..@ops.size { not @unfolded[j].is_empty() or @groups[j].is_empty() }
}

pub proof fn Progress.copy_reads_the_same(self, i: Int) {
  require @is_right(), @is_sized(), can_replace_list(@unfolded, @ops), 0 <= i < @ops.size
  claim reads_the_same(@ops, @groups, i)

  @pieces_keep_rules(i)
  before_folds.copy_reads_the_same(@unfolded, @ops, i)
  if not is_in_fold(@ops, @is_folded, i) { @is_alike_at(i) }
}

pub proof fn Progress.beneath_is_the_same(self, first: Int, last: Int) {
  require @is_right(), @is_sized(), can_replace_list(@unfolded, @ops)
  require is_shown_layer(@ops, @groups, @is_folded, first, last)
  claim is_same_beneath(@ops, @groups, first, last)

  @vanishes_alike(first)
  before_folds.beneath_is_the_same(@unfolded, @ops, last)
  fold_ends_outside(@ops, @is_folded, first, last)
  @is_alike_at(first)
}
