// Rewrites a display list so that it paints less. It walks the list backward, and keeps what's
// needed of each operation.
import ./color { Color }
import ./display_list { DisplayList, Op }
import ./fold { is_color_for }
import ./footprint { Footprint }
import ./nesting { Nesting }
import ./walk { Outcome, Walk }
import ./spec/meaning { is_erasing, is_paint, opacity_of, open_layer }
import ./spec/rules {
  draws_the_same_pixels, folds_leave_one_paint, is_made_of_pieces, keeps_uncovered_paint,
  keeps_what_copies_read, keeps_what_layers_show, leaves_nothing_to_fold, leaves_only_lean_paint,
  leaves_only_needed_layers, writes_no_pixel_more,
}
import ./spec/terms { is_layer, joined }
import ./proofs/after_folds { Progress, first_left }
import ./proofs/before_folds
import ./proofs/conclusion
import ./proofs/ranges { is_finished_range }

pub data Trimmed {
  list: DisplayList,  // a polygon's area may reach outside a shrunk layer, though its pixels don't
  wasted: List<Int>,  // for each of the original operations, the pixels that it painted for nothing
  is_folded: List<Bool>,  // for each of them, whether it's a layer that was folded into its paint
  groups: ProofOnly<List<List<Op>>>,  // for each of them, its pieces
}

// Returns what became of one of the original operations. Its pieces still have its line number.
pub fn Trimmed.pieces_of(self, original: Op) -> [Op] {
  start = @list.ops.partition_point(op => op.line < original.line)
  end = @list.ops.partition_point(op => op.line <= original.line)
  @list.ops[start..end]
}

// An operation is split only where each extra piece saves more than `op_cost` pixels.
pub fn trim(list: DisplayList, op_cost: u32) -> Trimmed {
  // These are spelled out in spec/rules.stet.
  claim result.list.width == list.width and result.list.height == list.height
  claim draws_the_same_pixels(list.ops, result.list.ops)
  claim writes_no_pixel_more(list.ops, result.list.ops)
  claim result.list.ops == joined(result.groups)
  claim is_made_of_pieces(list.ops, result.groups, result.is_folded)
  claim keeps_uncovered_paint(list.ops, result.groups)
  claim keeps_what_copies_read(list.ops, result.groups)
  claim keeps_what_layers_show(list.ops, result.groups, result.is_folded)
  claim leaves_only_lean_paint(list.ops, result.groups)
  claim leaves_only_needed_layers(list.ops, result.groups, result.is_folded)
  claim folds_leave_one_paint(list.ops, result.groups, result.is_folded)
  claim leaves_nothing_to_fold(list.ops, result.groups)

  var trimmer = Trimmer {
    walk: Walk.new(list.width, list.height, op_cost),
    wasted: List.filled(list.ops.size, 0),
    is_folded: List.filled(list.ops.size, false),
    groups: proof_only(list.ops.map(_ => List<Op>())),
    unfolded: proof_only(list.ops.map(_ => List<Op>())),
  }

  proof Progress.begin(trimmer.progress(list.ops))
  var no_layer: Footprint? = none
  trimmer.trim_range(Nesting.of(list.ops), 0, list.ops.size, edit no_layer)
  trimmer.kept.reverse()
  proof conclusion.keeps_the_rules(trimmer.progress(list.ops))

  Trimmed {
    list: DisplayList { width: list.width, height: list.height, ops: take trimmer.kept },
    wasted: take trimmer.wasted,
    is_folded: take trimmer.is_folded,
    groups: trimmer.groups,
  }
}

type Trimmer {
  walk: Walk,
  kept: List<Op> = [],  // the trimmed list so far, from its end backward
  wasted: List<Int>,
  is_folded: List<Bool>,
  groups: ProofOnly<List<List<Op>>>,
  unfolded: ProofOnly<List<List<Op>>>,  // what `groups` would be if no layer were folded
}

spec fn Trimmer.progress(self, ops: [Op]) -> Progress {
  Progress { ops, unfolded: @unfolded, groups: @groups, is_folded: @is_folded }
}

// Whether the operations from `index` on are the ones that have been trimmed.
spec fn Trimmer.is_at(self, ops: [Op], index: Int) -> Bool {
  @progress(ops).begins_at(index)
    and @progress(ops).is_right()
    and @kept.reversed() == joined(@groups)
    and @walk.is_before(joined(@unfolded[index..]))
}

spec fn Trimmer.has_trimmed(self, earlier: Trimmer, ops: [Op], start: Int, end: Int) -> Bool {
  @is_at(ops, start)
    and start <= end <= ops.size
    and earlier.unfolded.size == ops.size
    and earlier.groups.size == ops.size
    and earlier.is_folded.size == ops.size
    and @unfolded[end..] == earlier.unfolded[end..]
    and @groups[end..] == earlier.groups[end..]
    and @is_folded[end..] == earlier.is_folded[end..]
    and is_finished_range(@unfolded, ops, start, end)
}

spec fn has_gathered(now: Footprint?, earlier: Footprint?, pieces: [Op]) -> Bool {
  if earlier is some(was) {
    now is some(grown) and grown.has_added(was, pieces)
  } else {
    now is none
  }
}

// Trims the operations from `start` up to `end`, which leave no layer half done. `footprint`
// belongs to the innermost translucent layer that they're in.
fn Trimmer.trim_range(edit self, list: Nesting, start: Int, end: Int, edit footprint: Footprint?) {
  proved require @is_at(list.ops, end), 0 <= start <= end
  proved require open_layer(list.ops[..end]) == start - 1, not is_erasing(list.ops[..end])
  claim @has_trimmed(old self, list.ops, start, end)
  claim has_gathered(footprint, old footprint, joined(@unfolded[start..end]))

  var rest = end
  while rest > start {
    // All from `rest` on is trimmed, and the walk is back in the layer that it began in.
    invariant start <= rest <= end and @has_trimmed(old self, list.ops, rest, end)
    invariant open_layer(list.ops[..rest]) == start - 1 and not is_erasing(list.ops[..rest])
    invariant has_gathered(footprint, old footprint, joined(@unfolded[rest..end]))

    spec unfolded = @unfolded
    last = rest - 1
    if list.ops[last].paint is :unlayer {
      rest = list.open_layers[last]
      @trim_layer(list, rest, last, edit footprint)
    } else {
      rest = last
      @trim_paint(list, last, edit footprint)
    }

    proof ranges.earlier_groups_are_free(unfolded, @unfolded, list.ops, last + 1, end)
    proof ranges.join(@unfolded, list.ops, rest, last + 1, end)
  }
}

fn Trimmer.trim_paint(edit self, list: Nesting, index: Int, edit footprint: Footprint?) {
  proved require 0 <= index, @is_at(list.ops, index + 1)
  proved require is_paint(list.ops[index]), not is_erasing(list.ops[..index])
  claim @has_trimmed(old self, list.ops, index, index + 1)
  claim has_gathered(footprint, old footprint, joined(@unfolded[index..index + 1]))

  spec earlier = @progress(list.ops)
  spec (before, later) = (@walk, joined(@unfolded[index + 1..]))
  Outcome { wasted, pieces } = @walk.visit(list.ops[index], footprint is not none)
  @unfolded = proof_only(@unfolded.with_item_at(index, pieces))
  @groups = proof_only(@groups.with_item_at(index, pieces))

  // The pieces stand for this operation, given the trimmed list that follows it.
  proof before.step_back(@walk, list.ops[index], pieces, later)
  proof ranges.add_paint(@unfolded, list.ops, index)
  proof before_folds.split_at(@unfolded, index)
  proof earlier.add(@progress(list.ops), index)

  @wasted[index] = wasted
  if edit footprint is some(painted) { painted.add(pieces) }
  var kept = take pieces
  kept.reverse()
  @kept.append(kept)
}

// The layer is at `first`, and its `unlayer` is at `last`.
fn Trimmer.trim_layer(edit self, list: Nesting, first: Int, last: Int, edit outer: Footprint?) {
  proved require @is_at(list.ops, last + 1),
    is_layer(list.ops, first, last),
    not is_erasing(list.ops[..first])
  claim @has_trimmed(old self, list.ops, first, last + 1)
  claim has_gathered(outer, old outer, joined(@unfolded[first..last + 1]))

  match list.ops[first].paint {
    :layer(0) => {
      proof ranges.erase_layer(@unfolded, list.ops, first, last)
      for index in first..last { @wasted[index] = list.ops[index].pixels_written() }
    }
    :layer(255) => {
      @wasted[first] = list.ops[first].pixels_written()
      @trim_range(list, first + 1, last, edit outer)
      proof ranges.unwrap_layer(@unfolded, list.ops, first, last)
    }
    else => @trim_translucent(list, first, last, edit outer)
  }
}

fn Trimmer.trim_translucent(
  edit self,
  list: Nesting,
  first: Int,
  last: Int,
  edit outer: Footprint?,
) {
  proved require @is_at(list.ops, last + 1),
    is_layer(list.ops, first, last),
    not is_erasing(list.ops[..first])
  proved require 0 < opacity_of(list.ops[first]) < 255
  claim @has_trimmed(old self, list.ops, first, last + 1)
  claim has_gathered(outer, old outer, joined(@unfolded[first..last + 1]))

  spec earlier = @progress(list.ops)
  layer = list.ops[first]
  hidden_after = @walk.hidden_in(layer.area)

  // The `unlayer` is taken back if the layer is dropped or folded.
  @kept.push(list.ops[last])
  size_if_empty = @kept.size
  @unfolded = proof_only(@unfolded.with_item_at(last, [list.ops[last]]))
  @groups = proof_only(@groups.with_item_at(last, [list.ops[last]]))
  proof before_folds.split_at(@unfolded, last)
  proof earlier.add(@progress(list.ops), last)

  var inner: Footprint? = Footprint.new(layer.area)
  @trim_range(list, first + 1, last, edit inner)
  footprint = take inner else panic("a footprint is only added to")

  spec unfolded = @unfolded
  prove unfolded[last] == [list.ops[last]] and unfolded[last + 1..] == (old @unfolded)[last + 1..]
  proof before_folds.split_between(unfolded, first + 1, last)
  spec inside = @progress(list.ops)
  prove @groups[last] == [list.ops[last]] and @groups[last + 1..] == (old @groups)[last + 1..]
  prove @is_folded[last] == (old @is_folded)[last]
    and @is_folded[last + 1..] == (old @is_folded)[last + 1..]
  proof inside.contents(first, last)
  proof earlier.hides_alike(last + 1)
  spec contents = joined(@groups[first + 1..last])
  prove @kept[size_if_empty..].reversed() == contents
  prove @kept[..size_if_empty - 1].reversed() == joined(@groups[last + 1..])

  :layer(opacity) = layer.paint else panic("an `unlayer` is paired with a layer")
  folded = fold.color_for(@kept[size_if_empty..], opacity)
  if @kept.size == size_if_empty or (folded is some(color) and color.alpha() == 0) {
    proof inside.may_drop(first, last)
    @drop_layer(list, first, last, size_if_empty)
    @unfolded = proof_only(old @unfolded)
    @groups = proof_only(old @groups)
    proof ranges.drop_layer(@unfolded, list.ops, first, last)
    prove @is_folded == old @is_folded
    prove @progress(list.ops).is_right()
    prove has_gathered(outer, old outer, joined(@unfolded[first..last + 1]))
    return
  }

  shrunk = Op { ..layer, area: footprint.written }
  spec next = unfolded.with_item_at(first, [shrunk])
  proof ranges.earlier_groups_are_free(unfolded, next, list.ops, first + 1, last)
  proof ranges.keep_layer(next, list.ops, first, last, shrunk)
  @close_layer(list, first, last, shrunk, size_if_empty, folded)
  @walk.show_through(footprint.written, hidden_after, layer.area.corner())
  prove @walk.is_before(joined(@unfolded[first..]))
  if edit outer is some(painted) { painted.add_layer(footprint) }
  @wasted[first] = if @is_folded[first] {
    layer.pixels_written()
  } else {
    footprint.waste(hidden_after)
  }
}

// Takes back a layer's `unlayer`, and any pieces that are `kept` from `start` on. Those are of one
// paint that folds to nothing, so it's all waste, and the layers that were folded into it go too.
fn Trimmer.drop_layer(edit self, list: Nesting, first: Int, last: Int, start: Size) {
  if @kept.get(start) is some(piece) {
    paint = list.ops.partition_point(op => op.line < piece.line)
    @wasted[paint] = list.ops[paint].pixels_written()
  }

  @wasted[first] = list.ops[first].pixels_written()
  @is_folded[first..last].fill(false)
  @kept.truncate(start - 1)
}

// Puts a shrunk layer before its contents, which are `kept` from `start` on, or folds it into them.
fn Trimmer.close_layer(
  edit self,
  list: Nesting,
  first: Int,
  last: Int,
  take layer: Op,
  start: Size,
  folded: Color?,
) {
  proved require @progress(list.ops).is_at_layer(first, last)
  proved require is_finished_range(
    @unfolded.with_item_at(first, [layer]),
    list.ops,
    first,
    last + 1,
  )
  proved require layer.paint == list.ops[first].paint
  proved require @kept.reversed() == joined(@groups)
  proved require start == @kept.size - joined(@groups[first + 1..last]).size
  proved require is_color_for(folded, joined(@groups[first + 1..last]), opacity_of(layer))
  proved require if folded is some(color) { color.alpha() > 0 }
  claim @progress(list.ops).begins_at(first) and @progress(list.ops).is_right()
  claim @kept.reversed() == joined(@groups) and @walk == old @walk
  claim @unfolded == (old @unfolded).with_item_at(first, [layer])
  claim @groups[last + 1..] == (old @groups)[last + 1..]
    and @is_folded[last + 1..] == (old @is_folded)[last + 1..]

  spec inside = @progress(list.ops)
  @unfolded = proof_only(@unfolded.with_item_at(first, [layer]))
  spec shrunk = Progress { ..@progress(list.ops), groups: @groups.with_item_at(first, [layer]) }
  proof inside.contents(first, last)
  color = folded else {
    @groups = proof_only(@groups.with_item_at(first, [layer]))
    proof inside.keep(@progress(list.ops), first, last)
    @kept.push(layer)
    return
  }

  proof inside.has_one_paint(first, last)
  spec only = first_left(@groups)
  fold.apply(edit @kept[start..], color, layer.label)
  @groups = proof_only(@groups.with_item_at(last, []).with_item_at(only, @kept[start..].reversed()))
  _ = @kept.remove(start - 1)
  @is_folded[first] = true
  proof inside.fold(shrunk, @progress(list.ops), first, only, last)
}
