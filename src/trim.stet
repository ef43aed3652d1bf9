// Rewrites a display list so that it paints less. It walks the list backward, and keeps what's
// needed of each operation.
import ./display_list { DisplayList, Op }
import ./fold
import ./footprint { Footprint }
import ./meaning {
  Screen, affects, hides, is_erasing, is_paint, opacity_of, open_layer, pixel_after, reads,
  times_written,
}
import ./nesting { Nesting, is_in_place }
import ./pieces { are_lean, are_pieces_of, joined }
import ./ranges { is_layer, is_range_trimmed }
import ./trimming { is_covered, is_layer_trimmed, is_trimming }
import ./walk { Outcome, Walk }

pub data Trimmed {
  list: DisplayList,  // a polygon's area may reach outside a shrunk layer, though its pixels don't
  wasted: List<Int>,  // for each of the original operations, the pixels that it painted for nothing
  is_folded: List<Bool>,  // for each of them, whether it's a layer that was folded into its paint
  groups: ProofOnly<List<List<Op>>>,  // for each of them, its pieces
}

// Returns what became of one of the original operations. Its pieces still have its line number.
pub fn Trimmed.pieces_of(self, original: Op) -> [Op] {
  start = @list.ops.partition_point(op => op.line < original.line)
  end = @list.ops.partition_point(op => op.line <= original.line)
  @list.ops[start..end]
}

// An operation is split only where each extra piece saves more than `op_cost` pixels.
pub fn trim(list: DisplayList, op_cost: u32) -> Trimmed {
  // It draws the same pixels, whatever was on the screen before.
  claim result.list.width == list.width and result.list.height == list.height
  claim every start: Screen, x: Int, y: Int {
    pixel_after(result.list.ops, start, x, y) == pixel_after(list.ops, start, x, y)
  }

  // It writes no pixel more often.
  claim every x: Int, y: Int {
    times_written(result.list.ops, x, y) <= times_written(list.ops, x, y)
  }

  // It's made of pieces of my operations, in their order.
  claim result.list.ops == joined(result.groups) and result.groups.size == list.ops.size
  claim every i, op in list.ops { are_pieces_of(result.groups[i], op) }

  // Paint is kept unless it's in a layer of opacity 0, or something opaque covers it later. So
  // translucent paint hides nothing, and nor does any paint in a later layer that fades it.
  claim every i, op in list.ops {
    every x: Int, y: Int {
      if affects(op, x, y)
          and not is_erasing(list.ops[..i])
          and not is_covered(list.ops, i, list.ops.size, x, y) {
        times_written(result.groups[i], x, y) == 1
      }
    }
  }

  // Each pixel that a screen copy reads has the color that it had at that point in my list.
  claim every i in 0..list.ops.size {
    every start: Screen, x: Int, y: Int {
      if result.groups[i].any(piece => reads(piece, x, y)) {
        pixel_after(joined(result.groups[..i]), start, x, y)
          == pixel_after(list.ops[..i], start, x, y)
      }
    }
  }

  // Wherever a translucent layer is seen, what's beneath it has the color that it had in my list.
  claim every first in 0..list.ops.size, last in 0..list.ops.size {
    is_shown = is_layer(list.ops, first, last) and not is_erasing(list.ops[..first])
    every start: Screen, x: Int, y: Int {
      if is_shown
          and opacity_of(list.ops[first]) < 255
          and not hides(joined(result.groups[last + 1..]), x, y) {
        pixel_after(joined(result.groups[..first]), start, x, y)
          == pixel_after(list.ops[..first], start, x, y)
      }
    }
  }

  // No invisible paint is left, and nothing wholly opaque is still blended.
  claim every i, op in list.ops {
    if is_paint(op) { are_lean(result.groups[i], joined(result.groups[i + 1..])) }
  }

  // Only translucent layers are left. Each is in one piece, which holds its contents and is seen.
  claim every first in 0..list.ops.size, last in 0..list.ops.size {
    if is_layer(list.ops, first, last) {
      result.groups[first].size <= Int(0 < opacity_of(list.ops[first]) < 255)
        and is_layer_trimmed(result.groups, list.ops, first, last)
    }
  }

  var trimmer = Trimmer {
    walk: Walk.new(list.width, list.height, op_cost),
    wasted: List.filled(list.ops.size, 0),
    is_folded: List.filled(list.ops.size, false),
    groups: proof_only(list.ops.map(_ => List<Op>())),
  }

  var no_layer: Footprint? = none
  trimmer.trim_range(Nesting.of(list.ops), 0, list.ops.size, edit no_layer)
  trimmer.kept.reverse()

  // Every trimming keeps the rules.
  spec groups = trimmer.groups
  proof trimming.same_picture(groups, list.ops)
  proof trimming.no_more_writes(groups, list.ops, list.ops.size)
  prove every i, op in list.ops {
    every x: Int, y: Int {
      if affects(op, x, y)
          and not is_erasing(list.ops[..i])
          and not is_covered(list.ops, i, list.ops.size, x, y) {
        times_written(groups[i], x, y) == 1
      }
    }
  } by {
    trimming.uncovered_paint_is_kept(groups, list.ops, i)
  }

  prove every i in 0..list.ops.size {
    every start: Screen, x: Int, y: Int {
      if groups[i].any(piece => reads(piece, x, y)) {
        pixel_after(joined(groups[..i]), start, x, y) == pixel_after(list.ops[..i], start, x, y)
      }
    }
  } by {
    trimming.copy_reads_the_same(groups, list.ops, i)
  }

  prove every first in 0..list.ops.size, last in 0..list.ops.size {
    is_shown = is_layer(list.ops, first, last) and not is_erasing(list.ops[..first])
    every start: Screen, x: Int, y: Int {
      if is_shown
          and opacity_of(list.ops[first]) < 255
          and not hides(joined(groups[last + 1..]), x, y) {
        pixel_after(joined(groups[..first]), start, x, y)
          == pixel_after(list.ops[..first], start, x, y)
      }
    }
  } by {
    if is_layer(list.ops, first, last)
        and not is_erasing(list.ops[..first])
        and opacity_of(list.ops[first]) < 255 {
      trimming.beneath_is_the_same(groups, list.ops, last)
    }
  }

  Trimmed {
    list: DisplayList { width: list.width, height: list.height, ops: take trimmer.kept },
    wasted: take trimmer.wasted,
    is_folded: take trimmer.is_folded,
    groups: trimmer.groups,
  }
}

type Trimmer {
  walk: Walk,
  kept: List<Op> = [],  // the trimmed list so far, from its end backward
  wasted: List<Int>,
  is_folded: List<Bool>,
  groups: ProofOnly<List<List<Op>>>,
}

// Whether the operations from `index` on are the ones that have been trimmed.
spec fn Trimmer.is_at(self, ops: [Op], index: Int) -> Bool {
  0 <= index <= ops.size
    and @groups.size == ops.size
    and (every i in 0..index { @groups[i].is_empty() })
    and @kept.reversed() == joined(@groups[index..])
    and @walk.is_before(joined(@groups[index..]))
}

spec fn Trimmer.has_trimmed(self, earlier: Trimmer, ops: [Op], start: Int, end: Int) -> Bool {
  @is_at(ops, start)
    and start <= end <= ops.size
    and earlier.groups.size == ops.size
    and @groups[end..] == earlier.groups[end..]
    and is_range_trimmed(@groups, ops, start, end)
}

spec fn has_gathered(now: Footprint?, earlier: Footprint?, pieces: [Op]) -> Bool {
  if earlier is some(was) {
    now is some(grown) and grown.has_added(was, pieces)
  } else {
    now is none
  }
}

// Trims the operations from `start` up to `end`, which leave no layer half done. `footprint`
// belongs to the innermost translucent layer that they're in.
fn Trimmer.trim_range(edit self, list: Nesting, start: Int, end: Int, edit footprint: Footprint?) {
  proved require @is_at(list.ops, end), 0 <= start <= end
  proved require open_layer(list.ops[..end]) == start - 1, not is_erasing(list.ops[..end])
  claim @has_trimmed(old self, list.ops, start, end)
  claim has_gathered(footprint, old footprint, joined(@groups[start..end]))

  var rest = end
  while rest > start {
    // All from `rest` on is trimmed, and the walk is back in the layer that it began in.
    invariant start <= rest <= end and @has_trimmed(old self, list.ops, rest, end)
    invariant open_layer(list.ops[..rest]) == start - 1 and not is_erasing(list.ops[..rest])
    invariant has_gathered(footprint, old footprint, joined(@groups[rest..end]))

    spec groups = @groups
    last = rest - 1
    if list.ops[last].paint is :unlayer {
      rest = list.open_layers[last]
      @trim_layer(list, rest, last, edit footprint)
    } else {
      rest = last
      @trim_paint(list, last, edit footprint)
    }

    proof ranges.earlier_groups_are_free(groups, @groups, list.ops, last + 1, end)
    proof ranges.join(@groups, list.ops, rest, last + 1, end)
  }
}

fn Trimmer.trim_paint(edit self, list: Nesting, index: Int, edit footprint: Footprint?) {
  proved require 0 <= index, @is_at(list.ops, index + 1)
  proved require is_paint(list.ops[index]), not is_erasing(list.ops[..index])
  claim @has_trimmed(old self, list.ops, index, index + 1)
  claim has_gathered(footprint, old footprint, joined(@groups[index..index + 1]))

  spec (before, later) = (@walk, joined(@groups[index + 1..]))
  Outcome { wasted, pieces } = @walk.visit(list.ops[index])
  @groups = proof_only(@groups.with_item_at(index, pieces))

  // The pieces stand for this operation, given the trimmed list that follows it.
  proof before.step_back(@walk, list.ops[index], pieces, later)
  proof ranges.add_paint(@groups, list.ops, index)
  proof trimming.split_at(@groups, index)

  @wasted[index] = wasted
  if edit footprint is some(painted) { painted.add(pieces) }
  var kept = take pieces
  kept.reverse()
  @kept.append(kept)
}

// The layer is at `first`, and its `unlayer` is at `last`.
fn Trimmer.trim_layer(edit self, list: Nesting, first: Int, last: Int, edit outer: Footprint?) {
  proved require @is_at(list.ops, last + 1),
    is_layer(list.ops, first, last),
    not is_erasing(list.ops[..first])
  claim @has_trimmed(old self, list.ops, first, last + 1)
  claim has_gathered(outer, old outer, joined(@groups[first..last + 1]))

  match list.ops[first].paint {
    :layer(0) => {
      proof ranges.erase_layer(@groups, list.ops, first, last)
      for index in first..last { @wasted[index] = list.ops[index].pixels_written() }
    }
    :layer(255) => {
      @wasted[first] = list.ops[first].pixels_written()
      @trim_range(list, first + 1, last, edit outer)
      proof ranges.unwrap_layer(@groups, list.ops, first, last)
    }
    :layer(opacity) => @trim_translucent(list, first, last, opacity, edit outer)
    else => panic("an `unlayer` is paired with a layer")
  }
}

fn Trimmer.trim_translucent(
  edit self,
  list: Nesting,
  first: Int,
  last: Int,
  opacity: u8,
  edit outer: Footprint?,
) {
  proved require @is_at(list.ops, last + 1),
    is_layer(list.ops, first, last),
    not is_erasing(list.ops[..first])
  proved require opacity == opacity_of(list.ops[first]), 0 < opacity < 255
  claim @has_trimmed(old self, list.ops, first, last + 1)
  claim has_gathered(outer, old outer, joined(@groups[first..last + 1]))

  layer = list.ops[first]
  hidden_after = @walk.hidden_in(layer.area)

  // The `unlayer` is taken back if the layer is dropped or folded.
  @kept.push(list.ops[last])
  size_if_empty = @kept.size
  @groups = proof_only(@groups.with_item_at(last, [list.ops[last]]))
  proof trimming.split_at(@groups, last)

  var inner: Footprint? = Footprint.new(layer.area)
  @trim_range(list, first + 1, last, edit inner)
  footprint = take inner else panic("a footprint is only added to")

  spec groups = @groups
  prove groups[last] == [list.ops[last]] and groups[last + 1..] == (old @groups)[last + 1..]
  proof trimming.split_between(groups, first + 1, last)
  if @kept.size == size_if_empty {
    _ = @kept.pop()
    @groups = proof_only(@groups.with_item_at(last, []))
    proof ranges.drop_layer(groups, @groups, list.ops, first, last)
  } else {
    shrunk = Op { ..layer, area: footprint.written }
    @groups = proof_only(@groups.with_item_at(first, [shrunk]))
    proof ranges.earlier_groups_are_free(groups, @groups, list.ops, first + 1, last)
    proof ranges.keep_layer(@groups, list.ops, first, last, shrunk)
    proof trimming.split_at(@groups, first)
    if fold.color_for(@kept[size_if_empty..], opacity) is some(color) {
      for edit piece in @kept[size_if_empty..] { fold.apply(edit piece, color, layer.label) }
      _ = @kept.remove(size_if_empty - 1)
      @is_folded[first] = true
    } else {
      @kept.push(shrunk)
    }

    @walk.show_through(footprint.written, hidden_after, layer.area.corner())
    prove @walk.is_before(joined(@groups[first..]))
    if edit outer is some(painted) { painted.add_layer(footprint) }
  }

  @wasted[first] = if @is_folded[first] {
    layer.pixels_written()
  } else {
    footprint.waste(hidden_after)
  }
}
