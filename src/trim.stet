// Rewrites a display list so that it paints less. It walks the list backward, and keeps what's
// needed of each operation.
import ./bitmap { Bitmap }
import ./color { Color }
import ./display_list { DisplayList, Op }
import ./fold { is_color_for }
import ./footprint { Footprint }
import ./nesting { Nesting }
import ./walk { Outcome, Walk }
import ./spec/meaning { hides, is_erasing, is_paint, opacity_of, open_layer }
import ./spec/rules {
  draws_the_same_pixels, folds_leave_one_paint, is_made_of_pieces, keeps_uncovered_paint,
  keeps_what_copies_read, keeps_what_layers_show, leaves_nothing_to_fold, leaves_only_lean_paint,
  leaves_only_needed_layers, writes_no_pixel_more,
}
import ./spec/terms { can_fold, is_layer, joined }
import ./proofs/after_folds { Progress }
import ./proofs/conclusion
import ./proofs/steps { leaves_nothing }

pub data Trimmed {
  list: DisplayList,  // a polygon's area may reach outside a shrunk layer, though its pixels don't
  wasted: List<Int>,  // for each of the original operations, the pixels that it painted for nothing
  is_folded: List<Bool>,  // for each of them, whether it's a layer that was folded into its paint
  groups: ProofOnly<List<List<Op>>>,  // for each of them, its pieces
}

// Returns what became of one of the original operations. Its pieces still have its line number.
pub fn Trimmed.pieces_of(self, original: Op) -> [Op] {
  start = @list.ops.partition_point(op => op.line < original.line)
  end = @list.ops.partition_point(op => op.line <= original.line)
  @list.ops[start..end]
}

// An operation is split only where each extra piece saves more than `op_cost` pixels.
pub fn trim(list: DisplayList, op_cost: u32) -> Trimmed {
  // These are spelled out in spec/rules.stet.
  claim result.list.width == list.width and result.list.height == list.height
  claim draws_the_same_pixels(list.ops, result.list.ops)
  claim writes_no_pixel_more(list.ops, result.list.ops)
  claim result.list.ops == joined(result.groups)
  claim is_made_of_pieces(list.ops, result.groups, result.is_folded)
  claim keeps_uncovered_paint(list.ops, result.groups)
  claim keeps_what_copies_read(list.ops, result.groups)
  claim keeps_what_layers_show(list.ops, result.groups, result.is_folded)
  claim leaves_only_lean_paint(list.ops, result.groups)
  claim leaves_only_needed_layers(list.ops, result.groups, result.is_folded)
  claim folds_leave_one_paint(list.ops, result.groups, result.is_folded)
  claim leaves_nothing_to_fold(list.ops, result.groups)

  var trimmer = Trimmer {
    walk: Walk.new(list.width, list.height, op_cost),
    wasted: List.filled(list.ops.size, 0),
    is_folded: List.filled(list.ops.size, false),
    progress: proof_only(steps.untrimmed(list.ops)),
  }

  proof trimmer.progress.begin()
  var no_layer: Footprint? = none
  trimmer.trim_range(Nesting.of(list.ops), 0, list.ops.size, edit no_layer)
  trimmer.kept.reverse()
  spec done = trimmer.progress
  proof conclusion.keeps_the_rules(done)

  Trimmed {
    list: DisplayList { width: list.width, height: list.height, ops: take trimmer.kept },
    wasted: take trimmer.wasted,
    is_folded: take trimmer.is_folded,
    groups: proof_only(done.groups),
  }
}

type Trimmer {
  walk: Walk,
  kept: List<Op> = [],  // the trimmed list so far, from its end backward
  wasted: List<Int>,
  is_folded: List<Bool>,
  progress: ProofOnly<Progress>,
}

// A translucent layer whose contents have been trimmed, and that's about to be dropped, folded or
// kept.
type OpenLayer {
  first: Int,            // where it is in my list
  last: Int,             // where its `unlayer` is in my list
  unlayer_at: Size,      // where its `unlayer` is in `kept`. All that follows is its contents
  hidden_after: Bitmap,  // the pixels of its area that are hidden after it
  footprint: Footprint,
  after: ProofOnly<Progress>,  // how things stood when the walk came to its `unlayer`
}

// Trims the operations from `start` up to `end`, which leave no layer half done. `footprint`
// belongs to the innermost translucent layer that they're in.
fn Trimmer.trim_range(edit self, list: Nesting, start: Int, end: Int, edit footprint: Footprint?) {
  proved require @is_at(list.ops, end), 0 <= start <= end
  proved require open_layer(list.ops[..end]) == start - 1, not is_erasing(list.ops[..end])
  claim @has_trimmed(old @progress, start, end), @has_gathered(footprint, old footprint, start, end)

  var rest = end
  while rest > start {
    // All from `rest` on is trimmed, and the walk is back in the layer that it began in.
    invariant start <= rest and @has_trimmed(old @progress, rest, end)
    invariant open_layer(list.ops[..rest]) == start - 1 and not is_erasing(list.ops[..rest])
    invariant @has_gathered(footprint, old footprint, rest, end)

    spec between = @progress
    last = rest - 1
    if list.ops[last].paint is :unlayer {
      rest = list.open_layers[last]
      @trim_layer(list, rest, last, edit footprint)
    } else {
      rest = last
      @trim_paint(list, last, edit footprint)
    }

    proof steps.join(@progress, between, old @progress, rest, last + 1, end)
  }
}

fn Trimmer.trim_paint(edit self, list: Nesting, index: Int, edit footprint: Footprint?) {
  proved require 0 <= index, @is_at(list.ops, index + 1)
  proved require is_paint(list.ops[index]), not is_erasing(list.ops[..index])
  claim @has_trimmed(old @progress, index, index + 1)
  claim @has_gathered(footprint, old footprint, index, index + 1)

  Outcome { wasted, pieces } = @walk.visit(list.ops[index], footprint is not none)
  proof {
    (old @walk).step_back(@walk, list.ops[index], pieces, joined(@progress.unfolded[index + 1..]))
    steps.add_paint(@progress, index, pieces)
  }

  @progress = proof_only(@progress.with_pieces(index, pieces))
  @wasted[index] = wasted
  if edit footprint is some(painted) { painted.add(index, pieces) }
  var kept = take pieces
  kept.reverse()
  @kept.append(kept)
}

// The layer is at `first`, and its `unlayer` is at `last`.
fn Trimmer.trim_layer(edit self, list: Nesting, first: Int, last: Int, edit outer: Footprint?) {
  proved require @is_at_unlayer(list.ops, first, last)
  claim @has_trimmed(old @progress, first, last + 1)
  claim @has_gathered(outer, old outer, first, last + 1)

  :layer(opacity) = list.ops[first].paint else panic("an `unlayer` is paired with a layer")
  match opacity {
    0 => {
      for index in first..last { @wasted[index] = list.ops[index].pixels_written() }
      proof steps.erase_layer(@progress, first, last)
    }
    255 => {
      @wasted[first] = list.ops[first].pixels_written()
      @trim_range(list, first + 1, last, edit outer)
      proof steps.unwrap_layer(@progress, old @progress, first, last)
    }
    else => @trim_translucent(list, first, last, opacity, edit outer)
  }
}

fn Trimmer.trim_translucent(
  edit self,
  list: Nesting,
  first: Int,
  last: Int,
  opacity: u8,
  edit outer: Footprint?,
) {
  proved require @is_at_unlayer(list.ops, first, last)
  proved require opacity == opacity_of(list.ops[first]), 0 < opacity < 255
  claim @has_trimmed(old @progress, first, last + 1)
  claim @has_gathered(outer, old outer, first, last + 1)

  layer = @trim_contents(list, first, last)
  is_empty = @kept[layer.unlayer_at + 1..].is_empty()
  match fold.color_for(@kept[layer.unlayer_at + 1..], opacity) {
    none if is_empty => @drop_layer(list.ops, layer)
    some(color) if color.alpha() == 0 => @drop_layer(list.ops, layer)
    some(color) => @fold_layer(list.ops, layer, color, edit outer)
    none => @keep_layer(list.ops, layer, edit outer)
  }
}

// Keeps a translucent layer's `unlayer` for now, and trims what's inside it.
fn Trimmer.trim_contents(edit self, list: Nesting, first: Int, last: Int) -> OpenLayer {
  proved require @is_at_unlayer(list.ops, first, last), 0 < opacity_of(list.ops[first]) < 255
  claim @is_inside(list.ops, result)
  claim result.first == first and result.last == last and result.after == old @progress

  area = list.ops[first].area
  hidden_after = @walk.hidden_in(area)
  unlayer_at = @kept.size
  @kept.push(list.ops[last])
  proof steps.add_unlayer(@progress, last)
  @progress = proof_only(@progress.with_pieces(last, [list.ops[last]]))

  var inner: Footprint? = Footprint.new(area)
  @trim_range(list, first + 1, last, edit inner)
  proof steps.add_contents(@progress, old @progress, first, last)
  footprint = take inner else panic("a footprint is only added to")
  OpenLayer { first, last, unlayer_at, hidden_after, footprint, after: proof_only(old @progress) }
}

// Takes back all that's kept of a layer. Any paint in that folds to nothing, so it's all waste, and
// so are the layers that were folded into it.
fn Trimmer.drop_layer(edit self, ops: [Op], layer: OpenLayer) {
  proved require @is_inside(ops, layer)
  proved require leaves_nothing(@contents(layer), opacity_of(ops[layer.first]))
  claim @has_trimmed(layer.after, layer.first, layer.last + 1)
  claim joined(@progress.unfolded[layer.first..layer.last + 1]).is_empty()

  @kept.truncate(layer.unlayer_at)
  @is_folded[layer.first..layer.last].fill(false)
  @wasted[layer.first] = ops[layer.first].pixels_written()
  if layer.footprint.earliest is some(paint) { @wasted[paint] = ops[paint].pixels_written() }

  proof steps.drop_layer(@progress, layer.after, layer.first, layer.last)
  @progress = layer.after
}

// Gives a layer's one paint the folded color, and takes back its `unlayer`.
fn Trimmer.fold_layer(
  edit self,
  ops: [Op],
  layer: OpenLayer,
  color: Color,
  edit outer: Footprint?,
) {
  proved require @is_inside(ops, layer), color.alpha() > 0
  proved require is_color_for(color, @contents(layer), opacity_of(ops[layer.first]))
  claim @has_trimmed(layer.after, layer.first, layer.last + 1)
  claim @has_gathered(outer, old outer, layer.first, layer.last + 1)

  fold.apply(edit @kept[layer.unlayer_at + 1..], color, ops[layer.first].label)
  spec (pieces, area) = (@kept[layer.unlayer_at + 1..].reversed(), layer.footprint.written)
  _ = @kept.remove(layer.unlayer_at)
  @is_folded[layer.first] = true
  @wasted[layer.first] = ops[layer.first].pixels_written()
  layer.leave(edit @walk, edit outer)

  proof steps.fold_layer(@progress, layer.after, layer.first, layer.last, area, pieces, color)
  @progress = proof_only(steps.with_fold(@progress, layer.first, layer.last, area, pieces))
}

// Shrinks a layer around its contents, and puts it before them.
fn Trimmer.keep_layer(edit self, ops: [Op], take layer: OpenLayer, edit outer: Footprint?) {
  proved require @is_inside(ops, layer), not @contents(layer).is_empty()
  proved require not can_fold(@contents(layer), opacity_of(ops[layer.first]))
  claim @has_trimmed(layer.after, layer.first, layer.last + 1)
  claim @has_gathered(outer, old outer, layer.first, layer.last + 1)

  area = layer.footprint.written
  @kept.push(Op { ..ops[layer.first], area })
  layer.leave(edit @walk, edit outer)

  proof steps.keep_layer(@progress, layer.after, layer.first, layer.last, area)
  @progress = proof_only(steps.with_layer(@progress, layer.first, area))
  @wasted[layer.first] = layer.footprint.waste(layer.hidden_after)
}

// Moves the walk to before a layer whose paint remains, and adds that paint to the layer around it.
fn OpenLayer.leave(self, edit walk: Walk, edit outer: Footprint?) {
  walk.show_through(@footprint.written, @hidden_after, @footprint.area.corner())
  if edit outer is some(painted) { painted.add_layer(@footprint) }
}

// The rest ties the Trimmer to its `progress`, which is what proofs/steps.stet is about.

// Whether the operations from `index` on are the ones that have been trimmed.
spec fn Trimmer.is_at(self, ops: [Op], index: Int) -> Bool {
  @progress.ops == ops
    and @progress.is_at(index)
    and @progress.is_folded == @is_folded
    and @kept.reversed() == joined(@progress.groups)
    and @walk.is_before(joined(@progress.unfolded[index..]))
}

spec fn Trimmer.is_at_unlayer(self, ops: [Op], first: Int, last: Int) -> Bool {
  @is_at(ops, last + 1) and is_layer(ops, first, last) and not is_erasing(ops[..first])
}

spec fn Trimmer.has_trimmed(self, earlier: Progress, start: Int, end: Int) -> Bool {
  @is_at(earlier.ops, start) and steps.has_trimmed(@progress, earlier, start, end)
}

// Whether the pieces of a range have been added to the footprint of the layer around it, if any.
spec fn Trimmer.has_gathered(
  self,
  now: Footprint?,
  earlier: Footprint?,
  start: Int,
  end: Int,
) -> Bool {
  if not 0 <= start <= end <= @progress.unfolded.size { return false }
  was = earlier else return now is none
  now is some(grown) and grown.has_added(was, joined(@progress.unfolded[start..end]))
}

spec fn Trimmer.contents(self, layer: OpenLayer) -> [Op] {
  require 0 <= layer.first < layer.last < @progress.groups.size

  joined(@progress.groups[layer.first + 1..layer.last])
}

spec fn Trimmer.is_inside(self, ops: [Op], layer: OpenLayer) -> Bool {
  (first, last, area) = (layer.first, layer.last, layer.footprint.area)
  @is_at(ops, first + 1)
    and steps.is_in_layer(@progress, layer.after, first, last)
    and area == ops[first].area
    and steps.can_shrink_to(@progress, first, last, layer.footprint.written)
    and layer.unlayer_at < @kept.size
    and @kept[..layer.unlayer_at].reversed() == joined(layer.after.groups)
    and @kept[layer.unlayer_at + 1..].reversed() == @contents(layer)
    and every x: Int, y: Int {
      if area.covers(x, y) {
        layer.hidden_after.is_set(x - area.left, y - area.top)
          == hides(joined(@progress.unfolded[last + 1..]), x, y)
      }
    }
}
