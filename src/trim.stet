// Rewrites a display list so that it paints less. It walks the list backward, and keeps what's
// needed of each operation.
import ./display_list { DisplayList, Op }
import ./footprint { Footprint }
import ./meaning { Screen, affects, hides, pixel_after, reads, times_written, writes_opaquely }
import ./nesting { Nesting }
import ./pieces { are_lean, are_pieces_of, joined }
import ./walk { Outcome, Walk }

pub data Trimmed {
  list: DisplayList,  // a polygon's area may reach outside a shrunk layer, though its pixels don't
  wasted: List<Int>,  // for each of the original operations, the pixels that it painted for nothing
  groups: ProofOnly<List<List<Op>>>,  // for each of them, its pieces
}

// Returns what became of one of the original operations. Its pieces still have its line number.
pub fn Trimmed.pieces_of(self, original: Op) -> [Op] {
  start = @list.ops.partition_point(op => op.line < original.line)
  end = @list.ops.partition_point(op => op.line <= original.line)
  @list.ops[start..end]
}

// An operation is split only where each extra piece saves more than `op_cost` pixels.
pub fn trim(list: DisplayList, op_cost: u32) -> Trimmed {
  // It draws the same pixels, whatever was on the screen before.
  claim result.list.width == list.width and result.list.height == list.height
  claim every start: Screen, x: Int, y: Int {
    pixel_after(result.list.ops, start, x, y) == pixel_after(list.ops, start, x, y)
  }

  // It writes no pixel more often.
  claim every x: Int, y: Int {
    times_written(result.list.ops, x, y) <= times_written(list.ops, x, y)
  }

  // It's made of pieces of my operations, in their order.
  claim result.list.ops == joined(result.groups) and result.groups.size == list.ops.size
  claim every i, op in list.ops { are_pieces_of(result.groups[i], op) }

  // Paint is kept unless something opaque covers it later, so translucent paint hides nothing.
  claim every i, op in list.ops {
    every x: Int, y: Int {
      is_covered = any j in i + 1..list.ops.size { writes_opaquely(list.ops[j], x, y) }
      if affects(op, x, y) and not is_covered { times_written(result.groups[i], x, y) == 1 }
    }
  }

  // Each pixel that a screen copy reads has the color that it had at that point in my list.
  claim every i in 0..list.ops.size {
    every start: Screen, x: Int, y: Int {
      if result.groups[i].any(piece => reads(piece, x, y)) {
        pixel_after(joined(result.groups[..i]), start, x, y)
          == pixel_after(list.ops[..i], start, x, y)
      }
    }
  }

  // Nothing invisible is left, and nothing wholly opaque is still blended.
  claim every i in 0..list.ops.size { are_lean(result.groups[i], joined(result.groups[i + 1..])) }

  var trimmer = Trimmer {
    walk: Walk.new(list.width, list.height, op_cost),
    wasted: List.filled(list.ops.size, 0),
    groups: proof_only(list.ops.map(_ => List<Op>())),
  }

  var no_layer: Footprint? = none
  trimmer.trim_span(Nesting.of(list.ops), 0, list.ops.size, edit no_layer)
  trimmer.kept.reverse()
  Trimmed {
    list: DisplayList { width: list.width, height: list.height, ops: take trimmer.kept },
    wasted: take trimmer.wasted,
    groups: trimmer.groups,
  }
}

type Trimmer {
  walk: Walk,
  kept: List<Op> = [],  // the trimmed list so far, from its end backward
  wasted: List<Int>,
  groups: ProofOnly<List<List<Op>>>,
}

// Trims the operations from `start` up to `end`, which leave no layer half done. `footprint`
// belongs to the innermost translucent layer that they're in.
fn Trimmer.trim_span(edit self, list: Nesting, start: Int, end: Int, edit footprint: Footprint?) {
  var rest = end
  while rest > start {
    last = rest - 1
    if list.ops[last].paint is :unlayer {
      rest = list.open_layers[last]
      @trim_layer(list, rest, last, edit footprint)
    } else {
      rest = last
      @trim_paint(list.ops[last], last, edit footprint)
    }
  }
}

fn Trimmer.trim_paint(edit self, op: Op, index: Int, edit footprint: Footprint?) {
  Outcome { wasted, pieces } = @walk.visit(op)
  @wasted[index] = wasted
  if edit footprint is some(painted) {
    for piece in pieces { painted.add(piece) }
  }

  var kept = take pieces
  kept.reverse()
  @kept.append(kept)
}

// The layer is at `first`, and its `unlayer` is at `last`.
fn Trimmer.trim_layer(edit self, list: Nesting, first: Int, last: Int, edit outer: Footprint?) {
  match list.ops[first].paint {
    :layer(0) => for index in first..last { @wasted[index] = list.ops[index].pixels_written() }
    :layer(255) => {
      @wasted[first] = list.ops[first].pixels_written()
      @trim_span(list, first + 1, last, edit outer)
    }
    else => @trim_translucent(list, first, last, edit outer)
  }
}

fn Trimmer.trim_translucent(
  edit self,
  list: Nesting,
  first: Int,
  last: Int,
  edit outer: Footprint?,
) {
  layer = list.ops[first]
  hidden_after = @walk.hidden_in(layer.area)
  @kept.push(list.ops[last])
  size_if_empty = @kept.size

  var inner: Footprint? = Footprint.new(layer.area)
  @trim_span(list, first + 1, last, edit inner)
  footprint = take inner else panic("a footprint is only added to")
  if @kept.size == size_if_empty {
    _ = @kept.pop()
  } else {
    @kept.push(Op { ..layer, area: footprint.written })
    @walk.show_through(footprint.written, hidden_after, layer.area.corner())
    if edit outer is some(painted) { painted.add_layer(footprint) }
  }

  @wasted[first] = footprint.waste(hidden_after)
}
