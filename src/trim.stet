// Rewrites a display list so that it paints less. It walks the list backward, and keeps what's
// needed of each operation.
import ./display_list { DisplayList, Op }
import ./meaning { Screen, affects, hides, pixel_after, reads, times_written, writes_opaquely }
import ./pieces { are_lean, are_pieces_of, is_trimming, joined }
import ./walk { Walk }

pub data Trimmed {
  list: DisplayList,
  wasted: List<Int>,  // for each of the original operations, the pixels that it painted for nothing
  groups: ProofOnly<List<List<Op>>>,  // for each of them, its pieces
}

// Returns what became of one of the original operations. Its pieces still have its line number.
pub fn Trimmed.pieces_of(self, original: Op) -> [Op] {
  start = @list.ops.partition_point(op => op.line < original.line)
  end = @list.ops.partition_point(op => op.line <= original.line)
  @list.ops[start..end]
}

// An operation is split only where each extra piece saves more than `op_cost` pixels.
pub fn trim(list: DisplayList, op_cost: u32) -> Trimmed {
  // It draws the same pixels, whatever was on the screen before.
  claim result.list.width == list.width and result.list.height == list.height
  claim every start: Screen, x: Int, y: Int {
    pixel_after(result.list.ops, start, x, y) == pixel_after(list.ops, start, x, y)
  }

  // It writes no pixel more often.
  claim every x: Int, y: Int {
    times_written(result.list.ops, x, y) <= times_written(list.ops, x, y)
  }

  // It's made of pieces of my operations, in their order.
  claim result.list.ops == joined(result.groups) and result.groups.size == list.ops.size
  claim every i, op in list.ops { are_pieces_of(result.groups[i], op) }

  // Paint is kept unless something opaque covers it later, so translucent paint hides nothing.
  claim every i, op in list.ops {
    every x: Int, y: Int {
      is_covered = any j in i + 1..list.ops.size { writes_opaquely(list.ops[j], x, y) }
      if affects(op, x, y) and not is_covered { times_written(result.groups[i], x, y) == 1 }
    }
  }

  // Each pixel that a screen copy reads has the color that it had at that point in my list.
  claim every i in 0..list.ops.size {
    every start: Screen, x: Int, y: Int {
      if result.groups[i].any(piece => reads(piece, x, y)) {
        pixel_after(joined(result.groups[..i]), start, x, y)
          == pixel_after(list.ops[..i], start, x, y)
      }
    }
  }

  // Nothing invisible is left, and nothing wholly opaque is still blended.
  claim every i in 0..list.ops.size { are_lean(result.groups[i], joined(result.groups[i + 1..])) }

  var walk = Walk.new(list.width, list.height, op_cost), ops = List<Op>()
  var wasted = List.filled(list.ops.size, 0)
  spec var groups: [List<Op>] = []
  for index, op in reverse list.ops {
    invariant is_trimming(groups, list.ops[index..]) and ops.reversed() == joined(groups)
    invariant walk.is_before(joined(groups))

    spec before = walk
    outcome = walk.visit(op)

    // The pieces stand for this operation, given the trimmed list that follows it.
    proof before.step_back(walk, op, outcome.pieces, joined(groups))

    // So the groups are a trimming of one more operation.
    proof pieces.add_group(groups, list.ops[index + 1..], outcome.pieces, op)
    spec groups = [outcome.pieces] + groups

    wasted[index] = outcome.wasted
    var kept = take outcome.pieces
    kept.reverse()
    ops.append(kept)
  }

  ops.reverse()

  // Every trimming keeps the rules.
  proof pieces.same_picture(groups, list.ops)
  proof pieces.no_more_writes(groups, list.ops, list.ops.size)
  prove every i, op in list.ops {
    every x: Int, y: Int {
      is_covered = any j in i + 1..list.ops.size { writes_opaquely(list.ops[j], x, y) }
      if affects(op, x, y) and not is_covered { times_written(groups[i], x, y) == 1 }
    }
  } by {
    pieces.uncovered_paint_is_kept(groups, list.ops, i)
  }

  prove every i in 0..list.ops.size {
    every start: Screen, x: Int, y: Int {
      if groups[i].any(piece => reads(piece, x, y)) {
        pixel_after(joined(groups[..i]), start, x, y) == pixel_after(list.ops[..i], start, x, y)
      }
    }
  } by {
    pieces.copy_reads_the_same(groups, list.ops, i)
  }

  Trimmed {
    list: DisplayList { width: list.width, height: list.height, ops },
    wasted,
    groups: proof_only(groups),
  }
}
