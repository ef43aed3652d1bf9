// Cuts an operation's area into rectangles, where that's cheaper than drawing it whole.
import ./allowance { Allowance, Effort }
import ./bitmap { Bitmap }
import ./display_list { Mode }
import ./geometry { Point, Rect }
import ./large_rect

pub spec fn times_covered(rects: [Rect], x: Int, y: Int) -> Int {
  rects.count(rect => rect.covers(x, y))
}

// No needed pixel of the area is left out, none is painted twice, and none is added.
pub spec fn is_cut_from(pieces: [Rect], area: Rect, unneeded: Bitmap) -> Bool {
  every x: Int, y: Int {
    Int(area.covers(x, y) and not unneeded.is_set(x, y))
      <= times_covered(pieces, x, y)
      <= Int(area.covers(x, y))
  }
}

pub spec fn are_needed(pieces: [Rect], unneeded: Bitmap) -> Bool {
  every piece in pieces { not unneeded.is_all_set(piece) }
}

spec fn is_subset(part: Bitmap, whole: Bitmap, area: Rect) -> Bool {
  every x: Int, y: Int {
    if area.covers(x, y) and part.is_set(x, y) { whole.is_set(x, y) }
  }
}

// Returns pieces of an area that hold all of its needed pixels, and leave out the larger holes.
// `wasted` has the unneeded pixels that the operation would paint. Each extra piece has to save
// more than `piece_cost` of those. If `effort` is limited and the allowance is spent, only large
// holes are looked for.
pub fn around_holes(
  area: Rect,
  unneeded: Bitmap,
  wasted: Bitmap,
  piece_cost: Int,
  effort: Effort,
  edit allowance: Allowance,
) -> List<Rect> {
  proved require is_subset(wasted, unneeded, area)
  claim is_cut_from(result, area, unneeded), are_needed(result, unneeded)

  var pending = needed_parts([area], unneeded), pieces = List<Rect>()
  while pending.pop() is some(piece) {
    invariant is_cut_from(pending + pieces, area, unneeded)
    invariant are_needed(pending, unneeded) and are_needed(pieces, unneeded)

    if cheaper_parts(piece, unneeded, wasted, piece_cost, effort, edit allowance) is some(parts) {
      pending.extend(parts)
    } else {
      pieces.push(piece)
    }
  }

  pieces.sort_by(piece => (piece.top, piece.left))
  pieces
}

// Returns what's left of a piece without one of its largest holes, if that's worth cutting out.
fn cheaper_parts(
  piece: Rect,
  unneeded: Bitmap,
  wasted: Bitmap,
  piece_cost: Int,
  effort: Effort,
  edit allowance: Allowance,
) -> List<Rect>? {
  proved require is_subset(wasted, unneeded, piece)
  claim if result is some(parts) {
    is_cut_from(parts, piece, unneeded) and are_needed(parts, unneeded)
  }

  (hole, waste) = try find_hole(piece, wasted, piece_cost, effort, edit allowance)
  parts = needed_parts(piece.without(hole), unneeded)
  saved = waste - parts.sum(part => wasted.count(part))
  if saved > (parts.size - 1) * piece_cost { parts } else { none }
}

// Returns a large hole in a piece, and how many pixels the whole piece wastes. It's none if the
// piece wastes too few to pay for another, or if no hole is found.
fn find_hole(
  piece: Rect,
  wasted: Bitmap,
  piece_cost: Int,
  effort: Effort,
  edit allowance: Allowance,
) -> (Rect, Int)? {
  claim if result is some((hole, _)) { wasted.is_all_set(hole) }

  if effort is :limited and allowance.is_spent() {
    // This search comes before the count, since it's quicker and usually finds nothing.
    hole = try large_rect.find_coarsely(wasted, piece)
    waste = wasted.count(piece)
    return if waste > piece_cost { (hole, waste) } else { none }
  }

  waste = wasted.count(piece)
  if waste <= piece_cost { return none }

  found = large_rect.find(wasted, piece)
  if effort is :limited { allowance.spend(found.steps) }
  (found.rect, waste)
}

pub data Piece { area: Rect, mode: Mode }

pub spec fn areas_of(pieces: [Piece]) -> [Rect] { pieces.map(piece => piece.area) }

// A piece is copied if it's wholly opaque, and only then.
pub spec fn have_right_modes(pieces: [Piece], opaque: Bitmap, offset: Point) -> Bool {
  every piece in pieces {
    (piece.mode is :copied) == is_opaque(piece.area, opaque, offset)
  }
}

pub spec fn is_opaque(area: Rect, opaque: Bitmap, offset: Point) -> Bool {
  every x: Int, y: Int {
    if area.covers(x, y) { opaque.is_set(x + offset.x, y + offset.y) }
  }
}

// Cuts a blended image into opaque pieces that are copied, and others that are still blended.
// `offset` leads from the area to `opaque`. Each extra piece has to spare more than `piece_cost`
// pixels from blending.
pub fn by_opacity(
  area: Rect,
  unneeded: Bitmap,
  opaque: Bitmap,
  offset: Point,
  piece_cost: Int,
) -> List<Piece> {
  claim is_cut_from(areas_of(result), area, unneeded), are_needed(areas_of(result), unneeded)
  claim have_right_modes(result, opaque, offset)

  var pending = needed_parts([area], unneeded), pieces = List<Piece>()
  while pending.pop() is some(piece) {
    invariant every x: Int, y: Int {
      Int(area.covers(x, y) and not unneeded.is_set(x, y))
        <= times_covered(pending, x, y) + pieces.count(done => done.area.covers(x, y))
        <= Int(area.covers(x, y))
    }

    invariant are_needed(pending, unneeded) and are_needed(areas_of(pieces), unneeded)
    invariant have_right_modes(pieces, opaque, offset)

    source = piece.moved(offset)
    opaque_count = opaque.count(source)
    if opaque_count == piece.pixel_count() {
      pieces.push(Piece { area: piece, mode: :copied })
      continue
    }

    if opaque_count > piece_cost {
      core = large_rect.find(opaque, source).rect.moved(offset.negated())
      parts = core_and_rim(piece, core, unneeded)
      if core.pixel_count() > (parts.size - 1) * piece_cost {
        pending.extend(parts)
        continue
      }
    }

    pieces.push(Piece { area: piece, mode: :blended })
  }

  pieces.sort_by(piece => (piece.area.top, piece.area.left))
  pieces
}

fn core_and_rim(piece: Rect, core: Rect, unneeded: Bitmap) -> List<Rect> {
  claim is_cut_from(result, piece, unneeded), are_needed(result, unneeded)

  needed_parts(piece.without(core).list() + [core], unneeded)
}

// Shrinks each rectangle to its needed pixels, and leaves out those that have none.
fn needed_parts(rects: [Rect], unneeded: Bitmap) -> List<Rect> {
  claim are_needed(result, unneeded)
  claim every x: Int, y: Int {
    times_covered(result, x, y) <= times_covered(rects, x, y)
      and (unneeded.is_set(x, y) or times_covered(result, x, y) == times_covered(rects, x, y))
  }

  var parts = List<Rect>()
  for rect in rects {
    part = unneeded.unset_bounds(rect)
    if not part.is_empty() { parts.push(part) }
  }

  parts
}
