// Cuts an operation's area into rectangles, where that's cheaper than drawing it whole.
import ./bitmap { Bitmap }
import ./display_list { Mode }
import ./geometry { Point, Rect }
import ./large_rect

// Returns pieces of an area that hold all of its needed pixels, and leave out the larger holes.
// `wasted` has the unneeded pixels that the operation would paint. Each extra piece has to save
// more than `piece_cost` of those.
pub fn around_holes(area: Rect, unneeded: Bitmap, wasted: Bitmap, piece_cost: Int) -> List<Rect> {
  // No needed pixel is left out, and no pixel is painted twice.
  tested claim if is_subset(wasted, unneeded, area) {
    every y in area.top..area.bottom, x in area.left..area.right {
      Int(not unneeded.has(x, y)) <= result.count(piece => piece.has(x, y)) <= 1
    }
  }

  var pending = needed_parts([area], unneeded), pieces = List<Rect>()
  while pending.pop() is some(piece) {
    if cheaper_parts(piece, unneeded, wasted, piece_cost) is some(parts) {
      pending.extend(parts)
    } else {
      pieces.push(piece)
    }
  }

  pieces.sort_by(piece => (piece.top, piece.left))
  pieces
}

spec fn is_subset(part: Bitmap, whole: Bitmap, area: Rect) -> Bool {
  every y in area.top..area.bottom, x in area.left..area.right {
    if part.has(x, y) { whole.has(x, y) }
  }
}

// Returns what's left of a piece without one of its largest holes, if that's worth cutting out.
fn cheaper_parts(piece: Rect, unneeded: Bitmap, wasted: Bitmap, piece_cost: Int) -> List<Rect>? {
  waste = wasted.count(piece)
  if waste <= piece_cost { return none }

  parts = needed_parts(piece.without(large_rect.find(wasted, piece)), unneeded)
  saved = waste - parts.sum(part => wasted.count(part))
  if saved > (parts.size - 1) * piece_cost { parts } else { none }
}

pub data Piece { area: Rect, mode: Mode }

// Cuts a blended image into opaque pieces that are copied, and others that are still blended.
// `offset` leads from the area to `opaque`. Each extra piece has to spare more than `piece_cost`
// pixels from blending.
pub fn by_opacity(
  area: Rect,
  unneeded: Bitmap,
  opaque: Bitmap,
  offset: Point,
  piece_cost: Int,
) -> List<Piece> {
  var pending = needed_parts([area], unneeded), pieces = List<Piece>()
  while pending.pop() is some(piece) {
    source = piece.moved(offset)
    opaque_count = opaque.count(source)
    if opaque_count == piece.pixel_count() {
      pieces.push(Piece { area: piece, mode: :copied })
      continue
    }

    if opaque_count > piece_cost {
      core = large_rect.find(opaque, source).moved(offset.negated())
      parts = needed_parts(piece.without(core).list() + [core], unneeded)
      if core.pixel_count() > (parts.size - 1) * piece_cost {
        pending.extend(parts)
        continue
      }
    }

    pieces.push(Piece { area: piece, mode: :blended })
  }

  pieces.sort_by(piece => (piece.area.top, piece.area.left))
  pieces
}

// Shrinks each rectangle to its needed pixels, and leaves out those that have none.
fn needed_parts(rects: [Rect], unneeded: Bitmap) -> List<Rect> {
  var parts = rects.map(rect => unneeded.unset_bounds(rect))
  parts.retain(part => not part.is_empty())
  parts
}
