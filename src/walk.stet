// One step of the backward walk: what's needed of an operation, given a bitmap of the pixels that
// later ones hide.
import ./allowance { Allowance, Effort }
import ./bitmap { Bitmap }
import ./color { Color }
import ./cutting { Piece, are_needed, areas_of, have_right_modes, is_cut_from, times_covered }
import ./display_list { Mode, Op }
import ./geometry { Point, Rect, nowhere }
import ./polygon { Corners }
import ./tallied_bitmap { TalliedBitmap }
import ./texture { Texture }
import ./spec/meaning {
  affects, hides, is_in_shape, is_paint, reads, times_written, writes_opaquely,
}
import ./spec/terms { are_lean, are_pieces_of, blends_needlessly, is_wholly_opaque }
import ./proofs/one_paint { pieces_hide, stand_for }

pub type Walk {
  op_cost: Int,
  allowance: Allowance,

  // A pixel is set if its value at this point in the list can't affect the final picture. So an
  // operation may paint it or leave it alone, whichever is cheaper.
  hidden: TalliedBitmap,

  // Scratch space, for the pixels that the current operation needn't paint, and for those of them
  // that a polygon would.
  unneeded: Bitmap,
  hidden_in_polygon: Bitmap,
}

pub data Outcome {
  wasted: Int,  // the pixels that the operation painted for nothing
  pieces: List<Op> = [],
}

// Whether `later` is the part of the trimmed list that the walk has passed.
pub spec fn Walk.is_before(self, later: [Op]) -> Bool {
  every x: Int, y: Int { @hidden.pixels.is_set(x, y) == hides(later, x, y) }
}

// What a visit does, where `next` is the walk after it.
pub spec fn Walk.is_step(self, next: Walk, op: Op, pieces: [Op]) -> Bool {
  keeps_what_shows(pieces, op, @hidden.pixels) and every x: Int, y: Int {
    is_read = pieces.size == 1 and reads(pieces[0], x, y)
    is_covered = @hidden.pixels.is_set(x, y) or (affects(op, x, y) and writes_opaquely(op, x, y))
    next.hidden.pixels.is_set(x, y) == (is_covered and not is_read)
  }
}

spec fn keeps_what_shows(pieces: [Op], op: Op, hidden: Bitmap) -> Bool {
  opaque
  are_pieces_of(pieces, op)
    and (every x: Int, y: Int {
      if shows(op, hidden, x, y) { times_written(pieces, x, y) == 1 }
    })
    and every piece in pieces { is_visible(piece, hidden) and not blends_needlessly(piece) }
}

spec fn shows(op: Op, hidden: Bitmap, x: Int, y: Int) -> Bool {
  affects(op, x, y) and not hidden.is_set(x, y)
}

spec fn is_visible(op: Op, hidden: Bitmap) -> Bool {
  any x: Int, y: Int { shows(op, hidden, x, y) }
}

pub proof fn Walk.step_back(self, next: Walk, op: Op, pieces: [Op], later: [Op]) {
  require @is_before(later), @is_step(next, op, pieces), is_paint(op)
  claim stand_for(pieces, op, later), are_lean(pieces, later), next.is_before(pieces + later)

  prove every x: Int, y: Int {
    next.hidden.pixels.is_set(x, y) == hides(pieces + later, x, y)
  } by {
    pieces_hide(pieces, op, later, x, y)
  }
}

pub fn Walk.new(width: Size, height: Size, op_cost: u32) -> Walk {
  claim result.is_before([])

  blank = Bitmap.new(width, height)
  Walk {
    op_cost,
    allowance: Allowance.new(),
    hidden: TalliedBitmap.new(width, height),
    unneeded: blank,
    hidden_in_polygon: blank,
  }
}

// Returns what's needed of an operation, and moves `hidden` to the point before it.
pub fn Walk.visit(edit self, op: Op, is_in_translucent_layer: Bool) -> Outcome {
  claim (old self).is_step(self, op, result.pieces)

  is_limited = @op_cost > 0 and @leaves_holes(op, is_in_translucent_layer)
  effort: Effort = if is_limited { :limited } else { :unlimited }
  match op.paint {
    :fill(color) => @visit_fill(op, color, effort)
    :polygon(color, corners) => @visit_polygon(op, color, corners, effort)
    :image(texture, offset) => @visit_image(op, texture, offset, effort)
    :screen_copy(offset) => @visit_screen_copy(op, offset)
    :layer(_) | :unlayer => panic("a layer is trimmed along with its contents")
  }
}

// Whether the holes in an operation will mostly still be there for the paint beneath it to search.
// They won't if it hides all around them, which nothing in a translucent layer does.
fn Walk.leaves_holes(self, op: Op, is_in_translucent_layer: Bool) -> Bool {
  match op.paint {
    :fill(color) | :polygon(color, _) => is_in_translucent_layer or not color.is_opaque()
    :image(texture, offset) =>
      @image_leaves_holes(op.area, texture, offset, is_in_translucent_layer)
    else => false
  }
}

// An image has two kinds of hole: its own clear pixels, and the pixels that are hidden. Paint
// beneath it only meets the hidden ones, so those count only if there are enough to pay for a
// piece.
fn Walk.image_leaves_holes(
  self,
  area: Rect,
  texture: Texture,
  offset: Point,
  is_in_translucent_layer: Bool,
) -> Bool {
  // One that's as small as a letter can't have enough, so nothing needs to be counted.
  size = area.pixel_count()
  if size <= @op_cost { return false }

  // One that's at least half opaque is taken to hide all around its holes.
  if not is_in_translucent_layer and 2 * texture.opaque.count(area.moved(offset)) >= size {
    return false
  }

  @hidden.pixels.count(area) > @op_cost
}

pub fn Walk.hidden_in(self, area: Rect) -> Bitmap {
  claim every x: Int, y: Int {
    if area.covers(x, y) {
      result.is_set(x - area.left, y - area.top) == @is_hidden(x, y)
    }
  }

  @hidden.pixels.part(area)
}

pub spec fn Walk.is_hidden(self, x: Int, y: Int) -> Bool { @hidden.pixels.is_set(x, y) }

// Moves `hidden` to the point before a translucent layer. What's beneath the layer shows through
// its contents, so they've hidden only what was hidden after it too. `after` is that part of
// `hidden`, from `corner` on.
pub fn Walk.show_through(edit self, written: Rect, after: Bitmap, corner: Point) {
  claim every x: Int, y: Int {
    is_seen = written.covers(x, y) and not after.is_set(x - corner.x, y - corner.y)
    @is_hidden(x, y) == ((old self).is_hidden(x, y) and not is_seen)
  }

  @hidden.keep_from(after, written, corner.negated())
}

fn Walk.visit_fill(edit self, op: Op, color: Color, effort: Effort) -> Outcome {
  proved require op.paint == :fill(color)
  claim (old self).is_step(self, op, result.pieces)

  size = op.area.pixel_count()
  if size == 0 or changes_nothing(color, op.mode) { return Outcome { wasted: size } }

  // Most fills that can be seen show in their top row, so they needn't be read in full.
  if @hidden.pixels.is_full(op.area.row(op.area.top)) and @hidden.pixels.count(op.area) == size {
    return Outcome { wasted: size }
  }

  wasted = @hidden.count(op.area)
  areas = if wasted > @op_cost {
    cutting.around_holes(op.area, @hidden.pixels, @hidden.pixels, @op_cost, effort, edit @allowance)
  } else {
    [@hidden.pixels.unset_bounds(op.area)]
  }

  pieces = pieces_in(areas, op, cheapest_mode(color, op.mode))
  prove keeps_what_shows(pieces, op, @hidden.pixels)
  if color.is_opaque() { @hidden.set(op.area) }
  Outcome { wasted, pieces }
}

fn Walk.visit_polygon(
  edit self,
  op: Op,
  color: Color,
  corners: Corners,
  effort: Effort,
) -> Outcome {
  proved require op.paint is :polygon(its_color, its_corners)
    and its_color == color
    and its_corners == corners
  claim (old self).is_step(self, op, result.pieces)

  Coverage { written, wasted, painted, visible } = coverage(corners, op.area, @hidden.pixels)
  if changes_nothing(color, op.mode) or wasted == written { return Outcome { wasted: written } }

  // Each piece repeats the whole polygon inside a clip, so it costs more the more corners there
  // are.
  piece_cost = @op_cost * corners.size
  var areas: List<Rect> = [visible]
  if wasted > piece_cost { areas = @cut_polygon(corners, visible, piece_cost, effort) }

  // A clip that would save nothing is left out.
  if areas == [painted] { areas = [op.area] }
  prove are_clips_for(areas, corners, op.area, @hidden.pixels)

  pieces = pieces_in(areas, op, cheapest_mode(color, op.mode))
  prove keeps_what_shows(pieces, op, @hidden.pixels)
  if color.is_opaque() { @hidden.set_polygon(corners, visible) }
  Outcome { wasted, pieces }
}

spec fn polygon_shows(corners: [Point], area: Rect, hidden: Bitmap, x: Int, y: Int) -> Bool {
  area.covers(x, y) and polygon.contains(corners, x, y) and not hidden.is_set(x, y)
}

spec fn is_polygon_visible(corners: [Point], area: Rect, hidden: Bitmap) -> Bool {
  any x: Int, y: Int { polygon_shows(corners, area, hidden, x, y) }
}

spec fn are_clips_for(clips: [Rect], corners: [Point], area: Rect, hidden: Bitmap) -> Bool {
  (every clip in clips { is_polygon_visible(corners, clip, hidden) }) and every x: Int, y: Int {
    Int(polygon_shows(corners, area, hidden, x, y))
      <= times_covered(clips, x, y)
      <= Int(area.covers(x, y))
  }
}

// How many pixels a polygon writes and wastes, and the bounds of those that it writes and shows.
data Coverage { written: Int, wasted: Int, painted: Rect, visible: Rect }

fn coverage(corners: Corners, area: Rect, hidden: Bitmap) -> Coverage {
  claim (result.wasted != result.written) == is_polygon_visible(corners, area, hidden)
  claim result.visible.is_inside(area)
  claim every x: Int, y: Int {
    if polygon_shows(corners, area, hidden, x, y) { result.visible.covers(x, y) }
  }

  var written = 0, wasted = 0, painted = nowhere, visible = nowhere
  for span in polygon.spans(corners, area) {
    invariant every x: Int, y: Int {
      if _rest.will_give(x, y) { area.covers(x, y) and polygon.contains(corners, x, y) }
    }

    invariant wasted <= written and visible.is_inside(area)
    invariant if wasted < written { is_polygon_visible(corners, area, hidden) }
    invariant every x: Int, y: Int {
      if polygon_shows(corners, area, hidden, x, y) and not _rest.will_give(x, y) {
        wasted < written and visible.covers(x, y)
      }
    }

    prove area.covers(span.left, span.top) and area.covers(span.right - 1, span.top)
    written += span.width()
    wasted += hidden.count(span)
    painted = painted.enclosing(span)
    visible = visible.enclosing(hidden.unset_bounds(span))
  }

  Coverage { written, wasted, painted, visible }
}

fn Walk.cut_polygon(
  edit self,
  corners: Corners,
  area: Rect,
  piece_cost: Int,
  effort: Effort,
) -> List<Rect> {
  claim are_clips_for(result, corners, area, @hidden.pixels)
    and @hidden.pixels == old @hidden.pixels

  @unneeded.set(area)
  @hidden_in_polygon.clear(area)
  for span in polygon.spans(corners, area) {
    invariant every x: Int, y: Int {
      if _rest.will_give(x, y) { area.covers(x, y) and polygon.contains(corners, x, y) }
    }

    invariant every x: Int, y: Int {
      is_needed = polygon_shows(corners, area, @hidden.pixels, x, y) and not _rest.will_give(x, y)
      if area.covers(x, y) {
        @unneeded.is_set(x, y) != is_needed and not (is_needed and @hidden_in_polygon.is_set(x, y))
      }
    }

    @unneeded.copy_from(@hidden.pixels, span)
    @hidden_in_polygon.copy_from(@hidden.pixels, span)
  }

  cutting.around_holes(area, @unneeded, @hidden_in_polygon, piece_cost, effort, edit @allowance)
}

fn Walk.visit_image(edit self, op: Op, texture: Texture, offset: Point, effort: Effort) -> Outcome {
  proved require op.paint is :image(its_texture, its_offset)
    and its_texture == texture
    and its_offset == offset
  claim (old self).is_step(self, op, result.pieces)

  @unneeded.copy_from(@hidden.pixels, op.area)
  if op.mode is :blended { @unneeded.add_from(texture.clear, op.area, offset) }
  prove every x: Int, y: Int {
    if op.area.covers(x, y) { @unneeded.is_set(x, y) != shows(op, @hidden.pixels, x, y) }
  }

  wasted = @unneeded.count(op.area)
  if wasted == op.area.pixel_count() { return Outcome { wasted } }

  areas = cutting.around_holes(op.area, @unneeded, @unneeded, @op_cost, effort, edit @allowance)
  pieces = match op.mode {
    :copied => pieces_in(areas, op, :copied)
    :blended => @cut_by_opacity(areas, op, texture, offset)
  }

  prove keeps_what_shows(pieces, op, @hidden.pixels)
  @hidden.add_from(texture.opaque, op.area, offset)
  Outcome { wasted, pieces }
}

fn Walk.cut_by_opacity(self, areas: [Rect], op: Op, texture: Texture, offset: Point) -> List<Op> {
  proved require op.paint is :image(its_texture, its_offset)
    and its_texture == texture
    and its_offset == offset
  proved require op.mode is :blended, is_cut_from(areas, op.area, @unneeded)
  proved require every x: Int, y: Int {
    if op.area.covers(x, y) {
      @unneeded.is_set(x, y) != shows(op, @hidden.pixels, x, y)
        and texture.opaque.is_set(x + offset.x, y + offset.y) == writes_opaquely(op, x, y)
    }
  }

  claim keeps_what_shows(result, op, @hidden.pixels)

  var parts = List<Piece>()
  for at, area in areas {
    invariant are_needed(areas_of(parts), @unneeded)
      and have_right_modes(parts, texture.opaque, offset)
    invariant every x: Int, y: Int {
      count = parts.count(part => part.area.covers(x, y))
      count <= times_covered(areas[..at], x, y)
        and (@unneeded.is_set(x, y) or count == times_covered(areas[..at], x, y))
    }

    parts.extend(cutting.by_opacity(area, @unneeded, texture.opaque, offset, @op_cost))
  }

  pieces = parts.map(part => Op { ..op, area: part.area, mode: part.mode })
  prove every x: Int, y: Int {
    times_written(pieces, x, y) == parts.count(part => part.area.covers(x, y))
  }

  prove every piece in pieces {
    every x: Int, y: Int {
      if piece.area.covers(x, y) { op.area.covers(x, y) }
    }
  }

  prove every i, piece in pieces { not @unneeded.is_all_set(piece.area) } by {
    prove piece.area == areas_of(parts)[i]
  }

  prove every piece in pieces { is_visible(piece, @hidden.pixels) }
  prove every piece in pieces { (piece.mode is :copied) == is_wholly_opaque(piece) }
  pieces
}

fn Walk.visit_screen_copy(edit self, op: Op, offset: Point) -> Outcome {
  proved require op.paint == :screen_copy(offset)
  claim (old self).is_step(self, op, result.pieces)

  if offset == Point { x: 0, y: 0 } { return Outcome { wasted: op.area.pixel_count() } }

  wasted = @hidden.pixels.count(op.area)
  if wasted == op.area.pixel_count() { return Outcome { wasted } }

  // It's never split, since one piece could overwrite what another has yet to read.
  visible = @hidden.pixels.unset_bounds(op.area)
  pieces = pieces_in([visible], op, op.mode)

  // The source is uncovered last, since a pixel that's both read and overwritten is still needed.
  @hidden.set(visible)
  @hidden.clear(visible.moved(offset))
  Outcome { wasted, pieces }
}

fn pieces_in(areas: [Rect], op: Op, mode: Mode) -> List<Op> {
  claim result.size == areas.size
    and every i, area in areas { result[i] == Op { ..op, area, mode } }
  claim every x: Int, y: Int {
    times_written(result, x, y)
      == if is_in_shape(op.paint, x, y) { times_covered(areas, x, y) } else { 0 }
  }

  areas.map(area => Op { ..op, area, mode })
}

fn changes_nothing(color: Color, mode: Mode) -> Bool { mode is :blended and color.alpha() == 0 }

fn cheapest_mode(color: Color, mode: Mode) -> Mode {
  if color.is_opaque() { :copied } else { mode }
}
