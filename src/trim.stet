// Rewrites a display list so that it paints less. It walks the list backward, with a bitmap of the
// pixels that later operations hide.
import ./bitmap { Bitmap }
import ./color { Color }
import ./cutting
import ./display_list { DisplayList, Mode, Op }
import ./geometry { Point, Rect, nowhere }
import ./polygon { Corners }
import ./texture { Texture }

pub data Trimmed {
  list: DisplayList,
  wasted: List<Int>,  // for each of the original operations, the pixels that it painted for nothing
}

// Returns what became of one of the original operations. Its pieces still have its line number.
pub fn Trimmed.pieces_of(self, original: Op) -> [Op] {
  start = @list.ops.partition_point(op => op.line < original.line)
  end = @list.ops.partition_point(op => op.line <= original.line)
  @list.ops[start..end]
}

// An operation is split only where each extra piece saves more than `op_cost` pixels.
pub fn trim(list: DisplayList, op_cost: u32) -> Trimmed {
  blank = Bitmap.new(list.width, list.height)
  var walk = Walk { op_cost, hidden: blank, unneeded: blank, hidden_in_polygon: blank }
  var wasted = List.filled(list.ops.size, 0)
  for index, op in reverse list.ops { wasted[index] = walk.visit(op) }

  var ops = take walk.kept
  ops.reverse()
  Trimmed { list: DisplayList { width: list.width, height: list.height, ops }, wasted }
}

type Walk {
  op_cost: Int,

  // A pixel is set if its value at this point in the list can't affect the final picture. So an
  // operation may paint it or leave it alone, whichever is cheaper.
  hidden: Bitmap,

  // Scratch space, for the pixels that the current operation needn't paint, and for those of them
  // that a polygon would.
  unneeded: Bitmap,
  hidden_in_polygon: Bitmap,

  kept: List<Op> = [],  // the last comes first
}

// Keeps what's needed of an operation, and moves `hidden` to the point before it. Returns how many
// pixels it painted for nothing.
fn Walk.visit(edit self, op: Op) -> Int {
  match op.paint {
    :fill(color) => @visit_fill(op, color)
    :polygon(color, corners) => @visit_polygon(op, color, corners)
    :image(texture, offset) => @visit_image(op, texture, offset)
    :screen_copy(offset) => @visit_screen_copy(op, offset)
  }
}

fn Walk.visit_fill(edit self, op: Op, color: Color) -> Int {
  if changes_nothing(color, op.mode) { return op.area.pixel_count() }

  wasted = @hidden.count(op.area)
  if wasted == op.area.pixel_count() { return wasted }

  pieces = cutting.around_holes(op.area, @hidden, @hidden, @op_cost)
  @keep(op, pieces, cheapest_mode(color, op.mode))
  if color.is_opaque() { @hidden.set(op.area) }
  wasted
}

fn Walk.visit_polygon(edit self, op: Op, color: Color, corners: Corners) -> Int {
  var written = 0, wasted = 0, painted = nowhere, visible = nowhere
  for span in polygon.spans(corners, op.area) {
    written += span.width()
    wasted += @hidden.count(span)
    painted = painted.enclosing(span)
    visible = visible.enclosing(@hidden.unset_bounds(span))
  }

  if changes_nothing(color, op.mode) or wasted == written { return written }

  // Each piece repeats the whole polygon inside a clip, so it costs more the more corners there
  // are.
  piece_cost = @op_cost * corners.size
  var pieces: List<Rect> = [visible]
  if wasted > piece_cost { pieces = @cut_polygon(corners, visible, piece_cost) }

  // A clip that would save nothing is left out.
  if pieces == [painted] { pieces = [op.area] }

  @keep(op, pieces, cheapest_mode(color, op.mode))
  if color.is_opaque() {
    for span in polygon.spans(corners, visible) { @hidden.set(span) }
  }

  wasted
}

fn Walk.cut_polygon(edit self, corners: Corners, area: Rect, piece_cost: Int) -> List<Rect> {
  @unneeded.set(area)
  @hidden_in_polygon.clear(area)
  for span in polygon.spans(corners, area) {
    @unneeded.copy_from(@hidden, span)
    @hidden_in_polygon.copy_from(@hidden, span)
  }

  cutting.around_holes(area, @unneeded, @hidden_in_polygon, piece_cost)
}

fn Walk.visit_image(edit self, op: Op, texture: Texture, offset: Point) -> Int {
  @unneeded.copy_from(@hidden, op.area)
  if op.mode is :blended { @unneeded.add_from(texture.clear, op.area, offset) }
  wasted = @unneeded.count(op.area)
  if wasted == op.area.pixel_count() { return wasted }

  areas = cutting.around_holes(op.area, @unneeded, @unneeded, @op_cost)
  match op.mode {
    :copied => @keep(op, areas, :copied)
    :blended => {
      pieces = areas.flat_map(
        area => cutting.by_opacity(area, @unneeded, texture.opaque, offset, @op_cost)
      )
      for piece in reverse pieces { @keep(op, [piece.area], piece.mode) }
    }
  }

  @hidden.add_from(texture.opaque, op.area, offset)
  wasted
}

fn Walk.visit_screen_copy(edit self, op: Op, offset: Point) -> Int {
  if offset == Point { x: 0, y: 0 } { return op.area.pixel_count() }

  wasted = @hidden.count(op.area)
  if wasted == op.area.pixel_count() { return wasted }

  // It's never split, since one piece could overwrite what another has yet to read.
  visible = @hidden.unset_bounds(op.area)
  @keep(op, [visible], op.mode)

  // The source is uncovered last, since a pixel that's both read and overwritten is still needed.
  @hidden.set(visible)
  @hidden.clear(visible.moved(offset))
  wasted
}

fn Walk.keep(edit self, op: Op, pieces: [Rect], mode: Mode) {
  for area in reverse pieces { @kept.push(Op { ..op, area, mode }) }
}

fn changes_nothing(color: Color, mode: Mode) -> Bool { mode is :blended and color.alpha() == 0 }

fn cheapest_mode(color: Color, mode: Mode) -> Mode {
  if color.is_opaque() { :copied } else { mode }
}
