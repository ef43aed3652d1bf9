// Rewrites a display list so that it paints less. It walks the list backward, with a bitmap of the
// pixels that later operations hide.
import ./bitmap { Bitmap }
import ./color { Color }
import ./display_list { DisplayList, Mode, Op }
import ./geometry { Point, Rect, nowhere }
import ./polygon { Corners }
import ./texture { Texture }

pub data Trimmed {
  list: DisplayList,
  wasted: List<Int>,  // for each of the original operations, the pixels that it painted for nothing
}

pub fn trim(list: DisplayList) -> Trimmed {
  blank = Bitmap.new(list.width, list.height)
  var walk = Walk { hidden: blank, unneeded: blank }
  var wasted = List.filled(list.ops.size, 0)
  for index, op in reverse list.ops { wasted[index] = walk.visit(op) }

  var ops = take walk.kept
  ops.reverse()
  Trimmed { list: DisplayList { width: list.width, height: list.height, ops }, wasted }
}

type Walk {
  // A pixel is set if its value at this point in the list can't affect the final picture. So an
  // operation may paint it or leave it alone, whichever is cheaper.
  hidden: Bitmap,

  // Scratch space, for the pixels that the current operation needn't paint.
  unneeded: Bitmap,

  kept: List<Op> = [],  // the last comes first
}

// Keeps what's needed of an operation, and moves `hidden` to the point before it. Returns how many
// pixels it painted for nothing.
fn Walk.visit(edit self, op: Op) -> Int {
  match op.paint {
    :fill(color) => @visit_fill(op, color)
    :polygon(color, corners) => @visit_polygon(op, color, corners)
    :image(texture, offset) => @visit_image(op, texture, offset)
    :screen_copy(offset) => @visit_screen_copy(op, offset)
  }
}

fn Walk.visit_fill(edit self, op: Op, color: Color) -> Int {
  if changes_nothing(color, op.mode) { return op.area.pixel_count() }

  wasted = @hidden.count(op.area)
  if wasted == op.area.pixel_count() { return wasted }

  @keep(op, @hidden.unset_bounds(op.area), cheapest_mode(color, op.mode))
  if color.is_opaque() { @hidden.set(op.area) }
  wasted
}

fn Walk.visit_polygon(edit self, op: Op, color: Color, corners: Corners) -> Int {
  var written = 0, wasted = 0, painted = nowhere, visible = nowhere
  polygon.each_span(corners, op.area, span => {
    written += span.width()
    wasted += @hidden.count(span)
    painted = painted.enclosing(span)
    visible = visible.enclosing(@hidden.unset_bounds(span))
  })

  if changes_nothing(color, op.mode) or wasted == written { return written }

  // Shrinking a polygon takes a clip, so it's left alone if that would save nothing.
  @keep(op, if visible == painted { op.area } else { visible }, cheapest_mode(color, op.mode))
  if color.is_opaque() {
    polygon.each_span(corners, visible, span => @hidden.set(span))
  }

  wasted
}

fn Walk.visit_image(edit self, op: Op, texture: Texture, offset: Point) -> Int {
  @unneeded.copy_from(@hidden, op.area)
  if op.mode is :blended { @unneeded.add_from(texture.clear, op.area, offset) }
  wasted = @unneeded.count(op.area)
  if wasted == op.area.pixel_count() { return wasted }

  visible = @unneeded.unset_bounds(op.area)
  is_opaque = texture.opaque.count(visible.moved(offset)) == visible.pixel_count()
  @keep(op, visible, if is_opaque { :copied } else { op.mode })
  @hidden.add_from(texture.opaque, visible, offset)
  wasted
}

fn Walk.visit_screen_copy(edit self, op: Op, offset: Point) -> Int {
  if offset == Point { x: 0, y: 0 } { return op.area.pixel_count() }

  wasted = @hidden.count(op.area)
  if wasted == op.area.pixel_count() { return wasted }

  visible = @hidden.unset_bounds(op.area)
  @keep(op, visible, op.mode)

  // The source is uncovered last, since a pixel that's both read and overwritten is still needed.
  @hidden.set(visible)
  @hidden.clear(visible.moved(offset))
  wasted
}

fn Walk.keep(edit self, op: Op, area: Rect, mode: Mode) { @kept.push(Op { ..op, area, mode }) }

fn changes_nothing(color: Color, mode: Mode) -> Bool { mode is :blended and color.alpha() == 0 }

fn cheapest_mode(color: Color, mode: Mode) -> Mode {
  if color.is_opaque() { :copied } else { mode }
}
