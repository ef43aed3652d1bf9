// Gathers where the remaining contents of a translucent layer paint. It takes time and memory by
// the layer's size.
import ./bitmap { Bitmap }
import ./display_list { Op }
import ./geometry { Point, Rect, nowhere }
import ./spec/meaning { times_written }

pub type Footprint {
  pub readonly area: Rect,  // the layer's
  pub readonly written: Rect = nowhere,  // the smallest rectangle around all that they write
  pub readonly earliest: Int? = none,  // the position in my list of the first paint among them
  unpainted: Bitmap,  // the pixels of `area` that they leave, or blend clear paint on
}
  claim @written.is_inside(@area)

// Whether this is an earlier footprint with some pieces added.
pub spec fn Footprint.has_added(self, earlier: Footprint, pieces: [Op]) -> Bool {
  @area == earlier.area and every x: Int, y: Int {
    if earlier.written.covers(x, y) or times_written(pieces, x, y) > 0 { @written.covers(x, y) }
  }
}

pub fn Footprint.new(area: Rect) -> Footprint {
  var unpainted = Bitmap.new(area.width(), area.height())
  unpainted.set(unpainted.bounds)
  Footprint { area, unpainted }
}

// Adds the pieces of the operation at `index`, which comes before all that's been added.
pub fn Footprint.add(edit self, index: Int, pieces: [Op]) {
  claim @has_added(old self, pieces)

  if not pieces.is_empty() { @earliest = index }
  for at, piece in pieces {
    invariant @has_added(old self, pieces[..at])

    @enclose(piece.written_bounds())
    @paint(piece)
  }
}

fn Footprint.paint(edit self, piece: Op) {
  if piece.paint is :image(texture, offset) and piece.mode is :blended {
    @keep_unpainted(piece.area, texture.clear, offset)
  } else {
    to_bitmap = @area.corner().negated()
    piece.each_rect(rect => @unpainted.clear(rect.moved(to_bitmap)))
  }
}

pub fn Footprint.add_layer(edit self, inner: Footprint) {
  @earliest = inner.earliest
  @enclose(inner.written)
  @keep_unpainted(inner.written, inner.unpainted, inner.area.corner().negated())
}

// Counts the pixels that the layer blends for nothing, given those of its area that are hidden
// after it. Paint on any other pixel is seen, unless more paint inside the layer covers it.
pub fn Footprint.waste(take self, hidden_after: Bitmap) -> Int {
  var wasted = take @unpainted
  wasted.add_from(hidden_after, wasted.bounds, Point { x: 0, y: 0 })
  wasted.count(wasted.bounds)
}

fn Footprint.enclose(edit self, rect: Rect) {
  require rect.is_inside(@area)

  @written = @written.enclosing(rect)
}

// Notes paint on a part of the screen, except where `gaps` is set. `offset` leads from the screen
// to `gaps`.
fn Footprint.keep_unpainted(edit self, part: Rect, gaps: Bitmap, offset: Point) {
  to_gaps = Point { x: @area.left + offset.x, y: @area.top + offset.y }
  @unpainted.keep_from(gaps, part.moved(@area.corner().negated()), to_gaps)
}
