// A list of drawing operations. Clips aren't operations here: each is already applied to the areas
// of the operations that it encloses, and so is each layer's rectangle.
import ./color { Color }
import ./geometry { Point, Rect, nowhere }
import ./polygon { Corners }
import ./texture { Texture }
import ./spec/meaning { writes }

// The largest texture that common GPUs support. A limit is needed because one short line decides
// how much memory the screen takes.
pub const max_screen_side = 16_384

pub type ScreenSide = Int where 1 <= it <= max_screen_side

pub data DisplayList { width: ScreenSide, height: ScreenSide, ops: List<Op> = [] }

pub data Op {
  line: Int,    // where it was recorded, counting from 1
  label: Text,  // the comment on that line
  mode: Mode,
  area: Rect,  // it paints nothing outside this, which is on the screen and inside its clips
  paint: Paint,
}

pub table Mode | word: Str {
  blended      | "blend"
  copied       | "copy"
}

// An `offset` leads from a pixel of the operation's area to the pixel that it's taken from.
pub type Paint =
  | fill(Color)
  | polygon(Color, Corners)
  | image(Frozen<Texture>, offset: Point)
  | screen_copy(offset: Point)
  | layer(opacity: u8)  // stands for the whole layer, as one blended write of its area
  | unlayer             // only marks where the latest layer ends, and has no area

pub fn Paint.command(self) -> Str {
  match self {
    :fill(_) => "fill"
    :polygon(_, _) => "polygon"
    :image(_, _) => "image"
    :screen_copy(_) => "screen-copy"
    :layer(_) => "layer"
    :unlayer => "unlayer"
  }
}

pub fn DisplayList.bounds(self) -> Rect { Rect.at(0, 0, @width, @height) }

// Visits the pixels that an operation writes, as rectangles that don't overlap and aren't empty.
pub fn Op.each_rect(self, visit: fn(Rect)) {
  match @paint {
    :polygon(_, corners) => for span in polygon.spans(corners, @area) { visit(span) }
    :fill(_) | :image(_, _) | :screen_copy(_) | :layer(_) => if not @area.is_empty() {
      visit(@area)
    }
    :unlayer => {}
  }
}

pub fn Op.pixels_written(self) -> Int {
  var count = 0
  @each_rect(rect => count += rect.pixel_count())
  count
}

// Returns the smallest rectangle around the pixels that an operation writes.
pub fn Op.written_bounds(self) -> Rect {
  claim every x: Int, y: Int {
    if writes(self, x, y) { result.covers(x, y) }
  }

  :polygon(_, corners) = @paint else return @area
  var bounds = nowhere
  for span in polygon.spans(corners, @area) {
    invariant every x: Int, y: Int {
      if writes(self, x, y) and not _rest.will_give(x, y) { bounds.covers(x, y) }
    }

    bounds = bounds.enclosing(span)
  }

  bounds
}
