// The pixels that an image operation draws.
import ./bitmap { Bitmap }
import ./color { Color }
import ./geometry { Rect }

pub type Texture {
  pub readonly name: Text,
  pub readonly width: Size,
  pub readonly height: Size,
  colors: List<Color>,
  pub readonly opaque: Bitmap,  // the pixels whose alpha is 255
  pub readonly clear: Bitmap,   // the pixels whose alpha is 0
}
  claim @opaque.bounds == Rect.at(0, 0, @width, @height) and @clear.bounds == @opaque.bounds
  claim every y in 0..@height, x in 0..@width {
    color = color_in(@colors, @width, x, y)
    @opaque.is_set(x, y) == color.is_opaque() and @clear.is_set(x, y) == (color.alpha() == 0)
  }

pub spec fn Texture.color_at(self, x: Int, y: Int) -> Color { color_in(@colors, @width, x, y) }

spec fn color_in(colors: [Color], width: Int, x: Int, y: Int) -> Color {
  opaque
  colors.get(y * width + x) else Color { rgba: 0 }
}

// The colors are given row by row.
pub fn Texture.new(name: Str, width: Size, height: Size, take colors: List<Color>) -> Texture {
  require colors.size == width * height

  opaque = Bitmap.of(width, height, (x, y) => colors[y * width + x].is_opaque())
  clear = Bitmap.of(width, height, (x, y) => colors[y * width + x].alpha() == 0)
  Texture { name, width, height, colors, opaque, clear }
}

pub fn Texture.bounds(self) -> Rect { Rect.at(0, 0, @width, @height) }

pub fn Texture.row(self, y: Int) -> [Color] {
  claim result.size == @width and every x in 0..@width { result[x] == @color_at(x, y) }

  @colors.chunk(y, @width)
}
