// The pixels that an image operation draws.
import ./bitmap { Bitmap }
import ./color { Color }
import ./geometry { Rect }

pub type Texture {
  pub readonly name: Text,
  pub readonly width: Size,
  pub readonly height: Size,
  colors: List<Color>,
  pub readonly opaque: Bitmap,  // the pixels whose alpha is 255
  pub readonly clear: Bitmap,   // the pixels whose alpha is 0
}

// The colors are given row by row.
pub fn Texture.new(name: Str, width: Size, height: Size, take colors: List<Color>) -> Texture {
  require colors.size == width * height

  opaque = Bitmap.of(width, height, (x, y) => colors[y * width + x].is_opaque())
  clear = Bitmap.of(width, height, (x, y) => colors[y * width + x].alpha() == 0)
  Texture { name, width, height, colors, opaque, clear }
}

pub fn Texture.bounds(self) -> Rect { Rect.at(0, 0, @width, @height) }

pub fn Texture.row(self, y: Int) -> [Color] { @colors.chunk(y, @width) }
