// Colors of paint, and how they mix with the screen.

// A pixel of the screen, as 0xRRGGBB. The screen is opaque.
pub type Pixel = u32

// Paint, as 0xRRGGBBAA. Its color isn't premultiplied by its alpha.
pub data Color { rgba: u32 }

pub fn Color.alpha(self) -> u32 { @rgba & 0xff }

pub fn Color.rgb(self) -> Pixel { @rgba >> 8 }

pub fn Color.is_opaque(self) -> Bool { @alpha() == 255 }

pub fn Color.with_alpha(self, alpha: u8) -> Color {
  claim result.rgb() == @rgb() and result.alpha() == alpha

  Color { rgba: (@rgb() << 8) | u32(alpha) }
}

// Reads RRGGBB or RRGGBBAA, in hex.
pub fn Color.parse(digits: Str) -> Color? {
  if digits.size != 6 and digits.size != 8 { return none }
  number = u32(try digits.parse_digits(16))
  Color { rgba: if digits.size == 6 { (number << 8) | 0xff } else { number } }
}

pub Color is Shown {
  fn text(self) -> Text {
    if @is_opaque() { u64(@rgb()).hex(6) } else { u64(@rgba).hex(8) }
  }
}

pub inline fn Color.blend_over(self, below: Pixel) -> Pixel {
  // Opaque paint may be copied instead, and it leaves no trace of what was below.
  claim if @is_opaque() { result == @rgb() }

  // Clear paint may be left out.
  claim if @alpha() == 0 and below <= 0xff_ffff { result == below }

  // Each channel is the weighted mean of that channel in the paint and on the screen.
  claim result <= 0xff_ffff
  claim result / 65_536 == mean(@rgba / 0x100_0000, below / 65_536 % 256, @rgba % 256)
  claim result / 256 % 256 == mean(@rgba / 65_536 % 256, below / 256 % 256, @rgba % 256)
  claim result % 256 == mean(@rgba / 256 % 256, below % 256, @rgba % 256)

  red = mix(@rgba >> 24, (below >> 16) & 0xff, @alpha())
  green = mix((@rgba >> 16) & 0xff, (below >> 8) & 0xff, @alpha())
  blue = mix((@rgba >> 8) & 0xff, below & 0xff, @alpha())
  (red << 16) | (green << 8) | blue
}

// Blends what a layer has drawn over what was beneath it.
pub inline fn fade(drawn: Pixel, beneath: Pixel, opacity: u8) -> Pixel {
  // It's the usual formula, with the opacity as alpha.
  claim result <= 0xff_ffff
  claim if drawn <= 0xff_ffff {
    result / 65_536 == mean(drawn / 65_536, beneath / 65_536 % 256, opacity)
      and result / 256 % 256 == mean(drawn / 256 % 256, beneath / 256 % 256, opacity)
      and result % 256 == mean(drawn % 256, beneath % 256, opacity)
  }

  Color { rgba: (drawn <<% 8) | u32(opacity) }.blend_over(beneath)
}

// Moves a layer's opacity into the alpha of the paint inside it.
pub fn Color.folded(self, opacity: u8) -> Color {
  claim result.rgb() == @rgb() and result.alpha() == (Int(@alpha()) * opacity + 127) / 255

  @with_alpha(u8((@alpha() * opacity + 127) / 255))
}

// Whether the folded paint draws just what this does inside the layer, whatever is below. The layer
// rounds twice and the folded paint once, so translucent paint is usually off by 1 somewhere.
pub fn Color.folds_exactly(self, opacity: u8) -> Bool {
  claim result == every below: Pixel { below > 0xff_ffff or @folds_over(below, opacity) }

  if @is_opaque() { return true }

  // Channels don't affect each other, so the grays try every case.
  for level in 0..256 {
    invariant every done in 0..level { @folds_over(u32(done * 0x01_0101), opacity) }

    if not @folds_over(u32(level * 0x01_0101), opacity) { return false }
  }

  prove every below: Pixel { below > 0xff_ffff or @folds_over(below, opacity) } by {
    if below <= 0xff_ffff {
      @folds_by_channel(below, opacity)
      @gray_folds_by_channel(below / 65_536 % 256, opacity)
      @gray_folds_by_channel(below / 256 % 256, opacity)
      @gray_folds_by_channel(below % 256, opacity)
    }
  }

  true
}

pub fn Color.folds_over(self, below: Pixel, opacity: u8) -> Bool {
  @folded(opacity).blend_over(below) == fade(@blend_over(below), below, opacity)
}

spec fn Color.folds_channel(self, paint: Int, below: Int, opacity: u8) -> Bool {
  opaque
  mean(paint, below, @folded(opacity).rgba % 256)
    == mean(mean(paint, below, @rgba % 256), below, opacity)
}

proof fn Color.folds_by_channel(self, below: Pixel, opacity: u8) {
  require below <= 0xff_ffff
  claim @folds_over(below, opacity)
    == (@folds_channel(@rgba / 0x100_0000, below / 65_536 % 256, opacity)
      and @folds_channel(@rgba / 65_536 % 256, below / 256 % 256, opacity)
      and @folds_channel(@rgba / 256 % 256, below % 256, opacity))
}

proof fn Color.gray_folds_by_channel(self, level: Int, opacity: u8) {
  require 0 <= level < 256, @folds_over(u32(level * 0x01_0101), opacity)
  claim @folds_channel(@rgba / 0x100_0000, level, opacity)
  claim @folds_channel(@rgba / 65_536 % 256, level, opacity)
  claim @folds_channel(@rgba / 256 % 256, level, opacity)

  @folds_by_channel(u32(level * 0x01_0101), opacity)
}

spec fn mean(above: Int, below: Int, alpha: Int) -> Int {
  (above * alpha + below * (255 - alpha) + 127) / 255
}

// Returns the weighted mean of two channels, rounded to the nearest.
inline fn mix(above: u32, below: u32, alpha: u32) -> u32 {
  require above <= 255, below <= 255, alpha <= 255
  claim result == mean(above, below, alpha)
  claim result <= 255

  // This divides by 255 with shifts, which every vector unit has.
  sum = above * alpha + below * (255 - alpha) + 128
  (sum + (sum >> 8)) >> 8
}

test "a color is read and written in hex" {
  expect Color.parse("10A0ff") == Color { rgba: 0x10a0_ffff }
  expect "{Color { rgba: 0x00a0_ffff }} {Color { rgba: 0x00a0_ff80 }}" == "00a0ff 00a0ff80"
  expect Color.parse(each("", "fff", "12345g", "+12345", "1234567", "123456789")) is none
}

expect Color { rgba: 0xff00_4080 }.blend_over(0x00ff40) == 0x807f40

test "a layer's opacity is folded into alpha, to the nearest" {
  expect Color { rgba: 0x2060_c0ff }.folded(138) == Color { rgba: 0x2060_c08a }
  expect Color { rgba: 0x2060_c001 }.folded(127) == Color { rgba: 0x2060_c000 }
  expect Color { rgba: 0x2060_c001 }.folded(128) == Color { rgba: 0x2060_c001 }
}

test "opaque paint folds exactly, and translucent paint only sometimes" {
  expect Color { rgba: 0x2060_c0ff }.folds_exactly(each(1, 128, 254))
  expect Color { rgba: 0x0000_0050 }.folds_exactly(51)

  shade = Color { rgba: 0x0000_0080 }
  expect not shade.folds_exactly(128)
  expect fade(shade.blend_over(0xfdfdfd), 0xfdfdfd, 128) == 0xbdbdbd
  expect shade.folded(128).blend_over(0xfdfdfd) == 0xbebebe
}

test "one channel is enough to spoil a fold" {
  expect Color { rgba: 0x8080_808d }.folds_exactly(103)
  expect not Color { rgba: each(0x0080_808d, 0x8000_808d, 0x8080_008d) }.folds_exactly(103)
}
