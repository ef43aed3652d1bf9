// Makes up recordings whose operations overlap a lot, and often run off the screen.
import random

const texture_count = 2

type Maker { rng: random.Rng, width: Int, height: Int, is_faint: Bool = false }

pub fn recording(seed: u64) -> Text {
  var maker = Maker.small(seed)
  maker.recording(1, 16)
}

// Has layers of every kind, inside clips and inside each other.
pub fn layered_recording(seed: u64) -> Text {
  var maker = Maker.small(seed)
  maker.header() + maker.group(0)
}

// Wraps single operations in layers, with other paint over them and under them.
pub fn foldable_recording(seed: u64) -> Text {
  var maker = Maker.small(seed)
  maker.foldable()
}

// The same, with many alphas and opacities whose product rounds to 0 or 1.
pub fn faint_recording(seed: u64) -> Text {
  var maker = Maker { ..Maker.small(seed), is_faint: true }
  maker.foldable()
}

fn Maker.foldable(edit self) -> Text {
  var text = @header()
  for _ in 0..@rng.between(2, 8) {
    var lines = "{@drawing()}\n"
    for _ in 0..@rng.below(4) {
      if @rng.chance(0.2) { lines = "{@drawing()}\n{lines}" }
      if @rng.chance(0.2) { lines.add("{@drawing()}\n") }

      // Translucent paint folds exactly more often at 51 and 85, which divide 255.
      opacity = if @rng.chance(0.4) { 51 + 34 * @rng.below(2) } else { @opacity() }
      lines = "layer {opacity} {@wide_box()}\n{lines}unlayer\n"
    }

    text.add(lines)
  }

  text
}

fn Maker.small(seed: u64) -> Maker {
  var rng = random.new(seed)

  // Some screens are wide, so that a row takes several words of a bitmap.
  (width, height) = match rng.below(4) {
    0 => (rng.between(60, 140), rng.between(1, 6))
    1 => (64 * rng.between(1, 2), rng.between(1, 6))
    else => (rng.between(1, 24), rng.between(1, 20))
  }

  Maker { rng, width, height }
}

// Has room for operations that are worth splitting at the default cost of a piece.
pub fn large_recording(seed: u64) -> Text {
  var rng = random.new(seed)
  (width, height) = (rng.between(100, 140), rng.between(50, 70))
  var maker = Maker { rng, width, height }
  maker.recording(20, 40)
}

// Returns the lines of a recording that also has labels, comments and blank lines.
pub fn commented_lines(seed: u64) -> List<Text> {
  var rng = random.new(seed), lines = List<Text>()
  for index, line in recording(seed).lines() {
    if rng.chance(0.2) {
      lines.push(if rng.chance(0.5) { "# a remark" } else { "" })
    }

    lines.push(if rng.chance(0.5) { "{line}  # label {index}" } else { "{line}" })
  }

  lines
}

fn Maker.header(edit self) -> Text {
  var text = "screen {@width} {@height}\n"
  for name in 0..texture_count { text.add(@texture(name)) }
  text
}

fn Maker.recording(edit self, min_commands: Int, max_commands: Int) -> Text {
  var text = @header(), depth = 0
  for _ in 0..@rng.between(min_commands, max_commands) {
    match @rng.below(10) {
      0 => {
        text.add("clip {@box()}\n")
        depth += 1
      }
      1 | 2 if depth > 0 => {
        text.add("unclip\n")
        depth -= 1
      }
      else => text.add("{@drawing()}\n")
    }
  }

  text
}

// Returns the commands that are inside `depth` layers. It may leave some clips open.
fn Maker.group(edit self, depth: Int) -> Text {
  var text = "", clip_count = 0
  for _ in 0..if depth == 0 { @rng.between(3, 10) } else { @rng.between(0, 6) } {
    match @rng.below(12) {
      0 => {
        text.add("clip {@wide_box()}\n")
        clip_count += 1
      }
      1 | 2 if clip_count > 0 => {
        text.add("unclip\n")
        clip_count -= 1
      }
      3..=5 if depth < 4 =>
        text.add("layer {@opacity()} {@wide_box()}\n{@group(depth + 1)}unlayer\n")
      else => text.add("{@drawing()}\n")
    }
  }

  text
}

fn Maker.opacity(edit self) -> Int {
  if @is_faint and @rng.chance(0.7) { return @rng.between(1, 14) }
  match @rng.below(10) {
    0 => 0
    1 | 2 => 255
    3 => 1
    4 => 254
    else => @rng.between(1, 254)
  }
}

// These usually overlap, so that there's something left to draw inside several of them.
fn Maker.wide_box(edit self) -> Text {
  if @rng.chance(0.2) { return @box() }
  (left, top) = (@rng.between(-2, @width / 3), @rng.between(-2, @height / 3))
  (right, bottom) = (@width - @rng.between(-2, @width / 3), @height - @rng.between(-2, @height / 3))
  "{left} {top} {right - left} {bottom - top}"
}

fn Maker.drawing(edit self) -> Text {
  match @rng.below(12) {
    0..=2 => "polygon {@mode()} {@color()} {@corners()}"
    3 => "image {@mode()} t{@rng.below(texture_count)} {@point()}"
    4 | 5 => "image {@mode()} t{@rng.below(texture_count)} {@box()} {@rng.between(-2, 5)} {@rng.between(-2, 2)}"
    6 => "screen-copy {@box()} {@point()}"
    7 => "screen-copy {@box()} {@rng.below(3)} {@rng.below(3)}"
    else => "fill {@mode()} {@color()} {@box()}"
  }
}

// A texture is a few overlapping patches, so that it has opaque, translucent and clear areas.
fn Maker.texture(edit self, name: Int) -> Text {
  (width, height) = (@rng.between(1, @width + 5), @rng.between(1, @height + 2))
  var rows = List.filled(height, List.filled(width, @color()))
  for _ in 0..@rng.below(8) {
    (left, top, color) = (@rng.below(width), @rng.below(height), @color())
    right = @rng.between(left + 1, width)
    for y in top..@rng.between(top + 1, height) { rows[y][left..right].fill(color) }
  }

  "texture t{name} {width} {height}\n" + rows.map(row => row.join(" ") + "\n").join("")
}

// The edges may cross each other, and a few corners are as far away as the format allows.
fn Maker.corners(edit self) -> Text {
  far = ["-2147483648 -2147483648", "2147483647 2147483647", "2147483647 -2147483648"]
  var corners = List<Text>()
  for _ in 0..@rng.between(3, 7) {
    corners.push(if @rng.chance(0.1) { "{far[@rng.below(far.size)]}" } else { @point() })
  }

  corners.join(" ")
}

fn Maker.mode(edit self) -> Text {
  if @rng.chance(0.75) { "blend" } else { "copy" }
}

fn Maker.color(edit self) -> Text {
  alpha = match @rng.below(10) {
    _ if @is_faint and @rng.chance(0.5) => @rng.between(1, 14)
    0 => 0
    1 => 254
    2 | 3 => @rng.between(1, 254)
    else => 255
  }

  "{@rng.below(1 << 24).hex(6)}{alpha.hex(2)}"
}

fn Maker.point(edit self) -> Text {
  "{@rng.between(-3, @width + 1)} {@rng.between(-3, @height + 1)}"
}

fn Maker.box(edit self) -> Text {
  if @rng.chance(0.2) {
    return "{@rng.below(3) - 1} {@rng.below(3) - 1} {@width} {@height}"
  }

  "{@point()} {@rng.between(0, @width + 3)} {@rng.between(0, @height + 3)}"
}
