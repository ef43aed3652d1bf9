// A slow and plain reading of README.md, which works on one pixel at a time. It trusts the text
// that it's given, and shares no code with the program.

pub data Recording { width: Int, height: Int, steps: List<Step> }

// One drawing operation, as every pixel that it writes.
pub data Step {
  line: Int,
  is_blended: Bool,
  writes: List<Write>,
  role: Role = :draws,
  rgba: Int? = none,  // only a fill or a polygon has one
}

// A layer's writes are listed in the step that opens it.
pub type Role = draws | opens(opacity: Int) | closes

// `at` counts pixels row by row.
pub data Write { at: Int, source: Source }

pub type Source = paint(rgba: Int) | screen(at: Int) | layer

pub fn load(text: Str) -> Recording {
  var recording = Recording { width: 0, height: 0, steps: [] }, clips = List<List<Int>>()
  var textures = Map<Text, List<List<Int>>>(), texture_name = "", rows_left = 0
  var clips_outside = List<List<List<Int>>>()
  for index, line in text.lines() {
    words = line.cut('#').0.words().list()
    match words {
      [] => {}
      _ if rows_left > 0 => {
        textures.get_or_insert(texture_name, []).push(words.map(rgba))
        rows_left -= 1
      }
      ["texture", name, _, height] => {
        texture_name = name
        rows_left = number(height)
      }
      ["screen", width, height] => {
        recording.width = number(width)
        recording.height = number(height)
      }
      ["clip", ..] => clips.push(numbers(words[1..]))
      ["unclip"] => _ = clips.pop()
      ["layer", opacity, ..] => {
        writes = writes_of(words, recording.width, recording.height, clips, textures)
        role = Role.opens(number(opacity))
        recording.steps.push(Step { line: index + 1, is_blended: true, writes, role })
        clips_outside.push(clips)
        clips.push(numbers(words[2..]))
      }
      ["unlayer"] => {
        recording.steps.push(Step { line: index + 1, is_blended: false, writes: [], role: :closes })
        clips = clips_outside.pop() else panic("no layer")
      }
      else => {
        writes = writes_of(words, recording.width, recording.height, clips, textures)
        color = if words[0] is "fill" | "polygon" { some(rgba(words[2])) } else { none }
        is_blended = words[1] == "blend"
        recording.steps.push(Step { line: index + 1, is_blended, writes, rgba: color })
      }
    }
  }

  recording
}

// Returns the first line on which a CR is followed by anything but more CRs.
pub fn line_with_stray_return(text: [u8]) -> Int? {
  var line = 1, is_after_return = false
  for byte in text {
    if is_after_return and byte is not '\r' | '\n' { return line }
    if byte == '\n' { line += 1 }
    is_after_return = byte == '\r'
  }

  none
}

fn writes_of(
  words: [Str],
  width: Int,
  height: Int,
  clips: [List<Int>],
  textures: Map<Text, List<List<Int>>>,
) -> List<Write> {
  values = numbers(if words[0] is "screen-copy" | "layer" { words[1..] } else { words[3..] })
  var writes = List<Write>()
  for at in 0..width * height {
    (x, y) = (at % width, at / width)
    if not clips.all(clip => is_in_box(clip, x, y)) { continue }
    source: Source? = match words[0] {
      "fill" => if is_in_box(values, x, y) { :paint(rgba(words[2])) } else { none }
      "polygon" => if is_in_polygon(values, x, y) { :paint(rgba(words[2])) } else { none }
      "image" => image_source(textures.get(words[2]) else panic("no texture"), values, x, y)
      "screen-copy" => {
        (from_x, from_y) = (x - values[0] + values[4], y - values[1] + values[5])
        can_copy = is_in_box(values, x, y) and is_in_box([0, 0, width, height], from_x, from_y)
        if can_copy { :screen(from_y * width + from_x) } else { none }
      }
      "layer" => if is_in_box(values[1..], x, y) { :layer } else { none }
      else => panic("the model doesn't know this command")
    }

    if source is some(found) { writes.push(Write { at, source: found }) }
  }

  writes
}

fn image_source(rows: [List<Int>], values: [Int], x: Int, y: Int) -> Source? {
  if values.size > 2 and not is_in_box(values, x, y) { return none }
  (from_x, from_y) = if values.size > 2 { (values[4], values[5]) } else { (0, 0) }
  row = try rows.get(y - values[1] + from_y)
  :paint(try row.get(x - values[0] + from_x))
}

fn is_in_box(box: [Int], x: Int, y: Int) -> Bool {
  box[0] <= x < box[0] + box[2] and box[1] <= y < box[1] + box[3]
}

// Counts the edges that cross the pixel's row at its center, or to the left of that.
fn is_in_polygon(values: [Int], x: Int, y: Int) -> Bool {
  var is_inside = false
  for i in 0..values.size by 2 {
    j = (i + 2) % values.size
    (x1, y1, x2, y2) = (values[i], values[i + 1], values[j], values[j + 1])
    if (y1 <= y) == (y2 <= y) { continue }
    side = i128(2 * (x - x1) + 1) * (y2 - y1) - i128(2 * (y - y1) + 1) * (x2 - x1)
    if side == 0 or (side > 0) == (y2 > y1) { is_inside = not is_inside }
  }

  is_inside
}

fn number(word: Str) -> Int { word.to_int() else panic("expected a number") }

fn numbers(words: [Str]) -> List<Int> { words.map(number) }

fn rgba(word: Str) -> Int {
  value = Int(word.parse_digits(16) else panic("expected a color"))
  if word.size == 6 { value * 256 + 255 } else { value }
}

// A screen that's left over from an earlier frame, in which no two pixels are alike.
pub fn Recording.leftovers(self) -> List<u32> {
  List.filled_by(@width * @height, at => u32(at * 0x9e3779 % 0x100_0000))
}

// Returns what the leftovers look like after every step.
pub fn Recording.picture(self) -> List<u32> {
  var screen = @leftovers(), open = List<(Int, Step, List<u32>)>()
  for step in @steps {
    match step.role {
      :draws => step.apply(edit screen)
      :opens(opacity) => open.push((opacity, step, screen))
      :closes => {
        (opacity, layer, remembered) = open.pop() else panic("no layer")
        for write in layer.writes {
          screen[write.at] = blend(Int(screen[write.at]) * 256 + opacity, remembered[write.at])
        }
      }
    }
  }

  screen
}

pub fn Recording.picture_before(self, line: Int) -> List<u32> {
  Recording { ..self, steps: @steps.filter(step => step.line < line) }.picture()
}

fn Step.apply(self, edit screen: List<u32>) {
  before = copy screen
  for write in @writes {
    screen[write.at] = match write.source {
      :paint(paint) if @is_blended => blend(paint, screen[write.at])
      :paint(paint) => u32(paint / 256)
      :screen(from) => before[from]
      :layer => panic("a layer is drawn when it's closed")
    }
  }
}

fn blend(paint: Int, below: Int) -> u32 {
  alpha = paint % 256
  var mixed = 0
  for unit in [1, 256, 65_536] {
    sum = paint / 256 / unit % 256 * alpha + below / unit % 256 * (255 - alpha)
    mixed += (sum + 127) / 255 * unit
  }

  u32(mixed)
}

// Counts how many times each pixel is written.
pub fn Recording.heat(self) -> List<Int> {
  var heat = List.filled(@width * @height, 0)
  for step in @steps {
    for write in step.writes { heat[write.at] += 1 }
  }

  heat
}

// Returns the writes of each step that can affect the final picture, or that a screen copy reads.
pub fn Recording.seen_writes(self) -> List<List<Write>> {
  var matters = List.filled(@width * @height, true), seen = List<List<Write>>()

  // For each layer that the walk is inside: its `unlayer`, and what matters after that.
  var layers = List<(Int, List<Bool>)>()
  for index, step in reverse @steps {
    if step.role is :closes { layers.push((index, matters)) }
    if step.role is :opens(opacity) {
      (end, matters_after) = layers.pop() else panic("no unlayer")
      contents = seen[..end - index].flat_map(writes => writes.map(write => write.at))
      if opacity == 0 {
        for edit writes in seen[..end - index] { writes.clear() }
        matters = matters_after
      }

      shown = step.writes.filter(write => 0 < opacity < 255 and matters_after[write.at])
      for write in shown { matters[write.at] = true }
      painted = Set.of(contents)
      seen.insert(0, shown.filter(write => painted.has(write.at)))
      continue
    }

    shown = step.writes.filter(write => not step.is_idle(write))
    seen.insert(0, shown.filter(write => matters[write.at]))
    for write in shown {
      if write.is_opaque() { matters[write.at] = false }
    }

    // A screen copy reads the smallest rectangle that has the pixels that are seen.
    (some(first), some(last)) = (seen[0].first(), seen[0].last()) else continue
    columns = seen[0].map(write => write.at % @width).sorted()
    for write in step.writes {
      is_read = first.at / @width <= write.at / @width <= last.at / @width
        and columns[0] <= write.at % @width <= columns[columns.size - 1]
      if is_read and write.source is :screen(from) { matters[from] = true }
    }
  }

  seen
}

// The steps that are folded layers, and the color that each folded fill or polygon is blended with.
pub data Folds {
  layers: Set<Int> = Set(),
  colors: Map<Int, Int> = Map(),
  clearing: List<Int> = [],  // the layers whose folded paint has an alpha of 0
}

// Paint whose folded alpha is 0 goes as if its layer were at 0. The layers around that are then
// judged by what else they hold.
pub fn Recording.without_faded_paint(take self) -> Recording {
  while @folds().clearing.first() is some(layer) { @steps[layer].role = :opens(0) }
  self
}

pub fn Recording.folds(self) -> Folds {
  seen = @seen_writes()
  var folds = Folds {}, remaining = List<Int>(), open = List<(Int, Int)>()
  for index, step in @steps {
    if step.role is :draws and not seen[index].is_empty() { remaining.push(index) }
    if step.role is :opens(opacity) { open.push((index, opacity)) }
    if step.role is not :closes { continue }

    (layer, opacity) = open.pop() else panic("no layer")
    inside = remaining.filter(other => other > layer)
    if opacity == 255 or inside.is_empty() { continue }
    if inside is [only] and @steps[only].rgba is some(recorded) {
      own = if @steps[only].is_blended { recorded } else { recorded / 256 * 256 + 255 }
      paint = folds.colors.get(only) else own
      folded = paint / 256 * 256 + (paint % 256 * opacity + 127) / 255
      if is_same_in_layer(paint, opacity, folded) {
        folds.layers.add(layer)
        folds.colors[only] = folded
        if folded % 256 == 0 { folds.clearing.push(layer) }
        continue
      }
    }

    remaining.push(layer)
  }

  folds
}

// Tries each value of each channel below.
fn is_same_in_layer(paint: Int, opacity: Int, folded: Int) -> Bool {
  for unit in [1, 256, 65_536] {
    for value in 0..256 {
      below = 0x80_8080 - 0x80 * unit + value * unit
      in_layer = blend(Int(blend(paint, below)) * 256 + opacity, below)
      if in_layer != blend(folded, below) { return false }
    }
  }

  true
}

// Returns the steps between a layer and its `unlayer`.
pub fn Recording.contents_of(self, layer: Int) -> [Step] {
  var depth = 0
  for index in layer..@steps.size {
    if @steps[index].role is :opens(_) { depth += 1 }
    if @steps[index].role is :closes { depth -= 1 }
    if depth == 0 { return @steps[layer + 1..index] }
  }

  panic("no unlayer")
}

// Lists the pixels of the smallest rectangle around all that some steps write.
pub fn Recording.box_around(self, steps: [Step]) -> List<Int> {
  written = steps.flat_map(step => step.writes.map(write => write.at))
  (columns, rows) =
    (written.map(at => at % @width).sorted(), written.map(at => at / @width).sorted())
  var box = List<Int>()
  for y in rows[0]..=rows[rows.size - 1] {
    for x in columns[0]..=columns[columns.size - 1] { box.push(y * @width + x) }
  }

  box
}

// Whether a write is sure to leave its pixel as it was.
fn Step.is_idle(self, write: Write) -> Bool {
  match write.source {
    :paint(paint) => @is_blended and paint % 256 == 0
    :screen(from) => from == write.at
    :layer => false
  }
}

pub fn Write.is_opaque(self) -> Bool {
  match @source {
    :paint(paint) => paint % 256 == 255
    :screen(_) => true
    :layer => false
  }
}
