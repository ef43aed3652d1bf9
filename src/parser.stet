// Reads the text of a display list. README.md gives the format.
import ./color { Color }
import ./display_list { DisplayList, Mode, Op, Paint, ScreenSide }
import ./geometry { Point, Rect, nowhere }
import ./polygon { Corners }
import ./texture { Texture }

pub data ParseError { line: Int, problem: Problem }

pub table Problem | message: Str {
  stray_return    | "a carriage return may only come at the end of a line"
  not_utf8        | "the line isn't UTF-8"
  no_screen       | "a list has to begin with `screen WIDTH HEIGHT`"
  second_screen   | "a list has only one screen"
  bad_screen_size | "a screen's width and height have to be from 1 to 16384"
  unknown_command | "unknown command"
  too_few_values  | "the line has too few values"
  too_many_values | "the line has too many values"
  bad_number      | "expected a whole number from -2147483648 to 2147483647"
  negative_size   | "a width or a height can't be negative"
  bad_mode        | "expected `blend` or `copy`"
  bad_color       | "expected a color, as RRGGBB or RRGGBBAA in hex"
  too_few_corners | "a polygon needs at least three corners"
  no_clip         | "there's no clip to undo"
  empty_texture   | "a texture's width and height have to be at least 1"
  second_texture  | "there's already a texture with this name"
  unknown_texture | "no texture with this name has been given yet"
  missing_rows    | "the list ends before this texture's last row"
  bad_opacity     | "an opacity has to be from 0 to 255"
  no_layer        | "there's no layer to close"
  too_many_layers | "too many layers are open"
  unclosed_layer  | "this layer is never closed"
}

const max_open_layers = 64
const max_open_pixels = 268_435_456

// Takes a list one line at a time, so that its text needn't be held in memory.
pub type Parser {
  line: Int = 0,
  list: DisplayList? = none,
  clips: List<Rect> = [],  // each is inside the one before it
  layers: List<OpenLayer> = [],
  textures: Textures = Map(),
  unfinished: UnfinishedTexture? = none,
}

// A layer's rectangle is also a clip, which has `outer_clips` others before it.
type OpenLayer { line: Int, pixel_count: Int, outer_clips: Size }

type Textures = Map<Text, Frozen<Texture>>

// A texture whose rows are still to come. `colors` grows as they do, since the size may be a lie.
type UnfinishedTexture {
  line: Int,
  name: Text,
  width: Size,
  height: Size,
  colors: List<Color> = [],
}

pub fn Parser.new() -> Parser { Parser {} }

// Takes a line without its LF.
pub fn Parser.add_line(edit self, bytes: [u8]) {
  // A recorder may have meant a CR to end its line, so nothing can be left unread behind one.
  // That comes before the line's other mistakes, and is never said of the CRs at its end.
  claim has_stray_return(bytes) == (fails ParseError { problem: :stray_return, .. })

  // Each line is counted once, and a mistake is reported with that count.
  claim @line == old @line + 1
  claim if fails ParseError { line, .. } { line == @line }

  @line += 1
  @read_line(bytes) catch problem { fail ParseError { line: @line, problem } }
}

// Whether anything but a CR follows a CR.
spec fn has_stray_return(line: [u8]) -> Bool {
  any at in 0..line.size { line[at] != '\r' and line[..at].has('\r') }
}

// A CR at the end of any line changes neither what's read nor the mistake that's reported. This
// function is only here to be proved.
pub fn final_return_is_ignored(parser: Parser, line: [u8]) -> ProofOnly<Bool> {
  claim result

  var plain = copy parser, ended = copy parser
  plain_error = plain.mistake_in(line)
  ended_error = ended.mistake_in(concat([line, "\r"]))
  proof_only(plain_error == ended_error and identical(plain, ended))
}

fn Parser.mistake_in(edit self, line: [u8]) -> ParseError? {
  @add_line(line) catch error { return error }
  none
}

pub fn Parser.finish(take self) -> DisplayList {
  if @unfinished is some(texture) {
    fail ParseError { line: texture.line, problem: :missing_rows }
  }

  if @layers.last() is some(layer) {
    fail ParseError { line: layer.line, problem: :unclosed_layer }
  }

  take @list else fail ParseError { line: @line + 1, problem: :no_screen }
}

pub fn parse(text: [u8]) -> DisplayList {
  var parser = Parser.new()
  for line in text.split('\n') { parser.add_line(line) }
  parser.finish()
}

fn Parser.read_line(edit self, bytes: [u8]) {
  content = bytes.trim_end_chars("\r")
  if content.has('\r') { fail Problem.stray_return }
  text = content.utf8() else fail Problem.not_utf8
  (code, comment) = text.cut('#')
  var words = Words { all: code.words().list() }
  if words.is_at_end() { return }

  if @unfinished is none {
    @read_command(edit words, (comment else "").trim())
  } else {
    @read_texture_row(edit words)
  }

  if not words.is_at_end() { fail Problem.too_many_values }
}

fn Parser.read_command(edit self, edit words: Words, label: Str) {
  command = words.next()
  if command == "screen" {
    if @list is not none { fail Problem.second_screen }
    @list = DisplayList { width: words.screen_side(), height: words.screen_side() }
    return
  }

  edit list = @list else fail Problem.no_screen
  clip = @clips.last() else list.bounds()
  match command {
    "clip" => @clips.push(words.rect().intersection(clip))
    "unclip" => {
      if @layers.last() is some(layer) and @clips.size == layer.outer_clips + 1 {
        fail Problem.no_clip
      }

      _ = @clips.pop() else fail Problem.no_clip
    }
    "layer" => {
      opacity = words.opacity()
      area = words.rect().intersection(clip)
      @layers.push(OpenLayer {
        line: @line,
        pixel_count: area.pixel_count(),
        outer_clips: @clips.size,
      })

      if are_too_many(@layers) { fail Problem.too_many_layers }
      @clips.push(area)
      list.ops.push(Op { line: @line, label, mode: :blended, area, paint: :layer(opacity) })
    }
    "unlayer" => {
      layer = @layers.pop() else fail Problem.no_layer
      @clips.truncate(layer.outer_clips)
      list.ops.push(Op { line: @line, label: "", mode: :copied, area: nowhere, paint: :unlayer })
    }
    "texture" => @start_texture(edit words)
    else => {
      (mode, extent, paint) = read_drawing(command, edit words, @textures, list.bounds())
      list.ops.push(Op { line: @line, label, mode, area: extent.intersection(clip), paint })
    }
  }
}

fn are_too_many(layers: [OpenLayer]) -> Bool {
  layers.size > max_open_layers or layers.sum(layer => layer.pixel_count) > max_open_pixels
}

fn Parser.start_texture(edit self, edit words: Words) {
  name = words.next()
  if @textures.has(name) { fail Problem.second_texture }
  (width, height) = (words.length(), words.length())
  if width == 0 or height == 0 { fail Problem.empty_texture }
  @unfinished = UnfinishedTexture { line: @line, name, width, height }
}

fn Parser.read_texture_row(edit self, edit words: Words) {
  var partial = @unfinished.take() else panic("a texture has been started")
  for _ in 0..partial.width { partial.colors.push(words.color()) }
  if partial.colors.size < partial.width * partial.height {
    @unfinished = partial
    return
  }

  UnfinishedTexture { name, width, height, colors, .. } = take partial
  @textures[name] = Frozen.of(Texture.new(name, width, height, colors))
}

// Returns an operation's mode, the area that it would paint with no clip, and its paint.
fn read_drawing(
  command: Str,
  edit words: Words,
  textures: Textures,
  screen: Rect,
) -> (Mode, Rect, Paint) {
  match command {
    "fill" => {
      mode = words.mode()
      color = words.color()
      (mode, words.rect(), :fill(color))
    }
    "polygon" => {
      mode = words.mode()
      color = words.color()
      corners = words.corners()
      (mode, polygon.bounds(corners), :polygon(color, corners))
    }
    "image" => {
      mode = words.mode()
      texture = textures.get(words.next()) else fail Problem.unknown_texture
      corner = words.point()
      (extent, offset) = if words.is_at_end() {
        (texture.bounds().moved(corner), corner.negated())
      } else {
        read_part(edit words, corner, texture.bounds())
      }

      (mode, extent, :image(texture, offset))
    }
    "screen-copy" => {
      corner = words.point()
      (extent, offset) = read_part(edit words, corner, screen)
      (:copied, extent, :screen_copy(offset))
    }
    else => fail Problem.unknown_command
  }
}

// Reads `WIDTH HEIGHT FROM_X FROM_Y`, a part of a source that's drawn at `corner`. Returns the area
// that it's drawn in, less any that lies outside the source, and the offset from there to the
// source.
fn read_part(edit words: Words, corner: Point, source: Rect) -> (Rect, Point) {
  target = Rect.at(corner.x, corner.y, words.length(), words.length())
  from = words.point()
  offset = Point { x: from.x - corner.x, y: from.y - corner.y }
  (target.intersection(source.moved(offset.negated())), offset)
}

// The words of a line, and how many of them have been read.
type Words { all: List<Str>, used: Size = 0 }

fn Words.is_at_end(self) -> Bool { @used == @all.size }

fn Words.next(edit self) -> Str {
  word = @all.get(@used) else fail Problem.too_few_values
  @used += 1
  word
}

fn Words.number(edit self) -> i32 {
  number = @next().to_int() else fail Problem.bad_number
  i32.of(number) else fail Problem.bad_number
}

fn Words.length(edit self) -> Size { Size.of(@number()) else fail Problem.negative_size }

fn Words.screen_side(edit self) -> ScreenSide {
  ScreenSide.of(@number()) else fail Problem.bad_screen_size
}

fn Words.opacity(edit self) -> u8 { u8.of(@number()) else fail Problem.bad_opacity }

fn Words.point(edit self) -> Point { Point { x: @number(), y: @number() } }

fn Words.rect(edit self) -> Rect {
  corner = @point()
  Rect.at(corner.x, corner.y, @length(), @length())
}

fn Words.corners(edit self) -> Corners {
  var corners = List<Point>()
  while not @is_at_end() { corners.push(@point()) }
  if corners.size < 3 { fail Problem.too_few_corners }
  corners
}

fn Words.mode(edit self) -> Mode {
  word = @next()
  Mode.all.first_where(mode => mode.word == word) else fail Problem.bad_mode
}

fn Words.color(edit self) -> Color { Color.parse(@next()) else fail Problem.bad_color }
