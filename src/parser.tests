import ./geometry { nowhere }
import ./model

fn areas(text: Str) -> List<Rect> { parse(text).ops.map(op => op.area) }

// Returns what's wrong with the last of some lines that follow `screen 8 8`.
fn problem_in(lines: Str) -> Problem? {
  _ = parse("screen 8 8\n{lines}") catch error {
    expect error.line == 1 + lines.lines().size
    return error.problem
  }

  none
}

test "a fill keeps its line and its comment" {
  list = parse("# A frame\n\nscreen 8 6\r\n  fill\tblend 10203080 1 2 3 4  # the card \r\n")
  expect list.bounds() == Rect.at(0, 0, 8, 6)
  expect list.ops == [
    Op {
      line: 4,
      label: "the card",
      mode: :blended,
      area: Rect.at(1, 2, 3, 4),
      paint: :fill(Color { rgba: 0x1020_3080 }),
    },
  ]
}

test "clips nest, and the screen clips everything" {
  text = """
    screen 10 10
    clip 2 2 20 6
    clip 0 0 5 5
    fill copy ffffff -2147483648 -9 2147483647 99
    fill copy ffffff -9 -9 99 99
    unclip
    fill copy ffffff -9 -9 99 99
    unclip
    fill copy ffffff -9 -9 2147483647 2147483647
    clip 0 0 0 0
    fill copy ffffff -9 -9 99 99
    """
  expect areas(text)
    == [nowhere, Rect.at(2, 2, 3, 3), Rect.at(2, 2, 8, 6), Rect.at(0, 0, 10, 10), nowhere]
}

test "a list begins with its screen" {
  expect parse(each("", "clip 0 0 1 1")) fails ParseError { problem: :no_screen, .. }
  expect parse(each("screen 0 1", "screen 1 16385")) fails ParseError {
    line: 1,
    problem: :bad_screen_size,
  }

  expect parse("screen 16384 1").width == 16_384
  expect problem_in("screen 8 8") == :second_screen
}

test "a list that's cut short is read as far as it goes, if its last line makes sense" {
  whole = "screen 80 80\nfill copy ffffff 0 0 40 25\nfill copy 000000 0 0 1 1\n"
  expect areas(whole.cut('5').0) == [Rect.at(0, 0, 40, 2)]
  expect parse(whole.cut('2').0) fails ParseError { line: 2, problem: :too_few_values }
}

test "a bad line is refused" {
  expect problem_in("circle 1 1 4") == :unknown_command
  expect problem_in("fill copy ffffff 0 0 1") == :too_few_values
  expect problem_in("fill copy ffffff 0 0 1 1 1") == :too_many_values
  expect problem_in("fill copy ffffff 0 0.5 1 1") == :bad_number
  expect problem_in("fill copy ffffff 2147483648 0 1 1") == :bad_number
  expect problem_in("fill copy ffffff 0 0 -1 1") == :negative_size
  expect problem_in("fill xor ffffff 0 0 1 1") == :bad_mode
  expect problem_in("fill copy red 0 0 1 1") == :bad_color
  expect problem_in("polygon copy ffffff 0 0 1 1") == :too_few_corners
  expect problem_in("polygon copy ffffff 0 0 1 1 2 0 5") == :too_few_values
  expect problem_in("clip 0 0 1 1\nunclip\nunclip") == :no_clip
  expect parse([0xff]) fails ParseError { line: 1, problem: :not_utf8 }
}

test "an image is cut off at the edges of its texture" {
  text = """
    screen 10 10
    texture dot 2 2
    ff0000 00ff0080  # Comments and blank lines may come between rows.

    0000ff 00000000
    image blend dot 3 4
    image blend dot 3 4 9 9 1 -1
    image blend dot 3 4 9 9 2 0
    """
  expect areas(text) == [Rect.at(3, 4, 2, 2), Rect.at(3, 5, 1, 2), nowhere]
}

test "a bad texture or image is refused" {
  dot = "texture dot 1 1\nffffff"
  expect problem_in("texture a 0 1") == :empty_texture
  expect problem_in("texture a 2147483647 2147483647") == :missing_rows
  expect problem_in("texture a 2 1\nffffff") == :too_few_values
  expect problem_in("texture a 1 2\nffffff ffffff") == :too_many_values
  expect problem_in("texture a 1 2\nffffff\nunclip") == :bad_color
  expect problem_in("{dot}\ntexture dot 1 1") == :second_texture
  expect problem_in("{dot}\nimage copy other 0 0") == :unknown_texture
  expect problem_in("{dot}\nimage copy dot 0 0 1 1") == :too_few_values
}

test "a carriage return is ignored at the end of a line, and refused anywhere else" {
  text = """
    # A frame
    screen 8 8

    texture dot 1 1
    ff0000  # red
    image copy dot 0 0  # café
    fill copy 00ff00 0 0 5 5
    """
  for at in 0..=text.size {
    for returns in ["\r", "\r\r"] {
      changed = concat([text.bytes[..at], returns, text.bytes[at..]])
      if model.line_with_stray_return(changed) is some(line) {
        expect parse(changed) fails ParseError(error)
          and error == ParseError { line, problem: :stray_return }
      } else {
        expect parse(changed) == parse(text)
      }
    }
  }
}

test "a carriage return is reported before the other mistakes on its line" {
  expect problem_in(each("circle\r1", "screen 8 8 # a\rb", "unclip\r ")) == :stray_return
  expect parse([0xff, '\r', 0xff]) fails ParseError { line: 1, problem: :stray_return }
}

test "a layer is cut by its clips, and clips all that's in it" {
  text = """
    screen 10 10
    clip 0 0 8 20
    layer 128 2 -5 100 10
    clip 0 0 4 4
    unclip
    fill copy ffffff -9 -9 99 99
    clip 0 0 3 3
    unlayer
    fill copy ffffff -9 -9 99 99
    unclip
    """
  expect areas(text) == [Rect.at(2, 0, 6, 5), Rect.at(2, 0, 6, 5), nowhere, Rect.at(0, 0, 8, 10)]
}

test "a bad layer is refused" {
  layer = "layer 128 0 0 8 8"
  expect problem_in("layer {each(-1, 256)} 0 0 8 8") == :bad_opacity
  expect problem_in("layer 0.5 0 0 8 8") == :bad_number
  expect problem_in("layer 128 0 0 8") == :too_few_values
  expect problem_in("layer 128 0 0 -1 8") == :negative_size
  expect problem_in("{layer}\nunlayer 1") == :too_many_values
  expect problem_in("clip 0 0 5 5\nunlayer") == :no_layer
  expect problem_in("clip 0 0 5 5\n{layer}\nunclip") == :no_clip
  expect problem_in("{layer}\nclip 0 0 5 5\nunlayer\nunclip") == :no_clip
  expect problem_in("{layer}\n{layer}") == :unclosed_layer
  expect problem_in("{layer}\ntexture a 1 1") == :missing_rows
}

test "64 layers may be open at once" {
  layer = "layer {each(0, 128, 255)} 0 0 0 0\n"
  expect problem_in((layer.repeat(64) + "unlayer\n".repeat(64)).repeat(2)) is none
  expect parse("screen 8 8\n" + layer.repeat(66)) fails ParseError {
    line: 66,
    problem: :too_many_layers,
  }
}

test "the open layers may hold as many pixels as the largest screen, after cutting" {
  half = "layer 128 -9 -9 99999 8201\n"
  full = "screen 16384 16384\n{half}{half}"
  expect parse("{full}unlayer\n{half}layer 9 0 8192 1 1\nunlayer\nunlayer\nunlayer").ops.size == 8
  expect parse("{full}layer 9 0 0 1 1") fails ParseError { line: 4, problem: :too_many_layers }
}
