import ./parser
import ./writer

// Trims some lines on a screen of 100 by 100 pixels.
fn trimmed(lines: [Str], op_cost: u32 = 256) -> List<Text> {
  list = parser.parse("screen 100 100\n{lines.join("\n")}")
  text = writer.text(trim(list, op_cost).list)
  text.lines()[1..].map(line => "{line}")
}

test "a fill is dropped if it's covered, clear, or clipped away" {
  lines = [
    "fill blend 111111 10 10 80 80",
    "fill copy 222222 0 0 50 100",
    "fill copy 333333 50 0 50 100",
    "fill blend 44444400 0 0 100 100",
    "clip 0 0 5 5",
    "fill blend 555555 5 5 5 5",
  ]
  expect trimmed(lines) == ["fill copy 222222 0 0 50 100", "fill copy 333333 50 0 50 100"]
}

test "a partly covered fill is shrunk, and an opaque one is copied" {
  expect trimmed(["fill blend 11111180 0 0 100 100 # shade", "fill blend 222222 0 0 100 30"])
    == ["fill blend 11111180 0 30 100 70  # shade", "fill copy 222222 0 0 100 30"]
}

test "translucent paint hides nothing, however many layers it has" {
  layer = "fill {each("blend", "copy")} 222222fe 0 0 100 100"
  lines = ["fill copy 111111 0 0 100 100", layer, layer, layer]
  expect trimmed(lines).join("\n") == lines.join("\n")
}

test "a polygon is shrunk by a clip" {
  expect trimmed(["polygon blend 111111 0 0 80 0 0 80", "fill copy 222222 0 0 100 40"]) == [
    "clip 0 40 39 39",
    "polygon copy 111111 0 0 80 0 0 80",
    "unclip",
    "fill copy 222222 0 0 100 40",
  ]
}

test "a polygon hides its own pixels, and not its bounding box" {
  triangle = "polygon copy 333333 0 0 80 0 0 80"
  expect trimmed(["fill copy 111111 5 5 9 9", "fill copy 222222 60 60 9 9", triangle])
    == ["fill copy 222222 60 60 9 9", triangle]
}

const badge = "texture badge 4 1\n00000000 ff000080 00ff00 0000ff"

test "an image loses its clear margin, and hides only what's under its opaque pixels" {
  expect trimmed([badge, "fill copy 111111 0 0 4 1", "image blend badge 0 0"]).join("\n")
    == "fill copy 111111 0 0 2 1\n{badge}\nimage blend badge 1 0 3 1 1 0"
}

test "an image is copied if all that's left of it is opaque" {
  expect trimmed([badge, "image blend badge 0 0", "fill copy 111111 0 0 2 1"]).join("\n")
    == "{badge}\nimage copy badge 2 0 2 1 2 0\nfill copy 111111 0 0 2 1"
}

test "a texture is dropped with its last image" {
  expect trimmed([badge, "image blend badge 0 0", "fill copy 111111 0 0 4 1"])
    == ["fill copy 111111 0 0 4 1"]
}

test "what a screen copy reads is kept, though it's covered afterward" {
  lines = [
    "fill copy 111111 0 0 50 50",
    "screen-copy 70 70 20 20 10 10",
    "fill copy 222222 0 0 50 50",
  ]
  expect trimmed(lines) == ["fill copy 111111 10 10 20 20", lines[1], lines[2]]
}

test "a scroll needs the pixels that it both reads and overwrites" {
  expect trimmed(["fill copy 111111 0 0 100 100", "screen-copy 0 0 100 90 0 10"])
    == ["fill copy 111111 0 10 100 90", "screen-copy 0 0 100 90 0 10"]
}

test "a screen copy that's never seen is dropped, and reads nothing" {
  cover = "fill copy 222222 0 0 100 100"
  expect trimmed(["fill copy 111111 0 0 9 9", "screen-copy 50 50 9 9 0 0", cover]) == [cover]
  expect trimmed([cover, "screen-copy 5 5 9 9 5 5"]) == [cover]
}

test "a screen copy isn't split, so what its covered middle reads is kept" {
  lines = [
    "fill copy 111111 10 10 10 10",
    "screen-copy 50 50 30 30 0 0",
    "fill copy 222222 55 55 20 20",
    "fill copy 333333 0 0 30 30",
  ]
  expect trimmed(lines, op_cost: 0).join("\n") == lines.join("\n")
}

test "a screen copy hides nothing where its source is off the screen" {
  expect trimmed(["fill copy 111111 0 0 20 20", "screen-copy 0 0 20 20 90 50"])
    == ["fill copy 111111 10 0 10 20", "screen-copy 0 0 10 20 90 50"]
}

test "a background is cut around a card" {
  card = "fill copy 222222 10 20 70 50"
  expect trimmed(["fill copy 111111 0 0 100 100", card]) == [
    "fill copy 111111 0 0 100 20",
    "fill copy 111111 0 20 10 50",
    "fill copy 111111 80 20 20 50",
    "fill copy 111111 0 70 100 30",
    card,
  ]
}

test "a polygon's pieces cost more than a fill's" {
  shape = "polygon copy 111111 0 0 100 0 100 100 0 100"
  band = "fill copy 222222 0 40 100 20"
  expect trimmed([shape, band], op_cost: 500) == [shape, band]
  expect trimmed([shape, band], op_cost: 499)
    == ["clip 0 0 100 40", shape, "unclip", "clip 0 60 100 40", shape, "unclip", band]
}

test "the opaque middle of an image is copied, if that pays for the extra pieces" {
  pill = "texture pill 7 1\nff000080 ff0000 ff0000 ff0000 ff0000 ff0000 ff000080"
  expect trimmed([pill, "image blend pill 0 0"], op_cost: 3)[2..] == ["image blend pill 0 0"]
  expect trimmed([pill, "image blend pill 0 0"], op_cost: 2)[2..] == [
    "image blend pill 0 0 1 1 0 0",
    "image copy pill 1 0 5 1 1 0",
    "image blend pill 6 0 1 1 6 0",
  ]
}

test "a polygon is charged only for its own pixels, whatever was cut before it" {
  sliver = "polygon copy 111111 0 0 2 0 100 100 98 100"
  glass = "polygon blend 22222280 0 0 100 0 100 100 0 100"
  blocks = ["fill copy 333333 10 10 20 20", "fill copy 333333 60 60 20 20"]
  expect trimmed([sliver, glass, blocks[0], blocks[1]], op_cost: 15).count(line => line == sliver)
    == 1
}

const page = "fill copy 111111 0 0 100 100"

// A second operation, which keeps a layer from being folded.
const dot = "fill copy 555555 30 30 1 1"

test "a translucent layer shrinks around its contents, and what's beneath it is kept" {
  dialog = "fill blend 222222 10 10 50 80"
  expect trimmed([page, "layer 254 0 0 100 100 # fade", dialog, dot, "unlayer # end"])
    == [page, "layer 254 10 10 50 80  # fade", "fill copy 222222 10 10 50 80", dot, "unlayer"]
}

test "paint is hidden from inside its layer or after it, but not from a later translucent layer" {
  lines = [
    "layer 128 0 0 100 100",
    "fill copy 111111 0 0 100 100",
    "fill copy 222222 0 0 100 20",
    "layer 128 0 20 100 20",
    "fill copy 333333 0 0 100 100",
    dot,
    "unlayer",
    "unlayer",
    "fill copy 444444 0 70 100 30",
  ]
  expect trimmed(lines) == [
    "layer 128 0 0 100 70",
    "fill copy 111111 0 20 100 50",
    "fill copy 222222 0 0 100 20",
    "layer 128 0 20 100 20",
    "fill copy 333333 0 20 100 20",
    dot,
    "unlayer",
    "unlayer",
    "fill copy 444444 0 70 100 30",
  ]
}

test "a layer is dropped if nothing remains in it" {
  fade = "layer 128 0 0 100 100"
  expect trimmed([fade, fade, "fill copy 222222 0 0 9 9", "unlayer", "unlayer", page]) == [page]
  expect trimmed([page, fade, "fill blend 22222200 0 0 9 9", "unlayer"]) == [page]
}

test "a layer at 0 goes with its contents, and hides and keeps nothing" {
  menu = "layer 0 0 0 100 100\nfill copy 222222 0 0 9 100\nscreen-copy 0 0 9 9 50 50\nunlayer"
  cover = "fill copy 333333 50 0 50 100"
  expect trimmed([page, menu, cover]) == ["fill copy 111111 0 0 50 100", cover]
}

test "a layer at 255 is unwrapped, and its contents stay clipped and hide" {
  expect trimmed([page, "layer 255 0 0 100 30", "fill blend 222222 0 0 100 100", "unlayer"])
    == ["fill copy 111111 0 30 100 70", "fill copy 222222 0 0 100 30"]
}

test "a copy of opaque paint in its own layer doesn't need what's beneath that" {
  layer = "layer 128 0 0 100 9\nfill copy 222222 0 0 9 9\nscreen-copy 91 0 9 9 0 0\nunlayer"
  cover = "fill copy 333333 0 0 9 9"
  expect trimmed(["fill copy 111111 0 0 9 9", layer, cover]).join("\n") == "{layer}\n{cover}"
}

test "a layer shrinks to a polygon's pixels, and not to its corners" {
  expect trimmed(["layer 128 0 0 100 100", "polygon copy 111111 0 0 80 0 0 80", dot, "unlayer"])
    == ["layer 128 0 0 79 79", "polygon copy 111111 0 0 80 0 0 80", dot, "unlayer"]
}

fn in_layer(opacity: Int, contents: Str) -> Text {
  "layer {opacity} 0 0 100 100 # at {opacity}\n{contents}\nunlayer"
}

test "a layer with one fill is folded, and copied paint counts as opaque" {
  paint = each("blend 222222", "copy 222222", "copy 22222280", "copy 22222200")
  expect trimmed([page, in_layer(100, "fill {paint} 0 0 9 9")])
    == [page, "fill blend 22222264 0 0 9 9  # at 100"]
}

test "translucent paint is folded only if that changes no pixel, whatever is beneath" {
  exact = in_layer(51, "fill blend 00000050 0 0 9 9")
  expect trimmed([exact]) == ["fill blend 00000010 0 0 9 9  # at 51"]

  // Folded, this would turn fdfdfd into bebebe, and not bdbdbd.
  shade = "fill blend 00000080 0 0 9 9"
  expect trimmed([in_layer(128, shade)]) == ["layer 128 0 0 9 9  # at 128", shade, "unlayer"]
}

test "an outer layer is folded after an inner one, if that's exact too" {
  inner = in_layer(80, "fill blend 000000 0 0 9 9")
  expect trimmed([in_layer(51, in_layer(255, inner))]) == ["fill blend 00000010 0 0 9 9  # at 80"]
  expect trimmed([in_layer(128, inner)])
    == ["layer 128 0 0 9 9  # at 128", "fill blend 00000050 0 0 9 9  # at 80", "unlayer"]
}

test "a layer around one that stays isn't folded" {
  expect trimmed([in_layer(51, in_layer(128, "fill blend 00000080 0 0 9 9"))])
      .count(line => line == "unlayer")
    == 2
}

test "folded paint takes no label from a layer that's unwrapped" {
  fill = "fill blend 000000 0 0 9 9"
  expect trimmed([in_layer(80, in_layer(255, fill))]) == ["fill blend 00000050 0 0 9 9  # at 80"]
  expect trimmed([in_layer(51, "layer 80 0 0 9 9\n{fill}\nunlayer")])
    == ["fill blend 00000010 0 0 9 9  # at 51"]
}

test "paint goes with its layer if its folded alpha rounds to 0" {
  shape = each("fill blend 22222240 0 0 9 9", "polygon blend 22222240 0 0 9 0 0 9")
  expect trimmed([page, in_layer(1, shape)]) == [page]
}

test "two fills aren't folded, even if they look like pieces of one" {
  halves = "fill copy 222222 0 0 9 9\nfill copy 222222 9 0 9 9"
  expect trimmed([in_layer(128, halves)]).join("\n")
    == "layer 128 0 0 18 9  # at 128\n{halves}\nunlayer"
}

// A fill's waste is counted by tiles that are remembered, and a polygon's afresh by rows.
test "large fills waste what polygons would, before and after each kind of operation" {
  lines: List<Text> = each(
    ["fill copy 222222 10 10 100 90"],
    ["polygon copy 222222 10 10 150 30 40 120"],
    ["image blend badge 70 70"],
    ["screen-copy 0 0 50 50 140 80", "fill copy 222222 130 70 70 70"],
    ["layer 128 0 0 200 140", "fill copy 222222 10 10 100 90", "unlayer"],
  )
  shapes = ["fill blend 11111180 0 0 200 140", "polygon blend 11111180 0 0 200 0 200 140 0 140"]
  wasted = shapes.map(shape => {
    glass = "{shape}\n".repeat(10)
    text = "screen 200 140\n{badge}\n{glass}" + lines.map(line => "{line}\n{glass}").join("")
    trim(parser.parse(text), 256).wasted
  })

  expect wasted[0] == wasted[1]
}
