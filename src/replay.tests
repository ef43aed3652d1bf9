import ./model
import ./parser
import ./samples

test "fills are copied or blended onto black" {
  list = parser.parse("screen 4 1\nfill copy ff000001 0 0 2 1\nfill blend 0000ff80 1 0 2 1")
  expect render(list) == [0xff0000, 0x7f0080, 0x000080, 0x000000]
}

test "polygons that share an edge paint each pixel once" {
  list = parser.parse("""
    screen 3 3
    polygon blend ff000080 0 0 3 0 3 3
    polygon blend 00ff0080 0 0 3 3 0 3
    """)
  (r, g) = (Pixel(0x800000), Pixel(0x008000))
  expect render(list) == [r, r, r, g, r, r, g, g, r]
}

test "a layer fades its contents as one" {
  screen = render(parser.parse("""
    screen 20 10
    fill blend ffffff 0 0 20 10
    layer 128 0 0 20 10
    fill blend ff0000 4 2 10 6
    fill blend 0000ff 4 2 10 2
    unlayer
    """))
  expect [screen[0], screen[2 * 20 + 4], screen[4 * 20 + 4]] == [0xffffff, 0x7f7fff, 0xff7f7f]
}

test "a screen copy in a layer reads outside it, and reads its paint at full strength" {
  list = parser.parse("""
    screen 4 1
    fill copy 00ff00 0 0 1 1
    layer 128 1 0 3 1
    fill copy ff0000 0 0 2 1
    screen-copy 2 0 2 1 0 0
    unlayer
    """)
  expect render(list) == [0x00ff00, 0x800000, 0x008000, 0x800000]
}

test "a list draws what the model does" (seed: u64) {
  text = each(samples.recording(seed), samples.layered_recording(seed))
  recording = model.load(text)
  var screen = recording.leftovers()
  draw(parser.parse(text), edit screen)
  expect screen == recording.picture()
}
