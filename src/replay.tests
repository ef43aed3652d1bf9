import ./model
import ./parser
import ./samples

test "fills are copied or blended onto black" {
  list = parser.parse("screen 4 1\nfill copy ff000001 0 0 2 1\nfill blend 0000ff80 1 0 2 1")
  expect render(list) == [0xff0000, 0x7f0080, 0x000080, 0x000000]
}

test "polygons that share an edge paint each pixel once" {
  list = parser.parse("""
    screen 3 3
    polygon blend ff000080 0 0 3 0 3 3
    polygon blend 00ff0080 0 0 3 3 0 3
    """)
  (r, g) = (Pixel(0x800000), Pixel(0x008000))
  expect render(list) == [r, r, r, g, r, r, g, g, r]
}

test "a list draws what the model does" (seed: u64) {
  text = samples.recording(seed)
  recording = model.load(text)
  var screen = recording.leftovers()
  draw(parser.parse(text), edit screen)
  expect screen == recording.picture()
}
