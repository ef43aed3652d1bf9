import ./model
import ./parser
import ./samples

test "fills are copied or blended onto black" {
  list = parser.parse("screen 4 1\nfill copy ff000001 0 0 2 1\nfill blend 0000ff80 1 0 2 1")
  expect render(list) == [0xff0000, 0x7f0080, 0x000080, 0x000000]
}

test "a list draws what the model does" (seed: u64) {
  text = samples.recording(seed)
  recording = model.load(text)
  var screen = recording.leftovers()
  draw(parser.parse(text), edit screen)
  expect screen == recording.picture()
}
