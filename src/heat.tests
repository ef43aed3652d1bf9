import ./model
import ./parser
import ./samples

test "the counts are the model's" (seed: u64) {
  recording = each(samples.recording(seed), samples.layered_recording(seed))
  expect counts(parser.parse(recording)).map(count => Int(count)) == model.load(recording).heat()
}

test "each level has the counts that it names" {
  expect [0, 1, 2, 3, 5, 6, 23, 24, 1000].map(count => Level.of(count).times()).join(", ")
    == "0, 1 to 2, 1 to 2, 3 to 5, 3 to 5, 6 to 8, 12 to 23, 24 or more, 24 or more"
}

fn brightness(pixel: Pixel) -> Int {
  3 * Int(pixel >> 16) + 6 * Int((pixel >> 8) & 0xff) + Int(pixel & 0xff)
}

test "each count is brighter than the one before, until it's white" {
  shades = picture(List.filled_by(26, count => i32(count)))
  for count in 1..=24 {
    expect brightness(shades[count]) > brightness(shades[count - 1])
  }

  expect shades[24..] == [0xffffff, 0xffffff]
}
