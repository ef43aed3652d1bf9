import ./model
import ./parser
import ./samples

test "the counts are the model's" (seed: u64) {
  recording = samples.recording(seed)
  expect counts(parser.parse(recording)).map(count => Int(count)) == model.load(recording).heat()
}

test "each level has the counts that it names" {
  expect [i32(0), 1, 2, 3, 4, 5, 7, 8, 1000].map(count => level(count).times).join(", ")
    == "0, 1, 2, 3, 4, 5 to 7, 5 to 7, 8 or more, 8 or more"
}
