import ./model
import ./parser
import ./samples

fn rewritten(recording: Str) -> Text { text(parser.parse(recording)) }

// Leaves out the line numbers, and the drawing steps that write nothing.
fn painting(recording: Str) -> List<model.Step> {
  steps = model.load(recording).steps
    .filter(step => step.role is not :draws or not step.writes.is_empty())
  steps.map(step => model.Step { ..step, line: 0 })
}

test "a fill is written with its clip applied" {
  expect rewritten("screen 9 9\nclip 2 2 4 4\nfill blend FF0000ff 0 3 9 9 #red")
    == "screen 9 9\nfill blend ff0000 2 3 4 3  # red\n"
}

test "the written list paints just what the recording did" (seed: u64) {
  recording = each(samples.recording(seed), samples.layered_recording(seed))
  expect painting(rewritten(recording)) == painting(recording)
}
