// A recording that's rewritten while it's read.
import sim
import server/scenarios { read_file, read_file_bytes, run_command, write_file }
import ../main { refusal, with_tool }

with scenarios

// Is long enough to take several reads.
fn long_frame(color: Str, fill_count: Int) -> Text {
  fills = List.filled_by(fill_count, i => "fill copy {color} {i % 40} {i / 40} 1 1\n")
  "screen 40 30\n{fills.join("")}"
}

test "whenever a list is rewritten, it's read whole or refused with nothing written" {
  set_time_limit(120s)
  command = each("trim in -o out", "render in -o out")
  (red, green, mistake) = (long_frame("ff0000", 600), long_frame("00ff00", 600), "circle 1 1 1\n")
  (before, after) = each(
    (red, green),
    (red, long_frame("00ff00", 900)),
    (red, long_frame("00ff00", 10)),
    (red, red + "fill copy 00ff00 0 0 9 9\n"),
    (red, ""),
    (red, mistake + green),
    (red + mistake, green),
  )
  with_tool(() => {
    whole = [before, after].map(recording => {
      write_file("in", recording)
      write_file("out", "old")
      (run_command(command), read_file_bytes("out"))
    })

    var refused_count = 0, operation = 1
    loop {
      write_file("in", before)
      write_file("out", "old")
      (result, change) =
        sim.pause_at_file_operation(operation, 1m, () => run_command(command), _ => rewrite(after))
      if change is none { break }
      if result == refusal(2, "the list changed while it was read") {
        expect read_file("out") == "old"
        refused_count += 1
      } else {
        expect whole.has((result, read_file_bytes("out")))
      }

      operation += 1
    }

    expect refused_count >= 3
  })
}

fn rewrite(recording: Str) {
  scenarios.main_host().edit_disk(disk => {
    disk.time += 1_000_000_000
    disk.write_file("in", recording)
  })
}
