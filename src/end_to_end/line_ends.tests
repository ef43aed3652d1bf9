// Lists whose lines end in LF, CR LF or a stray CR.
import sim
import server/scenarios { CommandResult, read_file, read_file_bytes, run_command, write_file }
import ../main { frame, refusal, trim_recording, with_tool }
import ../model
import ../samples

with scenarios

fn stray_return_on(line: Int) -> CommandResult {
  refusal(1, "line {line}: a carriage return may only come at the end of a line")
}

test "a carriage return inside a line is refused, and nothing is written" {
  command = each("trim in -o out --heat-map map", "render in -o out")
  cases = [
    (1, "screen 10 10 # frame 1\rfill copy ff0000 0 0 10 10\rfill copy 00ff00 0 0 5 5\r"),
    (2, "screen 10 10\r\nfill copy ff0000 0 0 10 10 # page\rfill copy 00ff00 0 0 5 5\r\n"),
    (4, "screen 10 10\nfill copy ff0000 0 0 10 10\n\n# dialog\rfill copy 00ff00 0 0 10 5\n"),
    (3, "screen 10 10\ntexture t 1 1\nff0000 # red\rimage copy t 0 0\n"),
    (1, "screen 10 10\rfill copy ff0000 0 0 10 10\r"),
    (2, "screen 10 10\nfill copy ff0000 0 0 10 10\r \n"),
  ]
  with_tool(() => {
    write_file("out", "old")
    for (line, recording) in cases {
      write_file("in", recording)
      expect run_command(command) == stray_return_on(line)
      expect read_file("out") == "old"
      expect read_file("map") is none
    }
  })
}

test "a mistake on an earlier line comes before a carriage return" {
  with_tool(() => {
    write_file("in", "screen 10 10\ncircle 1 1 1\nfill copy ff0000 0 0 10 10 # a\rb\n")
    expect run_command("trim in -o out") == refusal(1, "line 2: unknown command")
  })
}

test "a line may end in any number of carriage returns" {
  lines = [
    "screen 20 10\r\r",
    "\r",
    "fill blend ffffff 0 0 20 10 # page\r\r",
    "fill blend 2060c0 0 0 20 4 # header\r",
  ]
  expect trim_recording(lines.join("\n")).report == """
                      recorded  trimmed
    operations               2        2
    pixels written         280      200
    pixels blended         280        0
    writes per pixel      1.40     1.00

    Painted for nothing: 80 (28.6%)

    Worst offenders:
    line  operation  painted  wasted  saved  result  label
       3  fill           200      80     80  shrunk  page

    """
}

table LineEnd | text: Str {
  lf          | "\n"
  cr_lf       | "\r\n"
  cr_cr_lf    | "\r\r\n"
  cr          | "\r"
}

// The lines past the last of `ends` end in LF.
fn joined(lines: [Text], ends: [LineEnd]) -> Text {
  var text = ""
  for index, line in lines { text.add(line + (ends.get(index) else :lf).text) }
  text
}

// Returns what `trim` and `render` print, and then each file that they leave.
fn outcome(recording: Str) -> (List<CommandResult>, List<List<u8>?>) {
  commands = ["trim in -o out --heat-map map", "render in -o picture"]
  outputs = ["out", "map", "picture"]
  write_file("in", recording)
  for name in outputs { write_file(name, "old") }
  results = commands.map(command => run_command(command))
  (results, outputs.map(name => read_file_bytes(name)))
}

test "however its lines end, a list is read whole or refused" (seed: u64, ends: List<LineEnd>) {
  lines = samples.commented_lines(seed)
  plain_ends = List.filled(Sim.below(lines.size), LineEnd.lf)
  recording = joined(lines, plain_ends + ends)
  with_tool(() => {
    (results, files) = outcome(recording)
    if model.line_with_stray_return(recording) is some(line) {
      expect results.all(result => result == stray_return_on(line))
      expect files.all(file => file == copy "old".bytes)
    } else {
      recorded = model.load(joined(lines, []))
      expect results.all(result => result.exit_code == 0)
      expect results[0].stdout.lines()[1].words().get(1) == "{recorded.steps.size}"
      expect model.load(read_file("out") else panic("no list")).picture() == recorded.picture()
    }
  })
}

test "CR LF gives the same list, report and pictures as LF" (seed: u64) {
  lines = samples.commented_lines(seed)
  with_tool(() => {
    plain = outcome(joined(lines, []))
    expect plain.0.all(result => result.exit_code == 0)
    for end in [LineEnd.cr_lf, LineEnd.cr_cr_lf] {
      expect outcome(joined(lines, List.filled(lines.size, end))) == plain
    }
  })
}
