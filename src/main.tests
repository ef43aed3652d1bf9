// These tests run the real main on a simulated machine. They try each command's plain use, and
// those in end_to_end/ share their helpers.
import server/scenarios { CommandResult, read_file, read_file_bytes, run_command, write_file }

with scenarios

pub const frame = """
  screen 40 30
  fill blend ffffff 0 0 40 30  # window
  fill blend 00000040 4 4 20 20  # shadow
  clip 0 0 40 10
  fill blend 2060c0 0 0 40 30  # header
  unclip
  """

pub fn with_tool(scene: fn()) {
  scenarios.run(main, autostart: false, files: [("in", frame)], scene)
}

pub fn refusal(exit_code: u8, message: Str) -> CommandResult {
  CommandResult { exit_code, stderr: "overdraw: {message}\n" }
}

// What `trim` prints, and the list that it saves.
pub data Trimming { report: Text = "", list: Text = "" }

// Trims a recording on a machine of its own, and expects that to succeed with no complaint.
pub fn trim_recording(recording: Str, options: Str = "") -> Trimming {
  var trimming = Trimming {}
  with_tool(() => {
    write_file("in", recording)
    result = run_command("trim in -o out {options}")
    expect result == CommandResult { exit_code: 0, stdout: result.stdout }
    trimming = Trimming { report: result.stdout, list: read_file("out") else panic("no list") }
  })

  trimming
}

const trimmed_frame = """
  screen 40 30
  fill copy ffffff 0 10 40 20  # window
  fill blend 00000040 4 10 20 14  # shadow
  fill copy 2060c0 0 0 40 10  # header

  """

test "trim writes a cheaper list, which renders the same" {
  with_tool(() => {
    expect run_command("trim in -o out").exit_code == 0
    expect read_file("out") == trimmed_frame
    expect run_command("render in -o before.png").exit_code == 0
    expect run_command("render out -o after.png").exit_code == 0
    expect read_file_bytes("after.png") == read_file_bytes("before.png")
  })
}

test "trim prints the worst offenders, and a legend if there's a heat map" {
  with_tool(() => {
    plain = run_command("trim in -o out --top 1").stdout
    expect plain.ends_with("   2  fill         1,200     400    400  shrunk  window\n")
    expect run_command("trim in -o out --top 1 --heat-map map").stdout
      .starts_with("{plain}\nHeat map:")
  })
}

test "trim writes a heat map" {
  with_tool(() => {
    write_file("in", "screen 3 1\nfill copy 111111 0 0 2 1\nfill copy 222222 0 0 1 1")
    expect run_command("trim in -o out --heat-map heat.png").exit_code == 0
    expect read_file_bytes("heat.png") == png.encode(3, 1, [0x471f6d, 0x141c58, 0x000000])
  })
}

test "render writes a picture" {
  with_tool(() => {
    expect run_command("render in -o out.png") == CommandResult {}
    expect read_file_bytes("out.png") is some(picture) and picture[1..].starts_with("PNG")
  })
}

test "a polygon may run off both sides of the screen" {
  result = trim_recording("""
    screen 20 10
    fill blend ffffff 0 0 20 10 # page
    polygon blend 2060c0 -90 4 -80 0 -70 9 -60 1 -50 7 0 7 10 2 20 7 50 0 60 9 70 1 80 8 90 10 -90 10 # wave
    """)
  expect result.report == """
                      recorded  trimmed
    operations               2        2
    pixels written         310      250
    pixels blended         310        0
    writes per pixel      1.55     1.25

    Painted for nothing: 110 (35.5%)

    Worst offenders:
    line  operation  painted  wasted  saved  result  label
       2  fill           200     110     60  shrunk  page

    """
}
