// Which files the commands may write, and what they leave if they can't.
import server/scenarios { CommandResult, read_file, run_command, write_file }
import ../main { frame, refusal, with_tool }

with scenarios

test "the heat map can't overwrite either list" {
  with_tool(() => {
    expect run_command("trim in -o out --heat-map in")
      == refusal(2, "--heat-map would overwrite the list")
    expect run_command("trim in -o out --heat-map ./out")
      == refusal(2, "--heat-map and --out are the same file")
    expect read_file("out") is none
    expect read_file("in") == frame
  })
}

test "both outputs may be thrown away" {
  recording = """
    screen 20 10
    fill blend ffffff 0 0 20 10 # page
    fill blend 2060c0 0 0 20 4 # header
    """
  stdout = """
                      recorded  trimmed
    operations               2        2
    pixels written         280      200
    pixels blended         280        0
    writes per pixel      1.40     1.00

    Painted for nothing: 80 (28.6%)

    Worst offenders:
    line  operation  painted  wasted  saved  result  label
       2  fill           200      80     80  shrunk  page

    Heat map:
    color   times painted  pixels   share
    black   0                   0    0.0%
    navy    1 to 2            200  100.0%
    purple  3 to 5              0    0.0%
    red     6 to 8              0    0.0%
    orange  9 to 11             0    0.0%
    yellow  12 to 23            0    0.0%
    white   24 or more          0    0.0%

    """
  with_tool(() => {
    write_file("in", recording)
    expect run_command("trim in -o /dev/null --heat-map /dev/null")
      == CommandResult { exit_code: 0, stdout }
  })
}

test "whatever fails, the output is the old one or the new one" {
  with_tool(() => {
    write_file("out", "old")
    scenarios.check_all_or_nothing("trim in -o out")
  })
}

test "each command says what went wrong, and writes nothing" {
  command = each("trim", "render")
  with_tool(() => {
    write_file("bad", "screen 4 4\n\ncircle 1 1 1\n")
    expect run_command("{command} bad -o out") == refusal(1, "line 3: unknown command")
    expect run_command("{command} x -o out") == refusal(2, "\"x\": no such file or folder")
    expect run_command("{command} in -o ./in") == refusal(2, "--out would overwrite the list")
    expect run_command("{command} in -o x/y") == refusal(3, "\"x/y\": no such file or folder")
    expect read_file("out") is none
    expect read_file("in") == frame
  })
}
