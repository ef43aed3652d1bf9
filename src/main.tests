// These tests run the real main on a simulated machine.
import sim
import server/scenarios { CommandResult, read_file, read_file_bytes, run_command, write_file }
import ./model
import ./samples

const frame = """
  screen 40 30
  fill blend ffffff 0 0 40 30  # window
  fill blend 00000040 4 4 20 20  # shadow
  clip 0 0 40 10
  fill blend 2060c0 0 0 40 30  # header
  unclip
  """

fn with_tool(scene: fn()) {
  scenarios.run(main, autostart: false, files: [("in", frame)], scene)
}

fn refusal(exit_code: u8, message: Str) -> CommandResult {
  CommandResult { exit_code, stderr: "overdraw: {message}\n" }
}

// What `trim` prints, and the list that it saves.
data Trimming { report: Text = "", list: Text = "" }

// Trims a recording on a machine of its own, and expects that to succeed with no complaint.
fn trim_recording(recording: Str, options: Str = "") -> Trimming {
  var trimming = Trimming {}
  with_tool(() => {
    write_file("in", recording)
    result = run_command("trim in -o out {options}")
    expect result == CommandResult { exit_code: 0, stdout: result.stdout }
    trimming = Trimming { report: result.stdout, list: read_file("out") else panic("no list") }
  })

  trimming
}

const trimmed_frame = """
  screen 40 30
  fill copy ffffff 0 10 40 20  # window
  fill blend 00000040 4 10 20 14  # shadow
  fill copy 2060c0 0 0 40 10  # header

  """

test "trim writes a cheaper list, which renders the same" with scenarios {
  with_tool(() => {
    expect run_command("trim in -o out").exit_code == 0
    expect read_file("out") == trimmed_frame
    expect run_command("render in -o before.png").exit_code == 0
    expect run_command("render out -o after.png").exit_code == 0
    expect read_file_bytes("after.png") == read_file_bytes("before.png")
  })
}

test "trim prints the worst offenders, and a legend if there's a heat map" with scenarios {
  with_tool(() => {
    plain = run_command("trim in -o out --top 1").stdout
    expect plain.ends_with("   2  fill         1,200     400    400  shrunk  window\n")
    expect run_command("trim in -o out --top 1 --heat-map map").stdout
      .starts_with("{plain}\nHeat map:")
  })
}

test "trim writes a heat map" with scenarios {
  with_tool(() => {
    write_file("in", "screen 3 1\nfill copy 111111 0 0 2 1\nfill copy 222222 0 0 1 1")
    expect run_command("trim in -o out --heat-map heat.png").exit_code == 0
    expect read_file_bytes("heat.png") == png.encode(3, 1, [0x471f6d, 0x141c58, 0x000000])
  })
}

test "the heat map can't overwrite either list" with scenarios {
  with_tool(() => {
    expect run_command("trim in -o out --heat-map in")
      == refusal(2, "--heat-map would overwrite the list")
    expect run_command("trim in -o out --heat-map ./out")
      == refusal(2, "--heat-map and --out are the same file")
    expect read_file("out") is none
    expect read_file("in") == frame
  })
}

test "both outputs may be thrown away" with scenarios {
  recording = """
    screen 20 10
    fill blend ffffff 0 0 20 10 # page
    fill blend 2060c0 0 0 20 4 # header
    """
  stdout = """
                      recorded  trimmed
    operations               2        2
    pixels written         280      200
    pixels blended         280        0
    writes per pixel      1.40     1.00

    Painted for nothing: 80 (28.6%)

    Worst offenders:
    line  operation  painted  wasted  saved  result  label
       2  fill           200      80     80  shrunk  page

    Heat map:
    color   times painted  pixels   share
    black   0                   0    0.0%
    navy    1 to 2            200  100.0%
    purple  3 to 5              0    0.0%
    red     6 to 8              0    0.0%
    orange  9 to 11             0    0.0%
    yellow  12 to 23            0    0.0%
    white   24 or more          0    0.0%

    """
  with_tool(() => {
    write_file("in", recording)
    expect run_command("trim in -o /dev/null --heat-map /dev/null")
      == CommandResult { exit_code: 0, stdout }
  })
}

test "whatever fails, the output is the old one or the new one" with scenarios {
  with_tool(() => {
    write_file("out", "old")
    scenarios.check_all_or_nothing("trim in -o out")
  })
}

test "render writes a picture" with scenarios {
  with_tool(() => {
    expect run_command("render in -o out.png") == CommandResult {}
    expect read_file_bytes("out.png") is some(picture) and picture[1..].starts_with("PNG")
  })
}

test "each command says what went wrong, and writes nothing" with scenarios {
  command = each("trim", "render")
  with_tool(() => {
    write_file("bad", "screen 4 4\n\ncircle 1 1 1\n")
    expect run_command("{command} bad -o out") == refusal(1, "line 3: unknown command")
    expect run_command("{command} x -o out") == refusal(2, "\"x\": no such file or folder")
    expect run_command("{command} in -o ./in") == refusal(2, "--out would overwrite the list")
    expect run_command("{command} in -o x/y") == refusal(3, "\"x/y\": no such file or folder")
    expect read_file("out") is none
    expect read_file("in") == frame
  })
}

test "a layer with its unlayer is one operation in the report" with scenarios {
  result = trim_recording("""
    screen 20 10
    fill blend ffffff 0 0 20 10 # page
    layer 128 0 0 20 10 # fade
    fill blend ff0000 4 2 10 6 # dialog
    fill blend 0000ff 4 2 10 2 # title
    unlayer
    """)
  expect result.report == """
                      recorded  trimmed
    operations               4        4
    pixels written         480      320
    pixels blended         480       60
    writes per pixel      2.40     1.60

    Painted for nothing: 160 (33.3%)

    Worst offenders:
    line  operation  painted  wasted  saved  result  label
       3  layer          200     140    140  shrunk  fade
       4  fill            60      20     20  shrunk  dialog

    """
}

test "layers are dropped, unwrapped or shrunk" with scenarios {
  result = trim_recording("""
    screen 20 10
    fill blend ffffff 0 0 20 10 # page
    clip 0 0 16 10
    layer 200 2 -5 100 100 # panel
    layer 0 0 0 20 10 # closed menu
    fill blend 000000 0 0 20 10 # menu
    unlayer
    layer 255 0 0 10 4 # bar
    clip 0 0 20 2
    fill blend 00ff00 0 0 20 10 # strip
    unlayer
    layer 64 0 0 20 10 # tip
    fill blend 0000ff80 12 6 8 2 # text
    fill blend 0000ff80 12 7 8 1 # underline
    unlayer
    unlayer
    unclip
    layer 100 18 0 2 10 # badge
    fill blend ff0000 18 0 2 3 # dot
    unlayer
    fill blend 202020 18 0 2 5 # scroll bar
    """)
  expect result.report == """
                      recorded  trimmed
    operations              12        7
    pixels written         856      358
    pixels blended         856      132
    writes per pixel      4.28     1.79

    Painted for nothing: 596 (69.6%)

    Worst offenders:
    line  operation  painted  wasted  saved  result     label
       5  layer          140     140    140  dropped    closed menu
       6  fill           140     140    140  dropped    menu
      12  layer          140     132    132  shrunk     tip
       4  layer          140     116     28  shrunk     panel
       8  layer           32      32     32  unwrapped  bar
      18  layer           20      20     20  dropped    badge
       2  fill           200      10      0  kept       page
      19  fill             6       6      6  dropped    dot

    """
  expect result.list == """
    screen 20 10
    fill copy ffffff 0 0 20 10  # page
    layer 200 2 0 14 8  # panel
    fill copy 00ff00 2 0 8 2  # strip
    layer 64 12 6 4 2  # tip
    fill blend 0000ff80 12 6 4 2  # text
    fill blend 0000ff80 12 7 4 1  # underline
    unlayer
    unlayer
    fill copy 202020 18 0 2 5  # scroll bar

    """
}

test "a layer wastes what's covered before it's read" with scenarios {
  result = trim_recording("""
    screen 20 10
    fill copy ffffff 0 0 20 10 # page
    layer 128 0 0 20 5 # list
    fill copy ff0000 0 0 6 2 # row
    screen-copy 10 0 4 2 0 0 # repeat
    unlayer
    screen-copy 10 8 2 2 10 0 # thumbnail
    fill copy 000000 0 0 20 5 # cover
    """)
  expect result.report == """
                      recorded  trimmed
    operations               6        6
    pixels written         424      336
    pixels blended         100       24
    writes per pixel      2.12     1.68

    Painted for nothing: 208 (49.1%)

    Worst offenders:
    line  operation    painted  wasted  saved  result  label
       2  fill             200     100      0  kept    page
       3  layer            100      96     76  shrunk  list
       4  fill              12       8      8  shrunk  row
       5  screen-copy        8       4      4  shrunk  repeat

    """
}

test "a layer with one fill is folded, and wastes and saves all its pixels" with scenarios {
  result = trim_recording("""
    screen 20 10
    fill blend ffffff 0 0 20 10 # page
    layer 100 0 0 20 10 # scrim
    fill blend 000000 0 0 20 10
    unlayer
    """)
  expect result.report == """
                      recorded  trimmed
    operations               3        2
    pixels written         600      400
    pixels blended         600      200
    writes per pixel      3.00     2.00

    Painted for nothing: 200 (33.3%)

    Worst offenders:
    line  operation  painted  wasted  saved  result  label
       3  layer          200     200    200  folded  scrim

    """
  expect result.list == """
    screen 20 10
    fill copy ffffff 0 0 20 10  # page
    fill blend 00000064 0 0 20 10  # scrim

    """
}

test "folded paint keeps its color, its clip and its own label" with scenarios {
  result = trim_recording("""
    screen 20 10
    layer 138 0 0 6 10 # icon
    polygon blend 2060c0 2 2 10 2 10 6 2 6 # arrow
    unlayer
    layer 1 10 0 10 4 # stripe
    fill copy ff000080 8 1 20 2
    unlayer
    layer 254 10 5 10 5
    fill blend 00ff00 12 6 3 3
    unlayer
    """)
  expect result.list == """
    screen 20 10
    clip 2 2 4 4
    polygon blend 2060c08a 2 2 10 2 10 6 2 6  # arrow
    unclip
    fill blend ff000001 10 1 10 2  # stripe
    fill blend 00ff00fe 12 6 3 3

    """
}

test "a layer is folded by what remains in it after trimming" with scenarios {
  result = trim_recording("""
    screen 20 10
    layer 64 0 0 20 10 # panel
    fill blend 808080 2 2 8 4 # placeholder
    layer 255 0 0 10 10 # group
    fill blend ff0000 2 2 12 4 # card
    unlayer
    screen-copy 16 0 4 2 2 2 # preview
    unlayer
    screen-copy 0 8 2 2 2 2 # thumbnail
    fill blend 202020 16 0 4 10 # scroll bar
    """)
  expect result.report == """
                      recorded  trimmed
    operations               7        3
    pixels written         416       76
    pixels blended         404       32
    writes per pixel      2.08     0.38

    Painted for nothing: 340 (81.7%)

    Worst offenders:
    line  operation    painted  wasted  saved  result     label
       2  layer            200     200    200  folded     panel
       4  layer            100     100    100  unwrapped  group
       3  fill              32      32     32  dropped    placeholder
       7  screen-copy        8       8      8  dropped    preview

    """
}

test "a fill in pieces is folded" with scenarios {
  recording = """
    screen 20 10
    layer 100 0 0 20 10 # scrim
    fill blend 000000 0 0 20 10
    unlayer
    fill blend ffffff 0 3 20 4 # banner
    """
  expect trim_recording(recording, "--op-cost 0").list == """
    screen 20 10
    fill blend 00000064 0 0 20 3  # scrim
    fill blend 00000064 0 7 20 3  # scrim
    fill copy ffffff 0 3 20 4  # banner

    """
}

test "a layer with two fills, an image or a screen copy stays" with scenarios {
  result = trim_recording("""
    screen 20 10
    texture dot 2 1
    ff0000 00ff00
    layer 128 0 0 10 5 # pair
    fill blend 0000ff 0 0 2 2
    fill blend 0000ff 4 0 2 2
    unlayer
    layer 128 10 0 10 5 # icon
    image blend dot 12 2
    unlayer
    layer 128 0 5 10 5 # reflection
    screen-copy 0 6 6 2 0 0
    unlayer
    """)
  expect result.report == """
                      recorded  trimmed
    operations               7        7
    pixels written         172       48
    pixels blended         160       26
    writes per pixel      0.86     0.24

    Painted for nothing: 128 (74.4%)

    Worst offenders:
    line  operation  painted  wasted  saved  result  label
       8  layer           50      48     48  shrunk  icon
       4  layer           50      42     38  shrunk  pair
      11  layer           50      38     38  shrunk  reflection

    """
}

test "a layer is folded inside one that stays" with scenarios {
  result = trim_recording("""
    screen 20 10
    layer 200 0 0 20 10 # dialog
    fill blend ffffff 4 2 12 6 # sheet
    layer 30 4 2 12 6 # divider
    fill blend 000000 0 4 20 1
    unlayer
    unlayer
    """)
  expect result.report == """
                      recorded  trimmed
    operations               4        3
    pixels written         356      156
    pixels blended         356       84
    writes per pixel      1.78     0.78

    Painted for nothing: 200 (56.2%)

    Worst offenders:
    line  operation  painted  wasted  saved  result  label
       2  layer          200     128    128  shrunk  dialog
       4  layer           72      72     72  folded  divider

    """
  expect result.list == """
    screen 20 10
    layer 200 4 2 12 6  # dialog
    fill copy ffffff 4 2 12 6  # sheet
    fill blend 0000001e 4 4 12 1  # divider
    unlayer

    """
}

test "paint that folds to alpha 0 is dropped with its layer, and both are waste" with scenarios {
  result = trim_recording("""
    screen 20 10
    fill copy ffffff 0 0 20 10 # page
    layer 8 0 0 20 10 # fade
    fill blend 0000000c 0 0 20 10 # tint
    unlayer
    """)
  expect result.report == """
                      recorded  trimmed
    operations               3        1
    pixels written         600      200
    pixels blended         400        0
    writes per pixel      3.00     1.00

    Painted for nothing: 400 (66.7%)

    Worst offenders:
    line  operation  painted  wasted  saved  result   label
       3  layer          200     200    200  dropped  fade
       4  fill           200     200    200  dropped  tint

    """
}

test "paint goes only if its folded alpha is 0" with scenarios {
  result = trim_recording("""
    screen 20 10
    layer 1 0 0 10 5 # under
    fill blend 0000007f 0 0 10 5
    unlayer
    layer 1 10 0 10 5 # over
    fill blend 00000080 10 0 10 5
    unlayer
    layer 127 0 5 10 5 # arrow
    polygon blend ffffff01 0 5 10 5 0 10
    unlayer
    layer 1 10 5 10 5 # copied
    fill copy ff000001 10 5 10 5
    unlayer
    """)
  expect result.list == """
    screen 20 10
    layer 1 10 0 10 5  # over
    fill blend 00000080 10 0 10 5
    unlayer
    fill blend ff000001 10 5 10 5  # copied

    """
}

test "an outer layer folds by what else it holds" with scenarios {
  result = trim_recording("""
    screen 20 10
    layer 100 0 0 20 10 # panel
    fill blend 2060c0 2 2 6 4 # card
    layer 8 0 0 20 10 # fade
    fill blend 0000000c 0 0 20 10 # tint
    unlayer
    unlayer
    """)
  expect result.list == """
    screen 20 10
    fill blend 2060c064 2 2 6 4  # card

    """
}

test "the layers that held only such paint go, and one with more in it shrinks" with scenarios {
  result = trim_recording("""
    screen 20 10
    layer 200 0 0 20 10 # dialog
    fill blend ffffff 2 2 6 4 # sheet
    fill blend ff000080 4 4 6 4 # badge
    layer 10 0 0 20 10 # fade
    layer 255 0 0 20 9 # group
    layer 12 10 0 10 10 # stripe
    fill blend 000000 12 0 8 8 # ink
    unlayer
    unlayer
    unlayer
    unlayer
    """)
  expect result.report == """
                      recorded  trimmed
    operations               7        3
    pixels written         782       96
    pixels blended         782       72
    writes per pixel      3.91     0.48

    Painted for nothing: 694 (88.7%)

    Worst offenders:
    line  operation  painted  wasted  saved  result     label
       5  layer          200     200    200  dropped    fade
       6  layer          180     180    180  unwrapped  group
       2  layer          200     160    152  shrunk     dialog
       7  layer           90      90     90  dropped    stripe
       8  fill            64      64     64  dropped    ink

    """
}

test "two faint fills aren't folded, so they stay" with scenarios {
  result = trim_recording("""
    screen 20 10
    layer 8 0 0 20 10 # fade
    fill blend 0000000c 0 0 20 10 # tint
    fill blend 0000000c 0 0 20 10 # second tint
    unlayer
    """)
  expect result.list == """
    screen 20 10
    layer 8 0 0 20 10  # fade
    fill blend 0000000c 0 0 20 10  # tint
    fill blend 0000000c 0 0 20 10  # second tint
    unlayer

    """
}

test "a polygon may run off both sides of the screen" with scenarios {
  result = trim_recording("""
    screen 20 10
    fill blend ffffff 0 0 20 10 # page
    polygon blend 2060c0 -90 4 -80 0 -70 9 -60 1 -50 7 0 7 10 2 20 7 50 0 60 9 70 1 80 8 90 10 -90 10 # wave
    """)
  expect result.report == """
                      recorded  trimmed
    operations               2        2
    pixels written         310      250
    pixels blended         310        0
    writes per pixel      1.55     1.25

    Painted for nothing: 110 (35.5%)

    Worst offenders:
    line  operation  painted  wasted  saved  result  label
       2  fill           200     110     60  shrunk  page

    """
}

test "a mistake with layers is refused, and nothing is written" with scenarios {
  command = each("trim", "render")
  layer = "layer 128 0 0 10 10\n"
  cases = [
    ("line 2: an opacity has to be from 0 to 255", "layer 256 0 0 10 10\nunlayer\n"),
    ("line 4: there's no clip to undo", "clip 0 0 5 5\n{layer}unclip\nunlayer\n"),
    ("line 4: there's no layer to close", "{layer}unlayer\nunlayer\n"),
    ("line 66: too many layers are open", layer.repeat(65) + "unlayer\n".repeat(65)),
    (
      "line 3: this layer is never closed",
      "{layer}layer 64 0 0 5 5\nlayer 32 0 0 2 2\nunlayer\nfill copy ff0000 0 0 5 5\n",
    ),
  ]
  with_tool(() => {
    for (message, lines) in cases {
      write_file("in", "screen 10 10\n{lines}")
      expect run_command("{command} in -o out") == refusal(1, message)
      expect read_file("out") is none
    }
  })
}

fn stray_return_on(line: Int) -> CommandResult {
  refusal(1, "line {line}: a carriage return may only come at the end of a line")
}

test "a carriage return inside a line is refused, and nothing is written" with scenarios {
  command = each("trim in -o out --heat-map map", "render in -o out")
  cases = [
    (1, "screen 10 10 # frame 1\rfill copy ff0000 0 0 10 10\rfill copy 00ff00 0 0 5 5\r"),
    (2, "screen 10 10\r\nfill copy ff0000 0 0 10 10 # page\rfill copy 00ff00 0 0 5 5\r\n"),
    (4, "screen 10 10\nfill copy ff0000 0 0 10 10\n\n# dialog\rfill copy 00ff00 0 0 10 5\n"),
    (3, "screen 10 10\ntexture t 1 1\nff0000 # red\rimage copy t 0 0\n"),
    (1, "screen 10 10\rfill copy ff0000 0 0 10 10\r"),
    (2, "screen 10 10\nfill copy ff0000 0 0 10 10\r \n"),
  ]
  with_tool(() => {
    write_file("out", "old")
    for (line, recording) in cases {
      write_file("in", recording)
      expect run_command(command) == stray_return_on(line)
      expect read_file("out") == "old"
      expect read_file("map") is none
    }
  })
}

test "a mistake on an earlier line comes before a carriage return" with scenarios {
  with_tool(() => {
    write_file("in", "screen 10 10\ncircle 1 1 1\nfill copy ff0000 0 0 10 10 # a\rb\n")
    expect run_command("trim in -o out") == refusal(1, "line 2: unknown command")
  })
}

test "a line may end in any number of carriage returns" with scenarios {
  lines = [
    "screen 20 10\r\r",
    "\r",
    "fill blend ffffff 0 0 20 10 # page\r\r",
    "fill blend 2060c0 0 0 20 4 # header\r",
  ]
  expect trim_recording(lines.join("\n")).report == """
                      recorded  trimmed
    operations               2        2
    pixels written         280      200
    pixels blended         280        0
    writes per pixel      1.40     1.00

    Painted for nothing: 80 (28.6%)

    Worst offenders:
    line  operation  painted  wasted  saved  result  label
       3  fill           200      80     80  shrunk  page

    """
}

table LineEnd | text: Str {
  lf          | "\n"
  cr_lf       | "\r\n"
  cr_cr_lf    | "\r\r\n"
  cr          | "\r"
}

// The lines past the last of `ends` end in LF.
fn joined(lines: [Text], ends: [LineEnd]) -> Text {
  var text = ""
  for index, line in lines { text.add(line + (ends.get(index) else :lf).text) }
  text
}

// Returns what `trim` and `render` print, and then each file that they leave.
fn outcome(recording: Str) -> (List<CommandResult>, List<List<u8>?>) {
  commands = ["trim in -o out --heat-map map", "render in -o picture"]
  outputs = ["out", "map", "picture"]
  write_file("in", recording)
  for name in outputs { write_file(name, "old") }
  results = commands.map(command => run_command(command))
  (results, outputs.map(name => read_file_bytes(name)))
}

test "however its lines end, a list is read whole or refused" (seed: u64, ends: List<LineEnd>)
    with scenarios {
  lines = samples.commented_lines(seed)
  plain_ends = List.filled(Sim.below(lines.size), LineEnd.lf)
  recording = joined(lines, plain_ends + ends)
  with_tool(() => {
    (results, files) = outcome(recording)
    if model.line_with_stray_return(recording) is some(line) {
      expect results.all(result => result == stray_return_on(line))
      expect files.all(file => file == copy "old".bytes)
    } else {
      recorded = model.load(joined(lines, []))
      expect results.all(result => result.exit_code == 0)
      expect results[0].stdout.lines()[1].words().get(1) == "{recorded.steps.size}"
      expect model.load(read_file("out") else panic("no list")).picture() == recorded.picture()
    }
  })
}

test "CR LF gives the same list, report and pictures as LF" (seed: u64) with scenarios {
  lines = samples.commented_lines(seed)
  with_tool(() => {
    plain = outcome(joined(lines, []))
    expect plain.0.all(result => result.exit_code == 0)
    for end in [LineEnd.cr_lf, LineEnd.cr_cr_lf] {
      expect outcome(joined(lines, List.filled(lines.size, end))) == plain
    }
  })
}

// Is long enough to take several reads.
fn long_frame(color: Str, fill_count: Int) -> Text {
  fills = List.filled_by(fill_count, i => "fill copy {color} {i % 40} {i / 40} 1 1\n")
  "screen 40 30\n{fills.join("")}"
}

test "whenever a list is rewritten, it's read whole or refused with nothing written"
    with scenarios {
  set_time_limit(120s)
  command = each("trim in -o out", "render in -o out")
  (red, green, mistake) = (long_frame("ff0000", 600), long_frame("00ff00", 600), "circle 1 1 1\n")
  (before, after) = each(
    (red, green),
    (red, long_frame("00ff00", 900)),
    (red, long_frame("00ff00", 10)),
    (red, red + "fill copy 00ff00 0 0 9 9\n"),
    (red, ""),
    (red, mistake + green),
    (red + mistake, green),
  )
  with_tool(() => {
    whole = [before, after].map(recording => {
      write_file("in", recording)
      write_file("out", "old")
      (run_command(command), read_file_bytes("out"))
    })

    var refused_count = 0, operation = 1
    loop {
      write_file("in", before)
      write_file("out", "old")
      (result, change) =
        sim.pause_at_file_operation(operation, 1m, () => run_command(command), _ => rewrite(after))
      if change is none { break }
      if result == refusal(2, "the list changed while it was read") {
        expect read_file("out") == "old"
        refused_count += 1
      } else {
        expect whole.has((result, read_file_bytes("out")))
      }

      operation += 1
    }

    expect refused_count >= 3
  })
}

fn rewrite(recording: Str) {
  scenarios.main_host().edit_disk(disk => {
    disk.time += 1_000_000_000
    disk.write_file("in", recording)
  })
}
