// What becomes of layers that aren't folded, and of mistakes with layers.
import server/scenarios { read_file, run_command, write_file }
import ../main { refusal, trim_recording, with_tool }

with scenarios

test "a layer with its unlayer is one operation in the report" {
  result = trim_recording("""
    screen 20 10
    fill blend ffffff 0 0 20 10 # page
    layer 128 0 0 20 10 # fade
    fill blend ff0000 4 2 10 6 # dialog
    fill blend 0000ff 4 2 10 2 # title
    unlayer
    """)
  expect result.report == """
                      recorded  trimmed
    operations               4        4
    pixels written         480      320
    pixels blended         480       60
    writes per pixel      2.40     1.60

    Painted for nothing: 160 (33.3%)

    Worst offenders:
    line  operation  painted  wasted  saved  result  label
       3  layer          200     140    140  shrunk  fade
       4  fill            60      20     20  shrunk  dialog

    """
}

test "layers are dropped, unwrapped or shrunk" {
  result = trim_recording("""
    screen 20 10
    fill blend ffffff 0 0 20 10 # page
    clip 0 0 16 10
    layer 200 2 -5 100 100 # panel
    layer 0 0 0 20 10 # closed menu
    fill blend 000000 0 0 20 10 # menu
    unlayer
    layer 255 0 0 10 4 # bar
    clip 0 0 20 2
    fill blend 00ff00 0 0 20 10 # strip
    unlayer
    layer 64 0 0 20 10 # tip
    fill blend 0000ff80 12 6 8 2 # text
    fill blend 0000ff80 12 7 8 1 # underline
    unlayer
    unlayer
    unclip
    layer 100 18 0 2 10 # badge
    fill blend ff0000 18 0 2 3 # dot
    unlayer
    fill blend 202020 18 0 2 5 # scroll bar
    """)
  expect result.report == """
                      recorded  trimmed
    operations              12        7
    pixels written         856      358
    pixels blended         856      132
    writes per pixel      4.28     1.79

    Painted for nothing: 596 (69.6%)

    Worst offenders:
    line  operation  painted  wasted  saved  result     label
       5  layer          140     140    140  dropped    closed menu
       6  fill           140     140    140  dropped    menu
      12  layer          140     132    132  shrunk     tip
       4  layer          140     116     28  shrunk     panel
       8  layer           32      32     32  unwrapped  bar
      18  layer           20      20     20  dropped    badge
       2  fill           200      10      0  kept       page
      19  fill             6       6      6  dropped    dot

    """
  expect result.list == """
    screen 20 10
    fill copy ffffff 0 0 20 10  # page
    layer 200 2 0 14 8  # panel
    fill copy 00ff00 2 0 8 2  # strip
    layer 64 12 6 4 2  # tip
    fill blend 0000ff80 12 6 4 2  # text
    fill blend 0000ff80 12 7 4 1  # underline
    unlayer
    unlayer
    fill copy 202020 18 0 2 5  # scroll bar

    """
}

test "a layer wastes what's covered before it's read" {
  result = trim_recording("""
    screen 20 10
    fill copy ffffff 0 0 20 10 # page
    layer 128 0 0 20 5 # list
    fill copy ff0000 0 0 6 2 # row
    screen-copy 10 0 4 2 0 0 # repeat
    unlayer
    screen-copy 10 8 2 2 10 0 # thumbnail
    fill copy 000000 0 0 20 5 # cover
    """)
  expect result.report == """
                      recorded  trimmed
    operations               6        6
    pixels written         424      336
    pixels blended         100       24
    writes per pixel      2.12     1.68

    Painted for nothing: 208 (49.1%)

    Worst offenders:
    line  operation    painted  wasted  saved  result  label
       2  fill             200     100      0  kept    page
       3  layer            100      96     76  shrunk  list
       4  fill              12       8      8  shrunk  row
       5  screen-copy        8       4      4  shrunk  repeat

    """
}

test "a mistake with layers is refused, and nothing is written" {
  command = each("trim", "render")
  layer = "layer 128 0 0 10 10\n"
  cases = [
    ("line 2: an opacity has to be from 0 to 255", "layer 256 0 0 10 10\nunlayer\n"),
    ("line 4: there's no clip to undo", "clip 0 0 5 5\n{layer}unclip\nunlayer\n"),
    ("line 4: there's no layer to close", "{layer}unlayer\nunlayer\n"),
    ("line 66: too many layers are open", layer.repeat(65) + "unlayer\n".repeat(65)),
    ("line 3: the list ends before this texture's last row", "{layer}texture t 1 2\nff0000\n"),
    (
      "line 3: this layer is never closed",
      "{layer}layer 64 0 0 5 5\nlayer 32 0 0 2 2\nunlayer\nfill copy ff0000 0 0 5 5\n",
    ),
  ]
  with_tool(() => {
    for (message, lines) in cases {
      write_file("in", "screen 10 10\n{lines}")
      expect run_command("{command} in -o out") == refusal(1, message)
      expect read_file("out") is none
    }
  })
}
