// Which layers are folded into their paint, and which paint folds to nothing.
import server/scenarios
import ../main { trim_recording }

with scenarios

test "a layer with one fill is folded, and wastes and saves all its pixels" {
  result = trim_recording("""
    screen 20 10
    fill blend ffffff 0 0 20 10 # page
    layer 100 0 0 20 10 # scrim
    fill blend 000000 0 0 20 10
    unlayer
    """)
  expect result.report == """
                      recorded  trimmed
    operations               3        2
    pixels written         600      400
    pixels blended         600      200
    writes per pixel      3.00     2.00

    Painted for nothing: 200 (33.3%)

    Worst offenders:
    line  operation  painted  wasted  saved  result  label
       3  layer          200     200    200  folded  scrim

    """
  expect result.list == """
    screen 20 10
    fill copy ffffff 0 0 20 10  # page
    fill blend 00000064 0 0 20 10  # scrim

    """
}

test "folded paint keeps its color, its clip and its own label" {
  result = trim_recording("""
    screen 20 10
    layer 138 0 0 6 10 # icon
    polygon blend 2060c0 2 2 10 2 10 6 2 6 # arrow
    unlayer
    layer 1 10 0 10 4 # stripe
    fill copy ff000080 8 1 20 2
    unlayer
    layer 254 10 5 10 5
    fill blend 00ff00 12 6 3 3
    unlayer
    """)
  expect result.list == """
    screen 20 10
    clip 2 2 4 4
    polygon blend 2060c08a 2 2 10 2 10 6 2 6  # arrow
    unclip
    fill blend ff000001 10 1 10 2  # stripe
    fill blend 00ff00fe 12 6 3 3

    """
}

test "a layer is folded by what remains in it after trimming" {
  result = trim_recording("""
    screen 20 10
    layer 64 0 0 20 10 # panel
    fill blend 808080 2 2 8 4 # placeholder
    layer 255 0 0 10 10 # group
    fill blend ff0000 2 2 12 4 # card
    unlayer
    screen-copy 16 0 4 2 2 2 # preview
    unlayer
    screen-copy 0 8 2 2 2 2 # thumbnail
    fill blend 202020 16 0 4 10 # scroll bar
    """)
  expect result.report == """
                      recorded  trimmed
    operations               7        3
    pixels written         416       76
    pixels blended         404       32
    writes per pixel      2.08     0.38

    Painted for nothing: 340 (81.7%)

    Worst offenders:
    line  operation    painted  wasted  saved  result     label
       2  layer            200     200    200  folded     panel
       4  layer            100     100    100  unwrapped  group
       3  fill              32      32     32  dropped    placeholder
       7  screen-copy        8       8      8  dropped    preview

    """
}

test "a fill in pieces is folded" {
  recording = """
    screen 20 10
    layer 100 0 0 20 10 # scrim
    fill blend 000000 0 0 20 10
    unlayer
    fill blend ffffff 0 3 20 4 # banner
    """
  expect trim_recording(recording, "--op-cost 0").list == """
    screen 20 10
    fill blend 00000064 0 0 20 3  # scrim
    fill blend 00000064 0 7 20 3  # scrim
    fill copy ffffff 0 3 20 4  # banner

    """
}

test "a layer with two fills, an image or a screen copy stays" {
  result = trim_recording("""
    screen 20 10
    texture dot 2 1
    ff0000 00ff00
    layer 128 0 0 10 5 # pair
    fill blend 0000ff 0 0 2 2
    fill blend 0000ff 4 0 2 2
    unlayer
    layer 128 10 0 10 5 # icon
    image blend dot 12 2
    unlayer
    layer 128 0 5 10 5 # reflection
    screen-copy 0 6 6 2 0 0
    unlayer
    """)
  expect result.report == """
                      recorded  trimmed
    operations               7        7
    pixels written         172       48
    pixels blended         160       26
    writes per pixel      0.86     0.24

    Painted for nothing: 128 (74.4%)

    Worst offenders:
    line  operation  painted  wasted  saved  result  label
       8  layer           50      48     48  shrunk  icon
       4  layer           50      42     38  shrunk  pair
      11  layer           50      38     38  shrunk  reflection

    """
}

test "a layer is folded inside one that stays" {
  result = trim_recording("""
    screen 20 10
    layer 200 0 0 20 10 # dialog
    fill blend ffffff 4 2 12 6 # sheet
    layer 30 4 2 12 6 # divider
    fill blend 000000 0 4 20 1
    unlayer
    unlayer
    """)
  expect result.report == """
                      recorded  trimmed
    operations               4        3
    pixels written         356      156
    pixels blended         356       84
    writes per pixel      1.78     0.78

    Painted for nothing: 200 (56.2%)

    Worst offenders:
    line  operation  painted  wasted  saved  result  label
       2  layer          200     128    128  shrunk  dialog
       4  layer           72      72     72  folded  divider

    """
  expect result.list == """
    screen 20 10
    layer 200 4 2 12 6  # dialog
    fill copy ffffff 4 2 12 6  # sheet
    fill blend 0000001e 4 4 12 1  # divider
    unlayer

    """
}

test "paint that folds to alpha 0 is dropped with its layer, and both are waste" {
  result = trim_recording("""
    screen 20 10
    fill copy ffffff 0 0 20 10 # page
    layer 8 0 0 20 10 # fade
    fill blend 0000000c 0 0 20 10 # tint
    unlayer
    """)
  expect result.report == """
                      recorded  trimmed
    operations               3        1
    pixels written         600      200
    pixels blended         400        0
    writes per pixel      3.00     1.00

    Painted for nothing: 400 (66.7%)

    Worst offenders:
    line  operation  painted  wasted  saved  result   label
       3  layer          200     200    200  dropped  fade
       4  fill           200     200    200  dropped  tint

    """
}

test "paint goes only if its folded alpha is 0" {
  result = trim_recording("""
    screen 20 10
    layer 1 0 0 10 5 # under
    fill blend 0000007f 0 0 10 5
    unlayer
    layer 1 10 0 10 5 # over
    fill blend 00000080 10 0 10 5
    unlayer
    layer 127 0 5 10 5 # arrow
    polygon blend ffffff01 0 5 10 5 0 10
    unlayer
    layer 1 10 5 10 5 # copied
    fill copy ff000001 10 5 10 5
    unlayer
    """)
  expect result.list == """
    screen 20 10
    layer 1 10 0 10 5  # over
    fill blend 00000080 10 0 10 5
    unlayer
    fill blend ff000001 10 5 10 5  # copied

    """
}

test "an outer layer folds by what else it holds" {
  result = trim_recording("""
    screen 20 10
    layer 100 0 0 20 10 # panel
    fill blend 2060c0 2 2 6 4 # card
    layer 8 0 0 20 10 # fade
    fill blend 0000000c 0 0 20 10 # tint
    unlayer
    unlayer
    """)
  expect result.list == """
    screen 20 10
    fill blend 2060c064 2 2 6 4  # card

    """
}

test "the layers that held only such paint go, and one with more in it shrinks" {
  result = trim_recording("""
    screen 20 10
    layer 200 0 0 20 10 # dialog
    fill blend ffffff 2 2 6 4 # sheet
    fill blend ff000080 4 4 6 4 # badge
    layer 10 0 0 20 10 # fade
    layer 255 0 0 20 9 # group
    layer 12 10 0 10 10 # stripe
    fill blend 000000 12 0 8 8 # ink
    unlayer
    unlayer
    unlayer
    unlayer
    """)
  expect result.report == """
                      recorded  trimmed
    operations               7        3
    pixels written         782       96
    pixels blended         782       72
    writes per pixel      3.91     0.48

    Painted for nothing: 694 (88.7%)

    Worst offenders:
    line  operation  painted  wasted  saved  result     label
       5  layer          200     200    200  dropped    fade
       6  layer          180     180    180  unwrapped  group
       2  layer          200     160    152  shrunk     dialog
       7  layer           90      90     90  dropped    stripe
       8  fill            64      64     64  dropped    ink

    """
}

test "two faint fills aren't folded, so they stay" {
  result = trim_recording("""
    screen 20 10
    layer 8 0 0 20 10 # fade
    fill blend 0000000c 0 0 20 10 # tint
    fill blend 0000000c 0 0 20 10 # second tint
    unlayer
    """)
  expect result.list == """
    screen 20 10
    layer 8 0 0 20 10  # fade
    fill blend 0000000c 0 0 20 10  # tint
    fill blend 0000000c 0 0 20 10  # second tint
    unlayer

    """
}

test "two faint fills aren't waste, even if their layer changes no pixel" {
  result = trim_recording("""
    screen 20 10
    layer 1 0 0 20 10 # fade
    fill blend 0000000c 0 0 20 10 # tint
    fill blend 0000000c 0 0 20 10 # second tint
    unlayer
    """)
  expect result.report == """
                      recorded  trimmed
    operations               3        3
    pixels written         600      600
    pixels blended         600      600
    writes per pixel      3.00     3.00

    No paint was wasted.

    """
}
