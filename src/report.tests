import ./parser

fn summary_of(recording: Str, top: Size = 10) -> Text {
  list = parser.parse(recording)
  summary(list, trim.trim(list, 256), top)
}

const frame = """
  screen 100 100
  polygon blend 111111 0 0 30 0 30 30 0 30  # splash
  fill blend 222222 0 0 100 100  # window
  fill blend 00000040 0 35 100 30  # shadow
  fill blend 333333 0 30 100 30  # band
  fill blend 444444 0 80 10 10  # tile
  fill copy 555555 2 82 2 2
  """

test "the offenders are ranked by what they waste" {
  expect summary_of(frame) == """
                      recorded  trimmed
    operations               6        6
    pixels written      17,004   10,604
    pixels blended      17,000      500
    writes per pixel      1.70     1.06

    Painted for nothing: 6,504 (38.2%)

    Worst offenders:
    line  operation  painted  wasted  saved  result    label
       3  fill        10,000   3,100  3,000  2 pieces  window
       4  fill         3,000   2,500  2,500  shrunk    shadow
       2  polygon        900     900    900  dropped   splash
       6  fill           100       4      0  kept      tile

    """
}

test "a layer can be kept though it wastes pixels, and one at 255 is always unwrapped" {
  report = summary_of("""
    screen 10 10
    layer 128 0 0 10 10  # corners
    fill copy 111111 0 0 1 1
    fill copy 111111 9 9 1 1
    unlayer
    layer 0 0 0 3 1  # gone
    layer 255 0 0 2 1  # inside
    unlayer
    unlayer
    """)
  expect report.lines().last_items(3).join("\n") == """
       2  layer          100      98      0  kept       corners
       6  layer            3       3      3  dropped    gone
       7  layer            2       2      2  unwrapped  inside
    """
}

test "the number of offenders can be limited" {
  expect summary_of(frame, top: 1).ends_with("2 pieces  window\n")
  expect summary_of(frame, top: 0).ends_with("(38.2%)\n")
}

expect summary_of("screen 1 1").ends_with("0.00\n\nNo paint was wasted.\n")

test "a label can't send escapes to the terminal" {
  expect not summary_of("screen 1 1\nfill blend 00000000 0 0 1 1 # a\u{1b}[2Jb").contains("\u{1b}")
}

test "the legend counts the pixels of each color" {
  expect legend([0, 1, 1, 1, 5, 7, 8, 90]) == """

    Heat map:
    color   times painted  pixels  share
    black   0                   1  12.5%
    navy    1 to 2              3  37.5%
    purple  3 to 5              1  12.5%
    red     6 to 8              2  25.0%
    orange  9 to 11             0   0.0%
    yellow  12 to 23            0   0.0%
    white   24 or more          1  12.5%

    """
}
