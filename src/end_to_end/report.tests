// What `trim` reports of lists with no layers.
import server/scenarios
import ../main { trim_recording }

with scenarios

test "the report counts the pieces of an operation that's split" {
  result = trim_recording("""
    screen 100 100
    fill blend 111111 0 0 100 100 # page
    fill blend 222222 10 20 70 50 # card
    """)
  expect result.report == """
                      recorded  trimmed
    operations               2        5
    pixels written      13,500   10,000
    pixels blended      13,500        0
    writes per pixel      1.35     1.00

    Painted for nothing: 3,500 (25.9%)

    Worst offenders:
    line  operation  painted  wasted  saved  result    label
       2  fill        10,000   3,500  3,500  4 pieces  page

    """
}

test "a screen copy whose middle is covered is kept, and what it reads isn't waste" {
  recording = """
    screen 20 10
    fill blend ff0000 2 2 2 2 # dot
    screen-copy 10 0 6 6 0 0 # preview
    fill copy 000000 11 1 4 4 # badge
    fill copy ffffff 0 0 6 6 # cover
    """
  expect trim_recording(recording, "--op-cost 0").report == """
                      recorded  trimmed
    operations               4        4
    pixels written          92       92
    pixels blended           4        0
    writes per pixel      0.46     0.46

    Painted for nothing: 16 (17.4%)

    Worst offenders:
    line  operation    painted  wasted  saved  result  label
       3  screen-copy       36      16      0  kept    preview

    """
}

test "offenders that tie are listed by line, and --top says how many" {
  recording = """
    screen 20 10
    fill blend 111111 0 0 2 2 # small
    fill blend 222222 4 0 3 2 # first
    fill blend 333333 8 0 2 3 # second
    fill blend 444444 12 0 6 1 # third
    fill blend ffffff 0 0 20 10 # page
    """
  totals = """
                      recorded  trimmed
    operations               5        1
    pixels written         222      200
    pixels blended         222        0
    writes per pixel      1.11     1.00

    Painted for nothing: 22 (9.9%)

    """
  offenders = """

    Worst offenders:
    line  operation  painted  wasted  saved  result   label
       3  fill             6       6      6  dropped  first
       4  fill             6       6      6  dropped  second

    """
  expect trim_recording(recording, "--top 0").report == totals
  expect trim_recording(recording, "--top 2").report == totals + offenders
}
