# overdraw

Reads a recorded list of drawing operations, finds the pixels that it paints for nothing, and writes
a cheaper list that draws exactly the same picture. It drops what's invisible, cuts away what's
covered, and copies opaque paint instead of blending it. It also lists the worst offenders, and can
draw a heat map of how often each pixel is painted.

## Running it

    stet build -o tmp/overdraw
    tmp/overdraw trim demo/dashboard.txt -o tmp/trimmed.txt --heat-map tmp/heat.png --top 4

That prints this, and then the heat map's legend:

                       recorded  trimmed
    operations               51      122
    pixels written    3,335,066  798,114
    pixels blended    2,893,882  377,679
    writes per pixel       8.34     2.00

    Painted for nothing: 2,552,645 (76.5%)

    Worst offenders:
    line  operation  painted   wasted    saved  result     label
      18  fill       400,000  400,000  400,000  dropped    clear
      19  fill       400,000  400,000  400,000  dropped    window background
      20  fill       400,000  400,000  400,000  dropped    theme background
      22  fill       275,280  232,152  232,152  10 pieces  page background

`wasted` counts the pixels that can't affect the picture, and `saved` those of them that are no
longer written. The heat map shows the list that you gave, so trim the result again to see its map.

Extra operations cost time too, so one is split only where each extra piece saves more than 256
pixels from being written or blended. `--op-cost N` changes that. With 0 it saves all it can, which
may take millions of pieces.

`render` draws a list on a black screen, so you can see for yourself that nothing changed:

    tmp/overdraw render demo/dashboard.txt -o tmp/before.png
    tmp/overdraw render tmp/trimmed.txt -o tmp/after.png
    cmp tmp/before.png tmp/after.png

It exits with 1 for a mistake in the list, 2 for bad arguments or an unreadable file, and 3 if it
couldn't write its output.

## The list

A list is text, with a command on each line. `#` starts a comment, and one that follows an operation
is its label in the report.

| Command | What it does |
|-|-|
| `screen W H` | Comes first. Each side is from 1 to 16384. |
| `fill MODE COLOR X Y W H` | Paints a rectangle. |
| `polygon MODE COLOR X Y X Y X Y …` | Paints the pixels whose centers are inside, by the even-odd rule. A center that's on an edge counts as being to its right. |
| `texture NAME W H` | Names some pixels. H lines follow, each with W colors. |
| `image MODE NAME X Y` | Draws a texture, unscaled. |
| `image MODE NAME X Y W H FROM_X FROM_Y` | Draws the part of a texture that starts at FROM_X, FROM_Y. |
| `screen-copy X Y W H FROM_X FROM_Y` | Copies a part of the screen to X, Y. The two may overlap. |
| `clip X Y W H` | Limits painting to a rectangle, within any clips before it. |
| `unclip` | Undoes the latest clip. |

Numbers are whole, and fit in 32 bits with a sign. X runs right and Y runs down, from 0. A COLOR is
`RRGGBB` or `RRGGBBAA` in hex, and isn't premultiplied. The screen is opaque. MODE is `copy`, which
stores the color and ignores its alpha, or `blend`, which sets each channel to
`(paint * alpha + screen * (255 - alpha) + 127) / 255`.

## What's proved, and what's tested

These are proved for every input:
- Blending an opaque color gives the same pixel as copying it, and blending a clear one changes
  nothing. Each channel is mixed by the formula above.
- The overlap of two rectangles, which is how clips are applied, has exactly the pixels in both.
- Cutting a hole out of a rectangle leaves each of its other pixels in exactly one part.
- The mask for a range of bits in a bitmap's word has exactly those bits.

The backward walk that uses them is only tested. Generated lists are trimmed and then replayed, one
pixel at a time, by a plain model that shares no code with the program. It checks that:
- the picture is the same, on a screen that starts out full of leftovers
- no pixel is written more often than before
- whatever shows through translucent paint, or is read by a screen copy, is kept
- no invisible operation is left, and no wholly opaque one is still blended
- the counts of waste and the heat map's counts are right.

Parsing, the report's text and the refusal to overwrite a list are tested by examples. Scripts read
the PNGs back with Python's zlib, and compare renders of large lists before and after trimming.
Indexes and arithmetic that aren't proved safe are checked at run time. `trim` doesn't replay its
own result.

## Speed

On a 3840 by 2160 screen, trimming a million fills takes under a second, and 100,000 polygons about
two. The largest screen takes about 3 s and 2 GB with a heat map. `render` paints every pixel, so it
takes far longer on a wasteful list.
