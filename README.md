# overdraw

A screen draws slowly when its backgrounds, cards and shadows keep covering one another. `overdraw`
reads a recorded list of drawing operations, finds the pixels that it paints for nothing, and writes
a cheaper list that draws exactly the same picture. It drops what's invisible, cuts away what's
covered, and copies opaque paint instead of blending it. It also lists the worst offenders, and can
draw a heat map of how often each pixel is painted.

## Trimming a list

Build the program, and save a list in which a card covers part of a page:

    stet build -o tmp/overdraw
    cat > tmp/card.txt <<END
    screen 100 100
    fill blend 111111 0 0 100 100  # page
    fill blend 222222 10 20 70 50  # card
    END
    tmp/overdraw trim tmp/card.txt -o tmp/trimmed.txt

The last command prints this report:

                      recorded  trimmed
    operations               2        5
    pixels written      13,500   10,000
    pixels blended      13,500        0
    writes per pixel      1.35     1.00

    Painted for nothing: 3,500 (25.9%)

    Worst offenders:
    line  operation  painted  wasted  saved  result    label
       2  fill        10,000   3,500  3,500  4 pieces  page

In tmp/trimmed.txt, the page is cut around the card, and both are copied since they're opaque:

    screen 100 100
    fill copy 111111 0 0 100 20  # page
    fill copy 111111 0 20 10 50  # page
    fill copy 111111 80 20 20 50  # page
    fill copy 111111 0 70 100 30  # page
    fill copy 222222 10 20 70 50  # card

In the report, `wasted` counts the pixels that can't affect the picture, and `saved` counts those of
them that are no longer written. Paint that a remaining screen copy reads, or that's under
translucent paint, never counts as wasted.

`render` draws a list on a black screen, so you can see for yourself that nothing changed:

    tmp/overdraw render tmp/card.txt -o tmp/before.png
    tmp/overdraw render tmp/trimmed.txt -o tmp/after.png
    cmp tmp/before.png tmp/after.png

`trim` has three options besides `-o`:
- `--top N` lists the N worst offenders, in place of 10.
- `--heat-map FILE` saves the heat map as a PNG, and adds its legend to the report. The map shows
  the list that you gave, so trim the result again to see its map.
- `--op-cost N` says what an extra operation costs, in pixels. An operation is split only where each
  extra piece saves more than N pixels from being written or blended. N is 256 by default. With 0
  the program saves all it can, which may take millions of pieces.

demo/dashboard.txt is a more realistic list, in which three quarters of the paint is wasted:

    tmp/overdraw trim demo/dashboard.txt -o tmp/trimmed.txt --heat-map tmp/heat.png --top 4

## The list

A list is text, with a command on each line. `#` starts a comment, and one that follows an operation
is its label in the report.

A line ends at a line feed (LF), or at the end of the file. Any carriage returns (CR) at its very
end are ignored, so CR LF works too. A CR alone doesn't end a line: one that's anywhere else, even
in a comment, is a mistake, and the list is refused with that line's number.

| Command | What it does |
|-|-|
| `screen W H` | Comes first. Each side is from 1 to 16384. |
| `fill MODE COLOR X Y W H` | Paints a rectangle. |
| `polygon MODE COLOR X Y X Y X Y …` | Paints the pixels whose centers are inside, by the even-odd rule. A center that's on an edge counts as being to its right. |
| `texture NAME W H` | Names some pixels. H lines follow, each with W colors. |
| `image MODE NAME X Y` | Draws a texture, unscaled. |
| `image MODE NAME X Y W H FROM_X FROM_Y` | Draws the part of a texture that starts at FROM_X, FROM_Y. |
| `screen-copy X Y W H FROM_X FROM_Y` | Copies a part of the screen to X, Y. The two may overlap. |
| `clip X Y W H` | Limits painting to a rectangle, within any clips before it. |
| `unclip` | Undoes the latest clip. |
| `layer OPACITY X Y W H` | Opens a layer, which fades all that's drawn in it as one. |
| `unlayer` | Closes the latest layer. |

Numbers are whole, and fit in 32 bits with a sign. X runs right and Y runs down, from 0. A COLOR is
`RRGGBB` or `RRGGBBAA` in hex, and isn't premultiplied. The screen is opaque. MODE is `copy`, which
stores the color and ignores its alpha, or `blend`, which sets each channel to
`(paint * alpha + screen * (255 - alpha) + 127) / 255`.

## Layers

`layer` remembers the pixels of its rectangle, and operations then draw on the screen as usual.
`unlayer` blends what's now there over what was remembered, with OPACITY, from 0 to 255, as alpha.
- The rectangle is cut to the screen and the current clips, and clips all that's in the layer.
  `unlayer` undoes any clips that were opened inside. It's a mistake to `unclip` one from outside.
- A screen copy inside reads anywhere on the screen, with the open layers' paint at full strength.
- Every layer has to be closed. Up to 64 may be open at once, with up to 268,435,456 pixels in all
  after cutting.

A layer's contents are trimmed as usual. This is what becomes of the layer:

| Opacity | Result | The pixels that it wastes |
|-|-|-|
| 0 | It's `dropped` with all that's in it. | All of its own, and all of its contents'. |
| 255 | It's `unwrapped`. Its contents stay clipped, and hide like any other paint. | All of its own. |
| Any other | It's `dropped` if nothing remains in it, and `folded` if it can be. Otherwise it's `shrunk` to the smallest rectangle around what its contents write, or `kept`. | All of its own if it's folded. Otherwise, those that are covered before they're read, and those where its contents paint nothing but waste. |

What's beneath a translucent layer shows through it, so opaque paint inside doesn't hide that. In
the report and the heat map, a layer with its `unlayer` is one operation, which writes and blends
each pixel of its rectangle once. Its contents count separately.

demo/fading-dialog.txt has a layer at 0, one at 255, and a dialog that's half faded in:

    tmp/overdraw render demo/fading-dialog.txt -o tmp/fading.png
    tmp/overdraw trim demo/fading-dialog.txt -o tmp/trimmed.txt --top 3

                       recorded  trimmed
    operations               20       47
    pixels written    2,555,143  965,663
    pixels blended    2,546,503  508,663
    writes per pixel       6.39     2.41

    Painted for nothing: 1,589,480 (62.2%)

    Worst offenders:
    line  operation  painted   wasted    saved  result     label
       5  layer      400,000  400,000  400,000  unwrapped  page
      16  layer      400,000  400,000  400,000  dropped    closed menu
      21  layer      400,000  337,600  337,600  shrunk     fading dialog

### Folding

If all that remains in a translucent layer is one of your fills or polygons, whole or in pieces, the
layer goes and the paint is blended in its place. So this:

    layer 100 0 0 20 10  # scrim
    fill blend 000000 0 0 20 10
    unlayer

becomes `fill blend 00000064 0 0 20 10  # scrim`.
- The paint keeps its color, pieces and clips. Its alpha becomes `(alpha * opacity + 127) / 255`.
  Paint in `copy` mode counts as having alpha 255.
- It keeps its own label, or takes the layer's if it has none.
- Inner layers are folded first, and each then counts as its paint.
- A layer that's left with an image, a screen copy, or two or more operations isn't folded.
- In the report, the layer wastes and saves all of its own pixels. Its paint's row and the heat map
  are as they would be without folding.
- Paint whose folded alpha is 0 goes. It and the translucent layers that held only it are `dropped`,
  and waste and save all their pixels. A layer around those is judged by what else it holds.

**A layer isn't folded if that could change a pixel.** Opaque paint and paint in `copy` mode always
fold. But a layer over translucent paint rounds twice where the folded paint rounds once, so the two
usually differ by 1 over some colors. Such paint is folded only if they agree over every color,
which is rare. The same goes for a second layer around paint that's already been folded.

## Files and exit codes

The program exits with 1 for a mistake in the list, 2 for bad arguments or an unreadable file, and 3
if it couldn't write its output. Each output file is replaced whole or not at all.

Any of the files may be a pipe. If an output is standard output, the report goes to standard error:

    tmp/overdraw trim <(zcat frame.gz) -o /dev/stdout | gzip > trimmed.gz

A plain file or a pipe can't be named twice, but a character device such as a terminal can. So
`-o /dev/null --heat-map /dev/null` prints only the report and the legend, and a list can be pasted
into `trim /dev/stdin -o /dev/stdout`.

If a plain file's size or modification time changes while it's read, both commands say "the list
changed while it was read", write nothing and exit with 2, even if the list has a mistake too.

## Limits

**A trimmed list writes no more pixels, but can be slower to draw.** One list of 100 translucent
area charts under opaque bars is cut into 1,976 operations. It renders in about 1.0 s trimmed, and
0.7 s as recorded. A higher cost makes fewer pieces: at `--op-cost 512` it's cut into 228.

**Each piece of a polygon repeats all its corners.** So at `--op-cost 0`, a chart of 37 KB under 15
slanted stripes became 182 MB.

**A list with a lot of translucent paint under many small shapes, such as text, has fewer holes cut
out.** Paint that hides nothing shares an allowance of a few seconds for finding holes, from the end
of the list backward. That means translucent fills and polygons, images that are mostly not opaque,
and all that's in a translucent layer. Once it's spent, such paint is still dropped or shrunk, and
cut around holes from about 128 by 128 pixels up, but seldom around smaller ones. The allowance
counts work and not time, so a list always gives the same result. It doesn't change `wasted`, and
doesn't apply to other paint or at `--op-cost 0`.

**Standard input can't be read if it's a socket,** as Node's pipes are. The program then exits with
2, so save the list to a file and name that.

**A recording that comes through a pipe can't be protected.** The program can't tell which file it
came from, so `trim <(zcat frame.gz) -o frame.gz` overwrites it.

**A list doesn't mark its end.** So a recording that was cut short is trimmed as far as it goes,
with no warning, if its last line still makes sense and no layer is open.

**Some changes to a recording during the read go unnoticed:**
- A change is missed if it keeps both the size and the time. That can happen within a tick of the
  disk's clock (a few milliseconds, or 2 s on FAT), through a memory mapping, or if a program puts
  the time back.
- A rewrite that began before the read is missed if it's paused, or in one long write, for all of
  it.
- Any change is missed if the file comes through a pipe.

So have your recorder write a new file, and rename it over the old. That's always read whole.

## What's proved, and what's tested

src/spec/meaning.stet says what a list draws, a pixel at a time. These are proved of trimming, for
every list, with layers or without, and every `--op-cost` (src/spec/rules.stet has the exact
claims):
- The trimmed list draws exactly the same pixels, whatever was on the screen before.
- It writes no pixel more often than yours does.
- Paint is kept unless opaque paint or a screen copy covers it later. So translucent paint hides
  nothing, and nor does paint in a later layer whose opacity is below 255. Paint that does nothing
  needn't be kept: clear paint that's blended, a pixel copied onto itself, all in a layer at 0,
  and a fill or a polygon whose folded alpha is 0. That last may only go with its whole layer, if
  each of its folds is exact and all else in that layer is covered or is let go in these ways too.
- Wherever a translucent layer is seen, what's beneath it has the color that it had in your list.
  This leaves out layers that are inside a folded one, or one whose paint folds to alpha 0.
- Each pixel that a remaining screen copy reads has the color that it had at that point in your
  list, even if it's covered afterward.
- No fill, polygon, image or screen copy is left that opaque paint wholly covers before it's read
  or shown. Nor is any that blends only clear paint. That goes for folded paint too.
- Nothing that's wholly opaque is still blended.
- A layer at 0 goes with its contents, and none at 255 is left. Each remaining layer keeps its
  opacity and is in one piece. It holds all that its contents write, and some of that is read or
  shown after it.
- A folded layer leaves no `layer` or `unlayer`. All that's left of it is blended pieces of one fill
  or polygon, with the same color and shape.
- A translucent layer that's left with just one fill or polygon is folded, unless that would change
  a pixel over some color.

Those proofs include the cutting, the search for holes and the bitmap. These are proved too:
- `render` works out the pixels that src/spec/meaning.stet describes, with the blend formula above
  for paint and for layers.
- A polygon paints just the pixels that the even-odd rule gives, once each, and a clip never changes
  which of its other pixels are painted. That's proved within the box around its corners. Working
  out that box is only tested.
- The overlap of two rectangles, as of a fill and its clip, has exactly the pixels in both.
- A line is refused for a stray CR just when something other than a CR follows one, whatever else is
  wrong with that line. CRs at a line's end never change what's read from it.
- No output is saved until the system has said that it isn't the file that the list was read from,
  or that it's a character device. That can't protect a recording that comes through a pipe, and
  another program could swap in a link after the check.
- The report isn't printed on standard output if that's the recording or an output, unless it's a
  device such as a terminal. Standard error isn't checked, so keep it apart from those files.

**Where the proofs stop.** Those about pixels begin after your list has been read, and end before
the result is written as text or as a PNG. `trim` doesn't replay the file that it writes. The proofs
are about runs that finish, so they don't rule out a crash or a very slow run. Some things are
checked on every run instead: that areas, indexes and arithmetic stay in range, that operations are
in the order of their lines, and that layers are closed and have clipped their contents.

The rest is only tested. The tests check:
- how a list is read, from splitting the file into lines to applying its clips and the limits on
  layers, and how one is written back out
- that a list with mixed line ends is read whole or refused with no file written, and that LF and
  CR LF give the same trimmed list, report and pictures
- the numbers in the report, and the heat map
- the labels, and that folded paint has just the formula's alpha and the same pieces as before
- how much is saved: which holes are cut out, that each extra piece pays for itself, and that a
  layer is as small as it can be
- how long it takes, and which paint the allowance for finding holes applies to
- the messages and exit codes, the PNG encoder, and that an output is replaced whole or not at all
- that links to the recording are recognized, that one output can't replace the other, and that a
  device may be named twice
- that a recording that changes while it's read is refused, with the outputs left as they were
- that pipes give the same bytes as plain files.

Two models that share no code with the program check it from text to text, on a screen that starts
out full of leftovers. src/model.tests works a pixel at a time, on generated lists of up to 40
commands and 140 by 70 pixels, and on small screens with layers up to four deep. It checks the rules
above, which layers fold, the counts of waste and the heat map's counts. test/helpers/model.py
checks the picture, the writes, the report's totals and the heat map on lists of up to 1,500
operations and 1920 by 1080 pixels, in which hundreds are split at the default cost, and on two of
up to 400 operations with layers. Larger lists, up to the largest screen and the most layers, are
only compared by `render`. Scripts read the PNGs back with Python's zlib.

## Speed

These are times to trim a list for a 3840 by 2160 screen:

| List | Time |
|-|-|
| A million fills of up to 100 pixels a side | under 1 s |
| A million fills of up to 2,000 a side, half of them opaque | 3 to 6 s |
| The same, all translucent | about 1 s |
| Those under a thousand small opaque dots | 5 to 10 s |
| 10,000 such translucent fills, or 100 of the whole screen, under a page of text | 2 to 6 s |
| 100,000 polygons | 1 to 2 s |

The lists under dots and text use up the allowance for finding holes. At `--op-cost 0` there's no
such limit, so they can take more time and memory than you have.

The largest screen takes 3 to 5 s and 2 GB with a heat map, but most of a minute if its background
has to be cut around thousands of long, thin shapes, and about 20 s with a thousand translucent
fills under a million dots. `render` paints every pixel, so it takes far longer on a wasteful list.

A polygon's sides are only followed where they're on the screen and inside its clips. So a waveform
of 3 million corners that's mostly off the screen takes under a second, to trim or to render, and a
jagged polygon of 100,000 corners that's drawn in 135 clipped tiles takes 1 to 5 s.

A layer takes time by its own size. Trimming 100,000 layers of 20 by 20 pixels takes about 0.4 s,
and one that fills a 3840 by 2160 screen takes about 2 ms. `render` needs 4 more bytes for each
pixel of the open layers, so up to 1 GB.

Folding opaque paint takes no time to speak of. Trying translucent paint over every color takes up
to about 2 µs for each layer that holds nothing else, and usually ends at one of the first few.

## Finding your way in the code

| Where | What's there |
|-|-|
| src/main.stet | It has the command line, and all that touches files. |
| src/parser.stet, src/writer.stet | They read and write a list. |
| src/trim.stet | It goes through a list backward, and decides what becomes of each layer. |
| src/walk.stet, src/cutting.stet | They work out which pieces of one operation are needed. |
| src/replay.stet | It draws a list, for `render`. |
| src/spec | It says what a list draws, and spells out the rules that `trim` claims. |
| src/proofs | It shows why those rules hold. Its README.md says how the files fit together. |
| src/end_to_end | These tests run the whole command on a simulated machine. |
| test | These scripts run the built program. They share the code in test/helpers. |

Nothing in src/spec or src/proofs is built into the program. To check a change, run
`stet prove --thorough` and then `stet test --thorough --scripts`. The scripts need `--thorough`,
since without it they get a build that's too slow for their time limits.
