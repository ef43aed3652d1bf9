# Reviews

## 2027-01-09, at e5623ac
No wrong pixel, wrong count or crash was found. One kind of list is far too slow to trim.

### What was tried
- 15,000 random lists with every command, nested layers and the ends of the 32-bit range, against a
  new model. It checked the pixels on a random starting screen, the writes to each pixel, the
  report's totals and waste, the heat map, `render`, and that each layer is as small as it can be.
  Each result was also trimmed again. All agreed, and the owner's cases pass.
- About 30 large lists at 3840 by 2160, most also at `--op-cost 0`: hatching, rings, charts, text,
  dithering, a million fills, 300,000 textures and 10,000 layers that fill the screen.
- Odd text: a byte order mark, control characters in labels, Latin-1, and files cut short.
- Odd files: a full disk, a closed standard output, the recording as an output under other names,
  and the program piped into itself.

### Bugs
**1. Trimming takes minutes if many translucent fills lie under text.** This writes a list of
1.6 MB, like a density plot of 10,000 rectangles under a page of underlined text:

```python
import random
r = random.Random(1)
print("screen 3840 2160")
for i in range(60):  # 60 letters of 10 by 16, each a few strokes with soft edges
    xs, ys = r.sample(range(1, 8), 2), r.sample(range(2, 14), 2)
    print(f"texture g{i} 10 16")
    for y in range(16):
        ink = lambda x: 1 < y < 14 and 0 < x < 9 and (x in xs or y in ys)
        print(*("000000" if ink(x) else "00000080" if ink(x - 1) else "00000000" for x in range(10)))
for _ in range(10_000):
    print("fill blend 2060c020", r.randrange(3840), r.randrange(2160), r.randint(1, 2000), r.randint(1, 2000))
for y in range(0, 2160, 18):
    for x in range(0, 3840, 10):
        print(f"image blend g{r.randrange(60)} {x} {y}")
    print(f"fill blend 000000 0 {y + 17} {r.randint(300, 3840)} 1")
```

- **Right answer:** a trimmed list in seconds. README.md gives about 6 s for a million fills of this
  size on this screen, and warns of "most of a minute" only on the largest screen.
- **What it did:** `trim` took 71 s, to save 2.4% of the writes. `render` draws the whole list in
  4 s, and `trim --op-cost 4294967295` takes 0.13 s. The picture is right.
- With more ragged letters it took 137 s. Just 100 translucent fills of the whole screen under those
  letters took 33 s, and 1.3 s to render.
- README.md's 6 s for a million fills also needs many of them to be opaque. They took 15 s if all
  were translucent, and 44 s if the last thousand were small opaque dots. These times, and those in
  the line above, were taken three runs at once, when the million with half opaque took 8 s.

### For the owner to decide
Each of these was seen. All but the last two are described in README.md or NOTES.md.
1. **Most layers that the ticket asks to fold around translucent paint stay.** This is the open
   question in NOTES.md. `fill blend 00000080` in `layer 128` isn't folded, and two `layer 128`
   around an opaque fill lose only the inner one. For black or white paint, 2.6% of the pairs of
   alpha and opacity fold. The clash with SPEC.md is real: over `fdfdfd` the layer gives `bdbdbd`,
   and the ticket's formula `bebebe`. But the layer also stays over a white fill, where both give
   `bfbfbf`. The ticket seems to expect such folds, since it changes old cases 10 and 11 to stop one.
2. **Folding can leave paint that's invisible,** although SPEC.md says that such operations are
   dropped. `layer 1` around `fill blend 00000040 0 0 20 10` becomes `fill blend 00000000 0 0 20 10`.
   Those 200 pixels are still blended, and the report doesn't count them as wasted.
3. **A recording that's cut short can give a wrong picture with no warning.** If a last line of
   `fill copy ff0000 0 0 20 10` loses its final `0`, it's trimmed as a fill one pixel high, and the
   exit code is 0.
4. **Standard error can spoil an output.** With `-o /dev/stdout --heat-map /dev/stderr 2> heat.png`,
   the report is added to the end of the PNG, and the exit code is 0.
5. **A recording that's read through a pipe can be overwritten.** `trim <(zcat frame.gz) -o frame.gz`
   replaces it with the trimmed text, and exits with 0. The program can't know where a pipe's bytes
   came from, but rule 7 in NOTES.md says "never".
6. **`--op-cost 0` can make a huge list from a polygon,** since each piece repeats all its corners.
   A chart of 3,842 corners under 15 diagonal stripes went from 38 KB to 313 MB, and took 500 MB of
   memory, to save 4% of the writes.

## 2027-01-09, at 3a92f25
A second review of the same code, which looked where the first didn't. Again no wrong pixel, wrong
count or crash was found. Another kind of list is far too slow.

### What was tried
- 6,000 random lists of up to 330 by 90 pixels, each at four values of `--op-cost`. Besides the
  pixels and totals, this checked each row of the report against the trimmed list, that waste doesn't
  depend on the cost, that cost 0 saves all the waste of fills, polygons and images, and that extra
  pieces of fills and polygons pay for themselves. Each list was also drawn twice over, and put
  inside a clip and a layer at 255.
- The same lists against the program from before folding (3a70ba9). The output is the same byte for
  byte if nothing folds, and otherwise the paint keeps its pieces, clips and rows.
- 40,000 damaged lists against a new reader of the format. The two always agreed on whether to
  refuse a list and at which line, and the 7,480 that were accepted were trimmed without an error.
- About 35 large lists: scrolling, meshes, graphs, sprites, 4K textures, polygons with millions of
  corners, a million open clips, deep layers, and 300,000 offenders with many ties. An 849 MB PNG
  of the largest screen was read back. README.md's examples give what it says.
- Signals at 45 moments of a run, four runs saving one file at once, a limit on file size, the
  recording replaced while it's read, outputs opened for appending, odd names, terminals and sockets.
  No output file was left half written.

### Bugs
**1. Trimming takes minutes over the part of a polygon that's off the side of the screen.** This
writes a list of 35 MB, like a minute of noisy sound at 48 kHz in an editor that's zoomed in to a
sample for each pixel. Only the first 3,840 samples are on the screen:

```python
import random
r, n = random.Random(1), 2_880_000
print("screen 3840 2160\nfill blend ffffff 0 0 3840 2160")
print("polygon blend 2060c0 0 1080", *(f"{x} {r.randrange(600, 1560)}" for x in range(n)), n, 1080)
```

- **Right answer:** a trimmed list in a second or two. With `n = 4_000` the picture and the report
  are the same byte for byte, and `trim` takes 0.15 s. With the long polygon inside `clip 0 0 0 0`
  it takes 0.25 s, so reading it is quick. README.md's Speed section gives no warning of this.
- **What it did:** `trim` took 110 s, twice, with nothing else running. `render` took 23 s. With
  `n = 1_000_000` they took 36 s and 8 s. The picture is right.
- It needs jagged data: a smooth tone of the same length took 7 s to trim.
- Clips show it too. A jagged polygon of 100,000 corners, drawn once in each of the screen's 135
  tiles of 256 by 256, took 45 s to trim (with up to two other runs going).

### For the owner to decide
Each of these was seen. The first review's bug and its six items are still open.
1. **A trimmed list can be slower to draw than the recording,** at the default cost. This one goes
   from 165 operations to 1,976 to save 11% of the writes, and `render` then takes about twice as
   long (1.4 s against 0.7 s). The promise about writes is kept, but SPEC.md also says "cheaper".

   ```python
   import random
   r = random.Random(1)
   print("screen 3840 2160\nfill blend ffffff 0 0 3840 2160")
   for _ in range(100):  # translucent area charts
       print("polygon blend 2060c020 3840 2160 0 2160", *(f"{i * 3840 // 100} {r.randrange(1000)}" for i in range(101)))
   for x in range(0, 3840, 60):  # opaque bars over them
       print("fill copy 000000", x, 0, 30, 2160)
   ```
2. **A screen copy whose middle is covered keeps invisible paint, and the report doesn't show it.**
   NOTES.md says so. In this list no red pixel is ever seen, but the red fill's 960,400 pixels are
   all still written, and none is counted as wasted:

       screen 1000 1000
       fill blend ff0000 10 10 980 980
       screen-copy 0 0 1000 999 0 1
       fill copy 000000 1 1 998 998
       fill copy 000000 0 999 1000 1
3. **A recording that's rewritten in place while it's read gives a mix of two frames,** with exit
   code 0. Of a million fills, 586,953 came from the old frame and the rest from the new one. A
   recording that's replaced by a rename is read whole.
4. **A list can't be piped in from Node,** although README.md says that any file may be a pipe. Node's
   pipes are sockets, so `spawnSync` of `trim /dev/stdin` with an `input` exits with 2: "it's a pipe,
   a socket or a device that can't be used here". `-` is refused too. Output to a socket works.
5. **Two harmless uses of a device are refused,** with exit code 2. `-o /dev/null --heat-map
   /dev/null`, to see only the report and the legend, gives "the same file". `trim /dev/stdin -o
   /dev/stdout`, to paste a list into a terminal, reads it all and then says "--out would overwrite
   the list".
