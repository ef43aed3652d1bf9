# Reviews

## 2027-01-09, at e5623ac
No wrong pixel, wrong count or crash was found. One kind of list is far too slow to trim.

### What was tried
- 15,000 random lists with every command, nested layers and the ends of the 32-bit range, against a
  new model. It checked the pixels on a random starting screen, the writes to each pixel, the
  report's totals and waste, the heat map, `render`, and that each layer is as small as it can be.
  Each result was also trimmed again. All agreed, and the owner's cases pass.
- About 30 large lists at 3840 by 2160, most also at `--op-cost 0`: hatching, rings, charts, text,
  dithering, a million fills, 300,000 textures and 10,000 layers that fill the screen.
- Odd text: a byte order mark, control characters in labels, Latin-1, and files cut short.
- Odd files: a full disk, a closed standard output, the recording as an output under other names,
  and the program piped into itself.

### Bugs
**1. Trimming takes minutes if many translucent fills lie under text.** This writes a list of
1.6 MB, like a density plot of 10,000 rectangles under a page of underlined text:

```python
import random
r = random.Random(1)
print("screen 3840 2160")
for i in range(60):  # 60 letters of 10 by 16, each a few strokes with soft edges
    xs, ys = r.sample(range(1, 8), 2), r.sample(range(2, 14), 2)
    print(f"texture g{i} 10 16")
    for y in range(16):
        ink = lambda x: 1 < y < 14 and 0 < x < 9 and (x in xs or y in ys)
        print(*("000000" if ink(x) else "00000080" if ink(x - 1) else "00000000" for x in range(10)))
for _ in range(10_000):
    print("fill blend 2060c020", r.randrange(3840), r.randrange(2160), r.randint(1, 2000), r.randint(1, 2000))
for y in range(0, 2160, 18):
    for x in range(0, 3840, 10):
        print(f"image blend g{r.randrange(60)} {x} {y}")
    print(f"fill blend 000000 0 {y + 17} {r.randint(300, 3840)} 1")
```

- **Right answer:** a trimmed list in seconds. README.md gives about 6 s for a million fills of this
  size on this screen, and warns of "most of a minute" only on the largest screen.
- **What it did:** `trim` took 71 s, to save 2.4% of the writes. `render` draws the whole list in
  4 s, and `trim --op-cost 4294967295` takes 0.13 s. The picture is right.
- With more ragged letters it took 137 s. Just 100 translucent fills of the whole screen under those
  letters took 33 s, and 1.3 s to render.
- README.md's 6 s for a million fills also needs many of them to be opaque. They took 15 s if all
  were translucent, and 44 s if the last thousand were small opaque dots. These times, and those in
  the line above, were taken three runs at once, when the million with half opaque took 8 s.

### For the owner to decide
Each of these was seen. All but the last two are described in README.md or NOTES.md.
1. **Most layers that the ticket asks to fold around translucent paint stay.** This is the open
   question in NOTES.md. `fill blend 00000080` in `layer 128` isn't folded, and two `layer 128`
   around an opaque fill lose only the inner one. For black or white paint, 2.6% of the pairs of
   alpha and opacity fold. The clash with SPEC.md is real: over `fdfdfd` the layer gives `bdbdbd`,
   and the ticket's formula `bebebe`. But the layer also stays over a white fill, where both give
   `bfbfbf`. The ticket seems to expect such folds, since it changes old cases 10 and 11 to stop one.
2. **Folding can leave paint that's invisible,** although SPEC.md says that such operations are
   dropped. `layer 1` around `fill blend 00000040 0 0 20 10` becomes `fill blend 00000000 0 0 20 10`.
   Those 200 pixels are still blended, and the report doesn't count them as wasted.
3. **A recording that's cut short can give a wrong picture with no warning.** If a last line of
   `fill copy ff0000 0 0 20 10` loses its final `0`, it's trimmed as a fill one pixel high, and the
   exit code is 0.
4. **Standard error can spoil an output.** With `-o /dev/stdout --heat-map /dev/stderr 2> heat.png`,
   the report is added to the end of the PNG, and the exit code is 0.
5. **A recording that's read through a pipe can be overwritten.** `trim <(zcat frame.gz) -o frame.gz`
   replaces it with the trimmed text, and exits with 0. The program can't know where a pipe's bytes
   came from, but rule 7 in NOTES.md says "never".
6. **`--op-cost 0` can make a huge list from a polygon,** since each piece repeats all its corners.
   A chart of 3,842 corners under 15 diagonal stripes went from 38 KB to 313 MB, and took 500 MB of
   memory, to save 4% of the writes.
