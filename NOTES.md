# Notes

## Open questions
- **Which format do recordings have?** SPEC.md names none, so the program has a text format of its
  own, which README.md gives.
- **Does a screen copy that is never seen still keep what it reads?** Here it doesn't. If all that
  a copy writes is covered later, the copy is dropped, and then it reads nothing. A copy that is
  shrunk keeps what its remaining part reads. The pixels are the same either way.
- **What does it mean to copy translucent paint?** Here the screen is opaque, so `copy` stores the
  color and ignores its alpha. That does cover what lies beneath, but SPEC.md says that translucent
  paint never counts as hiding, so it doesn't count.

## Rules that must always hold
1. The trimmed list draws exactly the same pixels as mine, whatever was on the screen before.
2. The trimmed list never writes more pixels than mine.
3. Translucent paint never counts as hiding what lies beneath it.
4. Whatever a later screen copy reads is still there when it reads it, even if it's covered
   afterward.
5. Nothing invisible is left in the list, and nothing wholly opaque is still blended.
6. The heat map and the report count what my list really paints.
7. A list that can't be understood is refused with its line number, and my recording is never
   overwritten.

## Other rules
- Where an image's or a screen copy's source lies outside the texture or the screen, nothing is
  painted. A clip limits what a screen copy writes, and not what it reads.
- A clip that's still open at the end of the list is fine. An `unclip` with no clip is an error.
- A texture is given before its first image, and no two have the same name.
- Blending a clear pixel, or copying a pixel onto itself, counts as a write, and as a wasted one.
- A screen copy is shrunk to one rectangle and never split. All that this rectangle reads is kept.
- An extra piece of a polygon has to save `--op-cost` pixels for each of the polygon's corners.
- An image with some translucent pixels has its opaque parts copied only where they're large enough
  to pay for the extra pieces.
- The trimmed list keeps labels, and drops other comments and unused textures. Its only clips are
  around single polygons, since other operations have theirs applied to their rectangles.
- Offenders are ranked by wasted pixels, and then by line. One that wastes none isn't listed.
- Each output file is replaced whole or not at all. The list is saved before the heat map, and the
  report is printed last, on standard output.
- If standard output is the recording or an output, as with `-o /dev/stdout`, the report goes to
  standard error instead. It stays where it is on a terminal or /dev/null.
- An output that is the recording or the other output, even through a link, is refused before
  anything is written. But if one output is a link to the other, and that doesn't exist yet, the
  list is saved and only the heat map is refused.
- The screen's limit of 16384 isn't from SPEC.md. It stops one line from asking for more memory than
  a machine has.
