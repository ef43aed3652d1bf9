# Notes

## Open questions
None.

## Rules that must always hold
1. The trimmed list draws exactly the same pixels as mine, whatever was on the screen before, with
   layers or without.
2. The trimmed list writes no pixel more often than mine, with layers or without.
3. Translucent paint never counts as hiding what lies beneath it.
4. Whatever a later screen copy reads is still there when it reads it, even if it's covered
   afterward.
5. No operation is left that opaque paint wholly covers before it's read or shown, and no paint
   that's wholly clear, folded or not. Nothing wholly opaque is still blended.
6. The heat map and the report count what my list really paints.
7. A list that can't be understood is refused with its line number, and my recording is never
   overwritten.
8. The report never ends up in my recording or in an output, unless I send standard error there.
9. A carriage return never makes an operation vanish: my list is read whole, or refused with its
   line number.
10. A list gives the same trimmed list, report and pictures whether its lines end in LF or in CR LF.
11. Wherever a translucent layer is seen, what was drawn beneath it is kept, however opaque the
    paint inside it.
12. A folded layer leaves no `layer` or `unlayer` in the trimmed list, and costs no writes of its
    own.
13. A recording whose size or modification time changes while it's read is refused, and my outputs
    are left as they were.

## Other rules
- A recording is in the text format that README.md gives, and needn't mark its end.
- Translucent paint hides nothing in `copy` mode either, although its color is stored.
- Where an image's or a screen copy's source lies outside the texture or the screen, nothing is
  painted. A clip limits what a screen copy writes, and not what it reads.
- A clip that's still open at the end of the list is fine, but a layer isn't. An `unclip` with no
  clip is an error, and so is one inside a layer that has no clip of its own.
- Only a list's first mistake is reported. On one line, a stray carriage return comes before any
  other. A texture's missing rows are only noticed at the end of the list, so they come after those.
  Last comes a layer that's never closed, which is reported at the innermost one.
- Reading stops at a list's first mistake, so a change to the file after that isn't reported.
- A texture is given before its first image, and no two have the same name.
- Blending a clear pixel, or copying a pixel onto itself, counts as a write, and as a wasted one.
- A screen copy that's never seen is dropped, and keeps nothing that it would have read.
- A screen copy is shrunk to one rectangle and never split. All that this rectangle reads is kept,
  and isn't reported as wasted, even where its middle is covered.
- An extra piece of a polygon has to save `--op-cost` pixels for each of the polygon's corners.
- An image with some translucent pixels has its opaque parts copied only where they're large enough
  to pay for the extra pieces.
- A layer at opacity 0 goes with all that's in it, and hides and keeps nothing. At 255 only the
  layer goes. Any other is dropped if nothing remains in it, folded if it can be, and otherwise
  shrinks around the pixels that its remaining contents write. It's never split or merged.
- A translucent layer is folded if all that remains in it is one fill or polygon, and the folded
  paint gives the same pixel as the layer over every color. Each layer is judged alone, from the
  innermost out, whatever my list draws beneath it or over it.
- Folded paint is blended, with alpha `(alpha * opacity + 127) / 255`, where `copy` mode counts as
  alpha 255. If that's 0, it's `dropped` with the translucent layers that held only it.
- Only paint that's folded has a folded alpha. So two faint fills in one layer stay, and so does
  paint in a layer that can't be folded exactly, however faint the layers around that are.
- Folded paint with no label takes that of the innermost folded layer around it that has one. Its
  row in the report still shows its own.
- Paint beneath a translucent layer is wasted only where it's covered after the layer, and no
  remaining screen copy needs it. A copy of opaque paint in its own layer doesn't need it.
- A layer with its `unlayer` is one operation, which writes and blends each of its pixels once. At 0
  or 255, or if it's folded, it wastes them all. Otherwise it wastes those that are covered before
  they're read, and those where nothing inside it paints anything but waste.
- A layer at 255 is reported as `unwrapped` even if nothing remains of it, as inside a layer at 0.
- Every layer counts toward the limits of 64 open layers and 268,435,456 open pixels, whatever its
  opacity. An opacity that isn't a 32-bit whole number is refused as any other bad number is.
- A layer takes time by its own size, and not the screen's.
- A comment on an `unlayer` isn't a label.
- The trimmed list keeps labels, and drops other comments and unused textures. Its only clips are
  around single polygons, since other operations have theirs applied to their rectangles.
- Offenders are ranked by wasted pixels, and then by line. One that wastes none isn't listed.
- Each output file is replaced whole or not at all. The list is saved before the heat map, and the
  report is printed last, on standard output.
- The report also goes to standard error if standard output is the recording, or if the system can't
  tell. It always stays on standard output if that's a terminal or /dev/null.
- An output that is the recording or the other output, even through a link, is refused before
  anything is written, unless it's a character device. But if one output is a link to the other, and
  that doesn't exist yet, the list is saved and only the heat map is refused.
- The only devices that can be outputs are terminals and /dev/null, which can't be named by a link.
  Any other gives exit code 3, whether it's named once or twice.
- The screen's limit of 16384 isn't from SPEC.md. It stops one line from asking for more memory than
  a machine has.
