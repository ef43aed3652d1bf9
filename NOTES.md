# Notes

## Open questions
None.

## Rules that must always hold
1. The trimmed list draws exactly the same pixels as mine, whatever was on the screen before.
2. The trimmed list writes no pixel more often than mine.
3. Translucent paint never counts as hiding what lies beneath it. Nor does a translucent layer:
   wherever it's seen, what was drawn beneath it is kept, however opaque the paint inside it.
4. Whatever a later screen copy reads is still there when it reads it, even if it's covered
   afterward.
5. No operation is left that opaque paint wholly covers before it's read or shown, and no paint
   that's wholly clear, folded or not. Nothing wholly opaque is still blended.
6. The heat map and the report count what my list really paints.
7. A list that can't be understood is refused with its line number, and my recording is never
   overwritten. But one that comes through a pipe can't be protected, since the program can't tell
   which file it came from.
8. The report never ends up in my recording or in an output, unless I send standard error there.
9. A carriage return never makes an operation vanish: my list is read whole, or refused with its
   line number. LF and CR LF give the same trimmed list, report and pictures.
10. A folded layer leaves no `layer` or `unlayer` in the trimmed list, and costs no writes of its
    own.
11. A recording whose size or modification time changes while it's read is refused, and my outputs
    are left as they were.

## Other rules
These are the ones that neither SPEC.md nor README.md gives.

### Reading a list
- A texture is given before its first image, and no two have the same name.
- Where an image's or a screen copy's source lies outside the texture or the screen, nothing is
  painted. A clip limits what a screen copy writes, and not what it reads.
- A clip may still be open at the end of the list. An `unclip` with no clip to undo is a mistake.
- Every layer counts toward the limits on open layers and their pixels, whatever its opacity.
- Reading stops at a list's first mistake, so no later one is reported, and nor is a later change to
  the file. On one line, a stray carriage return comes before any other mistake. A texture's missing
  rows are only noticed at the end of the list. Last comes a layer that's never closed, which is
  reported at the innermost one.

### Trimming
- Translucent paint hides nothing in `copy` mode either, although its color is stored.
- A screen copy that's never seen is dropped, and keeps nothing that it would have read. Any other
  is shrunk to one rectangle and never split. All that this rectangle reads is kept, and isn't
  reported as wasted, even where its middle is covered.
- An extra piece of a polygon has to save `--op-cost` pixels for each of the polygon's corners.
- Each layer is judged alone, and is never split or merged. One at opacity 0 hides and keeps
  nothing. Whether a translucent one folds exactly doesn't depend on what my list draws beneath it
  or over it, or on the layers around it. Only paint that's folded has a folded alpha, so two faint
  fills in one layer stay, and so does faint paint whose own layer can't be folded exactly.
- Paint beneath a translucent layer is wasted only where it's covered after the layer, and no
  remaining screen copy needs it. A copy of opaque paint in its own layer doesn't need it.

### What's written
- The trimmed list keeps labels, and drops other comments and unused textures. A comment on an
  `unlayer` isn't a label, and a layer that's unwrapped gives its label to nothing.
- The trimmed list's only clips are around single polygons, since other operations have theirs
  applied to their rectangles.
- Blending a clear pixel, or copying a pixel onto itself, counts as a write, and as a wasted one.
- Offenders are ranked by wasted pixels, and then by line. One that wastes none isn't listed. A
  layer at 255 is `unwrapped` even if nothing remains of it, as inside a layer at 0.

### Files
- The list is saved before the heat map, and the report is printed last.
- The report also goes to standard error if standard output is the recording, or if the system can't
  tell. It always stays on standard output if that's a terminal or /dev/null.
- A plain file or a pipe that's named twice, even through a link, is refused before anything is
  written. But if one output is a link to the other, and that doesn't exist yet, the list is saved
  and only the heat map is refused.
- The only devices that can be outputs are terminals and /dev/null, which can't be named by a link.
  Any other gives exit code 3, whether it's named once or twice.
