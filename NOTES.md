# Notes

## Open questions
- **Which format do recordings have?** SPEC.md names none, so the program has a text format of its
  own, which README.md gives.
- **Does a screen copy that is never seen still keep what it reads?** Here it doesn't. If all that
  a copy writes is covered later, the copy is dropped, and then it reads nothing. A copy that is
  shrunk keeps what its remaining part reads. The pixels are the same either way.
- **What does it mean to copy translucent paint?** Here the screen is opaque, so `copy` stores the
  color and ignores its alpha. That does cover what lies beneath, but SPEC.md says that translucent
  paint never counts as hiding, so it doesn't count.

## Rules that must always hold
1. The trimmed list draws exactly the same pixels as mine, whatever was on the screen before.
2. The trimmed list never writes more pixels than mine.
3. Translucent paint never counts as hiding what lies beneath it.
4. Whatever a later screen copy reads is still there when it reads it, even if it's covered
   afterward.
5. Nothing invisible is left in the list, and nothing wholly opaque is still blended.
6. The heat map and the report count what my list really paints.
7. A list that can't be understood is refused with its line number, and my recording is never
   overwritten.
