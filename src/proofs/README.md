# How the proof of `trim` fits together

Nothing in this folder or in ../spec is built into the program. ../spec says what's claimed, so it
has to be read to be trusted. This folder only has the reasons, and `stet prove` checks those.

Each recorded operation leaves a *group* of pieces, which may be empty, and the trimmed list is the
groups joined in order. Folding changes colors, which makes it hard to reason about along with the
rest. So the proof follows two sets of groups: the real ones, and the `unfolded` ones that there
would be if no layer were folded.

Each file builds on those above it.

| File | What it shows |
|-|-|
| one_paint.stet | The pieces of one operation draw what it does, wherever that isn't hidden later. |
| before_folds.stet | If each unfolded group is valid, the whole list keeps the rules. |
| ranges.stet | Valid unfolded groups can be put together from the end of the list backward. |
| one_fold.stet | Folded paint draws and hides just what its layer did. |
| after_folds.stet | The real groups are so like the unfolded ones that they keep the rules too. |
| vanishing.stet | The only paint to go with a translucent layer is waste, or has a folded alpha of 0. |
| steps.stet | Each step that ../trim.stet takes keeps all of the above true. |
| conclusion.stet | Once the whole list is done, each rule in ../spec/rules.stet holds. |
