# Notes

## Open questions about the spec
- **Does the size limit count the copy?** It's taken to bound each file. Pruning writes a second
  file and renames it over the first, so for a moment the disk holds up to twice the limit.
- **What if dropping abandoned branches isn't enough?** The spec only protects the current step and
  bookmarks, so the oldest of the other steps go next.
- **What are "parameter bytes"?** They're taken to be one block of a fixed size, which the plugin
  lays out as it likes.

## Rules that must always hold
1. Going back to a step gives me exactly the bytes that it had, and does so quickly.
2. After a crash or a power cut, I get my last save, or the one that was under way, and never a mix.
3. Pruning never takes the step that I'm on, or one that I bookmarked.
4. The file never outgrows its limit. A save is refused only if my current and bookmarked steps
   alone don't fit, and a refusal costs me nothing.
5. Editing after an undo keeps the branch that I left.
6. One drag of a knob is one step.
