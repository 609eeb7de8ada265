# Notes

## Open questions about the spec
None.

## Rules that must always hold
1. Going back to a step gives me exactly the bytes that it had, and does so quickly.
2. When a save succeeds, the disk that I saved to reopens at that save, until something else writes
   there. After a crash or a power cut, I get that save or the one under way, and never a mix.
3. Pruning never takes the step that I'm on, or one that I bookmarked.
4. The file never outgrows its limit.
5. A save is refused as full only if my current and bookmarked steps alone don't fit, along with
   any drag, and a refusal costs me nothing. It's never refused if any of these is so:
   - The limit has room for the first of those steps stored whole, three times the others and any
     drag stored as patches, and the file's header and marks, as README.md counts them.
   - Those steps would fit with their snapshots left where they are. If the other side would fit
     with them that way, it stays too.
   - The history would save to an empty disk.
6. Editing after an undo keeps the branch that I left.
7. One drag of a knob is one step.
8. Switching twice in a row brings back exactly the sound that I had.
9. An update never costs me my sound or a bookmark, even if it fails or the host crashes during it.
   Afterward each step has exactly what the conversions give for its old bytes. It's never converted
   twice, or read as another layout.
10. Bytes that are lost from my file or added to it, up to 16 in all, are reported if a whole save
    follows them. A crash is never called damage.
11. No file can make the package panic.
12. A plugin that follows README.md can be released.

## Other rules
- The parameters are one block of bytes, which the plugin lays out as it likes. Each layout has a
  fixed size, and a number from 0 to 65,535 that the file remembers. No number means 0.
- A version of this package from before layouts opens a file at layout 0, and refuses any other.
- Opening checks for damage, then the file's layout, and then its size. It refuses a newer layout,
  or one that the conversions don't lead up from, and the error gives that layout.
- If two conversions are from one layout, the first is used. Those that a file doesn't need are
  ignored.
- An upgrade ends a saved drag, and then converts each step, even to the same bytes as its parent's.
  Ids, parents, bookmarks, the current step and redo stay, and the new defaults play no part.
- A step that a conversion declines is left out as if it had been pruned. Opening fails if it's
  current or bookmarked, or if any step comes out the wrong size. The error gives the oldest step at
  fault, whichever happened to it.
- An upgrade keeps its steps even beyond the limit, and the file stays as it was until the next
  save. That save replaces it, and may prune or be refused like any other.
- What a history says about its upgrade is about how it opened, so a save doesn't clear it.
- An edit or a drag that leaves the bytes as they were makes no step.
- `set`, `undo`, `redo` and `jump` end a drag first. A save or a bookmark doesn't, and until the
  drag ends, the current step is the one that it began from.
- A drag that was saved partway reopens as a finished step. Its bytes count toward what has to fit.
- The step that a jump leaves, once any drag has ended, becomes the other side. A jump that fails or
  goes to that same step leaves the other side as it was, and so do edits, drags, undo and redo.
- A switch is a jump to the other side, even if that's the current step. With no other side it
  changes nothing, not even a drag.
- Only the latest other side counts. It isn't a bookmark and isn't in the file, so a history has
  none when it opens, is salvaged or starts over.
- Redo retraces the undos since the last edit or jump, and after that takes the newest child.
- Pruning protects the current step, the bookmarks and, if it fits with those, the other side. A
  save is never refused for the other side's sake, and prunes as if there were none instead.
- Forks are tried before the other side is given up, and again without it. They count as protected
  steps in that save alone. A refusal gives the size without them.
- A step is abandoned if neither undo nor redo can reach it and it doesn't lead to a protected step.
- Abandoned branches are pruned from their tips, starting with the one that was extended least
  recently. The oldest unprotected steps go after them.
- Pruning stops once a quarter of the room that protected steps don't need is free. Past about 1,000
  steps, or 240 with 4 KiB of parameters, it may stop wherever one step fewer wouldn't do.
- An upgrade places snapshots afresh. Otherwise they move only when a save runs out of room. They
  then go as far from the root as will do, or as near it, or stay where they are. The save takes the
  first of those that makes the protected steps smallest, unless another is the only way to fit.
  That smallest size is what they need, both for the free quarter and in a refusal.
- If a step's parent is pruned, undo goes to its nearest ancestor that's left.
- A saved step's id is never reused. Ids of steps that a crash or damage lost may be.
- A history that has run out of ids can still be edited, but not saved, even after an undo.
- Only a save prunes, so unsaved steps take up memory without a limit.
- A save with nothing new writes nothing, unless it's the first, follows a disk error or finds
  another file. It still looks at the disk, so it can fail.
- A real folder that's opened again is the same disk. A new mode or link counts as a change to its
  file. If the folder itself has gone, a save fails and doesn't make it again.
- The limit bounds each file, so while a copy is written the disk holds up to twice as much.
- The limit is under 4 GiB, and isn't stored. A larger file opens, and the next save shrinks it.
- An empty file counts as missing. One that's cut short after its first save looks like a crash, so
  it opens at an earlier save with no error.
- A disk that spoils synced bytes is owed only what README.md says about damage.
- The package asks for `Random`, and opens no real files itself. That provider stays in demo/.
