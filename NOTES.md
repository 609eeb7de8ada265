# Notes

## Open questions about the spec
- **In rule 8, what is each step a patch on?** It's taken to be its nearest current or bookmarked
  ancestor, or else the protected step before it, since a file can store nothing else. So if the
  defaults are bookmarked and a preset isn't, each bookmarked variation of that preset counts as a
  large patch, and takes that much once the preset is pruned. Bookmarking the preset avoids it. The
  alternatives are a new file format, or to keep such a step ahead of newer ones.

## Rules that must always hold
1. Going back to a step gives me exactly the bytes that it had, and does so quickly.
2. After a crash or a power cut, I get my last save, or the one that was under way, and never a mix.
3. Pruning never takes the step that I'm on, or one that I bookmarked.
4. The file never outgrows its limit. A save is refused as full only if my current and bookmarked
   steps alone don't fit, along with a drag that's under way, and a refusal costs me nothing.
5. Editing after an undo keeps the branch that I left.
6. One drag of a knob is one step.
7. When a save succeeds, the disk that I saved to reopens at that save, until something else writes
   there.
8. Bookmarks that differ a little take little room. A save is never refused as full if the limit has
   room for the first current or bookmarked step stored whole, three times the others and any drag
   stored as patches, and the file's fixed parts and marks.
9. No file can make the package panic.

## Other rules
- The parameters are one block of bytes of a fixed size, which the plugin lays out as it likes.
- An edit or a drag that leaves the bytes as they were makes no step.
- `set`, `undo`, `redo` and `jump` end a drag first. A save or a bookmark doesn't, and until the
  drag ends, the current step is the one that it began from.
- A drag that was saved partway reopens as a finished step. Its bytes count toward what has to fit.
- Redo retraces the undos since the last edit or jump, and after that takes the newest child.
- A step is abandoned if neither undo nor redo can reach it and it doesn't lead to a bookmark.
- Abandoned branches are pruned from their tips, starting with the one that was extended least
  recently. The oldest unprotected steps go after them.
- Pruning stops once a quarter of the room that protected steps don't need is free. Past about 1,000
  steps, or 240 with 4 KiB of parameters, it may stop wherever one step fewer wouldn't do.
- Snapshots move only when a save runs out of room. They then go as near the root as will do, if
  that makes the protected steps smaller or is the only way to fit.
- If a step's parent is pruned, undo goes to its nearest ancestor that's left.
- A saved step's id is never reused. Ids of steps that a crash or damage lost may be.
- A history that has run out of ids can still be edited, but not saved, even after an undo.
- Only a save prunes, so unsaved steps take up memory without a limit.
- A save with nothing new writes nothing, unless it's the first, follows a disk error or finds
  another file. It still looks at the disk, so it can fail.
- A real folder that's opened again is the same disk. A new mode or link counts as a change to its
  file. If the folder itself has gone, a save fails and doesn't make it again.
- The limit bounds each file, so while a copy is written the disk holds up to twice as much.
- The limit is under 4 GiB, and isn't stored. A larger file opens, and the next save shrinks it.
- An empty file counts as missing. One that's cut short after its first save looks like a crash, so
  it opens at an earlier save with no error.
- A disk that spoils synced bytes is owed only what README.md says about damage.
- The package asks for `Random`, and opens no real files itself. That provider stays in demo/.
