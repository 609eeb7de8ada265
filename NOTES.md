# Notes

## Open questions about the spec
- **In rule 8, what is each step a patch on?** It's taken to be its nearest current or bookmarked
  ancestor, or else the protected step before it, since a file can store nothing else. So if the
  defaults are bookmarked and a preset isn't, each bookmarked variation of that preset counts as a
  large patch, and takes that much once the preset is pruned. Bookmarking the preset avoids it. The
  alternatives are a new file format, or to keep such a step ahead of newer ones.
- **Does the size limit count the copy?** It's taken to bound each file. Pruning writes a second
  file and renames it over the first, so for a moment the disk holds up to twice the limit.
- **What if dropping abandoned branches isn't enough?** The spec only protects the current step and
  bookmarks, so the oldest of the other steps go next.
- **Must a long history stop pruning at the very first step that frees enough?** Dropping a step can
  make the file larger, since snapshots move, so only trying every count is sure to find the first.
  That's done while it takes a few milliseconds: up to about 1,000 steps, or 240 with 4 KiB of
  parameters. A longer history stops where one step fewer wouldn't do, which may not be the first.
  On random histories of 1,500 steps, 2% of prunings went too far, by up to 167 steps.
- **How much should survive a faulty disk?** The spec only speaks of crashes. One bad bit in a copy,
  which is most of the file, loses everything, and losing the file's last sector can take back 20
  saves with no error. The alternative is to store the sound and the count of saves twice.
- **May the package ask its users to grant `Random`?** It does. A power cut can expose a deleted
  file's sectors, and only a random stamp tells them apart if both files began alike. The
  alternative is for each `Storage` provider to supply the number.
- **What are "parameter bytes"?** They're taken to be one block of a fixed size, which the plugin
  lays out as it likes.
- **Should the package open real files?** The spec speaks of a simulated disk, so it only has a
  port and that disk. A provider for real files is in demo/.

## Rules that must always hold
1. Going back to a step gives me exactly the bytes that it had, and does so quickly.
2. After a crash or a power cut, I get my last save, or the one that was under way, and never a mix.
3. Pruning never takes the step that I'm on, or one that I bookmarked.
4. The file never outgrows its limit. A save is refused as full only if my current and bookmarked
   steps alone don't fit, along with a drag that's under way, and a refusal costs me nothing.
5. Editing after an undo keeps the branch that I left.
6. One drag of a knob is one step.
7. When a save succeeds, the disk that I saved to reopens at that save, until something else writes
   there.
8. Bookmarks that differ a little take little room. A save is never refused if the limit has room
   for the first current or bookmarked step stored whole, three times the others and any drag stored
   as patches, and the file's fixed parts and marks.
9. No file can make the package panic.

## Other rules
- An edit or a drag that leaves the bytes as they were makes no step.
- `set`, `undo`, `redo` and `jump` end a drag first. A save or a bookmark doesn't, and until the
  drag ends, the current step is the one that it began from.
- A drag that was saved partway reopens as a finished step. Its bytes count toward what has to fit.
- Redo retraces the undos since the last edit or jump, and after that takes the newest child.
- A step is abandoned if neither undo nor redo can reach it and it doesn't lead to a bookmark.
- Abandoned branches are pruned from their tips, starting with the one that was extended least
  recently. Pruning stops once a quarter of the room that protected steps don't need is free.
- Snapshots move only when a save runs out of room. They then go as near the root as will do, if
  that makes the protected steps smaller or is the only way to fit.
- If a step's parent is pruned, undo goes to its nearest ancestor that's left.
- A saved step's id is never reused. Ids of steps that a crash or damage lost may be.
- A history that has run out of ids can still be edited. It can't be saved again, even after an undo.
- Only a save prunes, so unsaved steps take up memory without a limit.
- A save with nothing new writes nothing, unless it's the first, follows a disk error or finds
  another file. It still looks at the disk, so it can fail.
- A real folder that's opened again is the same disk. A new mode or link counts as a change to its
  file. If the folder itself has gone, a save fails and doesn't make it again.
- The limit is under 4 GiB, and isn't stored. A larger file opens, and the next save shrinks it.
- An empty file counts as missing. One that's cut short after its first save looks like a crash, so
  it opens at an earlier save with no error.
