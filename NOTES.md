# Notes

## Open questions about the spec
None.

## Rules that must always hold
1. Going back to a step gives me exactly the bytes that it had, and does so quickly.
2. When a save succeeds, the disk that I saved to reopens at that save, until something else writes
   there. After a crash or a power cut, I get that save or the one under way, and never a mix.
3. Pruning never takes the step that I'm on, or one that I bookmarked.
4. The file never outgrows its limit.
5. A save is refused as full only if my current and bookmarked steps alone don't fit, along with
   any drag, and a refusal costs me nothing. It's never refused if any of these is so:
   - The limit has room for the first of those steps stored whole, three times the others and any
     drag stored as patches, and the file's header and marks, as README.md counts them.
   - Those steps would fit with their snapshots left where they are. If the other side would fit
     with them that way, it stays too.
   - The history would save to an empty disk.
6. Editing after an undo keeps the branch that I left.
7. One drag of a knob is one step.
8. Switching twice in a row brings back exactly the sound that I had.
9. An update never costs me my sound or a bookmark, even if it fails or the host crashes during it.
   Afterward each step has exactly what the conversions give for its old bytes. It's never converted
   twice, or read as another layout.
10. Bytes that are lost from my file or added to it, up to 16 in all, are reported if a whole save
    follows them. A crash is never called damage.
11. No file can make the package panic.
12. A plugin that follows README.md can be released.

## Other rules
Editing
- A `set` that leaves the bytes as they were makes no step.
- `set`, `undo`, `redo` and `jump` end a drag first. A save or a change to the bookmarks doesn't,
  and until the drag ends, the current step is the one that it began from.
- Removing a bookmark that isn't there does nothing.
- Once redo has no undo to retrace, it takes the newest child.
- A saved step's id is never reused. Ids of steps that a crash or damage lost may be.
- A history that has run out of ids can still be edited, but not saved, even after an undo.

Pruning
- Only a save prunes, so unsaved steps take up memory without a limit.
- Saved undos and redos fill the file too, so a save can prune though no step is new.
- Abandoned branches are pruned from their tips, starting with the one that was extended least
  recently.
- Past about 1,000 steps, or 240 with 4 KiB of parameters, a history counts as long, and pruning may
  stop wherever one step fewer wouldn't do.
- If a step's parent is pruned, undo goes to its nearest ancestor that's left.
- Snapshots only move in an upgrade, which places them afresh, or when a save runs out of room. If
  two places for them tie, far from the first step comes first, then near it, and then unmoved.
- The protected steps need the smallest of those three sizes, both for the quarter that's left free
  and in a refusal.

Files
- A save with nothing new writes nothing, unless it's the first, follows a disk error or finds
  another file. It still looks at the disk, so it can fail.
- The limit bounds each file, so while a copy is written the disk holds up to twice as much.
- The limit is under 4 GiB, and isn't stored. A larger file opens, and the next save shrinks it.
- An empty file counts as missing. One that's cut short after its first save looks like a crash, so
  it opens at an earlier save with no error. One whose start is overwritten by another history's
  file can open as that history, for the same reason.
- A disk that spoils synced bytes is owed only what README.md says about damage.
- A real folder that's opened again is the same disk. A new mode or link counts as a change to its
  file. If the folder itself has gone, a save fails and doesn't make it again.
- If the file in a real folder is a symbolic link, a save replaces the link with a plain file.

Updates
- If two conversions are from one layout, the first is used. Those that a file doesn't need are
  ignored.
- An upgrade keeps a step even if it converts to the same bytes as its parent's.
- What a history says about its upgrade is about how it opened, so a save doesn't clear it.
