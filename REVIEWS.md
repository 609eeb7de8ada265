# Reviews

## 2027-01-07, at 309614d

Tried through callers that aren't committed, with nothing wrong but what's below:
- 240 random sessions of 5,000 to 20,000 calls, against whole copies of each step. They had
  switches, 52,000 saves that pruned, power cuts and upgrades. Every step's bytes were exact, and
  `(bookmarks + 4) * (size + 32)` always kept the other side.
- A byte flipped, inserted or removed at each place in a file, and runs of 512 zeros.
- Real folders: 60 kills while saving, a second process, links, a file cut short or a folder
  replaced while in use, and a file of 2.4 GB.
- Pruning and upgrading 200,000 steps in six shapes of tree, with 4 KiB and 64 KiB of parameters.

### Bugs

**1. A save is refused as full, or prunes the other side, though the whole history fits.**

Take 4,096 zero bytes and a limit of 16,384.
1. Bookmark step 1. Set the first 4,090 bytes to 7, and bookmark that step, which is 2. For each k
   from 0 to 19, jump to 2, set the four bytes at 4k to 1,2,3,4, and bookmark the new step. Save.
2. Jump to 1. Set the first 100 bytes to 1, and bookmark that step, which is 23. Set the first 4,000
   bytes to 2, and bookmark that step, which is 24. Save. The file has all 24 steps in 12,679 bytes.
3. Undo and redo in turn, and save after each.

Every save should succeed, by rule 4 in NOTES.md, since nothing has been added to steps that fit.
The 218th fails with "the current and bookmarked steps need 16542 bytes, but max_file_size is
16384", and so does a retry. Yet that same history then saves to an empty disk in 12,640 bytes, at
the same limit and with nothing pruned. Reopening the file and saving works too. The user is told to
give up a bookmark for no reason, and nothing more is saved meanwhile.

The same thing loses a sound. In step 2, don't bookmark step 24, and jump to 22 before the save, so
that 24 is the other side. The file has all 24 steps in 12,678 bytes, so 24 should stay: README.md
only lets it go if it doesn't fit. The 219th save of step 3 prunes it, and `switch()` returns false.

It also happens by chance. In 120 random sessions with many bookmarks, 21 of the 23,544 refusals
were of a history that then saved to an empty disk at the same limit.

**2. A file with a byte missing or added opens at an old save with no error, and the next save
destroys the rest.**

Take four zero bytes and a limit of 4,096. For each n from 1 to 50, set byte 0 to n and save. The
file has 1,195 bytes. Remove the byte at offset 43, or insert one there, and open it.

It should fail with `damaged`. README.md says that damage is reported if a whole save follows it,
and 48 do. No crash leaves such a file. Instead it opens with byte 0 at 1, as of the first save. On
a real folder, the next save replaced the file with one of 50 bytes. Removing a byte goes unreported
at 576 of the 1,171 places before the last save, and inserting one at 577. A flipped bit was always
reported. This takes a faulty copy or transfer, so it's rarer than bug 1.

**3. A save is refused at a limit that README.md called enough, if each edit moves scattered
knobs.**

Take 4,096 zero bytes, and bookmark step 1. For each n from 1 to 100, drag the 20 bytes at 0, 16, 32
and so on to n, end the drag, and bookmark the step. README.md said that a patch takes about 6 bytes
more than it changes, so a limit of 4,096 + 3 × 100 × 26 + 35 + 202 = 12,133 should never be
refused. The save fails with `Full`, needing 14,569. With 100 bytes that are 4 apart, the sum gives
36,133, and the save needs 61,204.

Rule 8 in NOTES.md still holds, since those patches are larger than README.md said. This review
corrects that sentence, so there's nothing left to mend.

### For the owner to decide

These all follow README.md and NOTES.md, but could hurt a user. Each was seen.
- **The other side can go without a word.** With 1,000 zero bytes and a limit of 3,000, bookmark
  step 1, set every byte to 2, jump to 1, set every byte to 3 and save. The save succeeds, and that
  sound of 2s is gone. This is the open question in NOTES.md.
- **One bad bit can cost the sound and every bookmark.** The first save after opening rewrites the
  history as one save. With one bit of that flipped, `salvage` fails as `damaged`.
- **A file that's cut short opens with no error.** Half of bug 2's file opens at save 24 of 50, and
  an empty one at the defaults.
- **Ordinary edits can make every bookmark too large.** With 4,096 zero bytes and a limit of 8,192,
  bookmark step 1, set the first 2,000 bytes to 7, and bookmark three four-byte variations of that
  step, but not the step itself. That saves in 6,169 bytes. Go on from the last, changing two bytes
  and saving each time. The 289th save fails with `Full`, needing 10,167. Bookmarking that
  shared step lets it save, in 7,685 bytes, but the user is told to remove a bookmark.
- **Variations that aren't bookmarked may each take a snapshot.** Make the 22 steps that bug 1
  starts with, with no bookmarks and a limit of 65,536. The save prunes 10 of them. With bookmarks,
  all 22 take 8,433 bytes.
- **Leaving the layout out of `start_over` scrambles the sound.** It's saved as layout 0, so the
  next opening converts it again, with no error if the sizes match. With a conversion that swaps two
  knobs, 1,2 came back as 2,1.
- **A save replaces a link to the file.** With demo/real_file.stet, if `history` is a symbolic link,
  it becomes a plain file, and the one that it led to stays at the old save. A linked folder works.
- **An upgrade is up to 20 times slower if every edit follows a switch.** With 64 KiB of parameters
  and a 1 MiB file, opening took 5.2 s, against 0.25 s for steps in a line.

## 2027-01-07, a second review, at bdb3a9f

The code hasn't changed since the review above, so its bugs 1 and 2 are still open. This one looked
elsewhere, through callers that aren't committed, and found nothing wrong but what's below:
- Using the package as README.md says, from a new project: its two whole examples, the real-file
  provider and a C library, each as far as `stet release`.
- Older versions from this repository. 300 sessions with no jumps went just as they did before
  switching was added. Four older versions read today's files alike, and today's reads the files of
  the three from before layouts. The two of those that were given a numbered layout refused it.
- 95,000 files that were cut short, or overwritten in up to three places with noise, their own bytes
  or another history's. The parameters held pieces of the file itself.
- Real folders: an error in each sync, write, rename and removal in turn, a limit on a file's size,
  two folders that share a hard link, and a folder or a link in place of the file or its copy.
- 48 long sessions of comparing sounds, to see how much pruning leaves and how long it takes.
- Parameters of 0 bytes to 2 MiB, limits of 0 and 4 GiB less a byte, an upgrade to layout 65,535 by
  way of an empty block, and the least and greatest offsets and ids.

### Bugs

**1. A program that calls `save` can't be released, not even README.md's first example.**

With stet 20270105-b000e3838:
1. Run `stet new app tool`, and in it remove src/rules.stet, src/main.tests and test/run.sh.
2. Run `stet add DIR audio/undohistory`, and put `may use Random` below its entry in package.stet.
3. Copy README.md's first example to src/main.stet, and run `stet release`.

It should write out/main. SPEC.md asks for a package that other programs import, and this program
follows README.md and has no claims of its own. Instead nothing is built:

```
release: FAILED: the claim at deps/audio.undohistory/proofs/prune.stet:35 isn't proved.
```

It says that it couldn't prove `is_kept.size <= 1 << 48`, and that 35 more claims are held up. It
failed every time, also with `--thorough`, and so did `stet prove` of that program. So did releases
of README.md's example of an update, a program with demo/real_file.stet, and a C library that saves.
So a plugin can be written and tried with this package, but not shipped.

Programs that only edit, or only open, are released, and `stet run` and `stet build` work for those
that save. The gate doesn't notice: `stet prove --thorough` and `stet release` pass in this folder,
and `stet prove deps` passes in the program's. The version at 53646f3 fails in the same way.

### For the owner to decide

These follow README.md and NOTES.md, but could hurt a user. Each was seen.
- **Every save can rewrite the whole file.** With 4,096 zero bytes and a limit of 65,536, bookmark
  step 1, and make four-byte edits until a save prunes. Set every byte to 7, and bookmark 20
  four-byte variations of that step, but not the step itself. Go on from the last until a save
  prunes again. It leaves no free quarter, and the next 300 saves, of one edit each, all copy the
  file. They write 20 MB, against 9 KB if the shared step is bookmarked. With 1 MiB of parameters
  and a limit of 16 MiB, they write 5 GB and take 83 s, against 1 ms.
- **An update can cost nearly all of the undo steps, though it declines none.** With 4 KiB of
  parameters and a limit of 1 MiB, fill the file with small edits, of which every fourth changes
  byte 0. Upgrade with a conversion that adds byte 0 to every byte, as folding a master gain into a
  table would. The first save keeps 760 of the 60,475 steps. With a limit of 16 MiB, opening and
  saving take 1.1 GB of memory.
- **Just listening to old steps can prune some.** With 800 zero bytes and a limit of 65,536, make
  4,500 edits as in TICKET.md's case 8, and save, which takes 59,638 bytes. Undo and redo in turn,
  and save after each. The 311th save prunes 787 steps, though none was added and they all fit.
- **A file whose start is overwritten by another history's can open as that one, with no error,**
  since it looks like that history after a crash. An interrupted copy over the file could leave it.
