# undohistory

This package gives an audio plugin an undo history that survives a crash or a power cut. The history
lives in one file, which never outgrows a limit that you choose, and it carries over when a plugin
update adds, removes or moves knobs.

Your parameters are one block of bytes, arranged as you like, and their present values are the
*sound*. Each edit, or each whole drag of a knob, makes a *step* with its own id. The step that it
was made from is its *parent*, which is where undo goes. Editing after an undo starts a new branch
and keeps the old one. When the file is full, a save *prunes* it by dropping old steps, but never
the current step or one that you've *bookmarked*.

## Edit, save and reopen

1. Run `stet add DIR audio/undohistory`, where DIR is this folder.
2. Put `may use Random`, indented, below its entry in your package.stet. Each file gets a random
   number, its *stamp*, which tells its saves from another file's.
3. Copy demo/real_file.stet into your src/, and put `audio/` before `undohistory` in its import.
   It's a *provider* of the `Storage` port, which is how the package reaches a disk.
4. Put this in src/main.stet, and run `stet needs --fix` to let it edit the folder `sounds`.

```stet
import audio/undohistory { History }
import audio/undohistory/storage { Storage }
import ./real_file { RealFile }

const defaults = [u8(0); 4]  // These are only used if there's no file yet.
const limit = 1 << 20        // The file may grow to 1 MiB.

fn edit_and_save() {
  with Storage = RealFile.open("sounds") {
    var history = History.open(defaults, limit)
    history.set(2, [10])  // This sets byte 2, as one step.
    for value in 11..=100 { history.drag(2, [u8(value)]) }
    history.end_drag()  // The whole drag is one more step.
    history.save()
  }
}

fn reopen() {
  with Storage = RealFile.open("sounds") {
    var history = History.open(defaults, limit)
    Console.print("{history.parameters[2]}")  // 100
    history.undo()
    Console.print("{history.parameters[2]}")  // 10
  }
}

fn main() {
  edit_and_save()
  reopen()
}
```

Give each instance of your plugin its own folder. Use a history from one thread, and not the audio
thread, since most calls allocate and `save` waits for the disk.

You can save a history to any disk, as for "Save As". If the file there isn't as this history's last
save left it, the save replaces it with the whole history, even if nothing is new. So where two
histories share a disk, the last to save wins. Let one of those saves end before the other begins.

## Choosing a limit

**A limit of `(bookmarks + 3) * (size + 32)` bytes is always enough,** where `size` is that of your
parameters. For 4 KiB and 20 bookmarks, that's 94,944. Whatever the current and bookmarked steps
don't need goes to undo. Bookmarks that differ a little need far less, as the last section explains.

## Calls

| Call | What it does |
|-|-|
| `History.open(defaults, max_file_size)` | It reopens the last save, or starts from the defaults if there's no file. |
| `parameters`, `current`, `bookmarks` | These are the sound, the current step's id and the bookmarked ids. |
| `set(at, bytes)` | It makes an edit as one step. |
| `drag(at, bytes)`, `end_drag()` | All the moves up to `end_drag` become one step. |
| `undo()`, `redo()`, `jump(id)` | They go to another step. |
| `bookmark(id)`, `remove_bookmark(id)` | They keep a step from being pruned, or stop keeping it. |
| `steps()`, `parent(id)`, `parameters_at(id)` | They describe the steps, so that you can draw or preview them. |
| `save()` | It makes everything durable, even during a drag, and returns how many steps it pruned. |
| `History.salvage(defaults, max_file_size)` | It opens a damaged file at the last save before the damage, if any. |
| `History.start_over(parameters, max_file_size)` | It ignores the file, and replaces it at the first save. |

Only `open`, `salvage` and `save` touch the disk.

## When a call fails

Opening or saving fails with `DiskFailed` if the disk does. A failed save leaves the history in
memory as it was.

`save` fails with `Full` if the current and bookmarked steps don't fit, so remove a bookmark and
save again. A lower limit than `Full.needed` may do. It fails with `OutOfIds` after 2^56 steps,
which only a forged file comes near, and then you can keep the sound with `start_over`.

`open` and `salvage` fail with `BadFile` if they can't use the file, and leave it as it was. The
reason is `foreign` if it isn't a history, `damaged` if it has bytes that are wrong, missing or
added, and otherwise `other_size(size)` if its parameters aren't the size of yours. "Updating your
plugin" has three more reasons.
- Damage is reported if a whole save follows it. That includes bytes that a faulty copy has dropped
  or added, up to 16 in all, in one place or several.
- With more than that, or with no whole save after it, damage may look like a crash. You then get
  the last save before it, with no error.
- A save rewrites the file if it prunes, is the first after opening or after a disk error, or finds
  the file changed. The whole history is then one save, so damage to it leaves nothing to salvage.

## Comparing two sounds

The step that a jump leaves becomes the *other side*, and `switch()` jumps back to it, or returns
false if there's none. So an A/B button only has to call `switch()`, and can be grayed out while
`other_side` is none.

```stet
history.jump(history.bookmarks[0])  // The sound that you were hearing is now the other side.
history.set(2, [64])                // Edits, drags, undo and redo leave it there.
history.switch()                    // You're back at that sound,
history.switch()                    // and now at the edited bookmark again.
```

- A save prunes other steps rather than the other side, but is never refused for its sake. If that
  step doesn't fit with the current and bookmarked ones, it may go, so read `other_side` again after
  a save. With a limit of `(bookmarks + 4) * (size + 32)`, it always stays.
- The file doesn't record the other side, so there's none after `open`, `salvage` or `start_over`.
  Bookmark a sound that has to last.

## Updating your plugin

A *layout* is one way of arranging the parameters, which you number from 0 to 65,535. A plugin that
gives no number is at layout 0. When an update changes the layout, add one to the number, and write
a *conversion* from the layout before, which may *decline* a step that it can't convert. Opening
then *upgrades* an older file, and `upgrade` gives that file's layout and how many steps were left
out, or is none if there was no upgrade. This example keeps its file in memory.

```stet
import audio/undohistory { BadFile, Conversion, History }
import audio/undohistory/simulated { SimulatedDisk }
import audio/undohistory/storage { Storage }

// Layout 0 had the cutoff, the drive and the gain. Layout 1 has the gain first, and a new mix.
fn add_mix(block: [u8]) -> List<u8>? {
  (cutoff, drive, gain) = (block[0], block[1], block[2])
  if drive > 100 { return none }  // That much drive is gone, so decline the step.
  [gain, cutoff, drive, 100]
}

fn open_updated() -> History {
  conversions = [Conversion { from: 0, size: 3, convert: add_mix }]
  History.open([50, 10, 0, 100], 1 << 20, layout: 1, conversions: conversions)
}

fn main() {
  with Storage = SimulatedDisk.new() {
    // Before the update.
    var before = History.open([10, 0, 50], 1 << 20)
    before.set(1, [120])
    before.set(0, [20, 5])
    before.save()

    // After it.
    var history = open_updated()
    if history.upgrade is some(upgrade) {
      Console.print("from {upgrade.from}, {upgrade.left_out} left out")  // from 0, 1 left out
    }

    Console.print("{history.parameters.map(byte => Int(byte))}")  // [50, 20, 5, 100]
    history.undo()
    Console.print("{history.parameters.map(byte => Int(byte))}")  // [50, 10, 0, 100]

    // The older plugin can open the file until this save, and not after it.
    history.save()
    _ = History.open([10, 0, 50], 1 << 20) catch BadFile(refusal) {
      Console.print("{refusal}")  // the undo history is for layout 1 of the parameters
      return
    }
  }
}
```

- **Give the same layout to `open`, `salvage` and `start_over`.** Otherwise the file is saved under
  the wrong number, and the next opening would convert bytes that don't need it.
- Keep the earlier conversions as you add more, since a file goes through each one from its own
  layout on. A conversion's `size` is that of the layout that it converts from.
- A conversion is a named function, which can't use ports. It may be given any bytes of its size,
  since a file can come from anywhere, so decline those that it can't convert and don't panic.
- Every step is converted, and keeps its id, its parent and any bookmark. The defaults play no part.
  A declined step is left out as if it had been pruned.
- An upgraded history opens whole, even beyond the limit. The next save prunes it or fails with
  `Full`, so choose the limit for the new size.
- A version of this package from before layouts opens a file at layout 0. It refuses any other as
  damaged, and can't salvage it.

Once a file is known to be a history with no damage, opening checks these in order:

| `BadFile` | Why |
|-|-|
| `other_layout(layout)` | The file's layout is newer, or a conversion from it is missing. |
| `other_size(size)` | The file's parameters aren't the size that you gave for its layout. |
| `declined(id)`, `wrong_size(id)` | This is the oldest step that's declined though current or bookmarked, or that came out the wrong size. |

## Other disks

`SimulatedDisk` is a provider that keeps the file in memory, and can fail or lose its power.
demo/main.stet is a session on one, with a bookmark, pruning and a power cut.

To write your own provider, follow storage.stet, which says what each call has to do. A save calls
`inspect` after it writes, and the next save calls it first, to see if that file is still there.
- Look at the file that `read` would find now, and not at one that you hold open. A missing file is
  an empty one, and isn't a failure.
- The `version` is any text that changes when the file is written or replaced, by any program, and
  not otherwise. The package checks the size and the stamp itself, so only the version shows a
  change that keeps both. demo/real_file.stet uses the file's device, inode and times, so a disk
  with a coarse clock can hide a change that comes within a tick of a save.
- `append` adds to the file that `inspect` described, even if another provider installed it.

## Speed

These times are from bench/main.stet, with 4 KiB of parameters and a simulated disk, so add the time
that your disk takes to sync. `set` includes an undo before every tenth edit.

| File limit | Steps kept | `drag` | `set` | `jump` | `open` | `save` that prunes | Peak memory |
|-|-|-|-|-|-|-|-|
| 1 MiB | 44,000 | 2 ns | 0.7 µs | 6 µs | 3 ms | 20 ms | 20 MB |
| 64 MiB | 2,800,000 | 2 ns | 0.7 µs | 15 µs | 0.2 s | 1.4 s | 830 MB |

Pruning a short history takes up to a few milliseconds, but it takes about 5 s with 2,000 bookmarks
and 1 MiB of parameters. A save that finds no room for the other side tries again without it.

An upgrade that adds a knob takes about 20 ms for the first file above and 2 s for the second, with
both histories in memory until it's done. Jumps are as quick afterward.

## What's proved

These hold for calls that return. Indexes and sums that aren't proved safe are checked at run time,
and so is the rule that the steps which pruning has chosen to keep do fit.

**Steps**
- `jump`, `undo`, `redo` and `parameters_at` give exactly the bytes that the step was made with,
  whatever has been edited, pruned or saved since.
- `set` and `drag` write just the bytes that you give, and refuse only an edit that's out of range.
  A move of a drag makes no step and allocates nothing. Ending a drag makes one step if the sound
  has changed, and otherwise none.
- A new step's parent is the step that was current, even if `undo`, `redo` or `jump` made it by
  ending a drag. No call but `save` removes a step, or changes its parent.
- `undo` goes to the parent and `redo` to a child, and each returns false only if there's none.
  Straight after an undo, `redo` goes back to the step that was left.
- However long the history is, a jump, undo or redo reads at most twice the parameters' size in
  stored parameter data. How long that takes is only measured.

**Switching**
- A jump makes the step that it leaves the other side, once any drag has ended, unless it fails or
  goes to that same step. There's none until then, even after `open`, `salvage` or `start_over`.
- The other side is always a step that's there. Only `jump`, `switch` and a save that prunes that
  step change it, and after such a save there's none.
- `switch` does what a jump to the other side does, and returns true. With no other side, it returns
  false and changes nothing. Switching twice brings back exactly your sound, even during a drag.

**Saving**
- After a save that succeeds, the bytes that have been written and synced hold the history. If
  `open` or `salvage` reads them, at the same layout and size, it succeeds with no upgrade. It has
  the same sound, steps, parents, bytes, bookmarks and redo, except that a drag has ended. It's up
  to the provider that a disk gives back what was synced.
- A save only appends to a file that has the size, the stamp and the version that the last save
  left. Otherwise it writes a whole copy, syncs that, and renames it over the file. Opening writes
  nothing, and after opening or a write that fails, nothing is appended until a copy has been made.
- A write only counts as done once it's synced. None takes the file or its copy past the limit,
  going by the bytes that have been written, and pruning measures what it would keep exactly.
- A save never removes the current step or a bookmarked one, never changes the bytes of a step that
  stays, and never changes the sound. One that fails removes no step.
- A save that fails with `Full` or `OutOfIds` writes nothing and changes nothing. It fails with
  `OutOfIds` just when the next id is over 2^56. The last section says what's proved about `Full`.
- If a file ends partway through a save that was being appended, the code that splits it into saves
  finds just the earlier ones, and reports no damage.
- No file, however damaged, makes the code that parses it and restores its current step panic.
  Nor does any later call but `save` panic, unless ids reach 2^63. A file's ids stop at 2^56.

**Updates**

These are about a file as a successful save left it, and conversions that return.
- At another layout, it only opens as an upgrade. Each step then has exactly what the conversions
  give for its old bytes, one for each layout in between, in order.
- It has just the steps that weren't declined, with their ids, and each one's parent is its nearest
  ancestor that's left. The current step, the bookmarks and the next id are as they were once any
  drag had ended, and redo retraces the undos that are left. `upgrade` has the file's layout and the
  number left out.
- It's refused only for its layout, its size or a step, with the error and in the order that
  "Updating your plugin" gives.
- A conversion is never given a block of the wrong size, whatever the file.

## What's only tested

Random sessions with disk errors, crashes, power cuts and updates are compared with a model that
keeps a whole copy of each step. The rules below rest on those and on other tests.
- After a crash, `open` gives the last save or the one under way. The proofs don't cover a file
  whose end is garbled. demo/real_file.stet is tried on a separate model of Linux's disk.
- Damage is reported as "When a call fails" says, `salvage` finds the saves before it, and a deleted
  file's saves are ignored. These rest on 32-bit checksums and stamps, which can match by chance.
- Both providers notice a file that has been moved, overwritten or saved to by another history, and
  a save to a file that hasn't been writes only what's new.
- The two limits above that go by the number of bookmarks are enough.
- Nothing is pruned until the file is full, and undo and redo lead to the right steps afterward.
- Redo retraces a whole series of undos, and an edit or a jump makes it forget them.
- No file makes an upgrade panic, and none that opens makes `save` panic, even if it's forged with
  the right checksums.
- A crash or damage leaves a file that upgrades rightly, and no conversion runs at the plugin's own
  layout. The first steps of a reader from before layouts refuse any layout but 0.
- A plugin can be released. test/release.sh releases the two whole examples above, and other
  programs that between them make every call. It releases one as a C library too.

## The fine points of a full file

You only need this section to choose a limit below the one that's always enough.

Most steps are stored as a *patch*, which has just the bytes that differ from the parent's. Where
the patches would add up to more than the parameters, a step is stored whole, as a *snapshot*. The
file also has a header, and *marks* that say which steps are current and bookmarked.

**A save is never refused if there's room for one snapshot, three times the patches, any drag, and
the header and marks.** Count the first of the current and bookmarked steps as the snapshot. Count
each of the others as a patch on its nearest ancestor among them, or on the one before it if it has
none. The other side stays if there's still room when you count it among those steps.
- A patch takes the bytes that it changes, about 3 more for each separate run of them, and about 4
  besides. So one four-byte knob takes about 11, and 20 scattered one-byte knobs about 84.
- The header and marks take about 35, and each bookmark 1 or 2 more. A layout other than 0 adds 2
  to 4.

Pruning keeps the *protected* steps, which are the current step, the bookmarks and the other side.
It first drops *abandoned* steps, which undo and redo can't reach and which lead to no protected
step. Then it drops the oldest others, until a quarter of the room that the protected steps don't
need is free. It may move the snapshots as far from the first step as will do, move them as near to
it as will do, or leave them where they are.

A save doesn't look for the smallest possible file. It takes the first of these that fits:
1. It keeps the protected steps, with their snapshots in whichever of those three places makes them
   smallest.
2. It does the same with all their forks protected too. A *fork* is the nearest common ancestor of
   two protected steps, such as a preset whose variations are bookmarked. Any other save may prune a
   fork, so bookmark a preset that has to last.
3. It stops partway through pruning, with the snapshots moved. A long history only tries some of the
   places to stop.
4. It keeps the whole history as it stands.

If none fits, it tries them again without protecting the other side, and then fails with `Full`. So
a save can be refused, or lose the other side, when only some of the forks, a step that isn't one or
another mix of snapshots would have made it fit. `Full.needed` is the size without any forks.

Two things about this are proved, for any history. One is the rule in bold, along with what it says
of the other side. The other is that a save is never refused, and never prunes the other side, if
the whole history fits as it stands. With less room, it's only proved that one way of storing the
protected steps is too large.

The rest is only tested, mostly against a model that works out a file's size for itself. That covers
the sizes in bytes, where snapshots go, the four ways and their order, which steps are forks and
which are pruned, and the quarter that's left free. It also covers that a save isn't refused if it
would succeed on an empty disk. Pruning is tested to stop as soon as it may, or in a long history,
where one step fewer wouldn't do.
