# undohistory

A branching undo history for audio plugins. It lives in one file of bounded size, joins each knob
drag into one step, and reopens at the last saved step after a crash or a power cut. It carries the
history across a plugin update that adds, removes or moves knobs.

Your parameters are one block of bytes, laid out as you like. Add the package with
`stet add DIR audio/undohistory`, where DIR is this folder. Then put `may use Random`, indented,
below its entry in your package.stet. Each file gets a random stamp, to tell its saves from others'.

```stet
import audio/undohistory { History }
import audio/undohistory/simulated { SimulatedDisk }
import audio/undohistory/storage { Storage }

fn main() {
  var disk = SimulatedDisk.new()
  with Storage = edit disk {
    // The defaults are only used if there's no file yet. It may grow to 1 MiB.
    var history = History.open([0, 0, 0, 0], 1 << 20)
    for value in 1..=100 { history.drag(2, [u8(value)]) }
    history.end_drag()
    history.save()
  }

  disk.cut_power()
  with Storage = edit disk {
    var history = History.open([0, 0, 0, 0], 1 << 20)
    Console.print("{history.parameters[2]}")  // 100
    history.undo()
    Console.print("{history.parameters[2]}")  // 0
  }
}
```

demo/main.stet is a longer session, with a bookmark and pruning. To use a real file, copy
demo/real_file.stet into your program, put `audio/` before `undohistory` in its import, and use
`RealFile.open(folder)` in place of the simulated disk. Your package.stet has to let the program
edit that folder.

You can save a history to any disk, as for "Save As". If the file there isn't as this history's last
save left it, the save replaces it with the whole history, even if nothing is new. So where two
histories share a disk, the last to save wins. Let one of those saves end before the other begins.

## Comparing two sounds

The step that a jump leaves becomes the other side, and `switch()` jumps back to it. So an A/B
button only has to call `switch()`, and can be grayed out while `other_side` is none.

```stet
history.jump(history.bookmarks[0])  // The sound that you were hearing is now the other side.
history.set(2, [64])                // Edits, drags, undo and redo leave it there.
history.switch()                    // You're back at that sound,
history.switch()                    // and now at the edited bookmark again.
```

- A save prunes other steps rather than the other side. But it's never refused for its sake, so if
  that step doesn't fit with the current and bookmarked ones, it may go. `other_side` is then none,
  so read it again after a save.
- The file doesn't record it, so there's none after `open`, `salvage` or `start_over`. Bookmark a
  sound that has to last.

## Updating your plugin

Number each way that you lay out the parameters, from 0 to 65,535. A plugin that gives no number is
at layout 0. When an update changes the layout, add one to the number, and write a conversion from
the layout before.

```stet
import audio/undohistory { BadFile, Conversion, History }
import audio/undohistory/simulated { SimulatedDisk }
import audio/undohistory/storage { Storage }

// Layout 0 had the cutoff, the drive and the gain. Layout 1 has the gain first, and a new mix.
fn add_mix(block: [u8]) -> List<u8>? {
  (cutoff, drive, gain) = (block[0], block[1], block[2])
  if drive > 100 { return none }  // That much drive is gone, so decline the step.
  [gain, cutoff, drive, 100]
}

fn open_updated() -> History {
  conversions = [Conversion { from: 0, size: 3, convert: add_mix }]
  History.open([50, 10, 0, 100], 1 << 20, layout: 1, conversions: conversions)
}

fn main() {
  with Storage = SimulatedDisk.new() {
    // Before the update.
    var before = History.open([10, 0, 50], 1 << 20)
    before.set(1, [120])
    before.set(0, [20, 5])
    before.save()

    // After it.
    var history = open_updated()
    if history.upgrade is some(upgrade) {
      Console.print("from {upgrade.from}, {upgrade.left_out} left out")  // from 0, 1 left out
    }

    Console.print("{history.parameters.map(byte => Int(byte))}")  // [50, 20, 5, 100]
    history.undo()
    Console.print("{history.parameters.map(byte => Int(byte))}")  // [50, 10, 0, 100]

    // The older plugin can open the file until this save, and not after it.
    history.save()
    _ = History.open([10, 0, 50], 1 << 20) catch BadFile(refusal) {
      Console.print("{refusal}")  // the undo history is for layout 1 of the parameters
      return
    }
  }
}
```

- **Give the same layout to `open`, `salvage` and `start_over`.** Otherwise the file is saved under
  the wrong number, and the next opening would convert bytes that don't need it.
- Keep the earlier conversions as you add more. A file goes through each one since its own layout,
  and is refused if one is missing. `size` is that of the layout that it converts from.
- Every step is converted, and keeps its id, its parent and any bookmark. The defaults play no part.
  A declined step is left out as if it had been pruned, but opening fails if it's current or
  bookmarked.
- A conversion is a named function, which can't use ports. It may be given any bytes of its size,
  since a file can come from anywhere, so decline those that it can't convert and don't panic.
- An upgraded history opens whole, even beyond the limit. The next save prunes it or fails with
  `Full`, so choose the limit for the new size.
- A version of this package from before layouts opens a file at layout 0. It refuses any other as
  damaged, and can't salvage it.

## Calls

| Call | What it does |
|-|-|
| `History.open(defaults, max_file_size)` | Reopens the last save, or starts from the defaults if there's no file. |
| `History.open(…, layout, conversions)` | The same at a numbered layout, upgrading a file at an earlier one. |
| `upgrade` | The layout that it was upgraded from and how many steps were left out, or none. |
| `parameters`, `current`, `bookmarks` | The sound, the current step's id, and the bookmarked ids. |
| `set(at, bytes)` | Makes an edit as one step. |
| `drag(at, bytes)`, `end_drag()` | All the moves up to `end_drag` become one step. |
| `undo()`, `redo()`, `jump(id)` | Go to another step. Editing there starts a new branch. |
| `other_side`, `switch()` | The step that a jump last left, if any, and a jump to it. `switch` returns false if there's none. |
| `bookmark(id)`, `remove_bookmark(id)` | Protect a step from pruning, or stop protecting it. |
| `steps()`, `parent(id)`, `parameters_at(id)` | Describe the tree, to draw it or preview a step. |
| `save()` | Makes it all durable, even during a drag. Returns how many steps it pruned. |
| `History.salvage(…)` | Opens a damaged file at the last save before the damage, if any. |
| `History.start_over(parameters, max_file_size, layout)` | Ignores the file, and replaces it at the first save. |

`open` and `salvage` fail with `BadFile`, and leave the file as it was. They check in this order:

| `BadFile` | Why |
|-|-|
| `foreign`, `damaged` | The file isn't a history, or has bytes that are wrong, missing or added. |
| `other_layout(layout)` | The file's layout is newer, or a conversion from it is missing. |
| `other_size(size)` | The file's parameters aren't the size that you gave for its layout. |
| `declined(id)`, `wrong_size(id)` | The oldest step that's declined though current or bookmarked, or that came out the wrong size. |

Damage is reported if a whole save follows it. That includes bytes that a faulty copy has dropped or
added, up to 16 in all, in one place or several. With more than that, or with no whole save after
it, damage may look like a crash, and then you get the last save before it, with no error.

`save` fails with `Full` if the current and bookmarked steps don't fit, so remove a bookmark and
save again. It fails with `OutOfIds` after 2^56 steps, which only a forged file comes near, and then
you can keep the sound with `start_over`. Either call may fail with `DiskFailed`. A failed save
leaves the history in memory as it was.

Only `open`, `salvage` and `save` touch the disk. Use a history from one thread, and not the audio
thread, since most calls allocate and `save` waits for the disk.

## Choosing a limit

**`(bookmarks + 3) * (size + 32)` bytes is always enough,** where `size` is that of your parameters.
For 4 KiB and 20 bookmarks, that's 94,944. With `bookmarks + 4`, a save always keeps the other side
too. Whatever those steps don't need goes to undo.

Bookmarks that differ a little need far less. Count the first of the current and bookmarked steps as
a whole copy. Count each of the others as a patch on its nearest ancestor among them, or on the one
before it if it has none. A save is never refused if there's room for that copy, three times those
patches, any drag, and the file's header and marks. The other side is kept if there's still room
when you count it among those steps.
- A patch takes the bytes that it changes, about 3 more for each separate run of them, and about 4
  besides. So one four-byte knob takes about 11, and 20 scattered one-byte knobs about 84.
- The header and marks take about 35, and each bookmark's mark 1 or 2. A layout other than 0 adds 2
  to 4.

Variations of a preset can be much smaller with the preset than without it, even if it has no
bookmark. A *fork* is the nearest common ancestor of two protected steps, which are the current
step, the bookmarks and the other side. If those don't fit by themselves, but do along with all
their forks, that save protects the forks too, and leaves the free room that it would if they were
bookmarks. Any other save may prune a fork, so bookmark a preset that has to last.

A save doesn't look for the smallest possible file. It's refused if none of these fits:
- the current and bookmarked steps, either alone or with all their forks, and with their snapshots
  placed in any of the three ways in "How it works"
- what's left as the other steps are pruned in their usual order, with snapshots placed afresh. A
  long history only tries some of the places to stop.
- the whole history as it stands

So a save can still be refused when only some of the forks, a step that isn't one, or another mix of
snapshots would have made it fit. The other side can be lost in the same way. `Full.needed` is the
size without any forks, so a lower limit than that may do.

## Writing a provider

A provider implements the port in storage.stet, which says what each call has to do. A save calls
`inspect` after it writes, and the next save calls it first, to see if that file is still there.
- Look at the file that `read` would find now, and not at one that you hold open. Return its size,
  its first `count` bytes and a `version`. A missing file is an empty one, and isn't a failure.
- The version is any text that changes when the file is written or replaced, by you or by another
  program, and not otherwise. demo/real_file.stet uses the device, inode and times of the file. The
  package checks the size and the file's stamp itself, so only the version shows a change that keeps
  both. A disk with a coarse clock can hide one that comes within a tick of a save.
- `append` adds to the file that `inspect` described, even if another provider installed it.

## How it works

A step is stored as a patch on its parent. Where the patches since the last snapshot would outweigh
a snapshot, it's stored whole, so a jump reads at most two snapshots' worth of parameter data.
A copy that's made for lack of room places snapshots in one of three ways, whichever makes the
protected steps smallest: by that rule, further up the tree for a step's children to share, or where
they already are.

A save appends one checksummed frame and syncs it. When the file is full, the save drops abandoned
branches and then, if it must, the oldest other steps. It writes the rest to a copy, syncs that,
and renames it over the file. A save makes a copy too if it's the first after opening or after a
disk error, or finds the file changed, so nothing is ever appended to a torn frame or another's
file. A copy holds the whole history as one save, so damage to it leaves nothing to salvage.

Pruning a short history takes up to a few milliseconds, since it measures each place where it could
stop. It takes longer with many bookmarks and large parameters: about 5 s for 2,000 bookmarks and
1 MiB. A save that finds no room for the other side measures again without it.

These times are from bench/main.stet, with 4 KiB of parameters and a simulated disk, so add your
disk's syncs. `set` includes an undo before every tenth edit.

| File limit | Steps kept | `drag` | `set` | `jump` | `open` | `save` that prunes | Peak memory |
|-|-|-|-|-|-|-|-|
| 1 MiB | 44,000 | 2 ns | 0.7 µs | 6 µs | 3 ms | 20 ms | 20 MB |
| 64 MiB | 2,800,000 | 2 ns | 0.7 µs | 15 µs | 0.2 s | 1.4 s | 830 MB |

An upgrade converts each step whole, and makes new patches and snapshots. With one new knob, opening
takes about 20 ms for the first of those files and 2 s for the second, and jumps are as quick
afterward. Both histories are in memory until it's done.

## What's proved

These hold for calls that return. Indexes and sums that aren't proved safe are checked at run time.

**Steps**
- `jump`, `undo`, `redo` and `parameters_at` give exactly the bytes that the step was made with,
  whatever has been edited, pruned or saved since.
- `set` and `drag` write just the bytes that you give, and refuse only an edit that's out of range.
  A move of a drag makes no step and allocates nothing. Ending a drag makes one step if the sound
  has changed, and otherwise none.
- A new step hangs from the step that was current, even if `undo`, `redo` or `jump` made it by
  ending a drag. No call but `save` removes a step, or changes its parent.
- `undo` goes to the parent and `redo` to a child, and each returns false only if there's none.
  Straight after an undo, `redo` goes back to the step that was left.
- However long the history is, a jump, undo or redo restores one step, which reads at most two
  snapshots' worth of stored parameter data. How long that takes is only measured.

**Switching**
- A jump makes the step that it leaves the other side, once any drag has ended, unless it fails or
  goes to that same step. No call but `jump`, `switch` and `save` changes the other side.
- The other side is always a step that's there. `switch` does what a jump to it does, and returns
  true. With no other side, it returns false and changes nothing.
- Switching twice in a row brings back exactly the sound that you had, even during a drag.
- There's no other side after `open`, `salvage` or `start_over`, and there's none until a jump.
- A save leaves the other side as it was, unless it prunes that step, and then there's none.

**Saving**
- After a save that succeeds, the bytes that have been written and synced are a file that holds the
  history. If `open` or `salvage` reads those bytes, at the same layout and with defaults of the
  same size, it succeeds with no upgrade. It has the same sound, steps, parents, bytes, bookmarks
  and redo, except that a drag has ended. That a disk gives back what was synced is up to the
  `Storage` provider.
- A save that succeeds has written the whole file, unless the provider has just reported the size,
  the stamp and the version that the last save left. It never appends to any other file.
- A save never removes the current step or a bookmarked one, never changes the bytes of a step that
  stays, and never changes the sound. One that fails removes no step.
- A save that fails with `Full` or `OutOfIds` writes nothing and changes nothing. It fails with
  `OutOfIds` just when the next id is over 2^56.
- Pruning measures the steps that it would keep exactly, and only copies them if they fit.
- No write takes the file or its copy past the limit, going by the bytes that have been written.
- A copy is written and synced before it's renamed, and a write only counts as done once it has
  been synced. After opening, or a write that fails, nothing is appended until the file has been
  replaced. Opening writes nothing.
- If a file ends partway through a save that was being appended, the code that splits it into saves
  finds just the earlier ones, and reports no damage.
- No file, however damaged, makes the code that parses it and restores its current step panic.
  Nor does any later call but `save` panic, unless ids reach 2^63. A file's ids stop at 2^56.

**Running out of room**

A save should only fail with `Full` if the current and bookmarked steps, and any drag, don't fit. It
should only prune the other side if that doesn't fit with them. This much is proved, for any tree:
- A save never fails with `Full` if there's room for one whole copy, three times the patches, any
  drag, and the header and marks, as "Choosing a limit" counts them.
- It keeps the other side if there's still that much room with that step counted too.
- However full the file is, a save never fails with `Full`, or prunes the other side, if the whole
  history fits as it stands.

With less room, it's only proved that one way of storing those steps is too large. That a save tries
the others is only tested. The sizes in bytes that "Choosing a limit" gives aren't proved.

**Updates**

These are about opening or salvaging a file as a successful save left it, and conversions that
return.
- At another layout, it only opens as an upgrade. Each step then has exactly what the conversions
  give for its old bytes, one for each layout in between, in order.
- It has just the steps that weren't declined, with their ids, and each hangs from its nearest
  ancestor that's left. The current step, the bookmarks and the next id are as they were once any
  drag had ended, and redo retraces the undos that are left. `upgrade` has the file's layout and the
  number left out.
- It's refused only for its layout, its size or a step, as the table above says and in that order.
  The error has the file's layout, its size or the oldest step at fault.
- A conversion is never given a block of the wrong size, whatever the file.

## What's checked at run time

- That the steps which pruning has chosen to keep do fit, before they're copied.

## What's only tested

Random sessions are compared with a model that keeps a whole copy of each step, and works out for
itself how large a file is.

- That `open` gives the last save or the one under way after a crash, since the proofs don't cover
  a file whose end is garbled. The sessions include disk errors, crashes and power cuts. The
  real-file provider is tried on a separate model of Linux's disk.
- That both providers notice a file which has been moved, overwritten or saved to by another
  history, and that a save to a file which hasn't been writes only what's new.
- That nothing is pruned until the file is full, which steps go then, that pruning stops as soon as
  it may, and where undo and redo lead after it. A long history is only tested to stop where one
  step fewer wouldn't do.
- That the steps which lead to the other side aren't abandoned, that the free quarter allows for it,
  and that a save with no room for it prunes as if there were none.
- That a save isn't refused, and keeps the other side, if the protected steps fit with their
  snapshots where they are or along with their forks. Nor is it refused if it would succeed on an
  empty disk.
- Which steps are forks, that they're only protected when that's needed, and that the free quarter
  then allows for them.
- Where snapshots go, how large patches are, and that the limits in "Choosing a limit" which go by
  the number of bookmarks are enough.
- That no file makes an upgrade panic, and none which opens makes `save` panic. Files are forged
  with the right checksums.
- That a crash or damage leaves a file which upgrades rightly, and that no conversion runs at the
  plugin's own layout. The sessions include updates.
- That a version from before layouts refuses a file at any layout but 0. The test has the first
  steps of that version's reader.
- That a plugin can be released. test/release.sh releases the two whole examples above, a program
  with the real-file provider, and one that makes every call, which it also releases as a C library.
- That redo retraces a whole series of undos, and that an edit or a jump makes it forget them.
- That damage is reported if a whole save follows it, even one that has moved by up to 16 bytes,
  that `salvage` finds the saves before it, and that a deleted file's saves are ignored. These rest
  on 32-bit checksums and stamps, which can match by chance.
