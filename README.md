# undohistory

A branching undo history for audio plugins. It lives in one file of bounded size, joins each knob
drag into one step, and reopens at the last saved step after a crash or a power cut.

Your parameters are one block of bytes, laid out as you like. Add the package with
`stet add DIR audio/undohistory`, where DIR is this folder. Then put `may use Random`, indented,
below its entry in your package.stet. Each file gets a random stamp, to tell its saves from others'.

```stet
import audio/undohistory { History }
import audio/undohistory/simulated { SimulatedDisk }
import audio/undohistory/storage { Storage }

fn main() {
  var disk = SimulatedDisk.new()
  with Storage = edit disk {
    // The defaults are only used if there's no file yet. It may grow to 1 MiB.
    var history = History.open([0, 0, 0, 0], 1 << 20)
    for value in 1..=100 { history.drag(2, [u8(value)]) }
    history.end_drag()
    history.save()
  }

  disk.cut_power()
  with Storage = edit disk {
    var history = History.open([0, 0, 0, 0], 1 << 20)
    Console.print("{history.parameters[2]}")  // 100
    history.undo()
    Console.print("{history.parameters[2]}")  // 0
  }
}
```

demo/main.stet is a longer session, with a bookmark and pruning. To use a real file, copy
demo/real_file.stet into your program, put `audio/` before `undohistory` in its import, and use
`RealFile.open(folder)` in place of the simulated disk. Your package.stet has to let the program
edit that folder.

You can save a history to any disk, as for "Save As". If the file there isn't as this history's last
save left it, the save replaces it with the whole history, even if nothing is new. So where two
histories share a disk, the last to save wins. Let one of those saves end before the other begins.

## Calls

| Call | What it does |
|-|-|
| `History.open(defaults, max_file_size)` | Reopens the last save, or starts from the defaults if there's no file. |
| `parameters`, `current`, `bookmarks` | The sound, the current step's id, and the bookmarked ids. |
| `set(at, bytes)` | Makes an edit as one step. |
| `drag(at, bytes)`, `end_drag()` | All the moves up to `end_drag` become one step. |
| `undo()`, `redo()`, `jump(id)` | Go to another step. Editing there starts a new branch. |
| `bookmark(id)`, `remove_bookmark(id)` | Protect a step from pruning, or stop protecting it. |
| `steps()`, `parent(id)`, `parameters_at(id)` | Describe the tree, to draw it or preview a step. |
| `save()` | Makes it all durable, even during a drag. Returns how many steps it pruned. |
| `History.salvage(…)` | Opens a damaged file at the last save before the damage, if any. |
| `History.start_over(…)` | Ignores the file, and replaces it at the first save. |

`open` fails with `BadFile` if the file is foreign, damaged or for another size of parameters.
`save` fails with `Full` if the current and bookmarked steps don't fit, so remove a bookmark and
save again. It fails with `OutOfIds` after 2^56 steps, which only a forged file comes near, and then
you can keep the sound with `start_over`. Either call may fail with `DiskFailed`. A failed save
leaves the history in memory as it was.

Only `open`, `salvage` and `save` touch the disk. Use a history from one thread, and not the audio
thread, since most calls allocate and `save` waits for the disk.

## Choosing a limit

**`(bookmarks + 3) * (size + 32)` bytes is always enough,** where `size` is that of your parameters.
For 4 KiB and 20 bookmarks, that's 94,944. Whatever the protected steps don't need goes to undo.

Bookmarks that differ a little need far less. Count the first of the current and bookmarked steps as
a whole copy. Count each of the others as a patch on its nearest ancestor among them, or on the one
before it if it has none. A save is never refused if there's room for that copy, three times those
patches, any drag, and the file's header and marks. A patch takes about 6 bytes more than it
changes, the header and marks about 35, and each bookmark's mark 1 or 2.

## Writing a provider

A provider implements the port in storage.stet, which says what each call has to do. A save calls
`inspect` after it writes, and the next save calls it first, to see if that file is still there.
- Look at the file that `read` would find now, and not at one that you hold open. Return its size,
  its first `count` bytes and a `version`. A missing file is an empty one, and isn't a failure.
- The version is any text that changes when the file is written or replaced, by you or by another
  program, and not otherwise. demo/real_file.stet uses the device, inode and times of the file. The
  package checks the size and the file's stamp itself, so only the version shows a change that keeps
  both. A disk with a coarse clock can hide one that comes within a tick of a save.
- `append` adds to the file that `inspect` described, even if another provider installed it.

## How it works

A step is stored as a patch on its parent. Where the patches since the last snapshot would outweigh
a snapshot, it's stored whole, so a jump reads at most two snapshots' worth of parameter data.
A copy that's made for lack of room can move snapshots up the tree, for a step's children to share.

A save appends one checksummed frame and syncs it. When the file is full, the save drops abandoned
branches and then, if it must, the oldest other steps. It writes the rest to a copy, syncs that,
and renames it over the file. A save makes a copy too if it's the first after opening or after a
disk error, or finds the file changed, so nothing is ever appended to a torn frame or another's
file. A copy holds the whole history as one save, so damage to it leaves nothing to salvage.

Pruning a short history takes up to a few milliseconds, since it measures each place where it could
stop. It takes longer with many bookmarks and large parameters: about 5 s for 2,000 bookmarks and
1 MiB.

These times are from bench/main.stet, with 4 KiB of parameters and a simulated disk, so add your
disk's syncs. `set` includes an undo before every tenth edit.

| File limit | Steps kept | `drag` | `set` | `jump` | `open` | `save` that prunes | Peak memory |
|-|-|-|-|-|-|-|-|
| 1 MiB | 44,000 | 2 ns | 0.7 µs | 6 µs | 3 ms | 20 ms | 20 MB |
| 64 MiB | 2,800,000 | 2 ns | 0.7 µs | 15 µs | 0.2 s | 1.4 s | 830 MB |

## What's proved

These hold for calls that return. Indexes and sums that aren't proved safe are checked at run time.

**Steps**
- `jump`, `undo`, `redo` and `parameters_at` give exactly the bytes that the step was made with,
  whatever has been edited, pruned or saved since.
- `set` and `drag` write just the bytes that you give, and refuse only an edit that's out of range.
  A move of a drag makes no step and allocates nothing. Ending a drag makes one step if the sound
  has changed, and otherwise none.
- A new step hangs from the step that was current, even if `undo`, `redo` or `jump` made it by
  ending a drag. No call but `save` removes a step, or changes its parent.
- `undo` goes to the parent and `redo` to a child, and each returns false only if there's none.
  Straight after an undo, `redo` goes back to the step that was left.
- However long the history is, a jump, undo or redo restores one step, which reads at most two
  snapshots' worth of stored parameter data. How long that takes is only measured.

**Saving**
- After a save that succeeds, the bytes that have been written and synced are a file that holds the
  history. If `open` or `salvage` reads those bytes, with defaults of the same size, it succeeds.
  It has the same sound, steps, parents, bytes, bookmarks and redo, except that a drag has ended.
  That a disk gives back what was synced is up to the `Storage` provider.
- A save that succeeds has written the whole file, unless the provider has just reported the size,
  the stamp and the version that the last save left. It never appends to any other file.
- A save never removes the current step or a bookmarked one, never changes the bytes of a step that
  stays, and never changes the sound. One that fails removes no step.
- A save fails with `Full` only if a file of just the current and bookmarked steps, and any drag
  that's under way, would be over the limit. That refusal writes nothing and changes nothing.
- Whatever the tree's shape, it never fails with `Full` if there's room for one whole copy and three
  times the patches, as "Choosing a limit" counts them. That a patch is small is only tested.
- A pruned history is as large as it was measured to be, and isn't built in memory unless it fits.
- A save fails with `OutOfIds` just when the next id is over 2^56, and writes and changes nothing.
- No write takes the file or its copy past the limit, going by the bytes that have been written.
- A copy is written and synced before it's renamed, and a write only counts as done once it has
  been synced. After opening, or a write that fails, nothing is appended until the file has been
  replaced. Opening writes nothing.
- If a file ends partway through a save that was being appended, the parser finds just the saves
  before it, and reports no damage.
- No file, however damaged, makes the code that parses it and restores its current step panic.
  Nor does any later call but `save` panic, unless ids reach 2^63. A file's ids stop at 2^56.

## What's checked at run time

- That the steps which pruning has chosen to keep do fit, before they're copied.

## What's only tested

Random sessions are compared with a model that keeps a whole copy of each step, and works out for
itself how large a file is.

- That `open` gives the last save or the one under way after a crash, since the proofs don't cover
  a file whose end is garbled. The sessions include disk errors, crashes and power cuts. The
  real-file provider is tried on a separate model of Linux's disk.
- That both providers notice a file which has been moved, overwritten or saved to by another
  history, and that a save to a file which hasn't been writes only what's new.
- That nothing is pruned until the file is full, which steps go then, that pruning stops as soon as
  it may, and where undo and redo lead after it. A long history is only tested to stop where one
  step fewer wouldn't do.
- Where snapshots go, how large patches are, and that `(bookmarks + 3) * (size + 32)` is enough.
- That no file which opens makes `save` panic. Files are forged with the right checksums.
- That redo retraces a whole series of undos, and that an edit or a jump makes it forget them.
- That damage is reported if a whole save follows it, that `salvage` finds the saves before it, and
  that a deleted file's saves are ignored. Damage that runs to the end of the file may look like a
  crash, and then you get the last save before it, with no error.
