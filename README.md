# undohistory

A branching undo history for audio plugins. It lives in one file of bounded size, joins each knob
drag into one step, and reopens at the last saved step after a crash or a power cut.

Your parameters are one block of bytes, laid out as you like. Add the package with
`stet add DIR audio/undohistory`, where DIR is this folder.

```stet
import audio/undohistory { History }
import audio/undohistory/simulated { SimulatedDisk }
import audio/undohistory/storage { Storage }

fn main() {
  var disk = SimulatedDisk.new()
  with Storage = edit disk {
    // The defaults are only used if there's no file yet. It may grow to 1 MiB.
    var history = History.open([0, 0, 0, 0], 1 << 20)
    for value in 1..=100 { history.drag(2, [u8(value)]) }
    history.end_drag()
    history.save()
  }

  disk.cut_power()
  with Storage = edit disk {
    var history = History.open([0, 0, 0, 0], 1 << 20)
    Console.print("{history.parameters[2]}")  // 100
    history.undo()
    Console.print("{history.parameters[2]}")  // 0
  }
}
```

demo/main.stet is a longer session, with a bookmark and pruning. To use a real file, copy
demo/real_file.stet into your program, put `audio/` before `undohistory` in its import, and use
`RealFile.open(folder)` in place of the simulated disk. Your package.stet has to let the program
edit that folder. Give each history its own file, and always save it to the one that it came from.

## Calls

| Call | What it does |
|-|-|
| `History.open(defaults, max_file_size)` | Reopens the last save, or starts from the defaults if there's no file. |
| `parameters`, `current`, `bookmarks` | The sound, the current step's id, and the bookmarked ids. |
| `set(at, bytes)` | Makes an edit as one step. |
| `drag(at, bytes)`, `end_drag()` | All the moves up to `end_drag` become one step. |
| `undo()`, `redo()`, `jump(id)` | Go to another step. Editing there starts a new branch. |
| `bookmark(id)`, `remove_bookmark(id)` | Protect a step from pruning, or stop protecting it. |
| `steps()`, `parent(id)`, `parameters_at(id)` | Describe the tree, to draw it or preview a step. |
| `save()` | Makes it all durable, even during a drag. Returns how many steps it pruned. |
| `History.salvage(…)` | Opens a damaged file at the last save before the damage. |
| `History.start_over(…)` | Ignores the file, and replaces it at the first save. |

`open` fails with `BadFile` if the file is foreign, damaged or for another size of parameters.
`save` fails with `Full` if the current and bookmarked steps don't fit, so remove a bookmark and
save again. Either may fail with `DiskFailed`. A failed save leaves the history in memory as it was.

Only `open`, `salvage` and `save` touch the disk. Use a history from one thread, and not the audio
thread, since most calls allocate and `save` waits for the disk.

## How it works

A step is stored as a patch on its parent. Where the patches since the last snapshot would outweigh
a snapshot, it's stored whole, so a jump reads at most two snapshots' worth of parameter data.

A save appends one checksummed frame and syncs it. When the file is full, the save drops abandoned
branches and then, if it must, the oldest other steps. It writes the rest to a copy, syncs that,
and renames it over the file. The first save after opening or after a disk error makes a copy too,
so nothing is ever appended to a torn frame.

These times are from bench/main.stet, with 4 KiB of parameters and a simulated disk, so add your
disk's syncs. `set` includes an undo before every tenth edit.

| File limit | Steps kept | `drag` | `set` | `jump` | `open` | `save` that prunes | Peak memory |
|-|-|-|-|-|-|-|-|
| 1 MiB | 44,000 | 2 ns | 0.7 µs | 6 µs | 3 ms | 20 ms | 16 MB |
| 64 MiB | 2,800,000 | 2 ns | 0.7 µs | 15 µs | 0.2 s | 1.4 s | 700 MB |

## What's proved

- A save never removes the current step or a bookmarked one from the history, and never changes
  the sound. That those steps keep their bytes, and read back from the file, is only tested.
- A save that fails removes no step, and one that's refused writes nothing. That it's refused only
  when it has to be is only tested.
- No write takes the file or its copy past the limit, going by the bytes that have been written.
- A copy is written and synced before it's renamed, and a write only counts as done once it has
  been synced. After one that fails, nothing is appended until the file has been replaced.
- Setting a parameter or ending a drag never removes or alters an earlier step, on any branch.
- A move of a drag makes no step and allocates nothing, and ending a drag makes at most one step.

## What's only tested

- That a step restores exactly its bytes, what undo and redo reach, and that abandoned branches go
  first. Random sessions are compared with a model that keeps a whole copy of each step.
- That a crash leaves the last save or the one under way. Those sessions include disk errors,
  crashes and power cuts, and the real-file provider is tried on a separate model of Linux's disk.
- How far a jump replays, that damage before the last save is reported, and that a bad file causes
  no panic. Damage to the last save looks like a crash, and gives you the save before it.

Indexes and sums that aren't proved safe are checked at run time.
