// Opening a history from its file, and saving it there.

part of undohistory

import ./storage

pub type FileSize = journal.FileSize
pub type DiskFailed = journal.DiskFailed

// Why a file can't be opened. It's left as it was.
pub type BadFile =
  | foreign  // It isn't a history, or it's from another version of this package.
  | damaged  // It has lost data in a way that no crash would cause. `salvage` may still open it.
  | other_size(Size)  // Its parameters have this many bytes, and the defaults don't.

BadFile is Shown {
  fn text(self) -> Text {
    match self {
      :foreign => "the file isn't an undo history"
      :damaged => "the undo history is damaged"
      :other_size(size) => "the undo history is for {size} bytes of parameters"
    }
  }
}

// A save was refused, since the file would have to be `needed` bytes long.
pub data Full { needed: Size, max_file_size: FileSize }

Full is Shown {
  fn text(self) -> Text {
    "the current and bookmarked steps need {@needed} bytes, but max_file_size is {@max_file_size}"
  }
}

// What the last successful save wrote.
type Saved { marks: Marks, records_size: Size }

// Opens the history as it was last saved. If there's no file, it starts with `defaults` as its only
// step. A drag that was under way is ended. Nothing is written until the first save.
pub fn History.open(defaults: [u8], max_file_size: FileSize) -> History fails BadFile | DiskFailed
    uses storage.Storage {
  read_history(defaults, max_file_size, accepts_damage: false)
}

// Like `open`, but goes back to the last save before any damage. The next save discards the rest.
pub fn History.salvage(defaults: [u8], max_file_size: FileSize) -> History
    fails BadFile | DiskFailed uses storage.Storage {
  read_history(defaults, max_file_size, accepts_damage: true)
}

// Starts a history without reading the file. Its first save replaces whatever is there.
pub fn History.start_over(parameters: [u8], max_file_size: FileSize) -> History {
  var steps = Tree.new(parameters.size)
  _ = steps.add(1, none, [], parameters)
  marks = Marks { next_id: 2, current: 1, last_undone: 1, bookmarks: [], drag: [] }
  resume(Loaded { tree: steps, marks, undone: [] }, Journal.new(max_file_size))
}

// Makes the history durable, along with any drag that's under way, which carries on afterward.
// If it fails, the history in memory is as it was, and the save can be tried again.
pub fn History.save(edit self) fails Full | DiskFailed uses storage.Storage {
  marks = @marks()
  if @saved is some(saved) and @journal.size is not none {
    if saved.marks == marks { return }  // A new step would have changed `next_id`.

    payload = saves.update(saved.marks, marks, @tree.records[saved.records_size..])
    if @journal.can_append(payload.size) {
      @journal.append(payload)
      @saved = Saved { marks, records_size: @tree.records.size }
      return
    }
  }

  payload = saves.whole(@tree, marks)
  needed = journal.overhead + payload.size
  if needed > @journal.max_size { fail Full { needed, max_file_size: @journal.max_size } }
  @journal.replace(payload)
  @saved = Saved { marks, records_size: @tree.records.size }
}

fn History.marks(self) -> Marks {
  Marks {
    next_id: @next_id,
    current: @current,
    last_undone: @undone.first() else @current,
    bookmarks: @bookmarks,
    drag: if @dragged is some(span) { patch.between(@settled, @parameters, span) } else { [] },
  }
}

fn read_history(defaults: [u8], max_file_size: FileSize, accepts_damage: Bool) -> History {
  file = journal.read_file()
  if file.is_empty() { return History.start_over(defaults, max_file_size) }

  contents = journal.parse(file) else fail BadFile.foreign
  if contents.is_damaged and not accepts_damage { fail BadFile.damaged }
  loaded = saves.load(contents.payloads) else fail BadFile.damaged
  size = loaded.tree.parameter_size
  if size != defaults.size { fail BadFile.other_size(size) }
  resume(loaded, Journal.new(max_file_size, contents.stamp))
}

fn resume(take loaded: Loaded, take file: Journal) -> History {
  Loaded { tree: steps, marks, undone } = take loaded
  size = steps.parameter_size
  var history = History {
    parameters: List.filled(size, u8(0)),
    current: marks.current,
    bookmarks: marks.bookmarks,
    tree: steps,
    next_id: marks.next_id,
    undone,
    settled: List.filled(size, u8(0)),
    dragged: none,
    journal: file,
    saved: none,
  }

  history.go_to(history.index())
  patch.apply(marks.drag, edit history.parameters)
  history.settle(Span { from: 0, to: size })
  history
}
