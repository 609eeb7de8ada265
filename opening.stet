// Opening a history from its file, or starting one without it.

part of undohistory

// Why a file can't be opened. It's left as it was.
pub type BadFile =
  | foreign  // It isn't a history, or it's from another version of this package.
  | damaged  // It has lost data in a way that no crash would cause. `salvage` may still open it.
  | other_size(Size)  // Its parameters have this many bytes, and the plugin expects otherwise.
  | other_layout(u16)  // It's at this layout, which the plugin can't read.
  | declined(StepId)  // A conversion declined this step, which is current or bookmarked.
  | wrong_size(StepId)  // A conversion returned a block of the wrong size for this step.

BadFile is Shown {
  fn text(self) -> Text {
    match self {
      :foreign => "the file isn't an undo history"
      :damaged => "the undo history is damaged"
      :other_size(size) => "the undo history is for {size} bytes of parameters"
      :other_layout(layout) => "the undo history is for layout {layout} of the parameters"
      :declined(id) => "step {id} is current or bookmarked, but a conversion declined it"
      :wrong_size(id) => "step {id} came out of a conversion the wrong size"
    }
  }
}

// Whether it has this limit, and its next save will replace the file, whatever that has in it.
spec fn History.is_unwritten(self, max_file_size: FileSize) -> Bool {
  @journal.size is none and @journal.max_size == max_file_size
}

// Whether this is an earlier history over again, except that any drag has ended.
spec fn History.resumes(self, earlier: History) -> Bool {
  @parameters == earlier.parameters
    and @current == earlier.landing()
    and @bookmarks == earlier.bookmarks
    and @layout == earlier.layout
    and @tree.extends(earlier.tree)
    and @tree.steps.size == earlier.step_count()
    and @has_ended_drag_of(earlier)
    and @next_id == earlier.next_id + StepId(Int(earlier.has_moved()))
    and @undone == if earlier.has_moved() { [] } else { earlier.undone }
}

// Whether the file that was read is one that this history had saved.
spec fn has_read_save_of(earlier: History) -> Bool {
  last Storage.read returned :found(file) and earlier.is_saved_in(file)
}

// Whether a plugin with this size and layout of parameters can use a history with no upgrade.
spec fn History.suits(self, size: Int, layout: u16) -> Bool {
  @layout == layout and @parameters.size == size
}

// Whether it's as any history should be when such a plugin has just opened it.
spec fn History.is_just_opened(self, size: Int, layout: u16, max_file_size: FileSize) -> Bool {
  @suits(size, layout)
    and @is_unwritten(max_file_size)
    and @other_side is none
    and Int(@next_id) <= saves.max_next_id + 1  // A drag may have ended.
}

// If the file that was read is a save, whether this is that history again, or else its upgrade.
spec fn History.is_what_was_saved(self, conversions: [Conversion]) -> Bool {
  every earlier: History {
    if has_read_save_of(earlier) {
      (if earlier.suits(@parameters.size, @layout) { @resumes(earlier) and @upgrade is none })
        and (earlier.layout == @layout or @upgrades(earlier, conversions))
    }
  }
}

// Whether a plugin may refuse the file that was read. If that's a save, it has to be one that
// doesn't suit the plugin, and the reason has to be true.
spec fn may_refuse(refusal: BadFile, size: Int, layout: u16, conversions: [Conversion]) -> Bool {
  every earlier: History {
    if has_read_save_of(earlier) {
      not earlier.suits(size, layout) and is_fair(refusal, earlier, layout, size, conversions)
    }
  }
}

// Opens the history as it was last saved. If there's no file, it starts with `defaults` as its only
// step. A drag that was under way is ended. Nothing is written until the first save.
//
// `layout` is the plugin's number for how it lays out its parameters. A file at an earlier layout
// is upgraded, if there's a conversion from that one and from each one since.
pub fn History.open(
  defaults: [u8],
  max_file_size: FileSize,
  layout: u16 = 0,
  conversions: [Conversion] = [],
) -> History fails BadFile | DiskFailed uses Storage {
  claim never uses Storage except [Storage.read]
  claim Storage.read.calls.size == 1
  claim if succeeds { result.is_just_opened(defaults.size, layout, max_file_size) }
  claim if succeeds { result.is_what_was_saved(conversions) }
  claim if fails BadFile(refusal) { may_refuse(refusal, defaults.size, layout, conversions) }
  claim if fails DiskFailed(_) { Storage.read never returned :found(_) }

  read_history(defaults, max_file_size, layout, conversions, accepts_damage: false)
}

// Like `open`, but goes back to the last save before any damage. The next save discards the rest.
pub fn History.salvage(
  defaults: [u8],
  max_file_size: FileSize,
  layout: u16 = 0,
  conversions: [Conversion] = [],
) -> History fails BadFile | DiskFailed uses Storage {
  claim never uses Storage except [Storage.read]
  claim Storage.read.calls.size == 1
  claim if succeeds { result.is_just_opened(defaults.size, layout, max_file_size) }
  claim if succeeds { result.is_what_was_saved(conversions) }
  claim if fails BadFile(refusal) { may_refuse(refusal, defaults.size, layout, conversions) }
  claim if fails DiskFailed(_) { Storage.read never returned :found(_) }

  read_history(defaults, max_file_size, layout, conversions, accepts_damage: true)
}

// Starts a history without reading the file. Its first save replaces whatever is there.
pub fn History.start_over(parameters: [u8], max_file_size: FileSize, layout: u16 = 0) -> History {
  claim result.is_unwritten(max_file_size) and result.parameters == parameters
  claim result.tree.steps.size == 1 and result.dragged is none and result.layout == layout
  claim result.other_side is none

  var steps = Tree.new(parameters.size)
  _ = steps.add(1, none, [], parameters)
  marks = Marks { next_id: 2, current: 1, last_undone: 1, bookmarks: [], drag: [], layout }
  resume(Stored { tree: steps, marks, undone: [] }, max_file_size)
}

fn read_history(
  defaults: [u8],
  max_file_size: FileSize,
  layout: u16,
  conversions: [Conversion],
  accepts_damage: Bool,
) -> History {
  claim if succeeds { result.is_just_opened(defaults.size, layout, max_file_size) }
  claim if succeeds { result.is_what_was_saved(conversions) }
  claim if fails BadFile(refusal) { may_refuse(refusal, defaults.size, layout, conversions) }
  claim if fails DiskFailed(_) { Storage.read never returned :found(_) }

  file = journal.read_file()
  if file.is_empty() { return History.start_over(defaults, max_file_size, layout) }

  contents = journal.parse(file) else fail BadFile.foreign
  if contents.is_damaged and not accepts_damage { fail BadFile.damaged }
  stored = saves.load(contents.payloads) else fail BadFile.damaged
  prove every earlier: History {
    if earlier.is_saved_in(file) {
      stored.is_same_as(earlier.logged[earlier.logged.size - 1])
        and stored.tree.extends(earlier.tree)
        and earlier.tree.extends(stored.tree)
    }
  } by {
    prove contents.payloads == earlier.journal.payloads
    tree.records_settle_steps(stored.tree, earlier.tree)
    tree.records_settle_steps(earlier.tree, stored.tree)
  }

  (from, size) = (stored.marks.layout, stored.tree.parameter_size)
  route = find_route(conversions, from, layout) else fail BadFile.other_layout(from)
  if size != (route.first()?.size else defaults.size) { fail BadFile.other_size(size) }
  history = resume(stored, max_file_size)
  if from == layout { history } else { history.upgraded(route, layout, defaults.size) }
}

// Returns the history that a file held, with any drag ended.
fn resume(take stored: Stored, max_file_size: FileSize) -> History {
  proved require stored.marks.suit(stored.tree, stored.undone)
  claim never panics
  claim result.upgrade is none and result.other_side is none
  claim every earlier: History {
    if stored.tree.extends(earlier.tree)
        and earlier.tree.extends(stored.tree)
        and stored.undone == earlier.undone
        and earlier.has_marks(stored.marks) {
      result.resumes(earlier)
    }
  }

  Stored { tree: steps, marks, undone } = take stored
  var history = History.assemble(
    steps, marks.current, marks.next_id, marks.bookmarks, undone, marks.layout, max_file_size,
  )

  // The file has what a drag changed, but not the span that it wrote to. So the span has to cover
  // every byte, and ending the drag finds those that differ.
  history.dragged = Span { from: 0, to: history.settled.size }
  patch.apply(marks.drag, edit history.parameters)
  history.end_drag()
  history
}

// Returns a history that has the sound of its current step, with no drag and no other side. Its
// first save will replace the file.
fn History.assemble(
  take steps: Tree,
  current: StepId,
  next_id: StepId,
  take bookmarks: List<StepId>,
  take undone: List<StepId>,
  layout: u16,
  max_file_size: FileSize,
  upgrade: Upgrade? = none,
) -> History {
  proved require steps.has(current)
    and next_id > steps.last_id()
    and steps.leads_up(undone, current)
  proved require saves.is_ascending(bookmarks) and every id in bookmarks { steps.has(id) }

  var settled = List.filled(steps.parameter_size, u8(0))
  steps.restore(steps.find(current) else panic("the current step is kept"), edit settled)
  History {
    parameters: settled,
    current,
    bookmarks,
    other_side: none,
    upgrade,
    layout,
    tree: steps,
    next_id,
    undone,
    settled,
    dragged: none,
    journal: Journal.new(max_file_size),
    saved: none,
    logged: proof_only([]),
  }
}
