// A branching undo history for an audio plugin's parameters, which are one block of bytes.

pub module

part opening, saving, upgrading

import ./journal { Journal }
import ./patch { Span }
import ./protection
import ./prune
import ./saves { Stored, Marks }
import ./storage { Storage }
import ./tree { Index, Tree }

pub type StepId = tree.StepId
pub type FileSize = journal.FileSize
pub type DiskFailed = journal.DiskFailed

// An edit reached outside the parameters.
pub data OutOfRange { at: Int, size: Size }

OutOfRange is Shown {
  fn text(self) -> Text { "{@size} bytes at {@at} aren't all inside the parameters" }
}

// The step was pruned, or never existed.
pub data NoSuchStep { id: StepId }

NoSuchStep is Shown {
  fn text(self) -> Text { "there's no step {@id}" }
}

pub unique type History {
  pub readonly parameters: List<u8>,     // the sound as it is now
  pub readonly current: StepId,          // during a drag, the step that it began from
  pub readonly bookmarks: List<StepId>,  // oldest step first
  pub readonly other_side: StepId?,      // the step that a jump last left, which isn't saved
  pub readonly upgrade: Upgrade?,        // none unless it opened from an earlier layout
  layout: u16,                           // the plugin's number for how it lays out the parameters
  tree: Tree,
  next_id: StepId,
  undone: List<StepId>,  // the steps that redo retraces, with the next one last
  settled: List<u8>,     // the bytes of the current step
  dragged: Span?,        // covers every byte that the drag under way has written
  journal: Journal,
  saved: Saved?,
  logged: ProofOnly<List<Stored>>,  // what each of the journal's payloads holds
}
  // The sound is exactly what the current step had, apart from what a drag has written since.
  claim @tree.bytes_of(@current) == @settled and @settled.size == @tree.parameter_size
  claim if @dragged is some(span) {
    span.to <= @settled.size and patch.differ_only_in(@settled, @parameters, span)
  } else {
    @parameters == @settled
  }
  // A new step never gets the id of one that's here.
  claim @next_id > @tree.last_id()
  claim saves.is_ascending(@bookmarks) and every id in @bookmarks { @tree.has(id) }
  claim @tree.leads_up(@undone, @current)
  claim if @other_side is some(id) { @tree.has(id) }
  // What a save takes to be in the file is there.
  claim if @saved is some(saved) and @journal.size is not none {
    saves.spell(@journal.payloads, @logged)
      and saved.describes(@logged[@logged.size - 1], @tree, @next_id)
      and saved.marks.layout == @layout
  }
  // Only a save removes a step or changes its parent.
  claim every pub method except [save] { @tree.extends(old @tree) }
  claim every pub method except [save] { identical(@journal, old @journal) }
  claim every pub method except [bookmark, remove_bookmark] { @bookmarks == old @bookmarks }
  claim every pub method except [jump, switch, save] { @other_side == old @other_side }
  claim every pub method {
    @journal.max_size == old @journal.max_size and @next_id >= old @next_id
  }
  claim every pub method { @layout == old @layout and @upgrade == old @upgrade }

// Whether ending the drag now would make a step.
spec fn History.has_moved(self) -> Bool { @parameters != @settled }

// The step that has the sound once the drag has ended.
spec fn History.landing(self) -> StepId {
  if @has_moved() { @next_id } else { @current }
}

// Whether an earlier drag, if it had moved, is now a step that hangs from the one it began from.
spec fn History.has_ended_drag_of(self, earlier: History) -> Bool {
  @dragged is none
    and @tree.bytes_of(earlier.landing()) == earlier.parameters
    and if earlier.has_moved() { @tree.parent_of(earlier.next_id) == earlier.current }
}

// Whether this is an earlier history after a jump to one of its steps.
spec fn History.has_jumped(self, earlier: History, id: StepId) -> Bool {
  @has_ended_drag_of(earlier)
    and @tree.steps.size == earlier.step_count()
    and @current == id
    and @parameters == earlier.tree.bytes_of(id)
    and @undone.is_empty()
    and if id == earlier.landing() {
      @other_side == earlier.other_side
    } else {
      @other_side == earlier.landing()
    }
}

// How many steps there are once the drag has ended.
spec fn History.step_count(self) -> Int { @tree.steps.size + Int(@has_moved()) }

spec fn overwritten(block: [u8], at: Int, bytes: [u8]) -> [u8]? {
  if 0 <= at <= block.size - bytes.size {
    block[..at] + bytes + block[at + bytes.size..]
  } else {
    none
  }
}

// Overwrites the bytes at `at` as one step, which becomes the current one. An edit that changes
// nothing makes no step.
pub fn History.set(edit self, at: Int, bytes: [u8]) fails OutOfRange {
  spec edited = overwritten(old @parameters, at, bytes)

  claim never panics except [no_more_ids]
  claim if edited is none {
    fails and identical(self, old self)
  } else {
    succeeds and @parameters == edited
  }

  claim if succeeds { @has_ended_drag_of(old self) }
  claim if succeeds {
    if @parameters == old @parameters {
      @current == (old self).landing() and @tree.steps.size == (old self).step_count()
    } else {
      not (old @tree).has(@current)
        and @tree.parent_of(@current) == (old self).landing()
        and @tree.steps.size == (old self).step_count() + 1
    }
  }

  _ = @span_of(at, bytes)  // A refused edit mustn't end the drag.
  @end_drag()
  @drag(at, bytes)
  @end_drag()
}

// Overwrites the bytes at `at` as one move of a drag. All of the moves become one step when the
// drag ends, even if they write to several parameters, as an XY pad or a macro knob does.
pub fn History.drag(edit self, at: Int, bytes: [u8]) fails OutOfRange {
  spec edited = overwritten(old @parameters, at, bytes)

  claim never panics
  claim never allocates
  claim identical(@tree, old @tree) and @current == old @current
  claim if edited is none {
    fails and identical(self, old self)
  } else {
    succeeds and @parameters == edited
  }

  span = @span_of(at, bytes)
  @parameters[span.from..span.to].copy_from(bytes)
  so_far = @dragged else span
  @dragged = Span { from: min(so_far.from, span.from), to: max(so_far.to, span.to) }
}

// Call this when the user lets go of the knob. `set`, `undo`, `redo` and `jump` end a drag too.
pub fn History.end_drag(edit self) {
  claim never panics except [no_more_ids]
  claim @has_ended_drag_of(old self) and @tree.steps.size == (old self).step_count()
  claim @current == (old self).landing() and @parameters == old @parameters
  claim if (old self).has_moved() {
    @undone.is_empty()
  } else {
    @undone == old @undone and identical(@tree, old @tree)
  }

  span = @dragged else return
  change = patch.between(@settled, @parameters, span)
  if not change.is_empty() {
    _ = @tree.add(@next_id, @index(), change, @parameters)
    @current = @next_id
    @next_id = StepId(Int(@next_id).checked_add(1) else no_more_ids())
    @undone.clear()
    @settled[span.from..span.to].copy_from(@parameters[span.from..span.to])
  }

  @dragged = none
}

// Goes to the current step's parent. Returns false if it has none.
pub fn History.undo(edit self) -> ignorable Bool {
  spec from = (old self).landing()

  claim never panics except [no_more_ids]
  claim @has_ended_drag_of(old self) and @tree.steps.size == (old self).step_count()
  claim result == (@tree.parent_of(from) is not none)
    and @current == (@tree.parent_of(from) else from)
  claim if result { @undone.last() == from }
  claim Tree.restore.calls.size <= 1

  @end_drag()
  parent = @tree.steps[@index()].parent else return false
  @undone.push(@current)
  @current = recall(@tree, parent, edit @settled, edit @parameters)
  true
}

// Goes back to the step that was last undone, or else to the current step's newest child. Returns
// false if it has none.
pub fn History.redo(edit self) -> ignorable Bool {
  spec from = (old self).landing()

  claim never panics except [no_more_ids]
  claim @has_ended_drag_of(old self) and @tree.steps.size == (old self).step_count()
  claim result == any step in @tree.steps { @tree.parent_of(step.id) == from }
  claim Tree.restore.calls.size <= 1
  claim if result { @tree.parent_of(@current) == from } else { @current == from }
  claim if result {
    if (old @undone).last() is some(id) {
      @current == id
    } else {
      every step in @tree.steps { @tree.parent_of(step.id) != from or step.id <= @current }
    }
  }

  @end_drag()
  child = if @undone.pop() is some(id) {
    @tree.find(id)
  } else {
    @tree.steps[@index()].newest_child
  }

  @current = recall(@tree, child else return false, edit @settled, edit @parameters)
  true
}

// Goes to any step, on any branch. If that leaves another step, it becomes the other side.
pub fn History.jump(edit self, id: StepId) fails NoSuchStep {
  claim never panics except [no_more_ids]
  claim if (old @tree).has(id) { succeeds } else { fails and identical(self, old self) }
  claim if succeeds { @has_jumped(old self, id) }
  claim Tree.restore.calls.size <= 1

  index = @index_of(id)
  @end_drag()
  if id != @current { @other_side = @current }
  @undone.clear()
  @current = recall(@tree, index, edit @settled, edit @parameters)
}

// Jumps to the other side, as an A/B button does. Returns false if there's none, and then doesn't
// even end a drag.
pub fn History.switch(edit self) -> ignorable Bool {
  claim never panics except [no_more_ids]
  claim if old @other_side is some(id) {
    result and @has_jumped(old self, id)
  } else {
    not result and identical(self, old self)
  }

  claim Tree.restore.calls.size <= 1

  id = @other_side else return false
  @jump(id) catch _ { panic("the other side is a step") }
  true
}

// Protects a step from pruning.
pub fn History.bookmark(edit self, id: StepId) fails NoSuchStep {
  claim never panics
  claim succeeds == @tree.has(id)
  claim @parameters == old @parameters and @current == old @current
  claim every other: StepId {
    @bookmarks.has(other) == ((old @bookmarks).has(other) or (succeeds and other == id))
  }

  _ = @index_of(id)
  at = @bookmarks.partition_point(other => other < id)
  if @bookmarks.get(at) != id { @bookmarks.insert(at, id) }
}

pub fn History.remove_bookmark(edit self, id: StepId) {
  claim never panics
  claim @parameters == old @parameters and @current == old @current
  claim every other: StepId {
    @bookmarks.has(other) == ((old @bookmarks).has(other) and other != id)
  }

  @bookmarks.retain(other => other != id)
}

// Lists the steps, oldest first.
pub fn History.steps(self) -> List<StepId> {
  claim never panics
  claim saves.is_ascending(result) and every id: StepId { result.has(id) == @tree.has(id) }

  @tree.steps.map(step => step.id)
}

// Returns the step that an undo from this one leads to.
pub fn History.parent(self, id: StepId) -> StepId? fails NoSuchStep {
  claim never panics
  claim if @tree.has(id) { succeeds and result == @tree.parent_of(id) } else { fails }

  @tree.steps[try @tree.steps[@index_of(id)].parent].id
}

// Returns a step's bytes without going to it, as for a preview.
pub fn History.parameters_at(self, id: StepId) -> List<u8> fails NoSuchStep {
  claim if @tree.has(id) { succeeds and result == @tree.bytes_of(id) } else { fails }
  claim Tree.restore.calls.size <= 1
  claim never panics

  var parameters = List.filled(@parameters.size, u8(0))
  @tree.restore(@index_of(id), edit parameters)
  parameters
}

fn History.span_of(self, at: Int, bytes: [u8]) -> Span fails OutOfRange {
  if not 0 <= at <= @parameters.size - bytes.size { fail OutOfRange { at, size: bytes.size } }
  Span { from: at, to: at + bytes.size }
}

// Gives both blocks a step's bytes, and returns its id.
fn recall(steps: Tree, index: Index, edit settled: [u8], edit parameters: [u8]) -> StepId {
  require index < steps.steps.size, settled.size == parameters.size == steps.parameter_size

  steps.restore(index, edit settled)
  parameters.copy_from(settled)
  steps.steps[index].id
}

fn History.index_of(self, id: StepId) -> Index fails NoSuchStep {
  @tree.find(id) else fail NoSuchStep { id }
}

fn History.index(self) -> Index { @tree.find(@current) else panic("the current step is kept") }

// A file's ids stop at 2^56, so it would take centuries of edits to get here.
fn no_more_ids() -> never { panic("the step ids have overflowed") }
