// Saving a history to its file.

part of undohistory

// A save was refused, since the file would have to be `needed` bytes long.
pub data Full { needed: Size, max_file_size: FileSize }

Full is Shown {
  fn text(self) -> Text {
    "the current and bookmarked steps need {@needed} bytes, but max_file_size is {@max_file_size}"
  }
}

// A save was refused, since a file can't number any more steps. Only a forged file comes near that.
// To keep the sound, save a `History.start_over` of it, at the same layout.
pub data OutOfIds {}

OutOfIds is Shown {
  fn text(self) -> Text { "the undo history has run out of step ids" }
}

// What the last successful save wrote.
type Saved { marks: Marks, records_size: Size }

// Whether this describes a save, to whose steps the tree has only added since.
spec fn Saved.describes(self, save: Stored, now: Tree, next_id: StepId) -> Bool {
  @marks == save.marks
    and @records_size == save.tree.records.size
    and save.tree.parameter_size == now.parameter_size
    and save.tree.records.is_prefix_of(now.records)
    and (@marks.next_id < next_id
      or (@marks.next_id == next_id and @records_size == now.records.size))
}

// Whether these bytes are a file whose last save is this history, as it stands.
spec fn History.is_saved_in(self, file: [u8]) -> Bool {
  journal.holds(file, @journal.payloads)
    and saves.spell(@journal.payloads, @logged)
    and @logged.last() is some(last)
    and last.tree.parameter_size == @tree.parameter_size
    and last.tree.records == @tree.records
    and last.undone == @undone
    and @has_marks(last.marks)
}

// Whether the calls so far have left the disk alone.
spec fn has_written_nothing() -> Bool {
  not Storage.append called and not Storage.write_copy called and not Storage.install_copy called
}

// Whether the calls so far have durably replaced the file with these bytes.
spec fn has_installed(file: [u8]) -> Bool {
  last Storage.write_copy(bytes) returned :done
    and bytes == file
    and (after Storage.write_copy(_) returned _ { Storage.install_copy returned :done })
    and after Storage.install_copy() returned _ { Storage.sync(:folder) returned :done }
}

// Whether the provider has said that its file is the one which this journal last wrote.
spec fn has_found(written: Journal) -> Bool {
  any Storage.inspect(_) returned answer { answer is :found(status) and written.matches(status) }
}

// Whether the calls so far have durably added what the file lacked, if anything.
spec fn has_appended(was: [u8], file: [u8]) -> Bool {
  not Storage.install_copy called
    and (after Storage.append(_) returned _ { Storage.sync(:file) returned :done })
    and ((not Storage.append called and file == was)
      or (last Storage.append(bytes) returned :done and file == was + bytes))
}

// Makes the history durable, along with any drag that's under way, which carries on afterward.
// Returns how many steps it pruned to make room. If it fails, the history in memory is as it was,
// and the save can be tried again. A file that isn't as the last save left it is replaced.
//
// It only prunes the other side if that doesn't fit with the current and bookmarked steps.
pub fn History.save(edit self) -> ignorable Int fails Full | OutOfIds | DiskFailed
    uses Storage, Random {
  claim @parameters == old @parameters and @current == old @current and @bookmarks == old @bookmarks
  claim @dragged == old @dragged
  claim if succeeds { result == old @tree.steps.size - @tree.steps.size }
  claim never uses Storage except [Journal.is_as_left, Journal.append, Journal.replace]
  claim if fails { identical(@tree, old @tree) and @undone == old @undone }
  claim if fails DiskFailed(_) { @journal.size is none }
  claim if fails Full(_) or fails OutOfIds(_) {
    identical(self, old self) and has_written_nothing()
  }

  claim (fails OutOfIds) == (Int(old @next_id) > saves.max_next_id)

  // After a save that succeeds, the file has this history, and has been synced. That file is the
  // copy that it installed, or else the one from before, which it found there, with whatever it
  // appended.
  claim if succeeds { @is_saved_in(@journal.file) and @journal.size is not none }
  claim if succeeds {
    Storage.write_copy.calls.size + Storage.append.calls.size <= 1
      and (has_installed(@journal.file)
        or (has_found(old @journal) and has_appended(old @journal.file, @journal.file)))
  }

  // It never adds to any other file.
  claim before Storage.append(_) { has_found(old @journal) }

  // It's only refused if a file of just the current and bookmarked steps, and any drag that's under
  // way, would be too large.
  claim if fails Full(full) {
    full.needed > full.max_file_size == @journal.max_size
      and prune.is_size_of_protected(full.needed - journal.overhead, @tree, @marks(), none)
  }

  // It's never refused if there's room for the first of those steps stored whole, three times the
  // others stored as patches, the drag, and the file's fixed parts and marks.
  claim if fails Full(full) {
    prune.is_within_allowance(full.needed - journal.overhead, @tree, @marks(), none)
  }

  // However full the file is, it's never refused if the history fits as it stands.
  claim if fails Full(_) { saves.whole_bytes(@tree, @marks()).size > @journal.room() }

  // Each step that's left has the bytes that it had.
  claim @tree.is_part_of(old @tree)

  // Pruning never removes the current step or a bookmarked one.
  claim if (old @tree).has(@current) { @tree.has(@current) }
  claim every id in @bookmarks {
    if (old @tree).has(id) { @tree.has(id) }
  }

  // The other side stays for as long as its step does, and that only goes if there's no room for
  // it.
  claim if old @other_side is some(id) and @tree.has(id) {
    @other_side == id
  } else {
    @other_side is none
  }

  claim if @other_side != old @other_side { (old self).lacks_room_for_other_side(old @marks()) }

  if Int(@next_id) > saves.max_next_id { fail OutOfIds {} }

  marks = @marks()
  if @journal.is_as_left() and @saved is some(saved) {
    if saved.marks == marks {  // A new step would have changed `next_id`.
      proof saves.same_undos(@logged[@logged.size - 1], @tree, @undone)
      return 0
    }

    payload = saves.update(saved.marks, marks, @tree.records[saved.records_size..])
    if not @journal.can_append(payload.size) { return @save_pruned(marks) }
    @journal.append(payload)
    @logged = proof_only(@logged + [Stored { tree: @tree, marks, undone: @undone }])
    prove saves.spell(@journal.payloads, @logged)  // Without this, the search is slow.
  } else {
    if saves.whole_size(@tree, marks) > @journal.room() { return @save_pruned(marks) }
    @journal.replace(saves.whole(@tree, marks))
    @logged = proof_only([Stored { tree: @tree, marks, undone: @undone }])
  }

  @saved = Saved { marks, records_size: @tree.records.size }
  0
}

fn History.save_pruned(edit self, marks: Marks) -> Int {
  proved require @has_marks(marks)

  pruned = prune.to_fit(@tree, marks, @undone, @journal.room(), @other_side) catch too_large {
    fail Full { needed: journal.overhead + too_large.needed, max_file_size: @journal.max_size }
  }

  @journal.replace(saves.whole(pruned.tree, pruned.marks))
  @logged = proof_only([pruned])
  count = @tree.steps.size - pruned.tree.steps.size
  @saved = Saved { marks: pruned.marks, records_size: pruned.tree.records.size }
  @undone = take pruned.undone
  @tree = take pruned.tree
  if @other_side is some(id) and @tree.find(id) is none { @other_side = none }
  count
}

// Whether a file of just the current step, the bookmarks, the other side and any drag would be too
// large, and there's no room for the first of those steps whole and three times the others'
// patches, nor for the whole history as it stands.
spec fn History.lacks_room_for_other_side(self, marks: Marks) -> Bool {
  any needed: Size {
    prune.is_too_large(needed, @tree, marks, @journal.room(), @other_side)
  }
}

// Whether these marks say where the history stands, and what it sounds like.
spec fn History.has_marks(self, marks: Marks) -> Bool {
  marks.next_id == @next_id
    and marks.current == @current
    and marks.bookmarks == @bookmarks
    and marks.layout == @layout
    and marks.suit(@tree, @undone)
    and patch.applied(marks.drag, @settled) == @parameters
}

fn History.marks(self) -> Marks {
  proved require Int(@next_id) <= saves.max_next_id
  claim never panics
  claim @has_marks(result)
  claim result.drag.is_empty() == not @has_moved()

  Marks {
    next_id: @next_id,
    current: @current,
    last_undone: @undone.first() else @current,
    bookmarks: @bookmarks,
    drag: if @dragged is some(span) { patch.between(@settled, @parameters, span) } else { [] },
    layout: @layout,
  }
}
