// Does each thing to both a history and the model, and expects them to agree. That includes edits,
// pruning, plugin updates, disk errors, crashes and power cuts.

import undohistory { BadFile, Conversion, DiskFailed, Full, History, NoSuchStep, OutOfIds, StepId }
import undohistory/simulated { Fault, SimulatedDisk }
import undohistory/storage { Storage }
import ../../undohistory { snapshots }
import ./sizes { as_pruned, least_file_size, moved_file_size, promised_limit, pruned_to, pruning }
import ./steps { Model }

pub type Action =
  | set(u8, u8, u8)  // where, how many bytes, and their value
  | drag(u8, u8)
  | end_drag
  | undo
  | redo
  | jump(u8)
  | switch
  | toggle_bookmark(u8)
  | save
  | save_with_fault(Fault, u8, Bool)  // the last says whether a crash is a power cut
  | reopen(Bool)
  | update(u8, u8)  // these pick the new size and the conversion

pub data World {
  defaults: List<u8>,
  limit: u16,
  conversions: List<Conversion> = [],  // one from each of the plugin's earlier layouts
  disk: SimulatedDisk,
  history: History,
  model: Model,
  saved: Model,
  attempts: List<Model> = [],  // the saves that have failed since then, which may have got through
  pruned: Int = 0,
  refusals: Int = 0,
  sides_kept: Int = 0,  // by a save that pruned, though neither current nor bookmarked
  sides_lost: Int = 0,
  left_unmoved: Int = 0,  // saves that pruned, and where moving the snapshots would have cost more
  forks_kept: Int = 0,  // saves that pruned, and had to protect forks
  forks_kept_for_side: Int = 0,  // those of them that had an other side to keep too
  left_out: Int = 0,
  failed_updates: Int = 0,
}

pub fn World.new(size: Size, limit: u16, seed: u64) -> World {
  defaults = List.filled(size, u8(0))
  World {
    defaults,
    limit,
    disk: SimulatedDisk.new([], seed),
    history: History.start_over(defaults, limit),
    model: Model.new(defaults),
    saved: Model.new(defaults),
  }
}

pub fn World.act(edit self, action: Action) {
  size = @defaults.size
  match action {
    :set(place, count, value) => {
      at = Int(place) % size
      bytes = List.filled(min(count, size - at), value)
      @history.set(at, bytes)
      @model.let_go()
      @model.sound[at..at + bytes.size].copy_from(bytes)
      @model.let_go()
    }
    :drag(place, value) => {
      @history.drag(Int(place) % size, [value])
      @model.sound[Int(place) % size] = value
    }
    :end_drag => {
      @history.end_drag()
      @model.let_go()
    }
    :undo => {
      @model.let_go()
      parent = @model.steps[@model.current].parent
      expect @history.undo() == (parent is not none)
      if parent is some(id) {
        @model.undone.push(@model.current)
        @model.go_to(id)
      }
    }
    :redo => {
      @model.let_go()
      child = @model.undone.pop() else @model.newest_child(@model.current)
      expect @history.redo() == (child is not none)
      if child is some(id) { @model.go_to(id) }
    }
    :jump(pick) => {
      id = @pick(pick)
      @history.jump(id)
      @model.jump(id)
    }
    :switch => {
      expect @history.switch() == (@model.other_side is not none)
      if @model.other_side is some(id) { @model.jump(id) }
    }
    :toggle_bookmark(pick) => if @model.bookmarks.keys().get(pick % 8) is some(id) {
      @history.remove_bookmark(id)
      _ = @model.bookmarks.swap_remove(id)
    } else {
      @history.bookmark(@pick(pick))
      @model.bookmarks.add(@pick(pick))
    }
    :save => @save(can_fail: false)
    :save_with_fault(fault, calls_before, cuts_power) => {
      @disk.schedule(fault, calls_before % 7)
      @save(can_fail: true)
      if fault is :crash { @reopen(cuts_power) } else { @disk.restart() }
    }
    :reopen(cuts_power) => @reopen(cuts_power)
    :update(pick, salt) => @update(1 + Int(pick) % 48, salt)
  }

  expect @history.parameters == @model.sound and @history.current == @model.current
  expect @history.other_side == @model.other_side
  expect @disk.largest_file <= @limit
}

fn World.pick(self, pick: u8) -> StepId { @model.steps.keys()[Int(pick) % @model.steps.size] }

pub fn World.bookmark_current(edit self) {
  @history.bookmark(@model.current)
  @model.bookmarks.add(@model.current)
}

fn World.save(edit self, can_fail: Bool) {
  @model.snapshots = snapshots(@history)
  written = @disk.bytes_written
  count = with Storage = edit @disk { @history.save() } catch e {
    match e {
      DiskFailed(_) => {
        expect can_fail
        @attempts.push(@model)
      }
      Full(full) => {
        expect full.needed == least_file_size(@model.one_sided()) and full.needed > @limit
        expect full.needed <= promised_limit(@model)
        expect pruning(as_pruned(@model, @limit), @limit) is none
        expect @disk.bytes_written == written
        with Storage = SimulatedDisk.new() { expect @history.save() fails Full { .. } }
        @refusals += 1
      }
      OutOfIds(_) => panic("it has made few steps")
    }

    expect @model.matches(@history)
    return
  }

  expect count == @model.steps.size - @history.steps().size
  if count > 0 {
    model = as_pruned(@model, @limit)
    expect pruning(model, @limit) == (count, @disk.contents().size)
    if least_file_size(model) < moved_file_size(model.without(model.drop_order())) {
      @left_unmoved += 1
    }

    if not model.forks.is_empty() {
      @forks_kept += 1
      if model.other_side is not none { @forks_kept_for_side += 1 }
    }
  }

  @pruned += count
  if @model.other_side is some(id) and count > 0 and not @model.one_sided().protected().has(id) {
    if @history.other_side is none { @sides_lost += 1 } else { @sides_kept += 1 }
  }

  @model = pruned_to(@model, @history.steps(), @limit) else panic("pruning took the wrong steps")
  expect @model.matches(@history)
  @saved = @model
  @attempts.clear()
}

// Moves, repeats, drops and mixes bytes. It declines some blocks, and gets a few wrong.
fn reshape(block: [u8], size: Size, salt: u8) -> List<u8>? {
  match (block.sum() + Int(salt)) % 128 {
    0..=15 => none
    16 => List.filled(size + 1, salt)
    else => List.filled_by(size, at => {
      if at % 8 == salt % 16 { u8.wrap(block.sum()) } else { block[(at + salt) % block.size] }
    })
  }
}

// Restarts with a plugin at the next layout. The user goes back to the older one if that fails.
fn World.update(edit self, size: Size, salt: u8) {
  // This needs to know which save is on the disk. `reopen` upgrades in the other cases.
  if @disk.contents().is_empty() or not @attempts.is_empty() { return }

  conversion = Conversion {
    from: @saved.layout,
    size: @defaults.size,
    convert: reshape(_, size, salt),
  }

  (defaults, conversions) = (List.filled(size, salt), @conversions + [conversion])
  (written, layout) = (@disk.bytes_written, @saved.layout + 1)
  earlier = with Storage = edit @disk { History.open(@defaults, @limit, layout - 1, @conversions) }
  history = with Storage = edit @disk {
    History.open(defaults, @limit, layout, conversions)
  } catch BadFile(refusal) {
    expect @saved.upgraded(conversion, size) fails expected and refusal == expected
    expect @disk.bytes_written == written
    @failed_updates += 1
    return
  }

  @saved = @saved.upgraded(conversion, size)
  expect @saved.matches(history) and @disk.bytes_written == written
  left_out = earlier.steps().size - @saved.steps.size
  expect history.upgrade?.from == (earlier.upgrade?.from else (layout - 1))
  expect history.upgrade?.left_out == (earlier.upgrade?.left_out else 0) + left_out

  @left_out += left_out
  (@defaults, @conversions, @model) = (defaults, conversions, @saved)
  @history = history
}

fn World.reopen(edit self, cuts_power: Bool) {
  if cuts_power { @disk.cut_power() } else { @disk.restart() }
  @history = with Storage = edit @disk {
    History.open(@defaults, @limit, @saved.layout, @conversions)
  }

  ids = @history.steps()
  attempts =
    @attempts.filter_map(model => pruned_to(model, ids.filter(id => id < model.next_id), @limit))
  candidates = ([copy @saved] + attempts).map(model => model.reopened())
  var matching = candidates.filter(model => model.matches(@history))
  @model = matching.first() else panic("it reopened at no save")
  if matching.all(model => model == @model) { return }

  // These saves differ only in the next id or in what redo retraces. An edit settles both.
  @history.set(0, [@model.sound[0] +% 1])
  for edit model in matching {
    model.sound[0] +%= 1
    model.let_go()
  }

  @model = matching.first_where(model => model.matches(@history)) else panic("a wrong next id")
}
