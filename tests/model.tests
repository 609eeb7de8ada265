// Compares a history with a plain model that keeps a whole copy of every step, through edits,
// pruning, disk errors, crashes and power cuts.

import random
import undohistory { DiskFailed, Full, History, NoSuchStep, StepId }
import undohistory/simulated { Fault, SimulatedDisk }
import undohistory/storage { Storage }

data ModelStep { parent: StepId?, bytes: List<u8> }

data Model {
  steps: Map<StepId, ModelStep>,
  sound: List<u8>,
  current: StepId = 1,
  next_id: StepId = 2,
  undone: List<StepId> = [],
  bookmarks: Set<StepId> = Set(),
}

fn Model.new(sound: [u8]) -> Model {
  Model { steps: Map.of_pairs([(StepId(1), ModelStep { parent: none, bytes: sound })]), sound }
}

fn Model.let_go(edit self) {
  if @sound == @steps[@current].bytes { return }
  @steps[@next_id] = ModelStep { parent: @current, bytes: @sound }
  @current = @next_id
  @next_id += 1
  @undone.clear()
}

fn Model.go_to(edit self, id: StepId) {
  @current = id
  @sound = @steps[id].bytes
}

fn Model.newest_child(self, id: StepId) -> StepId? {
  @steps.keys().filter(child => @steps[child].parent == id).max()
}

fn Model.protected(self) -> Set<StepId> { @bookmarks.union(Set.of([@current])) }

fn Model.abandoned(self) -> Set<StepId> {
  var tip = @undone.first() else @current
  while @newest_child(tip) is some(child) { tip = child }

  var abandoned = Set.of(@steps.keys())
  for start in @protected().keys() + [tip] {
    var at: StepId? = start
    while at is some(id) {
      _ = abandoned.swap_remove(id)
      at = @steps[id].parent
    }
  }

  abandoned
}

// The last id in the branch that starts at this step.
fn Model.newest_descendant(self, id: StepId) -> StepId {
  var branch = Set.of([id]), newest = id
  for other, step in @steps {
    if step.parent is some(parent) and branch.has(parent) {
      branch.add(other)
      newest = other
    }
  }

  newest
}

// Lists the unprotected steps in the order that NOTES.md says they go.
fn Model.drop_order(self) -> List<StepId> {
  abandoned = @abandoned()
  protected = @protected()
  keyed = abandoned.keys().map(id => (Int(@newest_descendant(id)), -Int(id)))
  keyed.sorted().map(key => StepId(-key.1))
    + @steps.keys().filter(id => not abandoned.has(id) and not protected.has(id))
}

// Returns the model with only these steps, or none if pruning may not leave just those.
fn Model.pruned_to(self, ids: [StepId]) -> Model? {
  if ids == @steps.keys() { return self }
  pruned = @without(@drop_order().first_items(max(@steps.size - ids.size, 0)))
  if pruned.steps.keys() == ids { pruned } else { none }
}

fn Model.without(self, dropped: [StepId]) -> Model {
  ids = @steps.keys().filter(id => not dropped.has(id))
  kept = Set.of(ids)
  steps = Map.of(ids, id => {
    var parent = @steps[id].parent
    while parent is some(above) and not kept.has(above) { parent = @steps[above].parent }
    (id, ModelStep { parent, bytes: @steps[id].bytes })
  })

  Model { ..self, steps, undone: @undone.filter(id => kept.has(id)) }
}

fn number_size(number: Int) -> Int { max(u64(number).bit_width(), 1).ceil_div(7) }

// A patch has a run for each group of changed bytes that are no more than three places apart.
fn patch_size(before: [u8], after: [u8]) -> Int {
  changed = List.filled_by(after.size, at => at).filter(at => before[at] != after[at])
  var size = 0, written = 0, start = 0
  for i, at in changed {
    if i == 0 or at - changed[i - 1] > 3 { start = at }
    if changed.get(i + 1) is some(next) and next - at <= 3 { continue }
    size += number_size(start - written) + number_size(at + 1 - start) + at + 1 - start
    written = at + 1
  }

  size
}

// The size of a file with just this in it, worked out from how the format is described.
fn Model.file_size(self) -> Int {
  drag = patch_size(@steps[@current].bytes, @sound)
  bookmarks = @bookmarks.keys().sorted()
  var numbers: List<Int> = [
    @sound.size,
    Int(@next_id),
    Int(@current),
    Int((@undone.first() else @current) - @current),
    bookmarks.size + Int(bookmarks.size > 0),
    drag,
  ]

  for i, id in bookmarks { numbers.push(Int(id - (bookmarks.get(i - 1) else 0))) }

  ids = @steps.keys()
  var bodies = 0, replays = List<Int>()
  for i, id in ids {
    parent = @steps[id].parent.map(above => ids.find(above) else panic("a parent is a step"))
    var body = @sound.size, replay = 0
    if i > 0 {
      base = parent else (i - 1)
      change = patch_size(@steps[ids[base]].bytes, @steps[id].bytes)
      if replays[base] + change < @sound.size {
        (body, replay) = (change, replays[base] + change + 1)
      }
    }

    numbers.extend([Int(id - (ids.get(i - 1) else 0)), i - (parent else i), body])
    bodies += body
    replays.push(replay)
  }

  24 + numbers.sum(number_size) + drag + bodies
}

// The size of a file with just the current and bookmarked steps.
fn Model.least_file_size(self) -> Int { @without(@drop_order()).file_size() }

// Whether a quarter of the room that protected steps don't need is free after `count` steps go.
fn Model.is_roomy_without(self, count: Int, limit: Int) -> Bool {
  size = @without(@drop_order()[..count]).file_size()
  limit - size >= max(limit - @least_file_size(), 0) / 4
}

fn Model.matches(self, history: History) -> Bool {
  history.current == @current
    and history.parameters == @sound
    and history.bookmarks == @bookmarks.keys().sorted()
    and history.steps() == @steps.keys()
    and @steps.all((id, step) => {
      history.parent(id) == step.parent and history.parameters_at(id) == step.bytes
    })
}

type Action =
  | set(u8, u8, u8)  // where, how many bytes, and their value
  | drag(u8, u8)
  | end_drag
  | undo
  | redo
  | jump(u8)
  | toggle_bookmark(u8)
  | save
  | save_with_fault(Fault, u8, Bool)  // the last says whether a crash is a power cut
  | reopen(Bool)

type World {
  defaults: List<u8>,
  limit: u16,
  disk: SimulatedDisk,
  history: History,
  model: Model,
  saved: Model,
  attempts: List<Model> = [],  // the saves that have failed since then, which may have got through
  pruned: Int = 0,
  refusals: Int = 0,
}

fn World.new(size: Size, limit: u16, seed: u64) -> World {
  defaults = List.filled(size, u8(0))
  World {
    defaults,
    limit,
    disk: SimulatedDisk.new([], seed),
    history: History.start_over(defaults, limit),
    model: Model.new(defaults),
    saved: Model.new(defaults),
  }
}

fn World.act(edit self, action: Action) {
  size = @defaults.size
  match action {
    :set(place, count, value) => {
      at = Int(place) % size
      bytes = List.filled(min(count, size - at), value)
      @history.set(at, bytes)
      @model.let_go()
      @model.sound[at..at + bytes.size].copy_from(bytes)
      @model.let_go()
    }
    :drag(place, value) => {
      @history.drag(Int(place) % size, [value])
      @model.sound[Int(place) % size] = value
    }
    :end_drag => {
      @history.end_drag()
      @model.let_go()
    }
    :undo => {
      @model.let_go()
      parent = @model.steps[@model.current].parent
      expect @history.undo() == (parent is not none)
      if parent is some(id) {
        @model.undone.push(@model.current)
        @model.go_to(id)
      }
    }
    :redo => {
      @model.let_go()
      child = @model.undone.pop() else @model.newest_child(@model.current)
      expect @history.redo() == (child is not none)
      if child is some(id) { @model.go_to(id) }
    }
    :jump(pick) => {
      id = @pick(pick)
      @history.jump(id)
      @model.let_go()
      @model.undone.clear()
      @model.go_to(id)
    }
    :toggle_bookmark(pick) => if @model.bookmarks.keys().get(pick % 8) is some(id) {
      @history.remove_bookmark(id)
      _ = @model.bookmarks.swap_remove(id)
    } else {
      @history.bookmark(@pick(pick))
      @model.bookmarks.add(@pick(pick))
    }
    :save => @save(can_fail: false)
    :save_with_fault(fault, calls_before, cuts_power) => {
      @disk.schedule(fault, calls_before % 7)
      @save(can_fail: true)
      if fault is :crash { @reopen(cuts_power) } else { @disk.restart() }
    }
    :reopen(cuts_power) => @reopen(cuts_power)
  }

  expect @history.parameters == @model.sound and @history.current == @model.current
  expect @disk.largest_file <= @limit
}

fn World.pick(self, pick: u8) -> StepId { @model.steps.keys()[Int(pick) % @model.steps.size] }

fn World.save(edit self, can_fail: Bool) {
  written = @disk.bytes_written
  count = with Storage = edit @disk { @history.save() } catch e {
    match e {
      DiskFailed(_) => {
        expect can_fail
        @attempts.push(@model)
      }
      Full(full) => {
        expect full.needed == @model.least_file_size() and full.needed > @limit
        expect @disk.bytes_written == written
        @refusals += 1
      }
    }

    expect @model.matches(@history)
    return
  }

  expect count == @model.steps.size - @history.steps().size
  if count > 0 {
    expect @model.is_roomy_without(count, @limit)
    for fewer in 0..count { expect not @model.is_roomy_without(fewer, @limit) }
  }

  @pruned += count
  @model = @model.pruned_to(@history.steps()) else panic("pruning took the wrong steps")
  expect @model.matches(@history)
  if count > 0 { expect @disk.contents().size == @model.file_size() }
  @saved = @model
  @attempts.clear()
}

fn World.reopen(edit self, cuts_power: Bool) {
  if cuts_power { @disk.cut_power() } else { @disk.restart() }
  @history = with Storage = edit @disk { History.open(@defaults, @limit) }

  ids = @history.steps()
  attempts = @attempts.filter_map(model => model.pruned_to(ids.filter(id => id < model.next_id)))
  var candidates = [copy @saved] + attempts
  for edit model in candidates { model.let_go() }

  var matching = candidates.filter(model => model.matches(@history))
  @model = matching.first() else panic("it reopened at no save")
  if matching.all(model => model == @model) { return }

  // These saves differ only in the next id or in what redo retraces. An edit settles both.
  @history.set(0, [@model.sound[0] +% 1])
  for edit model in matching {
    model.sound[0] +%= 1
    model.let_go()
  }

  @model = matching.first_where(model => model.matches(@history)) else panic("a wrong next id")
}

test "a history agrees with the model" (actions: List<Action>, limit: u8, seed: u64) {
  var world = World.new(16, 40 + u16(limit), seed)
  for action in actions { world.act(action) }
  world.act(:save)
  world.act(:reopen(true))
  expect world.model.matches(world.history)
}

fn random_action(edit rng: random.Rng) -> Action {
  [a, b, c] = rng.bytes(3) else panic("three bytes")
  match rng.below(32) {
    0..=6 => :set(a, b % 5, c)
    7 => :set(a % 4, b, c)
    8..=12 => :drag(a, b % 3)
    13..=14 => :end_drag
    15..=18 => :undo
    19..=20 => :redo
    21 => :jump(a)
    22..=23 => :toggle_bookmark(a)
    24..=27 => :save
    28..=30 => :save_with_fault(Fault.all[b % 2], a, c < 128)
    else => :reopen(c < 128)
  }
}

// Generated lists are too short to fill a file many times over.
test "it agrees through a long session" (seed: u64) {
  (size, limit) = each((1, 90), (24, 150), (40, 400), (200, 1500))
  var world = World.new(size, u16(limit), seed), rng = random.new(seed)
  for _ in 0..300 { world.act(random_action(edit rng)) }
  expect world.model.matches(world.history)
}

test "such a session does prune, and is sometimes refused" {
  var world = World.new(24, 150, 1), rng = random.new(1)
  for _ in 0..2000 { world.act(random_action(edit rng)) }
  expect world.pruned > 100 and world.refusals > 10
}
