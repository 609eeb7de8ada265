// Compares a history with a plain model that keeps a whole copy of every step, through edits,
// pruning, plugin updates, disk errors, crashes and power cuts.

import random
import undohistory { BadFile, Conversion, DiskFailed, Full, History, NoSuchStep, OutOfIds, StepId }
import undohistory/simulated { Fault, SimulatedDisk }
import undohistory/storage { Storage }
import ../undohistory { snapshots }

data ModelStep { parent: StepId?, bytes: List<u8> }

data Model {
  steps: Map<StepId, ModelStep>,
  sound: List<u8>,
  current: StepId = 1,
  next_id: StepId = 2,
  undone: List<StepId> = [],
  bookmarks: Set<StepId> = Set(),
  other_side: StepId? = none,
  layout: u16 = 0,
  snapshots: Set<StepId> = Set(),  // the steps that the history had stored whole as a save began
  forks: Set<StepId> = Set(),      // those that one save protects
}

fn Model.new(sound: [u8]) -> Model {
  Model { steps: Map.of_pairs([(StepId(1), ModelStep { parent: none, bytes: sound })]), sound }
}

fn Model.let_go(edit self) {
  if @sound == @steps[@current].bytes { return }
  @steps[@next_id] = ModelStep { parent: @current, bytes: @sound }
  @current = @next_id
  @next_id += 1
  @undone.clear()
}

fn Model.go_to(edit self, id: StepId) {
  @current = id
  @sound = @steps[id].bytes
}

fn Model.jump(edit self, id: StepId) {
  @let_go()
  left = @current
  @undone.clear()
  @go_to(id)
  if left != id { @other_side = left }
}

// The file doesn't record the other side.
fn Model.reopened(self) -> Model {
  var model = @one_sided()
  model.let_go()
  model
}

fn Model.newest_child(self, id: StepId) -> StepId? {
  @steps.keys().filter(child => @steps[child].parent == id).max()
}

fn Model.protected(self) -> Set<StepId> {
  @bookmarks.union(Set.of([@current, @other_side else @current])).union(@forks)
}

// Lists a step, its parent, and so on.
fn Model.lineage(self, id: StepId) -> List<StepId> {
  var ids: List<StepId> = [id]
  while @steps[ids[ids.size - 1]].parent is some(parent) { ids.push(parent) }
  ids
}

// Protects the nearest common ancestor of each two protected steps, if that's what makes them fit.
fn Model.forked(self, limit: Int) -> Model {
  if @least_file_size() <= limit { return self }
  lineages = @protected().keys().map(id => @lineage(id))
  forks = lineages.flat_map(one => {
    lineages.filter_map(other => one.filter(id => other.has(id)).max())
  })

  forked = Model { ..self, forks: Set.of(forks) }
  if forked.least_file_size() <= limit { forked } else { self }
}

fn Model.one_sided(self) -> Model { Model { ..self, other_side: none } }

// Returns the model that pruning goes by, which only has the other side if there's room for that.
fn Model.as_pruned(self, limit: Int) -> Model {
  both = @forked(limit)
  if @other_side is none or both.least_file_size() <= limit or both.pruning(limit) is not none {
    both
  } else {
    @one_sided().forked(limit)
  }
}

fn Model.abandoned(self) -> Set<StepId> {
  var tip = @undone.first() else @current
  while @newest_child(tip) is some(child) { tip = child }

  var abandoned = Set.of(@steps.keys())
  for start in @protected().keys() + [tip] {
    for id in @lineage(start) { _ = abandoned.swap_remove(id) }
  }

  abandoned
}

// The last id in the branch that starts at this step.
fn Model.newest_descendant(self, id: StepId) -> StepId {
  var branch = Set.of([id]), newest = id
  for other, step in @steps {
    if step.parent is some(parent) and branch.has(parent) {
      branch.add(other)
      newest = other
    }
  }

  newest
}

// Lists the unprotected steps in the order that NOTES.md says they go.
fn Model.drop_order(self) -> List<StepId> {
  abandoned = @abandoned()
  protected = @protected()
  keyed = abandoned.keys().map(id => (Int(@newest_descendant(id)), -Int(id)))
  keyed.sorted().map(key => StepId(-key.1))
    + @steps.keys().filter(id => not abandoned.has(id) and not protected.has(id))
}

// Returns the model with only these steps, or none if pruning may not leave just those.
fn Model.pruned_to(self, ids: [StepId], limit: Int) -> Model? {
  if ids == @steps.keys() { return self }
  pruned = @without(@as_pruned(limit).drop_order().first_items(max(@steps.size - ids.size, 0)))
  if pruned.steps.keys() == ids { pruned } else { none }
}

fn Model.without(self, dropped: [StepId]) -> Model {
  ids = @steps.keys().filter(id => not dropped.has(id))
  kept = Set.of(ids)
  steps = Map.of(ids, id => {
    var parent = @steps[id].parent
    while parent is some(above) and not kept.has(above) { parent = @steps[above].parent }
    (id, ModelStep { parent, bytes: @steps[id].bytes })
  })

  other_side: StepId? = if @other_side is some(id) and kept.has(id) { id } else { none }
  Model { ..self, steps, other_side, undone: @undone.filter(id => kept.has(id)) }
}

// Returns the model as it opens at the next layout, whose parameters have this size.
fn Model.upgraded(self, conversion: Conversion, size: Size) -> Model fails BadFile {
  var model = @reopened(), declined = List<StepId>()
  protected = model.protected()
  for id in model.steps.keys() {
    match conversion.convert(model.steps[id].bytes) {
      some(bytes) if bytes.size == size => model.steps[id].bytes = bytes
      some(_) => fail :wrong_size(id)
      none if protected.has(id) => fail :declined(id)
      none => declined.push(id)
    }
  }

  model.layout += 1
  model.go_to(model.current)
  model.without(declined)
}

fn number_size(number: Int) -> Int { max(u64(number).bit_width(), 1).ceil_div(7) }

// A patch has a run for each group of changed bytes that are no more than three places apart.
fn patch_size(before: [u8], after: [u8]) -> Int {
  changed = List.filled_by(after.size, at => at).filter(at => before[at] != after[at])
  var size = 0, written = 0, start = 0
  for i, at in changed {
    if i == 0 or at - changed[i - 1] > 3 { start = at }
    if changed.get(i + 1) is some(next) and next - at <= 3 { continue }
    size += number_size(start - written) + number_size(at + 1 - start) + at + 1 - start
    written = at + 1
  }

  size
}

// What a file has besides its steps and its drag, worked out from how the format is described.
fn Model.fixed_size(self) -> Int {
  bookmarks = @bookmarks.keys().sorted()
  var numbers: List<Int> = [
    @sound.size,
    Int(@next_id),
    Int(@current),
    Int((@undone.first() else @current) - @current),
    bookmarks.size + Int(bookmarks.size > 0),
    @drag_size(),
  ]

  for i, id in bookmarks { numbers.push(Int(id - (bookmarks.get(i - 1) else 0))) }
  if @layout > 0 { numbers += [0, Int(@layout)] }
  24 + numbers.sum(number_size)
}

fn Model.drag_size(self) -> Int { patch_size(@steps[@current].bytes, @sound) }

// How a step could be stored. The first has no base, and so has to be whole.
data ModelRecord { base: Int?, patch_size: Int, as_patch: Int, as_snapshot: Int }

fn Model.records(self) -> List<ModelRecord> {
  ids = @steps.keys()
  List.filled_by(ids.size, i => {
    step = @steps[ids[i]]
    parent = step.parent.map(above => ids.find(above) else panic("a parent is a step"))
    base: Int? = if i > 0 { parent else (i - 1) } else { none }
    change = if base is some(at) { patch_size(@steps[ids[at]].bytes, step.bytes) } else { 0 }
    head = number_size(Int(ids[i] - (ids.get(i - 1) else 0))) + number_size(i - (parent else i))
    ModelRecord {
      base,
      patch_size: change,
      as_patch: head + number_size(change) + change,
      as_snapshot: head + number_size(@sound.size) + @sound.size,
    }
  })
}

// A snapshot goes on the step whose replay would be too long, or else as far above it as will do.
// If they're unmoved, it's also on each step that has one already.
type Placement = late | early | unmoved

// The size of a file with just this in it.
fn Model.file_size(self, placement: Placement) -> Int {
  records = @records()
  var is_whole = @steps.keys().map(id => placement is :unmoved and @snapshots.has(id))
  is_whole[0] = true

  // Early placement starts from the newest step, and goes up from each until the cost is too high.
  if placement is :early {
    for top in reverse 1..records.size {
      is_whole[top] = List.filled_by(records.size - top, i => top + i).any(bottom => {
        cost_up_to(records, is_whole, bottom, top) is some(cost) and cost > @sound.size
      })
    }
  }

  var replays = List<Int>()
  for i, record in records {
    replay = if record.base is some(base) { replays[base] + record.patch_size + 1 } else { 0 }
    if replay > @sound.size { is_whole[i] = true }
    replays.push(if is_whole[i] { 0 } else { replay })
  }

  sizes = List.filled_by(records.size, i => {
    if is_whole[i] { records[i].as_snapshot } else { records[i].as_patch }
  })

  @fixed_size() + @drag_size() + sizes.sum()
}

// The cost of the patches from one step up to another, or none if a snapshot is in the way or it
// isn't above.
fn cost_up_to(records: [ModelRecord], is_whole: [Bool], bottom: Int, top: Int) -> Int? {
  var cost = records[top].patch_size + 1, at = bottom
  while at != top {
    if at < top or is_whole[at] { return none }
    cost += records[at].patch_size + 1
    at = try records[at].base
  }

  cost
}

// A save may not be refused at this limit, wherever snapshots go.
fn Model.promised_limit(self) -> Int {
  least = @without(@one_sided().drop_order())
  records = least.records()
  rest = records[1..].sum(record => record.as_patch) + least.drag_size()
  least.fixed_size() + records[0].as_snapshot + 3 * rest
}

fn Model.moved_file_size(self) -> Int { min(@file_size(:late), @file_size(:early)) }

// The size of a file with just the protected steps.
fn Model.least_file_size(self) -> Int {
  least = @without(@drop_order())
  min(least.moved_file_size(), least.file_size(:unmoved))
}

// How many steps have to go for a quarter of the room that protected steps don't need to be free,
// and the size of the file then. It takes the placement that suits those steps best, if it can.
// If they don't fit, other steps may help, and the last resort is the whole history as it stands.
fn Model.pruning(self, limit: Int) -> (Int, Int)? {
  order = @drop_order()
  spare = limit - @least_file_size()
  target = limit - max(spare, 0) / 4
  placements = Placement.all.filter(placement => spare >= 0 or placement is not :unmoved)
  for placement in placements.sorted_by(placement => @without(order).file_size(placement)) {
    for count in 0..=order.size {
      size = @without(order[..count]).file_size(placement)
      if size <= target { return (count, size) }
    }
  }

  if @file_size(:unmoved) <= limit { (0, @file_size(:unmoved)) } else { none }
}

fn Model.matches(self, history: History) -> Bool {
  history.current == @current
    and history.parameters == @sound
    and history.bookmarks == @bookmarks.keys().sorted()
    and history.other_side == @other_side
    and history.steps() == @steps.keys()
    and @steps.all((id, step) => {
      history.parent(id) == step.parent and history.parameters_at(id) == step.bytes
    })
}

type Action =
  | set(u8, u8, u8)  // where, how many bytes, and their value
  | drag(u8, u8)
  | end_drag
  | undo
  | redo
  | jump(u8)
  | switch
  | toggle_bookmark(u8)
  | save
  | save_with_fault(Fault, u8, Bool)  // the last says whether a crash is a power cut
  | reopen(Bool)
  | update(u8, u8)  // these pick the new size and the conversion

type World {
  defaults: List<u8>,
  limit: u16,
  conversions: List<Conversion> = [],  // one from each of the plugin's earlier layouts
  disk: SimulatedDisk,
  history: History,
  model: Model,
  saved: Model,
  attempts: List<Model> = [],  // the saves that have failed since then, which may have got through
  pruned: Int = 0,
  refusals: Int = 0,
  sides_kept: Int = 0,  // by a save that pruned, though neither current nor bookmarked
  sides_lost: Int = 0,
  left_unmoved: Int = 0,  // saves that pruned, and where moving the snapshots would have cost more
  forks_kept: Int = 0,  // saves that pruned, and had to protect forks
  forks_kept_for_side: Int = 0,  // those of them that had an other side to keep too
  left_out: Int = 0,
  failed_updates: Int = 0,
}

fn World.new(size: Size, limit: u16, seed: u64) -> World {
  defaults = List.filled(size, u8(0))
  World {
    defaults,
    limit,
    disk: SimulatedDisk.new([], seed),
    history: History.start_over(defaults, limit),
    model: Model.new(defaults),
    saved: Model.new(defaults),
  }
}

fn World.act(edit self, action: Action) {
  size = @defaults.size
  match action {
    :set(place, count, value) => {
      at = Int(place) % size
      bytes = List.filled(min(count, size - at), value)
      @history.set(at, bytes)
      @model.let_go()
      @model.sound[at..at + bytes.size].copy_from(bytes)
      @model.let_go()
    }
    :drag(place, value) => {
      @history.drag(Int(place) % size, [value])
      @model.sound[Int(place) % size] = value
    }
    :end_drag => {
      @history.end_drag()
      @model.let_go()
    }
    :undo => {
      @model.let_go()
      parent = @model.steps[@model.current].parent
      expect @history.undo() == (parent is not none)
      if parent is some(id) {
        @model.undone.push(@model.current)
        @model.go_to(id)
      }
    }
    :redo => {
      @model.let_go()
      child = @model.undone.pop() else @model.newest_child(@model.current)
      expect @history.redo() == (child is not none)
      if child is some(id) { @model.go_to(id) }
    }
    :jump(pick) => {
      id = @pick(pick)
      @history.jump(id)
      @model.jump(id)
    }
    :switch => {
      expect @history.switch() == (@model.other_side is not none)
      if @model.other_side is some(id) { @model.jump(id) }
    }
    :toggle_bookmark(pick) => if @model.bookmarks.keys().get(pick % 8) is some(id) {
      @history.remove_bookmark(id)
      _ = @model.bookmarks.swap_remove(id)
    } else {
      @history.bookmark(@pick(pick))
      @model.bookmarks.add(@pick(pick))
    }
    :save => @save(can_fail: false)
    :save_with_fault(fault, calls_before, cuts_power) => {
      @disk.schedule(fault, calls_before % 7)
      @save(can_fail: true)
      if fault is :crash { @reopen(cuts_power) } else { @disk.restart() }
    }
    :reopen(cuts_power) => @reopen(cuts_power)
    :update(pick, salt) => @update(1 + Int(pick) % 48, salt)
  }

  expect @history.parameters == @model.sound and @history.current == @model.current
  expect @history.other_side == @model.other_side
  expect @disk.largest_file <= @limit
}

fn World.pick(self, pick: u8) -> StepId { @model.steps.keys()[Int(pick) % @model.steps.size] }

fn World.bookmark_current(edit self) {
  @history.bookmark(@model.current)
  @model.bookmarks.add(@model.current)
}

fn World.save(edit self, can_fail: Bool) {
  @model.snapshots = snapshots(@history)
  written = @disk.bytes_written
  count = with Storage = edit @disk { @history.save() } catch e {
    match e {
      DiskFailed(_) => {
        expect can_fail
        @attempts.push(@model)
      }
      Full(full) => {
        expect full.needed == @model.one_sided().least_file_size() and full.needed > @limit
        expect full.needed <= @model.promised_limit()
        expect @model.as_pruned(@limit).pruning(@limit) is none
        expect @disk.bytes_written == written
        with Storage = SimulatedDisk.new() { expect @history.save() fails Full { .. } }
        @refusals += 1
      }
      OutOfIds(_) => panic("it has made few steps")
    }

    expect @model.matches(@history)
    return
  }

  expect count == @model.steps.size - @history.steps().size
  if count > 0 {
    model = @model.as_pruned(@limit)
    expect model.pruning(@limit) == (count, @disk.contents().size)
    if model.least_file_size() < model.without(model.drop_order()).moved_file_size() {
      @left_unmoved += 1
    }

    if not model.forks.is_empty() {
      @forks_kept += 1
      if model.other_side is not none { @forks_kept_for_side += 1 }
    }
  }

  @pruned += count
  if @model.other_side is some(id) and count > 0 and not @model.one_sided().protected().has(id) {
    if @history.other_side is none { @sides_lost += 1 } else { @sides_kept += 1 }
  }

  @model = @model.pruned_to(@history.steps(), @limit) else panic("pruning took the wrong steps")
  expect @model.matches(@history)
  @saved = @model
  @attempts.clear()
}

// Moves, repeats, drops and mixes bytes. It declines some blocks, and gets a few wrong.
fn reshape(block: [u8], size: Size, salt: u8) -> List<u8>? {
  match (block.sum() + Int(salt)) % 128 {
    0..=15 => none
    16 => List.filled(size + 1, salt)
    else => List.filled_by(size, at => {
      if at % 8 == salt % 16 { u8.wrap(block.sum()) } else { block[(at + salt) % block.size] }
    })
  }
}

// Restarts with a plugin at the next layout. The user goes back to the older one if that fails.
fn World.update(edit self, size: Size, salt: u8) {
  // This needs to know which save is on the disk. `reopen` upgrades in the other cases.
  if @disk.contents().is_empty() or not @attempts.is_empty() { return }

  conversion = Conversion {
    from: @saved.layout,
    size: @defaults.size,
    convert: reshape(_, size, salt),
  }

  (defaults, conversions) = (List.filled(size, salt), @conversions + [conversion])
  (written, layout) = (@disk.bytes_written, @saved.layout + 1)
  earlier = with Storage = edit @disk { History.open(@defaults, @limit, layout - 1, @conversions) }
  history = with Storage = edit @disk {
    History.open(defaults, @limit, layout, conversions)
  } catch BadFile(refusal) {
    expect @saved.upgraded(conversion, size) fails expected and refusal == expected
    expect @disk.bytes_written == written
    @failed_updates += 1
    return
  }

  @saved = @saved.upgraded(conversion, size)
  expect @saved.matches(history) and @disk.bytes_written == written
  left_out = earlier.steps().size - @saved.steps.size
  expect history.upgrade?.from == (earlier.upgrade?.from else (layout - 1))
  expect history.upgrade?.left_out == (earlier.upgrade?.left_out else 0) + left_out

  @left_out += left_out
  (@defaults, @conversions, @model) = (defaults, conversions, @saved)
  @history = history
}

fn World.reopen(edit self, cuts_power: Bool) {
  if cuts_power { @disk.cut_power() } else { @disk.restart() }
  @history = with Storage = edit @disk {
    History.open(@defaults, @limit, @saved.layout, @conversions)
  }

  ids = @history.steps()
  attempts =
    @attempts.filter_map(model => model.pruned_to(ids.filter(id => id < model.next_id), @limit))
  candidates = ([copy @saved] + attempts).map(model => model.reopened())
  var matching = candidates.filter(model => model.matches(@history))
  @model = matching.first() else panic("it reopened at no save")
  if matching.all(model => model == @model) { return }

  // These saves differ only in the next id or in what redo retraces. An edit settles both.
  @history.set(0, [@model.sound[0] +% 1])
  for edit model in matching {
    model.sound[0] +%= 1
    model.let_go()
  }

  @model = matching.first_where(model => model.matches(@history)) else panic("a wrong next id")
}

test "a history agrees with the model" (actions: List<Action>, limit: u8, seed: u64) {
  var world = World.new(16, 40 + u16(limit), seed)
  for action in actions { world.act(action) }
  world.act(:save)
  world.act(:reopen(true))
  expect world.model.matches(world.history)
}

fn random_action(edit rng: random.Rng) -> Action {
  [a, b, c] = rng.bytes(3) else panic("three bytes")
  match rng.below(34) {
    0..=6 => :set(a, b % 5, c)
    7 => :set(a % 4, b, c)
    8..=12 => :drag(a, b % 3)
    13..=14 => :end_drag
    15..=18 => :undo
    19..=20 => :redo
    21 => :jump(a)
    22..=23 => :toggle_bookmark(a)
    24..=27 => :save
    28..=30 => :save_with_fault(Fault.all[b % 2], a, c < 128)
    31..=32 => :switch
    else => :reopen(c < 128)
  }
}

// Generated lists are too short to fill a file many times over.
test "it agrees through a long session" (seed: u64) {
  (size, limit) = each((1, 90), (24, 150), (40, 400), (200, 1500))
  var world = World.new(size, u16(limit), seed), rng = random.new(seed)
  for _ in 0..300 { world.act(random_action(edit rng)) }
  expect world.model.matches(world.history)
}

test "such a session does prune, and is sometimes refused" {
  var world = World.new(24, 150, 1), rng = random.new(1)
  for _ in 0..2000 { world.act(random_action(edit rng)) }
  expect world.pruned > 100 and world.refusals > 10
}

// A user who compares sounds jumps often, and seldom has more than a bookmark or two.
fn comparing_world(size: Size, limit: u16, count: Size, seed: u64) -> World {
  var world = World.new(size, limit, seed), rng = random.new(seed)
  for _ in 0..count {
    world.act(random_action(edit rng))
    if rng.chance(0.15) { world.act(:jump(u8(rng.below(256)))) }
    if world.model.bookmarks.size > 2 { world.act(:toggle_bookmark(0)) }
  }

  world
}

test "it agrees through a session of comparing sounds" (seed: u64) {
  (size, limit) = each((24, 90), (24, 130), (40, 300))
  world = comparing_world(size, u16(limit), 200, seed)
  expect world.model.matches(world.history)
}

test "such a session prunes around the other side, and sometimes has no room for it" {
  world = comparing_world(24, 110, 2000, 1)
  expect world.sides_kept > 20 and world.sides_lost > 10
}

// Updates come singly or several at once, and the session goes on whether or not they're saved.
fn updated_world(limit: u16, count: Size, seed: u64) -> World {
  var world = World.new(24, limit, seed), rng = random.new(seed)
  for _ in 0..count {
    world.act(random_action(edit rng))
    if rng.chance(0.95) { continue }
    for _ in 0..=rng.below(3) { world.act(:update(u8(rng.below(256)), u8(rng.below(256)))) }
  }

  world
}

test "it agrees through a session with many updates" (seed: u64) {
  world = updated_world(each(150, 600), 200, seed)
  expect world.model.matches(world.history)
}

test "such updates do leave steps out, and sometimes fail" {
  world = updated_world(600, 2000, 1)
  expect world.saved.layout > 20 and world.left_out > 20 and world.failed_updates > 10
  expect world.pruned > 20
}

// Where each new step hangs: from the last, from one of the first few, from either of the last two,
// from the last one that was a multiple of ten, or from any.
type Shape = line | fan | comb | line_of_fans | bush

// Most steps move a knob. The others move enough to come close to a snapshot, in one step or a few.
fn grown_world(shape: Shape, limit: u16, seed: u64) -> World {
  var world = World.new(200, limit, seed), rng = random.new(seed)
  bookmarked = rng.choice([1.0, 1.0, 0.9, 0.3]) else panic("there are four")
  large = rng.choice([196, 98, 64, 20]) else panic("there are four")
  for count in 1..rng.between(2, 60) {
    if rng.chance(bookmarked) { world.bookmark_current() }
    parent = match shape {
      :line => count - 1
      :fan => min(count - 1, 200 / (large + 3))
      :comb => count - 1 - Int(count > 1 and count % 2 == 1)
      :line_of_fans => if count % 10 == 2 { count - 1 } else { max(count - 2, 0) / 10 * 10 + 1 }
      :bush => rng.below(count)
    }

    world.act(:jump(u8(min(parent, count - 1))))
    is_large = count <= 200 / (large + 3) or (shape is not :fan and count % 10 == 1)
    (at, size) = if is_large { (0, large - rng.below(3)) } else { (rng.below(200), 1) }
    world.act(:set(u8(at), u8(size), u8(count)))
  }

  for _ in 0..rng.below(3) { world.act(:drag(u8(rng.below(200)), 255)) }
  world
}

test "a tree of any shape is saved if there's room for three times its patches" (seed: u64) {
  shape = each(Shape.all)
  limit = grown_world(shape, 0, seed).model.promised_limit()
  var world = grown_world(shape, u16(limit), seed)
  world.act(:save)
  expect world.refusals == 0
  world.act(:reopen(true))
}

// A user who collects presets loads each in a step or two, bookmarks variations of some, and saves
// all the time. So the file is crowded, and it matters where its snapshots are.
fn collecting_world(limit: u16, count: Size, seed: u64) -> World {
  var world = World.new(60, limit, seed), rng = random.new(seed)
  world.bookmark_current()
  for _ in 0..count {
    value = u8(rng.below(256))
    match rng.below(10) {
      0..=1 => {
        world.act(:jump(if rng.chance(0.7) { 0 } else { value }))
        first = rng.choice([0, 0, 20]) else panic("there are three")
        for size in [first, 57 - first / 2 - rng.below(3)] {
          world.act(:set(0, u8(size), value +% u8(size)))
          if rng.chance(0.6) { world.bookmark_current() }
        }

        for knob in 0..if first == 0 { rng.below(5) } else { 0 } {
          if knob > 0 { world.act(:undo) }
          world.act(:set(u8(4 * knob), 1, value))
          world.bookmark_current()
        }
      }
      2..=4 => world.act(:set(u8(rng.below(60)), 1, value))
      5..=8 => world.act(if rng.chance(0.5) { :undo } else { :redo })
      else => world.act(:jump(value))
    }

    refusals = world.refusals
    world.act(:save)
    while world.refusals > refusals and world.model.bookmarks.size > rng.between(1, 7) {
      world.act(:toggle_bookmark(u8(rng.between(1, min(world.model.bookmarks.size - 1, 7)))))
    }
  }

  world
}

test "it agrees through a session of collecting presets" (seed: u64) {
  world = collecting_world(each(240, 330), 60, seed)
  expect world.model.matches(world.history)
}

test "such a session often needs its forks, or its snapshots left where they are" {
  world = collecting_world(330, 4000, 1)
  expect world.left_unmoved > 20 and world.refusals > 10
  expect world.forks_kept_for_side > 20 and world.forks_kept > world.forks_kept_for_side + 10
}
