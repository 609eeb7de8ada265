// The tree of steps. Each is stored as a patch on an earlier step or as a full snapshot, and never
// changes once it's added.
//
// Steps are held in the order that they were made, and in the form that the file has them, so a
// save only has to copy bytes. A record has three LEB128 numbers and then a body:
// - how much greater its id is than the one before
// - how many steps back its parent is, or 0 if it has none
// - the size of the body, which is a snapshot if that's the size of the parameters

part proofs/tree

import leb128
import ./placing { Placed }
import ./patch

// Names a step for good. Later steps have greater ids, and the first is 1.
pub type StepId = distinct Int

// A position in `Tree.steps`. Unlike an id, it only has meaning in one tree.
pub type Index = Size

pub data Step {
  id: StepId,
  parent: Index?,
  newest_child: Index?,
  body: patch.Span,  // where the body is in `Tree.records`
  replay: Size,      // the cost of the patches since the last snapshot, which is 0 for a snapshot
}

pub type Tree {
  pub readonly parameter_size: Size,
  pub readonly steps: List<Step>,
  pub readonly records: List<u8>,
  pub readonly sounds: ProofOnly<List<List<u8>>>,  // the bytes that each step was added with
}
  claim @sounds.size == @steps.size and every sound in @sounds { sound.size == @parameter_size }
  claim every step in @steps { step.id > 0 and step.body.to <= @records.size }
  // Ids ascend, a parent comes before its children, and `newest_child` is the last of them.
  claim every later, step in @steps {
    every earlier in 0..later { @steps[earlier].id < step.id }
  }
  claim every index, step in @steps {
    (if step.parent is some(parent) { parent < index })
      and if step.newest_child is some(child) {
        child < @steps.size and @steps[child].parent == index
      }
  }
  claim every index, step in @steps {
    if step.parent is some(parent) {
      @steps.get(parent) is some(above) and above.newest_child is some(newest) and newest >= index
    }
  }
  // Each step's body gives the bytes that it was added with.
  claim every index in 0..@steps.size { is_stored(@steps, @records, @sounds, index) }
  // The records are those of the steps, one after another.
  claim @records.size == start_of(@steps, @steps.size)
  claim every index, step in @steps {
    spec start = start_of(@steps, index)
    start < step.body.to
      and @records[start..step.body.to] == record_of(@steps, @records, index).bytes()
  }
  // Replaying never costs more than reading one more snapshot would.
  claim every step in @steps { step.replay <= @parameter_size }

pub fn Tree.new(parameter_size: Size) -> Tree {
  Tree { parameter_size, steps: [], records: [], sounds: proof_only([]) }
}

pub spec fn Tree.has(self, id: StepId) -> Bool {
  any step in @steps { step.id == id }
}

// The bytes that a step was added with, or none if it isn't here.
pub spec fn Tree.bytes_of(self, id: StepId) -> [u8]? {
  @sounds[try @steps.find_where(step => step.id == id)]
}

pub spec fn Tree.parent_of(self, id: StepId) -> StepId? {
  @steps[try @steps[try @steps.find_where(step => step.id == id)].parent].id
}

// Whether each of these steps is a child of the next, and the last is a child of `top`.
pub spec fn Tree.leads_up(self, ids: [StepId], top: StepId) -> Bool {
  every i, id in ids { @parent_of(id) == (ids.get(i + 1) else top) }
}

// The first step that `is_kept` marks, going up from `start`.
pub spec fn Tree.nearest_kept(self, start: Index?, is_kept: [Bool]) -> Index? {
  decreases if start is some(index) { index + 1 } else { 0 }
  claim if result is some(found) {
    start is some(index) and found <= index < @steps.size and is_kept.get(found) == true
  }

  index = try start
  step = try @steps.get(index)
  if is_kept.get(index) == true { index } else { @nearest_kept(step.parent, is_kept) }
}

// Whether all of an earlier tree's steps are still here, with the same parents and bytes.
pub spec fn Tree.extends(self, earlier: Tree) -> Bool {
  earlier.records.is_prefix_of(@records)
    and earlier.parameter_size == @parameter_size
    and earlier.sounds.is_prefix_of(@sounds)
    and earlier.steps.size <= @steps.size
    and every index, was in earlier.steps {
      @steps[index].id == was.id
        and @steps[index].parent == was.parent
        and @steps[index].body == was.body
        and @steps[index].replay == was.replay
    }
    and every id: StepId {
      if earlier.has(id) {
        @has(id)
          and @bytes_of(id) == earlier.bytes_of(id)
          and @parent_of(id) == earlier.parent_of(id)
      }
    }
}

// Whether loading more records could turn this into the other tree. No id may be above 2^56.
pub spec fn Tree.is_start_of(self, other: Tree) -> Bool {
  @parameter_size == other.parameter_size
    and @records.is_prefix_of(other.records)
    and Int(other.last_id()) <= Size.largest()
}

// Whether each step is one of another tree's, and has the bytes that it has there.
pub spec fn Tree.is_part_of(self, whole: Tree) -> Bool {
  @parameter_size == whole.parameter_size and every step in @steps {
    whole.has(step.id) and @bytes_of(step.id) == whole.bytes_of(step.id)
  }
}

pub fn Tree.find(self, id: StepId) -> Index? {
  claim if result is some(index) { index < @steps.size and @steps[index].id == id }
  claim result == @steps.find_where(step => step.id == id)

  index = @steps.partition_point(step => step.id < id)
  if @steps.get(index)?.id == id { index } else { none }
}

// Adds a step that has `parameters`, where `change` is the patch that makes those from its base.
// It's stored whole unless that patch would leave room for `spare` more to be replayed after it.
pub fn Tree.add(
  edit self,
  id: StepId,
  parent: Index?,
  change: [u8],
  parameters: [u8],
  spare: Size = 0,
) -> Index {
  require parameters.size == @parameter_size, id > @last_id(), (parent else -1) < @steps.size
  proved require if @sounds.get(parent else (@steps.size - 1)) is some(base) {
    patch.fits(change, base.size) and patch.applied(change, base) == parameters
  }

  claim @has(id) and every step in old @steps { @has(step.id) }
  claim @extends(old self) and @steps.size == old @steps.size + 1 and result == old @steps.size
  claim @steps[result].id == id
    and @steps[result].parent == parent
    and @sounds[result] == parameters

  match @replay_with(parent, change.size) {
    some(replay) if replay + spare <= @parameter_size => @push(id, parent, change, replay)
    else => @push(id, parent, parameters, 0)
  }
}

// Adds the steps in part of another tree's `records`. Returns false at one that's malformed.
pub fn Tree.load(edit self, records: [u8]) -> Bool {
  claim @parameter_size == old @parameter_size
  claim every source: Tree {
    if (old self).is_start_of(source) and source.records == old @records + records {
      result and @records == source.records
    }
  }

  var at = 0
  while at < records.size {
    invariant every source: Tree {
      if (old self).is_start_of(source) and source.records == old @records + records {
        @records == old @records + records[..at]
      }
    }

    prove every source: Tree {
      if (old self).is_start_of(source) and source.records == old @records + records {
        @steps.size < source.steps.size
          and @allows(record_of(source.steps, source.records, @steps.size))
          and records[at..].starts_with(
            record_of(source.steps, source.records, @steps.size).bytes()
          )
      }
    } by {
      next_record(self, source)
    }

    if @load_step(records, edit at) is none { return false }
  }

  true
}

fn Tree.load_step(edit self, records: [u8], edit at: Int) -> Index? {
  require 0 <= at <= records.size
  claim @parameter_size == old @parameter_size and 0 <= at <= records.size
  claim every record: Record {
    if (old self).allows(record) and records[old at..].starts_with(record.bytes()) {
      result is not none
        and at == old at + record.bytes().size
        and @records == old @records + record.bytes()
    }
  }

  prove every record: Record {
    if @allows(record) and records[at..].starts_with(record.bytes()) {
      is_read_as(records[at..], record)
    }
  }

  id_gap = try Size.of(try leb128.read(records, edit at))
  distance = try Size.of(try leb128.read(records, edit at))
  body_size = try Size.of(try leb128.read(records, edit at))
  body = try records.slice(at, at + body_size)
  at += body_size
  if id_gap == 0 or distance > @steps.size { return none }

  id = StepId(try Int(@last_id()).checked_add(id_gap))
  parent: Index? = if distance > 0 { @steps.size - distance } else { none }
  if body.size == @parameter_size { return @push(id, parent, body, 0) }
  if not patch.is_valid(body, @parameter_size) { return none }
  @push(id, parent, body, try @replay_with(parent, body.size))
}

// Overwrites `parameters` with the bytes that a step had.
pub fn Tree.restore(self, index: Index, edit parameters: [u8]) {
  require index < @steps.size, parameters.size == @parameter_size
  claim parameters == @sounds[index]

  // The only bodies that it reads are those of its sources, once each.
  claim Tree.sources.calls.size == 1
  claim before Tree.body(_, read_at) {
    last Tree.sources returned listed
      and listed.get(listed.size - 1 - Tree.body.calls.size) == read_at
  }

  sources = @sources(index)
  parameters.copy_from(@body(sources[sources.size - 1]))
  for i in reverse 0..sources.size - 1 {
    invariant parameters == @sounds[sources[i]] and Tree.body.calls.size == sources.size - i

    patch.apply(@body(sources[i]), edit parameters)
  }
}

// Like `restore`, where `parameters` already has the bytes of the step `held`, if any. That saves
// replaying when steps are visited in order.
pub fn Tree.restore_after(self, held: Index?, index: Index, edit parameters: [u8]) {
  require index < @steps.size, parameters.size == @parameter_size
  proved require if held is some(at) { at < @steps.size and parameters == @sounds[at] }
  claim parameters == @sounds[index]

  if held is some(at) and @is_patch_on(index, at) {
    patch.apply(@body(index), edit parameters)
  } else if held != index {
    @restore(index, edit parameters)
  }
}

// Lists a step, its base, and so on back to a snapshot.
fn Tree.sources(self, index: Index) -> List<Index> {
  require index < @steps.size
  claim @are_bases(result) and result[0] == index and @steps[result[result.size - 1]].replay == 0

  // However long the history is, that's no more than two snapshots' worth to read.
  claim result.size <= @parameter_size + 1
  claim result.sum(each => @body_size(each)) <= 2 * @parameter_size

  var sources: List<Index> = [index], at = index
  while @steps[at].replay > 0 {
    invariant @are_bases(sources) and sources[0] == index and sources[sources.size - 1] == at
    invariant sources.sum(each => @body_size(each)) + sources.size - 1 + @steps[at].replay
      == @steps[index].replay + @body_size(at)
    invariant sources.size - 1 + @steps[at].replay <= @steps[index].replay

    at = base_of(at, @steps[at].parent) else panic("the first step is a snapshot")
    sources.push(at)
  }

  sources
}

// Whether there's at least one of these steps, and each is a patch on the next.
spec fn Tree.are_bases(self, indexes: [Index]) -> Bool {
  indexes.size > 0 and every i, index in indexes {
    index < @steps.size
      and if indexes.get(i + 1) is some(base) {
        @steps[index].replay > 0 and (@steps[index].parent else (index - 1)) == base
      }
  }
}

spec fn Tree.body_size(self, index: Index) -> Int {
  if @steps.get(index) is some(step) { step.body.to - step.body.from } else { 0 }
}

// The step that a patch applies to. That's the parent, but a step that has none makes do with the
// one before it, so that it needn't take up a whole snapshot.
pub fn base_of(index: Index, parent: Index?) -> Index? { parent else Size.of(index - 1) }

// Returns the next step's replay cost if it's stored as a patch, or none if it has to be a
// snapshot. A patch costs one more than its size, so that even empty ones can't pile up for ever.
fn Tree.replay_with(self, parent: Index?, patch_size: Size) -> Size? {
  require (parent else -1) < @steps.size
  claim if result is some(replay) { patch_size < replay <= @parameter_size }

  replay = @steps[try base_of(@steps.size, parent)].replay + patch_size + 1
  if replay <= @parameter_size { replay } else { none }
}

fn Tree.push(edit self, id: StepId, parent: Index?, body: [u8], replay: Size) -> Index {
  spec base = parent else (old @steps.size - 1)
  require replay <= @parameter_size, id > @last_id(), (parent else -1) < @steps.size
  proved require if replay == 0 {
    body.size == @parameter_size
  } else {
    0 <= base < @steps.size
      and replay == @steps[base].replay + body.size + 1
      and patch.fits(body, @parameter_size)
  }

  claim result == old @steps.size
  claim @records
    == old @records
      + Record {
        id_gap: Int(id) - Int(old @last_id()),
        distance: result - (parent else result),
        body,
      }.bytes()

  claim @extends(old self) and @steps.size == old @steps.size + 1
  claim @has(id) and every step in old @steps { @has(step.id) }
  claim @steps[result].id == id
    and @steps[result].parent == parent
    and @steps[result].replay == replay
  claim @sounds[result] == if replay == 0 { body } else { patch.applied(body, (old @sounds)[base]) }

  index = @steps.size
  leb128.put(edit @records, u64(id - @last_id()))
  leb128.put(edit @records, u64(index - (parent else index)))
  leb128.put(edit @records, u64(body.size))
  from = @records.size
  @records.extend(body)

  if parent is some(above) { @steps[above].newest_child = index }
  span = patch.Span { from, to: @records.size }
  @steps.push(Step { id, parent, newest_child: none, body: span, replay })
  @sounds =
    proof_only(@sounds + [if replay == 0 { body } else { patch.applied(body, @sounds[base]) }])
  index
}

// Whether `placed` has just the steps that `is_kept` marks, in order. Each has its nearest ancestor
// that's left as its parent, and has been measured rightly.
pub spec fn Tree.is_listed_in(self, placed: [Placed], is_kept: [Bool]) -> Bool {
  opaque
  is_kept.size == @steps.size
    and (every at in 0..placed.size { @is_placed(placed, at, is_kept) })
    and (every later, step in placed {
      every earlier in 0..later { placed[earlier].index < step.index }
    })
    and every index in 0..is_kept.size {
      if is_kept[index] {
        any step in placed { step.index == index }
      }
    }
}

pub spec fn Tree.is_placed(self, placed: [Placed], at: Int, is_kept: [Bool]) -> Bool {
  step = placed.get(at) else return false
  source = @steps.get(step.index) else return false
  last_id = @steps.get(placed.get(at - 1)?.index else -1)?.id else 0
  is_kept.get(step.index) == true
    and (if step.parent is some(parent) {
      parent < at and @nearest_kept(source.parent, is_kept) == placed[parent].index
    } else {
      @nearest_kept(source.parent, is_kept) is none
    })
    and step.head_size
      == placing.encoded_size(Int(source.id) - Int(last_id))
        + placing.encoded_size(at - (step.parent else at))
    and if placed.get(step.parent else (at - 1)) is some(base) {
      @patch_size(base.index, step.index) == step.patch_size
    }
}

// The size of the patch that a copy would have from one step to another.
pub spec fn Tree.patch_size(self, from: Index, to: Index) -> Int? {
  if from >= @steps.size or to >= @steps.size { return none }
  if @is_patch_on(to, from) { @body_size(to) } else { @difference(from, to).size }
}

// Whether a step is stored as a patch on its parent, which is `base`. Most are, and those can be
// copied without replaying.
pub fn Tree.is_patch_on(self, index: Index, base: Index) -> Bool {
  @steps[index].replay > 0 and @steps[index].parent == base
}

// Returns the patch from one step to another.
pub fn Tree.difference(self, from: Index, to: Index) -> List<u8> {
  require from < @steps.size, to < @steps.size
  claim patch.fits(result, @parameter_size) and patch.applied(result, @sounds[from]) == @sounds[to]

  var before = List.filled(@parameter_size, u8(0)), after = List.filled(@parameter_size, u8(0))
  @restore(from, edit before)
  @restore(to, edit after)
  patch.between(before, after, patch.Span { from: 0, to: @parameter_size })
}

// Returns a copy with just the steps that `is_kept` marks, stored as `placed` says. Each has the
// id and the bytes that it had, and its parent is its nearest ancestor that's left.
pub fn Tree.keeping(self, is_kept: [Bool], placed: [Placed]) -> Tree {
  require is_kept.size == @steps.size
  proved require @is_listed_in(placed, is_kept) and placing.is_sound(placed, @parameter_size)
  claim result.is_part_of(self)
  claim result.records.size == placing.size_of(placed, @parameter_size)
  claim every index, step in @steps { result.has(step.id) == is_kept[index] }

  claim every index, step in @steps {
    if is_kept[index] {
      result.parent_of(step.id)
        == @nearest_kept(step.parent, is_kept).map(above => @steps[above].id)
    }
  }

  var kept = Tree.new(@parameter_size), parameters = List.filled(@parameter_size, u8(0))
  for at, step in placed {
    invariant kept.parameter_size == @parameter_size and kept.steps.size == at
    invariant kept.records.size == placing.size_of(placed[..at], @parameter_size)
    invariant every i in 0..at {
      kept.steps[i].id == @steps[placed[i].index].id
        and kept.sounds[i] == @sounds[placed[i].index]
        and kept.steps[i].parent == placed[i].parent
        and kept.steps[i].replay == placed[i].replay
    }

    id = @steps[step.index].id
    if step.replay == 0 {
      @restore(step.index, edit parameters)
      _ = kept.push(id, step.parent, parameters, 0)
      continue
    }

    base = placed[step.parent else (at - 1)].index
    if @is_patch_on(step.index, base) {
      _ = kept.push(id, step.parent, @body(step.index), step.replay)
    } else {
      _ = kept.push(id, step.parent, @difference(base, step.index), step.replay)
    }
  }

  kept
}

// Lists the steps that lead up from `bottom` to just below `top`. Returns none if they miss it.
pub fn Tree.path(self, bottom: Index, top: Index) -> List<StepId>? {
  require bottom < @steps.size, top < @steps.size
  claim if result is some(ids) {
    @leads_up(ids, @steps[top].id) and (ids.first() else @steps[top].id) == @steps[bottom].id
  }

  claim every chain: List<StepId> {
    if @leads_up(chain, @steps[top].id)
        and (chain.first() else @steps[top].id) == @steps[bottom].id {
      result == chain
    }
  }

  prove every chain: List<StepId> {
    if @leads_up(chain, @steps[top].id) {
      every id in chain { id > @steps[top].id }
    }
  } by {
    descendants_are_newer(self, chain, @steps[top].id)
  }

  var ids = List<StepId>(), at = bottom
  while at != top {
    invariant at < @steps.size and @leads_up(ids, @steps[at].id)
    invariant (ids.first() else @steps[at].id) == @steps[bottom].id
    invariant every chain: List<StepId> {
      if @leads_up(chain, @steps[top].id)
          and (chain.first() else @steps[top].id) == @steps[bottom].id {
        ids.is_prefix_of(chain) and (chain.get(ids.size) else @steps[top].id) == @steps[at].id
      }
    }

    ids.push(@steps[at].id)
    at = try @steps[at].parent
  }

  ids
}

// Returns how many children each step has.
pub fn Tree.child_counts(self) -> List<Size> {
  claim result.size == @steps.size

  var counts = List.filled(@steps.size, Size(0))
  for step in @steps {
    if step.parent is some(parent) { counts[parent] += 1 }
  }

  counts
}

// How many bytes of `records` a step takes up.
pub fn Tree.record_size(self, index: Index) -> Int {
  @steps[index].body.to - if index > 0 { @steps[index - 1].body.to } else { 0 }
}

pub fn Tree.last_id(self) -> StepId { @steps.last()?.id else 0 }

fn Tree.body(self, index: Index) -> [u8] {
  @records[@steps[index].body.from..@steps[index].body.to]
}
