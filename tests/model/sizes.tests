// The model's own account of how large a file is, and so of which steps a save keeps.

import undohistory { StepId }
import ./steps { Model }

fn number_size(number: Int) -> Int { max(u64(number).bit_width(), 1).ceil_div(7) }

// A patch has a run for each group of changed bytes that are no more than three places apart.
fn patch_size(before: [u8], after: [u8]) -> Int {
  changed = List.filled_by(after.size, at => at).filter(at => before[at] != after[at])
  var size = 0, written = 0, start = 0
  for i, at in changed {
    if i == 0 or at - changed[i - 1] > 3 { start = at }
    if changed.get(i + 1) is some(next) and next - at <= 3 { continue }
    size += number_size(start - written) + number_size(at + 1 - start) + at + 1 - start
    written = at + 1
  }

  size
}

// What a file has besides its steps and its drag, worked out from how the format is described.
fn fixed_size(model: Model) -> Int {
  bookmarks = model.bookmarks.keys().sorted()
  var numbers: List<Int> = [
    model.sound.size,
    Int(model.next_id),
    Int(model.current),
    Int((model.undone.first() else model.current) - model.current),
    bookmarks.size + Int(bookmarks.size > 0),
    drag_size(model),
  ]

  for i, id in bookmarks { numbers.push(Int(id - (bookmarks.get(i - 1) else 0))) }
  if model.layout > 0 { numbers += [0, Int(model.layout)] }
  24 + numbers.sum(number_size)
}

fn drag_size(model: Model) -> Int { patch_size(model.steps[model.current].bytes, model.sound) }

// How a step could be stored. The first has no base, and so has to be whole.
data ModelRecord { base: Int?, patch_size: Int, as_patch: Int, as_snapshot: Int }

fn records_of(model: Model) -> List<ModelRecord> {
  ids = model.steps.keys()
  List.filled_by(ids.size, i => {
    step = model.steps[ids[i]]
    parent = step.parent.map(above => ids.find(above) else panic("a parent is a step"))
    base: Int? = if i > 0 { parent else (i - 1) } else { none }
    change = if base is some(at) { patch_size(model.steps[ids[at]].bytes, step.bytes) } else { 0 }
    head = number_size(Int(ids[i] - (ids.get(i - 1) else 0))) + number_size(i - (parent else i))
    ModelRecord {
      base,
      patch_size: change,
      as_patch: head + number_size(change) + change,
      as_snapshot: head + number_size(model.sound.size) + model.sound.size,
    }
  })
}

// A snapshot goes on the step whose replay would be too long, or else as far above it as will do.
// If they're unmoved, it's also on each step that has one already.
type Placement = late | early | unmoved

// The size of a file with just this in it.
fn file_size(model: Model, placement: Placement) -> Int {
  records = records_of(model)
  var is_whole = model.steps.keys().map(id => placement is :unmoved and model.snapshots.has(id))
  is_whole[0] = true

  // Early placement starts from the newest step, and goes up from each until the cost is too high.
  if placement is :early {
    for top in reverse 1..records.size {
      is_whole[top] = List.filled_by(records.size - top, i => top + i).any(bottom => {
        cost_up_to(records, is_whole, bottom, top) is some(cost) and cost > model.sound.size
      })
    }
  }

  var replays = List<Int>()
  for i, record in records {
    replay = if record.base is some(base) { replays[base] + record.patch_size + 1 } else { 0 }
    if replay > model.sound.size { is_whole[i] = true }
    replays.push(if is_whole[i] { 0 } else { replay })
  }

  sizes = List.filled_by(records.size, i => {
    if is_whole[i] { records[i].as_snapshot } else { records[i].as_patch }
  })

  fixed_size(model) + drag_size(model) + sizes.sum()
}

// The cost of the patches from one step up to another, or none if a snapshot is in the way or it
// isn't above.
fn cost_up_to(records: [ModelRecord], is_whole: [Bool], bottom: Int, top: Int) -> Int? {
  var cost = records[top].patch_size + 1, at = bottom
  while at != top {
    if at < top or is_whole[at] { return none }
    cost += records[at].patch_size + 1
    at = try records[at].base
  }

  cost
}

// A save may not be refused at this limit, wherever snapshots go.
pub fn promised_limit(model: Model) -> Int {
  least = model.without(model.one_sided().drop_order())
  records = records_of(least)
  rest = records[1..].sum(record => record.as_patch) + drag_size(least)
  fixed_size(least) + records[0].as_snapshot + 3 * rest
}

pub fn moved_file_size(model: Model) -> Int {
  min(file_size(model, :late), file_size(model, :early))
}

// The size of a file with just the protected steps.
pub fn least_file_size(model: Model) -> Int {
  least = model.without(model.drop_order())
  min(moved_file_size(least), file_size(least, :unmoved))
}

// How many steps have to go for a quarter of the room that protected steps don't need to be free,
// and the size of the file then. It takes the placement that suits those steps best, if it can.
// If they don't fit, other steps may help, and the last resort is the whole history as it stands.
pub fn pruning(model: Model, limit: Int) -> (Int, Int)? {
  order = model.drop_order()
  spare = limit - least_file_size(model)
  target = limit - max(spare, 0) / 4
  placements = Placement.all.filter(placement => spare >= 0 or placement is not :unmoved)
  for placement in placements.sorted_by(placement => file_size(model.without(order), placement)) {
    for count in 0..=order.size {
      size = file_size(model.without(order[..count]), placement)
      if size <= target { return (count, size) }
    }
  }

  if file_size(model, :unmoved) <= limit { (0, file_size(model, :unmoved)) } else { none }
}

// Protects the nearest common ancestor of each two protected steps, if that's what makes them fit.
fn with_needed_forks(model: Model, limit: Int) -> Model {
  if least_file_size(model) <= limit { return model }
  lineages = model.protected().keys().map(id => model.lineage(id))
  forks = lineages.flat_map(one => {
    lineages.filter_map(other => one.filter(id => other.has(id)).max())
  })

  forked = Model { ..model, forks: Set.of(forks) }
  if least_file_size(forked) <= limit { forked } else { model }
}

// Returns the model that pruning goes by, which only has the other side if there's room for that.
pub fn as_pruned(model: Model, limit: Int) -> Model {
  both = with_needed_forks(model, limit)
  if model.other_side is none
      or least_file_size(both) <= limit
      or pruning(both, limit) is not none {
    both
  } else {
    with_needed_forks(model.one_sided(), limit)
  }
}

// Returns the model with only these steps, or none if pruning may not leave just those.
pub fn pruned_to(model: Model, ids: [StepId], limit: Int) -> Model? {
  if ids == model.steps.keys() { return model }
  order = as_pruned(model, limit).drop_order()
  pruned = model.without(order.first_items(max(model.steps.size - ids.size, 0)))
  if pruned.steps.keys() == ids { pruned } else { none }
}
