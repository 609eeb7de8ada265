// What a tree's records hold, and why they're enough to make it again.

part of tree

spec data Record { id_gap: Int, distance: Int, body: List<u8> }

spec fn Record.bytes(self) -> [u8] {
  leb128.encoding(max(@id_gap, 0))
    + leb128.encoding(max(@distance, 0))
    + leb128.encoding(@body.size)
    + @body
}

spec fn start_of(steps: [Step], index: Int) -> Int { steps.get(index - 1)?.body.to else 0 }

spec fn record_of(steps: [Step], records: [u8], index: Int) -> Record {
  require 0 <= index < steps.size and steps[index].body.to <= records.size

  step = steps[index]
  Record {
    id_gap: Int(step.id) - Int(steps.get(index - 1)?.id else 0),
    distance: index - (step.parent else index),
    body: records[step.body.from..step.body.to],
  }
}

// Whether a step is a snapshot of its bytes, or else a patch that makes them from its base's.
spec fn is_stored(steps: [Step], records: [u8], sounds: [List<u8>], index: Int) -> Bool {
  step = steps.get(index) else return false
  if step.body.to > records.size or sounds.size != steps.size { return false }
  body = records[step.body.from..step.body.to]
  if step.replay == 0 { return body == sounds[index] }

  base = step.parent else (index - 1)
  0 <= base < index
    and step.replay == steps[base].replay + body.size + 1
    and patch.fits(body, sounds[base].size)
    and patch.applied(body, sounds[base]) == sounds[index]
}

// Whether a record may come next.
spec fn Tree.allows(self, record: Record) -> Bool {
  base = @steps.size - max(record.distance, 1)
  0 < record.id_gap
    and Int(@last_id()) + record.id_gap <= Size.largest()
    and 0 <= record.distance <= @steps.size
    and (record.body.size == @parameter_size
      or (base >= 0
        and @steps[base].replay + record.body.size < @parameter_size
        and patch.fits(record.body, @parameter_size)))
}

// Whether reading three numbers and a body from the start of `bytes` gives this record.
spec fn is_read_as(bytes: [u8], record: Record) -> Bool {
  second = leb128.end(bytes, 0)
  third = second + leb128.end(bytes[second..], 0)
  body = third + leb128.end(bytes[third..], 0)
  0 < second < third < body
    and leb128.first(bytes) == record.id_gap
    and leb128.first(bytes[second..]) == record.distance
    and leb128.first(bytes[third..]) == record.body.size
    and body + record.body.size == record.bytes().size <= bytes.size
    and bytes[body..body + record.body.size] == record.body
}

proof fn record_reads_back(bytes: [u8], record: Record) {
  require 0 <= record.id_gap < 1 << 64, 0 <= record.distance < 1 << 64, record.body.size < 1 << 64
  require bytes.starts_with(record.bytes())
  claim is_read_as(bytes, record)
}

// Two trees whose records start alike have the same steps that far.
proof fn same_first_steps(start: Tree, whole: Tree, count: Int) {
  require start.parameter_size == whole.parameter_size, start.records.is_prefix_of(whole.records)
  require 0 <= count <= start.steps.size
  decreases count
  claim count <= whole.steps.size
  claim every index in 0..count {
    start.steps[index].id == whole.steps[index].id
      and start.steps[index].parent == whole.steps[index].parent
      and start.steps[index].body == whole.steps[index].body
      and start.steps[index].replay == whole.steps[index].replay
      and start.sounds[index] == whole.sounds[index]
  }

  if count > 0 {
    last = count - 1
    same_first_steps(start, whole, last)
    prove start_of(start.steps, last) == start_of(whole.steps, last)
    rest = whole.records[start_of(whole.steps, last)..]
    mine = record_of(start.steps, start.records, last)
    theirs = record_of(whole.steps, whole.records, last)
    record_reads_back(rest, mine)
    record_reads_back(rest, theirs)
    prove is_stored(whole.steps, whole.records, whole.sounds, last)
  }
}

// A tree's records settle its steps' ids, parents and bytes.
pub proof fn records_settle_steps(start: Tree, whole: Tree) {
  require start.parameter_size == whole.parameter_size, start.records.is_prefix_of(whole.records)
  claim whole.extends(start)

  same_first_steps(start, whole, start.steps.size)
}

proof fn next_record(start: Tree, whole: Tree) {
  spec next = start.steps.size

  require start.is_start_of(whole), start.records.size < whole.records.size

  claim next < whole.steps.size
  claim start.allows(record_of(whole.steps, whole.records, next))
  claim whole.records[start.records.size..].starts_with(
    record_of(whole.steps, whole.records, next).bytes()
  )

  same_first_steps(start, whole, next)
}

pub proof fn no_record_starts_with_zero(tree: Tree) {
  claim tree.records.first() != 0

  if tree.steps.size > 0 {
    record_reads_back(tree.records, record_of(tree.steps, tree.records, 0))
  }
}

pub proof fn descendants_are_newer(tree: Tree, ids: [StepId], top: StepId) {
  require tree.leads_up(ids, top)
  decreases ids.size
  claim every id in ids { id > top }

  if ids.size > 0 { descendants_are_newer(tree, ids[1..], top) }
}
