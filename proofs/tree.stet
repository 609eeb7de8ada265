// Why a tree's records are enough to make it again.

part of tree

import ../numbers

// Whether a record may come next.
spec fn Tree.allows(self, record: Record) -> Bool {
  base = @steps.size - max(record.distance, 1)
  0 < record.id_gap
    and Int(@last_id()) + record.id_gap <= Size.largest()
    and 0 <= record.distance <= @steps.size
    and (record.body.size == @parameter_size
      or (base >= 0
        and @steps[base].replay + record.body.size < @parameter_size
        and patch.fits(record.body, @parameter_size)))
}

// Whether reading three numbers and a body from the start of `bytes` gives this record.
spec fn is_read_as(bytes: [u8], record: Record) -> Bool {
  second = leb128.end(bytes, 0)
  third = second + leb128.end(bytes[second..], 0)
  body = third + leb128.end(bytes[third..], 0)
  0 < second < third < body
    and leb128.first(bytes) == record.id_gap
    and leb128.first(bytes[second..]) == record.distance
    and leb128.first(bytes[third..]) == record.body.size
    and body + record.body.size == record.bytes().size <= bytes.size
    and bytes[body..body + record.body.size] == record.body
}

proof fn record_reads_back(bytes: [u8], record: Record) {
  require 0 <= record.id_gap < 1 << 64, 0 <= record.distance < 1 << 64, record.body.size < 1 << 64
  require bytes.starts_with(record.bytes())
  claim is_read_as(bytes, record)

  body = record.body + bytes[record.bytes().size..]
  third = leb128.encoding(record.body.size) + body
  second = leb128.encoding(record.distance) + third
  prove bytes == leb128.encoding(record.id_gap) + second
  numbers.reads_back(record.id_gap, second)
  numbers.reads_back(record.distance, third)
  numbers.reads_back(record.body.size, body)
}

// Two trees whose records start alike have the same steps that far.
proof fn same_first_steps(start: Tree, whole: Tree, count: Int) {
  require start.parameter_size == whole.parameter_size, start.records.is_prefix_of(whole.records)
  require 0 <= count <= start.steps.size
  decreases count
  claim count <= whole.steps.size
  claim every index in 0..count {
    start.steps[index].id == whole.steps[index].id
      and start.steps[index].parent == whole.steps[index].parent
      and start.steps[index].body == whole.steps[index].body
      and start.steps[index].replay == whole.steps[index].replay
      and start.sounds[index] == whole.sounds[index]
  }

  if count > 0 {
    last = count - 1
    same_first_steps(start, whole, last)
    prove start_of(start.steps, last) == start_of(whole.steps, last)
    prove last < whole.steps.size
    rest = whole.records[start_of(whole.steps, last)..]
    mine = record_of(start.steps, start.records, last)
    theirs = record_of(whole.steps, whole.records, last)
    record_reads_back(rest, mine)
    record_reads_back(rest, theirs)
    prove mine == theirs
    prove start.steps[last].body == whole.steps[last].body
    prove is_stored(start.steps, start.records, start.sounds, last)
    prove is_stored(whole.steps, whole.records, whole.sounds, last)
  }
}

// A tree's records settle its steps' ids, parents and bytes.
pub proof fn records_settle_steps(start: Tree, whole: Tree) {
  require start.parameter_size == whole.parameter_size, start.records.is_prefix_of(whole.records)
  claim whole.extends(start)

  same_first_steps(start, whole, start.steps.size)
}

proof fn next_record(start: Tree, whole: Tree) {
  spec next = start.steps.size

  require start.is_start_of(whole), start.records.size < whole.records.size

  claim next < whole.steps.size
  claim start.allows(record_of(whole.steps, whole.records, next))
  claim whole.records[start.records.size..].starts_with(
    record_of(whole.steps, whole.records, next).bytes()
  )

  same_first_steps(start, whole, next)
  prove next < whole.steps.size
  prove is_stored(whole.steps, whole.records, whole.sounds, next)
}

pub proof fn descendants_are_newer(tree: Tree, ids: [StepId], top: StepId) {
  require tree.leads_up(ids, top)
  decreases ids.size
  claim every id in ids { id > top }

  if ids.size > 0 { descendants_are_newer(tree, ids[1..], top) }
}
