// Fills a real file of 4 MiB twice over, reopens it, and checks the bytes of the steps that are
// left.

import crc
import io
import random
import undohistory { History, StepId }
import undohistory/storage { Storage }
import ../demo/real_file { RealFile }
import ./checking { check }

const size = 4096
const limit = 4 << 20
const step_count = 400_000

fn run(file: Path) {
  var history = History.open([0; size], limit), rng = random.new(1)
  var checksums = Map<StepId, u32>(), pruned = 0
  for count in 1..=step_count {
    if count % 50 == 0 { history.undo() }
    history.set(4 * rng.below(size / 4), u32(count).le_bytes())
    if count % 50 == 0 {
      checksums[history.current] = crc.crc32c(0, history.parameters)
    }

    if count % 10_000 == 0 { history.bookmark(history.current) }
    if count % 2000 == 0 {
      pruned += history.save()
      check(io.open(file).size() <= limit, "the file is within its limit")
    }
  }

  reopened = History.open([0; size], limit)
  check(pruned > step_count / 4, "it was pruned")
  check(reopened.parameters == history.parameters, "it reopens at the last save")
  check(reopened.bookmarks.size == step_count / 10_000, "every bookmark is kept")
  for id in reopened.steps() {
    checksum = checksums.get(id) else continue
    check(crc.crc32c(0, reopened.parameters_at(id)) == checksum, "a step has the bytes that it had")
  }
}

fn main() {
  io.with_temp_folder(folder => {
    var file = RealFile.open(folder)
    with Storage = edit file { run("{folder}/history") }
  })
}
