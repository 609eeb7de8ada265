import ./storage { Storage }

// Returns each thing that the file may hold after `work` and a power cut. It starts as "old".
fn outcomes(work: fn(edit SimulatedDisk)) -> Set<List<u8>> {
  Set.of(List.filled_by(200, seed => {
    var disk = SimulatedDisk.new("old", u64(seed))
    work(edit disk)
    disk.cut_power()
    copy disk.contents()
  }))
}

fn is_one_of(seen: Set<List<u8>>, texts: [Str]) -> Bool {
  seen == Set.of(texts.map(text => copy text.bytes))
}

test "an unsynced write may be kept, lost, cut short or zeroed, but synced bytes stay" {
  seen = outcomes((edit disk) => with Storage = edit disk { _ = Storage.append("ab") })
  expect ["oldab", "olda", "old", "old\0\0"].all(text => seen.has(text.bytes))
  expect seen.all(bytes => bytes.starts_with("old"))
}

test "a synced write survives, unless an earlier sync failed" {
  has_fault = each(false, true)
  seen = outcomes((edit disk) => {
    if has_fault { disk.schedule(:error, 1) }
    with Storage = edit disk {
      _ = Storage.append("ab")
      _ = Storage.sync(:file)
      expect Storage.sync(:file) is :done
    }
  })

  expect is_one_of(seen, ["oldab"]) == not has_fault
}

fn outcomes_of_copying(syncs_copy: Bool, syncs_folder: Bool) -> Set<List<u8>> {
  outcomes((edit disk) => with Storage = edit disk {
    _ = Storage.write_copy("new")
    if syncs_copy { _ = Storage.sync(:copy_of_file) }
    _ = Storage.install_copy()
    if syncs_folder { _ = Storage.sync(:folder) }
  })
}

test "a copy is only safe if both it and the folder are synced" {
  expect is_one_of(outcomes_of_copying(true, true), ["new"])
  expect is_one_of(outcomes_of_copying(true, false), ["old", "new"])
  expect outcomes_of_copying(false, true).has("n".bytes)
}

test "after a crash nothing reaches the disk until a restart" {
  var disk = SimulatedDisk.new()
  disk.schedule(:crash, 1)
  with Storage = edit disk {
    expect Storage.append("a") is :done
    expect Storage.read() is :failed(_)
    expect Storage.append("b") is :failed(_)
  }

  disk.restart()
  with Storage = edit disk { expect Storage.append("c") is :done }
  expect disk.contents() == "ac" and disk.largest_file == 2 and disk.bytes_written == 2
}
