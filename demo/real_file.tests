// These use the standard library's model of Linux, which owes nothing to our own simulated disk.

import file_details
import io
import system { FakeDisk }
import undohistory { DiskFailed, History }
import undohistory/storage { Storage }

fn harsh_disk() -> FakeDisk {
  var disk = FakeDisk.new()
  disk.garbles_torn_writes = true
  disk.shows_freed_blocks = true
  disk
}

with Fs, Disk, FileInfo, FileControl = harsh_disk()

const size = 300
const limit = 1500

// Saves the presets after the one that it finds, until `last` or a failure. Each fills every byte
// with its number. Returns the last that was saved.
fn save_presets(edit file: RealFile, last: u8) -> u8 {
  with Storage = edit file {
    var history = History.open([0; size], limit), saved = history.parameters[0]
    while saved < last {
      history.set(0, [saved + 1; size])
      _ = history.save() catch DiskFailed(_) { break }
      saved += 1
    }

    saved
  }
}

// Returns the preset that the history reopens at, and checks every step that it has.
fn reopened() -> u8 {
  var file = RealFile.open("synth")
  history = with Storage = edit file { History.open([0; size], limit) }
  expect history.steps().all(id => history.parameters_at(id) == [u8(Int(id) - 1); size])
  history.parameters[0]
}

fn is_private() -> Bool {
  file_details.metadata("synth/history", follow: true)?.mode == 0o600
}

test "a power cut at any point leaves the last save or the next" {
  var file = RealFile.open("synth")
  Disk.power_loss_after = each(1..37)
  saved = save_presets(edit file, 20)
  Disk.restart(each(0..6))
  expect saved < 20 and saved <= reopened() <= saved + 1
}

test "saves that follow a disk error survive a power cut" {
  var file = RealFile.open("synth")
  Disk.failing_changes = [each(0..36)]

  // The error fails a save, unless it's in copying the file's mode, which leaves the file private.
  saved = save_presets(edit file, 20)
  expect (saved == 20) == is_private() and save_presets(edit file, 21) == 21
  Disk.restart(each(0..3))
  expect reopened() == 21
}

test "a second instance can't open the same folder" {
  _first = RealFile.open("synth")
  expect RealFile.open("synth") fails io.Error { reason: :busy, .. }
}

test "a save isn't lost after the file has been moved aside" {
  var file = RealFile.open("synth")
  with Storage = edit file {
    var history = History.open([0; size], limit)
    history.save()
    io.rename("synth/history", "synth/backup")
    history.set(0, [1; size])
    history.save()
    expect History.open([0; size], limit).current == 2
  }
}

// What another program might do to the file while it's in use.
type Meddling = remove | move | move_and_copy_back | replace | overwrite | empty | flip_a_bit

fn meddle(meddling: Meddling, backup: [u8]) {
  path: Path = "synth/history"
  match meddling {
    :remove => io.remove(path)
    :move => io.rename(path, "synth/moved")
    :move_and_copy_back => {
      io.rename(path, "synth/moved")
      io.copy_file("synth/moved", path)
    }
    :replace => io.save(path, backup)
    :overwrite | :empty => {
      file = io.open_to_write(path)
      file.resize(0)
      if meddling is :overwrite { file.write_at(0, backup) }
    }
    :flip_a_bit => io.open_to_write(path).write_at(100, [io.read(path)[100] ^ 1])
  }
}

test "a save succeeds and is what reopens, whatever was done to the file before it" {
  var file = RealFile.open("synth"), backup = List<u8>()
  meddles_before = each(3..9)
  with Storage = edit file {
    var history = History.open([0; size], limit)
    for preset in 1..=10 {
      if preset == 2 { backup = io.read("synth/history") }
      if preset == meddles_before {
        meddle(each(Meddling.all), backup)
        if each(false, true) {
          history.save()
          expect History.open([0; size], limit).parameters == history.parameters
        }
      }

      history.set(0, [u8(preset); size])
      history.save()
      expect History.open([0; size], limit).parameters == history.parameters
    }
  }
}

test "a folder that's opened again is the same disk, so a save only adds what's new" {
  var history = History.start_over([0; size], limit), was = List<u8>()
  for value in [u8(1), 1, 2] {
    var file = RealFile.open("synth")
    is_new = history.parameters[0] != value
    history.set(0, [value])
    with Storage = edit file { history.save() }
    now = io.read("synth/history")
    expect now.starts_with(was) and (now.size > was.size) == is_new
    was = now
  }

  Disk.restart(each(0..3))
  var file = RealFile.open("synth")
  with Storage = edit file { expect History.open([0; size], limit).parameters[0] == 2 }
}

test "a save goes to the folder that has the name now" {
  var first = RealFile.open("synth"), history = History.start_over([0; size], limit)
  with Storage = edit first { history.save() }
  io.rename("synth", "moved")
  var second = RealFile.open("synth")
  with Storage = edit second { history.save() }
  history.set(0, [1; size])
  with Storage = edit first { history.save() }
  Disk.restart(each(0..3))
  expect reopened() == 1
}

test "a private file stays private when it's copied" {
  var file = RealFile.open("synth")
  _ = save_presets(edit file, 1)
  file_details.chmod("synth/history", 0o600)
  _ = save_presets(edit file, 2)
  expect is_private()
}
