// A disk in memory, which can fail, stop in the middle of a save or lose its power.

pub module

import random
import ./storage { Status, Storage, Target }

// A power cut keeps or loses each sector of an unsynced write by itself.
const sector_size = 512

type File {
  bytes: List<u8>,
  version: u64 = 0,  // drawn at each write, and not from the seed, which other disks may share
  synced: Size = 0,  // how many of the bytes would survive a power cut
  is_spoiled: Bool = false,  // a sync has failed, and as on Linux, no later one makes up for it
}

pub type Fault =
  | error  // One call fails.
  | crash  // One call fails and the rest do nothing, as if the host had died, until `restart`.

type Scheduled { fault: Fault, calls_before: Size }

// What becomes of a call.
type Fate = works | fails_midway | never_starts

pub type SimulatedDisk {
  file: File,
  copy_of_file: File? = none,
  replaced: List<File> = [],  // files that could come back, since the folder hasn't been synced
  scheduled: Scheduled? = none,
  is_down: Bool = false,
  rng: random.Rng,
  pub readonly largest_file: Size = 0,  // the most that the file or its copy has ever held
  pub readonly bytes_written: Int = 0,
}

// Starts with a file that has these contents. The seed decides what each fault leaves behind.
pub fn SimulatedDisk.new(contents: [u8] = [], seed: u64 = 0) -> SimulatedDisk {
  SimulatedDisk {
    file: File { bytes: contents, synced: contents.size },
    rng: random.new(seed),
    largest_file: contents.size,
  }
}

pub fn SimulatedDisk.contents(self) -> [u8] { @file.bytes }

// Lets `calls_before` more calls work, and gives the next one a fault.
pub fn SimulatedDisk.schedule(edit self, fault: Fault, calls_before: Size) {
  @scheduled = Scheduled { fault, calls_before }
}

// Starts the host again, with no fault scheduled. Unsynced writes are still there, and unsynced.
pub fn SimulatedDisk.restart(edit self) {
  @scheduled = none
  @is_down = false
}

// Loses or garbles any part of what wasn't synced, and then restarts.
pub fn SimulatedDisk.cut_power(edit self) {
  if @replaced.get(@rng.below(@replaced.size + 1)) is some(earlier) { @file = earlier }
  @replaced.clear()
  @file.tear(edit @rng)
  if edit @copy_of_file is some(file) { file.tear(edit @rng) }
  @restart()
}

fn File.tear(edit self, edit rng: random.Rng) {
  if rng.chance(0.5) { @bytes.truncate(rng.between(@synced, @bytes.size)) }

  var at: Int = @synced
  while at < @bytes.size {
    decreases @bytes.size - at

    end = min((at / sector_size + 1) * sector_size, @bytes.size)
    match rng.below(4) {
      0 => @bytes[at..end].fill(0)
      1 => @bytes[at..end].copy_from(rng.bytes(end - at))
      else => {}
    }

    at = end
  }

  @synced = @bytes.size
  @is_spoiled = false
}

fn File.sync(edit self, fate: Fate) {
  if fate is :fails_midway { @is_spoiled = true }
  if fate is :works and not @is_spoiled { @synced = @bytes.size }
}

fn SimulatedDisk.next_fate(edit self) -> Fate {
  if @is_down { return :never_starts }
  edit scheduled = @scheduled else return :works
  if scheduled.calls_before > 0 {
    scheduled.calls_before -= 1
    return :works
  }

  @is_down = scheduled.fault is :crash
  @scheduled = none
  if @rng.chance(0.75) { :fails_midway } else { :never_starts }
}

// Returns how much of a write reaches the disk.
fn SimulatedDisk.accept(edit self, size: Size, fate: Fate) -> Size {
  accepted = match fate {
    :works => size
    :fails_midway => @rng.between(0, size)
    :never_starts => 0
  }

  @bytes_written += accepted
  accepted
}

fn new_version() -> u64 { Random.bytes(8).load_le64(0) }

const fault_message = "a simulated fault"

pub SimulatedDisk is Storage {
  fn read(edit self) -> Storage.read {
    if @next_fate() is :works { :found(@file.bytes) } else { :failed(fault_message) }
  }

  fn inspect(edit self, count: Size) -> Storage.inspect {
    if @next_fate() is not :works { return :failed(fault_message) }
    start = @file.bytes.first_items(count)
    :found(Status { size: @file.bytes.size, start, version: "{@file.version}" })
  }

  fn append(edit self, bytes: [u8]) -> Storage.append uses Random {
    fate = @next_fate()
    size = @accept(bytes.size, fate)
    @file.bytes.extend(bytes[..size])
    if size > 0 { @file.version = new_version() }
    @largest_file = max(@largest_file, @file.bytes.size)
    if fate is :works { :done } else { :failed(fault_message) }
  }

  fn write_copy(edit self, bytes: [u8]) -> Storage.write_copy uses Random {
    fate = @next_fate()
    size = @accept(bytes.size, fate)
    if fate is not :never_starts {
      @copy_of_file = File { bytes: bytes[..size], version: new_version() }
    }

    @largest_file = max(@largest_file, size)
    if fate is :works { :done } else { :failed(fault_message) }
  }

  fn install_copy(edit self) -> Storage.install_copy {
    fate = @next_fate()
    if fate is :never_starts { return :failed(fault_message) }
    installed = @copy_of_file.take() else return :failed("there's no copy")
    @replaced.push(replace(edit @file, installed))
    if fate is :works { :done } else { :failed(fault_message) }
  }

  fn sync(edit self, target: Target) -> Storage.sync {
    fate = @next_fate()
    match target {
      :file => @file.sync(fate)
      :copy_of_file => if edit @copy_of_file is some(file) { file.sync(fate) }
      :folder => if fate is :works { @replaced.clear() }
    }

    if fate is :works { :done } else { :failed(fault_message) }
  }
}
