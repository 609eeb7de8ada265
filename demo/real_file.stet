// Keeps a history in a real folder. Copy this into your program, since a package can't take a lock.

import file_details
import io
import undohistory/storage { Status, Storage, Target }

pub type RealFile {
  path: Path,
  copy_path: Path,
  lock: io.Lock,  // Two saves at the same time would write to the same copy.
  file: io.File? = none,
  copy_of_file: io.File? = none,
}

// Each instance of the plugin needs its own folder. It fails with :busy if another has this one.
pub fn RealFile.open(folder: Path) -> RealFile {
  io.make_folders(folder)
  lock = io.lock("{folder}/", 0s)
  RealFile { path: "{folder}/history", copy_path: "{folder}/history.new", lock }
}

pub RealFile is Storage {
  fn read(self) -> Storage.read {
    :found(io.read(@path) catch e {
      return if e.reason is :missing { :found([]) } else { :failed("{e}") }
    })
  }

  fn inspect(self, count: Size) -> Storage.inspect {
    :found(status_of(@path, count) catch e {
      if e.reason is not :missing { return :failed("{e}") }
      Status { size: 0, start: [], version: "" }
    })
  }

  fn append(edit self, bytes: [u8]) -> Storage.append {
    {
      // The last save may have come through another provider for this folder.
      file = match @file.take() {
        some(held) if held.stat() == io.stat(@path) => held
        else => io.open_to_write(@path, create: false)
      }

      file.add(bytes)
      @file = file
    } catch e {
      return :failed("{e}")
    }

    :done
  }

  fn write_copy(edit self, bytes: [u8]) -> Storage.write_copy {
    {
      // Removing it gives the copy new blocks, and not ones that a failed sync has spoiled.
      io.remove(@copy_path, durable: false) catch io.Error { reason: :missing, .. } {}
      file = io.create_new(@copy_path, replacing: @path)
      file.add(bytes)
      @copy_of_file = file
    } catch e {
      return :failed("{e}")
    }

    :done
  }

  fn install_copy(edit self) -> Storage.install_copy {
    io.rename(@copy_path, @path, durable: false) catch e { return :failed("{e}") }
    @file = @copy_of_file.take()
    :done
  }

  fn sync(edit self, target: Target) -> Storage.sync {
    {
      match target {
        :file => (@file else return :failed("no file is open")).sync()
        :copy_of_file => (@copy_of_file else return :failed("there's no copy")).sync()
        :folder => io.sync_parent(@path)
      }
    } catch e {
      return :failed("{e}")
    }

    :done
  }
}

fn status_of(path: Path, count: Size) -> Status fails io.Error {
  file = io.open(path)
  var start = List.filled(count, u8(0))
  start.truncate(file.read_at(0, edit start))

  // Unlike `modified`, `changed` notices a rename, and can't be put back.
  details = file_details.metadata_of(file)
  version = "{details.device} {details.inode} {details.modified} {details.changed}"
  Status { size: details.size, start, version }
}
