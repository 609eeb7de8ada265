// Keeps a history in a real folder. Copy this into your program, since a package can't take a lock.

import io
import undohistory/storage { Storage, Target }

pub type RealFile {
  path: Path,
  copy_path: Path,
  lock: io.Lock,  // Two histories on one file would overwrite each other's saves.
  file: io.File? = none,
  copy_of_file: io.File? = none,
  last_synced: io.Stat? = none,  // how we left the file, to notice if another program touches it
}

// Each instance of the plugin needs its own folder. It fails with :busy if another has this one.
pub fn RealFile.open(folder: Path) -> RealFile {
  io.make_folders(folder)
  lock = io.lock("{folder}/", 0s)
  RealFile { path: "{folder}/history", copy_path: "{folder}/history.new", lock }
}

pub RealFile is Storage {
  fn read(self) -> Storage.read {
    :found(io.read(@path) catch e {
      return if e.reason is :missing { :found([]) } else { :failed("{e}") }
    })
  }

  fn append(self, bytes: [u8]) -> Storage.append {
    file = @file else return :failed("no file has been installed")
    now = io.stat(@path) catch e { return :failed("{e}") }
    if now != @last_synced {
      return :failed("the file was moved or changed by another program")
    }

    file.add(bytes) catch e { return :failed("{e}") }
    :done
  }

  fn write_copy(edit self, bytes: [u8]) -> Storage.write_copy {
    {
      // Removing it gives the copy new blocks, and not ones that a failed sync has spoiled.
      io.remove(@copy_path, durable: false) catch io.Error { reason: :missing, .. } {}
      file = io.create_new(@copy_path, replacing: @path)
      file.add(bytes)
      @copy_of_file = file
    } catch e {
      return :failed("{e}")
    }

    :done
  }

  fn install_copy(edit self) -> Storage.install_copy {
    io.rename(@copy_path, @path, durable: false) catch e { return :failed("{e}") }
    @file = @copy_of_file.take()
    :done
  }

  fn sync(edit self, target: Target) -> Storage.sync {
    {
      match target {
        :file => (@file else return :failed("no file has been installed")).sync()
        :copy_of_file => (@copy_of_file else return :failed("there's no copy")).sync()
        :folder => io.sync_parent(@path)
      }

      if @file is some(file) { @last_synced = file.stat() }
    } catch e {
      return :failed("{e}")
    }

    :done
  }
}
