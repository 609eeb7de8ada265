// The disk, as a history sees it: one file, and a copy that's written to take its place.

pub module

// What to make durable. Syncing the folder is what makes `install_copy` durable.
pub type Target = file | copy_of_file | folder

// Enough about a file to tell whether it's as a save left it.
pub data Status {
  size: Size,
  start: List<u8>,  // its first bytes
  version: Text,    // anything that changes when the file is written or replaced, by any program
}

// Only a sync has to survive a power cut. A call that fails may have done all, some or none of its
// work, but nothing may damage bytes that were already synced.
pub port Storage {
  // Returns the whole file, which is empty if it doesn't exist.
  read() within forever -> found(List<u8>) | failed(Text)

  // Describes the file that `read` would find now, with up to `count` of its first bytes.
  inspect(count: Size) within forever -> found(Status) | failed(Text)

  // Adds to the end of the file that `inspect` has just described.
  append(bytes: [u8]) keeps within forever -> done | failed(Text)

  // Writes the copy afresh, in place of any that was left over.
  write_copy(bytes: [u8]) keeps within forever -> done | failed(Text)

  // Atomically renames the copy over the file.
  install_copy() keeps within forever -> done | failed(Text)

  sync(target: Target) keeps within forever -> done | failed(Text)
}
