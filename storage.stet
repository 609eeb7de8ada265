// The disk, as a history sees it: one file, and a copy that's written to take its place.

pub module

// What to make durable. Syncing the folder is what makes `install_copy` durable.
pub type Target = file | copy_of_file | folder

// Only a sync has to survive a power cut. A call that fails may have done all, some or none of its
// work, but nothing may damage bytes that were already synced.
pub port Storage {
  // Returns the whole file, which is empty if it doesn't exist.
  read() within forever -> found(List<u8>) | failed(Text)

  // Adds to the end of the file. That's always one which this history has installed.
  // Fail if it has been moved or changed since, and the next save will write it afresh.
  append(bytes: [u8]) keeps within forever -> done | failed(Text)

  // Writes the copy afresh, in place of any that was left over.
  write_copy(bytes: [u8]) keeps within forever -> done | failed(Text)

  // Atomically renames the copy over the file.
  install_copy() keeps within forever -> done | failed(Text)

  sync(target: Target) keeps within forever -> done | failed(Text)
}
