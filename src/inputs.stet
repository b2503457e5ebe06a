// Notices an input that another program changes while it's being read.

import io

// This goes by the file's size and time. A pipe passes, since what it has given can't change.
pub fn check_unchanged(file: io.File, opened_as: io.Stat) {
  if opened_as.kind is :file and file.stat() != opened_as { fail file.error(:changed) }
}
