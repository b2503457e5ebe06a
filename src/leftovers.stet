// Removes the hidden files that killed saves have left beside an output.
//
// `file_changes.remove_temps` would need the right to edit the whole folder, and would remove any
// file there that has such a name. So this does the job itself, and relies on three things that the
// library does but doesn't promise in full:
//
// 1. A save to OUT writes to .OUT.KEY.saving~, or to .OUT.KEY-2.saving~ and so on if that's taken.
//    KEY is a hash of OUT, and a long OUT is cut short.
// 2. The save holds a lock on one byte of that file until it has renamed it. A killed one doesn't.
// 3. A folder that `open_parent` has opened for OUT only gives access to OUT and to those hidden
//    files, with the right key. It denies any other name, and says so once on standard error.
//
// A user's files are safe by the third, since they can only be reached through that folder, and OUT
// itself is ruled out below. Another save's file is safe by the second.
//
// If a new toolchain changes any of these, end_to_end/leftovers.tests should fail: "a save clears
// what any killed commands left" for the first two, and "what a save can't or mustn't remove" for
// the third. test/saves.py checks all three on a real disk, and has the names that are cut short.

import file_details
import file_trees
import io
import system { Disk, OpenFile }
import unix { FileControl, FileInfo }

// Where the library's lock is. With any other offset, we'd remove files that are in use.
const library_lock_at = 1 << 62

// The library keeps about 220 bytes of a long name. Any number below that will do here.
const compared_name_bytes = 100

// Leaves any that it can't find or remove, or that a save may still be using.
pub fn clear(out: Path) {
  target = file_details.resolve_link(out) catch io.Error(_) { return }
  own_name = target.name() else return
  names = io.list_names(target.parent() else ".") catch io.Error(_) { return }
  :ok(folder) = FileInfo.open_parent(target, :manage) else return
  for listed in names {
    name = system.raw_name_bytes(listed)
    if may_be_hidden_file_of(name, own_name.bytes) { remove_if_unused(folder, name) }
  }
}

// This can't tell a wrong key, which is left for the folder to deny. It only spares the user that
// denial's message for all the other files there.
fn may_be_hidden_file_of(name: [u8], out: [u8]) -> Bool {
  // The folder would let us remove the output, and one whose name begins with enough dots looks
  // like its own hidden file.
  if name == out { return false }

  keyed = name.strip_prefix(".")?.strip_suffix(".saving~") else return false
  (saved_name, _) = keyed.cut_last('.')
  saved_name.first_items(compared_name_bytes) == out.first_items(compared_name_bytes)
    and file_trees.is_unfinished(name)
}

fn remove_if_unused(folder: OpenFile, name: [u8]) {
  :ok(file) = Disk.open(folder.entry(name), :write, :private) else return
  if Disk.lock(file, library_lock_at, 1, :exclusive) is not :done { return }

  // Before we had the lock, its save may have finished, and another have taken the name.
  (:ok(locked), :ok(named)) =
    (FileInfo.stat_of(file), FileInfo.stat(folder.entry(name), false)) else return
  if (locked.device, locked.inode) != (named.device, named.inode) { return }
  _ = FileControl.remove_in(folder, name)
}
