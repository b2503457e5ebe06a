// Removes the hidden files that killed saves have left beside an output.
//
// `file_changes.remove_temps` would need the right to edit the whole folder, and would remove any
// file there that has such a name. This only gets a handle for the output's own hidden files.

import file_details
import file_trees
import io
import system { Disk, OpenFile }
import unix { FileControl, FileInfo }

// A save holds a lock on this byte of its hidden file, until it has renamed it.
const in_use_at = 1 << 62

// A hidden file's name has the output's, which is cut short if it's much longer than this.
const surely_kept_bytes = 100

// Leaves any that it can't find or remove, or that a save may still be using.
pub fn clear(out: Path) {
  target = file_details.resolve_link(out) catch io.Error(_) { return }
  own_name = target.name() else return
  names = io.list_names(target.parent() else ".") catch io.Error(_) { return }
  :ok(folder) = FileInfo.open_parent(target, :manage) else return
  for listed in names {
    name = system.raw_name_bytes(listed)
    if is_hidden_file_of(name, own_name.bytes) { remove_if_unused(folder, name) }
  }
}

// Such a name is like .OUT.KEY.saving~. The handle checks the key.
fn is_hidden_file_of(name: [u8], out: [u8]) -> Bool {
  keyed = name.strip_prefix(".")?.strip_suffix(".saving~") else return false
  keyed.cut_last('.').0.first_items(surely_kept_bytes) == out.first_items(surely_kept_bytes)
    and file_trees.is_unfinished(name)
    and name != out
}

fn remove_if_unused(folder: OpenFile, name: [u8]) {
  :ok(file) = Disk.open(folder.entry(name), :write, :private) else return
  if Disk.lock(file, in_use_at, 1, :exclusive) is not :done { return }

  // Before we had the lock, its save may have finished, and another have taken the name.
  (:ok(locked), :ok(named)) =
    (FileInfo.stat_of(file), FileInfo.stat(folder.entry(name), false)) else return
  if (locked.device, locked.inode) != (named.device, named.inode) { return }
  _ = FileControl.remove_in(folder, name)
}
