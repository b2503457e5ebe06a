// Saves an output, without undoing a change to its permissions or leaving hidden files beside it.

import file_changes
import file_details
import io
import unix { FileInfo, Process }
import ./leftovers

pub data PermissionsChanged { name: Text }

data Permissions { mode: Int, user: Int, group: Int, acl: List<u8>? }

// Like `io.save_with`, which gives the new file the permissions that the old one had at the start.
// This leaves the old file if they've changed by the end.
pub fn save(path: Path, fill: fn(fn([u8]) fails io.Error) fails io.Error) {
  if io.stat(path) is some(found) and found.kind is not :file {
    io.save_with(path, fill)  // Only this can write to /dev/null, and it refuses all the others.
    return
  }

  leftovers.clear(path)  // The save may need their space.
  at_first = permissions_of(path)
  file_changes.save_by_writer(path, out => {
    check_permissions(path, at_first)  // The new file has only just been given its own.
    fill(piece => out.add(piece))
    out.sync()  // This can take as long as the writing, so it comes before the check.
    check_permissions(path, at_first)
  })

  leftovers.clear(path)  // A large command can take a while to die, and has its file until then.
}

fn check_permissions(path: Path, at_first: Permissions?) {
  now = permissions_of(path) else return
  are_kept = match at_first {
    some(kept) => now == kept
    none => now.mode == 0o600 and now.user == Process.user()  // As another save would create it.
  }

  if not are_kept { fail PermissionsChanged { name: path.display() } }
}

// Returns none if there's no such file.
fn permissions_of(path: Path) -> Permissions? {
  found = try file_details.metadata(path, follow: true)
  Permissions { mode: found.mode, user: found.user, group: found.group, acl: acl_of(path) }
}

// Returns none if there's no ACL, or this user can't read the file to see it.
fn acl_of(path: Path) -> List<u8>? {
  file = io.open(path) catch io.Error { reason: :missing | :denied, .. } { return none }
  match FileInfo.get_attribute(file.handle, "system.posix_acl_access") {
    :ok(acl) => acl
    :failed(:missing | :unsupported) => none
    :failed(reason) => fail file.error(reason)
  }
}
