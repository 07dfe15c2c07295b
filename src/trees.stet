// Removes what a command has left, even if it made its folders read-only, as an unpacked archive's
// often are. Or sets it aside, if it's not all the command's.

import file_details
import io
import system

// Like `io.remove_tree`, this follows no link.
pub fn remove(path: Path) {
  claim before io.remove_tree(removed, _) { identical(removed, path) }
  claim before unlock_folders(unlocked) { identical(unlocked, path) }
  claim never uses files except [io.remove_tree, unlock_folders]

  io.remove_tree(path, durable: false) catch io.Error { reason: :denied, .. } {
    unlock_folders(path)
    io.remove_tree(path, durable: false)
  }
}

// Renames `path` to the first free one of PATH.kept, PATH.kept.2 and so on, and says so.
pub fn set_aside(path: Path) {
  // Nothing is removed or overwritten.
  claim never uses files except [io.rename_new]
  claim before io.rename_new(moved, _, _) { identical(moved, path) }
  claim if succeeds { io.rename_new returned _ and Log.line called }

  var number = 0
  loop {
    number += 1
    kept: Path = if number == 1 { "{path}.kept" } else { "{path}.kept.{number}" }
    io.rename_new(path, kept, durable: false) catch io.Error { reason: :exists, .. } { continue }
    Log.line("pipe-it-anyway: {path} has something older than the command; moved it to {kept}")
    return
  }
}

// Files keep their modes, since one may be a hard link to a file of the user's.
pub fn unlock_folders(path: Path) {
  claim never uses files except [
    files.read,
    file_details.chmod,
    io.Folder.open_to_edit,
    io.Folder.walk,
    file_details.set_metadata,
  ]

  if file_details.metadata(path, follow: false)?.kind is not some(:folder) { return }

  file_details.chmod(path, 0o700)
  top = io.Folder.open_to_edit(path)
  _ = top.walk(
    enter: below => {
      // Another user's folder can't be changed. If that matters, the removal will say so.
      file_details.set_metadata(top, below, mode: 0o700) catch io.Error { reason: :denied, .. } {}
      true
    },
    on_failure: (_, _) => {},
  )
}
