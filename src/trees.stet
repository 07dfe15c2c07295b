// Searches or removes what a command has left, even if it made its folders read-only, as an
// unpacked archive's often are. Or sets it aside, if some of it is worth keeping.

import file_details
import file_trees
import io
import system
import unix

// Calls `visit` with the relative path of each thing below `path`, a folder before its contents. It
// follows no link. If it has to pass over something, it fails at the end, unless `visit` stops it.
pub fn search<E>(path: Path, visit: fn(Str, unix.Metadata) -> file_trees.WalkAction fails E) {
  top = file_details.metadata(path, follow: false) else return
  if top.kind is not :folder { return }
  if is_locked(top) { file_details.chmod(path, 0o700) }

  folder = io.Folder.open_to_edit(path)
  var failure: io.Error? = none
  file_trees.walk_in(folder, entry => {
    found = look_at(entry) catch e {
      failure = e
      none
    }

    file = found else return :skip
    below = system.decode_file_name(entry.relative_path)
    action = visit(below, file)
    if action is :stop { failure = none }

    // If it stays locked, the walk says so.
    if action is :enter and file.kind is :folder and is_locked(file) {
      file_details.set_metadata(folder, below, mode: 0o700) catch _ {}
    }

    action
  })

  if failure is some(cause) { fail cause }
}

// Returns none if the entry has gone, or the walk is leaving it.
fn look_at(entry: file_trees.WalkEntry) -> unix.Metadata? {
  if entry.event is :failed(reason) { fail file_trees.error_at(entry, reason) }
  if entry.event is :found(_) { file_trees.metadata_of(entry) } else { none }
}

fn is_locked(folder: unix.Metadata) -> Bool { (folder.mode & 0o500) != 0o500 }

// Removes those that it can of `names`, which are relative to `path`. A folder has to be empty by
// the time that its turn comes.
pub fn remove_each(path: Path, names: [Text]) {
  top = io.Folder.open_to_edit(path)
  for name in names {
    (top.remove(name, durable: false) catch io.Error { reason: :denied, .. } {
      (parent, rest) = name.cut_last('/')
      file_details.set_metadata(top, if rest is none { "" } else { parent }, mode: 0o700)
      top.remove(name, durable: false)
    }) catch _ {}
  }
}

// Like `io.remove_tree`, this follows no link.
pub fn remove(path: Path) {
  claim before io.remove_tree(removed, _) { identical(removed, path) }
  claim before unlock_folders(unlocked) { identical(unlocked, path) }
  claim never uses files except [io.remove_tree, unlock_folders]

  io.remove_tree(path, durable: false) catch io.Error { reason: :denied, .. } {
    unlock_folders(path)
    io.remove_tree(path, durable: false)
  }
}

// What a path has that keeps it from being removed.
pub table Valuable | words: LogLine {
  older            | "something older than the command"
  result           | "a result of the command"
}

// Renames `path` to the first free one of PATH.kept, PATH.kept.2 and so on, and says so.
pub fn set_aside(path: Path, valuable: Valuable) {
  // Nothing is removed or overwritten.
  claim never uses files except [io.rename_new]
  claim before io.rename_new(moved, _, _) { identical(moved, path) }
  claim if succeeds { io.rename_new returned _ and Log.line called }

  var number = 0
  loop {
    number += 1
    kept: Path = if number == 1 { "{path}.kept" } else { "{path}.kept.{number}" }
    io.rename_new(path, kept, durable: false) catch io.Error { reason: :exists, .. } { continue }
    Log.line("pipe-it-anyway: {path} has {valuable.words}; moved it to {kept}")
    return
  }
}

// Files keep their modes, since one may be a hard link to a file of the user's.
pub fn unlock_folders(path: Path) {
  claim never uses files except [
    files.read,
    file_details.chmod,
    io.Folder.open_to_edit,
    io.Folder.walk,
    file_details.set_metadata,
  ]

  if file_details.metadata(path, follow: false)?.kind is not some(:folder) { return }

  file_details.chmod(path, 0o700)
  top = io.Folder.open_to_edit(path)
  _ = top.walk(
    enter: below => {
      // Another user's folder can't be changed. If that matters, the removal will say so.
      file_details.set_metadata(top, below, mode: 0o700) catch io.Error { reason: :denied, .. } {}
      true
    },
    on_failure: (_, _) => {},
  )
}
