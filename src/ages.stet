// Tells what the command made from what was there before it, by the creation times that the file
// system records. A move within one file system keeps those.

import file_details
import file_trees
import glue
import io
import system { FileTime }
import tasks
import unix
import ./statx { Statx }

// Returns a time such that every file so far was created before it, and no later file will be.
// Files are stamped by a clock that lags, so this waits a few milliseconds for it to catch up.
pub fn dividing_time() -> FileTime {
  claim if succeeds {
    Statx.file_clock returned result and any Clock.now returned now { FileTime.of(now) < result }
  }

  now = FileTime.of(Clock.now())
  loop {
    time = Statx.file_clock()
    if now < time { return time }
    if tasks.sleep(1ms) is not :woke { fail io.Error { path: "the clock", reason: :canceled } }
  }
}

pub data UnknownAge { path: Text, cause: glue.LibraryError }

// Whether the system has reported a file that was created before `time`.
pub spec fn saw_older(time: FileTime) -> Bool {
  any Statx.created returned answer { answer is some(then) and then < time }
}

// Returns none if the file system doesn't record it.
pub fn creation_time(path: Path) -> FileTime? { created(system.raw_name_bytes(path.display())) }

// Which files are looked at. `:only_names` leaves out those that have a second hard link.
pub type Scope = everything | only_names

// Whether what's at `path`, or anything inside it, was created before `time`. It follows no link.
pub fn has_older(path: Path, time: FileTime, scope: Scope) -> Bool {
  claim if succeeds { result == saw_older(time) }

  top = file_details.metadata(path, follow: false) else return false
  name = system.raw_name_bytes(path.display())
  if scope.covers(top) and is_older(name, time) { return true }
  if top.kind is not :folder { return false }

  // A new folder that the command has locked may still have something old in it.
  if is_locked(top) { file_details.chmod(path, 0o700) }
  var found = false
  folder = io.Folder.open_to_edit(path)
  file_trees.walk_in(folder, entry => {
    if entry.event is :failed(reason) { fail file_trees.error_at(entry, reason) }
    if entry.event is not :found(_) { return :enter }

    file = file_trees.metadata_of(entry) else return :skip
    if scope.covers(file) and is_older(concat([name, "/", entry.relative_path]), time) {
      found = true
      return :stop
    }

    if file.kind is :folder and is_locked(file) {
      file_details.set_metadata(folder, system.decode_file_name(entry.relative_path), mode: 0o700)
    }

    :enter
  })

  found
}

fn Scope.covers(self, file: unix.Metadata) -> Bool {
  self is :everything or file.kind is :folder or file.links == 1
}

fn is_older(path: [u8], time: FileTime) -> Bool { created(path) is some(then) and then < time }

fn created(path: [u8]) -> FileTime? {
  Statx.created(path) catch cause {
    fail UnknownAge { path: system.decode_file_name(path), cause }
  }
}

fn is_locked(folder: unix.Metadata) -> Bool { (folder.mode & 0o500) != 0o500 }
