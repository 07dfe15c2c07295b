// Tells what the command made from what was there before it, by the creation times that the file
// system records. A move within one file system keeps those.

import file_details
import glue
import io
import system { FileTime }
import tasks
import unix
import ./statx { Statx }
import ./trees

// Returns a time such that every file so far was created before it, and no later file will be.
// Files are stamped by a clock that lags, so this waits a few milliseconds for it to catch up.
pub fn dividing_time() -> FileTime {
  claim if succeeds {
    Statx.file_clock returned result and any Clock.now returned now { FileTime.of(now) < result }
  }

  now = FileTime.of(Clock.now())
  loop {
    time = Statx.file_clock()
    if now < time { return time }
    if tasks.sleep(1ms) is not :woke { fail io.Error { path: "the clock", reason: :canceled } }
  }
}

pub data UnknownAge { path: Text, cause: glue.LibraryError }

// Whether the system has reported a file that was created before `time`.
pub spec fn saw_older(time: FileTime) -> Bool {
  any Statx.created returned answer { answer is some(then) and then < time }
}

// Returns none if the file system doesn't record it.
pub fn creation_time(path: Path) -> FileTime? { created(path.display()) }

// Which files are looked at. One that has a second hard link would survive being removed here.
pub type Scope = everything | except_hard_linked

// Whether what's at `path`, or anything inside it, was created before `time`. It follows no link.
pub fn has_older(path: Path, time: FileTime, scope: Scope) -> Bool {
  claim if succeeds { result == saw_older(time) }

  top = file_details.metadata(path, follow: false) else return false
  if scope.covers(top) and is_older(path.display(), time) { return true }

  var found = false
  trees.search(path, (below, file) => {
    if scope.covers(file) and is_older("{path.display()}/{below}", time) { found = true }
    if found { :stop } else { :enter }
  })

  found
}

fn Scope.covers(self, file: unix.Metadata) -> Bool {
  self is :everything or file.kind is :folder or file.links == 1
}

pub fn is_older(path: Str, time: FileTime) -> Bool { created(path) is some(then) and then < time }

fn created(path: Str) -> FileTime? {
  Statx.created(system.raw_name_bytes(path)) catch cause { fail UnknownAge { path, cause } }
}
