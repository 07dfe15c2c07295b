// The files that processes have open. A process may end at any moment, or be hidden, as one under
// sudo is. So each question says what it makes of that.

import file_details
import io
import system
import unix
import ../statx { FileId, Statx }
import ./processes { children_of, descendants_of }

// /proc sets this bit in the mode of a descriptor's link if it was opened for writing.
const writable = 0o200

// Whether one of the adapter's descendants is seen to have `file` open for writing. They include
// the command's orphans, since the process that tracks a job adopts them.
pub fn has_writer(file: io.Stat) -> Bool {
  descendants_of(Process.pid()).any(pid => {
    names = io.list_names("/proc/{pid}/fd") catch _ { return false }
    names.any(name => writes_to("/proc/{pid}/fd/{name}", file) catch _ { false })
  })
}

// Whether the adapter's descriptor `number` is seen to write to /dev/null.
pub fn is_null(number: Int) -> Bool {
  (io.stat("/dev/null") is some(null) and writes_to(own_descriptor(number), null)) catch _ { false }
}

// Whether a process of `command`'s job can write where the adapter's descriptor `number` does, or
// is hidden and so might. The adapter may have other children, as after a shell's `> >(gzip)`.
pub fn may_share(command: Int, number: Int) -> Bool {
  own = file_written_by(own_descriptor(number)) catch _ { return true }
  file = own else return false
  tracker = children_of(Process.pid()).first_where(child => children_of(child).has(command))
    else return true
  descendants_of(tracker).any(pid => {
    // A process can outlive its first thread, and then only the others show its descriptors.
    thread = processes.live_thread_of(pid) else return false
    folder: Path = "{thread.folder()}/fd"
    io.list_names(folder).any(name => writes_to("{folder}/{name}", file)) catch _ {
      thread.is_live()
    }
  })
}

// Returns none if the descriptor isn't open, or the whole thread is hidden or has gone.
pub fn identify(thread: Int, number: u32) -> FileId? {
  Statx.identify("/proc/{thread}/fd/{number}")
}

// Returns what the system says of the descriptor's state, or none if that can't be read.
pub fn describe(thread: Int, number: u32) -> Text? {
  description = io.read("/proc/{thread}/fdinfo/{number}") catch _ { return none }
  description.utf8_lossy()
}

fn own_descriptor(number: Int) -> Path { "/proc/{Process.pid()}/fd/{number}" }

fn writes_to(descriptor: Path, file: io.Stat) -> Bool {
  file_written_by(descriptor) is some(opened) and opened.is_same_file(file)
}

fn file_written_by(descriptor: Path) -> io.Stat? {
  link = try file_details.metadata(descriptor, follow: false)
  if (link.mode & writable) == 0 { none } else { io.stat(descriptor.any_links()) }
}
