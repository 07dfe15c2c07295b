// Looks in /proc at the files that the command's processes have open. A process may end at any
// moment, or be hidden, as one under sudo is. So what can't be read here shows nothing.

import file_details
import io
import system
import unix

// /proc sets this bit in the mode of a descriptor's link if it was opened for writing.
const writable = 0o200

// Whether one of the adapter's descendants has `file` open for writing. They include the command's
// orphans, since the process that tracks a job adopts them.
pub fn has_writer(file: io.Stat) -> Bool {
  var unseen = children_of(Process.pid())
  while unseen.pop() is some(pid) {
    if names_in("/proc/{pid}/fd").any(name => writes_to("/proc/{pid}/fd/{name}", file)) {
      return true
    }

    unseen.append(children_of(pid))
  }

  false
}

fn children_of(pid: Int) -> List<Int> {
  names_in("/proc/{pid}/task").flat_map(thread => {
    listed = io.read_text("/proc/{pid}/task/{thread}/children") catch _ { "" }
    listed.words().filter_map(word => word.to_int())
  })
}

fn names_in(folder: Path) -> List<Text> {
  io.list_names(folder) catch _ { [] }
}

fn writes_to(descriptor: Path, file: io.Stat) -> Bool {
  link = file_details.metadata(descriptor, follow: false) catch _ { none }
  if link is not some(found) or (found.mode & writable) == 0 { return false }

  target = io.stat(descriptor.any_links()) catch _ { none }
  target is some(opened) and opened.is_same_file(file)
}
