// Looks in /proc at the command's processes, and the files that they have open. A process may end
// at any moment, or be hidden, as one under sudo is. So each question says what it makes of that.

import file_details
import io
import system
import unix

// /proc sets this bit in the mode of a descriptor's link if it was opened for writing.
const writable = 0o200

// The kernel's PF_EXITING. A thread that has this flag runs no more of its program.
const exiting = 0x4

// SIGKILL's bit among a thread's pending signals, and PF_SIGNALED, its flag once it has taken that.
const kill_is_pending = 0x100
const signaled = 0x400

// Whether one of the adapter's descendants is seen to have `file` open for writing. They include
// the command's orphans, since the process that tracks a job adopts them.
pub fn has_writer(file: io.Stat) -> Bool {
  descendants_of(Process.pid()).any(pid => {
    names_in("/proc/{pid}/fd").any(name => {
      writes_to("/proc/{pid}/fd/{name}", file) catch _ { false }
    })
  })
}

// Whether the adapter's descriptor `number` is seen to write to /dev/null.
pub fn is_null(number: Int) -> Bool {
  (io.stat("/dev/null") is some(null) and writes_to(own_descriptor(number), null)) catch _ { false }
}

// False only if `command` is seen to have ended. Its tracker doesn't reap it until the job is over.
pub fn may_be_running(command: Int) -> Bool {
  threads_of(command).is_empty() or live_thread_of(command) is not none
}

// Whether a process of `command`'s job can write where the adapter's descriptor `number` does, or
// is hidden and so might. The adapter may have other children, as after a shell's `> >(gzip)`.
pub fn may_share(command: Int, number: Int) -> Bool {
  own = file_written_by(own_descriptor(number)) catch _ { return true }
  file = own else return false
  tracker = children_of(Process.pid()).first_where(child => children_of(child).has(command))
    else return true
  descendants_of(tracker).any(pid => {
    thread = live_thread_of(pid) else return false
    io.list_names("{thread}/fd").any(name => writes_to("{thread}/fd/{name}", file)) catch _ {
      is_live(thread)
    }
  })
}

fn descendants_of(pid: Int) -> List<Int> {
  var found = List<Int>(), unseen = children_of(pid)
  while unseen.pop() is some(next) {
    found.push(next)
    unseen.append(children_of(next))
  }

  found
}

fn children_of(pid: Int) -> List<Int> {
  threads_of(pid).flat_map(thread => {
    listed = io.read_text("{thread}/children") catch _ { "" }
    listed.words().filter_map(word => word.to_int())
  })
}

fn threads_of(pid: Int) -> List<Path> {
  names_in("/proc/{pid}/task").map(thread => "/proc/{pid}/task/{thread}")
}

// A process can outlive its first thread, and then only the others show its descriptors.
fn live_thread_of(pid: Int) -> Path? { threads_of(pid).first_where(thread => is_live(thread)) }

// False only if the thread is gone, or is seen to be ending.
fn is_live(thread: Path) -> Bool { stage_of(thread) is not :ending }

// Whether none of the process's threads will run any more of its program.
pub fn is_dying(pid: Int) -> Bool {
  threads_of(pid).all(thread => stage_of(thread) is not :running)
}

// A thread that has been killed only starts to end once its system call is over.
type Stage = running | killed | ending

fn stage_of(thread: Path) -> Stage {
  line = io.read("{thread}/stat") catch e {
    return if e.reason is :missing { :ending } else { :running }
  }

  (_, some(after_name)) = line.cut_last(')') else return :running
  fields = after_name.words().list()
  if fields.first() == "Z" or has_bit(fields.get(6), exiting) { return :ending }
  if has_bit(fields.get(6), signaled) or has_bit(fields.get(28), kill_is_pending) {
    :killed
  } else {
    :running
  }
}

fn has_bit(field: [u8]?, bit: Int) -> Bool { field?.to_int() is some(bits) and (bits & bit) != 0 }

fn names_in(folder: Path) -> List<Text> {
  io.list_names(folder) catch _ { [] }
}

fn own_descriptor(number: Int) -> Path { "/proc/{Process.pid()}/fd/{number}" }

fn writes_to(descriptor: Path, file: io.Stat) -> Bool {
  file_written_by(descriptor) is some(opened) and opened.is_same_file(file)
}

fn file_written_by(descriptor: Path) -> io.Stat? {
  link = try file_details.metadata(descriptor, follow: false)
  if (link.mode & writable) == 0 { none } else { io.stat(descriptor.any_links()) }
}
