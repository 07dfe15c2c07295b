// The tree of processes, and what their threads are doing. A process may end at any moment, or be
// hidden, as one under sudo is. So each question says what it makes of that.

import io
import unix
import ../statx { Statx }

// These are positions among the words that follow the program's name in a thread's `stat` file.
const state_field = 0
const flags_field = 6
const pending_signals_field = 28

// The kernel's PF_EXITING. A thread that has this flag runs no more of its program.
const exiting = 0x4

// SIGKILL's bit among a thread's pending signals, and PF_SIGNALED, its flag once it has taken that.
const kill_is_pending = 0x100
const signaled = 0x400

// False if /proc is from another namespace, where a process's number would name the wrong one.
pub fn are_numbered_as_here() -> Bool { io.real_path("/proc/self") == "/proc/{Process.pid()}" }

pub fn descendants_of(pid: Int) -> List<Int> {
  var found = List<Int>(), unseen = children_of(pid)
  while unseen.pop() is some(next) {
    found.push(next)
    unseen.append(children_of(next))
  }

  found
}

pub fn children_of(pid: Int) -> List<Int> {
  threads_of(pid).flat_map(thread => {
    listed = io.read_text("{thread.folder()}/children") catch _ { "" }
    listed.words().filter_map(word => word.to_int())
  })
}

// False only if `command` is seen to have ended. Its tracker doesn't reap it until the job is over.
pub fn may_be_running(command: Int) -> Bool {
  threads_of(command).is_empty() or live_thread_of(command) is not none
}

// Whether none of the process's threads will run any more of its program.
pub fn is_dying(pid: Int) -> Bool {
  threads_of(pid).all(thread => thread.stage() is not :running)
}

// False if the thread is hidden or has gone.
pub fn is_visible(thread: Int) -> Bool {
  program = Statx.identify("/proc/{thread}/exe") catch _ { return false }
  program is not none
}

pub data Thread { process: Int, id: Int }

// It's empty if the process is hidden or has gone.
pub fn threads_of(process: Int) -> List<Thread> {
  names = io.list_names("/proc/{process}/task") catch _ { return [] }
  names.filter_map(name => Thread { process, id: try name.to_int() })
}

internal fn live_thread_of(pid: Int) -> Thread? {
  threads_of(pid).first_where(thread => thread.is_live())
}

internal fn Thread.folder(self) -> Path { "/proc/{@process}/task/{@id}" }

// Returns the number of the system call that it's waiting in, or none if it's running or hidden.
pub fn Thread.current_call(self) -> u32? {
  line = io.read("/proc/{@id}/syscall") catch _ { return none }
  u32.wrap(try line.words().first()?.to_int())
}

// False only if the thread is gone, or is seen to be ending.
internal fn Thread.is_live(self) -> Bool { @stage() is not :ending }

// A thread that has been killed only starts to end once its system call is over.
type Stage = running | killed | ending

fn Thread.stage(self) -> Stage {
  line = io.read("{@folder()}/stat") catch e {
    return if e.reason is :missing { :ending } else { :running }
  }

  (_, some(after_name)) = line.cut_last(')') else return :running
  fields = after_name.words().list()
  flags = fields.get(flags_field)
  if fields.get(state_field) == "Z" or has_bit(flags, exiting) { return :ending }
  if has_bit(flags, signaled) or has_bit(fields.get(pending_signals_field), kill_is_pending) {
    :killed
  } else {
    :running
  }
}

fn has_bit(field: [u8]?, bit: Int) -> Bool { field?.to_int() is some(bits) and (bits & bit) != 0 }
