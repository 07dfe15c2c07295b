// The named pipe through which the command is offered the input.
//
// The adapter holds both ends. Its reading end keeps what the command leaves unread, so that it can
// be counted. Its writing end keeps the command from seeing the data end before the input does.

import exec
import file_details
import io
import net
import system
import tasks
import unix
import ./evidence { Evidence, Misuse, Usage }
import ./input { Input }
import ./opens { OpenCounter }
import ./proc/descriptors

// How often the command's use of the pipe is looked at. No decision depends on it.
const tick = 10ms

// A search of the command's descriptors costs more, so it's made about once a second.
const ticks_between_searches = 100

// The folders are private. This is a new file's usual mode, since tools such as cp pass it on.
const mode = 0o666

type Stage = unopened | feeding | ended

pub type Pipe {
  name: Path,
  pub readonly real_name: Text,  // what the command is given
  own_name: Path,
  identity: io.Stat,
  reader: net.Conn,
  writer: net.Conn,
  counter: OpenCounter,
  stage: Stage = :unopened,
  unsent: List<u8> = [],
  bytes_sent: Size = 0,
  sent: ProofOnly<List<u8>> = proof_only([]),
}
  claim @bytes_sent == @sent.size

// Whether all of the input so far has been sent or is waiting to be, in order and once.
pub spec fn Pipe.is_in_step_with(self, input: Input) -> Bool { @sent + @unsent == input.so_far }

// The command is given `name`, which is `file_name` in `folder`. The adapter uses `own_name`, which
// is in `own_folder`, so that its opens can be told from the command's.
pub data PipeNames { file_name: Text, folder: Path, name: Path, own_folder: Path, own_name: Path }

pub fn Pipe.create(names: PipeNames) -> Pipe {
  PipeNames { file_name, folder, name, own_folder, own_name } = names
  file_details.make_pipe(own_name, mode)
  file_details.make_hard_link(own_name, name)
  identity = io.stat(own_name) else fail io.error(own_name, :missing)
  counter = OpenCounter.start(own_name, own_folder, folder, file_name)
  reader = open(own_name, :reads)
  writer = open(own_name, :writes)
  Pipe { name, real_name: io.real_path(name), own_name, identity, reader, writer, counter }
}

fn open(path: Path, direction: exec.Direction) -> net.Conn {
  match try_to_open(path, direction) {
    :ok(end) => end
    :failed(reason) => fail io.error(path, reason)
  }
}

// The command may have made its input read-only, which mustn't lock the adapter out.
fn try_to_open(path: Path, direction: exec.Direction) -> Exec.open_stream {
  outcome = Exec.open_stream(path, direction)
  if outcome is not :failed(:denied) { return outcome }

  file_details.chmod(path, mode)
  Exec.open_stream(path, direction)
}

// Whether the system has reported this misuse.
pub spec fn was_misused(misuse: Misuse) -> Bool {
  match misuse {
    :reopened => any OpenCounter.usage returned usage { usage.opens > 1 }
    :went_unseen => any OpenCounter.usage returned usage { usage.has_gaps }
    :wants_to_write => (any OpenCounter.usage returned usage { usage.opened_to_write })
      or Pipe.is_open_only_to_write returned true
      or Pipe.can_never_end returned true
      or descriptors.has_writer returned true
    :moved => Pipe.is_moved_now returned true
  }
}

// Feeds the input to the command until this task is canceled. Fails with Evidence as soon
// as the command misuses the pipe.
pub fn Pipe.serve(edit self, edit input: Input) {
  proved require @is_in_step_with(input)
  claim if fails Evidence(found) { found is :misused(misuse) and was_misused(misuse) }
  claim never uses Net.close except [Pipe.end, Pipe.is_open_only_to_write, Pipe.unblock_opens]
  claim never uses net.write_counted except [Pipe.send]

  var ticks = 0
  while not tasks.is_canceled() {
    usage = @counter.usage()
    if usage.misuse() is some(misuse) { fail Evidence.misused(misuse) }

    // A move to another file system makes a new pipe there, which the command would wait on
    // forever.
    if @is_moved_now() { fail Evidence.misused(:moved) }

    // A command that can read too, and is blocked in a write to the full pipe, causes no event and
    // passes both of the probes below.
    ticks = (ticks + 1) % ticks_between_searches
    if ticks == 0 and descriptors.has_writer(@identity) { fail Evidence.misused(:wants_to_write) }

    match @stage {
      :unopened if usage.opens == 0 => _ = tasks.sleep(tick)
      :unopened => {
        if @is_open_only_to_write() { fail Evidence.misused(:wants_to_write) }
        @stage = :feeding
      }
      :feeding => tasks.limit_waits(tick, () => @feed(edit input))
      :ended => {
        if @can_never_end() { fail Evidence.misused(:wants_to_write) }
        @unblock_opens()
        _ = tasks.sleep(tick)
      }
    }
  }
}

// Whether the name that the command was given is seen to lead to something else, or to nothing.
fn Pipe.is_moved_now(self) -> Bool {
  claim result == any file_details.metadata(looked_at, follows) returned answer {
    identical(looked_at, @name)
      and not follows
      and not (answer is some(found)
        and found.device == @identity.device
        and found.inode == @identity.inode)
  }

  found = file_details.metadata(@name, follow: false) catch _ { return false }
  not (found is some(file) and @is_the_pipe(file))
}

fn Pipe.is_the_pipe(self, file: unix.Metadata) -> Bool {
  (file.device, file.inode) == (@identity.device, @identity.inode)
}

// Whether the command has the pipe open but can't read it, so that its writes would block forever.
// inotify doesn't say how a file was opened. But a pipe refuses a new writer if it has no reader,
// so the adapter lets go of its own reading end for a moment, while the pipe is still empty.
fn Pipe.is_open_only_to_write(edit self) -> Bool {
  claim if succeeds and result {
    Exec.open_stream(_, :writes) returned :failed(:closed) and OpenCounter.is_open returned true
  }

  claim before Net.close(closed) { closed == (old @reader).id() }

  Net.close(@reader)
  has_reader = match try_to_open(@own_name, :writes) {
    :ok(_) => true
    :failed(:closed) => false
    :failed(reason) => fail io.error(@own_name, reason)
  }

  @reader = open(@own_name, :reads)
  not has_reader and @counter.is_open()
}

// Whether the pipe is empty and hasn't ended, although the adapter has closed its writing end. The
// command must then hold one too, as after O_RDWR, and would wait for the end forever.
fn Pipe.can_never_end(self) -> Bool {
  proved require @stage is :ended
  claim if result { Net.peek returned :quiet }

  Net.peek(@reader) is :quiet
}

// Goes on from where the last call was interrupted.
fn Pipe.feed(edit self, edit input: Input) {
  proved require @is_in_step_with(input)
  claim if succeeds { @is_in_step_with(input) }

  while tasks.yield_now() {
    invariant @is_in_step_with(input)

    if @unsent.is_empty() {
      match input.next() {
        :chunk(bytes) => @unsent = bytes
        :interrupted => return
        :ended => return @end(input)
      }
    }

    @send()
  }
}

// Sends what's waiting, or as much as the pipe takes before an interruption.
fn Pipe.send(edit self) {
  claim net.write_counted.calls.size <= 1
  claim before net.write_counted(into, _, _) { into == (old @writer).id() }
  claim if succeeds {
    any net.write_counted(_, bytes, _) returned answer {
      @sent == old @sent + bytes[..answer.1]
        and @unsent == bytes[answer.1..]
        and bytes == old @unsent
    }
  }

  (outcome, count) = net.write_counted(@writer, @unsent, forever)
  if outcome is :closed | :malformed { fail io.error(@own_name, :closed) }
  @bytes_sent += count
  @sent = proof_only(@sent + @unsent[..count])
  @unsent.remove_range(0, count)
}

// Lets the command see the end of the data.
fn Pipe.end(edit self, input: Input) {
  proved require input.is_complete and @unsent.is_empty() and @sent == input.so_far

  Net.close(@writer)
  @stage = :ended
}

// With no writer, a second open would block forever, and inotify only reports an open that has
// finished. Being a writer for a moment lets it finish. That turns a stall into evidence.
fn Pipe.unblock_opens(self) {
  proved require @stage is :ended

  Net.close(open(@own_name, :writes))
}

// False only if the pipe has the two names that it was made with, and no other.
pub fn Pipe.is_left_moved(self) -> Bool {
  claim if succeeds and not result {
    @was_one_of_two_names(@name) and @was_one_of_two_names(@own_name)
  }

  // The real path differs if the name's folder was moved, and a symbolic link left in its place.
  not @is_one_of_two_names(@name)
    or not @is_one_of_two_names(@own_name)
    or io.real_path(@name) != @real_name
}

fn Pipe.is_one_of_two_names(self, path: Path) -> Bool {
  found = file_details.metadata(path, follow: false) else return false
  @is_the_pipe(found) and found.links == 2
}

spec fn Pipe.was_one_of_two_names(self, path: Path) -> Bool {
  any file_details.metadata(looked_at, follows) returned answer {
    identical(looked_at, path)
      and not follows
      and answer is some(found)
      and found.device == @identity.device
      and found.inode == @identity.inode
      and found.links == 2
  }
}

spec fn bytes_taken_back() -> Int {
  Net.read_some.calls.sum(call => if call.result is :ok(count) { count } else { 0 })
}

// Returns how the pipe was used, and how many bytes were read from it. Call it only after the
// command has ended, since it takes out the unread bytes to count them.
pub fn Pipe.finish(take self) -> (Usage, Int) {
  claim if succeeds { last OpenCounter.usage returned usage and result.0 == usage }

  // Whatever was still in the pipe isn't counted as read.
  claim before Net.read_some(from, _, _) { from == @reader.id() }
  claim if succeeds {
    result.1 == @bytes_sent - bytes_taken_back() and last Net.read_some returned :ok(0) | :closed
  }

  var unread = 0
  loop {
    var discarded = List<u8>()
    match Net.read_some(@reader, edit discarded, system.no_limit) {
      :ok(0) | :closed => return (@counter.usage(), @bytes_sent - unread)
      :ok(count) => unread += count
      :broken => fail io.error(@own_name, :other)
    }
  }
}
