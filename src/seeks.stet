// Tells whether a traced thread, which is stopped, is trying to seek in the pipe.

import ./calls { Target }
import ./proc/descriptors
import ./proc/processes
import ./ptrace { Ptrace, Stop }
import ./rings
import ./statx { FileId, Statx }

pub type Finding = no_seek | in_pipe | unknown

pub fn examine(stop: Stop, pipe: FileId) -> Finding {
  claim if stop.cause is :calling(call) and call.aim() is :at(target) {
    match target {
      :nothing => result is :no_seek
      :descriptor(number) => look_at(stop.thread, number, pipe) returned result
      :unknown => result is :unknown
    }
  }

  // However a request was made, nothing but the pipe is taken for it.
  claim (result is :in_pipe) == (look_at(_, _, pipe) returned :in_pipe)

  for target in targets_of(stop) {
    finding: Finding = match target {
      :nothing => :no_seek
      :descriptor(number) => look_at(stop.thread, number, pipe)
      :unknown => :unknown
    }

    if finding is not :no_seek { return finding }
  }

  :no_seek
}

fn targets_of(stop: Stop) -> List<Target> {
  :calling(call) = stop.cause else return []
  match call.aim() {
    :at(target) => [target]
    :batch(count, address) => targets_in_batch(stop.thread, count, address) else [:unknown]
    :new_ring(address) => [if is_plain_ring(stop.thread, address) { :nothing } else { :unknown }]
    :ring(number) =>
      rings.targets_in(descriptors.describe(stop.thread, number) else return [:unknown])
  }
}

// `address` has `count` pointers to a struct iocb. Returns none if they can't be read.
fn targets_in_batch(thread: Int, count: u64, address: u64) -> List<Target>? {
  var targets = List<Target>()
  for at in 0..count {
    request = try Ptrace.peek(thread, address +% 8 *% at)

    // This word starts with the operation, where 0 is PREAD and 7 PREADV. It ends with the
    // descriptor.
    word = try Ptrace.peek(thread, request +% 16)
    if u16.wrap(word) is 0 | 7 { targets.push(:descriptor(u32(word >> 32))) }
  }

  targets
}

// Whether a ring with the struct io_uring_params at `address` will show all of its requests. With
// SQPOLL the kernel takes them unasked, and the flags from SQ_REWIND on are too new to trust.
fn is_plain_ring(thread: Int, address: u64) -> Bool {
  flags = u32.wrap(Ptrace.peek(thread, address +% 8) else return false)
  (flags & 2) == 0 and flags < (1 << 20)
}

// It goes by the thread and not its process, since a thread can have descriptors of its own.
fn look_at(thread: Int, descriptor: u32, pipe: FileId) -> Finding {
  // The first look is at the descriptor. If it finds a file, that alone decides.
  claim match Statx.identify.calls[0].result {
    some(some(seen)) => result == if seen == pipe { :in_pipe } else { :no_seek }
    some(none) => result == if Statx.identify returned some(_) { :no_seek } else { :unknown }
    none => result is :unknown
  }

  file = descriptors.identify(thread, descriptor) catch _ { return :unknown }
  if file is some(found) {
    return if found == pipe { :in_pipe } else { :no_seek }
  }

  // The descriptor isn't open, unless the whole thread is hidden or has gone.
  if processes.is_visible(thread) { :no_seek } else { :unknown }
}
