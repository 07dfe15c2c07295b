// The system calls that write, and what's left to write when one has returned early.

import ./calls { Abi, Call }
import ./ptrace { Ptrace }

// EINTR. A write to a socket that has a time limit fails with it, if it hasn't yet sent a byte.
pub const interrupted = -4

// No call writes more than this, even if nothing interrupts it.
const largest_write = 0x7fff_f000

// These are x86-64's numbers.
const write: u32 = 1
const writev: u32 = 20
const sendto: u32 = 44

// MSG_DONTWAIT and MSG_NOSIGNAL.
const plain_flags: u64 = 0x4040

// How a call says how much to write: by the argument at this position, or by an array of struct
// iovec, which may be in a struct msghdr. An opaque call may always have had more.
type Form = counted(Int) | vector | message | opaque

table form(abi: Abi, number: u32) -> Form? {
  :x86_64 | 1 or 18 or 44            => :counted(2)  // write, pwrite and sendto
  :x86_64 | 40                       => :counted(3)  // sendfile
  :x86_64 | 275 or 326               => :counted(4)  // splice and copy_file_range
  :x86_64 | 20 or 296 or 328         => :vector      // writev, pwritev and pwritev2
  :x86_64 | 46                       => :message     // sendmsg
  :x86_64 | 209 or 307               => :opaque      // io_submit and sendmmsg
  :i386   | 4 or 181 or 369 or 102   => :opaque      // the other ABIs' numbers, and socketcall
  :i386   | 187 or 239 or 313 or 377 => :opaque
  :i386   | 146 or 334 or 379        => :opaque
  :i386   | 370 or 248 or 345        => :opaque
  :arm64  | 64 or 68 or 206          => :opaque
  :arm64  | 71 or 76 or 285          => :opaque
  :arm64  | 66 or 70 or 287          => :opaque
  :arm64  | 211 or 2 or 269          => :opaque
  _       | _                        => none
}

// Whether a call with this number writes, in any ABI.
pub fn may_write(number: u32) -> Bool { Abi.all.any(abi => form(abi, number) is not none) }

// What a call has left unwritten. `:rest` has a call that writes the next part of that, or all of
// it.
pub type Shortfall = nothing | rest(Call) | unknown

// `call` is the stopped `thread`'s, and has `returned` this. The system itself repeats any other
// write that was interrupted before its first byte.
pub fn shortfall(thread: Int, call: Call, returned: Int) -> Shortfall {
  spec is_write = call.abi == 0xc000_003e and call.number == 1
  spec asked = call.arguments[2]
  claim if is_write {
    (result is not :nothing) == (returned == -4 or 0 < returned < asked)
  }

  // No byte of a plain write is left out, or written twice.
  claim if is_write and result is :rest(next) {
    next.number == 1
      and next.arguments[0] == call.arguments[0]
      and next.arguments[1] == call.arguments[1] +% u64(max(returned, 0))
      and next.arguments[2] == asked - max(returned, 0)
  }

  abi = Abi.all.first_where(known => known.code == call.abi) else return :nothing
  kind = form(abi, call.number) else return :nothing
  if returned <= 0 and returned != interrupted { return :nothing }

  pieces = pieces_of(thread, call, kind) else return :unknown
  size = pieces.sum(piece => i128(piece.size))
  if returned >= size { return :nothing }
  if size > largest_write { return :unknown }
  :rest(rest_of(call, pieces, u64(max(returned, 0))) else return :unknown)
}

// Returns none unless the call can be made in two parts, with the same effect.
fn rest_of(call: Call, pieces: [Piece], written: u64) -> Call? {
  [_, vector, count, flags, _, _] = call.arguments
  is_plain_send = call.number == sendto and (flags & ~plain_flags) == 0
  if not (call.number == write or call.number == writev or is_plain_send) { return none }

  var skipped = written
  for at, piece in pieces {
    if skipped >= piece.size {
      skipped -= piece.size
    } else if call.number == writev and skipped == 0 {
      return aimed_at(call, vector +% 16 *% u64(at), count - u64(at))
    } else {
      number = if call.number == writev { write } else { call.number }
      return aimed_at(Call { ..call, number }, piece.address +% skipped, piece.size - skipped)
    }
  }

  none
}

fn aimed_at(call: Call, address: u64, count: u64) -> Call {
  [descriptor, _, _, flags, peer, peer_size] = call.arguments
  Call { ..call, arguments: [descriptor, address, count, flags, peer, peer_size] }
}

data Piece { address: u64, size: u64 }

// Returns none if they can't be read. The address is only right for a call that has a buffer.
fn pieces_of(thread: Int, call: Call, kind: Form) -> List<Piece>? {
  [_, address, count, _, _, _] = call.arguments
  match kind {
    :counted(at) => [Piece { address, size: call.arguments[at] }]
    :vector => pieces_at(thread, address, count)
    :message => pieces_at(
      thread,
      try Ptrace.peek(thread, address +% 16),
      try Ptrace.peek(thread, address +% 24),
    )
    :opaque => none
  }
}

// Reads `count` of struct iovec.
fn pieces_at(thread: Int, address: u64, count: u64) -> List<Piece>? {
  var pieces = List<Piece>()
  for at in 0..count {
    entry = address +% 16 *% at
    pieces.push(Piece {
      address: try Ptrace.peek(thread, entry),
      size: try Ptrace.peek(thread, entry +% 8),
    })
  }

  pieces
}
