// The system calls that write, and whether one has returned before it wrote everything.

import ./calls { Abi, Call }
import ./ptrace { Ptrace }

// EINTR. A write to a socket that has a time limit fails with it, if it hasn't yet sent a byte.
const interrupted = -4

// How a call says how much to write: by the argument at this position, or by an array of struct
// iovec, which may be in a struct msghdr. An opaque call may always have had more.
type Form = counted(Int) | vector | message | opaque

table form(abi: Abi, number: u32) -> Form? {
  :x86_64 | 1 or 18 or 44            => :counted(2)  // write, pwrite and sendto
  :x86_64 | 40                       => :counted(3)  // sendfile
  :x86_64 | 275 or 326               => :counted(4)  // splice and copy_file_range
  :x86_64 | 20 or 296 or 328         => :vector      // writev, pwritev and pwritev2
  :x86_64 | 46                       => :message     // sendmsg
  :x86_64 | 209 or 307               => :opaque      // io_submit and sendmmsg
  :i386   | 4 or 181 or 369 or 102   => :opaque      // The same, in this order, and socketcall.
  :i386   | 187 or 239 or 313 or 377 => :opaque
  :i386   | 146 or 334 or 379        => :opaque
  :i386   | 370 or 248 or 345        => :opaque
  :arm64  | 64 or 68 or 206          => :opaque
  :arm64  | 71 or 76 or 285          => :opaque
  :arm64  | 66 or 70 or 287          => :opaque
  :arm64  | 211 or 2 or 269          => :opaque
  _       | _                        => none
}

// Whether the stopped `thread`, whose `call` has `returned` this, may have written only a part. The
// system itself repeats any other write that was interrupted before its first byte.
pub fn may_be_short(thread: Int, call: Call, returned: Int) -> Bool {
  claim if call.abi == 0xc000_003e and call.number == 1 {
    result == (returned == -4 or 0 < returned < call.arguments[2])
  }

  abi = Abi.all.first_where(known => known.code == call.abi) else return false
  kind = form(abi, call.number) else return false
  if returned <= 0 { return returned == interrupted }
  size = size_of(thread, call, kind) else return true
  returned < size
}

fn size_of(thread: Int, call: Call, kind: Form) -> i128? {
  [_, address, count, _, _, _] = call.arguments
  pieces = match kind {
    :counted(at) => return i128(call.arguments[at])
    :vector => try pieces_at(thread, address, count)
    :message => try pieces_at(
      thread,
      try Ptrace.peek(thread, address +% 16),
      try Ptrace.peek(thread, address +% 24),
    )
    :opaque => return none
  }

  pieces.sum(piece => i128(piece.size))
}

data Piece { address: u64, size: u64 }

// Reads `count` of struct iovec, or returns none if they can't be read.
fn pieces_at(thread: Int, address: u64, count: u64) -> List<Piece>? {
  var pieces = List<Piece>()
  for at in 0..count {
    entry = address +% 16 *% at
    pieces.push(Piece {
      address: try Ptrace.peek(thread, entry),
      size: try Ptrace.peek(thread, entry +% 8),
    })
  }

  pieces
}
