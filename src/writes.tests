fn call(number: u32, count: u64, flags: u64 = 0) -> Call {
  Call { abi: Abi.x86_64.code, number, arguments: [7, 1000, count, flags, 0, 0] }
}

// The address of each byte, in the order that they're written.
fn addresses(pieces: [Piece]) -> List<u64> {
  var found = List<u64>()
  for piece in pieces {
    for offset in 0..piece.size { found.push(piece.address + offset) }
  }

  found
}

type Small = u8 where it < 4

test "wherever a writev stops, it goes on from the next byte" (sizes: List<Small>) {
  pieces = List.filled_by(sizes.size, at => Piece { address: u64(at * 10), size: sizes[at] })
  whole = addresses(pieces)
  for written in 0..whole.size {
    next =
      rest_of(call(writev, u64(pieces.size)), pieces, u64(written)) else panic("it can be split")
    [_, address, count, _, _, _] = next.arguments
    if next.number == writev {
      first = Int((address - 1000) / 16)
      expect addresses(pieces[first..first + Int(count)]) == whole[written..]
    } else {
      part = addresses([Piece { address, size: count }])
      expect next.number == write and count > 0 and part == whole[written..written + part.size]
    }
  }
}

// MSG_OOB would mark a byte in the middle, and no call could have written all of 2 GiB.
expect shortfall(1, call(sendto, 9, flags: 1), 5) == :unknown
expect shortfall(1, call(write, 1 << 31), 5) == :unknown

// These are ERESTARTSYS, which the system repeats by itself, and a read.
expect shortfall(1, call(write, 9), -512) == :nothing
expect shortfall(1, call(0, 9), 5) == :nothing
