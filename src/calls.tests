const minus_one: u64 = 0xffff_ffff_ffff_ffff

fn aim(abi: Abi, number: u32, arguments: [u64; 6]) -> Target {
  :at(target) = Call { abi: abi.code, number, arguments }.aim() else panic("it's not a batch")
  target
}

test "lseek is a seek unless it moves zero bytes from the current position" {
  (abi, number): (Abi, u32) = each((:x86_64, 8), (:i386, 19), (:arm64, 62))
  offset: u64 = each(0, 1, minus_one)
  whence: u64 = each(0, 1, 2, 3, 4, 99)
  expect aim(abi, number, [5, offset, whence, 7, 7, 7])
    == if offset == 0 and whence == 1 { :nothing } else { :descriptor(5) }
}

// The system looks at all 64 bits of an offset, but at only 32 of a descriptor or a starting point.
expect aim(:x86_64, 8, [5, 1 << 32, 1, 0, 0, 0]) == :descriptor(5)
expect aim(:x86_64, 8, [(1 << 32) + 5, 0, 0, 0, 0, 0]) == :descriptor(5)
expect aim(:x86_64, 8, [5, 0, (1 << 32) + 1, 0, 0, 0]) == :nothing

// _llseek has its offset in two halves.
expect aim(:i386, 140, [5, 0, 0, 99, 1, 0]) == :nothing
expect aim(:i386, 140, [5, 1, 0, 99, 1, 0]) == :descriptor(5)
expect aim(:i386, 140, [5, 0, 0, 99, 0, 0]) == :descriptor(5)

// preadv2, sendfile and splice can also just read on.
expect aim(:x86_64, 327, [5, 99, 1, minus_one, 0, 0]) == :nothing
expect aim(:x86_64, 327, [5, 99, 1, each(0, 0xffff_ffff), 0, 0]) == :descriptor(5)
expect aim(:x86_64, 40, [1, 5, 0, 9, 0, 0]) == :nothing
expect aim(:x86_64, 40, [1, 5, 99, 9, 0, 0]) == :descriptor(5)
expect aim(:x86_64, 275, [5, 0, 1, 99, 9, 0]) == :nothing
expect aim(:x86_64, 275, [5, 99, 1, 0, 9, 0]) == :descriptor(5)

// A child that won't be traced, and a ring that /proc has no name for.
expect aim(:x86_64, 56, [0x120_0011, 0, 0, 0, 0, 0]) == :nothing
expect aim(:x86_64, 56, [0x80_0700, 0, 0, 0, 0, 0]) == :unknown
expect aim(:x86_64, 426, [0, 0, 1, 0x11, 0, 0]) == :nothing
expect aim(:x86_64, 426, [0, 1, 1, 0x11, 0, 0]) == :unknown

// A plain read, and calls of x32 and of 32-bit Arm.
expect aim(:x86_64, 0, [5, 99, 9, 0, 0, 0]) == :nothing
expect aim(:x86_64, 0x4000_0008, [5, 0, 0, 0, 0, 0]) == :unknown
expect Call { abi: 0x4000_0028, number: 19, arguments: [0; 6] }.aim() == :at(:unknown)
