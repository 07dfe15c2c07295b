fn ring_with(request: Str) -> Text {
  "pos:\t0\nflags:\t02000002\nSQEs:\t1\n    0: {request}, rw_flags:0x1, buf_index:0 user_data:0\nCQEs:\t0\n"
}

const on = "18446744073709551615"

test "a waiting request is a seek if it reads at an offset" {
  (request, target): (Text, Target) = each(
    ("opcode:READ, fd:7, flags:0, off:0, addr:0x10", :descriptor(7)),
    ("opcode:READV, fd:7, flags:14, off:9, addr:0x10", :descriptor(7)),
    ("opcode:READ_FIXED, fd:7, flags:0, off:9, addr:0x10", :descriptor(7)),
    ("opcode:READ, fd:7, flags:1, off:{on}, addr:0x10", :nothing),
    ("opcode:WRITE, fd:7, flags:0, off:9, addr:0x10", :nothing),
    ("opcode:SPLICE, fd:7, flags:0, off:9, addr:0xffffffffffffffff", :nothing),
    ("opcode:SPLICE, fd:7, flags:0, off:{on}, addr:0x0", :unknown),
    ("opcode:READ, fd:7, flags:1, off:0, addr:0x10", :unknown),
    ("opcode:22, fd:7, flags:0, off:0, addr:0x10", :unknown),
    ("opcode:READ, fd:7", :unknown),
  )

  expect targets_in(ring_with(request)) == [target]
}

expect targets_in("SQEs:\t0\nCQEs:\t0\n").is_empty()

// The requests aren't listed, or not all of them.
expect targets_in("pos:\t0\nflags:\t02000002\n") == [:unknown]
expect targets_in("SQEs:\t1\nCQEs:\t0\n") == [:unknown]
