fn after_reading(bytes_read: Int, input_size: Size, usage: Usage = Usage { opens: 1 }) -> Verdict {
  judge(Facts { usage, bytes_read, input_size, is_left_moved: false })
}

expect after_reading(10, 10) == :accept
expect after_reading(0, 0) == :accept
expect after_reading(9, 10) == :quit_early
expect after_reading(0, 0, Usage { opens: 0 }) == :quit_early

// Every byte was read in these, but not as it would have been from a file.
expect after_reading(10, 10, Usage { opens: 2 }) == :misused(:reopened)
expect after_reading(10, 10, Usage { opens: 1, opened_to_write: true }) == :misused(:wants_to_write)
expect after_reading(10, 10, Usage { opens: 1, has_gaps: true }) == :misused(:went_unseen)
expect after_reading(10, 10, Usage { opens: 1, was_moved_meanwhile: true }) == :misused(:moved)

fn after_moving(bytes_read: Int, opens: Int) -> Verdict {
  judge(Facts { usage: Usage { opens }, bytes_read, input_size: 10, is_left_moved: true })
}

// A move is the reason only if there's no other.
expect after_moving(10, opens: 1) == :misused(:moved)
expect after_moving(9, opens: 1) == :quit_early
expect after_moving(10, opens: 2) == :misused(:reopened)

// A command that's slow to open the pipe, or to finish, is left alone.
expect Usage { opens: each(0, 1) }.misuse() is none
