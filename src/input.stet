// Standard input, and the copy of it on disk. This is the only module that reads standard input, so
// no byte can be taken from it without being saved.

import io
import system
import ./interruption

pub type Input {
  copy_file: io.File,
  pub readonly size: Size = 0,
  pub readonly is_complete: Bool = false,
  pub readonly so_far: ProofOnly<List<u8>> = proof_only([]),
}
  claim @size == @so_far.size

pub fn Input.new(copy_path: Path) -> Input { Input { copy_file: io.create_new(copy_path, none) } }

// After `:interrupted`, which is a cancel or a time limit, nothing has been read.
pub type Next = chunk(List<u8>) | ended | interrupted

// Returns the next chunk, once it's in the copy.
pub fn Input.next(edit self) -> Next {
  // Whatever is taken from standard input is added to the copy, or the call fails.
  claim Stdin.read.calls.size <= 1
  claim every Stdin.read returned answer {
    if succeeds and answer is :ok(bytes) { result == :chunk(bytes) }
  }

  claim if succeeds and result is :chunk(bytes) {
    io.File.write_at(at: old @size, data: bytes) returned _ and @size == old @size + bytes.size
  }

  claim if succeeds {
    @so_far == if result is :chunk(bytes) { old @so_far + bytes } else { old @so_far }
  }

  claim if succeeds and result is not :chunk(_) { @size == old @size }

  // Only the real end counts as the end, and not an error or an interruption.
  claim if @is_complete { old @is_complete or Stdin.read returned :closed }
  claim if succeeds and result is :ended { @is_complete }

  // Ctrl-C ends the producer too, so an end only counts if no signal had come once it was read.
  claim if @is_complete { old @is_complete or interruption.check returned _ }
  claim before interruption.check { Stdin.read returned :closed }

  if @is_complete { return :ended }
  match Stdin.read(1 << 16) {
    :ok(bytes) => {
      @copy_file.write_at(@size, bytes)
      @size += bytes.size
      @so_far = proof_only(@so_far + bytes)
      :chunk(bytes)
    }
    :closed => {
      interruption.check()
      @is_complete = true
      :ended
    }
    :timed_out | :canceled => :interrupted
    :failed(reason) => fail read_error(reason)
    :malformed => fail read_error(:other)
  }
}

fn read_error(reason: system.FsError) -> io.Error { io.Error { path: "standard input", reason } }

pub fn Input.save_rest(edit self) {
  claim if succeeds { @is_complete }

  while not @is_complete {
    if @next() is :interrupted { fail read_error(:canceled) }
  }
}

// Some disks only report a failed write here.
pub fn Input.close(take self) {
  proved require @is_complete
  claim if succeeds { io.File.close returned _ }

  (take @copy_file).close()
}
