// Standard input, and the copy of it on disk. This is the only module that reads standard input, so
// no byte can be taken from it without being counted, and saved if the input fits under the cap.

import io
import system
import ./cap { Cap }
import ./interruption

pub type Input {
  copy_file: io.File,
  pub readonly cap: Cap?,
  pub readonly size: Size = 0,
  pub readonly is_complete: Bool = false,
  pub readonly so_far: ProofOnly<List<u8>> = proof_only([]),
}
  claim @size == @so_far.size
  claim every method { @cap == old @cap }

pub fn Input.new(copy_path: Path, cap: Cap?) -> Input {
  Input { copy_file: io.create_new(copy_path, none), cap }
}

// Whether all that has been read is in the copy. Once this is false, it stays false.
pub fn Input.fits(self) -> Bool { @has_room_for(0) }

fn Input.has_room_for(self, count: Size) -> Bool {
  @cap is not some(cap) or @size + count <= cap.bytes
}

// After `:interrupted`, which is a cancel or a time limit, nothing has been read.
pub type Next = chunk(List<u8>) | ended | interrupted

// Returns the next chunk, once it's in the copy if there's room for it.
pub fn Input.next(edit self) -> Next {
  // Whatever is taken from standard input is returned, and added to the copy unless that would
  // pass the cap, or the call fails.
  claim Stdin.read.calls.size <= 1
  claim every Stdin.read returned answer {
    if succeeds and answer is :ok(bytes) { result == :chunk(bytes) }
  }

  claim if succeeds and result is :chunk(bytes) {
    @size == old @size + bytes.size
      and ((@cap is some(cap) and @size > cap.bytes)
        or io.File.write_at(at: old @size, data: bytes) returned _)
  }

  claim if succeeds {
    @so_far == if result is :chunk(bytes) { old @so_far + bytes } else { old @so_far }
  }

  claim if succeeds and result is not :chunk(_) { @size == old @size }

  // The copy never reaches beyond the cap, and loses nothing while the input is within it.
  claim before io.File.write_at(_, at, data) {
    if (old @cap) is some(cap) { at + data.size <= cap.bytes }
  }

  claim before io.File.resize(_, size) {
    size == 0
      and any Stdin.read returned answer {
        answer is :ok(bytes) and (old @cap) is some(cap) and old @size + bytes.size > cap.bytes
      }
  }

  // Only the real end counts as the end, and not an error or an interruption.
  claim if @is_complete { old @is_complete or Stdin.read returned :closed }
  claim if succeeds and result is :ended { @is_complete }

  // Ctrl-C ends the producer too, so an end only counts if no signal had come once it was read.
  claim if @is_complete { old @is_complete or interruption.check returned _ }
  claim before interruption.check { Stdin.read returned :closed }

  if @is_complete { return :ended }
  match Stdin.read(1 << 16) {
    :ok(bytes) => {
      if @has_room_for(bytes.size) {
        @copy_file.write_at(@size, bytes)
      } else if @fits() {
        // A part is no use to a rerun, and the held output may need its room. If it can't be
        // emptied, it's still within the cap, and mustn't cost a command that streams its result.
        @copy_file.resize(0) catch _ {}
      }

      @size += bytes.size
      @so_far = proof_only(@so_far + bytes)
      :chunk(bytes)
    }
    :closed => {
      interruption.check()
      @is_complete = true
      :ended
    }
    :timed_out | :canceled => :interrupted
    :failed(reason) => fail read_error(reason)
    :malformed => fail read_error(:other)
  }
}

fn read_error(reason: system.FsError) -> io.Error { io.Error { path: "standard input", reason } }

// Reads to the end, or until the input is larger than both the cap and `count`. What's left then
// may be endless, and can neither be saved nor make the input's size `count`.
pub fn Input.read_beyond(edit self, count: Int) {
  claim if succeeds { @is_complete or (not @fits() and @size > count) }

  while not @is_complete and (@fits() or @size <= count) {
    if @next() is :interrupted { fail read_error(:canceled) }
  }
}

// A file is needed, and the input is larger than the cap.
pub data OverCap {}

pub fn Input.save_rest(edit self) {
  claim if succeeds { @is_complete and @fits() }
  claim if fails OverCap(_) { @cap is some(cap) and @size > cap.bytes }

  @read_beyond(0)
  if not @fits() { fail OverCap {} }
}

// Some disks only report a failed write here.
pub fn Input.close(take self) {
  proved require @is_complete and @fits()
  claim if succeeds { io.File.close returned _ }

  (take @copy_file).close()
}
