// Output that's held back until its attempt has been accepted.

import file_changes
import io
import net
import system
import unix

// One stream. Its file has no name, so dropping this discards it.
pub type Held { file: io.File }

pub fn Held.new(folder: Path) -> Held { Held { file: file_changes.create_unnamed(folder) } }

// Saves all that comes from `stream`, and shows each chunk to `inspect`.
pub fn Held.collect<E>(self, stream: net.ConnId, inspect: fn([u8]) fails E) {
  claim if succeeds {
    last Net.read(stream) returned :closed
      and after Net.read(_, chunk, _) returned :ok(_) { io.File.add(_, chunk) returned _ }
  } except [inspect]

  var chunk = List<u8>()
  loop {
    chunk.clear()
    match Net.read(stream, edit chunk, 1 << 16) {
      :ok(_) => {
        @file.add(chunk)
        inspect(chunk)
      }
      :closed => return
      :timed_out | :canceled => fail @file.error(:canceled)
      :malformed => fail @file.error(:other)
    }
  }
}

pub data HeldOutput { output: Held, errors: Held }

pub fn HeldOutput.new(folder: Path) -> HeldOutput {
  HeldOutput { output: Held.new(folder), errors: Held.new(folder) }
}

// The errors go first, so that they're seen even if the output's reader quits early.
pub fn HeldOutput.release(self) {
  @errors.file.read_with(chunk => {
    _ = Stderr.write(chunk)  // If this fails, there's nowhere left to say so.
  })

  @output.file.read_with(chunk => io.write_stdout(chunk))
}
