// Standard input, and the copy of it on disk. This is the only module that reads standard input, so
// no byte can be taken from it without being saved.

import io
import system

pub type Input {
  copy_file: io.File,
  pub readonly size: Size = 0,
  pub readonly is_complete: Bool = false,
}

pub fn Input.new(copy_path: Path) -> Input { Input { copy_file: io.create_new(copy_path, none) } }

// Returns the next chunk once it's in the copy, or none at the end of the input. A call that's
// canceled or times out loses nothing.
pub fn Input.next(edit self) -> List<u8>? {
  if @is_complete { return none }
  chunk = io.read_stdin_chunk() else {
    @is_complete = true
    return none
  }

  @copy_file.write_at(@size, chunk)
  @size += chunk.size
  chunk
}

// Saves the rest of the input, closes the copy, and returns its size.
pub fn Input.finish(take self) -> Size {
  while not @is_complete { _ = @next() }
  Input { copy_file, size, .. } = take self
  copy_file.close()
  size
}
