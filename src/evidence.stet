// The rules that decide between accepting the attempt with a pipe, and rerunning with a file. They
// aren't told the time or the exit code, since neither says whether the pipe worked.

// What counts against a first attempt. With `:lost_track`, the tracer couldn't rule out a seek in
// the pipe or a short write.
pub type Evidence = misused(Misuse) | quit_early | complained | seeked | lost_track

// The evidence that the pipe itself gives. With `:went_unseen`, some reports of its use were lost.
//
// The input is `:moved` if it's renamed, deleted, replaced or given another hard link. No one look
// shows all of that in time, so there are three:
// - `Pipe.is_moved_now` looks at its name while the command runs, and stops one that might hang.
// - `Pipe.is_left_moved` looks once the command has ended, and also finds a link that it has kept.
// - `Usage.was_moved_meanwhile` comes from the system's reports, and finds what was undone again.
pub type Misuse = reopened | wants_to_write | moved | went_unseen

pub table Evidence.message(self) -> LogLine {
  :quit_early                           => "the command quit without reading all of the input"
  :complained                           => "the command complained about seeking"
  :seeked                               => "the command tried to seek in the pipe"
  :misused(:reopened)                   => "the command opened the pipe again"
  :misused(:wants_to_write)             => "the command opened the pipe for writing"
  :misused(:moved)                      => "the command moved or linked its input"
  :misused(:went_unseen) or :lost_track => "the system lost track of how the pipe was used"
}

// What the command has done with the pipe so far. After a move, `opens` may be too low.
pub data Usage {
  opens: Int = 0,
  opened_to_write: Bool = false,
  has_gaps: Bool = false,
  was_moved_meanwhile: Bool = false,
}

// Returns the reason to stop a command that's still running, if there is one.
pub fn Usage.misuse(self) -> Misuse? {
  claim (result is none) == (@opens <= 1 and not @opened_to_write and not @has_gaps)

  // A file would start again at its first byte. The pipe gives the rest of the data, or blocks.
  if @opens > 1 { return :reopened }
  if @opened_to_write { return :wants_to_write }
  if @has_gaps { return :went_unseen }
  none
}

// What's known once the command has ended, and the input is complete or is already more than it
// read. `bytes_read` counts what the command took out of the pipe, which can be less than was put
// in.
pub data Facts { usage: Usage, bytes_read: Int, input_size: Size, is_left_moved: Bool }

pub type Verdict = accept | quit_early | misused(Misuse)

pub fn judge(facts: Facts) -> Verdict {
  // An answer that came from a part of the data is never believed.
  claim if result is :accept {
    facts.bytes_read == facts.input_size and facts.usage.opens == 1
  }

  // Nor is a command that may have kept the pipe, in the belief that it holds the data.
  claim if result is :accept { not facts.is_left_moved }

  // Nor one that may have opened it again through another name.
  claim if result is :accept { not facts.usage.was_moved_meanwhile }

  // A command that read the data once, from start to end, is run twice for nothing else.
  claim if facts.usage == Usage { opens: 1 } and facts.bytes_read == facts.input_size {
    result == if facts.is_left_moved { :misused(:moved) } else { :accept }
  }

  // A verdict against it names something that it did.
  claim match result {
    :accept => true
    :quit_early => facts.usage.opens < 1 or facts.bytes_read != facts.input_size
    :misused(:reopened) => facts.usage.opens > 1
    :misused(:wants_to_write) => facts.usage.opened_to_write
    :misused(:went_unseen) => facts.usage.has_gaps
    :misused(:moved) => facts.is_left_moved or facts.usage.was_moved_meanwhile
  }

  if facts.usage.misuse() is some(misuse) { return :misused(misuse) }

  // Even for an empty input the pipe has to be opened, or the command may have just refused it.
  if facts.usage.opens != 1 or facts.bytes_read != facts.input_size { return :quit_early }
  if facts.is_left_moved or facts.usage.was_moved_meanwhile { :misused(:moved) } else { :accept }
}
