// Counts how often the command opens and closes the pipe.
//
// The pipe has two names, each in a folder of its own: one for the command, and one for the
// adapter. The system reports each open or close first to the folder that was used, and then to the
// pipe. So the command's events are the pipe's less those of the adapter's folder, even if the
// command renames the pipe. The command's folder is watched only because inotify merges equal
// events that are next to each other, and that folder's events keep the pipe's apart.

import io
import system
import ./evidence { Usage }
import ./inotify { Event, Queue }

type Tally {
  pipe_watch: Int,
  own_folder_watch: Int,
  opens: Int = 0,
  closes: Int = 0,
  closes_after_writing: Int = 0,
  has_gaps: Bool = false,
}

fn Tally.add(edit self, event: Event) {
  if event.has(inotify.overflowed) { @has_gaps = true }
  if event.has(inotify.is_about_folder) { return }

  change = if event.watch == @pipe_watch {
    1
  } else if event.watch == @own_folder_watch {
    -1
  } else {
    0
  }

  if event.has(inotify.opened) { @opens += change }
  if event.has(inotify.closed_after_reading | inotify.closed_after_writing) { @closes += change }
  if event.has(inotify.closed_after_writing) { @closes_after_writing += change }
}

fn Tally.usage(self) -> Usage {
  Usage {
    // Two opens at the same instant can still be merged, and then their closes show them.
    opens: max(@opens, @closes),
    opened_to_write: @closes_after_writing > 0,
    has_gaps: @has_gaps,
  }
}

pub type OpenCounter { queue: Queue, tally: Tally }

pub fn OpenCounter.start(pipe: Path, own_folder: Path, command_folder: Path) -> OpenCounter {
  queue = Queue.open()
  _ = watch(queue, command_folder)
  tally = Tally { pipe_watch: watch(queue, pipe), own_folder_watch: watch(queue, own_folder) }
  OpenCounter { queue, tally }
}

fn watch(queue: Queue, path: Path) -> Int {
  mask = inotify.opened | inotify.closed_after_reading | inotify.closed_after_writing
  queue.watch(system.raw_name_bytes(io.real_path(path)), mask)
}

fn OpenCounter.catch_up(edit self) {
  for event in @queue.take_events() { @tally.add(event) }
}

pub fn OpenCounter.usage(edit self) -> Usage {
  @catch_up()
  @tally.usage()
}

// Whether the command has the pipe open now.
pub fn OpenCounter.is_open(edit self) -> Bool {
  @catch_up()
  @tally.opens > @tally.closes
}
