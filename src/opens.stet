// Counts how often the command opens and closes the pipe.
//
// The pipe has two names, each in a folder of its own: one for the command, and one for the
// adapter. The system reports each open or close first to the folder that was used, and then to the
// pipe. So the command's events are the pipe's less those of the adapter's folder, even if the
// command renames the pipe. inotify merges equal events that are next to each other, and the events
// of the command's folder keep the pipe's apart.
//
// Nothing does that for any other name, so the count can't be trusted once the pipe has had one.
// That shows as an event of the pipe that came through neither folder, as making a hard link,
// removing it or opening it does.
//
// Two processes in lockstep can still have both their opens and their closes merged. So where the
// system offers fanotify, that counts the opens too. Each count can only be too low.

import io
import system
import unix
import ./evidence { Usage }
import ./fanotify { OpenLog }
import ./inotify { Event, Queue }

type Tally {
  pipe_watch: Int,
  own_folder_watch: Int,
  command_folder_watch: Int,
  file_name: List<u8>,
  opens: Int = 0,
  closes: Int = 0,
  closes_after_writing: Int = 0,
  logged_opens: Int = 0,
  strays: Int = 0,  // the pipe's events, less those that came through its two names
  saw_rename: Bool = false,
  has_gaps: Bool = false,
}

fn Tally.add(edit self, event: Event) {
  if event.has(inotify.overflowed) { @has_gaps = true }
  if event.has(inotify.moved) { @saw_rename = true }
  if event.has(inotify.is_about_folder) { return }

  if event.watch == @pipe_watch { @strays += 1 }
  if @is_through_a_name(event) { @strays -= 1 }

  change = if event.watch == @pipe_watch {
    1
  } else if event.watch == @own_folder_watch {
    -1
  } else {
    0
  }

  if event.has(inotify.opened) { @opens += change }
  if event.has(inotify.closed_after_reading | inotify.closed_after_writing) { @closes += change }
  if event.has(inotify.closed_after_writing) { @closes_after_writing += change }
}

fn Tally.is_through_a_name(self, event: Event) -> Bool {
  event.watch == @own_folder_watch
    or (event.watch == @command_folder_watch and event.name == @file_name)
}

// How many of `events` have one of the `flags` and are the command's.
spec fn Tally.count_in(self, events: [Event], flags: u32) -> Int {
  events.count(event => is_on(event, @pipe_watch, flags))
    - events.count(event => is_on(event, @own_folder_watch, flags) and event.watch != @pipe_watch)
}

spec fn is_on(event: Event, id: Int, flags: u32) -> Bool {
  event.watch == id and (event.mask & flags) != 0 and is_about_file(event)
}

spec fn Tally.strays_in(self, events: [Event]) -> Int {
  events.count(event => is_about_file(event) and event.watch == @pipe_watch)
    - events.count(event => is_about_file(event) and @is_through_a_name(event))
}

spec fn is_about_file(event: Event) -> Bool { (event.mask & inotify.is_about_folder) == 0 }

// Whether this is `earlier` with `events` counted.
spec fn Tally.follows(self, earlier: Tally, events: [Event]) -> Bool {
  any_close = inotify.closed_after_reading | inotify.closed_after_writing
  @pipe_watch == earlier.pipe_watch
    and @own_folder_watch == earlier.own_folder_watch
    and @command_folder_watch == earlier.command_folder_watch
    and @file_name == earlier.file_name
    and @strays == earlier.strays + earlier.strays_in(events)
    and @saw_rename
      == (earlier.saw_rename or events.any(event => (event.mask & inotify.moved) != 0))
    and @opens == earlier.opens + earlier.count_in(events, inotify.opened)
    and @closes == earlier.closes + earlier.count_in(events, any_close)
    and @closes_after_writing
      == earlier.closes_after_writing + earlier.count_in(events, inotify.closed_after_writing)
    and @has_gaps
      == (earlier.has_gaps or events.any(event => (event.mask & inotify.overflowed) != 0))
}

fn Tally.usage(self) -> Usage {
  // Only fanotify counts an open that the command makes through the adapter's own name.
  counted = max(@opens, @closes)
  Usage {
    opens: max(counted, @logged_opens),
    opened_to_write: @closes_after_writing > 0,
    has_gaps: @has_gaps,
    was_moved_meanwhile: @saw_rename or @strays > 0 or @logged_opens > counted,
  }
}

pub type OpenCounter { queue: Queue, log: OpenLog?, tally: Tally }

pub fn OpenCounter.start(
  pipe: Path,
  own_folder: Path,
  command_folder: Path,
  file_name: Str,
) -> OpenCounter {
  queue = Queue.open()
  tally = Tally {
    pipe_watch: watch(queue, pipe),
    own_folder_watch: watch(queue, own_folder),
    command_folder_watch: watch(queue, command_folder),
    file_name: system.raw_name_bytes(file_name),
  }

  OpenCounter { queue, log: start_log(pipe), tally }
}

fn start_log(pipe: Path) -> OpenLog? {
  name = system.raw_name_bytes(io.real_path(pipe))
  OpenLog.start(name) catch _ { return none }
}

fn watch(queue: Queue, path: Path) -> Int {
  mask = inotify.opened | inotify.closed_after_reading | inotify.closed_after_writing
    | inotify.details_changed | inotify.moved
  queue.watch(system.raw_name_bytes(io.real_path(path)), mask)
}

fn OpenCounter.catch_up(edit self) {
  // Every event is counted, and nothing else is.
  claim Queue.take_events.calls.size <= 1
  claim if succeeds {
    any Queue.take_events returned events { @tally.follows(old @tally, events) }
  }

  claim if succeeds and @log is none { @tally.logged_opens == old @tally.logged_opens }
  claim if succeeds and @log is not none {
    any OpenLog.take_openers returned openers {
      any Process.pid returned own_id {
        @tally.logged_opens == old @tally.logged_opens + openers.count(opener => opener != own_id)
      }
    }
  }

  events = @queue.take_events()
  for at, event in events {
    invariant @tally.follows(old @tally, events[..at])
      and @tally.logged_opens == old @tally.logged_opens

    @tally.add(event)
  }

  if @log is some(log) {
    own_id = Process.pid()
    @tally.logged_opens += log.take_openers().count(opener => opener != own_id)
  }
}

pub fn OpenCounter.usage(edit self) -> Usage {
  claim if succeeds {
    any Queue.take_events returned events { @tally.follows(old @tally, events) }
  }

  // The opens are the highest of three counts, since each can only be too low.
  claim if succeeds {
    counts = [@tally.opens, @tally.closes, @tally.logged_opens]
    counts.has(result.opens)
      and counts.all(count => count <= result.opens)
      and result.opened_to_write == (@tally.closes_after_writing > 0)
      and result.has_gaps == @tally.has_gaps
      and result.was_moved_meanwhile
        == (@tally.saw_rename
          or @tally.strays > 0
          or result.opens > max(@tally.opens, @tally.closes))
  }

  @catch_up()
  @tally.usage()
}

// Whether the command has the pipe open now.
pub fn OpenCounter.is_open(edit self) -> Bool {
  @catch_up()
  @tally.opens > @tally.closes
}
