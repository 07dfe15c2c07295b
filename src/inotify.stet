// Linux's inotify, which inotify.c calls. The standard library's Watch doesn't report that a file
// was opened, and that's the event that this program needs.

import glue

// These are from <sys/inotify.h>.
pub const details_changed: u32 = 0x4  // such as its mode, or how many names it has
pub const closed_after_writing: u32 = 0x8
pub const closed_after_reading: u32 = 0x10
pub const opened: u32 = 0x20
pub const moved: u32 = 0x800  // the watched file or folder itself
pub const overflowed: u32 = 0x4000
pub const is_about_folder: u32 = 0x4000_0000

// `name` is empty unless the event is about something in a watched folder.
pub data Event { watch: Int, mask: u32, name: List<u8> = [] }

pub fn Event.has(self, flag: u32) -> Bool { (@mask & flag) != 0 }

pub foreign type Queue

pub port Inotify {
  Queue.open() -> Queue fails glue.LibraryError

  // Returns the number that the path's events will have as their `watch`.
  Queue.watch(self, path: [u8], mask: u32) -> Int fails glue.LibraryError

  // Returns the events since the last call, without waiting.
  Queue.take_events(self) -> List<Event> fails glue.LibraryError
}
