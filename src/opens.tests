import ./inotify { closed_after_reading, closed_after_writing, details_changed, opened }

const on_pipe = 1
const on_own_folder = 2
const on_command_folder = 3

fn usage_after(events: List<Event>) -> Usage {
  var tally = Tally {
    pipe_watch: on_pipe,
    own_folder_watch: on_own_folder,
    command_folder_watch: on_command_folder,
    file_name: "input".bytes,
  }

  for event in events { tally.add(event) }
  tally.usage()
}

fn event(id: Int, mask: u32, name: Str = "") -> List<Event> {
  [Event { watch: id, mask, name: name.bytes }]
}

fn through(folder: Int, mask: u32) -> List<Event> {
  event(folder, mask, if folder == on_own_folder { "pipe" } else { "input" }) + event(on_pipe, mask)
}

type Action =
  | command_opens
  | mode_is_changed
  | adapter_reads
  | adapter_writes
  | folder_is_listed
  | sidecar_is_saved

fn events_of(actions: [Action]) -> List<Event> {
  actions.flat_map(action => match action {
    :command_opens => through(on_command_folder, opened)
    :mode_is_changed => through(on_command_folder, details_changed)
    :adapter_reads => through(on_own_folder, opened) + through(on_own_folder, closed_after_reading)
    :adapter_writes => through(on_own_folder, opened) + through(on_own_folder, closed_after_writing)
    :folder_is_listed => event(on_own_folder, opened | inotify.is_about_folder)
    :sidecar_is_saved => event(on_command_folder, opened, "input.index")
      + event(on_command_folder, closed_after_writing, "input.index")
  })
}

test "only the command's opens of the pipe are counted" (actions: List<Action>) {
  expect usage_after(events_of(actions))
    == Usage { opens: actions.count(action => action is :command_opens) }
}

test "any use of another name shows" (before: List<Action>, after: List<Action>) {
  use = each(
    event(on_pipe, each(details_changed, opened, closed_after_reading, inotify.moved)),
    event(on_command_folder, opened, "input.old") + event(on_pipe, opened),
    event(on_command_folder, inotify.moved),
  )

  expect usage_after(events_of(before) + use + events_of(after)).was_moved_meanwhile
}

test "two opens that were merged are found by their closes" {
  close = through(on_command_folder, closed_after_reading)
  expect usage_after(through(on_command_folder, opened) + close + close) == Usage { opens: 2 }
}

expect usage_after(
  through(on_command_folder, opened) + through(on_command_folder, closed_after_writing)
) == Usage { opens: 1, opened_to_write: true }

expect usage_after(event(-1, inotify.overflowed)) == Usage { has_gaps: true }
