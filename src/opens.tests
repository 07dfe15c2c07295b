import ./inotify { closed_after_reading, closed_after_writing, opened }

const on_pipe = 1
const on_own_folder = 2
const on_command_folder = 3

fn usage_after(events: List<(Int, u32)>) -> Usage {
  var tally = Tally { pipe_watch: on_pipe, own_folder_watch: on_own_folder }
  for (id, mask) in events { tally.add(Event { watch: id, mask }) }
  tally.usage()
}

fn through(folder: Int, mask: u32) -> List<(Int, u32)> { [(folder, mask), (on_pipe, mask)] }

type Action = command_opens | adapter_reads | adapter_writes | folder_is_listed | sidecar_is_saved

test "only the command's opens of the pipe are counted" (actions: List<Action>) {
  events = actions.flat_map(action => match action {
    :command_opens => through(on_command_folder, opened)
    :adapter_reads => through(on_own_folder, opened) + through(on_own_folder, closed_after_reading)
    :adapter_writes => through(on_own_folder, opened) + through(on_own_folder, closed_after_writing)
    :folder_is_listed => [(on_own_folder, opened | inotify.is_about_folder)]
    :sidecar_is_saved => [(on_command_folder, opened), (on_command_folder, closed_after_writing)]
  })

  expect usage_after(events) == Usage { opens: actions.count(action => action is :command_opens) }
}

test "two opens that were merged are found by their closes" {
  close = through(on_command_folder, closed_after_reading)
  expect usage_after(through(on_command_folder, opened) + close + close) == Usage { opens: 2 }
}

expect usage_after([(on_pipe, opened), (on_pipe, closed_after_writing)])
  == Usage { opens: 1, opened_to_write: true }

expect usage_after([(-1, inotify.overflowed)]) == Usage { has_gaps: true }
