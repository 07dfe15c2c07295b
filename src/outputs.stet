// The files and folders that the user says the command creates. Many tools refuse to overwrite an
// output, or add to it, so what a rejected attempt left there would spoil the rerun.

import io
import system { FileTime }
import ./ages
import ./trees

// `folder` is the one that `path` is in.
pub data Output { path: Path, folder: Path }

// A slash at the end is dropped. With it, the path couldn't name a link or a file to be removed.
pub fn Output.named(typed: Setting) -> Output {
  folder = typed.parent_folder()
  name = typed.split_settings("/").last_where(part => not part.is_empty())
  path = if name is some(last) and last != "." and last != ".." {
    folder.join_path(last)
  } else {
    typed
  }

  Output { path: "{path}", folder: "{folder}" }
}

pub data MissingFolder { folder: Text }

// An output whose name was free before the command first ran, which was just after `start`.
pub type NewOutput { pub readonly output: Output, folder_before: io.Stat, start: FileTime }

// The folder has to exist already. Otherwise a path that's free now, such as new/../map, could come
// to lead to one of the user's files.
fn NewOutput.if_free(output: Output, start: FileTime) -> NewOutput? {
  claim if succeeds {
    (result is not none) == (io.exists(output.path) returned false)
  }

  claim if succeeds and result is some(new) {
    identical(new.output, output)
      and new.start == start
      and io.stat(output.folder) returned some(new.folder_before)
  }

  folder_before = io.stat(output.folder) else fail MissingFolder { folder: output.folder.display() }
  if io.exists(output.path) { return none }
  NewOutput { output, folder_before, start }
}

// Those of `outputs` whose names are free now.
pub fn find_new(outputs: [Output]) -> List<NewOutput> {
  claim if succeeds {
    every new in result {
      was_free(new) and is_among(new, outputs) and ages.dividing_time returned new.start
    }
  }

  if outputs.is_empty() { return [] }

  start = ages.dividing_time()
  var found = List<NewOutput>()
  for output in outputs {
    if NewOutput.if_free(output, start) is some(new) { found.push(new) }
  }

  found
}

pub spec fn was_free(new: NewOutput) -> Bool { io.exists(new.output.path) returned false }

pub spec fn is_among(new: NewOutput, outputs: [Output]) -> Bool {
  outputs.any(named => identical(named, new.output))
}

// Frees the path for the rerun. Does nothing if it now leads into another folder, as when a link on
// the way has changed.
pub fn NewOutput.clear(self) {
  claim before trees.remove(path) { @was_found_at(path) and @was_searched(has_older: false) }
  claim before trees.set_aside(path, _) { @was_found_at(path) and @was_searched(has_older: true) }

  // Nothing is removed once the system has shown something that's older than the command.
  claim before trees.remove { not ages.saw_older(@start) }

  if io.stat(@output.folder) is some(folder) and folder.is_same_file(@folder_before) {
    if ages.has_older(@output.path, @start, :everything) {
      trees.set_aside(@output.path, :older)
    } else {
      trees.remove(@output.path)
    }
  }
}

spec fn NewOutput.was_found_at(self, path: Path) -> Bool {
  identical(path, @output.path) and any io.stat(folder) returned found {
    identical(folder, @output.folder) and found is some(now) and now.is_same_file(@folder_before)
  }
}

spec fn NewOutput.was_searched(self, has_older: Bool) -> Bool {
  any ages.has_older(path, time, scope) returned answer {
    identical(path, @output.path)
      and time == @start
      and scope is :everything
      and answer == has_older
  }
}
