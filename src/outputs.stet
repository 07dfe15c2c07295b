// The files and folders that the user says the command creates. Many tools refuse to overwrite an
// output, or add to it, so what a rejected attempt left there would spoil the rerun.

import io
import system
import ./trees

// `folder` is the one that `path` is in.
pub data Output { path: Path, folder: Path }

pub data MissingFolder { folder: Text }

// An output whose name was free before the command first ran.
pub type NewOutput { output: Output, folder_before: io.Stat }

// The folder has to exist already. Otherwise a path that's free now, such as new/../map, could come
// to lead to one of the user's files.
pub fn NewOutput.if_free(output: Output) -> NewOutput? {
  folder_before = io.stat(output.folder) else fail MissingFolder { folder: output.folder.display() }
  if io.exists(output.path) { return none }
  NewOutput { output, folder_before }
}

// Does nothing if the path now leads into another folder, as when a link on the way has changed.
pub fn NewOutput.remove(self) {
  if io.stat(@output.folder) is some(folder) and folder.is_same_file(@folder_before) {
    trees.remove(@output.path)
  }
}
