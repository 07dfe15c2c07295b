// The temporary folder: where each thing in it is, and what becomes of it.
//
// The adapter takes out what a rejected attempt made there, and in the end the input. So a file
// that's still there is the user's, or the accepted attempt's.

import io
import system { FileTime }
import tasks
import unix
import ./ages
import ./cap { Cap }
import ./input { Input }
import ./pipe { PipeNames }
import ./trees { Valuable }

pub type Suffix = Text where not it.contains("/"), "can't have a slash"

// `open_copy` is never read. It's kept open from before the command starts, so that no new file can
// get the copy's inode number, by which `drop_input` knows the copy under any name.
pub type TempFolder {
  pub readonly path: Path,
  pub readonly copy_name: Path,
  pipe_names: PipeNames,
  open_copy: io.File,
}

// Starts the copy of the input in `path`, an empty private folder that the caller has to `clear`.
pub fn TempFolder.set_up(path: Path, suffix: Suffix, cap: Cap?) -> (TempFolder, Input) {
  // Each attempt finds the input in a folder of its own, so that the rerun can't find what the
  // first one saved beside it, such as an index.
  file_name = "input{suffix}"
  copy_folder: Path = "{path}/file"
  pipe_folder: Path = "{path}/pipe"
  own_folder: Path = "{path}/own"
  copy_name: Path = "{copy_folder}/{file_name}"
  pipe_names = PipeNames {
    file_name,
    folder: pipe_folder,
    name: "{pipe_folder}/{file_name}",
    own_folder,
    own_name: "{own_folder}/pipe",
  }

  io.make_folders(copy_folder, durable: false)
  input = Input.new(copy_name, cap)
  (TempFolder { path, copy_name, pipe_names, open_copy: io.open(copy_name) }, input)
}

// Makes the pipe's two folders, and returns the names that it's to have in them.
pub fn TempFolder.make_room_for_pipe(self) -> PipeNames {
  io.make_folders(@pipe_names.folder, durable: false)
  io.make_folders(@pipe_names.own_folder, durable: false)
  @pipe_names
}

// Takes out all that's new, apart from the copy.
pub fn TempFolder.drop_attempt(self) {
  spared = @copy_name.display()
  sweep(@path, (name, _) => name != spared)
}

// Takes out what has one of the input's names, and the copy under any name.
pub fn TempFolder.drop_input(take self) {
  names = [@copy_name.display(), @pipe_names.name.display(), @pipe_names.own_name.display()]
  identity = identify(take @open_copy)
  sweep(@path, (name, file) => {
    file.kind is not :folder and (names.has(name) or identity == some((file.device, file.inode)))
  })
}

// This closes the file, since NFS doesn't remove one that's open.
fn identify(take file: io.File) -> (Int, Int)? {
  found = file.stat() catch _ { return none }
  (found.device, found.inode)
}

// `is_unwanted` is given each file's whole name. A file or a folder of the user's stays, with all
// that's in it. So does what can't be removed, which mustn't cost the user a result.
fn sweep(scratch: Path, is_unwanted: fn(Str, unix.Metadata) -> Bool) {
  start = creation_time_if_known(scratch)
  var unwanted = List<Text>()
  trees.search(scratch, (below, file) => {
    name = whole_name(scratch, below)
    if is_known_to_be_older(name, start) { return :skip }
    if is_unwanted(name, file) { unwanted.push(below) }
    :enter
  }) catch _ {}

  trees.remove_each(scratch, unwanted.reversed()) catch _ {}
}

// Removes `scratch`, or sets it aside. `with_temp_folder` alone would leave read-only folders. It
// tries again after a failure here, and says what it had to leave.
pub fn clear(scratch: Path, was_accepted: Bool) {
  claim trees.remove(scratch) called or trees.set_aside(scratch, _) called
  claim before trees.remove(path) {
    identical(path, scratch)
      and last holds_users_file(scratch) returned false
      and if was_accepted { last may_hold_result(scratch) returned false }
  }

  claim before trees.set_aside(path, _) {
    identical(path, scratch)
      and (holds_users_file(scratch) returned true
        or (was_accepted and may_hold_result(scratch) returned true))
  }

  // An accepted attempt's work goes only with the whole folder, and a result never without a word.
  claim if was_accepted { trees.remove_each never called }
  claim trees.set_aside never called or Log.line called

  tasks.uncanceled(forever, () => {
    if holds_users_file(scratch) {
      if not was_accepted { sweep(scratch, (_, _) => true) }
      set_aside_or_warn(scratch, :older)
    } else if was_accepted and may_hold_result(scratch) {
      set_aside_or_warn(scratch, :result)
    } else {
      trees.remove(scratch) catch _ {}
    }
  })
}

fn set_aside_or_warn(scratch: Path, valuable: Valuable) {
  trees.set_aside(scratch, valuable) catch e {
    Log.line("pipe-it-anyway: {scratch} has {valuable.words}, which is lost: can't move {e}")
  }
}

// Whether the command has moved something into `scratch` that's older than it. What can't be looked
// at isn't shown to be older.
fn holds_users_file(scratch: Path) -> Bool {
  start = creation_time_if_known(scratch) else return false
  ages.has_older(scratch, start, :except_hard_linked) catch _ { false }
}

// A hard link to a file of the user's isn't a result, since the command didn't write that file.
fn may_hold_result(scratch: Path) -> Bool {
  start = creation_time_if_known(scratch)
  var found = false
  trees.search(scratch, (below, file) => {
    found = file.kind is :file
      and file.size > 0
      and not is_known_to_be_older(whole_name(scratch, below), start)
    if found { :stop } else { :enter }
  }) catch _ {
    return true
  }

  found
}

fn creation_time_if_known(scratch: Path) -> FileTime? {
  ages.creation_time(scratch) catch _ { none }
}

fn is_known_to_be_older(name: Str, start: FileTime?) -> Bool {
  time = start else return false
  ages.is_older(name, time) catch _ { false }
}

fn whole_name(scratch: Path, below: Str) -> Text { "{scratch.display()}/{below}" }
