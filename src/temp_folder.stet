// What becomes of the temporary folder. The adapter takes out what a rejected attempt made there,
// and in the end the input. So a file that's still there is the user's, or the accepted attempt's.

import io
import system { FileTime }
import tasks
import unix
import ./ages
import ./trees { Valuable }

// Takes out all that's new in `scratch`, apart from the path `spared` below it.
pub fn drop_attempt(scratch: Path, spared: Str?) {
  sweep(scratch, (below, _) => some(below) != spared)
}

// Takes out what has one of the input's `names`, and the copy under any name. The copy has been
// kept open since before the command started, so that no new file can have got its inode number.
pub fn drop_input(scratch: Path, names: [Text], take open_copy: io.File) {
  identity = identify(open_copy)
  sweep(scratch, (below, file) => {
    file.kind is not :folder and (names.has(below) or identity == some((file.device, file.inode)))
  })
}

// This closes the file, since NFS doesn't remove one that's open.
fn identify(take file: io.File) -> (Int, Int)? {
  found = file.stat() catch _ { return none }
  (found.device, found.inode)
}

// A file or a folder of the user's stays, with all that's in it. So does what can't be removed,
// which mustn't cost the user a result.
fn sweep(scratch: Path, is_unwanted: fn(Str, unix.Metadata) -> Bool) {
  start = creation_time(scratch)
  var unwanted = List<Text>()
  trees.search(scratch, (below, file) => {
    if is_older(scratch, below, start) { return :skip }
    if is_unwanted(below, file) { unwanted.push(below) }
    :enter
  }) catch _ {}

  trees.remove_each(scratch, unwanted.reversed()) catch _ {}
}

// Removes `scratch`, or sets it aside. `with_temp_folder` alone would leave read-only folders. It
// tries again after a failure here, and says what it had to leave.
pub fn clear(scratch: Path, was_accepted: Bool) {
  claim trees.remove(scratch) called or trees.set_aside(scratch, _) called
  claim before trees.remove(path) {
    identical(path, scratch)
      and last holds_users_file(scratch) returned false
      and if was_accepted { last may_hold_result(scratch) returned false }
  }

  claim before trees.set_aside(path, _) {
    identical(path, scratch)
      and (holds_users_file(scratch) returned true
        or (was_accepted and may_hold_result(scratch) returned true))
  }

  // An accepted attempt's work goes only with the whole folder, and a result never without a word.
  claim if was_accepted { trees.remove_each never called }
  claim trees.set_aside never called or Log.line called

  tasks.uncanceled(forever, () => {
    if holds_users_file(scratch) {
      if not was_accepted { drop_attempt(scratch, none) }
      set_aside(scratch, :older)
    } else if was_accepted and may_hold_result(scratch) {
      set_aside(scratch, :result)
    } else {
      trees.remove(scratch) catch _ {}
    }
  })
}

fn set_aside(scratch: Path, valuable: Valuable) {
  trees.set_aside(scratch, valuable) catch e {
    Log.line("pipe-it-anyway: {scratch} has {valuable.words}, which is lost: can't move {e}")
  }
}

// Whether the command has moved something into `scratch` that's older than it. What can't be looked
// at isn't shown to be older.
fn holds_users_file(scratch: Path) -> Bool {
  start = creation_time(scratch) else return false
  ages.has_older(scratch, start, :only_names) catch _ { false }
}

// A hard link to a file of the user's isn't a result, since the command didn't write that file.
fn may_hold_result(scratch: Path) -> Bool {
  start = creation_time(scratch)
  var found = false
  trees.search(scratch, (below, file) => {
    found = file.kind is :file and file.size > 0 and not is_older(scratch, below, start)
    if found { :stop } else { :enter }
  }) catch _ {
    return true
  }

  found
}

fn creation_time(scratch: Path) -> FileTime? {
  ages.creation_time(scratch) catch _ { none }
}

fn is_older(scratch: Path, below: Str, start: FileTime?) -> Bool {
  time = start else return false
  ages.is_older("{scratch.display()}/{below}", time) catch _ { false }
}
