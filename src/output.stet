// Sends the tree where --out says, and replaces no file's contents unless that's allowed.
import file_changes { Snapshot }
import file_details
import io
import ./saved_trees { are_only_saved_trees }

// `other` is a stream, a pipe or a device, or else something that can't be saved to, like a folder.
pub type Target = missing | empty_file | filled_file | other

// What a file that isn't empty may hold, and still be replaced.
pub type Replaceable = nothing | saved_trees | anything

// The file has contents, and it mayn't be replaced.
pub data Occupied {}

// As for any new file, the umask narrows this.
const usual_mode = 0o666

fn is_descriptor(name: [u8]) -> Bool {
  number = name.strip_prefix("/dev/fd/") else name.strip_prefix("/proc/self/fd/")
  name == "/dev/stdout" or name == "/dev/stderr" or number?.to_u64() is not none
}

// A stream such as /dev/stdout may be redirected to a file, but a save never replaces that file.
fn is_stream(out: Path) -> Bool {
  if is_descriptor(out.display()) { return true }
  is_link = io.stat_no_follow(out)?.kind == :link
  is_link and is_descriptor(file_details.link_target(out))
}

pub fn look_at(out: Path) -> Target {
  // Except behind a stream, an ordinary file is never taken for something else.
  claim if succeeds and result is :other {
    is_stream(out) returned true
      or (last io.stat(path) returned some(stat) and path == out and stat.kind is not :file)
  }

  if is_stream(out) { return :other }
  stat = io.stat(out) else return :missing
  if stat.kind is not :file { return :other }
  if stat.size == 0 { :empty_file } else { :filled_file }
}

// A file that can't be read may hold a game.
pub fn has_only_saved_trees(out: Path) -> Bool {
  contents = io.read(out) catch _ { return false }
  are_only_saved_trees(contents)
}

// Another program may have filled the file since it was looked at.
fn save_in_place_of(expected: Snapshot, out: Path, text: Str) {
  expected.replace_if_unchanged(out, text, usual_mode) catch io.Error { reason: :changed, .. } {
    fail Occupied {}
  }
}

// It looks again if the file changes, as when another run has just saved its own tree.
fn save_in_place_of_saved_trees(out: Path, text: Str) {
  loop {
    found = file_changes.snapshot(out)
    if found.bytes is some(contents) and not are_only_saved_trees(contents) { fail Occupied {} }
    save_in_place_of(found, out, text) catch Occupied(_) { continue }
    return
  }
}

// Saves all of the text or none, or prints it if there's no `out`.
pub fn write(out: Path?, text: Str, replaceable: Replaceable) {
  // It only saves to an ordinary file if that's still missing, empty, or what may be replaced.
  claim before io.save_or_print(path, _) {
    path == out
      and (replaceable is :anything
        or out is none
        or (last look_at(seen) returned :other and out == seen))
  }

  claim before Snapshot.replace_if_unchanged(expected, path, _, _) {
    path == out
      and if expected.bytes is some(contents) and not contents.is_empty() {
        replaceable is :saved_trees and are_only_saved_trees(contents)
      }
  }

  claim never uses files except [files.read, io.save_or_print, Snapshot.replace_if_unchanged]
  claim never uses Stdout except [io.save_or_print]

  if replaceable is not :anything and out is some(path) {
    if replaceable is :saved_trees { return save_in_place_of_saved_trees(path, text) }
    match look_at(path) {
      :missing => return save_in_place_of(Snapshot { bytes: none }, path, text)
      :empty_file => return save_in_place_of(Snapshot { bytes: [] }, path, text)
      :filled_file => fail Occupied {}
      :other => {}
    }
  }

  io.save_or_print(out, add => add(text))
}

expect is_descriptor(each("/dev/stdout", "/dev/stderr", "/dev/fd/3", "/proc/self/fd/1"))
expect not is_descriptor(each("/dev/shm/a.sgf", "/dev/fd/3/a.sgf", "/dev/fd/", "dev/stdout"))
