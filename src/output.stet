// Decides what --out may replace, and sends the tree there. It's checked before any record is read,
// since they may be typed at a terminal, and its contents are checked again as the tree is saved.
import file_changes { Snapshot }
import file_details
import io
import ./saved_trees { are_only_saved_trees }
import ./sources { Source }

// What a file that isn't empty may hold, and still be replaced.
pub type Replaceable = nothing | saved_trees | anything

// If --out couldn't be checked, nothing may be saved. That isn't a refusal, so the records'
// problems are listed before the error is.
pub type Permission = may_replace(Replaceable) | unchecked(io.Error)

// Why --out has to be kept as it is.
pub table Refusal | message: LogLine {
  input           | "--out is one of the inputs, so even --force won't replace it"
  filled          | "--out names a file that isn't empty; --force replaces it"
}

// How --out is among the inputs.
type Role = not_an_input | named | in_a_folder

// `other` is a stream, a pipe or a device, or else something that can't be saved to, like a folder.
type Target = missing | empty_file | filled_file | other

// As for any new file, the umask narrows this.
const usual_mode = 0o666

fn is_descriptor(name: [u8]) -> Bool {
  number = name.strip_prefix("/dev/fd/") else name.strip_prefix("/proc/self/fd/")
  name == "/dev/stdout" or name == "/dev/stderr" or number?.to_u64() is not none
}

// A stream such as /dev/stdout may be redirected to a file, but a save never replaces that file.
fn is_stream(out: Path) -> Bool {
  if is_descriptor(out.display()) { return true }
  is_link = io.stat_no_follow(out)?.kind == :link
  is_link and is_descriptor(file_details.link_target(out))
}

fn look_at(out: Path) -> Target {
  // Except behind a stream, an ordinary file is never taken for something else.
  claim if succeeds and result is :other {
    is_stream(out) returned true
      or (last io.stat(path) returned some(stat) and path == out and stat.kind is not :file)
  }

  if is_stream(out) { return :other }
  stat = io.stat(out) else return :missing
  if stat.kind is not :file { return :other }
  if stat.size == 0 { :empty_file } else { :filled_file }
}

// A file that can't be read may hold a game.
fn has_only_saved_trees(out: Path) -> Bool {
  if look_at(out) is not :filled_file { return false }
  contents = io.read(out) catch _ { return false }
  are_only_saved_trees(contents)
}

fn is_standard_input(out: Path, inputs: [Source]) -> Bool {
  if not io.is_same_file("/dev/stdin", out) { return false }

  // If standard input isn't read, it may share a device with the output, as a terminal does.
  inputs.is_empty() or io.stat("/dev/stdin")?.kind == :file
}

// Whether the system has said that an input isn't the file at `out`.
spec fn is_another_file(source: Source, out: Path) -> Bool {
  any io.is_same_file(input, output) returned is_same {
    not is_same and input == source.path and output == out
  }
}

fn find_role(out: Path, inputs: [Source]) -> Role {
  claim if succeeds and result is not :named {
    every source in inputs {
      source.kind is :problem(_)
        or (not source.is_argument and result is :in_a_folder)
        or is_another_file(source, out)
    }
  }

  var role = Role.not_an_input
  for input in inputs {
    is_same = io.is_same_file(input.path, out) catch e {
      if input.kind is :problem(_) { continue }  // It will be listed with the others.
      fail e
    }

    if is_same and input.is_argument { return :named }
    if is_same { role = :in_a_folder }
  }

  role
}

// An input is never replaced, unless it was only found in a folder and holds only saved trees. That
// takes --force, as any other file with contents does.
fn replaceable_or_refuse(out: Path, inputs: [Source], is_forced: Bool) -> Replaceable {
  if is_standard_input(out, inputs) { fail Refusal.input }
  match find_role(out, inputs) {
    :named => fail Refusal.input
    :in_a_folder => {
      if not has_only_saved_trees(out) { fail Refusal.input }
      if is_forced { :saved_trees } else { fail Refusal.filled }
    }
    :not_an_input => {
      // This looks even with --force, so that a bad path is found before the tree is made.
      is_filled = look_at(out) is :filled_file
      if is_forced { :anything } else if is_filled { fail Refusal.filled } else { :nothing }
    }
  }
}

// Fails with a Refusal if --out has to be kept.
pub fn permit_or_refuse(out: Path?, inputs: [Source], is_forced: Bool) -> Permission {
  // Only --force lets a file be replaced.
  claim if succeeds and result is :may_replace(replaceable) and not is_forced {
    replaceable is :nothing
  }

  // Unless the system has said that an input is another file, it's only replaced if it was found in
  // a folder, and then only as a saved tree. A problem stops the run anyway.
  claim if succeeds and result is :may_replace(replaceable) and out is some(path) {
    every source in inputs {
      source.kind is :problem(_)
        or (not source.is_argument and replaceable is not :anything)
        or is_another_file(source, path)
    }
  }

  path = out else return :may_replace(:nothing)
  replaceable = replaceable_or_refuse(path, inputs, is_forced) catch io.Error(error) {
    return :unchecked(error)
  }

  :may_replace(replaceable)
}

// Returns false, and saves nothing, if the file has changed since it was looked at.
fn save_if_unchanged(expected: Snapshot, out: Path, text: Str) -> Bool {
  expected.replace_if_unchanged(out, text, usual_mode) catch io.Error { reason: :changed, .. } {
    return false
  }

  true
}

// The file was missing or empty, but another program may have filled it since.
fn save_in_place_of_nothing(expected: Snapshot, out: Path, text: Str) {
  if not save_if_unchanged(expected, out, text) { fail Refusal.filled }
}

// It looks again if the file changes, as when another run has just saved its own tree. A file that
// has gained a game is an input like any other.
fn save_in_place_of_saved_trees(out: Path, text: Str) {
  loop {
    found = file_changes.snapshot(out)
    if found.bytes is some(contents) and not are_only_saved_trees(contents) { fail Refusal.input }
    if save_if_unchanged(found, out, text) { return }
  }
}

// Saves all of the text or none, or prints it if there's no `out`. Fails with a Refusal if the
// file now holds more than may be replaced.
pub fn write(out: Path?, text: Str, replaceable: Replaceable) {
  // It only saves to an ordinary file if that's still missing, empty, or what may be replaced.
  claim before io.save_or_print(path, _) {
    path == out
      and (replaceable is :anything
        or out is none
        or (last look_at(seen) returned :other and out == seen))
  }

  claim before Snapshot.replace_if_unchanged(expected, path, _, _) {
    path == out
      and if expected.bytes is some(contents) and not contents.is_empty() {
        replaceable is :saved_trees and are_only_saved_trees(contents)
      }
  }

  claim never uses files except [files.read, io.save_or_print, Snapshot.replace_if_unchanged]
  claim never uses Stdout except [io.save_or_print]

  if replaceable is not :anything and out is some(path) {
    if replaceable is :saved_trees { return save_in_place_of_saved_trees(path, text) }
    match look_at(path) {
      :missing => return save_in_place_of_nothing(Snapshot { bytes: none }, path, text)
      :empty_file => return save_in_place_of_nothing(Snapshot { bytes: [] }, path, text)
      :filled_file => fail Refusal.filled
      :other => {}
    }
  }

  io.save_or_print(out, add => add(text))
}

expect is_descriptor(each("/dev/stdout", "/dev/stderr", "/dev/fd/3", "/proc/self/fd/1"))
expect not is_descriptor(each("/dev/shm/a.sgf", "/dev/fd/3/a.sgf", "/dev/fd/", "dev/stdout"))
