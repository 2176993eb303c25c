// Finds the files that the command line stands for, by putting each folder's records in its place.
import cli
import io
import system

// A file has no Stat if it's missing, and reading it will say so. A folder has nothing to read,
// since its records are sources of their own.
pub type Kind = file(system.Stat?) | folder | problem(Text)

// The name is what the tree and the messages call it. What isn't an argument was found in a folder.
pub data Source { name: Text, path: Path, kind: Kind, is_argument: Bool }

fn is_hidden(name: Str) -> Bool { name.starts_with(".") }

fn is_record_name(name: Str) -> Bool { name.lower_ascii().ends_with(".sgf") }

// Returns none for what's passed over.
fn entry_kind(name: Str, path: Path) -> Kind? {
  claim if io.stat failed _ or io.stat_no_follow failed _ { result is some(:problem(_)) }

  if is_hidden(name) { return none }
  entry = io.stat_no_follow(path) catch e { return :problem("{e.reason}") }
  if entry?.kind == :folder { return :folder }
  if not is_record_name(name) { return none }

  target = io.stat(path) catch e { return :problem("{e.reason}") }
  match target?.kind {
    some(:file) | none => :file(target)
    some(:folder) => none  // This is a link to one.
    else => :problem("it's a pipe, a socket or a device")
  }
}

fn Source.entry(self, name: Str) -> Source? {
  // A link's file may be outside the folder, as it may be if the link is named.
  inside: Path = "{@path}/{name}"
  path = inside.any_links()
  kind = try entry_kind(name, path)
  slash = if @name.ends_with("/") { "" } else { "/" }
  Source { name: "{@name}{slash}{name}", path, kind, is_argument: false }
}

// Returns the folder's records and its problems, in the order of their paths. This doesn't use
// `io.walk`, which gives up on a folder if any entry can't be looked up, even a hidden one.
fn search(top: Source) -> List<Source> {
  // A folder never stands for nothing in silence, and nor does one below it that can't be read.
  claim not result.is_empty()
  claim every source in result { source.kind is not :folder }
  claim if io.stat failed _ or io.stat_no_follow failed _ or io.list_names failed _ {
    result.any(source => source.kind is :problem(_))
  }

  var found = List<Source>(), waiting: List<Source> = [top]
  while waiting.pop() is some(folder) {
    names = io.list_names(folder.path) catch e {
      found.push(Source { ..folder, kind: :problem("{e.reason}") })
      continue
    }

    for name in names {
      entry = folder.entry(name) else continue
      if entry.kind is :folder { waiting.push(entry) } else { found.push(entry) }
    }
  }

  if found.is_empty() { return [Source { ..top, kind: :problem("no .sgf files") }] }

  // A name that isn't UTF-8 has stand-ins for its bytes, which would sort elsewhere.
  found.sorted_by(source => system.raw_name_bytes(source.name))
}

fn argument_kind(path: Path) -> Kind {
  claim if io.stat failed _ { result is :problem(_) }

  target = io.stat(path) catch e { return :problem("{e.reason}") }
  if target?.kind == :folder { :folder } else { :file(target) }
}

pub fn find(arguments: [cli.File]) -> List<Source> {
  // What's given is always used, whatever its name.
  claim every argument in arguments {
    result.any(source => source.path == argument.path() and source.is_argument)
  }

  // No record or problem that's found in a folder is dropped.
  claim every search(_) returned found {
    every source in found { result.has(source) }
  }

  // If anything can't be looked at, there's a problem to list.
  claim if io.stat failed _ or io.stat_no_follow failed _ or io.list_names failed _ {
    result.any(source => source.kind is :problem(_))
  }

  var sources = List<Source>()
  for argument in arguments {
    path = argument.path()
    given = Source { name: argument.text(), path, kind: argument_kind(path), is_argument: true }
    sources.push(given)
    if given.kind is :folder { sources.append(search(given)) }
  }

  sources
}

expect is_record_name(each("a.sgf", "a.SGF", "a.b.sGf", "a..sgf"))
expect not is_record_name(each("sgf", "asgf", "a.sgf.bak", "a.sgfx"))
