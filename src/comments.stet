// What people wrote in a record: its comments, and the details that say whose game it was.
import ./encoding { Encoding }
import ./properties { find_text }
import ./sgf
import ./sgf_text { Escaped, escape, join }

// A node can hold only one of these verdicts, and games may disagree, so they're kept as words.
table verdict(name: Str) -> Str? {
  "BM" => "Bad move."
  "DO" => "Doubtful move."
  "IT" => "Interesting move."
  "TE" => "Good move."
  "GB" => "Good for Black."
  "GW" => "Good for White."
  "DM" => "Even position."
  "UC" => "Unclear position."
  "HO" => "Key position."
  else => none
}

// SGF gives a verdict no value, or a number for emphasis. Some programs put other things there.
fn is_emphasis(value: [u8]) -> Bool { value.trim().all(byte => byte.is_digit()) }

spec fn has_text(value: [u8]) -> Bool {
  any byte in value { not byte.is_digit() and not byte.is_space() }
}

// Whether a value is something that a person wrote, and has to be kept.
spec fn is_comment(name: Str, value: [u8]) -> Bool {
  if name is "C" | "GC" | "N" { return not value.is_empty() }
  verdict(name) is not none and has_text(value)
}

// Whether these include each of the node's comments, byte for byte.
pub spec fn has_comments_of(comments: [Escaped], node: sgf.Node) -> Bool {
  every property in node.properties {
    every value in property.values {
      not is_comment(property.name, value) or any comment in comments { comment.bytes == value }
    }
  }
}

fn read_verdict(values: [[u8]], words: Str, written_in: Encoding) -> List<Escaped> {
  claim if written_in is :utf_8 {
    every value in values {
      not has_text(value) or any comment in result { comment.bytes == value }
    }
  }

  var said = List<Escaped>(), has_words = false
  for value in values {
    if not is_emphasis(value) {
      said.push(written_in.decode(value))
    } else if not has_words {
      said.push(escape(words))
      has_words = true
    }
  }

  said
}

// A node's name and the comment on the whole game count as comments too.
pub fn read_comments(node: sgf.Node, written_in: Encoding) -> List<Escaped> {
  claim if written_in is :utf_8 { has_comments_of(result, node) }

  var comments = List<Escaped>()
  for property in node.properties {
    if verdict(property.name) is some(words) {
      comments.append(read_verdict(property.values, words, written_in))
    }

    if property.name is not "C" | "GC" | "N" { continue }
    for value in property.values {
      if not value.is_empty() { comments.push(written_in.decode(value)) }
    }
  }

  comments
}

// Returns the first value on the main line that's filled in.
pub fn read_detail(tree: sgf.Tree, name: Str, written_in: Encoding) -> Escaped? {
  written_in.decode(try find_text(tree.lines[0].nodes, name))
}

// Returns a title such as "club.sgf #2, Ann vs Bo, 2026-05-01", with Black's name first.
pub fn read_title(tree: sgf.Tree, source: Str, written_in: Encoding) -> Escaped {
  var parts: List<Escaped> = [escape(source)]
  black = read_detail(tree, "PB", written_in)
  white = read_detail(tree, "PW", written_in)
  if black is not none or white is not none {
    parts.push(join([black else escape("?"), white else escape("?")], " vs "))
  }

  if read_detail(tree, "DT", written_in) is some(date) { parts.push(date) }
  join(parts, ", ")
}
