// The text between SGF's square brackets, in which a backslash escapes the byte after it. Text from
// a record is kept with its escapes, so it's written back exactly as it was.

// Whether this can stand between brackets: it neither closes them early nor escapes the closing
// one.
pub spec fn is_escaped(text: [u8]) -> Bool {
  if text.size == 0 { return true }
  if text[0] == '\\' { return text.size >= 2 and is_escaped(text[2..]) }
  text[0] != ']' and is_escaped(text[1..])
}

// Returns the position of the bracket that closes a value, given what follows its opening bracket.
pub fn find_closing_bracket(input: [u8]) -> Size? {
  claim if result is some(end) { end < input.size }

  // A value ends at a bracket that isn't escaped, and at no other byte.
  claim every end in 0..input.size {
    (result == end) == (input[end] == ']' and is_escaped(input[..end]))
  }

  var at = 0
  while at < input.size {
    invariant every end in 0..input.size {
      (input[end] == ']' and is_escaped(input[..end]))
        == (at <= end and input[end] == ']' and is_escaped(input[at..end]))
    }

    if input[at] == ']' { return at }
    at += if input[at] == '\\' { 2 } else { 1 }
  }

  none
}

// Text that's safe to write between brackets.
pub type Escaped { pub readonly bytes: List<u8> }
  claim is_escaped(@bytes)

// Takes text that already has its escapes, or returns none if they aren't right.
pub fn Escaped.of(text: [u8]) -> Escaped? {
  claim if is_escaped(text) { result is some(kept) and kept.bytes == text } else { result is none }

  closed = text + [']']
  if find_closing_bracket(closed) == text.size { Escaped { bytes: text } } else { none }
}

pub fn escape(plain: [u8]) -> Escaped {
  claim result.bytes
    == plain.flat_map(byte => if byte is ']' | '\\' { ['\\', byte] } else { [byte] })

  var bytes = List<u8>()
  for byte in plain {
    piece: List<u8> = if byte is ']' | '\\' { ['\\', byte] } else { [byte] }
    proof joined_text_is_escaped(bytes, piece)
    bytes.extend(piece)
  }

  Escaped { bytes }
}

// Returns a value's text as a viewer shows it. A line break after a backslash is dropped.
pub fn unescape(value: [u8]) -> List<u8> {
  var plain = List<u8>(), rest = value
  loop {
    (before, after) = rest.cut('\\')
    plain.extend(before)
    rest = after else return plain
    match rest {
      ['\r', '\n', ..] | ['\n', '\r', ..] => rest = rest[2..]
      [byte, ..] => {
        if byte is not '\r' | '\n' { plain.push(byte) }
        rest = rest[1..]
      }
      [] => panic("a value doesn't escape its closing bracket")
    }
  }
}

pub fn Escaped.add(edit self, more: Escaped) {
  claim @bytes == old @bytes + more.bytes

  proof joined_text_is_escaped(@bytes, more.bytes)
  @bytes.extend(more.bytes)
}

pub fn join(parts: [Escaped], separator: Str) -> Escaped {
  // Each part comes through byte for byte.
  claim every part in parts { result.bytes.contains(part.bytes) }
  claim if parts.size == 1 { result == parts[0] }
  claim if parts.size > 1 {
    result.bytes.starts_with(parts[0].bytes + escape(separator).bytes)
  }

  var joined = Escaped { bytes: [] }
  for index, part in parts {
    invariant every done in parts[..index] { joined.bytes.contains(done.bytes) }
    invariant if index == 0 { joined.bytes.size == 0 }
    invariant if index == 1 { joined == parts[0] }
    invariant if index > 1 {
      joined.bytes.starts_with(parts[0].bytes + escape(separator).bytes)
    }

    if index > 0 { joined.add(escape(separator)) }
    joined.add(part)
  }

  joined
}

proof fn joined_text_is_escaped(first: [u8], second: [u8]) {
  require is_escaped(first), is_escaped(second)

  claim is_escaped(first + second)

  if first.size > 0 {
    joined_text_is_escaped(first[if first[0] == '\\' { 2 } else { 1 }..], second)
  }
}

expect find_closing_bracket(`]`) == 0
expect find_closing_bracket(`a\]b]c]`) == 4
expect find_closing_bracket(`a\\]b]`) == 3
expect find_closing_bracket(each("", `a\]`, `a\`)) is none

expect escape(`a[1]\b`).bytes == `a[1\]\\b`.bytes
expect unescape(`a[1\]\\\b`) == `a[1]\b`.bytes
expect unescape("a\\{each("\n", "\r", "\r\n", "\n\r")}b\nc") == "ab\nc".bytes
expect Escaped.of(each(`a]`, `a\`, `a\\]`)) is none
expect join([escape("a]"), escape(""), escape("b")], "]").bytes == `a\]\]\]b`.bytes
