// The text between SGF's square brackets, in which a backslash escapes the byte after it. Text from
// a record is never unescaped, so it's written back exactly as it was.

// Whether this can stand between brackets: it neither closes them early nor escapes the closing
// one.
pub spec fn is_escaped(text: [u8]) -> Bool {
  if text.size == 0 { return true }
  if text[0] == '\\' { return text.size >= 2 and is_escaped(text[2..]) }
  text[0] != ']' and is_escaped(text[1..])
}

// Returns the position of the bracket that closes a value, given what follows its opening bracket.
pub fn find_closing_bracket(input: [u8]) -> Size? {
  claim if result is some(end) { end < input.size }

  // A value ends at a bracket that isn't escaped, and at no other byte.
  claim every end in 0..input.size {
    (result == end) == (input[end] == ']' and is_escaped(input[..end]))
  }

  var at = 0
  while at < input.size {
    invariant 0 <= at
    invariant every end in 0..input.size {
      (input[end] == ']' and is_escaped(input[..end]))
        == (at <= end and input[end] == ']' and is_escaped(input[at..end]))
    }

    if input[at] == ']' { return at }
    at += if input[at] == '\\' { 2 } else { 1 }
  }

  none
}

expect find_closing_bracket(`]`) == 0
expect find_closing_bracket(`a\]b]c]`) == 4
expect find_closing_bracket(`a\\]b]`) == 3
expect find_closing_bracket(each("", `a\]`, `a\`)) is none
