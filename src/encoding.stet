// Finds a record's encoding, and converts its text to UTF-8, since one tree can only have one.
import ./properties { find_property }
import ./sgf { Problem }
import ./sgf_text { Escaped }

// An unknown encoding is read as Windows-1252, which may garble it.
pub type Encoding = utf_8 | windows_1252 | unknown

// These are spelled without punctuation. Text that's said to be Latin-1 is often Windows-1252,
// which has printable characters in place of some unused control codes.
const western_names: List<Text> = ["iso88591", "latin1", "windows1252", "cp1252"]

// What Windows-1252 has for the bytes 0x80 to 0x9f.
const windows_extras: List<Char> =
  "€\u{81}‚ƒ„…†‡ˆ‰Š‹Œ\u{8d}Ž\u{8f}\u{90}‘’“”•–—˜™š›œ\u{9d}žŸ".char_list()

// Whether a CA property names an encoding that can be read as Windows-1252.
fn is_western(name: [u8]) -> Bool {
  western_names.has(
    name.filter(byte => byte.is_letter() or byte.is_digit()).utf8_lossy().lower_ascii()
  )
}

pub spec fn is_utf_8(tree: sgf.Tree) -> Bool {
  tree.lines.all(line => line.nodes.all(node => node.properties.all(property => {
    property.values.all(value => value.utf8() is not none)
  })))
}

// Finds the first property with such a value, in any of the game's lines.
fn find_by_value(tree: sgf.Tree, is_wanted: fn([u8]) -> Bool) -> read sgf.Property? {
  claim result is none or any line in tree.lines {
    any node in line.nodes {
      any property in node.properties { property.values.any(value => is_wanted(value)) }
    }
  }

  for line in tree.lines {
    for node in line.nodes {
      for property in node.properties {
        if property.values.any(value => is_wanted(value)) { return property }
      }
    }
  }

  none
}

// Valid UTF-8 is trusted over the CA property, which is often missing, or left as it was when the
// file was converted. With no CA, SGF's default is Latin-1, but that would garble a game that's
// partly in UTF-8.
pub fn read_encoding(tree: sgf.Tree) -> Encoding {
  claim if is_utf_8(tree) { succeeds and result == :utf_8 }
  claim if succeeds {
    (result is :unknown) == (not is_utf_8(tree) and find_property(tree, "CA") is none)
  }

  stray = find_by_value(tree, value => value.utf8() is none) else return :utf_8
  declared = find_property(tree, "CA") else {
    if find_by_value(tree, value => not value.is_ascii() and value.utf8() is not none) is none {
      return :unknown
    }

    hint = "if it's all Latin-1, say so by CA"
    fail Problem {
      offset: stray.offset,
      message: "{stray.name} isn't UTF-8, but other text in this game is ({hint})",
    }
  }

  if is_western(declared.values[0]) { return :windows_1252 }
  fail Problem {
    offset: declared.offset,
    message: "the text has to be valid UTF-8 or Latin-1 (CA is {declared.values[0].utf8_lossy()})",
  }
}

fn from_windows_1252(bytes: [u8]) -> Text {
  var text = ""
  for byte in bytes {
    text.push_char(if byte is 0x80..=0x9f { windows_extras[byte - 0x80] } else { Char(byte) })
  }

  text
}

// Decodes a value that the parser found.
pub fn Encoding.decode(self, value: [u8]) -> Escaped {
  claim if self is :utf_8 { result.bytes == value }

  escaped = match self {
    :utf_8 => Escaped.of(value)
    :windows_1252 | :unknown => Escaped.of(from_windows_1252(value))
  }

  escaped else panic("a value ends at its first bracket that isn't escaped")
}

expect is_western(each("ISO-8859-1", "latin1", "Windows-1252"))
expect not is_western(each("ISO-8859-15", "UTF-8", "Shift_JIS"))
expect Encoding.windows_1252.decode([0x80, 0x93, 0x9f, 0xe9, '\\', ']']).bytes == `€“Ÿé\]`.bytes
expect Encoding.utf_8.decode(`碁\]`).bytes == `碁\]`.bytes
