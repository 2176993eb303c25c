// Converts a record's text to UTF-8, since one tree can only have one encoding.
import ./sgf_text { Escaped }

// An unknown encoding is read as Windows-1252, which may garble it.
pub type Encoding = utf_8 | windows_1252 | unknown

// These are spelled without punctuation. Text that's said to be Latin-1 is often Windows-1252,
// which has printable characters in place of some unused control codes.
const western_names: List<Text> = ["iso88591", "latin1", "windows1252", "cp1252"]

// What Windows-1252 has for the bytes 0x80 to 0x9f.
const windows_extras: List<Char> =
  "€\u{81}‚ƒ„…†‡ˆ‰Š‹Œ\u{8d}Ž\u{8f}\u{90}‘’“”•–—˜™š›œ\u{9d}žŸ".char_list()

// Whether a CA property names an encoding that can be read as Windows-1252.
pub fn is_western(name: [u8]) -> Bool {
  western_names.has(
    name.filter(byte => byte.is_letter() or byte.is_digit()).utf8_lossy().lower_ascii()
  )
}

fn from_windows_1252(bytes: [u8]) -> Text {
  var text = ""
  for byte in bytes {
    text.push_char(if byte is 0x80..=0x9f { windows_extras[byte - 0x80] } else { Char(byte) })
  }

  text
}

// Decodes a value that the parser found.
pub fn Encoding.decode(self, value: [u8]) -> Escaped {
  claim if self is :utf_8 { result.bytes == value }

  escaped = match self {
    :utf_8 => Escaped.of(value)
    :windows_1252 | :unknown => Escaped.of(from_windows_1252(value))
  }

  escaped else panic("a value ends at its first bracket that isn't escaped")
}

expect is_western(each("ISO-8859-1", "latin1", "Windows-1252"))
expect not is_western(each("ISO-8859-15", "UTF-8", "Shift_JIS"))
expect Encoding.windows_1252.decode([0x80, 0x93, 0x9f, 0xe9, '\\', ']']).bytes == `€“Ÿé\]`.bytes
expect Encoding.utf_8.decode(`碁\]`).bytes == `碁\]`.bytes
