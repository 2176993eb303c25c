// The wording of a count, as it's written and as it's recognized. A saved tree is known by it, so
// if the wording ever changes, the old one still has to be recognized.
import ./merge { Tally }

pub fn describe_tally(tally: Tally) -> Text {
  spec total = tally.black_won + tally.white_won + tally.drawn + tally.unknown
  claim not result.has(']') and not result.has('\\')
  claim result.starts_with(signed_decimal(total) + " game".bytes)
  claim total == 0 or result.contains(": Black won {tally.black_won}, White won {tally.white_won}")
  claim tally.drawn == 0 or result.contains(", drawn {tally.drawn}")
  claim tally.unknown == 0 or result.contains(", no result {tally.unknown}")

  if tally.games() == 0 { return "0 games (side variation)" }
  var text = if tally.games() == 1 { "1 game" } else { "{tally.games()} games" }
  text.add(": Black won {tally.black_won}, White won {tally.white_won}")
  if tally.drawn > 0 { text.add(", drawn {tally.drawn}") }
  if tally.unknown > 0 { text.add(", no result {tally.unknown}") }
  text
}

const digits = ascii_set_where(byte => byte.is_digit())

// Returns what follows a number and then these words.
fn after_number(text: [u8], words: Str) -> [u8]? {
  end = text.skip(0, digits)
  if end == 0 { none } else { text[end..].strip_prefix(words) }
}

// Recognizes what `describe_tally` writes for one game or more. The rest of a count, with its draws
// and unknown results, is optional.
pub fn begins_with_count(text: [u8]) -> Bool {
  noun = if text.starts_with("1 ") { " game" } else { " games" }
  black = after_number(text, "{noun}: Black won ") else return false
  white = after_number(black, ", White won ") else return false
  after_number(white, "") is not none
}

test "every count of one game or more is recognized" (counts: [u32; 4]) {
  tally = Tally { black_won: counts[0], white_won: counts[1], drawn: counts[2], unknown: counts[3] }
  expect begins_with_count(describe_tally(tally)) == (tally.games() > 0)
}
