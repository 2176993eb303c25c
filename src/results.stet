// Reads a game's result, which still has its escapes and soft line breaks.
//
// The two readings here differ. A win or a draw is found through any backslash or line
// break, even one that a viewer shows: `B\\+R` is a win. But a result only goes without a warning
// if what a viewer shows says that there was none: `Vo\\id` gets one.
import ./sgf_text { unescape }

pub type Outcome = black_won | white_won | drawn | unknown

// Neither capitals nor the spaces around a word matter.
fn as_word(text: [u8]) -> Text { text.trim().utf8_lossy().lower_ascii() }

fn without_backslashes_or_breaks(text: [u8]) -> List<u8> {
  text.filter(byte => byte is not '\\' | '\r' | '\n')
}

pub fn outcome_of(written: [u8]) -> Outcome {
  match as_word(without_backslashes_or_breaks(written.cut('+').0)) {
    "b" | "black" => :black_won
    "w" | "white" => :white_won
    "0" | "draw" | "jigo" => :drawn
    else => :unknown
  }
}

// Whether a result counts as none, though it doesn't say that there was none.
pub fn is_unclear(written: [u8]) -> Bool {
  outcome_of(written) is :unknown and as_word(unescape(written)) is not "" | "?" | "void"
}
