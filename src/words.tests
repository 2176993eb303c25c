// Generated text for comments, full of what could end one early or be taken for SGF.

pub table Snippet | text: Str {
  closing_bracket | `\]`
  backslash       | `\\`
  opening_bracket | "["
  word            | "ko"
  node            | `;B[aa\]`
  end_of_game     | ")"
  variation       | "(;"
  space           | " "
  newline         | "\n"
  soft_break      | "\\\r\n"
}

pub type Piece = snippet(Snippet) | plain(Char) | escaped(Char)
pub type Pieces = List<Piece> where it.size <= 8

// Returns the text as it stands between brackets.
pub fn spelled(pieces: [Piece]) -> Text {
  pieces
    .map(piece => match piece {
      :snippet(snippet) => "{snippet.text}"
      :plain(char) if char is not ']' | '\\' => "{char}"
      :plain(char) | :escaped(char) => "\\{char}"
    })
    .join("")
}
