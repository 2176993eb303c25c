import ./collection { Collection }
import ./cut { Limits }
import ./records { Study }
import ./samples { merged }
import ./write

fn tree_of(files: [(Str, Str)]) -> Text {
  var games = Collection.new(none)
  for (name, contents) in files { games.add_file(name, contents) }
  expect games.problems.is_empty()
  write.to_sgf(games.tree else panic("there's a game"))
}

// The earlier tree is of other games, which are usually on another board.
test "no tree that the program writes changes the next, wherever it's put among the records" (
  study: Study,
  earlier: Study,
  limits: Limits,
  place: u8,
) {
  saved = merged(earlier.texts().map(text => text[..]), limits)
  texts = study.texts()
  records = texts.join("")
  expected = tree_of([("a.sgf", records)])
  expect tree_of([("old.sgf", saved), ("a.sgf", records), ("tree.sgf", expected)]) == expected

  // `cat *.sgf` puts it in one stream with the games.
  at = Int(place) % (texts.size + 1)
  joined = texts[..at].join("") + saved + texts[at..].join("")
  expect tree_of([("a.sgf", joined)]) == expected
}
