// Which words can be given as corrections, and what they do to a verse.
import ./verse { Correction }

test "a correction is one word, with its breaks and a stress" {
  word = each("re/u/*nir", "*Sá/bia", "*mar", "*d’á/gua", "'*ta/va", "*so/*men/te")
  space = each("", "  ", "\t", "\u{a0}")
  expect Correction.parse("{space}{word}{space}").marks.marked() == word
}

test "anything else is refused, with the reason" {
  (typed, reason) = each(
    ("", "Type a word"),
    (" ' ", "Type a word"),
    ("reunir", "Put * before"),
    ("re/u/nir", "Put * before"),
    ("*reunir", "needs a /"),
    ("re/u*nir", "Misplaced *"),
    ("re/u/*nir/", "closing /"),
    ("re/+u/*nir", "Leave out +"),
    ("re/|u/*nir", "Leave out +"),
    ("re/‿u/*nir", "Leave out +"),
    ("re/u/*nir,", "punctuation"),
    ("#re/u/*nir", "punctuation"),
    ("re/u/*nir\u{200d}", "punctuation"),
    ("re/u/*nir *já", "just one word"),
    ("*bei/ja-*flor", "just one word"),
    ("*minh´*al/ma", "just one word"),
    ("*que", "\"que\" needs no marks"),
    ("Que", "\"Que\" needs no marks"),
    ("*1930", "numeral"),
    ("*mar\u{ad}", "invisible"),
  )
  refusal = Correction.parse(typed).marks.marked() catch e { e.reason }
  expect refusal.contains(reason)
}
