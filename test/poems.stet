// Long poems in which no word comes twice.

fn word(number: Size) -> Text {
  var text = ""
  for syllable in [number / 2500 % 50, number / 50 % 50, number % 50] {
    text.add("{Char("bcdfglmnpt"[syllable / 5])}{Char("aeiou"[syllable % 5])}")
  }

  text
}

// Lines such as "bababa de bababe o bababi". A proposal makes each one fit.
pub fn bare_poem(size: Size) -> Text {
  lines = List.filled_by(size, at => "{word(3 * at)} de {word(3 * at + 1)} o {word(3 * at + 2)}\n")
  "= syllables: 10\n" + lines.join("")
}
