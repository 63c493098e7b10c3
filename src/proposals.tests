// The marks that are proposed for a line, given the words that are remembered.
import unicode
import ./helpers { bare, grown_verse }
import ./lexicon { Lexicon }
import ./samples { Scrap }
import ./verse { Proposal, Verse }

fn proposal(typed: Str, taught: Str = "") -> Proposal {
  verse.parse(typed).proposal(Lexicon.parse(taught))
}

fn proposed(typed: Str, taught: Str = "") -> Text { proposal(typed, taught).verse.marked() }

test "each part of a hyphenated word is taken alone" {
  marked = each("*bei/ja-*flor", "di/*zer-te", "sa/*iu-se", "*bei/ja\u{2011}*flor")
  expect proposed(bare(marked)) == marked
}

expect proposed("sau\u{301}de") == "sa/*u\u{301}/de"

test "her own marks stay, and words with no vowel or no need of marks get none" {
  expect proposed("Da |aurora da mi/nha vida") == "Da |au/*ro/ra da mi/nha *vi/da"
  expect proposed("Pst, *que mo/ tem um") == "Pst, *que mo/ *tem um"
  expect proposed("pa/ra/-chuva") == "pa/ra/-*chu/va"
  expect proposal("Pst, *que mo/ tem um, tem").words.keys() == ["tem"]
}

test "a remembered word is marked as it's remembered, and isn't named" {
  found = proposal("Reunir mo beija-flor beija", "re/u/*nir mo/ bei/ja-*flor")
  expect found.verse.marked() == "Re/u/*nir mo/ bei/ja-*flor *bei/ja"
  expect found.words.keys() == ["beija"]
}

test "a remembered word that would strand a fixed join stays bare, and the rest are marked" {
  expect proposed("de +hoje, mar azul", "h/*o/je *mar") == "de +hoje, *mar a/*zul"
  expect proposed("oh +amor", "*o/h") == "oh +a/*mor"
}

test "a rare letter that's drawn as part of its neighbor is still a consonant" {
  expect proposed("a\u{ff9e}u gu\u{d4e}a") == "a/*\u{ff9e}u *gu/\u{d4e}a"
}

// Letters that the rules single out, and some that are easily cut in the wrong place.
table Letter  | text: Str {
  a           | "a"
  i           | "i"
  u           | "U"
  o           | "o"
  nasal       | "ã"
  loose_acute | "i\u{301}"
  diaeresis   | "ü"
  dotted      | "İ"
  g           | "g"
  q           | "q"
  h           | "h"
  n           | "N"
  r           | "r"
  cedilla     | "ç"
  ordinal     | "ª"
  prefix      | "\u{d4e}"
  extender    | "\u{ff9e}"
  apostrophe  | "’"
  makeshift   | "´"
  next_word   | " "
  joined      | "a +hi"
}

type Piece = letter(Letter) | scrap(Scrap)

fn verse_of(pieces: [Piece]) -> Verse {
  verse.parse(grown_verse(pieces.map(piece => match piece {
    :letter(letter) => letter.text
    :scrap(scrap) => scrap.text
  })))
}

test "any proposal is accepted, and only adds marks to bare words" (pieces: List<Piece>) {
  parsed = verse_of(pieces)
  if parsed.needs_retyping() { return }  // Such a line is never offered.
  offered = parsed.proposal(Lexicon.new()).verse
  accepted = verse.parse(offered.marked())
  expect accepted.sounds_like(offered) and accepted.plain() == parsed.plain()
  expect bare(accepted.marked()) == bare(parsed.marked())

  var rest = offered.syllables[..]
  for own in parsed.syllables {
    has_vowel =
      unicode.nfd(own.letters).lower_ascii().chars.any(char => "aeiouy".contains("{char}"))
    if own.stress is :unknown and has_vowel {
      size = 1 + (rest[1..].find_where(next => next.lead != "") else rest.size - 1)
      expect rest[..size].count(piece => piece.stress is :stressed) == 1
      rest = rest[size..]
    } else {
      expect rest[0] == own
      rest = rest[1..]
    }
  }
}
