import ./helpers { growing_verses, without_marks }
import ./samples { Scrap }

fn letters_of(typed: Str) -> List<Text> { parse(typed).syllables.map(syllable => syllable.letters) }

fn stresses_of(typed: Str) -> List<Stress> {
  parse(typed).syllables.map(syllable => syllable.stress)
}

test "marks cut a verse into syllables and leave its words" {
  typed = " — *On/de  *can/ta +o Sa/bi/|*á;"
  expect letters_of(typed) == ["On", "de", "can", "ta", "o", "Sa", "bi", "á"]
  expect parse(typed).plain() == " — Onde  canta o Sabiá;"
  expect parse(typed).marked() == typed
  expect parse(typed).syllables[4].fixed == :join and parse(typed).syllables[7].fixed == :separate
}

test "hyphens and apostrophes are the poet's own" {
  expect letters_of("'*dis/se-o *d'á/gua'") == ["dis", "se", "o", "d'á", "gua"]
  expect parse("'*dis/se-o *d'á/gua'").plain() == "'disse-o d'água'"
}

test "a bare word is unknown, unless it's a common unstressed one" {
  expect stresses_of("que *que tem *tem tem/")
    == [:unstressed, :stressed, :unknown, :stressed, :unstressed]
  expect parse("em 1930, o sertão").unknown_words() == ["1930", "sertão"]
}

test "what she had to write around a makeshift apostrophe or an emoji still opens" {
  expect letters_of("*minh´*al/ma ❤\u{fe0f}/") == ["minh", "al", "ma"]
}

test "an unmarked sign separates words, and a marked one is part of a word" {
  expect letters_of("½*mar *ca&sa/ ² +o") == ["mar", "ca", "sa", "o"]
  expect letters_of("*½ &/ *m²/") == ["½", "&", "m²"]
}

test "a tie is read as a fixed join" { expect parse("de ‿a/*mor").marked() == "de +a/*mor" }

test "a mark out of place is refused" {
  typed = each(
    "pal*mei/ras",
    "*can/ta+o",
    "de + a",
    "/a",
    "a//a",
    "**a",
    "a*",
    "*",
    "d'*á/gua",
    "É/'/e",
    "a/\u{301}",
  )
  expect parse(typed) fails :misplaced_mark(_)
}

expect parse("*palmei/ras") fails :missing_break("palmei")
expect parse("*mar +a/*zul") fails :no_vowels_meet("a")
expect parse("+a/*zul") fails :no_vowels_meet("a")
expect parse("a\x1b[2J") fails :control_character

test "whatever is accepted keeps its words, and reads back from its marks" (scraps: List<Scrap>) {
  for typed in growing_verses(scraps.map(scrap => scrap.text)) {
    verse = parse(typed)
    expect verse.plain() == without_marks(typed)
    expect parse(verse.marked()) == verse
    for syllable in verse.syllables {
      expect syllable.letters.chars.any(
        char => unicode.is_letter(char) or unicode.is_digit(char) or char is '½' | '\u{ad}'
      )
    }
  }
}

test "a closing / stays on the last word, and on any word that needs it" {
  expect parse("pa/ra/ um/ mo/ *mar/ pa/ra/-te/.").marked() == "pa/ra um mo/ *mar pa/ra/-te."
  expect parse("o *mar/").marked() == "o *mar/"
}
