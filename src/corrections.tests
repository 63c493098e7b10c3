// Which words can be given as corrections, and what they do to a verse.
import ./helpers { bare, grown_verse }
import ./samples { Scrap }
import ./verse { Correction }

test "a correction is one word, with its breaks and a stress" {
  word = each("re/u/*nir", "*Sá/bia", "*mar", "*d’á/gua", "'*ta/va", "*so/*men/te")
  space = each("", "  ", "\t", "\u{a0}")
  expect Correction.parse("{space}{word}{space}").marks.marked() == word
}

test "anything else is refused, with the reason" {
  (typed, reason) = each(
    ("", "Type a word"),
    (" ' ", "Type a word"),
    ("reunir", "Put * before"),
    ("re/u/nir", "Put * before"),
    ("*reunir", "needs a /"),
    ("re/u*nir", "Misplaced *"),
    ("re/u/*nir/", "closing /"),
    ("re/+u/*nir", "Leave out +"),
    ("re/|u/*nir", "Leave out +"),
    ("re/‿u/*nir", "Leave out +"),
    ("re/u/*nir,", "punctuation"),
    ("#re/u/*nir", "punctuation"),
    ("re/u/*nir\u{200d}", "punctuation"),
    ("re/u/*nir *já", "just one word"),
    ("*bei/ja-*flor", "just one word"),
    ("*minh´*al/ma", "just one word"),
    ("*que", "\"que\" needs no marks"),
    ("Que", "\"Que\" needs no marks"),
    ("*1930", "numeral"),
    ("*mar\u{ad}", "invisible"),
  )
  refusal = Correction.parse(typed).marks.marked() catch e { e.reason }
  expect refusal.contains(reason)
}

// The line's marks afterward, and whether the word was held anywhere.
fn corrected(typed: Str, word: Str) -> (Text, Bool) {
  result = verse.parse(typed).corrected(Correction.parse(word))
  expect verse.parse(result.verse.marked()) == result.verse
  (result.verse.marked(), result.is_held)
}

test "the word is corrected, marked or bare, and keeps its own letters" {
  (typed, word, expected) = each(
    ("Reu/*nir, reunir, REU/NIR 10", "re/u/*nir", "Re/u/*nir, re/u/*nir, RE/U/*NIR 10"),
    ("*sa\u{301}/bi/a sa/*bi/a sabiá", "*Sá/bia", "*sa\u{301}/bia sa/*bi/a sabiá"),
    ("*D´á/gu/a *á/gu/a", "*d'á/gua", "*D´á/gua *á/gu/a"),
    ("'ta/*va, tava", "'*ta/va", "'*ta/va, *ta/va"),
    ("bei/ja-*flor beijar", "*bei/ja", "*bei/ja-*flor beijar"),
  )
  expect corrected(typed, word) == (expected, false)
}

test "a piece of a word that an invisible character cuts is left alone" {
  expect corrected("mar/\u{ad}*te/lo a\u{200b}mar mar\u{200b}", "*mar")
    == ("mar/\u{ad}*te/lo a\u{200b}mar *mar\u{200b}", false)
}

test "a closing / stays while its word is last" {
  expect corrected("mo/ *dá mo/", "*mo") == ("*mo *dá *mo/", false)
  expect corrected("o *mar/", "*mar") == ("o *mar/", false)
  expect corrected("pa/ra/-chuva", "*chu/va") == ("pa/ra-*chu/va", false)
}

test "a fixed join stays between its vowels" {
  (typed, word, expected) = each(
    ("de +*a/rea |e", "a/*re/a", "de +a/*re/a |e"),
    ("poe/*si/|a", "po/e/*si/a", "po/e/*si/|a"),
    ("po/+e/*si/|a", "po/e/*si/a", "po/+e/*si/|a"),
    ("ba/|*hi/a", "bah/*i/a", "bah/|*i/a"),
    ("sa/+u/*da/de", "sau/*da/de", "sau/*da/de"),
  )
  expect corrected(typed, word) == (expected, false)
}

test "the word is held just where it would lose a fixed join, or run into another" {
  (typed, word, expected) = each(
    ("sa/|u/*da/de sa/u/*da/de", "sau/*da/de", "sa/|u/*da/de sau/*da/de"),
    ("de +*ho/je, hoje", "h/*o/je", "de +*ho/je, h/*o/je"),
    ("*oh |a/*mor oh", "*o/h", "*oh |a/*mor *o/h"),
    ("ba/+*hi/a", "ba/h/*i/a", "ba/+*hi/a"),
    ("*minh´*al/ma alma", "al/*ma", "*minh´*al/ma al/*ma"),
  )
  expect corrected(typed, word) == (expected, true)
}

// Ways to write the word "aia", and things to put around it.
table Way | text: Str {
  bare    | "aia"
  whole   | "*Aia"
  early   | "*a/ia"
  late    | "ai/*A"
  split   | "a/*i/a"
  weak    | "a/i/a"
}

type Piece = way(Way) | scrap(Scrap) | makeshift | join | apart

test "any corrected verse reads back, and differs only in that word" (pieces: List<Piece>) {
  word = each("*aia", "*a/ia", "ai/*a", "a/*i/a")
  typed = grown_verse(pieces.map(piece => match piece {
    :way(way) => way.text
    :scrap(scrap) => scrap.text
    :makeshift => "´*aia"
    :join => " +aia "
    :apart => " a/|i/*a "
  }))

  line = verse.parse(typed)
  (marked, is_held) = corrected(typed, word)
  after = verse.parse(marked)
  expect after.plain() == line.plain() and marked.count("|") == typed.count("|")
  expect corrected(marked, word) == (marked, is_held)

  (old_words, new_words) = (words_of(line), words_of(after))
  expect new_words.size == old_words.size
  for at, was in old_words {
    is_the_word = bare(was) == "aia"
    if is_the_word and not is_held and not typed.contains("\u{ad}") {
      expect new_words[at] == word
    } else {
      expect new_words[at] == was or (is_the_word and new_words[at] == word)
    }
  }
}

// Each word's breaks and stresses, in lower case.
fn words_of(line: verse.Verse) -> List<Text> {
  var words = List<Text>()
  for at, syllable in line.syllables {
    text = (if syllable.stress is :stressed { "*" } else { "" }) + syllable.letters.lower_ascii()
    if line.starts_word(at) { words.push(text) } else { words[words.size - 1].add("/{text}") }
  }

  words
}
