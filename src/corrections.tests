// Which words can be given as corrections, and what they do to a verse and to the stanza.
import system { FakeDisk, FakeLog }
import ./desk { Desk, down, escape, listed_words, panel_rows }
import ./editor { Outcome }
import ./helpers { bare, editor_of, grown_verse, marks_of, type_in }
import ./samples { Scrap }
import ./verse { Correction, Verse }

with Fs, Disk, FileInfo, FileControl = FakeDisk.new(), Log = FakeLog.new()

// Which words are taken.

test "a correction is one word, with its breaks and a stress" {
  word = each("re/u/*nir", "*Sá/bia", "*mar", "*d’á/gua", "'*ta/va", "*so/*men/te")
  space = each("", "  ", "\t", "\u{a0}")
  expect Correction.parse("{space}{word}{space}").marks.marked() == word
}

test "anything else is refused, with the reason" {
  (typed, reason) = each(
    ("", "Type a word"),
    (" ' ", "Type a word"),
    ("reunir", "Put * before"),
    ("re/u/nir", "Put * before"),
    ("*reunir", "needs a /"),
    ("re/u*nir", "Misplaced *"),
    ("re/u/*nir/", "closing /"),
    ("re/+u/*nir", "Leave out +"),
    ("re/|u/*nir", "Leave out +"),
    ("re/‿u/*nir", "Leave out +"),
    ("re/u/*nir,", "punctuation"),
    ("#re/u/*nir", "punctuation"),
    ("re/u/*nir\u{200d}", "punctuation"),
    ("re/u/*nir *já", "just one word"),
    ("*bei/ja-*flor", "just one word"),
    ("*minh´*al/ma", "just one word"),
    ("*que", "\"que\" needs no marks"),
    ("Que", "\"Que\" needs no marks"),
    ("*1930", "numeral"),
    ("*mar\u{ad}", "invisible"),
  )
  refusal = Correction.parse(typed).marks.marked() catch e { e.reason }
  expect refusal.contains(reason)
}

// What a correction does to a verse.

// The line's marks afterward, and whether the word was held anywhere.
fn corrected(typed: Str, word: Str) -> (Text, Bool) {
  result = verse.parse(typed).corrected(Correction.parse(word))
  expect verse.parse(result.verse.marked()) == result.verse
  (result.verse.marked(), result.is_held)
}

test "the word is corrected, marked or bare, and keeps its own letters" {
  (typed, word, expected) = each(
    ("Reu/*nir, reunir, REU/NIR 10", "re/u/*nir", "Re/u/*nir, re/u/*nir, RE/U/*NIR 10"),
    ("*sa\u{301}/bi/a sa/*bi/a sabiá", "*Sá/bia", "*sa\u{301}/bia sa/*bi/a sabiá"),
    ("*D´á/gu/a *á/gu/a", "*d'á/gua", "*D´á/gua *á/gu/a"),
    ("'ta/*va, tava", "'*ta/va", "'*ta/va, *ta/va"),
    ("bei/ja-*flor beijar", "*bei/ja", "*bei/ja-*flor beijar"),
  )
  expect corrected(typed, word) == (expected, false)
}

test "a piece of a word that an invisible character cuts is left alone" {
  expect corrected("mar/\u{ad}*te/lo a\u{200b}mar mar\u{200b}", "*mar")
    == ("mar/\u{ad}*te/lo a\u{200b}mar *mar\u{200b}", false)
}

test "a closing / stays while its word is last" {
  expect corrected("mo/ *dá mo/", "*mo") == ("*mo *dá *mo/", false)
  expect corrected("o *mar/", "*mar") == ("o *mar/", false)
  expect corrected("pa/ra/-chuva", "*chu/va") == ("pa/ra-*chu/va", false)
}

test "a fixed join stays between its vowels" {
  (typed, word, expected) = each(
    ("de +*a/rea |e", "a/*re/a", "de +a/*re/a |e"),
    ("poe/*si/|a", "po/e/*si/a", "po/e/*si/|a"),
    ("po/+e/*si/|a", "po/e/*si/a", "po/+e/*si/|a"),
    ("ba/|*hi/a", "bah/*i/a", "bah/|*i/a"),
    ("sa/+u/*da/de", "sau/*da/de", "sau/*da/de"),
  )
  expect corrected(typed, word) == (expected, false)
}

test "the word is held just where it would lose a fixed join, or run into another" {
  (typed, word, expected) = each(
    ("sa/|u/*da/de sa/u/*da/de", "sau/*da/de", "sa/|u/*da/de sau/*da/de"),
    ("de +*ho/je, hoje", "h/*o/je", "de +*ho/je, h/*o/je"),
    ("*oh |a/*mor oh", "*o/h", "*oh |a/*mor *o/h"),
    ("ba/+*hi/a", "ba/h/*i/a", "ba/+*hi/a"),
    ("*minh´*al/ma alma", "al/*ma", "*minh´*al/ma al/*ma"),
  )
  expect corrected(typed, word) == (expected, true)
}

// Ways to write the word "aia", and things to put around it.
table Way | text: Str {
  bare    | "aia"
  whole   | "*Aia"
  early   | "*a/ia"
  late    | "ai/*A"
  split   | "a/*i/a"
  weak    | "a/i/a"
}

type Piece = way(Way) | scrap(Scrap) | makeshift | join | apart

test "any corrected verse reads back, and differs only in that word" (pieces: List<Piece>) {
  word = each("*aia", "*a/ia", "ai/*a", "a/*i/a")
  typed = grown_verse(pieces.map(piece => match piece {
    :way(way) => way.text
    :scrap(scrap) => scrap.text
    :makeshift => "´*aia"
    :join => " +aia "
    :apart => " a/|i/*a "
  }))

  parsed = verse.parse(typed)
  (marked, is_held) = corrected(typed, word)
  after = verse.parse(marked)
  expect after.plain() == parsed.plain() and marked.count("|") == typed.count("|")
  expect corrected(marked, word) == (marked, is_held)

  (old_words, new_words) = (words_of(parsed), words_of(after))
  expect new_words.size == old_words.size
  for at, was in old_words {
    is_the_word = bare(was) == "aia"
    if is_the_word and not is_held and not typed.contains("\u{ad}") {
      expect new_words[at] == word
    } else {
      expect new_words[at] == was or (is_the_word and new_words[at] == word)
    }
  }
}

// Each word's breaks and stresses, in lower case.
fn words_of(verse: Verse) -> List<Text> {
  var words = List<Text>()
  for at, syllable in verse.syllables {
    text = (if syllable.stress is :stressed { "*" } else { "" }) + syllable.letters.lower_ascii()
    if verse.starts_word(at) { words.push(text) } else { words[words.size - 1].add("/{text}") }
  }

  words
}

// What it does to the stanza, and on the screen.

const gathering = """
  *Vou reu/*nir *meus ir/*mãos
  Pra reu/*nir o ser/*tão
  Reu/*nir *é *meu des/*ti/no
  *Que/ro o *po/vo reu/*nir
  """

const word_box = "Word to correct in every verse"

test "c corrects a word in every line, and the current line stays" {
  var desk = Desk.new(gathering)
  desk.expect_after(down, ["1 of 4 fit"])
  expect panel_rows(desk.press("c"), word_box) == [""]
  desk.expect_after("re/u/{each("", down)}*nir\r", [
    "4 lines changed.",
    "4 of 4 fit",
    "› ✓  7  Pra reunir",
  ])
  expect desk.saved_after("")[4..] == [
    "Re/u/*nir *é *meu des/*ti/no",
    "= fits 7: Re/u/nir /é /meu /des/ti/(no)",
    "*Que/ro o *po/vo re/u/*nir",
    "= fits 7: Que/ro ‿o /po/vo /re/u/nir",
  ]
}

test "one u undoes a correction, and the word stays remembered" {
  var desk = Desk.new(gathering)
  desk.expect_after("{down}cre/u/*nir\ru", ["1 of 4 fit"])
  expect desk.marks().join("\n") == gathering
  if each(false, true) { desk.reopen_after("") }
  expect desk.box_after("aVou reunir\re") == "*Vou re/u/*nir"
}

test "c matches whatever the capitals but not the accents, and leaves notes alone" {
  var desk = Desk.new("# A sábia\nA *sá/bi/a *não sa/*bi/a\n*SÁ/BI/A, *sá/bi/a, sa/bi/*á")
  desk.expect_after("c*Sá/bia\r", ["2 lines changed."])
  expect desk.saved_after("") == [
    "# A sábia",
    "A *sá/bia *não sa/*bi/a",
    "= too short 6: A /sá/bia /não /sa/bi/(a)",
    "*SÁ/BIA, *sá/bia, sa/bi/*á",
    "= fits 7: SÁ/BIA, /sá/bia, /sa/bi/á",
  ]
}

test "a correction that changes no line is only remembered" {
  var desk = Desk.new(each("Quero reunir-me", "# saudade", ""))
  desk.expect_after("csa/u/*da/de\r", ["0 lines changed."])
  desk.expect_after("u", ["nothing to undo"])
  expect not desk.press("q").contains("Save the stanza")
  expect listed_words() == "sa/u/*da/de\n"
}

test "c marks a bare part of a hyphenated word" {
  var desk = Desk.new("Quero reunir-me")
  desk.expect_after("c re/u/*nir \r", ["1 line changed."])
  expect desk.saved_after("") == ["Quero re/u/*nir-me", "= needs marks"]
}

test "a correction fills in no other word, even one that's remembered" {
  var editor = editor_of("mar azul")
  type_in(edit editor, "*mar", :below)
  expect editor.undo()
  expect editor.correct(Correction.parse("a/*zul")) == Outcome { changed: 1, held: [] }
  expect marks_of(editor) == ["mar a/*zul"]
}

test "the cursor stays at its junction unless its line is corrected" {
  var editor = editor_of("*can/ta o sa/bi/*á\n*mar")
  editor.move_junction(:forward)
  expect editor.correct(Correction.parse("*ma/r")).changed == 1 and editor.junction == 5
  expect editor.correct(Correction.parse("sa/*biá")).changed == 1 and editor.junction == 2
  expect editor.undo() and editor.junction == 5
}

test "a word that's refused stays in the box, and Esc changes nothing" {
  (typed, reason) = each(
    ("", "Type a word"),
    ("reunir", "Put * before"),
    ("re/u/nir", "Put * before"),
    ("*reunir", "needs a /"),
    ("re/u/*nir/", "closing /"),
    ("re/u/*nir,", "punctuation"),
    ("re/u/*nir *já", "just one word"),
    ("*bei/ja-*flor", "just one word"),
    ("*que", "needs no marks"),
  )
  var desk = Desk.new(gathering)
  words = listed_words()
  screen = desk.press("c{typed}\r")
  expect screen.contains(reason) and panel_rows(screen, word_box) == [typed]
  expect not desk.press(escape).contains(word_box)
  expect desk.app.is_saved() and listed_words() == words
  expect panel_rows(desk.press("c"), word_box) == [""]
}

test "Esc drops even a word that Enter would take" {
  var desk = Desk.new(gathering)
  words = listed_words()
  _ = desk.press("cre/u/*nir{escape}")
  expect desk.app.is_saved() and listed_words() == words
  expect desk.box_after("areunir\re") == "reu/*nir"
}

test "the screen says where a fixed join holds the word" {
  held = "sa/|u/*da/de"
  var desk = Desk.new("# Título\nsa/u/*da/de\n{held}\n{held}")
  desk.expect_after("csau/*da/de\r", [
    "1 line changed. A fixed join or apostrophe holds the word in row 3 and 1 more.",
  ])
  expect desk.marks() == ["# Título", "sau/*da/de", held, held]
}

test "the help mentions c" {
  var desk = Desk.new()
  desk.expect_after("?", ["c              correct a word"])
}
