// A stanza, or several: the poet's rows, and how she likes them to be read.
import ./lexicon { Lexicon }
import ./preferences { Preferences }
import ./scansion { Line }
import ./verse { Verse, unmarked }

// A note is a blank line, or one that starts with #. It's kept and not counted.
pub type Row = line(Line) | note(Text)

pub data Stanza { preferences: Preferences = Preferences.new(), rows: List<Frozen<Row>> = [] }

pub data InvalidRow { reason: Text }

pub spec fn Row.wording(self) -> [Int] {
  match self {
    :line(line) => line.verse.wording()
    :note(text) => utf8_chars(text)
  }
}

pub spec fn Stanza.wording(self) -> [[Int]] { @rows.map(row => row.value.wording()) }

// Each row's verse, with its breaks, stresses and fixed joins, or none for a note.
pub spec fn Stanza.verses(self) -> [Verse?] {
  @rows.map(row => if row.value is :line(line) { some(line.verse) } else { none })
}

pub fn Row.parse(typed: Str) -> Row {
  claim if succeeds {
    match result {
      :line(line) => line.verse.wording() == unmarked(typed) and line.picked is none
      :note(text) => text == typed
    }
  }

  if typed.starts_with("=") { fail InvalidRow { reason: "A verse can't start with =." } }
  if typed.is_blank() or typed.starts_with("#") { return :note(typed) }

  :line(Line { verse: verse.parse(typed) catch e { fail InvalidRow { reason: e.message() } } })
}

pub fn Row.marked(self) -> Text {
  match self {
    :line(line) => line.verse.marked()
    :note(text) => text
  }
}

pub fn Row.has_bare_words(self) -> Bool { self is :line(line) and line.verse.has_bare_words() }

// A line that gains no marks keeps its pick.
pub fn Row.filled_in(self, words: Lexicon, preferred: Lexicon) -> Row {
  :line(line) = self else return self
  filled = words.fill_in(line.verse, preferred)
  if filled == line.verse { self } else { :line(Line { verse: filled }) }
}

pub fn Stanza.marked_words(self) -> Lexicon {
  var words = Lexicon.new()
  for row in @rows {
    if row.value is :line(line) { words.learn(line.verse) }
  }

  words
}

// The first word whose marks here are nowhere in the lexicon.
pub fn Stanza.first_word_lacking_in(self, words: Lexicon) -> Text? {
  for row in @rows {
    if row.value is :line(line) and words.first_lacking(line.verse) is some(word) { return word }
  }

  none
}

// Gives bare words the marks that `preferred` has for them, or else those that `words` has.
pub fn Stanza.fill_in(edit self, words: Lexicon, preferred: Lexicon = Lexicon.new()) {
  claim @wording() == (old self).wording()

  for edit row in @rows {
    if row.value.has_bare_words() { row = Frozen.of(row.value.filled_in(words, preferred)) }
  }
}

// How many verses fit, and how many there are.
pub fn Stanza.tally(self) -> (Int, Int) {
  (
    @rows.count(row => row.value is :line(line) and line.scan(@preferences).verdict is :fits),
    @rows.count(row => row.value is :line(_)),
  )
}
