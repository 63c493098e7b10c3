// A stanza, or several, and the text file that holds them:
//
//     = format: 2
//     = syllables: 7
//     # Canção do exílio
//     *On/de *can/ta +o Sa/bi/*á;
//     = fits 7: On/de /can/ta ‿o /Sa/bi/á;
//     = picked
//
// Lines that start with = are the program's. All the others are the poet's.
import ./lexicon { Lexicon }
import ./meter { Choice, Length }
import ./preferences { Habit, Kind, Preferences }
import ./scansion { Line, Scansion, Verdict, marked_reading }
import ./spelling
import ./verse { Verse, unmarked }

// A note is a blank line, or one that starts with #. It's kept and not counted.
pub type Row = line(Line) | note(Text)

pub data Stanza { wishes: Preferences = Preferences.new(), rows: List<Frozen<Row>> = [] }

pub data InvalidRow { reason: Text }
pub data InvalidFile { line_number: Int, reason: Text }

// A file that has this line says which of its readings were picked. An older one may not.
const format_line = "= format: 2"

// What the file says below a verse.
type SavedReading { text: Text, is_picked: Bool = false }

pub spec fn Row.wording(self) -> [Int] {
  match self {
    :line(line) => line.verse.wording()
    :note(text) => utf8_chars(text)
  }
}

pub spec fn Stanza.wording(self) -> [[Int]] { @rows.map(row => row.value.wording()) }

// Each row's verse, with its breaks, stresses and fixed joins, or none for a note.
pub spec fn Stanza.verses(self) -> [Verse?] {
  @rows.map(row => if row.value is :line(line) { some(line.verse) } else { none })
}

pub fn Row.parse(typed: Str) -> Row {
  claim if succeeds {
    match result {
      :line(line) => line.verse.wording() == unmarked(typed) and line.picked is none
      :note(text) => text == typed
    }
  }

  if typed.starts_with("=") { fail InvalidRow { reason: "A verse can't start with =." } }
  if typed.is_blank() or typed.starts_with("#") { return :note(typed) }

  :line(Line { verse: verse.parse(typed) catch e { fail InvalidRow { reason: e.message() } } })
}

pub fn Row.marked(self) -> Text {
  match self {
    :line(line) => line.verse.marked()
    :note(text) => text
  }
}

fn Row.has_bare_words(self) -> Bool { self is :line(line) and line.verse.has_bare_words() }

// A line that gains no marks keeps its pick.
pub fn Row.filled_in(self, words: Lexicon, preferred: Lexicon) -> Row {
  :line(line) = self else return self
  filled = words.fill_in(line.verse, preferred)
  if filled == line.verse { self } else { :line(Line { verse: filled }) }
}

pub fn Stanza.marked_words(self) -> Lexicon {
  var words = Lexicon.new()
  for row in @rows {
    if row.value is :line(line) { words.learn(line.verse) }
  }

  words
}

// The first word whose marks here are nowhere in the lexicon.
pub fn Stanza.first_word_lacking_in(self, words: Lexicon) -> Text? {
  for row in @rows {
    if row.value is :line(line) and words.first_lacking(line.verse) is some(word) { return word }
  }

  none
}

// Gives bare words the marks that `preferred` has for them, or else those that `words` has.
pub fn Stanza.fill_in(edit self, words: Lexicon, preferred: Lexicon = Lexicon.new()) {
  claim @wording() == (old self).wording()

  for edit row in @rows {
    if row.value.has_bare_words() { row = Frozen.of(row.value.filled_in(words, preferred)) }
  }
}

// How many verses fit, and how many there are.
pub fn Stanza.tally(self) -> (Int, Int) {
  (
    @rows.count(row => row.value is :line(line) and line.scan(@wishes).verdict is :fits),
    @rows.count(row => row.value is :line(_)),
  )
}

pub fn Stanza.text(self) -> Text {
  claim result.bytes
    == header(@wishes).bytes + @rows.flat_map(row => row.value.saved(@wishes).bytes)

  var text = header(@wishes)
  for row in @rows { text.add(row.value.saved(@wishes)) }

  text
}

fn header(wishes: Preferences) -> Text {
  var text = "{format_line}\n= syllables: {wishes.length}\n"
  for kind in Kind.all {
    habit = wishes.habit(kind)
    if habit != kind.usual { text.add("= {kind.title}: {habit.title}\n") }
  }

  text
}

// A row's lines in the file.
fn Row.saved(self, wishes: Preferences) -> Text {
  claim if self is :note(text) { result == "{text}\n" }
  claim if self is :line(line) {
    found = line.scan(wishes)
    reading = marked_reading(line.verse, found.reading)
    verdict = match found.verdict {
      :fits => "fits {wishes.length}: {reading}"
      :too_long => "too long {found.count}: {reading}"
      :too_short => "too short {found.count}: {reading}"
      :needs_retyping => "needs retyping"
      :needs_marks => "needs marks"
      :needs_stress => "needs a stress"
    }

    pick = if found.is_picked { "= picked\n" } else { "" }
    result == "{line.verse.marked()}\n= {verdict}\n{pick}"
  }

  :line(line) = self else return "{@marked()}\n"
  found = line.scan(wishes)
  var text = "{@marked()}\n= {reading_text(line, found)}\n"
  if found.is_picked { text.add("= picked\n") }
  text
}

fn reading_text(line: Line, found: Scansion) -> Text {
  if not found.verdict.has_count() { return found.verdict.title }
  "{found.verdict.title} {found.count}: {marked_reading(line.verse, found.reading)}"
}

pub fn Stanza.parse(text: Str, remembered: Lexicon = Lexicon.new()) -> Stanza {
  var stanza = Stanza {}, saved_readings = Map<Int, SavedReading>(), is_older = true
  for index, typed in text.trim_prefix("\u{feff}").lines() {
    if typed.trim_end() == format_line {
      is_older = false
      continue
    }

    stanza.read_row(typed, edit saved_readings) catch e {
      fail InvalidFile { line_number: index + 1, reason: e.reason }
    }
  }

  stanza.fill_in_picked(saved_readings, remembered)

  // This waits until every preference has been read.
  for at, saved in saved_readings {
    if not saved.is_picked and not is_older { continue }
    :line(line) = stanza.rows[at].value else panic("a reading is kept only for a verse")
    picked = picked_reading(line, saved, stanza.wishes) else continue
    stanza.rows[at] = Frozen.of(Row.line(Line { verse: copy line.verse, picked }))
  }

  stanza
}

// A picked verse that was retyped bare needs its marks before its pick can be matched to it.
fn Stanza.fill_in_picked(edit self, saved_readings: Map<Int, SavedReading>, remembered: Lexicon) {
  bare_rows = saved_readings.filter_map((at, saved) => {
    if saved.is_picked and @rows[at].value.has_bare_words() { some(at) } else { none }
  })

  if bare_rows.is_empty() { return }
  own_words = @marked_words()
  for at in bare_rows {
    @rows[at] = Frozen.of(@rows[at].value.filled_in(remembered, own_words))
  }
}

fn Stanza.read_row(edit self, typed: Str, edit saved_readings: Map<Int, SavedReading>) {
  entry = typed.strip_prefix("= ") else return @rows.push(Frozen.of(Row.parse(typed)))
  at = @rows.size - 1
  if entry.trim() == "picked" {
    edit saved = saved_readings.get(at)
      else fail InvalidRow { reason: "This pick has no reading above it." }
    saved.is_picked = true
    return
  }

  (name, value) = entry.cut_text(": ")
  if not is_verdict(entry) {
    return read_preference(edit @wishes, name, (value else "").trim())
  }

  // A save would drop a stray reading, and it may be the only copy of its words.
  if at < 0 or @rows[at].value is :note(_) or saved_readings.has(at) {
    fail InvalidRow { reason: "This reading has no verse above it." }
  }

  saved_readings[at] = SavedReading { text: value else "" }
}

// Whether an entry has the form that `reading_text` gives it. The next save replaces such a line.
fn is_verdict(entry: Str) -> Bool {
  Verdict.all.any(verdict => {
    rest = entry.strip_prefix(verdict.title) else return false
    if verdict.has_count() { rest.cut(':').0.trim().to_int() is not none } else { rest.is_blank() }
  })
}

fn read_preference(edit wishes: Preferences, name: Str, value: Str) {
  if name == "syllables" and value.to_int() is some(number) and Length.of(number) is some(length) {
    wishes.length = length
  } else if Kind.all.first_where(each => each.title == name) is some(kind)
      and Habit.all.first_where(each => each.title == value) is some(habit) {
    wishes.set_habit(kind, habit)
  } else {
    fail InvalidRow { reason: "This is neither a reading nor a valid preference." }
  }
}

// The file may have been edited by hand, so a saved reading counts only if it's still one of this
// verse's.
fn picked_reading(line: Line, saved: SavedReading, wishes: Preferences) -> List<Choice>? {
  var reading: List<Choice> = [:separate]
  for char in saved.text.chars {
    if char == '/' { reading.push(:separate) } else if char == verse.tie { reading.push(:join) }
  }

  if reading.size != line.verse.syllables.size { return none }
  current = marked_reading(line.verse, reading)
  if saved.is_picked {
    return if syllables_of(current) == syllables_of(saved.text) { reading } else { none }
  }

  // Older files don't say "picked". There, a pick is a reading that the preferences wouldn't give.
  plan = line.plan(wishes)
  is_pick = current == saved.text and plan.fits(reading) and reading != plan.best()
  if is_pick { reading } else { none }
}

// A marked reading's syllables, and which of them is the last that counts, if any come after it.
fn syllables_of(marked: Str) -> (List<Text>, Size?) {
  pieces = marked.replace("{verse.tie}", "/").split('/').map(piece => "{piece}")
  keys = pieces.map(piece => spelling.syllable_key(piece))
  (keys, pieces[1..].find_where(piece => piece.starts_with("(")))
}
