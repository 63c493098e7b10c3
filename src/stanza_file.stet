// The text file that holds a stanza:
//
//     = format: 2
//     = syllables: 7
//     # Canção do exílio
//     *On/de *can/ta +o Sa/bi/*á;
//     = fits 7: On/de /can/ta ‿o /Sa/bi/á;
//     = picked
//
// Lines that start with = are the program's. All the others are the poet's.
import ./meter { Choice, Length }
import ./preferences { Habit, Kind, Preferences }
import ./scansion { Line, Scansion, Verdict, marked_reading }
import ./spelling
import ./stanza { InvalidRow, Row, Stanza }
import ./verse { Verse }

// A file as it's read. `picks` has the reading above each `= picked`, by its verse's row. Those
// aren't in the stanza yet, since a verse may first need its marks.
pub data StanzaFile { stanza: Stanza, picks: Map<Int, Text> }

pub data InvalidFile { line_number: Int, reason: Text }

// A file that has this line says which of its readings were picked. An older one may not.
const format_line = "= format: 2"

// What the file says below a verse.
type SavedReading { text: Text, is_picked: Bool = false }

pub fn text_of(stanza: Stanza) -> Text {
  claim result.bytes
    == header(stanza.preferences).bytes
      + stanza.rows.flat_map(row => row_text(row.value, stanza.preferences).bytes)

  var text = header(stanza.preferences)
  for row in stanza.rows { text.add(row_text(row.value, stanza.preferences)) }

  text
}

fn header(preferences: Preferences) -> Text {
  var text = "{format_line}\n= syllables: {preferences.length}\n"
  for kind in Kind.all {
    habit = preferences.habit(kind)
    if habit != kind.usual { text.add("= {kind.title}: {habit.title}\n") }
  }

  text
}

// A row's lines in the file.
fn row_text(row: Row, preferences: Preferences) -> Text {
  claim if row is :note(text) { result == "{text}\n" }
  claim if row is :line(line) {
    found = line.scan(preferences)
    reading = marked_reading(line.verse, found.reading)
    verdict = match found.verdict {
      :fits => "fits {preferences.length}: {reading}"
      :too_long => "too long {found.count}: {reading}"
      :too_short => "too short {found.count}: {reading}"
      :needs_retyping => "needs retyping"
      :needs_marks => "needs marks"
      :needs_stress => "needs a stress"
    }

    pick = if found.is_picked { "= picked\n" } else { "" }
    result == "{line.verse.marked()}\n= {verdict}\n{pick}"
  }

  :line(line) = row else return "{row.marked()}\n"
  found = line.scan(preferences)
  var text = "{row.marked()}\n= {verdict_line(line, found)}\n"
  if found.is_picked { text.add("= picked\n") }
  text
}

fn verdict_line(line: Line, found: Scansion) -> Text {
  if not found.verdict.has_count() { return found.verdict.title }
  "{found.verdict.title} {found.count}: {marked_reading(line.verse, found.reading)}"
}

pub fn parse(text: Str) -> StanzaFile {
  var stanza = Stanza {}, readings = Map<Int, SavedReading>(), has_format_line = false
  for index, typed in text.trim_prefix("\u{feff}").lines() {
    if typed.trim_end() == format_line {
      has_format_line = true
      continue
    }

    read_row(edit stanza, typed, edit readings) catch e {
      fail InvalidFile { line_number: index + 1, reason: e.reason }
    }
  }

  // This waits until every preference has been read.
  if not has_format_line { restore_older_picks(edit stanza, readings) }

  var picks = Map<Int, Text>()
  for at, saved in readings {
    if saved.is_picked { picks[at] = saved.text }
  }

  StanzaFile { stanza, picks }
}

fn read_row(edit stanza: Stanza, typed: Str, edit readings: Map<Int, SavedReading>) {
  statement = typed.strip_prefix("= ") else return stanza.rows.push(Frozen.of(Row.parse(typed)))
  at = stanza.rows.size - 1
  if statement.trim() == "picked" {
    edit saved = readings.get(at)
      else fail InvalidRow { reason: "This pick has no reading above it." }
    saved.is_picked = true
    return
  }

  (name, value) = statement.cut_text(": ")
  if not is_verdict(statement) {
    return read_preference(edit stanza.preferences, name, (value else "").trim())
  }

  // A save would drop a stray reading, and it may be the only copy of its words.
  if at < 0 or stanza.rows[at].value is :note(_) or readings.has(at) {
    fail InvalidRow { reason: "This reading has no verse above it." }
  }

  readings[at] = SavedReading { text: value else "" }
}

// Whether a statement has the form that `verdict_line` gives it. The next save replaces such a
// line.
fn is_verdict(statement: Str) -> Bool {
  Verdict.all.any(verdict => {
    rest = statement.strip_prefix(verdict.title) else return false
    if verdict.has_count() { rest.cut(':').0.trim().to_int() is not none } else { rest.is_blank() }
  })
}

fn read_preference(edit preferences: Preferences, name: Str, value: Str) {
  if name == "syllables" and value.to_int() is some(number) and Length.of(number) is some(length) {
    preferences.length = length
  } else if Kind.all.first_where(each => each.title == name) is some(kind)
      and Habit.all.first_where(each => each.title == value) is some(habit) {
    preferences.set_habit(kind, habit)
  } else {
    fail InvalidRow { reason: "This is neither a reading nor a valid preference." }
  }
}

// The file may have been edited by hand, so a pick counts only if it's still a reading of its
// verse.
pub fn StanzaFile.with_picks(take self) -> Stanza {
  claim result.wording() == (old self).stanza.wording()

  var stanza = take @stanza
  for at, saved in @picks {
    :line(line) = stanza.rows[at].value else panic("a reading is kept only for a verse")
    picked = choices_in(saved, line.verse) else continue
    if syllables_of(marked_reading(line.verse, picked)) == syllables_of(saved) {
      stanza.rows[at] = Frozen.of(Row.line(Line { verse: copy line.verse, picked }))
    }
  }

  stanza
}

// The oldest files don't say "picked". There, a pick is a reading that fits, and that the
// preferences wouldn't give.
fn restore_older_picks(edit stanza: Stanza, readings: Map<Int, SavedReading>) {
  for at, saved in readings {
    if saved.is_picked { continue }
    :line(line) = stanza.rows[at].value else panic("a reading is kept only for a verse")
    picked = choices_in(saved.text, line.verse) else continue
    plan = line.plan(stanza.preferences)
    is_unedited = marked_reading(line.verse, picked) == saved.text
    if is_unedited and plan.fits(picked) and picked != plan.best() {
      stanza.rows[at] = Frozen.of(Row.line(Line { verse: copy line.verse, picked }))
    }
  }
}

// Returns none unless the marked reading has as many syllables as the verse.
fn choices_in(marked: Str, own: Verse) -> List<Choice>? {
  var reading: List<Choice> = [:separate]
  for char in marked.chars {
    if char == '/' { reading.push(:separate) } else if char == verse.tie { reading.push(:join) }
  }

  if reading.size == own.syllables.size { reading } else { none }
}

// A marked reading's syllables, and which of them is the last that counts, if any come after it.
fn syllables_of(marked: Str) -> (List<Text>, Size?) {
  pieces = marked.replace("{verse.tie}", "/").split('/').map(piece => "{piece}")
  keys = pieces.map(piece => spelling.syllable_key(piece))
  (keys, pieces[1..].find_where(piece => piece.starts_with("(")))
}
