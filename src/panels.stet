// The parts of the screen that are always there.
part of view

const listed_readings = 4

table badge(verdict: Verdict) -> (Str, Style) {
  :fits                   => ("✓", success)
  :too_long or :too_short => ("✗", failure)
  :needs_retyping or :needs_marks or :needs_stress => ("?", warning)
}

fn header(app: App, file: Path) {
  (fitting, verses) = app.editor.tally
  length = app.editor.stanza.preferences.length.with_noun("syllable", "syllables")
  ui.row(gap: 1, padding: (1, 0), () => {
    ui.label(unicode.truncate_start(file.display(), 32), style: accent)
    if not app.is_saved() { ui.label("(not saved)", style: warning) }
    ui.spacer()
    ui.label("{length} · {fitting} of {verses} fit")
  })
}

fn stanza_panel(edit app: App) {
  shown = app.editor.stanza
  ui.panel("Stanza", height: :fill, padding: (1, 0), () => {
    if shown.rows.is_empty() { return ui.text("Press a to add a verse, such as {example}") }
    selected = ui.list("rows", shown.rows.size, app.editor.selected, takes_focus: false, at => {
      stanza_row(shown.rows[at].value, shown.preferences, at == app.editor.selected)
    })

    if selected != app.editor.selected { app.select(selected) }
  })
}

fn stanza_row(row: Row, preferences: Preferences, is_selected: Bool) {
  pointer = if is_selected { "›" } else { " " }
  match row {
    :note(text) => ui.label("{pointer}       {text}", style: muted)
    :line(line) => {
      found = line.scan(preferences)
      (symbol, style) = badge(found.verdict)
      count = if found.verdict.has_count() { "{found.count}" } else { "" }
      status = Run { text: "{pointer} {symbol} {count.pad_start(2)}  ", style }
      ui.styled_text([status, Run { text: line.verse.plain() }], wraps: false)
    }
  }
}

fn line_panel(app: App) {
  ui.panel("Count", height: :fixed(strip.height + 4), padding: (1, 0), () => {
    line = app.editor.line() else return
    if app.mode is :walking(recital) {
      walk_details(line, app.editor.stanza.preferences, recital.walk)
    } else {
      line_details(line, app.editor.stanza.preferences, app.editor.junction)
    }
  })
}

fn line_details(line: Line, preferences: Preferences, junction: Size?) {
  claim before strip.draw(_, verse, reading, _, _) {
    scanned = line.scan(preferences)
    verse == line.verse and if scanned.verdict.has_count() { reading == scanned.reading }
  }

  found = line.scan(preferences)
  cursor = junction.map(at => strip.Cursor.junction(at))
  reading = if found.verdict.has_count() { found.reading } else { [] }
  ui.canvas(height: :fixed(strip.height), (edit frame) => {
    strip.draw(edit frame, line.verse, reading, preferences.length, cursor)
  })

  ui.label(verdict_text(line, found, preferences.length), style: badge(found.verdict).1)
  if not found.verdict.has_count() {
    ui.label(advice(line.verse, found.verdict))
  } else if junction is some(at) {
    ui.label(junction_text(line, found.reading[at], at, preferences, found.is_picked))
  } else {
    ui.label("No vowels meet in this line.", style: muted)
  }
}

fn verdict_text(line: Line, found: Scansion, length: Int) -> Text {
  match found.verdict {
    :fits => "Fits: {found.count} at the last stress."
    :too_long => "Too long by {found.count - length}, even with every join that you allow."
    :too_short => "Too short by {length - found.count}, even with every separation that you allow."
    :needs_retyping => retyping_text(line.verse)
    :needs_marks => "Not marked yet: {line.verse.unknown_words().join(", ")}"
    :needs_stress if line.verse.doubtful_word() is some(word) =>
      "The last word, \"{joined(word, "")}\", has no stress. Press e to answer."
    :needs_stress => "There's no stressed syllable to count up to."
  }
}

fn retyping_text(verse: Verse) -> Text {
  var sentences = List<Text>()
  if verse.first_to_spell_out() is some(thing) { sentences.push("\"{thing}\" can't be counted.") }
  if verse.letters_before_invisible() is some(letters) {
    place = if letters.is_empty() { "starts the line" } else { "follows \"{letters}\"" }
    sentences.push("An invisible character {place}.")
  }

  sentences.join(" ")
}

// How to mend a line that has no count.
fn advice(verse: Verse, verdict: Verdict) -> Text {
  if verse.first_to_spell_out() is not none { return "Press e, and spell it out." }
  if verdict is :needs_retyping { return "Press e, and retype that part of the line." }
  if verdict is :needs_marks {
    return "Press m to have marks proposed, or e to type your own: pal/*mei/ras, *mar"
  }

  if verdict is :needs_stress and verse.doubtful_word() is some(word) {
    return "Put * before its stress, or end it with / if it's unstressed: {joined(word, "/")}/"
  }

  "Press e. Put / between syllables and * before a stress: pal/*mei/ras, *mar"
}

fn joined(word: [Syllable], separator: Str) -> Text {
  word.map(syllable => syllable.letters).join(separator)
}

fn junction_text(
  line: Line,
  choice: Choice,
  at: Size,
  preferences: Preferences,
  is_picked: Bool = false,
) -> Text {
  kind = kind_at(line.verse, at) else panic("the cursor rests only on junctions")
  reason = if line.verse.syllables[at].fixed is not none {
    "by your ear"
  } else if at >= counted_syllables(line.verse) {
    "past the last stress"
  } else if is_picked {
    "as you picked"
  } else if choice == preferences.habit(kind).rule.first {
    "as you prefer"
  } else {
    "for the count"
  }

  pair = "\"{line.verse.syllables[at - 1].letters}\" and \"{line.verse.syllables[at].letters}\""
  "{pair}: {if choice is :join { "joined" } else { "separated" }} {reason} ({kind.title})."
}

fn readings_panel(editor: Editor) {
  // Each row is the text of a reading that fits the current line, and only the scan's has a
  // pointer.
  claim before ui.label(text, _, _, _, _) {
    editor.line() is some(line)
      and last marked_reading(listed, reading) returned marked
      and listed == line.verse
      and reading_fits(line.verse, editor.stanza.preferences, reading)
      and text
        == if reading == line.scan(editor.stanza.preferences).reading {
          "› {marked}"
        } else {
          "  {marked}"
        }
  }

  claim before readings_title(total, is_picked) {
    editor.line() is some(line)
      and total == line.plan(editor.stanza.preferences).fitting_total()
      and is_picked == line.scan(editor.stanza.preferences).is_picked
  }

  height: ui.Length = :fixed(listed_readings + 2)
  line = editor.line() else return ui.panel("Readings", height: height, () => {})
  found = line.scan(editor.stanza.preferences)
  plan = line.plan(editor.stanza.preferences)
  title = if found.verdict.has_count() {
    readings_title(plan.fitting_total(), found.is_picked)
  } else {
    "Readings"
  }

  ui.panel(title, height: height, padding: (1, 0), () => {
    if found.verdict is not :fits { return }
    for reading in readings_around(plan, found.reading) {
      text = marked_reading(line.verse, reading)
      if reading == found.reading {
        ui.label("› {text}", style: accent)
      } else {
        ui.label("  {text}")
      }
    }
  })
}

fn readings_title(total: Int?, is_picked: Bool) -> Text {
  title: Text = match total {
    some(0) => "No reading fits"
    some(1) => "1 reading fits"
    some(many) => "{many.with_commas()} readings fit"
    none => "Countless readings fit"
  }

  if is_picked { "{title} · picked" } else { title }
}

// A reading that fits, and enough of its neighbors to fill the list.
fn readings_around(plan: Plan, take shown: List<Choice>) -> List<List<Choice>> {
  proved require plan.fits(shown)
  claim result.has(old shown) and every reading in result { plan.fits(reading) }

  var readings: List<List<Choice>> = [shown]
  for _ in 1..listed_readings {
    if readings.size < listed_readings and plan.reading_before(readings[0]) is some(earlier) {
      readings.insert(0, earlier)
    }

    if readings.size < listed_readings
        and plan.reading_after(readings[readings.size - 1]) is some(later) {
      readings.push(later)
    }
  }

  readings
}
