// The boxes that open over the screen.
part of view

// Row 0 is the length, and each later row is a kind of junction.
fn preferences_dialog(edit app: App, current: Size) {
  preferences = copy app.editor.stanza.preferences
  ui.dialog("preferences", "Preferences", width: :fixed(64), gap: 1, () => {
    rows = Kind.all.size + 1
    selected = ui.list("preferences", rows, current, height: :fixed(rows), row => {
      ui.label(preference_text(preferences, Kind.all.get(row - 1)))
    })

    if selected != current { app.mode = :choosing(selected) }

    ui.text(" \"Rather\" gives way to the count, \"always\" only to your ear.", style: muted)
    hints([("↑↓", "choose"), ("←→", "change"), ("esc", "close")])
    if ui.is_pressed(:left) { app.adjust(Kind.all.get(current - 1), -1) }
    if ui.is_pressed(:right) { app.adjust(Kind.all.get(current - 1), 1) }
    if is_dismissed('o') { app.mode = :browsing }
  })
}

fn preference_text(preferences: Preferences, junction: Kind?) -> Text {
  kind = junction else return " {"syllables in a line".pad_end(39)}‹ {preferences.length} ›"
  " {kind.title.pad_end(26)}{kind.example.pad_end(13)}‹ {preferences.habit(kind).title} ›"
}

const help: [(Str, Str)] = [
  ("↑ ↓", "choose a line"),
  ("← →", "choose a junction, where two vowels meet"),
  ("j s f", "fix it joined, fix it separate, or free it"),
  ("n p", "take the next or the previous reading that fits"),
  ("x", "give up the line's pick"),
  ("space r", "count the line a step at a time, or let it run"),
  ("a i", "add a verse below, or insert one above"),
  ("e d u", "edit the line, delete it, or undo"),
  ("m", "propose marks for each line that needs them"),
  ("c", "correct a word's marks in every verse"),
  ("o", "set the length, and how you prefer to read"),
  ("w q", "save, or quit"),
  ("", ""),
  ("pal/*mei/ras", "/ is a break, and * comes before a stress"),
  ("pa/ra  tem/", "words with no stress"),
  ("pa/ra/  um/", "a line's last word, if it has no stress"),
  ("*can/ta +o", "+ is fixed as joined, and | as separate"),
  ("# Título", "a line that isn't counted"),
  ("‿  ●  ( )", "a join, a stress, and what follows the last one"),
]

fn help_dialog(edit app: App) {
  ui.dialog("help", "Keys and marks (esc closes)", width: :fixed(68), () => {
    for (key, meaning) in help {
      ui.styled_text([Run { text: " {key.pad_end(15)}", style: accent }, Run { text: meaning }])
    }

    if is_dismissed('?') { app.mode = :browsing }
  })
}

fn overwrite_dialog(edit app: App, places: Places) {
  ui.dialog("overwrite", "The file was changed by something else", () => {
    hints([("y", "save over it"), ("esc", "leave it")])
    if ui.is_pressed(:char('y')) { _ = app.save(places, may_overwrite: true) }
    if is_dismissed('n') { app.mode = :browsing }
  })
}

fn quit_dialog(edit app: App, places: Places) {
  ui.dialog("quit", "Save the stanza before you go?", () => {
    hints([("y", "save"), ("n", "drop the changes"), ("esc", "stay")])
    if ui.is_pressed(:char('y')) and app.save(places) { ui.quit() }
    if ui.is_pressed(:char('n')) { ui.quit() }
    if ui.is_pressed(:escape) { app.mode = :browsing }
  })
}

fn is_dismissed(own_key: Char) -> Bool {
  ui.is_pressed(:escape)
    or ui.is_pressed(:enter)
    or ui.is_pressed(:char('q'))
    or ui.is_pressed(:char(own_key))
}
