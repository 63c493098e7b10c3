// What the screen shows, and what each key does.
import extra/term_ui as ui
import extra/tui { Run, Style }
import ./app { App }
import ./editor { Editor }
import ./meter { Choice, Plan }
import ./preferences { Preferences, kind_at }
import ./scansion { Line, Scansion, Verdict, counted_syllables, marked_reading }
import ./stanza { Row }
import ./strip

part panels

const muted = Style { dim: true }
const accent = Style { color: :cyan, bold: true }
const warning = Style { color: :yellow, bold: true }

// This runs again after every key or timer, so the state changes only inside a handler.
pub fn show(edit app: App) {
  ui.intercept_keys(_ => {
    app.notice.clear()
    false
  })

  header(app)
  stanza_panel(edit app)
  line_panel(app)
  readings_panel(app.editor)
  if not app.notice.is_empty() { ui.text(app.notice, style: warning) }
  browsing(edit app)
}

fn browsing(edit app: App) {
  hints([
    ("↑↓", "line"),
    ("←→", "junction"),
    ("j", "join"),
    ("s", "separate"),
    ("f", "free"),
    ("n p", "other readings"),
  ])
  hints([("u", "undo"), ("q", "quit")])

  if ui.is_pressed(:left) { app.editor.move_junction(:back) }
  if ui.is_pressed(:right) { app.editor.move_junction(:forward) }
  if ui.is_pressed(:char('j')) { app.editor.fix(:join) }
  if ui.is_pressed(:char('s')) { app.editor.fix(:separate) }
  if ui.is_pressed(:char('f')) { app.editor.fix(none) }
  if ui.is_pressed(:char('n')) and not app.editor.pick_neighbor(:forward) {
    app.notice = "No later reading fits."
  }

  if ui.is_pressed(:char('p')) and not app.editor.pick_neighbor(:back) {
    app.notice = "No earlier reading fits."
  }

  if ui.is_pressed(:char('u')) and not app.editor.undo() { app.notice = "There's nothing to undo." }
  if ui.is_pressed(:char('q')) { ui.quit() }
}

// A row of keys, each with what it does.
fn hints(keys: [(Str, Str)]) {
  var runs = List<Run>()
  for (key, action) in keys {
    runs.push(Run { text: " {key}", style: accent })
    runs.push(Run { text: " {action} ", style: muted })
  }

  ui.styled_text(runs)
}
