// What the screen shows, and what each key does.
import unicode
import extra/term_ui as ui
import extra/tui { Run, Style }
import ./app { App, Draft, Recital }
import ./editor { Editor }
import ./meter { Choice, Plan }
import ./preferences { Kind, Preferences, kind_at }
import ./scansion {
  Line, Scansion, Verdict, counted_syllables, is_plan_of, marked_reading, reading_fits,
}
import ./stanza { Row }
import ./storage { Places }
import ./strip
import ./verse { Syllable, Verse }
import ./walk { Status, Walk }

part dialogs, footer, panels, preview, walk_view

const example = "*Mi/nha *ter/ra *tem pal/*mei/ras"

const muted = Style { dim: true }
const accent = Style { color: :cyan, bold: true }
const success = Style { color: :green, bold: true }
const failure = Style { color: :red, bold: true }
const warning = Style { color: :yellow, bold: true }

// This runs again after every key or timer, so the state changes only inside a handler.
pub fn show(edit app: App, places: Places) {
  // No key leaves a walk on a line that has changed, and a walk is drawn only on its own line.
  claim if (old app).is_walk_current() { app.is_walk_current() }
  claim before walk_details(line, preferences, walk) {
    if (old app).is_walk_current() { is_plan_of(line.verse, preferences, walk.plan) }
  }

  ui.intercept_keys(_ => {
    app.notice.clear()
    false
  })

  header(app, places.stanza)
  stanza_panel(edit app)

  // This step keeps the proof quick.
  prove if (old app).is_walk_current() { app.is_walk_current() }
  if app.mode is :typing(draft) and draft.offer is some(offer) {
    preview_panel(app.editor, draft, offer.proposal.words)
  } else {
    line_panel(app)
  }

  if not app.mode.has_box() { readings_panel(app.editor) }
  match app.mode {
    :browsing => browsing(edit app, places)
    :typing(_) => typing(edit app, places)
    :correcting(_) => correcting(edit app, places)
    :walking(_) => walking(edit app)
    :choosing(row) => preferences_dialog(edit app, row)
    :helping => help_dialog(edit app)
    :confirming_overwrite => overwrite_dialog(edit app, places)
    :confirming_quit => quit_dialog(edit app, places)
  }

  footer(app)
}

fn browsing(edit app: App, places: Places) {
  proved require app.mode is :browsing
  claim app.is_walk_current()

  if ui.is_pressed(:left) { app.editor.move_junction(:back) }
  if ui.is_pressed(:right) { app.editor.move_junction(:forward) }
  if ui.is_pressed(:char('j')) { app.fix(:join) }
  if ui.is_pressed(:char('s')) { app.fix(:separate) }
  if ui.is_pressed(:char('f')) { app.fix(none) }
  if ui.is_pressed(:char('n')) and not app.editor.pick_neighbor(:forward) {
    app.notice = "No later reading fits."
  }

  if ui.is_pressed(:char('p')) and not app.editor.pick_neighbor(:back) {
    app.notice = "No earlier reading fits."
  }

  if ui.is_pressed(:char('x')) {
    app.notice = if app.editor.give_up_pick() {
      "Gave up the pick."
    } else {
      "There's no pick to give up."
    }
  }

  if ui.is_pressed(:char('a')) { app.start_typing(:below) }
  if ui.is_pressed(:char('i')) { app.start_typing(:above) }
  if ui.is_pressed(:char('e')) { app.start_typing(:instead) }
  if ui.is_pressed(:char('m')) { app.start_round(places) }
  if ui.is_pressed(:char('c')) { app.mode = :correcting("") }
  if ui.is_pressed(:char('d')) { app.editor.delete_row() }
  if ui.is_pressed(:char('u')) and not app.editor.undo() { app.notice = "There's nothing to undo." }
  if ui.is_pressed(:char('o')) { app.mode = :choosing(0) }
  if ui.is_pressed(:char('?')) { app.mode = :helping }
  if ui.is_pressed(:char('w')) { _ = app.save(places) }
  if ui.is_pressed(:char('q')) {
    if app.is_saved() { ui.quit() } else { app.mode = :confirming_quit }
  }

  // These come last, so that nothing can change the line once a walk has begun.
  if ui.is_pressed(:char(' ')) { app.start_walking(is_running: false) }
  if ui.is_pressed(:char('r')) { app.start_walking(is_running: true) }
}

fn typing(edit app: App, places: Places) {
  // What's in the box, a proposal included, reaches the stanza and the lexicon only by Enter.
  claim before App.finish_typing(_, _) { ui.text_input returned true }
  claim app.editor.is_same_but_for_cursor(old app.editor) or App.finish_typing called

  ui.panel("Verse", padding: (1, 0), () => {
    if edit app.mode is :typing(draft)
        and ui.text_input("verse", edit draft.text, placeholder: example, max_rows: 3) {
      app.finish_typing(places)
    }
  })

  if ui.is_pressed(:escape) { app.mode = :browsing }
}

fn correcting(edit app: App, places: Places) {
  claim before App.finish_correcting(_, _) { ui.text_input returned true }
  claim app.editor.is_same_but_for_cursor(old app.editor) or App.finish_correcting called

  ui.panel("Word to correct in every verse", padding: (1, 0), () => {
    if edit app.mode is :correcting(word) and ui.text_input("word", edit word) {
      app.finish_correcting(places)
    }
  })

  if ui.is_pressed(:escape) { app.mode = :browsing }
}
