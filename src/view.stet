// What the screen shows, and what each key does.
import extra/term_ui as ui
import ./app { App }

pub fn show(app: App) {
  ui.panel("Stanza", height: :fill, () => {
    for line in app.lines { ui.label(line) }
  })

  if ui.is_pressed(:char('q'), help: "quit") { ui.quit() }
  ui.key_help()
}
