// What the screen shows during a walk, and what each key does then. walk.stet has the steps.
part of view

const beat = 450ms

fn walking(edit app: App) {
  claim if (old app).is_walk_current() { app.is_walk_current() }

  :walking(recital) = app.mode else return
  if recital.walk.status() is :fits and ui.is_pressed(:enter) {
    app.editor.pick(recital.walk.choices)
    app.mode = :browsing
  }

  if ui.is_pressed(:escape) or ui.is_pressed(:char('q')) { app.mode = :browsing }
  if edit app.mode is :walking(current) { step_keys(edit current) }
}

fn step_keys(edit recital: Recital) {
  if ui.is_pressed(:char(' ')) or ui.is_pressed(:right) { recital.step() }
  if ui.is_pressed(:left) { recital = Recital { walk: recital.walk.rewound() } }
  if ui.is_pressed(:char('r')) { recital.is_running = not recital.is_running }
  if recital.is_running and ui.every("beat", beat) { recital.step() }
}

fn walk_details(line: Line, preferences: Preferences, walk: Walk) {
  claim before strip.draw(_, verse, reading, _, _) {
    verse == line.verse and reading == walk.choices
  }

  at = walk.choices.size - 1
  cursor = Size.of(at).map(latest => strip.Cursor.syllable(latest))
  ui.canvas(height: :fixed(strip.height), (edit frame) => {
    strip.draw(edit frame, line.verse, walk.choices, preferences.length, cursor)
  })

  ui.label(status_text(walk), style: status_style(walk.status()))
  if at >= 0 and line.verse.is_junction(at) and walk.status() is not :exhausted {
    ui.label(junction_text(line, walk.choices[at], at, preferences))
  }
}

fn status_text(walk: Walk) -> Text {
  progress = "{walk.count()} of {walk.plan.length}"
  match walk.status() {
    :counting if walk.has_backed_up => "Backed up to try the other way: {progress}."
    :counting if walk.choices.size > walk.plan.counted =>
      "Past the last stress, so still {progress}."
    :counting => "Counting: {progress}."
    :too_long => "That makes {walk.count()}, one too many. Back up."
    :too_short => "Only {progress} at the last stress. Back up."
    :fits => "Fits: {walk.count()} at the last stress."
    :exhausted if walk.plan.fitting_total() == 0 => "Nowhere left to back up to: no reading fits."
    :exhausted => "Nowhere left to back up to: no other reading fits."
  }
}

table status_style(status: Status) -> Style {
  :counting               => Style {}
  :too_long or :too_short => failure
  :fits                   => success
  :exhausted              => warning
}
