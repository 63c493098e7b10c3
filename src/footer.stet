// The last two rows: the keys that work now, and any notice.
part of view

// A key, and what it does.
type Hint = (Str, Str)

const reading_keys: [Hint] = [
  ("↑↓", "line"),
  ("←→", "junction"),
  ("j", "join"),
  ("s", "separate"),
  ("f", "free"),
  ("n p", "other readings"),
  ("m", "propose"),
]

const general_keys: [Hint] = [
  ("space", "step"),
  ("a", "add"),
  ("e", "edit"),
  ("u", "undo"),
  ("o", "preferences"),
  ("w", "save"),
  ("?", "help"),
  ("q", "quit"),
]

const typing_keys: [Hint] = [
  ("/", "syllable break"),
  ("*", "before a stress"),
  ("enter", "done"),
  ("esc", "cancel"),
]

// A row with nothing to say stays blank, so that the panels don't jump.
fn footer(app: App) {
  match app.mode {
    _ if not app.notice.is_empty() => ui.text(" {app.notice}", style: warning)
    :browsing => hints(reading_keys)
    :walking(recital) if recital.walk.status() is :fits => hints([("enter", "keep this reading")])
    else => ui.label(" ")
  }

  match app.mode {
    :browsing => hints(general_keys)
    :typing(_) | :correcting(_) => hints(typing_keys)
    :walking(recital) => {
      pace = if recital.is_running { "pause" } else { "run" }
      hints([("space →", "step"), ("←", "step back"), ("r", pace), ("esc", "stop")])
    }
    :choosing(_) | :helping | :confirming_overwrite | :confirming_quit => ui.label(" ")
  }
}

fn hints(keys: [Hint]) {
  var runs = List<Run>()
  for (key, action) in keys {
    runs.push(Run { text: " {key}", style: accent })
    runs.push(Run { text: " {action} ", style: muted })
  }

  ui.styled_text(runs)
}
