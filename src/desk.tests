// A Desk runs the view with no terminal, for tests that press keys and read the screen. Their file
// has to provide a FakeDisk.
import io
import extra/term_ui as ui
import ./app { App }
import ./helpers { below_header, marks_of }
import ./storage { Places }
import ./view

pub const down = "\x1b[B"
pub const left = "\x1b[D"
pub const right = "\x1b[C"
pub const escape = "\x1b"

// The keys that replace the current verse. Ctrl-U clears the draft.
pub fn retype(typed: Str) -> Text { "e\x15{typed}\r" }

pub table Keys | bytes: Str {
  up           | "\x1b[A"
  down         | "\x1b[B"
  left         | "\x1b[D"
  right        | "\x1b[C"
  join         | "j"
  separate     | "s"
  free         | "f"
  next         | "n"
  previous     | "p"
  give_up      | "x"
  steps        | "    "
  enter        | "\r"
  escape       | "\x1b"
  undo         | "u"
  preferences  | "o"
  save         | "w"
  quit         | "q"
}

pub const exile = "*On/de *can/ta o Sa/bi/*á;\n*Mi/nha *ter/ra *tem pal/*mei/ras,\nAs aves\n"

pub fn test_places() -> Places { Places { stanza: "poem.txt", folder: "verso" } }

pub data Desk { app: App, session: ui.Session }

pub fn Desk.new(text: Str = exile) -> Desk {
  io.save("poem.txt", text)
  Desk { app: App.open(test_places()), session: ui.Session.new((80, 24)) }
}

// Returns the text on the screen after these keys are typed.
pub fn Desk.press(edit self, keys: Str) -> Text {
  @session.send_keys(keys)
  @session
    .render((edit provider) => with ui.View = edit provider { view.show(edit @app, test_places()) })
    .text()
}

pub fn Desk.expect_after(edit self, keys: Str, texts: [Str]) {
  screen = @press(keys)
  for text in texts { expect screen.contains(text) }
}

pub fn Desk.reopen_after(edit self, keys: Str) {
  @expect_after("{keys}w", ["Saved"])
  @app = App.open(test_places())
}

// Saves the stanza after these keys, and returns the file's lines below the format and the length.
pub fn Desk.saved_after(edit self, keys: Str) -> List<Text> {
  @expect_after("{keys}w", ["Saved"])
  below_header(@app.file_text else panic("it wasn't saved"))
}

// Returns what the box holds after these keys, or none if it's closed.
pub fn Desk.box_after(edit self, keys: Str) -> Text? {
  screen = @press(keys)
  if screen.contains("╭ Verse ") { panel_rows(screen, "Verse").join("\n") } else { none }
}

// Returns what's said above the box after these keys.
pub fn Desk.preview_after(edit self, keys: Str) -> List<Text> {
  panel_rows(@press(keys), "Proposal").filter(row => not row.is_empty())
}

pub fn Desk.marks(self) -> List<Text> { marks_of(@app.editor) }

// Each row, without its marks.
pub fn Desk.words(self) -> List<Text> {
  @app.editor.stanza.rows.map(row => if row.value is :line(line) {
    line.verse.plain()
  } else {
    row.value.marked()
  })
}

// The rows inside the panel with this title.
pub fn panel_rows(screen: Str, title: Str) -> List<Text> {
  lines = screen.lines()
  top = lines.find_where(line => line.starts_with("╭ {title} "))
    else panic("no {title} in {screen}")
  size = lines[top + 1..].find_where(line => line.starts_with("╰")) else panic("it has no end")
  lines[top + 1..top + 1 + size].map(line => "{line.trim_prefix("│").trim_suffix("│").trim()}")
}

// The words in the list on the disk, in order of their spelling.
pub fn listed_words() -> Text { test_places().load_word_list().words.text() }
