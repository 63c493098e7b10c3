// Types into the built program, PROGRAM, on a terminal of its own, and checks what it draws.
import exec
import io
import net
import settings
import tasks
import extra/tui

// Plays the program's output on `screen`, which is a terminal emulator, until that shows `text`.
fn wait_for(terminal: net.Conn, edit screen: tui.Pane, text: Str) {
  while not screen.frame(0).text().contains(text) {
    output = tasks.limit_waits(60s, () => terminal.next()) catch _ { none }
    _ = screen.push(output else panic("it didn't show {text}, but {screen.frame(0).text()}"))
  }
}

// Opens a file that holds `text`. Each step is some keys, and what the screen must then show.
// Returns what the file holds at the end.
fn play(text: Str, steps: [(Str, Str)]) -> Text {
  program = settings.program("PROGRAM") else panic("PROGRAM isn't set")
  options = exec.Start {
    input: :terminal,
    output: :terminal,
    rows: 24,
    columns: 80,
    input_permit: exec.any_input(),
    settings: [exec.EnvVar { name: "XDG_DATA_HOME", value: "." }],
  }

  io.save("stanza.txt", text)
  :started(child) = exec.start("{program} stanza.txt", options) else panic("it didn't start")
  terminal = Exec.stream(child, :input) else panic("it has no terminal")
  var screen = tui.Pane.new(80, 24, 0)
  for (keys, expected) in steps {
    terminal.add(keys.bytes)
    wait_for(terminal, edit screen, expected)
  }

  // Read to the end, since it can't end while the terminal's buffer is full.
  terminal.add("q".bytes)
  while tasks.limit_waits(60s, () => terminal.next()) is not none {}
  if not exec.wait_for_end(child) is :exited(0) { panic("it didn't end cleanly") }
  io.read_text("stanza.txt")
}

const verse = "*On/de *can/ta o Sa/bi/*á;\n"

fn main() {
  saved = play(verse, [("", "2 readings fit"), ("s", "by your ear"), ("w", "Saved")])
  if not saved.contains("= fits 7: On/de /can/ta /o /Sa/bi‿á;") { panic("it saved {saved}") }

  // The words come from the run before.
  _ = play("O sabiá canta onde?", [("", "1 of 1 fit")])

  // A poem as long as Os Lusíadas.
  _ = play(verse.repeat(8816), [
    ("", "8816 of 8816 fit"),
    ("d", "8815 of 8815 fit"),
    ("c*Sa/bi/á\r", "8,815 lines changed"),
    ("u", "8815 of 8815 fit"),
    ("w", "Saved"),
  ])

  // The same, pasted bare. Accepting the first line fills in all but the last.
  _ = play("{"Minha terra tem palmeiras\n".repeat(8815)}As aves que aqui gorjeiam", [
    ("", "0 of 8816 fit"),
    ("m", "This would fit, at 7."),
    ("\r", "8815 of 8816 fit"),
    ("\r", "8816 of 8816 fit"),
    ("w", "Saved"),
  ])

  // Trying each reading of this line in turn would never end.
  _ = play("= syllables: 1000\n{"a ".repeat(2000)}*é", [
    ("", "Countless readings fit"),
    ("n", "(not saved)"),
    ("x", "Gave up the pick"),
    ("u", "fit · picked"),
    ("w", "Saved"),
  ])
}
