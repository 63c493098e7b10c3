// Types into the built program, PROGRAM, on a terminal of its own, and checks what it draws.
import exec
import io
import net
import settings
import tasks
import extra/tui

// Plays the program's output on `screen`, which is a terminal emulator, until that shows `text`.
fn wait_for(terminal: net.Conn, edit screen: tui.Pane, text: Str) {
  while not screen.frame(0).text().contains(text) {
    output = tasks.limit_waits(60s, () => terminal.next()) catch _ { none }
    _ = screen.push(output else panic("it didn't show {text}, but {screen.frame(0).text()}"))
  }
}

// What the file holds at the end, and the most memory that the program had, in bytes. There's no
// figure unless that's more than this script has had.
pub data Played { text: Text, peak: Int? }

// Opens a file that holds `text`. Each step is some keys, and what the screen must then show.
pub fn play(text: Str, steps: [(Str, Str)]) -> Played {
  program = settings.program("PROGRAM") else panic("PROGRAM isn't set")
  options = exec.Start {
    input: :terminal,
    output: :terminal,
    rows: 24,
    columns: 80,
    input_permit: exec.any_input(),
    settings: [exec.EnvVar { name: "XDG_DATA_HOME", value: "." }],
  }

  io.save("stanza.txt", text)
  :started(child) = exec.start("{program} stanza.txt", options) else panic("it didn't start")
  terminal = Exec.stream(child, :input) else panic("it has no terminal")
  var screen = tui.Pane.new(80, 24, 0)
  for (keys, expected) in steps {
    terminal.add(keys.bytes)
    wait_for(terminal, edit screen, expected)
  }

  // Read to the end, since it can't end while the terminal's buffer is full.
  terminal.add("q".bytes)
  while tasks.limit_waits(60s, () => terminal.next()) is not none {}
  _ = Exec.wait_without_reaping(child)
  :ok(_, _, peak) = Exec.resource_usage(child) else panic("its memory wasn't measured")
  if not exec.wait_for_end(child) is :exited(0) { panic("it didn't end cleanly") }
  Played { text: io.read_text("stanza.txt"), peak }
}
