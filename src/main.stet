// verso FILE
//
// Counts the poetic syllables of the Portuguese verses in FILE.
import cli
import io
import screen_io { ScreenIo }
import settings
import system
import terminal
import extra/term_ui as ui
import ./app { App }
import ./storage { Failure, Places }
import ./view

// Counts the poetic syllables of the Portuguese verses in FILE, which needn't exist yet.
data Options { file: cli.File }

Options is cli.Cli { file as "FILE" }

// How long the program has to finish after a signal such as SIGTERM.
const time_to_stop = 5s

fn own_folder() -> Path {
  settings.path("XDG_DATA_HOME/verso")
    else settings.path("LOCALAPPDATA/verso")
    else settings.path("HOME/.local/share/verso")
    else fail settings.invalid("HOME", "it isn't set")
}

// Takes over the terminal, runs the view until it ends, and then puts the terminal back.
fn run_on_screen(edit app: App, places: Places) -> ui.Ending {
  // With the mouse off, a reading can be selected and copied as usual.
  options = ui.Options { uses_mouse: false }
  (ending, received) = terminal.full_screen(time_to_stop, screen => with ScreenIo = screen.io() {
    ui.run(edit app, options, (edit draft, edit provider) => with ui.View = edit provider {
      view.show(edit draft, places)
    })
  }) catch e {
    fail Failure { message: "can't use the terminal: {e}" }
  }

  // If a signal stopped the program, it exits by that signal once main has returned.
  if received is some(signal) { Signals.exit_with_signal(signal) }
  ending
}

fn complain(message: Str) -> u8 { io.report(1, "verso: {system.unquoted_line(message)}") }

// If the stanza can't be kept in a file, it's printed.
fn rescue(text: Str, places: Places) {
  path = places.rescue(text) catch e {
    Console.print(text)
    return Log.line("verso: can't keep the unsaved stanza, so it's printed above: {e}")
  }

  Log.line("verso: the unsaved stanza is in {path}")
}

fn main() -> u8 {
  options = cli.read<Options>("verso") catch e { return cli.report(e) }
  folder = own_folder() catch e { return io.report(2, "verso: {e}") }
  places = Places { stanza: options.file.path(), folder }
  var app = App.open(places) catch e { return complain(e.message) }
  ending = run_on_screen(edit app, places) catch e { return complain(e.message) }

  if ending is :interrupted and app.unsaved_text() is some(text) { rescue(text, places) }

  app.editor.words.save(places) catch e { return complain(e.message) }
  match ending {
    :quit => 0
    :interrupted => 130  // as a shell reports Ctrl-C
  }
}
