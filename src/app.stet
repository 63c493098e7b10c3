// The program's state. This module knows nothing about the screen.
import ./editor { Editor, Placement }
import ./stanza { Row }

pub data Draft { placement: Placement, text: Text }

pub type Mode = browsing | typing(Draft)

pub data App {
  editor: Editor,
  mode: Mode = :browsing,
  // What to tell the poet until her next key.
  notice: Text = "",
}

pub fn App.start_typing(edit self, placement: Placement) {
  @mode = :typing(match @editor.row() {
    some(row) => Draft { placement, text: if placement is :instead { row.marked() } else { "" } }
    none => Draft { placement: :below, text: "" }
  })
}

// A draft has several rows if they were pasted. One with a mistake stays open, to be mended.
pub fn App.finish_typing(edit self) {
  :typing(draft) = @mode else return
  rows = draft.text.trim_suffix("\n").split('\n').map(typed => Row.parse(typed)) catch e {
    @notice = e.reason
    return
  }

  @editor.enter(rows, draft.placement)
  @mode = :browsing
}
