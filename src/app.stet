// The program's state. This module knows nothing about the screen.
import ./editor { Editor }

pub data App {
  editor: Editor,
  // What to tell the poet until her next key.
  notice: Text = "",
}
