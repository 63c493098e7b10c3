// Helpers that the tests of several modules share.
import ./editor { Editor, Placement }
import ./lexicon { Lexicon }
import ./opening
import ./stanza { Row }
import ./stanza_file
import ./storage { WordList }

// An editor on a file that holds `text`, with this list of words. It uses no disk.
pub fn editor_of(text: Str, list: Str = "") -> Editor {
  opening.open(stanza_file.parse(text), WordList { text: list, words: Lexicon.parse(list) }).editor
}

// Enters a row for each line of `typed`.
pub fn type_in(edit editor: Editor, typed: Str, placement: Placement) {
  editor.enter(editor.entry(typed.split('\n').map(row => Row.parse(row)), placement))
}
