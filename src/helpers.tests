// Helpers that the tests of several modules share.
import io
import ./editor { Editor, Placement }
import ./lexicon { Lexicon }
import ./opening
import ./stanza { Row }
import ./stanza_file
import ./storage { WordList }
import ./verse

// An editor on a file that holds `text`, with this list of words. It uses no disk.
pub fn editor_of(text: Str, list: Str = "") -> Editor {
  opening.open(stanza_file.parse(text), WordList { text: list, words: Lexicon.parse(list) }).editor
}

// Enters a row for each line of `typed`.
pub fn type_in(edit editor: Editor, typed: Str, placement: Placement) {
  editor.enter(editor.entry(typed.split('\n').map(row => Row.parse(row)), placement))
}

// Each row, as she would type it.
pub fn marks_of(editor: Editor) -> List<Text> { editor.stanza.rows.map(row => row.value.marked()) }

// What a save would write.
pub fn file_of(editor: Editor) -> Text { stanza_file.text_of(editor.stanza.value) }

// A saved file's lines, without the format and the length.
pub fn below_header(file: Str) -> List<Text> { file.lines()[2..].map(line => "{line}") }

// Replaces the list of words, as she might by hand.
pub fn write_list(text: Str) {
  io.make_private_folders("verso")
  io.save("verso/words.txt", text)
}

// These strike out marks without the program's help. A bare text still has its fixed joins.
pub fn bare(marked: Str) -> Text { marked.replace("/", "").replace("*", "") }
pub fn unfixed(marked: Str) -> Text { marked.replace("+", "").replace("|", "") }
pub fn without_marks(marked: Str) -> Text { bare(unfixed(marked)) }

// Adds each piece to `start` in turn, and returns the text after each. A piece that would be
// refused is left out, so that long verses are reached.
pub fn growing_verses(pieces: [Str], start: Str = "", is_backward: Bool = false) -> List<Text> {
  var verses = List<Text>(), typed: Text = start
  for piece in pieces {
    longer = if is_backward { piece + typed } else { typed + piece }
    _ = verse.parse(longer) catch _ { continue }
    verses.push(longer)
    typed = longer
  }

  verses
}

pub fn grown_verse(pieces: [Str], start: Str = "", is_backward: Bool = false) -> Text {
  growing_verses(pieces, start, is_backward).last() else start
}
