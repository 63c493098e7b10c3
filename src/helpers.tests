// Helpers that the tests of several modules share.
import ./editor { Editor }
import ./lexicon { Lexicon }
import ./stanza { Stanza }
import ./storage { WordList }

// An editor on a file that holds `text`, with this list of words. It uses no disk.
pub fn editor_of(text: Str, list: Str = "") -> Editor {
  Editor.new(Stanza.parse(text), WordList { text: list, words: Lexicon.parse(list) })
}
