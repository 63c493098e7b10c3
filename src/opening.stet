// Opening a stanza: its file and the list of words each teach the other, and its picks come back.
import ./editor { Editor }
import ./lexicon { Lexicon }
import ./remembered { RememberedWords }
import ./stanza_file { StanzaFile }
import ./storage { WordList }

// `differing_word` is the first word whose marks in the file are nowhere among the remembered ones.
pub data Opened { editor: Editor, differing_word: Text? }

pub fn open(take file: StanzaFile, take list: WordList) -> Opened {
  claim result.editor.stanza.value.wording() == (old file).stanza.wording()

  fill_in_picked(edit file, list.words)
  var stanza = file.with_picks(), words = RememberedWords.new(list)

  own_words = stanza.marked_words()
  words.learn_from_file(own_words)
  differing_word = stanza.first_word_lacking_in(words.known.value)
  stanza.fill_in(words.known.value, preferred: own_words)
  Opened { editor: Editor.new(stanza, words), differing_word }
}

// A picked verse that was retyped bare is filled in ahead of the rest, since its pick can't be
// matched until then. The marks that it gets then count among the file's own.
fn fill_in_picked(edit file: StanzaFile, listed: Lexicon) {
  claim file.stanza.wording() == (old file).stanza.wording()

  bare_rows = file.picks.keys().filter(at => file.stanza.rows[at].value.has_bare_words())
  if bare_rows.is_empty() { return }
  own_words = file.stanza.marked_words()
  for at in bare_rows {
    file.stanza.rows[at] = Frozen.of(file.stanza.rows[at].value.filled_in(listed, own_words))
  }
}
