// The remembered words: those in the list that all stanzas share, and those that this run has
// learned but has yet to add to it. Nothing else teaches a word, or reads or writes the list.
import ./lexicon { Lexicon, NewWords }
import ./storage { Failure, Places, WordList }
import ./verse { Correction }

pub type RememberedWords {
  // The list's words and the unsaved ones together.
  pub readonly known: Frozen<Lexicon>,
  unsaved: Frozen<NewWords>,
  // What the list held when it was last read or written. It's parsed again only if that changes,
  // since a long list is slow to parse.
  list_text: Frozen<Text>,
}

pub fn RememberedWords.new(take list: WordList) -> RememberedWords {
  RememberedWords {
    known: Frozen.of(take list.words),
    unsaved: Frozen.of(NewWords {}),
    list_text: Frozen.of(take list.text),
  }
}

pub fn RememberedWords.has_unsaved(self) -> Bool { not @unsaved.value.is_empty() }

// Neither has been taught a word that the other hasn't, but one may have read the list since.
pub spec fn RememberedWords.is_same_but_for_list(self, other: RememberedWords) -> Bool {
  identical(@unsaved, other.unsaved)
}

// A file teaches only the words that aren't remembered.
pub fn RememberedWords.learn_from_file(edit self, own_words: Lexicon) {
  met = own_words.without_words_recalled_by(@known.value)
  @add(met, NewWords { met })
}

pub fn RememberedWords.learn_from_box(edit self, take taught: NewWords) {
  taught.met = taught.met.without_words_recalled_by(@known.value)
  @add(taught.still_to_add_to(@known.value), taught)
}

// This replaces even marks that sound the same, as co/*'a does co'/*a.
pub fn RememberedWords.learn_from_correction(edit self, correction: Correction) {
  var marked = Lexicon.new()
  marked.learn(correction.marks)
  @add(marked, NewWords { marked })
}

// Every word that's taught comes through here. `gained` is what the known words gain by it.
fn RememberedWords.add(edit self, gained: Lexicon, taught: NewWords) {
  @known.edit_value(known => known.learn_all(gained))
  @unsaved.edit_value(unsaved => {
    unsaved.marked.learn_all(taught.marked)
    unsaved.met.learn_all(taught.met)
  })
}

// Takes up whatever another run, or the poet's own hand, has done to the list. If that fails, the
// words stay as they were.
pub fn RememberedWords.reread(edit self, places: Places) {
  {
    text = places.read_word_list()
    if text != @list_text.value { @use_list(places.parse_word_list(text)) }
  } catch e {
    fail Failure { message: "Can't read the list of words: {e.message}" }
  }
}

// Words that can't be written are kept for the next try.
pub fn RememberedWords.save(edit self, places: Places) {
  if not @has_unsaved() { return }
  list = places.add_words(@unsaved.value) catch e {
    fail Failure { message: "The new words aren't saved: {e.message}" }
  }

  @unsaved = Frozen.of(NewWords {})
  @use_list(list)
}

fn RememberedWords.use_list(edit self, take list: WordList) {
  list.words.learn_all(@unsaved.value.still_to_add_to(list.words))
  @list_text = Frozen.of(take list.text)
  @known = Frozen.of(take list.words)
}
