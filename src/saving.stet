// Opening and saving, and what the poet is told about it.
part of app

pub fn App.open(places: Places) -> App {
  claim if succeeds { result.is_walk_current() }

  list = places.load_words() else WordList {}
  (loaded, file_text) = places.load_stanza(list.words)
  opened = Editor.new(loaded, list.words)
  var app = App { saved: opened.stanza, editor: opened, file_text, list_text: Frozen.of(list.text) }
  app.remember_words(places)
  if loaded.first_word_lacking_in(app.editor.words.value) is some(word) {
    settle = "\"{word}\" is remembered with other marks. Press c to settle it."
    app.notice = "{settle} {app.notice}".trim()
  }

  app
}

pub fn App.is_saved(self) -> Bool { @editor.stanza == @saved }

// The text of a stanza's file with all that would be lost if the program ended now, or none if
// nothing would. A draft may have mistakes, so its rows go at the end as notes.
pub fn App.unsaved_text(self) -> Text? {
  draft = @changed_draft() else ""
  if @is_saved() and draft.is_empty() { return none }
  @editor.stanza.value.text() + draft.lines().map(row => "# {row}\n").join("")
}

fn App.changed_draft(self) -> Text? {
  if @mode is :correcting(word) { return word }
  :typing(draft) = @mode else return none
  is_untouched = if draft.offer is some(offer) {
    offer.proposal.verse.marked() == draft.text
  } else {
    draft.placement is :instead and @editor.row() is some(row) and row.marked() == draft.text
  }

  if is_untouched { none } else { draft.text }
}

// Returns whether the stanza was saved.
pub fn App.save(edit self, places: Places, may_overwrite: Bool = false) -> Bool {
  claim before Places.save_stanza(_, text, _, _) { text == (old self).editor.stanza.value.text() }
  claim if result { Places.save_stanza returned _ }

  // A save that fails never makes the stanza look saved, so quitting still asks.
  claim @editor.stanza == old @editor.stanza
  claim @saved == if result { @editor.stanza } else { old @saved }

  @mode = :browsing
  text = @editor.stanza.value.text()
  places.save_stanza(text, @file_text, may_overwrite) catch e {
    match e {
      storage.ChangedElsewhere(_) => @mode = :confirming_overwrite
      storage.Failure(failure) => @notice = "Not saved: {failure.message}"
    }

    return false
  }

  (@saved, @file_text, @notice) = (@editor.stanza, text, "Saved, with each reading marked.")
  true
}

// Takes up whatever another run, or the poet's own hand, has done to the list. Returns false if it
// can't be read.
fn App.reread_words(edit self, places: Places) -> Bool {
  changed = places.load_words(@list_text.value) catch e {
    @notice = "Can't read the list of words: {e.message}"
    return false
  }

  if take changed is some(list) { @use_list(list) }
  true
}

fn App.use_list(edit self, take list: WordList) {
  @list_text = Frozen.of(take list.text)
  @editor.use_words(take list.words)
}

// Words that can't be written are kept for the next try.
pub fn App.remember_words(edit self, places: Places) {
  if @editor.new_words.value.is_empty() { return }
  list = places.add_words(@editor.new_words.value) catch e {
    @notice = "The new words aren't saved: {e.message}"
    return
  }

  @editor.new_words = Frozen.of(NewWords {})
  @use_list(list)
}
