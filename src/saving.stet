// Opening and saving, and what the poet is told about it.
part of app

pub fn App.open(places: Places) -> App {
  claim if succeeds { result.is_walk_current() }

  list = places.load_word_list()
  (file, file_text) = places.load_stanza()
  Opened { editor, differing_word } = take opening.open(file, list)
  var app = App { saved: editor.stanza, editor, file_text }
  if differing_word is some(word) {
    app.tell("\"{word}\" is remembered with other marks. Press c to settle it.")
  }

  app.save_words(places)
  app
}

pub fn App.is_saved(self) -> Bool { @editor.stanza == @saved }

// The text of a stanza's file with all that would be lost if the program ended now, or none if
// nothing would. A draft may have mistakes, so its rows go at the end as notes.
pub fn App.unsaved_text(self) -> Text? {
  draft = @changed_draft() else ""
  if @is_saved() and draft.is_empty() { return none }
  stanza_file.text_of(@editor.stanza.value) + draft.lines().map(row => "# {row}\n").join("")
}

fn App.changed_draft(self) -> Text? {
  if @mode is :correcting(word) { return word }
  :typing(draft) = @mode else return none
  is_untouched = if draft.offer is some(offer) {
    offer.proposal.verse.marked() == draft.text
  } else {
    draft.placement is :instead and @editor.row() is some(row) and row.marked() == draft.text
  }

  if is_untouched { none } else { draft.text }
}

// Returns whether the stanza was saved.
pub fn App.save(edit self, places: Places, may_overwrite: Bool = false) -> Bool {
  claim before Places.save_stanza(_, text, _, _) {
    text == stanza_file.text_of((old self).editor.stanza.value)
  }

  claim if result { Places.save_stanza returned _ }

  // A save that fails never makes the stanza look saved, so quitting still asks.
  claim @editor.stanza == old @editor.stanza
  claim @saved == if result { @editor.stanza } else { old @saved }

  @mode = :browsing
  text = stanza_file.text_of(@editor.stanza.value)
  places.save_stanza(text, @file_text, may_overwrite) catch e {
    match e {
      storage.ChangedElsewhere(_) => @mode = :confirming_overwrite
      storage.Failure(failure) => @notice = "Not saved: {failure.message}"
    }

    return false
  }

  (@saved, @file_text, @notice) = (@editor.stanza, text, "Saved, with each reading marked.")
  true
}

fn App.save_words(edit self, places: Places) {
  @editor.words.save(places) catch e { @tell(e.message) }
}
