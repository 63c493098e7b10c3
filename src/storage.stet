// The files: the stanza that was named, and the remembered words, which all stanzas share.
import io
import ./lexicon { Lexicon, NewWords }
import ./stanza_file { StanzaFile }

pub data Places {
  stanza: Path,
  // The program's own folder.
  folder: Path,
}

fn Places.word_list(self) -> Path { "{@folder}/words.txt" }

// What the list's file holds, and the words in it.
pub data WordList { text: Text = "", words: Lexicon = Lexicon.new() }

pub data Failure { message: Text }

// The stanza's file no longer holds what this run last saw there.
pub data ChangedElsewhere {}

fn read_if_present(path: Path) -> Text? {
  io.read_text(path) catch e {
    if e.reason is :missing { return none }
    fail Failure { message: "{e}" }
  }
}

// Also returns the file's text. A missing file is an empty stanza.
pub fn Places.load_stanza(self) -> (StanzaFile, Text?) {
  text = read_if_present(@stanza)
  is_word_list = io.is_same_file(@stanza, @word_list()) catch e { fail Failure { message: "{e}" } }
  if is_word_list {
    fail Failure { message: "{@stanza.display()} is the list of remembered words, not a stanza" }
  }

  loaded = stanza_file.parse(text else "") catch e {
    fail Failure { message: "{@stanza.display()}, line {e.line_number}: {e.reason}" }
  }

  (loaded, text)
}

pub fn Places.save_stanza(self, text: Str, last_seen: Text?, may_overwrite: Bool) {
  io.update(@stanza, contents => {
    if not may_overwrite and contents is some(found) and found != (last_seen else "").bytes {
      fail ChangedElsewhere {}
    }

    copy text.bytes
  }) catch io.Error(e) {
    fail Failure { message: "{e}" }
  }
}

// Keeps a stanza that the poet had no chance to save, without touching her file.
pub fn Places.rescue(self, text: Str) -> Path {
  path: Path = "{@folder}/unsaved-{Clock.now().seconds()}-{Random.below(1_000_000)}.txt"
  io.make_private_folders(@folder)
  io.save_new(path, text)
  path
}

// A missing list is empty.
pub fn Places.read_word_list(self) -> Text { read_if_present(@word_list()) else "" }

pub fn Places.parse_word_list(self, text: Str) -> WordList {
  words = Lexicon.parse(text) catch e {
    fail Failure {
      message: "{@word_list().display()}, line {e.line_number}: {e.mistake.message()}",
    }
  }

  WordList { text, words }
}

pub fn Places.load_word_list(self) -> WordList { @parse_word_list(@read_word_list()) }

// Only adds to what the file holds now, since the poet or another run may have written there.
// Returns the list as it's left.
pub fn Places.add_words(self, new_words: NewWords) -> WordList {
  var list = WordList {}
  io.make_private_folders(@folder) catch e { fail Failure { message: "{e}" } }
  io.update(@word_list(), contents => {
    held = (contents else []).utf8()
      else fail Failure { message: "{@word_list().display()} isn't UTF-8" }
    list = @parse_word_list(held)
    list.add(new_words)
    copy list.text.bytes
  }) catch io.Error(e) {
    fail Failure { message: "{e}" }
  }

  list
}

fn WordList.add(edit self, new_words: NewWords) {
  added = new_words.still_to_add_to(@words)
  if added.size() > 0 and not @text.is_empty() and not @text.ends_with("\n") { @text.add("\n") }
  @text.add(added.text())
  @words.learn_all(added)
}
