// The files: the stanza that was named, and the remembered words, which all stanzas share.
import io
import ./lexicon { Lexicon, NewWords }
import ./stanza { Stanza }

pub data Places {
  stanza: Path,
  // The program's own folder.
  folder: Path,
}

fn Places.words(self) -> Path { "{@folder}/words.txt" }

pub data Failure { message: Text }

// The stanza's file no longer holds what this run last saw there.
pub data ChangedElsewhere {}

fn read_if_present(path: Path) -> Text? {
  io.read_text(path) catch e {
    if e.reason is :missing { return none }
    fail Failure { message: "{e}" }
  }
}

// Also returns the file's text. A missing file is an empty stanza.
pub fn Places.load_stanza(self, words: Lexicon) -> (Stanza, Text?) {
  text = read_if_present(@stanza)
  is_word_list = io.is_same_file(@stanza, @words()) catch e { fail Failure { message: "{e}" } }
  if is_word_list {
    fail Failure { message: "{@stanza.display()} is the list of remembered words, not a stanza" }
  }

  loaded = Stanza.parse(text else "", words) catch e {
    fail Failure { message: "{@stanza.display()}, line {e.line_number}: {e.reason}" }
  }

  (loaded, text)
}

pub fn Places.save_stanza(self, text: Str, last_seen: Text?, may_overwrite: Bool) {
  io.update(@stanza, contents => {
    if not may_overwrite and contents is some(found) and found != (last_seen else "").bytes {
      fail ChangedElsewhere {}
    }

    copy text.bytes
  }) catch io.Error(e) {
    fail Failure { message: "{e}" }
  }
}

// Keeps a stanza that the poet had no chance to save, without touching her file.
pub fn Places.rescue(self, text: Str) -> Path {
  path: Path = "{@folder}/unsaved-{Clock.now().seconds()}-{Random.below(1_000_000)}.txt"
  io.make_private_folders(@folder)
  io.save_new(path, text)
  path
}

fn Places.parse_words(self, contents: [u8]) -> Lexicon {
  text = contents.utf8() else fail Failure { message: "{@words().display()} isn't UTF-8" }
  Lexicon.parse(text) catch e {
    fail Failure { message: "{@words().display()}, line {e.line_number}: {e.mistake.message()}" }
  }
}

pub fn Places.load_words(self) -> Lexicon { @parse_words(read_if_present(@words()) else "") }

// Only adds to what the file holds now, since the poet or another run may have written there.
pub fn Places.add_words(self, new_words: NewWords) {
  if new_words.is_empty() { return }
  io.make_private_folders(@folder) catch e { fail Failure { message: "{e}" } }
  io.update(@words(), contents => {
    held = contents else []
    added = new_words.additions_to(@parse_words(held)).text()
    needs_newline = not added.is_empty() and held.last() is some(last) and last != '\n'
    concat([held, if needs_newline { "\n" } else { "" }, added])
  }) catch io.Error(e) {
    fail Failure { message: "{e}" }
  }
}
