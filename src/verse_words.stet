// Taking a verse apart into its marked words, which is what a lexicon learns from it.
part of verse

// A marked word. If it leans on the stress of a later part of its compound, as in "bei/ja-*flor",
// its marks hold only before the rest of that compound.
pub data Word { marks: Verse, only_before: Text? = none }

pub fn Word.sounds(self) -> (Sounds, Text?) { (@marks.sounds(), @only_before) }

// A text whose only known word is this one.
pub fn Word.marked(self) -> Text { @marks.marked() + (@only_before else "") }

// Each word whose marks are known. Fixed joins belong to their line, so they are left out, as is a
// closing / that a word has only for being last.
pub fn Verse.known_words(self) -> List<Word> {
  var words = List<Word>(), words_before_space = 0, is_garbled = false
  for at, syllable in @syllables {
    follows_space = at == 0 or syllable.lead.chars.any(char => char.is_space())
    if follows_space { (words_before_space, is_garbled) = (words.size, false) }

    // A marked sign or an invisible character hides where words begin and end, so nothing is
    // learned between the spaces on either side of it.
    is_cut = not follows_space and syllable.lead.chars.any(char => spelling.is_invisible(char))
    if is_cut or spelling.has_sign(syllable.letters) {
      is_garbled = true
      words.truncate(words_before_space)
    }

    if is_garbled or @is_bare(at) { continue }
    if @starts_word(at) {
      words.push(Word { marks: Verse { syllables: [], tail: "" } })
    }

    edit word = words[words.size - 1]
    is_closed = syllable.is_closed and needs_closing_mark(@syllables, at)
    word.marks.syllables.push(Syllable { ..syllable, lead: "", fixed: none, is_closed })
    if @rest_of_compound(at) is some(rest)
        and word.marks.syllables.all(own => own.stress is :unstressed) {
      word.only_before = rest
    }
  }

  words
}

// If a hyphen follows the syllable, the key of all that hyphens join to it, such as "-de-lis".
fn Verse.rest_of_compound(self, at: Size) -> Text? {
  var rest = ""
  for syllable in @syllables[at + 1..] {
    if spelling.is_hyphen(syllable.lead) {
      rest.add("-")
    } else if rest.is_empty() or not syllable.lead.is_empty() {
      break
    }

    rest.add(syllable.letters)
  }

  if rest.is_empty() { none } else { spelling.key(rest) }
}
