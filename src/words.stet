// Carrying a word's marks from one verse to another.
part of verse

// Each word whose marks are known, as a verse of its own. Fixed joins belong to their line, so they
// are left out.
pub fn Verse.known_words(self) -> List<Verse> {
  var words = List<Verse>()
  for at, syllable in @syllables {
    if syllable.stress is :unknown { continue }
    if @starts_word(at) { words.push(Verse { syllables: [], tail: "" }) }
    words[words.size - 1].syllables.push(Syllable { ..syllable, lead: "", fixed: none })
  }

  words
}

// Gives each unknown word the marks of the word that `recall` finds for it.
pub fn Verse.filled_in(self, recall: fn(Str) -> Verse?) -> Verse {
  claim result.wording() == @wording()

  var syllables = List<Syllable>()
  for at, syllable in @syllables {
    invariant spelled(syllables) == spelled(@syllables[..at])

    if syllable.stress is :unknown
        and recall(syllable.letters) is some(pattern)
        and cut_like(syllable, pattern) is some(pieces) {
      syllables.append(pieces)
    } else {
      syllables.push(syllable)
    }
  }

  // An odd break, such as "h/oje", could leave a fixed join with no vowels to hold.
  if stray_fix(syllables) is none { Verse { syllables, tail: @tail } } else { self }
}

// The letters come from the word and not from the pattern, so its capitals and the way its accents
// are stored stay as they were. Returns none if the two don't line up.
fn cut_like(word: Syllable, pattern: Verse) -> List<Syllable>? {
  claim if result is some(pieces) { spelled(pieces) == spelled([word]) }

  var pieces = List<Syllable>(), rest = word.letters[..]
  for at, model in pattern.syllables {
    invariant if at == 0 {
      pieces.size == 0 and rest == word.letters
    } else {
      spelled(pieces) + utf8_chars(rest) == spelled([word])
    }

    letters = unicode.first_graphemes(rest, unicode.grapheme_count(model.letters))
    if letters.is_empty() { return none }
    proof utf8_chars_cut(rest, letters.size)
    prove utf8_chars(rest) == utf8_chars(letters) + utf8_chars(rest[letters.size..])
    rest = rest[letters.size..]
    stress = model.stress
    pieces.push(
      if at == 0 {
        Syllable { ..word, letters, stress }
      } else {
        Syllable { lead: "", letters, stress }
      }
    )
  }

  if rest.is_empty() and not pieces.is_empty() { pieces } else { none }
}
