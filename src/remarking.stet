// What filling in, proposing and correcting share: giving a word other breaks and stresses, and
// making a verse of the result.
part of verse

// What to do with a closing / that the new marks have made needless, as in "pa/ra/-*chu/va".
type IdleClosings = keep | drop

// This verse with other syllables, whose closings are put right. Returns none if a fixed join is
// left with no vowels to hold.
fn Verse.with_syllables(self, take syllables: List<Syllable>, idle: IdleClosings) -> Verse? {
  proved require spelled(syllables) == spelled(@syllables)
  claim if result is some(verse) {
    verse.wording() == @wording() and is_same_but_for_closings(verse.syllables, old syllables)
  }

  claim if result is some(verse) and idle is :keep {
    every at, was in old syllables {
      verse.syllables[at].is_closed == was.is_closed or is_left_open(old syllables, at)
    }
  }

  if idle is :drop { drop_idle_closings(edit syllables) }
  close_recalled_words(edit syllables)
  if stray_fix(syllables) is none { Verse { syllables, tail: @tail } } else { none }
}

// The letters come from the word and not from the pattern, so its capitals and the way its accents
// are stored stay as they were. No closing / comes along. Returns none if the two don't line up.
fn cut_like(word: Syllable, pattern: Verse) -> List<Syllable>? {
  claim if result is some(pieces) { spelled(pieces) == spelled([word]) }
  claim if result is some(pieces) {
    keeps_fix(word, pieces) and is_stressed_like(pieces, pattern.syllables)
  }

  var pieces = List<Syllable>(), rest = word.letters[..]
  for at, model in pattern.syllables {
    invariant if at == 0 {
      pieces.size == 0 and rest == word.letters
    } else {
      spelled(pieces) + utf8_chars(rest) == spelled([word])
    }

    invariant at == 0 or keeps_fix(word, pieces)
    invariant is_stressed_like(pieces, pattern.syllables[..at])

    letters = unicode.first_graphemes(rest, unicode.grapheme_count(model.letters))
    if letters.is_empty() { return none }
    proof utf8_chars_cut(rest, letters.size)
    prove utf8_chars(rest) == utf8_chars(letters) + utf8_chars(rest[letters.size..])
    rest = rest[letters.size..]
    stress = model.stress
    pieces.push(
      if at == 0 {
        Syllable { ..word, letters, stress, is_closed: false }
      } else {
        Syllable { lead: "", letters, stress }
      }
    )
  }

  if rest.is_empty() and not pieces.is_empty() { pieces } else { none }
}

// An odd break that's remembered, such as "h/oje", could leave a fixed join with no vowels to hold.
fn Verse.keeps_joins(self, start: Size, end: Size, pieces: [Syllable]) -> Bool {
  keeps_own = @syllables[start].fixed is none or spelling.starts_with_vowel(pieces[0].letters)
  keeps_next = @syllables.get(end)?.fixed is none
    or spelling.ending(pieces[pieces.size - 1].letters) is not :consonant
  keeps_own and keeps_next
}

spec fn keeps_fix(word: Syllable, pieces: [Syllable]) -> Bool {
  pieces.size > 0
    and pieces[0].lead == word.lead
    and pieces[0].fixed == word.fixed
    and every at in 1..pieces.size { pieces[at].fixed is none }
}

spec fn is_stressed_like(pieces: [Syllable], pattern: [Syllable]) -> Bool {
  pieces.size == pattern.size and every at, piece in pieces { piece.stress == pattern[at].stress }
}
