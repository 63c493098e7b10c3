// Proposing marks for the words that the poet has left bare.
part of verse

// `words` are those whose marks come from their spelling, and not from memory.
pub data Proposal { verse: Verse, words: Set<Text> }

pub fn Verse.proposal(self, remembered: Lexicon) -> Proposal {
  claim result.verse.wording() == @wording()

  var syllables = List<Syllable>(), words = Set<Text>()
  for at, syllable in @syllables {
    invariant spelled(syllables) == spelled(@syllables[..at])

    (pieces, is_proposed) = @proposal_at(at, remembered)
    syllables.append(pieces)
    if is_proposed { words.add(syllable.letters) }
  }

  if stray_fix(syllables) is not none { panic("each word's marks keep its fixed joins") }
  Proposal { verse: Verse { syllables, tail: @tail }, words }
}

// The syllables that take this one's place, and whether they come from its spelling.
fn Verse.proposal_at(self, at: Size, remembered: Lexicon) -> (List<Syllable>, Bool) {
  word = @syllables[at]
  if word.stress is not :unknown { return ([word], false) }

  recalled = remembered.recall(word.letters, @rest_of_compound(at))
  cut = if recalled is some(pattern) { cut_like(word, pattern) } else { cut_as_spelled(word) }
  if cut is some(pieces) and @keeps_joins(at, pieces) { return (pieces, recalled is none) }
  ([word], false)
}

fn cut_as_spelled(word: Syllable) -> List<Syllable>? {
  found = try spelling.syllabify(word.letters)
  var pieces = List<Syllable>()
  for at, letters in found.syllables {
    stress: Stress = if at == found.stressed { :stressed } else { :unstressed }
    pieces.push(
      if at == 0 {
        Syllable { ..word, letters, stress }
      } else {
        Syllable { lead: "", letters, stress }
      }
    )
  }

  pieces
}

// An odd break that's remembered, such as "h/oje", could leave a fixed join with no vowels to hold.
fn Verse.keeps_joins(self, at: Size, pieces: [Syllable]) -> Bool {
  keeps_own = @syllables[at].fixed is none or spelling.starts_with_vowel(pieces[0].letters)
  keeps_next = @syllables.get(at + 1)?.fixed is none
    or spelling.ending(pieces[pieces.size - 1].letters) is not :consonant
  keeps_own and keeps_next
}
