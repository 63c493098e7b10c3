// Proposing marks for the words that the poet has left bare.
part of verse

// `words` are those whose marks come from their spelling, and not from memory.
pub data Proposal { verse: Verse, words: Set<Text> }

pub fn Verse.proposal(self, remembered: Lexicon) -> Proposal {
  claim result.verse.wording() == @wording()
  spec marked = range_list(0, @syllables.size).flat_map(at => @proposal_at(at, remembered).0)
  claim is_same_but_for_closings(result.verse.syllables, marked)
  claim every at, own in marked {
    result.verse.syllables[at].is_closed == own.is_closed or is_left_open(marked, at)
  }

  var syllables = List<Syllable>(), words = Set<Text>()
  for at, syllable in @syllables {
    (pieces, is_proposed) = @proposal_at(at, remembered)
    syllables.append(pieces)
    if is_proposed { words.add(syllable.letters) }
  }

  prove syllables == marked

  // A proposal never changes her own marks, so even a closing / that's now idle stays.
  verse = @with_syllables(syllables, :keep) else panic("each word's marks keep its fixed joins")
  Proposal { verse, words }
}

// The syllables that take this one's place, and whether they come from its spelling.
fn Verse.proposal_at(self, at: Size, remembered: Lexicon) -> (List<Syllable>, Bool) {
  require at < @syllables.size
  spec own = @syllables[at]
  claim spelled(result.0) == spelled([own])

  // Her own marks and fixed joins stay, and no join is fixed for her.
  claim if not @is_bare(at) { result.0 == [own] }
  claim keeps_fix(own, result.0)

  // A word that's remembered gets those marks, or none.
  claim if remembered.recall(own.letters, @rest_of_compound(at)) is some(pattern) {
    not result.1 and (result.0 == [own] or is_stressed_like(result.0, pattern.syllables))
  }

  word = @syllables[at]
  if not @is_bare(at) { return ([word], false) }

  recalled = remembered.recall(word.letters, @rest_of_compound(at))
  cut = if recalled is some(pattern) { cut_like(word, pattern) } else { cut_as_spelled(word) }
  if cut is some(pieces) and @keeps_joins(at, at + 1, pieces) { return (pieces, recalled is none) }
  ([word], false)
}

fn cut_as_spelled(word: Syllable) -> List<Syllable>? {
  claim if result is some(pieces) {
    spelled(pieces) == spelled([word]) and keeps_fix(word, pieces)
  }

  found = try spelling.syllabify(word.letters)
  var pieces = List<Syllable>()
  for at, letters in found.syllables {
    invariant pieces.size == at and (at == 0 or keeps_fix(word, pieces))
    invariant if at > 0 {
      spelled(pieces)
        == utf8_chars(word.lead) + found.syllables[..at].flat_map(done => utf8_chars(done))
    }

    stress: Stress = if at == found.stressed { :stressed } else { :unstressed }
    pieces.push(
      if at == 0 {
        Syllable { ..word, letters, stress }
      } else {
        Syllable { lead: "", letters, stress }
      }
    )
  }

  pieces
}
