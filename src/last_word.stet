// A line is counted up to its last stress, so it matters most whether its last word has one.
part of verse

// The first and last syllables of the last word. Unstressed parts of one syllable after a hyphen
// are passed over, as in "dizer-te".
fn last_word(syllables: [Syllable]) -> (Size, Size)? {
  claim if result is some((first, last)) {
    is_last_word(syllables, first, last)
  } else {
    syllables.is_empty()
  }

  if syllables.is_empty() { return none }
  last = syllables.find_last_where(syllable => {
    syllable.stress is :stressed or not spelling.is_hyphen(syllable.lead)
  }) else 0

  first = syllables[..last + 1].find_last_where(syllable => not syllable.lead.is_empty()) else 0
  (first, last)
}

// The last word's syllables, if the poet has neither stressed it nor closed it with a /.
pub fn Verse.doubtful_word(self) -> [Syllable]? {
  claim (result is not none) == @ends_in_doubt()

  (first, last) = try last_word(@syllables)
  word = @syllables[first..last + 1]
  is_answered = @syllables[last].is_closed or word.any(syllable => syllable.stress is :stressed)
  if is_answered { none } else { word }
}

// A closing / is kept only on the last word, and where a word couldn't be read back without it.
fn drop_idle_closings(edit syllables: [Syllable]) {
  claim spelled(syllables) == spelled(old syllables)
  claim is_same_but_for_closings(syllables, old syllables)

  (_, last) = last_word(syllables) else return
  for at in 0..syllables.size {
    if syllables[at].is_closed and at != last and not needs_closing_mark(syllables, at) {
      syllables[at].is_closed = false
    }
  }
}

// A word that's recalled as unstressed gets the closing / that it needs to be read back, unless
// it's the last. Only the poet can close that one.
fn close_recalled_words(edit syllables: [Syllable]) {
  claim spelled(syllables) == spelled(old syllables)
  claim is_same_but_for_closings(syllables, old syllables)
  claim every at, was in old syllables {
    syllables[at].is_closed == was.is_closed or is_left_open(old syllables, at)
  }

  (_, last) = last_word(syllables) else return
  for at in 0..syllables.size {
    if at != last and is_left_open(syllables, at) { syllables[at].is_closed = true }
  }
}

pub spec fn Verse.ends_in_doubt(self) -> Bool {
  last_word(@syllables) is some((first, last))
    and not @syllables[last].is_closed
    and every at in first..last + 1 { @syllables[at].stress is not :stressed }
}

spec fn is_same_but_for_closings(one: [Syllable], other: [Syllable]) -> Bool {
  one.size == other.size
    and every at, own in one { own == Syllable { ..other[at], is_closed: own.is_closed } }
}

spec fn is_last_word(syllables: [Syllable], first: Int, last: Int) -> Bool {
  0 <= first <= last < syllables.size
    and (first == 0 or syllables[first].lead != "")
    and (every at in first + 1..last + 1 { syllables[at].lead == "" })
    and (last == 0 or not is_passed_over(syllables[last]))
    and every at in last + 1..syllables.size { is_passed_over(syllables[at]) }
}

spec fn is_passed_over(syllable: Syllable) -> Bool {
  syllable.lead is "-" | "\u{2010}" | "\u{2011}" and syllable.stress is not :stressed
}
