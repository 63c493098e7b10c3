// Giving one word new breaks and stresses, wherever a verse has it.
part of verse

// One word, with its breaks and stresses and nothing else.
pub type Correction { pub readonly marks: Verse, key: Text }

pub data InvalidWord { reason: Text }

pub fn Correction.parse(typed: Str) -> Correction {
  word = parse(unicode.trim(typed)) catch e { fail InvalidWord { reason: e.message() } }
  if word.objection() is some(reason) { fail InvalidWord { reason } }
  Correction { key: spelling.key(letters_in(word.syllables)), marks: word }
}

// Why this can't be a correction, if it can't.
fn Verse.objection(self) -> Text? {
  first = @syllables.first() else return "Type a word with its marks, such as pal/*mei/ras."
  if @needs_retyping() {
    return "A word can't hold a numeral, a sign or an invisible character."
  }

  if @syllables[1..].any(syllable => not syllable.lead.is_empty()) {
    return "Type just one word. Each part of a hyphenated word is a word."
  }

  if not (first.lead + @tail).chars.all(char => spelling.is_apostrophe(char)) {
    return "Leave out any punctuation but apostrophes."
  }

  if @syllables.any(syllable => syllable.fixed is not none or syllable.is_closed) {
    return "Leave out +, | and a closing /, which hold only in their own line."
  }

  letters = letters_in(@syllables)
  if spelling.is_unstressed_word(letters) { return "\"{letters}\" needs no marks." }
  if not @syllables.any(syllable => syllable.stress is :stressed) {
    return "Put * before the stressed syllable, as in pal/*mei/ras."
  }

  none
}

fn letters_in(syllables: [Syllable]) -> Text {
  claim utf8_chars(result) == syllables.flat_map(syllable => utf8_chars(syllable.letters))

  var letters = ""
  for syllable in syllables { letters.add(syllable.letters) }
  letters
}

// `is_held` says that the word had to stay as it was, in at least one place.
pub data Corrected { verse: Verse, is_held: Bool }

pub fn Verse.corrected(self, correction: Correction) -> Corrected {
  claim result.verse.wording() == @wording()
  claim is_same_but_for_closings(
    result.verse.syllables,
    @word_spans().flat_map(span => @corrected_word(span.0, span.1, correction).0),
  )

  var syllables = List<Syllable>(), is_held = false
  spans = @word_spans()
  for at, span in spans {
    invariant spelled(syllables) == spelled(@syllables[..end_of(spans[..at])])

    (pieces, holds) = @corrected_word(span.0, span.1, correction)
    syllables.append(pieces)
    if holds { is_held = true }
  }

  verse = @with_syllables(syllables, :drop) else panic("each word's marks keep its fixed joins")
  Corrected { verse, is_held }
}

// Where each word's syllables start and end.
fn Verse.word_spans(self) -> List<(Size, Size)> {
  claim end_of(result) == @syllables.size
  claim every at, span in result { span.0 == end_of(result[..at]) and @is_word(span.0, span.1) }

  var spans = List<(Size, Size)>(), start = 0
  for end in 1..@syllables.size + 1 {
    invariant start == end_of(spans) and 0 <= start < end
    invariant every at in start + 1..end { @syllables[at].lead == "" }

    if end == @syllables.size or @starts_word(end) {
      spans.push((start, end))
      start = end
    }
  }

  spans
}

// The syllables that take this word's place, and whether it had to stay as it was.
fn Verse.corrected_word(
  self,
  start: Size,
  end: Size,
  correction: Correction,
) -> (List<Syllable>, Bool) {
  require start < end <= @syllables.size
  spec word = @syllables[start..end]
  claim if @is_word(start, end) { spelled(result.0) == spelled(word) }

  // Any other word stays as it is, and this one gets the correction's stresses or stays.
  spec is_match = spelling.key(letters_in(word)) == correction.key
  claim if not is_match or result.1 { result.0 == word }
  claim if is_match and not result.1 and not @is_cut_at(start) and not @is_cut_at(end) {
    is_stressed_like(result.0, correction.marks.syllables)
  }

  // A join that's fixed before a word stays there.
  claim result.0.size > 0 and result.0[0].fixed == word[0].fixed

  own = @syllables[start..end]
  if spelling.key(letters_in(own)) != correction.key or @is_cut_at(start) or @is_cut_at(end) {
    return (own, false)
  }

  if @recut(start, end, correction.marks) is some(pieces) { (pieces, false) } else { (own, true) }
}

// Whether only invisible characters come between this syllable and the one before. What's on either
// side is then a piece of a longer word.
fn Verse.is_cut_at(self, at: Size) -> Bool {
  0 < at < @syllables.size and @syllables[at].lead.chars.all(char => spelling.is_invisible(char))
}

// The word there, with the pattern's breaks and stresses. Returns none if those would lose a fixed
// join, or the line wouldn't read back.
fn Verse.recut(self, start: Size, end: Size, pattern: Verse) -> List<Syllable>? {
  require start < end <= @syllables.size
  claim if result is some(pieces) and @is_word(start, end) {
    spelled(pieces) == spelled(@syllables[start..end])
  }

  claim if result is some(pieces) {
    pieces.size > 0
      and pieces[0].fixed == @syllables[start].fixed
      and is_stressed_like(pieces, pattern.syllables)
  }

  own = @syllables[start..end]
  proof if @is_word(start, end) { word_is_its_letters(own) }
  var pieces = try cut_like(Syllable { ..own[0], letters: letters_in(own) }, pattern)

  // A part that was passed over, as in "dá-mo/", becomes the last word, which she hasn't closed.
  is_closed = own[own.size - 1].is_closed and last_word(@syllables)?.0 == start
  pieces[pieces.size - 1].is_closed = is_closed
  if pieces[0].runs_on(start) or not @keeps_joins(start, end, pieces) { return none }
  with_inner_joins(own, pieces)
}

// A join that's fixed inside a word stays between the same two vowels. If those now share a
// syllable they're joined for good, so they can't be fixed apart.
fn with_inner_joins(own: [Syllable], take pieces: List<Syllable>) -> List<Syllable>? {
  claim if result is some(joined) {
    spelled(joined) == spelled(old pieces)
      and is_stressed_like(joined, old pieces)
      and joined.first() == (old pieces).first()
  }

  old_breaks = vowels_before_breaks(own)
  new_breaks = vowels_before_breaks(pieces)
  for at, vowels in old_breaks {
    choice = own[at + 1].fixed else continue
    if new_breaks.find(vowels) is some(place) {
      if not is_junction(pieces, place + 1) { return none }
      pieces[place + 1].fixed = choice
    } else if choice is :separate {
      return none
    }
  }

  pieces
}

fn vowels_before_breaks(word: [Syllable]) -> List<Int> {
  var counts = List<Int>(), count = 0
  for syllable in word[..word.size - 1] {
    count += spelling.vowel_count(syllable.letters)
    counts.push(count)
  }

  counts
}

spec fn end_of(spans: [(Size, Size)]) -> Int {
  if spans.last() is some(span) { span.1 } else { 0 }
}

spec fn Verse.is_word(self, start: Int, end: Int) -> Bool {
  0 <= start < end <= @syllables.size
    and (start == 0 or @syllables[start].lead != "")
    and (every at in start + 1..end { @syllables[at].lead == "" })
    and (end == @syllables.size or @syllables[end].lead != "")
}

proof fn word_is_its_letters(word: [Syllable]) {
  require word.size > 0 and every at in 1..word.size { word[at].lead == "" }
  claim spelled(word)
    == utf8_chars(word[0].lead) + word.flat_map(syllable => utf8_chars(syllable.letters))

  if word.size > 1 { word_is_its_letters(word[..word.size - 1]) }
}
