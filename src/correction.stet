// Giving one word new breaks and stresses, wherever a verse has it.
part of verse

// One word, with its breaks and stresses and nothing else.
pub type Correction { pub readonly marks: Verse }

pub data InvalidWord { reason: Text }

pub fn Correction.parse(typed: Str) -> Correction {
  word = parse(unicode.trim(typed)) catch e { fail InvalidWord { reason: e.message() } }
  if word.objection() is some(reason) { fail InvalidWord { reason } }
  Correction { marks: word }
}

// Why this can't be a correction, if it can't.
fn Verse.objection(self) -> Text? {
  first = @syllables.first() else return "Type a word with its marks, such as pal/*mei/ras."
  if @needs_retyping() {
    return "A word can't hold a numeral, a sign or an invisible character."
  }

  if @syllables[1..].any(syllable => not syllable.lead.is_empty()) {
    return "Type just one word. Each part of a hyphenated word is a word."
  }

  if not (first.lead + @tail).chars.all(char => spelling.is_apostrophe(char)) {
    return "Leave out any punctuation but apostrophes."
  }

  if @syllables.any(syllable => syllable.fixed is not none or syllable.is_closed) {
    return "Leave out +, | and a closing /, which hold only in their own line."
  }

  letters = letters_in(@syllables)
  if spelling.is_unstressed_word(letters) { return "\"{letters}\" needs no marks." }
  if not @syllables.any(syllable => syllable.stress is :stressed) {
    return "Put * before the stressed syllable, as in pal/*mei/ras."
  }

  none
}

fn letters_in(syllables: [Syllable]) -> Text {
  syllables.map(syllable => syllable.letters).join("")
}

// `is_held` says that the word had to stay as it was, in at least one place.
pub data Corrected { verse: Verse, is_held: Bool }

pub fn Verse.corrected(self, correction: Correction) -> Corrected {
  key = spelling.key(letters_in(correction.marks.syllables))
  var syllables = List<Syllable>(), is_held = false
  for (start, end) in @word_spans() {
    own = @syllables[start..end]
    if spelling.key(letters_in(own)) != key or @is_cut_at(start) or @is_cut_at(end) {
      syllables.extend(own)
    } else if @recut(start, end, correction.marks) is some(pieces) {
      syllables.append(pieces)
    } else {
      syllables.extend(own)
      is_held = true
    }
  }

  drop_idle_closings(edit syllables)
  if stray_fix(syllables) is not none { panic("each word's marks keep its fixed joins") }
  Corrected { verse: Verse { syllables, tail: @tail }, is_held }
}

// Where each word's syllables start and end.
fn Verse.word_spans(self) -> List<(Size, Size)> {
  var spans = List<(Size, Size)>(), start = 0
  for end in 1..@syllables.size + 1 {
    if end == @syllables.size or @starts_word(end) {
      spans.push((start, end))
      start = end
    }
  }

  spans
}

// Whether only invisible characters come between this syllable and the one before. What's on either
// side is then a piece of a longer word.
fn Verse.is_cut_at(self, at: Size) -> Bool {
  0 < at < @syllables.size and @syllables[at].lead.chars.all(char => spelling.is_invisible(char))
}

// The word there, with the pattern's breaks and stresses. Returns none if those would lose a fixed
// join, or the line wouldn't read back.
fn Verse.recut(self, start: Size, end: Size, pattern: Verse) -> List<Syllable>? {
  require start < end <= @syllables.size

  own = @syllables[start..end]
  var pieces = try cut_like(Syllable { ..own[0], letters: letters_in(own) }, pattern)
  pieces[pieces.size - 1].is_closed = own[own.size - 1].is_closed
  if pieces[0].runs_on(start) or not @keeps_joins(start, end, pieces) { return none }
  with_inner_joins(own, pieces)
}

// A join that's fixed inside a word stays between the same two vowels. If those now share a
// syllable they're joined for good, so they can't be fixed apart.
fn with_inner_joins(own: [Syllable], take pieces: List<Syllable>) -> List<Syllable>? {
  old_breaks = vowels_before_breaks(own)
  new_breaks = vowels_before_breaks(pieces)
  for at, vowels in old_breaks {
    choice = own[at + 1].fixed else continue
    if new_breaks.find(vowels) is some(place) {
      if not is_junction(pieces, place + 1) { return none }
      pieces[place + 1].fixed = choice
    } else if choice is :separate {
      return none
    }
  }

  pieces
}

fn vowels_before_breaks(word: [Syllable]) -> List<Int> {
  var counts = List<Int>(), count = 0
  for syllable in word[..word.size - 1] {
    count += spelling.vowel_count(syllable.letters)
    counts.push(count)
  }

  counts
}
