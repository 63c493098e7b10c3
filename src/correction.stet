// Giving one word new breaks and stresses, wherever a verse has it.
part of verse

// One word, with its breaks and stresses and nothing else.
pub type Correction { pub readonly marks: Verse }

pub data InvalidWord { reason: Text }

pub fn Correction.parse(typed: Str) -> Correction {
  word = parse(unicode.trim(typed)) catch e { fail InvalidWord { reason: e.message() } }
  if word.objection() is some(reason) { fail InvalidWord { reason } }
  Correction { marks: word }
}

// Why this can't be a correction, if it can't.
fn Verse.objection(self) -> Text? {
  first = @syllables.first() else return "Type a word with its marks, such as pal/*mei/ras."
  if @needs_retyping() {
    return "A word can't hold a numeral, a sign or an invisible character."
  }

  if @syllables[1..].any(syllable => not syllable.lead.is_empty()) {
    return "Type just one word. Each part of a hyphenated word is a word."
  }

  if not (first.lead + @tail).chars.all(char => spelling.is_apostrophe(char)) {
    return "Leave out any punctuation but apostrophes."
  }

  if @syllables.any(syllable => syllable.fixed is not none or syllable.is_closed) {
    return "Leave out +, | and a closing /, which hold only in their own line."
  }

  letters = letters_in(@syllables)
  if spelling.is_unstressed_word(letters) { return "\"{letters}\" needs no marks." }
  if not @syllables.any(syllable => syllable.stress is :stressed) {
    return "Put * before the stressed syllable, as in pal/*mei/ras."
  }

  none
}

fn letters_in(syllables: [Syllable]) -> Text {
  syllables.map(syllable => syllable.letters).join("")
}
