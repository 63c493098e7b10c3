// The inductions behind what reading_text.stet claims.
part of scansion

proof fn signs_are_the_choices(syllables: [Syllable], reading: [Choice], counted: Int) {
  require 1 <= syllables.size <= reading.size
  require every code in spelled(syllables) { is_own(code) }
  claim marks_in(signed(syllables, reading, counted))
    == reading[1..syllables.size].map(choice => sign_of(choice))

  if syllables.size > 1 {
    signs_are_the_choices(syllables[..syllables.size - 1], reading, counted)
  }
}

proof fn signs_leave_the_words(syllables: [Syllable], reading: [Choice], counted: Int) {
  require every code in spelled(syllables) { is_own(code) }
  claim signed(syllables, reading, counted).filter(code => is_own(code))
    == opened_at(syllables, counted)

  if syllables.size > 0 {
    signs_leave_the_words(syllables[..syllables.size - 1], reading, counted)
  }
}

proof fn slashes_are_beats(choices: [Choice]) {
  claim choices.map(choice => sign_of(choice)).count(mark => mark == Int('/'))
    == choices.count(choice => choice is :separate)
}
