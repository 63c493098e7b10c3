// The text of a reading, as it's listed on the screen and saved in the file.
part of scansion

// The poet's words with a reading marked in them, as in `Mi/nha ‿al/ma /can/(ta)`.
pub fn marked_reading(verse: Verse, reading: [Choice]) -> Text {
  require reading.size == verse.syllables.size
  claim utf8_chars(result) == spelled_reading(verse, reading)

  counted = counted_syllables(verse)
  var text = ""
  for at, syllable in verse.syllables {
    invariant utf8_chars(text) == signed(verse.syllables[..at], reading, counted)

    text.add(syllable.lead)
    text.add(marks_before(at, reading[at], counted))
    text.add(syllable.letters)
  }

  if counted < verse.syllables.size { text.add(")") }
  text + verse.tail
}

fn marks_before(at: Size, choice: Choice, counted: Size) -> Text {
  claim utf8_chars(result) == signs_before(at, choice, counted)

  var marks = ""
  if at > 0 {
    marks.push_char(if choice is :join { verse.tie } else { '/' })
  }

  if at == counted { marks.add("(") }
  marks
}

pub spec fn spelled_reading(verse: Verse, reading: [Choice]) -> [Int] {
  counted = counted_syllables(verse)
  closing = if counted < verse.syllables.size { [Int(')')] } else { [] }
  signed(verse.syllables, reading, counted) + closing + utf8_chars(verse.tail)
}

spec fn signed(syllables: [Syllable], reading: [Choice], counted: Int) -> [Int] {
  last = syllables.last() else return []
  at = syllables.size - 1
  signed(syllables[..at], reading, counted)
    + utf8_chars(last.lead)
    + signs_before(at, reading.get(at) else :separate, counted)
    + utf8_chars(last.letters)
}

spec fn signs_before(at: Int, choice: Choice, counted: Int) -> [Int] {
  opening = if at == counted { [Int('(')] } else { [] }
  if at == 0 { opening } else { [sign_of(choice)] + opening }
}

spec fn sign_of(choice: Choice) -> Int {
  if choice is :join { Int('‿') } else { Int('/') }
}

spec fn marks_in(codes: [Int]) -> [Int] { codes.filter(code => not is_own(code)) }

// Someone who goes by the text alone reads the same joins, and its slashes up to the last stress
// give the same count.
pub proof fn text_has_the_reading(verse: Verse, preferences: Preferences, reading: List<Choice>) {
  require is_permitted(verse, preferences, reading) and counted_syllables(verse) > 0

  spec marks = marks_in(spelled_reading(verse, reading))
  claim marks == reading[1..].map(choice => sign_of(choice))
  claim 1 + marks.first_items(counted_syllables(verse) - 1).count(mark => mark == Int('/'))
    == poetic_syllables(verse, reading)

  signs_are_the_choices(verse.syllables, reading, counted_syllables(verse))
  prove is_permitted_at(verse, preferences, 0, reading[0])
  prove reading[0] is :separate
  spec counted = counted_syllables(verse)
  prove marks.first_items(counted - 1) == reading[1..counted].map(choice => sign_of(choice))
  slashes_are_beats(reading[1..counted])
  prove reading.first_items(counted) == [reading[0]] + reading[1..counted]
}

// Without its signs, a reading is the poet's words, and one pair of parentheses around any
// syllables after the last stress.
pub proof fn text_has_the_words(verse: Verse, reading: List<Choice>) {
  spec counted = counted_syllables(verse)
  claim spelled_reading(verse, reading).filter(code => is_own(code))
    == if counted < verse.syllables.size {
      opened_at(verse.syllables, counted) + [Int(')')] + utf8_chars(verse.tail)
    } else {
      verse.wording()
    }

  signs_leave_the_words(verse.syllables, reading, counted)
}

// The syllables, with a ( before the letters of the one at `at`, if there is one.
spec fn opened_at(syllables: [Syllable], at: Int) -> [Int] {
  first = syllables.get(at) else return spelled(syllables)
  spelled(syllables[..at])
    + utf8_chars(first.lead)
    + [Int('(')]
    + utf8_chars(first.letters)
    + spelled(syllables[at + 1..])
}
