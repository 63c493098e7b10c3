// How the poet likes to read each kind of junction, and how long she wants her lines.
import ./meter { Length, Rule, only, prefer }
import ./spelling
import ./verse { Syllable, Verse }

pub table Habit   | title: Str        | rule: Rule {
  always_join     | "always join"     | only(:join)
  rather_join     | "rather join"     | prefer(:join)
  rather_separate | "rather separate" | prefer(:separate)
  always_separate | "always separate" | only(:separate)
}

// The kinds of junction. Stanza files hold these titles, and those of the habits.
pub table Kind    | title: Str                | example: Str | usual: Habit {
  weak_weak       | "unstressed + unstressed" | "canta o"    | :rather_join
  weak_strong     | "unstressed + stressed"   | "minha alma" | :rather_join
  strong_weak     | "stressed + unstressed"   | "está em"    | :rather_separate
  strong_strong   | "stressed + stressed"     | "já era"     | :rather_separate
  inside_word     | "inside a word"           | "poeta"      | :rather_separate
  after_com       | "after com"               | "com a"      | :rather_separate
  after_diphthong | "after a diphthong"       | "meu amor"   | :always_separate
}

// Returns none unless the syllable is at a junction.
pub fn kind_at(verse: Verse, at: Size) -> Kind? {
  claim (result is not none) == verse.is_junction(at)
  claim result == junction_before(verse.syllables, at)

  if not verse.is_junction(at) { return none }
  left = verse.syllables[at - 1]
  is_stressed = verse.syllables[at].stress is :stressed
  classify(
    spelling.ending(left.letters),
    verse.starts_word(at),
    left.stress is :stressed,
    is_stressed,
  )
}

table classify(
  ending: spelling.Ending,
  between_words: Bool,
  left_stressed: Bool,
  right_stressed: Bool,
) -> Kind {
  :diphthong | _     | _     | _     => :after_diphthong
  :com       | _     | _     | _     => :after_com
  _          | false | _     | _     => :inside_word
  _          | true  | false | false => :weak_weak
  _          | true  | false | true  => :weak_strong
  _          | true  | true  | false => :strong_weak
  _          | true  | true  | true  => :strong_strong
}

// What the claims mean by a junction and its kind. It must not call the code that it checks.
pub spec fn junction_before(syllables: [Syllable], at: Int) -> Kind? {
  left = try syllables.get(at - 1)
  right = try syllables.get(at)
  if not spelling.has_open_start(right.letters) { return none }

  match spelling.last_sound(left.letters) {
    :consonant => none
    :diphthong => :after_diphthong
    :com => :after_com
    :vowel if right.lead == "" => :inside_word
    :vowel => match (left.stress, right.stress) {
      (:stressed, :stressed) => :strong_strong
      (:stressed, _) => :strong_weak
      (_, :stressed) => :weak_strong
      else => :weak_weak
    }
  }
}

pub type Preferences { pub length: Length = 7, unusual: Map<Kind, Habit> = Map() }

pub fn Preferences.new() -> Preferences { Preferences {} }

pub fn Preferences.habit(self, kind: Kind) -> Habit { @unusual.get(kind) else kind.usual }

pub fn Preferences.set_habit(edit self, kind: Kind, habit: Habit) {
  claim @habit(kind) == habit and @length == old @length
  claim every other: Kind { other == kind or @habit(other) == (old self).habit(other) }

  if habit == kind.usual { _ = @unusual.swap_remove(kind) } else { @unusual[kind] = habit }
}
