// One line of the poet's words, cut into written syllables.
import unicode
import ./meter { Choice }
import ./spelling

part notation, words

// A word whose marks aren't known is kept whole, as one syllable whose stress is `unknown`.
pub type Stress = stressed | unstressed | unknown

pub data Syllable {
  // The spaces and punctuation before it. Inside a word this is empty.
  lead: Text,
  letters: Text,
  stress: Stress,
  // Whether the poet has fixed it as joined to the syllable before, or apart from it.
  fixed: Choice? = none,
}

pub type Verse {
  pub readonly syllables: List<Syllable>,
  // Whatever follows the last word.
  pub readonly tail: Text,
}
  // Only a junction can be fixed.
  claim every at, syllable in @syllables { syllable.fixed is none or is_junction(@syllables, at) }

// The poet's words, with no marks.
pub fn Verse.plain(self) -> Text {
  @syllables.map(syllable => syllable.lead + syllable.letters).join("") + @tail
}

// Whether two verses have the same syllables and stresses, whatever their punctuation, spacing,
// capitals and fixed joins.
pub fn Verse.sounds_like(self, other: Verse) -> Bool { @sounds() == other.sounds() }

fn Verse.sounds(self) -> List<(Text, Stress)> {
  @syllables.map(syllable => (spelling.syllable_key(syllable.letters), syllable.stress))
}

pub fn Verse.starts_word(self, at: Size) -> Bool { at == 0 or not @syllables[at].lead.is_empty() }

// A junction is where a syllable's vowel meets that of the syllable before.
fn is_junction(syllables: [Syllable], at: Size) -> Bool {
  at > 0 and spelling.vowels_meet(syllables[at - 1].letters, syllables[at].letters)
}

pub fn Verse.is_junction(self, at: Size) -> Bool { is_junction(@syllables, at) }

// The first syllable that's fixed though it's not at a junction.
fn stray_fix(syllables: [Syllable]) -> Size? {
  for at, syllable in syllables {
    if syllable.fixed is not none and not is_junction(syllables, at) { return at }
  }

  none
}

pub fn Verse.unknown_words(self) -> List<Text> {
  @syllables.filter(syllable => syllable.stress is :unknown).map(syllable => syllable.letters)
}

// Fixes a junction, or with none, frees it.
pub fn Verse.fix(edit self, at: Size, choice: Choice?) {
  require at < @syllables.size and @is_junction(at)

  // No letter, stress or other join changes.
  claim @tail == old @tail and @syllables.size == old @syllables.size
  claim every index, was in old @syllables {
    @syllables[index] == if index == at { Syllable { ..was, fixed: choice } } else { was }
  }

  @syllables[at].fixed = choice
}
