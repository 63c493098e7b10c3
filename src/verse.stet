// One line of the poet's words, cut into written syllables.
import unicode
import ./lexicon { Lexicon }
import ./meter { Choice }
import ./spelling

part bare_words, correction, last_word, notation, proposal, remarking, retyping, verse_words

// A bare word is kept whole, as one syllable. Its stress is `unknown`, unless it's a last word
// that's remembered as `unstressed`. See bare_words.stet.
pub type Stress = stressed | unstressed | unknown

pub data Syllable {
  // The spaces and punctuation before it. Inside a word this is empty.
  lead: Text,
  letters: Text,
  stress: Stress,
  // Whether the poet has fixed it as joined to the syllable before, or apart from it.
  fixed: Choice? = none,
  // Whether its word ends here with a /, which says that a word with no * is unstressed.
  is_closed: Bool = false,
}

pub type Verse {
  pub readonly syllables: List<Syllable>,
  // Whatever follows the last word.
  pub readonly tail: Text,
}
  // Only a junction can be fixed.
  claim every at, syllable in @syllables { syllable.fixed is none or is_junction(@syllables, at) }
  // No character of hers can be taken for a mark.
  claim every code in spelled(@syllables) + utf8_chars(@tail) { is_own(code) }

// The claims speak of the poet's words as a list of code points: every letter, accent, space and
// punctuation mark, in order.
pub spec fn Verse.wording(self) -> [Int] { spelled(@syllables) + utf8_chars(@tail) }

pub spec fn spelled(syllables: [Syllable]) -> [Int] {
  syllables.flat_map(syllable => utf8_chars(syllable.lead) + utf8_chars(syllable.letters))
}

// What's left of a text when its marks are struck out.
pub spec fn unmarked(text: [u8]) -> [Int] { utf8_chars(text).filter(code => is_own(code)) }

pub spec fn is_own(code: Int) -> Bool {
  code != Int('/')
    and code != Int('*')
    and code != Int('+')
    and code != Int('|')
    and code != Int('‿')
}

// The poet's words, with no marks.
pub fn Verse.plain(self) -> Text {
  claim utf8_chars(result) == @wording()

  var text = ""
  for syllable in @syllables {
    text.add(syllable.lead)
    text.add(syllable.letters)
  }

  text + @tail
}

// Whether two verses have the same syllables and stresses, whatever their punctuation, spacing,
// capitals and fixed joins.
pub fn Verse.sounds_like(self, other: Verse) -> Bool { @sounds() == other.sounds() }

pub type Sounds = List<(Text, Stress)>

pub fn Verse.sounds(self) -> Sounds {
  @syllables.map(syllable => (spelling.syllable_key(syllable.letters), syllable.stress))
}

fn starts_word(syllables: [Syllable], at: Size) -> Bool {
  at == 0 or not syllables[at].lead.is_empty()
}

pub fn Verse.starts_word(self, at: Size) -> Bool { starts_word(@syllables, at) }

// A junction is where a syllable's vowel meets that of the syllable before.
fn is_junction(syllables: [Syllable], at: Size) -> Bool {
  at > 0 and spelling.vowels_meet(syllables[at - 1].letters, syllables[at].letters)
}

pub fn Verse.is_junction(self, at: Size) -> Bool { is_junction(@syllables, at) }

// The first syllable that's fixed though it's not at a junction.
fn stray_fix(syllables: [Syllable]) -> Size? {
  claim if result is none {
    every at, syllable in syllables { syllable.fixed is none or is_junction(syllables, at) }
  }

  for at, syllable in syllables {
    if syllable.fixed is not none and not is_junction(syllables, at) { return at }
  }

  none
}

// Fixes a junction, or with none, frees it.
pub fn Verse.fix(edit self, at: Size, choice: Choice?) {
  require at < @syllables.size and @is_junction(at)

  // No letter, stress or other join changes.
  claim @tail == old @tail and @syllables.size == old @syllables.size
  claim every index, was in old @syllables {
    @syllables[index] == if index == at { Syllable { ..was, fixed: choice } } else { was }
  }

  claim @wording() == (old self).wording()

  @syllables[at].fixed = choice
}
