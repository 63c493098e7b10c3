// What Portuguese spelling says about sounds.
import unicode

part syllabify

const vowels = ascii_set("aeiouy")

// Articles, clitic pronouns, prepositions and conjunctions of one syllable.
const unstressed_words: Set<Text> = Set.of(
  """
    a à ao aos as às com da das de do dos dum duns e em la las lha lhas lhe lhes lho lhos lo los mas me
    na nas nem no nos num nuns o os ou por pra pras pro pros que se sem sob te um uns vos
    """.words()
    .map(word => "{word}")
)

// The form in which words are compared. It keeps accents, since "sabia" isn't "sabiá".
pub fn key(word: Str) -> Text {
  var text = ""
  for char in unicode.nfc(unicode.lower_simple(word)).chars {
    text.push_char(if is_apostrophe(char) { '\'' } else { char })
  }

  text
}

// The form in which syllables are compared. It leaves out spaces and punctuation too.
pub fn syllable_key(syllable: Str) -> Text {
  var letters = ""
  for char in syllable.chars {
    if is_letter(char) { letters.push_char(char) }
  }

  key(letters)
}

pub fn is_unstressed_word(word: Str) -> Bool { unstressed_words.has(key(word)) }

// An accent that's stored apart from its letter.
pub fn is_accent(char: Char) -> Bool { unicode.category(char) is :nonspacing_mark }

// Digits count, since stanzas and lists of words may have numerals marked as words.
pub fn is_letter(char: Char) -> Bool {
  unicode.is_letter(char) or unicode.is_digit(char) or is_accent(char)
}

pub fn is_number(char: Char) -> Bool {
  unicode.category(char) is :decimal_number | :letter_number | :other_number
}

pub fn needs_spelling_out(char: Char) -> Bool {
  is_number(char) or char is '&' | '%' | '@' or unicode.category(char) is :currency_symbol
}

// A soft hyphen, a zero-width space, and the separators of lines and paragraphs.
pub fn is_invisible(char: Char) -> Bool { char is '\u{ad}' | '\u{200b}' | '\u{2028}' | '\u{2029}' }

// A line that holds such a character gets no count.
pub fn is_uncountable(char: Char) -> Bool { needs_spelling_out(char) or is_invisible(char) }

// Whether it has an uncountable character that isn't taken for a letter, such as ½ or &.
pub fn has_sign(text: Str) -> Bool {
  text.chars.any(char => not is_letter(char) and is_uncountable(char))
}

pub fn is_apostrophe(char: Char) -> Bool { char is '\'' | '’' or is_makeshift_apostrophe(char) }

// What a Portuguese keyboard or a word processor often gives for an apostrophe.
pub fn is_makeshift_apostrophe(char: Char) -> Bool { char is '´' | '`' | '‘' }

pub fn is_hyphen(text: Str) -> Bool { text is "-" | "\u{2010}" | "\u{2011}" }

// In lower case, with no accents or apostrophes.
fn base_letters(syllable: Str) -> Text {
  claim result.char_list() == lower_letters(unicode.nfd(syllable).char_list())

  var letters = ""
  decomposed = unicode.nfd(syllable)
  for char in decomposed.chars {
    invariant letters.chars.remaining() + lower_letters(_rest.chars.remaining())
      == lower_letters(decomposed.chars.remaining())

    if not is_accent(char) and not is_apostrophe(char) {
      letters.push_char(unicode.lower_char(char))
    }
  }

  letters
}

// An h is silent, as in "hora".
pub fn starts_with_vowel(syllable: Str) -> Bool {
  claim result == has_open_start(syllable)

  base_letters(syllable).trim_prefix("h").bytes.first() is some(letter) and vowels.has(letter)
}

pub type Ending =
  | consonant
  | vowel
  | diphthong  // One that ends in a glide, as in "meu", "vai" and "não".
  | com        // This word can lose its nasal, as in "co'a".

pub fn ending(syllable: Str) -> Ending {
  claim result == last_sound(syllable)

  letters = base_letters(syllable)
  if letters == "com" { return :com }

  // The u of "aqui" and "segui" belongs to the consonant, and the h of "oh" is silent.
  sounds = letters.trim_suffix("h")
  if sounds.ends_with("qui") or sounds.ends_with("gui") { return :vowel }
  last = sounds.bytes.last() else return :consonant
  if not vowels.has(last) { return :consonant }

  has_glide =
    last is 'i' | 'u' | 'y' and sounds.get(sounds.size - 2) is some(before) and vowels.has(before)
  if has_glide or ["ao", "ae", "oe"].any(pair => sounds.ends_with(pair)) {
    :diphthong
  } else {
    :vowel
  }
}

// Whether two syllables in a row have neighboring vowels.
pub fn vowels_meet(left: Str, right: Str) -> Bool {
  starts_with_vowel(right) and ending(left) is not :consonant
}

pub fn vowel_count(syllable: Str) -> Int {
  base_letters(syllable).bytes.count(letter => vowels.has(letter))
}

// Vowels with a consonant between them can't be in one syllable.
pub fn needs_break(syllable: Str) -> Bool {
  letters = base_letters(syllable)
  first = letters.find_in(vowels) else return false
  letters.bytes[letters.bytes.skip(first, vowels)..].find_in(vowels) is not none
}

// The claims state the rules of spelling in these terms. They're kept apart from the code above on
// purpose, so that a slip in one doesn't change the other.
pub spec fn has_open_start(syllable: Str) -> Bool {
  letters = base_letters(syllable).bytes
  is_vowel(letters.get(0)) or (letters.get(0) == 'h' and is_vowel(letters.get(1)))
}

pub spec fn last_sound(syllable: Str) -> Ending {
  letters = base_letters(syllable).bytes
  if letters == "com".bytes { return :com }

  end = if letters.last() == 'h' { letters.size - 1 } else { letters.size }
  match (letters.get(end - 3), letters.get(end - 2), letters.get(end - 1)) {
    (some('q' | 'g'), some('u'), some('i')) => :vowel
    (_, before, some('i' | 'u' | 'y')) if is_vowel(before) => :diphthong
    (_, some('a'), some('o')) | (_, some('a' | 'o'), some('e')) => :diphthong
    (_, _, last) if is_vowel(last) => :vowel
    else => :consonant
  }
}

pub spec fn stands_for_words(char: Char) -> Bool {
  char is '&' | '%' | '@'
    or unicode.category(char) is :decimal_number | :letter_number | :other_number | :currency_symbol
}

pub spec fn is_hidden_break(char: Char) -> Bool { Int(char) is 0xad | 0x200b | 0x2028 | 0x2029 }

spec fn is_vowel(letter: u8?) -> Bool { letter is some('a' | 'e' | 'i' | 'o' | 'u' | 'y') }

spec fn lower_letters(chars: [Char]) -> [Char] {
  chars
    .filter(char => {
      unicode.category(char) is not :nonspacing_mark and char is not '\'' | '’' | '´' | '`' | '‘'
    })
    .map(char => unicode.lower_char(char))
}
