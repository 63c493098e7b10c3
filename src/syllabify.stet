// Where a word's spelling puts its breaks and its stress. It can't settle every word, so this is
// only ever proposed to the poet.
part of spelling

const acute = "\u{301}"
const circumflex = "\u{302}"
const tilde = "\u{303}"

// A letter, or two that spell one consonant. Its name is in lower case, with its accents stored
// apart and no apostrophe.
type Sound { offset: Size, name: Text, is_vowel: Bool }

pub data Syllabified { syllables: List<Text>, stressed: Size }

// Returns none if the word has no vowel.
pub fn syllabify(word: Str) -> Syllabified? {
  claim if result is some(found) {
    found.stressed < found.syllables.size
      and found.syllables.flat_map(syllable => utf8_chars(syllable)) == utf8_chars(word)
  }

  sounds = sounds_of(word)
  last_vowel = try sounds.find_last_where(sound => sound.is_vowel)
  syllables = cut_at(word, breaks(sounds))
  Syllabified {
    stressed: stressed_syllable(syllables, is_weak_ending(sounds[last_vowel..])),
    syllables,
  }
}

fn cut_at(word: Str, offsets: [Size]) -> List<Text> {
  claim result.size > 0 and result.flat_map(piece => utf8_chars(piece)) == utf8_chars(word)

  var pieces = List<Text>(), rest = word
  for end in offsets {
    size = end - (word.size - rest.size)
    piece = rest[..size]
    proof utf8_chars_cut(rest, size)
    pieces.push(piece)
    rest = rest[size..]
  }

  pieces.push(rest)
  pieces
}

fn letters_of(word: Str) -> List<Sound> {
  var letters = List<Sound>()
  for (offset, char) in unicode.char_indices(word) {
    if is_apostrophe(char) { continue }
    name = unicode.lower_simple(unicode.nfd("{char}"))
    if is_accent(char) and not letters.is_empty() {
      letters[letters.size - 1].name.add(name)
    } else {
      letters.push(Sound { offset, name, is_vowel: starts_with_vowel(name) })
    }
  }

  letters
}

fn sounds_of(word: Str) -> List<Sound> {
  letters = letters_of(word)
  var sounds = List<Sound>()
  for at, letter in letters {
    if is_digraph(name_at(letters, at - 1), letter.name, is_vowel_at(letters, at + 1)) {
      sounds[sounds.size - 1].name.add(letter.name)
    } else {
      sounds.push(letter)
    }
  }

  sounds
}

table is_digraph(first: Str, second: Str, is_before_vowel: Bool) -> Bool {
  "c" or "l" or "n" | "h"               | _    => true
  "q" or "g"        | "u" or "u\u{308}" | true => true
  _                 | _                 | _    => false
}

// This is empty past either end of the word.
fn name_at(sounds: [Sound], at: Int) -> Str {
  if sounds.get(at) is some(sound) { sound.name } else { "" }
}

fn is_vowel_at(sounds: [Sound], at: Int) -> Bool { sounds.get(at)?.is_vowel else false }

// The offset of each syllable after the first.
fn breaks(sounds: [Sound]) -> List<Size> {
  var offsets = List<Size>(), is_past_a_vowel = false, is_in_pair = false
  for at, sound in sounds {
    is_in_pair = not is_in_pair and is_glide(sounds, at)
    if not sound.is_vowel or is_in_pair { continue }
    if is_past_a_vowel { offsets.push(sounds[at - onset_size(sounds, at)].offset) }
    is_past_a_vowel = true
  }

  offsets
}

// How many of the consonants before this vowel are in its syllable.
fn onset_size(sounds: [Sound], at: Size) -> Int {
  if is_vowel_at(sounds, at - 1) { return 0 }
  is_cluster = name_at(sounds, at - 2) is "b" | "c" | "d" | "f" | "g" | "p" | "t" | "v"
    and name_at(sounds, at - 1) is "l" | "r"
  if is_cluster { 2 } else { 1 }
}

// Whether this sound stays with a lone vowel before it.
fn is_glide(sounds: [Sound], at: Size) -> Bool {
  if not is_vowel_at(sounds, at - 1) { return false }
  (before, name) = (name_at(sounds, at - 1), name_at(sounds, at))
  if (before, name) is ("a\u{303}", "o" | "e") | ("o\u{303}", "e") { return true }
  name is "i" | "u" | "y" and not before.starts_with(name) and not is_split_off(sounds, at)
}

// As in ra/i/nha, a/in/da and sa/iu, but not bair/ro or au/la.
fn is_split_off(sounds: [Sound], at: Size) -> Bool {
  match name_at(sounds, at + 1) {
    "nh" => true
    "r" if name_at(sounds, at + 2) == "r" => false
    "l" | "m" | "n" | "r" | "z" => not is_vowel_at(sounds, at + 2)
    "u" => name_at(sounds, at) == "i" and at + 2 == sounds.size
    else => false
  }
}

// An ending is a word's last vowel, and the consonants after it.
fn is_weak_ending(sounds: [Sound]) -> Bool {
  letters = base_letters(sounds[0].name) + sounds[1..].map(sound => sound.name).join("")
  letters is "a" | "e" | "o" | "as" | "es" | "os" | "am" | "em" | "ens"
}

fn stressed_syllable(syllables: [Text], has_weak_ending: Bool) -> Size {
  accented =
    syllables.find_last_where(syllable => carries(syllable, acute) or carries(syllable, circumflex))
  if accented is some(at) { return at }

  last = syllables.size - 1
  if last > 0 and has_weak_ending and not carries(syllables[last], tilde) { last - 1 } else { last }
}

fn carries(syllable: Str, accent: Str) -> Bool { unicode.nfd(syllable).contains(accent) }
