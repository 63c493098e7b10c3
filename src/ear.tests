// Verses scanned by ear, under the usual preferences, for tests to compare the screen with. Each
// word's sounds are written out by hand, and nothing here calls the program.
import ./meter { Choice }

// The sounds have a pair for each syllable: how it starts and how it ends. A v is a vowel that may
// merge, and a c is anything else.
pub table Word | marked: Str | sounds: Str {
  alma         | "*Al/ma,"   | "vc cv"
  sabia        | "sa/bi/*á"  | "cv cv vv"
  article      | "o"         | "vv"
  pronoun      | "se"        | "cv"
  com          | "com"       | "cv"
  meu          | "*meu"      | "cc"
  hoje         | "*ho/je"    | "vv cv"
  area         | "*á/re/a"   | "vv cv vv"
  aqui         | "a/*qui!"   | "vv cv"
}

pub data Syllable {
  text: Text,
  is_stressed: Bool,
  ends_word: Bool,
  may_join: Bool,
  fixed: Choice? = none,
}

pub fn syllables_of(words: [Word]) -> List<Syllable> {
  var syllables = List<Syllable>(), follows_vowel = false
  for word in words {
    pieces = word.marked.split('/').list()
    for at, sounds in word.sounds.split(' ').list() {
      syllables.push(Syllable {
        text: pieces[at].trim_prefix("*"),
        is_stressed: pieces[at].starts_with("*"),
        ends_word: at == pieces.size - 1,
        may_join: follows_vowel and sounds.starts_with("v"),
      })

      follows_vowel = sounds.ends_with("v")
    }
  }

  syllables
}

// The verse as the poet would type it.
pub fn typed(syllables: [Syllable]) -> Text {
  var text = ""
  for at, syllable in syllables {
    if at > 0 {
      text.add(if syllables[at - 1].ends_word { " " } else { "/" })
    }

    if syllable.fixed is some(choice) {
      text.add(if choice is :join { "+" } else { "|" })
    }

    text.add(if syllable.is_stressed { "*{syllable.text}" } else { syllable.text })
  }

  // Each unstressed word here is one syllable.
  if syllables.last_items(2) is [before, last] and before.ends_word and not last.is_stressed {
    text.add("/")
  }

  text
}

pub data Reading { text: Text, count: Int }

// Every way to read the verse that honors its fixed joins. It has to have a stress.
pub fn readings(syllables: [Syllable]) -> List<Reading> {
  last_stress = syllables.find_last_where(syllable => syllable.is_stressed) else panic("no stress")
  var found: List<Reading> = [Reading { text: syllables[0].text, count: 1 }]
  for at in 1..syllables.size {
    syllable = syllables[at]
    var signs = List<Text>()
    if syllable.fixed != :join { signs.push("/") }
    if syllable.may_join and syllable.fixed != :separate { signs.push("‿") }
    space = if syllables[at - 1].ends_word { " " } else { "" }
    opening = if at == last_stress + 1 { "(" } else { "" }
    closing = if at > last_stress and at == syllables.size - 1 { ")" } else { "" }
    letters = syllable.text.trim_chars(ascii_set(",!"))
    punctuation = syllable.text[letters.size..]
    found = found.flat_map(start => signs.map(sign => Reading {
      text: "{start.text}{space}{sign}{opening}{letters}{closing}{punctuation}",
      count: start.count + Int(sign == "/" and at <= last_stress),
    }))
  }

  found
}

// The part of a reading's text that counts.
pub fn Reading.to_last_stress(self) -> Text { @text.cut_text("/(").0.cut_text("‿(").0 }
