// The words that the poet has marked, so that she needn't mark them again.
import ./spelling
import ./verse { Verse }

pub type Lexicon { by_key: Map<Text, Verse> = Map() }

pub data InvalidEntry { line_number: Int, mistake: verse.Mistake }

pub fn Lexicon.new() -> Lexicon { Lexicon {} }

pub fn Lexicon.size(self) -> Size { @by_key.size }

// The latest marks win. But a stress on a word such as "que" is meant for its own line only.
pub fn Lexicon.learn(edit self, line: Verse) {
  for word in line.known_words() {
    if not spelling.is_unstressed_word(word.plain()) { @by_key[spelling.key(word.plain())] = word }
  }
}

pub fn Lexicon.learn_all(edit self, newer: Lexicon) {
  for key, word in newer.by_key { @by_key[key] = word }
}

// The words that an older lexicon would gain anything from.
pub fn Lexicon.changes_to(self, older: Lexicon) -> Lexicon {
  var changes = self
  changes.by_key.retain((key, word) => {
    not (older.by_key.get(key) is some(known) and known.sounds_like(word))
  })

  changes
}

pub fn Lexicon.fill_in(self, line: Verse) -> Verse {
  line.filled_in(word => @by_key.get(spelling.key(word)))
}

// One marked word on each line.
pub fn Lexicon.text(self) -> Text {
  @by_key.keys().sorted().map(key => "{@by_key[key].marked()}\n").join("")
}

pub fn Lexicon.parse(text: Str) -> Lexicon {
  var lexicon = Lexicon.new()
  for index, line in text.trim_prefix("\u{feff}").lines() {
    lexicon.learn(verse.parse(line) catch mistake {
      fail InvalidEntry { line_number: index + 1, mistake }
    })
  }

  lexicon
}
