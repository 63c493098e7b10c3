// The words that the poet has marked, so that she needn't mark them again.
import ./spelling
import ./verse { Sounds, Verse, Word }

// Each way that a word has been marked, the latest last. The earlier ones are kept so that an older
// stanza that has them isn't said to differ.
pub type Lexicon { by_key: Map<Text, List<Word>> = Map() }

// Words that have yet to be added to the list.
pub data NewWords {
  // The poet has marked these anew, so they win over whatever the list has.
  marked: Lexicon = Lexicon.new(),
  // These were only met with, as in a file, so they never change a word that the list has by then.
  met: Lexicon = Lexicon.new(),
}

pub data InvalidList { line_number: Int, mistake: verse.Mistake }

pub fn Lexicon.new() -> Lexicon { Lexicon {} }

pub fn Lexicon.size(self) -> Size { @by_key.size }

fn Lexicon.add(edit self, key: Str, take word: Word) {
  edit ways = @by_key.get_or_insert(key, [])
  ways.retain(earlier => earlier.sounds() != word.sounds())
  ways.push(word)
}

// Each marked word, and its key. A stress on a word such as "que" is meant for its own line only.
fn keyed_words(verse: Verse) -> List<(Text, Word)> {
  verse.known_words().filter_map(word => {
    letters = word.marks.plain()
    if spelling.is_unstressed_word(letters) { none } else { some((spelling.key(letters), word)) }
  })
}

// The latest marks win.
pub fn Lexicon.learn(edit self, verse: Verse) {
  for (key, word) in keyed_words(verse) { @add(key, word) }
}

// The marks that the typed lines have more often than the line that they replace. The others aren't
// new, and may have been corrected elsewhere since.
pub fn Lexicon.newly_marked(typed: [Verse], replaced: Verse?) -> Lexicon {
  after = typed.flat_map(verse => keyed_words(verse))
  before = replaced.map(verse => keyed_words(verse)) else []
  var gains = Map<(Text, Sounds), Int>(), gains_in_place = Map<(Text, (Sounds, Text?)), Int>()
  for (words, step) in [(after[..], 1), (before[..], -1)] {
    for (key, word) in words {
      gains.get_or_insert((key, word.marks.sounds()), 0) += step
      gains_in_place.get_or_insert((key, word.sounds()), 0) += step
    }
  }

  var learned = Lexicon.new()
  for (key, word) in after {
    // What's left of a compound, such as the "guar/da" of "guar/da-*chu/va", isn't marked anew.
    is_left_over = word.only_before is none and gains[(key, word.marks.sounds())] <= 0
    if gains_in_place[(key, word.sounds())] > 0 and not is_left_over { learned.add(key, word) }
  }

  learned
}

pub fn Lexicon.learn_all(edit self, newer: Lexicon) {
  for key, ways in newer.by_key {
    for word in ways { @add(key, word) }
  }
}

// What the other lexicon can learn of this one, with no change to anything that it recalls.
pub fn Lexicon.without_words_recalled_by(self, other: Lexicon) -> Lexicon {
  var rest = Lexicon.new()
  for key, ways in @by_key {
    unknown = ways.filter(way => other.latest(key, way.only_before) is none)
    for word in unknown { rest.add(key, word) }

    // A word's own marks would win over those that it has in a compound, unless those come again.
    if unknown.any(way => way.only_before is none) and other.by_key.get(key) is some(compounds) {
      for word in compounds { rest.add(key, word) }
    }
  }

  rest
}

// Leaves out the words that the other lexicon doesn't have.
pub fn Lexicon.with_only_words_in(self, other: Lexicon) -> Lexicon {
  var rest = self
  rest.by_key.retain((key, _) => other.by_key.has(key))
  rest
}

// The first word in the line whose marks aren't here at all, however old.
pub fn Lexicon.first_lacking(self, verse: Verse) -> Text? {
  for (key, word) in keyed_words(verse) {
    is_here = @by_key.get(key) is some(ways) and ways.any(way => way.marks.sounds_like(word.marks))
    if not is_here { return word.marks.plain() }
  }

  none
}

// Leaves out each word whose marks here are already the older lexicon's latest.
fn Lexicon.without_marks_current_in(self, older: Lexicon) -> Lexicon {
  var changes = self
  changes.by_key.retain((key, ways) => {
    known = older.by_key.get(key) else return true
    known.last_items(ways.size).map(way => way.sounds()) != ways.map(way => way.sounds())
  })

  changes
}

// The latest marks that hold before `rest`, which is the rest of the word's compound.
pub fn Lexicon.recall(self, letters: Str, rest: Text?) -> Verse? {
  @latest(spelling.key(letters), rest)?.marks
}

fn Lexicon.latest(self, key: Str, rest: Text?) -> read Word? {
  ways = try @by_key.get(key)
  ways.last_where(way => way.only_before is none or way.only_before == rest)
}

// A word takes the marks that `preferred` has for it, if any.
pub fn Lexicon.fill_in(self, verse: Verse, preferred: Lexicon = Lexicon.new()) -> Verse {
  verse.filled_in((letters, rest) => preferred.recall(letters, rest) else @recall(letters, rest))
}

pub fn NewWords.is_empty(self) -> Bool { @marked.size() == 0 and @met.size() == 0 }

// What the list has to learn, in order to have these words.
pub fn NewWords.still_to_add_to(self, list: Lexicon) -> Lexicon {
  var learned = @met.without_words_recalled_by(list)
  learned.learn_all(@marked)
  learned.without_marks_current_in(list)
}

// One marked word on each line.
pub fn Lexicon.text(self) -> Text {
  @by_key.keys().sorted().flat_map(key => @by_key[key].map(way => "{way.marked()}\n")).join("")
}

pub fn Lexicon.parse(text: Str) -> Lexicon {
  var lexicon = Lexicon.new()
  for index, line in text.trim_prefix("\u{feff}").lines() {
    lexicon.learn(verse.parse(line) catch mistake {
      fail InvalidList { line_number: index + 1, mistake }
    })
  }

  lexicon
}
