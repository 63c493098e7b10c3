// A line gets no count while some of what the poet would say aloud might be left out of it.
import unicode
import ./helpers { below_header, editor_of, file_of, unfixed }
import ./lexicon { Lexicon }
import ./samples { Word }
import ./verse

// The lines that are saved for a verse, after it's opened with this list of words.
fn saved(typed: Str, words: Str = "") -> List<Text> {
  below_header(file_of(editor_of(typed, words)))
}

// `is_answered` is whether she has said if the last word is stressed.
table Ending       | text: Str          | is_answered: Bool {
  particle         | "um"               | false
  stressed         | "*um"              | true
  closed           | "um/"              | true
  long             | "pa/ra"            | false
  long_stressed    | "*pa/ra"           | true
  long_closed      | "pa/ra/"           | true
  rare_closed      | "mo/"              | true
  after_closed     | "mo/ que"          | false
  after_dash       | "*mar - que"       | false
  compound         | "*guar/da-chu/va"  | false
  compound_closed  | "*guar/da-chu/va/" | true
  compound_leaning | "bei/ja-*flor"     | true
}

table Pronouns | text: Str {
  absent       | ""
  one          | "-te"
  two          | "-se\u{2011}lhe"
  rare         | "-mo/"
}

test "a line is counted exactly when she has said whether its last word is stressed" (
  start: List<Word>,
  ending: Ending,
  pronouns: Pronouns,
  is_quoted: Bool,
  taught: List<Ending>,
) {
  words = "*Ó {start.map(word => word.text).join("")}{ending.text}{pronouns.text}"
  typed = if is_quoted { "'{words}…'" } else { words }
  lines = saved(typed, taught.map(other => other.text).join("\n"))
  expect (lines[1] != "= needs a stress") == ending.is_answered
  expect lines[1].contains(if is_quoted { ": 'Ó " } else { ": Ó " }) == ending.is_answered
  expect lines[0] == typed and saved(lines.join("\n")) == lines
}

table Stray     | text: Str {
  digit         | "7"
  arabic_digit  | "٣"
  fraction      | "½"
  superscript   | "²"
  roman_numeral | "Ⅻ"
  ampersand     | "&"
  percent       | "%"
  at_sign       | "@"
  dollar        | "$"
  euro          | "€"
  soft_hyphen   | "\u{ad}"
  zero_width    | "\u{200b}"
  new_line      | "\u{2028}"
  new_paragraph | "\u{2029}"
}

type FewWords = List<Word> where it.size <= 3

fn expect_to_need_retyping(typed: Str) {
  lines = saved(typed)
  recalled = Lexicon.parse(typed).fill_in(verse.parse(typed))
  expect verse.parse(lines[0]) == recalled and lines[1] == "= needs retyping"
  expect saved(lines.join("\n")) == lines and saved("# {typed}") == ["# {typed}"]
}

test "a stray character among the words needs retyping, marked or not, before all else" (
  start: FewWords,
  stray: Stray,
  rest: FewWords,
) {
  sign = each("_", "*_", "_/", "*__", "_/_/", "_/*_", "(_)").replace("_", stray.text)
  words = start.map(word => "{word.text}") + ["{sign} "] + rest.map(word => "{word.text}")
  for ending in [".", "um", "vintém"] { expect_to_need_retyping(words.join("") + ending) }
}

// A digit is left out, since it's a letter, and so 7*Ó has a misplaced mark.
test "a stray sign needs retyping wherever it lands among the marks" (words: FewWords) {
  marked = "*Ó " + unfixed(words.map(word => word.text).join(""))
  for stray in Stray.all.filter(stray => stray is not :digit | :arabic_digit) {
    for (at, _) in unicode.char_indices(marked) {
      expect_to_need_retyping("{marked[..at]}{stray.text}{marked[at..]}")
    }
  }
}

test "a bare word is recalled even in a line that needs retyping" {
  expect saved("*eu *m½eu") == ["*eu *m½*eu", "= needs retyping"]
}

test "wherever a hidden break lands, no piece of a word is remembered" (ending: Ending) {
  marked = "*Ó mar/*te/lo, guar/da-*sol flor/-de-*lis *d'á/gua {ending.text}"
  whole = Lexicon.parse(marked).text()
  hidden = each("\u{ad}", "\u{200b}")
  for (at, _) in unicode.char_indices(marked) {
    learned = Lexicon.parse("*céu {marked[..at]}{hidden}{marked[at..]}").text()
    expect learned.lines().filter(word => not whole.lines().has(word)) == ["*céu"]
  }
}
