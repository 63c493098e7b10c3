// A line gets no count while some of what the poet would say aloud might be left out of it.
import system { FakeDisk, FakeLog }
import unicode
import ./desk { Desk, panel_rows, retype }
import ./helpers { below_header, editor_of, file_of, unfixed }
import ./lexicon { Lexicon }
import ./samples { Word, peacock }
import ./verse

with Fs, Disk, FileInfo, FileControl = FakeDisk.new(), Log = FakeLog.new()

// The lines that are saved for a verse, after it's opened with this list of words.
fn saved(typed: Str, words: Str = "") -> List<Text> {
  below_header(file_of(editor_of(typed, words)))
}

// A last word with no stress.

// `is_answered` is whether she has said if the last word is stressed.
table Ending       | text: Str          | is_answered: Bool {
  particle         | "um"               | false
  stressed         | "*um"              | true
  closed           | "um/"              | true
  long             | "pa/ra"            | false
  long_stressed    | "*pa/ra"           | true
  long_closed      | "pa/ra/"           | true
  rare_closed      | "mo/"              | true
  after_closed     | "mo/ que"          | false
  after_dash       | "*mar - que"       | false
  compound         | "*guar/da-chu/va"  | false
  compound_closed  | "*guar/da-chu/va/" | true
  compound_leaning | "bei/ja-*flor"     | true
}

table Pronouns | text: Str {
  absent       | ""
  one          | "-te"
  two          | "-se\u{2011}lhe"
  rare         | "-mo/"
}

test "a line is counted exactly when she has said whether its last word is stressed" (
  start: List<Word>,
  ending: Ending,
  pronouns: Pronouns,
  is_quoted: Bool,
  taught: List<Ending>,
) {
  words = "*Ó {start.map(word => word.text).join("")}{ending.text}{pronouns.text}"
  typed = if is_quoted { "'{words}…'" } else { words }
  lines = saved(typed, taught.map(other => other.text).join("\n"))
  expect (lines[1] != "= needs a stress") == ending.is_answered
  expect lines[1].contains(if is_quoted { ": 'Ó " } else { ": Ó " }) == ending.is_answered
  expect lines[0] == typed and saved(lines.join("\n")) == lines
}

test "a line that ends in a bare um has no count until she stresses it" {
  typed = "*Mi/nha *ter/ra *já *só *tem um."
  var desk = Desk.new("")
  expect desk.saved_after("a{typed}\r") == [typed, "= needs a stress"]
  desk.expect_after("", ["?     Minha terra", "\"um\"", "Put * before", "um/", "0 of 1 fit"])
  expect desk.saved_after(retype(typed.replace("um", "*um")))[1]
    == "= too long 8: Mi/nha /ter/ra /já /só /tem /um."
}

test "a last word whose * was forgotten needs a stress, but a pronoun after a hyphen doesn't" {
  (typed, verdict, shown) = each(
    ("*Mi/nha *ter/ra *tem um *bom pal/mei/ral", "= needs a stress", "\"palmeiral\""),
    ("*Mi/nha *ter/ra *tem *guar/da-chu/va", "= needs a stress", "\"chuva\""),
    ("*Eu *não *sei *co/mo di/zer-te", "= needs a stress", "di/zer/"),
    ("*Eu *não *sei *co/mo di/*zer-te", "= fits 7: Eu /não /sei /co/mo /di/zer-/(te)", "Fits: 7"),
  )
  var desk = Desk.new(typed)
  expect desk.saved_after("") == [typed, verdict]
  desk.expect_after("", [shown])
}

// Characters that need retyping.

table Stray     | text: Str {
  digit         | "7"
  arabic_digit  | "٣"
  fraction      | "½"
  superscript   | "²"
  roman_numeral | "Ⅻ"
  ampersand     | "&"
  percent       | "%"
  at_sign       | "@"
  dollar        | "$"
  euro          | "€"
  soft_hyphen   | "\u{ad}"
  zero_width    | "\u{200b}"
  new_line      | "\u{2028}"
  new_paragraph | "\u{2029}"
}

type FewWords = List<Word> where it.size <= 3

fn expect_to_need_retyping(typed: Str) {
  lines = saved(typed)
  recalled = Lexicon.parse(typed).fill_in(verse.parse(typed))
  expect verse.parse(lines[0]) == recalled and lines[1] == "= needs retyping"
  expect saved(lines.join("\n")) == lines and saved("# {typed}") == ["# {typed}"]
}

test "a stray character among the words needs retyping, marked or not, before all else" (
  start: FewWords,
  stray: Stray,
  rest: FewWords,
) {
  sign = each("_", "*_", "_/", "*__", "_/_/", "_/*_", "(_)").replace("_", stray.text)
  words = start.map(word => "{word.text}") + ["{sign} "] + rest.map(word => "{word.text}")
  for ending in [".", "um", "vintém"] { expect_to_need_retyping(words.join("") + ending) }
}

// A digit is left out, since it's a letter, and so 7*Ó has a misplaced mark.
test "a stray sign needs retyping wherever it lands among the marks" (words: FewWords) {
  marked = "*Ó " + unfixed(words.map(word => word.text).join(""))
  for stray in Stray.all.filter(stray => stray is not :digit | :arabic_digit) {
    for (at, _) in unicode.char_indices(marked) {
      expect_to_need_retyping("{marked[..at]}{stray.text}{marked[at..]}")
    }
  }
}

test "a bare word is recalled even in a line that needs retyping" {
  expect saved("*eu *m½eu") == ["*eu *m½*eu", "= needs retyping"]
}

test "wherever a hidden break lands, no piece of a word is remembered" (ending: Ending) {
  marked = "*Ó mar/*te/lo, guar/da-*sol flor/-de-*lis *d'á/gua {ending.text}"
  whole = Lexicon.parse(marked).text()
  hidden = each("\u{ad}", "\u{200b}")
  for (at, _) in unicode.char_indices(marked) {
    learned = Lexicon.parse("*céu {marked[..at]}{hidden}{marked[at..]}").text()
    expect learned.lines().filter(word => not whole.lines().has(word)) == ["*céu"]
  }
}

test "a line with a numeral or a spoken sign needs retyping" {
  (typed, named) = each(
    ("*Foi *lá no *a/no de *1930", "1930"),
    ("*Sol & *mar *são *mi/nha can/*ção", "&"),
    ("Custa ½ vintém", "½"),
    ("*Cus/ta *½ vin/*tém", "½"),
    ("Custa 1.500,50, ou 3% de", "1.500,50"),
  )
  var desk = Desk.new("")
  desk.reopen_after("a{typed}\r")
  expect desk.saved_after("e\r") == [typed, "= needs retyping"]
  desk.expect_after("", ["\"{named}\"", "spell it out", "0 of 1 fit"])
}

test "a numeral that's spelled out is counted" {
  var desk = Desk.new("*Foi *lá no *a/no de *1930\n= fits 7: Foi /lá /no /a/no /de /1930")
  expect desk.saved_after(retype("*Foi *lá no *a/no de *trin/ta"))[1]
    == "= fits 7: Foi /lá /no /a/no /de /trin/(ta)"
}

test "a line with a soft hyphen in it needs retyping" {
  typed = "*Eu *não *sei *qual *foi o *teu no\u{ad}me"
  var desk = Desk.new("")
  desk.reopen_after("a\x1b[200~{typed}\x1b[201~\r")
  expect desk.saved_after("e/\r") == ["{typed}/", "= needs retyping"]
  expect desk.saved_after("u") == [typed, "= needs retyping"]
  desk.expect_after("", ["An invisible character follows \"no\".", "0 of 1 fit"])
  expect desk.saved_after("e\x17*no/me\r")[1]
    == "= too long 8: Eu /não /sei /qual /foi /o /teu /no/(me)"
}

test "a piece of a word that a soft hyphen cuts doesn't answer for a later line" {
  var desk = Desk.new("*mar")
  lines = desk.saved_after("amar/\u{ad}*te/lo\ra*Mi/nha *ter/ra *já *só *tem mar\r")
  expect lines[5] == "= too long 8: Mi/nha /ter/ra /já /só /tem /mar"
}

test "the screen says where the first invisible character is" {
  (typed, message) = each(
    ("\u{200b}*Mar a/*zul", "An invisible character starts the line."),
    ("o sa/bi/*a\u{301}, \u{2028}*can\u{ad}ta", "An invisible character follows \"sabia\u{301}\"."),
    ("*mar ❤\u{fe0f}\u{200b}", "An invisible character follows \"mar\"."),
    ("*mar\u{2029} & *sol", "\"&\" can't be counted. An invisible character follows \"mar\"."),
  )
  var desk = Desk.new(typed)
  expect panel_rows(desk.press(""), "Count")[3] == message
}

// Any line with no count.

test "a line with no count lists no readings and can't be stepped, and its pick waits" {
  (typed, verdict) = each(
    ("{peacock} & que/", "= needs retyping"),
    ("{peacock}\u{200b} que/", "= needs retyping"),
    ("{peacock} que", "= needs a stress"),
  )
  var desk = Desk.new("{peacock} que/")
  picked = desk.saved_after("n")
  expect picked[2] == "= picked"

  expect desk.saved_after("{retype(typed)}pn") == [typed, verdict]
  screen = desk.press("")
  expect panel_rows(screen, "Readings").all(row => row.is_empty())
  expect panel_rows(screen, "Count")[0].is_empty() and screen.contains("0 of 1 fit")
  desk.expect_after(each(" ", "r"), ["This line can't be counted until"])
  expect desk.app.mode is :browsing

  expect desk.saved_after(retype("{peacock} que/")) == picked
}
