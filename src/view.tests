import system { FakeDisk, FakeLog }
import ./desk {
  Desk, Keys, down, escape, exile, left, listed_words, panel_rows, retype, right, test_places,
}
import ./ear
import ./helpers { below_header, file_of, without_marks, write_list }
import ./model { Small }
import ./samples { peacock }

with Fs, Disk, FileInfo, FileControl = FakeDisk.new(), Log = FakeLog.new()

test "the screen shows each verdict, and the current line's readings" {
  var desk = Desk.new()
  desk.expect_after("", [
    "2 of 3 fit",
    "✓  7  Onde canta o Sabiá;",
    "?     As aves",
    "2 readings fit",
  ])
  desk.expect_after(down, ["Mi / nha  / ter / ra", "No vowels meet", "1 reading fits"])
  desk.expect_after(down, ["Not marked yet: aves"])
}

test "fixing joins changes the reading, and then the verdict" {
  var desk = Desk.new()
  desk.expect_after("s", ["ta  | o  / Sa / bi ‿ á", "separated by your ear", "Fits: 7"])
  desk.expect_after(right, ["joined for the count (inside a word)"])
  desk.expect_after("s", ["✗  8  Onde", "Too long by 1", "No reading fits", "1 of 3 fit"])
  desk.expect_after("f", ["Fits: 7"])
  desk.expect_after("uuuu", ["joined as you prefer", "nothing to undo"])
}

test "a verse with a mistake stays open" {
  var desk = Desk.new("")
  desk.expect_after("apal*mei/ras\r", ["Misplaced *", "pal*mei/ras"])
  desk.expect_after(escape, ["Press a to add a verse"])
}

test "pasted lines become verses of their own" {
  var desk = Desk.new("")
  newline = each("\r", "\n", "\r\n")
  desk.expect_after("a\x1b[200~*mar{newline}o mar{newline}\x1b[201~\r", [
    "✗  1  mar", "✗  2  o mar",
  ])
  expect desk.app.editor.stanza.rows.size == 2
}

test "an edit replaces the row that it began on" {
  var desk = Desk.new()
  desk.expect_after("e{down}!\r", ["Onde canta o Sabiá;!", "Minha terra tem palmeiras,"])
}

test "d deletes just the current row, and u brings it back" {
  var desk = Desk.new()
  words = desk.words()
  desk.expect_after("{down}d", ["1 of 2 fit"])
  expect desk.words() == [words[0], words[2]]
  desk.expect_after("u", ["2 of 3 fit"])
  expect desk.words() == words
}

const needs_backing_up = "*Can/ta a *a/ve no *mar"

test "space steps along the line, and backs up when the count fails" {
  var desk = Desk.new(needs_backing_up)
  desk.expect_after(" ", ["Counting: 1 of 7."])
  desk.expect_after("  ", ["Counting: 2 of 7.", "joined as you prefer"])
  desk.expect_after("    ", ["Only 5 of 7 at the last stress."])
  desk.expect_after(" ", ["Backed up", "separated for the count"])
  desk.expect_after(left, ["Only 5 of 7"])
}

test "a walk runs by itself until a reading fits" {
  var desk = Desk.new(needs_backing_up)
  _ = desk.press("r")
  for _ in 0..60 {
    desk.session.advance(beat)
    _ = desk.press("")
  }

  desk.expect_after("", ["Fits: 7", "keep this reading"])
  desk.expect_after(" ", ["no other reading fits"])
}

test "the reading that a walk finds can be kept" {
  var desk = Desk.new()
  desk.expect_after(" ".repeat(8), ["Fits: 7", "bi / á"])
  desk.expect_after(" ".repeat(5), ["That makes 8, one too many."])
  desk.expect_after(" ", ["Fits: 7", "bi ‿ á"])
  desk.expect_after("\r", ["› On/de /can/ta /o /Sa/bi‿á;"])
}

test "a walk keeps a fixed join, and stops counting at the last stress" {
  var desk = Desk.new("*On/de *can/ta o Sa/bi/*á se/")
  desk.expect_after("s{" ".repeat(5)}", ["Counting: 5 of 7.", "separated by your ear"])
  desk.expect_after(" ".repeat(3), ["That makes 8, one too many."])
  desk.expect_after("  ", ["Fits: 7", "ta  | o  / Sa / bi ‿ á  / se"])
  desk.expect_after(" ", ["no other reading fits"])
}

test "moving to another line ends a walk, and an unmarked line can't start one" {
  var desk = Desk.new()
  desk.expect_after(" {down}{down} ", ["can't be counted"])
  expect desk.app.mode is :browsing
}

test "the length and the habits are changed in a dialog" {
  var desk = Desk.new()
  desk.expect_after("o{right}", ["‹ 8 ›", "8 syllables · 1 of 3 fit"])
  desk.expect_after("{left}{down}{right}o", ["› On/de /can/ta /o /Sa/bi‿á;"])
  desk.expect_after("o{left.repeat(9)}{down}{left.repeat(9)}", ["‹ 1 ›", "‹ always join ›"])
}

test "? explains the keys and the marks" {
  var desk = Desk.new()
  desk.expect_after("?", help.map(entry => entry.1))
  expect not desk.press(escape).contains("Keys and marks")
}

test "no key for reading alters a word, on a screen of any size" (
  presses: List<Keys>,
  columns: u8,
  rows: u8,
) {
  var desk = Desk.new("# Título\n{exile}\n{needs_backing_up}\n...\n*di/a e o/\n*di/a e o\n")
  words = desk.words()
  desk.session.resize((columns % 100, rows % 40))
  _ = desk.press(down)
  for keys in presses {
    _ = desk.press(keys.bytes)
    expect desk.words() == words
  }

  desk.app = App.open(test_places())
  expect desk.words() == words
}

test "it opens on the first verse, and the panels keep their places" {
  var desk = Desk.new("# Título\n{exile}")
  before = desk.press("").lines()
  expect before.any(line => line.contains("2 readings fit"))
  expect desk.press(each("w", " ", "jq")).lines()[21] == before[21]
}

// Characters that an input box or a file reader might be tempted to tidy.
table Oddity       | text: Str {
  tab              | "\t"
  spaces           | "   "
  no_break_space   | "\u{a0}"
  soft_hyphen      | "\u{ad}"
  zero_width_space | "\u{200b}"
  joiner           | "\u{200d}"
  direction_mark   | "\u{200e}"
  override         | "\u{202e}"
  line_separator   | "\u{2028}"
  byte_order_mark  | "\u{feff}"
  loose_accent     | " a\u{300} "
  quotes           | "«’…”»"
  like_a_reading   | " = (#): "
}

test "odd characters come through typing, pasting, editing and reopening" {
  odd = each(Oddity.all).text
  typed = "{each("", "# ")}{odd}*Mar{odd}a/*zul{odd}"
  var desk = Desk.new("")

  // The Tab key isn't text, so a tab can only be pasted.
  is_pasted = odd == "\t" or each(false, true)
  desk.reopen_after(if is_pasted { "a\x1b[200~{typed}\x1b[201~\r" } else { "a{typed}\r" })
  expect desk.app.file_text is some(text) and text.lines()[2] == typed
  desk.reopen_after("e!\r")
  expect desk.app.file_text is some(text) and text.lines()[2] == "{typed}!"
}

test "odd characters in a file come through an edit" {
  odd = each(Oddity.all).text
  typed = "{each("", "# ")}*Mar{odd}a/*zul{odd}"
  var desk = Desk.new(typed)
  added = each("", "!")
  desk.reopen_after("e{added}\r")
  expect desk.app.file_text is some(text) and text.lines()[2] == typed + added
}

// What a reading and the spread-out line have in common: the syllables, and the joins between them.
fn squeezed(text: Str) -> Text {
  text.replace(" ", "").replace("(", "").replace(")", "").replace("+", "‿").replace("|", "/")
}

// Returns the reading that the Count panel spells out, which has to be one of these.
fn reading_on(screen: Str, allowed: [ear.Reading]) -> ear.Reading {
  rows = panel_rows(screen, "Count")
  shown = allowed.first_where(reading => squeezed(reading.text) == squeezed(rows[1]))
    else panic("{rows[1]} isn't a reading that she allows")
  expect rows[0].words().map(word => "{word}") == List.filled_by(shown.count, at => "{at + 1}")
  shown
}

type FewWords = List<ear.Word> where it.size <= 5
type FewFixes = List<(Small, Choice)> where it.size <= 3

test "the screen, a walk and the file agree with a scan by ear" (
  words: FewWords,
  fixes: FewFixes,
  slack: Small,
  later: Small,
) {
  var syllables = ear.syllables_of([ear.Word.hoje, :aqui] + words)
  junctions = List.filled_by(syllables.size, at => at).filter(at => syllables[at].may_join)
  for (number, choice) in fixes { syllables[junctions[number % junctions.size]].fixed = choice }
  allowed = ear.readings(syllables)
  longest = allowed.map(reading => reading.count).max() else panic("no reading")
  length = max(longest + 1 - slack, 1)
  fitting = allowed.filter(reading => reading.count == length)
  total = Set.of(fitting.map(reading => reading.to_last_stress())).size

  var desk = Desk.new("= syllables: {length}\n{ear.typed(syllables)}")
  desk.session.resize((160, 24))
  screen = desk.press("{"n".repeat(later)}w")
  shown = reading_on(screen, allowed)
  expect allowed.all(other => (shown.count - length).abs() <= (other.count - length).abs())
  (badge, verdict, saved_verdict) = match (shown.count - length).sign() {
    0 => ("✓", "Fits: {length} at", "fits")
    1 => ("✗", "Too long by {shown.count - length},", "too long")
    else => ("✗", "Too short by {length - shown.count},", "too short")
  }

  plain = without_marks(ear.typed(syllables))
  expect panel_rows(screen, "Stanza")[0] == "› {badge} {"{shown.count}".pad_start(2)}  {plain}"
  expect panel_rows(screen, "Count")[3].starts_with(verdict)
  expect screen.contains("{min(total, 1)} of 1 fit")
  expect desk.app.file_text is some(text)
    and text.contains("\n{ear.typed(syllables)}\n= {saved_verdict} {shown.count}: {shown.text}\n")

  listed = panel_rows(screen, match total {
    0 => "No reading fits"
    1 => "1 reading fits"
    else => "{total} readings fit"
  }).filter(row => not row.is_empty())

  expect Set.of(listed.map(row => "{row.trim_prefix("› ")}")).size == min(total, 4)
  expect listed.all(row => fitting.any(reading => reading.text == row.trim_prefix("› ")))
  expect listed.has("› {shown.text}") == (total > 0)

  // A walk on a long line can take hundreds of steps, so this follows just its start.
  for _ in 0..24 {
    step = desk.press(" ")
    if step.contains("Fits:") { expect reading_on(step, allowed).count == length }
    if step.contains("no reading fits") { expect total == 0 }
  }
}

test "a line that ends in a bare um has no count until she stresses it" {
  typed = "*Mi/nha *ter/ra *já *só *tem um."
  var desk = Desk.new("")
  expect desk.saved_after("a{typed}\r") == [typed, "= needs a stress"]
  desk.expect_after("", ["?     Minha terra", "\"um\"", "Put * before", "um/", "0 of 1 fit"])
  expect desk.saved_after(retype(typed.replace("um", "*um")))[1]
    == "= too long 8: Mi/nha /ter/ra /já /só /tem /um."
}

test "a last word whose * was forgotten needs a stress, but a pronoun after a hyphen doesn't" {
  (typed, verdict, shown) = each(
    ("*Mi/nha *ter/ra *tem um *bom pal/mei/ral", "= needs a stress", "\"palmeiral\""),
    ("*Mi/nha *ter/ra *tem *guar/da-chu/va", "= needs a stress", "\"chuva\""),
    ("*Eu *não *sei *co/mo di/zer-te", "= needs a stress", "di/zer/"),
    ("*Eu *não *sei *co/mo di/*zer-te", "= fits 7: Eu /não /sei /co/mo /di/zer-/(te)", "Fits: 7"),
  )
  var desk = Desk.new(typed)
  expect desk.saved_after("") == [typed, verdict]
  desk.expect_after("", [shown])
}

test "a closing / lasts through reopening and editing, and holds only in its own line" {
  typed = "*Mi/nha *ter/ra *tem a/*mor pa/ra/"
  reading = "= fits 7: Mi/nha /ter/ra /tem /a/mor /(pa/ra)"
  var desk = Desk.new("")
  expect desk.saved_after("a{typed}\r") == [typed, reading]
  desk.reopen_after("")
  expect desk.saved_after("e\r") == [typed, reading]
  expect desk.saved_after("aMinha terra tem amor para\r")
    == [typed, reading, typed.trim_suffix("/"), "= needs a stress"]
}

test "a line with a numeral or a spoken sign needs retyping" {
  (typed, named) = each(
    ("*Foi *lá no *a/no de *1930", "1930"),
    ("*Sol & *mar *são *mi/nha can/*ção", "&"),
    ("Custa ½ vintém", "½"),
    ("*Cus/ta *½ vin/*tém", "½"),
    ("Custa 1.500,50, ou 3% de", "1.500,50"),
  )
  var desk = Desk.new("")
  desk.reopen_after("a{typed}\r")
  expect desk.saved_after("e\r") == [typed, "= needs retyping"]
  desk.expect_after("", ["\"{named}\"", "spell it out", "0 of 1 fit"])
}

test "a numeral that's spelled out is counted" {
  var desk = Desk.new("*Foi *lá no *a/no de *1930\n= fits 7: Foi /lá /no /a/no /de /1930")
  expect desk.saved_after(retype("*Foi *lá no *a/no de *trin/ta"))[1]
    == "= fits 7: Foi /lá /no /a/no /de /trin/(ta)"
}

test "a line with no count lists no readings and can't be stepped, and its pick waits" {
  (typed, verdict) = each(
    ("{peacock} & que/", "= needs retyping"),
    ("{peacock}\u{200b} que/", "= needs retyping"),
    ("{peacock} que", "= needs a stress"),
  )
  var desk = Desk.new("{peacock} que/")
  picked = desk.saved_after("n")
  expect picked[2] == "= picked"

  expect desk.saved_after("{retype(typed)}pn") == [typed, verdict]
  screen = desk.press("")
  expect panel_rows(screen, "Readings").all(row => row.is_empty())
  expect panel_rows(screen, "Count")[0].is_empty() and screen.contains("0 of 1 fit")
  desk.expect_after(each(" ", "r"), ["This line can't be counted until"])
  expect desk.app.mode is :browsing

  expect desk.saved_after(retype("{peacock} que/")) == picked
}

test "a line with a soft hyphen in it needs retyping" {
  typed = "*Eu *não *sei *qual *foi o *teu no\u{ad}me"
  var desk = Desk.new("")
  desk.reopen_after("a\x1b[200~{typed}\x1b[201~\r")
  expect desk.saved_after("e/\r") == ["{typed}/", "= needs retyping"]
  expect desk.saved_after("u") == [typed, "= needs retyping"]
  desk.expect_after("", ["An invisible character follows \"no\".", "0 of 1 fit"])
  expect desk.saved_after("e\x17*no/me\r")[1]
    == "= too long 8: Eu /não /sei /qual /foi /o /teu /no/(me)"
}

test "a piece of a word that a soft hyphen cuts doesn't answer for a later line" {
  var desk = Desk.new("*mar")
  lines = desk.saved_after("amar/\u{ad}*te/lo\ra*Mi/nha *ter/ra *já *só *tem mar\r")
  expect lines[5] == "= too long 8: Mi/nha /ter/ra /já /só /tem /mar"
}

test "the screen says where the first invisible character is" {
  (typed, message) = each(
    ("\u{200b}*Mar a/*zul", "An invisible character starts the line."),
    ("o sa/bi/*a\u{301}, \u{2028}*can\u{ad}ta", "An invisible character follows \"sabia\u{301}\"."),
    ("*mar ❤\u{fe0f}\u{200b}", "An invisible character follows \"mar\"."),
    ("*mar\u{2029} & *sol", "\"&\" can't be counted. An invisible character follows \"mar\"."),
  )
  var desk = Desk.new(typed)
  expect panel_rows(desk.press(""), "Count")[3] == message
}

const autopsychography = """
  O poeta é um fingidor.
  Finge tão completamente
  Que chega a fingir que é dor
  A dor que deveras sente.
  """

test "m offers each bare line in turn, and Enter accepts it" {
  var desk = Desk.new(autopsychography)
  expect desk.box_after("m") == "O po/*e/ta *é um fin/gi/*dor."
  desk.expect_after("", ["0 of 4 fit"])
  expect desk.box_after("\r") == "*Fin/ge *tão com/ple/ta/*men/te"
  expect desk.box_after("\r") == "Que *che/ga a fin/*gir que *é *dor"
  expect desk.box_after("\r") == "A *dor que de/*ve/ras *sen/te."
  expect desk.box_after("\r") is none
  desk.expect_after("m", ["4 of 4 fit", "No line needs marks."])
  desk.expect_after("u", ["3 of 4 fit", "› ?     A dor"])
}

test "Esc ends the round on its line, and the lines that were accepted stay" {
  var desk = Desk.new(autopsychography)
  desk.expect_after("m\r{escape}", ["› ?     Finge"])
  expect desk.saved_after("")[..4] == [
    "O po/*e/ta *é um fin/gi/*dor.",
    "= fits 7: O /po/e/ta ‿é ‿um /fin/gi/dor.",
    "Finge tão completamente",
    "= needs marks",
  ]
  expect listed_words() == "fin/gi/*dor\npo/*e/ta\n*é\n"
}

test "m and Esc alone change nothing" {
  var desk = Desk.new(autopsychography)
  _ = desk.press("m{escape}")
  desk.expect_after("u", ["nothing to undo"])
  expect not desk.press("q").contains("Save the stanza")
  expect listed_words() == "" and not desk.app.editor.words.has_unsaved()
}

test "a round wraps to the top, and passes over lines that need something else" {
  var desk = Desk.new("Minha terra já só tem um\n# Título\nCusta 10 réis\nPst, a lua vai cair")
  expect desk.box_after("{down.repeat(3)}m") == "Pst, a *lu/a *vai ca/*ir"
  expect desk.box_after("\r") == "*Mi/nha *ter/ra *já *só *tem um"
  expect desk.box_after("\r") is none
  expect desk.saved_after("") == [
    "*Mi/nha *ter/ra *já *só *tem um",
    "= needs a stress",
    "# Título",
    "Custa 10 réis",
    "= needs retyping",
    "Pst, a *lu/a *vai ca/*ir",
    "= needs marks",
  ]
  expect desk.box_after("m") == "Pst, a *lu/a *vai ca/*ir"
}

test "only m proposes, and what she accepts is filled in elsewhere" {
  is_typed = each(true, false)
  var desk = Desk.new(if is_typed { "" } else { "Onde canta o sabiá" })
  expect desk.saved_after(if is_typed { "aOnde canta o sabiá\r" } else { "" })
    == ["Onde canta o sabiá", "= needs marks"]
  expect desk.box_after("e") == "Onde canta o sabiá"
  expect desk.box_after("\r") is none
  expect desk.saved_after("m\r")[1] == "= fits 7: On/de /can/ta ‿o /sa/bi/á"

  desk = Desk.new("Canta o sabiá")
  desk.expect_after("", ["✗  6  Canta o sabiá"])
}

test "a line that an accepted one fills in isn't offered, and one u undoes both" {
  var desk = Desk.new("mar azul\nazul mar")
  expect desk.box_after("m\r") is none
  expect desk.saved_after("u") == ["mar azul", "= needs marks", "azul mar", "= needs marks"]
}

test "a mistake keeps the round on its line" {
  var desk = Desk.new("mar\nsol")
  desk.expect_after("m*\r", ["Misplaced *"])
  expect desk.box_after("\x7f\r") == "*sol"
}

test "rows that she adds in the box come next, and no line is skipped or offered twice" {
  var desk = Desk.new("Pst 1\nPst mar\nPst sol\nPst céu")
  expect desk.box_after("{down}{down}m") == "Pst *sol"
  expect desk.box_after("\x15\x1b[200~luz\nPst *sol\n# nota\npaz\x1b[201~\r") == "*luz"
  for box in ["*paz", "Pst *céu", "Pst *mar"] { expect desk.box_after("\r") == box }
  expect desk.box_after("\r") is none
}

test "m finds nothing where there's no verse" {
  var desk = Desk.new(each("", "# Título"))
  desk.expect_after("m", ["No line needs marks."])
}

test "the help, the keys at the foot and the hint on a bare line mention m" {
  var desk = Desk.new(autopsychography)
  screen = desk.press("")
  expect screen.lines()[22].contains("m propose") and screen.lines()[23].contains("q quit")
  expect panel_rows(screen, "Count")[4].starts_with("Press m ")
  desk.expect_after("?", ["m              propose marks"])
}

test "the screen names the proposed words, and says what Enter would give" {
  var desk = Desk.new(autopsychography)
  expect desk.preview_after("m") == [
    "Proposed from the spelling: poeta, é, fingidor",
    "This would fit, at 7.",
    "O /po/e/ta ‿é ‿um /fin/gi/dor.",
  ]
  screen = desk.press("")
  expect not screen.contains("✓") and not screen.contains("Fits")
  expect desk.preview_after("\r\r\r")[0] == "Proposed from the spelling: deveras, sente"
}

test "she corrects a proposal, and her correction is remembered through an undo" {
  var desk = Desk.new("Vou reunir meus irmãos")
  expect desk.box_after("m") == "*Vou reu/*nir *meus ir/*mãos"
  expect desk.preview_after("")[1] == "This would be too short, at 6."
  expect desk.preview_after("{left.repeat(21)}/")[1..]
    == ["This would fit, at 7.", "Vou /re/u/nir /meus /ir/mãos"]
  desk.expect_after("\r", ["✓  7  Vou reunir"])
  expect desk.saved_after("u") == ["Vou reunir meus irmãos", "= needs marks"]
  expect desk.box_after("m") == "*Vou re/u/*nir *meus ir/*mãos"
  expect desk.preview_after("")[0] == "No word is proposed."
}

test "a proposal keeps her fixed join and her own marks, though the line is then too long" {
  var desk = Desk.new("Da |aurora da mi/nha vida")
  reading = "Da /au/ro/ra /da /mi/nha /vi/(da)"
  expect desk.box_after("m") == "Da |au/*ro/ra da mi/nha *vi/da"
  expect desk.preview_after("")[1..] == ["This would be too long, at 8.", reading]
  expect desk.saved_after("\r")[1] == "= too long 8: {reading}"
}

test "what would get no count shows none, and says why" {
  (typed, keys, said) = each(
    ("Pst, a lua vai cair", "", "This would still need marks: Pst"),
    ("Minha terra já só tem um", "", "This would need a stress, or a closing /, on \"um\"."),
    ("mar", "\x15mo/", "This would need a stress."),
    ("mar", " 10", "This would need retyping. \"10\" can't be counted."),
    ("mar", "\x15", "This row wouldn't be counted."),
    ("mar", "es", "Enter would be refused. \"mares\" is more than one syllable, so it needs a /."),
  )
  var desk = Desk.new(typed)
  expect desk.preview_after("m{keys}")[1..] == [said]
}

test "a word that she types bare is previewed with the marks that Enter would give it" {
  var desk = Desk.new("mar\nsau/*da/de *sol")
  expect desk.preview_after("m mar sol saudade sa/u/*da/de")[2]
    == "mar /mar /sol /sa‿u/da/de /sa‿u/da/(de)"
}

test "a long list of proposed words leaves room for the count" {
  var desk = Desk.new(List.filled_by(60, size => "ba".repeat(size + 1)).join(" "))
  desk.expect_after("m", ["This would be too long", "enter done"])
}

// These share their words, so that accepting one fills in another.
table Pasted | text: Str {
  heading    | "# Título"
  short      | "Vou reunir"
  fitting    | "Vou reunir os irmãos"
  fixed      | "de |amor, de +hoje"
  half       | "sa/u/*da/de de amor"
  compound   | "beija-flor beija"
  vowelless  | "Pst, saudade"
  unanswered | "hoje um"
  numeral    | "10 irmãos"
  marked     | "*mar"
}

// What she types in the box, and then whether she presses Enter or Esc.
table Answer | keys: Str                 | is_entered: Bool {
  accept     | ""                        | true
  refuse     | ""                        | false
  close      | "/"                       | true
  add_bare   | " irmãos"                 | true
  add_marked | " re/u/*nir bei/ja-*flor" | true
  mistake    | "**"                      | true
  abandon    | " h/*o/je"                | false
}

type FewPasted = List<Pasted> where 1 <= it.size <= 5
type FewAnswers = List<Answer> where it.size <= 6

// The verdict that a save gives each row, which is empty for a note.
fn Desk.verdicts(self) -> List<Text> {
  lines = below_header(file_of(@app.editor))
  lines
    .filter_map(line => if line.starts_with("#") { some("") } else { line.strip_prefix("= ") })
    .map(verdict => "{verdict}")
}

// What the screen has to have said of a line that's then saved with this verdict.
fn promise_of(verdict: Str) -> Text {
  (status, some(reading)) = verdict.cut_text(": ") else {
    return if verdict == "needs marks" {
      "This would still need marks"
    } else {
      "This would need a stress"
    }
  }

  (title, count) = status.cut_last(' ')
  "This would {if title == "fits" { "fit" } else { "be {title}" }}, at {count else ""}.\n{reading}"
}

test "a round goes in order, changes nothing until Enter, and then gives what it showed" (
  rows: FewPasted,
  start: Small,
  answers: FewAnswers,
  is_undone: Bool,
) {
  var desk = Desk.new(rows.map(row => row.text).join("\n"))
  if is_undone { _ = desk.press("m\r{escape}") + desk.press("u") }
  _ = desk.press(down.repeat(start))
  var unseen = List<Int>()
  for answer in answers {
    is_new_round = desk.app.mode is :browsing
    if is_new_round {
      unseen = List.filled_by(rows.size, step => (desk.app.editor.selected + step) % rows.size)
    }

    (stanza, words, verdicts) = (desk.app.editor.stanza, listed_words(), desk.verdicts())
    box = desk.box_after(if is_new_round { "m" } else { "" })
    next = unseen.find_where(row => verdicts[row] == "needs marks") else {
      expect box is none and is_new_round
      return
    }

    row = unseen[next]
    unseen = unseen[next + 1..]
    expect box is not none and desk.app.editor.selected == row
    shown = desk.preview_after(answer.keys)[1..].join("\n")
    expect desk.app.editor.stanza == stanza and listed_words() == words

    if not answer.is_entered or shown.starts_with("Enter would be refused") {
      expect answer is not :accept
      if answer.is_entered { expect desk.box_after("\r") is not none }
      expect desk.box_after(escape) is none and desk.app.editor.selected == row
      expect desk.app.editor.stanza == stanza and listed_words() == words
    } else {
      is_open = desk.box_after("\r") is not none
      expect shown.starts_with(promise_of(desk.verdicts()[row]))
      expect is_open == unseen.any(later => desk.verdicts()[later] == "needs marks")
    }
  }
}

test "f is refused where only the join parts two words at an apostrophe" {
  var desk = Desk.new("*Vi/vo com´+a/*mor")
  desk.expect_after("f", ["wouldn't read back", "joined by your ear"])
  expect desk.app.is_saved()
  desk.expect_after("u", ["nothing to undo"])
  desk.reopen_after("s")
  expect desk.box_after("e") == "*Vi/vo com´|a/*mor"
}

test "f is refused there on a bare word too, and its proposal is accepted" {
  var desk = Desk.new("com´+amor")
  desk.expect_after("f", ["wouldn't read back"])
  expect desk.box_after("m") == "com´+a/*mor"
  expect desk.box_after("\r") is none
}

const gathering = """
  *Vou reu/*nir *meus ir/*mãos
  Pra reu/*nir o ser/*tão
  Reu/*nir *é *meu des/*ti/no
  *Que/ro o *po/vo reu/*nir
  """

const word_box = "Word to correct in every verse"

test "c corrects a word in every line, and the current line stays" {
  var desk = Desk.new(gathering)
  desk.expect_after(down, ["1 of 4 fit"])
  expect panel_rows(desk.press("c"), word_box) == [""]
  desk.expect_after("re/u/{each("", down)}*nir\r", [
    "4 lines changed.",
    "4 of 4 fit",
    "› ✓  7  Pra reunir",
  ])
  expect desk.saved_after("")[4..] == [
    "Re/u/*nir *é *meu des/*ti/no",
    "= fits 7: Re/u/nir /é /meu /des/ti/(no)",
    "*Que/ro o *po/vo re/u/*nir",
    "= fits 7: Que/ro ‿o /po/vo /re/u/nir",
  ]
}

test "one u undoes a correction, and the word stays remembered" {
  var desk = Desk.new(gathering)
  desk.expect_after("{down}cre/u/*nir\ru", ["1 of 4 fit"])
  expect desk.marks().join("\n") == gathering
  if each(false, true) { desk.reopen_after("") }
  expect desk.box_after("aVou reunir\re") == "*Vou re/u/*nir"
}

test "c matches whatever the capitals but not the accents, and leaves notes alone" {
  var desk = Desk.new("# A sábia\nA *sá/bi/a *não sa/*bi/a\n*SÁ/BI/A, *sá/bi/a, sa/bi/*á")
  desk.expect_after("c*Sá/bia\r", ["2 lines changed."])
  expect desk.saved_after("") == [
    "# A sábia",
    "A *sá/bia *não sa/*bi/a",
    "= too short 6: A /sá/bia /não /sa/bi/(a)",
    "*SÁ/BIA, *sá/bia, sa/bi/*á",
    "= fits 7: SÁ/BIA, /sá/bia, /sa/bi/á",
  ]
}

test "a correction that changes no line is only remembered" {
  var desk = Desk.new(each("Quero reunir-me", "# saudade", ""))
  desk.expect_after("csa/u/*da/de\r", ["0 lines changed."])
  desk.expect_after("u", ["nothing to undo"])
  expect not desk.press("q").contains("Save the stanza")
  expect listed_words() == "sa/u/*da/de\n"
}

test "c marks a bare part of a hyphenated word" {
  var desk = Desk.new("Quero reunir-me")
  desk.expect_after("c re/u/*nir \r", ["1 line changed."])
  expect desk.saved_after("") == ["Quero re/u/*nir-me", "= needs marks"]
}

test "a word that's refused stays in the box, and Esc changes nothing" {
  (typed, reason) = each(
    ("", "Type a word"),
    ("reunir", "Put * before"),
    ("re/u/nir", "Put * before"),
    ("*reunir", "needs a /"),
    ("re/u/*nir/", "closing /"),
    ("re/u/*nir,", "punctuation"),
    ("re/u/*nir *já", "just one word"),
    ("*bei/ja-*flor", "just one word"),
    ("*que", "needs no marks"),
  )
  var desk = Desk.new(gathering)
  words = listed_words()
  screen = desk.press("c{typed}\r")
  expect screen.contains(reason) and panel_rows(screen, word_box) == [typed]
  expect not desk.press(escape).contains(word_box)
  expect desk.app.is_saved() and listed_words() == words
  expect panel_rows(desk.press("c"), word_box) == [""]
}

test "Esc drops even a word that Enter would take" {
  var desk = Desk.new(gathering)
  words = listed_words()
  _ = desk.press("cre/u/*nir{escape}")
  expect desk.app.is_saved() and listed_words() == words
  expect desk.box_after("areunir\re") == "reu/*nir"
}

test "the screen says where a fixed join holds the word" {
  held = "sa/|u/*da/de"
  var desk = Desk.new("# Título\nsa/u/*da/de\n{held}\n{held}")
  desk.expect_after("csau/*da/de\r", [
    "1 line changed. A fixed join or apostrophe holds the word in row 3 and 1 more.",
  ])
  expect desk.marks() == ["# Título", "sau/*da/de", held, held]
}

test "the help mentions c" {
  var desk = Desk.new()
  desk.expect_after("?", ["c              correct a word"])
}

test "a remembered tem/ doesn't close a line that ends in a bare tem" {
  typed = "*Tu/do *quan/to a *nos/sa *gen/te tem"
  var desk = Desk.new("*Mi/nha *ter/ra tem/ pal/*mei/ras")
  desk.expect_after("a{typed}\r", ["1 of 2 fit"])
  expect desk.saved_after("")[2..] == [typed, "= needs a stress"]
  desk.reopen_after("")
  expect desk.saved_after("")[2..] == [typed, "= needs a stress"]

  closed = ["{typed}/", "= fits 7: Tu/do /quan/to ‿a /nos/sa /gen/(te /tem)"]
  expect desk.saved_after("{down}e/\r")[2..] == closed
  desk.reopen_after("")
  expect desk.saved_after("")[2..] == closed

  stressed = typed.replace("tem", "*tem")
  expect desk.saved_after(down + retype(stressed))[2..]
    == [stressed, "= too long 9: Tu/do /quan/to ‿a /nos/sa /gen/te /tem"]
}

test "a proposal leaves a last tem bare, but it's closed earlier in a line or after a hyphen" {
  proposed = "*Tu/do *quan/to a *nos/sa *gen/te tem"
  write_list("tem/\nmo/\n")
  var desk = Desk.new("Tudo quanto a nossa gente tem")
  expect desk.box_after("m") == proposed
  expect desk.preview_after("")[1] == "This would need a stress, or a closing /, on \"tem\"."
  expect desk.saved_after(
    "\raTem pal/*mei/ras *mi/nha *ter/ra\ra*Es/se *li/vro, a/*mi/go, *dá-mo\r"
  )
    == [
      proposed,
      "= needs a stress",
      "Tem/ pal/*mei/ras *mi/nha *ter/ra",
      "= fits 7: Tem /pal/mei/ras /mi/nha /ter/(ra)",
      "*Es/se *li/vro, a/*mi/go, *dá-mo/",
      "= fits 7: Es/se /li/vro, ‿a/mi/go, /dá-/(mo)",
    ]
}

test "a last word that was shown bare stays so, even if it's stressed elsewhere meanwhile" {
  write_list("tem/\n")
  var desk = Desk.new("Tudo quanto a nossa gente tem\nque tem")
  desk.expect_after("m", ["This would need a stress"])
  write_list("*tem\n")
  expect desk.saved_after("\r")[..3]
    == ["*Tu/do *quan/to a *nos/sa *gen/te tem", "= needs a stress", "que *tem"]
}

test "a join after the last stress is shown, fixed and saved, and adds nothing" {
  var desk = Desk.new("*Mi/nha *ter/ra *tem ma/*gi/a")
  desk.expect_after("", [`"gi" and "a": separated past the last stress (inside a word).`])
  desk.expect_after("j", ["joined by your ear"])
  expect desk.saved_after("")
    == ["*Mi/nha *ter/ra *tem ma/*gi/+a", "= fits 7: Mi/nha /ter/ra /tem /ma/gi‿(a)"]
}

test "a habit that's changed is saved at the top, and comes back" {
  typed = "*Meu a/*mor *mo/ra na ci/*da/de"
  saved = """
    = format: 2
    = syllables: 7
    = after a diphthong: rather separate
    {typed}
    = fits 7: Meu ‿a/mor /mo/ra /na /ci/da/(de)

    """
  var desk = Desk.new(typed)
  desk.expect_after("", ["Too long by 1"])
  for keys in ["o{down.repeat(7)}{left}o", ""] {
    desk.reopen_after(keys)
    expect desk.app.file_text == saved
  }
}
