// A round of proposals, as it goes on the screen. proposals.tests has the marks that are proposed.
import system { FakeDisk, FakeLog }
import ./desk { Desk, down, escape, left, listed_words, panel_rows }
import ./helpers { below_header, file_of }
import ./model { Small }

with Fs, Disk, FileInfo, FileControl = FakeDisk.new(), Log = FakeLog.new()

const autopsychography = """
  O poeta é um fingidor.
  Finge tão completamente
  Que chega a fingir que é dor
  A dor que deveras sente.
  """

// Going through the lines.

test "m offers each bare line in turn, and Enter accepts it" {
  var desk = Desk.new(autopsychography)
  expect desk.box_after("m") == "O po/*e/ta *é um fin/gi/*dor."
  desk.expect_after("", ["0 of 4 fit"])
  expect desk.box_after("\r") == "*Fin/ge *tão com/ple/ta/*men/te"
  expect desk.box_after("\r") == "Que *che/ga a fin/*gir que *é *dor"
  expect desk.box_after("\r") == "A *dor que de/*ve/ras *sen/te."
  expect desk.box_after("\r") is none
  desk.expect_after("m", ["4 of 4 fit", "No line needs marks."])
  desk.expect_after("u", ["3 of 4 fit", "› ?     A dor"])
}

test "Esc ends the round on its line, and the lines that were accepted stay" {
  var desk = Desk.new(autopsychography)
  desk.expect_after("m\r{escape}", ["› ?     Finge"])
  expect desk.saved_after("")[..4] == [
    "O po/*e/ta *é um fin/gi/*dor.",
    "= fits 7: O /po/e/ta ‿é ‿um /fin/gi/dor.",
    "Finge tão completamente",
    "= needs marks",
  ]
  expect listed_words() == "fin/gi/*dor\npo/*e/ta\n*é\n"
}

test "m and Esc alone change nothing" {
  var desk = Desk.new(autopsychography)
  _ = desk.press("m{escape}")
  desk.expect_after("u", ["nothing to undo"])
  expect not desk.press("q").contains("Save the stanza")
  expect listed_words() == "" and not desk.app.editor.words.has_unsaved()
}

test "a round wraps to the top, and passes over lines that need something else" {
  var desk = Desk.new("Minha terra já só tem um\n# Título\nCusta 10 réis\nPst, a lua vai cair")
  expect desk.box_after("{down.repeat(3)}m") == "Pst, a *lu/a *vai ca/*ir"
  expect desk.box_after("\r") == "*Mi/nha *ter/ra *já *só *tem um"
  expect desk.box_after("\r") is none
  expect desk.saved_after("") == [
    "*Mi/nha *ter/ra *já *só *tem um",
    "= needs a stress",
    "# Título",
    "Custa 10 réis",
    "= needs retyping",
    "Pst, a *lu/a *vai ca/*ir",
    "= needs marks",
  ]
  expect desk.box_after("m") == "Pst, a *lu/a *vai ca/*ir"
}

test "only m proposes, and what she accepts is filled in elsewhere" {
  is_typed = each(true, false)
  var desk = Desk.new(if is_typed { "" } else { "Onde canta o sabiá" })
  expect desk.saved_after(if is_typed { "aOnde canta o sabiá\r" } else { "" })
    == ["Onde canta o sabiá", "= needs marks"]
  expect desk.box_after("e") == "Onde canta o sabiá"
  expect desk.box_after("\r") is none
  expect desk.saved_after("m\r")[1] == "= fits 7: On/de /can/ta ‿o /sa/bi/á"

  desk = Desk.new("Canta o sabiá")
  desk.expect_after("", ["✗  6  Canta o sabiá"])
}

test "a line that an accepted one fills in isn't offered, and one u undoes both" {
  var desk = Desk.new("mar azul\nazul mar")
  expect desk.box_after("m\r") is none
  expect desk.saved_after("u") == ["mar azul", "= needs marks", "azul mar", "= needs marks"]
}

test "a mistake keeps the round on its line" {
  var desk = Desk.new("mar\nsol")
  desk.expect_after("m*\r", ["Misplaced *"])
  expect desk.box_after("\x7f\r") == "*sol"
}

test "rows that she adds in the box come next, and no line is skipped or offered twice" {
  var desk = Desk.new("Pst 1\nPst mar\nPst sol\nPst céu")
  expect desk.box_after("{down}{down}m") == "Pst *sol"
  expect desk.box_after("\x15\x1b[200~luz\nPst *sol\n# nota\npaz\x1b[201~\r") == "*luz"
  for box in ["*paz", "Pst *céu", "Pst *mar"] { expect desk.box_after("\r") == box }
  expect desk.box_after("\r") is none
}

test "m finds nothing where there's no verse" {
  var desk = Desk.new(each("", "# Título"))
  desk.expect_after("m", ["No line needs marks."])
}

test "the help, the keys at the foot and the hint on a bare line mention m" {
  var desk = Desk.new(autopsychography)
  screen = desk.press("")
  expect screen.lines()[22].contains("m propose") and screen.lines()[23].contains("q quit")
  expect panel_rows(screen, "Count")[4].starts_with("Press m ")
  desk.expect_after("?", ["m              propose marks"])
}

// What's shown above the box.

test "the screen names the proposed words, and says what Enter would give" {
  var desk = Desk.new(autopsychography)
  expect desk.preview_after("m") == [
    "Proposed from the spelling: poeta, é, fingidor",
    "This would fit, at 7.",
    "O /po/e/ta ‿é ‿um /fin/gi/dor.",
  ]
  screen = desk.press("")
  expect not screen.contains("✓") and not screen.contains("Fits")
  expect desk.preview_after("\r\r\r")[0] == "Proposed from the spelling: deveras, sente"
}

test "she corrects a proposal, and her correction is remembered through an undo" {
  var desk = Desk.new("Vou reunir meus irmãos")
  expect desk.box_after("m") == "*Vou reu/*nir *meus ir/*mãos"
  expect desk.preview_after("")[1] == "This would be too short, at 6."
  expect desk.preview_after("{left.repeat(21)}/")[1..]
    == ["This would fit, at 7.", "Vou /re/u/nir /meus /ir/mãos"]
  desk.expect_after("\r", ["✓  7  Vou reunir"])
  expect desk.saved_after("u") == ["Vou reunir meus irmãos", "= needs marks"]
  expect desk.box_after("m") == "*Vou re/u/*nir *meus ir/*mãos"
  expect desk.preview_after("")[0] == "No word is proposed."
}

test "a proposal keeps her fixed join and her own marks, though the line is then too long" {
  var desk = Desk.new("Da |aurora da mi/nha vida")
  reading = "Da /au/ro/ra /da /mi/nha /vi/(da)"
  expect desk.box_after("m") == "Da |au/*ro/ra da mi/nha *vi/da"
  expect desk.preview_after("")[1..] == ["This would be too long, at 8.", reading]
  expect desk.saved_after("\r")[1] == "= too long 8: {reading}"
}

test "what would get no count shows none, and says why" {
  (typed, keys, said) = each(
    ("Pst, a lua vai cair", "", "This would still need marks: Pst"),
    ("Minha terra já só tem um", "", "This would need a stress, or a closing /, on \"um\"."),
    ("mar", "\x15mo/", "This would need a stress."),
    ("mar", " 10", "This would need retyping. \"10\" can't be counted."),
    ("mar", "\x15", "This row wouldn't be counted."),
    ("mar", "es", "Enter would be refused. \"mares\" is more than one syllable, so it needs a /."),
  )
  var desk = Desk.new(typed)
  expect desk.preview_after("m{keys}")[1..] == [said]
}

test "a word that she types bare is previewed with the marks that Enter would give it" {
  var desk = Desk.new("mar\nsau/*da/de *sol")
  expect desk.preview_after("m mar sol saudade sa/u/*da/de")[2]
    == "mar /mar /sol /sa‿u/da/de /sa‿u/da/(de)"
}

test "a long list of proposed words leaves room for the count" {
  var desk = Desk.new(List.filled_by(60, size => "ba".repeat(size + 1)).join(" "))
  desk.expect_after("m", ["This would be too long", "enter done"])
}

// Generated rounds.

// These share their words, so that accepting one fills in another.
table Pasted | text: Str {
  heading    | "# Título"
  short      | "Vou reunir"
  fitting    | "Vou reunir os irmãos"
  fixed      | "de |amor, de +hoje"
  half       | "sa/u/*da/de de amor"
  compound   | "beija-flor beija"
  vowelless  | "Pst, saudade"
  unanswered | "hoje um"
  numeral    | "10 irmãos"
  marked     | "*mar"
}

// What she types in the box, and then whether she presses Enter or Esc.
table Answer | keys: Str                 | is_entered: Bool {
  accept     | ""                        | true
  refuse     | ""                        | false
  close      | "/"                       | true
  add_bare   | " irmãos"                 | true
  add_marked | " re/u/*nir bei/ja-*flor" | true
  mistake    | "**"                      | true
  abandon    | " h/*o/je"                | false
}

type FewPasted = List<Pasted> where 1 <= it.size <= 5
type FewAnswers = List<Answer> where it.size <= 6

// The verdict that a save gives each row, which is empty for a note.
fn Desk.verdicts(self) -> List<Text> {
  lines = below_header(file_of(@app.editor))
  lines
    .filter_map(line => if line.starts_with("#") { some("") } else { line.strip_prefix("= ") })
    .map(verdict => "{verdict}")
}

// What the screen has to have said of a line that's then saved with this verdict.
fn promise_of(verdict: Str) -> Text {
  (status, some(reading)) = verdict.cut_text(": ") else {
    return if verdict == "needs marks" {
      "This would still need marks"
    } else {
      "This would need a stress"
    }
  }

  (title, count) = status.cut_last(' ')
  "This would {if title == "fits" { "fit" } else { "be {title}" }}, at {count else ""}.\n{reading}"
}

test "a round goes in order, changes nothing until Enter, and then gives what it showed" (
  rows: FewPasted,
  start: Small,
  answers: FewAnswers,
  is_undone: Bool,
) {
  var desk = Desk.new(rows.map(row => row.text).join("\n"))
  if is_undone { _ = desk.press("m\r{escape}") + desk.press("u") }
  _ = desk.press(down.repeat(start))
  var unseen = List<Int>()
  for answer in answers {
    is_new_round = desk.app.mode is :browsing
    if is_new_round {
      unseen = List.filled_by(rows.size, step => (desk.app.editor.selected + step) % rows.size)
    }

    (stanza, words, verdicts) = (desk.app.editor.stanza, listed_words(), desk.verdicts())
    box = desk.box_after(if is_new_round { "m" } else { "" })
    next = unseen.find_where(row => verdicts[row] == "needs marks") else {
      expect box is none and is_new_round
      return
    }

    row = unseen[next]
    unseen = unseen[next + 1..]
    expect box is not none and desk.app.editor.selected == row
    shown = desk.preview_after(answer.keys)[1..].join("\n")
    expect desk.app.editor.stanza == stanza and listed_words() == words

    if not answer.is_entered or shown.starts_with("Enter would be refused") {
      expect answer is not :accept
      if answer.is_entered { expect desk.box_after("\r") is not none }
      expect desk.box_after(escape) is none and desk.app.editor.selected == row
      expect desk.app.editor.stanza == stanza and listed_words() == words
    } else {
      is_open = desk.box_after("\r") is not none
      expect shown.starts_with(promise_of(desk.verdicts()[row]))
      expect is_open == unseen.any(later => desk.verdicts()[later] == "needs marks")
    }
  }
}
