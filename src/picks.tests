// How a pick is made, kept and given up. picks_model.tests tries the same on generated runs, and
// stanza_file.tests has picks in files that were edited by hand.
import system { FakeDisk, FakeLog }
import ./desk { Desk, Keys, down, left, retype, right }
import ./editor { Editor }
import ./helpers { editor_of, file_of, marks_of, type_in }
import ./samples { palms, peacock, reading_a, reading_b }
import ./verse { Correction }

with Fs, Disk, FileInfo, FileControl = FakeDisk.new(), Log = FakeLog.new()

// These move "unstressed + unstressed" between "rather join" and "rather separate".
const prefer_separate = "o{down}{right}o"
const prefer_join = "o{down}{left}o"

fn Desk.expect_reading(edit self, keys: Str, reading: Str) {
  @expect_after(keys, ["› {reading}", "Fits: 7"])
}

fn Editor.picks(self) -> List<Bool> {
  @stanza.rows.map(row => row.value is :line(line) and line.picked is not none)
}

// Making a pick.

test "n and p go through the readings" {
  var desk = Desk.new()
  desk.expect_after("nn", ["› On/de /can/ta /o /Sa/bi‿á;", "No later reading"])
  desk.expect_after("p", ["› On/de /can/ta ‿o /Sa/bi/á;"])
  expect desk.app.notice == ""
}

test "another reading can be picked, and given up" {
  var editor = editor_of("*On/de *can/ta o Sa/bi/*á")
  before = editor.stanza
  expect editor.pick_neighbor(:forward)
  expect file_of(editor).contains("Sa/bi‿á")
  expect not editor.pick_neighbor(:forward)
  expect editor.pick_neighbor(:back)
  expect editor.stanza == before
}

test "Enter picks even the reading that the preferences give" {
  var desk = Desk.new(peacock)
  _ = desk.press("{" ".repeat(9)}\r")
  if each(false, true) { desk.reopen_after("") }
  desk.expect_reading(prefer_separate, reading_a)
}

test "a line with no pick follows the preferences" {
  var desk = Desk.new(peacock)
  _ = desk.press(each("", "np"))
  if each(false, true) { desk.reopen_after("") }
  desk.expect_reading(prefer_separate, reading_b)
}

test "a junction that she picked isn't blamed on the count" {
  var desk = Desk.new(peacock)
  desk.expect_after("n", ["\"De\" and \"um\": separated as you picked"])
}

test "a free junction is put down to a pick exactly when the line shows one" (presses: List<Keys>) {
  var desk = Desk.new(peacock)
  _ = desk.press(each("", "n", "{" ".repeat(9)}\r"))
  for keys in presses {
    screen = desk.press(keys.bytes)
    if desk.app.mode is :browsing and not screen.contains("by your ear") {
      expect screen.contains("as you picked") == file_of(desk.app.editor).contains("= picked")
    }
  }
}

// What a pick lasts through.

test "a pick lasts through an edit that changes nothing" {
  var desk = Desk.new(peacock)
  desk.expect_reading("nwe\r", reading_b)
  expect not desk.press("").contains("not saved")
}

test "a pick lasts through an added comma, and is saved with it" {
  var desk = Desk.new(peacock)
  desk.reopen_after("ne,\r")
  desk.expect_reading("", "{reading_b},")
  expect desk.app.file_text is some(text) and text.contains("= fits 7: {reading_b},\n")
}

test "a pick is saved though the preferences have come to agree with it" {
  var desk = Desk.new(peacock)
  desk.reopen_after("n{prefer_separate}")
  desk.expect_reading(prefer_join, reading_b)
}

test "a pick lasts when a join after the last stress is fixed" {
  var desk = Desk.new("{peacock} e/")
  desk.expect_reading("n", "De /um /pa/vão /mis/te/ri‿o/(so ‿e)")
  desk.expect_reading("{right}{right}s", "De /um /pa/vão /mis/te/ri‿o/(so /e)")
}

test "a pick lasts when its verse is retyped bare in the file" {
  var desk = Desk.new(peacock)
  desk.reopen_after("n")
  saved = desk.app.file_text else panic("it wasn't saved")
  desk =
    Desk.new(saved.replace(peacock, each("De um pavão misterioso", "De um pavão mis/te/ri/*o/so")))
  desk.expect_reading("", reading_b)
}

test "a pick follows its verse among pasted rows, even if that's typed bare" {
  var editor = editor_of("*On/de *can/ta o Sa/bi/*á")
  expect editor.pick_neighbor(:forward)
  pasted = ["# Título", "canta onde o sabiá", "onde canta o sabiá", "onde canta o sabiá"]
  type_in(edit editor, pasted.join("\n"), :instead)
  expect editor.picks() == [false, false, true, false]
}

test "a line keeps its pick if only an apostrophe changes sides" {
  var editor = editor_of("= syllables: 2\nco'/*a")
  editor.pick([:separate, :separate])
  expect editor.correct(Correction.parse("co/*'a")).changed == 1
  expect marks_of(editor) == ["co/*'a"] and editor.picks() == [true]
}

// What drops a pick, or makes it wait.

test "a pick gives way to a fixed join, an always or the length" {
  (keys, reading) = each(
    (retype("De +um pa/*vão mis/te/ri/*o/so"), reading_a),
    ("o{down.repeat(5)}{right}o", reading_a),
    ("o{right}o", "De /um /pa/vão /mis/te/ri/o/(so)"),
  )
  var desk = Desk.new(peacock)
  desk.expect_after("n{keys}", ["› {reading}", "1 of 1 fit"])
}

test "a changed syllable drops a pick, and undo brings it back" {
  var desk = Desk.new(peacock)
  _ = desk.press("n")
  desk.expect_reading(retype("De um ra/*paz mis/te/ri/*o/so"), "De ‿um /ra/paz /mis/te/ri/o/(so)")
  desk.expect_reading("u", reading_b)
}

test "a correction drops a pick only if it changes the line, and u brings it back" {
  var desk = Desk.new(peacock)
  desk.expect_after("ncpa/*vão\r", ["0 lines changed.", "› {reading_b}", "· picked"])
  expect desk.saved_after("cmis/te/*rio/so\r")
    == ["De um pa/*vão mis/te/*rio/so", "= fits 7: De /um /pa/vão /mis/te/rio/(so)"]
  expect desk.saved_after("u") == [peacock, "= fits 7: {reading_b}", "= picked"]
}

test "a pick doesn't pass to another copy of its verse" {
  refrain = "*On/de *can/ta o Sa/bi/*á"
  var editor = editor_of(refrain)
  expect editor.pick_neighbor(:forward)
  type_in(edit editor, refrain, :below)
  expect editor.picks() == [true, false]
  editor.select(0)
  type_in(edit editor, "*mar", :instead)
  expect editor.picks() == [false, false]
}

test "an older file's pick waits for its last word's closing /" {
  reading = "= fits 7: De /um /pa/vão /mis/te/ri‿o/(so /que)"
  var desk = Desk.new("= format: 2\n= syllables: 7\n{peacock} que\n{reading}\n= picked\n")
  desk.expect_after("", ["?     De um pavão", "0 of 1 fit"])
  if each(false, true) {
    expect desk.saved_after("") == ["{peacock} que", "= needs a stress"]
  }

  expect desk.saved_after("e/\r") == ["{peacock} que/", reading, "= picked"]
}

test "a pick waits on a last word that's left bare, while other verses are entered" {
  var desk = Desk.new("{peacock} mo/")
  desk.expect_after("ne\x7f\r", ["0 of 1 fit"])
  desk.expect_after("i*mar\r{down}e/\r", ["· picked"])
}

// Giving a pick up.

test "x gives up the pick of a line's only reading, and u brings it back" {
  var desk = Desk.new(palms)
  desk.expect_after("{" ".repeat(8)}\r", ["1 reading fits · picked"])
  picked = desk.saved_after("")
  expect not desk.press("x").contains("picked")
  expect desk.saved_after("") + ["= picked"] == picked

  desk.expect_after("x", ["There's no pick"])
  expect desk.app.is_saved()
  desk.expect_after("u", ["1 reading fits · picked"])
  desk.expect_after("?", ["x              give up"])
}

test "x gives up a pick that's waiting" {
  var desk = Desk.new(peacock)
  expect not desk.press("nj").contains("picked")
  if each(true, false) {
    expect desk.saved_after("xf") == [peacock, "= fits 7: {reading_a}"]
  } else {
    expect desk.saved_after("f") == [peacock, "= fits 7: {reading_b}", "= picked"]
  }
}

test "x finds no pick where there's no verse" {
  var desk = Desk.new(each("", "# Título"))
  desk.expect_after("x", ["There's no pick"])
  desk.expect_after("u", ["nothing to undo"])
}
