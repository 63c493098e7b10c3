// The screen as a whole, fixed joins and preferences. AGENTS.md says where the other keys are
// tested.
import system { FakeDisk, FakeLog }
import ./desk { Desk, Keys, down, escape, exile, left, panel_rows, right, test_places }
import ./ear
import ./helpers { without_marks }
import ./model { Small }
import ./samples { needs_backing_up }

with Fs, Disk, FileInfo, FileControl = FakeDisk.new(), Log = FakeLog.new()

// What's always shown.

test "the screen shows each verdict, and the current line's readings" {
  var desk = Desk.new()
  desk.expect_after("", [
    "2 of 3 fit",
    "✓  7  Onde canta o Sabiá;",
    "?     As aves",
    "2 readings fit",
  ])
  desk.expect_after(down, ["Mi / nha  / ter / ra", "No vowels meet", "1 reading fits"])
  desk.expect_after(down, ["Not marked yet: aves"])
}

test "it opens on the first verse, and the panels keep their places" {
  var desk = Desk.new("# Título\n{exile}")
  before = desk.press("").lines()
  expect before.any(line => line.contains("2 readings fit"))
  expect desk.press(each("w", " ", "jq")).lines()[21] == before[21]
}

test "? explains the keys and the marks" {
  var desk = Desk.new()
  desk.expect_after("?", help.map(entry => entry.1))
  expect not desk.press(escape).contains("Keys and marks")
}

// Fixing joins.

test "fixing joins changes the reading, and then the verdict" {
  var desk = Desk.new()
  desk.expect_after("s", ["ta  | o  / Sa / bi ‿ á", "separated by your ear", "Fits: 7"])
  desk.expect_after(right, ["joined for the count (inside a word)"])
  desk.expect_after("s", ["✗  8  Onde", "Too long by 1", "No reading fits", "1 of 3 fit"])
  desk.expect_after("f", ["Fits: 7"])
  desk.expect_after("uuuu", ["joined as you prefer", "nothing to undo"])
}

test "a join after the last stress is shown, fixed and saved, and adds nothing" {
  var desk = Desk.new("*Mi/nha *ter/ra *tem ma/*gi/a")
  desk.expect_after("", [`"gi" and "a": separated past the last stress (inside a word).`])
  desk.expect_after("j", ["joined by your ear"])
  expect desk.saved_after("")
    == ["*Mi/nha *ter/ra *tem ma/*gi/+a", "= fits 7: Mi/nha /ter/ra /tem /ma/gi‿(a)"]
}

test "f is refused where only the join parts two words at an apostrophe" {
  var desk = Desk.new("*Vi/vo com´+a/*mor")
  desk.expect_after("f", ["wouldn't read back", "joined by your ear"])
  expect desk.app.is_saved()
  desk.expect_after("u", ["nothing to undo"])
  desk.reopen_after("s")
  expect desk.box_after("e") == "*Vi/vo com´|a/*mor"
}

test "f is refused there on a bare word too, and its proposal is accepted" {
  var desk = Desk.new("com´+amor")
  desk.expect_after("f", ["wouldn't read back"])
  expect desk.box_after("m") == "com´+a/*mor"
  expect desk.box_after("\r") is none
}

// Preferences.

test "the length and the habits are changed in a dialog" {
  var desk = Desk.new()
  desk.expect_after("o{right}", ["‹ 8 ›", "8 syllables · 1 of 3 fit"])
  desk.expect_after("{left}{down}{right}o", ["› On/de /can/ta /o /Sa/bi‿á;"])
  desk.expect_after("o{left.repeat(9)}{down}{left.repeat(9)}", ["‹ 1 ›", "‹ always join ›"])
}

test "a habit that's changed is saved at the top, and comes back" {
  typed = "*Meu a/*mor *mo/ra na ci/*da/de"
  saved = """
    = format: 2
    = syllables: 7
    = after a diphthong: rather separate
    {typed}
    = fits 7: Meu ‿a/mor /mo/ra /na /ci/da/(de)

    """
  var desk = Desk.new(typed)
  desk.expect_after("", ["Too long by 1"])
  for keys in ["o{down.repeat(7)}{left}o", ""] {
    desk.reopen_after(keys)
    expect desk.app.file_text == saved
  }
}

// Generated runs.

test "no key for reading alters a word, on a screen of any size" (
  presses: List<Keys>,
  columns: u8,
  rows: u8,
) {
  var desk = Desk.new("# Título\n{exile}\n{needs_backing_up}\n...\n*di/a e o/\n*di/a e o\n")
  words = desk.words()
  desk.session.resize((columns % 100, rows % 40))
  _ = desk.press(down)
  for keys in presses {
    _ = desk.press(keys.bytes)
    expect desk.words() == words
  }

  desk.app = App.open(test_places())
  expect desk.words() == words
}

// What a reading and the spread-out line have in common: the syllables, and the joins between them.
fn squeezed(text: Str) -> Text {
  text.replace(" ", "").replace("(", "").replace(")", "").replace("+", "‿").replace("|", "/")
}

// Returns the reading that the Count panel spells out, which has to be one of these.
fn reading_on(screen: Str, allowed: [ear.Reading]) -> ear.Reading {
  rows = panel_rows(screen, "Count")
  shown = allowed.first_where(reading => squeezed(reading.text) == squeezed(rows[1]))
    else panic("{rows[1]} isn't a reading that she allows")
  expect rows[0].words().map(word => "{word}") == List.filled_by(shown.count, at => "{at + 1}")
  shown
}

type FewWords = List<ear.Word> where it.size <= 5
type FewFixes = List<(Small, Choice)> where it.size <= 3

test "the screen, a walk and the file agree with a scan by ear" (
  words: FewWords,
  fixes: FewFixes,
  slack: Small,
  later: Small,
) {
  var syllables = ear.syllables_of([ear.Word.hoje, :aqui] + words)
  junctions = List.filled_by(syllables.size, at => at).filter(at => syllables[at].may_join)
  for (number, choice) in fixes { syllables[junctions[number % junctions.size]].fixed = choice }
  allowed = ear.readings(syllables)
  longest = allowed.map(reading => reading.count).max() else panic("no reading")
  length = max(longest + 1 - slack, 1)
  fitting = allowed.filter(reading => reading.count == length)
  total = Set.of(fitting.map(reading => reading.to_last_stress())).size

  var desk = Desk.new("= syllables: {length}\n{ear.typed(syllables)}")
  desk.session.resize((160, 24))
  screen = desk.press("{"n".repeat(later)}w")
  shown = reading_on(screen, allowed)
  expect allowed.all(other => (shown.count - length).abs() <= (other.count - length).abs())
  (badge, verdict, saved_verdict) = match (shown.count - length).sign() {
    0 => ("✓", "Fits: {length} at", "fits")
    1 => ("✗", "Too long by {shown.count - length},", "too long")
    else => ("✗", "Too short by {length - shown.count},", "too short")
  }

  plain = without_marks(ear.typed(syllables))
  expect panel_rows(screen, "Stanza")[0] == "› {badge} {"{shown.count}".pad_start(2)}  {plain}"
  expect panel_rows(screen, "Count")[3].starts_with(verdict)
  expect screen.contains("{min(total, 1)} of 1 fit")
  expect desk.app.file_text is some(text)
    and text.contains("\n{ear.typed(syllables)}\n= {saved_verdict} {shown.count}: {shown.text}\n")

  listed = panel_rows(screen, match total {
    0 => "No reading fits"
    1 => "1 reading fits"
    else => "{total} readings fit"
  }).filter(row => not row.is_empty())

  expect Set.of(listed.map(row => "{row.trim_prefix("› ")}")).size == min(total, 4)
  expect listed.all(row => fitting.any(reading => reading.text == row.trim_prefix("› ")))
  expect listed.has("› {shown.text}") == (total > 0)

  // A walk on a long line can take hundreds of steps, so this follows just its start.
  for _ in 0..24 {
    step = desk.press(" ")
    if step.contains("Fits:") { expect reading_on(step, allowed).count == length }
    if step.contains("no reading fits") { expect total == 0 }
  }
}
