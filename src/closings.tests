// However a line's bare words come by their marks, only the poet closes its last word with /.
import system { FakeDisk, FakeLog }
import ./desk { Desk, down, retype }
import ./editor { Editor }
import ./helpers { bare, below_header, editor_of, file_of, type_in, write_list }
import ./verse { Correction }

with Fs, Disk, FileInfo, FileControl = FakeDisk.new(), Log = FakeLog.new()

test "a closing / lasts through reopening and editing, and holds only in its own line" {
  typed = "*Mi/nha *ter/ra *tem a/*mor pa/ra/"
  reading = "= fits 7: Mi/nha /ter/ra /tem /a/mor /(pa/ra)"
  var desk = Desk.new("")
  expect desk.saved_after("a{typed}\r") == [typed, reading]
  desk.reopen_after("")
  expect desk.saved_after("e\r") == [typed, reading]
  expect desk.saved_after("aMinha terra tem amor para\r")
    == [typed, reading, typed.trim_suffix("/"), "= needs a stress"]
}

test "a remembered tem/ doesn't close a line that ends in a bare tem" {
  typed = "*Tu/do *quan/to a *nos/sa *gen/te tem"
  var desk = Desk.new("*Mi/nha *ter/ra tem/ pal/*mei/ras")
  desk.expect_after("a{typed}\r", ["1 of 2 fit"])
  expect desk.saved_after("")[2..] == [typed, "= needs a stress"]
  desk.reopen_after("")
  expect desk.saved_after("")[2..] == [typed, "= needs a stress"]

  closed = ["{typed}/", "= fits 7: Tu/do /quan/to ‿a /nos/sa /gen/(te /tem)"]
  expect desk.saved_after("{down}e/\r")[2..] == closed
  desk.reopen_after("")
  expect desk.saved_after("")[2..] == closed

  stressed = typed.replace("tem", "*tem")
  expect desk.saved_after(down + retype(stressed))[2..]
    == [stressed, "= too long 9: Tu/do /quan/to ‿a /nos/sa /gen/te /tem"]
}

test "a proposal leaves a last tem bare, but it's closed earlier in a line or after a hyphen" {
  proposed = "*Tu/do *quan/to a *nos/sa *gen/te tem"
  write_list("tem/\nmo/\n")
  var desk = Desk.new("Tudo quanto a nossa gente tem")
  expect desk.box_after("m") == proposed
  expect desk.preview_after("")[1] == "This would need a stress, or a closing /, on \"tem\"."
  expect desk.saved_after(
    "\raTem pal/*mei/ras *mi/nha *ter/ra\ra*Es/se *li/vro, a/*mi/go, *dá-mo\r"
  )
    == [
      proposed,
      "= needs a stress",
      "Tem/ pal/*mei/ras *mi/nha *ter/ra",
      "= fits 7: Tem /pal/mei/ras /mi/nha /ter/(ra)",
      "*Es/se *li/vro, a/*mi/go, *dá-mo/",
      "= fits 7: Es/se /li/vro, ‿a/mi/go, /dá-/(mo)",
    ]
}

test "a last word that was shown bare stays so, even if it's stressed elsewhere meanwhile" {
  write_list("tem/\n")
  var desk = Desk.new("Tudo quanto a nossa gente tem\nque tem")
  desk.expect_after("m", ["This would need a stress"])
  write_list("*tem\n")
  expect desk.saved_after("\r")[..3]
    == ["*Tu/do *quan/to a *nos/sa *gen/te tem", "= needs a stress", "que *tem"]
}

// A weak word is one unstressed syllable, which is passed over after a hyphen.
table Known | marked: Str | is_weak: Bool {
  tem       | "tem/"      | true
  mo        | "mo/"       | true
  te        | "te"        | true
  para      | "pa/ra"     | false
  mar       | "*mar"      | false
}

data Part { word: Known, follows_hyphen: Bool }
type Parts = List<Part> where 1 <= it.size <= 4

type Route = list | own_file | entering | later | proposal | correction

fn written(parts: [Part], words: [Text]) -> Text {
  var text = "*Ó"
  for at, part in parts {
    text.add("{if part.follows_hyphen { "-" } else { " " }}{words[at]}")
  }

  text
}

fn bare_line(parts: [Part]) -> Text { written(parts, parts.map(part => bare(part.word.marked))) }

// Expects each word to be marked as it's known, but for a / on the last.
fn expect_marks(editor: Editor, parts: [Part]) {
  last = parts.find_last_where(part => not (part.follows_hyphen and part.word.is_weak))
  var words = parts.map(part => "{part.word.marked}")
  if last is some(at) { words[at] = "{parts[at].word.marked.trim_suffix("/")}" }

  saved = below_header(file_of(editor))
  expect saved[0] == written(parts, words)
  expect saved[1] != "= needs marks"
  expect (saved[1] == "= needs a stress") == (last is some(at) and parts[at].word is not :mar)
}

test "bare words are marked as they're known, and the last is never closed" (
  parts: Parts,
  known_first: List<Known>,
  route: Route,
) {
  (typed, list) = (bare_line(parts), Known.all.map(word => word.marked).join("\n"))
  var editor = match route {
    :list => editor_of(typed, list)
    :own_file => editor_of("{typed}\n{list}", "*tem *mo *pa/ra")
    :entering => editor_of("", list)
    :later | :proposal => editor_of(typed, known_first.map(word => word.marked).join("\n"))
    :correction => editor_of(typed, list.replace("*mar", "mar/"))
  }

  if route is :correction { _ = editor.correct(Correction.parse("*mar")) }
  if route is :entering { type_in(edit editor, typed, :below) }
  if route is :later | :proposal { type_in(edit editor, list.replace("\n", " "), :below) }
  if route is :proposal {
    _ = editor.undo()  // The words stay remembered.
    if editor.proposal(0) is some(proposal) {
      type_in(edit editor, proposal.verse.marked(), :instead)
    }
  }

  expect_marks(editor, parts)
  expect_marks(editor_of(file_of(editor), list), parts)
}
