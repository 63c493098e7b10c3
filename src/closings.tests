// However a line's bare words come by their marks, only the poet closes its last word with /.
import ./editor { Editor }
import ./helpers { bare, below_header, editor_of, file_of, type_in }
import ./verse { Correction }

// A weak word is one unstressed syllable, which is passed over after a hyphen.
table Known | marked: Str | is_weak: Bool {
  tem       | "tem/"      | true
  mo        | "mo/"       | true
  te        | "te"        | true
  para      | "pa/ra"     | false
  mar       | "*mar"      | false
}

data Part { word: Known, follows_hyphen: Bool }
type Parts = List<Part> where 1 <= it.size <= 4

type Route = list | own_file | entering | later | proposal | correction

fn written(parts: [Part], words: [Text]) -> Text {
  var text = "*Ó"
  for at, part in parts {
    text.add("{if part.follows_hyphen { "-" } else { " " }}{words[at]}")
  }

  text
}

fn bare_line(parts: [Part]) -> Text { written(parts, parts.map(part => bare(part.word.marked))) }

// Expects each word to be marked as it's known, but for a / on the last.
fn expect_marks(editor: Editor, parts: [Part]) {
  last = parts.find_last_where(part => not (part.follows_hyphen and part.word.is_weak))
  var words = parts.map(part => "{part.word.marked}")
  if last is some(at) { words[at] = "{parts[at].word.marked.trim_suffix("/")}" }

  saved = below_header(file_of(editor))
  expect saved[0] == written(parts, words)
  expect saved[1] != "= needs marks"
  expect (saved[1] == "= needs a stress") == (last is some(at) and parts[at].word is not :mar)
}

test "bare words are marked as they're known, and the last is never closed" (
  parts: Parts,
  known_first: List<Known>,
  route: Route,
) {
  (typed, list) = (bare_line(parts), Known.all.map(word => word.marked).join("\n"))
  var editor = match route {
    :list => editor_of(typed, list)
    :own_file => editor_of("{typed}\n{list}", "*tem *mo *pa/ra")
    :entering => editor_of("", list)
    :later | :proposal => editor_of(typed, known_first.map(word => word.marked).join("\n"))
    :correction => editor_of(typed, list.replace("*mar", "mar/"))
  }

  if route is :correction { _ = editor.correct(Correction.parse("*mar")) }
  if route is :entering { type_in(edit editor, typed, :below) }
  if route is :later | :proposal { type_in(edit editor, list.replace("\n", " "), :below) }
  if route is :proposal {
    _ = editor.undo()  // The words stay remembered.
    if editor.proposal(0) is some(proposal) {
      type_in(edit editor, proposal.verse.marked(), :instead)
    }
  }

  expect_marks(editor, parts)
  expect_marks(editor_of(file_of(editor), list), parts)
}
