import ./helpers { editor_of, grown_verse, marks_of, type_in }
import ./samples { Scrap, Word }

test "joins are fixed at the cursor, and undone in turn" {
  var editor = editor_of("*On/de *can/ta o Sa/bi/*á")
  expect editor.fix(:separate)
  for _ in 0..3 { editor.move_junction(:forward) }
  expect editor.fix(:separate)
  expect marks_of(editor) == ["*On/de *can/ta |o Sa/bi/|*á"] and editor.tally == (0, 1)
  expect editor.undo()
  expect marks_of(editor) == ["*On/de *can/ta |o Sa/bi/*á"] and editor.tally == (1, 1)
  expect editor.undo()
  expect not editor.undo()
}

test "rows can be deleted until there are none" {
  var editor = editor_of("*mar\n*sol")
  editor.select(1)
  editor.delete_row()
  expect marks_of(editor) == ["*mar"] and editor.selected == 0
  for _ in 0..2 { editor.delete_row() }
  expect editor.row() is none and editor.tally == (0, 0)
}

test "freeing a join is refused exactly where the line wouldn't read back" (
  before: List<Scrap>,
  after: List<Scrap>,
) {
  pair = each("com´+a/*mor", "de`|o", "com‘+*al/ma", "*lá´ +o", "*lá´´+o", "*a´/+e", "mo/´+amor")
  start = grown_verse(before.map(scrap => scrap.text), start: pair, is_backward: true)
  var editor = editor_of(grown_verse(after.map(scrap => scrap.text), start))
  for at in editor.junctions() {
    was = (editor.line() else panic("it's a verse")).verse
    var freed = copy was
    freed.fix(at, none)
    reads_back = (editor_of(freed.marked()).line()?.verse == freed) catch _ { false }
    expect editor.fix(none) == reads_back
    expect editor.line()?.verse == if reads_back { freed } else { was }
    editor.move_junction(:forward)
  }
}

type Change = enter(Placement, List<Word>) | delete | select(Size) | join | correct | lengthen

test "undo goes all the way back, and each step restores the stanza exactly" (
  changes: List<Change>,
) {
  var editor = editor_of("terra o\n# Título\nalma\nterra o\nmeu sabiá")
  var stanzas: List<Frozen<Stanza>> = [editor.stanza]
  for change in changes {
    match change {
      :enter(placement, words) => {
        typed = "terra" + words.map(word => "\n{word.text}").join("")
        type_in(edit editor, typed, if editor.row() is none { :below } else { placement })
      }
      :delete => editor.delete_row()
      :select(row) => editor.select(row % max(editor.stanza.rows.size, 1))
      :join => _ = editor.fix(:join)
      :correct => _ = editor.correct(Correction.parse("ter/*ra"))
      :lengthen => {
        var preferences = editor.stanza.preferences
        preferences.length += 1
        editor.set_preferences(preferences)
      }
    }

    if stanzas.last() != editor.stanza { stanzas.push(editor.stanza) }
  }

  for stanza in stanzas.reversed()[1..] { expect editor.undo() and editor.stanza == stanza }
  expect not editor.undo()
}
