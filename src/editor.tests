fn editor_of(text: Str) -> Editor { Editor.new(Stanza.parse(text), Lexicon.new()) }
fn Editor.marked(self) -> List<Text> { @stanza.rows.map(row => row.value.marked()) }

test "a word that's marked once is filled in above and below" {
  var editor = editor_of("a Terra")
  editor.enter([Row.parse("*ter/ra")], :below)
  editor.enter([Row.parse("TERRA!")], :above)
  expect editor.marked() == ["a *Ter/ra", "*TER/RA!", "*ter/ra"]
  expect editor.new_words.value.text() == "*ter/ra\n"
}

test "marking a word anew leaves earlier lines alone" {
  var editor = editor_of("saudade\nsau/*da/de")
  editor.select(1)
  editor.enter([Row.parse("sa/u/*da/de")], :instead)
  expect editor.marked() == ["sau/*da/de", "sa/u/*da/de"]
}

test "joins are fixed at the cursor, and undone in turn" {
  var editor = editor_of("*On/de *can/ta o Sa/bi/*á")
  editor.fix(:separate)
  for _ in 0..3 { editor.move_junction(:forward) }
  editor.fix(:separate)
  expect editor.marked() == ["*On/de *can/ta |o Sa/bi/|*á"] and editor.tally == (0, 1)
  expect editor.undo()
  expect editor.marked() == ["*On/de *can/ta |o Sa/bi/*á"] and editor.tally == (1, 1)
  expect editor.undo()
  expect not editor.undo()
}

test "another reading can be picked, and given up" {
  var editor = editor_of("*On/de *can/ta o Sa/bi/*á")
  before = editor.stanza
  expect editor.pick_neighbor(:forward)
  expect editor.stanza.value.text().contains("Sa/bi‿á")
  expect not editor.pick_neighbor(:forward)
  expect editor.pick_neighbor(:back)
  expect editor.stanza == before
}

test "rows can be deleted until there are none" {
  var editor = editor_of("*mar\n*sol")
  editor.select(1)
  editor.delete_row()
  expect editor.marked() == ["*mar"] and editor.selected == 0
  for _ in 0..2 { editor.delete_row() }
  expect editor.row() is none and editor.tally == (0, 0)
}
