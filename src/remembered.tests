import ./helpers { editor_of, marks_of, type_in }

test "a word that's marked once is filled in above and below" {
  var editor = editor_of("a Terra")
  type_in(edit editor, "*ter/ra", :below)
  type_in(edit editor, "TERRA!", :above)
  expect marks_of(editor) == ["a *Ter/ra", "*TER/RA!", "*ter/ra"]
  expect editor.words.unsaved.value.marked.text() == "*ter/ra\n"
}

test "until it's saved, only a correction replaces marks that sound the same" {
  var editor = editor_of("", "co'/*a")
  type_in(edit editor, "co/*'a", :below)
  expect editor.words.known.value.text() == "co'/*a\n"
  _ = editor.correct(Correction.parse("co/*'a"))
  expect editor.words.known.value.text() == "co/*'a\n"
}
