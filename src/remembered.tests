// What teaches a word, and what a bare word then gets. remembered_model.tests tries the same on
// generated runs, and remembered_runs.tests with the whole program.
import io
import system { FakeDisk, FakeLog }
import ./desk { Desk, down, listed_words, retype }
import ./helpers { bare, editor_of, marks_of, type_in, unfixed, write_list }
import ./samples { Word, palms }

with Fs, Disk, FileInfo, FileControl = FakeDisk.new(), Log = FakeLog.new()

// Words that she types.

test "a verse is typed with marks, and its words then need none" {
  var desk = Desk.new("")
  desk.expect_after("", ["Press a to add a verse"])
  desk.expect_after("{each("a", "i", "e")}{palms}\r", ["✓  7  Minha terra tem palmeiras"])
  desk.expect_after("aTem palmeiras minha terra\r", ["✓  7  Tem palmeiras", "2 of 2 fit"])
  desk.expect_after("e", ["*Tem pal/*mei/ras *mi/nha *ter/ra"])
}

test "a word that's marked once is filled in above and below" {
  var editor = editor_of("a Terra")
  type_in(edit editor, "*ter/ra", :below)
  type_in(edit editor, "TERRA!", :above)
  expect marks_of(editor) == ["a *Ter/ra", "*TER/RA!", "*ter/ra"]
  expect editor.words.unsaved.value.marked.text() == "*ter/ra\n"
}

test "marking a word anew leaves earlier lines alone" {
  var editor = editor_of("saudade\nsau/*da/de")
  editor.select(1)
  type_in(edit editor, "sa/u/*da/de", :instead)
  expect marks_of(editor) == ["sau/*da/de", "sa/u/*da/de"]
}

test "joins that are fixed between bare words stay when the words are marked" (words: List<Word>) {
  // A join inside a word can't be written without its break.
  marked = ("*mar " + words.map(word => word.text).join("")).replace("/+", "/").replace("/|", "/")
  var editor = editor_of(bare(marked))
  type_in(edit editor, unfixed(marked), :below)
  expect marks_of(editor)[0] == marked
}

test "the marks that she gave last outlive reopening, and a comma on another line" {
  var desk = Desk.new("sau/*da/de\nsau/*da/de")
  _ = desk.press(retype("sa/u/*da/de"))
  if each(true, false) { desk.reopen_after("") } else { _ = desk.press("{down}e,\r") }
  desk.expect_after("aA saudade\re", ["A sa/u/*da/de"])
}

test "if a proposal has a word twice and she changes the first, the later still wins" {
  var desk = Desk.new("Reunir, reunir")
  _ = desk.press("m\x15Re/u/*nir, reu/*nir\r")
  expect desk.box_after("areunir\re") == "reu/*nir"
}

test "until it's saved, only a correction replaces marks that sound the same" {
  var editor = editor_of("", "co'/*a")
  type_in(edit editor, "co/*'a", :below)
  expect editor.words.known.value.text() == "co'/*a\n"
  _ = editor.correct(Correction.parse("co/*'a"))
  expect editor.words.known.value.text() == "co/*'a\n"
}

// Words that a file has.

test "a file's own marks hold in that file alone, until c settles them" {
  write_list("reu/*nir\n")
  var desk = Desk.new("*Vou re/u/*nir *meus ir/*mãos\nPra reunir o ser/*tão")
  expect desk.marks()[1] == "Pra re/u/*nir o ser/*tão"
  expect listed_words() == "ir/*mãos\n*meus\nreu/*nir\nser/*tão\n*Vou\n"
  desk.expect_after("cre/u/*nir\r", ["0 lines changed."])
  expect Desk.new("reunir").marks() == ["re/u/*nir"]
}

test "a file's own *tem marks its bare last word, though the list has tem/" {
  write_list("tem/\n")
  var desk = Desk.new("{palms}\n*Tu/do *quan/to a *nos/sa *gen/te tem")
  desk.expect_after("", ["\"tem\" is remembered with other marks"])
  expect desk.saved_after("")[2..] == [
    "*Tu/do *quan/to a *nos/sa *gen/te *tem",
    "= too long 9: Tu/do /quan/to ‿a /nos/sa /gen/te /tem",
  ]
  expect Desk.new("tem palmeiras").marks() == ["tem/ pal/*mei/ras"]
}

test "a file's compound holds there alone if its part is remembered, but typing it teaches it" {
  write_list("*guar/da\n")
  var desk = Desk.new("*Meu guar/da-*chu/va\nO guarda-chuva")
  desk.expect_after("", ["\"guarda\" is remembered with other marks"])
  expect desk.marks()[1] == "O guar/da-*chu/va"

  desk = Desk.new("O guarda-chuva")
  expect desk.marks() == ["O *guar/da-*chu/va"]
  _ = desk.press("aguar/da-*chu/va\r")
  expect Desk.new("O guarda-chuva, o guarda").marks() == ["O guar/da-*chu/va, o *guar/da"]
}

// Changes to the list by hand.

test "a word is forgotten once she takes it out of the list" {
  var desk = Desk.new("")
  _ = desk.press("a*mar\r")
  write_list("")
  expect desk.box_after("amar\re") == "mar"
}

test "a list that's deleted is empty, and begins again with the next word" {
  var desk = Desk.new(palms)
  io.remove("verso/words.txt")
  desk.expect_after("aMinha terra\r", ["Not marked yet: Minha, terra"])
  expect desk.marks() == [palms, "Minha terra"]
  _ = desk.press("a*mar\r")
  expect io.read_text("verso/words.txt") == "*mar\n"
}
