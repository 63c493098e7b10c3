// Adding, editing and deleting rows, on the screen.
import system { FakeDisk, FakeLog }
import ./desk { Desk, down, escape }

with Fs, Disk, FileInfo, FileControl = FakeDisk.new(), Log = FakeLog.new()

test "a verse with a mistake stays open" {
  var desk = Desk.new("")
  desk.expect_after("apal*mei/ras\r", ["Misplaced *", "pal*mei/ras"])
  desk.expect_after(escape, ["Press a to add a verse"])
}

test "pasted lines become verses of their own" {
  var desk = Desk.new("")
  newline = each("\r", "\n", "\r\n")
  desk.expect_after("a\x1b[200~*mar{newline}o mar{newline}\x1b[201~\r", [
    "✗  1  mar", "✗  2  o mar",
  ])
  expect desk.app.editor.stanza.rows.size == 2
}

test "an edit replaces the row that it began on" {
  var desk = Desk.new()
  desk.expect_after("e{down}!\r", ["Onde canta o Sabiá;!", "Minha terra tem palmeiras,"])
}

test "d deletes just the current row, and u brings it back" {
  var desk = Desk.new()
  words = desk.words()
  desk.expect_after("{down}d", ["1 of 2 fit"])
  expect desk.words() == [words[0], words[2]]
  desk.expect_after("u", ["2 of 3 fit"])
  expect desk.words() == words
}

// Characters that an input box or a file reader might be tempted to tidy.
table Oddity       | text: Str {
  tab              | "\t"
  spaces           | "   "
  no_break_space   | "\u{a0}"
  soft_hyphen      | "\u{ad}"
  zero_width_space | "\u{200b}"
  joiner           | "\u{200d}"
  direction_mark   | "\u{200e}"
  override         | "\u{202e}"
  line_separator   | "\u{2028}"
  byte_order_mark  | "\u{feff}"
  loose_accent     | " a\u{300} "
  quotes           | "«’…”»"
  like_a_reading   | " = (#): "
}

test "odd characters come through typing, pasting, editing and reopening" {
  odd = each(Oddity.all).text
  typed = "{each("", "# ")}{odd}*Mar{odd}a/*zul{odd}"
  var desk = Desk.new("")

  // The Tab key isn't text, so a tab can only be pasted.
  is_pasted = odd == "\t" or each(false, true)
  desk.reopen_after(if is_pasted { "a\x1b[200~{typed}\x1b[201~\r" } else { "a{typed}\r" })
  expect desk.app.file_text is some(text) and text.lines()[2] == typed
  desk.reopen_after("e!\r")
  expect desk.app.file_text is some(text) and text.lines()[2] == "{typed}!"
}

test "odd characters in a file come through an edit" {
  odd = each(Oddity.all).text
  typed = "{each("", "# ")}*Mar{odd}a/*zul{odd}"
  var desk = Desk.new(typed)
  added = each("", "!")
  desk.reopen_after("e{added}\r")
  expect desk.app.file_text is some(text) and text.lines()[2] == typed + added
}
