import system { FakeDisk, FakeLog }
import ./helpers { unfixed, write_list }
import ./samples { Scrap, Word }
import ./verse

with Fs, Disk, FileInfo, FileControl = FakeDisk.new(), Log = FakeLog.new()

test "whatever the list holds, new words are added once and nothing else changes" (
  lines: List<List<Scrap>>,
  uses_crlf: Bool,
  words: List<Word>,
) {
  var rows = List<Text>()
  for scraps in lines {
    row = scraps.map(scrap => scrap.text).join("")
    _ = verse.parse(row) catch _ { continue }  // Such a list stops the program.
    rows.push(row)
  }

  by_hand = rows.join(if uses_crlf { "\r\n" } else { "\n" })
  places = Places { stanza: "poem.txt", folder: "verso" }
  write_list(by_hand)

  typed = "*mar " + words.map(word => unfixed(word.text)).join("")
  list = places.add_words(NewWords { marked: Lexicon.parse(typed) })
  saved = io.read_text(places.word_list())
  expect saved.starts_with(by_hand)
  expect places.load_word_list() == list and list.text == saved
  expect list.words.fill_in(verse.parse(verse.parse(typed).plain())).marked() == typed

  _ = places.add_words(NewWords { marked: Lexicon.parse(typed) })
  expect io.read_text(places.word_list()) == saved
}
