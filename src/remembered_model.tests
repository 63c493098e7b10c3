// Whatever else the poet does, in any of her stanzas, a bare word gets the marks that she gave it
// last.
import io
import system { FakeDisk, FakeLog }
import ./app { App, Draft }
import ./editor { Placement }
import ./helpers { marks_of, write_list }
import ./lexicon { Lexicon }
import ./model { Small }
import ./storage { Places }
import ./verse

with Fs, Disk, FileInfo, FileControl = FakeDisk.new(), Log = FakeLog.new()

table Marks | text: Str {
  usual     | "sau/*da/de"
  split     | "sa/u/*da/de"
  mistaken  | "*sau/da/de"
}

type Step =
  | add(Marks)
  | mark_again(row: Small, marks: Marks)
  | correct(marks: Marks, is_undone: Bool)
  | add_comma(row: Small)
  | delete(row: Small)
  | open(is_first: Bool)
  | teach_elsewhere(marks: Marks, is_by_hand: Bool)
  | open_rewritten(Marks)

fn places_of(is_first: Bool) -> Places {
  stanza: Path = if is_first { "first.txt" } else { "second.txt" }
  Places { stanza, folder: "verso" }
}

fn enter(edit app: App, places: Places, placement: Placement, text: Str) {
  app.mode = :typing(Draft { placement, text })
  app.finish_typing(places)
}

// She rewrites the list by hand, or uses c in another run.
fn teach_elsewhere(marks: Marks, is_by_hand: Bool) {
  if is_by_hand { return write_list(marks.text) }
  places = Places { stanza: "elsewhere.txt", folder: "verso" }
  var other = App.open(places)
  other.mode = :correcting(marks.text)
  other.finish_correcting(places)
}

// Returns the row's text, or none if the stanza is empty.
fn choose(edit app: App, row: Small) -> Text? {
  if app.editor.stanza.rows.is_empty() { return none }
  app.select(row % app.editor.stanza.rows.size)
  app.editor.row()?.marked()
}

test "a bare word gets the marks that she gave it last" (given: (Marks, Marks), steps: List<Step>) {
  var places = places_of(true), latest = given.1
  io.save(places.stanza, "{given.0.text}\n{given.1.text}")
  var app = App.open(places)
  for step in steps {
    match step {
      :add(marks) => {
        enter(edit app, places, :below, marks.text)
        latest = marks
      }
      :mark_again(row, marks) => if choose(edit app, row) is some(text) {
        enter(edit app, places, :instead, marks.text)
        if not text.starts_with(marks.text) { latest = marks }
      }
      :correct(marks, is_undone) => {
        before = app.editor.stanza
        app.mode = :correcting(marks.text)
        app.finish_correcting(places)
        expect app.editor.stanza.rows.all(row => row.value.marked().starts_with(marks.text))
        if is_undone and app.editor.stanza != before {
          expect app.editor.undo() and app.editor.stanza == before
        }

        latest = marks
      }
      :add_comma(row) => if choose(edit app, row) is some(text) {
        enter(edit app, places, :instead, "{text},")
      }
      :delete(row) => if choose(edit app, row) is not none { app.editor.delete_row() }
      :open(is_first) => {
        expect app.save(places)
        places = places_of(is_first)
        app = App.open(places)
      }
      :teach_elsewhere(marks, is_by_hand) => {
        teach_elsewhere(marks, is_by_hand)
        latest = marks
      }
      :open_rewritten(marks) => {
        io.save(places.stanza, marks.text)
        app = App.open(places)
      }
    }

    enter(edit app, places, :below, "saudade")
    expect app.editor.row() is some(row) and row.marked() == latest.text
    app.editor.delete_row()
  }
}

type Sequence = List<Marks> where 1 <= it.size <= 4

fn line_of(words: [Marks], separator: Str = ", ") -> Text {
  words.map(marks => marks.text).join(separator)
}

// What a bare word gets in a new stanza, opened now.
fn remembered(word: Str) -> Text {
  places = Places { stanza: "probe.txt", folder: "verso" }
  io.save(places.stanza, word)
  App.open(places).editor.stanza.rows[0].value.marked()
}

test "an edit teaches the last marks that its line has more often than before" (
  before: Sequence,
  after: Sequence,
  given: Marks,
  is_split: Bool,
) {
  places = places_of(true)
  io.save(places.stanza, "{line_of(before)}\n{given.text}")
  var app = App.open(places)
  enter(edit app, places, :instead, line_of(after, if is_split { "\n" } else { " " }))

  latest = after.last_where(marks => {
    after.count(other => other == marks) > before.count(other => other == marks)
  }) else given

  expect remembered("saudade") == latest.text
}

test "only moving or deleting words teaches nothing, even in a compound" (order: List<Small>) {
  places = places_of(true)
  io.save(places.stanza, "guar/da-*chu/va *sau/da/de\n*guar/da sau/*da/de")
  var app = App.open(places), words: List<Text> = ["guar/da", "*chu/va", "*sau/da/de"], kept = ""
  list = io.read_text("verso/words.txt")
  for at in order.first_items(3) { kept.add("{words.remove(at % words.size)} ") }
  enter(edit app, places, :instead, kept)
  expect io.read_text("verso/words.txt") == list
}

// Words that are marked in several ways, alone and in compounds.
table Entry  | text: Str     | word: Str | marks: Str {
  usual      | "sau/*da/de"  | "saudade" | "sau/*da/de"
  split      | "sa/u/*da/de" | "saudade" | "sa/u/*da/de"
  weak       | "tem/"        | "tem"     | "tem/"
  strong     | "*tem"        | "tem"     | "*tem"
  alone      | "*bei/ja"     | "beija"   | "*bei/ja"
  unstressed | "bei/ja"      | "beija"   | "bei/ja"
  leaning    | "bei/ja-flor" | "beija"   | "bei/ja"
  particle   | "*que"        | "que"     | ""
}

const probes: [Str] = ["saudade", "tem", "beija", "beija-flor"]

fn lines_of(entries: [Entry]) -> Text { entries.map(entry => "{entry.text}\n").join("") }

// What each probe gets from such a list, in the middle of a line.
fn recalled_from(list: Str) -> List<Text> {
  words = Lexicon.parse(list)
  probes.map(probe => words.fill_in(verse.parse("{probe} que")).marked())
}

test "opening a file teaches just the words that aren't remembered, and names the first to differ" (
  listed: List<Entry>,
  in_file: List<Entry>,
) {
  places = places_of(true)
  write_list(lines_of(listed))
  io.save(places.stanza, lines_of(in_file))
  app = App.open(places)

  list = io.read_text("verso/words.txt")
  (before, own) = (recalled_from(lines_of(listed)), recalled_from(lines_of(in_file)))
  for at, marks in recalled_from(list) {
    expect marks == if before[at] == "{probes[at]} que" { own[at] } else { before[at] }
  }

  differing = in_file.first_where(entry => {
    not list.lines().any(line => line.trim_suffix("-flor") == entry.marks)
      and entry is not :particle
  })

  expect app.notice.split('"').get(1) == differing?.word
  _ = App.open(places)
  expect io.read_text("verso/words.txt") == list and list.starts_with(lines_of(listed))
}

test "a proposal has the latest marks, gives what it showed, and overrides only what she changed" (
  earlier: Marks?,
  meanwhile: Marks?,
  retyped: Marks?,
  is_by_hand: Bool,
  is_retyped_bare: Bool,
) {
  places = places_of(true)
  io.save(places.stanza, "saudade mar\nsaudade")
  var app = App.open(places)
  if earlier is some(marks) { teach_elsewhere(marks, is_by_hand) }

  app.start_round(places)
  proposed = earlier else :usual
  shown = retyped else proposed
  :typing(draft) = edit app.mode else panic("no line was opened")
  expect draft.text == "{proposed.text} *mar"
  is_bare = is_retyped_bare and earlier == shown
  draft.text = "{if is_bare { "saudade" } else { shown.text }} *mar"
  if meanwhile is some(marks) { teach_elsewhere(marks, is_by_hand) }
  app.finish_typing(places)

  latest = if shown != proposed { shown } else { meanwhile else proposed }
  expect marks_of(app.editor) == ["{shown.text} *mar", latest.text]
  expect remembered("saudade mar") == "{latest.text} *mar"
}
