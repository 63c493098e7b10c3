import ./samples { Word, peacock, reading_a, reading_b }

fn resaved(text: Str) -> Text { text_of(parse(text).with_picks()) }

test "each verse is saved with its reading below it" {
  expect resaved(
    "\u{feff}# Canção 1/2\r\n*On/de *can/ta +o Sa/bi/*á;\r\n\r\n*Mi/nha *ter/ra\r\npalmeiras"
  ) == """
    = format: 2
    = syllables: 7
    # Canção 1/2
    *On/de *can/ta +o Sa/bi/*á;
    = fits 7: On/de /can/ta ‿o /Sa/bi/á;

    *Mi/nha *ter/ra
    = too short 3: Mi/nha /ter/(ra)
    palmeiras
    = needs marks

    """
}

test "a saved verdict is never believed" {
  expect resaved("*mar\n= fits 7: mar").ends_with("= too short 1: mar\n")
}

test "a saved reading is kept, unless it breaks a fixed join" {
  reading = "= fits 7: On/de /can/ta /o /Sa/bi‿á\n"
  expect resaved("*On/de *can/ta o Sa/bi/*á\n{reading}").ends_with("{reading}= picked\n")
  expect resaved("*On/de *can/ta +o Sa/bi/*á\n{reading}").ends_with("ta ‿o /Sa/bi/á\n")
}

const saved_a = "= fits 7: {reading_a}\n"
const saved_b = "= fits 7: {reading_b}\n"

test "a pick is saved as one, whichever reading it is" {
  text = "= format: 2\n= syllables: 7\n{peacock}\n{each(saved_a, saved_b)}= picked\n"
  expect resaved(text) == text
}

test "in an older file, a pick is a reading that the preferences wouldn't give" {
  (preference, preferred, other) =
    each(("", saved_a, saved_b), ("= unstressed + unstressed: rather separate\n", saved_b, saved_a))
  start = "= syllables: 7\n{preference}{peacock}\n"
  expect resaved(start + preferred) == "= format: 2\n{start}{preferred}"
  expect resaved(start + other) == "= format: 2\n{start}{other}= picked\n"
}

test "a preference that's changed by hand makes no pick" {
  edited = "= unstressed + unstressed: rather separate\n{resaved(peacock)}"
  expect resaved(edited).ends_with("{peacock}\n{saved_b}")
}

test "a pick lasts through a hand edit of punctuation, spacing, capitals or fixed joins" {
  expect resaved("(DE  |um) pa/*vão, mis/te/ri/*o/so!\n{saved_b}= picked\n")
    .ends_with("= fits 7: (DE  /um) /pa/vão, /mis/te/ri‿o/(so)!\n= picked\n")
}

test "a hand edit of a syllable or the last stress drops a pick, as does a join against it" {
  edited = each(
    "De um ra/*paz mis/te/ri/*o/so",
    "De um pa/*vão mis/te/*rio/so",
    "De um pa/*vão mis/te/*ri/o/so",
    "De +um pa/*vão mis/te/ri/*o/so",
  )
  expect resaved("{edited}\n{saved_b}= picked\n") == resaved(edited)
}

expect parse("= picked") fails InvalidFile { line_number: 1, .. }
expect parse("{peacock}\n{saved_b}*mar\n= picked") fails InvalidFile { line_number: 4, .. }

test "a line that a save would lose is refused" {
  row = each(
    "= meu verso",
    "=",
    "= syllables: 0",
    "= syllables: 99999999999999999999",
    "= after com: maybe",
    "= fits 1: sol",
    "ma*r",
  )
  expect parse("*mar\n= too short 1: mar\n{row}") fails InvalidFile { line_number: 3, .. }
}

expect parse("*mar\n= too short, try oceano") fails InvalidFile { line_number: 2, .. }

test "a verdict with any words of hers after it is refused" (first: Word, rest: List<Word>) {
  verdict = each(
    "fits",
    "fits 7",
    "too long 8",
    "too short 1",
    "needs retyping",
    "needs marks",
    "needs a stress",
  )
  gap = if verdict.starts_with("needs") { each(" ", ": ") } else { " " }
  remark = first.text + rest.map(word => word.text).join("")
  expect parse("*mar\n= {verdict}{gap}{remark}") fails InvalidFile { line_number: 2, .. }
}

type Pick = nothing | best | another

test "a stanza reads back as it was saved" (
  verses: List<(List<Word>, Pick)>,
  habits: List<(Kind, Habit)>,
  length: u8,
) {
  var stanza = Stanza {}
  stanza.preferences.length = 1 + length % 12
  for (kind, habit) in habits { stanza.preferences.set_habit(kind, habit) }
  for (words, pick) in verses {
    typed = words.map(word => word.text).join("")
    is_unstressed = words.last() is some(:article | :com)
    var row = Row.parse(if is_unstressed { "{typed.trim_end()}/ " } else { typed })
    if edit row is :line(line) {
      plan = line.plan(stanza.preferences)
      if plan.fits(plan.best()) {
        line.picked = match pick {
          :nothing => none
          :best => plan.best()
          :another => plan.reading_after(plan.best())
        }
      }
    }

    stanza.rows.push(Frozen.of(row))
  }

  expect parse(text_of(stanza)).with_picks() == stanza
}

type ShortVerse = List<Word> where 2 <= it.size <= 6

test "no hand edit of the preferences or the joins makes a pick" (
  verses: List<ShortVerse>,
  habits: List<(Kind, Habit)>,
  frees_joins: Bool,
) {
  var text = resaved(verses.map(words => words.map(word => word.text).join("")).join("\n"))
  if frees_joins { text = text.replace("+*", "*").replace("|", "") }
  for (kind, habit) in habits { text.add("= {kind.title}: {habit.title}\n") }
  for length in 1..=12 {
    edited = parse("{text}= syllables: {length}").with_picks()
    expect edited.rows.all(row => row.value is :line(line) and line.picked is none)
  }
}
