import ./samples { Word }

fn resaved(text: Str) -> Text { Stanza.parse(text).text() }

test "each verse is saved with its reading below it" {
  expect resaved(
    "\u{feff}# Canção 1/2\r\n*On/de *can/ta +o Sa/bi/*á;\r\n\r\n*Mi/nha *ter/ra\r\npalmeiras"
  ) == """
    = syllables: 7
    # Canção 1/2
    *On/de *can/ta +o Sa/bi/*á;
    = fits 7: On/de /can/ta ‿o /Sa/bi/á;

    *Mi/nha *ter/ra
    = too short 3: Mi/nha /ter/(ra)
    palmeiras
    = needs marks

    """
}

test "a saved verdict is never believed" {
  expect resaved("*mar\n= fits 7: mar").ends_with("= too short 1: mar\n")
}

test "a saved reading is kept, unless it breaks a fixed join" {
  reading = "= fits 7: On/de /can/ta /o /Sa/bi‿á\n"
  expect resaved("*On/de *can/ta o Sa/bi/*á\n{reading}").ends_with(reading)
  expect resaved("*On/de *can/ta +o Sa/bi/*á\n{reading}").ends_with("ta ‿o /Sa/bi/á\n")
}

test "a line that a save would lose is refused" {
  row = each(
    "= meu verso",
    "=",
    "= syllables: 0",
    "= syllables: 99999999999999999999",
    "= after com: maybe",
    "= fits 1: sol",
    "ma*r",
  )
  expect Stanza.parse("*mar\n= too short 1: mar\n{row}") fails InvalidFile { line_number: 3, .. }
}

test "a stanza reads back as it was saved" (
  verses: List<(List<Word>, Bool)>,
  habits: List<(Kind, Habit)>,
  length: u8,
) {
  var stanza = Stanza {}
  stanza.wishes.length = 1 + length % 12
  for (kind, habit) in habits { stanza.wishes.set_habit(kind, habit) }
  for (words, picks_another) in verses {
    var row = Row.parse(words.map(word => word.text).join(""))
    if edit row is :line(line) {
      plan = line.plan(stanza.wishes)
      if picks_another and plan.fits(plan.best()) { line.picked = plan.reading_after(plan.best()) }
    }

    stanza.rows.push(Frozen.of(row))
  }

  expect Stanza.parse(stanza.text()) == stanza
}
