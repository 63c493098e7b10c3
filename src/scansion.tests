import ./samples { Word }

fn scanned(typed: Str, preferences: Preferences = Preferences.new()) -> Text {
  line = Line { verse: verse.parse(typed) }
  found = line.scan(preferences)
  "{found.verdict.title} {found.count}: {marked_reading(line.verse, found.reading)}"
}

test "well-known lines of seven syllables" {
  expect scanned("*Mi/nha *ter/ra *tem pal/*mei/ras,")
    == "fits 7: Mi/nha /ter/ra /tem /pal/mei/(ras),"
  expect scanned("*On/de *can/ta o Sa/bi/*á;") == "fits 7: On/de /can/ta ‿o /Sa/bi/á;"
  expect scanned("As *a/ves, que a/*qui gor/*jei/am,")
    == "fits 7: As /a/ves, /que ‿a/qui /gor/jei/(am),"
  expect scanned("O po/*e/ta *é um fin/gi/*dor.") == "fits 7: O /po/e/ta ‿é ‿um /fin/gi/dor."
}

test "syllables after the last stress add nothing" {
  ending = each("*lá", "*la/go", "*lá/gri/ma", "*da/va-se-lhe", "*di/a e o/")
  expect scanned("*Mi/nha *ter/ra *tem a {ending}").starts_with("fits 7")
}

test "a fixed join is honored though the line then fails" {
  expect scanned("*On/de *can/ta |o Sa/bi/*á") == "fits 7: On/de /can/ta /o /Sa/bi‿á"
  expect scanned("*On/de *can/ta |o Sa/bi/|*á") == "too long 8: On/de /can/ta /o /Sa/bi/á"
  expect scanned("*On/de *can/ta +o Sa/bi/+*á") == "too short 6: On/de /can/ta ‿o /Sa/bi‿á"
}

test "preferences choose among readings, and a fixed join overrules them" {
  var preferences = Preferences.new()
  preferences.set_habit(:weak_weak, each(:rather_separate, :always_separate))
  expect scanned("*On/de *can/ta o Sa/bi/*á", preferences) == "fits 7: On/de /can/ta /o /Sa/bi‿á"
  expect scanned("*On/de *can/ta +o Sa/bi/*á", preferences) == "fits 7: On/de /can/ta ‿o /Sa/bi/á"
}

test "a line with an unknown word or no stress never fits" {
  expect scanned("*Mi/nha *ter/ra tem pal/*mei/ras").starts_with("needs marks")
  expect scanned("*Mi/nha *ter/ra *tem pal/*mei/ras verdes").starts_with("needs marks")
  expect scanned("de que se me lhe nos por").starts_with("needs a stress")
}

test "each kind of junction matches its own example" {
  marked = [
    "*can/ta +o", "*mi/nha +*al/ma", "es/*tá +em", "*já +*e/ra", "po/+*e/ta", "com +a",
    "*meu +a/*mor",
  ]
  for index, kind in preferences.Kind.all {
    parsed = verse.parse(marked[index])
    at = parsed.syllables.find_where(syllable => syllable.fixed is not none) else panic("no +")
    expect parsed.plain() == kind.example and kind_at(parsed, at) == kind
  }
}

test "a picked reading is shown only while it fits" {
  var line = Line { verse: verse.parse("*On/de *can/ta o Sa/bi/*á") }
  plan = line.plan(Preferences.new())
  line.picked = plan.reading_after(plan.best())
  expect line.picked == line.scan(Preferences.new()).reading
  line.verse.fix(4, :join)
  expect line.scan(Preferences.new()).reading == plan.best()
}

test "a reading is called picked only while the pick fits up to the last stress" {
  preferences = Preferences.new()
  var line = Line { verse: verse.parse("*On/de *can/ta o Sa/bi/*á e/") }
  expect not line.scan(preferences).is_picked
  line.picked = line.scan(preferences).reading
  line.verse.fix(8, :join)
  expect line.scan(preferences).is_picked
  line.verse.fix(4, :separate)
  expect line.scan(preferences).verdict is :fits and not line.scan(preferences).is_picked
}

test "a marked reading shows its count, and keeps the words" (words: List<Word>) {
  line = Line { verse: verse.parse("*Ó " + words.map(word => word.text).join("")) }
  found = line.scan(Preferences.new())
  text = marked_reading(line.verse, found.reading)
  expect text.cut('(').0.trim_suffix("/").split('/').count() == found.count
  expect text.replace("/", "").replace("‿", "").replace("(", "").replace(")", "")
    == line.verse.plain()
}

test "an acute accent that's typed for an apostrophe adds no syllable" {
  expect scanned("*Go/ta *d´á/gua no *mar") == "too short 6: Go/ta /d´á/gua /no /mar"
}

test "an emoji isn't a word to be marked" {
  expect scanned("*Mi/nha *ter/ra *tem pal/*mei/ras ❤\u{fe0f}").starts_with("fits 7")
}
