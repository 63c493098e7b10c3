import ./helpers { growing_verses }
import ./samples { Scrap }

fn recalled(taught: Str, typed: Str) -> Text {
  Lexicon.parse(taught).fill_in(verse.parse(typed)).marked()
}

test "a remembered word keeps the new line's capitals and accents" {
  expect recalled("o sa/bi/*á", "SABIÁ, sabia\u{301}") == "SA/BI/*Á, sa/bi/*a\u{301}"
  expect recalled("*d'á/gua", "D’água") == "*D’á/gua"
}

test "another accent makes another word" { expect recalled("sa/bi/*á", "sabia") == "sabia" }

test "the latest marks win, and the line's own win over those" {
  expect recalled("sau/*da/de\nsa/u/*da/de", "saudade sau/*da/de") == "sa/u/*da/de sau/*da/de"
}

test "fixed joins and stressed particles stay in their own line" {
  expect Lexicon.parse("po/+*e/ta *que").text() == "po/*e/ta\n"
  expect recalled("a/*mor", "de +amor") == "de +a/*mor"
}

test "marks that would strand a fixed join aren't used" {
  expect recalled("h/*o/je", "de +hoje") == "de +hoje"
}

expect Lexicon.parse("*mar\nma*r") fails InvalidList { line_number: 2, .. }

test "recalling never alters a word, and what's saved reads back" (scraps: List<Scrap>) {
  var lexicon = Lexicon.new()
  for typed in growing_verses(scraps.map(scrap => scrap.text)) {
    parsed = verse.parse(typed)
    lexicon.learn(parsed)
    filled = lexicon.fill_in(verse.parse(parsed.plain()))
    expect filled.plain() == parsed.plain()

    // A last word that's left bare is known to be unstressed only from the lexicon.
    reread = verse.parse(filled.marked())
    is_left_bare = filled.doubtful_word() is some([word]) and word.stress is :unstressed
    expect filled == if is_left_bare { lexicon.fill_in(reread) } else { reread }
  }

  expect Lexicon.parse(lexicon.text()) == lexicon
}

test "an unstressed part of a compound isn't a word by itself" {
  expect recalled("bei/ja-*flor", "beija, beija-me, Beija-flor") == "beija, beija-me, Bei/ja-*flor"
  expect recalled("*guar/da o guar/da-*chu/va", "guarda") == "*guar/da"
}

// Words that share their parts, each marked as it's spoken.
table Relative | marked: Str {
  beija        | "*bei/ja"
  beija_me     | "*bei/ja-me"
  beija_flor   | "bei/ja-*flor"
  flor         | "*flor"
  flor_de_lis  | "flor/-de-*lis"
  bem          | "*bem"
  bem_te_vi    | "bem/\u{2011}te\u{2011}*vi"
  ama_lo       | "a/*má-lo"
  ama_lo_ei    | "a/má-lo-*ei"
}

fn last_stress(verse: Verse) -> Size? {
  verse.syllables.find_last_where(syllable => syllable.stress is :stressed)
}

test "a recalled word has its own last stress, whatever else was marked" (taught: List<Relative>) {
  saved = Lexicon.parse(taught.map(word => word.marked).join(" ")).text()
  for word in Relative.all {
    spoken = verse.parse(word.marked)
    filled = Lexicon.parse(saved).fill_in(verse.parse(spoken.plain()))
    is_recalled = filled.unknown_words().is_empty()
    if taught.has(word) { expect is_recalled }
    if is_recalled { expect last_stress(filled) == last_stress(spoken) }
  }
}

test "every kind of apostrophe is read and recalled alike" (scraps: List<Scrap>) {
  sign = each("’", "‘", "´", "`")
  for typed in growing_verses(scraps.map(scrap => scrap.text), start: "*d'á/gua ") {
    parsed = verse.parse(typed)
    other = verse.parse(typed.replace("'", sign))
    expect other.sounds_like(parsed)
    for at in 0..parsed.syllables.size { expect other.is_junction(at) == parsed.is_junction(at) }
    expect recalled(typed, other.plain()) == recalled(typed, parsed.plain()).replace("'", sign)
  }
}

test "a closing / is remembered only for a word such as mo/, and isn't given to a last word" {
  expect Lexicon.parse("pa/ra/\num/\nmo/\n*mar/").text() == "*mar\nmo/\npa/ra\n"
  expect recalled("pa/ra/", "*dá para") == "*dá pa/ra"
  expect recalled("mo/ *dá", "mo *dá mo") == "mo/ *dá mo"
}

test "a last word that's left bare teaches nothing, and follows what's remembered later" {
  filled = Lexicon.parse("tem/").fill_in(verse.parse("que tem"))
  expect filled.unknown_words().is_empty() and filled.known_words().size == 1
  expect Lexicon.parse("*tem").fill_in(filled).marked() == "que *tem"
  expect Lexicon.new().fill_in(filled).unknown_words() == ["tem"]
}

test "a closing / stays only if its word is still last once the rest is recalled" {
  expect recalled("mo/", "pa/ra/-mo") == "pa/ra/-mo/"
  expect recalled("chu/va", "pa/ra/-chuva") == "pa/ra-chu/va"
}

test "a list with numerals and signs opens, and no word with a marked sign is learned" {
  expect Lexicon.parse("*1930\n*sol&*mar\n*½\nbei/ja-*½").text() == "*1930\n*mar\n*sol\n"
}
