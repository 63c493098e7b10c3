import ./samples { Scrap }

fn recalled(taught: Str, typed: Str) -> Text {
  Lexicon.parse(taught).fill_in(verse.parse(typed)).marked()
}

test "a remembered word keeps the new line's capitals and accents" {
  expect recalled("o sa/bi/*á", "SABIÁ, sabia\u{301}") == "SA/BI/*Á, sa/bi/*a\u{301}"
  expect recalled("*d'á/gua", "D’água") == "*D’á/gua"
}

test "another accent makes another word" { expect recalled("sa/bi/*á", "sabia") == "sabia" }

test "the latest marks win, and the line's own win over those" {
  expect recalled("sau/*da/de\nsa/u/*da/de", "saudade sau/*da/de") == "sa/u/*da/de sau/*da/de"
}

test "fixed joins and stressed particles stay in their own line" {
  expect Lexicon.parse("po/+*e/ta *que").text() == "po/*e/ta\n"
  expect recalled("a/*mor", "de +amor") == "de +a/*mor"
}

test "marks that would strand a fixed join aren't used" {
  expect recalled("h/*o/je", "de +hoje") == "de +hoje"
}

expect Lexicon.parse("*mar\nma*r") fails InvalidEntry { line_number: 2, .. }

test "recalling never alters a word, and what's saved reads back" (scraps: List<Scrap>) {
  var typed = "", lexicon = Lexicon.new()
  for scrap in scraps {
    line = verse.parse(typed + scrap.text) catch _ { continue }
    typed += scrap.text
    lexicon.learn(line)
    filled = lexicon.fill_in(verse.parse(line.plain()))
    expect filled.plain() == line.plain()
    expect verse.parse(filled.marked()) == filled
  }

  expect Lexicon.parse(lexicon.text()) == lexicon
}

test "an unstressed part of a compound isn't a word by itself" {
  expect recalled("bei/ja-*flor", "beija, beija-me, Beija-flor") == "beija, beija-me, Bei/ja-*flor"
  expect recalled("*guar/da o guar/da-*chu/va", "guarda") == "*guar/da"
}
