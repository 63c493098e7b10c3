import ./helpers { editor_of }

const peacock = "De um pa/*vão mis/te/ri/*o/so\n"
const pick = "= fits 7: De /um /pa/vão /mis/te/ri‿o/(so)\n= picked\n"

fn resaved(text: Str) -> Text { stanza_file.text_of(editor_of(text).stanza.value) }

test "a verse that's retyped bare keeps its pick only if its words are marked as they were" {
  bare = "De um pavão misterioso\n{pick}"
  expect resaved(bare + peacock).contains(peacock + pick)
  other_marks = each("", "pa/*vão", "pa/*vão mis/te/*rio/so", "pa/*vão mis/te/*ri/o/so")
  expect not resaved(bare + other_marks).contains("picked")
}

test "the marks that a picked verse gets count among the file's own" {
  (picked, last) = each(("= picked\n", "*guar/da-*chu/va"), ("", "guar/da-*chu/va"))
  text = "guar/da-*chu/va\nguarda\n= too short 1: guar/(da)\n{picked}guarda-chuva"
  expect editor_of(text, "*guar/da").stanza.rows[2].value.marked() == last
}
