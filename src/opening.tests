import ./helpers { editor_of, file_of, marks_of }
import ./samples { peacock, reading_b }

fn resaved(text: Str) -> Text { file_of(editor_of(text)) }

test "a verse that's retyped bare keeps its pick only if its words are marked as they were" {
  pick = "= fits 7: {reading_b}\n= picked\n"
  bare = "De um pavão misterioso\n{pick}"
  expect resaved(bare + peacock).contains("{peacock}\n{pick}")
  other_marks = each("", "pa/*vão", "pa/*vão mis/te/*rio/so", "pa/*vão mis/te/*ri/o/so")
  expect not resaved(bare + other_marks).contains("picked")
}

test "the marks that a picked verse gets count among the file's own" {
  (picked, last) = each(("= picked\n", "*guar/da-*chu/va"), ("", "guar/da-*chu/va"))
  text = "guar/da-*chu/va\nguarda\n= too short 1: guar/(da)\n{picked}guarda-chuva"
  expect marks_of(editor_of(text, "*guar/da"))[2] == last
}
