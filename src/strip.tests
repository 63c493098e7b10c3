fn drawn(reading: [Choice], cursor: Cursor, columns: Int = 40) -> List<Text> {
  var frame = Frame.new((columns, height))
  draw(edit frame, verse.parse("*Mi/nha *al/ma |*ar/de!"), reading, 7, cursor)
  frame.text().lines().map(line => "{line.trim_end()}")
}

const whole: List<Choice> = [:separate, :separate, :join, :separate, :separate, :separate]

test "a joined syllable has no number, and nor has one after the last stress" {
  expect drawn(whole, :junction(2))
    == ["1    2           3     4", "Mi / nha  ‿ al / ma  | ar / de!", "●         ▲ ●          ●"]
}

test "a walk has numbers only as far as it has come" {
  expect drawn(whole[..2], :syllable(1))
    == ["1    2", "Mi / nha  · al · ma  | ar · de!", "●    ▲      ●          ●"]
}

test "a narrow screen scrolls to the cursor" {
  expect drawn(whole, :junction(4), 12)[1] == "… ma  | ar …"
}
