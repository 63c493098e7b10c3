test "a syllable starts with a vowel whatever its case, accent or silent h" {
  expect starts_with_vowel(each("a", "Ál", "ho", "HÁ", "e\u{301}", "ôn"))
}

test "a consonant starts the others" {
  expect not starts_with_vowel(each("lha", "d'á", "ça", "h", "7"))
}

test "endings in a vowel" {
  expect ending(each("ta", "Á", "que", "qui", "gui", "gua", "ria", "oh", "tu")) == :vowel
}

test "endings in a glide" {
  expect ending(each("meu", "vai", "não", "mãe", "põe", "fui", "ao", "quei")) == :diphthong
}

test "endings in a consonant" {
  expect ending(each("ras", "tem", "mar", "sol", "h")) == :consonant
}

expect ending("Com") == :com
expect key("D’A\u{301}GUA") == "d'água" and key("sabia") != key("sabiá")
expect is_unstressed_word("À") and not is_unstressed_word("é")
expect needs_break("palmei") and not needs_break("guais") and not needs_break("d")
