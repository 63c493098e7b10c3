// Characters that can't be counted, whatever marks they're given.
part of verse

pub fn Verse.needs_retyping(self) -> Bool {
  @plain().char_list().any(char => spelling.is_uncountable(char))
}

// The first numeral or spoken sign, such as "1.930" or "&".
pub fn Verse.first_to_spell_out(self) -> Text? {
  text = @plain()
  (_, rest) = unicode.split_prefix_where(text, char => not spelling.needs_spelling_out(char))
  first = try rest.chars.first()
  if not spelling.is_number(first) { return "{first}" }

  (numeral, _) =
    unicode.split_prefix_where(rest, char => spelling.is_number(char) or char is '.' | ',')
  "{unicode.trim_where(numeral, char => not spelling.is_number(char))}"
}

// The last run of letters before the first invisible character. It's empty if there are no letters
// before it.
pub fn Verse.letters_before_invisible(self) -> Text? {
  text = @plain()
  (before, rest) = unicode.split_prefix_where(text, char => not spelling.is_invisible(char))
  if rest.is_empty() { return none }

  // An emoji can end in an accent, which is no letter by itself.
  runs = unicode.split_where(before, char => not spelling.is_letter(char))
  "{runs.last_where(run => run.chars.any(char => not spelling.is_accent(char))) else ""}"
}
