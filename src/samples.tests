// Verses that tests share, and pieces from which they generate others.

pub const palms = "*Mi/nha *ter/ra *tem pal/*mei/ras"
pub const needs_backing_up = "*Can/ta a *a/ve no *mar"

// This verse has two readings of seven. The usual preferences give the first.
pub const peacock = "De um pa/*vão mis/te/ri/*o/so"
pub const reading_a = "De ‿um /pa/vão /mis/te/ri/o/(so)"
pub const reading_b = "De /um /pa/vão /mis/te/ri‿o/(so)"

// Any run of these, with or without spaces, makes awkward input.
pub table Scrap | text: Str {
  a             | "a"
  accented      | "É"
  loose_accent  | "o\u{301}"
  lone_accent   | "\u{303}"
  consonant     | "t"
  silent        | "h"
  com           | "com"
  digit         | "7"
  fraction      | "½"
  soft_hyphen   | "\u{ad}"
  space         | " "
  comma         | ", "
  hyphen        | "-"
  apostrophe    | "'"
  tab           | "\t"
  slash         | "/"
  star          | "*"
  stressed_word | " *u"
  next_syllable | "/e"
  joined        | " +a"
  apart         | "/|i"
}

// Any run of these is a valid verse.
pub table Word | text: Str {
  terra        | "*ter/ra "
  alma         | "*Al/ma, "
  sabia        | "sa/bi/*á "
  article      | "o "
  com          | "com "
  meu          | "*meu "
  ultima       | "*úl/ti/ma "
  joined       | "po/+*e/ta "
  apart        | "*di/|a "
  joined_pair  | "*eu +*ho/je "
  apart_pair   | "de |a/*mor "
}
