// The kind of junction where the two parts of a verse meet.
fn kind_between(start: Str, rest: Str) -> Kind? {
  kind_at(verse.parse(start + rest), verse.parse(start).syllables.size)
}

// The claims follow the rules of spelling, so these cases come from the ear instead.
test kind_between {
  "*can/ta", " o"       => :weak_weak
  "de", " ho/*nes/to"   => :weak_weak
  "*tar/de", "; — E"    => :weak_weak
  "*dis/se", "-o"       => :weak_weak
  "*á/gua", " e"        => :weak_weak
  "que", " *HÁ"         => :weak_strong
  "a", " *a\u{301}/gua" => :weak_strong
  "a/*qui", " em"       => :strong_weak
  "se/*gui", " o"       => :strong_weak
  "*Oh", "! a/*mor"     => :strong_weak
  "ir/*mã", " a/*ma/da" => :strong_weak
  "*tu", " *és"         => :strong_strong
  "*di", "/a"           => :inside_word
  "sa", "/*ú/de"        => :inside_word
  "Ba", "/*hi/a"        => :inside_word
  "Com", " *e/le"       => :after_com
  "*não", " *é"         => :after_diphthong
  "*põe", " a"          => :after_diphthong
  "se/*guiu", " o"      => :after_diphthong
  "*prai", "/a"         => :after_diphthong
  "*mar", " a/*zul"     => none
  "*tem", " a"          => none
  "as", " *a/ves"       => none
  "a", " *cha/ve"       => none
  "*go/ta", " *d'á/gua" => none
  "com", " *fé"         => none
  "*can", "/ta"         => none
}

test "nothing comes before the first syllable" { expect kind_at(verse.parse("a *a/ve"), 0) is none }
