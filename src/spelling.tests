import ./helpers { bare }

test "a syllable starts with a vowel whatever its case, accent or silent h" {
  expect starts_with_vowel(each("a", "Ál", "ho", "HÁ", "e\u{301}", "ôn"))
}

test "a consonant starts the others" {
  expect not starts_with_vowel(each("lha", "d'á", "ça", "h", "7"))
}

test "endings in a vowel" {
  expect ending(each("ta", "Á", "que", "qui", "gui", "gua", "ria", "oh", "tu")) == :vowel
}

test "endings in a glide" {
  expect ending(each("meu", "vai", "não", "mãe", "põe", "fui", "ao", "quei")) == :diphthong
}

test "endings in a consonant" {
  expect ending(each("ras", "tem", "mar", "sol", "h")) == :consonant
}

expect ending("Com") == :com
expect key("D’A\u{301}GUA") == "d'água" and key("sabia") != key("sabiá")
expect is_unstressed_word("À") and not is_unstressed_word("é")
expect needs_break("palmei") and not needs_break("guais") and not needs_break("d")

fn proposed(word: Str) -> Text {
  found = syllabify(word) else return word
  var syllables = found.syllables
  syllables[found.stressed].insert(0, "*")
  syllables.join("/")
}

// Each is proposed just so, whatever its capitals and however its accents are stored.
fn expect_proposed(words: Str) {
  for word in words.words() {
    for marked in ["{word}", unicode.upper(word), unicode.lower(word), unicode.nfd(word)] {
      expect proposed(bare(marked)) == marked
    }
  }
}

test "the last consonant starts a syllable, or the last two if they go together" {
  expect_proposed("a/*gu/do tran/*qüi/lo ad/vo/*ga/do ins/*tan/te a/*tle/ta *pneu")
  expect_proposed("*fi/lho *a/cho *car/ro *hon/ra is/*lã *ú/til *sem/pre *li/vro a/*qui/lo")
  expect_proposed("*o/bra *ci/clo *pe/dra *ci/fra *si/gla *lín/gua a/güen/*tar ar/*gúi")
}

test "neighboring vowels are split, but for a glide" {
  expect_proposed("*au/la *prai/a fei/*u/ra Pi/au/*í U/ru/*guai sa/*ú/de in/*fân/ci/a se/*guiu")
  expect_proposed("*mãe li/*mões *cãi/bra *ca/os xi/*i/ta sa/ü/*da/de *Ruy reu/*nir *vo/o")
}

test "a glide is split off before nh, a closing consonant or a final u" {
  expect_proposed("ra/*i/nha a/*in/da ju/*iz Ra/*ul ru/*im ca/*ir sa/*iu")
  expect_proposed("*bair/ro *mais *bai/le *rei/no *ou/ro *Sou/za *bai/lhe tui/ui/*ú")
}

test "the stress follows an accent, or else the ending" {
  expect_proposed("*ÓR/FÃO ir/*mã ir/mã/*zi/nha à/*que/la vo/*cê cá/fé/*zí/nho ir/*mãos")
  expect_proposed("*ca/sas *no/mes *li/vros *can/tam *ho/mem *ho/mens *por/que")
  expect_proposed("jar/*dins a/*qui ta/*tus bom/*bom bom/*bons a/*mor ra/*paz")
}

test "an apostrophe stays with the letter before it" {
  words = "*d'á/gua mi/*nh'al/ma *co'/a *qu'eu *u/n'ha *so/b'ra"
  expect_proposed(words.replace("'", each("'", "’", "´", "‘", "`")))
}

expect syllabify(each("Pst", "h", "ç", "")) is none
