// The marks that the poet types, as in `*On/de *can/ta +o sa/bi/*á`.
//
// A hyphen and an apostrophe aren't marks, since Portuguese words have their own.
part of verse

pub type Mistake =
  | misplaced_mark(marks: Text)
  | missing_break(letters: Text)
  | no_vowels_meet(letters: Text)
  | control_character

pub fn Mistake.message(self) -> Text {
  match self {
    :misplaced_mark(marks) =>
      "Misplaced {marks}. Marks go right before a syllable, as in po/+*e/ta +e."
    :missing_break(letters) => "\"{letters}\" is more than one syllable, so it needs a /."
    :no_vowels_meet(letters) => "No vowels meet before \"{letters}\", so it can't take + or |."
    :control_character => "A verse can't hold a control character."
  }
}

pub const tie = '‿'

fn is_mark(char: Char) -> Bool { char is '/' | '*' | '+' | '|' or char == tie }

// One of the poet's own characters, and the marks that were typed before it. One that can't be
// counted is a letter where it's marked like one, as in `*½` or `½/`, and otherwise separates
// words, as in `½*mar`. So its line is accepted either way.
type Glyph { marks: Text, char: Char, is_letter: Bool }

spec fn codes(glyphs: [Glyph]) -> [Int] { glyphs.map(glyph => Int(glyph.char)) }

// Also returns the marks after the last glyph.
fn glyphs_of(typed: Str) -> (List<Glyph>, Text) {
  claim if succeeds { codes(result.0) == unmarked(typed) }

  var glyphs = List<Glyph>(), marks = ""
  for char in typed.chars {
    if char != '\t' and unicode.category(char) is :control { fail Mistake.control_character }
    if is_mark(char) {
      if char == '/' and glyphs.last() is some(last) and spelling.is_uncountable(last.char) {
        glyphs[glyphs.size - 1].is_letter = true
      }

      marks.push_char(if char == tie { '+' } else { char })
    } else {
      // An accent belongs to what it follows, which may be a sign or an emoji.
      is_letter = if spelling.is_accent(char) {
        glyphs.last()?.is_letter else false
      } else {
        spelling.is_letter(char) or (marks is not "" | "/" and spelling.is_uncountable(char))
      }

      glyphs.push(Glyph { marks: replace(edit marks, ""), char, is_letter })
    }
  }

  (glyphs, marks)
}

fn is_letter_at(glyphs: [Glyph], at: Int) -> Bool { glyphs.get(at)?.is_letter else false }

// An apostrophe between letters is part of the word, as in "d'água". Any other is a quote.
fn is_in_word(glyphs: [Glyph], at: Int) -> Bool {
  if glyphs.get(at) is some(glyph) and spelling.is_apostrophe(glyph.char) {
    next = glyphs.get(at + 1) else return false

    // Older stanzas have words that are marked apart there, as in *minh´*al/ma.
    opens_word = next.marks != "" and not next.marks.starts_with("/")
    if opens_word and spelling.is_makeshift_apostrophe(glyph.char) { return false }
    return is_letter_at(glyphs, at - 1) and next.is_letter
  }

  is_letter_at(glyphs, at)
}

// Whether this syllable, written at that place, would be read as part of the word before it. Only a
// mark parts two words at a makeshift apostrophe, as in com´+a/*mor.
pub fn Syllable.runs_on(self, at: Size) -> Bool {
  at > 0
    and @lead.char_list() is [sign]
    and spelling.is_makeshift_apostrophe(sign)
    and @fixed is none
    and @stress is not :stressed
}

// Older files have an accent with no letter as an unstressed word. Its closing / is passed over.
fn closes_lone_accent(glyphs: [Glyph], at: Int, marks: Str) -> Bool {
  marks == "/" and glyphs.get(at - 1) is some(glyph) and spelling.is_accent(glyph.char)
}

// Begins a syllable, given the marks that follow its break.
fn open_syllable(take lead: Text, marks: Str) -> Syllable? {
  fixed: Choice? = match marks {
    "" | "*" => none
    "+" | "+*" | "*+" => :join
    "|" | "|*" | "*|" => :separate
    else => return none
  }

  Syllable {
    lead,
    letters: "",
    stress: if marks.has('*') { :stressed } else { :unstressed },
    fixed,
  }
}

fn add_letter(edit syllables: List<Syllable>, letter: Char) {
  claim spelled(syllables) == spelled(old syllables) + [Int(letter)]

  syllables[syllables.size - 1].letters.push_char(letter)
}

// Ends the last word, given the marks that follow it. A closing / says that a word with no other
// marks is one unstressed syllable.
fn close_word(edit syllables: List<Syllable>, marks: Str) {
  claim spelled(syllables) == spelled(old syllables)

  if marks is not "" | "/" { fail Mistake.misplaced_mark(marks) }

  at = syllables.size - 1
  syllables[at].is_closed = marks == "/"
  if is_left_open(syllables, at) { syllables[at].stress = :unknown }
}

// Returns the syllables, and the text after the last of them.
fn cut_at_marks(typed: Str) -> (List<Syllable>, Text) {
  claim if succeeds { spelled(result.0) + utf8_chars(result.1) == unmarked(typed) }

  (glyphs, last_marks) = glyphs_of(typed)
  var syllables = List<Syllable>(), lead = ""
  for at in 0..glyphs.size + 1 {
    invariant spelled(syllables) + utf8_chars(lead) == codes(glyphs[..min(at, glyphs.size)])
    invariant if is_in_word(glyphs, at - 1) { lead == "" }

    prove if at < glyphs.size {
      codes(glyphs[..at + 1]) == codes(glyphs[..at]) + [Int(glyphs[at].char)]
    }

    marks = glyphs.get(at)?.marks else last_marks
    was_in_word = is_in_word(glyphs, at - 1)
    if not is_in_word(glyphs, at) {
      if was_in_word {
        close_word(edit syllables, marks)
      } else if marks != "" and not closes_lone_accent(glyphs, at, marks) {
        fail Mistake.misplaced_mark(marks)
      }

      spec lead_before = utf8_chars(lead)
      if at < glyphs.size { lead.push_char(glyphs[at].char) }
      prove if at < glyphs.size { utf8_chars(lead) == lead_before + [Int(glyphs[at].char)] }
      continue
    }

    if marks != "" and spelling.is_accent(glyphs[at].char) { fail Mistake.misplaced_mark(marks) }
    if marks != "" or not was_in_word {
      if was_in_word != marks.starts_with("/") { fail Mistake.misplaced_mark(marks) }
      opened = open_syllable(replace(edit lead, ""), marks.trim_prefix("/"))
      syllables.push(opened else fail Mistake.misplaced_mark(marks))
    }

    prove lead == "" and spelled(syllables) == codes(glyphs[..at])
    add_letter(edit syllables, glyphs[at].char)
  }

  drop_idle_closings(edit syllables)
  (syllables, lead)
}

pub fn parse(typed: Str) -> Verse {
  claim if succeeds { result.wording() == unmarked(typed) }

  (syllables, tail) = cut_at_marks(typed)
  for syllable in syllables {
    if not syllable.letters.chars.any(
      char => spelling.is_letter(char) or spelling.is_uncountable(char)
    ) {
      fail Mistake.misplaced_mark("/")
    }

    if syllable.stress is not :unknown and spelling.needs_break(syllable.letters) {
      fail Mistake.missing_break(syllable.letters)
    }
  }

  if stray_fix(syllables) is some(at) { fail Mistake.no_vowels_meet(syllables[at].letters) }
  Verse { syllables, tail }
}

// The verse with all of its marks, which `parse` reads back.
pub fn Verse.marked(self) -> Text {
  claim unmarked(result) == @wording()

  var text = ""
  for at in 0..@syllables.size {
    invariant unmarked(text) == spelled(@syllables[..at]).filter(code => is_own(code))

    @write_syllable(edit text, at)
  }

  text + @tail
}

fn Verse.write_syllable(self, edit text: Text, at: Size) {
  require at < @syllables.size
  claim unmarked(text)
    == unmarked(old text) + unmarked(@syllables[at].lead) + unmarked(@syllables[at].letters)

  syllable = @syllables[at]
  spec before_letters = unmarked(text) + unmarked(syllable.lead)
  text.add(if @starts_word(at) { syllable.lead } else { "/" })
  prove unmarked(text) == before_letters
  if syllable.fixed is some(choice) {
    text.add(if choice is :join { "+" } else { "|" })
  }

  prove unmarked(text) == before_letters
  if syllable.stress is :stressed { text.add("*") }
  prove unmarked(text) == before_letters
  text.add(syllable.letters)
  prove unmarked(text) == before_letters + unmarked(syllable.letters)
  if syllable.is_closed { text.add("/") }
}

// Whether the word that ends at this syllable would be read differently without a closing /.
fn needs_closing_mark(syllables: [Syllable], at: Size) -> Bool {
  spelling.has_sign(syllables[at].letters) or looks_bare_unless_closed(syllables, at)
}
