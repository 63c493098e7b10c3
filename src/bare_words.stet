// A bare word is one that needs marks, and is written with none. It's held in one of two ways:
// - Its stress is `unknown`, if nothing is remembered of it. Its line needs marks.
// - It's `unstressed` but left open, if it's a line's last word and is remembered as in "tem/".
//   Only the poet may close that word, so its line needs a stress.
// `is_bare` covers both, and either takes whatever marks are recalled for it later.
part of verse

fn Verse.is_bare(self, at: Size) -> Bool {
  @syllables[at].stress is :unknown or is_left_open(@syllables, at)
}

// Whether this is an unstressed word that lacks the closing / that it needs.
fn is_left_open(syllables: [Syllable], at: Size) -> Bool {
  not syllables[at].is_closed and looks_bare_unless_closed(syllables, at)
}

// Whether this is an unstressed word of one syllable, such as "tem", which has no * or break to
// show that it's marked. A word such as "que" needs none.
fn looks_bare_unless_closed(syllables: [Syllable], at: Size) -> Bool {
  syllables[at].stress is :unstressed
    and starts_word(syllables, at)
    and (at + 1 == syllables.size or starts_word(syllables, at + 1))
    and not spelling.is_unstressed_word(syllables[at].letters)
}

pub fn Verse.has_bare_words(self) -> Bool {
  for at in 0..@syllables.size {
    if @is_bare(at) { return true }
  }

  false
}

pub fn Verse.unknown_words(self) -> List<Text> {
  @syllables.filter(syllable => syllable.stress is :unknown).map(syllable => syllable.letters)
}

// Gives each bare word the marks that `recall` finds for it and the rest of its compound.
pub fn Verse.filled_in(self, recall: fn(Str, Text?) -> Verse?) -> Verse {
  claim result.wording() == @wording()

  var syllables = List<Syllable>()
  for at, syllable in @syllables {
    invariant spelled(syllables) == spelled(@syllables[..at])

    if not @is_bare(at) {
      syllables.push(syllable)
    } else if recall(syllable.letters, @rest_of_compound(at)) is some(pattern)
        and cut_like(syllable, pattern) is some(pieces) {
      syllables.append(pieces)
    } else {
      syllables.push(Syllable { ..syllable, stress: :unknown })
    }
  }

  // An odd break, such as "h/oje", could leave a fixed join with no vowels to hold.
  @with_syllables(syllables, :drop) else self
}
