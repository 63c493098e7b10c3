// Putting typed rows into the stanza. It takes two steps, so that a proposal can show what Enter
// would give, and then give just that.
part of editor

// Where typed rows go, beside the current one.
pub type Placement = above | below | instead

// Typed rows with their bare words filled in, where they go, and the words that they teach.
pub data Entry { rows: List<Row>, placement: Placement, taught: NewWords }

// This runs for each frame of a proposal, so it copies neither the stanza nor the lexicon.
pub fn Editor.entry(self, typed: [Row], placement: Placement) -> Entry {
  claim result.rows.map(row => row.wording()) == typed.map(row => row.wording())
  claim result.placement == placement

  marked = newly_marked(typed, @replaced_line(placement)?.verse)
  rows = typed.map(row => row.filled_in(@words.known.value, preferred: marked))
  Entry { rows, placement, taught: NewWords { marked } }
}

// Of rows that began as a proposal, she has marked anew only the words that she changed in the box.
pub fn Editor.entry_from_proposal(self, typed: [Row], proposed: Verse) -> Entry {
  claim result.rows.map(row => row.wording()) == typed.map(row => row.wording())
  claim result.placement is :instead

  Entry { rows, placement, taught } = take @entry(typed, :instead)
  marked = taught.marked.with_only_words_in(newly_marked(typed, proposed))
  Entry { rows, placement, taught: NewWords { marked, met: taught.marked } }
}

// The entry's words are learned, and filled in wherever the stanza lacks them.
pub fn Editor.enter(edit self, entry: Entry) {
  // The new rows have the entry's words, and every other row keeps its own.
  spec before = (old @stanza).value.wording()
  spec start = old @selected + Int(entry.placement is :below and before.size > 0)
  spec end = if entry.placement is :instead { start + 1 } else { start }
  claim if end <= before.size {
    @stanza.value.wording()
      == before[..start] + entry.rows.map(row => row.wording()) + before[end..]
  }

  @words.learn_from_box(entry.taught)

  var next = @stanza.value
  next.fill_in(@words.known.value)
  is_below = entry.placement is :below and not next.rows.is_empty()
  at = if is_below { @selected + 1 } else { @selected }
  if entry.placement is :instead { _ = next.rows.remove(at) }
  for offset, row in entry.rows { next.rows.insert(at + offset, Frozen.of(row)) }
  if @replaced_line(entry.placement) is some(line) {
    pass_on_pick(line, edit next.rows[at..at + entry.rows.size])
  }

  @commit(next)
  @select(at)
}

fn Editor.replaced_line(self, placement: Placement) -> Line? {
  if placement is :instead { @line() } else { none }
}

fn newly_marked(rows: [Row], replaced: Verse?) -> Lexicon {
  typed = rows.filter_map(row => if row is :line(line) { some(line.verse) } else { none })
  Lexicon.newly_marked(typed, replaced)
}

// An edited line's pick goes to the first of the new rows that has its syllables and stresses.
fn pass_on_pick(replaced: Line, edit rows: [Frozen<Row>]) {
  claim every at, row in rows { row.value.wording() == (old rows)[at].value.wording() }

  for edit row in rows {
    if row.value is :line(line) and line.verse.sounds_like(replaced.verse) {
      row = Frozen.of(Row.line(Line { verse: copy line.verse, picked: replaced.picked }))
      return
    }
  }
}
