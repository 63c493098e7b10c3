// The stanza that's being worked on, the poet's place in it, and every change that she can make.
import ./lexicon { Lexicon, NewWords }
import ./meter { Choice }
import ./preferences { Preferences }
import ./remembered { RememberedWords }
import ./reversal { Reversal }
import ./scansion { Line }
import ./stanza { Row, Stanza }
import ./verse { Correction, Proposal, Verse }

part entering

pub type Direction = back | forward

// The program keeps only the way back to a version's stanza, from the one that came next.
type Version {
  stanza: ProofOnly<Stanza>,
  way_back: Frozen<Reversal>,
  selected: Size,
  junction: Size?,
}

pub type Editor {
  pub readonly stanza: Frozen<Stanza>,
  // The current row, which is 0 if there are none.
  pub readonly selected: Size = 0,
  // The syllable that follows the current junction, if the line has any.
  pub readonly junction: Size? = none,
  // How many verses fit, and how many there are. A long poem is too slow to scan for each frame.
  pub readonly tally: (Int, Int),
  pub words: RememberedWords,
  past: List<Version> = [],
}
  claim @tally == @stanza.value.tally()
  claim every at, version in @past {
    next = if at + 1 < @past.size { @past[at + 1].stanza } else { @stanza.value }
    version.way_back.value.leads(next, version.stanza)
  }

  // Each change to the stanza is one more step to undo, and no earlier step is lost.
  claim every method except [undo] {
    if @stanza.value == (old @stanza).value {
      identical(@past, old @past)
    } else {
      @past.last()?.stanza == (old @stanza).value
        and identical(@past[..@past.size - 1], (old @past)[..])
    }
  }

  // Only typing, deleting and undoing change the poet's words. The two commits are private helpers.
  claim every method except [enter, delete_row, undo, commit, commit_line] {
    @stanza.value.wording() == (old @stanza).value.wording()
  }

  // Picking a reading or changing a preference leaves every fixed join as it was.
  claim every method except [fix, correct, enter, delete_row, undo, commit, commit_line] {
    @stanza.value.verses() == (old @stanza).value.verses()
  }

pub fn Editor.new(take stanza: Stanza, take words: RememberedWords) -> Editor {
  claim result.stanza.value.wording() == (old stanza).wording()

  var editor = Editor { tally: stanza.tally(), stanza: Frozen.of(stanza), words }
  editor.select(editor.stanza.rows.find_where(row => row.value is :line(_)) else 0)
  editor
}

// Nothing that's saved, tallied, remembered or undone differs between the two.
pub spec fn Editor.is_same_but_for_cursor(self, other: Editor) -> Bool {
  @is_same_but_for_cursor_and_list(other) and identical(@words, other.words)
}

// The same, but one may have read the list of words more recently.
pub spec fn Editor.is_same_but_for_cursor_and_list(self, other: Editor) -> Bool {
  identical(@stanza, other.stanza)
    and @tally == other.tally
    and @words.is_same_but_for_list(other.words)
    and identical(@past, other.past)
}

pub fn Editor.row(self) -> Row? { (try @stanza.rows.get(@selected)).value }

pub fn Editor.line(self) -> Line? {
  claim if @stanza.rows.get(@selected) is some(row) and row.value is :line(line) {
    result == line
  } else {
    result is none
  }

  if @row() is some(:line(line)) { line } else { none }
}

pub fn Editor.select(edit self, row: Size) {
  require row == 0 or row < @stanza.rows.size

  @selected = row
  @junction = @junctions().first()
}

fn Editor.junctions(self) -> List<Size> {
  line = @line() else return []
  var junctions = List<Size>()
  for at in 0..line.verse.syllables.size {
    if line.verse.is_junction(at) { junctions.push(at) }
  }

  junctions
}

pub fn Editor.move_junction(edit self, direction: Direction) {
  current = @junction else return
  junctions = @junctions()
  next = match direction {
    :back => junctions.last_where(at => at < current)
    :forward => junctions.first_where(at => at > current)
  }

  @junction = next else current
}

// Every change to the stanza comes through here.
fn Editor.commit(edit self, take next: Stanza) {
  claim @stanza.rows == (old next).rows and @selected == old @selected

  if next == @stanza.value { return }
  @past.push(Version {
    stanza: proof_only(@stanza.value),
    way_back: Frozen.of(Reversal.new(@stanza.value, next, @selected)),
    selected: @selected,
    junction: @junction,
  })

  @stanza = Frozen.of(next)
  @tally = @stanza.value.tally()
}

// The stanza that the next undo brings back.
spec fn Editor.undone(self) -> Stanza? { @past.last()?.stanza }

// Returns false if there's nothing to undo.
pub fn Editor.undo(edit self) -> Bool {
  claim if (old self).undone() is some(earlier) { result and @stanza.value == earlier }
  claim if result { identical(@past[..], (old @past)[..old @past.size - 1]) }

  version = @past.pop() else return false
  @stanza = Frozen.of(version.way_back.value.applied_to(@stanza.value))
  (@selected, @junction) = (version.selected, version.junction)
  @tally = @stanza.value.tally()
  true
}

fn Editor.commit_line(edit self, take line: Line) {
  var next = @stanza.value
  next.rows[@selected] = Frozen.of(Row.line(line))
  @commit(next)
}

// Fixes the current junction, or with none, frees it. Returns false if the line would then no
// longer read back.
pub fn Editor.fix(edit self, choice: Choice?) -> Bool {
  claim if result and old @junction is some(at) {
    @line() is some(line)
      and line.verse.syllables.get(at) is some(syllable)
      and syllable.fixed == choice
  }

  // Only freeing is ever refused, and then nothing changes.
  claim if not result { choice is none and identical(self, old self) }

  // Every other join that she has fixed stays, in this line and in the rest.
  claim @selected == old @selected and @stanza.rows.size == old @stanza.rows.size
  claim every at, row in old @stanza.rows { at == @selected or @stanza.rows[at] == row }
  claim if (old self).line() is some(was) {
    @line() is some(line)
      and line.verse.syllables.size == was.verse.syllables.size
      and every at, syllable in was.verse.syllables {
        old @junction == at or line.verse.syllables[at] == syllable
      }
  }

  at = @junction else return true
  var line = @line() else panic("only a verse has a junction")
  line.verse.fix(at, choice)  // allow(slow-guard): it reads two syllables, once for each key.
  if line.verse.syllables[at].runs_on(at) { return false }
  @commit_line(line)
  true
}

// Picks a reading for the current line, or with none, leaves it to the preferences.
pub fn Editor.pick(edit self, take reading: List<Choice>?) {
  line = @line() else return
  @commit_line(Line { ..line, picked: reading })
}

// Returns false if the current line has no pick, shown or waiting.
pub fn Editor.give_up_pick(edit self) -> Bool {
  claim result == ((old self).line() is some(was) and was.picked is not none)
  claim if @line() is some(line) { line.picked is none }

  // Nothing else changes, apart from what can be undone.
  claim if not result { identical(self, old self) }
  claim @stanza.preferences == old @stanza.preferences
    and @stanza.rows.size == old @stanza.rows.size
  claim every at, row in old @stanza.rows { at == @selected or @stanza.rows[at] == row }
  claim @selected == old @selected and @junction == old @junction
  claim identical(@words, old @words)

  has_pick = @line() is some(line) and line.picked is not none
  if has_pick { @pick(none) }
  has_pick
}

// Returns false if no reading fits on that side of the one that's shown.
pub fn Editor.pick_neighbor(edit self, direction: Direction) -> Bool {
  line = @line() else return false
  shown = line.scan(@stanza.preferences)
  if shown.verdict is not :fits { return false }

  plan = line.plan(@stanza.preferences)
  neighbor = match direction {
    :back => plan.reading_before(shown.reading)
    :forward => plan.reading_after(shown.reading)
  }

  reading = neighbor else return false

  // Going back to the first reading gives the pick up.
  @pick(if reading == plan.best() { none } else { reading })
  true
}

pub fn Editor.set_preferences(edit self, take preferences: Preferences) {
  @commit(Stanza { preferences, rows: @stanza.rows })
}

// Returns none unless that row is a verse that needs marks.
pub fn Editor.proposal(self, row: Size) -> Proposal? {
  :line(line) = @stanza.rows[row].value else return none
  if line.scan(@stanza.preferences).verdict is not :needs_marks { return none }
  line.verse.proposal(@words.known.value)
}

// How many lines a correction changed, and the rows where the word had to stay as it was.
pub data Outcome { changed: Size, held: List<Size> }

// Remembers the word, and corrects it in every verse. No other word is filled in.
pub fn Editor.correct(edit self, correction: Correction) -> Outcome {
  spec before = (old @stanza).value
  claim @stanza.preferences == before.preferences and @selected == old @selected
  claim @stanza.rows.size == before.rows.size
  claim every at, row in before.rows { is_corrected(row.value, @stanza.rows[at].value, correction) }

  // It's one step to undo, or none if no line changed.
  claim if result.changed == 0 {
    @stanza.value == before and identical(@past, old @past)
  } else {
    @undone() == before
  }

  @words.learn_from_correction(correction)

  var next = @stanza.value, outcome = Outcome { changed: 0, held: [] }
  for at, row in @stanza.rows {
    invariant (outcome.changed == 0) == (next.rows == before.rows)

    :line(line) = row.value else continue
    corrected = line.verse.corrected(correction)
    if corrected.is_held { outcome.held.push(at) }
    if corrected.verse == line.verse { continue }
    picked = if corrected.verse.sounds_like(line.verse) { line.picked } else { none }
    next.rows[at] = Frozen.of(Row.line(Line { verse: corrected.verse, picked }))
    outcome.changed += 1
  }

  was = @row()
  @commit(next)
  if @row() != was { @select(@selected) }  // Its junctions may have moved.
  outcome
}

// A note stays, and a verse keeps its pick just if it keeps its syllables and stresses.
spec fn is_corrected(before: Row, after: Row, correction: Correction) -> Bool {
  :line(was) = before else return after == before
  after is :line(line)
    and line.verse == was.verse.corrected(correction).verse
    and line.picked == if line.verse.sounds_like(was.verse) { was.picked } else { none }
}

pub fn Editor.delete_row(edit self) {
  claim if old @selected < old @stanza.rows.size {
    @stanza.rows == (old @stanza.rows).without(old @selected)
  }

  if @stanza.rows.is_empty() { return }
  var next = @stanza.value
  _ = next.rows.remove(@selected)
  @commit(next)
  @select(max(min(@selected, @stanza.rows.size - 1), 0))
}
