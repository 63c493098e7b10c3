// The program's state. This module knows nothing about the screen.
import ./editor { Editor, Outcome, Placement }
import ./meter { Choice, Length }
import ./opening { Opened }
import ./preferences { Habit, Kind }
import ./scansion { is_plan_of }
import ./stanza { Row, Stanza }
import ./stanza_file
import ./storage { Failure, Places }
import ./verse { Correction, Proposal }
import ./walk { Walk }

part round, saving

// A draft has an offer if it began as a proposal.
pub data Draft { placement: Placement, text: Text, offer: Offer? = none }

// There are several if they were pasted.
pub fn Draft.rows(self) -> List<Row> {
  @text.trim_suffix("\n").split('\n').map(typed => Row.parse(typed))
}

// A walk that's running steps by itself, until it finds a reading or gives up.
pub data Recital { walk: Walk, is_running: Bool = false }

pub fn Recital.step(edit self) {
  @walk.step()
  if @walk.status() is :fits | :exhausted { @is_running = false }
}

pub type Mode =
  | browsing
  | typing(Draft)
  | correcting(word: Text)
  | walking(Recital)
  | choosing(row: Size)  // The preferences are open.
  | helping
  | confirming_overwrite
  | confirming_quit

pub fn Mode.has_box(self) -> Bool { self is :typing(_) | :correcting(_) }

pub data App {
  editor: Editor,
  // The stanza as it was opened or last saved, and the text that its file held then.
  saved: Frozen<Stanza>,
  file_text: Text?,
  mode: Mode = :browsing,
  // What to tell the poet until her next key.
  notice: Text = "",
}

// Any walk follows the current line as it now stands, under the current preferences.
pub spec fn App.is_walk_current(self) -> Bool {
  if @mode is :walking(recital) {
    @editor.line() is some(line)
      and is_plan_of(line.verse, @editor.stanza.preferences, recital.walk.plan)
  } else {
    true
  }
}

// Adds a sentence to whatever this key has already given her to read.
fn App.tell(edit self, sentence: Str) {
  if not @notice.is_empty() { @notice.add(" ") }
  @notice.add(sentence)
}

// A draft and a walk each belong to the current row. So a draft holds it, and leaving it ends a
// walk. A correction that's being typed holds it too.
pub fn App.select(edit self, row: Size) {
  if @mode.has_box() { return }
  @mode = :browsing
  @editor.select(row)
}

pub fn App.fix(edit self, choice: Choice?) {
  if not @editor.fix(choice) {
    @notice = "Not freed: only this mark parts the two words, so the line wouldn't read back."
  }
}

pub fn App.start_walking(edit self, is_running: Bool) {
  line = @editor.line() else return
  verdict = line.scan(@editor.stanza.preferences).verdict
  if not verdict.has_count() {
    mended = if verdict is :needs_retyping { "it's retyped" } else { "it has its marks" }
    @notice = "This line can't be counted until {mended}."
    return
  }

  var recital = Recital { walk: Walk.new(line.plan(@editor.stanza.preferences)), is_running }
  recital.step()
  @mode = :walking(recital)
}

pub fn App.start_typing(edit self, placement: Placement) {
  @mode = :typing(match @editor.row() {
    some(row) => Draft { placement, text: if placement is :instead { row.marked() } else { "" } }
    none => Draft { placement: :below, text: "" }
  })
}

// A draft with a mistake stays open, to be mended.
pub fn App.finish_typing(edit self, places: Places) {
  :typing(draft) = copy @mode else return
  rows = draft.rows() catch e {
    @notice = e.reason
    return
  }

  waiting = draft.offer.map(offer => offer.waiting_after(@editor.selected, rows)) else []

  // A proposal gives what it showed, so its rows are filled in before the list is read again.
  shown = draft.offer.map(offer => @editor.entry_from_proposal(rows, offer.proposal.verse))
  var unread: Failure? = none
  @editor.words.reread(places) catch e { unread = e }
  @editor.enter(shown else @editor.entry(rows, draft.placement))
  if unread is some(failure) {
    if @editor.words.has_unsaved() { @tell("The new words aren't saved.") }
    @tell(failure.message)
  } else {
    @save_words(places)
  }

  @mode = :browsing
  _ = @offer_first(waiting)
}

// A word that's refused stays open, to be mended.
pub fn App.finish_correcting(edit self, places: Places) {
  :correcting(typed) = @mode else return
  correction = Correction.parse(typed) catch e {
    @notice = e.reason
    return
  }

  @tell(correction_report(@editor.correct(correction)))
  @save_words(places)
  @mode = :browsing
}

fn correction_report(outcome: Outcome) -> Text {
  changed = "{outcome.changed.with_noun("line", "lines")} changed."
  [first, ..] = outcome.held else return changed
  others = if outcome.held.size > 1 { " and {outcome.held.size - 1} more" } else { "" }
  "{changed} A fixed join or apostrophe holds the word in row {first + 1}{others}."
}

// Moves the habit for a kind of junction by `step`, or with none, the length. Each stops at its
// ends.
pub fn App.adjust(edit self, junction: Kind?, step: Int) {
  var preferences = @editor.stanza.preferences
  if junction is some(kind) {
    preferences.set_habit(kind, Habit.all.get(Int(preferences.habit(kind)) + step) else return)
  } else {
    length = preferences.length.checked_add(step) else return
    preferences.length = Length.of(length) else return
  }

  @editor.set_preferences(preferences)
}
