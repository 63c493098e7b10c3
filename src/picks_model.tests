// Whatever the poet does, each line shows her pick while it fits, and otherwise her preferences'
// reading. The model here keeps picks of its own, to compare with the program's.
import ./editor { Editor }
import ./helpers { editor_of, file_of, type_in }
import ./meter { Choice, Plan }
import ./model { Small, all_fitting }
import ./preferences { Habit, Kind }
import ./scansion { Line }
import ./verse { Correction }

// Wordings have the same `sound` if they have the same syllables and stresses.
table Wording    | sound: Int | text: Str {
  plain          | 0          | "De um po/*e/ta a/*mi/go e/*té/re/o"
  punctuated     | 0          | "— De um  (po/*e/ta): a/*mi/go, e/*té/re/o! "
  capitals       | 0          | "de UM po/*e/ta a/*mi/go E/*TE\u{301}/RE/O"
  fixed          | 0          | "De +um po/*e/ta a/*mi/go e/*té/re/+o"
  with_sign      | 0          | "De um po/*e/ta & a/*mi/go e/*té/re/o"
  with_invisible | 0          | "De um po/*e/ta a/*mi/go\u{200b} e/*té/re/o"
  other_syllable | 1          | "De um po/*e/ta an/*ti/go e/*té/re/o"
  other_stress   | 2          | "De *um po/*e/ta a/*mi/go e/*té/re/o"
  other_break    | 3          | "De um po/*e/ta a/*mi/go e/*té/reo"
  weak_end       | 4          | "De um po/*e/ta a/*mi/go *vê-se-o"
  weak_end_aside | 4          | "De um po/*e/ta (a/*mi/go) *vê (se (o/))"
  weak_end_fixed | 4          | "De um po/*e/ta a/*mi/go *vê-se-|o"
  weak_end_bare  | 4          | "De um poeta amigo vê-se-o"
  weak_end_open  | 4          | "De um po/*e/ta (a/*mi/go) *vê (se (o))"
  later_stress   | 5          | "De um po/*e/ta a/*mi/go *vê-*se-o"
  earlier_stress | 6          | "De um po/*e/ta a/*mi/go e o mo/"
  earlier_bare   | 6          | "De um po/*e/ta a/*mi/go e o mo"
  strong_end     | 7          | "De um po/*e/ta a/*mi/go *é"
}

type Step =
  | next
  | previous
  | keep(Small)  // Enter, when a walk has reached this reading.
  | give_up
  | fix(Small, Choice?)
  | retype(Wording)
  | prefer(between_words: Bool, habit: Habit)
  | change_length
  | undo
  | reopen
  | select(Small)
  | add(Wording, is_above: Bool)
  | delete
  | correct  // Gives "amigo" another stress, and undoes that.

// One verse.
type Model { wording: Wording, pick: List<Choice>? = none }

// No reading fits a line that can't be counted.
fn Model.readings(self, plan: Plan) -> List<List<Choice>> {
  if @wording is :with_sign | :with_invisible | :weak_end_open | :earlier_bare {
    []
  } else {
    all_fitting(plan)
  }
}

// Where the pick is among the readings that fit, if it's one of them.
fn Model.place(self, plan: Plan) -> Size? {
  pick = try @pick
  @readings(plan).find_where(reading => reading[..plan.counted] == pick[..plan.counted])
}

// Returns none if no reading fits.
fn Model.shown(self, plan: Plan) -> List<Choice>? {
  if @place(plan) is none { return @readings(plan).first() }
  var reading = try @pick
  for at, rule in plan.rules {
    if rule.is_firm { reading[at] = rule.first }
  }

  reading
}

type Poem { verses: List<Model>, selected: Size = 0 }
type Trial { editor: Editor, model: Poem, past: List<Poem> = [] }

fn Poem.picks(self) -> List<(Int, List<Choice>?)> {
  @verses.map(verse => (verse.wording.sound, verse.pick))
}

const listed_words = "po/*e/ta a/*mi/go *vê mo/"

// The stanza has a title, so each verse's row is one past its place in the model.
fn Trial.new(first: Wording) -> Trial {
  Trial {
    editor: editor_of("# Título\n{first.text}", listed_words),
    model: Poem { verses: [Model { wording: first }] },
  }
}

fn Trial.line(self, at: Size) -> Line {
  :line(line) = @editor.stanza.rows[at + 1].value else panic("only the title isn't a verse")
  line
}

fn Trial.plan(self, at: Size) -> Plan { @line(at).plan(@editor.stanza.preferences) }

// Takes the step in both the program and the model.
fn Trial.play(edit self, step: Step) {
  (stanza_before, model_before) = (@editor.stanza, @model)
  at = @model.selected
  plan = @plan(at)
  readings = @model.verses[at].readings(plan)
  place = @model.verses[at].place(plan) else 0
  var preferences = @editor.stanza.preferences
  match step {
    :next => {
      expect @editor.pick_neighbor(:forward) == (place + 1 < readings.size)
      if place + 1 < readings.size { @model.verses[at].pick = readings[place + 1] }
    }
    :previous => {
      expect @editor.pick_neighbor(:back) == (place > 0)
      if place > 0 {
        @model.verses[at].pick = if place == 1 { none } else { readings[place - 1] }
      }
    }
    :keep(number) => if not readings.is_empty() {
      @editor.pick(readings[number % readings.size])
      @model.verses[at].pick = readings[number % readings.size]
    }
    :give_up => {
      expect @editor.give_up_pick() == (@model.verses[at].pick is not none)
      @model.verses[at].pick = none
    }
    :fix(junction, choice) => {
      @editor.select(at + 1)
      for _ in 0..junction { @editor.move_junction(:forward) }
      expect @editor.fix(choice)
    }
    :retype(wording) => {
      type_in(edit @editor, wording.text, :instead)
      if wording.sound != @model.verses[at].wording.sound { @model.verses[at].pick = none }
      @model.verses[at].wording = wording
    }
    :prefer(between_words, habit) => {
      preferences.set_habit(if between_words { Kind.weak_weak } else { :inside_word }, habit)
      @editor.set_preferences(preferences)
    }
    :change_length => {
      preferences.length = if preferences.length == 7 { 8 } else { 7 }
      @editor.set_preferences(preferences)
    }
    :undo => {
      expect @editor.undo() == not @past.is_empty()
      @model = @past.pop() else @model
      return
    }
    :reopen => return @reopen()
    :select(number) => {
      @model.selected = number % @model.verses.size
      @editor.select(@model.selected + 1)
    }
    :add(wording, is_above) => {
      type_in(edit @editor, wording.text, if is_above { :above } else { :below })
      if not is_above { @model.selected += 1 }
      @model.verses.insert(@model.selected, Model { wording })
    }
    :correct => return @correct_and_undo()
    :delete => if @model.verses.size > 1 {
      @editor.delete_row()
      _ = @model.verses.remove(at)
      @model.selected = min(at, @model.verses.size - 1)
    }
  }

  if @editor.stanza != stanza_before or @model.picks() != model_before.picks() {
    @past.push(model_before)
  }
}

fn Trial.correct_and_undo(edit self) {
  before = @editor.stanza
  changed = @editor.correct(Correction.parse("*a/mi/go")).changed
  expect changed == @model.verses.count(verse => verse.wording is not :other_syllable)
  for at, verse in @model.verses {
    expect @line(at).picked == if verse.wording is :other_syllable { verse.pick } else { none }
  }

  if changed > 0 { expect @editor.undo() }

  // This changes no line, but puts back what a bare "amigo" gets.
  expect @editor.correct(Correction.parse("a/*mi/go")).changed == 0 and @editor.stanza == before
}

// Only the picks that are shown are saved.
fn Trial.reopen(edit self) {
  for at in 0..@model.verses.size {
    (verse, plan) = (@model.verses[at], @plan(at))
    @model.verses[at].pick = if verse.place(plan) is none { none } else { verse.shown(plan) }
  }

  text = file_of(@editor)
  expect text.count("\n= picked\n") == @model.verses.count(verse => verse.pick is not none)
  @editor = editor_of(text, listed_words)
  @model.selected = 0
  @past.clear()
}

fn Trial.compare(self) {
  expect @editor.stanza.rows.size == @model.verses.size + 1
  expect @editor.selected == @model.selected + 1
  for at, verse in @model.verses {
    (line, plan) = (@line(at), @plan(at))
    found = line.scan(@editor.stanza.preferences)
    shown = if found.verdict is :fits { found.reading } else { none }
    expect shown == verse.shown(plan)
    expect found.is_picked == (verse.place(plan) is not none)

    // A pick that's lost or made up needn't show until later.
    expect line.picked == verse.pick
  }
}

type OtherVerses = List<(Wording, Small?)> where it.size <= 3

test "a pick changes only when the poet changes it" (
  first: (Wording, Small?),
  others: OtherVerses,
  steps: List<Step>,
) {
  var trial = Trial.new(first.0)
  if first.1 is some(number) { trial.play(:keep(number)) }
  for (wording, pick) in others {
    trial.play(:add(wording, false))
    if pick is some(number) { trial.play(:keep(number)) }
  }

  for step in steps + [Step.reopen] {
    trial.play(step)
    trial.compare()
  }
}
