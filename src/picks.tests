// Whatever the poet does, a line shows her pick while it fits, and otherwise her preferences'
// reading. The model here keeps a pick of its own, to compare with the program's.
import ./editor { Editor }
import ./lexicon { Lexicon }
import ./meter { Choice, Plan }
import ./model { Small, all_fitting }
import ./preferences { Habit, Kind }
import ./scansion { Line }
import ./stanza { Row, Stanza }

// Wordings have the same `sound` if they have the same syllables and stresses.
table Wording    | sound: Int | text: Str {
  plain          | 0          | "De um po/*e/ta a/*mi/go e/*té/re/o"
  punctuated     | 0          | "— De um  (po/*e/ta): a/*mi/go, e/*té/re/o! "
  capitals       | 0          | "de UM po/*e/ta a/*mi/go E/*TE\u{301}/RE/O"
  fixed          | 0          | "De +um po/*e/ta a/*mi/go e/*té/re/+o"
  other_syllable | 1          | "De um po/*e/ta an/*ti/go e/*té/re/o"
  other_stress   | 2          | "De *um po/*e/ta a/*mi/go e/*té/re/o"
  other_break    | 3          | "De um po/*e/ta a/*mi/go e/*té/reo"
}

type Step =
  | next
  | previous
  | keep(Small)  // Enter, when a walk has reached this reading.
  | fix(Small, Choice?)
  | retype(Wording)
  | prefer(between_words: Bool, habit: Habit)
  | change_length
  | undo
  | reopen

type Model { sound: Int = 0, pick: List<Choice>? = none }

// Where the pick is among the readings that fit, if it's one of them.
fn Model.place(self, plan: Plan) -> Size? {
  pick = try @pick
  all_fitting(plan).find_where(reading => reading[..plan.counted] == pick[..plan.counted])
}

// Returns none if no reading fits.
fn Model.shown(self, plan: Plan) -> List<Choice>? {
  if @place(plan) is none { return all_fitting(plan).first() }
  var reading = try @pick
  for at, rule in plan.rules {
    if rule.is_firm { reading[at] = rule.first }
  }

  reading
}

type Trial { editor: Editor, model: Model = Model {}, past: List<Model> = [] }

fn open(text: Str) -> Editor { Editor.new(Stanza.parse(text), Lexicon.new()) }
fn Trial.line(self) -> Line { @editor.line() else panic("the stanza has one verse") }
fn Trial.plan(self) -> Plan { @line().plan(@editor.stanza.wishes) }

// Takes the step in both the program and the model.
fn Trial.play(edit self, step: Step) {
  (stanza_before, model_before) = (@editor.stanza, @model)
  plan = @plan()
  readings = all_fitting(plan)
  place = @model.place(plan) else 0
  var wishes = @editor.stanza.wishes
  match step {
    :next => {
      expect @editor.pick_neighbor(:forward) == (place + 1 < readings.size)
      if place + 1 < readings.size { @model.pick = readings[place + 1] }
    }
    :previous => {
      expect @editor.pick_neighbor(:back) == (place > 0)
      if place == 1 { @model.pick = none } else if place > 1 { @model.pick = readings[place - 1] }
    }
    :keep(number) => if not readings.is_empty() {
      @editor.pick(readings[number % readings.size])
      @model.pick = readings[number % readings.size]
    }
    :fix(junction, choice) => {
      @editor.select(0)
      for _ in 0..junction { @editor.move_junction(:forward) }
      @editor.fix(choice)
    }
    :retype(wording) => {
      @editor.enter([Row.parse(wording.text)], :instead)
      if wording.sound != @model.sound { @model = Model { sound: wording.sound } }
    }
    :prefer(between_words, habit) => {
      wishes.set_habit(if between_words { Kind.weak_weak } else { :inside_word }, habit)
      @editor.set_wishes(wishes)
    }
    :change_length => {
      wishes.length = if wishes.length == 7 { 8 } else { 7 }
      @editor.set_wishes(wishes)
    }
    :undo => {
      expect @editor.undo() == not @past.is_empty()
      @model = @past.pop() else @model
      return
    }
    :reopen => {
      @editor = open(@editor.stanza.value.text())
      @model.pick = if @model.place(plan) is none { none } else { @model.shown(plan) }
      return @past.clear()
    }
  }

  if @editor.stanza != stanza_before or @model != model_before { @past.push(model_before) }
}

test "a pick changes only when the poet changes it" (first_pick: Small?, steps: List<Step>) {
  var trial = Trial { editor: open(Wording.plain.text) }
  if first_pick is some(number) { trial.play(:keep(number)) }
  for step in steps {
    trial.play(step)
    found = trial.line().scan(trial.editor.stanza.wishes)
    shown = if found.verdict is :fits { found.reading } else { none }
    expect shown == trial.model.shown(trial.plan())

    // A pick that's lost or made up needn't show until later.
    expect trial.line().picked == trial.model.pick
  }
}
