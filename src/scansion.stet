// Scanning a line: which reading is shown, and whether the line is said to fit. The screen and the
// saved file both take their answer from `Line.scan`.
import ./meter { Choice, Plan, Rule, only }
import ./preferences { Preferences, junction_before, kind_at }
import ./spelling
import ./verse { Syllable, Verse, is_own, spelled, unmarked }

part reading_text, proofs/signs

pub data Line {
  verse: Verse,
  // The reading that the poet chose, even if it's the best one. It's shown only while it fits.
  picked: List<Choice>? = none,
}

pub table Verdict | title: Str {
  fits            | "fits"
  too_long        | "too long"
  too_short       | "too short"
  needs_retyping  | "needs retyping"
  needs_marks     | "needs marks"
  needs_stress    | "needs a stress"
}

// A line that needs something from the poet has no count worth showing.
pub fn Verdict.has_count(self) -> Bool { self is :fits | :too_long | :too_short }

pub data Scansion { reading: List<Choice>, count: Int, verdict: Verdict, is_picked: Bool }

fn rule_at(verse: Verse, at: Size, preferences: Preferences) -> Rule {
  if verse.syllables[at].fixed is some(choice) { return only(choice) }
  kind = kind_at(verse, at) else return only(:separate)
  preferences.habit(kind).rule
}

// How many written syllables reach up to the last stress.
pub fn counted_syllables(verse: Verse) -> Size {
  claim ends_at_last_stress(verse.syllables, result)

  last = verse.syllables.find_last_where(syllable => syllable.stress is :stressed) else return 0
  last + 1
}

pub fn Line.plan(self, preferences: Preferences) -> Plan {
  claim is_plan_of(@verse, preferences, result)

  rules = List.filled_by(@verse.syllables.size, at => rule_at(@verse, at, preferences))
  Plan { rules, counted: counted_syllables(@verse), length: preferences.length }
}

// What the poet has to do before the line can be counted, if anything.
fn obstacle(verse: Verse) -> Verdict? {
  if verse.needs_retyping() { return :needs_retyping }
  if verse.syllables.any(syllable => syllable.stress is :unknown) { return :needs_marks }
  if counted_syllables(verse) == 0 or verse.doubtful_word() is not none { return :needs_stress }
  none
}

pub fn Line.scan(self, preferences: Preferences) -> Scansion {
  // Every fixed join is honored, only vowels merge, and no "always" is broken.
  claim is_permitted(@verse, preferences, result.reading)
  claim result.count == poetic_syllables(@verse, result.reading)

  // The verdict is about the reading that's shown, and is never a guess about a word.
  claim (result.verdict is :fits) == (is_countable(@verse) and result.count == preferences.length)
  claim (result.verdict is :needs_retyping) == not is_spelled_out(@verse)
  claim (result.verdict is :needs_marks) == (is_spelled_out(@verse) and not is_marked(@verse))
  claim (result.verdict is :needs_stress)
    == (is_spelled_out(@verse) and is_marked(@verse) and not has_clear_end(@verse))
  claim if result.verdict is :too_long { result.count > preferences.length }
  claim if result.verdict is :too_short { result.count < preferences.length }

  // No count leaves out something that the poet would say.
  claim result.verdict.has_count() == is_countable(@verse)

  // A reading is called picked exactly when the poet's pick fits, and then it's hers. On a
  // line with no count, a pick waits.
  claim result.is_picked
    == (is_countable(@verse) and @picked is some(picked) and pick_fits(@verse, preferences, picked))
  claim if result.is_picked {
    @picked is some(picked) and is_same_to_last_stress(@verse, result.reading, picked)
  } else {
    result.reading == @plan(preferences).best()
  }

  plan = @plan(preferences)
  needed = obstacle(@verse)
  pick = if needed is none and @picked is some(picked) { plan.fitted(picked) } else { none }
  is_picked = pick is not none
  reading = pick else plan.best()
  count = plan.count(reading)
  verdict: Verdict = if needed is some(need) {
    need
  } else if count > plan.length {
    :too_long
  } else if count < plan.length {
    :too_short
  } else {
    :fits
  }

  Scansion { reading, count, verdict, is_picked }
}

// The poet is never sent to mend a line that she could have read at its length.
pub proof fn no_fit_is_missed(line: Line, preferences: Preferences, reading: List<Choice>) {
  require is_countable(line.verse) and is_permitted(line.verse, preferences, reading)
  require poetic_syllables(line.verse, reading) == preferences.length
  claim line.scan(preferences).verdict is :fits

  meter.best_is_nearest(line.plan(preferences), reading)
}

// A pick is never replaced while it fits. `reading` is the pick, but for any choice after the last
// stress that a fixed join or an "always" has taken from it.
pub proof fn no_pick_is_passed_over(line: Line, preferences: Preferences, reading: List<Choice>) {
  require is_countable(line.verse) and is_permitted(line.verse, preferences, reading)
  require poetic_syllables(line.verse, reading) == preferences.length
  require line.picked is some(picked) and is_same_to_last_stress(line.verse, picked, reading)
  claim is_same_to_last_stress(line.verse, line.scan(preferences).reading, reading)
  claim if line.picked == reading { line.scan(preferences).reading == reading }

  if line.picked is some(picked) {
    meter.ending_is_ignored(line.plan(preferences), picked, reading)
  }
}

spec fn is_same_to_last_stress(verse: Verse, one: [Choice], other: [Choice]) -> Bool {
  one.size == verse.syllables.size
    and other.size == verse.syllables.size
    and every at in 0..counted_syllables(verse) { one[at] == other[at] }
}

spec fn is_countable(verse: Verse) -> Bool {
  is_spelled_out(verse) and is_marked(verse) and has_clear_end(verse)
}

spec fn is_spelled_out(verse: Verse) -> Bool {
  every char in verse.plain().char_list() {
    not spelling.stands_for_words(char) and not spelling.is_hidden_break(char)
  }
}

spec fn has_clear_end(verse: Verse) -> Bool {
  counted_syllables(verse) > 0 and not verse.ends_in_doubt()
}

spec fn is_marked(verse: Verse) -> Bool {
  every syllable in verse.syllables { syllable.stress is not :unknown }
}

spec fn ends_at_last_stress(syllables: [Syllable], end: Int) -> Bool {
  0 <= end <= syllables.size
    and (end == 0 or syllables[end - 1].stress is :stressed)
    and every at in end..syllables.size { syllables[at].stress is not :stressed }
}

// Nothing after the last stress is looked at.
pub spec fn poetic_syllables(verse: Verse, reading: [Choice]) -> Int {
  reading.first_items(counted_syllables(verse)).count(choice => choice is :separate)
}

// The plan allows just what the verse and the preferences do, tries first what the poet would
// rather hear, and counts to the verse's last stress.
pub spec fn is_plan_of(verse: Verse, preferences: Preferences, plan: Plan) -> Bool {
  plan.length == preferences.length
    and ends_at_last_stress(verse.syllables, plan.counted)
    and plan.rules.size == verse.syllables.size
    and every at, rule in plan.rules {
      rule.allows(:join) == is_permitted_at(verse, preferences, at, :join)
        and rule.allows(:separate) == is_permitted_at(verse, preferences, at, :separate)
        and if not rule.is_firm {
          junction_before(verse.syllables, at) is some(kind)
            and (rule.first is :join) == (preferences.habit(kind) is :rather_join)
        }
    }
}

// The reading honors every fixed join and every "always", and has the exact count.
pub spec fn reading_fits(verse: Verse, preferences: Preferences, reading: [Choice]) -> Bool {
  is_permitted(verse, preferences, reading)
    and poetic_syllables(verse, reading) == preferences.length
}

// What a pick does after the last stress has no say in whether it fits.
spec fn pick_fits(verse: Verse, preferences: Preferences, picked: [Choice]) -> Bool {
  picked.size == verse.syllables.size
    and poetic_syllables(verse, picked) == preferences.length
    and every at in 0..counted_syllables(verse) {
      is_permitted_at(verse, preferences, at, picked[at])
    }
}

spec fn is_permitted(verse: Verse, preferences: Preferences, reading: [Choice]) -> Bool {
  reading.size == verse.syllables.size
    and every at in 0..verse.syllables.size { is_permitted_at(verse, preferences, at, reading[at]) }
}

pub spec fn is_permitted_at(
  verse: Verse,
  preferences: Preferences,
  at: Int,
  choice: Choice,
) -> Bool {
  0 <= at < verse.syllables.size
    and match (junction_before(verse.syllables, at), verse.syllables[at].fixed) {
      (none, fixed) => choice is :separate and fixed is none
      (some(_), some(fixed)) => choice == fixed
      (some(kind), none) => match preferences.habit(kind) {
        :always_join => choice is :join
        :always_separate => choice is :separate
        :rather_join | :rather_separate => true
      }
    }
}
