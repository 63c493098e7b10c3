// The arithmetic of scansion: how a reading is counted, and which readings have a given length.
// This module knows nothing about letters.
part readings, proofs/totals

// What a reading does with a written syllable: it merges into the one before, or stands by itself.
// A reading is a list with one Choice for each written syllable.
pub type Choice = join | separate

pub fn Choice.other(self) -> Choice {
  if self is :join { :separate } else { :join }
}

// What may be done with a written syllable. `first` is tried first, and if the rule is firm then
// nothing else is allowed.
pub data Rule { first: Choice, is_firm: Bool }

pub fn only(choice: Choice) -> Rule { Rule { first: choice, is_firm: true } }
pub fn prefer(choice: Choice) -> Rule { Rule { first: choice, is_firm: false } }

pub fn Rule.allows(self, choice: Choice) -> Bool { not @is_firm or choice == @first }

// The intended number of poetic syllables.
pub type Length = Int where it >= 1

// A line as the search sees it. It has a rule for each written syllable, and the first `counted` of
// those reach up to the last stress.
pub data Plan { rules: List<Rule>, counted: Size, length: Length } where counted <= rules.size

// How many poetic syllables these choices begin.
pub fn beats(choices: [Choice]) -> Int { choices.count(choice => choice is :separate) }

// Counts a reading, or the start of one, up to the last stress.
pub fn Plan.count(self, reading: [Choice]) -> Int { beats(reading.first_items(@counted)) }

pub fn Plan.allows(self, reading: [Choice]) -> Bool {
  claim result == is_allowed(@rules, reading)

  if reading.size != @rules.size { return false }
  for at, rule in @rules {
    if not rule.allows(reading[at]) { return false }
  }

  true
}

pub fn Plan.fits(self, reading: [Choice]) -> Bool {
  @allows(reading) and @count(reading) == @length
}

// Readings that differ only after the last stress are one reading. So a firm rule there changes
// just its own choice, and doesn't stop the rest from fitting. Returns none if the rest doesn't.
pub fn Plan.fitted(self, reading: [Choice]) -> List<Choice>? {
  if reading.size != @rules.size { return none }
  adjusted = List.filled_by(reading.size, at => {
    if at >= @counted and @rules[at].is_firm { @rules[at].first } else { reading[at] }
  })

  if @fits(adjusted) { adjusted } else { none }
}

pub spec fn is_allowed(rules: [Rule], reading: [Choice]) -> Bool {
  reading.size == rules.size
    and every at in 0..rules.size { not rules[at].is_firm or reading[at] == rules[at].first }
}

fn fewest_beats(rules: [Rule]) -> Int { rules.count(rule => not rule.allows(:join)) }
fn most_beats(rules: [Rule]) -> Int { rules.count(rule => rule.allows(:separate)) }

// Makes exactly `wanted` beats, and leaves a first choice only where the rest couldn't make up for
// it. That's where trying first choices and backing up would end, without the wrong turns.
fn choose(rules: [Rule], wanted: Int) -> List<Choice> {
  require fewest_beats(rules) <= wanted <= most_beats(rules)
  claim is_allowed(rules, result) and beats(result) == wanted

  var choices = List<Choice>()
  var spare_beats = wanted - fewest_beats(rules), spare_joins = most_beats(rules) - wanted
  for at, rule in rules {
    invariant is_allowed(rules[..at], choices)
    invariant spare_beats >= 0 and spare_joins >= 0
    invariant beats(choices) + fewest_beats(rules[at..]) + spare_beats == wanted
    invariant beats(choices) + most_beats(rules[at..]) - spare_joins == wanted

    if rule.is_firm {
      choices.push(rule.first)
    } else if spare_beats == 0 or (rule.first is :join and spare_joins > 0) {
      choices.push(:join)
      spare_joins -= 1
    } else {
      choices.push(:separate)
      spare_beats -= 1
    }
  }

  choices
}

// The first reading that fits, in order of preference, or if none does, the first of the nearest.
pub fn Plan.best(self) -> List<Choice> {
  claim is_allowed(@rules, result)
  claim @count(result) == @nearest_count()

  choose(@rules[..@counted], @nearest_count()) + @ending()
}

fn Plan.nearest_count(self) -> Int {
  max(fewest_beats(@rules[..@counted]), min(@length, most_beats(@rules[..@counted])))
}

// No choice after the last stress changes the count, so each keeps its first.
pub fn Plan.ending(self) -> List<Choice> { @rules[@counted..].map(rule => rule.first) }

// No allowed reading comes nearer to the length than the best one. So if any fits, that does.
pub proof fn best_is_nearest(plan: Plan, other: List<Choice>) {
  require is_allowed(plan.rules, other)
  claim (plan.count(plan.best()) - plan.length).abs() <= (plan.count(other) - plan.length).abs()

  beats_are_bounded(plan.rules[..plan.counted], other[..plan.counted])
}

// If a reading fits, `fitted` accepts any other that's the same up to the last stress.
pub proof fn ending_is_ignored(plan: Plan, picked: List<Choice>, reading: List<Choice>) {
  require is_allowed(plan.rules, reading) and plan.count(reading) == plan.length
  require picked.size == reading.size and every at in 0..plan.counted { picked[at] == reading[at] }
  claim plan.fitted(picked) is some(found)
    and found.size == reading.size
    and (every at in 0..plan.counted { found[at] == reading[at] })
    and (picked != reading or found == reading)
}

proof fn beats_are_bounded(rules: [Rule], reading: [Choice]) {
  require is_allowed(rules, reading)
  claim fewest_beats(rules) <= beats(reading) <= most_beats(rules)

  if rules.size > 0 { beats_are_bounded(rules[1..], reading[1..]) }
}
