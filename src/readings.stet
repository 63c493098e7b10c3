// Going through all the readings that fit, in order of preference. There can be far too many to
// list, so each is worked out from its neighbor.
part of meter

// The next reading that has the same count as this allowed one.
pub fn Plan.reading_after(self, reading: [Choice]) -> List<Choice>? {
  require reading.size == @rules.size
  claim if result is some(next) and @fits(reading) { @fits(next) and @prefers(reading, next) }

  var open_later = Set<Choice>()
  for at in reverse 0..@counted {
    rule = @rules[at]
    if rule.is_firm { continue }

    // A choice can change only if a later one can change the other way.
    if reading[at] == rule.first and open_later.has(rule.first.other()) {
      var start = copy reading[..at]
      start.push(rule.first.other())
      rest = choose(@rules[at + 1..@counted], @count(reading) - beats(start))
      return start + rest + @ending()
    }

    open_later.add(reading[at])
  }

  none
}

// Swapping every preference reverses the order of the readings.
pub fn Plan.reading_before(self, reading: [Choice]) -> List<Choice>? {
  claim if result is some(last) and @fits(reading) { @fits(last) and @prefers(last, reading) }

  var rules = @rules
  for edit rule in rules[..@counted] {
    if not rule.is_firm { rule.first = rule.first.other() }
  }

  Plan { ..self, rules }.reading_after(reading)
}

// How many readings fit, or none if that's more than an Int holds.
pub fn Plan.fitting_total(self) -> Int? {
  claim match result {
    some(total) => total == @fitting_ways()
    none => @fitting_ways() > Int.max_value()
  }

  proof ways_are_orders(@rules[..@counted], @length)
  spare_beats = @length - fewest_beats(@rules[..@counted])
  spare_joins = most_beats(@rules[..@counted]) - @length
  if spare_beats < 0 or spare_joins < 0 { return 0 }

  // This is a binomial coefficient, so each division is exact.
  var total = 1
  for placed in 0..spare_beats {
    invariant total == orders(placed, spare_joins)

    proof one_more_beat(placed, spare_joins)
    proof orders_grow(placed + 1, spare_beats, spare_joins)
    total = try total.mul_div(spare_joins + placed + 1, placed + 1, :floor)
  }

  total
}

// Where two readings first differ, which isn't after the last stress, `one` has the first choice.
pub spec fn Plan.prefers(self, one: [Choice], other: [Choice]) -> Bool {
  one.size == @rules.size and other.size == @rules.size and any at in 0..@counted {
    one[..at] == other[..at] and one[at] == @rules[at].first and other[at] != one[at]
  }
}

// Readings that differ only after the last stress are counted as one.
pub spec fn Plan.fitting_ways(self) -> Int { ways(@rules[..@counted], @length) }

// How many allowed readings make `wanted` beats, found by trying both choices for every rule.
spec fn ways(rules: [Rule], wanted: Int) -> Int {
  rule = rules.last() else return Int(wanted == 0)
  earlier = rules[..rules.size - 1]
  joined = if rule.is_firm and rule.first is :separate { 0 } else { ways(earlier, wanted) }
  separated = if rule.is_firm and rule.first is :join { 0 } else { ways(earlier, wanted - 1) }
  joined + separated
}
