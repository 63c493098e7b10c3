// Why the number of readings that fit is a binomial coefficient.
part of meter

// In how many orders so many beats and joins can come. This is Pascal's triangle.
spec fn orders(beat_count: Int, join_count: Int) -> Int {
  decreases beat_count + join_count
  claim result >= 0

  if beat_count < 0 or join_count < 0 { return 0 }
  if beat_count == 0 or join_count == 0 { return 1 }
  orders(beat_count - 1, join_count) + orders(beat_count, join_count - 1)
}

proof fn ways_are_orders(rules: [Rule], wanted: Int) {
  claim ways(rules, wanted) == orders(wanted - fewest_beats(rules), most_beats(rules) - wanted)

  if rules.size > 0 {
    ways_are_orders(rules[..rules.size - 1], wanted)
    ways_are_orders(rules[..rules.size - 1], wanted - 1)
  }
}

proof fn one_more_beat(beat_count: Int, join_count: Int) {
  decreases beat_count + join_count
  require beat_count >= 0 and join_count >= 0
  claim orders(beat_count + 1, join_count) * (beat_count + 1)
    == orders(beat_count, join_count) * (join_count + beat_count + 1)

  if join_count > 0 { one_more_beat(beat_count, join_count - 1) }
  if beat_count > 0 { one_more_beat(beat_count - 1, join_count) }
}

proof fn orders_grow(fewer: Int, more: Int, join_count: Int) {
  decreases more - fewer
  require 0 <= fewer <= more
  claim orders(fewer, join_count) <= orders(more, join_count)

  if fewer < more { orders_grow(fewer, more - 1, join_count) }
}
