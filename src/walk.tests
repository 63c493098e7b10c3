import ./meter { only, prefer }
import ./model { FewRules, Small, all_fitting, small_plan }

test "a count that falls short backs up to the last join" {
  var walk = Walk.new(Plan {
    rules: [only(:separate), prefer(:join), only(:separate)],
    counted: 3,
    length: 3,
  })

  var seen = List<(Int, Status, Bool)>()
  for _ in 0..6 {
    walk.step()
    seen.push((walk.count(), walk.status(), walk.has_backed_up))
  }

  expect seen == [
    (1, :counting, false),
    (1, :counting, false),
    (2, :too_short, false),
    (2, :counting, true),
    (3, :fits, false),
    (3, :exhausted, false),
  ]
}

test "a walk meets the model's readings, in its order" (
  rules: FewRules,
  uncounted: Small,
  length: Small,
) {
  plan = small_plan(rules, uncounted, length)
  var walk = Walk.new(plan), found = List<List<Choice>>()
  while walk.status() is not :exhausted {
    if walk.status() is :fits { found.push(walk.choices) }
    walk.step()
  }

  expect found == all_fitting(plan)
}

test "rewinding takes back one step" {
  var walk = Walk.new(Plan { rules: List.filled(4, prefer(:join)), counted: 4, length: 2 })
  expect walk.rewound() == walk
  while walk.status() is not :exhausted {
    before = walk
    walk.step()
    expect walk.rewound() == before
  }
}
