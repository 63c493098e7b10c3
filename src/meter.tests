import ./model { FewRules, Small, all_fitting, small_plan }

fn plan_of(length: Length) -> Plan {
  rules: List<Rule> = [
    only(:separate),
    prefer(:join),
    prefer(:separate),
    prefer(:join),
    prefer(:separate),
  ]
  Plan { rules, counted: 4, length }
}

test "first choices are kept when they fit" {
  expect plan_of(2).best() == [:separate, :join, :separate, :join, :separate]
}

test "the latest choice that helps is the one to give way" {
  expect plan_of(3).best() == [:separate, :join, :separate, :separate, :separate]
  expect plan_of(1).best() == [:separate, :join, :join, :join, :separate]
}

test "a line that can't fit gets its nearest reading" {
  plan = plan_of(9)
  expect plan.count(plan.best()) == 4 and not plan.fits(plan.best())
}

test "a line with no syllables doesn't fit" {
  plan = Plan { rules: [], counted: 0, length: 1 }
  expect plan.best().is_empty() and not plan.fits([])
}

test "the readings that fit are the model's, in its order" (
  rules: FewRules,
  uncounted: Small,
  length: Small,
) {
  plan = small_plan(rules, uncounted, length)
  expected = all_fitting(plan)
  expect plan.fitting_total() == expected.size
  expect plan.fits(plan.best()) == (expected.size > 0)
  for at, reading in expected {
    expect (reading == plan.best()) == (at == 0)
    expect plan.reading_after(reading) == expected.get(at + 1)
    expect plan.reading_before(reading) == expected.get(at - 1)
  }
}

test "a total that's too large to hold is none" {
  rules = List.filled(200, prefer(:join))
  expect Plan { rules, counted: 200, length: 2 }.fitting_total() == 19_900
  expect Plan { rules, counted: 200, length: 100 }.fitting_total() is none
}

test "the largest totals are exact" {
  expect Plan { rules: List.filled(66, prefer(:join)), counted: 66, length: 33 }.fitting_total()
    == 7_219_428_434_016_265_740
  expect Plan { rules: List.filled(67, prefer(:join)), counted: 67, length: 33 }.fitting_total()
    is none
}
