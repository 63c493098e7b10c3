fn plan_of(length: Length) -> Plan {
  rules: List<Rule> = [
    only(:separate),
    prefer(:join),
    prefer(:separate),
    prefer(:join),
    prefer(:separate),
  ]
  Plan { rules, counted: 4, length }
}

test "first choices are kept when they fit" {
  expect plan_of(2).best() == [:separate, :join, :separate, :join, :separate]
}

test "the latest choice that helps is the one to give way" {
  expect plan_of(3).best() == [:separate, :join, :separate, :separate, :separate]
  expect plan_of(1).best() == [:separate, :join, :join, :join, :separate]
}

test "a line that can't fit gets its nearest reading" {
  plan = plan_of(9)
  expect plan.count(plan.best()) == 4 and not plan.fits(plan.best())
}

test "a line with no syllables doesn't fit" {
  plan = Plan { rules: [], counted: 0, length: 1 }
  expect plan.best().is_empty() and not plan.fits([])
}
