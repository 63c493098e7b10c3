// A slow and obvious search, for tests to compare with. It calls none of the program's functions.
import ./meter { Choice, Plan, Rule }

pub type FewRules = List<Rule> where it.size <= 9
pub type Small = Int where 0 <= it <= 5

pub fn small_plan(rules: FewRules, uncounted: Small, extra_length: Small) -> Plan {
  Plan { rules, counted: max(rules.size - uncounted / 2, 0), length: 1 + extra_length }
}

// Every reading that fits, in order of preference.
pub fn all_fitting(plan: Plan) -> List<List<Choice>> {
  var readings: List<List<Choice>> = [[]]
  for at, rule in plan.rules {
    var options: List<Choice> = [rule.first]
    if at < plan.counted and not rule.is_firm {
      options.push(if rule.first is :join { :separate } else { :join })
    }

    readings = readings.flat_map(start => options.map(option => start + [option]))
  }

  readings.filter(reading => {
    plan.counted - reading[..plan.counted].count(choice => choice is :join) == plan.length
  })
}
