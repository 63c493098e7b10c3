// Counting a line aloud: one syllable at each step, backing up when the count fails.
import ./meter { Choice, Plan }

pub type Status =
  | counting
  | too_long   // The count has passed the length.
  | too_short  // The last stress came too soon.
  | fits
  | exhausted  // No choice is left to change.

pub type Walk {
  pub readonly plan: Plan,
  // The reading so far.
  pub readonly choices: List<Choice> = [],
  // Whether the latest step went back and changed a choice.
  pub readonly has_backed_up: Bool = false,
  pub readonly steps: Int = 0,
  is_exhausted: Bool = false,
}
  // Even a wrong turn keeps every firm rule.
  claim @choices.size <= @plan.rules.size
  claim every at in 0..@choices.size { @plan.rules[at].allows(@choices[at]) }

pub fn Walk.new(take plan: Plan) -> Walk { Walk { plan } }

pub fn Walk.count(self) -> Int { @plan.count(@choices) }

pub fn Walk.status(self) -> Status {
  claim if result is :fits { @plan.fits(@choices) }

  if @is_exhausted { return :exhausted }
  if @count() > @plan.length { return :too_long }
  if @choices.size >= @plan.counted and @count() < @plan.length { return :too_short }
  if @choices.size == @plan.rules.size { :fits } else { :counting }
}

// After a reading that fits, this goes on to look for the next.
pub fn Walk.step(edit self) {
  match @status() {
    :counting => {
      @choices.push(@plan.rules[@choices.size].first)
      @has_backed_up = false
    }
    :too_long | :too_short | :fits => @back_up()
    :exhausted => return
  }

  @steps += 1
}

fn Walk.back_up(edit self) {
  for at in reverse 0..min(@choices.size, @plan.counted) {
    rule = @plan.rules[at]
    if not rule.is_firm and @choices[at] == rule.first {
      @choices.truncate(at)
      @choices.push(rule.first.other())
      @has_backed_up = true
      return
    }
  }

  @is_exhausted = true
}

// The walk as it was one step ago.
pub fn Walk.rewound(self) -> Walk {
  var earlier = Walk.new(copy @plan)
  for _ in 1..@steps { earlier.step() }
  earlier
}
