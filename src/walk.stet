// Counting a line aloud: one syllable at each step, backing up when the count fails.
import ./meter { Choice, Plan }
import ./preferences { Preferences }
import ./scansion { is_permitted_at, is_plan_of, poetic_syllables, reading_fits }
import ./verse { Verse }

pub type Status =
  | counting
  | too_long   // The count has passed the length.
  | too_short  // The last stress came too soon.
  | fits
  | exhausted  // No choice is left to change.

pub type Walk {
  pub readonly plan: Plan,
  // The reading so far.
  pub readonly choices: List<Choice> = [],
  // Whether the latest step went back and changed a choice.
  pub readonly has_backed_up: Bool = false,
  pub readonly steps: Int = 0,
  is_exhausted: Bool = false,
}
  // Even a wrong turn keeps every firm rule.
  claim @choices.size <= @plan.rules.size
  claim every at in 0..@choices.size { @plan.rules[at].allows(@choices[at]) }
  claim every method { @plan == old @plan }

pub fn Walk.new(take plan: Plan) -> Walk { Walk { plan } }

pub fn Walk.count(self) -> Int { @plan.count(@choices) }

pub fn Walk.status(self) -> Status {
  claim (result is :fits) == (@plan.fits(@choices) and not @is_exhausted)
  claim if result is :too_long { @count() > @plan.length }
  claim if result is :too_short { @choices.size >= @plan.counted and @count() < @plan.length }

  if @is_exhausted { return :exhausted }
  if @count() > @plan.length { return :too_long }
  if @choices.size >= @plan.counted and @count() < @plan.length { return :too_short }
  if @choices.size == @plan.rules.size { :fits } else { :counting }
}

// After a reading that fits, this goes on to look for the next.
pub fn Walk.step(edit self) {
  match @status() {
    :counting => {
      @choices.push(@plan.rules[@choices.size].first)
      @has_backed_up = false
    }
    :too_long | :too_short | :fits => @back_up()
    :exhausted => return
  }

  @steps += 1
}

fn Walk.back_up(edit self) {
  for at in reverse 0..min(@choices.size, @plan.counted) {
    rule = @plan.rules[at]
    if not rule.is_firm and @choices[at] == rule.first {
      @choices.truncate(at)
      @choices.push(rule.first.other())
      @has_backed_up = true
      return
    }
  }

  @is_exhausted = true
}

// The walk as it was one step ago.
pub fn Walk.rewound(self) -> Walk {
  claim result.plan == @plan

  var earlier = Walk.new(copy @plan)
  for _ in 1..@steps { earlier.step() }
  earlier
}

// What a walk on a verse's plan means for that verse. Even a wrong turn honors every fixed join,
// the count stops at the last stress, and a fit is announced only for a reading that fits.
pub proof fn walk_follows_verse(walk: Walk, verse: Verse, preferences: Preferences) {
  require is_plan_of(verse, preferences, walk.plan)
  claim every at, choice in walk.choices { is_permitted_at(verse, preferences, at, choice) }
  claim walk.count() == poetic_syllables(verse, walk.choices)
  claim if walk.status() is :fits { reading_fits(verse, preferences, walk.choices) }
}
