// Marks bare lines that all differ, and undoes that, within 100 MB. slow/ has a longer poem.
import ./player { play }
import ./poems { bare_poem }

// The keys come in batches, so that no wait is long.
const batch = 100

fn main() { mark_and_undo(1000) }

pub fn mark_and_undo(size: Size) {
  var steps: List<(Str, Str)> = [("m", "Proposal")]
  (enters, undos) = ("\r".repeat(batch), "u".repeat(batch))
  marked = List.filled_by(size / batch, done => " {(done + 1) * batch} of {size} fit")
  undone = List.filled_by(size / batch, done => " {size - (done + 1) * batch} of {size} fit")
  for tally in marked { steps.push((enters, tally)) }
  for tally in undone { steps.push((undos, tally)) }
  steps.extend([("u", "nothing to undo"), ("w", "Saved")])

  poem = bare_poem(size)
  played = play(poem, steps)
  if played.text.replace("= needs marks\n", "") != "= format: 2\n{poem}" {
    panic("undoing didn't leave every line bare")
  }

  if played.peak is some(peak) and peak > 100_000_000 { panic("it took {peak} bytes") }
}
