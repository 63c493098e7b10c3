// What's kept to undo a change doesn't grow with the poem. So whatever kind of change is made many
// times to a long poem, memory stays close to what that poem takes anyway.
import ./player { play }
import ./poems { bare_poem }

const size = 8816
const repeats = 80

// Each pair of changes leaves the stanza as it was, and adds two steps to undo.
const pairs: [Str] = ["jf", "a*mar\rd", "e,\re\x7f\r", "o\x1b[C\x1b[Do", "c*a/ma\rca/*ma\r"]

// The most memory that the program has, if these keys are typed.
fn peak_after(keys: Str) -> Int {
  played = play("a/*ma o *mar\n{bare_poem(size)}", [("{keys}w", "Saved")])
  played.peak else panic("the program took less than this script, so there's no figure")
}

fn main() {
  for keys in pairs {
    growth = peak_after(keys.repeat(repeats)) - peak_after(keys)
    if growth > 5_000_000 {
      panic("{keys} took {growth} more bytes when it was repeated")
    }
  }
}
