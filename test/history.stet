// What's kept to undo a change doesn't grow with the poem. So whatever kind of change is made many
// times to a long poem, memory stays close to what that poem takes anyway.
import ./player { play }
import ./poems { bare_poem }

const size = 8816
const repeats = 50

// The keys for a change, and for another that puts the stanza back as it was.
const pairs: [(Str, Str)] = [
  ("j", "f"),
  ("a*mar\r", "d"),
  ("e,\r", "e\x7f\r"),
  ("o\x1b[Co", "o\x1b[Do"),
  ("c*a/ma\r", "ca/*ma\r"),
]

// The most memory that the program has, if both changes are made that many times. Each is waited
// for, since a long burst of text would be taken for a paste.
fn peak_after(there: Str, back: Str, times: Size) -> Int {
  var steps: List<(Str, Str)> = [("", "Stanza")]
  for _ in 0..times {
    steps.extend([(there, "stanza.txt (not saved)"), (back, "stanza.txt  ")])
  }

  played = play("a/*ma o *mar\n{bare_poem(size)}", steps)
  played.peak else panic("the program took less than this script, so there's no figure")
}

fn main() {
  for (there, back) in pairs {
    growth = peak_after(there, back, repeats) - peak_after(there, back, 2)
    if growth > 5_000_000 {
      panic("{there} took {growth} more bytes when it was repeated")
    }
  }
}
