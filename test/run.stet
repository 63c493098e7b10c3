// Counts, saves and corrects verses in the built program, up to a poem of full length.
import ./player { play }

const verse = "*On/de *can/ta o Sa/bi/*á;\n"

fn main() {
  saved = play(verse, [("", "2 readings fit"), ("s", "by your ear"), ("w", "Saved")]).text
  if not saved.contains("= fits 7: On/de /can/ta /o /Sa/bi‿á;") { panic("it saved {saved}") }

  // The words come from the run before.
  _ = play("O sabiá canta onde?", [("", "1 of 1 fit")])

  // A poem as long as Os Lusíadas.
  _ = play(verse.repeat(8816), [
    ("", "8816 of 8816 fit"),
    ("d", "8815 of 8815 fit"),
    ("c*Sa/bi/á\r", "8,815 lines changed"),
    ("u", "8815 of 8815 fit"),
    ("w", "Saved"),
  ])

  // The same, pasted bare. Accepting the first line fills in all but the last.
  _ = play("{"Minha terra tem palmeiras\n".repeat(8815)}As aves que aqui gorjeiam", [
    ("", "0 of 8816 fit"),
    ("m", "This would fit, at 7."),
    ("\r", "8815 of 8816 fit"),
    ("\r", "8816 of 8816 fit"),
    ("w", "Saved"),
  ])

  // Trying each reading of this line in turn would never end.
  _ = play("= syllables: 1000\n{"a ".repeat(2000)}*é", [
    ("", "Countless readings fit"),
    ("n", "(not saved)"),
    ("x", "Gave up the pick"),
    ("u", "fit · picked"),
    ("w", "Saved"),
  ])
}
