# Notes

## Rules that must always hold
1. A line is said to fit only when the reading that I'm shown has exactly the count that I asked for. It's
   never said to fit while I haven't said whether its last word is stressed, or while it holds a number
   character, `&`, `%`, `@`, a currency sign, U+00AD, U+200B, U+2028 or U+2029.
2. Every join that I fix, together or apart, is honored in every reading, whatever my preferences.
3. Syllables after the last stress never add to the count.
4. My words are never altered: not a letter, an accent, a capital, a space, a comma or an invisible
   character.
5. If some reading that I allow gives a line its length, and the line can be counted, the program
   finds one.
6. Only neighboring vowels merge.
7. What I save comes back as I left it. Saving and reopening never loses the pick that a line shows, and
   never makes one that I didn't.
8. A stanza or a list of words that opens today will still open after the program changes.
9. A reading that I picked, and that still fits, changes only when I pick another, give it up, undo,
   or change that verse's syllables or stresses. Giving it up with `x` changes nothing else.
10. The words that I have marked are remembered, and their marks change only when I mark them anew, in a
    box or in the list itself.
11. Until I accept a proposed mark, it's never remembered, saved as a verse's mark, or used to say
    that a line fits.
12. A proposal never changes my own marks or my fixed joins, and never overrides a remembered word. One
    that I accept untouched is never refused, and gives the count that I was shown.
13. `c` changes the breaks and stresses of no other word.
14. The program never closes a line's last word with `/` for me.
15. Undo goes all the way back, and each step restores the stanza exactly, picks included. All that one `c`
    does is one step.

## Other rules

### Readings
- Vowels meet when a syllable ends in a vowel and the next starts with one. An h is silent, `com` may
  merge as in "co'a", and punctuation doesn't stop a join. Any number of vowels may merge in a row.
- By default an unstressed vowel would rather join the next word's, a diphthong such as that of "meu"
  never joins what follows, and every other junction would rather stay separate.
- When the count fails, the latest junction that can change is the first to give way.
- A line that can't fit shows its nearest reading, and says by how much it misses.
- Readings that differ only after the last stress are listed as one, so a fixed join or an "always" there
  changes only its own junction of a pick.
- A listed reading that's too wide for the screen is cut off. The spread-out line scrolls with the
  junction or the walk, and the file has all of it.

### Marks
- `/ * + | ‿` are always marks, so a verse can't use them as punctuation. Nor can it start with `=`.
- The poet's breaks stand, so she marks a diérese herself, as in `sa/u/*da/de`. Before the last word, one
  with breaks but no `*` is unstressed.
- A syllable that has a consonant between two vowels is refused. One with no vowel is allowed and counts,
  as in `a/d/vo/*ga/do` or `d/’ a/*mor`, but it can't be only punctuation.
- An apostrophe between letters doesn't separate words. ´, ‘ and a backtick are apostrophes too, unless
  `*`, `+` or `|` comes next. So `f` is refused where only the `+` or `|` parts two words, as in
  `com´+a/*mor` or the bare `com´+amor`, since the line would no longer read back.
- A closing `/` has to be on the last word itself, so `pa/ra/-te` is counted and `pa/ra-te/` isn't. It
  stays there even if the word is stressed. On any other word it's dropped, unless it's needed, as in `mo/`.
- A line of only spaces, U+200B, U+2028 or U+2029 is blank.
- A marked sign such as `*½` or `*&` is accepted, but a mistake in the marks is refused even in a line that
  needs retyping. So is a `+` or `|` where a marked sign or invisible character comes between the two
  vowels, as in `de +*&a`.
- A line with both a numeral and an invisible character has both named on the screen. An invisible
  character with no letter before it is said to start the line.

### What teaches a word
- An edit teaches a word's marks when the line, or all the rows that replace it, then have them more often
  than before. Of two such ways, the later in the line wins. Moving or deleting words teaches nothing,
  except that a new compound is remembered. Undo forgets no word.
- Accepting a proposal teaches a word whose marks she changed in the box as an edit would, and any other
  only if it isn't remembered by then. If it has a word twice and she corrects only the first, the later
  one is remembered. If a word is corrected elsewhere while the box is open, the line gets what the screen
  showed, and the other lines' bare words get what the list has.
- A word with no stress before a hyphen, as in `bei/ja-*flor`, is remembered only for that compound.
- A file teaches a word only if a bare one would get no marks there. So with only `bei/ja-flor` remembered,
  `*bei/ja` is taught, and the compound keeps its marks. With `*guar/da` remembered, a file's
  `guar/da-*chu/va` is named on opening and holds in that file alone, though typing it teaches it.
- These teach nothing: a fixed join, a stress on a word such as `que`, and whatever is between the spaces
  around a marked sign, or around an invisible character that cuts a word.
- A last word that's left bare, though it's remembered as `tem/`, teaches nothing either, and `m` doesn't
  open a line for it alone. It gets `*tem` once that's remembered, or on opening if that's the file's latest.
- A word that she takes out of the list by hand is forgotten at the next verse or `m`, and a list that's
  missing is empty. Words that this run couldn't save yet are kept. Once they can be saved, those that
  she marked in a box win over the list's.

### Proposals
- Only `m` proposes breaks and stresses. A row that she adds in its box comes next in the round, if it
  needs marks.
- A word stays bare if its remembered breaks would leave a fixed join with no vowels to hold.
- The rules of spelling ignore capitals, apostrophes and how accents are stored, and take each part of a
  hyphenated word alone. An apostrophe stays with the letter before it.
  - The vowels are a, e, i, o, u and y, accented or not. `ch`, `lh` and `nh` are one consonant each, as
    are `qu`, `gu`, `qü` and `gü` before a vowel. `ç` isn't c, nor `ñ` n.
  - The last consonant between two vowels starts the next syllable. The last two do if they're b, c, d,
    f, g, p, t or v, and then l or r.
  - Neighboring vowels are split, except, from the left and two at most, `ão`, `ãe`, `õe`, and a vowel
    with a different, unaccented i, u or y after it. That one is still split off before `nh`, before an l,
    m, n, r or z that doesn't start the next syllable and isn't `rr`, or if it begins a final `iu`.
  - The stress is on the last syllable with an acute or a circumflex. Or else it's on the next to last,
    if the last has no tilde and the word ends in a, e, o, as, es, os, am, em or ens. Or else it's on the
    last. A grave or a diaeresis doesn't change an ending. An accent on a consonant counts, as in
    `Es/pa/*ña`.

### Corrections
- `c` refuses a numeral, as it does any word that would need retyping. An apostrophe before or after
  the word is no part of it, as in a verse.
- `c` corrects a line that has no count too, but not a piece of a word that an invisible character cuts.
- `c` keeps the closing `/` on a line's last word, but not that of a part that was passed over, as in
  `*dá-mo/`. A fixed join stays between the same two vowels, and the `+` of `sa/+u/*da/de` goes with its
  break if she gives `sau/*da/de`.
- `c` leaves a word as it is where the new marks would lose a fixed join, or run two words together at a
  makeshift apostrophe, as `al/*ma` would in `*minh´*al/ma`. The word's other places are corrected, and
  the screen gives the first such line's number, counting every row of the stanza.

### Picks
- If an edit pastes several rows, the pick goes to the first that has its syllables and stresses. A
  changed accent is a changed syllable.
- A verse that's retyped bare, on the screen or in the file, keeps its pick if the remembered words give
  it the same syllables and stresses. On opening, the marks that it gets count among the file's own.
- A saved reading shows only the last stress, so a pick outlasts a hand edit of an earlier one. A verse
  that's typed into the file between a picked verse and its reading costs that pick.
- In a file with no `= format: 2`, a reading is also a pick if it fits and isn't the one that the file's
  preferences give, since the oldest files keep their picks that way. A save adds that line.

### Files
- A stanza or a list of words that can't be read stops the program from starting, and it names the line at
  fault. The list of words is refused as a stanza, but only once it exists.
- Of two `= syllables` lines, the last wins.
- Saving asks first if something else has changed the file, and `q` asks about unsaved changes.
- After Ctrl-C or a signal, an unsaved stanza is written beside the remembered words, as
  `unsaved-….txt`. Whatever is still being typed comes last in it, with `#` before each row. A
  proposal that she hasn't touched is left out.
