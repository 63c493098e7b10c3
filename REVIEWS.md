# Reviews

## 2027-01-08, of 2e2319e

Tried on the built program, in a terminal: rounds with `m`, and `c` on capitals, quotes, fixed joins and a
closing `/`, with undo. Tabs, invisible characters and separately stored accents went through the box and
the file. So did a pasted poem. I saved through links, into a missing folder and over a file that another
run had changed, and tried Ctrl-C, a closed terminal, a 1 by 1 screen and bare poems of up to 8,816 lines.

In a test that isn't committed, 40,000 random runs mixed adding, `j`, `f`, `n`, `c` and `m` on text full of
apostrophes, hyphens and signs. No proposal was refused, every stanza read back the same, and every list of
words opened. I saw no panic and no altered word.

### Bugs, worst first

**1. A mistake that she has mended stays remembered, if its line has the word twice.**
- Input: with no remembered words, open a file that has `Sau/*da/de, *quan/ta *sau/da/de`. With `e`, mend
  the last word to `sau/*da/de`. Then add `*Eu *te/nho *tan/ta saudade` with `a`.
- Right answer: `sau/*da/de`, and the line fits at 7. NOTES.md says that the latest marks win, and that an
  edit teaches the marks that it changes. That's what happens if the first line is
  `*Meu *Deus, *quan/ta *sau/da/de`.
- What it did: the new line got `*sau/da/de`, which no verse had any longer, and was saved above
  `= too short 6: Eu /te/nho /tan/ta /sau/(da/de)`. Nothing warned her. After a restart, another stanza got
  the same wrong stress.

**2. Marking a long bare poem takes gigabytes of memory.**
- Input: a file of bare lines that differ from each other, as a real poem's do. Mine were
  `WORD de WORD o WORD`, with made-up words of two or three syllables, some common and most rare. Press `m`,
  and then Enter again and again.
- Right answer: some tens of megabytes. The longest of these files is under 300 KB, and opens in 9 MB.
- What it did: the resident memory grew with each Enter, as below. I stopped the last run, which was still
  growing by 5 MB a line, so I didn't see it run out. A run that's killed for lack of memory can't keep its
  unsaved stanza. The long poems in the tests repeat their lines.

  | Lines | Accepted | Memory |
  |-|-|-|
  | 1,000 | the whole round, about 650 | 208 MB |
  | 3,000 | the whole round, about 1,780 | 1.6 GB |
  | 8,816 | the first 500 | 2.6 GB |

**3. The list of words opens as a stanza if it doesn't exist yet.** This one is unlikely.
- Input: before any word is remembered, give the program the path of its `verso/words.txt`. Add
  `*On/de *can/ta o Sa/bi/*á;`, press `w`, and answer `y` to "The file was changed by something else".
- Right answer: a refusal at the start. NOTES.md says that the list of words can't be opened as a stanza.
- What it did: it saved the stanza over the list. The next run, on another file, stopped with
  `words.txt, line 4: Misplaced /`.

### For the owner to decide

These follow README.md and NOTES.md, or aren't ruled out there, but could hurt.

- **A `/` from the middle of one line settles the last word of another.** After
  `*Mi/nha *ter/ra tem/ pal/*mei/ras`, the line `*Tu/do *quan/to a *nos/sa *gen/te tem` is said to fit at 7,
  as `… /gen/(te /tem)`. Said aloud, it has at least 9. The help offers `tem/` as its example. Should such a
  line need a stress, as it does when it ends in a remembered `pa/ra`?
- **A pick that's waiting is lost by a save, without a word.** On `*On/de *can/ta o Sa/bi/*á;`, press `n`,
  try a length of 8, save and quit. Reopened and set back to 7, the line has no pick.
- **Two saved poems that are put in one file both take the last one's length.** With a poem of 7 above one
  of 10, nothing is said about the two `= syllables` lines. The next save drops the 7, and the picks that no
  longer fit.
- **A syllable with no vowel adds to the count.** In `*Meu *so/nho d’ a/*mor *vem`, the space makes `d` a word
  that needs marks. Once it's `d/’ a/*mor`, the line is said to fit at 7. With `d’a/*mor` it's 6.
- **A word joiner (U+2060) splits a word unseen.** With one after the `pa` of `palavra`, `m` proposes two
  stressed words, and Enter remembers `*pa` and `*la/vra`. A soft hyphen there would need retyping.
- **If a proposal has a word twice and she corrects only the first, the other is remembered.** Accepting
  `Re/u/*nir, reu/*nir` gives `reu/*nir` to the poem's other bare lines.

## 2027-01-08, of 8122cde

The code is as it was for the review above, so its three bugs stand. I looked elsewhere, all on the built
program in a terminal:
- **Files:** hand edits of `words.txt` and of a saved stanza, two runs at once, a stanza cut short, and a
  rescued one reopened. Also CRLF, pipes, devices, odd names, a linked list of words and a linked folder.
- **Keys:** Ctrl-Z with `fg`, a kill or a closed terminal while suspended, SIGQUIT, a paste with no box
  open, control characters in a note, and stepping back past the start.
- **Size:** 8,816 marked lines that differ, opened and pasted, a list of 122,000 words, and `m` on one line
  of 15,000 characters. Opening, entering and saving each took under a second.
- **At random:** 600 runs of 80 actions, which mixed joins, picks, walks, preferences, edits, rounds, undo
  and resizing. Each was saved, reopened and saved again. I saw no panic, no lost pick and no miscount.

### Bugs, worst first

**4. A correction made by hand in `words.txt` is undone by just opening an older stanza.**
- Input: with no remembered words, open a file that has `*Vou reu/*nir *meus ir/*mãos`, and quit. In
  `words.txt`, change the line `reu/*nir` to `re/u/*nir`. Open that file again, and quit at once. Then open
  another that has the bare `Vou reunir meus irmãos`, and save.
- Right answer: `re/u/*nir`, and the line fits at 7. README.md says that she can edit the list by hand.
  NOTES.md says that the latest marks win, and that a file teaches only marks that the program has never
  seen. She does get that answer if she doesn't reopen the older stanza, or if she leaves the wrong line
  in the list and adds hers below it.
- What it did: reopening the older stanza put `reu/*nir` back at the end of the list, with no message. The
  new line was saved as `*Vou reu/*nir *meus ir/*mãos`, above `= too short 6: Vou /reu/nir /meus /ir/mãos`.

**5. With two stanzas open, a word that's corrected in one is ignored in the other, and then overridden.**
- Input: with no remembered words, open `a.txt`, which has the bare `Vou reunir meus irmãos`. In a second
  terminal open `b.txt`, press `c`, enter `re/u/*nir`, and quit. Back in the first, press `m` and Enter.
- Right answer: the box has `re/u/*nir`, and the line fits at 7, as it does if `a.txt` is opened afterwards.
  README.md says that a marked word is remembered "in this stanza or another", and rule 14 of NOTES.md
  says that a proposal never overrides a remembered word.
- What it did: it proposed `reu/*nir` from the spelling, and called the line too short at 6. Enter added
  that to `words.txt` after her correction, so a third stanza, opened later, got `reu/*nir` too.
- It also happens without `m`. If `a.txt` has `*Vou reu/*nir` instead, then adding
  `Vou reunir *meus ir/*mãos` after the correction gives `reu/*nir` and "too short 6". The list keeps her
  correction in that case.

### For the owner to decide

- **A `#` line in `words.txt` isn't a note, though it is in a stanza.** With `# errado: reu/*nir` below
  `re/u/*nir`, a bare `reunir` gets `reu/*nir`.
- **A Roman numeral is counted as it's spelled.** After `m` and Enter, `No reino de Pedro I` fits at 7, with
  `*I`. Said aloud, as "Primeiro", it has 8. `XIX` is proposed as one syllable. A digit there would need
  retyping.
- **A verse that's typed into the file, right below a picked one, costs that pick.** It comes between the
  verse and its `= fits` and `= picked` lines. The file opens, and the next save drops the pick.
- **The program won't start if `words.txt` is a link to another folder,** as it might be for a list that's
  shared between computers. The message tells her to change `package.stet`. Linking the whole `verso`
  folder works.
