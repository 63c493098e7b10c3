// The list of words as the real main keeps it: between runs, beside another run, and on a disk that
// fails.
import server/scenarios { read_file, set_disk_fault, write_file }
import ./main { exile, open, press, quit, screen, verses_in, with_verso, words_file }

const old_gathering = "*Vou reu/*nir *meus ir/*mãos"
const new_gathering = "*Vou re/u/*nir *meus ir/*mãos"
const bare_gathering = "Vou reunir meus irmãos"

// Opens a new file that holds `text`, saves it, and returns what's below the format and the length.
fn resaved(text: Str) -> List<Text> {
  write_file("other.txt", text)
  verso = open("other.txt")
  press(verso, "w", "Saved")
  quit(verso)
  verses_in("other.txt")
}

fn correct_elsewhere(word: Str) {
  other = open("elsewhere.txt")
  press(other, "c{word}\r", "0 lines changed.")
  quit(other)
}

// From one run to the next.

test "words are remembered for another stanza, even after a kill" with scenarios {
  with_verso(() => {
    verso = open("poem.txt")
    press(verso, "a*ho/je\r", "1 of 2 fit")
    verso.signal(:kill)
    press(open("new.txt"), "aO sabiá canta hoje\r", "✓  7  O sabiá canta hoje")
  })
}

test "learning a word keeps what she wrote in the list by hand" with scenarios {
  with_verso(() => {
    write_file(words_file, "*sol (conferir)\nsaudade\n")
    press(open("new.txt"), "a*mar\r", "0 of 1 fit")
    expect read_file(words_file) == "*sol (conferir)\nsaudade\n*mar\n"
  })
}

test "a word that's mended is remembered, though its line had those marks already" with scenarios {
  with_verso(() => {
    write_file("poem.txt", "Sau/*da/de, *quan/ta *sau/da/de")
    verso = open("poem.txt")
    press(verso, "e{"\x7f".repeat(10)}sau/*da/de\ra*Eu *te/nho *tan/ta saudade\rw", "Saved")
    quit(verso)
    expect verses_in("poem.txt")[2..]
      == ["*Eu *te/nho *tan/ta sau/*da/de", "= fits 7: Eu /te/nho /tan/ta /sau/da/(de)"]
    expect resaved("saudade")[0] == "sau/*da/de"

    write_file("third.txt", "*Sau/da/de, *quan/ta *sau/da/de")
    third = open("third.txt")
    press(third, "e\x15*Quan/ta *sau/da/de!\rw", "Saved")
    quit(third)
    expect resaved("saudade")[0] == "sau/*da/de"
  })
}

test "opening an older stanza leaves a correction that she made in the list" with scenarios {
  with_verso(() => {
    write_file("poem.txt", old_gathering)
    quit(open("poem.txt"))
    list = (read_file(words_file) else panic("there's no list")).replace("reu/*nir", "re/u/*nir")
    write_file(words_file, list)

    verso = open("poem.txt")
    shown = screen(verso)
    press(verso, "w", "Saved")
    quit(verso)
    expect read_file(words_file) == list and verses_in("poem.txt")[0] == old_gathering
    expect shown.contains("\"reunir\"") and shown.contains("Press c to settle it.")
    expect resaved(bare_gathering) == [new_gathering, "= fits 7: Vou /re/u/nir /meus /ir/mãos"]
  })
}

// Two runs at once.

test "runs that learn at the same time keep each other's words" with scenarios {
  with_verso(() => {
    (first, second) = (open("a.txt"), open("b.txt"))
    first.type_text("a*mar\r")
    second.type_text("a*sol\r")
    for verso in [first, second] { press(verso, "", "0 of 1 fit") }
    expect read_file(words_file) is some(words) and words.lines().sorted() == ["*mar", "*sol"]
  })
}

test "m takes a word from another run's correction" with scenarios {
  with_verso(() => {
    write_file("poem.txt", bare_gathering)
    verso = open("poem.txt")
    correct_elsewhere("re/u/*nir")
    press(verso, "m", "This would fit, at 7.")
    expect screen(verso).contains(new_gathering)
    expect screen(verso).contains("Proposed from the spelling: Vou, meus, irmãos")
  })
}

test "a verse that's added takes a word from another run's correction" with scenarios {
  with_verso(() => {
    write_file("poem.txt", "*Vou reu/*nir")
    verso = open("poem.txt")
    correct_elsewhere("re/u/*nir")
    press(verso, "aVou reunir *meus ir/*mãos\rw", "Saved")
    saved = verses_in("poem.txt")
    expect saved[0] == "*Vou reu/*nir" and saved[2] == new_gathering
  })
}

test "a proposal that's open gives what it showed, and leaves a correction" with scenarios {
  with_verso(() => {
    write_file("poem.txt", bare_gathering)
    verso = open("poem.txt")
    press(verso, "m", old_gathering)
    correct_elsewhere("re/u/*nir")
    press(verso, "\rw", "Saved")
    quit(verso)
    expect verses_in("poem.txt") == [old_gathering, "= too short 6: Vou /reu/nir /meus /ir/mãos"]
    expect resaved(bare_gathering)[0] == new_gathering
  })
}

// A list that can't be read or written.

test "a list that can't be read is named, and the words that are known are used" with scenarios {
  keys = each("m", "asabiá *sol\r")
  with_verso(() => {
    write_file("poem.txt", "{exile}reunir")
    verso = open("poem.txt")
    write_file(words_file, "ma*r")
    press(verso, keys, "Can't read the list of words: data/verso/words.txt")
    expect screen(verso).replace("\n", " ").contains("words.txt, line 1: Misplaced *")
    if keys == "m" {
      press(verso, "\x15sabiá reu/*nir *sol\r", "The new words aren't saved")
    }

    press(verso, "w", "Saved")
    expect verses_in("poem.txt").any(line => line.starts_with("sa/bi/*á"))
    expect read_file(words_file) == "ma*r"

    write_file(words_file, "re/u/*nir\n")
    quit(verso)
    expect read_file(words_file) == "re/u/*nir\n*sol\n"
  })
}

test "a file's words that couldn't be saved at first don't undo a later correction" with scenarios {
  with_verso(() => {
    write_file("poem.txt", old_gathering)
    set_disk_fault(:full)
    verso = open("poem.txt")
    press(verso, "", "The new words aren't saved")
    set_disk_fault(:ok)
    write_file(words_file, "re/u/*nir\n")
    quit(verso)
    expect read_file(words_file) == "re/u/*nir\nir/*mãos\n*meus\n*Vou\n"
  })
}

test "a correction on a full disk says both things, and is remembered later" with scenarios {
  with_verso(() => {
    verso = open("poem.txt")
    set_disk_fault(:full)
    press(verso, "csa/*biá\r", "1 line changed. The new words aren't saved")
    set_disk_fault(:ok)
    quit(verso, "qn")
    expect read_file(words_file) is some(words) and words.ends_with("sa/*biá\n")
  })
}

test "words that still can't be saved at the end are reported, as a failure" with scenarios {
  with_verso(() => {
    verso = open("poem.txt")
    set_disk_fault(:full)
    press(verso, "a*mar\r", "The new words aren't saved")
    verso.type_text("qn")
    expect verso.wait_for_exit(5s) == 1
    expect verso.terminal_output().contains("verso: The new words aren't saved: ")
  })
}
