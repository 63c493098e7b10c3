// These tests run the real main on a simulated machine.
import extra/tui
import server/scenarios {
  HostProcess, becomes_true, read_file, run_command, set_disk_fault, start_command, write_file,
}
import ./helpers { below_header }

const words_file = "data/verso/words.txt"
const exile = "*On/de *can/ta o Sa/bi/*á;\n"

fn with_verso(scene: fn()) {
  scenarios.run(
    main,
    autostart: false,
    settings: ["XDG_DATA_HOME=data"],
    files: [("poem.txt", exile)],
    scene,
  )
}

fn screen(verso: HostProcess) -> Text {
  var pane = tui.Pane.new(80, 24, 0)
  _ = pane.push(verso.terminal_output().bytes)
  pane.frame(0).text()
}

// Types the keys, and waits for the screen to show the text.
fn press(verso: HostProcess, keys: Str, expected: Str) {
  verso.type_text(keys)
  _ = becomes_true(5s, () => screen(verso).contains(expected))
  expect screen(verso).contains(expected)
}

fn open(file: Str) -> HostProcess {
  verso = start_command(file, has_terminal: true)
  press(verso, "", "Stanza")
  verso
}

fn has_left_full_screen(verso: HostProcess) -> Bool {
  verso.terminal_output().contains("\x1b[?1049l")
}

fn quit(verso: HostProcess, keys: Str = "q") {
  verso.type_text(keys)
  expect verso.wait_for_exit(5s) == 0 and has_left_full_screen(verso)
}

test "a stanza is saved with its reading, and comes back with its joins" with scenarios {
  with_verso(() => {
    verso = open("poem.txt")
    press(verso, "s", "(not saved)")
    press(verso, "w", "Saved")
    quit(verso)
    expect read_file("poem.txt") == """
      = format: 2
      = syllables: 7
      *On/de *can/ta |o Sa/bi/*á;
      = fits 7: On/de /can/ta /o /Sa/bi‿á;

      """
    press(open("poem.txt"), "", "separated by your ear")
  })
}

test "words are remembered for another stanza, even after a kill" with scenarios {
  with_verso(() => {
    verso = open("poem.txt")
    press(verso, "a*ho/je\r", "1 of 2 fit")
    verso.signal(:kill)
    press(open("new.txt"), "aO sabiá canta hoje\r", "✓  7  O sabiá canta hoje")
  })
}

test "learning a word keeps what she wrote in the list by hand" with scenarios {
  with_verso(() => {
    write_file(words_file, "*sol (conferir)\nsaudade\n")
    press(open("new.txt"), "a*mar\r", "0 of 1 fit")
    expect read_file(words_file) == "*sol (conferir)\nsaudade\n*mar\n"
  })
}

test "runs that learn at the same time keep each other's words" with scenarios {
  with_verso(() => {
    (first, second) = (open("a.txt"), open("b.txt"))
    first.type_text("a*mar\r")
    second.type_text("a*sol\r")
    for verso in [first, second] { press(verso, "", "0 of 1 fit") }
    expect read_file(words_file) is some(words) and words.lines().sorted() == ["*mar", "*sol"]
  })
}

test "a file that was changed elsewhere is replaced only when she says so" with scenarios {
  with_verso(() => {
    verso = open("poem.txt")
    write_file("poem.txt", "outro verso")
    press(verso, "w", "changed by something else")
    expect read_file("poem.txt") == "outro verso"
    press(verso, "y", "Saved")
    expect read_file("poem.txt") is some(text) and text.contains(exile)
  })
}

test "a file that appears under a new stanza's name is left alone if she says so" with scenarios {
  with_verso(() => {
    verso = open("new.txt")
    write_file("new.txt", "outro verso")
    press(verso, "a*mar\r{each("w", "qy")}", "changed by something else")
    press(verso, "nq", "Save the stanza before you go?")
    expect read_file("new.txt") == "outro verso"
  })
}

test "a file that isn't UTF-8 stops the program, and is left alone" with scenarios {
  file = each("poem.txt", words_file)
  latin_1: List<u8> = ['*', 'l', 0xe1]
  with_verso(() => {
    write_file(file, latin_1)
    result = run_command("poem.txt")
    expect result.exit_code == 1
      and result.stderr.contains(file)
      and result.stderr.contains("UTF-8")
    expect scenarios.read_file_bytes(file) == latin_1
  })
}

test "a full disk is reported, and nothing is lost" with scenarios {
  with_verso(() => {
    verso = open("poem.txt")
    set_disk_fault(:full)
    press(verso, "a*mar\r", "The new words aren't saved")
    press(verso, "w", "Not saved:")
    press(verso, "q", "Save the stanza before you go?")
    press(verso, "y", "Not saved:")
    expect read_file("poem.txt") == exile

    set_disk_fault(:ok)
    press(verso, "w", "Saved")
    quit(verso)
    expect read_file(words_file) is some(words) and words.contains("*mar\n")
  })
}

test "a file with a mistake is named, and left alone" with scenarios {
  file = each("poem.txt", words_file)
  with_verso(() => {
    write_file(file, "*mar\nma*r")
    result = run_command("poem.txt")
    expect result.exit_code == 1 and result.stderr.contains("{file}, line 2: Misplaced *")
    expect read_file(file) == "*mar\nma*r"
  })
}

test "the list of words can't be opened as a stanza" with scenarios {
  with_verso(() => {
    write_file(words_file, "*mar\n")
    result = run_command(each(words_file, "./{words_file}"))
    expect result.exit_code == 1 and result.stderr.contains("is the list of remembered words")
  })
}

test "Ctrl-C isn't a success" with scenarios {
  with_verso(() => {
    verso = open("poem.txt")
    verso.type_text("\x03")
    expect verso.wait_for_exit(5s) == 130
  })
}

test "the terminal is put back after SIGTERM" with scenarios {
  with_verso(() => {
    verso = open("poem.txt")
    verso.signal(:term)
    expect verso.wait_for_exit(10s) == 143 and has_left_full_screen(verso)
  })
}

test "it says so if there's no terminal" with scenarios {
  with_verso(() => {
    result = run_command("poem.txt")
    expect result.exit_code == 1 and result.stderr.contains("can't use the terminal")
  })
}

test "quitting asks about unsaved changes" with scenarios {
  answer = each("y", "n")
  with_verso(() => {
    verso = open("poem.txt")
    press(verso, "jq", "Save the stanza before you go?")
    quit(verso, answer)
    expect read_file("poem.txt") is some(text) and text.contains("+o") == (answer == "y")
  })
}

// What the file holds that a run named as it ended.
fn rescued(verso: HostProcess) -> Text? {
  output = verso.terminal_output()
  path = try output.cut_text("the unsaved stanza is in ").1
  read_file(path.trim().trim_chars("\""))
}

test "a verse that's still being typed outlives a hangup" with scenarios {
  with_verso(() => {
    verso = open("poem.txt")
    press(verso, "a*Mi/nha *ter/", "*Mi/nha *ter/")
    verso.signal(:hup)
    expect verso.wait_for_exit(10s) == 129
    expect rescued(verso) is some(text) and text.contains("*Mi/nha *ter/")
  })
}

test "however a run is cut short, what was typed is in a file that opens" with scenarios {
  draft = each("*mar", "ma*r", "= mar", "*mar\n\n*sol/")
  keys = each("a", "i", "e", "ja")
  is_signal = each(true, false)
  with_verso(() => {
    verso = open("poem.txt")
    press(verso, keys + draft, "enter done")
    if is_signal { verso.signal(:term) } else { verso.type_text("\x03") }
    expect verso.wait_for_exit(10s) == if is_signal { 143 } else { 130 }

    text = rescued(verso) else panic("nothing was kept")
    expect text.contains("Sa/bi/*á;") and draft.lines().all(row => text.contains(row))
    write_file("kept.txt", text)
    quit(open("kept.txt"))
  })
}

test "nothing is kept if nothing has changed" with scenarios {
  with_verso(() => {
    verso = open("poem.txt")
    verso.type_text("{each("", "a", "e", "jw")}\x03")
    expect verso.wait_for_exit(5s) == 130 and rescued(verso) is none
  })
}

test "a proposal that's cut short is kept only if she has typed in it, and as a note"
    with scenarios {
  added = each("", "!")
  with_verso(() => {
    write_file("poem.txt", "Vou cantar")
    verso = open("poem.txt")
    press(verso, "m{added}", "*Vou can/*tar{added}")
    verso.type_text("\x03")
    expect verso.wait_for_exit(5s) == 130
    kept = "= format: 2\n= syllables: 7\nVou cantar\n= needs marks\n# *Vou can/*tar!\n"
    expect rescued(verso) == if added == "" { none } else { some(kept) }
    expect read_file("poem.txt") == "Vou cantar" and read_file(words_file) is none
  })
}

test "unsaved changes outlive a hangup or Ctrl-C" with scenarios {
  is_hangup = each(true, false)
  with_verso(() => {
    verso = open("poem.txt")
    press(verso, "j", "(not saved)")
    if is_hangup { verso.signal(:hup) } else { verso.type_text("\x03") }
    expect verso.wait_for_exit(10s) == if is_hangup { 129 } else { 130 }

    expect rescued(verso) is some(text) and text.contains("*can/ta +o")
    expect read_file("poem.txt") == exile
  })
}

test "whatever fails during a save, the file is the old one or the new one" with scenarios {
  with_verso(() => {
    verso = open("poem.txt")
    simulate(() => {
      verso.type_text("jw")
      scenarios.wait(5s)
    })

    saved = "= format: 2\n= syllables: 7\n*On/de *can/ta +o Sa/bi/*á;\n= fits 7: On/de /can/ta ‿o /Sa/bi/á;\n"
    expect read_file("poem.txt") is some(text) and (text == exile or text == saved)
  })
}

test "Alt-D in the input box doesn't delete the verse" with scenarios {
  with_verso(() => press(open("poem.txt"), "e\x1bd!\r", "✓  7  Onde canta o Sabiá;!"))
}

test "no key that's pressed with Alt closes the input box or changes the stanza" with scenarios {
  with_verso(() => {
    verso = open("poem.txt")
    press(verso, "e", "enter done")
    for key in "abcdefghijklmnopqrstuvwxyz ?\x7f\r".chars {
      verso.type_text("\x1b{key}")
      scenarios.wait(1s)
      shown = screen(verso)
      expect shown.contains("enter done") and not shown.contains("not saved")
    }
  })
}

test "a word that's still in the box of c outlives Ctrl-C, as a note" with scenarios {
  typed = each("", "*can/")
  with_verso(() => {
    verso = open("poem.txt")
    press(verso, "c{typed}", "enter done")
    verso.type_text("\x03")
    expect verso.wait_for_exit(5s) == 130
    expect rescued(verso)?.ends_with("\n# *can/\n") == if typed == "" { none } else { some(true) }
  })
}

test "a correction on a full disk says both things, and is remembered later" with scenarios {
  with_verso(() => {
    verso = open("poem.txt")
    set_disk_fault(:full)
    press(verso, "csa/*biá\r", "1 line changed. The new words aren't saved")
    set_disk_fault(:ok)
    quit(verso, "qn")
    expect read_file(words_file) is some(words) and words.ends_with("sa/*biá\n")
  })
}

// Opens a new file that holds `text`, saves it, and returns what's below the format and the length.
fn resaved(text: Str) -> List<Text> {
  write_file("other.txt", text)
  verso = open("other.txt")
  press(verso, "w", "Saved")
  quit(verso)
  verses_in("other.txt")
}

fn verses_in(file: Str) -> List<Text> {
  below_header(read_file(file) else panic("it wasn't saved"))
}

test "a word that's mended is remembered, though its line had those marks already" with scenarios {
  with_verso(() => {
    write_file("poem.txt", "Sau/*da/de, *quan/ta *sau/da/de")
    verso = open("poem.txt")
    press(verso, "e{"\x7f".repeat(10)}sau/*da/de\ra*Eu *te/nho *tan/ta saudade\rw", "Saved")
    quit(verso)
    expect verses_in("poem.txt")[2..]
      == ["*Eu *te/nho *tan/ta sau/*da/de", "= fits 7: Eu /te/nho /tan/ta /sau/da/(de)"]
    expect resaved("saudade")[0] == "sau/*da/de"

    write_file("third.txt", "*Sau/da/de, *quan/ta *sau/da/de")
    third = open("third.txt")
    press(third, "e\x15*Quan/ta *sau/da/de!\rw", "Saved")
    quit(third)
    expect resaved("saudade")[0] == "sau/*da/de"
  })
}

const old_gathering = "*Vou reu/*nir *meus ir/*mãos"
const new_gathering = "*Vou re/u/*nir *meus ir/*mãos"
const bare_gathering = "Vou reunir meus irmãos"

test "opening an older stanza leaves a correction that she made in the list" with scenarios {
  with_verso(() => {
    write_file("poem.txt", old_gathering)
    quit(open("poem.txt"))
    list = (read_file(words_file) else panic("there's no list")).replace("reu/*nir", "re/u/*nir")
    write_file(words_file, list)

    verso = open("poem.txt")
    shown = screen(verso)
    press(verso, "w", "Saved")
    quit(verso)
    expect read_file(words_file) == list and verses_in("poem.txt")[0] == old_gathering
    expect shown.contains("\"reunir\"") and shown.contains("Press c to settle it.")
    expect resaved(bare_gathering) == [new_gathering, "= fits 7: Vou /re/u/nir /meus /ir/mãos"]
  })
}

test "a file's words that couldn't be saved at first don't undo a later correction" with scenarios {
  with_verso(() => {
    write_file("poem.txt", old_gathering)
    set_disk_fault(:full)
    verso = open("poem.txt")
    press(verso, "", "The new words aren't saved")
    set_disk_fault(:ok)
    write_file(words_file, "re/u/*nir\n")
    quit(verso)
    expect read_file(words_file) == "re/u/*nir\nir/*mãos\n*meus\n*Vou\n"
  })
}

fn correct_elsewhere(word: Str) {
  other = open("elsewhere.txt")
  press(other, "c{word}\r", "0 lines changed.")
  quit(other)
}

test "m takes a word from another run's correction" with scenarios {
  with_verso(() => {
    write_file("poem.txt", bare_gathering)
    verso = open("poem.txt")
    correct_elsewhere("re/u/*nir")
    press(verso, "m", "This would fit, at 7.")
    expect screen(verso).contains(new_gathering)
    expect screen(verso).contains("Proposed from the spelling: Vou, meus, irmãos")
  })
}

test "a verse that's added takes a word from another run's correction" with scenarios {
  with_verso(() => {
    write_file("poem.txt", "*Vou reu/*nir")
    verso = open("poem.txt")
    correct_elsewhere("re/u/*nir")
    press(verso, "aVou reunir *meus ir/*mãos\rw", "Saved")
    saved = verses_in("poem.txt")
    expect saved[0] == "*Vou reu/*nir" and saved[2] == new_gathering
  })
}

test "a proposal that's open gives what it showed, and leaves a correction" with scenarios {
  with_verso(() => {
    write_file("poem.txt", bare_gathering)
    verso = open("poem.txt")
    press(verso, "m", old_gathering)
    correct_elsewhere("re/u/*nir")
    press(verso, "\rw", "Saved")
    quit(verso)
    expect verses_in("poem.txt") == [old_gathering, "= too short 6: Vou /reu/nir /meus /ir/mãos"]
    expect resaved(bare_gathering)[0] == new_gathering
  })
}

test "a list that can't be read is named, and the words that are known are used" with scenarios {
  keys = each("m", "asabiá *sol\r")
  with_verso(() => {
    write_file("poem.txt", "{exile}reunir")
    verso = open("poem.txt")
    write_file(words_file, "ma*r")
    press(verso, keys, "Can't read the list of words: data/verso/words.txt")
    expect screen(verso).replace("\n", " ").contains("words.txt, line 1: Misplaced *")
    if keys == "m" {
      press(verso, "\x15sabiá reu/*nir *sol\r", "The new words aren't saved")
    }

    press(verso, "w", "Saved")
    expect verses_in("poem.txt").any(line => line.starts_with("sa/bi/*á"))
    expect read_file(words_file) == "ma*r"

    write_file(words_file, "re/u/*nir\n")
    quit(verso)
    expect read_file(words_file) == "re/u/*nir\n*sol\n"
  })
}

test "a verse is inserted above, and is saved on quitting only if she says so" with scenarios {
  (title, first) = ("# Título", "*Mi/nha *ter/ra *tem pal/*mei/ras")
  with_verso(() => {
    write_file("poem.txt", "{title}\n{first}\n")
    verso = open("poem.txt")
    press(verso, "iTem palmeiras minha terra\r", "› ✓  7  Tem palmeiras minha terra")
    expect screen(verso).contains("2 of 2 fit")

    press(verso, "q", "Save the stanza before you go?")
    press(verso, "\x1b", "q quit")
    expect screen(verso).contains("(not saved)") and read_file("poem.txt") == "{title}\n{first}\n"

    quit(verso, "qy")
    expect verses_in("poem.txt").filter(line => not line.starts_with("="))
      == [title, "*Tem pal/*mei/ras *mi/nha *ter/ra", first]
  })
}

test "a walk can be paused and stepped, and q ends it but not the program" with scenarios {
  with_verso(() => {
    write_file("poem.txt", "*Mi/nha *ter/ra *tem a *lá/gri/ma")
    verso = open("poem.txt")
    press(verso, "r", "r pause")
    expect screen(verso).contains("Counting: 1 of 7.")
    press(verso, "r", "r run")
    scenarios.wait(2s)
    expect screen(verso).contains("Counting: 1 of 7.")

    press(verso, " ".repeat(7), "Past the last stress, so still 7 of 7.")
    press(verso, " ", "Fits: 7 at the last stress.")
    press(verso, "q", "q quit")
    expect not screen(verso).contains("picked") and not screen(verso).contains("not saved")
    quit(verso)
  })
}

test "with only HOME set, the words are kept under it" with scenarios {
  scenarios.run(main, autostart: false, settings: ["HOME=poet"], () => {
    write_file("poem.txt", "*mar")
    quit(open("poem.txt"))
    expect read_file("poet/.local/share/verso/words.txt") == "*mar\n"
  })
}

test "with no folder for the words, it stops and names HOME" with scenarios {
  scenarios.run(main, autostart: false, () => {
    result = run_command("poem.txt")
    expect result.exit_code == 2 and result.stderr.contains("HOME")
  })
}

test "words that still can't be saved at the end are reported, as a failure" with scenarios {
  with_verso(() => {
    verso = open("poem.txt")
    set_disk_fault(:full)
    press(verso, "a*mar\r", "The new words aren't saved")
    verso.type_text("qn")
    expect verso.wait_for_exit(5s) == 1
    expect verso.terminal_output().contains("verso: The new words aren't saved: ")
  })
}
