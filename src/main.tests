// These tests run the real main on a simulated machine.
import extra/tui
import server/scenarios {
  HostProcess, becomes_true, read_file, run_command, set_disk_fault, start_command, write_file,
}
import ./helpers { below_header }

pub const words_file = "data/verso/words.txt"
pub const exile = "*On/de *can/ta o Sa/bi/*á;\n"

pub fn with_verso(scene: fn()) {
  scenarios.run(
    main,
    autostart: false,
    settings: ["XDG_DATA_HOME=data"],
    files: [("poem.txt", exile)],
    scene,
  )
}

pub fn screen(verso: HostProcess) -> Text {
  var pane = tui.Pane.new(80, 24, 0)
  _ = pane.push(verso.terminal_output().bytes)
  pane.frame(0).text()
}

// Types the keys, and waits for the screen to show the text.
pub fn press(verso: HostProcess, keys: Str, expected: Str) {
  verso.type_text(keys)
  _ = becomes_true(5s, () => screen(verso).contains(expected))
  expect screen(verso).contains(expected)
}

pub fn open(file: Str) -> HostProcess {
  verso = start_command(file, has_terminal: true)
  press(verso, "", "Stanza")
  verso
}

fn has_left_full_screen(verso: HostProcess) -> Bool {
  verso.terminal_output().contains("\x1b[?1049l")
}

pub fn quit(verso: HostProcess, keys: Str = "q") {
  verso.type_text(keys)
  expect verso.wait_for_exit(5s) == 0 and has_left_full_screen(verso)
}

pub fn verses_in(file: Str) -> List<Text> {
  below_header(read_file(file) else panic("it wasn't saved"))
}

// What the file holds that a run named as it ended.
fn rescued(verso: HostProcess) -> Text? {
  output = verso.terminal_output()
  path = try output.cut_text("the unsaved stanza is in ").1
  read_file(path.trim().trim_chars("\""))
}

test "the example in README.md runs as it's shown" with scenarios {
  with_verso(() => {
    write_file("poem.txt", "Minha terra tem palmeiras,\nOnde canta o Sabiá;\n")
    verso = open("poem.txt")
    press(verso, "m", "*Mi/nha *ter/ra *tem pal/*mei/ras,")
    expect screen(verso).contains("This would fit, at 7.")
    press(verso, "\r\r", "2 of 2 fit")
    quit(verso, "wq")
    expect read_file("poem.txt") == """
      = format: 2
      = syllables: 7
      *Mi/nha *ter/ra *tem pal/*mei/ras,
      = fits 7: Mi/nha /ter/ra /tem /pal/mei/(ras),
      *On/de *can/ta o Sa/bi/*á;
      = fits 7: On/de /can/ta ‿o /Sa/bi/á;

      """
  })
}

// Starting.

test "a file that isn't UTF-8 stops the program, and is left alone" with scenarios {
  file = each("poem.txt", words_file)
  latin_1: List<u8> = ['*', 'l', 0xe1]
  with_verso(() => {
    write_file(file, latin_1)
    result = run_command("poem.txt")
    expect result.exit_code == 1
      and result.stderr.contains(file)
      and result.stderr.contains("UTF-8")
    expect scenarios.read_file_bytes(file) == latin_1
  })
}

test "a file with a mistake is named, and left alone" with scenarios {
  file = each("poem.txt", words_file)
  with_verso(() => {
    write_file(file, "*mar\nma*r")
    result = run_command("poem.txt")
    expect result.exit_code == 1 and result.stderr.contains("{file}, line 2: Misplaced *")
    expect read_file(file) == "*mar\nma*r"
  })
}

test "the list of words can't be opened as a stanza" with scenarios {
  with_verso(() => {
    write_file(words_file, "*mar\n")
    result = run_command(each(words_file, "./{words_file}"))
    expect result.exit_code == 1 and result.stderr.contains("is the list of remembered words")
  })
}

test "it says so if there's no terminal" with scenarios {
  with_verso(() => {
    result = run_command("poem.txt")
    expect result.exit_code == 1 and result.stderr.contains("can't use the terminal")
  })
}

test "with only HOME set, the words are kept under it" with scenarios {
  scenarios.run(main, autostart: false, settings: ["HOME=poet"], () => {
    write_file("poem.txt", "*mar")
    quit(open("poem.txt"))
    expect read_file("poet/.local/share/verso/words.txt") == "*mar\n"
  })
}

test "with no folder for the words, it stops and names HOME" with scenarios {
  scenarios.run(main, autostart: false, () => {
    result = run_command("poem.txt")
    expect result.exit_code == 2 and result.stderr.contains("HOME")
  })
}

// Keys.

test "Alt-D in the input box doesn't delete the verse" with scenarios {
  with_verso(() => press(open("poem.txt"), "e\x1bd!\r", "✓  7  Onde canta o Sabiá;!"))
}

test "no key that's pressed with Alt closes the input box or changes the stanza" with scenarios {
  with_verso(() => {
    verso = open("poem.txt")
    press(verso, "e", "enter done")
    for key in "abcdefghijklmnopqrstuvwxyz ?\x7f\r".chars {
      verso.type_text("\x1b{key}")
      scenarios.wait(1s)
      shown = screen(verso)
      expect shown.contains("enter done") and not shown.contains("not saved")
    }
  })
}

test "a walk can be paused and stepped, and q ends it but not the program" with scenarios {
  with_verso(() => {
    write_file("poem.txt", "*Mi/nha *ter/ra *tem a *lá/gri/ma")
    verso = open("poem.txt")
    press(verso, "r", "r pause")
    expect screen(verso).contains("Counting: 1 of 7.")
    press(verso, "r", "r run")
    scenarios.wait(2s)
    expect screen(verso).contains("Counting: 1 of 7.")

    press(verso, " ".repeat(7), "Past the last stress, so still 7 of 7.")
    press(verso, " ", "Fits: 7 at the last stress.")
    press(verso, "q", "q quit")
    expect not screen(verso).contains("picked") and not screen(verso).contains("not saved")
    quit(verso)
  })
}

// Saving and quitting.

test "a stanza is saved with its reading, and comes back with its joins" with scenarios {
  with_verso(() => {
    verso = open("poem.txt")
    press(verso, "s", "(not saved)")
    press(verso, "w", "Saved")
    quit(verso)
    expect read_file("poem.txt") == """
      = format: 2
      = syllables: 7
      *On/de *can/ta |o Sa/bi/*á;
      = fits 7: On/de /can/ta /o /Sa/bi‿á;

      """
    press(open("poem.txt"), "", "separated by your ear")
  })
}

test "a file that was changed elsewhere is replaced only when she says so" with scenarios {
  with_verso(() => {
    verso = open("poem.txt")
    write_file("poem.txt", "outro verso")
    press(verso, "w", "changed by something else")
    expect read_file("poem.txt") == "outro verso"
    press(verso, "y", "Saved")
    expect read_file("poem.txt") is some(text) and text.contains(exile)
  })
}

test "a file that appears under a new stanza's name is left alone if she says so" with scenarios {
  with_verso(() => {
    verso = open("new.txt")
    write_file("new.txt", "outro verso")
    press(verso, "a*mar\r{each("w", "qy")}", "changed by something else")
    press(verso, "nq", "Save the stanza before you go?")
    expect read_file("new.txt") == "outro verso"
  })
}

test "a full disk is reported, and nothing is lost" with scenarios {
  with_verso(() => {
    verso = open("poem.txt")
    set_disk_fault(:full)
    press(verso, "a*mar\r", "The new words aren't saved")
    press(verso, "w", "Not saved:")
    press(verso, "q", "Save the stanza before you go?")
    press(verso, "y", "Not saved:")
    expect read_file("poem.txt") == exile

    set_disk_fault(:ok)
    press(verso, "w", "Saved")
    quit(verso)
    expect read_file(words_file) is some(words) and words.contains("*mar\n")
  })
}

test "whatever fails during a save, the file is the old one or the new one" with scenarios {
  with_verso(() => {
    verso = open("poem.txt")
    simulate(() => {
      verso.type_text("jw")
      scenarios.wait(5s)
    })

    saved = "= format: 2\n= syllables: 7\n*On/de *can/ta +o Sa/bi/*á;\n= fits 7: On/de /can/ta ‿o /Sa/bi/á;\n"
    expect read_file("poem.txt") is some(text) and (text == exile or text == saved)
  })
}

test "quitting asks about unsaved changes" with scenarios {
  answer = each("y", "n")
  with_verso(() => {
    verso = open("poem.txt")
    press(verso, "jq", "Save the stanza before you go?")
    quit(verso, answer)
    expect read_file("poem.txt") is some(text) and text.contains("+o") == (answer == "y")
  })
}

test "a verse is inserted above, and is saved on quitting only if she says so" with scenarios {
  (title, first) = ("# Título", "*Mi/nha *ter/ra *tem pal/*mei/ras")
  with_verso(() => {
    write_file("poem.txt", "{title}\n{first}\n")
    verso = open("poem.txt")
    press(verso, "iTem palmeiras minha terra\r", "› ✓  7  Tem palmeiras minha terra")
    expect screen(verso).contains("2 of 2 fit")

    press(verso, "q", "Save the stanza before you go?")
    press(verso, "\x1b", "q quit")
    expect screen(verso).contains("(not saved)") and read_file("poem.txt") == "{title}\n{first}\n"

    quit(verso, "qy")
    expect verses_in("poem.txt").filter(line => not line.starts_with("="))
      == [title, "*Tem pal/*mei/ras *mi/nha *ter/ra", first]
  })
}

// A run that's cut short.

test "Ctrl-C isn't a success" with scenarios {
  with_verso(() => {
    verso = open("poem.txt")
    verso.type_text("\x03")
    expect verso.wait_for_exit(5s) == 130
  })
}

test "the terminal is put back after SIGTERM" with scenarios {
  with_verso(() => {
    verso = open("poem.txt")
    verso.signal(:term)
    expect verso.wait_for_exit(10s) == 143 and has_left_full_screen(verso)
  })
}

test "unsaved changes outlive a hangup or Ctrl-C" with scenarios {
  is_hangup = each(true, false)
  with_verso(() => {
    verso = open("poem.txt")
    press(verso, "j", "(not saved)")
    if is_hangup { verso.signal(:hup) } else { verso.type_text("\x03") }
    expect verso.wait_for_exit(10s) == if is_hangup { 129 } else { 130 }

    expect rescued(verso) is some(text) and text.contains("*can/ta +o")
    expect read_file("poem.txt") == exile
  })
}

test "a verse that's still being typed outlives a hangup" with scenarios {
  with_verso(() => {
    verso = open("poem.txt")
    press(verso, "a*Mi/nha *ter/", "*Mi/nha *ter/")
    verso.signal(:hup)
    expect verso.wait_for_exit(10s) == 129
    expect rescued(verso) is some(text) and text.contains("*Mi/nha *ter/")
  })
}

test "however a run is cut short, what was typed is in a file that opens" with scenarios {
  draft = each("*mar", "ma*r", "= mar", "*mar\n\n*sol/")
  keys = each("a", "i", "e", "ja")
  is_signal = each(true, false)
  with_verso(() => {
    verso = open("poem.txt")
    press(verso, keys + draft, "enter done")
    if is_signal { verso.signal(:term) } else { verso.type_text("\x03") }
    expect verso.wait_for_exit(10s) == if is_signal { 143 } else { 130 }

    text = rescued(verso) else panic("nothing was kept")
    expect text.contains("Sa/bi/*á;") and draft.lines().all(row => text.contains(row))
    write_file("kept.txt", text)
    quit(open("kept.txt"))
  })
}

test "nothing is kept if nothing has changed" with scenarios {
  with_verso(() => {
    verso = open("poem.txt")
    verso.type_text("{each("", "a", "e", "jw")}\x03")
    expect verso.wait_for_exit(5s) == 130 and rescued(verso) is none
  })
}

test "a proposal that's cut short is kept only if she has typed in it, and as a note"
    with scenarios {
  added = each("", "!")
  with_verso(() => {
    write_file("poem.txt", "Vou cantar")
    verso = open("poem.txt")
    press(verso, "m{added}", "*Vou can/*tar{added}")
    verso.type_text("\x03")
    expect verso.wait_for_exit(5s) == 130
    kept = "= format: 2\n= syllables: 7\nVou cantar\n= needs marks\n# *Vou can/*tar!\n"
    expect rescued(verso) == if added == "" { none } else { some(kept) }
    expect read_file("poem.txt") == "Vou cantar" and read_file(words_file) is none
  })
}

test "a word that's still in the box of c outlives Ctrl-C, as a note" with scenarios {
  typed = each("", "*can/")
  with_verso(() => {
    verso = open("poem.txt")
    press(verso, "c{typed}", "enter done")
    verso.type_text("\x03")
    expect verso.wait_for_exit(5s) == 130
    expect rescued(verso)?.ends_with("\n# *can/\n") == if typed == "" { none } else { some(true) }
  })
}
