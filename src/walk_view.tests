import system { FakeDisk, FakeLog }
import ./desk { Desk, down, left }
import ./samples { needs_backing_up }

with Fs, Disk, FileInfo, FileControl = FakeDisk.new(), Log = FakeLog.new()

test "space steps along the line, and backs up when the count fails" {
  var desk = Desk.new(needs_backing_up)
  desk.expect_after(" ", ["Counting: 1 of 7."])
  desk.expect_after("  ", ["Counting: 2 of 7.", "joined as you prefer"])
  desk.expect_after("    ", ["Only 5 of 7 at the last stress."])
  desk.expect_after(" ", ["Backed up", "separated for the count"])
  desk.expect_after(left, ["Only 5 of 7"])
}

test "a walk runs by itself until a reading fits" {
  var desk = Desk.new(needs_backing_up)
  _ = desk.press("r")
  for _ in 0..60 {
    desk.session.advance(beat)
    _ = desk.press("")
  }

  desk.expect_after("", ["Fits: 7", "keep this reading"])
  desk.expect_after(" ", ["no other reading fits"])
}

test "the reading that a walk finds can be kept" {
  var desk = Desk.new()
  desk.expect_after(" ".repeat(8), ["Fits: 7", "bi / á"])
  desk.expect_after(" ".repeat(5), ["That makes 8, one too many."])
  desk.expect_after(" ", ["Fits: 7", "bi ‿ á"])
  desk.expect_after("\r", ["› On/de /can/ta /o /Sa/bi‿á;"])
}

test "a walk keeps a fixed join, and stops counting at the last stress" {
  var desk = Desk.new("*On/de *can/ta o Sa/bi/*á se/")
  desk.expect_after("s{" ".repeat(5)}", ["Counting: 5 of 7.", "separated by your ear"])
  desk.expect_after(" ".repeat(3), ["That makes 8, one too many."])
  desk.expect_after("  ", ["Fits: 7", "ta  | o  / Sa / bi ‿ á  / se"])
  desk.expect_after(" ", ["no other reading fits"])
}

test "moving to another line ends a walk, and an unmarked line can't start one" {
  var desk = Desk.new()
  desk.expect_after(" {down}{down} ", ["can't be counted"])
  expect desk.app.mode is :browsing
}
