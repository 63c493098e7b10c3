// The round of test/long_round.stet on 2,000 lines, which takes over a minute. Run it by `stet run`
// in an empty folder, with the built program's path in PROGRAM.
import ../test/long_round { mark_and_undo }

fn main() { mark_and_undo(2000) }
