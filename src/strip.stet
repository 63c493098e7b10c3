// Draws one line spread out, with its count above, and its stresses and the cursor below:
//
//     1    2     3     4         5     6    7
//     On / de  / can / ta  ‿ o  / Sa / bi / á;
//     ●          ●         ▲                ●
import unicode { display_width }
import extra/tui { Frame, Style }
import ./meter { Choice }
import ./scansion { counted_syllables, poetic_syllables }
import ./verse { Verse }

pub const height = 3

pub type Cursor = junction(Size) | syllable(Size)

const cursor_style = Style { color: :yellow, bold: true }
const muted = Style { dim: true }

type Piece { column: Int, row: Int, text: Text, style: Style }

type Strip { pieces: List<Piece> = [], width: Int = 0, cursor_column: Int = 0 }

// The sign before a syllable. `chosen` is none where a walk hasn't arrived yet.
table sign(fixed: Choice?, chosen: Choice?) -> (Str, Style) {
  some(:join)     | _               => ("+", Style { color: :magenta, bold: true })
  some(:separate) | _               => ("|", Style { color: :magenta, bold: true })
  none            | some(:join)     => ("‿", Style { color: :cyan, bold: true })
  none            | some(:separate) => ("/", muted)
  none            | none            => ("·", muted)
}

// Adds text to the middle row.
fn Strip.add(edit self, text: Str, style: Style = Style {}) {
  claim @numbers() == (old self).numbers()

  @annotate(1, text, style)
  @width += display_width(text)
}

// Puts text above or below whatever is added next.
fn Strip.annotate(edit self, row: Int, text: Str, style: Style) {
  claim @numbers()
    == if row == 0 { (old self).numbers() + [text.bytes] } else { (old self).numbers() }

  @pieces.push(Piece { column: @width, row, text, style })
}

fn Strip.point(edit self) {
  claim @numbers() == (old self).numbers()

  @annotate(2, "▲", cursor_style)
  @cursor_column = @width
}

spec fn Strip.numbers(self) -> [[u8]] {
  @pieces.filter(piece => piece.row == 0).map(piece => piece.text.bytes)
}

spec fn counting_to(count: Int) -> [[u8]] {
  range_list(1, count + 1).map(number => signed_decimal(number))
}

fn lay_out(verse: Verse, reading: [Choice], length: Int, cursor: Cursor?) -> Strip {
  // The top row counts from 1 to the reading's count, and no further.
  claim result.numbers() == counting_to(poetic_syllables(verse, reading))

  counted = counted_syllables(verse)
  var strip = Strip {}, count = 0
  for at, syllable in verse.syllables {
    invariant count == reading.first_items(min(at, counted)).count(choice => choice is :separate)
    invariant strip.numbers() == counting_to(count)

    strip.add(syllable.lead.replace("\t", " "))
    if at > 0 {
      strip.add(" ")
      if cursor == Cursor.junction(at) { strip.point() }
      (text, style) = sign(syllable.fixed, reading.get(at))
      strip.add("{text} ", style)
    }

    prove counting_to(count + 1) == counting_to(count) + [signed_decimal(count + 1)]
    is_counted = at < counted and at < reading.size
    if is_counted and reading[at] is :separate {
      count += 1
      strip.annotate(0, "{count}", Style { color: if count > length { :red } else { :green } })
    }

    if syllable.stress is :stressed { strip.annotate(2, "●", muted) }
    if cursor == Cursor.syllable(at) { strip.point() }
    strip.add(syllable.letters, Style {
      bold: is_counted and syllable.stress is :stressed,
      dim: not is_counted,
    })
  }

  strip.add(verse.tail)
  strip
}

// The reading may be only the start of one. A line that's too wide scrolls to show the cursor.
pub fn draw(edit frame: Frame, verse: Verse, reading: [Choice], length: Int, cursor: Cursor?) {
  strip = lay_out(verse, reading, length, cursor)
  hidden = max(strip.width - frame.columns, 0)
  scroll = (strip.cursor_column - frame.columns / 2).clamp(0, hidden)
  for piece in strip.pieces {
    frame.put(piece.column - scroll, piece.row, piece.text, piece.style)
  }

  if scroll > 0 { frame.put(0, 1, "…", muted) }
  if scroll < hidden { frame.put(frame.columns - 1, 1, "…", muted) }
}
