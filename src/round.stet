// A round of proposals, which opens each line that needs marks in turn. A proposal is only a draft,
// so the editor learns nothing of it until the poet enters it.
part of app

// `waiting` has the rows that the round has yet to look at, in order.
pub data Offer { proposal: Proposal, waiting: List<Size> }

pub fn App.start_round(edit self, places: Places) {
  // The remembered words are read again, but none is taught.
  claim @editor.is_same_but_for_cursor_and_list(old @editor)
  claim Places.add_words never called

  @editor.words.reread(places) catch e { @notice = e.message }
  size = @editor.stanza.rows.size
  if not @offer_first(List.filled_by(size, step => (@editor.selected + step) % size)) {
    @notice = "No line needs marks."
  }
}

// Opens the first of these rows that needs marks. Returns false if none does.
fn App.offer_first(edit self, rows: [Size]) -> Bool {
  claim @editor.is_same_but_for_cursor(old @editor)
  claim if result { @mode is :typing(_) } else { identical(self, old self) }

  for at, row in rows {
    proposal = @editor.proposal(row) else continue
    @editor.select(row)
    @mode = :typing(Draft {
      placement: :instead,
      text: proposal.verse.marked(),
      offer: Offer { proposal, waiting: rows[at + 1..] },
    })

    return true
  }

  false
}

// What's waiting once the entered rows have replaced the offered one. Any that she added come next.
fn Offer.waiting_after(self, offered: Size, entered: [Row]) -> List<Size> {
  own = entered.find_where(row => {
    row is :line(line) and line.verse.plain() == @proposal.verse.plain()
  }) else 0

  var added: List<Size> = List.filled_by(entered.size, at => offered + at)
  _ = added.remove(own)
  added + @waiting.map(row => if row > offered { row + added.size } else { row })
}
