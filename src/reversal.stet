// The way back from a stanza to the one before it. It holds only the rows that changed, since a
// copy of a long poem for each step would soon fill the memory.
import ./preferences { Preferences }
import ./stanza { Row, Stanza }

pub type Reversal {
  preferences: Preferences,
  size: Size,
  // Where any rows were added or removed. The rows from here on keep their distance from the end.
  pivot: Size,
  changed: Map<Int, Frozen<Row>>,
}

// Any pivot gives a right answer, and a good one gives a small one.
pub fn Reversal.new(earlier: Stanza, later: Stanza, pivot: Size) -> Reversal {
  claim result.leads(later, earlier)

  size = earlier.rows.size
  var changed = Map<Int, Frozen<Row>>()
  for at, row in earlier.rows {
    place = later_place(at, pivot, later.rows.size - size)
    is_kept = 0 <= place < later.rows.size and later.rows[place] == row
    if not is_kept { changed[at] = row }
  }

  Reversal { preferences: earlier.preferences, size, pivot, changed }
}

fn later_place(at: Size, pivot: Size, growth: Int) -> Int {
  if at < pivot { at } else { at + growth }
}

pub fn Reversal.applied_to(self, later: Stanza) -> Stanza {
  claim every earlier: Stanza {
    if @leads(later, earlier) { result == earlier }
  }

  rows = List.filled_by(@size, at => {
    @changed.get(at) else later.rows[later_place(at, @pivot, later.rows.size - @size)]
  })

  Stanza { preferences: @preferences, rows }
}

// Whether it says how to get from the later stanza to the earlier.
pub spec fn Reversal.leads(self, later: Stanza, earlier: Stanza) -> Bool {
  earlier.preferences == @preferences
    and earlier.rows.size == @size
    and every at, row in earlier.rows {
      place = if at < @pivot { at } else { at + later.rows.size - @size }
      if @changed.has(at) { @changed[at] == row } else { later.rows.get(place) == row }
    }
}
