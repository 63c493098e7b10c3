// What the screen shows above the box during a round of proposals.
part of view

// It takes the room that the Count panel and the list of readings leave beside a box of one row.
const preview_height = 10

fn preview_panel(editor: Editor, draft: Draft, proposed: Set<Text>) {
  ui.panel("Proposal", height: :fixed(preview_height), padding: (1, 0), () => {
    ui.column(height: :at_most(3), () => ui.text(proposed_text(proposed)))
    ui.label(" ")
    rows = draft.rows() catch e {
      return ui.text("Enter would be refused. {e.reason}", style: failure)
    }

    for row in editor.entry(rows, draft.placement).rows {
      match row {
        :line(line) => line_preview(line, editor.stanza.preferences)
        :note(_) => ui.label("This row wouldn't be counted.", style: muted)
      }
    }
  })
}

fn proposed_text(words: Set<Text>) -> Text {
  if words.is_empty() { return "No word is proposed." }
  "Proposed from the spelling: {words.keys().join(", ")}"
}

fn line_preview(line: Line, preferences: Preferences) {
  found = line.scan(preferences)
  ui.text(forecast_text(line.verse, found), style: badge(found.verdict).1)
  if found.verdict.has_count() { ui.text(marked_reading(line.verse, found.reading)) }
}

fn forecast_text(verse: Verse, found: Scansion) -> Text {
  match found.verdict {
    :fits => "This would fit, at {found.count}."
    :too_long => "This would be too long, at {found.count}."
    :too_short => "This would be too short, at {found.count}."
    :needs_retyping => "This would need retyping. {retyping_text(verse)}"
    :needs_marks => "This would still need marks: {verse.unknown_words().join(", ")}"
    :needs_stress if verse.doubtful_word() is some(word) =>
      "This would need a stress, or a closing /, on \"{joined(word, "")}\"."
    :needs_stress => "This would need a stress."
  }
}
