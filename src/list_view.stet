// The list of puzzles on the screen.
part of view

import ./listing { Listing, Row, Standing }

// The target has no border here, since the rows need all the width that they can get.
const list_columns = screen_columns - board.columns
const list_lines = screen_rows - 5

fn list_screen(app: App, listing: Listing) {
  ui.row(() => {
    ui.label("Your puzzles", style: bold)
    ui.spacer()
    total_stars(app)
  })

  with_save_warning(app, () => {})
  ui.row(height: :fixed(list_lines), () => {
    ui.column(width: :fixed(list_columns), () => scrolled_rows(listing))
    ui.canvas(draw: (edit frame) => board.draw_figure(edit frame, listing.selected_row().target))
  })

  ui.column(height: :fixed(1), () => quit_question(app))
  key_row([("Up/Down", "select"), ("PgUp/PgDn", "by ten"), ("Tab", "next with a star to win")])
  key_row([("Enter", "play"), ("Esc", "back"), ("?", "help"), ("q", "quit")])
}

// Keeps the selection in the middle, except near the ends of the list.
fn scrolled_rows(listing: Listing) {
  var lines = List<List<Run>>(), selected_line = 0
  for index, row in listing.rows {
    if index == listing.selected { selected_line = lines.size }
    lines.append(row_lines(row, is_selected: index == listing.selected))
  }

  first = max(0, min(selected_line - list_lines / 2, lines.size - list_lines))
  for line in lines[first..].first_items(list_lines) { ui.styled_text(line, wraps: false) }
}

// Whatever doesn't fit goes on a second line.
fn row_lines(row: Row, is_selected: Bool) -> List<List<Run>> {
  style = Style { reverse: is_selected }
  mark = if is_selected { ">" } else { " " }
  number = Run { text: "{mark}{"{row.number}".pad_start(2)} ", style }
  title = Run { text: row.title, style }

  // There's no room to line the stars up with those of a pair that's called out.
  score: List<Run> = [
    Run { text: " {stars_text(row.best_stars)} ", style: gold },
    Run { text: row.standing.label.pad_end(Standing.matched.label.size), style: Style {} },
  ]

  if room_after([number, title] + score) >= 0 { return [spread([number, title], score)] }
  if room_after([number, title]) >= 0 { return [[number, title], spread([], score)] }
  [[number], spread([], [title] + score)]
}

fn room_after(runs: [Run]) -> Int { list_columns - runs.sum(run => run.text.char_count()) }

fn spread(left: [Run], right: [Run]) -> List<Run> {
  left + [Run { text: "".pad_end(room_after(left + right)), style: Style {} }] + right
}
