// Helpers for tests that look at the two boards as a player does, with their styles.
import extra/term_ui as ui
import extra/tui { Style }
import ./app { App }
import ./board { Tile }
import ./drawings { drawn_game }
import ./figure
import ./view

pub type Screen { pub readonly lines: List<Text>, cells: List<List<(Char, Style)>> }

pub table Panel | title: Str {
  work          | "Your clay"
  target        | "Target"
}

pub fn drawn_app(drawing: Str, moves: Str = "") -> App { App { game: drawn_game(drawing, moves) } }

// Types the keys on the smallest terminal that README.md allows.
pub fn look(edit app: App, keys: Str = "") -> Screen {
  var session = ui.Session.new((74, 23))
  session.send_keys(keys)
  frame = session.render((edit provider) => with ui.View = edit provider { view.show(edit app) })
  Screen {
    lines: frame.text().lines().map(line => copy line),
    cells: frame.runs().map(runs => {
      var row = runs.flat_map(run => run.text.char_list().map(char => (char, run.style)))
      row.grow_to(74, (' ', Style {}))  // The runs leave out the blanks at the end of a row.
      row
    }),
  }
}

fn Screen.tile_at(self, column: Int, row: Int) -> Tile {
  ((left, style), (right, right_style)) = (@cells[row][column], @cells[row][column + 1])
  expect right_style == style
  Tile { text: "{left}{right}", style }
}

// Returns the first row that has `marker`, and what's before `text` in it.
fn Screen.find(self, text: Str, marker: Str) -> (Text, Int) {
  row = @lines.find_where(line => line.contains(marker)) else panic("{marker} isn't on the screen")
  (before, some(_)) = @lines[row].cut_text(text) else panic("{text} isn't beside {marker}")
  (before, row)
}

// The tiles inside this panel, in the order of `figure.squares`.
pub fn Screen.board(self, panel: Panel) -> List<Tile> {
  (before, top) = @find(panel.title, marker: "╭")
  left = before.char_list().find_last_where(char => char == '╭') else panic("it has no corner")
  figure.squares.map(square => @tile_at(left + 1 + 2 * square.column, top + 1 + square.row))
}

// The tiles of the target that's beside the list, in the same order.
pub fn Screen.listed_target(self) -> List<Tile> {
  figure.squares.map(square => @tile_at(40 + 2 * square.column, 2 + square.row))
}

// The tile that the legend gives this meaning.
pub fn Screen.legend(self, meaning: Str) -> Tile {
  (before, row) = @find(" {meaning}", marker: "safe to move")
  @tile_at(before.char_count() - 2, row)
}

// The lines between the status and the keys that aren't blank.
pub fn Screen.message(self) -> List<Text> {
  (_, row) = @find("Hand:", marker: "Hand:")
  @lines[row + 1..=row + 2].filter(line => not line.is_blank())
}
