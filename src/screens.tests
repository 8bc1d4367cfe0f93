// Helpers for tests that type keys and look at the screen as a player does, with no terminal.
import extra/term_ui as ui
import extra/tui { Style }
import ./app { App }
import ./board { Tile }
import ./drawings { drawn_game }
import ./figure
import ./view

pub const up = "\x1b[A"
pub const down = "\x1b[B"
pub const right = "\x1b[C"
pub const left = "\x1b[D"
pub const page_up = "\x1b[5~"
pub const page_down = "\x1b[6~"
pub const escape = "\x1b[27u"

// Tab and then Space, this many times over. Eight of them solve the first puzzle, in four moves.
pub fn play(steps: Int) -> Text { "\t ".repeat(steps) }

// The columns and rows of the smallest terminal that README.md allows.
pub const smallest = (74, 23)

pub type Screen {
  pub readonly text: Text,
  pub readonly lines: List<Text>,
  pub readonly has_quit: Bool,
  cells: List<List<(Char, Style)>>,
}

pub table Panel | title: Str {
  work          | "Your clay"
  target        | "Target"
}

pub fn drawn_app(drawing: Str, moves: Str = "") -> App { App { game: drawn_game(drawing, moves) } }

// Types the keys on a terminal of this size, and returns what it then shows.
pub fn look(edit app: App, keys: Str = "", size: (Int, Int) = smallest) -> Screen {
  var session = ui.Session.new(size)
  session.send_keys(keys)
  frame = session.render((edit provider) => view.show_unsaved(edit app, edit provider))
  Screen {
    text: frame.text(),
    lines: frame.text().lines().map(line => copy line),
    has_quit: session.has_quit(),
    cells: frame.runs().map(runs => {
      var row = runs.flat_map(run => run.text.char_list().map(char => (char, run.style)))

      // The runs leave out the blanks at the end of a row.
      row.grow_to(frame.columns, (' ', Style {}))
      row
    }),
  }
}

// The same, for a test that only reads the text.
pub fn typed(edit app: App, keys: Str, size: (Int, Int) = smallest) -> Text {
  look(edit app, keys, size).text
}

// The text on the screen after these keys, in a new game.
pub fn screen_after(keys: Str) -> Text {
  var app = App.new()
  typed(edit app, keys)
}

fn Screen.tile_at(self, column: Int, row: Int) -> Tile {
  ((first, style), (second, second_style)) = (@cells[row][column], @cells[row][column + 1])
  expect second_style == style
  Tile { text: "{first}{second}", style }
}

// Returns the first row that has `marker`, and what's before `text` in it.
fn Screen.find(self, text: Str, marker: Str) -> (Text, Int) {
  row = @lines.find_where(line => line.contains(marker)) else panic("{marker} isn't on the screen")
  (before, some(_)) = @lines[row].cut_text(text) else panic("{text} isn't beside {marker}")
  (before, row)
}

// The tiles inside this panel, in the order of `figure.squares`.
pub fn Screen.board(self, panel: Panel) -> List<Tile> {
  (before, top) = @find(panel.title, marker: "╭")
  corner = before.char_list().find_last_where(char => char == '╭') else panic("it has no corner")
  figure.squares.map(square => @tile_at(corner + 1 + 2 * square.column, top + 1 + square.row))
}

// The tiles of the target that's beside the list, in the same order.
pub fn Screen.listed_target(self) -> List<Tile> {
  figure.squares.map(square => @tile_at(40 + 2 * square.column, 2 + square.row))
}

// The tile that the legend gives this meaning.
pub fn Screen.legend(self, meaning: Str) -> Tile {
  (before, row) = @find(" {meaning}", marker: "safe to move")
  @tile_at(before.char_count() - 2, row)
}

// The lines between the status and the keys that aren't blank.
pub fn Screen.message(self) -> List<Text> {
  (_, row) = @find("Hand:", marker: "Hand:")
  @lines[row + 1..=row + 2].filter(line => not line.is_blank())
}
