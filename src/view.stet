// The layout of the screen.
import extra/term_ui as ui
import extra/tui { Frame, Run, Style }
import ./app { App }
import ./board
import ./game { Game }
import ./help_page
import ./keys
import ./messages { stars_text }

part list_view

// A panel's border takes a cell on each side.
const panel_columns = board.columns + 2
const panel_rows = board.rows + 2
const panel_gap = 2
const message_rows = 2
const screen_columns = 2 * panel_columns + panel_gap
const screen_rows = panel_rows + 8

const dim = Style { dim: true }
const bold = Style { bold: true }
const gold = Style { color: :yellow }
const warning = Style { color: :red, bold: true }
const success = Style { color: :green, bold: true }

pub fn show_unsaved(edit app: App, edit provider: ui.ViewProvider) {
  with ui.View = edit provider { show(edit app, save: _ => false) }
}

// `save` is called before the program quits or is suspended, and returns whether it worked.
pub fn show_saved(edit app: App, edit provider: ui.ViewProvider, save: fn(App) -> Bool) {
  with ui.View = edit provider {
    keys.handle_suspend(app, save)
    show(edit app, save)
  }
}

// This runs again after every key, so the state only changes inside a handler.
fn show(edit app: App, save: fn(App) -> Bool) {
  ui.with_size((columns, rows) => {
    keys.handle_quit(edit app, save)
    if columns < screen_columns or rows < screen_rows { return too_small(app) }

    keys.handle_commands(edit app)
    margin = ((columns - screen_columns) / 2, (rows - screen_rows) / 2)
    ui.column(padding: margin, () => page(app))
  })
}

fn too_small(app: App) {
  quit_question(app)
  save_warning(app)
  ui.text("Make the terminal at least {screen_columns} by {screen_rows}, or press q to quit.")
}

fn page(app: App) {
  if app.is_showing_help { return help(app) }
  if app.listing is some(listing) { list_screen(app, listing) } else { screen(app) }
}

fn screen(app: App) {
  heading(app)
  ui.label(app.tip())
  ui.row(gap: panel_gap, () => boards(app))
  legend()
  with_save_warning(app, () => status(app.game))

  // The result of a puzzle that's over fills the message's rows, but its keys leave a row free.
  if app.game.is_over() {
    ui.column(height: :fixed(message_rows), () => outcome(app.game))
    keys_after_play()
    quit_question(app)
  } else {
    ui.column(height: :fixed(message_rows), () => {
      notice(app)
      quit_question(app)
    })

    keys_during_play(app.game)
  }
}

fn quit_question(app: App) {
  if app.is_asking_to_quit { ui.text(messages.quit_question, style: bold) }
}

fn save_warning(app: App) {
  if app.has_save_failed { ui.label("Not saved", style: warning) }
}

// Draws a row that has the warning, if any, at its right.
fn with_save_warning(app: App, left: fn()) {
  ui.row(height: :fixed(1), () => {
    left()
    ui.spacer()
    save_warning(app)
  })
}

fn heading(app: App) {
  ui.row(() => {
    ui.label("{app.number}. {app.game.puzzle.title}  ", style: bold)
    ui.label(stars_text(app.game.best_stars), style: gold)
    ui.spacer()
    total_stars(app)
  })
}

fn total_stars(app: App) {
  ui.label("{app.total_stars().with_noun("star", "stars")} in all", style: dim)
}

fn boards(app: App) {
  (clay, target) = (app.game.clay(), app.game.puzzle.target.figure)
  if app.game.called_out is some(feature) {
    board_panel(
      "Your clay",
      (edit frame) => board.draw_difference(edit frame, clay.figure, feature),
    )
    board_panel("Target", (edit frame) => board.draw_difference(edit frame, target, feature))
  } else if app.game.is_matched() {
    board_panel("Your clay", (edit frame) => board.draw_figure(edit frame, clay.figure))
    board_panel("Target", (edit frame) => board.draw_figure(edit frame, target))
  } else {
    board_panel("Your clay", (edit frame) => board.draw_work(edit frame, clay, target, app.cursor))
    board_panel("Target", (edit frame) => board.draw_target(edit frame, clay, target, app.cursor))
  }
}

fn board_panel(title: Str, draw: fn(edit Frame)) {
  ui.panel(title, width: :fixed(panel_columns), height: :fixed(panel_rows), () => {
    ui.canvas(draw: draw)
  })
}

fn legend() {
  entries = [
    (board.safe_tile, "safe to move"),
    (board.spare_tile, "spare"),
    (board.wanted_tile, "wanted"),
    (board.pin_tile, "pin"),
    (board.bead_tile, "bead"),
  ]
  var runs = List<Run>()
  for (tile, meaning) in entries {
    runs.push(Run { text: tile.text, style: tile.style })
    runs.push(Run { text: " {meaning}    ", style: dim })
  }

  ui.styled_text(runs, wraps: false)
}

fn status(game: Game) {
  hand = if game.clay().is_holding { "full " } else { "empty" }
  ui.label("Hand: {hand}    Moves: {game.move_count()}    Left to fill: {game.left_to_fill()}")
}

fn outcome(game: Game) {
  if game.called_out is some(feature) {
    target = game.puzzle.target.figure
    ui.label(messages.called_out_text(feature, target), style: success)
    ui.label(messages.counts_text(feature, game.clay().figure, target))
  } else {
    ui.label(messages.matched_text(game), style: success)
    ui.label(messages.score_text(game))
  }
}

fn notice(app: App) {
  said = app.notice else return
  ui.text(messages.notice_text(said), style: if said is :refused(_) { warning } else { bold })
}

fn keys_after_play() {
  key_row([
    ("n", "next puzzle"),
    ("p", "previous"),
    ("r", "play again"),
    ("l", "list"),
    ("q", "quit"),
  ])
}

fn keys_during_play(game: Game) {
  verb = if game.clay().is_holding { "place" } else { "lift " }
  key_row([
    ("Arrows", "move"),
    ("Tab", "jump"),
    ("Space", verb),
    ("f", "finish"),
    ("u", "undo"),
    ("r", "restart"),
  ])
  key_row([
    ("!", "it's impossible"),
    ("h", "hint"),
    ("n/p", "next/previous"),
    ("l", "list"),
    ("?", "help"),
    ("q", "quit"),
  ])
}

fn key_row(entries: [(Str, Str)]) {
  var runs = List<Run>()
  for (key, action) in entries {
    if not runs.is_empty() { runs.push(Run { text: "   ", style: dim }) }
    runs.push(Run { text: key, style: bold })
    runs.push(Run { text: " {action}", style: dim })
  }

  ui.styled_text(runs, wraps: false)
}

fn help(app: App) {
  with_save_warning(app, () => ui.label("From Doughnut to Mug", style: bold))
  ui.text(help_page.text)
  ui.column(height: :fixed(1), () => quit_question(app))
  key_row([("Esc", "back"), ("q", "quit (it saves, or asks first if you'd lose progress)")])
}
