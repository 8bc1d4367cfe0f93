// What each key does.
import extra/term_ui as ui
import extra/tui { Key }
import ./app { App, Command }

const rows_per_page = 10

// A command, and the keys that give it.
type Binding = (List<Key>, Command)

const on_help_page: List<Binding> = [([:char('?'), :escape, :enter, :char(' ')], :toggle_help)]

const in_list: List<Binding> = [
  ([:up, :char('w')], :move_selection(-1)),
  ([:down, :char('s')], :move_selection(1)),
  ([:page_up], :move_selection(-rows_per_page)),
  ([:page_down], :move_selection(rows_per_page)),
  ([:tab], :jump_selection),
  ([:enter, :char(' ')], :go_to_selection),
  ([:escape, :char('l')], :close_list),
  ([:char('?')], :toggle_help),
]

const in_any_puzzle: List<Binding> = [
  ([:char('r')], :start_over),
  ([:char('n')], :next_puzzle),
  ([:char('p')], :previous_puzzle),
  ([:char('l')], :open_list),
  ([:char('?')], :toggle_help),
]

const in_unfinished_puzzle: List<Binding> = in_any_puzzle + [
  ([:up, :char('w')], :move_cursor(0, -1)),
  ([:left, :char('a')], :move_cursor(-1, 0)),
  ([:down, :char('s')], :move_cursor(0, 1)),
  ([:right, :char('d')], :move_cursor(1, 0)),
  ([:tab], :jump),
  ([:enter, :char(' ')], :lift_or_place),
  ([:char('f')], :finish),
  ([:backspace, :char('u')], :undo),
  ([:char('h')], :hint),
  ([:char('!')], :call_out),
]

fn bindings(app: App) -> [Binding] {
  if app.is_showing_help { return on_help_page }
  if app.listing is not none { return in_list }
  if app.game.is_over() { in_any_puzzle } else { in_unfinished_puzzle }
}

fn pressed_command(app: App) -> Command? {
  for (keys, command) in bindings(app) {
    if keys.any(key => ui.is_pressed(key)) { return command }
  }

  none
}

// Handles the keys of the page that's showing.
pub fn handle_commands(edit app: App) {
  if pressed_command(app) is some(command) { app.perform(command) }
}

// q works on any screen. `save` returns whether it worked.
pub fn handle_quit(edit app: App, save: fn(App) -> Bool) {
  if ui.is_pressed(:char('q')) and app.request_quit(is_saved: save(app)) { ui.quit() }
}

// Ctrl-Z stops the task that saves too, perhaps for good. So this saves before the key goes on to
// suspend the program. Seeing every key takes time, so a game with no saving does without this.
pub fn handle_suspend(app: App, save: fn(App) -> Bool) {
  ui.intercept_keys(event => {
    if event is :key(:char('z'), :ctrl) { _ = save(app) }
    false
  })
}
