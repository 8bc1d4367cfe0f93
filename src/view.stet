// What the screen shows, and what each key does.
import extra/term_ui as ui
import extra/tui { Style }
import ./app { App }
import ./figure { squares }

pub fn show(edit app: App) {
  ui.label("From Doughnut to Mug")
  ui.canvas(
    (edit frame) => for square in squares {
      if app.figure.at(square).is_clay { frame.put(2 * square.column, square.row, "██", Style {}) }
    }
  )

  if ui.is_pressed(:char('q'), help: "quit") { ui.quit() }
  ui.key_help()
}
