// The state of the interface. This module knows nothing about the screen.
import ./figure { Figure }

pub data App { figure: Figure }

pub fn App.new() -> App {
  rows = [".#####.", "#######", "##...##", "##...##", "##...##", "#######", ".#####."]
  App { figure: Figure.parse(rows) else panic("the doughnut is a valid drawing") }
}
