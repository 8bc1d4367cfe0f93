// The series that a game holds, as --series prints them.
import ./app { App, PuzzleId }
import ./game { Game }

// Only kneaded puzzles count.
data Tally { opened: Int = 0, stars: Int = 0 }

fn count_in(edit tallies: Map<u64, Tally>, id: PuzzleId, game: Game) {
  seed = id.seed else return
  edit tally = tallies.get_or_insert(seed, Tally {})
  tally.opened += 1
  tally.stars += game.best_stars
}

// A line for the current series, and for each other with an opened puzzle, lowest seed first.
pub fn lines(app: App) -> List<Text> {
  var tallies = Map.of_pairs([(app.seed, Tally {})])
  count_in(edit tallies, app.id(), app.game)
  for id, other in app.set_aside { count_in(edit tallies, id, other.value) }

  tallies.entry_list().sorted_by(entry => entry.key).map(entry => {
    line(entry.key, entry.value, is_current: entry.key == app.seed)
  })
}

// Commas separate the parts of a line, so its numbers have none.
fn line(seed: u64, tally: Tally, is_current: Bool) -> Text {
  stars = if tally.stars == 1 { "1 star" } else { "{tally.stars} stars" }
  "seed {seed}: {tally.opened} opened, {stars}{if is_current { ", current" } else { "" }}"
}
