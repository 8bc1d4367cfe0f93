// The words of the messages that the screen shows below the boards.
import ./app { Notice }
import ./board
import ./differences { Feature }
import ./figure { Figure }
import ./game { Game, max_stars }

pub const quit_question = "Press q again to quit. Your progress won't be saved."

pub fn stars_text(stars: Int) -> Text { "★".repeat(stars) + "☆".repeat(max_stars - stars) }

pub fn matched_text(game: Game) -> Text { "It matches! {stars_text(game.stars())}" }

// Par is kept back until now, since only a pair that can be solved has one.
pub fn score_text(game: Game) -> Text {
  moves = game.move_count().with_noun("move", "moves")
  par = game.puzzle.par() else panic("a pair that was matched is solvable")
  "You took {moves}{if game.was_helped { " and some help" } else { "" }}. Par is {par}."
}

pub fn called_out_text(feature: Feature, target: Figure) -> Text {
  "Right, it's impossible! Count the {feature_text(feature, target)}."
}

pub fn counts_text(feature: Feature, clay: Figure, target: Figure) -> Text {
  (ours, theirs) = (feature.count(clay), feature.count(target))
  "Your clay has {ours} and the target has {theirs}, and no move can change that."
}

pub fn notice_text(notice: Notice) -> Text {
  match notice {
    :refused(refusal) => refusal.message
    :not_finished(:too_many_left) => "f only finishes the last three squares."
    :not_finished(:no_straight_way) => "f can't finish from here by moving each square just once."
    :nothing_to_undo => "There's nothing to undo."
    :started_over => "Started over. Press u to take that back."
    :needs_detour => "No safe square gets you closer just now. Try a detour, or undo."
    :hinted(:move(_)) => "Hint: press Space here."
    :hinted(:compare(feature)) => "Hint: no move will help. Compare {feature_topic(feature)}."
    :wrong_call => "No, this one can be done."
  }
}

// Words for what's counted, to go with the numbers and marks that `board.draw_difference` draws.
fn feature_text(feature: Feature, figure: Figure) -> Text {
  mark = board.landmark_mark
  match feature {
    :pieces => "pieces"
    :holes => "holes"
    :islands => "islands inside holes"
    :walls_around(square) => "walls around the {figure.at(square).name} at {mark}"
    :homes_of(square, _) if figure.at(square) == :pin => "pieces that have the pins at {mark}"
    :homes_of(_, _) => "holes that have the beads at {mark}"
    :pieces_with_holes(count) => "pieces that have just {count.with_noun("hole", "holes")}"
    :holes_with_islands(count) => "holes that have just {count.with_noun("island", "islands")}"
  }
}

table feature_topic(feature: Feature) -> Str {
  :pieces                             => "the numbers of pieces"
  :holes                              => "the numbers of holes"
  :islands or :holes_with_islands(_)  => "which islands are in which holes"
  :walls_around(_) or :homes_of(_, _) => "where the pins and beads lie"
  :pieces_with_holes(_)               => "which holes are in which pieces"
}
