// Draws a board. Each square is two columns wide, so that it looks square.
//
// Clay is drawn in reverse video, spare clay is underlined and each other mark has its own text, so
// the game can be played without colors.
import extra/tui { Color, Frame, Style }
import ./clay { Clay }
import ./differences { Feature }
import ./figure { Cell, Figure, Square, squares }
import ./regions { Survey }

pub const columns = 2 * figure.width
pub const rows = figure.height

pub data Tile { text: Text, style: Style }

// Whether the tile has either of the marks that the legend and the help call safe.
spec fn Tile.looks_safe(self) -> Bool { @text == "::" or @text == "[]" }

// Whether the tile has the legend's mark for a pin or a bead just if the cell is one.
spec fn Tile.shows_landmark_of(self, cell: Cell) -> Bool {
  (@text == "><") == (cell == :pin) and (@text == "()") == (cell == :bead)
}

const terracotta: Color = :numbered(173)
const sand: Color = :numbered(222)
const umber: Color = :numbered(94)
const charcoal: Color = :numbered(237)
const steel: Color = :numbered(110)
const turquoise: Color = :numbered(44)
const green: Color = :numbered(77)
const red: Color = :numbered(203)
const maroon: Color = :numbered(124)
const gray: Color = :numbered(244)
const region_colors: List<Color> = [:numbered(220), :numbered(117), :numbered(213), :numbered(120)]

const safe_mark = "::"
pub const landmark_mark = "@"

fn solid(text: Str, color: Color) -> Tile {
  Tile { text, style: Style { color, background: :numbered(16), reverse: true } }
}

fn underlined(tile: Tile) -> Tile {
  Tile { ..tile, style: Style { ..tile.style, underline: true } }
}

fn spare(text: Str) -> Tile { underlined(solid(text, sand)) }

fn inked(text: Str, color: Color) -> Tile { Tile { text, style: Style { color, bold: true } } }

pub const clay_tile = solid("  ", terracotta)
pub const spare_tile = spare("  ")
pub const wanted_tile = Tile { text: "░░", style: Style { color: umber } }
pub const safe_tile = solid(safe_mark, terracotta)
pub const pin_tile = solid("><", steel)
pub const bead_tile = inked("()", turquoise)
const air_tile = Tile { text: "  ", style: Style {} }

fn plain_tile(figure: Figure, square: Square) -> Tile {
  claim result.style.reverse == figure.at(square).is_clay and not result.looks_safe()
  claim result.shows_landmark_of(figure.at(square))

  match figure.at(square) {
    :air => air_tile
    :clay => clay_tile
    :pin => pin_tile
    :bead => bead_tile
  }
}

// A square of the player's board, which shows how it differs from the target and if it can move.
fn working_tile(clay: Clay, target: Figure, square: Square) -> Tile {
  claim if clay.can_move(square) { result.text == safe_mark } else { not result.looks_safe() }

  // Clay looks like clay and air doesn't, whatever the target has there.
  claim result.style.reverse == clay.figure.at(square).is_clay
  claim result.shows_landmark_of(clay.figure.at(square))

  is_safe = clay.can_move(square)
  match (clay.figure.at(square), target.at(square)) {
    (:clay, :air) => if is_safe { spare(safe_mark) } else { spare_tile }
    (:clay, _) if is_safe => safe_tile
    (:air, :clay) if is_safe => Tile {
      text: safe_mark,
      style: Style { color: terracotta, background: charcoal, bold: true },
    }
    (:air, :clay) => wanted_tile
    (:air, _) if is_safe => Tile { text: safe_mark, style: Style { dim: true } }
    else => plain_tile(clay.figure, square)
  }
}

// The cursor hides a safe square's mark, so it shows the same thing by its own shape and color.
// A pin or a bead keeps its mark, and is underlined so that the cursor can be found without colors.
fn cursor_tile(clay: Clay, cursor: Square) -> Tile {
  claim if not clay.figure.at(cursor).is_fixed {
    result.text == if clay.can_move(cursor) { "[]" } else { "][" }
  }

  claim result.looks_safe() == clay.can_move(cursor)
  claim result.style.reverse == clay.figure.at(cursor).is_clay
  claim result.shows_landmark_of(clay.figure.at(cursor))

  (text, color) = if clay.can_move(cursor) { ("[]", green) } else { ("][", red) }
  match clay.figure.at(cursor) {
    :air => inked(text, color)
    :clay => solid(text, color)
    :pin => underlined(solid(pin_tile.text, red))
    :bead =>
      underlined(Tile { ..bead_tile, style: Style { ..bead_tile.style, background: maroon } })
  }
}

// The target has a copy of the cursor in its own colors, to help the eye between the boards. On a
// pin or a bead, that leaves the tile as it was.
fn target_cursor_tile(clay: Clay, target: Figure, cursor: Square) -> Tile {
  claim result.looks_safe() == clay.can_move(cursor)
  claim result.style.reverse == target.at(cursor).is_clay

  // In a game, the two figures always have the same pins and beads.
  claim if target.has_landmarks_of(clay.figure) { result.shows_landmark_of(target.at(cursor)) }

  Tile { ..plain_tile(target, cursor), text: cursor_tile(clay, cursor).text }
}

fn put(edit frame: Frame, square: Square, tile: Tile) {
  frame.put(2 * square.column, square.row, tile.text, tile.style)
}

pub fn draw_figure(edit frame: Frame, figure: Figure) {
  for square in squares { put(edit frame, square, plain_tile(figure, square)) }
}

pub fn draw_work(edit frame: Frame, clay: Clay, target: Figure, cursor: Square) {
  for square in squares { put(edit frame, square, working_tile(clay, target, square)) }
  put(edit frame, cursor, cursor_tile(clay, cursor))
}

pub fn draw_target(edit frame: Frame, clay: Clay, target: Figure, cursor: Square) {
  draw_figure(edit frame, target)
  put(edit frame, cursor, target_cursor_tile(clay, target, cursor))
}

// A pin or a bead keeps its mark, or half of it if its region has nowhere else to show the number.
fn numbered_text(figure: Figure, survey: Survey, square: Square, number: Int) -> Text {
  if not figure.at(square).is_fixed { return "{number}".pad_start(2) }

  (mark, region) = (plain_tile(figure, square).text, survey.region_at(square))
  has_room =
    squares.any(other => survey.region_at(other) == region and not figure.at(other).is_fixed)
  if has_room { mark } else { "{mark[..1]}{number}" }
}

// Numbers the regions that count toward the feature, and grays the rest of the clay.
pub fn draw_difference(edit frame: Frame, figure: Figure, feature: Feature) {
  survey = Survey.of(figure)
  counted = feature.regions(survey)
  for square in squares {
    var text = plain_tile(figure, square).text, color = gray
    is_landmark = feature.landmarks().has(square)
    if counted.find(survey.region_at(square)) is some(index) {
      text = if is_landmark {
        "{landmark_mark}{index + 1}"
      } else {
        numbered_text(figure, survey, square, index + 1)
      }

      color = region_colors[index % region_colors.size]
    } else if is_landmark {
      text = landmark_mark.repeat(2)
    }

    if is_landmark { color = red }
    put(
      edit frame,
      square,
      if figure.at(square).is_clay { solid(text, color) } else { inked(text, color) },
    )
  }
}
