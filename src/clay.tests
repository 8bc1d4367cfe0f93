import ./drawings { drawn_clay, drawn_figure, square_in }

// Returns the drawing with a * on each square that can move.
fn marked(drawing: Str, is_holding: Bool) -> Text {
  clay = Clay { figure: drawn_figure(drawing), is_holding }
  var marks = ""
  for row, symbols in drawing.words().list() {
    for column, symbol in symbols.bytes {
      marks.push_char(
        if clay.can_move(square_in(drawing, column, row)) { '*' } else { Char(symbol) }
      )
    }

    marks.add(" ")
  }

  marks.trim()
}

test "a lift comes from the edge, and never tears, opens or removes anything" {
  expect marked("### ### ###", false) == "*** *#* ***"
  expect marked("####", false) == "*##*"
  expect marked("#", false) == "#"
  expect marked("#### #.## ####", false) == "###* #.** ###*"
}

test "a placement goes on the edge, and never joins, closes or fills anything" {
  expect marked("..... .#.#. .....", true) == ".*.*. *#.#* .*.*."
  expect marked("### #.# ###", true) == "### #.# ###"
  expect marked("##### #...# #####", true) == "##### #*.*# #####"
  expect marked("##.## #...# #...# #####", true) == "##.## #*.*# #***# #####"
}

test "pins and beads can't move" {
  expect marked("+##", false) == "+#*"
  expect marked("#### #o.# ####", true) == "#### #o*# ####"
}

test "clay may not meet only at a corner" {
  expect Clay.of(drawn_figure("#. .#")) is none and Clay.of(drawn_figure(".# #.")) is none
  expect marked("## #.", false) == "#* *."
  expect marked("#.. ..#", true) == "#.* *.#"
}

test "the hand holds one square at a time" {
  drawing = "### ..."
  start = drawn_clay(drawing)
  (left, right, below) =
    (square_in(drawing, 0, 0), square_in(drawing, 2, 0), square_in(drawing, 2, 1))
  expect start.can_move(left) and not start.can_move(below)

  lifted = start.moved(left)
  expect lifted.is_holding and lifted.amount() == 3
  expect lifted.can_move(below) and not lifted.can_move(right)
  expect lifted.moved(below) == drawn_clay(".## ..#")
}
