// When q asks first, where its question shows, and what withdraws it.
import /src/app { App }
import /src/help_page
import /src/screens { escape, look, play, screen_after, smallest, typed }

const question = "Press q again to quit. Your progress won't be saved."

fn quits(keys: Str, columns: Int) -> Bool {
  var app = App.new()
  look(edit app, keys, (columns, smallest.1)).has_quit
}

test "q has to be pressed twice in a row if a slip would lose progress" {
  expect quits("q", 80) and quits("q", 20) and quits("?q", 80)
  expect quits(" uq", 80) and quits("h!rq", 80) and quits(" ruuq", 80)
  expect not quits(" ?q", 80) and not quits(play(8) + "q", 80)
  expect not quits(" q", 80) and not quits(" qaq", 80) and quits(" qq", 80)
  expect not quits(" nq", 80) and not quits(play(8) + "nq", 80)
  expect not quits("nnn!rq", 80)  // There are stars to lose, though no clay has moved.
  expect not quits("  q", 80) and not quits(" rnq", 80)  // There's only something to undo.
  expect screen_after(" q").contains("Press q again")
}

test "q asks after a match, and again on the help page" {
  var app = App.new()
  ending = typed(edit app, play(8) + "q")
  expect ending.contains(question) and ending.contains("You took 4 moves.")
  expect typed(edit app, "?") == screen_after("?")
  asking = typed(edit app, "q")
  expect asking.contains(question)
    and asking.contains(help_page.text)
    and asking.contains("Esc back")
  expect not quits(play(8) + "q?q", 80) and quits(play(8) + "q?qq", 80)
}

test "a terminal that's too small shows as much of the question as fits" {
  (size, shown) =
    each(((60, 10), question), ((60, 1), question), ((24, 1), "Press q again to quit."))
  var app = App.new()
  _ = typed(edit app, play(2) + "r")
  expect not look(edit app, "q", size).has_quit and typed(edit app, "", size).starts_with(shown)
  expect look(edit app, "q", size).has_quit
}

test "any other key that does something withdraws the question, and does its usual job" {
  (before, keys) = each(
    ("n\t \t ", "w a s d \t \r u \x7f r h ! n p ? l f"),
    ("\t \t ", "f"),
    ("nnn!", "r n p ? l"),
    (" l", "w s \x1b[5~ \x1b[6~ \t \r \x1b[27u l ?"),
    (" ?", "? \r \x1b[27u"),
  )
  for key in keys.split(' ') {
    expect screen_after("{before}q{key}") == screen_after("{before}{key}")
    expect not quits("{before}q{key}q", 80)
  }
}

test "on any screen, q quits just if the question is showing or there's nothing to lose" (
  presses: List<(u8, Bool)>,
) {
  keys: List<Str> = ["q", "q", " ", "\t ", play(8), "u", "r", "!", "n", "nnn", "p", "?", "l", "x"]
  var app = App.new()
  for (choice, is_small) in presses {
    key = keys[choice % keys.size]
    if key != "q" { _ = typed(edit app, key) }

    size = if is_small { (60, 10) } else { smallest }
    was_asked = typed(edit app, "", size).contains(question)
    games = app.set_aside.map((_, other) => copy other.value) + [app.game]
    has_progress = app.total_stars() > 0 or games.any(game => {
      var tried = copy game
      tried.undo() is not none
    })

    var asked = copy app
    has_quit = look(edit asked, "q", size).has_quit
    expect has_quit == (was_asked or not has_progress)
    if has_quit { continue }

    expect typed(edit asked, "", size).contains(question)
    if key == "q" { app = asked }
  }
}

test "a message outlasts the help and the list, but not the question" {
  var app = App.new()
  for keys in [play(1) + "!", "?{escape}", "l{escape}", "l\r"] {
    expect look(edit app, keys).message() == ["No, this one can be done."]
  }

  expect look(edit app, "q").message() == [question]
  expect look(edit app, "?{escape}").message().is_empty()
}

test "a key that has nothing to do leaves the question up" {
  var app = App.new()
  for keys in [play(1) + "rq", "p", "r", "x"] {
    screen = look(edit app, keys)
    expect screen.message() == [question] and not screen.has_quit
  }

  expect look(edit app, "q").has_quit
}

test "n leaves the question up if there's no later puzzle" {
  var app = App.new(Int.max_value())
  expect look(edit app, play(1) + "qn").message() == [question]
}

test "keys that a small terminal ignores leave the question and the list as they were" {
  var app = App.new()
  before = typed(edit app, play(2) + "lsq", (80, 24))
  expect before.contains("> 2 From Doughnut to Mug") and before.contains(question)
  for key in ["s", "\r", "?"] { expect typed(edit app, key, (60, 10)).contains(question) }
  expect typed(edit app, "", (80, 24)) == before
}
