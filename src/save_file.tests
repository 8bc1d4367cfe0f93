import codec
import ./screens { look }

// It has a drawn puzzle, an impossible kneaded one and a possible one of another series.
fn sample() -> App {
  var app = App.new(16, seed: 5)
  _ = look(edit app, "\t \t r\t ")
  app.go_to(16, seed: 6)
  _ = look(edit app, "\t !")
  app.go_to(1, seed: 6)
  _ = look(edit app, "h h h ")
  app
}

fn resumed(app: App) -> App { decode(encode(app)) else panic("the save was refused") }

// A hint takes a while, and each key is played twice.
type Choices = List<u8> where it.size <= 100

test "a game that's resumed after every key is the same as one that's played on" (
  choices: Choices,
) {
  set_time_limit(120s)
  keys: List<Str> = ["\t ", "\t \t ", " ", "w", "d", "u", "r", "h ", "f", "!", "n", "p", "l\t\r"]
  var played = App.new(13, seed: 5), saved = App.new(13, seed: 5)
  for choice in choices {
    if choice >= 240 {
      played.go_to(played.number, seed: choice % 2)
      saved.go_to(saved.number, seed: choice % 2)
    }

    _ = look(edit played, keys[choice % keys.size])
    _ = look(edit saved, keys[choice % keys.size])
    saved = resumed(saved)
    expect saved == App { ..played, notice: none }
  }
}

test "messages, the help and the list don't reopen, and resuming changes no byte" {
  var app = sample()
  _ = look(edit app, "!l?")
  expect resumed(app) == sample() and encode(resumed(app)) == encode(app)
}

test "a save that's cut short, added to or changed anywhere is refused" {
  saved = encode(sample())
  for at, byte in saved {
    var changed = copy saved
    changed[at] = byte ^ 1
    expect decode(saved[..at]) is none and decode(changed) is none
  }

  expect decode(saved + [0]) is none and decode("hello") is none
}

type Forgery = illegal_step | illegal_route | no_difference | no_pair | redrawn | twice

test "a save that breaks a rule is refused, even with a good checksum or in another series" {
  var save = Save.of(sample())
  (id, start) = (PuzzleId.of(16, 5), App.new(16, seed: 5).game.puzzle.start)
  var game = save.set_aside.swap_remove(id) else panic("it was opened")
  (pair, corner) = (game.pair else panic("it's kneaded"), Square { column: 0, row: 0 })
  match each(Forgery.all) {
    :illegal_step => game.progress.latest.history.push(corner)
    :illegal_route => game.pair = Pair { ..pair, start: :solvable([corner, corner]) }
    :no_difference => {
      game.pair = Pair { ..pair, start: :impossible(cells_of(start)) }
      game.progress = App.new(4).game.progress()
    }
    :no_pair => game.pair = none
    :redrawn => save.game = game
    :twice => save.set_aside[PuzzleId.of(1, 5)] = save.game
  }

  save.set_aside[id] = game
  expect decode(with_checksum(bytes.encode(save))) is none
}

test "whatever is changed behind a good checksum, a game that opens can be listed and finished" (
  at: u16,
  byte: u8,
) {
  var body = bytes.encode(Save.of(sample()))
  body[at % body.size] = byte
  var app = decode(with_checksum(body)) else return
  for id in [app.id()] + app.set_aside.keys() {
    app.go_to(id.number, id.seed else 0)
    _ = look(edit app, "llu" + "h ".repeat(100) + "!")
    expect app.game.is_over()
  }
}

test "a saved title can't break the screen" {
  var save = Save.of(App.new(14))
  pair = save.game.pair else panic("it's kneaded")
  save.game.pair = Pair { ..pair, title: "\x1b[2J\n".repeat(50) }
  var app = save.restored() else panic("it breaks no rule")
  lines = look(edit app, each("", "l")).lines
  expect lines.size == 23 and not lines.any(line => line.contains("\x1b"))
}

// Players have files like this one, so don't write it again to match a change.
const first_format = """
  8+YcW4V8CHZrTpU50ensZIJ2a+nsEAWC9SZOhYNsLfRhKLpVRnJvbSBMdW1wIHRvIERvdWdobnV0wYYauBoC3yd1WQYDCAIL
  BAoCCwUJBQoECgELBgkGCgUHBQUGBwYFBwcHBgcJBwoGCAcFCAgGBggJAgYJCQFY3QAAAAAAAAAAAAAAAAAAAAAAAAAAAAAA
  AAAAAAAAAAAAAAAAAAAAAAAAAAAAAAAAAAAAAAAAAAAAAAEBAQEBAAAAAAAAAAAAAAABAQEBAQEBAAAAAAAAAAAAAAEBAAAA
  AQEAAAAAAAAAAAAAAQEAAAABAQAAAAAAAAAAAAABAQAAAAEBAAAAAAAAAAAAAAEBAQEBAQEAAAAAAAAAAAAAAAEBAQEBAAAA
  AAAAAAAAAAAAAAAAAAAAAAAAAAAAAAAAAAAAAAAAAAAAAAAAAAAAAAAAAAAAAAAAAAAAAAAAhTYDFxXhKeqgcumC2XCuy7gZ
  At8ndVkGAwgCCwQKAgsFCQUKBAoBCwYJBgoFBwUFBgcGBQcHBwYHCQcKBggHBQgIBgYICQIGCaEC3yd1WQkBAAChAtlwrsu4
  HALfJ3VZBgMIAgsECgILBQkFCgQKAQsGCQYKBQcFBQYHBgUHBwcGBwkHCgYIBwUICAYGCAkCBgkJAQcHBgiiAt8ndVkHBwYI
  AIJ2a+nsEAaC9SZOhYNsLfRhKLpSRnJvbSBMdW1wIHRvIFNuYWlswQORWN0AAAAAAAAAAAAAAAAAAAAAAAAAAAAAAAAAAAAA
  AAAAAAAAAAAAAAEBAQAAAAAAAAAAAAAAAAAAAQEBAQEBAQEBAAAAAAAAAAABAQEBAQEBAQEAAAAAAAAAAAEAAQAAAQAAAQAA
  AAAAAAAAAQABAQMBAAABAAAAAAAAAAABAAABAQEAAAEAAQEAAAAAAAEAAAAAAAAAAQABAQABAQEAAQEBAQEBAQEBAQEBAAAA
  AAAAAAAAAAAAAAAAAAAAAAAAAAAAAAAAAAAAAAAAAAAAAAAAAAAAAAAAAAAAAAAAAFjdAAAAAAAAAAAAAAAAAAAAAAAAAAAA
  AAAAAAAAAAAAAAAAAAAAAAAAAAAAAAAAAAAAAAAAAAAAAAABAQEBAQEBAAAAAAAAAAAAAQEAAAAAAAEBAAEAAQAAAAABAAAB
  AQEAAAEAAQABAAAAAAEAAAEDAQAAAQABAQEAAAAAAQAAAQEBAAABAAEBAAAAAAABAQAAAAAAAQEAAQEAAQEBAQEBAQEBAQEB
  AQEBAQAAAAAAAAAAAAAAAAAAAAAAAAAAAAAAAAAAAAAAAAAAAAAAAAAAAAAAAAAAAAAAAAAAAACFNgMXFeEp6qBy6YLZcK7L
  4KEC3yd1WQQCAANgAQGC9SZOheCFNgMXFeEp6qBy6YLZcK7LpQLfJ3VZBQQHBgYECAYGBaMC3yd1WQoGBQUJBgEAYACC3yd1
  WQkGBg==
  """

test "a game in the first format still opens" {
  saved = codec.from_base64(first_format.replace("\n", "")) else panic("it's base64")
  var app = decode(saved) else panic("it was refused")
  expect app.seed == 6 and app.game.move_count() == 1 and app.total_stars() == 3
  app.go_to(16, seed: 5)
  expect app.game.puzzle.target == App.new(2).game.puzzle.start and app.game.clay().is_holding
}
