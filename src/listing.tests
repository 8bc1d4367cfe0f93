import ./drawings { drawn_figure }

fn after_jump(stars: [Int], selected: Size) -> Int {
  target = drawn_figure("#")
  rows = stars.map(best_stars => {
    has_star_to_win = best_stars < 3
    Row { number: 1, title: "", best_stars, has_star_to_win, standing: :matched, target }
  })

  var listing = Listing { rows, selected }
  listing.jump()
  listing.selected
}

test after_jump {
  [0, 0, 0], 0    => 1
  [0, 3, 2, 0], 0 => 2
  [3, 1, 0, 3], 2 => 1
  [0, 0], 1       => 0
  [3, 0, 3], 1    => 1
  [3, 3, 3], 1    => 1
}
