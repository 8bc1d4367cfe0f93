test line {
  5, Tally { opened: 2, stars: 1 }, false       => "seed 5: 2 opened, 1 star"
  42, Tally { opened: 1, stars: 0 }, true       => "seed 42: 1 opened, 0 stars, current"
  7, Tally { opened: 1000, stars: 3000 }, false => "seed 7: 1000 opened, 3000 stars"
}
