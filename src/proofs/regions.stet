// What holds while a survey is being made, and what that means once it's finished.
part of regions

spec fn owner_of(owners: Owners, place: Place) -> RegionId? {
  if place.is_on_board() { owners[place.row * width + place.column] } else { outside }
}

// No step on the board leaves a region.
spec fn is_closed(figure: Figure, owners: Owners) -> Bool {
  every one: Square {
    every other: Square {
      if is_step(figure, place_of(one), place_of(other)) {
        owners[one.index()] == owners[other.index()]
      }
    }
  }
}

spec fn is_rim_air(figure: Figure, square: Square) -> Bool {
  not figure.at(square).is_clay
    and (square.column == 0
      or square.column == width - 1
      or square.row == 0
      or square.row == height - 1)
}

// No step off the board leaves a region either.
spec fn rim_is_outside(figure: Figure, owners: Owners) -> Bool {
  every square: Square {
    if is_rim_air(figure, square) { owners[square.index()] == outside }
  }
}

spec fn has_only_outside(figure: Figure, owners: Owners) -> Bool {
  every square: Square {
    if owners[square.index()] is some(id) {
      id == outside
        and not figure.at(square).is_clay
        and are_joined(figure, far_corner(), place_of(square))
    }
  }
}

// Each square is joined to its region's first place, and is of its kind.
spec fn is_connected(figure: Figure, regions: [Region], owners: Owners) -> Bool {
  regions.size > 0
    and regions[outside].first == far_corner()
    and not regions[outside].is_clay
    and every square: Square {
      if owners[square.index()] is some(id) {
        0 <= id < regions.size
          and regions[id].is_clay == figure.at(square).is_clay
          and are_joined(figure, regions[id].first, place_of(square))
      }
    }
}

// Each region has its first place, only earlier regions come before that, and its parent is above.
spec fn is_in_order(regions: [Region], owners: Owners) -> Bool {
  every id in 1..regions.size {
    regions[id].first.is_on_board()
      and owner_of(owners, regions[id].first) == id
      and regions[id].parent == owner_of(owners, regions[id].first.shifted(0, -1))
      and every at in 0..regions[id].first.row * width + regions[id].first.column {
        owners[at] is some(earlier) and earlier < id
      }
  }
}

// All that changed is that squares which are joined to `from`, and had no owner, have this one.
spec fn has_spread(
  figure: Figure,
  before: Owners,
  after: Owners,
  from: Square,
  region: RegionId,
) -> Bool {
  (every at in 0..square_count {
    after[at] == before[at] or (before[at] is none and after[at] == region)
  })
    and every square: Square {
      if after[square.index()] != before[square.index()] {
        figure.at(square).is_clay == figure.at(from).is_clay
          and are_joined(figure, place_of(from), place_of(square))
      }
    }
}

proof fn rim_air_is_joined(figure: Figure, square: Square) {
  require is_rim_air(figure, square)
  claim every place: Place {
    if are_joined(figure, place_of(square), place) { are_joined(figure, far_corner(), place) }
  } by {
    topology.joined_alike(figure, far_corner(), place_of(square), place)
  }

  here = place_of(square)
  beyond = if square.column == 0 {
    here.shifted(-1, 0)
  } else if square.column == width - 1 {
    here.shifted(1, 0)
  } else if square.row == 0 {
    here.shifted(0, -1)
  } else {
    here.shifted(0, 1)
  }

  topology.joined_beyond_board(figure, beyond)
  topology.extend(figure, far_corner(), beyond, here)
}

spec fn square_of(place: Place) -> Square {
  require place.is_on_board()

  Square { column: place.column, row: place.row }
}

pub proof fn step_stays_in_region(survey: Survey, figure: Figure, from: Place, to: Place) {
  require survey.describes(figure)
  claim if is_step(figure, from, to) { survey.region_of(from) == survey.region_of(to) }

  if from.is_on_board() { prove place_of(square_of(from)) == from }
  if to.is_on_board() { prove place_of(square_of(to)) == to }
}
