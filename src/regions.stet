// Finds a figure's pieces and holes, and which lies inside which.
import ./figure { Figure, Square, square_count, squares, squares_are_in_order, width, height }
import ./topology { Place, are_joined, far_corner, is_clay, is_step, place_of }

part proofs/regions

// A position in a survey's list of regions.
pub type RegionId = Int

// The air around the figure, which includes all that's beyond the board.
pub const outside: RegionId = 0

// A piece of clay, a hole or the outside. `parent` is the region that surrounds it, and `first` is
// its first place in reading order.
pub data Region { is_clay: Bool, parent: RegionId?, first: ProofOnly<Place> }

// The region of each square, as far as that's known yet.
type Owners = [RegionId?; square_count]

pub type Survey { pub readonly regions: List<Region>, owners: Owners }
  claim @regions.size > 0 and @regions[outside].parent is none
  claim every id in 1..@regions.size { @regions[id].parent is some(parent) and 0 <= parent < id }
  claim every owner in @owners { owner is some(id) and 0 <= id < @regions.size }

// This takes any place, on the board or off it.
pub spec fn Survey.region_of(self, place: Place) -> RegionId {
  owner_of(@owners, place) else outside
}

// Whether the regions are exactly the figure's pieces, its holes and the outside, each listed once.
pub spec fn Survey.describes(self, figure: Figure) -> Bool {
  opaque
  is_closed(figure, @owners)
    and rim_is_outside(figure, @owners)
    and is_connected(figure, @regions, @owners)
    and is_in_order(@regions, @owners)
}

// Two places are in the same region exactly if there's a walk between them.
pub proof fn regions_are_what_is_joined(survey: Survey, figure: Figure, from: Place, to: Place) {
  require survey.describes(figure)
  claim (survey.region_of(from) == survey.region_of(to)) == are_joined(figure, from, to)

  place_is_surveyed(survey, figure, from)
  place_is_surveyed(survey, figure, to)
  if survey.region_of(from) == survey.region_of(to) {
    topology.joined_through(figure, survey.regions[survey.region_of(from)].first, from, to)
  }

  prove every one: Place {
    every other: Place {
      if is_step(figure, one, other) { survey.region_of(one) == survey.region_of(other) }
    }
  } by {
    step_stays_in_region(survey, figure, one, other)
  }

  topology.same_when_joined(figure, from, to, place => survey.region_of(place))
}

// Each place is in a region of its own kind.
pub proof fn place_is_surveyed(survey: Survey, figure: Figure, place: Place) {
  require survey.describes(figure)
  claim 0 <= survey.region_of(place) < survey.regions.size
  claim survey.regions[survey.region_of(place)].is_clay == is_clay(figure, place)
  claim are_joined(figure, survey.regions[survey.region_of(place)].first, place)
  claim if not place.is_on_board() { survey.region_of(place) == outside }

  if place.is_on_board() {
    prove place_of(square_of(place)) == place
  } else {
    topology.joined_beyond_board(figure, place)
  }
}

// No region is empty. Its parent is just above its first place, and only earlier ones are higher.
pub proof fn region_has_first(survey: Survey, figure: Figure, id: RegionId) {
  require survey.describes(figure), 0 <= id < survey.regions.size

  spec first = survey.regions[id].first
  claim survey.region_of(first) == id
  claim if id == outside {
    first == far_corner()
  } else {
    survey.regions[id].parent == survey.region_of(first.shifted(0, -1)) and every place: Place {
      if place.row < first.row { survey.region_of(place) < id }
    }
  }
}

// The figure mustn't be pinched, or a region might have no one parent.
pub fn Survey.of(figure: Figure) -> Survey {
  claim result.describes(figure)
  claim never panics
  claim terminates

  var regions: List<Region> = [
    Region { is_clay: false, parent: none, first: proof_only(far_corner()) },
  ]
  var owners = flood_outside(figure)
  for index, square in squares {
    invariant 0 < regions.size <= index + 1 and regions[outside].parent is none
    invariant every id in 1..regions.size {
      regions[id].parent is some(parent) and 0 <= parent < id
    }

    invariant every at in 0..index { owners[at] is not none }
    invariant every owner in owners {
      if owner is some(id) { 0 <= id < regions.size }
    }

    invariant is_closed(figure, owners) and rim_is_outside(figure, owners)
    invariant is_connected(figure, regions, owners) and is_in_order(regions, owners)

    proof squares_are_in_order(index)
    if owners[square.index()] is not none { continue }

    // This is the region's first square in reading order, so whatever is above it surrounds it.
    above = Square.at(square.column, square.row - 1)
    parent = if above is some(known) { owners[known.index()] } else { outside }
    regions.push(Region {
      is_clay: figure.at(square).is_clay,
      parent,
      first: proof_only(place_of(square)),
    })

    flood(edit owners, figure, square, regions.size - 1)
  }

  Survey { regions, owners }
}

// Finds the air that's joined to what's beyond the board.
fn flood_outside(figure: Figure) -> Owners {
  claim is_closed(figure, result) and rim_is_outside(figure, result)
  claim has_only_outside(figure, result)
  claim never panics
  claim terminates

  var owners: Owners = [none; square_count]
  for index, square in squares {
    invariant is_closed(figure, owners) and has_only_outside(figure, owners)
    invariant every done: Square {
      if done.index() < index and is_rim_air(figure, done) { owners[done.index()] == outside }
    }

    proof squares_are_in_order(index)
    is_on_rim = square.neighbors().size < 4
    if is_on_rim and not figure.at(square).is_clay {
      proof rim_air_is_joined(figure, square)
      flood(edit owners, figure, square, outside)
    }
  }

  owners
}

// Gives the region every square that's joined to `from`, unless they have an owner already.
fn flood(edit owners: Owners, figure: Figure, from: Square, region: RegionId) {
  proved require is_closed(figure, owners)
  claim is_closed(figure, owners) and owners[from.index()] is not none
  claim has_spread(figure, old owners, owners, from, region)
  claim never panics
  claim terminates

  is_clay = figure.at(from).is_clay
  var waiting: List<Square> = [from]
  while waiting.pop() is some(square) {
    invariant has_spread(figure, old owners, owners, from, region)
    invariant owners[from.index()] is not none or waiting.has(from)
    invariant every next in waiting {
      if figure.at(next).is_clay == is_clay { are_joined(figure, place_of(from), place_of(next)) }
    }

    invariant every one: Square {
      every other: Square {
        if is_step(figure, place_of(one), place_of(other))
            and owners[one.index()] != (old owners)[one.index()] {
          owners[other.index()] is not none or waiting.has(other)
        }
      }
    }

    invariant waiting.size <= 1 + 4 * (square_count - owners.count(owner => owner is none))
    decreases (owners.count(owner => owner is none), waiting.size)

    if owners[square.index()] is none and figure.at(square).is_clay == is_clay {
      owners[square.index()] = region
      prove every next: Square {
        if is_step(figure, place_of(square), place_of(next)) {
          are_joined(figure, place_of(from), place_of(next))
        }
      } by {
        topology.extend(figure, place_of(from), place_of(square), place_of(next))
      }

      waiting.append(square.neighbors())
    }
  }
}

pub fn Survey.region_at(self, square: Square) -> RegionId {
  claim result == @region_of(place_of(square))

  @owners[square.index()] else panic("each square is in a region")
}

pub spec fn Survey.has(self, id: RegionId) -> Bool { 0 <= id < @regions.size }

pub spec fn Survey.is_piece(self, id: RegionId) -> Bool { @has(id) and @regions[id].is_clay }

pub spec fn Survey.is_hole(self, id: RegionId) -> Bool {
  @has(id) and id != outside and not @regions[id].is_clay
}

// Whether the region is the outer one's child, or its child's child, and so on.
pub spec fn Survey.is_inside(self, id: RegionId, outer: RegionId) -> Bool {
  claim if result { 0 <= outer < id }
  decreases id

  @has(id)
    and @regions[id].parent is some(parent)
    and (parent == outer or @is_inside(parent, outer))
}

fn Survey.regions_where(self, is_wanted: fn(RegionId) -> Bool) -> List<RegionId> {
  List.filled_by(@regions.size, id => id).filter(is_wanted)
}

pub fn Survey.pieces(self) -> List<RegionId> {
  claim result.all_distinct(id => id)
  claim every id: RegionId { result.has(id) == @is_piece(id) }

  @regions_where(id => @regions[id].is_clay)
}

pub fn Survey.holes(self) -> List<RegionId> {
  claim result.all_distinct(id => id)
  claim every id: RegionId { result.has(id) == @is_hole(id) }

  @regions_where(id => id != outside and not @regions[id].is_clay)
}

// The pieces that lie inside a hole.
pub fn Survey.islands(self) -> List<RegionId> {
  @pieces().filter(id => @regions[id].parent != outside)
}

// A piece's holes, or a hole's islands.
pub fn Survey.children(self, region: RegionId) -> List<RegionId> {
  claim result.all_distinct(id => id)
  claim every id: RegionId {
    result.has(id) == (@has(id) and @regions[id].parent == region)
  }

  @regions_where(id => @regions[id].parent == region)
}

// The pieces that stand between this square's region and the outside, from the inside out.
pub fn Survey.walls_around(self, square: Square) -> List<RegionId> {
  spec home = @region_of(place_of(square))
  claim result.all_distinct(id => id)
  claim every id: RegionId { result.has(id) == (@is_piece(id) and @is_inside(home, id)) }

  var walls = List<RegionId>(), region = @region_at(square)
  while @regions[region].parent is some(parent) {
    invariant walls.all_distinct(id => id) and every wall in walls { wall >= region }
    invariant every id: RegionId {
      (walls.has(id) or (@is_piece(id) and @is_inside(region, id)))
        == (@is_piece(id) and @is_inside(home, id))
    }

    decreases region

    if @regions[parent].is_clay { walls.push(parent) }
    region = parent
  }

  walls
}
