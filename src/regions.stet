// Finds a figure's pieces and holes, and which lies inside which.
import ./figure { Figure, Square, square_count, squares }

// A position in a survey's list of regions.
pub type RegionId = Int

// The air around the figure, which includes all that's beyond the board.
pub const outside: RegionId = 0

// A piece of clay, a hole or the outside. `parent` is the region that surrounds it.
data Region { is_clay: Bool, parent: RegionId? }

pub type Survey { regions: List<Region>, owners: [RegionId?; square_count] }

// The figure mustn't be pinched, or a region might have no one parent.
pub fn Survey.of(figure: Figure) -> Survey {
  var survey = Survey {
    regions: [Region { is_clay: false, parent: none }],
    owners: [none; square_count],
  }

  for square in squares {
    is_on_rim = square.neighbors().size < 4
    if is_on_rim and not figure.at(square).is_clay { survey.flood(figure, square, outside) }
  }

  for square in squares {
    if survey.owners[square.index()] is not none { continue }

    // This is the region's first square in reading order, so whatever is above it surrounds it.
    above = Square.at(square.column, square.row - 1)
    parent = if above is some(known) { survey.region_at(known) } else { outside }
    survey.regions.push(Region { is_clay: figure.at(square).is_clay, parent })
    survey.flood(figure, square, survey.regions.size - 1)
  }

  survey
}

fn Survey.flood(edit self, figure: Figure, from: Square, region: RegionId) {
  is_clay = figure.at(from).is_clay
  var waiting: List<Square> = [from]
  while waiting.pop() is some(square) {
    if @owners[square.index()] is none and figure.at(square).is_clay == is_clay {
      @owners[square.index()] = region
      waiting.append(square.neighbors())
    }
  }
}

pub fn Survey.region_at(self, square: Square) -> RegionId {
  @owners[square.index()] else panic("each square is in a region")
}

fn Survey.regions_where(self, is_wanted: fn(RegionId) -> Bool) -> List<RegionId> {
  List.filled_by(@regions.size, id => id).filter(is_wanted)
}

pub fn Survey.pieces(self) -> List<RegionId> { @regions_where(id => @regions[id].is_clay) }

pub fn Survey.holes(self) -> List<RegionId> {
  @regions_where(id => id != outside and not @regions[id].is_clay)
}

// The pieces that lie inside a hole.
pub fn Survey.islands(self) -> List<RegionId> {
  @pieces().filter(id => @regions[id].parent != outside)
}

// A piece's holes, or a hole's islands.
pub fn Survey.children(self, region: RegionId) -> List<RegionId> {
  @regions_where(id => @regions[id].parent == region)
}

// The pieces that stand between this square's region and the outside, from the inside out.
pub fn Survey.walls_around(self, square: Square) -> List<RegionId> {
  var walls = List<RegionId>(), region = @region_at(square)
  while @regions[region].parent is some(parent) {
    if @regions[parent].is_clay { walls.push(parent) }
    region = parent
  }

  walls
}
