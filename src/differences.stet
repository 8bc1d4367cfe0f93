// The differences between two figures that no moves can mend.
//
// Each is a kind of region, of which one figure has more than the other. So a difference can always
// be shown, by lighting those regions up and numbering them.
import ./figure { Figure, Square }
import ./regions { RegionId, Survey }

// What to count. A square here is a pin's or a bead's.
pub type Feature =
  | pieces
  | holes
  | islands
  | walls_around(Square)
  | homes_of(Square, Square)
  | pieces_with_holes(Int)
  | holes_with_islands(Int)

// Whether the region counts toward this feature.
pub spec fn Feature.covers(self, survey: Survey, id: RegionId) -> Bool {
  match self {
    :pieces => survey.is_piece(id)
    :holes => survey.is_hole(id)
    :islands => survey.is_piece(id) and survey.regions[id].parent != regions.outside
    :walls_around(square) => survey.is_piece(id) and survey.is_inside(survey.region_at(square), id)
    :homes_of(one, other) => id == survey.region_at(one) or id == survey.region_at(other)
    :pieces_with_holes(count) => survey.is_piece(id) and survey.children(id).size == count
    :holes_with_islands(count) => survey.is_hole(id) and survey.children(id).size == count
  }
}

// The regions that count toward this feature, each listed once.
pub fn Feature.regions(self, survey: Survey) -> List<RegionId> {
  claim result.all_distinct(id => id)
  claim every id: RegionId { result.has(id) == @covers(survey, id) }
  claim never panics
  claim terminates

  match self {
    :pieces => survey.pieces()
    :holes => survey.holes()
    :islands => survey.islands()
    :walls_around(square) => survey.walls_around(square)
    :homes_of(one, other) => {
      var homes: List<RegionId> = [survey.region_at(one)]
      homes.push_unique(survey.region_at(other))
      homes
    }
    :pieces_with_holes(count) => survey.pieces().filter(id => survey.children(id).size == count)
    :holes_with_islands(count) => survey.holes().filter(id => survey.children(id).size == count)
  }
}

pub fn Feature.count(self, figure: Figure) -> Int {
  claim never panics
  claim terminates

  @regions(Survey.of(figure)).size
}

// The pins or beads that this feature is about.
pub fn Feature.landmarks(self) -> List<Square> {
  match self {
    :walls_around(square) => [square]
    :homes_of(one, other) => [one, other]
    :pieces | :holes | :islands | :pieces_with_holes(_) | :holes_with_islands(_) => []
  }
}

// Whether the squares that this feature names are pins or beads, and so can't move.
pub spec fn Feature.suits(self, figure: Figure) -> Bool {
  match self {
    :walls_around(square) => figure.at(square).is_fixed
    :homes_of(one, other) => figure.at(one).is_fixed and figure.at(other).is_fixed
    :pieces | :holes | :islands | :pieces_with_holes(_) | :holes_with_islands(_) => true
  }
}

// Returns the plainest difference between two figures that have the same pins and beads. If there's
// none, that doesn't show that one can become the other.
pub fn find(start: Figure, target: Figure) -> Feature? {
  claim if result is some(feature) { feature.count(start) != feature.count(target) }
  claim if result is some(feature) { feature.suits(start) }

  (ours, theirs) = (Survey.of(start), Survey.of(target))
  features(start, ours)
    .first_where(feature => feature.regions(ours).size != feature.regions(theirs).size)
}

// Lists all that's worth counting in this figure, with the plainest first.
fn features(figure: Figure, survey: Survey) -> List<Feature> {
  claim every feature in result { feature.suits(figure) }

  var found: List<Feature> = [:pieces, :holes, :islands]
  landmarks = figure.landmarks()
  for (square, _) in landmarks { found.push(:walls_around(square)) }
  for index, (one, kind) in landmarks {
    for (other, other_kind) in landmarks[index + 1..] {
      if kind == other_kind { found.push(:homes_of(one, other)) }
    }
  }

  for piece in survey.pieces() { found.push(:pieces_with_holes(survey.children(piece).size)) }
  for hole in survey.holes() { found.push(:holes_with_islands(survey.children(hole).size)) }
  found
}
