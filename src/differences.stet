// The differences between two figures that no moves can mend.
//
// Each is a kind of region, of which one figure has more than the other. So a difference can always
// be shown, by lighting those regions up and numbering them.
import ./figure { Figure, Square }
import ./regions { RegionId, Survey }

// What to count. A square here is a pin's or a bead's.
pub type Feature =
  | pieces
  | holes
  | islands
  | walls_around(Square)
  | homes_of(Square, Square)
  | pieces_with_holes(Int)
  | holes_with_islands(Int)

// The regions that count toward this feature.
pub fn Feature.regions(self, survey: Survey) -> List<RegionId> {
  match self {
    :pieces => survey.pieces()
    :holes => survey.holes()
    :islands => survey.islands()
    :walls_around(square) => survey.walls_around(square)
    :homes_of(one, other) => {
      var homes: List<RegionId> = [survey.region_at(one)]
      homes.push_unique(survey.region_at(other))
      homes
    }
    :pieces_with_holes(count) => survey.pieces().filter(id => survey.children(id).size == count)
    :holes_with_islands(count) => survey.holes().filter(id => survey.children(id).size == count)
  }
}

pub fn Feature.count(self, figure: Figure) -> Int { @regions(Survey.of(figure)).size }

// The pins or beads that this feature is about.
pub fn Feature.landmarks(self) -> List<Square> {
  match self {
    :walls_around(square) => [square]
    :homes_of(one, other) => [one, other]
    :pieces | :holes | :islands | :pieces_with_holes(_) | :holes_with_islands(_) => []
  }
}

// Returns the plainest difference between two figures that have the same pins and beads. If there's
// none, that doesn't show that one can become the other.
pub fn find(start: Figure, target: Figure) -> Feature? {
  claim if result is some(feature) { feature.count(start) != feature.count(target) }

  (ours, theirs) = (Survey.of(start), Survey.of(target))
  features(start, ours)
    .first_where(feature => feature.regions(ours).size != feature.regions(theirs).size)
}

// Lists all that's worth counting in this figure, with the plainest first.
fn features(figure: Figure, survey: Survey) -> List<Feature> {
  var found: List<Feature> = [:pieces, :holes, :islands]
  landmarks = figure.landmarks()
  for (square, _) in landmarks { found.push(:walls_around(square)) }
  for index, (one, kind) in landmarks {
    for (other, other_kind) in landmarks[index + 1..] {
      if kind == other_kind { found.push(:homes_of(one, other)) }
    }
  }

  for piece in survey.pieces() { found.push(:pieces_with_holes(survey.children(piece).size)) }
  for hole in survey.holes() { found.push(:holes_with_islands(survey.children(hole).size)) }
  found
}
