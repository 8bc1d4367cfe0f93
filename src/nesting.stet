// The proof that a region's parent surrounds it: every other region that it touches is one of its
// children. Nothing here runs.
//
// A survey just takes the region above the first square. To see that this is enough, choose two
// regions, and count how often their border is crossed on the way up from a place. No step changes
// whether that's odd, unless it crosses the border. So if they touch, it's odd for just one of
// them, and that can only come from the step up from the later one's first square.
import ./clay { Clay }
import ./figure { Figure }
import ./regions { RegionId, Survey, place_is_surveyed, step_stays_in_region }
import ./topology { Place, is_step }

pub spec fn are_neighbors(one: Place, other: Place) -> Bool {
  (one.column - other.column).abs() + (one.row - other.row).abs() == 1
}

// Whether one of the regions is the other's parent.
pub spec fn are_nested(survey: Survey, one: RegionId, other: RegionId) -> Bool {
  0 <= one < survey.regions.size
    and 0 <= other < survey.regions.size
    and (survey.regions[one].parent == other or survey.regions[other].parent == one)
}

// Wherever two regions touch, one is the other's parent.
pub proof fn touching_regions_are_nested(survey: Survey, clay: Clay, one: Place, other: Place) {
  require survey.describes(clay.figure), are_neighbors(one, other)
  require survey.region_of(one) != survey.region_of(other)
  claim are_nested(survey, survey.region_of(one), survey.region_of(other))

  (here, there) = (survey.region_of(one), survey.region_of(other))
  border = Border { earlier: min(here, there), later: max(here, there) }
  side_changes_at_border(survey, clay, border, one, other)
  side_is_that_of_first(survey, clay, border, one)
  side_is_that_of_first(survey, clay, border, other)  // So the first places are on opposite sides.
  side_of_first(survey, clay.figure, border, border.earlier)
  side_of_first(survey, clay.figure, border, border.later)
}

spec data Border { earlier: RegionId, later: RegionId }

spec fn crosses(survey: Survey, border: Border, from: Place, to: Place) -> Bool {
  (here, there) = (survey.region_of(from), survey.region_of(to))
  here != there and min(here, there) == border.earlier and max(here, there) == border.later
}

// Whether the border is crossed an odd number of times, going straight up from here.
spec fn side(survey: Survey, border: Border, place: Place) -> Bool {
  decreases place.row + 1

  if place.row < 0 { return false }
  above = place.shifted(0, -1)
  side(survey, border, above) != crosses(survey, border, above, place)
}

proof fn side_changes_at_border(
  survey: Survey,
  clay: Clay,
  border: Border,
  from: Place,
  to: Place,
) {
  require survey.describes(clay.figure), are_neighbors(from, to)
  claim (side(survey, border, from) != side(survey, border, to))
    == crosses(survey, border, from, to)

  if from.row == to.row {
    side_changes_along_row(survey, clay, border, if from.column < to.column { from } else { to })
  }
}

proof fn side_changes_along_row(survey: Survey, clay: Clay, border: Border, place: Place) {
  require survey.describes(clay.figure)
  claim (side(survey, border, place) != side(survey, border, place.shifted(1, 0)))
    == crosses(survey, border, place, place.shifted(1, 0))
  decreases place.row + 1

  if place.row >= 0 {
    side_changes_along_row(survey, clay, border, place.shifted(0, -1))
    block_is_crossed_evenly(survey, clay, border, place.shifted(0, -1))
  }
}

// A block of four squares isn't pinched, so it's in at most two regions. A border that goes into it
// comes out again.
proof fn block_is_crossed_evenly(survey: Survey, clay: Clay, border: Border, corner: Place) {
  require survey.describes(clay.figure)

  spec right = corner.shifted(1, 0)
  spec below = corner.shifted(0, 1)
  spec opposite = corner.shifted(1, 1)
  claim (crosses(survey, border, corner, right) != crosses(survey, border, below, opposite))
    == (crosses(survey, border, corner, below) != crosses(survey, border, right, opposite))

  figure = clay.figure
  if corner.is_on_board() { prove not figure.is_pinched_at(corner.column, corner.row) }
  step_stays_in_region(survey, figure, corner, right)
  step_stays_in_region(survey, figure, corner, below)
  step_stays_in_region(survey, figure, right, opposite)
  step_stays_in_region(survey, figure, below, opposite)
}

// A whole region is on one side of a border.
proof fn side_is_that_of_first(survey: Survey, clay: Clay, border: Border, place: Place) {
  require survey.describes(clay.figure), 0 <= survey.region_of(place) < survey.regions.size
  claim side(survey, border, place)
    == side(survey, border, survey.regions[survey.region_of(place)].first)

  place_is_surveyed(survey, clay.figure, place)
  prove every one: Place {
    every other: Place {
      if is_step(clay.figure, one, other) {
        side(survey, border, one) == side(survey, border, other)
      }
    }
  } by {
    step_stays_in_region(survey, clay.figure, one, other)
    side_changes_at_border(survey, clay, border, one, other)
  }

  first = survey.regions[survey.region_of(place)].first
  topology.same_when_joined(clay.figure, first, place, each => Int(side(survey, border, each)))
}

// Only earlier regions lie above a region's first square, so just the step up from it can count.
proof fn side_of_first(survey: Survey, figure: Figure, border: Border, id: RegionId) {
  require survey.describes(figure), 0 <= id < survey.regions.size, id <= border.later
  claim side(survey, border, survey.regions[id].first)
    == (id == border.later and survey.regions[id].parent == border.earlier)
}
