// The proof that no legal moves change a count, which is what makes a pair impossible. Nothing here
// runs.
//
// A move pairs each region before it with one after it. Partners are of the same kind, have
// partners for parents, and hold the same pins and beads. That's all that any feature looks at.
import ./clay { Clay }
import ./differences { Feature }
import ./figure { Square }
import ./nesting { are_neighbors, are_nested, touching_regions_are_nested }
import ./regions {
  RegionId, Survey, outside, place_is_surveyed, regions_are_what_is_joined, step_stays_in_region,
}
import ./routes { leads }
import ./topology { Place, is_step, place_of }

pub proof fn steps_keep_count(from: Clay, steps: [Square], to: Clay, feature: Feature) {
  require leads(from, steps, to), feature.suits(from.figure)
  claim feature.count(to.figure) == feature.count(from.figure)
  decreases steps.size

  if steps.last() is some(next) {
    move_keeps_count(from, next, feature)
    steps_keep_count(from.moved(next), steps[..steps.size - 1], to, feature)
  }
}

pub proof fn move_keeps_count(clay: Clay, square: Square, feature: Feature) {
  require clay.can_move(square), feature.suits(clay.figure)
  claim feature.count(clay.moved(square).figure) == feature.count(clay.figure)

  (before, after) = (Survey.of(clay.figure), Survey.of(clay.moved(square).figure))
  move = Move { start: clay, end: clay.moved(square), square, before, after }
  count_does_not_fall(move, feature)
  count_does_not_fall(move.reversed(), feature)
}

// A lift or a placement, with the surveys of the figures before and after it.
spec data Move { start: Clay, end: Clay, square: Square, before: Survey, after: Survey }

spec fn Move.is_legal(self) -> Bool {
  opaque
  @start.can_move(@square)
    and @end == @start.moved(@square)
    and @before.describes(@start.figure)
    and @after.describes(@end.figure)
}

spec fn Move.reversed(self) -> Move {
  Move { start: @end, end: @start, square: @square, before: @after, after: @before }
}

// A place that's in the same region as this one before the move, and isn't the square that moves.
spec fn Move.stand_in(self, place: Place) -> Place {
  opaque
  if place != place_of(@square) { return place }

  (north, east, south) = (place.shifted(0, -1), place.shifted(1, 0), place.shifted(0, 1))
  if is_step(@start.figure, place, north) { return north }
  if is_step(@start.figure, place, east) { return east }
  if is_step(@start.figure, place, south) { return south }
  place.shifted(-1, 0)
}

// What this region has become after the move.
spec fn Move.partner(self, id: RegionId) -> RegionId {
  opaque
  if @before.has(id) { @after.region_of(@stand_in(@before.regions[id].first)) } else { outside }
}

proof fn reverse_is_legal(move: Move) {
  require move.is_legal()
  claim move.reversed().is_legal()
  claim move.before.describes(move.start.figure) and move.after.describes(move.end.figure)
}

proof fn stand_in_is_alike(move: Move, place: Place) {
  require move.is_legal()
  claim move.stand_in(place) != place_of(move.square)
  claim move.before.region_of(move.stand_in(place)) == move.before.region_of(place)
  claim if place == place_of(move.square) {
    is_step(move.start.figure, place, move.stand_in(place))
  }

  step_stays_in_region(move.before, move.start.figure, place, move.stand_in(place))
}

// Every place but the square that moves goes from its region to that region's partner.
proof fn place_follows_partner(move: Move, place: Place) {
  require move.is_legal(), place != place_of(move.square)
  claim move.after.region_of(place) == move.partner(move.before.region_of(place))

  id = move.before.region_of(place)
  other = move.stand_in(move.before.regions[id].first)
  stand_in_is_alike(move, move.before.regions[id].first)
  regions_are_what_is_joined(move.before, move.start.figure, other, place)
  topology.nothing_splits_or_joins(move.start, move.square, other, place)

  // They're still joined, so they're in one region after the move too.
  regions_are_what_is_joined(move.after, move.end.figure, other, place)
}

// Taking the move back gives each region back, so no two have the same partner.
proof fn partner_is_alike(move: Move, id: RegionId) {
  require move.is_legal(), move.before.has(id)
  claim move.after.has(move.partner(id)) and move.reversed().partner(move.partner(id)) == id
  claim move.after.regions[move.partner(id)].is_clay == move.before.regions[id].is_clay
  claim (move.partner(id) == outside) == (id == outside)

  place = move.stand_in(move.before.regions[id].first)
  stand_in_is_alike(move, move.before.regions[id].first)
  place_is_surveyed(move.before, move.start.figure, place)
  place_is_surveyed(move.after, move.end.figure, place)
  place_follows_partner(move.reversed(), place)
}

// Regions that touch still do after the move.
proof fn partners_are_nested(move: Move, one: Place, other: Place) {
  require move.is_legal(), are_neighbors(one, other), other != place_of(move.square)

  spec (here, there) = (move.before.region_of(one), move.before.region_of(other))

  require here != there

  claim are_nested(move.after, move.partner(here), move.partner(there))

  partner_is_alike(move, here)
  partner_is_alike(move, there)
  place_follows_partner(move, other)
  if one != place_of(move.square) {
    touching_regions_are_nested(move.after, move.end, one, other)
    return
  }

  // The square has gone over to the other region, and still touches the one that it left.
  step_stays_in_region(move.before, move.start.figure, one, other)
  step_stays_in_region(move.after, move.end.figure, one, other)
  stand_in_is_alike(move, one)
  touching_regions_are_nested(move.after, move.end, move.stand_in(one), one)
}

// A region and its parent stay nested. They can't trade places, as the parent keeps its own parent.
proof fn parent_is_kept(move: Move, id: RegionId) {
  require move.is_legal(), move.before.has(id)
  claim move.after.has(move.partner(id))
  claim match move.before.regions[id].parent {
    some(parent) => move.after.regions[move.partner(id)].parent == move.partner(parent)
    none => move.after.regions[move.partner(id)].parent is none
  }

  decreases id

  reverse_is_legal(move)
  partner_is_alike(move, id)
  if move.before.regions[id].parent is some(parent) {
    first = move.before.regions[id].first
    above = first.shifted(0, -1)
    if above == place_of(move.square) {
      partners_are_nested(move, above, first)
    } else {
      partners_are_nested(move, first, above)
    }

    // They're nested one way or the other, and what follows rules out the wrong way.
    prove are_nested(move.after, move.partner(id), move.partner(parent))
    parent_is_kept(move, parent)
    if move.before.regions[parent].parent is some(grandparent) {
      partner_is_alike(move, grandparent)
    }
  }
}

proof fn stays_inside(move: Move, id: RegionId, outer: RegionId) {
  require move.is_legal(), move.before.is_inside(id, outer)
  claim move.after.is_inside(move.partner(id), move.partner(outer))
  decreases id

  parent_is_kept(move, id)
  if move.before.regions[id].parent is some(parent) and parent != outer {
    stays_inside(move, parent, outer)
  }
}

proof fn has_room_for_partners(move: Move, ours: [RegionId], theirs: [RegionId]) {
  require move.is_legal(), ours.all_distinct(id => id)
  require every id in ours { move.before.has(id) and theirs.has(move.partner(id)) }
  claim ours.size <= theirs.size

  prove every id in ours { move.reversed().partner(move.partner(id)) == id } by {
    partner_is_alike(move, id)
  }

  pigeonhole(ours, id => move.partner(id), theirs)
}

proof fn no_child_is_lost(move: Move, id: RegionId) {
  require move.is_legal()
  claim move.before.children(id).size <= move.after.children(move.partner(id)).size

  (ours, theirs) = (move.before.children(id), move.after.children(move.partner(id)))
  prove every child in ours { move.before.has(child) and theirs.has(move.partner(child)) } by {
    parent_is_kept(move, child)
  }

  has_room_for_partners(move, ours, theirs)
}

proof fn partner_is_covered(move: Move, feature: Feature, id: RegionId) {
  require move.is_legal(), not feature.landmarks().has(move.square), feature.covers(move.before, id)
  claim move.before.has(id) and feature.covers(move.after, move.partner(id))

  partner_is_alike(move, id)
  match feature {
    :pieces | :holes => {}
    :islands => {
      parent_is_kept(move, id)
      if move.before.regions[id].parent is some(parent) { partner_is_alike(move, parent) }
    }
    :walls_around(square) => {
      place_follows_partner(move, place_of(square))
      stays_inside(move, move.before.region_at(square), id)
    }
    :homes_of(one, other) => {
      place_follows_partner(move, place_of(one))  // A pin or a bead is never the square that moves.
      place_follows_partner(move, place_of(other))  // So each goes with its region.
    }
    :pieces_with_holes(_) | :holes_with_islands(_) => {
      no_child_is_lost(move, id)  // Nor is one gained, or taking the move back would lose it.
      no_child_is_lost(move.reversed(), move.partner(id))
    }
  }
}

proof fn count_does_not_fall(move: Move, feature: Feature) {
  require move.is_legal(), not feature.landmarks().has(move.square)
  claim feature.regions(move.before).size <= feature.regions(move.after).size

  (ours, theirs) = (feature.regions(move.before), feature.regions(move.after))
  prove every id in ours { move.before.has(id) and theirs.has(move.partner(id)) } by {
    partner_is_covered(move, feature, id)
  }

  has_room_for_partners(move, ours, theirs)
}
