// Finds the lots that a fence affects by way of a lane. A *frontage* is a lot's border with a lane.
// Unmapped land has frontages too, since it may hide a lot. A *street* is a lane together with all
// that are joined to it, even by way of others.
import ./application { Application }
import ./geometry { Distance, Point, Segment }
import ./groups
import ./planar { Outline, Side }
import ./village { Village }

pub type LaneRule =
  | stop              // A lane ends the search.
  | within(Distance)  // Frontages this near each other, on one lane or on lanes that are joined.
  | whole             // Every lot on a lane that the fence is on.

pub data Reached {
  // Each lot is under the lane's side of the nearest of the fence's frontages. They're from left to
  // right, for someone who looks out from there into the lane.
  lots: Map<Side, List<u32>> = Map(),
  lanes_by_unmapped_land: List<u32> = [],  // In the table's order.
}

pub fn search(village: Village, application: Application, rule: LaneRule) -> Reached {
  claim if rule is :stop {
    result.lots.is_empty() and result.lanes_by_unmapped_land.is_empty()
  }

  match rule {
    :stop => Reached {}
    :within(distance) => search_within(Fence(village, application), distance)
    :whole => search_whole_lanes(Fence(village, application))
  }
}

// The rule of --across: whatever has a frontage within the distance of a fenced one, on the same
// street.
fn search_within(fence: Fence, distance: Distance) -> Reached {
  // Each of the two frontages may be off the lane's edge by the snap distance, and by a step for
  // rounding. That mustn't put the far side of a 10 m lane out of a reach of 10.
  reach = F64(distance.units) + 2.0 * (F64(fence.village.snap_distance.units) + 1.0)

  var nearest = Map<u32, Approach>(), by_unmapped_land = Set<u32>()
  for street in fence.streets() {
    for frontage in street.others {
      if frontage.lot is some(lot) {
        street.note_approach(lot, frontage, edit nearest, reach)
      } else if not by_unmapped_land.has(frontage.lane) and street.comes_within(frontage, reach) {
        by_unmapped_land.add(frontage.lane)
      }
    }
  }

  fence.put_in_order(nearest, by_unmapped_land)
}

// The rule of --whole-lane: whatever has a frontage on a fenced lane, however far off it is. Other
// lanes add nobody, and matter only to the order.
fn search_whole_lanes(fence: Fence) -> Reached {
  // One lane can't be joined to another of the fence's, so there's no need to look beyond it.
  streets: List<Street> = if fence.lanes.size == 1 {
    [fence.lane_alone(fence.lanes.key_at(0))]
  } else {
    fence.streets()
  }

  var nearest = Map<u32, Approach>(), by_unmapped_land = Set<u32>()
  for street in streets {
    on_fenced_lanes = street.others.filter(frontage => fence.lanes.has(frontage.lane))
    var lots = Set<u32>()
    for frontage in on_fenced_lanes {
      if frontage.lot is some(lot) { lots.add(lot) } else { by_unmapped_land.add(frontage.lane) }
    }

    // Where fenced lanes are joined, a lot is placed by all of its frontages on the street, so that
    // it has the same place as it would with a distance.
    placing = if street.fenced_lane_count > 1 { street.others[..] } else { on_fenced_lanes[..] }
    for frontage in placing {
      if frontage.lot is some(lot) and lots.has(lot) {
        street.note_approach(lot, frontage, edit nearest)
      }
    }
  }

  fence.put_in_order(nearest, by_unmapped_land)
}

// ---- Finding frontages

// An application's fence, as its lanes see it.
type Fence {
  village: read Village,
  lots: read Set<u32>,
  outlines: List<Outline>,
  lanes: Set<u32>,                 // Those that it runs along.
  borders: Map<Side, List<Side>>,  // As `join_frontages` lists them.
}

// The frontages on a lane, or on lanes that are joined.
type Street {
  fenced_lane_count: Size = 0,
  own: List<Piece> = [],  // Those that are fenced.
  others: List<Frontage> = [],
}

// `lot` is none for unmapped land. The lane is on the right of the path.
type Frontage { lane: u32, lot: u32?, path: [Point] }

// A straight piece of the fence. `step` counts the pieces that come before it in the lane's side.
type Piece { side: Side, step: Size, segment: Segment }

fn Fence.new(village: Village, application: Application) -> Fence {
  outlines = groups.outlines(village, application.lots)
  lanes = Set.of(
    outlines
      .flat_map(outline => outline.sides.filter_map(((_, far)) => village.parcel_at(far)))
      .filter(parcel => village.is_lane(parcel) and application.runs_along(parcel))
  )

  Fence {
    village,
    lots: application.lots,
    borders: join_frontages(village, outlines),
    outlines,
    lanes,
  }
}

// A frontage may run on from one of the fence's lots to the next, and a lane's ring may begin
// partway along it. This lists the far sides of each whole border in the lane's order, under their
// first.
fn join_frontages(village: Village, outlines: [Outline]) -> Map<Side, List<Side>> {
  var joined = Map<Side, List<Side>>()
  for outline in outlines {
    sides = outline.sides.map(pair => pair.1).reversed()
    var first = 0
    for index, side in sides {
      if index > 0 and not village.map.runs_on(side, sides[index - 1]) { first = index }
      joined.get_or_insert(sides[first], []).push(side)
    }
  }

  joined
}

// Returns the street of each of the fence's lanes, once for lanes that are joined.
fn Fence.streets(self) -> List<Street> {
  var streets = List<Street>(), seen = Set<u32>()
  for first in @lanes {
    if not seen.add(first) { continue }

    var street = Street {}, waiting: List<u32> = [first]
    while waiting.pop() is some(lane) {
      @add_lane(lane, edit street, joined => if seen.add(joined) { waiting.push(joined) })
    }

    streets.push(street)
  }

  streets
}

fn Fence.lane_alone(self, lane: u32) -> Street {
  var street = Street {}
  @add_lane(lane, edit street, _ => {})
  street
}

// Adds a lane's frontages to a street, and calls `on_join` with each lane that it borders.
fn Fence.add_lane(self, lane: u32, edit street: Street, on_join: fn(u32)) {
  from self

  is_fenced = @lanes.has(lane)
  if is_fenced { street.fenced_lane_count += 1 }

  @village.each_border(lane, (side, land) => match land {
    some(other) if @village.is_lane(other) => on_join(other)
    some(lot) if @lots.has(lot) => if is_fenced { @add_pieces(side, edit street.own) }
    else => street.others.push(Frontage { lane, lot: land, path: @village.frontage(side) })
  })
}

// Adds the pieces of the whole border that begins with a lane's side, if one does.
fn Fence.add_pieces(self, first: Side, edit pieces: List<Piece>) {
  sides = @borders.get(first) else return
  for side in sides {
    path = @village.frontage(side)
    for step in 0..path.size - 1 {
      pieces.push(Piece { side, step, segment: segment_at(path, step) })
    }
  }
}

fn segment_at(path: [Point], step: Size) -> Segment {
  Segment { from: path[step], to: path[step + 1] }
}

// ---- Measuring and ordering

// Where a lot's frontage comes nearest to the fence.
type Approach { lot: u32, own: Piece, other: Segment, gap: F64 }

fn Street.comes_within(self, frontage: Frontage, reach: F64) -> Bool {
  for step in 0..frontage.path.size - 1 {
    other = segment_at(frontage.path, step)
    if @own.any(own => own.segment.gap_within(other, reach) is not none) { return true }
  }

  false
}

// Notes where a frontage is nearest to the fence, unless its lot is nearer elsewhere. Given a
// reach, it passes over what's beyond that. Of equally near pieces, the last counts.
fn Street.note_approach(
  self,
  lot: u32,
  frontage: Frontage,
  edit nearest: Map<u32, Approach>,
  reach: F64? = none,
) {
  var limit = nearest.get(lot)?.gap else reach else F64.infinity()
  for step in 0..frontage.path.size - 1 {
    other = segment_at(frontage.path, step)
    (own, gap) = nearest_piece(@own, other, limit) else continue
    nearest[lot] = Approach { lot, own, other, gap }
    limit = gap
  }
}

// Returns the piece that's nearest to a segment, with the gap, unless that's over the limit.
fn nearest_piece(pieces: [Piece], other: Segment, limit: F64) -> (Piece, F64)? {
  var found: Piece? = none, gap = limit
  for piece in pieces {
    gap = piece.segment.gap_within(other, gap) else continue
    found = piece
  }

  (try found, gap)
}

fn Fence.put_in_order(self, nearest: Map<u32, Approach>, by_unmapped_land: Set<u32>) -> Reached {
  holes = @outlines.filter(outline => outline.is_hole)
  in_holes = Set.of(holes.flat_map(hole => hole.sides.map(((_, far)) => far)))

  var lots = Map<Side, List<u32>>()
  for side, from_side in nearest.values().group_by(it => it.own.side) {
    // A hole's lots are listed from right to left, and ties have to end up in the table's order.
    tie_order: Int = if in_holes.has(side) { -1 } else { 1 }

    // A lane's side runs against the lot's, so its last step is the leftmost.
    lots[side] =
      from_side.sorted_by(it => (-it.own.step, it.bearing(), tie_order * it.lot)).map(it => it.lot)
  }

  Reached { lots, lanes_by_unmapped_land: by_unmapped_land.keys().sorted() }
}

// The bearing is taken from a unit out in the lane, so that lots on the fence's own side of it
// aren't all in line.
const viewpoint_offset = F64(geometry.steps_per_unit)

// The angle from straight across the lane to the middle of the other piece, positive to the right.
fn Approach.bearing(self) -> F64 {
  Segment { from, to } = @own.segment
  rightward = geometry.dot(to, from, @other.from) - geometry.dot(from, to, @other.to)
  outward = geometry.cross(to, from, @other.from) + geometry.cross(to, from, @other.to)
  scale = 2.0 * geometry.length(from, to)
  ahead = F64(outward) / scale

  // From beyond the far side of a narrow lane, the lots there would be seen in the wrong order.
  is_far_side = @own.segment.runs_against(@other)
  offset = if is_far_side { (ahead / 2.0).clamp(0.0, viewpoint_offset) } else { viewpoint_offset }
  (F64(rightward) / scale).atan2(ahead - offset)
}
