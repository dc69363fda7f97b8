// Finds the lots that a fence affects by way of a lane. A *frontage* is a lot's border with a lane.
// Unmapped land has frontages too, since it may hide a lot.
import ./application { Application }
import ./geometry { Distance, Segment }
import ./planar { Outline, Side }
import ./village { Village }

pub type LaneRule =
  | stop              // A lane ends the search.
  | within(Distance)  // Frontages this near each other, on one lane or on lanes that are joined.
  | whole             // Every lot on a lane that the fence is on.

// A straight piece of a frontage. `step` counts the pieces that come before it in the lane's side.
// On the fence's own frontage, `lot` is any one of its lots.
type Piece { lot: u32, lane: u32, side: Side, step: Size, segment: Segment }

// The frontages on a lane, or on lanes that are joined.
type Frontages {
  own: List<Piece> = [],  // Those of the fence.
  others: List<Piece> = [],
  unmapped: List<(u32, Segment)> = [],  // Each piece with its lane.
}

// Where another lot's frontage comes nearest to that of the fence.
type Approach { own: Piece, other: Piece, gap: F64 }

pub data Reached {
  // Each lot is under the lane's side of the nearest of the fence's frontages. They're from left to
  // right, for someone who looks out from there into the lane.
  lots: Map<Side, List<u32>> = Map(),
  lanes_by_unmapped_land: List<u32> = [],  // In the table's order.
}

pub fn search(village: Village, application: Application, rule: LaneRule) -> Reached {
  claim if rule is :stop {
    result.lots.is_empty() and result.lanes_by_unmapped_land.is_empty()
  }

  reach = match rule {
    :stop => return Reached {}
    // Each of the two frontages may be off the lane's edge by the snap distance, and by a step for
    // rounding. That mustn't put the far side of a 10 m lane out of a reach of 10.
    :within(distance) => F64(distance.units) + 2.0 * (F64(village.snap_distance.units) + 1.0)
    :whole => F64.infinity()
  }

  var seen_lanes = Set<u32>(), nearest = Map<u32, Approach>(), by_unmapped_land = Set<u32>()
  outlines = village.outlines(application.lots)
  own_frontages = join_frontages(village, outlines)
  fenced_lanes = Set.of(
    outlines
      .flat_map(outline => outline.sides.filter_map(((_, far)) => village.parcel_at(far)))
      .filter(parcel => village.is_lane(parcel) and application.runs_along(parcel))
  )

  // Whole lanes are followed further only to find which of them are joined.
  follows_joins = rule is :within(_) or fenced_lanes.size > 1
  for lane in fenced_lanes {
    if not seen_lanes.add(lane) { continue }

    var frontages =
      find_frontages(village, application, own_frontages, lane, follows_joins, edit seen_lanes)
    if rule is :whole { frontages.keep_to_own_lanes() }
    frontages.note_approaches(reach, edit nearest)
    frontages.note_unmapped_land(reach, edit by_unmapped_land)
  }

  in_holes = outlines.filter(it => it.is_hole).flat_map(it => it.sides.map(pair => pair.1))
  Reached {
    lots: lots_reached(nearest.values(), Set.of(in_holes)),
    lanes_by_unmapped_land: by_unmapped_land.keys().sorted(),
  }
}

fn lots_reached(approaches: [Approach], in_holes: Set<Side>) -> Map<Side, List<u32>> {
  var reached = Map<Side, List<u32>>()
  for side, from_side in approaches.group_by(it => it.own.side) {
    // A hole's lots are listed from right to left, and ties have to end up in the table's order.
    tie_order: Int = if in_holes.has(side) { -1 } else { 1 }

    // A lane's side runs against the lot's, so its last step is the leftmost.
    reached[side] = from_side
      .sorted_by(it => (-it.own.step, it.bearing(), tie_order * it.other.lot))
      .map(it => it.other.lot)
  }

  reached
}

// A frontage may run on from one of the fence's lots to the next, and a lane's ring may begin
// partway along it. This lists the far sides of each whole border in the lane's order, under their
// first.
fn join_frontages(village: Village, outlines: [Outline]) -> Map<Side, List<Side>> {
  var joined = Map<Side, List<Side>>()
  for outline in outlines {
    sides = outline.sides.map(pair => pair.1).reversed()
    var first = 0
    for index, side in sides {
      if index > 0 and not village.map.runs_on(side, sides[index - 1]) { first = index }
      joined.get_or_insert(sides[first], []).push(side)
    }
  }

  joined
}

fn find_frontages(
  village: Village,
  application: Application,
  own_frontages: Map<Side, List<Side>>,
  first_lane: u32,
  follows_joins: Bool,
  edit seen_lanes: Set<u32>,
) -> Frontages {
  var found = Frontages {}, waiting: List<u32> = [first_lane]
  while waiting.pop() is some(lane) {
    village.each_border(lane, (side, land) => match land {
      some(other) if village.is_lane(other) => {
        if follows_joins and seen_lanes.add(other) { waiting.push(other) }
      }
      some(lot) if application.lots.has(lot) => {
        if application.runs_along(lane) and own_frontages.get(side) is some(sides) {
          for part in sides { add_pieces(village, lot, lane, part, edit found.own) }
        }
      }
      some(lot) => add_pieces(village, lot, lane, side, edit found.others)
      none => each_segment(village, side, (_, segment) => found.unmapped.push((lane, segment)))
    })
  }

  found
}

fn add_pieces(village: Village, lot: u32, lane: u32, side: Side, edit pieces: List<Piece>) {
  each_segment(village, side, (step, segment) => pieces.push(Piece {
    lot,
    lane,
    side,
    step,
    segment,
  }))
}

fn each_segment(village: Village, side: Side, visit: fn(Size, Segment)) {
  path = village.frontage(side)
  for step in 0..path.size - 1 {
    visit(step, Segment { from: path[step], to: path[step + 1] })
  }
}

// Leaves out whatever isn't on one of the fence's lanes. If several of those are joined, a lot
// keeps all of its frontages, so that it has the same place as it would with a distance.
fn Frontages.keep_to_own_lanes(edit self) {
  lanes = Set.of(@own.map(piece => piece.lane))
  lots = Set.of(@others.filter(piece => lanes.has(piece.lane)).map(piece => piece.lot))
  @others.retain(piece => if lanes.size > 1 { lots.has(piece.lot) } else { lanes.has(piece.lane) })
  @unmapped.retain(((lane, _)) => lanes.has(lane))
}

fn Frontages.note_approaches(self, reach: F64, edit nearest: Map<u32, Approach>) {
  for other in @others {
    var limit = nearest.get(other.lot)?.gap else reach
    for own in @own {
      limit = own.segment.gap_within(other.segment, limit) else continue
      nearest[other.lot] = Approach { own, other, gap: limit }
    }
  }
}

fn Frontages.note_unmapped_land(self, reach: F64, edit lanes: Set<u32>) {
  for (lane, segment) in @unmapped {
    if lanes.has(lane) { continue }
    if @own.any(own => own.segment.gap_within(segment, reach) is not none) { lanes.add(lane) }
  }
}

// The bearing is taken from a unit out in the lane, so that lots on the fence's own side of it
// aren't all in line.
const viewpoint_offset = F64(geometry.steps_per_unit)

// The angle from straight across the lane to the middle of the other piece, positive to the right.
fn Approach.bearing(self) -> F64 {
  Segment { from, to } = @own.segment
  other = @other.segment
  rightward = geometry.dot(to, from, other.from) - geometry.dot(from, to, other.to)
  outward = geometry.cross(to, from, other.from) + geometry.cross(to, from, other.to)
  scale = 2.0 * geometry.length(from, to)
  ahead = F64(outward) / scale

  // From beyond the far side of a narrow lane, the lots there would be seen in the wrong order.
  is_far_side = @own.segment.runs_against(other)
  offset = if is_far_side { (ahead / 2.0).clamp(0.0, viewpoint_offset) } else { viewpoint_offset }
  (F64(rightward) / scale).atan2(ahead - offset)
}
