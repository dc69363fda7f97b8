// Finds the lots that a fence affects by way of a lane. A *frontage* is a lot's border with a lane.
import ./geometry { Distance, Segment }
import ./planar { Side }
import ./village { Village }

pub type LaneRule =
  | stop              // A lane ends the search.
  | within(Distance)  // Frontages this near each other, on one lane or on lanes that are joined.
  | whole             // Every lot on a lane that the fence's lot is on.

// A straight piece of a frontage. `step` counts the pieces that come before it in the lane's side.
type Piece { lot: u32, side: Side, step: Size, segment: Segment }

// Where another lot's frontage comes nearest to that of the fence's lot.
type Approach { own: Piece, other: Piece, gap: F64 }

// Returns each lot that the rule reaches, under the lane's side of the nearest of the fence's
// frontages. They're from left to right, for someone who looks out from there into the lane.
pub fn lots_reached(village: Village, fence_lot: u32, rule: LaneRule) -> Map<Side, List<u32>> {
  claim if rule is :stop { result.is_empty() }

  reach = match rule {
    :stop => return Map()
    // Each of the two frontages may be off the lane's edge by the tolerance, and by a step for
    // rounding. That mustn't put the far side of a 10 m lane out of a reach of 10.
    :within(distance) => F64(distance.units) + 2.0 * (F64(village.tolerance.units) + 1.0)
    :whole => F64.infinity()
  }

  var seen_lanes = Set<u32>(), nearest = Map<u32, Approach>()
  village.each_border(fence_lot, (_, parcel) => {
    if village.is_lane(parcel) and seen_lanes.add(parcel) {
      pieces = frontage_pieces(village, parcel, follows_joins: rule is :within(_), edit seen_lanes)
      note_approaches(pieces, fence_lot, reach, edit nearest)
    }
  })

  // A lane's side runs against the lot's, so its last step is the leftmost.
  var reached = Map<Side, List<u32>>()
  for approach in nearest.values().sorted_by(it => (-it.own.step, it.bearing(), it.other.lot)) {
    reached.get_or_insert(approach.own.side, []).push(approach.other.lot)
  }

  reached
}

fn frontage_pieces(
  village: Village,
  first_lane: u32,
  follows_joins: Bool,
  edit seen_lanes: Set<u32>,
) -> List<Piece> {
  var pieces = List<Piece>(), waiting: List<u32> = [first_lane]
  while waiting.pop() is some(lane) {
    village.each_border(lane, (side, parcel) => {
      if village.is_lane(parcel) {
        if follows_joins and seen_lanes.add(parcel) { waiting.push(parcel) }
        return
      }

      path = village.frontage(side)
      for step in 0..path.size - 1 {
        segment = Segment { from: path[step], to: path[step + 1] }
        pieces.push(Piece { lot: parcel, side, step, segment })
      }
    })
  }

  pieces
}

fn note_approaches(pieces: [Piece], fence_lot: u32, reach: F64, edit nearest: Map<u32, Approach>) {
  own_pieces = pieces.filter(piece => piece.lot == fence_lot)
  for other in pieces {
    if other.lot == fence_lot { continue }

    var limit = nearest.get(other.lot)?.gap else reach
    for own in own_pieces {
      limit = own.segment.gap_within(other.segment, limit) else continue
      nearest[other.lot] = Approach { own, other, gap: limit }
    }
  }
}

// The bearing is taken from a unit out in the lane, so that lots on the fence's own side of it
// aren't all in line.
const viewpoint_offset = F64(geometry.steps_per_unit)

// The angle from straight across the lane to the middle of the other piece, positive to the right.
fn Approach.bearing(self) -> F64 {
  Segment { from, to } = @own.segment
  other = @other.segment
  rightward = geometry.dot(to, from, other.from) - geometry.dot(from, to, other.to)
  outward = geometry.cross(to, from, other.from) + geometry.cross(to, from, other.to)
  scale = 2.0 * geometry.length(from, to)
  ahead = F64(outward) / scale

  // From beyond the far side of a narrow lane, the lots there would be seen in the wrong order.
  is_far_side = @own.segment.runs_against(other)
  offset = if is_far_side { (ahead / 2.0).clamp(0.0, viewpoint_offset) } else { viewpoint_offset }
  (F64(rightward) / scale).atan2(ahead - offset)
}
