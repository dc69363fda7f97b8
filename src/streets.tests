// Villages for tests that are surveyed roughly: a straight lane, with a row of lots on each side.
import random
import ./geometry { Distance }
import ./tables { Row, polygon, turned, village_of }
import ./village { Village }

pub const lane_width = 10
const lane_length = 200

// A lot's front runs from `west` to `east`, before the street is turned.
pub data Plot { is_north: Bool, west: Int, east: Int }

// The lane is the parcel after the last plot.
pub data Street { village: Village, plots: List<Plot> }

// The lane is drawn exactly. Each point of a front misses it, either way, by anything up to the
// snap distance, less 0.002 to leave room for rounding.
pub fn rough_street(seed: Int, snap_distance: Distance) -> Street {
  var rng = random.new(seed), plots = List<Plot>(), rows = List<Row>()
  angle = 6.28 * rng.float()
  worst = F64(snap_distance.units - 2) / 1000.0
  for is_north in [true, false] {
    (edge, back) = if is_north { (F64(lane_width), 40.0) } else { (0.0, -30.0) }
    var front = List<(Int, F64)>()
    for x in 5..lane_length by 5 {
      front.push((x, edge + worst * (2.0 * rng.float() - 1.0)))
      west = front[0].0
      if x == west or rng.below(2) == 0 { continue }

      ring = (front + [(x, back), (west, back)]).map(((east, north)) => (F64(east), north))
      rows.push(Row { id: "{plots.size}", outline: polygon(turned(ring, angle)) })
      plots.push(Plot { is_north, west, east: x })

      // The next lot shares this one's corner, or begins further on.
      front = if rng.below(4) == 0 { [] } else { front.last_items(1) }
    }
  }

  (width, length) = (F64(lane_width), F64(lane_length))
  lane = polygon(turned([(0.0, 0.0), (0.0, width), (length, width), (length, 0.0)], angle))
  rows.push(Row { id: "lane", is_lane: true, owner: "", outline: lane })
  Street { village: village_of(rows, snap_distance), plots }
}
