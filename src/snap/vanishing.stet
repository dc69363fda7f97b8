// Finds the land that snapping has left with no area.
import ../geometry { Point }
import ../outline { Polygon }
import ./strokes { Stroke }

// `part` is the first of the parcel's polygons that has no area, or none if nothing at all is left
// of the parcel.
pub data Vanished { parcel: Size, part: Size? }

// Returns each parcel that has lost a part, in the table's order. The strokes have to be in the
// order of their parcels, and then of their parts.
pub fn find_vanished(
  outlines: [List<Polygon>],
  strokes: [Stroke],
  points: [Point],
) -> List<Vanished> {
  var vanished = List<Vanished>(), next = 0
  for parcel, parts in outlines {
    start = next
    var first_lost: Size? = none
    for part, rings in parts {
      var twice_area = i128(0)
      while strokes.get(next) is some(stroke) and stroke.parcel == parcel and stroke.part == part {
        (from, to) = stroke.ends()
        twice_area += geometry.cross(rings[0][0], points[to], points[from])
        next += 1
      }

      // A thin part may be left with no strokes, with strokes that double back, or turned inside
      // out.
      if twice_area <= 0 and first_lost is none { first_lost = part }
    }

    if first_lost is not none {
      vanished.push(Vanished {
        parcel,
        part: if cancel_out(strokes[start..next]) { none } else { first_lost },
      })
    }
  }

  vanished
}

// Whether as many strokes run one way as the other, between every two points.
fn cancel_out(strokes: [Stroke]) -> Bool {
  strokes
    .sorted_by(stroke => (stroke.low, stroke.high))
    .chunks_by(stroke => (stroke.low, stroke.high))
    .all(group => 2 * group.count(stroke => stroke.is_on_right) == group.size)
}
