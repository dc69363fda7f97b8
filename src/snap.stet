// Makes outlines agree on their points, so that where two parcels meet, both have the same strokes.
//
// One lot's corner is often in the middle of another's side, and rounding leaves it a little off
// that side. Without snapping, that would be an overlap, or a gap that hides a neighbor.
//
// Points that are within the *snap distance* of each other count as touching. Snapping's constants
// count snap distances, and its other lengths count steps of the grid.
import ./geometry { Distance, Point, Segment }
import ./outline { Polygon }
import ./snap/crowding
import ./snap/sheet { Sheet }
import ./snap/thinning
import ./snap/tracing { DrawnSide, Tracing }
import ./snap/vicinity { Vicinity }

part corners, merging, network, routes

// A straight piece of a side once it's snapped.
pub data Stroke {
  low: u32,
  high: u32,
  parcel: u32,
  part: u32,          // Which of the parcel's polygons it's in.
  is_on_right: Bool,  // Where the parcel is, going from low to high.
}

pub data Drawing {
  points: List<Point>,    // In order, and each only once.
  strokes: List<Stroke>,  // In the order of their parcels, and then of their parts.
  first_lost: LostPart?,
}

// One of a parcel's polygons that has no area once it's snapped.
pub data LostPart { parcel: Size, part: Size }

type Snapper {
  sheet: read Sheet,
  tracing: read Tracing,
  merged: List<u32> = [],  // For each point, the index of the one that stands in for it.
}

// Thins out finely drawn lines, merges points that are within the snap distance of each other,
// bends each side through the points that are within the snap distance of it, and mends broken
// corners.
pub fn draw(outlines: [List<Polygon>], snap_distance: Distance) -> Drawing {
  sheet = Sheet(outlines, snap_distance)
  crowds = crowding.find_crowds(sheet)
  tracing = thinning.thin(outlines, sheet, crowds)
  var snapper = Snapper { sheet, tracing }
  snapper.merge_crowds(crowds)
  (bent, sources) = snapper.bend(tracing.sides)
  network = Network(snapper, bent, crowds)
  strokes = Mender { snapper, sides: tracing.sides, sources, network }.mend_corners(outlines)
  first_lost = find_lost_part(outlines, strokes, sheet.points)
  Drawing { points: sheet.into_points(), strokes, first_lost }
}

// A thin part may be left with no strokes, with strokes that double back, or turned inside out.
fn find_lost_part(outlines: [List<Polygon>], strokes: [Stroke], points: [Point]) -> LostPart? {
  var next = 0
  for parcel, parts in outlines {
    for part, rings in parts {
      var twice_area = i128(0)
      while strokes.get(next) is some(stroke) and stroke.parcel == parcel and stroke.part == part {
        Segment { from, to } = stroke.segment(points)
        twice_area += geometry.cross(rings[0][0], to, from)
        next += 1
      }

      if twice_area <= 0 { return LostPart { parcel, part } }
    }
  }

  none
}

// The parcel is on the right, going from `from` to `to`.
fn Stroke.new(from: u32, to: u32, parcel: u32, part: u32) -> Stroke {
  Stroke { low: min(from, to), high: max(from, to), parcel, part, is_on_right: from < to }
}

// The parcel is on the right, going from the first to the second.
fn Stroke.ends(self) -> (u32, u32) {
  if @is_on_right { (@low, @high) } else { (@high, @low) }
}

fn Stroke.segment(self, points: [Point]) -> Segment {
  (from, to) = @ends()
  Segment { from: points[from], to: points[to] }
}
