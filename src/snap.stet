// Makes outlines agree on their points, so that where two parcels meet, both have the same strokes.
//
// One lot's corner is often in the middle of another's side, and rounding leaves it a little off
// that side. Without snapping, that would be an overlap, or a gap that hides a neighbor.
//
// Points that are within the *snap distance* of each other count as touching. Snapping's constants
// count snap distances, and its other lengths count steps of the grid.
//
// `draw` has all of the steps, in order. Each is a module in snap/, and works only from what the
// earlier ones returned.
import ./geometry { Distance, Point }
import ./outline { Polygon }
import ./snap/bending
import ./snap/crowding
import ./snap/mending
import ./snap/merging
import ./snap/sheet { Sheet }
import ./snap/strokes { Stroke }
import ./snap/thinning
import ./snap/vanishing { Vanished }

pub data Drawing {
  points: List<Point>,       // In order, and each only once.
  strokes: List<Stroke>,     // In the order of their parcels, and then of their parts.
  vanished: List<Vanished>,  // In the table's order.
}

pub fn draw(outlines: [List<Polygon>], snap_distance: Distance) -> Drawing {
  sheet = Sheet(outlines, snap_distance)

  // 1. Find the crowds of points that touch, and refuse the table if one is too wide.
  crowds = crowding.find_crowds(sheet)

  // 2. Leave out the crowded points that an outline doesn't need for its shape.
  tracing = thinning.thin(outlines, sheet, crowds)

  // 3. Let one point stand in for each group of those that touch.
  merged = merging.merge(sheet, tracing, crowds)

  // 4. Bend each side through the points that touch it, which cuts it into strokes.
  bent = bending.bend(sheet, tracing, merged.stand_ins)

  // 5. Where that has broken up a corner, gather its pieces at one point.
  strokes = mending.mend(outlines, sheet, tracing.sides, merged.is_scattered, bent)

  // 6. See whether any land was too thin to come through all that.
  vanished = vanishing.find_vanished(outlines, strokes, sheet.points)
  Drawing { points: sheet.into_points(), strokes, vanished }
}
