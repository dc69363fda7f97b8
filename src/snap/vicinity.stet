// The outlines near a point, just as they were drawn. They say which parcels really touch there,
// whatever snapping has done since.
import ../geometry { Point, Segment }
import ../outline { Polygon }
import ../point_tree { PointTree }
import ./sheet { Sheet }

// A border that's longer than this many snap distances has to be kept.
pub const min_kept_border = 4

// Take two points where outlines touch, and measure their distance less the gap at each, in
// snap distances. If no point is off by more than a half, two square corners come to at most 1.42,
// and the ends of the shortest kept border to at least 1.58.
const max_corner_run = 1.5

// Gaps that add up to less than this share of the snap distance show that the survey isn't rough.
const max_exact_gaps = 0.005

pub type Vicinity {
  snap_distance: F64,                       // In steps.
  sides: Map<u32, List<Segment>> = Map(),   // Each parcel's sides.
  measured: Map<(u32, u32), Bool> = Map(),  // The answers that `may_border` has given.
}

// Returns the vicinity of each of some points, out to `radius` snap distances.
pub fn find_all(
  outlines: [List<Polygon>],
  sheet: Sheet,
  points: [u32],
  radius: Int,
) -> List<Vicinity> {
  var found = List.filled(points.size, Vicinity { snap_distance: F64(sheet.snap_distance) })
  each_side_near(outlines, sheet, points, radius, (at, parcel, side) => {
    found[at].sides.get_or_insert(parcel, []).push(side)
  })

  found
}

// Returns those of some points that touch more than one parcel.
pub fn find_shared(outlines: [List<Polygon>], sheet: Sheet, points: [u32]) -> Set<u32> {
  var last = List<u32?>.filled(points.size, none), shared = Set<u32>()
  each_side_near(outlines, sheet, points, 1, (at, parcel, _) => {
    if last[at] is some(other) and other != parcel { shared.add(points[at]) }
    last[at] = parcel
  })

  shared
}

// Calls `visit` with a point's place in `points`, a parcel and a side of its outline, whenever the
// side is within `radius` snap distances of the point.
fn each_side_near(
  outlines: [List<Polygon>],
  sheet: Sheet,
  points: [u32],
  radius: Int,
  visit: fn(u32, u32, Segment),
) {
  if points.is_empty() { return }

  tree = PointTree(points.map(index => sheet.points[index]))
  var near = List<u32>()
  for parcel, parts in outlines {
    for rings in parts {
      for ring in rings {
        for at, from in ring {
          side = Segment { from, to: ring[(at + 1) % ring.size] }
          tree.find_near(side, radius * sheet.snap_distance, edit near)
          for index in near { visit(index, u32(parcel), side) }
        }
      }
    }
  }
}

pub fn Vicinity.touches(self, parcel: u32, point: Point) -> Bool {
  @sides[parcel].any(side => side.distance_to(point) <= @snap_distance)
}

pub fn Vicinity.parcels_touching(self, point: Point) -> Set<u32> {
  Set.of(@sides.keys().filter(parcel => @touches(parcel, point)))
}

pub fn Vicinity.points_of(self, parcel: u32) -> List<Point> {
  var points = @sides[parcel].flat_map(side => [side.from, side.to])
  points.dedup()
  points
}

// Whether two parcels run together for further than two rough corners would.
pub fn Vicinity.may_border(edit self, a: u32, b: u32) -> Bool {
  if not @measured.has((a, b)) {
    contacts = @contacts(a, b) + @contacts(b, a)
    @measured[(a, b)] = contacts.any(((from, first_gap)) => contacts.any(((to, last_gap)) => {
      gaps = first_gap + last_gap
      limit = if gaps < max_exact_gaps * @snap_distance {
        @snap_distance
      } else {
        max_corner_run * @snap_distance + gaps
      }

      geometry.length(from, to) > limit
    }))
  }

  @measured[(a, b)]
}

// Returns the points where a parcel touches another, each with the gap between them. A long side
// may touch for only part of its way, so it's also tried a border's length from each end.
fn Vicinity.contacts(self, parcel: u32, other: u32) -> List<(Point, F64)> {
  var points = @points_of(parcel)
  for side in @sides[parcel] {
    for way in [side, Segment { from: side.to, to: side.from }] {
      if way.point_at(F64(min_kept_border) * @snap_distance) is some(point) { points.push(point) }
    }
  }

  points.filter_map(point => {
    gap = try @sides[other].map(side => side.distance_to(point)).min()
    if gap <= @snap_distance { (point, gap) } else { none }
  })
}
