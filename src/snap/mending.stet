// Mends the corners that snapping has broken up.
//
// Near a corner, a point on one side is within the snap distance of other sides too. So merging and
// bending can leave several forks where the parcels should meet at one, with false borders, gaps or
// overlaps between them. Such a knot of stops is gathered at one of the points that were drawn.
//
// If no point is off by more than half the snap distance, any parcel's corner will do for a center,
// since the points along a straight side are then within the snap distance of its spoke.
import ../geometry { Point, Segment }
import ../outline { Polygon }
import ./bending { Bent }
import ./sheet { Sheet }
import ./strokes { Stroke }
import ./tracing { DrawnSide }
import ./vicinity { Vicinity }

part network

// How far a knot's center may be from the stop that it's found by, in snap distances.
const max_center_offset = 2

// The shortest border that has to be kept must be seen in full, from any such center.
const vicinity_radius = max_center_offset + vicinity.min_kept_border

// However many points crowd a corner, only one in each cell of a fine grid is tried as its center.
const cells_per_snap_distance = 8

// Stops that can't move are left out of a knot from the furthest in, since they may be why nearer
// ones can't. To save time, each round takes all that are beyond this share of that distance.
const trimmed_share = 0.9

pub fn mend(
  outlines: [List<Polygon>],
  sheet: Sheet,
  sides: [DrawnSide],
  is_scattered: [Bool],
  take bent: Bent,
) -> List<Stroke> {
  Bent { strokes, sources } = take bent
  Mender { sheet, sides, sources, network: Network(sheet, strokes, is_scattered) }.mend_corners(
    outlines
  )
}

type Mender {
  sheet: read Sheet,
  sides: [DrawnSide],
  sources: [u32],  // For each stroke, the index of the side that it's a piece of.
  network: Network,
}

fn Mender.mend_corners(take self, outlines: [List<Polygon>]) -> List<Stroke> {
  var suspects = List.filled_by(@sheet.points.size, index => u32(index))
  suspects.retain(point => @network.is_suspect(point))

  // The stop with the most parcels is likely to be the nearest to their corner.
  suspects.sort_by_int(stop => -@network.parcels_at(stop).size)
  for index, drawn in take vicinity.find_all(outlines, @sheet, suspects, vicinity_radius) {
    stop = suspects[index]
    if @network.is_suspect(stop) and @find_corner(stop, drawn) is some((knot, center)) {
      @network.gather(knot, center)
    }
  }

  @network.into_strokes()
}

// Returns the knot and the center that bring the most parcels together, and then the most stops.
fn Mender.find_corner(self, start: u32, take drawn: Vicinity) -> (Knot, u32)? {
  var best: (Knot, u32)? = none, best_size = (0, 0)
  for center in @centers_near(start) {
    parcels = drawn.parcels_touching(@sheet.points[center])
    if parcels.size < best_size.0 { continue }

    var knot = @network.spread(start, stop => parcels.has_all(@network.parcels_at(stop)))
    while (parcels.size, knot.stops.size) > best_size and knot.is_broken() {
      fixed = @find_fixed(knot, center, edit drawn)
      if not fixed.is_empty() {
        knot = @network.spread(start, stop => knot.stops.has(stop) and not fixed.has(stop))
        continue
      }

      is_harmless =
        not @network.crosses_bundle(knot, center) and not @network.loses_part(knot, center)
      if is_harmless and @is_one_corner(knot, center, drawn) {
        best_size = (parcels.size, knot.stops.size)
        best = (knot, center)
      }

      break
    }
  }

  best
}

// Returns the points to try as a center, with the nearest first.
fn Mender.centers_near(self, stop: u32) -> List<u32> {
  var centers = @sheet.around(stop, max_center_offset), cells = Set<(Int, Int)>()
  centers.sort_by(center => (@sheet.length(stop, center), center))
  width = max(@sheet.snap_distance / cells_per_snap_distance, 1)
  centers.filter(center => {
    Point { x, y } = @sheet.points[center]
    cells.add((x.floor_div(width), y.floor_div(width)))
  })
}

fn Mender.touches(self, point: Point, segments: [Segment]) -> Bool {
  segments.any(segment => @sheet.touches(point, segment))
}

// Returns the furthest of the stops that can't move to the center, if there are any.
fn Mender.find_fixed(self, knot: Knot, center: u32, edit drawn: Vicinity) -> Set<u32> {
  spokes = knot.exits().map(exit => @sheet.segment(center, exit.to))
  fixed = knot.stops.keys().filter(stop => not @can_move(stop, knot, center, spokes))
    + find_lost_borders(knot, edit drawn).map(bundle => bundle.from)
  furthest = fixed.map(stop => @sheet.length(center, stop)).max() else return Set()
  Set.of(fixed.filter(stop => @sheet.length(center, stop) >= trimmed_share * furthest))
}

// No line may move by more than the snap distance, and a tip elsewhere isn't drawn out to this
// corner.
fn Mender.can_move(self, stop: u32, knot: Knot, center: u32, spokes: [Segment]) -> Bool {
  exits = knot.stops[stop].filter(bundle => not knot.stops.has(bundle.to))
  is_far = not @sheet.are_within(center, stop, max_center_offset)
  if is_far and exits.any(exit => exit.is_along_tip()) { return false }

  @touches(@sheet.points[stop], spokes)
    and exits.all(exit => @leads_from(@sheet.points[center], exit))
}

// Whether each side along an exit passes a point, or could begin there, to within the snap
// distance.
fn Mender.leads_from(self, point: Point, exit: Bundle) -> Bool {
  @network.ending[exit.from].all(index => {
    if @network.strokes[index].other_end(exit.from) != exit.to { return true }

    DrawnSide { from, to, .. } = @sides[@sources[index]]
    side = @sheet.segment(from, to)
    @touches(point, [side])
      or @touches(side.from, [Segment { ..side, from: point }])
      or @touches(side.to, [Segment { ..side, to: point }])
  })
}

// The center may be halfway between two corners that are apart. So each parcel that doesn't run
// straight past has to have a corner there that touches all of the others, and any unmapped land.
fn Mender.is_one_corner(self, knot: Knot, center: u32, drawn: Vicinity) -> Bool {
  (middle, exits, spokes) = (@sheet.points[center], knot.exits(), knot.spokes())
  by_unmapped_land = exits.filter(exit => spokes[exit.to].size == 1)
  var ends = Map<u32, List<u32>>()
  for exit in exits {
    for parcel in exit.parcels { ends.get_or_insert(parcel, []).push(exit.to) }
  }

  ends.all((parcel, own) => {
    if own is [from, to] and @touches(middle, [@sheet.segment(from, to)]) { return true }

    drawn.points_of(parcel).any(corner => {
      geometry.length(middle, corner) <= @sheet.in_steps(max_center_offset)
        and ends.all((other, _) => drawn.touches(other, corner))
        and by_unmapped_land.all(exit => @leads_from(corner, exit))
    })
  })
}

// A border may end where two parcels draw gently apart, with unmapped land between them. There's no
// third corner there to hold its end in place. Returns the bundles of any that would be lost.
fn find_lost_borders(knot: Knot, edit drawn: Vicinity) -> List<Bundle> {
  kept = Set.of(knot.spokes().values())
  knot.bundles().filter(bundle => {
    pair = holders(bundle.parcels)
    [a, b] = pair else return false
    is_lost = not bundle.is_along_tip() and not kept.has(pair)
    is_lost and kept.has([a]) and kept.has([b]) and drawn.may_border(a, b)
  })
}
