// Mends the corners that snapping has broken up.
//
// Near a corner, a point on one side is within the snap distance of other sides too. So merging and
// bending can leave several forks where the parcels should meet at one, with false borders, gaps or
// overlaps between them. Such a knot of stops is gathered at one of the points that were drawn.
//
// If no point is off by more than half the snap distance, any parcel's corner will do for a center,
// since the points along a straight side are then within the snap distance of its spoke.
import ../geometry { Point, Segment }
import ../outline { Polygon }
import ./bending { Bent }
import ./network { Bundle, Knot, Network, holders, is_fork }
import ./sheet { Sheet }
import ./strokes { Stroke }
import ./tracing { DrawnSide }
import ./vicinity { Vicinity }

// Thinning and merging can pull two corners that touched this many snap distances apart.
const max_parting = 3

// How far from a corner its broken pieces are looked for, in snap distances. A tip can be thin for
// much further, and a rough one that's a degree wide is for about this far.
const max_knot_radius = 10
const max_tip_radius = 120

// How far a knot's center may be from the stop that it's found by, in snap distances.
const max_center_offset = 2

// The shortest border that has to be kept must be seen in full, from any such center.
const vicinity_radius = max_center_offset + vicinity.min_kept_border

// However many points crowd a corner, only one in each cell of a fine grid is tried as its center.
const cells_per_snap_distance = 8

// Stops that can't move are left out of a knot from the furthest in, since they may be why nearer
// ones can't. To save time, each round takes all that are beyond this share of that distance.
const trimmed_share = 0.9

// The network keeps track of the strokes, and every decision about them is the mender's.
type Mender {
  sheet: read Sheet,
  sides: [DrawnSide],
  sources: [u32],        // For each stroke, the index of the side that it's a piece of.
  is_scattered: [Bool],  // For each point, whether its crowd wasn't merged as a whole.
  network: Network,
}

pub fn mend(
  outlines: [List<Polygon>],
  sheet: Sheet,
  sides: [DrawnSide],
  is_scattered: [Bool],
  take bent: Bent,
) -> List<Stroke> {
  Bent { strokes, sources } = take bent
  var mender = Mender {
    sheet,
    sides,
    sources,
    is_scattered,
    network: Network(strokes, sheet.points.size),
  }

  suspects = mender.find_suspects()
  for at, drawn in take vicinity.find_all(outlines, sheet, suspects, vicinity_radius) {
    // Gathering an earlier knot may have mended this one.
    stop = suspects[at]
    if mender.is_suspect(stop) and mender.find_corner(stop, drawn) is some((knot, center)) {
      mender.network.gather(knot, center)
    }
  }

  (take mender.network).into_strokes()
}

// ---- Finding knots

fn Mender.find_suspects(self) -> List<u32> {
  var suspects = List.filled_by(@sheet.points.size, index => u32(index))
  suspects.retain(point => @is_suspect(point))

  // The stop with the most parcels is likely to be the nearest to their corner.
  suspects.sort_by_int(stop => -@network.parcels_at(stop).size)
  suspects
}

// Whether a point may be a stop in a broken corner.
fn Mender.is_suspect(self, point: u32) -> Bool {
  @network.is_stop(point)
    and (@is_close_fork(point) or not @parted_from(point).is_empty())
    and is_broken(@spread(point, _ => true))
}

// Whether a stop is a fork that has a bundle to follow.
fn Mender.is_close_fork(self, stop: u32) -> Bool {
  // Most have only long strokes, which is much quicker to see.
  if not @network.leads_to_any(stop, end => @sheet.are_within(stop, end, max_tip_radius)) {
    return false
  }

  bundles = @network.bundles(stop)
  is_fork(bundles) and bundles.any(bundle => @may_follow(stop, bundle))
}

// Returns the stops near one whose parcels don't meet any of its own, anywhere close by.
fn Mender.parted_from(self, stop: u32) -> List<u32> {
  if not @is_scattered[stop] { return [] }

  own = @network.parcels_at(stop)
  strangers = @sheet.around(stop, max_parting)
    .filter(other => @network.is_stop(other) and not @network.has_any(other, own))
  if strangers.is_empty() { return [] }

  var met = Set<u32>()
  for other in @sheet.around(stop, max_knot_radius) {
    if @network.has_any(other, own) { met.add_all(@network.parcels_at(other)) }
  }

  strangers.filter(other => not @network.has_any(other, met))
}

// Returns the largest knot that begins at a stop, and has only stops that are allowed.
fn Mender.spread(self, start: u32, is_allowed: fn(u32) -> Bool) -> Knot {
  var stops = Map<u32, List<Bundle>>(), waiting: List<u32> = [start] + @parted_from(start)
  while waiting.pop() is some(stop) {
    if stops.has(stop) or not is_allowed(stop) { continue }

    bundles = @network.bundles(stop)
    for bundle in bundles {
      if @may_follow(start, bundle) { waiting.push(bundle.to) }
    }

    stops[stop] = bundles
  }

  Knot { stops }
}

// Whether a knot that begins at a stop may take in the far end of a bundle.
fn Mender.may_follow(self, start: u32, bundle: Bundle) -> Bool {
  limit = if bundle.is_along_tip() { max_tip_radius } else { max_knot_radius }
  @sheet.are_within(start, bundle.to, limit)
}

// Whether gathering a knot would join forks, close a sliver between two exits, or bring parcels
// together. If it would only change a shape, it's left as it is.
fn is_broken(knot: Knot) -> Bool {
  if knot.stops.size < 2 { return false }

  parcels = count_parcels(knot.bundles())
  knot.stops.count((_, bundles) => is_fork(bundles)) > 1
    or knot.spokes().size < knot.exits().size
    or knot.stops.all((_, bundles) => count_parcels(bundles) < parcels)
}

fn count_parcels(bundles: [Bundle]) -> Int {
  Set.of(bundles.flat_map(bundle => bundle.parcels)).size
}

// ---- Choosing a center

// Returns the knot and the center that bring the most parcels together, and then the most stops.
fn Mender.find_corner(self, start: u32, take drawn: Vicinity) -> (Knot, u32)? {
  var best: (Knot, u32)? = none, best_size = (0, 0)
  for center in @centers_near(start) {
    parcels = drawn.parcels_touching(@sheet.points[center])
    if parcels.size < best_size.0 { continue }

    var knot = @spread(start, stop => parcels.has_all(@network.parcels_at(stop)))
    while (parcels.size, knot.stops.size) > best_size and is_broken(knot) {
      fixed = @find_fixed(knot, center, edit drawn)
      if not fixed.is_empty() {
        knot = @spread(start, stop => knot.stops.has(stop) and not fixed.has(stop))
        continue
      }

      if @may_gather(knot, center, drawn) {
        best_size = (parcels.size, knot.stops.size)
        best = (knot, center)
      }

      break
    }
  }

  best
}

// Returns the points to try as a center, with the nearest first.
fn Mender.centers_near(self, stop: u32) -> List<u32> {
  var centers = @sheet.around(stop, max_center_offset), cells = Set<(Int, Int)>()
  centers.sort_by(center => (@sheet.length(stop, center), center))
  width = max(@sheet.snap_distance / cells_per_snap_distance, 1)
  centers.filter(center => {
    Point { x, y } = @sheet.points[center]
    cells.add((x.floor_div(width), y.floor_div(width)))
  })
}

// ---- Checks on one stop, which is left out of its knot if it fails

// Returns the furthest of the stops that can't move to the center, if there are any.
fn Mender.find_fixed(self, knot: Knot, center: u32, edit drawn: Vicinity) -> Set<u32> {
  spokes = knot.exits().map(exit => @sheet.segment(center, exit.to))
  fixed = knot.stops.keys().filter(stop => not @can_move(stop, knot, center, spokes))
    + find_lost_borders(knot, edit drawn).map(bundle => bundle.from)
  furthest = fixed.map(stop => @sheet.length(center, stop)).max() else return Set()
  Set.of(fixed.filter(stop => @sheet.length(center, stop) >= trimmed_share * furthest))
}

// No line may move by more than the snap distance, and a tip elsewhere isn't drawn out to this
// corner.
fn Mender.can_move(self, stop: u32, knot: Knot, center: u32, spokes: [Segment]) -> Bool {
  exits = knot.stops[stop].filter(bundle => not knot.stops.has(bundle.to))
  is_far = not @sheet.are_within(center, stop, max_center_offset)
  if is_far and exits.any(exit => exit.is_along_tip()) { return false }

  spokes.any(spoke => @sheet.touches(@sheet.points[stop], spoke))
    and exits.all(exit => @leads_from(@sheet.points[center], exit))
}

// Whether each side along an exit passes a point, or could begin there, to within the snap
// distance.
fn Mender.leads_from(self, point: Point, exit: Bundle) -> Bool {
  @network.all_in(exit, stroke => {
    DrawnSide { from, to, .. } = @sides[@sources[stroke]]
    side = @sheet.segment(from, to)
    @sheet.touches(point, side)
      or @sheet.touches(side.from, Segment { ..side, from: point })
      or @sheet.touches(side.to, Segment { ..side, to: point })
  })
}

// A border may end where two parcels draw gently apart, with unmapped land between them. There's no
// third corner there to hold its end in place. Returns the bundles of any that would be lost.
fn find_lost_borders(knot: Knot, edit drawn: Vicinity) -> List<Bundle> {
  kept = Set.of(knot.spokes().values())
  knot.bundles().filter(bundle => {
    pair = holders(bundle.parcels)
    [a, b] = pair else return false
    is_lost = not bundle.is_along_tip() and not kept.has(pair)
    is_lost and kept.has([a]) and kept.has([b]) and drawn.may_border(a, b)
  })
}

// ---- Checks on a whole knot, which rule out its center if they fail

fn Mender.may_gather(self, knot: Knot, center: u32, drawn: Vicinity) -> Bool {
  not @crosses_bundle(knot, center)
    and not @loses_part(knot, center)
    and @is_one_corner(knot, center, drawn)
}

// Whether a spoke would cross a bundle that stays where it is.
fn Mender.crosses_bundle(self, knot: Knot, center: u32) -> Bool {
  spokes = knot.spokes().keys().map(end => @sheet.segment(center, end))
  var staying = Set.of(@sheet.around(center, max_knot_radius)), near = List<u32>()
  for spoke in spokes {
    @sheet.find_near(spoke, max_parting, edit near)
    staying.extend(near)
  }

  staying.retain(stop => not knot.stops.has(stop))
  staying.keys().flat_map(stop => @network.bundles(stop)).any(bundle => {
    segment = @sheet.segment(bundle.from, bundle.to)
    not knot.stops.has(bundle.to) and spokes.any(spoke => spoke.crossing(segment) is not none)
  })
}

// Whether gathering a knot would leave a part with no land there.
fn Mender.loses_part(self, knot: Knot, center: u32) -> Bool {
  moved = @network.strokes_at(knot)
  not parts_with_land(moved.map(stroke => knot.moved(stroke, center)))
    .has_all(parts_with_land(moved))
}

fn parts_with_land(strokes: [Stroke]) -> Set<(u32, u32)> {
  var counts = Map<(u32, u32, u32, u32), Int>(), parts = Set<(u32, u32)>()
  for stroke in strokes {
    counts.increment((stroke.parcel, stroke.part, stroke.low, stroke.high))
  }

  for (parcel, part, low, high), count in counts {
    if low != high and count % 2 == 1 { parts.add((parcel, part)) }
  }

  parts
}

// The center may be halfway between two corners that are apart. So each parcel that doesn't run
// straight past has to have a corner there that touches all of the others, and any unmapped land.
fn Mender.is_one_corner(self, knot: Knot, center: u32, drawn: Vicinity) -> Bool {
  (middle, exits, spokes) = (@sheet.points[center], knot.exits(), knot.spokes())
  by_unmapped_land = exits.filter(exit => spokes[exit.to].size == 1)
  var ends = Map<u32, List<u32>>()
  for exit in exits {
    for parcel in exit.parcels { ends.get_or_insert(parcel, []).push(exit.to) }
  }

  ends.all((parcel, own) => {
    if own is [from, to] and @sheet.touches(middle, @sheet.segment(from, to)) { return true }

    drawn.points_of(parcel).any(corner => {
      geometry.length(middle, corner) <= @sheet.in_steps(max_center_offset)
        and ends.all((other, _) => drawn.touches(other, corner))
        and by_unmapped_land.all(exit => @leads_from(corner, exit))
    })
  })
}
