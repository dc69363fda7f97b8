// The strokes once they're bent, arranged so that they can be followed from stop to stop.
part of mending

// Thinning and merging can pull two corners that touched this many snap distances apart.
const max_parting = 3

// How far from a corner its broken pieces are looked for, in snap distances. A tip can be thin for
// much further, and a rough one that's a degree wide is for about this far.
const max_knot_radius = 10
const max_tip_radius = 120

type Network {
  sheet: read Sheet,
  strokes: List<Stroke>,
  ending: List<List<u32>>,  // For each point, the indexes of the strokes that end there.
  is_scattered: [Bool],     // For each point, whether its crowd wasn't merged as a whole.
}

// All of the strokes from one stop to the next, by their parcels in order. A parcel is there twice
// if it doubles back, as it does along a thin tip.
type Bundle { from: u32, to: u32, parcels: List<u32> }

// Stops that may be gathered at one point, their *center*. The bundles that leave them are *exits*,
// and those would become *spokes* from the center.
type Knot { stops: Map<u32, List<Bundle>> }

fn Network.new(sheet: Sheet, take strokes: List<Stroke>, is_scattered: [Bool]) -> Network {
  var ending = List.filled(sheet.points.size, List<u32>())
  for index, stroke in strokes {
    for end in [stroke.low, stroke.high] { ending[end].push(u32(index)) }
  }

  Network { sheet, strokes, ending, is_scattered }
}

fn Network.is_stop(self, point: u32) -> Bool { not @ending[point].is_empty() }

fn Network.parcels_at(self, stop: u32) -> Set<u32> {
  Set.of(@ending[stop].map(index => @strokes[index].parcel))
}

fn Network.bundles(self, stop: u32) -> List<Bundle> {
  var ends = @ending[stop].map(index => (@strokes[index].other_end(stop), @strokes[index].parcel))
  ends.sort()
  ends
    .chunks_by(end => end.0)
    .map(group => Bundle { from: stop, to: group[0].0, parcels: group.map(end => end.1) })
}

// Returns the parcels that have land beside some strokes. One that doubles back has none.
fn holders(parcels: [u32]) -> List<u32> {
  parcels.sorted().chunks_by(parcel => parcel).filter(own => own.size % 2 == 1).map(own => own[0])
}

fn Bundle.is_along_tip(self) -> Bool {
  @parcels.chunks_by(parcel => parcel).any(own => own.size % 2 == 0)
}

// Whether anything happens at a stop with these bundles, other than that one line goes through it.
fn is_fork(bundles: [Bundle]) -> Bool {
  bundles.size != 2 or bundles[0].parcels != bundles[1].parcels
}

// Returns the stops near one whose parcels don't meet any of its own, anywhere close by.
fn Network.parted_from(self, stop: u32) -> List<u32> {
  if not @is_scattered[stop] { return [] }

  own = @parcels_at(stop)
  strangers =
    @sheet.around(stop, max_parting).filter(other => @is_stop(other) and not @has_any(other, own))
  if strangers.is_empty() { return [] }

  var met = Set<u32>()
  for other in @sheet.around(stop, max_knot_radius) {
    if @has_any(other, own) { met.add_all(@parcels_at(other)) }
  }

  strangers.filter(other => not @has_any(other, met))
}

fn Network.has_any(self, stop: u32, parcels: Set<u32>) -> Bool {
  @ending[stop].any(index => parcels.has(@strokes[index].parcel))
}

// Whether a knot that begins at a stop may take in the far end of a bundle.
fn Network.may_follow(self, start: u32, bundle: Bundle) -> Bool {
  limit = if bundle.is_along_tip() { max_tip_radius } else { max_knot_radius }
  @sheet.are_within(start, bundle.to, limit)
}

// Whether a point may be a stop in a broken corner.
fn Network.is_suspect(self, point: u32) -> Bool {
  @is_stop(point)
    and (@is_close_fork(point) or not @parted_from(point).is_empty())
    and @spread(point, _ => true).is_broken()
}

// Whether a stop is a fork that has a bundle to follow.
fn Network.is_close_fork(self, stop: u32) -> Bool {
  // Most have only long strokes, which is much quicker to see.
  if not @ending[stop].any(
    index => @sheet.are_within(stop, @strokes[index].other_end(stop), max_tip_radius)
  ) {
    return false
  }

  bundles = @bundles(stop)
  is_fork(bundles) and bundles.any(bundle => @may_follow(stop, bundle))
}

// Returns the largest knot that begins at a stop, and has only stops that are allowed.
fn Network.spread(self, start: u32, is_allowed: fn(u32) -> Bool) -> Knot {
  var stops = Map<u32, List<Bundle>>(), waiting: List<u32> = [start] + @parted_from(start)
  while waiting.pop() is some(stop) {
    if stops.has(stop) or not is_allowed(stop) { continue }

    bundles = @bundles(stop)
    for bundle in bundles {
      if @may_follow(start, bundle) { waiting.push(bundle.to) }
    }

    stops[stop] = bundles
  }

  Knot { stops }
}

fn Knot.bundles(self) -> List<Bundle> { @stops.values().flat_map(bundles => bundles) }

fn Knot.exits(self) -> List<Bundle> { @bundles().filter(bundle => not @stops.has(bundle.to)) }

// Returns the parcels beside each spoke, under its outer end.
fn Knot.spokes(self) -> Map<u32, List<u32>> {
  by_end = @exits().group_by(exit => exit.to)
  Map.of_pairs(by_end.map((end, exits) => (end, holders(exits.flat_map(exit => exit.parcels)))))
}

// Whether gathering a knot would join forks, close a sliver between two exits, or bring parcels
// together. If it would only change a shape, it's left as it is.
fn Knot.is_broken(self) -> Bool {
  if @stops.size < 2 { return false }

  parcels = count_parcels(@bundles())
  @stops.count((_, bundles) => is_fork(bundles)) > 1
    or @spokes().size < @exits().size
    or @stops.all((_, bundles) => count_parcels(bundles) < parcels)
}

fn count_parcels(bundles: [Bundle]) -> Int {
  Set.of(bundles.flat_map(bundle => bundle.parcels)).size
}

// Whether a spoke would cross a bundle that stays where it is.
fn Network.crosses_bundle(self, knot: Knot, center: u32) -> Bool {
  spokes = knot.spokes().keys().map(end => @sheet.segment(center, end))
  var staying = Set.of(@sheet.around(center, max_knot_radius)), near = List<u32>()
  for spoke in spokes {
    @sheet.find_near(spoke, max_parting, edit near)
    staying.extend(near)
  }

  staying.retain(stop => not knot.stops.has(stop))
  staying.keys().flat_map(stop => @bundles(stop)).any(bundle => {
    segment = @sheet.segment(bundle.from, bundle.to)
    not knot.stops.has(bundle.to) and spokes.any(spoke => spoke.crossing(segment) is not none)
  })
}

// Whether gathering a knot would leave a part with no land there.
fn Network.loses_part(self, knot: Knot, center: u32) -> Bool {
  moved = Set.of(knot.stops.keys().flat_map(stop => @ending[stop])).map(index => @strokes[index])
  not parts_with_land(moved.map(stroke => knot.moved(stroke, center)))
    .has_all(parts_with_land(moved))
}

fn parts_with_land(strokes: [Stroke]) -> Set<(u32, u32)> {
  var counts = Map<(u32, u32, u32, u32), Int>(), parts = Set<(u32, u32)>()
  for stroke in strokes {
    counts.increment((stroke.parcel, stroke.part, stroke.low, stroke.high))
  }

  for (parcel, part, low, high), count in counts {
    if low != high and count % 2 == 1 { parts.add((parcel, part)) }
  }

  parts
}

// Returns a stroke as it is once the knot is gathered. One that's inside is left with no length.
fn Knot.moved(self, stroke: Stroke, center: u32) -> Stroke {
  (start, end) = stroke.ends()
  from = if @stops.has(start) { center } else { start }
  to = if @stops.has(end) { center } else { end }
  Stroke(from, to, stroke.parcel, stroke.part)
}

fn Network.gather(edit self, knot: Knot, center: u32) {
  var spokes = List<u32>()
  for stop, _ in knot.stops {
    for index in replace(edit @ending[stop], []) {
      edit stroke = @strokes[index]
      stroke = knot.moved(stroke, center)
      if stroke.low != stroke.high { spokes.push(index) }
    }
  }

  @ending[center].extend(spokes)
}

fn Network.into_strokes(take self) -> List<Stroke> {
  @strokes.retain(stroke => stroke.low != stroke.high)
  @strokes
}
