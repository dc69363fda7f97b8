// The strokes once they're bent, arranged so that they can be followed. A point where any of them
// ends is a *stop*. A network knows only what's joined to what. It measures nothing, and doesn't
// decide what may be gathered.
import ./strokes { Stroke }

pub type Network {
  strokes: List<Stroke>,
  ending: List<List<u32>>,  // For each point, the indexes of the strokes that end there.
}

// All of the strokes from one stop to the next, by their parcels in order. A parcel is there twice
// if it doubles back, as it does along a thin tip.
pub data Bundle { from: u32, to: u32, parcels: List<u32> }

// Stops that may be gathered at one point, their *center*. The bundles that leave them are *exits*,
// and those would become *spokes* from the center.
pub data Knot { stops: Map<u32, List<Bundle>> }

pub fn Network.new(take strokes: List<Stroke>, point_count: Size) -> Network {
  var ending = List.filled(point_count, List<u32>())
  for index, stroke in strokes {
    for end in [stroke.low, stroke.high] { ending[end].push(u32(index)) }
  }

  Network { strokes, ending }
}

pub fn Network.is_stop(self, point: u32) -> Bool { not @ending[point].is_empty() }

pub fn Network.parcels_at(self, stop: u32) -> Set<u32> {
  Set.of(@ending[stop].map(index => @strokes[index].parcel))
}

pub fn Network.has_any(self, stop: u32, parcels: Set<u32>) -> Bool {
  @ending[stop].any(index => parcels.has(@strokes[index].parcel))
}

// Whether any stroke leads from a stop to one that passes a test.
pub fn Network.leads_to_any(self, stop: u32, is_wanted: fn(u32) -> Bool) -> Bool {
  @ending[stop].any(index => is_wanted(@strokes[index].other_end(stop)))
}

// Whether each of a bundle's strokes, given by its index, passes a test.
pub fn Network.all_in(self, bundle: Bundle, passes: fn(u32) -> Bool) -> Bool {
  @ending[bundle.from].all(
    index => @strokes[index].other_end(bundle.from) != bundle.to or passes(index)
  )
}

// Returns the strokes that have an end in a knot.
pub fn Network.strokes_at(self, knot: Knot) -> List<Stroke> {
  Set.of(knot.stops.keys().flat_map(stop => @ending[stop])).map(index => @strokes[index])
}

pub fn Network.bundles(self, stop: u32) -> List<Bundle> {
  var ends = @ending[stop].map(index => (@strokes[index].other_end(stop), @strokes[index].parcel))
  ends.sort()
  ends
    .chunks_by(end => end.0)
    .map(group => Bundle { from: stop, to: group[0].0, parcels: group.map(end => end.1) })
}

// Returns the parcels that have land beside some strokes. One that doubles back has none.
pub fn holders(parcels: [u32]) -> List<u32> {
  parcels.sorted().chunks_by(parcel => parcel).filter(own => own.size % 2 == 1).map(own => own[0])
}

pub fn Bundle.is_along_tip(self) -> Bool {
  @parcels.chunks_by(parcel => parcel).any(own => own.size % 2 == 0)
}

// Whether anything happens at a stop with these bundles, other than that one line goes through it.
pub fn is_fork(bundles: [Bundle]) -> Bool {
  bundles.size != 2 or bundles[0].parcels != bundles[1].parcels
}

pub fn Knot.bundles(self) -> List<Bundle> { @stops.values().flat_map(bundles => bundles) }

pub fn Knot.exits(self) -> List<Bundle> { @bundles().filter(bundle => not @stops.has(bundle.to)) }

// Returns the parcels beside each spoke, under its outer end.
pub fn Knot.spokes(self) -> Map<u32, List<u32>> {
  by_end = @exits().group_by(exit => exit.to)
  Map.of_pairs(by_end.map((end, exits) => (end, holders(exits.flat_map(exit => exit.parcels)))))
}

// Returns a stroke as it is once the knot is gathered. One that's inside is left with no length.
pub fn Knot.moved(self, stroke: Stroke, center: u32) -> Stroke {
  (start, end) = stroke.ends()
  from = if @stops.has(start) { center } else { start }
  to = if @stops.has(end) { center } else { end }
  Stroke(from, to, stroke.parcel, stroke.part)
}

pub fn Network.gather(edit self, knot: Knot, center: u32) {
  var spokes = List<u32>()
  for stop, _ in knot.stops {
    for index in replace(edit @ending[stop], []) {
      edit stroke = @strokes[index]
      stroke = knot.moved(stroke, center)
      if stroke.low != stroke.high { spokes.push(index) }
    }
  }

  @ending[center].extend(spokes)
}

pub fn Network.into_strokes(take self) -> List<Stroke> {
  @strokes.retain(stroke => stroke.low != stroke.high)
  @strokes
}
