// Bends each side through the points that are near it. Its *route* lists those *stops* in order.
import ../geometry
import ./sheet { Sheet }
import ./strokes { Stroke }
import ./tracing { DrawnSide, Tracing }

// Three stops this close together, in snap distances, are too close for their order to be clear.
const max_short_stroke = 3

pub data Bent {
  strokes: List<Stroke>,  // In the order of their sides.
  sources: List<u32>,     // For each stroke, the index of the side that it's a piece of.
}

pub fn bend(sheet: Sheet, tracing: Tracing, stand_ins: [u32]) -> Bent {
  bender = Bender { sheet, tracing, stand_ins }
  var near = List<u32>(), strokes = List<Stroke>(), sources = List<u32>()
  var routes = tracing.sides.map(side => bender.route(side, edit near))
  bender.share_stops(edit routes)
  for index, side in tracing.sides {
    route = routes[index]
    for step in 1..route.size {
      bender.add_flattened(edit strokes, route[step - 1], route[step], side)
    }

    sources.grow_to(strokes.size, u32(index))
  }

  Bent { strokes, sources }
}

type Bender { sheet: read Sheet, tracing: read Tracing, stand_ins: [u32] }

// Only the side as it was drawn says what's near, so that one bend can't lead to the next.
fn Bender.route(self, side: DrawnSide, edit near: List<u32>) -> List<u32> {
  (from, to) = (@stand_ins[side.from], @stand_ins[side.to])
  if from == to { return [] }

  var stops = List<u32>()
  drawn = @sheet.segment(side.from, side.to)
  @tracing.find_near(drawn, edit near)
  for index in near {
    stop = @stand_ins[index]
    if stop == from or stop == to or @lead(stop, from, to) <= @margin() { continue }

    // A point may have merged with one that's further off. Only a copy is followed that far.
    if @sheet.touches(@sheet.points[stop], drawn) or @tracing.ends_copy(index, drawn) {
      stops.push(stop)
    }
  }

  @in_order(from, stops, to)
}

// A point at the edge of the snap distance may be near one lot's side and not the neighbor's copy
// of it, which would open a gap or an overlap. But sides are straight, so two that meet at two
// stops run together between them, and each has to make the other's stops on the way.
fn Bender.share_stops(self, edit routes: [List<u32>]) {
  var passing = List.filled(@sheet.points.size, List<u32>())
  for index, route in routes {
    for stop in route { passing[stop].push(u32(index)) }
  }

  var waiting = List.filled_by(routes.size, index => u32(index))
  while not waiting.is_empty() {
    skipped = find_skipped_stops(routes, waiting, passing)
    var added = Map<u32, List<u32>>()
    waiting.clear()
    for (index, stop) in skipped {
      route = routes[index]
      (from, to) = (route[0], route[route.size - 1])
      if passing[stop].has(index) or @lead(stop, from, to) < -@margin() { continue }

      added.get_or_insert(index, []).push(stop)
      passing[stop].push(index)
      waiting.extend(passing[stop])
    }

    for index, stops in added {
      route = routes[index]
      last = route.size - 1
      routes[index] = @in_order(route[0], route[1..last] + stops, route[last])
    }

    waiting.sort()
    waiting.dedup()
  }
}

// Follows some of the routes, and pairs each other route that leaves one and comes back with the
// stops that it skips. `passing` has the routes through each point.
fn find_skipped_stops(
  routes: [List<u32>],
  followed: [u32],
  passing: [List<u32>],
) -> List<(u32, u32)> {
  var skipped = List<(u32, u32)>()
  for index in followed {
    route = routes[index]
    if route.size <= 2 { continue }

    var last_met = Map<u32, Size>()
    for at, stop in route {
      for other in passing[stop] {
        if last_met.get(other) is some(before) {
          for between in route[before + 1..at] { skipped.push((other, between)) }
        }

        last_met[other] = at
      }
    }
  }

  skipped
}

// How far a stop is inside the nearer end of a stroke. It's positive if the stroke is the longest
// side of their triangle, which only one of the three can be.
fn Bender.lead(self, stop: u32, from: u32, to: u32) -> F64 {
  @sheet.length(from, to) - max(@sheet.length(from, stop), @sheet.length(stop, to))
}

// With a lead this small, a stop is level with the stroke's end, and two sides could disagree about
// which comes first. So a route makes such a stop only to keep up with another.
fn Bender.margin(self) -> F64 { F64(@sheet.snap_distance) / 3.0 }

// Returns the route through some stops, which may be repeated.
fn Bender.in_order(self, from: u32, take stops: List<u32>, to: u32) -> List<u32> {
  // Measuring from the lower end puts the stops in the same order for the parcels on both hands.
  (low, high) = (@sheet.points[min(from, to)], @sheet.points[max(from, to)])
  stops.sort_by(stop => (geometry.dot(low, high, @sheet.points[stop]), stop))
  stops.dedup()
  if from > to { stops.reverse() }

  stops.insert(0, from)
  stops.push(to)
  stops
}

// Routes may go either way around a small, thin triangle of stops. Its longest side is always drawn
// by way of the third stop, so that it has no area left to be a gap or an overlap.
fn Bender.add_flattened(self, edit strokes: List<Stroke>, from: u32, to: u32, side: DrawnSide) {
  if @sheet.are_within(from, to, max_short_stroke) {
    stroke = @sheet.segment(min(from, to), max(from, to))
    var near = List<u32>()
    @tracing.find_near(stroke, edit near)
    near.retain(index => @stand_ins[index] == index and @lead(index, from, to) > 0.0)
    if near.min_by(index => stroke.distance_to(@sheet.points[index])) is some(third) {
      @add_flattened(edit strokes, from, third, side)
      @add_flattened(edit strokes, third, to, side)
      return
    }
  }

  if from != to { strokes.push(Stroke(from, to, side.parcel, side.part)) }
}
