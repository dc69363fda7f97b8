// Villages for tests that are drawn point by point, to try what snapping does to fine detail.
import math { pi, tau }
import random
import ./geometry { Distance }
import ./tables { Line, Row, parcel_with_id, polygon, turned, village_of }
import ./village { Village }
import ./walks

// A village's outlines under their ids, measured in snap distances. As in a grid, a letter is a lot
// and a digit is a lane.
pub data Sketch { outlines: List<(Char, Line)> }

pub fn between(edit rng: random.Rng, low: F64, high: F64) -> F64 {
  low + (high - low) * rng.float()
}

// A quarter circle that leaves the origin heading east, and ends heading north.
pub fn arc(radius: F64, pieces: Size) -> Line {
  List.filled_by(pieces + 1, step => {
    angle = F64(step) / F64(pieces) * pi / 2.0
    (radius * angle.sin(), radius - radius * angle.cos())
  })
}

// Builds the village at a random slant. Lines along an axis have the most ties, so they're common.
pub fn Sketch.village(self, edit rng: random.Rng, snap_distance: Distance) -> Village {
  angle = if rng.below(3) == 0 { F64(rng.below(8)) * tau / 8.0 } else { tau * rng.float() }
  scale = F64(snap_distance.units) / 1000.0
  rows = @outlines.map(((id, line)) => {
    scaled = line.map(((x, y)) => (scale * x, scale * y))
    Row { id: "{id}", is_lane: id.is_digit(), outline: polygon(turned(scaled, angle)) }
  })

  village_of(rows, snap_distance)
}

pub fn borders(village: Village, a: Str, b: Str) -> Bool {
  (own, other) =
    (parcel_with_id(village, a) else panic("it's sketched"), parcel_with_id(village, b))
  contacts = walks.around(village, own).flat_map(boundary => boundary.contacts)
  other is not none and contacts.any(contact => contact is :border(land, _) and land == other)
}

// Whether there's any unmapped land but that around the village. Each piece of it has a ring.
pub fn has_gap(village: Village) -> Bool {
  boundaries =
    List.filled_by(village.parcels.size, parcel => walks.around(village, u32(parcel)).size)
  village.map.ring_count() > boundaries.sum() + 1
}

// Adds points along a line for a few snap distances from each corner, each within one of the last.
pub fn with_more_points(edit rng: random.Rng, line: Line) -> Line {
  var more: Line = [line[0]]
  for at in 1..line.size {
    ((x, y), (next_x, next_y)) = (line[at - 1], line[at])
    length = (next_x - x).hypot(next_y - y)
    places = run_of_places(edit rng, length / 2.0)
      + run_of_places(edit rng, length / 2.0).reversed().map(place => length - place)
    for place in places {
      more.push((x + place / length * (next_x - x), y + place / length * (next_y - y)))
    }

    more.push(line[at])
  }

  more
}

fn run_of_places(edit rng: random.Rng, limit: F64) -> List<F64> {
  (step, length) = (between(edit rng, 0.1, 0.95), min(limit, between(edit rng, 0.0, 2.5)))
  List.filled_by(25, count => step * F64(count + 1)).filter(place => place < length)
}

// The place at a distance from another, in a direction that's in degrees from east.
pub fn toward(from: (F64, F64), degrees: F64, distance: F64) -> (F64, F64) {
  angle = degrees.to_radians()
  (from.0 + distance * angle.cos(), from.1 + distance * angle.sin())
}

// Surveys some of the corners roughly. Each outline gets a few or many points of its own along the
// sides there. Once they're rounded, those and its corner are off by up to half a snap distance.
pub fn Sketch.roughened(
  self,
  edit rng: random.Rng,
  corners: [(F64, F64)],
  snap_distance: Distance,
) -> Sketch {
  (most, extent) = (2 + 6 * rng.below(3), between(edit rng, 1.0, 2.4))
  worst = 0.5 - 0.75 / F64(snap_distance.units)
  least = if rng.below(2) == 0 { 0.0 } else { worst }
  var outlines = List<(Char, Line)>()
  for (id, line) in @outlines {
    var rough: Line = []
    for at, corner in line {
      if not corners.has(corner) {
        rough.push(corner)
        continue
      }

      before = scatter(edit rng, corner, line[(at - 1).floor_mod(line.size)], most, extent)
      after = scatter(edit rng, corner, line[(at + 1) % line.size], most, extent)
      for point in before.reversed() + [corner] + after {
        rough.push(toward(point, between(edit rng, 0.0, 360.0), between(edit rng, least, worst)))
      }
    }

    outlines.push((id, rough))
  }

  Sketch { outlines }
}

// Returns up to `most` points in order along a side, within `extent` of its start.
fn scatter(
  edit rng: random.Rng,
  from: (F64, F64),
  to: (F64, F64),
  most: Size,
  extent: F64,
) -> Line {
  (x, y) = (to.0 - from.0, to.1 - from.1)
  furthest = min(extent / x.hypot(y), 0.5)
  shares = List.filled_by(rng.below(most + 1), _ => between(edit rng, 0.0, furthest))
  shares.sorted_by(share => share).map(share => (from.0 + share * x, from.1 + share * y))
}
