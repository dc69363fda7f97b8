// Villages for tests that are drawn point by point, to try what snapping does to fine detail.
import math { pi, tau }
import random
import ./geometry { Distance }
import ./streets { turned }
import ./survey
import ./village { Village }

pub type Line = List<(F64, F64)>

// A village's outlines under their ids, measured in snap distances. As in a grid, a letter is a lot
// and a digit is a lane.
pub data Sketch { outlines: List<(Char, Line)> }

pub fn between(edit rng: random.Rng, low: F64, high: F64) -> F64 {
  low + (high - low) * rng.float()
}

// A quarter circle that leaves the origin heading east, and ends heading north.
pub fn arc(radius: F64, pieces: Size) -> Line {
  List.filled_by(pieces + 1, step => {
    angle = F64(step) / F64(pieces) * pi / 2.0
    (radius * angle.sin(), radius - radius * angle.cos())
  })
}

// Builds the village at a random slant. Lines along an axis have the most ties, so they're common.
pub fn Sketch.village(self, edit rng: random.Rng, tolerance: Distance) -> Village {
  angle = if rng.below(3) == 0 { F64(rng.below(8)) * tau / 8.0 } else { tau * rng.float() }
  scale = F64(tolerance.units) / 1000.0
  var text = "id,kind,owner,address,outline\n"
  for (id, line) in @outlines {
    kind = if id.is_digit() { "lane" } else { "lot" }
    ring = line.map(((x, y)) => turned(scale * x, scale * y, angle))
    text.add("{id},{kind},Al,,\"POLYGON (({ring.join(", ")}, {ring[0]}))\"\n")
  }

  village.build(survey.parse(text), tolerance)
}

pub fn borders(village: Village, a: Str, b: Str) -> Bool {
  (own, other) = (village.find(a) else panic("it's sketched"), village.find(b))
  contacts = village.walk(own).flat_map(boundary => boundary.contacts)
  other is not none and contacts.any(contact => contact is :border(land, _) and land == other)
}

// Whether there's any unmapped land but that around the village. Each piece of it has a ring.
pub fn has_gap(village: Village) -> Bool {
  boundaries = List.filled_by(village.parcels.size, parcel => village.walk(u32(parcel)).size)
  village.map.ring_count() > boundaries.sum() + 1
}
